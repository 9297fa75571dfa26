// What a node sends for each unit of its links' weight. With this, a weighted link's exact share
// takes two multiplications and a shift, whatever the weights are.
import ./fixed_point { Millionths, Score, Weight, exact_share, million, total_score }

// A floating number of 128 bits. It has 64 bits after the point, and as many more as its lowest six
// bits say. It's a little too high, but never by enough to change what a link's share rounds to.
pub data Rate { high: u64, low: u64 }

// This takes one test to make, where a Score would take two.
pub type Share = u64 where it <= total_score

// The rate times a weight, rounded down, or none if `times` couldn't work that out.
pub spec fn Rate.multiple(self, weight: Int) -> Int? {
  opaque

  shifted = (@high * (1 << 64) + @low) * weight / (1 << 64)
  if shifted < 1 << 64 { shifted >> Int(@low % 64) } else { none }
}

// A millionth, in units of 2^-64, rounded up.
const millionth = 18_446_744_073_710

// A larger total is shifted down to this many bits. With more, a rate would be too rough for the
// largest weight, and with fewer, its multiples would overflow.
const total_bits = 17

pub fn Rate.new(score: Score, restart_chance: Millionths, total_weight: Int) -> Rate {
  require total_weight >= 0

  claim every weight in 0..=min(total_weight, million) {
    result.multiple(weight) == exact_share(score, restart_chance, weight, total_weight)
  }

  // A dead end's links all weigh 0, so any rate will do.
  divisor = u64(max(total_weight, 1))
  shift = max(divisor.bit_width() - total_bits, 0)
  scale = u64(1) << shift

  // The score is multiplied in two parts, since the whole product would overflow. What's added to
  // the fraction makes up for the rate's lowest six bits, which are replaced by the shift.
  follow_chance = million - restart_chance
  millionths = score % million * follow_chance
  followed = u64(score / million * follow_chance + millionths / million)
  fraction = u64(millionths % million) * millionth + (64 << total_bits)

  // This is long division of those two words times the scale, which makes three.
  middle = followed *% scale + fraction.mul_high(scale)
  (high, rest) = followed.mul_high(scale).div_wide(middle, divisor)
  low = rest.div_wide(fraction *% scale, divisor).0
  Rate { high, low: low - low % 64 + u64(shift) }
}

// Returns what a link of this weight carries. Guards here would take a fifth of a round's time, so
// the callers prove that each link has a `multiple`.
pub inline fn Rate.times(self, weight: Weight) -> Share {
  claim if @multiple(weight) is some(share) { result == share }

  (@high *% u64(weight) +% @low.mul_high(weight)) >> Int(@low % 64)
}
