// What a node sends for each unit of its links' weight. With this, a weighted link's exact share
// takes two multiplications and a shift, whatever the weights are.
import ./fixed_point { Millionths, Score, Weight, exact_share, million, total_score }

part proofs/rate

// A floating number of 128 bits. It has 64 bits after the point, and as many more as its lowest six
// bits say. It's a little too high, but never by enough to change what a link's share rounds to.
pub data Rate { high: u64, low: u64 }

// This takes one test to make, where a Score would take two.
pub type Share = u64 where it <= total_score

// What `times` works out.
pub spec fn Rate.multiple(self, weight: Int) -> Int {
  opaque

  (@value() * weight / word() % word()) >> Int(@low % 64)
}

// A millionth, in units of 2^-64, rounded up.
const millionth = 18_446_744_073_710

// A larger total is shifted down to this many bits. With more, a rate would be too rough for the
// largest weight, and with fewer, its multiples would overflow.
const total_bits = 17

pub fn Rate.new(score: Score, restart_chance: Millionths, total_weight: Int) -> Rate {
  require total_weight >= 0

  claim every weight in 0..=min(total_weight, million) {
    result.multiple(weight) == exact_share(score, restart_chance, weight, total_weight)
  }

  // A dead end's links all weigh 0, so any rate will do.
  divisor = u64(max(total_weight, 1))
  shift = max(divisor.bit_width() - total_bits, 0)
  scale = u64(1) << shift

  // The score is multiplied in two parts, since the whole product would overflow. What's added to
  // the fraction makes up for the rate's lowest six bits, which are replaced by the shift.
  follow_chance = million - restart_chance
  millionths = score % million * follow_chance
  followed = u64(score / million * follow_chance + millionths / million)
  fraction = u64(millionths % million) * millionth + (64 << total_bits)

  // This is long division of those two words times the scale, which makes three.
  middle = followed *% scale + fraction.mul_high(scale)
  (high, rest) = followed.mul_high(scale).div_wide(middle, divisor)
  (low, dropped) = rest.div_wide(fraction *% scale, divisor)
  rate = Rate { high, low: low - low % 64 + u64(shift) }

  spec amount = followed * word() + fraction
  prove is_scale_for(divisor, scale) and scale == 1 << Int(rate.low % 64)
  prove is_just_above(amount, score * follow_chance)
  prove amount * scale
    == followed.mul_high(scale) * word() * word() + middle * word() + fraction *% scale
  prove (high * word() + low) * divisor + dropped == amount * scale
  proof is_near(rate.value(), high * word() + low, amount, score * follow_chance, divisor, scale)
  prove every weight in 0..=min(total_weight, million) {
    rate.multiple(weight) == exact_share(score, restart_chance, weight, total_weight)
  } by {
    is_exact(rate, score, restart_chance, weight, total_weight, scale)
  }

  rate
}

// Returns what a link of this weight carries. Nothing wraps for a weight that's within the rate's
// total, as `Rate.new` proves, and guards here would slow a round by about a fifth.
pub inline fn Rate.times(self, weight: Weight) -> Share {
  claim result == @multiple(weight)

  (@high *% u64(weight) +% @low.mul_high(weight)) >> Int(@low % 64)
}
