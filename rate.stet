// What a node sends for each unit of its links' weight. With this, a weighted link's exact share
// takes three multiplications and no branch, whatever the weights are.
import ./fixed_point { Millionths, Score, Weight, exact_share, million }

// A number with 128 bits after the point. It's a little too high, but never by enough to change
// what a weight's multiple of it rounds down to.
pub data Rate { whole: Score = 0, high: u64 = 0, low: u64 = 0 }

pub spec fn Rate.multiple(self, weight: Int) -> Int {
  opaque

  (@whole * (1 << 128) + @high * (1 << 64) + @low) * weight / (1 << 128)
}

// A millionth, in units of 2^-64, rounded up.
const millionth = 18_446_744_073_710

pub fn Rate.new(score: Score, restart_chance: Millionths, total_weight: Int) -> Rate {
  require total_weight >= 0

  claim every weight: Weight {
    result.multiple(weight) == exact_share(score, restart_chance, weight, total_weight)
  }

  if total_weight == 0 { return Rate {} }

  // The score is multiplied in two parts, since the whole product would overflow.
  follow_chance = million - restart_chance
  millionths = score % million * follow_chance
  followed = score / million * follow_chance + millionths / million

  // The extra unit makes up for what the long division drops.
  fraction = u64(millionths % million) * millionth + 1
  (high, rest) = u64(followed % total_weight).div_wide(fraction, u64(total_weight))
  Rate { whole: followed / total_weight, high, low: rest.div_wide(0, u64(total_weight)).0 }
}

// Returns what a link of this weight carries.
pub inline fn Rate.times(self, weight: Weight) -> Int {
  claim result == @multiple(weight)

  fraction = i128(@high) * weight + @low.mul_high(weight)
  @whole * weight + Int(fraction >> 64)
}
