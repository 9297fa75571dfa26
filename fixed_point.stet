// The arithmetic of a round. It's all in whole numbers, whose sums don't depend on the order of
// their terms, so no way of dividing the work can change a score.

// What the scores add up to. Twice this, the most that a round can change, still fits in an Int.
pub const total_score = 1_000_000_000_000_000_000

// A chance that's certain.
pub const million = 1_000_000

pub type Score = Int where 0 <= it <= total_score
pub type Millionths = Int where 0 <= it <= million

// How much a link or a favorite counts for, compared with the others.
pub type Weight = u32 where it <= million

// What a node should pass along a link, if all its links weigh `total_weight`. A dead end passes on
// nothing.
pub spec fn exact_share(score: Int, restart_chance: Int, weight: Int, total_weight: Int) -> Int {
  if total_weight <= 0 { return 0 }
  score * (million - restart_chance) * weight / (million * total_weight)
}

// Returns what a node passes along each of its links, rounded down.
pub fn link_share(score: Score, restart_chance: Millionths, link_count: Size) -> Score {
  require link_count > 0

  claim result == score * (million - restart_chance) / million / link_count
  claim result * link_count <= score  // A node never passes on more than it has.

  // The score is multiplied in two parts, since the whole product would overflow.
  follow_chance = million - restart_chance
  followed = score / million * follow_chance + score % million * follow_chance / million
  followed / link_count
}

// Works out shares by multiplying. For each usual number of links, it has the part of a score that
// each link gets, in units of 2^-64, and at most one unit too low.
pub type Sharer { pub readonly restart_chance: Millionths, fractions: List<u64> }
  claim @fractions.size > 0 and @fractions[0] == 0
  claim every link_count in 1..@fractions.size {
    is_fraction(@fractions[link_count], million - @restart_chance, million * link_count)
  }

spec fn is_fraction(fraction: Int, top: Int, bottom: Int) -> Bool {
  fraction * bottom <= top * (1 << 64) <= (fraction + 1) * bottom
}

pub fn Sharer.new(restart_chance: Millionths) -> Sharer {
  claim result.restart_chance == restart_chance

  follow_chance = u64(million - restart_chance)
  fractions = List.filled_by(256, link_count => {
    if link_count == 0 or follow_chance == 0 { return u64(0) }
    (follow_chance - 1).div_wide(u64.max_value(), u64(million * link_count)).0
  })

  Sharer { restart_chance, fractions }
}

// Returns what `link_share` does, or 0 for a dead end.
pub inline fn Sharer.share(self, score: Score, link_count: Size) -> Score {
  claim result == exact_share(score, @restart_chance, 1, link_count)
  claim result * link_count <= score
  claim never panics

  // The whole product is too low by at most `score`, which only matters if adding that would carry.
  if @fractions.get(link_count) is some(fraction) and u64(score) *% fraction <= ~u64(score) {
    prove if link_count > 0 {
      score * fraction / (1 << 64) == score * (million - @restart_chance) / (million * link_count)
    } by {
      high_word_is_exact(score, fraction, million - @restart_chance, million * link_count)
    }

    return Score(Int(u64(score).mul_high(fraction)))
  }

  link_share(score, @restart_chance, link_count)
}

// The true product lies between `score * fraction` and that plus `score`. If those have the same
// high word, it's the true product rounded down.
proof fn high_word_is_exact(score: Score, fraction: u64, top: Int, bottom: Int) {
  require top >= 0, bottom > 0, is_fraction(fraction, top, bottom)
  require score * fraction % (1 << 64) + score < 1 << 64

  spec high = score * fraction / (1 << 64)
  claim high == score * top / bottom

  // Scaled by `bottom` and 2^64, these make one chain from `high` to `high + 1`.
  prove high * (1 << 64) * bottom <= score * fraction * bottom
  prove score * fraction * bottom <= score * top * (1 << 64)
  prove score * top * (1 << 64) <= score * (fraction + 1) * bottom
  prove score * (fraction + 1) * bottom < (high + 1) * (1 << 64) * bottom
  prove high * bottom <= score * top < (high + 1) * bottom
}

// What a favorite should get of an amount, before any units that are left over.
pub spec fn exact_part(amount: Int, weight: Int, total_weight: Int) -> Int {
  if total_weight <= 0 { 0 } else { amount * weight / total_weight }
}

pub fn weighted_part(amount: Score, weight: Int, total_weight: Int) -> Score {
  require 0 < weight <= total_weight

  claim result == exact_part(amount, weight, total_weight)

  Score(Int(i128(amount) * weight / total_weight))
}
