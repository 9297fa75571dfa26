import ./fixed_point { total_score }

fn share(score: Score, restart_chance: Millionths, weight: Weight, total_weight: Int) -> Int {
  Int(Rate.new(score, restart_chance, total_weight).times(weight))
}

fn divided(score: Score, restart_chance: Millionths, weight: Weight, total_weight: Int) -> Int {
  Int(i128(score) * (million - restart_chance) * weight / (i128(million) * total_weight))
}

test share {
  1000, 150_000, 2, 7                      => 242
  1000, 150_000, 0, 7                      => 0
  1000, 150_000, 0, 0                      => 0
  1000, million, 7, 7                      => 0
  0, 0, million, million                   => 0
  3, 500_000, 2, 3                         => 1
  total_score, 0, million, million         => total_score
  total_score, 150_000, 1, 5_000_000_001   => 169_999_999
  total_score, 0, million, Int.max_value() => 108_420
}

type Bits = Int where 0 <= it <= 62

test "multiplying gives the share that dividing does" (
  score: Score,
  chance: Millionths,
  weight: Weight,
  others: u64,
  bits: Bits,
) {
  total_weight = max(weight + Int(others % (u64(1) << bits)), 1)
  restart_chance = each(chance, 0, 150_000)
  tried = each(score, total_score)
  expect share(tried, restart_chance, weight, total_weight)
    == divided(tried, restart_chance, weight, total_weight)
}

test "a share that's a whole number isn't rounded down" {
  weight = Weight(each(u32(1), 3, 999_983, million))
  total_weight = each(1_000_003, 5_000_000_001, 999_999_999_989)
  expect share(total_weight * million, 1, weight, total_weight) == 999_999 * Int(weight)
}

test "a share that's as near to 1 as it can be isn't rounded up" {
  score = each(1, 1000, 1_000_000_007, 999_999_999_999) * million + 1
  total_weight = Int((i128(score) * 999_999 + 1) / million)
  expect share(score, million - 1, 999_999, total_weight) == 0
  expect share(score + 1, million - 1, 999_999, total_weight) == 1
}
