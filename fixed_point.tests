test link_share {
  1000, 150_000, 1        => 850
  1000, 150_000, 3        => 283
  1000, 0, 3              => 333
  1000, million, 3        => 0
  1, 1, 1                 => 0
  total_score, 1, 1       => 999_999_000_000_000_000
  total_score - 1, 1, 1   => 999_998_999_999_999_999
  total_score, 0, 1 << 56 => 13
}

test "multiplying gives the share that dividing does" (
  score: Score,
  chance: Millionths,
  links: u16,
) {
  sharer = Sharer.new(each(chance, 0, 150_000, million))
  count = Int(links) % 300 + 1

  // A score that divides exactly is where a fraction that's too low would show.
  tried = each(score, score - score % (count * million), total_score)
  expect sharer.share(tried, count) == link_share(tried, sharer.restart_chance, count)
  expect sharer.share(tried, 0) == 0
}
