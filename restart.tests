test "the lowest numbers get the units that are left over" {
  expect Restart.new(5, :everyone).parts(Split.new(13, 5), 1, 5) == [3, 3, 2, 2, 0]
  expect Restart.new(5, :only([4, 0, 2, 4])).parts(Split.new(8, 3), 1, 5) == [0, 3, 0, 2, 0]
}
