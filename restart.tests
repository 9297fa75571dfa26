test "the lowest numbers get the units that are left over" {
  expect Restart.new(5, :everyone).parts(13, 1, 5) == [3, 3, 2, 2, 0]
  expect Restart.new(5, :only([4, 0, 2, 4])).parts(8, 1, 5) == [0, 3, 0, 2, 0]
}
