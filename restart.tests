import ./samples { favorites_of }

fn Restart.parts_of(self, amount: Score, start: Size, end: Size) -> List<Int> {
  @parts(@payout(amount), start, end)
}

test "the lowest numbers get the units that are left over" {
  expect Restart.new(5, :everyone).parts_of(13, 1, 5) == [3, 3, 2, 2, 0]
  expect Restart.new(5, :only([4, 0, 2, 4])).parts_of(8, 1, 5) == [0, 3, 0, 2, 0]
}

test "a node that isn't a favorite gets nothing" {
  expect Restart.new(5, :only([0, 1, 2])).parts_of(11, 0, 5) == [4, 4, 3, 0, 0, 0]
}

test "an amount that's smaller than the number of favorites isn't lost" {
  favorites = each(Favorites.everyone, :only([0, 1, 2, 3]))
  expect Restart.new(4, favorites).parts_of(2, 0, 4) == [1, 1, 0, 0, 0]
}

test "a unit that's left over goes by number, even to a favorite whose part rounds to nothing" {
  restart = Restart.weighted(4, favorites_of([(3, 99), (0, 0), (1, 1)]))
  expect restart.parts_of(10, 0, 4) == [0, 1, 0, 9, 0]
}

test "a repeated favorite's weights can add up to more than 32 bits" {
  restart =
    Restart.weighted(2, favorites_of([(1, 1_000_000)]).repeat(5000) + favorites_of([(0, 1)]))
  expect restart.parts_of(1_000_000_000_000_000_000, 0, 2)
    == [200_000_000, 999_999_999_800_000_000, 0]
}
