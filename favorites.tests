// Which favorites are refused, and what the others get. restart.tests divides single amounts.
import ./bundles { block_size }
import ./checks { expect_rounds_of, model_favoring, scores_of }
import ./linkrank { Graph, Millionths, Options, Walk, Weight, rank, rank_favoring }
import ./samples {
  Sample, SomePieces, all_weighing, favorites_of, links_of, scattered, three_in_a_row,
}

test "favorites have to be nodes, and there has to be one" {
  graph = Graph.new(3, [])
  expect Walk.new(graph, Options { favorites: :only([]) }) fails :no_favorites
  expect Walk.new(graph, Options { favorites: :only([2, 3]) }) fails :bad_favorite(3)
}

test "weighted favorites have to be nodes, and one has to weigh something" {
  graph = Graph.new(3, [])
  expect Walk.favoring(graph, []) fails :no_favorites
  expect Walk.favoring(graph, favorites_of([(0, 0), (1, 0)])) fails :no_favorites
  expect Walk.favoring(graph, favorites_of([(0, 4), (3, 0)])) fails :bad_favorite(3)
  expect Walk.favoring(graph, favorites_of([(3, 0)])) fails :bad_favorite(3)
}

test "the first favorite in the list that names no node is the one that's refused" {
  graph = three_in_a_row()
  expect rank(graph, Options { favorites: :only([1, 9, 4]) }) fails :bad_favorite(9)
  expect rank_favoring(graph, favorites_of([(1, 5), (9, 0), (4, 2)])) fails :bad_favorite(9)
}

test "a repeated favorite counts once in a plain list, and each time in a weighted one" {
  graph = three_in_a_row()
  expect Walk.new(graph, Options { favorites: :only([2, 0, 2]) }).scores()
    == [500_000_000_000_000_000, 0, 500_000_000_000_000_000]
  expect Walk.favoring(graph, favorites_of([(2, 1), (0, 1), (2, 1)])).scores()
    == [333_333_333_333_333_334, 0, 666_666_666_666_666_666]
}

test "a node that no favorite leads to scores nothing" {
  graph = Graph.new(4, links_of([(0, 1), (2, 3), (3, 2), (3, 0)]))
  scores = rank(graph, Options { favorites: :only([0]) }).scores
  expect scores[2] == 0 and scores[3] == 0
}

test "weighted favorites divide the score at the start, and in a round" {
  graph = Graph.new(4, [])
  var walk = Walk.favoring(graph, favorites_of([(3, 2), (0, 0), (1, 1), (2, 2), (3, 2)]))
  expected = [0, 142_857_142_857_142_858, 285_714_285_714_285_714, 571_428_571_428_571_428]
  expect scores_of(walk) == expected
  expect walk.step() == 0
  expect scores_of(walk) == expected
}

test "every round with weighted favorites agrees with the model" (
  sample: Sample,
  picks: List<(u8, Weight)>,
  restart_chance: Millionths,
  pieces: SomePieces,
) {
  favorites =
    favorites_of(picks.map(((pick, weight)) => (Int(pick) % sample.node_count, Int(weight))))
  graph = Graph.new(sample.node_count, sample.links(), pieces)
  if favorites.all(favorite => favorite.weight == 0) {
    expect Walk.favoring(graph, favorites, restart_chance) fails :no_favorites
    return
  }

  model =
    model_favoring(sample.node_count, all_weighing(1, sample.links()), favorites, restart_chance)
  expect_rounds_of(model, Walk.favoring(graph, favorites, restart_chance), rounds: 6)
}

test "weighted favorites all over several blocks agree with the model" {
  set_time_limit(120s)
  node_count = 2 * block_size + 1
  links = scattered(node_count, 20_000, 6)
  favorites =
    favorites_of(List.filled_by(node_count, node => (node, node % 3 * (node * 7919 % 500_001))))
  graph = Graph.new(node_count, links, 7)
  model = model_favoring(node_count, all_weighing(1, links), favorites)
  expect_rounds_of(model, Walk.favoring(graph, favorites.reversed()))
}
