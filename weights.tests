// What a weighted link carries, and that only the proportions of weights matter.
import random
import ./checks {
  expect_rounds_of, expect_same_rounds, model_favoring, model_of, scores_after, scores_of,
}
import ./linkrank {
  Graph, Limits, Millionths, NotConverged, Options, Walk, Weight, best_first, rank, rank_favoring,
  total_score,
}
import ./samples {
  Sample, SomePieces, all_weighing, favorites_of, star, weighted_links_of, with_any_weights,
}

test "a weight is from 0 to a million" {
  expect Weight.of(0) == 0 and Weight.of(1_000_000) == 1_000_000
  expect Weight.of(each(-1, 1_000_001, 1 << 32)) is none
}

test "a round divides a score by its links' weights" {
  graph = Graph.weighted(3, weighted_links_of([(0, 1, 3), (0, 2, 1)]))
  var walk = Walk.new(graph, Options { restart_chance: 200_000, favorites: :only([0]) })
  expect walk.step() == 1_600_000_000_000_000_000
  expect scores_of(walk) == [2, 6, 2].map(tenths => tenths * (total_score / 10))
}

// The scores after one round on three nodes, with node 0 as the only favorite.
fn first_round(links: [(Int, Int, Int)]) -> List<Int> {
  scores_after(1, Graph.weighted(3, weighted_links_of(links)), Options { favorites: :only([0]) })
}

test "each weighted link is rounded once, by itself" {
  expected = [150_000_000_000_000_001, 242_857_142_857_142_857, 607_142_857_142_857_142]
  expect first_round([(0, 1, 2), (0, 2, 5)]) == expected
  expect first_round([(0, 1, 400_000), (0, 2, 1_000_000)]) == expected
  expect first_round([(0, 1, 1), (0, 1, 1), (0, 2, 5)])
    == [150_000_000_000_000_002, 242_857_142_857_142_856, 607_142_857_142_857_142]
}

test "a link of weight 0 is counted, and carries nothing" {
  graph = Graph.weighted(3, weighted_links_of([(0, 1, 0), (1, 0, 7), (1, 2, 0)]))
  expect graph.link_count() == 3 and graph.piece_sizes().sum() == 6
  expect scores_after(1, graph)
    == [522_222_222_222_222_222, 238_888_888_888_888_889, 238_888_888_888_888_889]
}

test "a node's links can weigh more than 32 bits hold" {
  links = weighted_links_of([(0, 1, 1_000_000)]).repeat(5000) + weighted_links_of([(0, 2, 1)])
  expect scores_after(1, Graph.weighted(3, links, each(1, 7)), Options { favorites: :only([0]) })
    == [150_000_000_000_000_001, 849_999_999_830_000_000, 169_999_999]
}

test "every round with weighted links agrees with the model" (
  sample: Sample,
  seed: u64,
  favorite: (u8, Weight),
  restart_chance: Millionths,
  pieces: SomePieces,
) {
  links = with_any_weights(sample.links(), seed)
  graph = Graph.weighted(sample.node_count, links, pieces)
  for_everyone = model_of(sample.node_count, links, :everyone, restart_chance)
  expect_rounds_of(for_everyone, Walk.new(graph, Options { restart_chance }), rounds: 6)

  var favorites = favorites_of(List.filled_by(sample.node_count, node => (node, 1)))
  favorites[Int(favorite.0) % sample.node_count].weight = max(favorite.1, 1)
  for_favorites = model_favoring(sample.node_count, links, favorites, restart_chance)
  expect_rounds_of(for_favorites, Walk.favoring(graph, favorites, restart_chance), rounds: 6)
}

test "a ranking can have weights on both its links and its favorites" {
  links = weighted_links_of([(0, 1, 1), (0, 2, 10), (1, 2, 1), (2, 0, 3), (2, 3, 2)])
  ranking = rank_favoring(Graph.weighted(4, links), favorites_of([(0, 3), (1, 1)]))
  expect ranking.rounds == 35 and ranking.change == 620_459_434
  expect ranking.scores == [
    391_031_086_389_240_442, 95_406_263_456_387_174, 383_255_709_123_971_027,
    130_306_941_030_401_357,
  ]
  expect best_first(ranking.scores) == [0, 2, 3, 1]
}

type Factor = u32 where 1 <= it <= 1000

test "only proportions matter, and not the order of links or favorites" (
  sample: Sample,
  seed: u64,
  factors: (Factor, Factor),
  pieces: SomePieces,
) {
  var rng = random.new(seed), links = all_weighing(0, sample.links())
  for edit link in links { link.weight = u32(rng.below(1001)) }
  var favorites =
    favorites_of(List.filled_by(5, _ => (rng.below(sample.node_count), 1 + rng.below(1000))))
  graph = Graph.weighted(sample.node_count, links)
  walk = Walk.favoring(graph, favorites)

  node = rng.below(sample.node_count)
  for edit link in links {
    if link.from == node { link.weight *= factors.0 }
  }

  for edit favorite in favorites { favorite.weight *= factors.1 }
  rng.shuffle(edit links)
  rng.shuffle(edit favorites)
  scaled = Graph.weighted(sample.node_count, links, pieces)
  expect_same_rounds(walk, Walk.favoring(scaled, favorites))
}

test "equal weights give the scores of no weights" (
  sample: Sample,
  weight: Weight,
  restart_chance: Millionths,
) {
  equal = each(max(weight, 1), 1_000_000)
  graph = Graph.weighted(sample.node_count, all_weighing(equal, sample.links()))
  favorites = favorites_of(List.filled_by(sample.node_count, node => (node, Int(equal))))
  plain = Graph.new(sample.node_count, sample.links())
  expect_same_rounds(
    Walk.favoring(graph, favorites, restart_chance),
    Walk.new(plain, Options { restart_chance }),
  )
}

test "favorites of equal weight rank as plain ones do" {
  graph = Graph.new(7, star(7, 0))
  weight = each(1, 7, 1_000_000)
  favorites = favorites_of([(5, weight), (0, weight), (2, weight)])
  expect rank_favoring(graph, favorites) == rank(graph, Options { favorites: :only([0, 2, 5]) })
  expect rank_favoring(graph, favorites, limits: Limits { max_rounds: 2 }) fails NotConverged { .. }
}
