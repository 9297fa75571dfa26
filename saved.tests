// Starting from saved scores. What they can cost in rounds is in converging.tests.
import ./bundles { block_size }
import ./checks { expect_rounds_of, expect_same_rounds, model_favoring, model_of }
import ./linkrank {
  Favorites, Graph, Limits, Millionths, NotConverged, Options, PieceCount, Ranking, Walk,
  best_first, rank, rank_favoring_from, rank_from,
}
import ./model { total_change }
import ./samples {
  Sample, SomePieces, all_weighing, any_scores, favorites_of, links_of, percents, star,
  three_in_a_row, weighted_links_of, with_any_weights,
}

test "more saved scores than nodes are refused, but bad favorites come first" {
  graph = Graph.new(2, [])
  saved = percents([50, 50, each(0, 1)])
  expect Walk.new_from(graph, saved) fails :too_long
  expect Walk.new_from(graph, saved, Options { favorites: :only([2]) }) fails :bad_favorite(2)
  expect Walk.new_from(graph, saved, Options { favorites: :only([]) }) fails :no_favorites
  expect Walk.favoring_from(graph, saved, favorites_of([(0, 1)])) fails :too_long
  expect Walk.favoring_from(graph, saved, favorites_of([(2, 1)])) fails :bad_favorite(2)
  expect Walk.favoring_from(graph, saved, favorites_of([(0, 0)])) fails :no_favorites
}

test "saved scores that add up to too much are refused, even if their sum would overflow" {
  graph = Graph.new(20, [])
  saved: List<Score> = each([total_score, 0, 1], List<Score>.filled(20, total_score))
  expect Walk.new_from(graph, saved) fails :over_total
  expect Walk.favoring_from(graph, saved, favorites_of([(0, 1)])) fails :over_total
  expect Walk.new_from(graph, saved, Options { favorites: :only([20]) }) fails :bad_favorite(20)
}

test "a ranking refuses bad favorites, and then bad saved scores" {
  graph = Graph.new(2, [])
  saved = percents([50, 50, 0])
  expect rank_from(graph, saved) fails :too_long
  expect rank_from(graph, saved, Options { favorites: :only([2]) }) fails :bad_favorite(2)
  expect rank_from(graph, percents([50, 51])) fails :over_total
  expect rank_favoring_from(graph, saved, favorites_of([(0, 1)])) fails :too_long
  expect rank_favoring_from(graph, saved, favorites_of([(2, 1)])) fails :bad_favorite(2)
}

test "saved scores take the place of the usual start" {
  graph = Graph.new(3, links_of([(0, 1), (1, 2), (2, 0)]))
  options = Options { restart_chance: 200_000, favorites: :only([0]) }
  var walk = Walk.new_from(graph, percents([50, 30, 20]), options)
  expect walk.scores() == percents([50, 30, 20]) and walk.rounds == 0
  expect walk.step() == 280_000_000_000_000_000
  expect walk.scores() == percents([36, 40, 24])
}

test "a node past the end of the saved scores starts at 0" {
  graph = Graph.new(3, links_of([(0, 1), (1, 2)]))
  var walk = Walk.new_from(graph, percents([60, 40]))
  expect walk.scores() == percents([60, 40, 0])
  expect walk.step() == 1_100_000_000_000_000_000
  expect walk.scores() == percents([5, 56, 39])
}

test "saved scores work with weighted links and favorites" {
  graph = Graph.weighted(3, weighted_links_of([(0, 1, 3), (0, 2, 1), (1, 0, 0)]))
  favorites = favorites_of([(0, 1), (2, 3)])
  var walk = Walk.favoring_from(graph, percents([40, 60, 0]), favorites, 200_000)
  expect walk.step() == 1_180_000_000_000_000_000
  expect walk.scores() == percents([17, 24, 59])
}

test "the favorites get the score of a page that was taken down" {
  graph = Graph.new(4, links_of([(0, 2), (2, 0)]))
  saved = percents([50, 0, 30])
  expect Walk.new_from(graph, saved).scores() == percents([55, 5, 35, 5])
  expect Walk.new_from(graph, saved, Options { favorites: :only([2]) }).scores()
    == percents([50, 0, 50, 0])
  expect Walk.favoring_from(graph, saved, favorites_of([(0, 1), (3, 3)])).scores()
    == percents([55, 0, 30, 15])
}

test "the last units that saved scores lack go to the lowest favorites that weigh something" {
  graph = three_in_a_row()
  saved: List<Score> = [999_999_999_999_999_998]
  expect Walk.new_from(graph, saved).scores() == [999_999_999_999_999_999, 1, 0]
  expect Walk.favoring_from(graph, saved, favorites_of([(2, 99), (0, 0), (1, 1)])).scores()
    == [999_999_999_999_999_998, 1, 1]
}

test "saved scores that are empty, or all 0, give the usual start" {
  graph = Graph.new(3, star(3, 1))
  saved = List<Score>.filled(each(0..=3), 0)
  expect_same_rounds(Walk.new_from(graph, saved), Walk.new(graph))
}

test "every round from saved scores agrees with the model" (
  sample: Sample,
  seed: u64,
  saved_count: u8,
  taken_down: List<u8>,
  restart_chance: Millionths,
  pieces: SomePieces,
) {
  node_count = sample.node_count
  var saved = any_scores(Int(saved_count) % (node_count + 1), seed)
  for node in taken_down.filter(node => node < saved.size) { saved[node] = 0 }

  has_weights = each(false, true)
  links = if has_weights {
    with_any_weights(sample.links(), seed)
  } else {
    all_weighing(1, sample.links())
  }

  graph = if has_weights {
    Graph.weighted(node_count, links, pieces)
  } else {
    Graph.new(node_count, sample.links(), pieces)
  }

  for_everyone = model_of(node_count, links, :everyone, restart_chance, saved)
  expect_rounds_of(for_everyone, Walk.new_from(graph, saved, Options { restart_chance }))

  favorites = favorites_of(List.filled_by(node_count, node => (node, (node + 1) % 3)))
  for_favorites = model_favoring(node_count, links, favorites, restart_chance, saved)
  expect_rounds_of(for_favorites, Walk.favoring_from(graph, saved, favorites, restart_chance))
}

test "saved scores that end at or beside a giant at a block's edge agree with the model" {
  set_time_limit(120s)
  node_count = 2 * block_size
  var saved = any_scores(block_size + each(-1, 0, 1, block_size), 9)
  saved[7] = 0
  links = star(node_count, block_size)
  model = model_of(node_count, all_weighing(1, links), saved: saved)
  graph = Graph.new(node_count, links, 16)
  expect_rounds_of(model, Walk.new_from(graph, saved), rounds: 1)
}

type SomeRounds = Int where 0 <= it <= 8

test "saving and starting again changes nothing" (
  sample: Sample,
  seed: u64,
  rounds: SomeRounds,
  restart_chance: Millionths,
  pieces: SomePieces,
) {
  graph = each(
    Graph.new(sample.node_count, sample.links(), pieces),
    Graph.weighted(sample.node_count, with_any_weights(sample.links(), seed), pieces),
  )
  last = sample.node_count - 1
  options = Options { restart_chance, favorites: each(Favorites.everyone, :only([u32(last)])) }
  favorites = favorites_of([(0, 2), (last, 5)])
  var plain = Walk.new(graph, options), weighted = Walk.favoring(graph, favorites, restart_chance)
  for _ in 0..rounds {
    _ = plain.step()
    _ = weighted.step()
  }

  expect_same_rounds(plain, Walk.new_from(graph, plain.scores(), options))
  expect_same_rounds(
    weighted,
    Walk.favoring_from(graph, weighted.scores(), favorites, restart_chance),
  )
}

fn four_pages(pieces: PieceCount) -> Graph {
  Graph.new(4, links_of([(0, 1), (0, 2), (1, 2), (2, 0), (2, 3)]), pieces)
}

const four_pages_ranked: List<Score> = [
  233_993_777_656_834_778, 186_671_033_344_370_354, 345_341_411_341_960_091,
  233_993_777_656_834_777,
]

test "a ranking from an interrupted walk's scores runs only the rounds that were left" {
  graph = four_pages(each(1, 3))
  var walk = Walk.new(graph)
  for _ in 0..10 { _ = walk.step() }
  saved = walk.scores()
  expect saved == [
    234_005_874_741_485_797, 186_550_284_404_539_418, 345_437_966_112_488_989,
    234_005_874_741_485_796,
  ]

  expected = Ranking { scores: four_pages_ranked, rounds: 21, change: 812_058_972 }
  expect rank_from(graph, saved) == expected
  expect rank(graph) == Ranking { ..expected, rounds: 31 }
}

test "a ranking from scores that have converged still runs a round" {
  ranking = rank_from(four_pages(1), four_pages_ranked)
  expect ranking.rounds == 1 and ranking.change == 513_973_760
  expect ranking.scores == [
    233_993_777_572_410_429, 186_671_033_256_232_171, 345_341_411_598_946_971,
    233_993_777_572_410_429,
  ]
}

test "a walk that always restarts forgets its saved scores in one round" {
  favorites = favorites_of([(0, 1), (2, 2)])
  ranking = rank_favoring_from(three_in_a_row(), percents([0, 100]), favorites, 1_000_000)
  expect ranking.rounds == 2 and ranking.change == 0
  expect ranking.scores == [333_333_333_333_333_334, 0, 666_666_666_666_666_666]
}

test "a walk that never restarts can keep a saved score whole" {
  graph = Graph.weighted(2, weighted_links_of([(0, 0, 7), (1, 1, 3)]))
  options = Options { restart_chance: 0, favorites: :only([0]) }
  ranking = rank_from(graph, percents([0, 70]), options)
  expect ranking == Ranking { scores: percents([30, 70]), rounds: 1, change: 0 }
  expect best_first(ranking.scores) == [1, 0]
}

test "a node that no favorite leads to can keep a little of its saved score" {
  graph = Graph.new(2, links_of([(1, 1)]))
  saved = percents([0, 100])
  options = Options { restart_chance: 500_000, favorites: :only([0]) }
  favorites = favorites_of([(0, 7)])
  ranking = rank_from(graph, saved, options)
  expect ranking.rounds == 31 and ranking.change == 931_322_574
  expect ranking.scores == [999_999_999_534_338_713, 465_661_287]
  expect rank_favoring_from(graph, saved, favorites, 500_000) == ranking

  limits = Limits { max_rounds: 3 }
  expect rank_from(graph, saved, options, limits) fails NotConverged {
    change: 250_000_000_000_000_000,
    ..,
  }

  expect rank_favoring_from(graph, saved, favorites, 500_000, limits) fails NotConverged {
    change: 250_000_000_000_000_000,
    ..,
  }
}

// Page 1 was taken down, and page 4 is new. Each ranking is within 85 / 15 tolerances of the exact
// scores.
test "a ranking from the night before's scores is close to one from the usual start" {
  var saved = four_pages_ranked
  saved[1] = 0
  graph = Graph.new(5, links_of([(0, 2), (2, 0), (2, 3), (3, 4), (4, 0)]))
  scores = rank_from(graph, saved).scores.map(score => Int(score))
  usual = rank(graph).scores.map(score => Int(score))
  expect scores.sum() == total_score
  expect total_change(scores, usual) <= 2 * Limits {}.tolerance * 85 / 15
}
