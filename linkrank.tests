import random
import ./checks { model_of }
import ./model { total_change }
import ./samples {
  Sample, all_weighing, any_scores, favorites_of, links_of, percents, star, weighted_links_of,
  with_any_weights,
}

// The example in Wikipedia's article on PageRank, whose nodes A to K are 0 to 10 here.
test "the scores match a published example" {
  to_b = [2, 3, 4, 5, 6, 7, 8].map(node => (node, 1))
  to_e = [5, 6, 7, 8, 9, 10].map(node => (node, 4))
  ranking = rank(Graph.new(11, links_of(to_b + to_e + [(1, 2), (3, 0), (4, 3), (4, 5)])))
  thousandths = ranking.scores.map(score => (score + total_score / 2000) / (total_score / 1000))
  expect thousandths == [33, 384, 343, 39, 81, 39, 16, 16, 16, 16, 16]
  expect best_first(ranking.scores) == [1, 2, 4, 3, 5, 0, 6, 7, 8, 9, 10]
}

// Solving h = 0.15 / n + 0.85 * (1 - h) gives the hub's exact score.
test "a hub's score is as close to the exact one as the tolerance implies" {
  ranking = rank(Graph.new(100, star(100, 7), 9))
  exact = Int(i128(total_score) * 8515 / 18_500)
  expect (ranking.scores[7] - exact).abs() <= Limits {}.tolerance * 85 / 15
}

test "a node that no favorite leads to scores nothing" {
  graph = Graph.new(4, links_of([(0, 1), (2, 3), (3, 2), (3, 0)]))
  scores = rank(graph, Options { favorites: :only([0]) }).scores
  expect scores[2] == 0 and scores[3] == 0
}

test "a walk that swings forever never converges" {
  graph = Graph.new(2, links_of([(0, 1), (1, 0)]))
  options = Options { restart_chance: 0, favorites: :only([0]) }
  limits = Limits { tolerance: 2 * total_score - 1, max_rounds: 5 }
  expect rank(graph, options, limits) fails NotConverged { change: 2_000_000_000_000_000_000, .. }
  expect rank(graph, options, Limits { tolerance: 2 * total_score }).rounds == 1
}

test "a change that's only from rounding still has to be within the tolerance" {
  graph = Graph.new(7, star(7, 0))
  expect rank(graph, limits: Limits { tolerance: 11 }) fails NotConverged { change: 12, .. }
  expect rank(graph, limits: Limits { tolerance: 12 }).change == 12
}

// Each site's first page links to its other pages, which link back.
fn alike_sites(count: Int, pages: Int) -> Graph {
  one = star(pages, 0).map(link => (Int(link.from), Int(link.to)))
  sites = List.filled_by(count, k => one.map(((from, to)) => (k * pages + from, k * pages + to)))
  Graph.new(count * pages, links_of(sites.flatten()))
}

test "rounding can hold the change at several units a link, with no giant node" {
  graph = alike_sites(30, 17)
  var walk = Walk.new(graph)
  limits = Limits { tolerance: graph.link_count() }
  expect walk.converge(limits) fails NotConverged { .. }
}

test "a site of 500 pages meets a tolerance just above rounding's limit, but not one of 0" {
  graph = alike_sites(1, 500)
  expect tolerance_for(graph.link_count(), 500, 150_000) == 19_974
  ranking = rank(graph, limits: Limits { tolerance: 19_974 })
  expect ranking.rounds == 199 and ranking.change == 18_468
  expect rank(graph, limits: Limits { tolerance: 0 }) fails NotConverged { change: 3486, .. }
}

// README.md's formulas for limits that are sure to be met.
fn tolerance_for(links: Int, favorites: Int, restart_chance: Int) -> Int {
  2 * (links + favorites) * 1_000_000 / restart_chance + 1
}

fn rounds_for(restart_chance: Int) -> Int { 62 * 1_000_000.ceil_div(restart_chance) }

// A rarer restart would take too many rounds for a test.
type OftenEnough = Int where 5000 <= it <= 1_000_000

test "a tolerance above rounding's limit is met in time, with any weights and from any start" (
  sample: Sample,
  seed: u64,
  picks: List<(u8, Weight)>,
  restart_chance: OftenEnough,
) {
  node_count = sample.node_count
  graph = each(
    Graph.new(node_count, sample.links()),
    Graph.weighted(node_count, with_any_weights(sample.links(), seed)),
  )
  saved = any_scores(each(0, node_count), seed)
  favorites =
    favorites_of(picks.map(((pick, weight)) => (Int(pick) % node_count, Int(weight))) + [(0, 1)])
  count = Set.of(favorites.filter(one => one.weight > 0).map(one => one.node)).size
  limits = Limits {
    tolerance: tolerance_for(graph.link_count(), count, restart_chance),
    max_rounds: rounds_for(restart_chance),
  }

  ranking = rank_favoring_from(graph, saved, favorites, restart_chance, limits)
  expect ranking.change <= limits.tolerance
}

test "nodes that are alike can differ by many units" {
  scores = rank(alike_sites(30, 17)).scores
  expect scores[0] - scores[29 * 17] > 17
}

test "a walk whose rounds ran out can carry on" {
  graph = Graph.new(5, star(5, 0))
  ranking = rank(graph)
  var walk = Walk.new(graph)
  expect walk.converge(Limits { max_rounds: ranking.rounds - 1 }) fails NotConverged { .. }
  expect walk.converge(Limits { max_rounds: 1 }) == ranking.change
  expect walk.scores() == ranking.scores
}

test "favorites of equal weight rank as plain ones do" {
  graph = Graph.new(7, star(7, 0))
  weight = each(1, 7, 1_000_000)
  favorites = favorites_of([(5, weight), (0, weight), (2, weight)])
  expect rank_favoring(graph, favorites) == rank(graph, Options { favorites: :only([0, 2, 5]) })
  expect rank_favoring(graph, favorites, limits: Limits { max_rounds: 2 }) fails NotConverged { .. }
}

test "a ranking can have weights on both its links and its favorites" {
  links = weighted_links_of([(0, 1, 1), (0, 2, 10), (1, 2, 1), (2, 0, 3), (2, 3, 2)])
  ranking = rank_favoring(Graph.weighted(4, links), favorites_of([(0, 3), (1, 1)]))
  expect ranking.rounds == 35 and ranking.change == 620_459_434
  expect ranking.scores == [
    391_031_086_389_240_442, 95_406_263_456_387_174, 383_255_709_123_971_027,
    130_306_941_030_401_357,
  ]
  expect best_first(ranking.scores) == [0, 2, 3, 1]
}

test "a weight is from 0 to a million" {
  expect Weight.of(0) == 0 and Weight.of(1_000_000) == 1_000_000
  expect Weight.of(each(-1, 1_000_001, 1 << 32)) is none
}

fn four_pages(pieces: PieceCount) -> Graph {
  Graph.new(4, links_of([(0, 1), (0, 2), (1, 2), (2, 0), (2, 3)]), pieces)
}

const four_pages_ranked: List<Score> = [
  233_993_777_656_834_778, 186_671_033_344_370_354, 345_341_411_341_960_091,
  233_993_777_656_834_777,
]

test "a ranking from an interrupted walk's scores runs only the rounds that were left" {
  graph = four_pages(each(1, 3))
  var walk = Walk.new(graph)
  for _ in 0..10 { _ = walk.step() }
  saved = walk.scores()
  expect saved == [
    234_005_874_741_485_797, 186_550_284_404_539_418, 345_437_966_112_488_989,
    234_005_874_741_485_796,
  ]

  expected = Ranking { scores: four_pages_ranked, rounds: 21, change: 812_058_972 }
  expect rank_from(graph, saved) == expected
  expect rank(graph) == Ranking { ..expected, rounds: 31 }
}

test "a ranking from scores that have converged still runs a round" {
  ranking = rank_from(four_pages(1), four_pages_ranked)
  expect ranking.rounds == 1 and ranking.change == 513_973_760
  expect ranking.scores == [
    233_993_777_572_410_429, 186_671_033_256_232_171, 345_341_411_598_946_971,
    233_993_777_572_410_429,
  ]
}

test "a node that no favorite leads to can keep a little of its saved score" {
  graph = Graph.new(2, links_of([(1, 1)]))
  saved = percents([0, 100])
  options = Options { restart_chance: 500_000, favorites: :only([0]) }
  favorites = favorites_of([(0, 7)])
  ranking = rank_from(graph, saved, options)
  expect ranking.rounds == 31 and ranking.change == 931_322_574
  expect ranking.scores == [999_999_999_534_338_713, 465_661_287]
  expect rank_favoring_from(graph, saved, favorites, 500_000) == ranking

  limits = Limits { max_rounds: 3 }
  expect rank_from(graph, saved, options, limits) fails NotConverged {
    change: 250_000_000_000_000_000,
    ..,
  }

  expect rank_favoring_from(graph, saved, favorites, 500_000, limits) fails NotConverged {
    change: 250_000_000_000_000_000,
    ..,
  }
}

test "a ranking refuses bad favorites, and then bad saved scores" {
  graph = Graph.new(2, [])
  saved = percents([50, 50, 0])
  expect rank_from(graph, saved) fails :too_long
  expect rank_from(graph, saved, Options { favorites: :only([2]) }) fails :bad_favorite(2)
  expect rank_from(graph, percents([50, 51])) fails :over_total
  expect rank_favoring_from(graph, saved, favorites_of([(0, 1)])) fails :too_long
  expect rank_favoring_from(graph, saved, favorites_of([(2, 1)])) fails :bad_favorite(2)
}

// Page 1 was taken down, and page 4 is new. Each ranking is within 85 / 15 tolerances of the exact
// scores.
test "a ranking from the night before's scores is close to one from the usual start" {
  var saved = four_pages_ranked
  saved[1] = 0
  graph = Graph.new(5, links_of([(0, 2), (2, 0), (2, 3), (3, 4), (4, 0)]))
  scores = rank_from(graph, saved).scores.map(score => Int(score))
  usual = rank(graph).scores.map(score => Int(score))
  expect scores.sum() == total_score
  expect total_change(scores, usual) <= 2 * Limits {}.tolerance * 85 / 15
}

type ToleranceBits = Int where 0 <= it <= 61

test "it stops at the model's first round that's within the tolerance" (
  sample: Sample,
  restart_chance: Millionths,
  bits: ToleranceBits,
) {
  limits = Limits { tolerance: (1 << bits) - 1, max_rounds: 12 }
  model = model_of(sample.node_count, all_weighing(1, sample.links()), :everyone, restart_chance)
  graph = Graph.new(sample.node_count, sample.links(), 3)
  var scores = model.first_scores()
  for round in 1..=limits.max_rounds {
    before = replace(edit scores, model.next_scores(scores))
    change = total_change(before, scores)
    if change <= limits.tolerance {
      ranking = rank(graph, Options { restart_chance }, limits)
      expect ranking.rounds == round and ranking.change == change
      expect ranking.scores.map(score => Int(score)) == scores
      return
    }
  }

  expect rank(graph, Options { restart_chance }, limits) fails NotConverged { .. }
}

test "the order is by score, and then by number" (scores: List<Score>) {
  nodes = List.filled_by(scores.size, node => u32(node))
  expect best_first(scores) == nodes.sorted_by(node => (-Int(scores[node]), node))
}

type Spread = scattered | few_values | all_tied | rising | falling | rare_peaks

// Above 65,536 scores, `best_first` sorts by another method, in chunks of that size.
test "a long list's order is by score, and then by number" {
  set_time_limit(120s)
  size = each(65_536, 65_537, 131_072, 200_003)
  spread = each(Spread.all)
  var rng = random.new(5)
  scores = List.filled_by(size, node => Score(match spread {
    :scattered => rng.below(total_score + 1)
    :few_values => rng.below(300)
    :all_tied => 7
    :rising => node
    :falling => total_score - node
    :rare_peaks => if node % 10_007 == 1 { total_score } else { 0 }
  }))

  nodes = List.filled_by(size, node => u32(node))
  expect best_first(scores) == nodes.sorted_by(node => (-Int(scores[node]), node))
}

test "a refusal says what was wrong" {
  expect Problem.no_nodes.text() == "a graph needs at least one node"
  expect Problem.too_many_nodes(1 << 32).text().starts_with("4294967296 nodes")
  expect Problem.bad_link(4).text() == "link 4 names a node that isn't in the graph"
  expect Problem.no_favorites.text().contains("at least one favorite")
  expect Problem.bad_favorite(9).text() == "favorite 9 isn't in the graph"
  expect BadSavedScores.too_long.text() == "there are more saved scores than the graph has nodes"
  expect BadSavedScores.over_total.text()
    == "the saved scores add up to more than 1000000000000000000"
  expect NotConverged { limits: Limits { tolerance: 5, max_rounds: 2 }, change: 6 }.text()
    == "the scores didn't converge in max_rounds (2): the last change was 6, and the tolerance is 5"
}

fn three_in_a_row() -> Graph { Graph.new(3, links_of([(0, 1), (1, 2)])) }

fn usual_walk(graph: Graph) -> Walk { Walk.new(graph) }

test "a helper can return a walk with the default options" {
  graph = three_in_a_row()
  var walk = usual_walk(graph)
  expect walk.step() == 377_777_777_777_777_778
  expect walk.scores()
    == [144_444_444_444_444_445, 427_777_777_777_777_778, 427_777_777_777_777_777]
}

fn walk_around(graph: Graph, node: Node) -> Walk {
  options = Options { restart_chance: 200_000, favorites: :only([node]) }
  Walk.new(graph, options)
}

test "a helper can return a walk with options of its own" {
  graph = three_in_a_row()
  var walk = walk_around(graph, 0)
  _ = walk.step()
  expect walk.scores() == percents([20, 80, 0])
}

test "a walk goes on as it started after its options are changed" {
  graph = three_in_a_row()
  var options = Options { favorites: :only([0]) }
  var first = Walk.new(graph, options)
  options.favorites = :only([1])
  var second = Walk.new(graph, options)
  _ = first.step()
  _ = second.step()
  expect first.scores() == percents([15, 85, 0]) and second.scores() == percents([0, 15, 85])
}

// Node 1 links only to itself, so its saved score fades only by restarting.
fn two_loops() -> Graph { Graph.new(2, links_of([(0, 0), (1, 1)])) }

test "saved scores can cost rounds after one link is dropped" {
  options = Options { favorites: :only([0]) }
  saved = rank(Graph.new(2, links_of([(0, 0), (0, 1), (1, 1)])), options).scores
  expect saved == [260_869_565_378_394_046, 739_130_434_621_605_954]
  expect rank(two_loops(), options).rounds == 1

  ranking = rank_from(two_loops(), saved, options)
  expect ranking.rounds == 120 and ranking.scores == [999_999_997_493_935_928, 2_506_064_072]
}

test "saved scores can make a ranking fail, and each of README.md's remedies mends that" {
  graph = two_loops()
  options = Options { restart_chance: 10_000, favorites: :only([0]) }
  saved: List<Score> = [19_801_980_532_272_553, 980_198_019_467_727_447]
  expect rank_from(graph, saved, options) fails NotConverged { change: 854_876_186_058, .. }

  expect rank(graph, options).rounds == 1
  expect rank_from(graph, [saved[0], 0], options).rounds == 1
  expect rank_from(graph, saved, options, Limits { max_rounds: rounds_for(10_000) }).rounds > 1000
}
