// When a ranking stops, and which limits it's sure to meet.
import ./checks { model_of }
import ./linkrank {
  Graph, Limits, Millionths, NotConverged, Options, Score, Walk, Weight, rank, rank_favoring_from,
  rank_from, total_score,
}
import ./model { total_change }
import ./samples {
  Sample, alike_sites, all_weighing, any_scores, favorites_of, links_of, star, with_any_weights,
}

type ToleranceBits = Int where 0 <= it <= 61

test "it stops at the model's first round that's within the tolerance" (
  sample: Sample,
  restart_chance: Millionths,
  bits: ToleranceBits,
) {
  limits = Limits { tolerance: (1 << bits) - 1, max_rounds: 12 }
  model = model_of(sample.node_count, all_weighing(1, sample.links()), :everyone, restart_chance)
  graph = Graph.new(sample.node_count, sample.links(), 3)
  var scores = model.first_scores()
  for round in 1..=limits.max_rounds {
    before = replace(edit scores, model.next_scores(scores))
    change = total_change(before, scores)
    if change <= limits.tolerance {
      ranking = rank(graph, Options { restart_chance }, limits)
      expect ranking.rounds == round and ranking.change == change
      expect ranking.scores.map(score => Int(score)) == scores
      return
    }
  }

  expect rank(graph, Options { restart_chance }, limits) fails NotConverged { .. }
}

test "a walk that swings forever never converges" {
  graph = Graph.new(2, links_of([(0, 1), (1, 0)]))
  options = Options { restart_chance: 0, favorites: :only([0]) }
  limits = Limits { tolerance: 2 * total_score - 1, max_rounds: 5 }
  expect rank(graph, options, limits) fails NotConverged { change: 2_000_000_000_000_000_000, .. }
  expect rank(graph, options, Limits { tolerance: 2 * total_score }).rounds == 1
}

test "a walk whose rounds ran out can carry on" {
  graph = Graph.new(5, star(5, 0))
  ranking = rank(graph)
  var walk = Walk.new(graph)
  expect walk.converge(Limits { max_rounds: ranking.rounds - 1 }) fails NotConverged { .. }
  expect walk.converge(Limits { max_rounds: 1 }) == ranking.change
  expect walk.scores() == ranking.scores
}

test "a change that's only from rounding still has to be within the tolerance" {
  graph = Graph.new(7, star(7, 0))
  expect rank(graph, limits: Limits { tolerance: 11 }) fails NotConverged { change: 12, .. }
  expect rank(graph, limits: Limits { tolerance: 12 }).change == 12
}

test "rounding can hold the change at several units a link, with no giant node" {
  graph = alike_sites(30, 17)
  var walk = Walk.new(graph)
  limits = Limits { tolerance: graph.link_count() }
  expect walk.converge(limits) fails NotConverged { .. }
}

// README.md's formulas for limits that are sure to be met.
fn tolerance_for(links: Int, favorites: Int, restart_chance: Int) -> Int {
  2 * (links + favorites) * 1_000_000 / restart_chance + 1
}

fn rounds_for(restart_chance: Int) -> Int { 62 * 1_000_000.ceil_div(restart_chance) }

test "a site of 500 pages meets a tolerance just above rounding's limit, but not one of 0" {
  graph = alike_sites(1, 500)
  expect tolerance_for(graph.link_count(), 500, 150_000) == 19_974
  ranking = rank(graph, limits: Limits { tolerance: 19_974 })
  expect ranking.rounds == 199 and ranking.change == 18_468
  expect rank(graph, limits: Limits { tolerance: 0 }) fails NotConverged { change: 3486, .. }
}

// A rarer restart would take too many rounds for a test.
type OftenEnough = Int where 5000 <= it <= 1_000_000

test "a tolerance above rounding's limit is met in time, with any weights and from any start" (
  sample: Sample,
  seed: u64,
  picks: List<(u8, Weight)>,
  restart_chance: OftenEnough,
) {
  node_count = sample.node_count
  graph = each(
    Graph.new(node_count, sample.links()),
    Graph.weighted(node_count, with_any_weights(sample.links(), seed)),
  )
  saved = any_scores(each(0, node_count), seed)
  favorites =
    favorites_of(picks.map(((pick, weight)) => (Int(pick) % node_count, Int(weight))) + [(0, 1)])
  count = Set.of(favorites.filter(one => one.weight > 0).map(one => one.node)).size
  limits = Limits {
    tolerance: tolerance_for(graph.link_count(), count, restart_chance),
    max_rounds: rounds_for(restart_chance),
  }

  ranking = rank_favoring_from(graph, saved, favorites, restart_chance, limits)
  expect ranking.change <= limits.tolerance
}

// Node 1 links only to itself, so its saved score fades only by restarting.
fn two_loops() -> Graph { Graph.new(2, links_of([(0, 0), (1, 1)])) }

test "saved scores can cost rounds after one link is dropped" {
  options = Options { favorites: :only([0]) }
  saved = rank(Graph.new(2, links_of([(0, 0), (0, 1), (1, 1)])), options).scores
  expect saved == [260_869_565_378_394_046, 739_130_434_621_605_954]
  expect rank(two_loops(), options).rounds == 1

  ranking = rank_from(two_loops(), saved, options)
  expect ranking.rounds == 120 and ranking.scores == [999_999_997_493_935_928, 2_506_064_072]
}

test "saved scores can make a ranking fail, and each of README.md's remedies mends that" {
  graph = two_loops()
  options = Options { restart_chance: 10_000, favorites: :only([0]) }
  saved: List<Score> = [19_801_980_532_272_553, 980_198_019_467_727_447]
  expect rank_from(graph, saved, options) fails NotConverged { change: 854_876_186_058, .. }

  expect rank(graph, options).rounds == 1
  expect rank_from(graph, [saved[0], 0], options).rounds == 1
  expect rank_from(graph, saved, options, Limits { max_rounds: rounds_for(10_000) }).rounds > 1000
}
