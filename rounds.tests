// What a round does to the scores, on small graphs without weights.
import random
import ./checks { expect_same_as_model, scores_after }
import ./linkrank { Graph, Millionths, Options, total_score }
import ./samples { Picks, Sample, SomePieces, links_of, star }

test "a round follows links, and restarts the rest at the favorite" {
  graph = Graph.new(4, links_of([(0, 1), (0, 2), (3, 0)]))
  options = Options { restart_chance: 200_000, favorites: :only([0]) }
  tenth = total_score / 10
  expect scores_after(0, graph, options) == [total_score, 0, 0, 0]
  expect scores_after(1, graph, options) == [2 * tenth, 4 * tenth, 4 * tenth, 0]

  // Nodes 1 and 2 are dead ends, so all that they had goes back to the favorite.
  expect scores_after(2, graph, options) == [84, 8, 8, 0].map(n => n * (total_score / 100))
}

test "the unit that's lost to rounding goes to the favorite" {
  graph = Graph.new(4, links_of([(0, 1), (0, 2), (0, 3)]))
  third = 333_333_333_333_333_333
  options = Options { restart_chance: 0, favorites: :only([0]) }
  expect scores_after(1, graph, options) == [1, third, third, third]
}

test "a repeated link counts twice, and a link to itself counts" {
  graph = Graph.new(3, links_of([(0, 1), (0, 1), (0, 2), (0, 0)]))
  quarter = total_score / 4
  options = Options { restart_chance: 0, favorites: :only([0]) }
  expect scores_after(1, graph, options) == [quarter, 2 * quarter, quarter]
}

test "a lone node keeps the whole score" {
  expect scores_after(3, Graph.new(1, links_of([(0, 0)]).repeat(each(0, 1, 3)))) == [total_score]
}

test "a node with more links than a byte can count sends equal shares" {
  count = each(254, 255, 256, 300)
  graph = Graph.new(count + 1, star(count + 1, 0))
  scores = scores_after(1, graph, Options { restart_chance: 0, favorites: :only([0]) })
  expect scores == [total_score % count] + List.filled(count, total_score / count)
}

test "every round agrees with the model" (
  sample: Sample,
  picks: Picks,
  restart_chance: Millionths,
  pieces: SomePieces,
) {
  favorites = picks.among(sample.node_count)
  graph = Graph.new(sample.node_count, sample.links(), pieces)
  expect_same_as_model(graph, sample.links(), favorites, restart_chance, rounds: 6)
}

test "the order of the links doesn't matter" (sample: Sample, seed: u64, pieces: SomePieces) {
  var shuffled = sample.links(), rng = random.new(seed)
  rng.shuffle(edit shuffled)
  expected = scores_after(4, Graph.new(sample.node_count, sample.links()))
  expect scores_after(4, Graph.new(sample.node_count, shuffled, pieces)) == expected
}
