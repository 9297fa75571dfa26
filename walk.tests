import random
import ./model { Model, total_change }
import ./samples { Sample, links_of, star }

fn scores_of(walk: Walk) -> List<Int> { walk.scores().map(score => Int(score)) }

fn scores_after(rounds: Int, graph: Graph, options: Options = Options {}) -> List<Int> {
  var walk = Walk.new(graph, options)
  for _ in 0..rounds { _ = walk.step() }
  scores_of(walk)
}

test "a round follows links, and restarts the rest at the favorite" {
  graph = Graph.new(4, links_of([(0, 1), (0, 2), (3, 0)]))
  options = Options { restart_chance: 200_000, favorites: :only([0]) }
  tenth = total_score / 10
  expect scores_after(0, graph, options) == [total_score, 0, 0, 0]
  expect scores_after(1, graph, options) == [2 * tenth, 4 * tenth, 4 * tenth, 0]

  // Nodes 1 and 2 are dead ends, so all that they had goes back to the favorite.
  expect scores_after(2, graph, options) == [84, 8, 8, 0].map(n => n * (total_score / 100))
}

test "the unit that's lost to rounding goes to the favorite" {
  graph = Graph.new(4, links_of([(0, 1), (0, 2), (0, 3)]))
  third = 333_333_333_333_333_333
  options = Options { restart_chance: 0, favorites: :only([0]) }
  expect scores_after(1, graph, options) == [1, third, third, third]
}

test "a repeated link counts twice, and a link to itself counts" {
  graph = Graph.new(3, links_of([(0, 1), (0, 1), (0, 2), (0, 0)]))
  quarter = total_score / 4
  options = Options { restart_chance: 0, favorites: :only([0]) }
  expect scores_after(1, graph, options) == [quarter, 2 * quarter, quarter]
}

test "a lone node keeps the whole score" {
  expect scores_after(3, Graph.new(1, links_of([(0, 0)]).repeat(each(0, 1, 3)))) == [total_score]
}

test "favorites have to be nodes, and there has to be one" {
  graph = Graph.new(3, [])
  expect Walk.new(graph, Options { favorites: :only([]) }) fails :no_favorites
  expect Walk.new(graph, Options { favorites: :only([2, 3]) }) fails :bad_favorite(3)
}

test "a hub gets the same score wherever it's cut" {
  links = star(12, each(0, 5, 11))
  whole = scores_after(3, Graph.new(12, links, 1))
  expect scores_after(3, Graph.new(12, links, each(2..=35))) == whole
}

type SomePieces = Int where 1 <= it <= 50

test "every round agrees with the model" (
  sample: Sample,
  picks: List<u8>,
  restart_chance: Millionths,
  pieces: SomePieces,
) {
  nodes = picks.map(pick => u32(Int(pick) % sample.node_count))
  favorites: Favorites = if nodes.is_empty() { :everyone } else { :only(nodes) }
  is_favorite = List.filled_by(sample.node_count, node => nodes.is_empty() or nodes.has(u32(node)))
  model = Model { links: sample.links(), is_favorite, restart_chance }
  graph = Graph.new(sample.node_count, sample.links(), pieces)
  var walk = Walk.new(graph, Options { restart_chance, favorites }), scores = model.first_scores()
  expect scores_of(walk) == scores

  for round in 1..=6 {
    next = model.next_scores(scores)
    expect walk.step() == total_change(scores, next)
    expect scores_of(walk) == next and next.sum() == total_score and walk.rounds == round
    scores = next
  }
}

test "the order of the links doesn't matter" (sample: Sample, seed: u64, pieces: SomePieces) {
  var shuffled = sample.links(), rng = random.new(seed)
  rng.shuffle(edit shuffled)
  expected = scores_after(4, Graph.new(sample.node_count, sample.links()))
  expect scores_after(4, Graph.new(sample.node_count, shuffled, pieces)) == expected
}

test "a node with more links than a byte can count sends equal shares" {
  count = each(254, 255, 256, 300)
  graph = Graph.new(count + 1, star(count + 1, 0))
  scores = scores_after(1, graph, Options { restart_chance: 0, favorites: :only([0]) })
  expect scores == [total_score % count] + List.filled(count, total_score / count)
}

test "links between blocks agree with the model" {
  set_time_limit(120s)
  last = 65_540
  links = links_of([(0, last), (1, last), (last, 0), (last, 65_535), (65_535, 65_536), (65_536, 1)])
  model = Model { links, is_favorite: List.filled(last + 1, true), restart_chance: 150_000 }
  expected = model.next_scores(model.next_scores(model.first_scores()))
  expect scores_after(2, Graph.new(last + 1, links, 3)) == expected
}
