// The scores don't depend on the layout, even at the edges of its pieces, blocks and runs.
import ./band { min_direct_links }
import ./bundles { block_size, max_run_links }
import ./checks { expect_rounds_of, expect_same_as_model, model_of, scores_after }
import ./linkrank { Graph, Millionths, Walk }
import ./samples {
  Picks, SomePieces, edge_nodes, from_block, links_of, only, scattered, star, with_any_weights,
}

test "a hub gets the same score wherever it's cut" {
  links = star(12, each(0, 5, 11))
  whole = scores_after(3, Graph.new(12, links, 1))
  expect scores_after(3, Graph.new(12, links, each(2..=35))) == whole
}

test "links between blocks agree with the model" {
  set_time_limit(120s)
  last = 65_540
  links = links_of([(0, last), (1, last), (last, 0), (last, 65_535), (65_535, 65_536), (65_536, 1)])
  expect_same_as_model(Graph.new(last + 1, links, 3), links)
}

test "a graph that ends at or beside a block's edge agrees with the model" {
  set_time_limit(120s)
  node_count = each(1, 2) * block_size + each(-1, 0, 1)
  links = scattered(node_count, 20_000, 1)
  graph = Graph.new(node_count, links, each(1, 8))
  expect_same_as_model(graph, links)
  expect_same_as_model(graph, links, only(edge_nodes(node_count)))
}

test "a giant node at a block's edge agrees with the model" {
  set_time_limit(120s)
  node_count = 2 * block_size
  hub = each(0, block_size - 1, block_size, node_count - 1)
  links = star(node_count, hub) + scattered(node_count, 20_000, 2)
  graph = Graph.new(node_count, links, 16)
  expect graph.bands.any(band => band.start.nodes == hub and band.end.nodes == hub)
  expect_same_as_model(graph, links)
  expect_same_as_model(graph, links, only(edge_nodes(node_count)))
}

test "a piece that ends at or beside a block's edge agrees with the model" {
  set_time_limit(120s)
  offset = each(-1, 0, 1)
  links = links_of([(0, block_size - 1), (block_size - 1, block_size)]).repeat(3)
  graph = Graph.new(2 * (block_size + offset), links, 2)
  expect graph.piece_sizes()[0] == block_size + 3 + offset
  expect_same_as_model(graph, links, only(edge_nodes(graph.node_count())))
}

test "runs at their limits agree with the model, whether they're direct or relayed" {
  set_time_limit(120s)
  count = each(max_run_links, min_direct_links) + each(-1, 0, 1)

  // One target fills its bundles, 1,500 get bundles of several sizes, and the most get a link each.
  targets = List.filled_by(each(1, 1500, count), k => block_size + k)

  // The links within the first block give its nodes different scores, so a wrong source shows.
  links = from_block(0, count, targets) + scattered(block_size, 20_000, 3)
  graph = Graph.new(block_size + targets.size, links, 1)
  runs = count.ceil_div(max_run_links)
  expect (graph.bands[1].direct.size, graph.bands[1].relayed.size)
    == if count < min_direct_links { (0, runs) } else { (runs, 0) }

  expect_same_as_model(graph, links)
}

test "a block that has several relays agrees with the model" {
  set_time_limit(120s)
  node_count = 2 * block_size
  block = each(0, 1)
  targets = List.filled_by(5000, k => (1 - block) * block_size + 13 * k)
  links = from_block(block, 100_000, targets) + scattered(node_count, 20_000, 5)
  graph = Graph.new(node_count, links, each(12, 100))
  expect graph.relays[block].size > 4
  expect_same_as_model(graph, links)
}

type SeveralBlocks = Int where block_size < it <= 3 * block_size

test "generated graphs of several blocks agree with the model" (
  node_count: SeveralBlocks,
  seed: u64,
  picks: Picks,
  restart_chance: Millionths,
  pieces: SomePieces,
) {
  set_time_limit(120s)
  links = scattered(node_count, 20_000, seed) + from_block(0, 40_000, [node_count - 1])
  favorites = picks.among(node_count)
  expect_same_as_model(Graph.new(node_count, links, pieces), links, favorites, restart_chance)
}

test "weighted graphs of several blocks agree with the model, with a giant at a block's edge" {
  set_time_limit(120s)
  node_count = 2 * block_size + each(-1, 0, 1)
  hub = each(block_size - 1, block_size)
  links = with_any_weights(star(node_count, hub) + scattered(node_count, 20_000, 7), 8)
  graph = Graph.weighted(node_count, links, each(1, 16))
  expect_rounds_of(model_of(node_count, links), Walk.new(graph))
}
