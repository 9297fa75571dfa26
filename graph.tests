import ./band { min_direct_links }
import ./bundles { Run, max_run_links }
import ./samples {
  Few, Sample, all_weighing, from_block, links_of, scattered, star, weighted_links_of,
  with_any_weights,
}

test "a graph needs a number of nodes that 32 bits can hold" {
  expect Graph.new(each(0, -1, Int.min_value()), []) fails :no_nodes
  expect Graph.new(1 << 32, []) fails :too_many_nodes(4_294_967_296)
}

test "a weighted graph's number of nodes is checked before its links" {
  links = weighted_links_of([(0, 0, 1)])
  expect Graph.weighted(0, links) fails :no_nodes
  expect Graph.weighted(1 << 32, links) fails :too_many_nodes(4_294_967_296)
}

test "the first link that names no node is refused" {
  bad = each((3, 0), (0, 3), (0xffff_ffff, 0))
  expect Graph.new(3, links_of([(2, 2), bad, (9, 9)])) fails :bad_link(1)
}

test "a hub's links are divided evenly" {
  graph = Graph.new(101, star(101, each(0, 50, 100)), 7)
  expect graph.node_count() == 101 and graph.link_count() == 200
  expect graph.piece_sizes() == List.filled(7, 43)
}

test "there are never more pieces than items" {
  expect Graph.new(2, links_of([(0, 1)]), 1 << 56).piece_sizes() == [1, 1, 1]
}

test default_pieces {
  1       => 1
  16_385  => 2
  1 << 22 => 64
  1 << 30 => 2048
}

// Reads a run's links back, each as its target, its source and its weight.
fn links_in(band: Band, run: Run) -> List<(Int, Int, Int)> {
  var found = List<(Int, Int, Int)>()
  var source = Int(run.first_source)
  var target = Int(run.first_target)
  for size, count in run.counts {
    for _ in 0..count {
      to = band.start.nodes + band.bundles.targets[target]
      for at in source..source + size + 1 {
        weight = if band.bundles.weights.is_empty() { 1 } else { Int(band.bundles.weights[at]) }
        found.push((to, run.block * block_size + band.bundles.sources[at], weight))
      }

      (source, target) = (source + size + 1, target + 1)
    }
  }

  expect target == run.first_target + run.size and found.size <= max_run_links
  found
}

fn expect_each_link_in_one_piece(graph: Graph, node_count: Int, links: [WeightedLink]) {
  on_path = links.map(link => (Int(link.to), Int(link.from), Int(link.weight))).sorted()
  var found = List<(Int, Int, Int)>(), reached = Cut { nodes: 0, links: 0 }
  for band in graph.bands {
    // The bands follow one another, and are only cut where a piece or a block starts.
    expect band.start == reached
    expect graph.cuts.has(band.start) or band.start.nodes % block_size == 0
    expect band.end.nodes <= (band.start.nodes / block_size + 1) * block_size
    reached = band.end

    // A band's targets are those of its own stretch of the merge path.
    runs = band.direct + band.relayed.map(relayed => relayed.run)
    own = runs.flat_map(run => links_in(band, run)).sorted()
    expect own.map(link => link.0) == on_path[band.start.links..band.end.links].map(link => link.0)
    expect own.all(link => link.0 <= band.end.nodes)
    found.extend(own)
  }

  expect reached == Cut { nodes: node_count, links: links.size }
  expect graph.cuts[1..].all(cut => graph.bands.any(band => band.end == cut))
  expect found.sorted() == on_path

  sizes = graph.piece_sizes()
  expect sizes.sum() == node_count + links.size
  expect sizes.all(size => sizes.all(other => size <= other + 1))
  expect relay_loads(graph).all(load => load <= max(sizes[0], min_piece_items))
}

test "each link is in one piece, along with its target" (sample: Sample, pieces: Few) {
  graph = Graph.new(sample.node_count, sample.links(), pieces)
  for k, band in graph.bands {
    expect band.start == graph.cuts[k] and band.end == graph.cuts[k + 1] and band.relayed.is_empty()
  }

  expect_each_link_in_one_piece(graph, sample.node_count, all_weighing(1, sample.links()))
}

test "each link between blocks is in one piece, whether it's direct or relayed" {
  set_time_limit(120s)
  node_count = 2 * block_size + each(-1, 0, 1)
  giant = each(block_size - 1, block_size, node_count - 1)
  links = scattered(node_count, 20_000, 4) + from_block(0, min_direct_links, [giant])
  graph = Graph.new(node_count, links, each(1, 25))
  expect graph.bands.any(band => not band.relayed.is_empty())
  expect_each_link_in_one_piece(graph, node_count, all_weighing(1, links))
}

test "each weighted link is in one piece, with its own weight" (
  sample: Sample,
  seed: u64,
  pieces: Few,
) {
  links = with_any_weights(sample.links(), seed)
  graph = Graph.weighted(sample.node_count, links, pieces)
  expect_each_link_in_one_piece(graph, sample.node_count, links)
}

test "weighted links are divided evenly, when a few giants send or receive most of them" {
  set_time_limit(120s)
  node_count = 2 * block_size + 1
  ends = scattered(node_count, 20_000, 4)
    + from_block(0, 60_000, [block_size])
    + links_of(List.filled_by(100_000, k => (k % 3, 40_503 * k % node_count)))
  links = with_any_weights(ends, 1)
  expect_each_link_in_one_piece(Graph.weighted(node_count, links, each(1, 25)), node_count, links)
}

test "a link that names no node is refused, even at weight 0" {
  expect Graph.weighted(3, weighted_links_of([(0, 1, 5), (1, 3, 0)])) fails :bad_link(1)
  expect Graph.weighted(3, weighted_links_of([(3, 1, 0)])) fails :bad_link(0)
  expect Graph.weighted(0, []) fails :no_nodes
}

test "a graph without weights stores none" {
  graph = Graph.new(101, star(101, 0), 7)
  expect graph.out_weights.is_empty() and graph.bands.all(band => band.bundles.weights.is_empty())
}

// How many links each relay adds up, as read back from its bundles.
fn relay_loads(graph: Graph) -> List<Int> {
  graph.relays.flatten().map(relay => relay.runs.sum(place => {
    band = graph.bands[place.band]
    links_in(band, band.relayed[place.index].run).size
  }))
}

test "the links that leave a few giants aren't all left to one thread" {
  set_time_limit(120s)
  node_count = 200_000
  links = links_of(List.filled_by(1_800_000, k => (k % 12, 40_503 * k % node_count)))
  graph = Graph.new(node_count, links)
  expect graph.piece_sizes() == List.filled(64, 31_250)
  expect (relay_loads(graph).max() else 0) <= 31_250
}
