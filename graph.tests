import ./band { min_direct_links }
import ./bundles { Run, max_run_links }
import ./samples { Few, Sample, from_block, links_of, scattered, star }

test "a graph needs a number of nodes that 32 bits can hold" {
  expect Graph.new(each(0, -1, Int.min_value()), []) fails :no_nodes
  expect Graph.new(1 << 32, []) fails :too_many_nodes(4_294_967_296)
}

test "the first link that names no node is refused" {
  bad = each((3, 0), (0, 3), (0xffff_ffff, 0))
  expect Graph.new(3, links_of([(2, 2), bad, (9, 9)])) fails :bad_link(1)
}

test "a hub's links are divided evenly" {
  graph = Graph.new(101, star(101, each(0, 50, 100)), 7)
  expect graph.node_count() == 101 and graph.link_count() == 200
  expect graph.piece_sizes() == List.filled(7, 43)
}

test "there are never more pieces than items" {
  expect Graph.new(2, links_of([(0, 1)]), 1 << 56).piece_sizes() == [1, 1, 1]
}

test default_pieces {
  1       => 1
  16_385  => 2
  1 << 22 => 64
  1 << 30 => 2048
}

// Reads a run's links back, each as its target and then its source.
fn links_in(band: Band, run: Run) -> List<(Int, Int)> {
  var found = List<(Int, Int)>(), source = Int(run.first_source), target = Int(run.first_target)
  for size, count in run.counts {
    for _ in 0..count {
      to = band.start.nodes + band.bundles.targets[target]
      for from in band.bundles.sources[source..source + size + 1] {
        found.push((to, run.block * block_size + from))
      }

      (source, target) = (source + size + 1, target + 1)
    }
  }

  expect target == run.first_target + run.size and found.size <= max_run_links
  found
}

fn expect_each_link_in_one_piece(graph: Graph, node_count: Int, links: [Link]) {
  on_path = links.map(link => (Int(link.to), Int(link.from))).sorted()
  var found = List<(Int, Int)>(), reached = Cut { nodes: 0, links: 0 }
  for band in graph.bands {
    // The bands follow one another, and are only cut where a piece or a block starts.
    expect band.start == reached
    expect graph.cuts.has(band.start) or band.start.nodes % block_size == 0
    expect band.end.nodes <= (band.start.nodes / block_size + 1) * block_size
    reached = band.end

    // A band's targets are those of its own stretch of the merge path.
    runs = band.direct + band.relayed.map(relayed => relayed.run)
    own = runs.flat_map(run => links_in(band, run)).sorted()
    expect own.map(link => link.0) == on_path[band.start.links..band.end.links].map(link => link.0)
    expect own.all(link => link.0 <= band.end.nodes)
    found.extend(own)
  }

  expect reached == Cut { nodes: node_count, links: links.size }
  expect graph.cuts[1..].all(cut => graph.bands.any(band => band.end == cut))
  expect found.sorted() == on_path

  sizes = graph.piece_sizes()
  expect sizes.sum() == node_count + links.size
  expect sizes.all(size => sizes.all(other => size <= other + 1))
  expect relay_loads(graph).all(load => load <= max(sizes[0], min_piece_items))
}

test "each link is in one piece, along with its target" (sample: Sample, pieces: Few) {
  graph = Graph.new(sample.node_count, sample.links(), pieces)
  for k, band in graph.bands {
    expect band.start == graph.cuts[k] and band.end == graph.cuts[k + 1] and band.relayed.is_empty()
  }

  expect_each_link_in_one_piece(graph, sample.node_count, sample.links())
}

test "each link between blocks is in one piece, whether it's direct or relayed" {
  set_time_limit(120s)
  node_count = 2 * block_size + each(-1, 0, 1)
  giant = each(block_size - 1, block_size, node_count - 1)
  links = scattered(node_count, 20_000, 4) + from_block(0, min_direct_links, [giant])
  graph = Graph.new(node_count, links, each(1, 25))
  expect graph.bands.any(band => not band.relayed.is_empty())
  expect_each_link_in_one_piece(graph, node_count, links)
}

// How many links each relay adds up, as read back from its bundles.
fn relay_loads(graph: Graph) -> List<Int> {
  graph.relays.flatten().map(relay => relay.runs.sum(((k, i)) => {
    links_in(graph.bands[k], graph.bands[k].relayed[i].run).size
  }))
}

test "the links that leave a few giants aren't all left to one thread" {
  set_time_limit(120s)
  node_count = 200_000
  links = links_of(List.filled_by(1_800_000, k => (k % 12, 40_503 * k % node_count)))
  graph = Graph.new(node_count, links)
  expect graph.piece_sizes() == List.filled(64, 31_250)
  expect (relay_loads(graph).max() else 0) <= 31_250
}
