import ./samples { Few, Sample, links_of, star }

test "a graph needs a number of nodes that 32 bits can hold" {
  expect Graph.new(each(0, -1, Int.min_value()), []) fails :no_nodes
  expect Graph.new(1 << 32, []) fails :too_many_nodes(4_294_967_296)
}

test "the first link that names no node is refused" {
  bad = each((3, 0), (0, 3), (0xffff_ffff, 0))
  expect Graph.new(3, links_of([(2, 2), bad, (9, 9)])) fails :bad_link(1)
}

test "a hub's links are divided evenly" {
  graph = Graph.new(101, star(101, each(0, 50, 100)), 7)
  expect graph.node_count() == 101 and graph.link_count() == 200
  expect graph.piece_sizes() == List.filled(7, 43)
}

test "there are never more pieces than items" {
  expect Graph.new(2, links_of([(0, 1)]), 1 << 56).piece_sizes() == [1, 1, 1]
}

test default_pieces {
  1       => 1
  16_385  => 2
  1 << 22 => 64
  1 << 30 => 2048
}

test "each link is in one piece, along with its target" (sample: Sample, pieces: Few) {
  graph = Graph.new(sample.node_count, sample.links(), pieces)
  var found = List<(Node, Node)>()
  for k, band in graph.bands {
    expect band.start == graph.cuts[k] and band.end == graph.cuts[k + 1]
    for run in band.direct {
      var source = Int(run.first_source), target = Int(run.first_target)
      for size, count in run.counts {
        for _ in 0..count {
          to = band.start.nodes + band.bundles.targets[target]
          expect to <= band.end.nodes
          for from in band.bundles.sources[source..source + size + 1] {
            found.push((u32(from), u32(to)))
          }

          (source, target) = (source + size + 1, target + 1)
        }
      }
    }

    expect found.size == band.end.links
  }

  expect found.sorted() == sample.links().map(link => (link.from, link.to)).sorted()

  sizes = graph.piece_sizes()
  expect sizes.sum() == sample.node_count + sample.pairs.size
  expect sizes.all(size => sizes.all(other => size <= other + 1))
}
