// On real threads, rankings that share a graph are the same as those that are run one by one.
import linkrank { Graph, Options, Ranking }
import parallel
import /src/bench/shapes

const node_count = 150_000
const link_count = 1_000_000

fn rank_around(graph: Graph, node: Int) -> Ranking {
  linkrank.rank(graph, Options { favorites: :only([u32(node)]) })
}

fn expect_can_share(graph: Graph) {
  at_once = parallel.filled_by(8, node => rank_around(graph, node))
  for node, ranking in at_once {
    if ranking != rank_around(graph, node) { panic("the ranking around node {node} differs") }
  }
}

fn main() {
  expect_can_share(Graph.new(node_count, shapes.make_links(:even, node_count, link_count)))
  weighted = shapes.make_weighted_links(:even, node_count, link_count, :mixed)
  expect_can_share(Graph.weighted(node_count, weighted))
}
