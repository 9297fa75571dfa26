// On real threads, a large walk that's saved and started again goes on as it would have.
import linkrank { Graph, Walk }
import /src/bench/shapes

const node_count = 1_000_003
const link_count = 8_000_000

fn after_three_rounds(take walk: Walk) -> Walk {
  for _ in 0..3 { _ = walk.step() }
  walk
}

fn expect_same_rounds(take first: Walk, take resumed: Walk) {
  for round in 1..=3 {
    if first.step() != resumed.step() or first.scores() != resumed.scores() {
      panic("round {round} differs")
    }
  }
}

fn main() {
  crawl = Graph.new(node_count, shapes.make_links(:crawl, node_count, link_count))
  plain = after_three_rounds(Walk.new(crawl))
  expect_same_rounds(plain, Walk.new_from(crawl, plain.scores()))

  giants =
    Graph.weighted(node_count, shapes.make_weighted_links(:giants, node_count, link_count, :both))
  favorites = shapes.make_favorites(node_count)
  weighted = after_three_rounds(Walk.favoring(giants, favorites))
  expect_same_rounds(weighted, Walk.favoring_from(giants, weighted.scores(), favorites))
}
