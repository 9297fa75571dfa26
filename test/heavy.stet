// One node's links weigh so much that their total, in millionths, doesn't fit in 64 bits.
import linkrank { Graph, Options, Walk, WeightedLink }

fn main() -> u8 {
  var links = List.filled(20_000_001, WeightedLink { from: 0, to: 1, weight: 1_000_000 })
  links[0] = WeightedLink { from: 0, to: 2, weight: 1 }
  graph = Graph.weighted(3, links)
  var walk = Walk.new(graph, Options { favorites: :only([0]) })
  _ = walk.step()
  if walk.scores() == [150_000_000_019_957_501, 849_999_999_980_000_000, 42_499] { return 0 }
  Log.line("the scores are {walk.scores()}")
  1
}
