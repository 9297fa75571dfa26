// Graphs for the tests.
import random
import ./bundles { block_size }
import ./fixed_point { Score, Weight, total_score }
import ./graph { Graph }
import ./link { Link, WeightedLink }
import ./restart { Favorites, WeightedFavorite }

pub fn links_of(pairs: [(Int, Int)]) -> List<Link> {
  pairs.map(((from, to)) => Link { from: u32(from), to: u32(to) })
}

// Each item is a source, a target and a weight.
pub fn weighted_links_of(items: [(Int, Int, Int)]) -> List<WeightedLink> {
  items.map(((from, to, weight)) => {
    WeightedLink { from: u32(from), to: u32(to), weight: Weight(u32(weight)) }
  })
}

pub fn all_weighing(weight: Weight, links: [Link]) -> List<WeightedLink> {
  links.map(link => WeightedLink { from: link.from, to: link.to, weight })
}

// Random weights. Each is at or beside an end of the range half of the time.
pub fn with_any_weights(links: [Link], seed: u64) -> List<WeightedLink> {
  var rng = random.new(seed), weighted = all_weighing(0, links)
  for edit link in weighted {
    ends = [0, 1, 999_999, 1_000_000]
    link.weight = u32(if rng.below(2) == 0 { ends[rng.below(4)] } else { rng.below(1_000_001) })
  }

  weighted
}

pub fn only(nodes: [Int]) -> Favorites { :only(nodes.map(node => u32(node))) }

// Any plain favorites that a graph accepts, once the numbers are brought into its range.
pub type Picks = everyone | only(SomeNumbers)
pub type SomeNumbers = List<u32> where not it.is_empty()

pub fn Picks.among(self, node_count: Int) -> Favorites {
  match self {
    :everyone => :everyone
    :only(numbers) => only(numbers.map(number => Int(number) % node_count))
  }
}

// Each pair is a node and its weight.
pub fn favorites_of(pairs: [(Int, Int)]) -> List<WeightedFavorite> {
  pairs.map(((node, weight)) => WeightedFavorite { node: u32(node), weight: Weight(u32(weight)) })
}

// Every other node links to the hub, which links back to each.
pub fn star(node_count: Int, hub: Int) -> List<Link> {
  spokes = List.filled_by(node_count, node => node).filter(node => node != hub)
  links_of(spokes.flat_map(node => [(node, hub), (hub, node)]))
}

pub fn three_in_a_row() -> Graph { Graph.new(3, links_of([(0, 1), (1, 2)])) }

// Each site's first page links to its other pages, which link back.
pub fn alike_sites(count: Int, pages: Int) -> Graph {
  one = star(pages, 0).map(link => (Int(link.from), Int(link.to)))
  sites = List.filled_by(count, k => one.map(((from, to)) => (k * pages + from, k * pages + to)))
  Graph.new(count * pages, links_of(sites.flatten()))
}

pub type SomePieces = Int where 1 <= it <= 50
pub type Few = Int where 1 <= it <= 12

// Any small graph, which may have dead ends, loops and repeated links.
pub data Sample { node_count: Few, pairs: List<(u8, u8)> }

pub fn Sample.links(self) -> List<Link> {
  links_of(@pairs.map(((from, to)) => (Int(from) % @node_count, Int(to) % @node_count)))
}

// The first and last two nodes of each block, and of the graph.
pub fn edge_nodes(node_count: Int) -> List<Int> {
  var nodes: List<Int> = [node_count - 2, node_count - 1]
  for edge in 0..=node_count by block_size { nodes.extend([edge - 2, edge - 1, edge, edge + 1]) }
  nodes.filter(node => 0 <= node < node_count)
}

// Random links. Each end is at a block's edge half of the time, and can otherwise be any node.
pub fn scattered(node_count: Int, link_count: Size, seed: u64) -> List<Link> {
  edges = edge_nodes(node_count)
  var rng = random.new(seed)
  ends = List.filled_by(2 * link_count, _ => {
    if rng.below(2) == 0 { edges[rng.below(edges.size)] } else { rng.below(node_count) }
  })

  links_of(List.filled_by(link_count, k => (ends[2 * k], ends[2 * k + 1])))
}

// Links from all over one whole block, which go to each of `targets` in turn.
pub fn from_block(block: Int, link_count: Size, targets: [Int]) -> List<Link> {
  links_of(List.filled_by(link_count, k => {
    (block * block_size + 40_503 * k % block_size, targets[k % targets.size])
  }))
}

pub fn percents(numbers: [Int]) -> List<Score> { numbers.map(n => Score(n * (total_score / 100))) }

// Random scores that add up to the total, if there are any.
pub fn any_scores(count: Size, seed: u64) -> List<Score> {
  if count == 0 { return [] }
  var rng = random.new(seed)
  cuts = [0, total_score] + List.filled_by(count - 1, _ => rng.below(total_score + 1))
  in_order = cuts.sorted()
  List.filled_by(count, k => Score(in_order[k + 1] - in_order[k]))
}
