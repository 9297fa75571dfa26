// Graphs for the tests.
import ./graph { Link }

pub fn links_of(pairs: [(Int, Int)]) -> List<Link> {
  pairs.map(((from, to)) => Link { from: u32(from), to: u32(to) })
}

// Every other node links to the hub, which links back to each.
pub fn star(node_count: Int, hub: Int) -> List<Link> {
  spokes = List.filled_by(node_count, node => node).filter(node => node != hub)
  links_of(spokes.flat_map(node => [(node, hub), (hub, node)]))
}

pub type Few = Int where 1 <= it <= 12

// Any small graph, which may have dead ends, loops and repeated links.
pub data Sample { node_count: Few, pairs: List<(u8, u8)> }

pub fn Sample.links(self) -> List<Link> {
  links_of(@pairs.map(((from, to)) => (Int(from) % @node_count, Int(to) % @node_count)))
}
