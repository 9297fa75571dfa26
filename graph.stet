// A graph, laid out so that threads can follow its links quickly, a piece each.
import parallel
import ./degrees { Degrees }
import ./merge_path { Cut }
import ./problem { Problem }

// Nodes are numbered from 0.
pub type Node = u32
pub data Link { from: Node, to: Node }
pub type PieceCount = Size where it > 0

// A smaller piece isn't worth handing to another thread.
const min_piece_items = 1 << 14

// The sums for a larger piece's nodes would seldom fit in a core's own cache.
const max_piece_items = 1 << 19

// This is enough to keep most machines busy, even if some threads run late.
const usual_pieces = 64

pub type Graph {
  // How many links leave each node.
  internal out_degrees: List<Size>,

  // The links of one piece after another. Within a piece they're sorted by where they come from, so
  // that a round reads the shares in order, and only jumps about among the piece's own sums.
  internal links: List<Link>,

  // Piece k lies between cuts k and k + 1.
  internal cuts: List<Cut>,
}

// Prepares a graph of the nodes `0..node_count`, which can then be ranked any number of times. The
// number of pieces only affects speed, and is chosen from the graph's size if it's left out.
pub fn Graph.new(node_count: Int, take links: List<Link>, pieces: PieceCount? = none) -> Graph
    fails Problem {
  tested claim succeeds
    == (1 <= node_count < 1 << 32
      and every link in old links { link.from < node_count and link.to < node_count })

  if node_count < 1 { fail :no_nodes }
  if node_count > u32.max_value() { fail :too_many_nodes(node_count) }
  if parallel.find_where(links, link => max(link.from, link.to) >= node_count) is some(at) {
    fail :bad_link(at)
  }

  degrees = Degrees.new(node_count, links)
  out_degrees = parallel.filled_by(node_count, node => degrees.outgoing(node))
  starts = degrees.starts()
  parallel.sort_by_int(edit links, link => path_order(link))

  items = node_count + links.size
  piece_count = min(pieces else default_pieces(items), items)
  cuts = merge_path.cuts(starts, piece_count)
  parallel.parts(edit links, cuts.map(cut => Int(cut.links)), (_, edit piece) => {
    piece.sort_by_int(link => Int(link.from))
  })

  Graph { out_degrees, links, cuts }
}

pub fn Graph.node_count(self) -> Size { @out_degrees.size }
pub fn Graph.link_count(self) -> Size { @links.size }

// Returns how many items, nodes and links together, each piece has.
pub fn Graph.piece_sizes(self) -> List<Int> {
  List.filled_by(@piece_count(), k => {
    (@cuts[k + 1].nodes - @cuts[k].nodes) + (@cuts[k + 1].links - @cuts[k].links)
  })
}

internal fn Graph.piece_count(self) -> Size { @cuts.size - 1 }

fn default_pieces(items: Size) -> Size {
  max(min(items.ceil_div(min_piece_items), usual_pieces), items.ceil_div(max_piece_items))
}

// Orders links by target, and then by source. That gives each piece of a giant node a narrow range
// of shares to read. The target is offset so that both numbers fit in an Int.
fn path_order(link: Link) -> Int { (Int(link.to) - (1 << 31)) * (1 << 32) + link.from }
