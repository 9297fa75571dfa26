// A graph, laid out so that threads can follow its links quickly, a piece each.
//
// The layout's words fit together like this. The nodes are divided in two ways:
// - A *piece* is an equal part of the merge path, which lists each node's incoming links and then
//   the node. Pieces keep the threads evenly loaded, and may cut a giant node (merge_path.stet).
// - A *block* is 65,536 nodes in a row, whose shares fit in a core's cache (bundles.stet).
//
// The links are stored by where they go, and then by where they come from:
// - A *band* is the part of a piece whose targets are in one block. One thread works out its nodes'
//   new scores (band.stet).
// - A *run* is up to 16,384 of a band's links, all from one block. Each link is in exactly one run.
// - A *bundle* is up to eight of a run's links, all to one target. A round adds up their shares,
//   and gives the target the bundle's *total* (bundles.stet).
//
// A run's totals are worked out in one of two places:
// - A *direct* run is added up by its own band. That suits plain links from the band's own block,
//   or from a block that sends it enough of them to be worth fetching into the cache.
// - Any other run is *relayed*, and is added up by the block that it comes from. A *relay* is as
//   many of a block's relayed runs as one thread takes at once, which is about a piece's worth.
//
// A graph never changes. Each walk keeps two things of its own, which round.stet uses:
// - An *outbox* for each block, where its relays leave their totals for the bands to collect.
// - A *portion* for each band, which has the scores of the nodes that end in that band.
import parallel
import ./band { Band, Relayed, cover_path, is_uncut, lay_out, links_of_bands }
import ./bundles { block_size, max_run_links }
import ./degrees { Degrees, weigh_outgoing }
import ./link { AnyLink, Link, WeightedLink, with_weights }
import ./merge_path { Cut, position }
import ./problem { Problem }
import ./rules { Sender, flow, out_degree, out_weight }

part proofs/graph

pub type PieceCount = Size where it > 0

// A smaller piece isn't worth handing to another thread.
const min_piece_items = 1 << 14

// The sums for a larger piece's nodes would seldom fit in a core's own cache.
const max_piece_items = 1 << 19

// This is enough to keep most machines busy, even if some threads run late.
const usual_pieces = 64

internal const many_links = 255

pub type Graph {
  // How many links leave each node. A node with `many_links` or more is in `large_degrees` too.
  internal readonly out_degrees: List<u8>,
  internal readonly large_degrees: Map<Int, Size>,

  // What the links that leave each node weigh in all. This is empty if the links have no weights.
  internal readonly out_weights: List<Int>,

  // The links, by target. Each piece is one or more bands.
  internal readonly bands: List<Band>,

  // Each block's relays, which add up its links for the bands that have only a few of them.
  internal readonly relays: List<List<Relay>>,

  // Piece k lies between cuts k and k + 1.
  internal readonly cuts: List<Cut>,

  // The links, as the caller listed them.
  internal readonly links: ProofOnly<List<WeightedLink>>,
}
  claim @cuts.size > 1 and @cuts[@cuts.size - 1].nodes == @out_degrees.size
  claim merge_path.are_even(@cuts)
  claim cover_path(@bands, @cuts)
  // Every link is stored in exactly one band.
  claim is_permutation(links_of_bands(@bands), @links)
    and every band in @bands { band.holds_links() }
  claim every link in @links { max(link.from, link.to) < @out_degrees.size }
  claim every node in 0..@out_degrees.size {
    stored_degree(@out_degrees, @large_degrees, node) == out_degree(@links, node)
  }
  claim if @out_weights.is_empty() {
    every link in @links { link.weight == 1 }
  } else {
    @out_weights.size == @out_degrees.size
      and every node, total in @out_weights { total == out_weight(@links, node) }
  }
  claim every band in @bands { band.is_weighted(not @out_weights.is_empty()) }
  claim @relays.size == @out_degrees.size.ceil_div(block_size)
    and are_planned(@relays, @bands, @bands.size, 0)
  // Each relayed run is added up once.
  claim every senders: List<Sender> {
    flow_of_relays(@relays, @bands, senders) == relayed_flow(@bands, senders)
  }
  // A round hands its threads bands and relays, and none has more than a fair share of the links.
  claim every band in @bands { band.links.size <= fair_share(@cuts) }
  claim every own in @relays {
    every relay in own { relay.links_in(@bands) <= fair_share(@cuts) }
  }

// Some runs from one block, which one thread adds up. `size` is their number of bundles.
internal data Relay { runs: List<RunPlace> = [], size: Size = 0, link_count: Size = 0 }

// Where a relayed run is: its band's number, and its index in that band's `relayed`.
internal data RunPlace { band: Int, index: Int }

// Whether there's a number of nodes that 32 bits can hold, and each link is between two of them.
spec fn can_make_graph(node_count: Int, links: [WeightedLink]) -> Bool {
  1 <= node_count < 1 << 32
    and every link in links { link.from < node_count and link.to < node_count }
}

// Whether the graph has these nodes and links, and any number of pieces that was asked for.
spec fn Graph.is_made_of(
  self,
  node_count: Int,
  links: [WeightedLink],
  pieces: PieceCount?,
) -> Bool {
  @node_count() == node_count
    and @link_count() == links.size
    and @links == links
    and if pieces is some(asked) { @piece_count() == min(asked, node_count + links.size) }
}

// Prepares a graph of the nodes `0..node_count`, which can then be ranked any number of times. The
// number of pieces can't affect the scores, and is chosen from the graph's size if it's left out.
pub fn Graph.new(node_count: Int, take links: List<Link>, pieces: PieceCount? = none) -> Graph
    fails Problem {
  spec given = (old links).map(link => WeightedLink { from: link.from, to: link.to, weight: 1 })
  claim succeeds == can_make_graph(node_count, given)
  claim if succeeds { result.is_made_of(node_count, given, pieces) }

  prepare(node_count, links, pieces)
}

// The same, for links that have weights.
pub fn Graph.weighted(
  node_count: Int,
  take links: List<WeightedLink>,
  pieces: PieceCount? = none,
) -> Graph fails Problem {
  claim succeeds == can_make_graph(node_count, old links)
  claim if succeeds { result.is_made_of(node_count, old links, pieces) }

  prepare(node_count, links, pieces)
}

fn prepare<L: AnyLink>(node_count: Int, take links: List<L>, pieces: PieceCount?) -> Graph
    fails Problem {
  spec given = with_weights(old links)
  claim succeeds == can_make_graph(node_count, given)
  claim if succeeds { result.is_made_of(node_count, given, pieces) }

  if node_count < 1 { fail :no_nodes }
  if node_count > u32.max_value() { fail :too_many_nodes(node_count) }
  if parallel.find_where(links, link => max(link.source(), link.target()) >= node_count)
      is some(at) {
    fail :bad_link(at)
  }

  out_weights = if L.Kept.is_given { weigh_outgoing(node_count, links) } else { List<Int>() }
  degrees = Degrees.new(node_count, links)
  out_degrees = parallel.filled_by(node_count, node => u8(min(degrees.outgoing(node), many_links)))
  var large_degrees = Map<Int, Size>()
  for node, degree in out_degrees {
    invariant every done in 0..node {
      out_degrees[done] < many_links
        or large_degrees.get(done) is some(stored)
          and stored == degrees.links.count(link => link.from == done)
    }

    if degree == many_links { large_degrees[node] = degrees.outgoing(node) }
  }

  starts = degrees.starts()

  items = node_count + links.size
  piece_count = min(pieces else default_pieces(items), items)
  cuts = merge_path.cuts(starts, piece_count)
  var bands = lay_out(links, starts, cuts)
  spec laid_out = bands
  max_relay_links = max(items.ceil_div(piece_count), min_piece_items)
  relays = plan_relays(node_count, max_relay_links, edit bands)
  proof flat_map_same(bands, band => band.links, laid_out, band => band.links)
  proof bands_are_fair(bands, cuts)
  Graph {
    out_degrees,
    large_degrees,
    out_weights,
    bands,
    relays,
    cuts,
    links: proof_only(with_weights(old links)),
  }
}

pub fn Graph.node_count(self) -> Size { @out_degrees.size }
pub fn Graph.link_count(self) -> Size { @cuts[@piece_count()].links }

// Returns how many items, nodes and links together, each piece has.
pub fn Graph.piece_sizes(self) -> List<Int> {
  claim result.size == @piece_count() and result.sum() == @node_count() + @link_count()
  claim every size in result { result.all(other => size <= other + 1) }

  sizes = List.filled_by(@piece_count(), k => {
    (@cuts[k + 1].nodes - @cuts[k].nodes) + (@cuts[k + 1].links - @cuts[k].links)
  })

  prove every k in 0..=sizes.size { sizes[..k].sum() == @cuts[k].nodes + @cuts[k].links }
  sizes
}

internal fn Graph.has_weights(self) -> Bool { not @out_weights.is_empty() }

internal fn Graph.large_degree(self, node: Int) -> Size {
  @large_degrees.get(node) else panic("every large degree was stored")
}

internal fn Graph.piece_count(self) -> Size { @cuts.size - 1 }

fn default_pieces(items: Size) -> Size {
  max(min(items.ceil_div(min_piece_items), usual_pieces), items.ceil_div(max_piece_items))
}

// Gives each relayed run a place in a relay of its block, which has at most `max_links` links.
fn plan_relays(node_count: Size, max_links: Size, edit bands: [Band]) -> List<List<Relay>> {
  proved require max_links >= max_run_links

  claim result.size == node_count.ceil_div(block_size) and are_planned(result, bands, bands.size, 0)
  claim every own in result {
    every relay in own { relay.links_in(bands) <= max_links }
  }

  claim every k, band in bands { are_alike(band, (old bands)[k]) }
  claim every senders: List<Sender> {
    flow_of_relays(result, bands, senders) == relayed_flow(bands, senders)
  }

  var relays = List.filled(node_count.ceil_div(block_size), List<Relay>())
  for k in 0..bands.size {
    invariant every j, band in bands { are_alike(band, (old bands)[j]) }
    invariant are_planned(relays, bands, k, 0) and are_counted(relays, old bands, max_links)

    for i in 0..bands[k].relayed.size {
      invariant every j, band in bands { are_alike(band, (old bands)[j]) }
      invariant are_planned(relays, bands, k, i) and are_counted(relays, old bands, max_links)
      invariant have_flows(relays, old bands, k, i)

      edit relayed = bands[k].relayed[i]
      edit own = relays[relayed.run.block]
      has_room = own.last() is some(last) and last.link_count + relayed.run.link_count <= max_links
      if not has_room { own.push(Relay {}) }

      relayed.relay = own.size - 1
      edit relay = own[relayed.relay]
      relayed.at = relay.size
      relay.size += relayed.run.size
      relay.link_count += relayed.run.link_count
      relay.runs.push(RunPlace { band: k, index: i })
    }
  }

  prove every senders: List<Sender> {
    flow_of_relays(relays, bands, senders) == relayed_flow(bands, senders)
  } by {
    flows_are_alike(relays, bands, old bands, senders)
  }

  relays
}
