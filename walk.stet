// The random walk, a round at a time. A round has three steps:
// 1. Each node works out the share that it sends along each of its links.
// 2. Each piece adds up the shares on its links, and sets its nodes' scores.
// 3. A node whose links were cut gets its score, from the sums of all the pieces that have them.
//
// The first two run in parallel. The third takes only a few additions for each piece.
import parallel
import ./fixed_point { Millionths, Score, Split, link_share, total_score }
import ./graph { Graph, Link }
import ./problem { Problem }
import ./restart { Favorites, Restart }

pub data Options { restart_chance: Millionths = 150_000, favorites: Favorites = :everyone }

// When to stop. The tolerance is in the scores' own units, and is a billionth of their total unless
// it's given.
pub data Limits {
  tolerance: Int where it >= 0 = total_score / 1_000_000_000,
  max_rounds: Int where it >= 1 = 1000,
}

// The rounds ran out, and the last of them still changed the scores by more than the tolerance.
pub data NotConverged { limits: Limits, change: Int }

pub NotConverged is Shown {
  fn text(self) -> Text {
    "the scores didn't converge in max_rounds ({@limits.max_rounds}): "
      + "the last change was {@change}, and the tolerance is {@limits.tolerance}"
  }
}

// How many links ahead a share is fetched, so that it's in the cache by the time that it's needed.
const prefetch_distance = 64

pub type Walk {
  graph: read Graph,
  restart_chance: Millionths,
  restart: Restart,

  // What each node sends along each link. It's only kept between rounds to save allocating it.
  shares: List<Score>,
  pieces: List<Piece>,
  pub readonly rounds: Size = 0,
}

// The nodes that end in one piece of the graph, and what the latest round found there.
type Piece {
  scores: List<Score>,

  // What arrived for the first node, which may have more links in earlier pieces.
  head: Int = 0,

  // What arrived for the node after the last, which ends in a later piece.
  tail: Int = 0,

  // This leaves out the first node.
  tally: Tally = Tally {},
}

// What some nodes' new scores add up to, and how far they moved in all.
data Tally { total: Int = 0, change: Int = 0 }

// Starts a walk, with the whole score divided among the favorites.
pub fn Walk.new(graph: Graph, options: Options = Options {}) -> Walk fails Problem {
  tested claim fails
    == (options.favorites is :only(nodes)
      and (nodes.is_empty() or nodes.any(node => node >= graph.node_count())))

  restart = Restart.new(graph.node_count(), options.favorites)
  start = Split.new(total_score, restart.count)
  pieces = parallel.filled_by(graph.piece_count(), k => {
    parts = restart.parts(start, graph.cuts[k].nodes, graph.cuts[k + 1].nodes)
    Piece { scores: parts[..parts.size - 1].map(part => Score(part)) }
  })

  shares = List<Score>.filled(graph.node_count(), 0)
  Walk { graph, restart_chance: options.restart_chance, restart, shares, pieces }
}

// Returns each node's score, by its number.
pub fn Walk.scores(self) -> List<Score> {
  var scores = List<Score>()
  scores.reserve_exact(@graph.node_count())
  for piece in @pieces { scores.extend(piece.scores) }
  scores
}

// Runs one round, and returns the total change: the sum of how far each score moved, up or down.
pub fn Walk.step(edit self) -> Int {
  // Whatever isn't sent restarts. That one subtraction covers the chance of restarting, dead ends
  // and rounding, so that none of them can lose a unit.
  @collect_shares(Split.new(total_score - @send_shares(), @restart.count))
  tally = @settle_first_nodes()
  if tally.total != total_score { panic("a round's scores don't add up to the total") }
  @rounds += 1
  tally.change
}

// Runs rounds until one's total change is within the tolerance, and returns that change. If it
// fails, the walk keeps its scores, and can be run further.
pub fn Walk.converge(edit self, limits: Limits = Limits {}) -> Int fails NotConverged {
  claim if succeeds {
    result <= limits.tolerance and last Walk.step returned result
  }

  claim if fails { @rounds == old @rounds + limits.max_rounds }
  claim if fails {
    last Walk.step returned last_change and last_change > limits.tolerance
  }

  claim old @rounds < @rounds <= old @rounds + limits.max_rounds

  var change = 0
  for done in 0..limits.max_rounds {
    invariant @rounds == old @rounds + done

    change = @step()
    if change <= limits.tolerance { return change }
  }

  fail NotConverged { limits, change }
}

// Sets each node's share, and returns the total that's sent along all links.
fn Walk.send_shares(edit self) -> Int {
  // This work is the same for each node, and `map_parts` gives threads equal numbers of nodes.
  bounds = @graph.cuts.map(cut => Int(cut.nodes))
  sent = parallel.map_parts(edit @shares, bounds, (k, edit shares) => {
    degrees = @graph.out_degrees[bounds[k]..bounds[k + 1]]
    set_shares(@pieces[k].scores, degrees, @restart_chance, edit shares)
  })

  sent.sum()
}

fn set_shares(scores: [Score], degrees: [Size], chance: Millionths, edit shares: [Score]) -> Int {
  require degrees.size == scores.size, shares.size == scores.size

  var sent = 0
  for i, degree in degrees {
    if degree == 0 { continue }  // No link reads a dead end's share.
    shares[i] = link_share(scores[i], chance, degree)
    sent += shares[i] * degree
  }

  sent
}

// The loop is over the pieces. One over the nodes, such as `map_parts`, would take the pieces
// inside a giant node for empty, and give them all to one thread.
fn Walk.collect_shares(edit self, restarted: Split) {
  @pieces.parallel_each((k, edit piece) => {
    (start, end) = (@graph.cuts[k], @graph.cuts[k + 1])
    var sums = @restart.parts(restarted, start.nodes, end.nodes)
    add_shares(@graph.links[start.links..end.links], @shares, start.nodes, edit sums)
    piece.settle(sums)
  })
}

// Adds each link's share to its target's sum. Most of a round's time is spent here.
fn add_shares(links: [Link], shares: [Score], first_node: Size, edit sums: [Int]) {
  for at, link in links {
    if links.get(at + prefetch_distance) is some(later) { shares.prefetch(later.from) }
    sums[Int(link.to) - first_node] += shares[link.from]
  }
}

// Sets the scores of all but the first node. The last sum is for the node after the piece's own.
fn Piece.settle(edit self, sums: [Int]) {
  require sums.size == @scores.size + 1

  var tally = Tally {}
  for i in 1..@scores.size { tally.set(edit @scores[i], sums[i]) }

  (@head, @tail, @tally) = (sums[0], sums[@scores.size], tally)
}

// Sets the score of each piece's first node, and returns the whole round's tally.
fn Walk.settle_first_nodes(edit self) -> Tally {
  var carried = 0, tally = Tally {}
  for edit piece in @pieces {
    // A piece with no nodes lies wholly among one node's links, and only adds to what's carried.
    if not piece.scores.is_empty() {
      tally.set(edit piece.scores[0], carried + piece.head)
      carried = 0
    }

    carried += piece.tail
    tally.total += piece.tally.total
    tally.change += piece.tally.change
  }

  tally
}

// Sets a score, and counts it.
fn Tally.set(edit self, edit score: Score, new_score: Score) {
  @total += new_score
  @change += (new_score - score).abs()
  score = new_score
}
