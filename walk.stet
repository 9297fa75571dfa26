// The random walk, a round at a time. A round has three steps:
// 1. Each node works out the share that it sends along each of its links.
// 2. Each piece adds up the shares on its links, and sets its nodes' scores.
// 3. A node whose links were cut gets its score, from the sums of all the pieces that have them.
//
// The first two run in parallel. The third takes only a few additions for each piece.
import parallel
import ./fixed_point { Millionths, Score, Split, link_share, total_score }
import ./graph { Graph, Link, Node }
import ./problem { Problem }

// Where the walk restarts. The order of a list doesn't matter, and nor do repeats.
pub type Favorites = everyone | only(List<Node>)

pub data Options { restart_chance: Millionths = 150_000, favorites: Favorites = :everyone }

// When to stop. The tolerance is in the scores' own units, and is a billionth of their total unless
// it's given.
pub data Limits {
  tolerance: Int where it >= 0 = total_score / 1_000_000_000,
  max_rounds: Int where it >= 1 = 1000,
}

// The rounds ran out, and the last of them still changed the scores by more than the tolerance.
pub data NotConverged { limits: Limits, change: Int }

pub NotConverged is Shown {
  fn text(self) -> Text {
    "the scores didn't converge in max_rounds ({@limits.max_rounds}): "
      + "the last change was {@change}, and the tolerance is {@limits.tolerance}"
  }
}

// This is past the last place, since a graph has at most this many nodes.
const not_a_favorite: u32 = 0xffff_ffff

// How many links ahead a share is fetched, so that it's in the cache by the time that it's needed.
const prefetch_distance = 64

pub type Walk {
  graph: read Graph,
  restart_chance: Millionths,

  // Each node's place among the favorites, which are in the order of the caller's numbers.
  places: List<u32>,
  favorite_count: Size where it > 0,

  // What each node sends along each link. It's only kept between rounds to save allocating it.
  shares: List<Score>,
  pieces: List<Piece>,
  pub readonly rounds: Size = 0,
}

// The nodes that end in one piece of the graph, and what the latest round found there.
type Piece {
  scores: List<Score>,

  // What arrived for the first node, which may have more links in earlier pieces.
  head: Int = 0,

  // What arrived for the node after the last, which ends in a later piece.
  tail: Int = 0,

  // This leaves out the first node.
  tally: Tally = Tally {},
}

// What some nodes' new scores add up to, and how far they moved in all.
data Tally { total: Int = 0, change: Int = 0 }

// Starts a walk, with the whole score divided among the favorites.
pub fn Walk.new(graph: Graph, options: Options = Options {}) -> Walk fails Problem {
  claim fails
    == (options.favorites is :only(nodes)
      and (nodes.is_empty() or nodes.any(node => node >= graph.node_count())))

  places_by_number = favorite_places(graph.node_count(), options.favorites)
  places = parallel.map(graph.numbers, node => places_by_number[node])
  favorite_count = places.count(place => place != not_a_favorite)
  start = Split.new(total_score, favorite_count)
  pieces = parallel.filled_by(graph.piece_count(), k => {
    own_places = places[graph.cuts[k].nodes..graph.cuts[k + 1].nodes]
    Piece { scores: own_places.map(place => Score(start.part(place))) }
  })

  shares = List<Score>.filled(graph.node_count(), 0)
  Walk { graph, restart_chance: options.restart_chance, places, favorite_count, shares, pieces }
}

// Returns each node's score, by its number.
pub fn Walk.scores(self) -> List<Score> {
  var scores = List<Score>.filled(@graph.node_count(), 0)
  for k, piece in @pieces {
    numbers = @graph.numbers[@graph.cuts[k].nodes..]
    for i, score in piece.scores { scores[numbers[i]] = score }
  }

  scores
}

// Runs one round, and returns the total change: the sum of how far each score moved, up or down.
pub fn Walk.step(edit self) -> Int {
  // Whatever isn't sent restarts. That one subtraction covers the chance of restarting, dead ends
  // and rounding, so that none of them can lose a unit.
  restart = Split.new(total_score - @send_shares(), @favorite_count)
  @collect_shares(restart)
  tally = @settle_first_nodes(restart)
  if tally.total != total_score { panic("a round's scores don't add up to the total") }
  @rounds += 1
  tally.change
}

// Runs rounds until one's total change is within the tolerance, and returns that change. If it
// fails, the walk keeps its scores, and can be run further.
pub fn Walk.converge(edit self, limits: Limits = Limits {}) -> Int fails NotConverged {
  claim if succeeds {
    result <= limits.tolerance and last Walk.step returned result
  }

  claim if fails { @rounds == old @rounds + limits.max_rounds }
  claim if fails {
    last Walk.step returned last_change and last_change > limits.tolerance
  }

  claim old @rounds < @rounds <= old @rounds + limits.max_rounds

  var change = 0
  for done in 0..limits.max_rounds {
    invariant @rounds == old @rounds + done

    change = @step()
    if change <= limits.tolerance { return change }
  }

  fail NotConverged { limits, change }
}

fn favorite_places(node_count: Size, favorites: Favorites) -> List<u32> fails Problem {
  :only(nodes) = favorites else return List.filled_by(node_count, node => u32(node))
  if nodes.is_empty() { fail :no_favorites }
  if nodes.first_where(node => node >= node_count) is some(node) { fail :bad_favorite(node) }

  var in_order = nodes.sorted(), places = List.filled(node_count, not_a_favorite)
  in_order.dedup()
  for place, node in in_order { places[node] = u32(place) }
  places
}

// Sets each node's share, and returns the total that's sent along all links.
fn Walk.send_shares(edit self) -> Int {
  // This work is the same for each node, and `map_parts` gives threads equal numbers of nodes.
  bounds = @graph.cuts.map(cut => Int(cut.nodes))
  sent = parallel.map_parts(edit @shares, bounds, (k, edit shares) => {
    degrees = @graph.out_degrees[bounds[k]..bounds[k + 1]]
    set_shares(@pieces[k].scores, degrees, @restart_chance, edit shares)
  })

  sent.sum()
}

fn set_shares(scores: [Score], degrees: [Size], chance: Millionths, edit shares: [Score]) -> Int {
  require degrees.size == scores.size, shares.size == scores.size

  var sent = 0
  for i, degree in degrees {
    if degree == 0 { continue }  // No link reads a dead end's share.
    shares[i] = link_share(scores[i], chance, degree)
    sent += shares[i] * degree
  }

  sent
}

// The loop is over the pieces. One over the nodes, such as `map_parts`, would take the pieces
// inside a giant node for empty, and give them all to one thread.
fn Walk.collect_shares(edit self, restart: Split) {
  @pieces.parallel_each((k, edit piece) => {
    (start, end) = (@graph.cuts[k], @graph.cuts[k + 1])
    var sums = List.filled(piece.scores.size + 1, 0)
    add_shares(@graph.links[start.links..end.links], @shares, start.nodes, edit sums)
    piece.settle(sums, @places[start.nodes..end.nodes], restart)
  })
}

// Adds each link's share to its target's sum. Most of a round's time is spent here.
fn add_shares(links: [Link], shares: [Score], first_node: Size, edit sums: [Int]) {
  for at, link in links {
    if links.get(at + prefetch_distance) is some(later) { shares.prefetch(later.from) }
    sums[Int(link.to) - first_node] += shares[link.from]
  }
}

// Sets the scores of all but the first node. The last sum is for the node after the piece's own.
fn Piece.settle(edit self, sums: [Int], places: [u32], restart: Split) {
  require sums.size == @scores.size + 1, places.size == @scores.size

  var tally = Tally {}
  for i in 1..@scores.size {
    tally.set(edit @scores[i], sums[i] + restart.part(places[i]))
  }

  (@head, @tail, @tally) = (sums[0], sums[@scores.size], tally)
}

// Sets the score of each piece's first node, and returns the whole round's tally.
fn Walk.settle_first_nodes(edit self, restart: Split) -> Tally {
  var carried = 0, tally = Tally {}
  for k, edit piece in @pieces {
    // A piece with no nodes lies wholly among one node's links, and only adds to what's carried.
    if not piece.scores.is_empty() {
      restarted = restart.part(@places[@graph.cuts[k].nodes])
      tally.set(edit piece.scores[0], carried + piece.head + restarted)
      carried = 0
    }

    carried += piece.tail
    tally.total += piece.tally.total
    tally.change += piece.tally.change
  }

  tally
}

// Sets a score, and counts it.
fn Tally.set(edit self, edit score: Score, new_score: Score) {
  @total += new_score
  @change += (new_score - score).abs()
  score = new_score
}
