// The random walk, a round at a time. A round has three steps:
// 1. Each node works out the share that it sends along each of its links. Each block of nodes
//    then adds up its relayed bundles, while its shares are in the cache.
// 2. Each band adds up its direct bundles and the relayed totals, and sets its nodes' scores.
// 3. A node whose links were cut gets its score, from the sums of all the bands that have them.
//
// The first two run in parallel. The third takes only a few additions for each band.
import parallel
import ./band { Band, links_of_bands, links_of_runs }
import ./bundles { block_size, is_block_of }
import ./fixed_point { Millionths, Score, Sharer, total_score }
import ./graph { Graph, Link, many_links, relayed_at }
import ./problem { Problem }
import ./restart { Favorites, Restart, has_a_favorite }
import ./rules {
  Rules, all_is_sent, distance, flow, inflow, move_of, out_degree, restart_part, sent_by, shares_of,
  total_is_kept,
}

part proofs/walk

pub data Options { restart_chance: Millionths = 150_000, favorites: Favorites = :everyone }

// When to stop. The tolerance is in the scores' own units, and is a billionth of their total unless
// it's given.
pub data Limits {
  tolerance: Int where it >= 0 = total_score / 1_000_000_000,
  max_rounds: Int where it >= 1 = 1000,
}

// The rounds ran out, and the last of them still changed the scores by more than the tolerance.
pub data NotConverged { limits: Limits, change: Int }

pub NotConverged is Shown {
  fn text(self) -> Text {
    "the scores didn't converge in max_rounds ({@limits.max_rounds}): "
      + "the last change was {@change}, and the tolerance is {@limits.tolerance}"
  }
}

pub type Walk {
  internal readonly graph: read Graph,
  sharer: Sharer,
  restart: Restart,

  // What each node sends along each link. It's only kept between rounds to save allocating it.
  shares: List<Score>,
  outboxes: List<Outbox>,
  portions: List<Portion>,
  pub readonly rounds: Size = 0,
}
  claim fit_bands(@portions, @graph.bands)
  claim @shares.size == @graph.node_count() and @outboxes.size == @graph.relays.size
  claim scores_in(@portions) == rules_of(@graph, @restart, @sharer).scores_after(@rounds)
  claim @restart.node_count == @graph.node_count()

// What a block sent in all, and the totals of its relayed bundles.
type Outbox { sent: Int = 0, totals: List<Int> }

// The nodes that end in one band of the graph, and what the latest round found there.
type Portion {
  scores: List<Score>,

  // What arrived for the first node, which may have more links in earlier portions.
  head: Int = 0,

  // What arrived for the node after the last, which ends in a later portion.
  tail: Int = 0,

  // This leaves out the first node.
  tally: Tally = Tally {},
}

// What some nodes' new scores add up to, and how far they moved in all.
data Tally { total: Int = 0, change: Int = 0 }

internal spec fn rules_for(graph: Graph, options: Options) -> Rules {
  Rules {
    links: graph.links,
    is_favorite: options.favorites.flags(graph.node_count()),
    restart_chance: options.restart_chance,
  }
}

internal spec fn Walk.rules(self) -> Rules { rules_of(@graph, @restart, @sharer) }

// Starts a walk, with the whole score divided among the favorites.
pub fn Walk.new(graph: Graph, options: Options = Options {}) -> Walk fails Problem {
  claim fails == options.favorites.are_refused(graph.node_count())
  claim if succeeds { result.rounds == 0 and identical(result.graph, graph) }
  claim if succeeds { identical(result.rules(), rules_for(graph, options)) }

  restart = Restart.new(graph.node_count(), options.favorites)
  portions = parallel.map(graph.bands, band => Portion.new(band, restart))
  sharer = Sharer.new(options.restart_chance)
  spec own_rules = rules_of(graph, restart, sharer)
  proof portions_join(portions, graph, own_rules.scores_after(0), portions.size)

  shares = List<Score>.filled(graph.node_count(), 0)
  outboxes = graph.relays.map(relay => Outbox { totals: List.filled(relay.size, 0) })
  Walk { graph, sharer, restart, shares, outboxes, portions }
}

// Returns each node's score, by its number.
pub fn Walk.scores(self) -> List<Score> {
  claim result == @rules().scores_after(@rounds)
  claim result.size == @graph.node_count() and result.sum() == total_score

  proof has_a_favorite(@restart)
  proof total_is_kept(@rules(), @rounds)
  var scores = List<Score>()
  scores.reserve_exact(@graph.node_count())
  for k, portion in @portions {
    invariant scores == scores_in(@portions[..k])

    scores.extend(portion.scores)
  }

  scores
}

// Runs one round, and returns the total change: the sum of how far each score moved, up or down.
pub fn Walk.step(edit self) -> Int {
  claim result == distance((old self).scores(), @scores())
  claim @rounds == old @rounds + 1 and result == @rules().change_in(@rounds)
  claim identical(@rules(), (old self).rules())

  spec round = Round {
    bands: @graph.bands,
    before: @portions,
    shares: shares_due(@graph, @portions, @sharer),
    after: @rules().scores_after(@rounds + 1),
  }

  // Whatever isn't sent restarts. That one subtraction covers the chance of restarting, dead ends
  // and rounding, so that none of them can lose a unit.
  restarted = total_score - @send_shares()
  collect_shares(@graph, @restart, restarted, @shares, @outboxes, edit @portions, proof_only(round))
  tally = settle_first_nodes(edit @portions, proof_only(round))
  proof portions_join(@portions, @graph, round.after, @portions.size)

  // The check below never fails.
  prove tally.total == total_score by {
    has_a_favorite(@restart)
    total_is_kept((old self).rules(), @rounds + 1)
  }

  if tally.total != total_score { panic("a round's scores don't add up to the total") }
  @rounds += 1
  tally.change
}

// Runs rounds until one's total change is within the tolerance, and returns that change. If it
// fails, the walk keeps its scores, and can be run further.
pub fn Walk.converge(edit self, limits: Limits = Limits {}) -> Int fails NotConverged {
  claim if succeeds {
    result <= limits.tolerance and last Walk.step returned result
  }

  claim if succeeds { result == @rules().change_in(@rounds) }
  claim every round in old @rounds + 1..@rounds + Int(fails) {
    @rules().change_in(round) > limits.tolerance
  }

  claim identical(@rules(), (old self).rules())
  claim if fails { @rounds == old @rounds + limits.max_rounds }
  claim if fails {
    last Walk.step returned last_change and last_change > limits.tolerance
  }

  claim old @rounds < @rounds <= old @rounds + limits.max_rounds

  var change = 0
  for done in 0..limits.max_rounds {
    invariant @rounds == old @rounds + done and identical(@rules(), (old self).rules())
    invariant every round in old @rounds + 1..=@rounds {
      @rules().change_in(round) > limits.tolerance
    }

    change = @step()
    if change <= limits.tolerance { return change }
  }

  fail NotConverged { limits, change }
}

// Sets each node's share, and returns the total that's sent along all links.
fn Walk.send_shares(edit self) -> Int {
  spec due = shares_due(old @graph, old @portions, old @sharer)
  claim are_sent(due, @graph, @shares, @outboxes) and result == flow(@graph.links, due)

  edit all_shares = @shares[..]
  edit outboxes = @outboxes[..]
  (graph, portions, sharer) = (@graph, @portions[..], @sharer)
  proof count_scores(portions, graph, portions.size)
  due_for_proofs: ProofOnly<List<Int>> = proof_only(due)
  parallel.each_index(outboxes.size, block => {
    invariant every node in 0..min(block * block_size, all_shares.size) {
      all_shares[node] == due[node]
    }

    invariant outboxes[..block].sum(outbox => outbox.sent)
      == sent_by(graph.links, due, 0, min(block * block_size, all_shares.size))
    invariant every done in 0..block {
      outboxes[done].has_totals(graph.relays[done].runs, graph.bands, due)
    }

    edit shares = all_shares.chunk_up_to(block, block_size)
    edit outbox = outboxes[block]
    outbox.sent = set_block_shares(graph, block, portions, sharer, edit shares)
    outbox.fill(graph, block, shares, due_for_proofs)
  })

  proof all_is_sent(graph.links, due, graph.node_count())
  @outboxes.sum(outbox => outbox.sent)
}

// Adds up a block's relayed bundles.
fn Outbox.fill(edit self, graph: Graph, block: Size, shares: [Score], due: ProofOnly<List<Int>>) {
  proved require is_block_of(shares, due, block)

  claim @has_totals(graph.relays[block].runs, graph.bands, due)

  bands = graph.bands[..]
  runs = graph.relays[block].runs[..]
  for at, (k, i) in runs {
    invariant @has_totals(runs[..at], bands, due)

    if runs.get(at + 2) is some(later) { bands[later.0].relayed.prefetch(later.1) }
    if runs.get(at + 1) is some(next) {
      bands[next.0].bundles.prefetch(bands[next.0].relayed[next.1].run)
    }

    relayed = bands[k].relayed[i]
    prove identical(bands[k].runs()[bands[k].direct.size + i], relayed.run)
    prove bands[k].bundles.holds(relayed.run) and relayed.run.block == block
    bands[k].bundles.add_up(relayed.run, shares, edit @totals[relayed.at..], due)
    prove relayed.run.has_totals(@totals, relayed.at, due)
  }
}

fn set_block_shares(
  graph: Graph,
  block: Size,
  portions: [Portion],
  sharer: Sharer,
  edit shares: [Score],
) -> Int {
  proved require fit_bands(portions, graph.bands)
  proved require shares.size > 0
    and shares.size == min(block_size, graph.node_count() - block * block_size)

  spec due = shares_due(graph, portions, sharer)
  claim is_part_of(shares, due, block * block_size)
  claim result == sent_by(graph.links, due, block * block_size, block * block_size + shares.size)

  first = block * block_size
  proof bands_rise(graph)
  var sent = 0
  for k in graph.bands.partition_point(band => band.start.nodes < first)..graph.bands.size {
    invariant first <= first_node_of(graph, k) <= first + shares.size
    invariant is_part_of(shares[..first_node_of(graph, k) - first], due, first)
    invariant sent == sent_by(graph.links, due, first, first_node_of(graph, k))

    (start, end) = (graph.bands[k].start.nodes, graph.bands[k].end.nodes)
    if start >= first + block_size { break }
    proof portion_is_part(portions, graph, k, portions.size)
    sent += set_shares(
      graph,
      start,
      portions[k].scores,
      sharer,
      edit shares[start - first..end - first],
      proof_only(scores_in(portions)),
    )
  }

  sent
}

fn set_shares(
  graph: Graph,
  first_node: Size,
  scores: [Score],
  sharer: Sharer,
  edit shares: [Score],
  all_scores: ProofOnly<List<Score>>,
) -> Int {
  require shares.size == scores.size
  proved require is_part_of(scores, all_scores, first_node)

  spec due = shares_of(graph.links, sharer.restart_chance, all_scores)
  claim is_part_of(shares, due, first_node)
  claim result == sent_by(graph.links, due, first_node, first_node + shares.size)

  var sent = 0
  for i, stored in graph.out_degrees[first_node..][..scores.size] {
    invariant is_part_of(shares[..i], due, first_node)
    invariant sent == sent_by(graph.links, due, first_node, first_node + i)

    scores.prefetch(i + 128)
    degree: Size = if stored < many_links { stored } else { graph.large_degree(first_node + i) }
    share = sharer.share(scores[i], degree)
    prove degree == out_degree(graph.links, first_node + i) and share == due[first_node + i]
    shares[i] = share
    sent += share * degree
  }

  sent
}

// The loop is over the portions. One over the nodes, such as `map_parts`, would take the portions
// inside a giant node for empty, and give them all to one thread.
fn collect_shares(
  graph: Graph,
  restart: Restart,
  restarted: Score,
  shares: [Score],
  outboxes: [Outbox],
  edit portions: [Portion],
  round: ProofOnly<Round>,
) {
  proved require identical(round.bands, graph.bands) and identical(round.before, portions)
  proved require fit_bands(portions, graph.bands)
    and are_sent(round.shares, graph, shares, outboxes)
  proved require round.after.size == graph.node_count() and every node, score in round.after {
    score
      == inflow(graph.links, round.shares, node) + restart_part(restart.flags(), restarted, node)
  }

  claim every k, portion in portions { portion.is_collected(round, k) }

  portions.parallel_each((k, edit portion) => {
    invariant every done in 0..k { portions[done].is_collected(round, done) }
    invariant every later in k..portions.size { identical(portions[later], round.before[later]) }

    band = graph.bands[k]
    var sums = restart.parts(restarted, band.start.nodes, band.end.nodes)
    add_inflows(graph, band, shares, outboxes, edit sums, round)
    portion.settle(sums)
    proof bands_rise(graph)
    prove every node in band.start.nodes..band.end.nodes {
      inflow(graph.links, round.shares, node)
        == inflow(band.links, round.shares, node)
          + if node == band.start.nodes { round.carried_into(k) } else { 0 }
    } by {
      inflow_by_bands(graph, round.shares, k, node, graph.bands.size)
    }

    proof carries_on(graph, round, k)
  })
}

// Adds what a band's links carry to the sums of their targets.
inline fn add_inflows(
  graph: Graph,
  band: Band,
  shares: [Score],
  outboxes: [Outbox],
  edit sums: [Int],
  round: ProofOnly<Round>,
) {
  proved require (any each in graph.bands { identical(each, band) })
    and are_sent(round.shares, graph, shares, outboxes)

  claim have_grown_by(sums, old sums, band.links, round.shares, band.start.nodes)

  var totals = List.filled(band.direct.map(run => run.size).max() else 0, 0)
  for i, run in band.direct {
    invariant have_grown_by(
      sums,
      old sums,
      links_of_runs(band.runs()[..i]),
      round.shares,
      band.start.nodes,
    )

    prove identical(run, band.runs()[i])
    band.bundles.add_up(
      run,
      shares[run.block * block_size..],
      edit totals,
      proof_only(round.shares),
    )
    band.bundles.deliver(run, totals[..run.size], edit sums, proof_only(round.shares))
  }

  for i, relayed in band.relayed {
    invariant have_grown_by(
      sums,
      old sums,
      links_of_runs(band.runs()[..band.direct.size + i]),
      round.shares,
      band.start.nodes,
    )

    if band.relayed.get(i + 1) is some(next) {
      for line in 0..12 { outboxes[next.run.block].totals.prefetch(next.at + 8 * line) }
    }

    prove identical(relayed.run, band.runs()[band.direct.size + i])
    arrived = outboxes[relayed.run.block].totals[relayed.at..][..relayed.run.size]
    prove relayed.run.has_totals(outboxes[relayed.run.block].totals, relayed.at, round.shares)
    band.bundles.deliver(relayed.run, arrived, edit sums, proof_only(round.shares))
  }

  prove have_grown_by(sums, old sums, links_of_runs(band.runs()), round.shares, band.start.nodes)
  prove every i, sum in sums {
    sum == (old sums)[i] + inflow(band.links, round.shares, band.start.nodes + i)
  } by {
    rules.inflow_ignores_order(
      links_of_runs(band.runs()),
      band.links,
      round.shares,
      band.start.nodes + i,
    )
  }
}

fn Portion.new(band: Band, restart: Restart) -> Portion {
  claim result.scores.size == band.end.nodes - band.start.nodes
  claim every i, score in result.scores {
    score == restart_part(restart.flags(), total_score, band.start.nodes + i)
  }

  parts = restart.parts(total_score, band.start.nodes, band.end.nodes)
  Portion { scores: parts[..parts.size - 1].map(part => Score(part)) }
}

// Sets the scores of all but the first node. The last sum is for the node after the portion's own.
fn Portion.settle(edit self, sums: [Int]) {
  require sums.size == @scores.size + 1

  claim @is_tallied(old @scores) and @head == sums[0] and @tail == sums[@scores.size]
  claim every i in 1..@scores.size { @scores[i] == sums[i] }

  var tally = Tally {}
  for i in 1..@scores.size {
    invariant @scores.size == (old @scores).size and @scores.first() == (old @scores).first()
    invariant every j in 1..@scores.size {
      @scores[j] == if j < i { sums[j] } else { (old @scores)[j] }
    }

    invariant tally.total + (@scores.first() else 0) == @scores[..min(i, @scores.size)].sum()
    invariant tally.change == distance(old @scores, @scores)

    proof distance_after_setting(old @scores, @scores, i, sums[i])
    tally.set(edit @scores[i], sums[i])
  }

  (@head, @tail, @tally) = (sums[0], sums[@scores.size], tally)
}

// Sets the score of each portion's first node, and returns the whole round's tally.
fn settle_first_nodes(edit portions: [Portion], round: ProofOnly<Round>) -> Tally {
  proved require round.before.size == portions.size and fit_bands(round.before, round.bands)
  proved require every k, portion in portions { portion.is_collected(round, k) }

  spec before = round.before
  claim are_parts_of(portions, round.bands, round.after)
  claim result.is_of(scores_in(before), scores_in(portions))

  var carried = 0, tally = Tally {}
  for k in 0..portions.size {
    invariant are_parts_of(portions[..k], round.bands[..k], round.after)
      and carried == round.carried_into(k)
    invariant every j in k..portions.size { identical(portions[j], (old portions)[j]) }
    invariant tally.is_of(scores_in(before[..k]), scores_in(portions[..k]))

    spec done = scores_in(portions[..k])
    edit portion = portions[k]

    // A portion with no nodes lies wholly among one node's links, and only adds to what's carried.
    if not portion.scores.is_empty() {
      proof distance_after_setting(before[k].scores, portion.scores, 0, carried + portion.head)
      tally.set(edit portion.scores[0], carried + portion.head)
      carried = 0
    }

    carried += portion.tail
    tally.total += portion.tally.total
    tally.change += portion.tally.change
    proof distance_of_joined(scores_in(before[..k]), before[k].scores, done, portion.scores)
  }

  tally
}

// Sets a score, and counts it.
fn Tally.set(edit self, edit score: Score, new_score: Score) {
  @total += new_score
  @change += (new_score - score).abs()
  score = new_score
}
