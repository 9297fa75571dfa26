// A round has three steps:
// 1. Each block of nodes works out what they send, and has its relays add up their bundles while
//    that's in the cache. This step is in plain_round.stet or weighted_round.stet.
// 2. Each band adds up its direct bundles and the relayed totals, and sets its nodes' scores.
// 3. A node whose links were cut gets its score, from the sums of all the bands that have them.
//
// The first two run in parallel. The third takes only a few additions for each band. graph.stet
// explains the words.
part of walk

// What the first step keeps between rounds, for each kind of graph.
type Sending = plain(PlainShares) | weighted(Millionths)

fn Sending.new(graph: Graph, restart_chance: Millionths) -> Sending {
  claim result.suits(graph) and result.restart_chance() == restart_chance

  if graph.has_weights() { return :weighted(restart_chance) }
  shares = List<Share>.filled(graph.node_count(), 0)
  :plain(PlainShares { sharer: Sharer.new(restart_chance), shares })
}

// The first step. It fills the outboxes, and returns the total that's sent along all links.
fn Sending.send(edit self, graph: Graph, portions: [Portion], edit outboxes: [Outbox]) -> Int {
  proved require @suits(graph) and fit_bands(portions, graph.bands)
  proved require outboxes.size == graph.relays.size

  spec due = shares_due(graph, portions, (old self).restart_chance())
  claim are_sent(due, graph, @direct_shares(), outboxes) and result == flow(graph.links, due)
  claim @suits(graph) and @restart_chance() == (old self).restart_chance()

  match edit self {
    :plain(plain) => send_equally(graph, portions, plain.sharer, edit plain.shares, edit outboxes)
    :weighted(restart_chance) => send_by_weight(graph, portions, restart_chance, edit outboxes)
  }
}

// The shares that the second step reads for its direct runs. A weighted graph has no such runs.
fn Sending.direct_shares(self) -> [Share] {
  match self {
    :plain(plain) => plain.shares
    :weighted(_) => []
  }
}

// What a block sent in all, and the totals of each of its relays' bundles.
type Outbox { sent: Int = 0, totals: List<List<Int>> }

// The nodes that end in one band of the graph, and what the latest round found there.
type Portion {
  scores: List<Score>,

  // What arrived for the first node, which may have more links in earlier portions.
  head: Int = 0,

  // What arrived for the node after the last, which ends in a later portion.
  tail: Int = 0,

  // This leaves out the first node.
  tally: Tally = Tally {},
}

// What some nodes' new scores add up to, and how far they moved in all.
data Tally { total: Int = 0, change: Int = 0 }

// Adds up a block's relayed bundles, and for weighted links sets `sent` to their sum. Idle threads
// join in, so a block whose nodes have most of the links isn't left to one of them.
fn Outbox.fill<R: AnyRate>(
  edit self,
  graph: Graph,
  block: Size,
  rates: [R],
  due: ProofOnly<List<Sender>>,
) {
  require @totals.size == graph.relays[block].size
  proved require can_relay(graph, block, rates, due)

  claim @has_totals(graph.relays[block], graph.bands, due)
  claim @sent
    == if R.has_weights { flow_of_block(graph.relays[block], graph.bands, due) } else { old @sent }

  var sent = List.filled(@totals.size, 0)
  edit totals = @totals[..]
  parallel.each_index(totals.size, number => {
    // Each pass finishes its own relay, and leaves the earlier ones alone.
    invariant every done in 0..number {
      are_totals_of(totals[done], graph.relays[block][done].runs, graph.bands, due)
    }

    sent[number] = add_up_relay(graph, block, number, rates, edit totals[number], due)
  })

  if R.has_weights { @sent = sent.sum() }
}

// Sets the totals of one of a block's relays. For weighted links it returns their sum, which is
// taken a run at a time, while they're in the cache. Plain links don't need that, and get 0.
fn add_up_relay<R: AnyRate>(
  graph: Graph,
  block: Size,
  number: Size,
  rates: [R],
  edit totals: [Int],
  due: ProofOnly<List<Sender>>,
) -> Int {
  proved require can_relay(graph, block, rates, due)

  claim are_totals_of(totals, graph.relays[block][number].runs, graph.bands, due)
  claim if R.has_weights {
    result == flow_of_runs(graph.relays[block][number].runs, graph.bands, due)
  }

  bands = graph.bands[..]
  runs = graph.relays[block][number].runs[..]
  var sent = 0
  for at, place in runs {
    invariant are_totals_of(totals, runs[..at], bands, due)

    prefetch_after(at, runs, bands)
    band = bands[place.band]
    relayed = band.relayed[place.index]
    proof run_can_be_added_up(graph, block, rates, due, place)
    prove relayed.run.block == block
      and flow_at(bands, place.band, place.index, due) == flow(relayed.run.contents.links, due)
    edit own = totals[relayed.at..]
    band.bundles.add_up(relayed.run, rates, edit own, due)
    if R.has_weights {
      sent += own[..relayed.run.size].sum()
      proof totals_carry_all(band.bundles, relayed.run, own, due)
    }

    prove relayed.run.has_totals(totals, relayed.at, due)
  }

  sent
}

// Starts to fetch the runs that a relay will come to next. That takes two passes for each, since a
// run has to have arrived before its sources can be found.
inline fn prefetch_after(at: Size, runs: [RunPlace], bands: [Band]) {
  if runs.get(at + 2) is some(later) { bands[later.band].relayed.prefetch(later.index) }
  if runs.get(at + 1) is some(next) {
    bands[next.band].bundles.prefetch(bands[next.band].relayed[next.index].run)
  }
}

// The loop is over the portions. One over the nodes, such as `map_parts`, would take the portions
// inside a giant node for empty, and give them all to one thread.
fn collect_shares(
  graph: Graph,
  restart: Restart,
  restarted: Payout,
  shares: [Share],
  outboxes: [Outbox],
  edit portions: [Portion],
  round: ProofOnly<Round>,
) {
  proved require identical(round.bands, graph.bands) and identical(round.before, portions)
  proved require fit_bands(portions, graph.bands)
    and are_sent(round.senders, graph, shares, outboxes)
  proved require round.after.size == graph.node_count() and every node, score in round.after {
    score
      == inflow(graph.links, round.senders, node)
        + restart_part(restart.node_weights, restarted.amount, node)
  }

  proved require restarted.left_over == left_over(restart.node_weights, restarted.amount)

  claim every k, portion in portions { portion.is_collected(round, k) }

  due: ProofOnly<List<Sender>> = proof_only(round.senders)
  portions.parallel_each((k, edit portion) => {
    invariant every done in 0..k { portions[done].is_collected(round, done) }

    band = graph.bands[k]
    var sums = restart.parts(restarted, band.start.nodes, band.end.nodes)
    add_inflows(graph, k, shares, outboxes, edit sums, due)
    portion.settle(sums)
    proof bands_rise(graph)
    proof only_first_is_carried(graph, round, k)
    proof carries_on(graph, round, k)
  })
}

// Adds what band k's links carry to the sums of their targets.
inline fn add_inflows(
  graph: Graph,
  k: Size,
  shares: [Share],
  outboxes: [Outbox],
  edit sums: [Int],
  due: ProofOnly<List<Sender>>,
) {
  proved require k < graph.bands.size and are_sent(due, graph, shares, outboxes)

  spec first = graph.bands[k].start.nodes
  claim have_grown_by(sums, old sums, graph.bands[k].links, due, first)

  band = graph.bands[k]
  spec runs = band.runs()
  var totals = List.filled(band.direct.map(run => run.size).max() else 0, 0)
  for i, run in band.direct {
    invariant have_grown_by(sums, old sums, links_of_runs(runs[..i]), due, first)

    prove identical(run, runs[i])
    band.bundles.add_up(run, shares[run.block * block_size..], edit totals, due)
    band.bundles.deliver(run, totals[..run.size], edit sums, due)
  }

  for i, relayed in band.relayed {
    invariant have_grown_by(sums, old sums, links_of_runs(runs[..band.direct.size + i]), due, first)

    if band.relayed.get(i + 1) is some(next) {
      // These are the next run's first totals, which come before any that `deliver` asks for.
      coming = outboxes[next.run.block].totals[next.relay]
      for line in 0..totals_ahead / totals_per_line {
        coming.prefetch(next.at + totals_per_line * line)
      }
    }

    prove identical(relayed.run, runs[band.direct.size + i])
    arrived = outboxes[relayed.run.block].totals[relayed.relay][relayed.at..][..relayed.run.size]
    proof is_in_outbox(graph, k, i, due, shares, outboxes)
    band.bundles.deliver(relayed.run, arrived, edit sums, due)
  }

  prove have_grown_by(sums, old sums, links_of_runs(runs), due, first)
  prove every i, sum in sums { sum == (old sums)[i] + inflow(band.links, due, first + i) } by {
    rules.inflow_ignores_order(links_of_runs(runs), band.links, due, first + i)
  }
}

fn Portion.new(band: Band, saved: [Score], restart: Restart, rest: Payout) -> Portion {
  proved require rest.amount == total_score - saved.sum()
    and rest.left_over == left_over(restart.node_weights, rest.amount)

  claim result.scores.size == band.end.nodes - band.start.nodes
  claim every i, score in result.scores {
    score == first_score(restart.node_weights, saved, band.start.nodes + i)
  }

  (start, end) = (band.start.nodes, band.end.nodes)
  var parts = restart.parts(rest, start, end)
  for node in start..min(end, saved.size) { parts[node - start] += saved[node] }
  Portion { scores: parts[..parts.size - 1].map(part => Score(part)) }
}

// Sets the scores of all but the first node. The last sum is for the node after the portion's own.
fn Portion.settle(edit self, sums: [Int]) {
  require sums.size == @scores.size + 1

  claim @is_tallied(old @scores) and @head == sums[0] and @tail == sums[@scores.size]
  claim every i in 1..@scores.size { @scores[i] == sums[i] }

  var tally = Tally {}
  for i in 1..@scores.size {
    invariant tally.total + (@scores.first() else 0) == @scores[..min(i, @scores.size)].sum()
    invariant tally.change == distance(old @scores, @scores)

    proof distance_after_setting(old @scores, @scores, i, sums[i])
    tally.set(edit @scores[i], sums[i])
  }

  (@head, @tail, @tally) = (sums[0], sums[@scores.size], tally)
}

// Sets the score of each portion's first node, and returns the whole round's tally.
fn settle_first_nodes(edit portions: [Portion], round: ProofOnly<Round>) -> Tally {
  proved require round.before.size == portions.size and fit_bands(round.before, round.bands)
  proved require every k, portion in portions { portion.is_collected(round, k) }

  spec before = round.before
  claim are_parts_of(portions, round.bands, round.after)
  claim result.is_of(scores_in(before), scores_in(portions))

  var carried = 0, tally = Tally {}
  for k in 0..portions.size {
    invariant are_parts_of(portions[..k], round.bands[..k], round.after)
      and carried == round.carried_into(k)
    invariant every j in k..portions.size { identical(portions[j], (old portions)[j]) }
    invariant tally.is_of(scores_in(before[..k]), scores_in(portions[..k]))

    spec done = scores_in(portions[..k])
    edit portion = portions[k]

    // A portion with no nodes lies wholly among one node's links, and only adds to what's carried.
    if not portion.scores.is_empty() {
      proof distance_after_setting(before[k].scores, portion.scores, 0, carried + portion.head)
      tally.set(edit portion.scores[0], carried + portion.head)
      carried = 0
    }

    carried += portion.tail
    tally.total += portion.tally.total
    tally.change += portion.tally.change
    proof distance_of_joined(scores_in(before[..k]), before[k].scores, done, portion.scores)
  }

  tally
}

// Sets a score, and counts it.
fn Tally.set(edit self, edit score: Score, new_score: Score) {
  @total += new_score
  @change += (new_score - score).abs()
  score = new_score
}
