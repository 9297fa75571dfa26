// The terms and lemmas that tie a walk's portions to the one list of scores that callers see.
part of walk

spec fn scores_in(portions: [Portion]) -> [Score] { portions.flat_map(portion => portion.scores) }

// Whether each band has a portion, with a score for each node that ends in it.
spec fn fit_bands(portions: [Portion], bands: [Band]) -> Bool {
  portions.size == bands.size
    and every k, band in bands { portions[k].scores.size == band.end.nodes - band.start.nodes }
}

// Whether this is the true tally of a round that took some scores from `before` to `after`.
spec fn Tally.is_of(self, before: [Score], after: [Score]) -> Bool {
  before.size == after.size and @total == after.sum() and @change == distance(before, after)
}

// Whether the portion has tallied all its nodes but the first, which still has its old score.
spec fn Portion.is_tallied(self, before: [Score]) -> Bool {
  before.size == @scores.size
    and before.first() == @scores.first()
    and @tally.total + (before.first() else 0) == @scores.sum()
    and @tally.change == distance(before, @scores)
}

proof fn count_scores(portions: [Portion], graph: Graph, n: Size) {
  require fit_bands(portions, graph.bands), 0 < n <= portions.size

  claim scores_in(portions[..n]).size == graph.bands[n - 1].end.nodes

  if n > 1 { count_scores(portions, graph, n - 1) }
}

spec fn Sending.restart_chance(self) -> Int {
  match self {
    :plain(plain) => plain.sharer.restart_chance
    :weighted(restart_chance) => restart_chance
  }
}

// Whether it's for this kind of graph, and has room for any shares.
spec fn Sending.suits(self, graph: Graph) -> Bool {
  match self {
    :plain(plain) => not graph.has_weights() and plain.shares.size == graph.node_count()
    :weighted(_) => graph.has_weights()
  }
}

spec fn rules_of(graph: Graph, restart: Restart, restart_chance: Int, saved: [Score]) -> Rules {
  Rules { links: graph.links, favorite_weights: restart.node_weights, restart_chance, saved }
}

internal proof fn has_valid_rules(walk: Walk) {
  claim walk.rules().are_valid()

  has_a_favorite(walk.restart)
}

// Whether `part` has the numbers that `all` has from `first` on.
spec fn is_part_of(part: [Score], all: [Int], first: Int) -> Bool {
  every i, score in part { all.get(first + i) is some(other) and other == score }
}

// Whether each portion has its band's part of these scores.
spec fn are_parts_of(portions: [Portion], bands: [Band], scores: [Int]) -> Bool {
  fit_bands(portions, bands)
    and every k, band in bands { is_part_of(portions[k].scores, scores, band.start.nodes) }
}

proof fn portions_join(portions: [Portion], graph: Graph, scores: [Int], n: Size) {
  require are_parts_of(portions, graph.bands, scores), 0 < n <= portions.size

  spec end = graph.bands[n - 1].end.nodes
  claim end <= scores.size and scores_in(portions[..n]) == scores[..end]

  if n > 1 { portions_join(portions, graph, scores, n - 1) }
}

proof fn portion_is_part(portions: [Portion], graph: Graph, k: Size, n: Size) {
  require fit_bands(portions, graph.bands), k < n <= portions.size

  claim is_part_of(portions[k].scores, scores_in(portions[..n]), graph.bands[k].start.nodes)

  if n > 1 { count_scores(portions, graph, n - 1) }
  if k < n - 1 { portion_is_part(portions, graph, k, n - 1) }
}

// What decides each node's shares in the next round.
spec fn shares_due(graph: Graph, portions: [Portion], restart_chance: Int) -> [Sender] {
  senders_of(graph.links, restart_chance, scores_in(portions))
}

// Whether these are what the nodes from `first` on send along a link of weight 1.
spec fn are_shares_of(shares: [Share], senders: [Sender], first: Int) -> Bool {
  every i, share in shares { share == share_of(senders, first + i, 1) }
}

// Band k's first node, or the number of nodes if it's past the last band.
spec fn first_node_of(graph: Graph, k: Int) -> Int {
  if graph.bands.get(k) is some(band) { band.start.nodes } else { graph.out_degrees.size }
}

proof fn bands_rise(graph: Graph) {
  spec bands = graph.bands
  claim every k in 0..=bands.size {
    every j in 0..k {
      bands[j].start.nodes <= bands[j].end.nodes <= first_node_of(graph, k)
    }
  }
}

// Whether these rates give the shares of all the links that leave a block.
spec fn can_relay<R: AnyRate>(graph: Graph, block: Int, rates: [R], senders: [Sender]) -> Bool {
  graph.has_weights() == R.has_weights
    and R.are_of_block(rates, senders, block)
    and if R.has_weights { are_within(graph.links, senders) }
}

// A relayed run's links are among the graph's.
proof fn run_can_be_added_up<R: AnyRate>(
  graph: Graph,
  block: Int,
  rates: [R],
  senders: [Sender],
  place: RunPlace,
) {
  require can_relay(graph, block, rates, senders), relayed_at(graph.bands, place) is not none

  spec band = graph.bands[place.band]
  spec run = band.relayed[place.index].run
  claim band.bundles.holds(run)
    and if run.block == block { band.bundles.can_add_up(run, rates, senders) }

  prove identical(band.runs()[band.direct.size + place.index], run)
  if R.has_weights {
    prove are_within(links_of_bands(graph.bands), senders)
    prove are_within(band.links, senders)
    prove are_within(links_of_runs(band.runs()), senders)
    prove are_within(run.contents.links, senders)
  }
}

// Whether the outbox has the totals of each of these relays.
spec fn Outbox.has_totals(self, relays: [Relay], bands: [Band], senders: [Sender]) -> Bool {
  @totals.size == relays.size
    and every number, relay in relays { are_totals_of(@totals[number], relay.runs, bands, senders) }
}

// Whether these are what each bundle of these runs carries.
spec fn are_totals_of(totals: [Int], runs: [RunPlace], bands: [Band], senders: [Sender]) -> Bool {
  opaque

  every place in runs {
    relayed_at(bands, place) is some(relayed)
      and relayed.run.has_totals(totals, relayed.at, senders)
  }
}

// Whether the shares are those that are due, and the outboxes have their totals.
spec fn are_sent(due: [Sender], graph: Graph, shares: [Share], outboxes: [Outbox]) -> Bool {
  (graph.has_weights() or are_shares_of(shares, due, 0) and shares.size == due.size)
    and outboxes.size == graph.relays.size
    and every block, outbox in outboxes { outbox.has_totals(graph.relays[block], graph.bands, due) }
}

// A round that's under way: where it started, and the shares and scores that the rules give it.
spec data Round {
  bands: List<Band>,
  before: List<Portion>,
  senders: List<Sender>,
  after: List<Int>,
}

// What the bands before k carry to band k's first node.
spec fn Round.carried_into(self, k: Int) -> Int {
  previous = @bands.get(k - 1) else return 0
  inflow(links_of_bands(@bands[..k]), @senders, previous.end.nodes)
}

// Whether portion k lacks only its first node's score, and has what's needed to work that out.
spec fn Portion.is_collected(self, round: Round, k: Int) -> Bool {
  band = round.bands.get(k) else return false
  before = round.before.get(k) else return false
  @is_tallied(before.scores)
    and (every i in 1..@scores.size {
      round.after.get(band.start.nodes + i) is some(due) and due == @scores[i]
    })
    and (@scores.is_empty() or round.after.get(band.start.nodes) == round.carried_into(k) + @head)
    and round.carried_into(k + 1)
      == @tail + if @scores.is_empty() { round.carried_into(k) } else { 0 }
}

// Whether each sum has gained what the links carry to its node.
spec fn have_grown_by(
  sums: [Int],
  before: [Int],
  links: [WeightedLink],
  senders: [Sender],
  first_node: Int,
) -> Bool {
  sums.size == before.size
    and every i, sum in sums { sum == before[i] + inflow(links, senders, first_node + i) }
}

proof fn is_in_outbox(
  graph: Graph,
  k: Size,
  i: Size,
  due: [Sender],
  shares: [Share],
  outboxes: [Outbox],
) {
  require are_sent(due, graph, shares, outboxes),
    k < graph.bands.size,
    i < graph.bands[k].relayed.size

  spec relayed = graph.bands[k].relayed[i]
  claim outboxes[relayed.run.block].totals.get(relayed.relay) is some(totals)
    and relayed.run.has_totals(totals, relayed.at, due)

  prove graph.relays.get(relayed.run.block) is some(own)
    and own.get(relayed.relay) is some(relay)
    and relay.has_run(k, i)
}

// Band k has all the incoming links of the nodes that end in it, apart from the first node's.
proof fn only_first_is_carried(graph: Graph, round: Round, k: Size) {
  require identical(round.bands, graph.bands), k < graph.bands.size

  spec band = graph.bands[k]
  claim every node in band.start.nodes..band.end.nodes {
    inflow(graph.links, round.senders, node)
      == inflow(band.links, round.senders, node)
        + if node == band.start.nodes { round.carried_into(k) } else { 0 }
  } by {
    inflow_by_bands(graph, round.senders, k, node, graph.bands.size)
  }
}

// A node that ends in band k has no links in later bands, and none in earlier ones unless it's
// first.
proof fn inflow_by_bands(graph: Graph, senders: [Sender], k: Int, node: Int, n: Int) {
  require 0 <= k < n <= graph.bands.size,
    graph.bands[k].start.nodes <= node < graph.bands[k].end.nodes

  spec earlier = inflow(links_of_bands(graph.bands[..k]), senders, node)
  claim inflow(links_of_bands(graph.bands[..n]), senders, node)
    == earlier + inflow(graph.bands[k].links, senders, node)
  claim earlier == 0 or node == graph.bands[k].start.nodes

  bands_rise(graph)
  if node > graph.bands[k].start.nodes { none_arrives_early(graph, senders, k, node) }
  if n > k + 1 { inflow_by_bands(graph, senders, k, node, n - 1) }
}

proof fn none_arrives_early(graph: Graph, senders: [Sender], k: Int, node: Int) {
  require 0 <= k < graph.bands.size, node > graph.bands[k].start.nodes

  claim inflow(links_of_bands(graph.bands[..k]), senders, node) == 0

  if k > 0 { none_arrives_early(graph, senders, k - 1, node) }
}

// Only a band with no nodes passes on what was carried into it.
proof fn carries_on(graph: Graph, round: Round, k: Int) {
  require identical(round.bands, graph.bands), 0 <= k < graph.bands.size

  spec band = graph.bands[k]
  claim round.carried_into(k + 1)
    == inflow(band.links, round.senders, band.end.nodes)
      + if band.start.nodes == band.end.nodes { round.carried_into(k) } else { 0 }

  if band.start.nodes < band.end.nodes {
    none_arrives_early(graph, round.senders, k, band.end.nodes)
  }
}

proof fn distance_of_joined(a: [Score], b: [Score], new_a: [Score], new_b: [Score]) {
  require a.size == new_a.size, b.size == new_b.size

  claim distance(a + b, new_a + new_b) == distance(a, new_a) + distance(b, new_b)

  if b.size > 0 {
    spec last = b.size - 1
    distance_of_joined(a, b[..last], new_a, new_b[..last])
    distance_without_last(b, new_b)
  }
}

proof fn distance_without_last(before: [Score], after: [Score]) {
  require before.size == after.size, after.size > 0

  spec last = after.size - 1
  claim distance(before, after)
    == distance(before[..last], after[..last]) + move_of(last, before, after)
}

proof fn distance_after_setting(before: [Score], now: [Score], node: Int, score: Int) {
  require before.size == now.size, 0 <= node < now.size, before[node] == now[node]

  claim if 0 <= score <= total_score {
    distance(before, now.with_item_at(node, score))
      == distance(before, now) + (score - now[node]).abs()
  }

  if 0 <= score <= total_score {
    spec after = now.with_item_at(node, score)
    sum_differs_at(
      range_list(0, now.size),
      node,
      i => move_of(i, before, now),
      i => move_of(i, before, after),
    )
  }
}

// Links that all weigh 1 carry equal shares.
proof fn shares_are_equal(links: [WeightedLink], senders: [Sender], node: Int) {
  require every link in links { link.weight == 1 }

  claim out_weight(links, node) == out_degree(links, node)
  claim outflow(links, senders, node) == share_of(senders, node, 1) * out_degree(links, node)

  if links.size > 0 { shares_are_equal(links[..links.size - 1], senders, node) }
}
