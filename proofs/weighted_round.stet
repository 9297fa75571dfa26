// Why a weighted round's rates are right, and its outboxes have all that's sent.
part of walk

// Whether the outbox has these relays' totals, and knows their sum.
spec fn Outbox.is_filled(self, relays: [Relay], bands: [Band], senders: [Sender]) -> Bool {
  @has_totals(relays, bands, senders) and @sent == flow_of_block(relays, bands, senders)
}

proof fn rate_is_right(graph: Graph, restart_chance: Int, scores: [Int], node: Int, rate: Rate) {
  require graph.has_weights(), scores.size == graph.node_count(), 0 <= node < scores.size
  require every weight in 0..=min(graph.out_weights[node], million) {
    rate.multiple(weight)
      == exact_share(scores[node], restart_chance, weight, graph.out_weights[node])
  }

  claim is_rate_of(rate, senders_of(graph.links, restart_chance, scores), node)
}

proof fn weights_are_within(graph: Graph, restart_chance: Int, scores: [Int]) {
  require scores.size == graph.node_count()

  claim are_within(graph.links, senders_of(graph.links, restart_chance, scores))

  prove every at, link in graph.links { link.weight <= out_weight(graph.links, link.from) } by {
    sum_without(graph.links, at, other => if other.from == link.from {
      Int(other.weight)
    } else {
      0
    })
  }
}

proof fn outboxes_have_all(graph: Graph, outboxes: [Outbox], senders: [Sender]) {
  require graph.has_weights(), outboxes.size == graph.relays.size
  require every block, outbox in outboxes {
    outbox.is_filled(graph.relays[block], graph.bands, senders)
  }

  // Graph's claim on its relays is about senders that fit in a List. Without this limit the search
  // takes a minute, and can run out in a caller's release.
  require senders.size == graph.node_count()

  claim outboxes.sum(outbox => outbox.sent) == flow(graph.links, senders)

  all_are_relayed(graph, senders, graph.bands.size)
}

proof fn all_are_relayed(graph: Graph, senders: [Sender], k: Int) {
  require graph.has_weights(), 0 <= k <= graph.bands.size

  claim flow_before(graph.bands, k, senders) == flow(links_of_bands(graph.bands[..k]), senders)

  if k > 0 {
    all_are_relayed(graph, senders, k - 1)
    spec band = graph.bands[k - 1]
    prove every n in 0..=band.relayed.size {
      flow_in_band(graph.bands, k - 1, n, senders) == flow(links_of_runs(band.runs()[..n]), senders)
    }

    flow_ignores_order(links_of_runs(band.runs()), band.links, senders)
  }
}

proof fn flow_ignores_order(a: [WeightedLink], b: [WeightedLink], senders: [Sender]) {
  require is_permutation(a, b)

  claim flow(a, senders) == flow(b, senders)
}
