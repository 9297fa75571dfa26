// A round's first step, for links that have weights. Each link's share is rounded by itself, so
// what a node sends is only known once its links are added up. That's why all of them are relayed.
part of walk

// Fills the outboxes, and returns the total that's sent along all links.
fn send_by_weight(
  graph: Graph,
  portions: [Portion],
  restart_chance: Millionths,
  edit outboxes: [Outbox],
) -> Int {
  proved require graph.has_weights() and fit_bands(portions, graph.bands)
  proved require outboxes.size == graph.relays.size

  spec due = shares_due(graph, portions, restart_chance)
  claim are_sent(due, graph, [], outboxes) and result == flow(graph.links, due)

  due_for_proofs: ProofOnly<List<Sender>> = proof_only(due)
  proof count_scores(portions, graph, portions.size)
  proof weights_are_within(graph, restart_chance, scores_in(portions))
  outboxes.parallel_each((block, edit outbox) => {
    rates = block_rates(graph, block, portions, restart_chance)
    outbox.fill(graph, block, rates, due_for_proofs)
  })

  proof outboxes_have_all(graph, outboxes, due)
  outboxes.sum(outbox => outbox.sent)
}

fn block_rates(
  graph: Graph,
  block: Size,
  portions: [Portion],
  restart_chance: Millionths,
) -> List<Rate> {
  proved require graph.has_weights() and fit_bands(portions, graph.bands)
  proved require block * block_size < graph.node_count()

  spec due = shares_due(graph, portions, restart_chance)
  claim are_rates_of(result, due, block)

  first = block * block_size
  proof bands_rise(graph)
  proof count_scores(portions, graph, portions.size)
  var rates = List<Rate>()
  rates.reserve_exact(min(block_size, graph.node_count() - first))
  for k in graph.bands.partition_point(band => band.start.nodes < first)..graph.bands.size {
    invariant rates.size == first_node_of(graph, k) - first and rates.size <= block_size
    invariant every i, rate in rates { is_rate_of(rate, due, first + i) }

    start = graph.bands[k].start.nodes
    if start >= first + block_size { break }
    proof portion_is_part(portions, graph, k, portions.size)
    for i, score in portions[k].scores {
      invariant rates.size == start - first + i

      rate = Rate.new(score, restart_chance, graph.out_weights[start + i])
      proof rate_is_right(graph, restart_chance, scores_in(portions), start + i, rate)
      rates.push(rate)
    }
  }

  rates
}
