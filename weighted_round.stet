// A round's first step, for links that have weights. Each link's share is rounded by itself, so
// what a node sends is only known once its links are added up. That's why all of them are relayed.
part of walk

// Fills the outboxes, and returns the total that's sent along all links.
fn Walk.send_by_weight(edit self) -> Int {
  proved require @graph.has_weights()

  spec due = shares_due(old @graph, old @portions, old @sharer)
  claim are_sent(due, @graph, @shares, @outboxes) and result == flow(@graph.links, due)

  edit outboxes = @outboxes[..]
  (graph, portions, sharer) = (@graph, @portions[..], @sharer)
  due_for_proofs: ProofOnly<List<Sender>> = proof_only(due)
  outboxes.parallel_each((block, edit outbox) => {
    rates = block_rates(graph, block, portions, sharer)
    outbox.fill_by_weight(graph, block, rates, due_for_proofs)
  })

  @outboxes.sum(outbox => outbox.sent)
}

fn block_rates(graph: Graph, block: Size, portions: [Portion], sharer: Sharer) -> List<Rate> {
  proved require graph.has_weights() and fit_bands(portions, graph.bands)

  spec due = shares_due(graph, portions, sharer)
  claim are_rates_of(result, due, block * block_size)

  first = block * block_size
  var rates = List<Rate>()
  rates.reserve_exact(min(block_size, graph.node_count() - first))
  for k in graph.bands.partition_point(band => band.start.nodes < first)..graph.bands.size {
    start = graph.bands[k].start.nodes
    if start >= first + block_size { break }
    for i, score in portions[k].scores {
      rates.push(Rate.new(score, sharer.restart_chance, graph.out_weights[start + i]))
    }
  }

  rates
}

// Idle threads join in, as they do in `Outbox.fill`.
fn Outbox.fill_by_weight(
  edit self,
  graph: Graph,
  block: Size,
  rates: [Rate],
  due: ProofOnly<List<Sender>>,
) {
  require @totals.size == graph.relays[block].size
  proved require graph.has_weights() and are_rates_of(rates, due, block * block_size)

  claim @has_totals(graph.relays[block], graph.bands, due)

  var sent = List.filled(@totals.size, 0)
  edit totals = @totals[..]
  parallel.each_index(totals.size, number => {
    sent[number] = add_up_relay_by_weight(graph, block, number, rates, edit totals[number], due)
  })

  @sent = sent.sum()
}

// Sets the totals of one of a block's relays, and returns their sum.
fn add_up_relay_by_weight(
  graph: Graph,
  block: Size,
  number: Size,
  rates: [Rate],
  edit totals: [Int],
  due: ProofOnly<List<Sender>>,
) -> Int {
  proved require graph.has_weights() and are_rates_of(rates, due, block * block_size)

  claim are_totals_of(totals, graph.relays[block][number].runs, graph.bands, due)

  bands = graph.bands[..]
  runs = graph.relays[block][number].runs[..]
  var sent = 0
  for at, (k, i) in runs {
    prefetch_after(at, runs, bands)
    relayed = bands[k].relayed[i]
    sent += bands[k].bundles.add_up_by_weight(relayed.run, rates, edit totals[relayed.at..], due)
  }

  sent
}
