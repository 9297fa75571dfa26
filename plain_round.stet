// A round's first step, for links that have no weights. All of a node's links carry the same share,
// so what it sends is known before any of them is followed.
part of walk

// `shares` has what each node sends along each link. It's only kept between rounds to save
// allocating it.
type PlainShares { sharer: Sharer, shares: List<Share> }

// Sets each node's share, fills the outboxes, and returns the total that's sent along all links.
fn send_equally(
  graph: Graph,
  portions: [Portion],
  sharer: Sharer,
  edit all_shares: [Share],
  edit outboxes: [Outbox],
) -> Int {
  proved require not graph.has_weights() and fit_bands(portions, graph.bands)
  proved require all_shares.size == graph.node_count() and outboxes.size == graph.relays.size

  spec due = shares_due(graph, portions, sharer.restart_chance)
  claim are_sent(due, graph, all_shares, outboxes) and result == flow(graph.links, due)

  proof count_scores(portions, graph, portions.size)
  due_for_proofs: ProofOnly<List<Sender>> = proof_only(due)
  parallel.each_index(outboxes.size, block => {
    invariant every node in 0..min(block * block_size, all_shares.size) {
      all_shares[node] == share_of(due, node, 1)
    }

    invariant outboxes[..block].sum(outbox => outbox.sent)
      == sent_by(graph.links, due, 0, min(block * block_size, all_shares.size))

    edit shares = all_shares.chunk_up_to(block, block_size)
    edit outbox = outboxes[block]
    outbox.sent = set_block_shares(graph, block, portions, sharer, edit shares)
    outbox.fill(graph, block, shares, due_for_proofs)
  })

  proof all_is_sent(graph.links, due, graph.node_count())
  outboxes.sum(outbox => outbox.sent)
}

fn set_block_shares(
  graph: Graph,
  block: Size,
  portions: [Portion],
  sharer: Sharer,
  edit shares: [Share],
) -> Int {
  proved require not graph.has_weights() and fit_bands(portions, graph.bands)
  proved require shares.size > 0
    and shares.size == min(block_size, graph.node_count() - block * block_size)

  spec due = shares_due(graph, portions, sharer.restart_chance)
  claim are_shares_of(shares, due, block * block_size)
  claim result == sent_by(graph.links, due, block * block_size, block * block_size + shares.size)

  first = block * block_size
  proof bands_rise(graph)
  var sent = 0
  for k in graph.bands.partition_point(band => band.start.nodes < first)..graph.bands.size {
    invariant are_shares_of(shares[..first_node_of(graph, k) - first], due, first)
    invariant sent == sent_by(graph.links, due, first, first_node_of(graph, k))

    (start, end) = (graph.bands[k].start.nodes, graph.bands[k].end.nodes)
    if start >= first + block_size { break }
    proof portion_is_part(portions, graph, k, portions.size)
    sent += set_shares(
      graph,
      start,
      portions[k].scores,
      sharer,
      edit shares[start - first..end - first],
      proof_only(scores_in(portions)),
    )
  }

  sent
}

fn set_shares(
  graph: Graph,
  first_node: Size,
  scores: [Score],
  sharer: Sharer,
  edit shares: [Share],
  all_scores: ProofOnly<List<Score>>,
) -> Int {
  require shares.size == scores.size
  proved require not graph.has_weights() and is_part_of(scores, all_scores, first_node)

  spec due = senders_of(graph.links, sharer.restart_chance, all_scores)
  claim are_shares_of(shares, due, first_node)
  claim result == sent_by(graph.links, due, first_node, first_node + shares.size)

  var sent = 0
  for i, stored in graph.out_degrees[first_node..][..scores.size] {
    invariant are_shares_of(shares[..i], due, first_node)
    invariant sent == sent_by(graph.links, due, first_node, first_node + i)

    scores.prefetch(i + scores_ahead)
    degree: Size = if stored < many_links { stored } else { graph.large_degree(first_node + i) }
    share = sharer.share(scores[i], degree)
    proof shares_are_equal(graph.links, due, first_node + i)
    prove degree == out_weight(graph.links, first_node + i)
      and share == share_of(due, first_node + i, 1)
    prove share * degree == outflow(graph.links, due, first_node + i)
    shares[i] = u64(share)
    sent += share * degree
  }

  sent
}
