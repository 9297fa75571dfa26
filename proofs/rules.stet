// Why a round keeps the total, and ignores the order of the links.
part of rules

proof fn round_keeps_total(rules: Rules, scores: [Int]) {
  require rules.are_valid(), scores.size == rules.favorite_weights.size
  require scores.sum() == total_score, every score in scores { score >= 0 }

  claim rules.next_scores(scores).sum() == total_score
  claim every score in rules.next_scores(scores) { score >= 0 }

  spec senders = senders_of(rules.links, rules.restart_chance, scores)
  spec restarted = total_score - flow(rules.links, senders)
  prove every node, score in scores { outflow(rules.links, senders, node) <= score }

  prove every n in 0..=scores.size { sent_by(rules.links, senders, 0, n) <= scores[..n].sum() }
  all_is_sent(rules.links, senders, scores.size)
  all_arrives(rules.links, senders, scores.size)
  parts_add_up(rules.favorite_weights, restarted, scores.size)
  prove every node in 0..scores.size { inflow(rules.links, senders, node) >= 0 }
}

// What the nodes `start..end` send in all.
pub spec fn sent_by(links: [WeightedLink], senders: [Sender], start: Int, end: Int) -> Int {
  range_list(start, end).sum(node => outflow(links, senders, node))
}

pub spec fn outflow(links: [WeightedLink], senders: [Sender], node: Int) -> Int {
  links.sum(link => if link.from == node { share_of(senders, link.from, link.weight) } else { 0 })
}

// The links carry just what their sources send.
pub proof fn all_is_sent(links: [WeightedLink], senders: [Sender], node_count: Int) {
  require every link in links { link.from < node_count }

  claim sent_by(links, senders, 0, node_count) == flow(links, senders)

  if links.last() is some(last) {
    spec rest = links[..links.size - 1]
    all_is_sent(rest, senders, node_count)
    prove every n in 0..=node_count {
      sent_by(links, senders, 0, n)
        == sent_by(rest, senders, 0, n)
          + if last.from < n { share_of(senders, last.from, last.weight) } else { 0 }
    }
  }
}

// All that the links carry arrives at some node.
proof fn all_arrives(links: [WeightedLink], senders: [Sender], node_count: Int) {
  require every link in links { link.to < node_count }

  claim range_list(0, node_count).sum(node => inflow(links, senders, node)) == flow(links, senders)

  if links.last() is some(last) {
    spec rest = links[..links.size - 1]
    all_arrives(rest, senders, node_count)
    sum_differs_at(
      range_list(0, node_count),
      last.to,
      node => inflow(links, senders, node),
      node => inflow(rest, senders, node),
    )
  }
}

// What the first n nodes get of an amount. Once that's all of them, it's the whole amount.
proof fn parts_add_up(favorite_weights: [Int], amount: Int, n: Int) {
  require amount >= 0, n >= 0, favorites_before(favorite_weights, favorite_weights.size) > 0

  spec count = favorites_before(favorite_weights, favorite_weights.size)
  spec taken = favorites_before(favorite_weights, n)
  claim range_list(0, n).sum(node => restart_part(favorite_weights, amount, node))
    == taken * (amount / count) + min(taken, amount % count)

  if n > 0 { parts_add_up(favorite_weights, amount, n - 1) }
}

pub proof fn inflow_ignores_order(
  a: [WeightedLink],
  b: [WeightedLink],
  senders: [Sender],
  node: Int,
) {
  require is_permutation(a, b)

  claim inflow(a, senders, node) == inflow(b, senders, node)
}

proof fn round_ignores_order(a: Rules, b: Rules, scores: [Int]) {
  require is_permutation(a.links, b.links)
  require a.favorite_weights == b.favorite_weights, a.restart_chance == b.restart_chance

  claim a.next_scores(scores) == b.next_scores(scores)

  spec senders = senders_of(a.links, a.restart_chance, scores)
  prove identical(senders, senders_of(b.links, b.restart_chance, scores))
}
