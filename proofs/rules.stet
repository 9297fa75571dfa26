// Why a round keeps the total, and ignores the order of the links and the scale of the weights.
part of rules

proof fn round_keeps_total(rules: Rules, scores: [Int]) {
  require rules.are_valid(), scores.size == rules.favorite_weights.size
  require scores.sum() == total_score, every score in scores { score >= 0 }

  claim rules.next_scores(scores).sum() == total_score
  claim every score in rules.next_scores(scores) { score >= 0 }

  spec senders = senders_of(rules.links, rules.restart_chance, scores)
  spec restarted = total_score - flow(rules.links, senders)
  prove every link in rules.links { share_of(senders, link.from, link.weight) >= 0 }
  flow_fits(rules, scores)
  all_arrives(rules.links, senders, scores.size)
  parts_add_up(rules.favorite_weights, restarted)
  prove every node in 0..scores.size { inflow(rules.links, senders, node) >= 0 }
}

// The links never carry more than the whole score.
proof fn flow_fits(rules: Rules, scores: [Int]) {
  require rules.are_valid(), scores.size == rules.favorite_weights.size
  require scores.sum() == total_score, every score in scores { score >= 0 }

  spec senders = senders_of(rules.links, rules.restart_chance, scores)
  claim flow(rules.links, senders) <= total_score

  prove every node, score in scores { outflow(rules.links, senders, node) <= score } by {
    shares_fit(rules.links, senders, node)
  }

  prove every n in 0..=scores.size { sent_by(rules.links, senders, 0, n) <= scores[..n].sum() }
  all_is_sent(rules.links, senders, scores.size)
}

// The first n nodes start with their saved scores and their parts of the rest.
proof fn first_scores_add_up(weights: [Int], saved: [Int], n: Int) {
  require n >= 0

  spec rest = total_score - saved.sum()
  claim range_list(0, n).sum(node => first_score(weights, saved, node))
    == saved[..min(n, saved.size)].sum()
      + range_list(0, n).sum(node => restart_part(weights, rest, node))

  if n > 0 { first_scores_add_up(weights, saved, n - 1) }
}

// What the nodes `start..end` send in all.
pub spec fn sent_by(links: [WeightedLink], senders: [Sender], start: Int, end: Int) -> Int {
  range_list(start, end).sum(node => outflow(links, senders, node))
}

pub spec fn outflow(links: [WeightedLink], senders: [Sender], node: Int) -> Int {
  links.sum(link => if link.from == node { share_of(senders, link.from, link.weight) } else { 0 })
}

// The links carry just what their sources send.
pub proof fn all_is_sent(links: [WeightedLink], senders: [Sender], node_count: Int) {
  require every link in links { link.from < node_count }

  claim sent_by(links, senders, 0, node_count) == flow(links, senders)

  if links.last() is some(last) {
    spec rest = links[..links.size - 1]
    all_is_sent(rest, senders, node_count)
    prove every n in 0..=node_count {
      sent_by(links, senders, 0, n)
        == sent_by(rest, senders, 0, n)
          + if last.from < n { share_of(senders, last.from, last.weight) } else { 0 }
    }
  }
}

// All that the links carry arrives at some node.
proof fn all_arrives(links: [WeightedLink], senders: [Sender], node_count: Int) {
  require every link in links { link.to < node_count }

  claim range_list(0, node_count).sum(node => inflow(links, senders, node)) == flow(links, senders)

  if links.last() is some(last) {
    spec rest = links[..links.size - 1]
    all_arrives(rest, senders, node_count)
    sum_differs_at(
      range_list(0, node_count),
      last.to,
      node => inflow(links, senders, node),
      node => inflow(rest, senders, node),
    )
  }
}

// Each share is rounded down, so some of a node's links carry at most their part of its score.
proof fn shares_fit(links: [WeightedLink], senders: [Sender], node: Int) {
  require 0 <= node < senders.size, senders[node].score >= 0
  require 0 <= senders[node].restart_chance <= million

  spec sender = senders[node]
  claim 0 <= outflow(links, senders, node) and out_weight(links, node) >= 0
  claim if sender.total_weight <= 0 {
    outflow(links, senders, node) == 0
  } else {
    outflow(links, senders, node) * sender.total_weight <= sender.score * out_weight(links, node)
  }

  if links.last() is some(last) { shares_fit(links[..links.size - 1], senders, node) }
}

// The favorites get the whole of an amount, and no more.
proof fn parts_add_up(weights: [Int], amount: Int) {
  require amount >= 0, weights.sum() > 0, every weight in weights { weight >= 0 }

  claim range_list(0, weights.size).sum(node => restart_part(weights, amount, node)) == amount
  claim every node in 0..weights.size { restart_part(weights, amount, node) >= 0 }

  few_are_left_over(weights, amount, weights.size)
  first_parts(weights, amount, weights.size)
}

// Rounding takes less than a unit from each favorite.
proof fn few_are_left_over(weights: [Int], amount: Int, n: Int) {
  require amount >= 0, weights.sum() > 0, every weight in weights { weight >= 0 }
  require 0 <= n <= weights.size

  spec total = weights.sum()
  spec paid = weights[..n].sum(weight => exact_part(amount, weight, total))
  claim paid * total <= amount * weights[..n].sum() <= (paid + favorites_before(weights, n)) * total

  if n > 0 { few_are_left_over(weights, amount, n - 1) }
}

proof fn first_parts(weights: [Int], amount: Int, n: Int) {
  require left_over(weights, amount) >= 0, every weight in weights { weight >= 0 }
  require 0 <= n <= weights.size

  claim range_list(0, n).sum(node => restart_part(weights, amount, node))
    == weights[..n].sum(weight => exact_part(amount, weight, weights.sum()))
      + min(favorites_before(weights, n), left_over(weights, amount))

  if n > 0 { first_parts(weights, amount, n - 1) }
}

pub proof fn inflow_ignores_order(
  a: [WeightedLink],
  b: [WeightedLink],
  senders: [Sender],
  node: Int,
) {
  require is_permutation(a, b)

  claim inflow(a, senders, node) == inflow(b, senders, node)
}

proof fn round_ignores_order(a: Rules, b: Rules, scores: [Int]) {
  require is_permutation(a.links, b.links)
  require a.favorite_weights == b.favorite_weights, a.restart_chance == b.restart_chance

  claim a.next_scores(scores) == b.next_scores(scores)

  spec senders = senders_of(a.links, a.restart_chance, scores)
  prove identical(senders, senders_of(b.links, b.restart_chance, scores))
}

proof fn scaled_weight(a: [WeightedLink], b: [WeightedLink], factors: [Int], node: Int) {
  require are_scaled(a, b, factors), 0 <= node < factors.size

  claim out_weight(b, node) == factors[node] * out_weight(a, node)

  if a.size > 0 {
    scaled_weight(a[..a.size - 1], b[..a.size - 1], factors, node)
  }
}

proof fn scaled_quotient(top: Int, bottom: Int, factor: Int) {
  require bottom > 0, factor > 0

  claim top * factor / (bottom * factor) == top / bottom
}

proof fn scaled_share(score: Int, restart_chance: Int, weight: Int, total: Int, factor: Int) {
  require factor > 0

  claim exact_share(score, restart_chance, factor * weight, factor * total)
    == exact_share(score, restart_chance, weight, total)

  if total > 0 {
    scaled_quotient(score * (million - restart_chance) * weight, million * total, factor)
  }
}

// Whether each link of one list carries the same, to the same node, as the one beside it.
spec fn carry_alike(a: [WeightedLink], of_a: [Sender], b: [WeightedLink], of_b: [Sender]) -> Bool {
  a.size == b.size and every i, link in a {
    link.to == b[i].to
      and share_of(of_a, link.from, link.weight) == share_of(of_b, b[i].from, b[i].weight)
  }
}

proof fn flows_alike(
  a: [WeightedLink],
  of_a: [Sender],
  b: [WeightedLink],
  of_b: [Sender],
  node: Int,
) {
  require carry_alike(a, of_a, b, of_b)

  claim flow(a, of_a) == flow(b, of_b) and inflow(a, of_a, node) == inflow(b, of_b, node)

  if a.size > 0 {
    flows_alike(a[..a.size - 1], of_a, b[..a.size - 1], of_b, node)
  }
}

proof fn restart_ignores_scale(a: [Int], b: [Int], factor: Int, amount: Int) {
  require factor > 0, b == a.map(weight => factor * weight)

  claim every node in 0..a.size {
    restart_part(a, amount, node) == restart_part(b, amount, node)
  }

  prove every n in 0..=a.size { b[..n].sum() == factor * a[..n].sum() }
  prove b.sum() == factor * a.sum()
  prove every i, weight in a {
    exact_part(amount, b[i], b.sum()) == exact_part(amount, weight, a.sum())
      and (b[i] > 0) == (weight > 0)
  }
}

proof fn round_ignores_scale(a: Rules, b: Rules, factors: [Int], factor: Int, scores: [Int]) {
  require b.is_scaled_from(a, factors, factor)

  claim a.next_scores(scores) == b.next_scores(scores)

  spec of_a = senders_of(a.links, a.restart_chance, scores)
  spec of_b = senders_of(b.links, b.restart_chance, scores)
  prove every i, link in a.links {
    share_of(of_a, link.from, link.weight) == share_of(of_b, b.links[i].from, b.links[i].weight)
  } by {
    scaled_weight(a.links, b.links, factors, link.from)
    scaled_share(
      scores.get(link.from) else 0,
      a.restart_chance,
      link.weight,
      out_weight(a.links, link.from),
      factors[link.from],
    )
  }

  flows_alike(a.links, of_a, b.links, of_b, 0)

  restart_ignores_scale(
    a.favorite_weights,
    b.favorite_weights,
    factor,
    total_score - flow(a.links, of_a),
  )
}
