// Why a round shrinks the change, apart from two units for each link and each favorite.
//
// Take two lists of scores. The part of their difference that restarts adds up to 0, since they
// have the same total, so only the part that follows links is left after a round. Rounding a link's
// share can put a unit more of difference at its target, and one more among the favorites.
part of rules

proof fn round_draws_together(rules: Rules, a: [Int], b: [Int]) {
  require rules.are_valid(), a.size == rules.favorite_weights.size, b.size == a.size
  require a.sum() == total_score, every score in a { score >= 0 }
  require b.sum() == total_score, every score in b { score >= 0 }

  claim million * distance(rules.next_scores(a), rules.next_scores(b))
    <= (million - rules.restart_chance) * distance(a, b) + million * rules.rounding()

  spec (links, weights, n) = (rules.links, rules.favorite_weights, a.size)
  spec of_a = senders_of(links, rules.restart_chance, a)
  spec of_b = senders_of(links, rules.restart_chance, b)
  spec (to_a, to_b) = (total_score - flow(links, of_a), total_score - flow(links, of_b))
  all_is_sent(links, of_a, n)
  all_is_sent(links, of_b, n)
  degrees_add_up(links, n)
  senders_draw_together(links, rules.restart_chance, a, b, n)
  prove million * (moved_by(links, of_a, of_b, n) + (to_a - to_b).abs())
    <= (million - rules.restart_chance) * distance(a, b) + 2 * million * links.size

  // Neither amount that restarts is below 0.
  flow_fits(rules, a)
  flow_fits(rules, b)

  moves_arrive(links, of_a, of_b, n)
  parts_move_together(weights, to_a, to_b)
  moves_add_up(rules, a, b, n)
}

// How far apart the shares are that two lists of senders put on one node's links.
spec fn moved_from(links: [WeightedLink], a: [Sender], b: [Sender], node: Int) -> Int {
  links.sum(link => if link.from == node { share_gap(link, a, b) } else { 0 })
}

spec fn share_gap(link: WeightedLink, a: [Sender], b: [Sender]) -> Int {
  (share_of(a, link.from, link.weight) - share_of(b, link.from, link.weight)).abs()
}

// The same for the first n nodes' links.
spec fn moved_by(links: [WeightedLink], a: [Sender], b: [Sender], n: Int) -> Int {
  range_list(0, n).sum(node => moved_from(links, a, b, node))
}

// How far apart the first n nodes' inflows are.
spec fn inflow_gap(links: [WeightedLink], a: [Sender], b: [Sender], n: Int) -> Int {
  range_list(0, n).sum(node => (inflow(links, a, node) - inflow(links, b, node)).abs())
}

// How far apart the first n nodes' parts of two amounts are.
spec fn part_gap(weights: [Int], a: Int, b: Int, n: Int) -> Int {
  range_list(0, n)
    .sum(node => (restart_part(weights, a, node) - restart_part(weights, b, node)).abs())
}

proof fn moves_add_up(rules: Rules, a: [Int], b: [Int], n: Int) {
  require 0 <= n <= rules.favorite_weights.size

  spec of_a = senders_of(rules.links, rules.restart_chance, a)
  spec of_b = senders_of(rules.links, rules.restart_chance, b)
  spec (to_a, to_b) = (total_score - flow(rules.links, of_a), total_score - flow(rules.links, of_b))
  claim range_list(0, n).sum(node => move_of(node, rules.next_scores(a), rules.next_scores(b)))
    <= inflow_gap(rules.links, of_a, of_b, n) + part_gap(rules.favorite_weights, to_a, to_b, n)

  if n > 0 { moves_add_up(rules, a, b, n - 1) }
}

proof fn degrees_add_up(links: [WeightedLink], node_count: Int) {
  require every link in links { link.from < node_count }

  claim range_list(0, node_count).sum(node => out_degree(links, node)) == links.size

  if links.last() is some(last) {
    spec rest = links[..links.size - 1]
    degrees_add_up(rest, node_count)
    sum_differs_at(
      range_list(0, node_count),
      last.from,
      node => out_degree(links, node),
      node => out_degree(rest, node),
    )
  }
}

// The inflows are no further apart than the shares are.
proof fn moves_arrive(links: [WeightedLink], a: [Sender], b: [Sender], node_count: Int) {
  require every link in links { max(link.from, link.to) < node_count }

  claim inflow_gap(links, a, b, node_count) <= moved_by(links, a, b, node_count)

  if links.last() is some(last) {
    spec rest = links[..links.size - 1]
    moves_arrive(rest, a, b, node_count)
    sum_differs_at(
      range_list(0, node_count),
      last.to,
      node => (inflow(links, a, node) - inflow(links, b, node)).abs(),
      node => (inflow(rest, a, node) - inflow(rest, b, node)).abs(),
    )
    sum_differs_at(
      range_list(0, node_count),
      last.from,
      node => moved_from(links, a, b, node),
      node => moved_from(rest, a, b, node),
    )
  }
}

// For the first n nodes: how far apart their shares are, and how far the gap in all that they send
// is from the part of their scores' gap that follows links.
proof fn senders_draw_together(links: [WeightedLink], chance: Int, a: [Int], b: [Int], n: Int) {
  require 0 <= chance <= million, 0 <= n <= a.size, b.size == a.size
  require (every score in a { score >= 0 }), every score in b { score >= 0 }

  spec (of_a, of_b) = (senders_of(links, chance, a), senders_of(links, chance, b))
  spec sent_gap = sent_by(links, of_a, 0, n) - sent_by(links, of_b, 0, n)
  claim million * moved_by(links, of_a, of_b, n)
      + (million * sent_gap - (million - chance) * (a[..n].sum() - b[..n].sum())).abs()
    <= (million - chance) * range_list(0, n).sum(node => move_of(node, a, b))
      + 2 * million * range_list(0, n).sum(node => out_degree(links, node))

  if n > 0 {
    senders_draw_together(links, chance, a, b, n - 1)
    sender_draws_together(links, chance, a, b, n - 1)
  }
}

proof fn sender_draws_together(links: [WeightedLink], chance: Int, a: [Int], b: [Int], node: Int) {
  require 0 <= chance <= million, 0 <= node < a.size, b.size == a.size, a[node] >= 0, b[node] >= 0

  spec (of_a, of_b) = (senders_of(links, chance, a), senders_of(links, chance, b))
  spec sent_gap = outflow(links, of_a, node) - outflow(links, of_b, node)
  claim million * moved_from(links, of_a, of_b, node)
      + (million * sent_gap - (million - chance) * (a[node] - b[node])).abs()
    <= (million - chance) * move_of(node, a, b) + 2 * million * out_degree(links, node)

  if a[node] >= b[node] {
    shares_move_together(links, of_a, of_b, node)
  } else {
    shares_move_together(links, of_b, of_a, node)
  }

  outflow_is_near(links, of_a, node)
  outflow_is_near(links, of_b, node)
}

// A higher score sends no less along any link.
proof fn shares_move_together(links: [WeightedLink], high: [Sender], low: [Sender], node: Int) {
  require 0 <= node < high.size, low.size == high.size, 0 <= low[node].score <= high[node].score
  require low[node].restart_chance == high[node].restart_chance <= million
  require low[node].total_weight == high[node].total_weight

  claim moved_from(links, high, low, node) == outflow(links, high, node) - outflow(links, low, node)
  claim moved_from(links, low, high, node) == moved_from(links, high, low, node)

  if links.last() is some(last) {
    shares_move_together(links[..links.size - 1], high, low, node)
    prove share_of(low, node, last.weight) <= share_of(high, node, last.weight)
  }
}

// A dead end sends nothing. Any other node sends what follows links, less under a unit for each.
proof fn outflow_is_near(links: [WeightedLink], senders: [Sender], node: Int) {
  require 0 <= node < senders.size, senders[node].score >= 0
  require 0 <= senders[node].restart_chance <= million
  require senders[node].total_weight == out_weight(links, node)

  spec sent = outflow(links, senders, node)
  claim if out_weight(links, node) <= 0 {
    sent == 0
  } else {
    million * sent
      <= senders[node].score * (million - senders[node].restart_chance)
      <= million * (sent + out_degree(links, node))
  }

  if out_weight(links, node) > 0 { shares_are_near(links, senders, node) }
}

proof fn shares_are_near(links: [WeightedLink], senders: [Sender], node: Int) {
  require 0 <= node < senders.size, senders[node].score >= 0, senders[node].total_weight > 0
  require 0 <= senders[node].restart_chance <= million

  spec sender = senders[node]
  spec sent = outflow(links, senders, node)
  claim million * sender.total_weight * sent
    <= sender.score * (million - sender.restart_chance) * out_weight(links, node)
    <= million * sender.total_weight * (sent + out_degree(links, node))

  if links.last() is some(last) {
    spec rest = links[..links.size - 1]
    shares_are_near(rest, senders, node)
    if last.from == node {
      spec share = share_of(senders, node, last.weight)
      prove million * sender.total_weight * share
        <= sender.score * (million - sender.restart_chance) * last.weight
        <= million * sender.total_weight * (share + 1)
    }
  }
}

// A favorite gets no less of a larger amount, but for a unit that was left over.
proof fn parts_move_together(weights: [Int], a: Int, b: Int) {
  require a >= 0, b >= 0, weights.sum() > 0, every weight in weights { weight >= 0 }

  claim part_gap(weights, a, b, weights.size)
    <= (a - b).abs() + 2 * favorites_before(weights, weights.size)

  parts_add_up(weights, a)
  parts_add_up(weights, b)
  first_parts_move_together(weights, max(a, b), min(a, b), weights.size)
}

proof fn first_parts_move_together(weights: [Int], high: Int, low: Int, n: Int) {
  require 0 <= low <= high, n >= 0

  claim part_gap(weights, low, high, n) == part_gap(weights, high, low, n)
  claim part_gap(weights, high, low, n)
    <= range_list(0, n).sum(node => restart_part(weights, high, node))
      - range_list(0, n).sum(node => restart_part(weights, low, node))
      + 2 * favorites_before(weights, n)

  if n > 0 {
    first_parts_move_together(weights, high, low, n - 1)
    spec weight = weights.get(n - 1) else 0
    prove if weight > 0 {
      exact_part(low, weight, weights.sum()) <= exact_part(high, weight, weights.sum())
    }
  }
}

// How far a round's change is above rounding's limit, times the chance of restarting.
spec fn excess(rules: Rules, round: Int) -> Int {
  opaque

  claim result >= 0

  max(0, rules.restart_chance * rules.change_in(round) - million * rules.rounding())
}

proof fn change_is_limited(rules: Rules, round: Int) {
  require rules.are_valid()

  claim excess(rules, round) <= 2 * total_score * rules.restart_chance

  spec (a, b) = (rules.scores_after(round - 1), rules.scores_after(round))
  total_is_kept(rules, round - 1)
  total_is_kept(rules, round)
  prove every n in 0..=a.size {
    range_list(0, n).sum(node => move_of(node, a, b)) <= a[..n].sum() + b[..n].sum()
  }

  prove rules.change_in(round) <= 2 * total_score
}

proof fn excess_shrinks(rules: Rules, round: Int) {
  require rules.are_valid(), round >= 1

  spec chance = rules.restart_chance
  claim million * excess(rules, round + 1) <= (million - chance) * excess(rules, round)

  change_shrinks(rules, round)
}

proof fn excess_fades(rules: Rules, first: Int, rounds: Int) {
  require rules.are_valid(), first >= 1, rounds >= 0

  spec chance = rules.restart_chance
  claim (million + rounds * chance) * excess(rules, first + rounds)
    <= million * excess(rules, first)

  if rounds > 0 {
    spec last = first + rounds - 1
    excess_fades(rules, first, rounds - 1)
    excess_shrinks(rules, last)
  }
}

proof fn excess_is_halved(rules: Rules, first: Int, stretch: Int, times: Int) {
  require rules.are_valid(), first >= 1, stretch >= 0, times >= 0
  require stretch * rules.restart_chance >= million

  claim (1 << times) * excess(rules, first + times * stretch) <= excess(rules, first)

  if times > 0 {
    spec last = first + (times - 1) * stretch
    excess_is_halved(rules, first, stretch, times - 1)
    excess_fades(rules, last, stretch)
    prove 2 * excess(rules, last + stretch) <= excess(rules, last)
  }
}
