// The random walk, as plainly as it can be said. None of this is compiled. A Walk is proved to give
// these scores, and they make no mention of pieces, blocks or threads.
import ./fixed_point { exact_part, exact_share, million, total_score }
import ./link { WeightedLink }

part proofs/rules, proofs/settling

// All that a walk's scores depend on. Each node has an item in `favorite_weights`, which is 0
// unless it's a favorite. The usual start has no saved scores.
pub spec data Rules {
  links: List<WeightedLink>,
  favorite_weights: List<Int>,
  restart_chance: Int,
  saved: List<Int>,
}

pub spec fn Rules.scores_after(self, rounds: Int) -> [Int] {
  claim result.size == @favorite_weights.size

  if rounds > 0 { return @next_scores(@scores_after(rounds - 1)) }
  range_list(0, @favorite_weights.size).map(node => first_score(@favorite_weights, @saved, node))
}

// A node starts with its saved score, and its part of whatever the saved scores lack.
pub spec fn first_score(favorite_weights: [Int], saved: [Int], node: Int) -> Int {
  (saved.get(node) else 0) + restart_part(favorite_weights, total_score - saved.sum(), node)
}

// A node gets the shares that its incoming links carry, and its part of all that wasn't sent.
pub spec fn Rules.next_scores(self, scores: [Int]) -> [Int] {
  opaque

  claim result.size == @favorite_weights.size

  senders = senders_of(@links, @restart_chance, scores)
  restarted = total_score - flow(@links, senders)
  range_list(0, @favorite_weights.size)
    .map(node => inflow(@links, senders, node) + restart_part(@favorite_weights, restarted, node))
}

// All that a node's shares depend on.
pub spec data Sender { score: Int, restart_chance: Int, total_weight: Int }

pub spec fn senders_of(links: [WeightedLink], restart_chance: Int, scores: [Int]) -> [Sender] {
  opaque

  claim result.size == scores.size

  range_list(0, scores.size).map(node => {
    Sender { score: scores.get(node) else 0, restart_chance, total_weight: out_weight(links, node) }
  })
}

// What a node sends along a link of this weight.
pub spec fn share_of(senders: [Sender], node: Int, weight: Int) -> Int {
  opaque

  sender = senders.get(node) else return 0
  exact_share(sender.score, sender.restart_chance, weight, sender.total_weight)
}

pub spec fn out_degree(links: [WeightedLink], node: Int) -> Int {
  links.count(link => link.from == node)
}

pub spec fn out_weight(links: [WeightedLink], node: Int) -> Int {
  links.sum(link => if link.from == node { Int(link.weight) } else { 0 })
}

// What some links carry in all.
pub spec fn flow(links: [WeightedLink], senders: [Sender]) -> Int {
  links.sum(link => share_of(senders, link.from, link.weight))
}

// What they carry to one node.
pub spec fn inflow(links: [WeightedLink], senders: [Sender], node: Int) -> Int {
  links.sum(link => if link.to == node { share_of(senders, link.from, link.weight) } else { 0 })
}

// The favorites divide an amount by their weights, and the lowest get the units that are left over.
pub spec fn restart_part(weights: [Int], amount: Int, node: Int) -> Int {
  weight = weights.get(node) else 0
  if weight <= 0 { return 0 }
  exact_part(amount, weight, weights.sum())
    + Int(favorites_before(weights, node) < left_over(weights, amount))
}

pub spec fn left_over(weights: [Int], amount: Int) -> Int {
  amount - weights.sum(weight => exact_part(amount, weight, weights.sum()))
}

pub spec fn favorites_before(weights: [Int], node: Int) -> Int {
  range_list(0, node).count(earlier => (weights.get(earlier) else 0) > 0)
}

// A round's total change. The first round is number 1.
pub spec fn Rules.change_in(self, round: Int) -> Int {
  distance(@scores_after(round - 1), @scores_after(round))
}

// The sum of how far each score moved, up or down.
pub spec fn distance(before: [Int], after: [Int]) -> Int {
  range_list(0, after.size).sum(node => move_of(node, before, after))
}

pub spec fn move_of(node: Int, before: [Int], after: [Int]) -> Int {
  ((after.get(node) else 0) - (before.get(node) else 0)).abs()
}

// Whether there's a favorite, every link is between two nodes, and the saved scores fit.
pub spec fn Rules.are_valid(self) -> Bool {
  @favorite_weights.sum() > 0
    and (every weight in @favorite_weights { weight >= 0 })
    and 0 <= @restart_chance <= million
    and (every link in @links { max(link.from, link.to) < @favorite_weights.size })
    and @saved.size <= @favorite_weights.size
    and @saved.sum() <= total_score
    and every score in @saved { score >= 0 }
}

// No importance is ever lost or made up.
pub proof fn total_is_kept(rules: Rules, rounds: Int) {
  require rules.are_valid()

  claim rules.scores_after(rounds).sum() == total_score
  claim every score in rules.scores_after(rounds) { score >= 0 }

  if rounds <= 0 {
    parts_add_up(rules.favorite_weights, total_score - rules.saved.sum())
    first_scores_add_up(rules.favorite_weights, rules.saved, rules.favorite_weights.size)
  } else {
    total_is_kept(rules, rounds - 1)
    round_keeps_total(rules, rules.scores_after(rounds - 1))
  }
}

// The most that rounding can add to a round's change: two units for each link and each favorite.
pub spec fn Rules.rounding(self) -> Int {
  2 * (@links.size + favorites_before(@favorite_weights, @favorite_weights.size))
}

// Apart from rounding, each round's change is less than the last one's by the chance of restarting.
pub proof fn change_shrinks(rules: Rules, round: Int) {
  require rules.are_valid(), round >= 1

  claim million * rules.change_in(round + 1)
    <= (million - rules.restart_chance) * rules.change_in(round) + million * rules.rounding()

  total_is_kept(rules, round - 1)
  total_is_kept(rules, round)
  round_draws_together(rules, rules.scores_after(round - 1), rules.scores_after(round))
}

// Whether the tolerance is above rounding's limit, which is `rounding` divided by the chance of
// restarting, and there are enough rounds. What's above the limit starts below 2^61, and is at
// least halved in each stretch of as many rounds as there are to a restart.
pub spec fn Rules.is_sure_to_meet(self, tolerance: Int, rounds: Int) -> Bool {
  @restart_chance > 0
    and tolerance * @restart_chance > million * @rounding()
    and rounds >= 62 * million.ceil_div(@restart_chance)
}

pub proof fn tolerance_is_met(rules: Rules, tolerance: Int, round: Int) {
  require rules.are_valid()

  claim if rules.is_sure_to_meet(tolerance, round) { rules.change_in(round) <= tolerance }

  if rules.is_sure_to_meet(tolerance, round) {
    spec stretch = million.ceil_div(rules.restart_chance)
    spec first = round - 61 * stretch
    change_is_limited(rules, first)
    excess_is_halved(rules, first, stretch, 61)
  }
}

// Saved scores that add up to the total are the start, just as they are.
pub proof fn whole_scores_are_kept(rules: Rules) {
  require rules.saved.sum() == total_score

  claim every node, score in rules.scores_after(0) { score == (rules.saved.get(node) else 0) }
}

// Whether this is the other walk, but started from the scores that it has after some rounds.
pub spec fn Rules.is_saved_from(self, other: Rules, rounds: Int) -> Bool {
  identical(self, Rules { ..other, saved: other.scores_after(rounds) })
    and @saved.sum() == total_score
}

// Saving and starting again changes nothing.
pub proof fn saving_is_ignored(first: Rules, resumed: Rules, saved_at: Int, rounds: Int) {
  require resumed.is_saved_from(first, saved_at), saved_at >= 0, rounds >= 0

  claim resumed.scores_after(rounds) == first.scores_after(saved_at + rounds)

  if rounds == 0 {
    whole_scores_are_kept(resumed)
  } else {
    saving_is_ignored(first, resumed, saved_at, rounds - 1)
  }
}

// The scores don't depend on the order that the links are listed in.
pub proof fn link_order_is_ignored(a: Rules, b: Rules, rounds: Int) {
  require is_permutation(a.links, b.links)
  require a.favorite_weights == b.favorite_weights, a.restart_chance == b.restart_chance
  require a.saved == b.saved

  claim a.scores_after(rounds) == b.scores_after(rounds)

  if rounds > 0 {
    link_order_is_ignored(a, b, rounds - 1)
    round_ignores_order(a, b, a.scores_after(rounds - 1))
  }
}

// Whether `b` is `a` with the weights of each node's links multiplied by that node's factor.
pub spec fn are_scaled(a: [WeightedLink], b: [WeightedLink], factors: [Int]) -> Bool {
  a.size == b.size and every i, link in a {
    factors.get(link.from) is some(factor)
      and factor > 0
      and b[i].from == link.from
      and b[i].to == link.to
      and b[i].weight == factor * link.weight
  }
}

// The same for a whole walk, whose favorites' weights are all multiplied by `factor`.
pub spec fn Rules.is_scaled_from(self, other: Rules, factors: [Int], factor: Int) -> Bool {
  are_scaled(other.links, @links, factors)
    and factor > 0
    and @favorite_weights == other.favorite_weights.map(weight => factor * weight)
    and @restart_chance == other.restart_chance
    and @saved == other.saved
}

// Only the weights' proportions matter.
pub proof fn scale_is_ignored(a: Rules, b: Rules, factors: [Int], factor: Int, rounds: Int) {
  require b.is_scaled_from(a, factors, factor)

  claim a.scores_after(rounds) == b.scores_after(rounds)

  if rounds <= 0 {
    restart_ignores_scale(
      a.favorite_weights,
      b.favorite_weights,
      factor,
      total_score - a.saved.sum(),
    )
  } else {
    scale_is_ignored(a, b, factors, factor, rounds - 1)
    round_ignores_scale(a, b, factors, factor, a.scores_after(rounds - 1))
  }
}
