// The random walk, as plainly as it can be said. None of this is compiled. A Walk is proved to give
// these scores, and they make no mention of pieces, blocks or threads.
import ./fixed_point { exact_share, total_score }
import ./graph { Link }

part proofs/rules

// All that a walk's scores depend on. There's an item in `is_favorite` for each node.
pub spec data Rules { links: List<Link>, is_favorite: List<Bool>, restart_chance: Int }

pub spec fn Rules.scores_after(self, rounds: Int) -> [Int] {
  claim result.size == @is_favorite.size

  if rounds > 0 { return @next_scores(@scores_after(rounds - 1)) }
  range_list(0, @is_favorite.size).map(node => restart_part(@is_favorite, total_score, node))
}

// A node gets the shares that its incoming links carry, and its part of all that wasn't sent.
pub spec fn Rules.next_scores(self, scores: [Int]) -> [Int] {
  opaque

  claim result.size == @is_favorite.size

  shares = shares_of(@links, @restart_chance, scores)
  restarted = total_score - flow(@links, shares)
  range_list(0, @is_favorite.size)
    .map(node => inflow(@links, shares, node) + restart_part(@is_favorite, restarted, node))
}

// What each node sends along each of its links.
pub spec fn shares_of(links: [Link], restart_chance: Int, scores: [Int]) -> [Int] {
  opaque

  claim result.size == scores.size

  range_list(0, scores.size)
    .map(node => exact_share(scores.get(node) else 0, restart_chance, out_degree(links, node)))
}

pub spec fn out_degree(links: [Link], node: Int) -> Int { links.count(link => link.from == node) }

// What some links carry in all.
pub spec fn flow(links: [Link], shares: [Int]) -> Int {
  links.sum(link => shares.get(link.from) else 0)
}

// What they carry to one node.
pub spec fn inflow(links: [Link], shares: [Int], node: Int) -> Int {
  links.sum(link => if link.to == node { shares.get(link.from) else 0 } else { 0 })
}

// The favorites divide an amount equally, and the lowest get the units that are left over.
pub spec fn restart_part(is_favorite: [Bool], amount: Int, node: Int) -> Int {
  count = favorites_before(is_favorite, is_favorite.size)
  if count == 0 or is_favorite.get(node) != true { return 0 }
  amount / count + Int(favorites_before(is_favorite, node) < amount % count)
}

pub spec fn favorites_before(is_favorite: [Bool], node: Int) -> Int {
  range_list(0, node).count(earlier => is_favorite.get(earlier) == true)
}

// A round's total change. The first round is number 1.
pub spec fn Rules.change_in(self, round: Int) -> Int {
  distance(@scores_after(round - 1), @scores_after(round))
}

// The sum of how far each score moved, up or down.
pub spec fn distance(before: [Int], after: [Int]) -> Int {
  range_list(0, after.size).sum(node => move_of(node, before, after))
}

pub spec fn move_of(node: Int, before: [Int], after: [Int]) -> Int {
  ((after.get(node) else 0) - (before.get(node) else 0)).abs()
}

// Whether there's a favorite, and every link is between two nodes.
pub spec fn Rules.are_valid(self) -> Bool {
  favorites_before(@is_favorite, @is_favorite.size) > 0
    and 0 <= @restart_chance <= fixed_point.million
    and every link in @links { max(link.from, link.to) < @is_favorite.size }
}

// No importance is ever lost or made up.
pub proof fn total_is_kept(rules: Rules, rounds: Int) {
  require rules.are_valid()

  claim rules.scores_after(rounds).sum() == total_score
  claim every score in rules.scores_after(rounds) { score >= 0 }

  if rounds <= 0 {
    parts_add_up(rules.is_favorite, total_score, rules.is_favorite.size)
  } else {
    total_is_kept(rules, rounds - 1)
    round_keeps_total(rules, rules.scores_after(rounds - 1))
  }
}

// The scores don't depend on the order that the links are listed in.
pub proof fn link_order_is_ignored(a: Rules, b: Rules, rounds: Int) {
  require is_permutation(a.links, b.links)
  require a.is_favorite == b.is_favorite, a.restart_chance == b.restart_chance

  claim a.scores_after(rounds) == b.scores_after(rounds)

  if rounds > 0 {
    link_order_is_ignored(a, b, rounds - 1)
    round_ignores_order(a, b, a.scores_after(rounds - 1))
  }
}
