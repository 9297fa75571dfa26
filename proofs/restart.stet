// Why a favorite's place in the sorted list is the one that the rules give it.
part of restart

spec fn is_among(node: Int, nodes: [Node]) -> Bool { nodes.any(favorite => favorite == node) }

// How many of the listed nodes have a lower number than this one.
spec fn place_among(node: Int, nodes: [Node]) -> Int { nodes.count(favorite => favorite < node) }

// The same for any favorites.
spec fn Restart.place(self, node: Int) -> Int {
  match @favorites {
    :everyone => node
    :equal(nodes) => place_among(node, nodes)
    :weighted(list) => place_among(node, list.nodes)
  }
}

// `restart_part`, in terms of a node's place among the favorites.
spec fn Restart.part(self, payout: Payout, node: Int) -> Int {
  amount = payout.amount
  match @favorites {
    :everyone => exact_part(amount, 1, @node_count) + Int(node < payout.left_over)
    :equal(nodes) => listed_part(nodes, payout, node, _ => exact_part(amount, 1, nodes.size))
    :weighted(list) => listed_part(list.nodes, payout, node, place => {
      exact_part(amount, list.weights.get(place) else 0, list.total_weight)
    })
  }
}

spec fn listed_part(nodes: [Node], payout: Payout, node: Int, rounded_part: fn(Int) -> Int) -> Int {
  place = place_among(node, nodes)
  if is_among(node, nodes) { rounded_part(place) + Int(place < payout.left_over) } else { 0 }
}

proof fn part_is_by_place(restart: Restart, payout: Payout, node: Int) {
  require 0 <= node < restart.node_count
  require payout.left_over == left_over(restart.node_weights, payout.amount)

  claim restart.part(payout, node) == restart_part(restart.node_weights, payout.amount, node)

  places_count_favorites(restart)
  equal_parts(restart, payout.amount)
  if restart.favorites is :weighted(list)
      and list.nodes.find_where(one => one == node) is some(at) {
    place_in_list(list.nodes, at)
  }
}

// Whether there are some nodes, in order, and they're just those whose weight isn't 0.
spec fn are_favorites(nodes: [Node], by_node: [Int]) -> Bool {
  not nodes.is_empty()
    and nodes.sorted((a, b) => a <= b)
    and nodes.all(node => node < by_node.size)
    and every node, weight in by_node { weight >= 0 and (weight > 0) == is_among(node, nodes) }
}

// Whether `weights` are those of the listed nodes, and are all that aren't 0.
spec fn are_listed(nodes: [Node], weights: [Int], by_node: [Int]) -> Bool {
  nodes.size == weights.size
    and weights == by_node.filter(weight => weight > 0)
    and every place, node in nodes { by_node.get(node) == weights[place] and weights[place] > 0 }
}

// Favorites that all weigh 1 divide an amount by their number.
proof fn equal_parts(restart: Restart, amount: Score) {
  spec (weights, count) = (restart.node_weights, restart.place(restart.node_count))
  claim if restart.favorites is not :weighted(_) {
    count > 0 and weights.sum() == count and left_over(weights, amount) == amount % count
  }

  places_count_favorites(restart)
  if restart.favorites is not :weighted(_) { ones_divide_evenly(weights, amount) }
}

proof fn ones_divide_evenly(weights: [Int], amount: Int) {
  require amount >= 0, favorites_before(weights, weights.size) > 0
  require every weight in weights { 0 <= weight <= 1 }

  spec count = favorites_before(weights, weights.size)
  claim weights.sum() == count and left_over(weights, amount) == amount % count

  sum_scaled(
    weights,
    amount / count,
    weight => weight,
    weight => exact_part(amount, weight, weights.sum()),
  )
}

spec fn paid_to(weights: [Int], start: Int, end: Int, amount: Int, total_weight: Int) -> Int {
  weights[max(0, min(start, weights.size))..max(0, min(max(start, end), weights.size))].sum(
    weight => exact_part(amount, weight, total_weight)
  )
}

proof fn chunks_add_up(paid: [Int], weights: [Int], amount: Int, total_weight: Int) {
  require every k, sum in paid {
    sum == paid_to(weights, k * weights_at_once, (k + 1) * weights_at_once, amount, total_weight)
  }

  claim paid.sum() == paid_to(weights, 0, paid.size * weights_at_once, amount, total_weight)

  if paid.size > 0 {
    chunks_add_up(paid[..paid.size - 1], weights, amount, total_weight)
  }
}

pub proof fn has_a_favorite(restart: Restart) {
  claim restart.node_weights.sum() > 0

  places_count_favorites(restart)
}

proof fn places_count_favorites(restart: Restart) {
  claim restart.place(restart.node_count) > 0
  claim every node in 0..=restart.node_count {
    restart.place(node) == favorites_before(restart.node_weights, node)
  }

  prove every node in 0..=restart.node_count {
    restart.place(node) == favorites_before(restart.node_weights, node)
  } by {
    if node > 0 { next_place(restart, node - 1) }
  }
}

proof fn next_place(restart: Restart, node: Int) {
  require 0 <= node < restart.node_count

  claim restart.place(node + 1) == restart.place(node) + Int(restart.node_weights[node] > 0)
}

proof fn place_in_list(nodes: [Node], place: Int) {
  require nodes.sorted((a, b) => a <= b), 0 <= place < nodes.size

  claim place_among(nodes[place], nodes) == place
}
