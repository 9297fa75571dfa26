// Why a favorite's place in the sorted list is the one that the rules give it.
part of restart

// How many favorites have a lower number than this node.
spec fn Restart.place(self, node: Int) -> Int {
  claim 0 <= result <= @count

  match @favorites {
    :everyone => max(0, min(node, @count))
    :only(nodes) => nodes.count(favorite => favorite < node)
  }
}

// `restart_part`, in terms of the sorted list.
spec fn Restart.part(self, amount: Int, node: Int) -> Int {
  if not @favorites.has(node) { return 0 }
  if @weights.is_empty() { return amount / @count + Int(@place(node) < amount % @count) }
  exact_part(amount, @node_weights.get(node) else 0, @total_weight)
    + Int(@place(node) < left_over(@node_weights, amount))
}

// Whether `weights` are those of the listed nodes, and are all that aren't 0.
spec fn are_listed(nodes: [Node], weights: [Int], by_node: [Int]) -> Bool {
  nodes.size == weights.size
    and weights == by_node.filter(weight => weight > 0)
    and every place, node in nodes { by_node.get(node) == weights[place] and weights[place] > 0 }
}

// Favorites that all weigh 1 divide an amount by their number.
proof fn equal_parts(weights: [Int], amount: Int) {
  require amount >= 0, favorites_before(weights, weights.size) > 0
  require every weight in weights { 0 <= weight <= 1 }

  spec count = favorites_before(weights, weights.size)
  claim weights.sum() == count and left_over(weights, amount) == amount % count

  sum_scaled(
    weights,
    amount / count,
    weight => weight,
    weight => exact_part(amount, weight, weights.sum()),
  )
}

spec fn paid_to(weights: [Int], start: Int, end: Int, amount: Int, total_weight: Int) -> Int {
  weights[max(0, min(start, weights.size))..max(0, min(max(start, end), weights.size))].sum(
    weight => exact_part(amount, weight, total_weight)
  )
}

proof fn chunks_add_up(paid: [Int], weights: [Int], amount: Int, total_weight: Int) {
  require every k, sum in paid {
    sum == paid_to(weights, k * weights_at_once, (k + 1) * weights_at_once, amount, total_weight)
  }

  claim paid.sum() == paid_to(weights, 0, paid.size * weights_at_once, amount, total_weight)

  if paid.size > 0 {
    chunks_add_up(paid[..paid.size - 1], weights, amount, total_weight)
  }
}

pub proof fn has_a_favorite(restart: Restart) {
  claim restart.node_weights.sum() > 0

  places_count_favorites(restart)
  prove every n in 0..=restart.node_count {
    restart.node_weights[..n].sum() >= favorites_before(restart.node_weights, n)
  }
}

proof fn places_count_favorites(restart: Restart) {
  claim restart.place(restart.node_count) == restart.count
  claim every node in 0..=restart.node_count {
    restart.place(node) == favorites_before(restart.node_weights, node)
  }

  prove every node in 0..=restart.node_count {
    restart.place(node) == favorites_before(restart.node_weights, node)
  } by {
    if node > 0 { next_place(restart, node - 1) }
  }
}

proof fn next_place(restart: Restart, node: Int) {
  require 0 <= node < restart.node_count

  claim restart.place(node + 1) == restart.place(node) + Int(restart.favorites.has(node))
}

proof fn place_in_list(nodes: [Node], place: Int) {
  require nodes.sorted((a, b) => a <= b), 0 <= place < nodes.size

  claim nodes.count(node => node < nodes[place]) == place
}
