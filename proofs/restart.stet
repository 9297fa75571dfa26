// Why a favorite's place in the sorted list is the one that the rules give it.
part of restart

// How many favorites have a lower number than this node.
spec fn Restart.place(self, node: Int) -> Int {
  claim 0 <= result <= @count

  match @favorites {
    :everyone => max(0, min(node, @count))
    :only(nodes) => nodes.count(favorite => favorite < node)
  }
}

// `restart_part`, in terms of the sorted list.
spec fn Restart.part(self, amount: Int, node: Int) -> Int {
  if @favorites.has(node) { amount / @count + Int(@place(node) < amount % @count) } else { 0 }
}

pub proof fn has_a_favorite(restart: Restart) {
  claim favorites_before(restart.node_weights, restart.node_count) > 0

  places_count_favorites(restart)
}

proof fn places_count_favorites(restart: Restart) {
  claim restart.place(restart.node_count) == restart.count
  claim every node in 0..=restart.node_count {
    restart.place(node) == favorites_before(restart.node_weights, node)
  }

  prove every node in 0..=restart.node_count {
    restart.place(node) == favorites_before(restart.node_weights, node)
  } by {
    if node > 0 { next_place(restart, node - 1) }
  }
}

proof fn next_place(restart: Restart, node: Int) {
  require 0 <= node < restart.node_count

  claim restart.place(node + 1) == restart.place(node) + Int(restart.favorites.has(node))
}

proof fn place_in_list(nodes: [Node], place: Int) {
  require nodes.sorted((a, b) => a <= b), 0 <= place < nodes.size

  claim nodes.count(node => node < nodes[place]) == place
}
