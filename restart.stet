// The nodes that a walk restarts at.
import parallel
import ./fixed_point { Score, Weight, exact_part, weighted_part }
import ./link { Node }
import ./problem { Problem }
import ./rules { favorites_before, left_over, restart_part }

part proofs/restart

// Where the walk restarts. The order of a list doesn't matter, and nor do repeats.
pub type Favorites = everyone | only(List<Node>)

internal spec fn Favorites.are_refused(self, node_count: Int) -> Bool {
  self is :only(nodes) and (nodes.is_empty() or nodes.any(node => node >= node_count))
}

// What each node weighs: 1 if it's one of these, and otherwise 0.
internal spec fn Favorites.weights(self, node_count: Int) -> [Int] {
  range_list(0, node_count).map(node => Int(@has(node)))
}

spec fn Favorites.has(self, node: Int) -> Bool {
  match self {
    :everyone => true
    :only(nodes) => nodes.any(favorite => favorite == node)
  }
}

// A node that's listed more than once has its weights added.
pub data WeightedFavorite { node: Node, weight: Weight }

internal spec fn are_refused(favorites: [WeightedFavorite], node_count: Int) -> Bool {
  favorites.all(favorite => favorite.weight == 0)
    or favorites.any(favorite => favorite.node >= node_count)
}

// What each node weighs in all.
internal spec fn weights_of(favorites: [WeightedFavorite], node_count: Int) -> [Int] {
  range_list(0, node_count).map(node => weight_of(favorites, node))
}

internal spec fn weight_of(favorites: [WeightedFavorite], node: Int) -> Int {
  favorites.sum(favorite => if favorite.node == node { Int(favorite.weight) } else { 0 })
}

// Favorites that have been checked. A list is in order, and has no repeats and none of weight 0.
// The first two cases could be written as the third, but would take more time and memory.
type Checked = everyone | equal(List<Node>) | weighted(WeightedNodes)

data WeightedNodes { nodes: List<Node>, weights: List<Int>, total_weight: Int }

pub type Restart {
  favorites: Checked,
  pub readonly node_count: Size,
  pub readonly node_weights: ProofOnly<List<Int>>,
}
  claim @node_weights.size == @node_count and @favorites.stand_for(@node_weights)

// Whether these are the favorites when each node has this weight.
spec fn Checked.stand_for(self, node_weights: [Int]) -> Bool {
  match self {
    :everyone => node_weights.size > 0 and every weight in node_weights { weight == 1 }
    :equal(nodes) => are_favorites(nodes, node_weights)
      and every weight in node_weights { weight <= 1 }
    :weighted(list) => {
      are_favorites(list.nodes, node_weights)
        and are_listed(list.nodes, list.weights, node_weights)
        and list.total_weight == node_weights.sum()
    }
  }
}

pub fn Restart.new(node_count: Size, favorites: Favorites) -> Restart fails Problem {
  require node_count > 0

  claim fails == favorites.are_refused(node_count)
  claim if succeeds { result.node_count == node_count }
  claim if succeeds { result.node_weights == favorites.weights(node_count) }

  node_weights: ProofOnly<List<Int>> = proof_only(favorites.weights(node_count))
  :only(nodes) = favorites else return Restart { favorites: :everyone, node_count, node_weights }
  if nodes.is_empty() { fail :no_favorites }
  if nodes.first_where(node => node >= node_count) is some(node) { fail :bad_favorite(node) }

  var in_order = nodes.sorted()
  in_order.dedup()
  prove every node in 0..node_count { is_among(node, in_order) == favorites.has(node) }
  Restart { favorites: :equal(in_order), node_count, node_weights }
}

pub fn Restart.weighted(node_count: Size, favorites: [WeightedFavorite]) -> Restart fails Problem {
  claim fails == are_refused(favorites, node_count)
  claim if succeeds { result.node_count == node_count }
  claim if succeeds { result.node_weights == weights_of(favorites, node_count) }

  var by_node = List.filled(node_count, 0)
  for at, favorite in favorites {
    invariant every node, weight in by_node { weight == weight_of(favorites[..at], node) }

    if favorite.node >= node_count { fail :bad_favorite(favorite.node) }
    by_node[favorite.node] += favorite.weight
  }

  var nodes = List<Node>(), weights = List<Int>()
  for node, weight in by_node {
    invariant nodes.sorted((a, b) => a <= b) and are_listed(nodes, weights, by_node[..node])
    invariant every done in 0..node { (by_node[done] > 0) == is_among(done, nodes) }

    if weight == 0 { continue }
    nodes.push(u32(node))
    weights.push(weight)
  }

  prove every favorite in favorites { favorite.weight == 0 or by_node[favorite.node] > 0 }
  if nodes.is_empty() { fail :no_favorites }
  list = WeightedNodes { nodes, total_weight: weights.sum(), weights }
  Restart { favorites: :weighted(list), node_count, node_weights: proof_only(by_node) }
}

// An amount for the favorites, and how many units are left over when their parts are rounded down.
pub data Payout { amount: Score, left_over: Int }

pub fn Restart.payout(self, amount: Score) -> Payout {
  claim result.amount == amount and result.left_over == left_over(@node_weights, amount)

  proof equal_parts(self, amount)
  match @favorites {
    :everyone => Payout { amount, left_over: amount % @node_count }
    :equal(nodes) => Payout { amount, left_over: amount % nodes.size }
    :weighted(list) => Payout { amount, left_over: amount - list.sum_of_parts(amount) }
  }
}

// Fewer weights than this aren't worth handing to another thread.
const weights_at_once = 1 << 14

fn WeightedNodes.sum_of_parts(self, amount: Score) -> Int {
  claim result == @weights.sum(weight => exact_part(amount, weight, @total_weight))

  paid = parallel.filled_by(@weights.size.ceil_div(weights_at_once), k => {
    @weights.chunk_up_to(k, weights_at_once)
      .sum(weight => Int(weighted_part(amount, weight, @total_weight)))
  })

  proof chunks_add_up(paid, @weights, amount, @total_weight)
  paid.sum()
}

// Returns what each of the nodes `start..end` gets of a payout, and then a spare 0.
pub fn Restart.parts(self, payout: Payout, start: Size, end: Size) -> List<Int> {
  require start <= end <= @node_count
  proved require payout.left_over == left_over(@node_weights, payout.amount)

  claim result.size == end - start + 1 and result[end - start] == 0
  claim every i in 0..end - start {
    result[i] == restart_part(@node_weights, payout.amount, start + i)
  }

  amount = payout.amount
  prove every node in start..end {
    @part(payout, node) == restart_part(@node_weights, amount, node)
  } by {
    part_is_by_place(self, payout, node)
  }

  match @favorites {
    :everyone => {
      each = amount / @node_count
      var parts = List.filled(end - start + 1, each)
      parts[..(payout.left_over - start).clamp(0, end - start)].fill(each + 1)
      parts[end - start] = 0
      parts
    }
    :equal(nodes) => {
      each = amount / nodes.size
      listed_parts(nodes, payout, start, end, _ => each)
    }
    :weighted(list) => listed_parts(list.nodes, payout, start, end, place => {
      weighted_part(amount, list.weights[place], list.total_weight)
    })
  }
}

// The same for a list of favorites, given the rounded part for each place in it.
inline fn listed_parts(
  nodes: [Node],
  payout: Payout,
  start: Size,
  end: Size,
  rounded_part: pure fn(Int) -> Int,
) -> List<Int> {
  proved require start <= end and nodes.sorted((a, b) => a <= b)

  claim result.size == end - start + 1 and result[end - start] == 0
  claim every i in 0..end - start {
    result[i] == listed_part(nodes, payout, start + i, rounded_part)
  }

  var parts = List.filled(end - start + 1, 0)
  prove every place, node in nodes { place_among(node, nodes) == place } by {
    place_in_list(nodes, place)
  }

  first = nodes.partition_point(node => node < start)
  for place in first..nodes.partition_point(node => node < end) {
    invariant every i in 0..parts.size {
      is_done = i < end - start and place_among(start + i, nodes) < place
      parts[i] == if is_done { listed_part(nodes, payout, start + i, rounded_part) } else { 0 }
    }

    parts[Int(nodes[place]) - start] = rounded_part(place) + Int(place < payout.left_over)
  }

  parts
}
