// The nodes that a walk restarts at.
import ./fixed_point { Score, Split }
import ./graph { Node }
import ./problem { Problem }

// Where the walk restarts. The order of a list doesn't matter, and nor do repeats.
pub type Favorites = everyone | only(List<Node>)

// Favorites that have been checked. A list is in order, and has no repeats.
pub type Restart {
  favorites: Favorites,
  pub readonly count: Size where it > 0,
  pub readonly node_count: Size,
}
  claim match @favorites {
    :everyone => @count == @node_count
    :only(nodes) => {
      @count == nodes.size
        and nodes.sorted((a, b) => a <= b)
        and nodes.all(node => node < @node_count)
    }
  }

pub spec fn Restart.has(self, node: Int) -> Bool {
  match @favorites {
    :everyone => 0 <= node < @count
    :only(nodes) => nodes.any(favorite => favorite == node)
  }
}

// How many favorites have a lower number than this node.
pub spec fn Restart.place(self, node: Int) -> Int {
  claim 0 <= result <= @count

  match @favorites {
    :everyone => max(0, min(node, @count))
    :only(nodes) => nodes.count(favorite => favorite < node)
  }
}

// What a node should get of `amount`. The lowest favorites get the units that are left over.
pub spec fn Restart.part(self, amount: Int, node: Int) -> Int {
  if @has(node) { amount / @count + Int(@place(node) < amount % @count) } else { 0 }
}

pub fn Restart.new(node_count: Size, favorites: Favorites) -> Restart fails Problem {
  claim if succeeds { result.node_count == node_count }
  claim if succeeds {
    every node: Int {
      result.has(node) == match favorites {
        :everyone => 0 <= node < node_count
        :only(chosen) => chosen.any(favorite => favorite == node)
      }
    }
  }

  :only(nodes) = favorites
    else return Restart { favorites: :everyone, count: node_count, node_count }
  if nodes.is_empty() { fail :no_favorites }
  if nodes.first_where(node => node >= node_count) is some(node) { fail :bad_favorite(node) }

  var in_order = nodes.sorted()
  in_order.dedup()
  Restart { count: in_order.size, favorites: :only(in_order), node_count }
}

// Returns what each of the nodes `start..end` gets of `amount`, and then a spare 0.
pub fn Restart.parts(self, amount: Score, start: Size, end: Size) -> List<Int> {
  require start <= end <= @node_count

  claim result.size == end - start + 1 and result[end - start] == 0
  claim every i in 0..end - start { result[i] == @part(amount, start + i) }

  split = Split.new(amount, @count)
  match @favorites {
    :everyone => {
      var parts = List.filled(end - start + 1, Int(split.each))
      parts[..(split.extra - start).clamp(0, end - start)].fill(split.each + 1)
      parts[end - start] = 0
      parts
    }
    :only(nodes) => {
      var parts = List.filled(end - start + 1, 0)
      prove every place, node in nodes { @place(node) == place } by { place_in_list(nodes, place) }
      first = nodes.partition_point(node => node < start)
      for place in first..nodes.partition_point(node => node < end) {
        invariant parts.size == end - start + 1
        invariant every i in 0..parts.size {
          parts[i]
            == if i < end - start and @place(start + i) < place {
              @part(amount, start + i)
            } else {
              0
            }
        }

        parts[Int(nodes[place]) - start] = split.part(place)
      }

      parts
    }
  }
}

// The nodes' parts add up to exactly the amount, whoever the favorites are.
pub proof fn restarts_exactly(restart: Restart, amount: Score) {
  claim range_list(0, restart.node_count).sum(node => restart.part(amount, node)) == amount

  sum_of_first_parts(restart, amount, restart.node_count)
}

proof fn sum_of_first_parts(restart: Restart, amount: Score, n: Size) {
  spec taken = restart.place(n)
  claim range_list(0, n).sum(node => restart.part(amount, node))
    == taken * (amount / restart.count) + min(taken, amount % restart.count)

  if n > 0 {
    sum_of_first_parts(restart, amount, n - 1)
    next_place(restart, n - 1)
  }
}

proof fn next_place(restart: Restart, node: Int) {
  claim restart.place(node + 1) == restart.place(node) + Int(restart.has(node))
}

proof fn place_in_list(nodes: [Node], place: Int) {
  require nodes.sorted((a, b) => a <= b), 0 <= place < nodes.size

  claim nodes.count(node => node < nodes[place]) == place
}
