// The nodes that a walk restarts at.
import ./fixed_point { Score, Split }
import ./graph { Node }
import ./problem { Problem }
import ./rules { favorites_before, restart_part }

part proofs/restart

// Where the walk restarts. The order of a list doesn't matter, and nor do repeats.
pub type Favorites = everyone | only(List<Node>)

internal spec fn Favorites.are_refused(self, node_count: Int) -> Bool {
  self is :only(nodes) and (nodes.is_empty() or nodes.any(node => node >= node_count))
}

// Whether each of the nodes is one of these.
internal spec fn Favorites.flags(self, node_count: Int) -> [Bool] {
  range_list(0, node_count).map(node => @has(node))
}

spec fn Favorites.has(self, node: Int) -> Bool {
  match self {
    :everyone => true
    :only(nodes) => nodes.any(favorite => favorite == node)
  }
}

// Favorites that have been checked. A list is in order, and has no repeats.
pub type Restart { favorites: Favorites, count: Size where it > 0, pub readonly node_count: Size }
  claim match @favorites {
    :everyone => @count == @node_count
    :only(nodes) => {
      @count == nodes.size
        and nodes.sorted((a, b) => a <= b)
        and nodes.all(node => node < @node_count)
    }
  }

pub spec fn Restart.flags(self) -> [Bool] { @favorites.flags(@node_count) }

pub fn Restart.new(node_count: Size, favorites: Favorites) -> Restart fails Problem {
  claim if succeeds { result.node_count == node_count }
  claim if succeeds { result.flags() == favorites.flags(node_count) }

  :only(nodes) = favorites
    else return Restart { favorites: :everyone, count: node_count, node_count }
  if nodes.is_empty() { fail :no_favorites }
  if nodes.first_where(node => node >= node_count) is some(node) { fail :bad_favorite(node) }

  var in_order = nodes.sorted()
  in_order.dedup()
  prove every node in 0..node_count { Favorites.only(in_order).has(node) == favorites.has(node) }
  Restart { count: in_order.size, favorites: :only(in_order), node_count }
}

// Returns what each of the nodes `start..end` gets of `amount`, and then a spare 0.
pub fn Restart.parts(self, amount: Score, start: Size, end: Size) -> List<Int> {
  require start <= end <= @node_count

  claim result.size == end - start + 1 and result[end - start] == 0
  claim every i in 0..end - start { result[i] == restart_part(@flags(), amount, start + i) }

  proof places_count_favorites(self)
  prove every node in start..end { @part(amount, node) == restart_part(@flags(), amount, node) }
  split = Split.new(amount, @count)
  match @favorites {
    :everyone => {
      var parts = List.filled(end - start + 1, Int(split.each))
      parts[..(split.extra - start).clamp(0, end - start)].fill(split.each + 1)
      parts[end - start] = 0
      parts
    }
    :only(nodes) => {
      var parts = List.filled(end - start + 1, 0)
      prove every place, node in nodes { @place(node) == place } by { place_in_list(nodes, place) }
      first = nodes.partition_point(node => node < start)
      for place in first..nodes.partition_point(node => node < end) {
        invariant parts.size == end - start + 1
        invariant every i in 0..parts.size {
          parts[i]
            == if i < end - start and @place(start + i) < place {
              @part(amount, start + i)
            } else {
              0
            }
        }

        parts[Int(nodes[place]) - start] = split.part(place)
      }

      parts
    }
  }
}
