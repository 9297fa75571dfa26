// The nodes that a walk restarts at.
import ./fixed_point { Split }
import ./graph { Node }
import ./problem { Problem }

// Where the walk restarts. The order of a list doesn't matter, and nor do repeats.
pub type Favorites = everyone | only(List<Node>)

// Favorites that have been checked. A list is in order, and has no repeats.
pub type Restart { favorites: Favorites, pub readonly count: Size where it > 0 }

pub fn Restart.new(node_count: Size, favorites: Favorites) -> Restart fails Problem {
  :only(nodes) = favorites else return Restart { favorites: :everyone, count: node_count }
  if nodes.is_empty() { fail :no_favorites }
  if nodes.first_where(node => node >= node_count) is some(node) { fail :bad_favorite(node) }

  var in_order = nodes.sorted()
  in_order.dedup()
  Restart { count: in_order.size, favorites: :only(in_order) }
}

// Returns what each of the nodes `start..end` gets of `split`, and then a spare 0.
pub fn Restart.parts(self, split: Split, start: Size, end: Size) -> List<Int> {
  match @favorites {
    :everyone => {
      var parts = List.filled(end - start + 1, Int(split.each))
      parts[..(split.extra - start).clamp(0, end - start)].fill(split.each + 1)
      parts[end - start] = 0
      parts
    }
    :only(nodes) => {
      var parts = List.filled(end - start + 1, 0)
      first = nodes.partition_point(node => node < start)
      for place in first..nodes.partition_point(node => node < end) {
        parts[Int(nodes[place]) - start] = split.part(place)
      }

      parts
    }
  }
}
