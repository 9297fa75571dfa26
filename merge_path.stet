// Merge-path partitioning. The path lists each node's incoming links and then the node itself, for
// one node after another, and is cut into pieces of equal length. A cut may fall among one node's
// links, which is how a giant node comes to be shared by several threads.
//
// The path is never built. It's described by `starts`, in which node n has the links from
// `starts[n]` up to `starts[n + 1]`.

// A place on the path, given as the numbers of nodes and links that come before it.
pub data Cut { nodes: Size, links: Size }

// Returns the `pieces + 1` cuts that bound the pieces, from the path's start to its end.
pub fn cuts(starts: [Size], pieces: Size) -> List<Cut> {
  require pieces > 0, starts.size > 0, starts[0] == 0

  spec length = starts.size - 1 + starts[starts.size - 1]
  claim result.size == pieces + 1
  claim every cut in result { is_on_path(starts, cut) }
  claim position(result[0]) == 0 and position(result[pieces]) == length
  claim every k in 0..pieces {
    length / pieces <= position(result[k + 1]) - position(result[k]) <= length / pieces + 1
  }

  items = starts.size - 1 + starts[starts.size - 1]
  List.filled_by(pieces + 1, k => cut_at(starts, k * (items / pieces) + min(k, items % pieces)))
}

// Finds the place that has `items` items before it, by a binary search.
fn cut_at(starts: [Size], items: Int) -> Cut {
  require starts.size > 0, starts[0] == 0, 0 <= items <= starts.size - 1 + starts[starts.size - 1]

  claim position(result) == items and is_on_path(starts, result)

  var low = 0, high = starts.size - 1
  while low < high {
    invariant 0 <= low <= high < starts.size and low + starts[low] <= items
    invariant high == starts.size - 1 or items <= high + starts[high + 1]
    decreases high - low

    middle = (low + high + 1) / 2
    if middle + starts[middle] <= items { low = middle } else { high = middle - 1 }
  }

  Cut { nodes: low, links: items - low }
}

// Whether the cuts begin at the path's start, and make pieces that are equal to within one item.
pub spec fn are_even(cuts: [Cut]) -> Bool {
  pieces = cuts.size - 1
  if pieces < 1 { return false }
  least = position(cuts[pieces]) / pieces
  position(cuts[0]) == 0 and every k in 0..pieces {
    least <= position(cuts[k + 1]) - position(cuts[k]) <= least + 1
  }
}

pub spec fn position(cut: Cut) -> Int { cut.nodes + cut.links }

// Whether a cut is after all the links of the nodes before it, and before those of any later node.
pub spec fn is_on_path(starts: [Size], cut: Cut) -> Bool {
  last = starts.size - 1
  cut.nodes <= last and starts[cut.nodes] <= cut.links <= starts[min(cut.nodes + 1, last)]
}
