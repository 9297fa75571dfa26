// The terms and lemmas that a band's layout is proved by.
part of band

// Whether these are places on a path, from its start to its end.
spec fn span_path(cuts: [Cut], starts: [Size]) -> Bool {
  starts.size > 1
    and starts.sorted((a, b) => a < b)
    and (every cut in cuts { is_on_path(starts, cut) })
    and cuts.size > 1
    and position(cuts[0]) == 0
    and cuts[cuts.size - 1].nodes == starts.size - 1
}

// Whether the cut is where this node's incoming links start.
spec fn is_at_first_link(cut: Cut, node: Int, starts: [Size]) -> Bool {
  cut.nodes == node and starts.get(node) == cut.links
}

// Whether the buckets can be read from one of these cuts to the other.
spec fn is_stretch<L: AnyLink>(start: Cut, end: Cut, buckets: Buckets<L>, starts: [Size]) -> Bool {
  buckets.has_edge(start) and buckets.has_edge(end) and are_starts_of(starts, buckets.path)
}

// A band's links to its first `i` nodes are the path's links to earlier nodes, less those before
// it.
proof fn count_between(path: [WeightedLink], start: Cut, end: Cut, i: Int) {
  require divides(start, path), divides(end, path), start.links <= end.links
  require 0 <= i <= end.nodes - start.nodes

  spec node = start.nodes + i
  spec own = path[start.links..end.links]
  claim own.count(link => link.to - start.nodes < i)
    == max(path.count(link => link.to < node) - start.links, 0)
}
