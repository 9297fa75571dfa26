// Two counting sorts put a band's links in order of their source's block, and then of their target.
import ./bundles { ShortLink, block_size }
import ./counting_sort { group_start, grouped, place, seen }
import ./link { AnyLink, KeptWeight, Node, WeightedLink, with_weights }

part proofs/sorter

data Source<W: KeptWeight> { node: Node, weight: W }

pub type Sorter<W: KeptWeight> {
  pub readonly first_node: Size,

  // The sources, by target. Each target's start at its bound, and its next one goes at `next`.
  sources: List<Source<W>>,
  bounds: List<Int>,
  next: List<Int>,

  // A 0, and then the number of links from each block.
  block_counts: List<Int>,

  // The links that it's waiting for, and how many of them it has had.
  pub readonly expected: ProofOnly<List<WeightedLink>>,
  pub readonly added: ProofOnly<Int>,
}
  claim 0 <= @added <= @expected.size and @sources.size == @expected.size
  claim are_bounds_of(@bounds, @expected, @first_node) and @next.size == @bounds.size
  claim are_filed(@expected, @added, @sources, @next, @first_node)
  claim @block_counts.size > 0 and every link in @expected { block_of(link) < @block_counts.size }
  claim every block, count in @block_counts {
    count == seen(@expected, block_of, block - 1, @added)
  }

// The sorted links, and where each block's end. `whole` has them by their nodes' full numbers.
pub data Sorted<W: KeptWeight> {
  links: List<ShortLink<W>>,
  ends: List<Int>,
  whole: ProofOnly<List<WeightedLink>>,
}

pub spec fn Sorted.is_by_block(self, first_node: Int) -> Bool {
  @links.size == @whole.size and @ends.last() == @links.size and every block, end in @ends {
    start = @ends.get(block - 1) else 0
    0 <= start <= end <= @links.size
      and every at in start..end { @links[at].stands_for(@whole[at], block, first_node) }
  }
}

// Whether each target has a bound, which is the number of links that go to earlier nodes.
pub spec fn are_bounds_of(bounds: [Int], links: [WeightedLink], first_node: Int) -> Bool {
  (every link in links { 0 <= link.to - first_node < bounds.size })
    and every to, bound in bounds { bound == target_start(links, first_node, to) }
}

pub fn Sorter.new(
  first_node: Size,
  take bounds: List<Int>,
  link_count: Size,
  node_count: Size,
  expected: ProofOnly<List<WeightedLink>>,
) -> Sorter<W> {
  proved require expected.size == link_count and are_bounds_of(bounds, expected, first_node)
  proved require every link in expected { link.from < node_count }

  claim result.first_node == first_node and result.expected == expected and result.added == 0

  proof by_target_has_all(expected, first_node, bounds.size)
  Sorter {
    first_node,
    sources: List.filled(link_count, Source { node: 0, weight: W.blank }),
    next: copy bounds,
    bounds,
    block_counts: List.filled(node_count / block_size + 2, 0),
    expected,
    added: proof_only(0),
  }
}

// Files the next few links under their targets.
internal inline fn Sorter.add<W: KeptWeight, L: AnyLink of W>(edit self, links: [L]) {
  proved require with_weights(links).is_prefix_of(@expected[@added..])

  claim @expected == old @expected and @added == old @added + links.size

  for i, link in links {
    source = Source { node: link.source(), weight: link.kept() }
    proof files_next(@expected, @added + i, @sources, @next, @first_node, source)
    edit at = @next[Int(link.target()) - @first_node]
    @sources[at] = source
    at += 1
    @block_counts[Int(link.source()) / block_size + 1] += 1
  }

  @added = proof_only(@added + links.size)
}

// Sorts the links by block, which keeps each block's in order of their targets.
pub fn Sorter.finish(self) -> Sorted<W> {
  proved require @added == @expected.size

  claim result.is_by_block(@first_node) and is_permutation(result.whole, @expected)

  spec unsorted = by_target(@expected, @first_node, @bounds.size)
  spec whole = grouped(unsorted, block_of, @block_counts.size)
  proof by_target_has_all(@expected, @first_node, @bounds.size)
  proof counting_sort.groups_all(unsorted, block_of, @block_counts.size)

  proof permutation_transitive(whole, unsorted, @expected)
  prove every block, count in @block_counts {
    count == seen(unsorted, block_of, block - 1, unsorted.size)
  } by {
    counting_sort.order_is_ignored(unsorted, @expected, block_of, block - 1)
  }

  var ends = copy @block_counts
  for block in 1..ends.size {
    invariant every done in 0..block { ends[done] == group_start(unsorted, block_of, done) }
    invariant every later in block..ends.size { ends[later] == @block_counts[later] }

    proof counting_sort.next_group(unsorted, block_of, block - 1)
    ends[block] += ends[block - 1]
  }

  var links = List.filled(@sources.size, ShortLink { from: 0, to: 0, weight: W.blank })
  for to, first in @bounds {
    invariant are_moved(
      unsorted,
      target_start(@expected, @first_node, to),
      links,
      ends,
      @first_node,
    )

    proof target_is_together(@expected, @sources, @next, @first_node, to)
    for i, source in @sources[first..@next[to]] {
      invariant are_moved(unsorted, first + i, links, ends, @first_node)

      prove unsorted[first + i].to == @first_node + to and source.is_of(unsorted[first + i])
      proof counting_sort.item_is_placed(unsorted, block_of, ends.size, first + i)
      edit at = ends[Int(source.node) / block_size]
      links[at] = ShortLink {
        from: u16(source.node % block_size),
        to: u16(to),
        weight: source.weight,
      }

      at += 1
    }
  }

  prove are_moved(unsorted, unsorted.size, links, ends, @first_node)
  prove every block, end in ends { end == group_start(unsorted, block_of, block + 1) } by {
    counting_sort.next_group(unsorted, block_of, block)
  }

  prove every block, end in ends {
    (ends.get(block - 1) else 0) == group_start(unsorted, block_of, block)
      and every at in group_start(unsorted, block_of, block)..end { block_of(whole[at]) == block }
  } by {
    counting_sort.start_divides(unsorted, block_of, ends.size, block)
    counting_sort.start_divides(unsorted, block_of, ends.size, block + 1)
  }

  Sorted { links, ends, whole: proof_only(whole) }
}
