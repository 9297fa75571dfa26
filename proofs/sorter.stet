// How far each of the sorter's two sorts has got.
part of sorter

spec fn block_of(link: WeightedLink) -> Int { link.from / block_size }

spec fn Source.is_of(self, link: WeightedLink) -> Bool {
  @node == link.from and @weight.value() == link.weight
}

spec fn by_target(links: [WeightedLink], first_node: Int, targets: Int) -> [WeightedLink] {
  grouped(links, link => link.to - first_node, targets)
}

spec fn target_start(links: [WeightedLink], first_node: Int, to: Int) -> Int {
  group_start(links, link => link.to - first_node, to)
}

// Whether the first `done` of the unsorted links are in their places.
spec fn are_moved<W: KeptWeight>(
  unsorted: [WeightedLink],
  done: Int,
  links: [ShortLink<W>],
  ends: [Int],
  first_node: Int,
) -> Bool {
  (every block, end in ends { end == place(unsorted, block_of, block, done) })
    and every at, link in grouped(unsorted, block_of, ends.size) {
      at >= (ends.get(block_of(link)) else 0)
        or links.get(at) is some(short) and short.stands_for(link, block_of(link), first_node)
    }
}

// Whether the sources of the first `done` links are in their places.
spec fn are_filed<W: KeptWeight>(
  links: [WeightedLink],
  done: Int,
  sources: [Source<W>],
  next: [Int],
  first_node: Int,
) -> Bool {
  (every to, at in next { at == place(links, link => link.to - first_node, to, done) })
    and every at, link in by_target(links, first_node, next.size) {
      at >= (next.get(link.to - first_node) else 0)
        or sources.get(at) is some(source) and source.is_of(link)
    }
}

proof fn files_next<W: KeptWeight>(
  links: [WeightedLink],
  done: Int,
  sources: [Source<W>],
  next: [Int],
  first_node: Int,
  source: Source<W>,
) {
  require 0 <= done < links.size, sources.size == links.size
  require every link in links { 0 <= link.to - first_node < next.size }
  require are_filed(links, done, sources, next, first_node), source.is_of(links[done])

  spec to = links[done].to - first_node
  claim 0 <= next[to] < sources.size
  claim are_filed(
    links,
    done + 1,
    sources.with_item_at(next[to], source),
    next.with_item_at(to, next[to] + 1),
    first_node,
  )

  counting_sort.groups_all(links, link => link.to - first_node, next.size)
  counting_sort.item_is_placed(links, link => link.to - first_node, next.size, done)
}

proof fn by_target_has_all(links: [WeightedLink], first_node: Int, targets: Int) {
  require every link in links { 0 <= link.to - first_node < targets }

  spec sorted = by_target(links, first_node, targets)
  claim is_permutation(sorted, links) and sorted.size == links.size
  claim target_start(links, first_node, 0) == 0
    and target_start(links, first_node, targets) == links.size
  claim every at, link in sorted { at >= target_start(links, first_node, link.to - first_node) }

  counting_sort.groups_all(links, link => link.to - first_node, targets)
}

// Once all the links are filed, each target's sources lie between its bound and its `next`.
proof fn target_is_together<W: KeptWeight>(
  links: [WeightedLink],
  sources: [Source<W>],
  next: [Int],
  first_node: Int,
  to: Int,
) {
  require 0 <= to < next.size, every link in links { 0 <= link.to - first_node < next.size }
  require are_filed(links, links.size, sources, next, first_node)

  spec sorted = by_target(links, first_node, next.size)
  claim next[to] == target_start(links, first_node, to + 1) and next[to] <= sorted.size
  claim every at in target_start(links, first_node, to)..next[to] {
    sorted[at].to == first_node + to
      and sources.get(at) is some(source)
      and source.is_of(sorted[at])
  }

  counting_sort.groups_all(links, link => link.to - first_node, next.size)
}
