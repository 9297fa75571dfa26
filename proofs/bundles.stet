// What it means for bundles to hold a run's links, and the lemmas about that.
part of bundles

// A bundle, as the place of its links in its run's list.
pub spec data Span { at: Int, size: Int }

// A run's links, and its bundles, both in the links' order and as they're stored.
pub spec data Contents { links: List<WeightedLink>, in_order: List<Span>, stored: List<Span> }

pub spec fn ShortLink.stands_for(self, link: WeightedLink, block: Int, first_node: Int) -> Bool {
  link.from == block * block_size + @from
    and link.to == first_node + @to
    and link.weight == @weight.value()
}

pub spec fn stand_for<W: KeptWeight>(
  links: [ShortLink<W>],
  whole: [WeightedLink],
  block: Int,
  first_node: Int,
) -> Bool {
  links.size == whole.size
    and every i, link in links { link.stands_for(whole[i], block, first_node) }
}

// Whether each of the run's links is in just one bundle, with its source, weight and target stored.
pub spec fn Bundles.holds(self, run: Run) -> Bool {
  opaque

  tile(run.contents.in_order, run.contents.links.size)
    and is_permutation(run.contents.stored, run.contents.in_order)
    and run.size == run.contents.stored.size
    and run.size == bundles_before(run.counts, full)
    and every k in 0..full { @holds_class(run, k) }
}

// The same, for the run's bundles of k + 1 links.
spec fn Bundles.holds_class(self, run: Run, k: Int) -> Bool {
  first = bundles_before(run.counts, k)
  first_source = run.first_source + links_before(run.counts, k)
  every n in first..bundles_before(run.counts, k + 1) {
    run.contents.stored.get(n) is some(span)
      and span.size == k + 1
      and @targets.get(run.first_target + n) is some(to)
      and every at in span.at..span.at + span.size {
        run.contents.links.get(at) is some(link)
          and @sources.get(source_at(first_source, n - first, k + 1, at - span.at)) is some(from)
          and link.from == run.block * block_size + from
          and link.to == @first_node + to
          and @weight_at(source_at(first_source, n - first, k + 1, at - span.at)) == link.weight
      }
  }
}

spec fn Bundles.weight_at(self, at: Int) -> Weight? {
  if @has_weights { @weights.get(at) } else { 1 }
}

// Whether these are the earlier bundles, and perhaps more.
pub spec fn Bundles.extends(self, earlier: Bundles) -> Bool {
  earlier.sources.is_prefix_of(@sources)
    and earlier.targets.is_prefix_of(@targets)
    and earlier.weights.is_prefix_of(@weights)
    and @first_node == earlier.first_node
    and @has_weights == earlier.has_weights
}

// Where a link's source is, among bundles of one size that begin at `first`.
spec fn source_at(first: Int, bundle: Int, size: Int, link: Int) -> Int {
  first + bundle * size + link
}

// How many of a run's bundles have k links or fewer.
spec fn bundles_before(counts: [u16; 8], k: Int) -> Int {
  claim result >= 0

  if k <= 0 { 0 } else { bundles_before(counts, k - 1) + (counts.get(k - 1) else 0) }
}

// How many links those bundles have.
spec fn links_before(counts: [u16; 8], k: Int) -> Int {
  claim result >= 0

  if k <= 0 { 0 } else { links_before(counts, k - 1) + (counts.get(k - 1) else 0) * k }
}

// Whether the spans follow one another from 0 to `end`.
spec fn tile(spans: [Span], end: Int) -> Bool {
  (every span in spans {
    span.size > 0 and 0 <= span.at and span.at + span.size <= end
  })
    and (every i, span in spans { span.at == end_of(spans, i) })
    and end == end_of(spans, spans.size)
}

spec fn end_of(spans: [Span], count: Int) -> Int {
  if spans.get(count - 1) is some(last) { last.at + last.size } else { 0 }
}

// Whether there are links in `start..end`, and they all have one target.
spec fn is_row<W: KeptWeight>(links: [ShortLink<W>], start: Int, end: Int) -> Bool {
  0 <= start < end <= links.size and every at in start..end { links[at].to == links[start].to }
}

spec fn size_class(span: Span) -> Int { span.size - 1 }
spec fn of_class(spans: [Span], k: Int) -> [Span] { spans.filter(span => size_class(span) == k) }

// Whether the lists from `first` on have the starts of these bundles, and those before are empty.
spec fn are_listed(by_size: [List<u16>], spans: [Span], first: Int) -> Bool {
  by_size.size == full and every k, starts in by_size {
    if k < first { starts.is_empty() } else { are_starts(starts, of_class(spans, k)) }
  }
}

spec fn are_starts(starts: [u16], spans: [Span]) -> Bool {
  starts.size == spans.size and every i, span in spans { starts[i] == span.at }
}

pub spec fn Bundler.is_clear(self) -> Bool { @rows.first() == 0 and are_listed(@by_size, [], full) }

// The bundles of k + 1 links are stored together, after all the smaller ones.
proof fn class_is_stored(spans: [Span], counts: [u16; 8], classes: Int, k: Int) {
  require 0 <= classes <= full,
    every class in 0..full { counts[class] == of_class(spans, class).size }

  spec stored = grouped(spans, size_class, classes)
  spec first = bundles_before(counts, k)
  claim stored.size == bundles_before(counts, classes)
  claim if 0 <= k < classes {
    every n in first..bundles_before(counts, k + 1) {
      n < stored.size
        and identical(stored[n], of_class(spans, k)[n - first])
        and stored[n].size == k + 1
    }
  }

  if classes > 0 { class_is_stored(spans, counts, classes - 1, k) }
}

proof fn keeps_class(earlier: Bundles, later: Bundles, run: Run, k: Int) {
  require later.extends(earlier), earlier.holds_class(run, k)

  claim later.holds_class(run, k)
}

spec fn Span.links_in(self, links: [WeightedLink]) -> [WeightedLink] {
  if 0 <= @at <= @at + @size <= links.size { links[@at..@at + @size] } else { [] }
}

// Whether the totals from `first` on are what each of the run's bundles carries.
pub spec fn Run.has_totals(self, totals: [Int], first: Int, senders: [Sender]) -> Bool {
  @size == @contents.stored.size and every n, span in @contents.stored {
    totals.get(first + n) == flow(span.links_in(@contents.links), senders)
  }
}

// What some bundles carry to a node.
spec fn inflow_by(spans: [Span], links: [WeightedLink], senders: [Sender], node: Int) -> Int {
  spans.sum(span => inflow(span.links_in(links), senders, node))
}

// All that bundle n carries goes to its stored target.
proof fn has_one_target(
  stored: Bundles,
  run: Run,
  senders: [Sender],
  n: Int,
  node: Int,
  classes: Int,
) {
  require stored.holds(run), 0 <= n < run.contents.stored.size
  require 0 <= classes <= full, n < bundles_before(run.counts, classes)

  spec links = run.contents.stored[n].links_in(run.contents.links)
  claim stored.targets.get(run.first_target + n) is some(to)
    and inflow(links, senders, node)
      == if node == stored.first_node + to { flow(links, senders) } else { 0 }

  if n < bundles_before(run.counts, classes - 1) {
    has_one_target(stored, run, senders, n, node, classes - 1)
  }
}

proof fn bundles_carry_all(stored: Bundles, run: Run, senders: [Sender], node: Int) {
  require stored.holds(run)

  spec links = run.contents.links
  claim inflow_by(run.contents.stored, links, senders, node) == inflow(links, senders, node)

  tiles_carry_all(run.contents.in_order, links, senders, node, run.contents.in_order.size)
}

proof fn tiles_carry_all(
  spans: [Span],
  links: [WeightedLink],
  senders: [Sender],
  node: Int,
  n: Int,
) {
  require tile(spans, links.size), 0 <= n <= spans.size

  claim inflow_by(spans[..n], links, senders, node)
    == inflow(links[..end_of(spans, n)], senders, node)

  if n > 0 { tiles_carry_all(spans, links, senders, node, n - 1) }
}
