// Why the totals of bundles are what their links carry.
part of bundles

// Whether `shares` begins with what a block's nodes send along a link of weight 1.
pub spec fn is_block_of(shares: [Share], senders: [Sender], block: Int) -> Bool {
  every i in 0..block_size {
    Int(shares.get(i) else 0) == share_of(senders, block * block_size + i, 1)
  }
}

// Whether the rate gives a node's share for each weight that one of its links could have.
pub spec fn is_rate_of(rate: Rate, senders: [Sender], node: Int) -> Bool {
  opaque

  senders.get(node) is some(sender) and every weight in 0..=min(sender.total_weight, million) {
    rate.multiple(weight) == share_of(senders, node, weight)
  }
}

// Whether there's a rate for each of a block's nodes.
pub spec fn are_rates_of(rates: [Rate], senders: [Sender], block: Int) -> Bool {
  rates.size == min(block_size, senders.size - block * block_size)
    and every i, rate in rates { is_rate_of(rate, senders, block * block_size + i) }
}

// Whether no link weighs more than its source's total.
pub spec fn are_within(links: [WeightedLink], senders: [Sender]) -> Bool {
  opaque

  every link in links {
    senders.get(link.from) is some(sender) and link.weight <= sender.total_weight
  }
}

// What the link that's stored at `at` carries.
spec fn share_from<R: AnyRate>(sources: [u16], weights: [Weight], rates: [R], at: Int) -> Int {
  rate = rates.get(sources.get(at) else 0) else return 0
  rate.exactly_along(weights.get(at) else 0)
}

// The sum of the shares of `count` links.
spec fn sum_of<R: AnyRate>(
  sources: [u16],
  weights: [Weight],
  rates: [R],
  first: Int,
  count: Int,
) -> Int {
  if count <= 0 { return 0 }
  sum_of(sources, weights, rates, first, count - 1)
    + share_from(sources, weights, rates, first + count - 1)
}

// Whether each bundle of k + 1 links has its total.
spec fn is_added_up<R: AnyRate>(
  k: Int,
  counts: [u16; 8],
  sources: [u16],
  weights: [Weight],
  rates: [R],
  totals: [Int],
) -> Bool {
  first = bundles_before(counts, k)
  every n in first..bundles_before(counts, k + 1) {
    totals.get(n) == sum_of(
      sources,
      weights,
      rates,
      source_at(links_before(counts, k), n - first, k + 1, 0),
      k + 1,
    )
  }
}

// Whether these rates can give the share of each of the run's links.
pub spec fn Bundles.can_add_up<R: AnyRate>(self, run: Run, rates: [R], senders: [Sender]) -> Bool {
  @has_weights == R.has_weights
    and R.are_of_block(rates, senders, run.block)
    and if R.has_weights { are_within(run.contents.links, senders) }
}

spec fn Bundles.weights_from(self, run: Run) -> [Weight] {
  if @has_weights { @weights[min(run.first_source, @weights.size)..] } else { [] }
}

proof fn totals_are_flows<R: AnyRate>(
  stored: Bundles,
  run: Run,
  rates: [R],
  totals: [Int],
  senders: [Sender],
  classes: Int,
) {
  require stored.holds(run), stored.can_add_up(run, rates, senders), 0 <= classes <= full
  require run.first_source <= stored.sources.size
  require every k in 0..full {
    is_added_up(
      k,
      run.counts,
      stored.sources[run.first_source..],
      stored.weights_from(run),
      rates,
      totals,
    )
  }

  claim every n, span in run.contents.stored {
    n >= bundles_before(run.counts, classes)
      or totals.get(n) == flow(span.links_in(run.contents.links), senders)
  }

  if classes > 0 {
    totals_are_flows(stored, run, rates, totals, senders, classes - 1)
    prove every n, span in run.contents.stored {
      if bundles_before(run.counts, classes - 1) <= n < bundles_before(run.counts, classes) {
        totals.get(n) == flow(span.links_in(run.contents.links), senders)
      }
    } by {
      sum_is_flow(stored, run, rates, senders, classes - 1, n, classes)
    }
  }
}

// The first `count` sources and weights of bundle n, which has k + 1, are those of its first links.
proof fn sum_is_flow<R: AnyRate>(
  stored: Bundles,
  run: Run,
  rates: [R],
  senders: [Sender],
  k: Int,
  n: Int,
  count: Int,
) {
  require stored.holds_class(run, k), stored.can_add_up(run, rates, senders)
  require bundles_before(run.counts, k) <= n < bundles_before(run.counts, k + 1)
  require 0 <= count <= k + 1, n < run.contents.stored.size
  require run.first_source <= stored.sources.size

  spec first = source_at(links_before(run.counts, k), n - bundles_before(run.counts, k), k + 1, 0)
  spec at = run.contents.stored[n].at
  spec sources = stored.sources[run.first_source..]
  spec weights = stored.weights_from(run)
  claim sum_of(sources, weights, rates, first, count)
    == flow(Span { at, size: count }.links_in(run.contents.links), senders)

  if count > 0 {
    sum_is_flow(stored, run, rates, senders, k, n, count - 1)
    spec link = run.contents.links[at + count - 1]
    spec last = first + count - 1
    prove link.from == run.block * block_size + sources[last]
    prove link.weight == if R.has_weights { weights[last] } else { 1 }
  }
}

// A run's totals add up to all that its links carry.
pub proof fn totals_carry_all(stored: Bundles, run: Run, totals: [Int], senders: [Sender]) {
  require stored.holds(run), run.has_totals(totals, 0, senders), run.size <= totals.size

  spec links = run.contents.links
  claim totals[..run.size].sum() == flow(links, senders)

  prove every n in 0..=run.size {
    totals[..n].sum() == flow_by(run.contents.stored[..n], links, senders)
  }

  tiles_send_all(run.contents.in_order, links, senders, run.contents.in_order.size)
}

// What some bundles carry in all.
spec fn flow_by(spans: [Span], links: [WeightedLink], senders: [Sender]) -> Int {
  spans.sum(span => flow(span.links_in(links), senders))
}

proof fn tiles_send_all(spans: [Span], links: [WeightedLink], senders: [Sender], n: Int) {
  require tile(spans, links.size), 0 <= n <= spans.size

  claim flow_by(spans[..n], links, senders) == flow(links[..end_of(spans, n)], senders)

  if n > 0 { tiles_send_all(spans, links, senders, n - 1) }
}
