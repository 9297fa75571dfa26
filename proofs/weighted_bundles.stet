// Why the totals of weighted bundles are what their links carry.
part of bundles

// Whether the rate gives a node's share for each weight that one of its links could have.
pub spec fn is_rate_of(rate: Rate, senders: [Sender], node: Int) -> Bool {
  opaque

  senders.get(node) is some(sender) and every weight in 0..=min(sender.total_weight, million) {
    rate.multiple(weight) == share_of(senders, node, weight)
  }
}

// Whether there's a rate for each of a block's nodes.
pub spec fn are_rates_of(rates: [Rate], senders: [Sender], block: Int) -> Bool {
  rates.size == min(block_size, senders.size - block * block_size)
    and every i, rate in rates { is_rate_of(rate, senders, block * block_size + i) }
}

// Whether no link weighs more than its source's total.
pub spec fn are_within(links: [WeightedLink], senders: [Sender]) -> Bool {
  opaque

  every link in links {
    senders.get(link.from) is some(sender) and link.weight <= sender.total_weight
  }
}

spec fn weighed_share(sources: [u16], weights: [Weight], rates: [Rate], at: Int) -> Int {
  rate = rates.get(sources.get(at) else 0) else return 0
  rate.multiple(weights.get(at) else 0)
}

// The sum of the shares of `count` links.
spec fn weighed_sum(
  sources: [u16],
  weights: [Weight],
  rates: [Rate],
  first: Int,
  count: Int,
) -> Int {
  if count <= 0 { return 0 }
  weighed_sum(sources, weights, rates, first, count - 1)
    + weighed_share(sources, weights, rates, first + count - 1)
}

// Whether each bundle of k + 1 links has its total.
spec fn is_weighed(
  k: Int,
  counts: [u16; 8],
  sources: [u16],
  weights: [Weight],
  rates: [Rate],
  totals: [Int],
) -> Bool {
  first = bundles_before(counts, k)
  every n in first..bundles_before(counts, k + 1) {
    totals.get(n) == weighed_sum(
      sources,
      weights,
      rates,
      source_at(links_before(counts, k), n - first, k + 1, 0),
      k + 1,
    )
  }
}

// Whether these rates can give the share of each of the run's links.
spec fn Bundles.can_weigh(self, run: Run, rates: [Rate], senders: [Sender]) -> Bool {
  @has_weights
    and are_rates_of(rates, senders, run.block)
    and are_within(run.contents.links, senders)
}

proof fn weighed_totals_are_flows(
  stored: Bundles,
  run: Run,
  rates: [Rate],
  totals: [Int],
  senders: [Sender],
  classes: Int,
) {
  require stored.holds(run), stored.can_weigh(run, rates, senders), 0 <= classes <= full
  require run.first_source <= min(stored.sources.size, stored.weights.size)
  require every k in 0..full {
    is_weighed(
      k,
      run.counts,
      stored.sources[run.first_source..],
      stored.weights[run.first_source..],
      rates,
      totals,
    )
  }

  claim every n, span in run.contents.stored {
    n >= bundles_before(run.counts, classes)
      or totals.get(n) == flow(span.links_in(run.contents.links), senders)
  }

  if classes > 0 {
    weighed_totals_are_flows(stored, run, rates, totals, senders, classes - 1)
    prove every n, span in run.contents.stored {
      if bundles_before(run.counts, classes - 1) <= n < bundles_before(run.counts, classes) {
        totals.get(n) == flow(span.links_in(run.contents.links), senders)
      }
    } by {
      weighed_sum_is_flow(stored, run, rates, senders, classes - 1, n, classes)
    }
  }
}

// The first `count` sources and weights of bundle n, which has k + 1, are those of its first links.
proof fn weighed_sum_is_flow(
  stored: Bundles,
  run: Run,
  rates: [Rate],
  senders: [Sender],
  k: Int,
  n: Int,
  count: Int,
) {
  require stored.holds_class(run, k), stored.can_weigh(run, rates, senders)
  require bundles_before(run.counts, k) <= n < bundles_before(run.counts, k + 1)
  require 0 <= count <= k + 1, n < run.contents.stored.size
  require run.first_source <= min(stored.sources.size, stored.weights.size)

  spec first = source_at(links_before(run.counts, k), n - bundles_before(run.counts, k), k + 1, 0)
  spec at = run.contents.stored[n].at
  spec sources = stored.sources[run.first_source..]
  spec weights = stored.weights[run.first_source..]
  claim weighed_sum(sources, weights, rates, first, count)
    == flow(Span { at, size: count }.links_in(run.contents.links), senders)

  if count > 0 {
    weighed_sum_is_flow(stored, run, rates, senders, k, n, count - 1)
    spec link = run.contents.links[at + count - 1]
    spec last = first + count - 1
    prove link.from == run.block * block_size + sources[last] and link.weight == weights[last]
    prove is_rate_of(rates[sources[last]], senders, link.from)
  }
}

// A run's totals add up to all that its links carry.
proof fn totals_carry_all(stored: Bundles, run: Run, totals: [Int], senders: [Sender]) {
  require stored.holds(run), run.has_totals(totals, 0, senders), run.size <= totals.size

  spec links = run.contents.links
  claim totals[..run.size].sum() == flow(links, senders)

  prove every n in 0..=run.size {
    totals[..n].sum() == flow_by(run.contents.stored[..n], links, senders)
  }

  tiles_send_all(run.contents.in_order, links, senders, run.contents.in_order.size)
}

// What some bundles carry in all.
spec fn flow_by(spans: [Span], links: [WeightedLink], senders: [Sender]) -> Int {
  spans.sum(span => flow(span.links_in(links), senders))
}

proof fn tiles_send_all(spans: [Span], links: [WeightedLink], senders: [Sender], n: Int) {
  require tile(spans, links.size), 0 <= n <= spans.size

  claim flow_by(spans[..n], links, senders) == flow(links[..end_of(spans, n)], senders)

  if n > 0 { tiles_send_all(spans, links, senders, n - 1) }
}
