// A bundle is up to eight links that go from one block of nodes to one target. Bundles of one size
// are stored together, so adding them up takes no branch that depends on the data.
import ./counting_sort { grouped }
import ./fixed_point { Weight, million }
import ./link { KeptWeight, WeightedLink }
import ./lookahead { sources_ahead, sources_per_line, totals_ahead }
import ./rate { Rate, Share }
import ./rules { Sender, flow, inflow, share_of }

part proofs/bundles, proofs/adding_up

// A node's place in its block fits in 16 bits, and a block's shares fit in a core's own cache.
pub const block_size = 1 << 16

// This many scores add up without overflow.
const full = 8

// A link, by its source's place in a block and its target's place in a band.
pub data ShortLink<W: KeptWeight> { from: u16, to: u16, weight: W }

// Some bundles from one block. `counts[k]` of them have k + 1 links, and the smallest come first.
pub type Run {
  pub readonly block: Size,
  pub readonly first_source: Size,
  pub readonly first_target: Size,
  pub readonly size: Size,
  pub readonly link_count: Size,
  pub readonly counts: [u16; 8],
  pub readonly contents: ProofOnly<Contents>,
}
  claim @contents.links.size == @link_count <= max_run_links

// Each link's source and any weight, and each bundle's target, which counts from `first_node`.
pub data Bundles {
  sources: List<u16> = [],
  weights: List<Weight> = [],
  targets: List<u16> = [],
  first_node: ProofOnly<Int>,
  has_weights: ProofOnly<Bool>,
}

// Few enough that a run in one site reads its shares from the fastest cache.
pub const max_run_links = 1 << 14

// Scratch space for `Bundles.add`: where each target's links start, and each size's bundles.
pub type Bundler { rows: List<u16>, by_size: List<List<u16>> }

pub fn Bundler.new(link_count: Size) -> Bundler {
  claim result.is_clear()

  Bundler {
    rows: List.filled(min(link_count, max_run_links) + 1, 0),
    by_size: List.filled(full, []),
  }
}

// Notes where each target's links start and end, and returns the number of targets.
inline fn find_rows<W: KeptWeight>(links: [ShortLink<W>], edit rows: [u16]) -> Int {
  require 0 < links.size <= max_run_links

  proved require rows.first() == 0
  claim 0 < result < rows.size and rows[0] == 0 and rows[result] == links.size
  claim every row in 0..result { is_row(links, rows[row], rows[row + 1]) }

  var row_count = 1
  for at in 1..links.size {
    // The last row is still open, and the ones before it are finished.
    invariant 0 < row_count <= rows.size and rows[0] == 0 and is_row(links, rows[row_count - 1], at)
    invariant every row in 0..row_count - 1 { is_row(links, rows[row], rows[row + 1]) }

    rows[row_count] = u16(at)
    row_count += Int(links[at].to != links[at - 1].to)
  }

  rows[row_count] = u16(links.size)
  row_count
}

// Cuts links into bundles, and lists where those of each size start.
inline fn Bundler.cut<W: KeptWeight>(edit self, links: [ShortLink<W>]) -> ProofOnly<List<Span>> {
  require 0 < links.size <= max_run_links
  proved require @is_clear()

  claim @rows.first() == 0 and tile(result, links.size) and are_listed(@by_size, result, 0)
  claim every span in result {
    span.size <= full and is_row(links, span.at, span.at + span.size)
  }

  spec var spans: List<Span> = []
  row_count = find_rows(links, edit @rows)
  for row in 0..row_count {
    var at = Int(@rows[row])
    end = Int(@rows[row + 1])
    while end - at > full {
      invariant is_row(links, at, end) and tile(spans, at) and are_listed(@by_size, spans, 0)
      invariant every span in spans {
        span.size <= full and is_row(links, span.at, span.at + span.size)
      }

      @by_size[full - 1].push(u16(at))
      spec spans += [Span { at, size: full }]
      at += full
    }

    @by_size[end - at - 1].push(u16(at))
    spec spans += [Span { at, size: end - at }]
  }

  proof_only(spans)
}

// Adds links that are sorted by target, as one run. `whole` has them by their nodes' full numbers.
pub fn Bundles.add<W: KeptWeight>(
  edit self,
  block: Size,
  links: [ShortLink<W>],
  edit bundler: Bundler,
  whole: ProofOnly<List<WeightedLink>>,
) -> Run {
  require 0 < links.size <= max_run_links
  proved require bundler.is_clear() and stand_for(links, whole, block, @first_node)
  proved require @has_weights == W.is_given

  claim bundler.is_clear() and @extends(old self)
  claim @holds(result) and result.contents.links == whole

  spans = bundler.cut(links)
  spec stored = grouped(spans, size_class, full)
  proof counting_sort.groups_all(spans, size_class, full)

  var counts = [u16(0); 8]
  for k, starts in bundler.by_size { counts[k] = u16(starts.size) }
  prove every k in 0..full { counts[k] == of_class(spans, k).size }
  size = counts.sum(count => Int(count))
  run = Run {
    block,
    first_source: @sources.size,
    first_target: @targets.size,
    size,
    link_count: links.size,
    counts,
    contents: proof_only(Contents { links: whole, in_order: spans, stored }),
  }

  for k in 0..full {
    invariant @extends(old self)
      and are_listed(bundler.by_size, spans, k)
      and bundler.rows.first() == 0
    invariant @sources.size == run.first_source + links_before(counts, k)
    invariant @targets.size == run.first_target + bundles_before(counts, k)
    invariant every done in 0..k { @holds_class(run, done) }

    spec earlier = self
    @store(k + 1, bundler.by_size[k], links)
    proof class_is_stored(spans, counts, full, k)
    prove @holds_class(run, k)
    prove every done in 0..k { @holds_class(run, done) } by {
      keeps_class(earlier, self, run, done)
    }

    bundler.by_size[k].clear()
  }

  proof class_is_stored(spans, counts, full, 0)
  run
}

// Stores the bundles of one size, which begin at `starts` in the links.
inline fn Bundles.store<W: KeptWeight>(
  edit self,
  size: BundleSize,
  starts: [u16],
  links: [ShortLink<W>],
) {
  require @weights.size == if W.is_given { @sources.size } else { 0 }
  proved require every at in starts { at + size <= links.size }

  claim @extends(old self)
  claim @sources.size == old @sources.size + starts.size * size
  claim @targets.size == old @targets.size + starts.size
  claim every i, at in starts {
    @targets[old @targets.size + i] == links[at].to and every j in 0..size {
      @sources[source_at(old @sources.size, i, size, j)] == links[at + j].from
    }
  }

  claim if W.is_given {
    every i, at in starts {
      every j in 0..size {
        @weights.get(source_at(old @sources.size, i, size, j)) == links[at + j].weight.value()
      }
    }
  }

  first = @sources.size
  @targets.reserve(starts.size)
  @sources.grow_by(starts.size * size, 0)
  edit sources = @sources[first..]
  for j in 0..size {
    invariant every i, at in starts {
      every done in 0..j {
        sources[source_at(0, i, size, done)] == links[at + done].from
      }
    }

    for i, at in starts { sources[i * size + j] = links[Int(at) + j].from }
  }

  for at in starts { @targets.push(links[at].to) }
  if not W.is_given { return }

  @weights.grow_by(starts.size * size, 0)
  edit weights = @weights[first..]
  for j in 0..size {
    invariant every i, at in starts {
      every done in 0..j {
        weights[source_at(0, i, size, done)] == links[at + done].weight.value()
      }
    }

    for i, at in starts { weights[i * size + j] = links[Int(at) + j].weight.value() }
  }
}

// What a round works out once for each node, to give the share of each of its links. The code that
// adds up bundles is built once for each kind, so plain links spend no time on weights.
internal trait AnyRate: Plain {
  const has_weights: Bool
  along(self, weight: Weight) -> Share uses nothing
  spec exactly_along(self, weight: Int) -> Int

  // Whether `rates` begins with those of a block's nodes.
  spec are_of_block(rates: [Self], senders: [Sender], block: Int) -> Bool
}

// A node's plain links all carry the same share, so that's its rate. As a Score, it would have to
// be converted here, which costs an instruction for each link.
pub Share is AnyRate {
  has_weights = false
  inline fn along(self, _weight: Weight) -> Share { self }
  spec fn exactly_along(self, _weight: Int) -> Int { self }
  spec fn are_of_block(rates: [Share], senders: [Sender], block: Int) -> Bool {
    is_block_of(rates, senders, block)
  }
}

pub Rate is AnyRate {
  has_weights = true
  inline fn along(self, weight: Weight) -> Share { @times(weight) }
  spec fn exactly_along(self, weight: Int) -> Int { @multiple(weight) }
  spec fn are_of_block(rates: [Rate], senders: [Sender], block: Int) -> Bool {
    are_rates_of(rates, senders, block)
  }
}

// Sets each item of `totals` to the sum of one bundle's shares. `rates` are those of its block.
pub fn Bundles.add_up<R: AnyRate>(
  self,
  run: Run,
  rates: [R],
  edit totals: [Int],
  senders: ProofOnly<List<Sender>>,
) {
  proved require @holds(run) and @can_add_up(run, rates, senders)

  claim run.has_totals(totals, 0, senders)

  sources = @sources[run.first_source..]
  weights = if R.has_weights { @weights[run.first_source..] } else { [] }

  // A whole block has a rate for every u16, so the first copy of the loops checks no index.
  if rates.size >= block_size {
    add_up_sizes(run.counts, sources, weights, rates[..block_size], edit totals)
  } else {
    add_up_sizes(run.counts, sources, weights, rates, edit totals)
  }

  proof totals_are_flows(self, run, rates, totals, senders, full)
}

// Starts to fetch a run's first sources, which come before any that `add_up` asks for.
pub inline fn Bundles.prefetch(self, run: Run) {
  for line in 0..sources_ahead / sources_per_line {
    @sources.prefetch(run.first_source + sources_per_line * line)
  }
}

// Adds each bundle's total to its target's sum.
pub fn Bundles.deliver(
  self,
  run: Run,
  totals: [Int],
  edit sums: [Int],
  senders: ProofOnly<List<Sender>>,
) {
  proved require @holds(run) and totals.size == run.size and run.has_totals(totals, 0, senders)

  claim every to, sum in sums {
    sum == (old sums)[to] + inflow(run.contents.links, senders, @first_node + to)
  }

  targets = @targets[run.first_target..][..totals.size]
  for i, to in targets {
    invariant every each, sum in sums {
      sum
        == (old sums)[each]
          + inflow_by(run.contents.stored[..i], run.contents.links, senders, @first_node + each)
    }

    prove every each in 0..sums.size {
      inflow(run.contents.stored[i].links_in(run.contents.links), senders, @first_node + each)
        == if each == to { totals[i] } else { 0 }
    } by {
      has_one_target(self, run, senders, i, @first_node + each, full)
    }

    totals.prefetch(i + totals_ahead)
    targets.prefetch(i + sources_ahead)
    sums[to] += totals[i]
  }

  prove every to, sum in sums {
    sum == (old sums)[to] + inflow(run.contents.links, senders, @first_node + to)
  } by {
    bundles_carry_all(self, run, senders, @first_node + to)
  }
}

inline fn add_up_sizes<R: AnyRate>(
  counts: [u16; 8],
  sources: [u16],
  weights: [Weight],
  rates: [R],
  edit totals: [Int],
) {
  claim every k in 0..full { is_added_up(k, counts, sources, weights, rates, totals) }

  var at = Cursor {}
  add_up_size(1, counts[0], sources, weights, rates, edit totals, edit at)
  add_up_size(2, counts[1], sources, weights, rates, edit totals, edit at)
  add_up_size(3, counts[2], sources, weights, rates, edit totals, edit at)
  add_up_size(4, counts[3], sources, weights, rates, edit totals, edit at)
  add_up_size(5, counts[4], sources, weights, rates, edit totals, edit at)
  add_up_size(6, counts[5], sources, weights, rates, edit totals, edit at)
  add_up_size(7, counts[6], sources, weights, rates, edit totals, edit at)
  add_up_size(8, counts[7], sources, weights, rates, edit totals, edit at)
}

type BundleSize = Int where 1 <= it <= full

// How far a run has been added up: the next source to read, and the next total to write.
data Cursor { source: Int = 0, total: Int = 0 }

// Most of a round's time is spent here.
inline fn add_up_size<R: AnyRate>(
  size: BundleSize,
  count: u16,
  sources: [u16],
  weights: [Weight],
  rates: [R],
  edit totals: [Int],
  edit at: Cursor,
) {
  claim at.source == (old at).source + count * size
    and at.total == (old at).total + count
    and at.total <= totals.size
  claim every n in 0..(old at).total { totals[n] == (old totals)[n] }
  claim every n in (old at).total..at.total {
    totals[n] == sum_of(
      sources,
      weights,
      rates,
      source_at((old at).source, n - (old at).total, size, 0),
      size,
    )
  }

  own = sources[at.source..][..Int(count) * size]
  own_weights = if R.has_weights { weights[at.source..][..own.size] } else { [] }
  edit out = totals[at.total..][..count]
  for i in 0..Int(count) {
    invariant every n in 0..i {
      out[n] == sum_of(sources, weights, rates, source_at(at.source, n, size, 0), size)
    }

    if size > 2 { own.prefetch(i * size + sources_ahead) }
    if R.has_weights { own_weights.prefetch(i * size + sources_ahead) }

    // Written out, the sum is seen to fit, and needs no guard.
    total = share_at(0, i, size, own, own_weights, rates)
      + share_at(1, i, size, own, own_weights, rates)
      + share_at(2, i, size, own, own_weights, rates)
      + share_at(3, i, size, own, own_weights, rates)
      + share_at(4, i, size, own, own_weights, rates)
      + share_at(5, i, size, own, own_weights, rates)
      + share_at(6, i, size, own, own_weights, rates)
      + share_at(7, i, size, own, own_weights, rates)

    out[i] = Int(total)
  }

  at = Cursor { source: at.source + own.size, total: at.total + count }
}

inline fn share_at<R: AnyRate>(
  link: Size,
  bundle: Int,
  size: BundleSize,
  sources: [u16],
  weights: [Weight],
  rates: [R],
) -> Share {
  claim result
    == if link < size {
      share_from(sources, weights, rates, source_at(0, bundle, size, link))
    } else {
      0
    }

  at = bundle * size + link
  if link >= size { return 0 }
  rates[sources[at]].along(if R.has_weights { weights[at] } else { 1 })
}
