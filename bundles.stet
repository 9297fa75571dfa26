// A bundle is up to eight links that go from one block of nodes to one target. Bundles of one size
// are stored together, so adding them up takes no branch that depends on the data.
import ./fixed_point { Score }
import ./graph { Link }

// A node's place in its block fits in 16 bits, and a block's shares fit in a core's own cache.
pub const block_size = 1 << 16

// This many scores add up without overflow.
const full = 8

// A link, by its source's place in a block and its target's place in a band.
pub data ShortLink { from: u16, to: u16 }

pub spec fn ShortLink.stands_for(self, link: Link, block: Int, first_node: Int) -> Bool {
  link.from == block * block_size + @from and link.to == first_node + @to
}

// Some bundles from one block. `counts[k]` of them have k + 1 links, and the smallest come first.
pub data Run { block: Size, first_source: Size, first_target: Size, size: Size, counts: [u16; 8] }

// Each link's source, and each bundle's target.
pub data Bundles { sources: List<u16> = [], targets: List<u16> = [] }

// Few enough that a run in one site reads its shares from the fastest cache.
pub const max_run_links = 1 << 14

// Scratch space for `Bundles.add`: where each target's links start, and each size's bundles.
pub type Bundler { rows: List<u16>, by_size: List<List<u16>> }

pub fn Bundler.new(link_count: Size) -> Bundler {
  Bundler {
    rows: List.filled(min(link_count, max_run_links) + 1, 0),
    by_size: List.filled(full, []),
  }
}

// Adds links that are sorted by target, as one run.
pub fn Bundles.add(edit self, block: Size, links: [ShortLink], edit bundler: Bundler) -> Run {
  require 0 < links.size <= max_run_links

  edit rows = bundler.rows[..]
  var row_count = 1
  for at in 1..links.size {
    rows[row_count] = u16(at)
    row_count += Int(links[at].to != links[at - 1].to)
  }

  rows[row_count] = u16(links.size)
  for row in 0..row_count {
    var at = Int(rows[row])
    end = Int(rows[row + 1])
    while end - at > full {
      bundler.by_size[full - 1].push(u16(at))
      at += full
    }

    bundler.by_size[end - at - 1].push(u16(at))
  }

  var counts = [u16(0); 8]
  for k, starts in bundler.by_size { counts[k] = u16(starts.size) }
  size = counts.sum(count => Int(count))
  run = Run { block, first_source: @sources.size, first_target: @targets.size, size, counts }
  for k, edit starts in bundler.by_size {
    first = @sources.size
    @targets.reserve(starts.size)
    @sources.grow_by(starts.size * (k + 1), 0)
    edit sources = @sources[first..]
    for j in 0..=k {
      for i, at in starts { sources[i * (k + 1) + j] = links[Int(at) + j].from }
    }

    for at in starts { @targets.push(links[at].to) }
    starts.clear()
  }

  run
}

// Sets each item of `totals` to the sum of one bundle's shares. `shares` are those of its block.
pub fn Bundles.add_up(self, run: Run, shares: [Score], edit totals: [Int]) {
  sources = @sources[run.first_source..]

  // A whole block has a share for every u16, so the first copy of the loops checks no index.
  if shares.size >= block_size {
    add_up_sizes(run.counts, sources, shares[..block_size], edit totals)
  } else {
    add_up_sizes(run.counts, sources, shares, edit totals)
  }
}

// Starts to fetch a run's first sources.
pub inline fn Bundles.prefetch(self, run: Run) {
  for line in 0..16 { @sources.prefetch(run.first_source + 32 * line) }
}

// Adds each bundle's total to its target's sum.
pub fn Bundles.deliver(self, run: Run, totals: [Int], edit sums: [Int]) {
  targets = @targets[run.first_target..][..totals.size]
  for i, to in targets {
    totals.prefetch(i + 96)
    targets.prefetch(i + 512)
    sums[to] += totals[i]
  }
}

inline fn add_up_sizes(counts: [u16; 8], sources: [u16], shares: [Score], edit totals: [Int]) {
  var at = (0, 0)
  add_up_size(1, counts[0], sources, shares, edit totals, edit at)
  add_up_size(2, counts[1], sources, shares, edit totals, edit at)
  add_up_size(3, counts[2], sources, shares, edit totals, edit at)
  add_up_size(4, counts[3], sources, shares, edit totals, edit at)
  add_up_size(5, counts[4], sources, shares, edit totals, edit at)
  add_up_size(6, counts[5], sources, shares, edit totals, edit at)
  add_up_size(7, counts[6], sources, shares, edit totals, edit at)
  add_up_size(8, counts[7], sources, shares, edit totals, edit at)
}

type BundleSize = Int where 1 <= it <= full

// Most of a round's time is spent here. `at` is the next source and the next total.
inline fn add_up_size(
  size: BundleSize,
  count: u16,
  sources: [u16],
  shares: [Score],
  edit totals: [Int],
  edit at: (Int, Int),
) {
  own = sources[at.0..][..Int(count) * size]
  edit out = totals[at.1..][..count]
  for i in 0..Int(count) {
    if size > 2 { own.prefetch(i * size + 512) }

    // Written out, the sum is seen to fit, and needs no guard.
    out[i] = share_at(0, i, size, own, shares)
      + share_at(1, i, size, own, shares)
      + share_at(2, i, size, own, shares)
      + share_at(3, i, size, own, shares)
      + share_at(4, i, size, own, shares)
      + share_at(5, i, size, own, shares)
      + share_at(6, i, size, own, shares)
      + share_at(7, i, size, own, shares)
  }

  at = (at.0 + own.size, at.1 + count)
}

inline fn share_at(
  link: Size,
  bundle: Int,
  size: BundleSize,
  sources: [u16],
  shares: [Score],
) -> Score {
  if link < size { shares[sources[bundle * size + link]] } else { 0 }
}
