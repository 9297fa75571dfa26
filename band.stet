// A band is the part of a piece whose targets are in one block. Its links are kept in bundles.
import parallel
import ./buckets { Buckets, are_starts_of, divides }
import ./bundles { Bundler, Bundles, Run, ShortLink, block_size, max_run_links, stand_for }
import ./link { AnyLink, KeptWeight, WeightedLink, with_weights }
import ./merge_path { Cut, is_on_path, position }
import ./sorter { Sorted, Sorter }

part proofs/band

// With this many links from a block, it's worth fetching that block's shares into the cache.
pub const min_direct_links = 1 << 15

// A run that's added up by one of its own block's relays, which leaves the totals at `at`.
pub data Relayed { run: Run, relay: Size = 0, at: Size = 0 }

pub data Band {
  start: Cut,
  end: Cut,
  bundles: Bundles,
  direct: List<Run>,
  relayed: List<Relayed>,
  links: ProofOnly<List<WeightedLink>>,
}

pub spec fn Band.runs(self) -> [Run] { @direct + @relayed.map(relayed => relayed.run) }

// Whether the band's links are as many as its cuts say, go to its own nodes, and are each in one
// run.
pub spec fn Band.holds_links(self) -> Bool {
  @links.size == @end.links - @start.links
    and (every link in @links { @start.nodes <= link.to <= @end.nodes })
    and @has_runs_of(@links)
}

// Whether the band has weights and no direct runs, or else no weights.
pub spec fn Band.is_weighted(self, has_weights: Bool) -> Bool {
  @bundles.has_weights == has_weights and if has_weights { @direct.is_empty() }
}

pub spec fn Band.has_runs_of(self, links: [WeightedLink]) -> Bool {
  @bundles.first_node == @start.nodes
    and (every run in @runs() { @bundles.holds(run) })
    and is_permutation(links_of_runs(@runs()), links)
}

pub spec fn links_of_runs(runs: [Run]) -> [WeightedLink] {
  runs.flat_map(run => run.contents.links)
}

pub spec fn links_of_bands(bands: [Band]) -> [WeightedLink] { bands.flat_map(band => band.links) }

// Whether the bands follow one another from the first cut to the last, each within one piece and
// one block.
pub spec fn cover_path(bands: [Band], cuts: [Cut]) -> Bool {
  bands.size > 0
    and cuts.first() == bands[0].start
    and cuts.last() == bands[bands.size - 1].end
    and (every k in 1..bands.size { bands[k].start == bands[k - 1].end })
    and every band in bands { is_uncut(band.start, band.end, cuts) }
}

pub spec fn is_uncut(start: Cut, end: Cut, cuts: [Cut]) -> Bool {
  start.nodes <= end.nodes <= (start.nodes / block_size + 1) * block_size
    and every cut in cuts { not (position(start) < position(cut) < position(end)) }
}

// Lays out the links between the merge path's `cuts`, which are cut again where a block starts.
pub fn lay_out<L: AnyLink>(take links: List<L>, starts: [Size], cuts: [Cut]) -> List<Band> {
  proved require span_path(cuts, starts) and are_starts_of(starts, with_weights(links))
  claim cover_path(result, cuts) and every band in result { band.holds_links() }
  claim is_permutation(links_of_bands(result), with_weights(old links))
  claim every band in result { band.is_weighted(L.Kept.is_given) }

  edges = band_edges(starts, cuts)
  buckets = Buckets.new(links, starts, edges)
  prove are_starts_of(starts, buckets.path)
  bands = parallel.filled_by(edges.size - 1, k => Band.new(buckets, starts, edges[k], edges[k + 1]))
  prove every k in 0..edges.size { links_of_bands(bands[..k]) == buckets.path[..edges[k].links] }
  prove edges[bands.size].links == buckets.path.size
  bands
}

fn band_edges(starts: [Size], cuts: [Cut]) -> List<Cut> {
  proved require span_path(cuts, starts)
  claim result.size > 1 and result[0] == cuts[0] and result[result.size - 1] == cuts[cuts.size - 1]
  claim every edge in result { is_on_path(starts, edge) }
  claim every k in 0..result.size - 1 { is_uncut(result[k], result[k + 1], cuts) }

  var edges = copy cuts
  for block in 1..(starts.size - 1).ceil_div(block_size) {
    invariant edges.size == cuts.size + block - 1 and edges[..cuts.size] == cuts
    invariant every edge in edges { is_on_path(starts, edge) }

    edges.push(Cut { nodes: block * block_size, links: starts[block * block_size] })
  }

  spec unsorted = edges
  edges.sort_by(cut => cut.nodes + cut.links)
  edges.dedup()
  prove every edge in edges { is_on_path(starts, edge) }
  prove edges.sorted((a, b) => position(a) < position(b))
  prove every cut in cuts { edges.has(cut) }
  prove every k in 0..edges.size - 1 { is_uncut(edges[k], edges[k + 1], cuts) } by {
    spec next_block = edges[k].nodes / block_size + 1
    prove if next_block * block_size < starts.size - 1 {
      edges.has(unsorted[cuts.size + next_block - 1])
        and is_at_first_link(unsorted[cuts.size + next_block - 1], next_block * block_size, starts)
    }
  }

  edges
}

fn Band.new<L: AnyLink>(buckets: Buckets<L>, starts: [Size], start: Cut, end: Cut) -> Band {
  proved require is_stretch(start, end, buckets, starts)

  claim result.start == start and result.end == end
  claim result.links == buckets.path[start.links..end.links] and result.holds_links()
  claim result.is_weighted(L.Kept.is_given)

  sorted = sort_links(buckets, starts, start, end)
  link_count = sorted.links.size
  var band = Band {
    start,
    end,
    bundles: Bundles {
      first_node: proof_only(start.nodes),
      has_weights: proof_only(L.Kept.is_given),
    },
    direct: [],
    relayed: [],
    links: proof_only(buckets.path[start.links..end.links]),
  }

  var bundler = Bundler.new(link_count), first = 0
  band.bundles.sources.reserve_exact(link_count)
  if L.Kept.is_given { band.bundles.weights.reserve_exact(link_count) }
  for block, last in sorted.ends {
    invariant first == (sorted.ends.get(block - 1) else 0) and 0 <= first <= link_count

    // Weighted links are all relayed, since what's sent in all is only known once they're added up.
    is_direct = not L.Kept.is_given
      and (block == start.nodes / block_size or last - first >= min_direct_links)
    while first < last {
      invariant bundler.is_clear() and band.has_runs_of(sorted.whole[..first])
      decreases last - first

      next = min(first + max_run_links, last)
      band.add_run(
        block,
        sorted.links[first..next],
        is_direct,
        edit bundler,
        proof_only(sorted.whole[first..next]),
      )
      first = next
    }
  }

  band.bundles.targets.shrink_to_fit()
  band
}

fn Band.add_run<W: KeptWeight>(
  edit self,
  block: Size,
  links: [ShortLink<W>],
  is_direct: Bool,
  edit bundler: Bundler,
  whole: ProofOnly<List<WeightedLink>>,
) {
  proved require bundler.is_clear() and stand_for(links, whole, block, @bundles.first_node)
  proved require every run in @runs() { @bundles.holds(run) }
  proved require @is_weighted(W.is_given) and not (W.is_given and is_direct)

  claim bundler.is_clear() and @bundles.first_node == old @bundles.first_node
  claim @is_weighted(W.is_given)
  claim every run in @runs() { @bundles.holds(run) }
  claim is_permutation(links_of_runs(@runs()), links_of_runs((old self).runs()) + whole)

  run = @bundles.add(block, links, edit bundler, whole)
  prove every earlier in @runs() { @bundles.holds(earlier) }

  if is_direct { @direct.push(run) } else { @relayed.push(Relayed { run }) }
}

fn sort_links<L: AnyLink>(
  buckets: Buckets<L>,
  starts: [Size],
  start: Cut,
  end: Cut,
) -> Sorted<L.Kept> {
  require start.links <= end.links
  proved require is_stretch(start, end, buckets, starts)

  spec own = buckets.path[start.links..end.links]
  claim result.is_by_block(start.nodes) and is_permutation(result.whole, own)

  bounds =
    List.filled_by(end.nodes - start.nodes + 1, i => max(starts[start.nodes + i] - start.links, 0))
  prove every i, bound in bounds { bound == own.count(link => link.to - start.nodes < i) } by {
    count_between(buckets.path, start, end, i)
  }

  var sorter = Sorter<L.Kept>.new(
    start.nodes,
    bounds,
    end.links - start.links,
    starts.size - 1,
    proof_only(own),
  )
  buckets.feed(start, end, edit sorter)
  sorter.finish()
}
