// The terms and lemmas for a graph's degrees, its relays, and how its links are shared out.
part of graph

spec fn stored_degree(out_degrees: [u8], large_degrees: Map<Int, Size>, node: Int) -> Int {
  stored = out_degrees.get(node) else 0
  if stored < many_links { stored } else { large_degrees.get(node) else 0 }
}

// Whether two bands differ only in where their relayed totals go.
spec fn are_alike(band: Band, other: Band) -> Bool {
  identical(band, Band { ..other, relayed: band.relayed }) and identical(band.runs(), other.runs())
}

internal spec fn relayed_at(bands: [Band], place: RunPlace) -> Relayed? {
  if bands.get(place.band) is some(band) { band.relayed.get(place.index) } else { none }
}

// Whether a relay's runs are from its own block, name it, and have totals that follow one another.
internal spec fn Relay.is_for(self, block: Int, number: Int, bands: [Band]) -> Bool {
  every n, place in @runs {
    relayed_at(bands, place) is some(relayed)
      and relayed.run.block == block
      and relayed.relay == number
      and relayed.at + relayed.run.size <= @size
      and every m in 0..n {
        relayed_at(bands, @runs[m]) is some(earlier) and earlier.at + earlier.run.size <= relayed.at
      }
  }
}

internal spec fn Relay.has_run(self, k: Int, i: Int) -> Bool {
  @runs.any(place => place.band == k and place.index == i)
}

// Whether the relays have just the runs that come before run i of band k.
spec fn are_planned(relays: [List<Relay>], bands: [Band], k: Int, i: Int) -> Bool {
  (every block, own in relays {
    every number, relay in own {
      relay.is_for(block, number, bands)
        and every place in relay.runs { place.band < k or (place.band == k and place.index < i) }
    }
  })
    and every j, band in bands {
      every n, relayed in band.relayed {
        if j < k or (j == k and n < i) {
          relays.get(relayed.run.block) is some(own)
            and own.get(relayed.relay) is some(relay)
            and relay.has_run(j, n)
        }
      }
    }
}

// How many links a relay adds up.
spec fn Relay.links_in(self, bands: [Band]) -> Int { @runs.sum(place => links_at(bands, place)) }

spec fn links_at(bands: [Band], place: RunPlace) -> Int {
  if relayed_at(bands, place) is some(relayed) { relayed.run.contents.links.size } else { 0 }
}

// The most links that one thread may be handed at once: a piece's worth, unless that's tiny.
spec fn fair_share(cuts: [Cut]) -> Int {
  if cuts.size < 2 { return 0 }
  max(position(cuts[cuts.size - 1]) / (cuts.size - 1) + 1, min_piece_items)
}

// Whether each relay knows how many links it has, and that's at most `max_links`.
spec fn are_counted(relays: [List<Relay>], bands: [Band], max_links: Int) -> Bool {
  every own in relays {
    every relay in own { relay.links_in(bands) == relay.link_count <= max_links }
  }
}

proof fn bands_are_fair(bands: [Band], cuts: [Cut]) {
  require merge_path.are_even(cuts), cover_path(bands, cuts)
  require every band in bands { band.start.links <= band.end.links }

  claim every band in bands { band.end.links - band.start.links <= fair_share(cuts) } by {
    prove every j in 0..bands.size {
      every k in 0..=j { position(bands[k].end) <= position(bands[j].end) }
    }

    is_in_one_piece(band, cuts, cuts.size - 1)
  }
}

// A band that ends by cut n, and has no cut inside it, lies within one of the first n pieces.
proof fn is_in_one_piece(band: Band, cuts: [Cut], n: Int) {
  require merge_path.are_even(cuts), is_uncut(band.start, band.end, cuts)
  require 0 < n < cuts.size, position(band.end) <= position(cuts[n])

  claim band.end.links - band.start.links <= fair_share(cuts)

  if n > 1 and position(band.end) <= position(cuts[n - 1]) { is_in_one_piece(band, cuts, n - 1) }
}

// What band k's relayed run i carries. A proof's numbers have no limit, and needn't fit a RunPlace.
internal spec fn flow_at(bands: [Band], k: Int, i: Int, senders: [Sender]) -> Int {
  opaque

  band = bands.get(k) else return 0
  relayed = band.relayed.get(i) else return 0
  flow(relayed.run.contents.links, senders)
}

internal spec fn flow_of_runs(runs: [RunPlace], bands: [Band], senders: [Sender]) -> Int {
  runs.sum(place => flow_at(bands, place.band, place.index, senders))
}

internal spec fn flow_of_block(relays: [Relay], bands: [Band], senders: [Sender]) -> Int {
  relays.sum(relay => flow_of_runs(relay.runs, bands, senders))
}

internal spec fn flow_of_relays(relays: [List<Relay>], bands: [Band], senders: [Sender]) -> Int {
  relays.sum(own => flow_of_block(own, bands, senders))
}

// What band k's first n relayed runs carry.
internal spec fn flow_in_band(bands: [Band], k: Int, n: Int, senders: [Sender]) -> Int {
  if n <= 0 {
    0
  } else {
    flow_in_band(bands, k, n - 1, senders) + flow_at(bands, k, n - 1, senders)
  }
}

// What the relayed runs of the first k bands carry.
internal spec fn flow_before(bands: [Band], k: Int, senders: [Sender]) -> Int {
  if k <= 0 { return 0 }
  band = bands.get(k - 1) else return 0
  flow_before(bands, k - 1, senders) + flow_in_band(bands, k - 1, band.relayed.size, senders)
}

spec fn relayed_flow(bands: [Band], senders: [Sender]) -> Int {
  flow_before(bands, bands.size, senders)
}

// Whether the relays carry what the runs before run i of band k do.
spec fn have_flows(relays: [List<Relay>], bands: [Band], k: Int, i: Int) -> Bool {
  every senders: List<Sender> {
    flow_of_relays(relays, bands, senders)
      == flow_before(bands, k, senders) + flow_in_band(bands, k, i, senders)
  }
}

proof fn flows_are_alike(relays: [List<Relay>], bands: [Band], others: [Band], senders: [Sender]) {
  require bands.size == others.size, every k, band in bands { are_alike(band, others[k]) }

  claim flow_of_relays(relays, bands, senders) == flow_of_relays(relays, others, senders)
  claim relayed_flow(bands, senders) == relayed_flow(others, senders)

  prove every k: Int {
    every i: Int {
      flow_at(bands, k, i, senders) == flow_at(others, k, i, senders)
    }
  }

  prove every k, band in bands {
    every n in 0..=band.relayed.size {
      flow_in_band(bands, k, n, senders) == flow_in_band(others, k, n, senders)
    }
  }
}
