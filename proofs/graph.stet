// The terms for a graph's degrees and relays.
part of graph

spec fn stored_degree(out_degrees: [u8], large_degrees: Map<Int, Size>, node: Int) -> Int {
  stored = out_degrees.get(node) else 0
  if stored < many_links { stored } else { large_degrees.get(node) else 0 }
}

// Whether two bands differ only in where their relayed totals go.
spec fn are_alike(band: Band, other: Band) -> Bool {
  identical(band, Band { ..other, relayed: band.relayed }) and identical(band.runs(), other.runs())
}

internal spec fn relayed_at(bands: [Band], place: (Int, Int)) -> Relayed? {
  if bands.get(place.0) is some(band) { band.relayed.get(place.1) } else { none }
}

// Whether a relay's runs are from its own block, and their totals follow one another in its outbox.
internal spec fn Relay.is_for(self, block: Int, bands: [Band]) -> Bool {
  every n, place in @runs {
    relayed_at(bands, place) is some(relayed)
      and relayed.run.block == block
      and relayed.at + relayed.run.size <= @size
      and every m in 0..n {
        relayed_at(bands, @runs[m]) is some(earlier) and earlier.at + earlier.run.size <= relayed.at
      }
  }
}

// Whether the relays have just the runs that come before run i of band k.
spec fn are_planned(relays: [Relay], bands: [Band], k: Int, i: Int) -> Bool {
  (every block, relay in relays {
    relay.is_for(block, bands)
      and every place in relay.runs { place.0 < k or (place.0 == k and place.1 < i) }
  })
    and every j, band in bands {
      every n, relayed in band.relayed {
        if j < k or (j == k and n < i) {
          relays.get(relayed.run.block) is some(relay) and relay.runs.has((j, n))
        }
      }
    }
}
