#!/bin/sh
# A caller can release a program that prepares a graph and starts a walk in each way. Proving the
# other calls takes too long for the gate, so they're in slow/release.sh.
set -e
. test/helpers/release.sh

whole='[1000000000000000000]'
expect_release "$whole" "$whole" "$whole" "$whole" <<'END'
import search/linkrank { Graph, Walk, WeightedFavorite }

fn main() {
  graph = Graph.new(1, [])
  favorites = [WeightedFavorite { node: 0, weight: 2 }]
  Console.print("{Walk.new(graph).scores()}")
  Console.print("{Walk.new_from(graph, [7]).scores()}")
  Console.print("{Walk.favoring(graph, favorites).scores()}")
  Console.print("{Walk.favoring_from(graph, [7], favorites).scores()}")
}
END
