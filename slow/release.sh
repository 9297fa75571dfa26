#!/bin/sh
# A caller's release proves the package's claims again, and can fail where the package's own proof
# passes. Which claims it proves depends on the calls that it makes, so each is tried by itself. This
# takes a few minutes, so the gate doesn't run it.
set -e
. test/helpers/release.sh

for example in $readme_examples; do
  readme_block stet "$example" | expect_release "$(readme_block text "$example")"
done

expect_release 0 '[1000000000000000000]' <<'END'
import search/linkrank { Graph, Walk }

fn main() {
  graph = Graph.new(1, [])
  var walk = Walk.new(graph)
  Console.print("{walk.step()}")
  Console.print("{walk.scores()}")
}
END

# Releases a program that prints one expression, for each kind of graph.
expect_call() {
  echo "$1" >> "$scratch/calls"
  for make in Graph.new Graph.weighted; do
    expect_release "$2" <<END
import search/linkrank

fn main() {
  graph = linkrank.$make(1, [])
  ${3:-}
  Console.print("{$1}")
}
END
  done
}

whole='[1000000000000000000]'
favorites='[linkrank.WeightedFavorite { node: 0, weight: 2 }]'
expect_call 'graph.node_count()' 1
expect_call 'graph.link_count()' 0
expect_call 'graph.piece_sizes()' '[1]'
expect_call 'linkrank.best_first([graph.node_count(), 7])' '[1, 0]'
expect_call 'linkrank.rank(graph).scores' "$whole"
expect_call 'linkrank.rank_from(graph, [7]).scores' "$whole"
expect_call "linkrank.rank_favoring(graph, $favorites).scores" "$whole"
expect_call "linkrank.rank_favoring_from(graph, [7], $favorites).scores" "$whole"
expect_call 'linkrank.Walk.new(graph).rounds' 0
expect_call 'linkrank.Walk.new_from(graph, [7]).rounds' 0
expect_call "linkrank.Walk.favoring(graph, $favorites).rounds" 0
expect_call "linkrank.Walk.favoring_from(graph, [7], $favorites).rounds" 0
expect_call 'walk.scores()' "$whole" 'walk = linkrank.Walk.new(graph)'
expect_call 'walk.step()' 0 'var walk = linkrank.Walk.new(graph)'
expect_call 'walk.converge()' 0 'var walk = linkrank.Walk.new(graph)'

# A public call that's added later has to be added above too.
echo 'Graph.new( Graph.weighted(' >> "$scratch/calls"
for name in $(sed -n 's/^pub fn \([A-Za-z_.]*\)(.*/\1/p' linkrank.stet graph.stet walk.stet); do
  if ! grep -qiF "$name(" "$scratch/calls"; then
    echo "no release calls $name" >&2
    exit 1
  fi
done

# A caller can prove claims of its own from those on the public calls.
expect_release 1 1 <<'END'
import search/linkrank { Graph, Limits, Link, Options, Ranking, Walk, total_score }

fn prepared(node_count: Int, links: [Link]) -> Graph {
  claim succeeds
    == (1 <= node_count < 1 << 32 and links.all(link => max(link.from, link.to) < node_count))
  claim if succeeds { result.node_count() == node_count and result.link_count() == links.size }

  Graph.new(node_count, links)
}

fn ranked(graph: Graph, limits: Limits) -> Ranking {
  claim never fails linkrank.Problem
  claim if succeeds {
    result.scores.size == graph.node_count()
      and result.scores.sum() == total_score
      and result.change <= limits.tolerance
      and 1 <= result.rounds <= limits.max_rounds
  }

  linkrank.rank(graph, Options {}, limits)
}

fn walked(graph: Graph, limits: Limits) -> (Int, Int) {
  claim if succeeds { 1 <= result.0 <= limits.max_rounds and result.1 <= limits.tolerance }

  var walk = Walk.new(graph)
  change = walk.converge(limits)
  (walk.rounds, change)
}

fn main() {
  graph = prepared(1, [])
  Console.print("{ranked(graph, Limits {}).rounds}")
  Console.print("{walked(graph, Limits {}).0}")
}
END

# A function that main never calls is proved too, and knows nothing of where its graph came from.
expect_release unused <<'END'
import search/linkrank { Graph, Ranking }

pub fn ranking_of(graph: Graph) -> Ranking { linkrank.rank(graph) }

fn main() { Console.print("unused") }
END
