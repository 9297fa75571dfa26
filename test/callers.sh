#!/bin/sh
# What a caller's program may and may not say.
set -e
mkdir -p tmp

# A program that gives no saved scores can name every case, field and failure that it meets. A new
# one, such as a `Problem` for bad saved scores, would stop this from compiling.
cat > tmp/exhaustive_caller.stet <<'END'
import linkrank { Graph, Link, NotConverged, Options, Problem, Ranking, Walk }

pub fn count(link: Link, options: Options, problem: Problem) -> Int {
  Link { from, to } = link
  Options { restart_chance: _, favorites } = options
  listed = match favorites {
    :everyone => 0
    :only(nodes) => nodes.size
  }

  match problem {
    :no_nodes | :no_favorites => listed
    :too_many_nodes(_) | :bad_link(_) | :bad_favorite(_) => max(from, to)
  }
}

pub fn start(graph: Graph, options: Options, has_weights: Bool) -> Walk fails Problem {
  if has_weights { Walk.favoring(graph, []) } else { Walk.new(graph, options) }
}

pub fn finish(graph: Graph, has_weights: Bool) -> Ranking fails Problem | NotConverged {
  if has_weights { linkrank.rank_favoring(graph, []) } else { linkrank.rank(graph) }
}
END
stet check tmp/exhaustive_caller.stet

compiles() {
  printf 'import linkrank\n\npub const given = linkrank.%s\n' "$1" > tmp/weighted_caller.stet
  stet check tmp/weighted_caller.stet > /dev/null 2>&1
}

for start in 'WeightedLink { from: 0, to: 0,' 'WeightedFavorite { node: 0,'; do
  compiles "$start weight: 1_000_000 }"
  for weight in -1 1_000_001; do
    if compiles "$start weight: $weight }"; then
      echo "a weight of $weight was accepted" >&2
      exit 1
    fi
  done
done
