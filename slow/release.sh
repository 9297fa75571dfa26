#!/bin/sh
# A caller's release proves the package's claims again, and can fail where the package's own proof
# passes. This takes a few minutes, so the gate doesn't run it.
set -e
. test/helpers/release.sh

readme_example() {
  awk -v wanted="$1" '/^```/ { inside = /stet/ && ++seen == wanted; next } inside' README.md
}

readme_example 1 | expect_release \
  '0: 415282392126794994' '2: 299003322158919206' '1: 166112956802230158' '3: 119601328912055642'
readme_example 2 | expect_release '[0, 2, 1, 3]'
readme_example 3 | expect_release '[2, 0, 1, 3]'

expect_release 0 '[1000000000000000000]' <<'END'
import search/linkrank { Graph, Walk }

fn main() {
  graph = Graph.new(1, [])
  var walk = Walk.new(graph)
  Console.print("{walk.step()}")
  Console.print("{walk.scores()}")
}
END
