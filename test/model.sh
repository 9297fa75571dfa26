#!/bin/sh
# The built program, on real threads, has to give the rounds that are saved in test/expected/.
# src/bench/main.tests checks that those are the plain model's.
set -e

# The graphs have exactly three blocks. One piece reads other blocks directly, and many use relays.
for threads in 1 4; do
  for pieces in 1 7 ""; do
    for shape in crawl web giants even hub; do
      STET_CORES=$threads "$PROGRAM" $shape 196608 1500000 3 $pieces
    done | diff test/expected/rounds.txt -

    for shape in crawl web giants even hub; do
      STET_CORES=$threads "$PROGRAM" both $shape 196608 1500000 3 $pieces
    done | diff test/expected/weighted_rounds.txt -
  done
done
