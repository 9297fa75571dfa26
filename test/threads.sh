#!/bin/sh
# Stet's own tests run parallel loops in order, so this is where real threads are tried. Every round
# has to give the same scores, with the same total, on any number of threads and pieces.
set -e

for shape in crawl web giants even hub "two crawl" "mixed hub" "both giants"; do
  expected=$(STET_CORES=1 "$PROGRAM" $shape 100003 1000000 12 1)
  test "$(echo "$expected" | grep -c 'total 1000000000000000000,')" = 12

  for threads in 1 2 3 4 8; do
    for pieces in "" $threads 1009; do
      found=$(STET_CORES=$threads "$PROGRAM" $shape 100003 1000000 12 $pieces)
      if [ "$found" != "$expected" ]; then
        echo "$shape differs on $threads threads, with ${pieces:-the usual} pieces" >&2
        exit 1
      fi
    done
  done
done

# This is large enough that the limit on a piece's size decides how many there are.
large() { STET_CORES=$1 "$PROGRAM" web 2000000 32000000 3 $2; }
expected=$(large 2 7)
found=$(large 4)
test "$found" = "$expected"

# These graphs have several blocks, so they use relays. The answers come from the first version of
# the package, which added up one link at a time.
same_as_before() {
  for threads in 1 4; do
    test "$(STET_CORES=$threads "$PROGRAM" $1 300007 4000000 | cksum)" = "$2"
  done
}

same_as_before crawl '1461200715 154'
same_as_before web '3180349344 154'
same_as_before giants '2215749325 154'
same_as_before even '228744960 154'
same_as_before hub '743998466 154'
