#!/bin/sh
# Stet's own tests run parallel loops in order, so this is where real threads are tried. Every round
# has to give the same scores, with the same total, on any number of threads and pieces.
set -e

for shape in crawl web giants even hub; do
  expected=$(STET_CORES=1 "$PROGRAM" $shape 100003 1000000 12 1)
  test "$(echo "$expected" | grep -c 'total 1000000000000000000,')" = 12

  for threads in 1 2 3 4 8; do
    for pieces in "" $threads 1009; do
      found=$(STET_CORES=$threads "$PROGRAM" $shape 100003 1000000 12 $pieces)
      if [ "$found" != "$expected" ]; then
        echo "$shape differs on $threads threads, with ${pieces:-the usual} pieces" >&2
        exit 1
      fi
    done
  done
done

# This is large enough that the limit on a piece's size decides how many there are.
large() { STET_CORES=$1 "$PROGRAM" web 2000000 32000000 3 $2; }
expected=$(large 2 7)
found=$(large 4)
test "$found" = "$expected"
