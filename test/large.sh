#!/bin/sh
# Runs large wirings through the built program.
set -eu

# 3,000 ports on 300 lines that all nest in one. Each port has a line for its set, and one for each
# of the 2,999 others.
awk 'BEGIN {
  print "line all"
  for (i = 0; i < 300; i++) print "line l" i "\njoin l" i " all"
  for (i = 0; i < 3000; i++) print "port p" i "\njoin p" i " l" i % 300
}' > wide
[ "$("$PROGRAM" show wide | wc -l)" -eq 9000000 ]
"$PROGRAM" show wide --port p2999 > out
grep -qx '  p0 -> l0 -> all -> l299 -> p2999' out
grep -qx '  p299 -> l299 -> p2999' out

# 200,000 lines, each nested in the one before, with a port at each end. A recursive search would
# run out of stack here, and a closure that moved sound one line in each sweep would take minutes.
awk 'BEGIN {
  print "port top\nport bottom\nline l0\njoin top l0"
  for (i = 1; i < 200000; i++) print "line l" i "\njoin l" i " l" i - 1
  print "join bottom l199999"
}' > deep
timeout 60 "$PROGRAM" show deep > out
[ "$(grep hears out)" = 'top hears 1 source: bottom
bottom hears 1 source: top' ]
[ "$(grep -o -- '->' out | wc -l)" -eq 400002 ]
