#!/bin/sh
# Runs large wirings through the built program.
set -eu

# 3,000 ports on 300 lines that all nest in one. Each port has a line for its set, and one for each
# of the 2,999 others.
awk 'BEGIN {
  print "line all"
  for (i = 0; i < 300; i++) print "line l" i "\njoin l" i " all"
  for (i = 0; i < 3000; i++) print "port p" i "\njoin p" i " l" i % 300
}' > wide
[ "$("$PROGRAM" show wide | wc -l)" -eq 9000000 ]
"$PROGRAM" show wide --port p2999 > out
grep -qx '  p0 -> l0 -> all -> l299 -> p2999' out
grep -qx '  p299 -> l299 -> p2999' out

# 200,000 lines, each nested in the one before, with a port at each end. A recursive search would
# run out of stack here, and keeping every hop's whole path would take all of the memory.
awk 'BEGIN {
  print "port top\nport bottom\nline l0\njoin top l0"
  for (i = 1; i < 200000; i++) print "line l" i "\njoin l" i " l" i - 1
  print "join bottom l199999"
}' > deep
timeout 60 "$PROGRAM" show deep > out
[ "$(grep hears out)" = 'top hears 1 source: bottom
bottom hears 1 source: top' ]
[ "$(grep -o -- '->' out | wc -l)" -eq 400002 ]

# The same chain is now the programme of 20,000 feeds to one more port, and all are cut into. A
# search for each feed would take minutes. Then the port also listens to the chain's far end.
awk 'BEGIN {
  print "port desk\nport anna"
  for (i = 0; i < 20000; i++) print "feed f" i " from l0 to anna\nkey desk f" i
}' >> deep
timeout 60 "$PROGRAM" show deep --port anna > out
grep -qx '  top -> l0 -> f0 (dimmed) -> anna' out
[ "$(grep -c '(dimmed)' out)" -eq 2 ]
echo 'listen anna l199999' >> deep
timeout 60 "$PROGRAM" show deep --port anna > out
[ "$(grep -c '(dimmed)' out)" -eq 0 ]
[ "$(grep '^  top' out | grep -o -- '->' | wc -l)" -eq 200001 ]

# A large broadcast centre's whole report, from a file and from a pipe. The sum is of a report
# whose paths were checked by a separate program.
awk -f "$(dirname "$0")/centre.awk" > centre
[ "$("$PROGRAM" show centre | cksum)" = '2494686035 463736856' ]
[ "$(cat centre | "$PROGRAM" show - | cksum)" = '2494686035 463736856' ]

# 70,000 ports, each keyed by the next, which is more than the reader makes room for.
awk 'BEGIN {
  for (i = 0; i < 70000; i++) print "port p" i
  for (i = 1; i < 70000; i++) print "key p" i " p" i - 1
}' > sparse
"$PROGRAM" show sparse > out
[ "$(grep -c 'hears 1 source' out)" -eq 69999 ]
grep -qx '  p69999 -> p69998' out
