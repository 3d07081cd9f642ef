#!/bin/sh
# Runs the benchmark on the real clock, at its usual sizes and at both ends of its range.
set -eu

# Prints the first column of the table in the file `out`, if its other lines are as they should be.
sizes_timed() {
  [ "$(tail -n 1 out)" = 'Both methods gave identical sets for every port.' ]
  grep -E '^( *[0-9]+){3}( +[0-9.]+ us){2} +[0-9.]+x$' out | awk '{ printf "%s ", $1 }'
}

"$PROGRAM" bench --time 20ms > out
cat out
[ "$(sizes_timed)" = '64 256 1024 4096 ' ]

# Each time is under its own method. At this size the closure is hundreds of times as fast.
awk '$1 == 4096 { exit !($4 < $6) }' out

"$PROGRAM" bench -n 1 -n 10000 --seed -7 --time 0s > out
cat out
[ "$(sizes_timed)" = '1 10000 ' ]

for ports in 0 10001; do
  code=0
  "$PROGRAM" bench -n $ports 2> err || code=$?
  [ $code = 2 ]
  grep -qF -- '--ports must be 1 to 10000' err
done
