#!/bin/bash
# Times the jobs of a large broadcast centre: PROGRAM=tmp/reach slow/load.sh
set -eu -o pipefail

centre=$(dirname "$0")/../test/centre.awk
work=$(mktemp -d)
trap 'rm -r "$work"' EXIT
awk -f "$centre" > "$work/wiring"
awk -f "$centre" -v presses=1000 > "$work/presses"

TIMEFORMAT='%R s for the full report, 10 times, into /dev/null'
time for _ in {1..10}; do "$PROGRAM" show "$work/wiring" > /dev/null; done

TIMEFORMAT='%R s for the full report, 10 times, into a pipe'
time for _ in {1..10}; do "$PROGRAM" show "$work/wiring" | cat > /dev/null; done

TIMEFORMAT='%R s for 1,000 live keys and releases on lines and feeds'
awk -f "$centre" -v cues=500 > "$work/cues"
time "$PROGRAM" live "$work/wiring" < "$work/cues" > /dev/null

TIMEFORMAT='%R s for 1,000 live moves of ports'
awk -f "$(dirname "$centre")/moves.awk" -v moves=1000 "$work/wiring" > "$work/moves"
time "$PROGRAM" live "$work/wiring" < "$work/moves" > /dev/null

TIMEFORMAT='%R s for one port, after each of 1,000 key presses'
time while read -r key talker listener; do
  echo "$key $talker $listener" >> "$work/wiring"
  "$PROGRAM" show "$work/wiring" --port "$listener" > /dev/null
done < "$work/presses"

"$PROGRAM" bench --ports 4096 --time 1s |
  awk 'NR == 2 { printf "%.3f s for the closure of 4,096 ports, 10,000 times\n", $4 / 100 }'
