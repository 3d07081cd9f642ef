#!/bin/sh
# Runs long rehearsals and large wirings through `live`.
set -eu

centre() { awk -f "$(dirname "$0")/centre.awk" "$@"; }
centre > centre

# 3,000 keys and releases on lines and feeds have 5 ms each, although 200,000 other keys were
# pressed first. The ports then hear what `show` says for a file that has the keys that are left.
centre -v presses=200000 > presses
centre -v cues=1500 | head -n 2995 > cues
ports=$(awk '$1 == "feed" { print $6 }' centre)
{ cat presses cues; printf 'show %s\n' $ports; } > events
timeout 15 "$PROGRAM" live centre < events > out
[ "$(grep -cE '^(key|release) ' out)" -eq 202995 ]

{ cat centre presses; grep '^key' cues | tail -n 5; } > edited
"$PROGRAM" show edited $(printf ' --port %s' $ports) > shown
tail -n "$(wc -l < shown)" out | cmp - shown

# 2,000 moves of ports have 5 ms each. The ports then hear what `show` says for the edited file.
awk -f "$(dirname "$0")/moves.awk" -v moves=2000 centre > moves
{ cat moves; printf 'show %s\n' $ports; } > events
timeout 10 "$PROGRAM" live centre < events > out
[ "$(grep -c '^move ' out)" -eq 2000 ]

awk 'NR == FNR { gone["join " $2 " " $3]; next } !($0 in gone)' moves centre > edited
awk '{ print "join", $2, $4 }' moves >> edited
"$PROGRAM" show edited $(printf ' --port %s' $ports) > shown
tail -n "$(wc -l < shown)" out | cmp - shown

# Joining two productions changes what half of the centre hears. Each port's gains are just the
# sources that are new in its set, and parting them loses the same.
join='studio-line-000 gallery-line-001'
printf 'join %s\nleave %s\n' "$join" "$join" | "$PROGRAM" live centre > out
sets() { "$PROGRAM" show - | grep -v '^ ' | tr -d ','; }
sets < centre > before
{ cat centre; echo "join $join"; } | sets | awk '{
  getline line < "before"
  split("", had)
  for (i = split(line, words); i > 4; i--) had[words[i]] = 1
  for (i = 5; i <= NF; i++) if (!($i in had)) print $1, $i
}' > new
[ "$(wc -l < new)" -gt 1000000 ]
awk '$2 == "gains" { print $1, $3 }' out | cmp - new
awk '$2 == "loses" { print $1, $3 }' out | cmp - new

# 200,000 lines, each nested in the one before, are parted in the middle and joined one way.
awk 'BEGIN {
  print "port top\nport bottom\nline l0\njoin top l0"
  for (i = 1; i < 200000; i++) print "line l" i "\njoin l" i " l" i - 1
  print "join bottom l199999"
}' > deep
printf 'leave l100001 l100000\nlisten l100001 l100000\n' | timeout 60 "$PROGRAM" live deep > out
[ "$(cat out)" = 'leave l100001 l100000: 2 changes
  top loses bottom
  bottom loses top
listen l100001 l100000: 1 change
  bottom gains top' ]

# Its lower half is moved to the top, where both ports still hear each other.
echo 'move l100001 l100000 l0' | timeout 60 "$PROGRAM" live deep > out
[ "$(cat out)" = 'move l100001 l100000 l0: no change' ]
