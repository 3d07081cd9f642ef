#!/bin/sh
# A failed read or lost output has its own exit code, and never passes for an answer.
set -eu

# Runs the program, and expects this exit code and a message that has these words.
expect_failure() {
  expected=$1 words=$2 code=0
  shift 2
  "$PROGRAM" "$@" 2> err || code=$?
  [ $code = "$expected" ]
  grep -qF "$words" err
}

echo 'port a' > small
awk -f "$(dirname "$0")/centre.awk" > large

mkdir folder
expect_failure 2 "it's a folder" show folder > out
expect_failure 2 "it's a folder" show - < folder >> out
[ ! -s out ]

# A short report is lost at its end, and a long one on the way.
expect_failure 3 'the output is incomplete' show small > /dev/full
expect_failure 3 'the output is incomplete' show large > /dev/full
expect_failure 3 'the output is incomplete' bench -n 1 --time 0s > /dev/full

{ "$PROGRAM" show large 2> err || echo $? > code; } | head -n 1 > out
[ "$(cat code)" = 141 ]
[ ! -s err ]

# `live` ends in the same ways, even after a refused event, and however much input is left.
expect_failure 2 "it's a folder" live folder < /dev/null > out
expect_failure 2 "it's a folder" live small < folder >> out
[ ! -s out ]
yes 'show a' | expect_failure 3 'the output is incomplete' live small > /dev/full
echo 'show nobody' | expect_failure 3 'the output is incomplete' live small > /dev/full

rm code
yes 'show a' | { "$PROGRAM" live small 2> err || echo $? > code; } | head -n 1 > out
[ "$(cat code)" = 141 ]
[ ! -s err ]

# A panel waits for each answer before it sends the next event. FILE is a pipe here too.
mkfifo wiring events answers
timeout 60 "$PROGRAM" live wiring < events > answers &
live=$!
exec 3> events 4< answers
timeout 60 cp small wiring
ask() {
  printf "$1" >&3
  read -r answer <&4
  [ "$answer" = "$2" ]
}

ask 'x\n' "line 1 refused: \"x\" isn't one of key, release, join, listen, leave, move, show"
ask 'show a\n# and then half of a line\nsho' 'a hears no sources'
ask 'w a\n' 'a hears no sources'
exec 3>&-
code=0
wait $live || code=$?
[ $code = 1 ]

# Lost output ends it at once, while the panel is still connected.
timeout 60 "$PROGRAM" live small < events > /dev/full 2> err &
live=$!
exec 3> events
echo 'show a' >&3
wait $live || code=$?
[ $code = 3 ]
