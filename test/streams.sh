#!/bin/sh
# A failed read or lost output has its own exit code, and never passes for an answer.
set -eu

# Runs the program, and expects this exit code and a message that has these words.
expect_failure() {
  expected=$1 words=$2 code=0
  shift 2
  "$PROGRAM" "$@" 2> err || code=$?
  [ $code = "$expected" ]
  grep -qF "$words" err
}

echo 'port a' > small
awk -f "$(dirname "$0")/centre.awk" > large

mkdir folder
expect_failure 2 "it's a folder" show folder > out
expect_failure 2 "it's a folder" show - < folder >> out
[ ! -s out ]

# A short report is lost at its end, and a long one on the way.
expect_failure 3 'the output is incomplete' show small > /dev/full
expect_failure 3 'the output is incomplete' show large > /dev/full
expect_failure 3 'the output is incomplete' bench -n 1 --time 0s > /dev/full

{ "$PROGRAM" show large 2> err || echo $? > code; } | head -n 1 > out
[ "$(cat code)" = 141 ]
[ ! -s err ]
