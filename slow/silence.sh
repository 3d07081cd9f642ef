#!/bin/sh
# Checks the proofs, and not the program: a copy that silences ports with loopback, as they talk or
# as they cut in, must not prove. It takes a few minutes.
set -eu

cd "$(dirname "$0")/.."
work=$(mktemp -d)
trap 'rm -r "$work"' EXIT

# Edits one file of a fresh copy, and expects that copy to compile, but to have a claim that fails.
expect_caught() (
  file=$1 edit=$2 copy=$(mktemp -d "$work/XXXXXX")
  cp -R package.stet examples proofs src "$copy"
  sed "$edit" "$file" > "$copy/$file"
  if cmp -s "$file" "$copy/$file"; then
    echo "this edit no longer applies to $file: $edit"
    exit 1
  fi

  cd "$copy"
  stet check > log 2>&1 || { cat log; exit 1; }
  if stet prove > log 2>&1; then
    echo "every proof passes after this edit of $file: $edit"
    exit 1
  fi

  tail -n 1 log
)

expect_caught src/matrix.stet \
  's/and @ports\[port\].is_listen_only)$/and (@ports[port].is_listen_only or @ports[port].has_loopback))/'
expect_caught src/wiring.stet \
  's/feed.is_interrupted = true/feed.is_interrupted |= not @matrix.ports[talker].has_loopback/'
