#!/bin/sh
# Tests the output and exit codes of the built program, $PROGRAM. It runs in an empty folder.
set -eu

# Runs a command, saves what it prints in the files out and err, and checks its exit code.
expect_exit() {
  expected_code=$1
  shift
  code=0
  "$@" > out 2> err || code=$?
  if [ "$code" != "$expected_code" ]; then
    echo "$*: expected exit code $expected_code, but got $code: $(cat err)"
    exit 1
  fi
}

expect_text() {
  grep -qF -- "$2" "$1" || { echo "expected '$2' in $1, but got: $(cat "$1")"; exit 1; }
}

examples=$(dirname "$0")/../examples

expect_exit 0 "$PROGRAM" "$examples/campus.net"
expect_text out 'blocked: 20:1 30:8 40:2 50:2'
expect_text out 'root 20: 20 30 40 50'
expect_text out 'all settle on the same links'

expect_exit 1 "$PROGRAM" "$examples/campus.net" --new 50 --mistake count-hops
expect_text out 'The first differing port is 30:2, after step 1.'
expect_text out 'switch 50 claims root 10 at cost 1, where the rules give root 10 at cost 100'

expect_exit 0 "$PROGRAM" --new 2 --new 4 < "$examples/square.net"
expect_text out 'With 2, 4 new: the same ports as the old'

expect_exit 2 "$PROGRAM" missing
expect_text err 'no such file or folder'

expect_exit 2 "$PROGRAM" "$examples/square.net" --mistake nonsense
expect_text err 'has to be one of count-hops, skip-tie-breaks, never-block'

if [ -w /dev/full ]; then
  expect_exit 2 sh -c '"$PROGRAM" "$1" > /dev/full' sh "$examples/square.net"
  expect_text err 'the output is incomplete'
fi

# This report is too long for a pipe to hold.
{ echo 'switch 1'; seq 30000 | sed 's/^/wait /'; } > long.net
expect_exit 141 bash -o pipefail -c '"$PROGRAM" long.net | head -n 1'
test ! -s err

expect_exit 0 "$PROGRAM" --help
expect_text out usage
