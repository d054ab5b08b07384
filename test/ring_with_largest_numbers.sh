#!/bin/sh
# Replaces 150 switches one at a time, in a ring with the dearest cables and the highest identifier.
set -eu

count=150
top=9223372036854775807
{
  echo "switch $(seq -s ' ' 1 $((count - 1))) $top"
  for id in $(seq 1 $((count - 2))); do echo "cable $id:2 $((id + 1)):1 cost 4294967295"; done
  echo "cable $((count - 1)):2 $top:1 cost 4294967295"
  echo "cable $top:2 1:1 cost 4294967295"
  echo "restart 1"
  echo "cut 1:1, cut 1:2"
  echo "send 2 $top"
} > ring.net

"$PROGRAM" ring.net > out
grep -qx '  blocked: 76:2' out
grep -q '^  root 2: 2 3 4 ' out
grep -q "from 2 to $top arrived; its copies crossed $((count - 2)) cables" out
test "$(grep -c 'the same ports as the old; a sound tree after every step' out)" = $count
