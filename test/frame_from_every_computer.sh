#!/bin/sh
# Every computer on a grid of 441 switches sends a frame to the first, and every mix is tried.
set -eu

side=21
count=$((side * side))
{
  echo "switch $(seq -s ' ' 1 $count)"
  for id in $(seq 1 $count); do
    if [ $((id % side)) != 0 ]; then echo "cable $id:1 $((id + 1)):2"; fi
  done
  for id in $(seq 1 $((count - side))); do echo "cable $id:3 $((id + side)):4"; done
  seq -s ', ' -f 'send %g 1' 2 $count
} > grid.net

# It should take half a minute at most. The rest allows for a slow machine that's busy with other scripts.
timeout 180 "$PROGRAM" grid.net > out || { echo "exit code $?, where 124 means too slow"; exit 1; }
test "$(grep -c '^  the frame from [0-9]* to 1 arrived' out)" = $((count - 1))
test "$(grep -c 'the same ports as the old; a sound tree after every step' out)" = $count

# This pins the whole report, including the order of each switch's addresses.
test "$(cksum < out)" = '2321313360 2695838'
