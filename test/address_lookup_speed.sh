#!/bin/bash
# A frame takes about as long however many addresses the switches have learned, whatever the network's
# shape and identifiers. Frames from many computers are timed against as many from just one.
set -eu

count=600
frames=6000
RANDOM=1

# Prints a tree of switches, each cabled to an earlier one. A switch's identifier is its position, from
# 1 to $count, times the spacing. Switch 0 has no cable, so a frame for it is flooded everywhere.
wiring() {
  local shape=$1 spacing=$2 at parent
  echo "switch 0 $(for ((at = 1; at <= count; at++)); do echo -n "$((at * spacing)) "; done)"
  for ((at = 2; at <= count; at++)); do
    case $shape in
      chain) parent=$((at - 1)) ;;
      binary_tree) parent=$((at / 2)) ;;
      star) parent=1 ;;
      random_tree) parent=$((1 + RANDOM % (at - 1))) ;;
    esac
    echo "cable $((at * spacing)):1 $((parent * spacing)):$at"
  done
}

# Prints a line of frames.
traffic() {
  local pattern=$1 spacing=$2 at from to
  for ((at = 0; at < frames; at++)); do
    case $pattern in
      one_floods) from=$count to=0 ;;
      each_floods) from=$((1 + at % count)) to=0 ;;
      random_pairs) from=$((1 + RANDOM % count)) to=$((1 + RANDOM % count)) ;;
    esac
    echo -n "send $((from * spacing)) $((to * spacing)), "
  done
  echo "wait 0"
}

expect_steady_speed() {
  local shape=$1 spacing=$2 start limit pattern
  wiring "$shape" "$spacing" > wiring
  { cat wiring; traffic one_floods "$spacing"; } > one.net
  start=$SECONDS
  "$PROGRAM" one.net --new 0 > out

  # This allows for a busy machine, and for printing all the addresses.
  limit=$((15 * (SECONDS - start + 1)))

  for pattern in each_floods random_pairs; do
    { cat wiring; traffic $pattern "$spacing"; } > many.net
    timeout $limit "$PROGRAM" many.net --new 0 > out ||
      { echo "$shape, $pattern: exit code $?, where 124 means over $limit s"; exit 1; }
  done
}

# A poor hash would pile up multiples of 2^32 or 1024. The last spacing is the widest that fits.
expect_steady_speed chain 1
expect_steady_speed binary_tree 4294967296
expect_steady_speed star 1024
expect_steady_speed random_tree 15372286728091293
