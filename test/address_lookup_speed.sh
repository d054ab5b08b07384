#!/bin/bash
# A frame takes about as long however many addresses the switches have learned, whatever the network's
# shape and identifiers. Frames from many computers are timed against as many from just one.
set -eu

count=600
frames=6000
RANDOM=1

# Each switch is cabled to the one at the position that $1 gives, and its identifier is a multiple of $2.
# Switch 0 has no cable, so a frame for it is flooded everywhere.
wiring() {
  echo "switch 0 $(for ((at = 1; at <= count; at++)); do echo -n "$((at * $2)) "; done)"
  for ((at = 2; at <= count; at++)); do echo "cable $((at * $2)):1 $((($1) * $2)):$at"; done
}

# Prints a line of frames. $1 and $2 give the positions of each one's ends.
traffic() {
  for ((at = 0; at < frames; at++)); do echo -n "send $((($1) * $3)) $((($2) * $3)), "; done
  echo "wait 0"
}

# These are a chain, a binary tree, a star and a random tree.
for network in 'at - 1, 1' 'at / 2, 4294967296' '1, 1024' '1 + RANDOM % (at - 1), 15372286728091293'; do
  parent=${network%, *} spacing=${network#*, }
  wiring "$parent" "$spacing" > wiring
  { cat wiring; traffic $count 0 "$spacing"; } > one.net
  start=$SECONDS
  "$PROGRAM" one.net --new 0 > out

  # This allows for a busy machine, and for printing all the addresses.
  limit=$((15 * (SECONDS - start + 1)))

  for ends in '1 + at % count, 0' '1 + RANDOM % count, 1 + RANDOM % count'; do
    { cat wiring; traffic "${ends%, *}" "${ends#*, }" "$spacing"; } > many.net
    timeout $limit "$PROGRAM" many.net --new 0 > out ||
      { echo "network ($network), frames ($ends): exit code $?, where 124 means over $limit s"; exit 1; }
  done
done
