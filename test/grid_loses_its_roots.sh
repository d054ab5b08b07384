#!/bin/sh
# A grid of 900 switches loses its root, and then the next one while the first's rumor is going round.
set -eu

side=30
count=$((side * side))

# Ports 1 to 4 face up, left, right and down. One diagonal gives the rumor loops of odd length.
{
  echo "switch $(seq -s ' ' 1 $count)"
  for id in $(seq 1 $count); do
    if [ $((id % side)) != 0 ]; then echo "cable $id:3 $((id + 1)):2"; fi
    if [ $((id + side)) -le $count ]; then echo "cable $id:4 $((id + side)):1"; fi
  done
  echo "cable 3:5 $((side + 4)):5 cost 2"
  echo "cut 1:3, cut 1:4, wait 100, cut 2:3, cut 2:4"
  echo "repair 1:4"
} > grid.net

"$PROGRAM" grid.net --new 3 --new 450 > out
grep -qx "  root 3: $(seq -s ' ' 3 $count)" out
grep -qx "  root 1: 1 $(seq -s ' ' 3 $count)" out

# A tree has one link fewer than it has switches.
links=$(awk '$1 == "forwarding:" { printf "%d ", NF - 1 }' out)
test "$links" = "$((count - 1)) $((count - 3)) $((count - 2)) "
test "$(grep -c 'a sound tree after every step' out)" = 3
