#!/bin/sh
# Watches a star of 3,000 switches, whose hellos take 3,000 quiet seconds to age, and then many steps.
set -eu

count=3000
{
  echo "switch $(seq -s ' ' 1 $count)"
  for id in $(seq 2 $count); do echo "cable 1:$id $id:1"; done
  echo "wait 72057594037927936, restart $count"
} > star.net

"$PROGRAM" star.net --new 2 > report
"$PROGRAM" star.net --new 2 --watch 1 --watch 2 > out
head -n "$(wc -l < report)" out | cmp - report
cat > expected <<END
  $((72057594037927936 + count + 2)) s
    hello too old: 1:$count
  split: 72057594037927936 s to 72057594037927967 s
  loop: never
  differs from the old: never
END
tail -n 5 out | diff - expected

steps=5000
{ echo 'switch 1 2'; echo 'cable 1:1 2:1'; seq 2 $steps | sed 's/.*/restart 1/'; } > long.net
"$PROGRAM" long.net $(seq $steps | sed 's/^/--watch /') > out
test "$(grep -cx '  split: 0 s to 31 s' out)" = $steps
