# Four switches in a square. Switch 4 has two paths to the root, and both cost 8.
#
#   1 --- 2
#   |     |
#   3 --- 4
switch 1 2 3 4
cable 1:1 2:1 cost 4
cable 1:2 3:1 cost 4
cable 2:2 4:2 cost 4
cable 3:2 4:1 cost 4

send 4 1
cut 2:2
restart 1
