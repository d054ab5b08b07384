switch 1 2 3
cable 1:1 2:1 cost 4
cable 1:2 3:1 cost 4
cable 2:2 3:2 cost 4

cut 1:1
repair 1:1
send 2 3
