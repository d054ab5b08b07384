# A campus: the library (10), the main hall (20), two labs (30 and 40) and the dormitory (50).
switch 10 20 30 40 50
cable 10:1 20:2 cost 4    # Two cables side by side, plugged in crosswise.
cable 10:2 20:1 cost 4
cable 20:3 30:1 cost 4
cable 20:4 40:1 cost 4
cable 30:2 40:2 cost 4
cable 40:3 50:1 cost 4
cable 10:3 50:2 cost 100  # A short path, but a slow one.
cable 30:7 30:8           # Somebody plugged both ends of a cable into one switch.

# The first frame is flooded, and the reply takes the learned path.
send 50 30, send 30 50

# A frame that's sent before the spare link has woken is lost.
cut 20:4, wait 10, send 50 10

# A typhoon cuts off the library, so the rest need a new root.
cut 10:1, cut 10:2, cut 10:3

# The main hall loses power in the middle of the repairs.
repair 10:2, wait 5, restart 20, wait 5, repair 20:4
