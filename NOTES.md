# Notes

## Rules that always hold
1. Once a network settles, its forwarding links have no loop.
2. Once a network settles, its forwarding links join every two switches that uncut cables join.
3. The lowest identifier in each connected part is that part's root.
4. Old and new switches settle equal-cost paths by the same tie-breakers, so every mix of them settles on the same links.
5. A network always settles, whatever its size, and whatever was cut or restarted.
6. The command never calls two networks the same if a port differs, and with `--mistake` it only speaks for those that it tried. The port that it explains is the first that differs.
7. Once a network settles, every learned address leads to its computer, so a frame arrives if uncut cables join its two switches.
8. Watching changes nothing: the report before the timelines, and the exit code, are exactly as without it.
9. Applied in order to the network as its step began, a timeline's changes give exactly the roots, costs, roles and states with which the step ended.
10. A second is in a `split` or `loop` span exactly when the network then was split or had a loop.
11. Every switch, old or new, has the scenario's timers from power on to the end, through restarts, in the report and in timelines. No port starts forwarding until it has listened for the whole forward delay, and then learned for as long.
12. A scenario gives the same output and exit code whether its lines end with LF, CR LF or CR.

## Other rules
- A split, or a port that differs, doesn't fail the run if it's over once the networks have settled. Nor does a different cost alone, or a different time to settle, count as a difference.
- A hello's age counts from when its root sent it.
- A step that's still changing after 6 times as long as a hello lasts, plus 4 times the forward delay, is reported as never settling.
- A hello that a cut or a restart clears isn't listed as too old. One that's replaced by a hello that arrives too old is.
- Both ends notice a cut at once. Cutting a cut cable, or repairing a whole one, does nothing.
- A restart takes no time. The switch forgets everything, and both ends of its cables listen and learn again. Cut cables stay cut.
- A cable may join two ports of one switch, and two switches may have several cables between them.
- Frames take no time. A switch floods a frame for an address that it hasn't learned, and passes each frame on only once, even in a loop.
- A switch's addresses are listed in the order in which it learned them. One that moves to another port keeps its place.
- Learned addresses don't age. Every switch forgets them all when any port starts or stops forwarding, or any switch restarts. If a port is blocked or cut while it's learning, its switch forgets just the addresses on that port.
- Identifiers and port numbers run from 0 to 2^63 - 1, and a cable's cost from 1 to 2^32 - 1. A step's waits may add up to more than 2^63 seconds.
- A scenario is UTF-8. Its switches come before the cables that name them, and both before the first event.
