# Notes

## Open questions about the spec
- **How does a student ever see a differing port?** Two right versions never differ. So `--mistake` gives the new switches a well-known mistake on purpose. Without it, a difference is a bug in one version.
- **Which port is "first"?** Networks are compared once they've settled. It's in the first mix that differs, which is the one with the fewest new switches. There it's the earliest step with a difference, then the lowest switch, then its lowest port. A later mix may differ at an earlier step, and the alternative is to explain that one.
- **Which tie-breakers?** The spec names none, so they're those of IEEE 802.1D: the lowest sending switch, then the lowest sending port, then the lowest receiving port.
- **May a network have a loop before it settles?** The spec only forbids one afterward, so it may. In a scenario of more than about 30 switches, connected or not, a lost root's hellos last longer than a port waits. The story says so if a frame meets a loop, and that doesn't fail the run. The alternative is for ports to listen and learn for longer than a hello lasts, as 802.1D requires, so that large networks would be slower to forward.

## Rules that always hold
1. Once a network settles, its forwarding links have no loop.
2. Once a network settles, its forwarding links join every two switches that uncut cables join.
3. The lowest identifier in each connected part is that part's root.
4. Old and new switches settle equal-cost paths by the same tie-breakers, so every mix of them settles on the same links.
5. A network always settles, whatever its size, and whatever was cut or restarted.
6. The command never calls two networks the same if a port differs, and the port that it explains is the first one.
7. Once a network settles, every learned address leads to its computer, so a frame arrives if uncut cables join its two switches.

## Other rules
- Two ports differ if their roles or their states do. A different cost alone, or a different time to settle, isn't a difference.
- A settled network also fails the run if a switch's decision isn't the one that the rules give, or a port holds a stale hello or is still waiting. With `--mistake` that's only asked of the old network, and the mixes just need a sound tree and the same ports.
- Switches are replaced from the lowest identifier up. The step-by-step story is always the old network's.
- A hello's age counts from when its root sent it. It's dropped after 20 seconds, or after as many seconds as there are switches if that's more, so that a long chain still hears its root.
- A step that's still changing after 6 times that age and 60 seconds more is reported as never settling.
- A step's time counts from the end of its last event, and includes waiting for stale hellos to age out.
- Both ends notice a cut at once. Cutting a cut cable, or repairing a whole one, does nothing.
- A restart takes no time. The switch forgets everything, and both ends of its cables listen and learn again. Cut cables stay cut.
- A cable may join two ports of one switch, and two switches may have several cables between them.
- Frames take no time. A switch floods a frame for an address that it hasn't learned, and passes each frame on only once, even in a loop.
- Learned addresses don't age. Every switch forgets them all when any port starts or stops forwarding, or any switch restarts. If a port is blocked or cut while it's learning, its switch forgets just the addresses on that port.
- Identifiers and port numbers run from 0 to 2^63 - 1, and a cable's cost from 1 to 2^32 - 1.
- A scenario is UTF-8, and its lines end with LF or CR LF. A CR alone ends neither a line nor a comment.
- Switches come before the cables that name them, and both before the first event.
