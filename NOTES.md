# Notes

## Open questions about the spec
- **How does a student ever see a differing port?** Two right versions never differ. So `--mistake` gives the new switches a well-known mistake on purpose. Without it, a difference is a bug in one version.
- **Which port is "first"?** Networks are compared once they've settled. It's the earliest step with a difference, then the lowest switch, then its lowest port.
- **Which tie-breakers?** The spec names none, so they're those of IEEE 802.1D: the lowest sending switch, then the lowest sending port, then the lowest receiving port.

## Rules that always hold
1. Once a network settles, its forwarding links have no loop.
2. Once a network settles, its forwarding links join every two switches that uncut cables join.
3. The lowest identifier in each connected part is that part's root.
4. Old and new switches settle equal-cost paths by the same tie-breakers, so every mix of them settles on the same links.
5. A network always settles, whatever its size, and whatever was cut or restarted.
6. The command never calls two networks the same if a port differs, and the port that it explains is the first one.
