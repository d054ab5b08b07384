/* The old loop-prevention logic: the election, and the decision for each port. */
#include "netsim.h"

/* Says whether port p is a better way to the root than port best. */
static int is_better_path(const struct port *p, const struct port *best)
{
    const struct hello *a = &p->heard.hello, *b = &best->heard.hello;
    int64_t cost_a = a->cost + p->cable_cost, cost_b = b->cost + best->cable_cost;

    if (a->root != b->root)
        return a->root < b->root;
    if (cost_a != cost_b)
        return cost_a < cost_b;
    if (a->sender != b->sender)
        return a->sender < b->sender;
    if (a->sender_port != b->sender_port)
        return a->sender_port < b->sender_port;
    return p->number < best->number;
}

/* Returns NULL if the switch is the root. */
static struct port *select_root_port(const struct bridge *bridge)
{
    struct port *p, *best = NULL;

    for (p = bridge->ports; p < bridge->ports + bridge->port_count; p++) {
        if (!p->is_up || !p->heard.is_full || p->heard.hello.root >= bridge->id)
            continue;
        if (best == NULL || is_better_path(p, best))
            best = p;
    }
    return best;
}

static int is_designated(const struct bridge *bridge, const struct port *p)
{
    const struct hello *heard = &p->heard.hello;

    if (!p->heard.is_full)
        return 1;
    if (bridge->root != heard->root)
        return bridge->root < heard->root;
    if (bridge->cost != heard->cost)
        return bridge->cost < heard->cost;
    if (bridge->id != heard->sender)
        return bridge->id < heard->sender;
    return p->number <= heard->sender_port;
}

void stp_decide(struct bridge *bridge)
{
    struct port *p, *root_port = select_root_port(bridge);

    bridge->root = root_port ? root_port->heard.hello.root : bridge->id;
    bridge->cost = root_port ? root_port->heard.hello.cost + root_port->cable_cost : 0;

    for (p = bridge->ports; p < bridge->ports + bridge->port_count; p++) {
        if (!p->is_up)
            p->role = ROLE_DOWN;
        else if (p == root_port)
            p->role = ROLE_ROOT;
        else if (is_designated(bridge, p))
            p->role = ROLE_DESIGNATED;
        else
            p->role = ROLE_BLOCKED;
    }
}
