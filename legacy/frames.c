/* Frames between computers, and the addresses that switches learn from them. */
#include <stdlib.h>
#include "netsim.h"

/* A frame reaching a switch. The port is NULL if it came from the switch's own computer. */
struct arrival {
    struct bridge *bridge;
    struct port *port;
};

void frames_forget_addresses(struct sim *sim)
{
    struct bridge *b;

    if (!sim->has_addresses)
        return;
    sim->has_addresses = 0;
    for (b = sim->bridges; b < sim->bridges + sim->bridge_count; b++) {
        while (b->addresses != NULL) {
            struct address *next = b->addresses->next;

            free(b->addresses);
            b->addresses = next;
        }
    }
}

void frames_forget_port(struct port *port)
{
    struct address *address, **link = &port->owner->addresses;

    while ((address = *link) != NULL) {
        if (address->port == port) {
            *link = address->next;
            free(address);
        } else {
            link = &address->next;
        }
    }
}

/* Returns the link that points to the computer's entry, or else the list's last link. */
static struct address **find_address(struct bridge *b, int64_t computer)
{
    struct address **link = &b->addresses;

    while (*link != NULL && (*link)->computer != computer)
        link = &(*link)->next;
    return link;
}

static void learn(struct sim *sim, struct port *p, int64_t computer)
{
    struct address **link = find_address(p->owner, computer);

    if (*link == NULL)
        *link = sim_calloc(1, sizeof(struct address));
    (*link)->computer = computer;
    (*link)->port = p;
    sim->has_addresses = 1;
}

struct delivery frames_send(struct sim *sim, struct bridge *from, struct bridge *to)
{
    /* A real frame would go round a loop forever. Here each switch passes it on only once. */
    struct arrival *queue = sim_calloc(sim->bridge_count, sizeof(struct arrival));
    char *has_seen = sim_calloc(sim->bridge_count, 1);
    struct delivery delivery = { 0, 0, 0 };
    size_t head, tail = 0;

    queue[tail++].bridge = from;
    has_seen[from - sim->bridges] = 1;

    for (head = 0; head < tail; head++) {
        struct bridge *b = queue[head].bridge;
        struct address *known = *find_address(b, to->id);
        struct port *p;

        if (b == to) {
            delivery.arrived = 1;
            continue;
        }

        /* The frame leaves by the learned port if there is one, and otherwise by all the others. */
        for (p = b->ports; p < b->ports + b->port_count; p++) {
            struct bridge *next = p->far->owner;

            if (p->state != STATE_FORWARDING || p == queue[head].port || (known && known->port != p))
                continue;
            delivery.cables++;
            if (p->far->state == STATE_LEARNING)
                learn(sim, p->far, from->id);
            if (p->far->state != STATE_FORWARDING)
                continue;
            if (has_seen[next - sim->bridges]) {
                delivery.looped = 1;
                continue;
            }
            has_seen[next - sim->bridges] = 1;
            learn(sim, p->far, from->id);
            queue[tail].bridge = next;
            queue[tail++].port = p->far;
        }
    }

    free(queue);
    free(has_seen);
    return delivery;
}
