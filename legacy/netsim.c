/* The cables and the clock: hellos travel and age, and ports wait before they forward. */
#include <stdlib.h>
#include "netsim.h"

void *sim_calloc(size_t count, size_t size)
{
    void *memory = calloc(count ? count : 1, size);

    if (memory == NULL)
        abort();
    return memory;
}

/* Orders switches or ports, each of which begins with its number. */
static int by_number(const void *a, const void *b)
{
    int64_t x = *(const int64_t *)a, y = *(const int64_t *)b;

    return (x > y) - (x < y);
}

struct bridge *sim_find_bridge(const struct sim *sim, int64_t id)
{
    return bsearch(&id, sim->bridges, sim->bridge_count, sizeof(struct bridge), by_number);
}

struct port *sim_find_port(const struct sim *sim, struct cable_end end)
{
    struct bridge *b = sim_find_bridge(sim, end.bridge);

    return b ? bsearch(&end.port, b->ports, b->port_count, sizeof(struct port), by_number) : NULL;
}

/* Gives a switch a port for each cable that ends at it. Returns 0 if two have the same number. */
static int add_ports(struct bridge *b, const struct cable *cables, size_t cable_count)
{
    size_t i, count = 0;

    for (i = 0; i < cable_count; i++)
        count += (cables[i].a.bridge == b->id) + (cables[i].b.bridge == b->id);
    b->ports = sim_calloc(count, sizeof(struct port));

    for (i = 0; i < cable_count; i++) {
        if (cables[i].a.bridge == b->id)
            b->ports[b->port_count++].number = cables[i].a.port;
        if (cables[i].b.bridge == b->id)
            b->ports[b->port_count++].number = cables[i].b.port;
    }
    qsort(b->ports, count, sizeof(struct port), by_number);

    for (i = 0; i < count; i++) {
        if (i > 0 && b->ports[i].number == b->ports[i - 1].number)
            return 0;
        b->ports[i].owner = b;
    }
    return 1;
}

static void plug(struct port *p, struct port *far, int64_t cost)
{
    p->far = far;
    p->cable_cost = cost;
    p->is_up = 1;
    p->role = ROLE_DESIGNATED;
}

struct sim *sim_create(const int64_t *ids, size_t id_count,
                       const struct cable *cables, size_t cable_count, struct timers timers)
{
    struct sim *sim = sim_calloc(1, sizeof(struct sim));
    size_t i;

    /* A hello ages a second on each cable, and may have to cross one for each switch. With a fixed
     * limit, the far end of a long chain would never hear of the root. */
    sim->max_age = (int64_t)id_count > timers.max_age ? (int64_t)id_count : timers.max_age;
    sim->forward_delay = timers.forward_delay;

    sim->bridges = sim_calloc(id_count, sizeof(struct bridge));
    sim->bridge_count = id_count;
    for (i = 0; i < id_count; i++) {
        sim->bridges[i].id = sim->bridges[i].root = ids[i];
        sim->bridges[i].has_news = 1;
    }
    qsort(sim->bridges, id_count, sizeof(struct bridge), by_number);

    for (i = 0; i < id_count; i++) {
        if (i > 0 && sim->bridges[i].id == sim->bridges[i - 1].id)
            goto bad_wiring;
        if (!add_ports(&sim->bridges[i], cables, cable_count))
            goto bad_wiring;
    }

    for (i = 0; i < cable_count; i++) {
        struct port *a = sim_find_port(sim, cables[i].a), *b = sim_find_port(sim, cables[i].b);

        if (a == NULL || b == NULL)
            goto bad_wiring;
        plug(a, b, cables[i].cost);
        plug(b, a, cables[i].cost);
    }
    return sim;

bad_wiring:
    sim_destroy(sim);
    return NULL;
}

void sim_destroy(struct sim *sim)
{
    size_t i;

    frames_forget_addresses(sim);
    for (i = 0; i < sim->bridge_count; i++)
        free(sim->bridges[i].ports);
    free(sim->bridges);
    free(sim);
}

static int holds_the_same(const struct slot *a, const struct slot *b)
{
    if (!a->is_full || !b->is_full)
        return a->is_full == b->is_full;
    return a->hello.root == b->hello.root && a->hello.cost == b->hello.cost
        && a->hello.sender == b->hello.sender && a->hello.sender_port == b->hello.sender_port;
}

/* Takes the hello that the far end sent last second, or else keeps the one before, until it's too
 * old. Returns whether anything changed, even just the age. */
static int receive(const struct sim *sim, struct port *p)
{
    struct slot before = p->heard;

    if (p->far->sent.is_full)
        p->heard = p->far->sent;
    if (p->heard.is_full && ++p->heard.age > sim->max_age)
        p->heard.is_full = 0;

    if (!holds_the_same(&before, &p->heard)) {
        p->owner->has_news = 1;
        return 1;
    }
    return p->heard.is_full && p->heard.age != before.age;
}

/* When the tree changes, any learned address may point the wrong way. Real switches spread that news
 * by messages, but here they all get it at once. A port that stops learning and doesn't forward
 * leaves the tree as it was, so only its own addresses are wrong. */
static void set_state(struct sim *sim, struct port *p, enum port_state state)
{
    if (p->state == STATE_FORWARDING || state == STATE_FORWARDING)
        frames_forget_addresses(sim);
    else if (p->state == STATE_LEARNING)
        frames_forget_port(p);
    p->state = state;
    p->timer = sim->forward_delay;
    sim->has_visible_change = 1;
}

/* A port stops forwarding at once, but only starts after listening and learning. Returns whether
 * its state or its timer changed. */
static int advance_state(struct sim *sim, struct port *p)
{
    if (p->role == ROLE_BLOCKED || p->role == ROLE_DOWN) {
        if (p->state == STATE_BLOCKING)
            return 0;
        set_state(sim, p, STATE_BLOCKING);
    } else if (p->state == STATE_FORWARDING) {
        return 0;
    } else if (p->state == STATE_BLOCKING) {
        set_state(sim, p, STATE_LISTENING);
    } else if (--p->timer == 0) {
        set_state(sim, p, p->state == STATE_LISTENING ? STATE_LEARNING : STATE_FORWARDING);
    }
    return 1;
}

/* Each designated port sends a hello, which is as old as the one on the root port. That's how a
 * rumor of a lost root dies, even if it's going round a ring. */
static void send_hellos(struct bridge *b)
{
    struct port *p, *end = b->ports + b->port_count;
    int64_t age = 0;

    for (p = b->ports; p < end; p++)
        if (p->role == ROLE_ROOT)
            age = p->heard.age;

    for (p = b->ports; p < end; p++) {
        p->sent.is_full = p->is_up && p->role == ROLE_DESIGNATED;
        p->sent.hello.root = b->root;
        p->sent.hello.cost = b->cost;
        p->sent.hello.sender = b->id;
        p->sent.hello.sender_port = p->number;
        p->sent.age = age;
    }
}

/* Runs one second, and returns whether anything changed. Every switch receives before any sends,
 * so their order doesn't matter. */
static int tick(struct sim *sim, decide_fn *decide, void *context)
{
    struct bridge *b, *end = sim->bridges + sim->bridge_count;
    size_t i;
    int changed = 0;

    for (b = sim->bridges; b < end; b++)
        for (i = 0; i < b->port_count; i++)
            changed |= receive(sim, &b->ports[i]);

    for (b = sim->bridges; b < end; b++) {
        if (b->has_news) {
            if (b->is_replaced)
                decide(b, context);
            else
                stp_decide(b);
            b->has_news = 0;
            changed = sim->has_visible_change = 1;
        }
        for (i = 0; i < b->port_count; i++)
            changed |= advance_state(sim, &b->ports[i]);
        send_hellos(b);
    }
    return changed;
}

int64_t sim_run_until(struct sim *sim, enum goal goal, int64_t max_seconds,
                      decide_fn *decide, void *context)
{
    int64_t seconds;

    sim->has_visible_change = 0;
    for (seconds = 0; seconds < max_seconds; seconds++) {
        int has_settled = !tick(sim, decide, context);

        /* Once the network has settled, there's no change left to wait for. */
        if (has_settled)
            return goal == GOAL_SETTLED ? seconds : -1;

        /* This also catches a hello that came or went, since its switch decides in that second. */
        if (goal == GOAL_VISIBLE_CHANGE && sim->has_visible_change)
            return seconds + 1;
    }
    return -1;
}

/* Old hellos die within max_age, the true ones spread within as long, and those sent meanwhile die
 * within as long again. Then the last ports listen and learn. The limit is twice all that. */
int64_t sim_settling_limit(const struct sim *sim)
{
    return 2 * (3 * sim->max_age + 2 * sim->forward_delay);
}

static void reset_port(struct sim *sim, struct port *p, int is_up)
{
    p->is_up = is_up;
    p->heard.is_full = p->sent.is_full = 0;
    p->role = is_up ? ROLE_DESIGNATED : ROLE_DOWN;
    set_state(sim, p, STATE_BLOCKING);
    p->owner->has_news = 1;
}

void sim_set_cable(struct sim *sim, struct port *port, int is_up)
{
    if (port->is_up == is_up)
        return;
    reset_port(sim, port, is_up);
    reset_port(sim, port->far, is_up);
}

void sim_restart(struct sim *sim, struct bridge *bridge)
{
    struct port *p;

    frames_forget_addresses(sim);
    bridge->root = bridge->id;
    bridge->cost = 0;
    for (p = bridge->ports; p < bridge->ports + bridge->port_count; p++) {
        reset_port(sim, p, p->is_up);
        reset_port(sim, p->far, p->is_up);
    }
}
