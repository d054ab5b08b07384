/* netsim: switches and cables that run a simplified spanning tree protocol, a second at a time. */
#ifndef NETSIM_H
#define NETSIM_H

#include <stddef.h>
#include <stdint.h>

enum port_role { ROLE_ROOT, ROLE_DESIGNATED, ROLE_BLOCKED, ROLE_DOWN };
enum port_state { STATE_BLOCKING, STATE_LISTENING, STATE_LEARNING, STATE_FORWARDING };

struct hello {
    int64_t root, cost, sender, sender_port;
};

/* A place for one hello. Its age is the seconds since its root sent it. */
struct slot {
    int is_full;
    struct hello hello;
    int64_t age;
};

struct port {
    int64_t number, cable_cost;
    struct bridge *owner;
    struct port *far; /* the other end of the cable */
    int is_up;
    struct slot heard, sent;
    enum port_role role;
    enum port_state state;
    int timer; /* seconds left of listening or learning */
};

/* One computer hangs off each switch, and its address is that switch's id. */
struct address {
    int64_t computer;
    struct port *port; /* where its last frame came in */
};

/* The addresses that a switch has learned. Each frame looks some up, so they're also hashed. */
struct address_table {
    struct address *entries; /* in the order in which they were first learned */
    size_t count, capacity;
    struct address **buckets; /* twice the capacity, each NULL or one of the entries */
};

/* A switch, by its older name, since C has taken the word. */
struct bridge {
    int64_t id, root, cost;
    struct port *ports; /* in order of number */
    size_t port_count;
    int has_news; /* whether its ports have changed since it last decided */
    int is_replaced; /* whether the caller decides for it, in place of stp_decide */
    struct address_table addresses;
};

/* Every switch has the same timers. Both have to be positive. */
struct timers {
    int max_age;       /* seconds before a hello is too old, in a small network */
    int forward_delay; /* seconds that a port listens, and then again learns */
};

struct sim {
    struct bridge *bridges; /* in order of id */
    size_t bridge_count;
    int64_t max_age;
    int forward_delay;
    int has_addresses; /* whether any switch may have learned one */
    int has_visible_change; /* whether a switch has decided in this run, or a port's state was set */
};

struct cable_end {
    int64_t bridge, port;
};

struct cable {
    struct cable_end a, b;
    int64_t cost;
};

/* What became of a frame. */
struct delivery {
    int arrived;
    int looped;     /* whether some switch got it twice */
    int64_t cables; /* how many times it crossed a cable */
};

/* Where to stop the clock. */
enum goal {
    GOAL_SETTLED,       /* nothing changes in the next second, and so nothing ever would */
    GOAL_VISIBLE_CHANGE /* more than ages and timers may have changed in the last second */
};

/* Does the job of stp_decide for a replaced switch. */
typedef void decide_fn(struct bridge *bridge, void *context);

/* netsim.c */

/* Returns NULL if an id or a port is used twice, or a cable ends at no switch. */
struct sim *sim_create(const int64_t *ids, size_t id_count,
                       const struct cable *cables, size_t cable_count, struct timers timers);
void sim_destroy(struct sim *sim);
void *sim_calloc(size_t count, size_t size); /* aborts if memory runs out */

/* These return NULL if there's no such thing. */
struct bridge *sim_find_bridge(const struct sim *sim, int64_t id);
struct port *sim_find_port(const struct sim *sim, struct cable_end end);

/* Runs the clock until the goal. Returns how many seconds that took, or -1 if it wasn't seen within
 * max_seconds. It takes one more second to see that a network has settled. That one isn't in the
 * result, but it has to be within max_seconds. */
int64_t sim_run_until(struct sim *sim, enum goal goal, int64_t max_seconds,
                      decide_fn *decide, void *context);

/* Cuts or repairs a port's cable. Both ends notice at once. */
void sim_set_cable(struct sim *sim, struct port *port, int is_up);

/* The switch forgets everything, and its neighbors see its cables drop and come back. */
void sim_restart(struct sim *sim, struct bridge *bridge);

/* Returns a number of seconds within which a working protocol is sure to settle. */
int64_t sim_settling_limit(const struct sim *sim);

/* frames.c */

/* Sends one frame between two switches' computers. It takes no time. */
struct delivery frames_send(struct sim *sim, struct bridge *from, struct bridge *to);
void frames_forget_addresses(struct sim *sim);
void frames_forget_port(struct port *port); /* just the addresses that were learned on it */

/* stp.c */

/* Sets the switch's root and cost, and the role of each of its ports. */
void stp_decide(struct bridge *bridge);

#endif
