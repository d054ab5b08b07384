/* Frames between computers, and the addresses that switches learn from them. */
#include <stdlib.h>
#include "netsim.h"

/* A frame reaching a switch. The port is NULL if it came from the switch's own computer. */
struct arrival {
    struct bridge *bridge;
    struct port *port;
};

void frames_forget_addresses(struct sim *sim)
{
    struct bridge *b;

    if (!sim->has_addresses)
        return;
    sim->has_addresses = 0;
    for (b = sim->bridges; b < sim->bridges + sim->bridge_count; b++) {
        free(b->addresses.entries);
        free(b->addresses.buckets);
        b->addresses = (struct address_table){ 0 };
    }
}

/* Returns the computer's bucket, or else the empty one where it belongs. The capacity isn't 0. */
static struct address **find_bucket(const struct address_table *table, int64_t computer)
{
    const uint64_t scatter = UINT64_C(0x9e3779b97f4a7c15); /* 2^64 over the golden ratio */
    size_t size = 2 * table->capacity;

    /* The hash is the product's top half, since its bottom half would be the same for identifiers
     * that differ only in their high bits. */
    uint64_t hash = ((uint64_t)computer * scatter) >> 32;

    /* This scales the hash from below 2^32 to below the size. Unlike a remainder, it goes by the
     * highest bits, which are the best mixed. */
    size_t at = (hash * size) >> 32;

    while (table->buckets[at] != NULL && table->buckets[at]->computer != computer)
        at = (at + 1) % size;
    return &table->buckets[at];
}

/* Returns NULL if the computer's address hasn't been learned. */
static struct address *find_address(const struct address_table *table, int64_t computer)
{
    return table->count ? *find_bucket(table, computer) : NULL;
}

/* The address has to be new, and the table has to have room for it. */
static void add_address(struct address_table *table, struct address address)
{
    table->entries[table->count] = address;
    *find_bucket(table, address.computer) = &table->entries[table->count++];
}

/* The buckets point at the entries, so they have to be made again whenever those move. */
static void rehash(struct address_table *table)
{
    size_t i;

    free(table->buckets);
    table->buckets = sim_calloc(2 * table->capacity, sizeof(struct address *));
    for (i = 0; i < table->count; i++)
        *find_bucket(table, table->entries[i].computer) = &table->entries[i];
}

static void grow(struct address_table *table)
{
    table->capacity = table->capacity ? 2 * table->capacity : 1;
    table->entries = realloc(table->entries, table->capacity * sizeof(struct address));
    if (table->entries == NULL)
        abort();
    rehash(table);
}

void frames_forget_port(struct port *port)
{
    struct address_table *table = &port->owner->addresses;
    size_t i, kept = 0;

    for (i = 0; i < table->count; i++)
        if (table->entries[i].port != port)
            table->entries[kept++] = table->entries[i];
    if (kept == table->count)
        return;
    table->count = kept;
    rehash(table);
}

static void learn(struct sim *sim, struct port *p, int64_t computer)
{
    struct address_table *table = &p->owner->addresses;
    struct address *known = find_address(table, computer);

    if (known != NULL) {
        known->port = p;
        return;
    }
    if (table->count == table->capacity)
        grow(table);
    add_address(table, (struct address){ computer, p });
    sim->has_addresses = 1;
}

struct delivery frames_send(struct sim *sim, struct bridge *from, struct bridge *to)
{
    /* A real frame would go round a loop forever. Here each switch passes it on only once. */
    struct arrival *queue = sim_calloc(sim->bridge_count, sizeof(struct arrival));
    char *has_seen = sim_calloc(sim->bridge_count, 1);
    struct delivery delivery = { 0, 0, 0 };
    size_t head, tail = 0;

    queue[tail++].bridge = from;
    has_seen[from - sim->bridges] = 1;

    for (head = 0; head < tail; head++) {
        struct bridge *b = queue[head].bridge;
        struct address *known = find_address(&b->addresses, to->id);
        struct port *p;

        if (b == to) {
            delivery.arrived = 1;
            continue;
        }

        /* The frame leaves by the learned port if there is one, and otherwise by all the others. */
        for (p = b->ports; p < b->ports + b->port_count; p++) {
            struct bridge *next = p->far->owner;

            if (p->state != STATE_FORWARDING || p == queue[head].port || (known && known->port != p))
                continue;
            delivery.cables++;
            if (p->far->state == STATE_LEARNING)
                learn(sim, p->far, from->id);
            if (p->far->state != STATE_FORWARDING)
                continue;
            if (has_seen[next - sim->bridges]) {
                delivery.looped = 1;
                continue;
            }
            has_seen[next - sim->bridges] = 1;
            learn(sim, p->far, from->id);
            queue[tail].bridge = next;
            queue[tail++].port = p->far;
        }
    }

    free(queue);
    free(has_seen);
    return delivery;
}
