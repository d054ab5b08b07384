// The C side of simulator.stet, which only converts between Stet's types and those of legacy/.
// files: legacy
// cc: -Ilegacy legacy/netsim.c legacy/frames.c legacy/stp.c
#include <stdlib.h>
#include "netsim.h"
#include "stet.h"

// Each pair of enums is converted by a cast.
_Static_assert(Role_root == (int)ROLE_ROOT && Role_designated == (int)ROLE_DESIGNATED &&
               Role_blocked == (int)ROLE_BLOCKED && Role_down == (int)ROLE_DOWN, "roles differ");
_Static_assert(State_blocking == (int)STATE_BLOCKING && State_listening == (int)STATE_LISTENING &&
               State_learning == (int)STATE_LEARNING && State_forwarding == (int)STATE_FORWARDING,
               "states differ");
_Static_assert(Goal_settled == (int)GOAL_SETTLED && Goal_visible_change == (int)GOAL_VISIBLE_CHANGE,
               "goals differ");

static struct sim *sim_of(Simulator *self) { return (struct sim *)self; }

static void simulator_free_Simulator(Simulator *self) { sim_destroy(sim_of(self)); }

static struct cable_end cable_end_of(End end) { return (struct cable_end){end.switch_id, end.port}; }

static StetOutcome simulator_Simulator_power_on(Wiring wiring, Timers timers, StetOutcome ok(Simulator *result)) {
  struct cable *cables = sim_calloc(wiring.cables.size, sizeof *cables);
  for (size_t i = 0; i < wiring.cables.size; i++) {
    Cable cable = wiring.cables.data[i];
    cables[i] = (struct cable){cable_end_of(cable.a), cable_end_of(cable.b), cable.cost};
  }

  struct sim *sim = sim_create(wiring.switches.data, wiring.switches.size, cables, wiring.cables.size,
                               (struct timers){.max_age = timers.max_age, .forward_delay = timers.forward_delay});
  free(cables);
  return sim ? ok((Simulator *)sim) : stet_fail("the wiring is impossible");
}

static int64_t simulator_Simulator_settling_limit(Simulator *self) {
  return sim_settling_limit(sim_of(self));
}

static void simulator_Simulator_set_cable(Simulator *self, End end, bool is_up) {
  struct port *port = sim_find_port(sim_of(self), cable_end_of(end));
  if (!port) abort();
  sim_set_cable(sim_of(self), port, is_up);
}

static struct bridge *bridge_of(Simulator *self, int64_t id) {
  struct bridge *bridge = sim_find_bridge(sim_of(self), id);
  if (!bridge) abort();
  return bridge;
}

static void simulator_Simulator_replace_election(Simulator *self, int64_t id) {
  bridge_of(self, id)->is_replaced = 1;
}

static void simulator_Simulator_restart(Simulator *self, int64_t id) {
  sim_restart(sim_of(self), bridge_of(self, id));
}

static Delivery simulator_Simulator_send(Simulator *self, int64_t from, int64_t to) {
  struct delivery delivery = frames_send(sim_of(self), bridge_of(self, from), bridge_of(self, to));
  return (Delivery){.has_arrived = delivery.arrived, .has_looped = delivery.looped, .cables = delivery.cables};
}

static PortView view_of(const struct port *port) {
  struct hello hello = port->heard.hello;
  return (PortView){
    .number = port->number,
    .cable_cost = port->cable_cost,
    .is_up = port->is_up,
    .heard = {
      .is_some = port->heard.is_full,
      .value = {.root = hello.root, .cost = hello.cost, .sender = hello.sender, .sender_port = hello.sender_port},
    },
  };
}

// The caller frees the list. stet_push would hold every one until the whole run was over.
static PortView *views_of(const struct bridge *bridge) {
  PortView *views = sim_calloc(bridge->port_count, sizeof *views);
  for (size_t i = 0; i < bridge->port_count; i++) views[i] = view_of(&bridge->ports[i]);
  return views;
}

static void obey(struct bridge *bridge, Decision decision) {
  if (decision.roles.size != bridge->port_count) abort();
  bridge->root = decision.root;
  bridge->cost = decision.cost;
  for (size_t i = 0; i < bridge->port_count; i++) bridge->ports[i].role = (enum port_role)decision.roles.data[i];
}

static void ask_stet(struct bridge *bridge, void *decide) {
  PortView *views = views_of(bridge);
  obey(bridge, call_SimulatorRunUntilDecide(decide, bridge->id, (PortViewList){views, bridge->port_count}));
  free(views);
}

static IntOrNone simulator_Simulator_run_until(Simulator *self, Goal goal, int64_t max_seconds,
                                               SimulatorRunUntilDecide *decide) {
  int64_t seconds = sim_run_until(sim_of(self), (enum goal)goal, max_seconds, ask_stet, decide);
  return (IntOrNone){.is_some = seconds >= 0, .value = seconds};
}

static Switch switch_of(const struct sim *sim, const struct bridge *bridge) {
  Switch result = {.id = bridge->id, .root = bridge->root, .cost = bridge->cost};
  for (size_t i = 0; i < bridge->port_count; i++) {
    const struct port *port = &bridge->ports[i], *far = port->far;
    stet_push(&result.ports, (Port){
      .view = view_of(port),
      .far = {.switch_at = far->owner - sim->bridges, .port_at = far - far->owner->ports},
      .role = (Role)port->role,
      .state = (State)port->state,
    });
  }

  for (size_t i = 0; i < bridge->addresses.count; i++) {
    const struct address *address = &bridge->addresses.entries[i];
    stet_push(&result.addresses, (Address){.computer = address->computer, .port = address->port->number});
  }

  return result;
}

static Network simulator_Simulator_snapshot(Simulator *self) {
  const struct sim *sim = sim_of(self);
  Network network = {0};
  for (size_t i = 0; i < sim->bridge_count; i++) stet_push(&network.switches, switch_of(sim, &sim->bridges[i]));
  return network;
}
