import ./helpers { chain, settled_network }

const uplink = Place { switch_at: 1, port_at: 0 }

test "an event has an entry even if it changes nothing, and a second doesn't" {
  network = settled_network(chain(2))
  var timeline = Timeline.new(network)
  timeline.record(1, :tick, network)
  cause = Cause.event(:restart(2), none)
  timeline.record(1, cause, network)
  expect timeline.entries == [Entry { second: 1, cause, too_old: [], changes: [] }]
}

test "an entry has what changed since the moment before, even just a cost" {
  var network = settled_network(chain(2))
  var timeline = Timeline.new(network)
  network.switches[1].cost = 7
  timeline.record(1, :tick, network)
  network.switches[1].ports[0].role = :blocked
  network.switches[1].ports[0].state = :blocking
  timeline.record(4, :tick, network)
  expect timeline.entries.map(entry => entry.changes)
    == [[:belief(1, 1, 7)], [:role(uplink, :blocked), :state(uplink, :blocking)]]
  expect "{timeline.splits}; {timeline.loops}" == "4 s onward; never"
}

test "a hello is too old if a second takes it, but not if an event does" {
  cause = each(Cause.tick, Cause.event(:restart(1), none))
  var network = settled_network(chain(2))
  var timeline = Timeline.new(network)
  network.switches[1].ports[0].view.heard = none
  timeline.record(1, cause, network)
  expect timeline.entries.map(entry => entry.too_old.has(uplink)) == [cause is :tick]
}

test "timelines are compared as each second ends, even after one of them is over" {
  network = settled_network(chain(2))
  var changed = copy network
  changed.switches[1].ports[0].state = :blocking
  finished = Timeline.new(network)
  var busy = Timeline.new(network)
  busy.record(2, :tick, changed)
  busy.record(2, :event(:restart(2), none), network)
  expect first_difference(finished, busy) is none

  busy.record(9, :tick, changed)
  busy.record(10, :tick, network)
  expect first_difference(finished, busy) == (9, uplink)
  expect first_difference(busy, finished) == (9, uplink)
}
