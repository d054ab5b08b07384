// What happened to one network during one step, second by second.
import ./audit
import ./changes { Change }
import ./compare
import ./network { Network, Place }
import ./scenario { Event }
import ./spans { Second, Spans }
import ./trial { Frame }
import ./walks { has_no_loop, has_no_split }

// What led to a moment. A tick is a second passing, and an event has a frame if it sent one.
pub type Cause = power_on | tick | event(Event, Frame?)

pub data Entry { second: Second, cause: Cause, too_old: List<Place>, changes: List<Change> }

// Says whether a network has this value, once the entries' changes are applied to it in order.
spec fn leads_to(start: Network, entries: [Entry], value: Change) -> Bool {
  last = entries.last() else return changes.shows(start, value)
  match last.changes.last_where(change => changes.overwrites(change, value)) {
    some(change) => change == value
    none => leads_to(start, entries[..entries.size - 1], value)
  }
}

proof fn one_more_entry(
  start: Network,
  entries: [Entry],
  entry: Entry,
  before: Network,
  after: Network,
  value: Change,
) {
  require changes.have_the_same_places(before, after)
  require every change: Change {
    entry.changes.has(change) == changes.is_new(before, after, change)
  }

  require leads_to(start, entries, value) == changes.shows(before, value)

  claim leads_to(start, entries + [entry], value) == changes.shows(after, value)
  claim if entry.changes.is_empty() { changes.shows(before, value) == changes.shows(after, value) }

  actual = changes.in_place_of(after, value)
  prove entry.changes.has(actual) == changes.is_new(before, after, actual)
  prove entry.changes.has(value) == changes.is_new(before, after, value)
}

// `start` is the network as the step began, and `latest` is its last moment so far, at `now`.
pub type Timeline {
  pub readonly start: Network,
  pub readonly latest: Network,
  pub readonly now: Second = 0,
  pub readonly entries: List<Entry> = [],
  pub readonly splits: Spans,
  pub readonly loops: Spans,
}
  // The changes give exactly the latest roots, costs, roles and states.
  claim every value: Change {
    leads_to(@start, @entries, value) == changes.shows(@latest, value)
  }
  claim @splits.are_steady_from(@now) and @loops.are_steady_from(@now)

pub fn Timeline.new(take start: Network) -> Timeline {
  claim result.start == old start and result.latest == old start
  claim every second: Second {
    result.splits.has(second) == (second >= 0 and not has_no_split(result.start))
      and result.loops.has(second) == (second >= 0 and not has_no_loop(result.start))
  }

  var begun = Timeline { start, latest: start, splits: Spans.new(), loops: Spans.new() }
  begun.judge()
  begun
}

fn Timeline.judge(edit self) {
  faults = audit.faults(@latest)
  @splits.set(@now, faults.split is not none)
  @loops.set(@now, faults.looped is not none)
}

// Adds the next moment.
pub fn Timeline.record(edit self, second: Second, cause: Cause, take network: Network) {
  require second >= @now

  claim @start == old @start and @latest == old network and @now == second

  // Each second is judged by the last moment in it, or else the last one before it.
  claim every other: Second {
    if other < second {
      @splits.has(other) == (old @splits).has(other)
        and @loops.has(other) == (old @loops).has(other)
    } else {
      @splits.has(other) != has_no_split(@latest) and @loops.has(other) != has_no_loop(@latest)
    }
  }

  // Events clear hellos too, but only a tick ages them.
  too_old = if cause is :tick { changes.emptied_ports(@latest, network) } else { [] }
  entry = Entry { second, cause, too_old, changes: changes.between(@latest, network) }
  is_quiet = cause is :tick and entry.too_old.is_empty() and entry.changes.is_empty()
  prove every value: Change {
    leads_to(@start, if is_quiet { @entries } else { @entries + [entry] }, value)
      == changes.shows(network, value)
  } by {
    one_more_entry(@start, @entries, entry, @latest, network, value)
  }

  if not is_quiet { @entries.push(entry) }
  @latest = network
  @now = second
  @judge()
}

// A timeline's network, after its first `done` entries.
type Replay { network: Network, done: Size = 0 }

fn Replay.advance(edit self, entries: [Entry], second: Second) {
  while entries.get(@done) is some(entry) and entry.second <= second {
    for change in entry.changes { changes.apply(edit @network, change) }
    @done += 1
  }
}

// Returns the earliest second that ends with a port's role or state different, and the lowest such
// port. A network whose step is over stays as it is.
pub fn first_difference(a: Timeline, b: Timeline) -> (Second, Place)? {
  var seconds: List<Second> = [0]
  seconds.append(a.entries.map(entry => entry.second) + b.entries.map(entry => entry.second))
  seconds.sort()
  seconds.dedup()

  var ours = Replay { network: a.start }, theirs = Replay { network: b.start }
  for second in seconds {
    ours.advance(a.entries, second)
    theirs.advance(b.entries, second)
    if compare.first_differing_port(ours.network, theirs.network) is some(place) {
      return (second, place)
    }
  }

  none
}
