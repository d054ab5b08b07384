// What happened to one network during one step, second by second.
import ./audit
import ./changes { Change }
import ./compare
import ./network { Network, Place }
import ./scenario { Event }
import ./spans { Second, Spans }
import ./trial { Frame }

// What led to a moment. A tick is a second passing, and an event has a frame if it sent one.
pub type Cause = power_on | tick | event(Event, Frame?)

pub data Entry { second: Second, cause: Cause, too_old: List<Place>, changes: List<Change> }

// `start` is the network as the step began, and `latest` is its last moment so far.
pub type Timeline {
  pub readonly start: Network,
  pub readonly latest: Network,
  pub readonly entries: List<Entry> = [],
  pub readonly splits: Spans,
  pub readonly loops: Spans,
}

pub fn Timeline.new(take start: Network) -> Timeline {
  var begun = Timeline { start, latest: start, splits: Spans.new(), loops: Spans.new() }
  begun.judge(0)
  begun
}

// The verdict stands until the next moment, which replaces it if that's in the same second.
fn Timeline.judge(edit self, second: Second) {
  faults = audit.faults(@latest)
  @splits.set(second, faults.split is not none)
  @loops.set(second, faults.looped is not none)
}

// Adds the next moment. Moments come in order of time.
pub fn Timeline.record(edit self, second: Second, cause: Cause, take network: Network) {
  // Events clear hellos too, but only a tick ages them.
  too_old = if cause is :tick { changes.emptied_ports(@latest, network) } else { [] }
  entry = Entry { second, cause, too_old, changes: changes.between(@latest, network) }
  is_quiet = cause is :tick and entry.too_old.is_empty() and entry.changes.is_empty()
  if not is_quiet { @entries.push(entry) }
  @latest = network
  @judge(second)
}

// A timeline's network, after its first `done` entries.
type Replay { network: Network, done: Size = 0 }

fn Replay.advance(edit self, entries: [Entry], second: Second) {
  while entries.get(@done) is some(entry) and entry.second <= second {
    for change in entry.changes { changes.apply(edit @network, change) }
    @done += 1
  }
}

// Returns the earliest second that ends with a port's role or state different, and the lowest such
// port. A network whose step is over stays as it is.
pub fn first_difference(a: Timeline, b: Timeline) -> (Second, Place)? {
  var seconds: List<Second> = [0]
  seconds.append(a.entries.map(entry => entry.second) + b.entries.map(entry => entry.second))
  seconds.sort()
  seconds.dedup()

  var ours = Replay { network: a.start }, theirs = Replay { network: b.start }
  for second in seconds {
    ours.advance(a.entries, second)
    theirs.advance(b.entries, second)
    if compare.first_differing_port(ours.network, theirs.network) is some(place) {
      return (second, place)
    }
  }

  none
}
