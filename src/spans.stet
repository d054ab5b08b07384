// The seconds of a step in which something was so.

// A time on a step's clock. A step's waits can add up to more than an Int holds.
pub type Second = i128

// `until` is the first second that's clear again, if there is one.
data Span { from: Second, until: Second? }

pub type Spans { spans: List<Span> }

pub fn Spans.new() -> Spans { Spans { spans: [] } }

// Says whether it's so from this second on. Seconds come in order, and the last word on each
// counts.
pub fn Spans.set(edit self, second: Second, is_so: Bool) {
  latest = @spans.last() else {
    if is_so { @spans.push(Span { from: second, until: none }) }
    return
  }

  match (is_so, latest.until) {
    (true, none) | (false, some(_)) => {}
    (true, some(until)) if until == second => @spans[@spans.size - 1].until = none
    (true, some(_)) => @spans.push(Span { from: second, until: none })
    (false, none) if latest.from == second => _ = @spans.pop()
    (false, none) => @spans[@spans.size - 1].until = second
  }
}

Span is Shown {
  fn text(self) -> Text {
    if @until is some(until) { "{@from} s to {until} s" } else { "{@from} s onward" }
  }
}

pub Spans is Shown {
  fn text(self) -> Text {
    if @spans.is_empty() { "never" } else { @spans.map(span => "{span}").join(", ") }
  }
}
