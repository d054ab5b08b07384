// The seconds of a step in which something was so.

// A time on a step's clock. A step's waits can add up to more than an Int holds.
pub type Second = i128

// `until` is the first second that's clear again, if there is one.
data Span { from: Second, until: Second? }

pub type Spans { spans: List<Span> }
  // No span is empty, and there's a clear second between each and the next.
  claim every at, span in @spans {
    (if span.until is some(until) { span.from < until })
      and every earlier in 0..at { @spans[earlier].until is some(end) and end < span.from }
  }

spec fn Span.has(self, second: Second) -> Bool {
  @from <= second and if @until is some(until) { second < until }
}

pub spec fn Spans.has(self, second: Second) -> Bool {
  any span in @spans { span.has(second) }
}

// No span starts or ends after this second.
pub spec fn Spans.are_steady_from(self, second: Second) -> Bool {
  every span in @spans { (span.until else span.from) <= second }
}

pub fn Spans.new() -> Spans {
  claim every second: Second { not result.has(second) and result.are_steady_from(second) }

  Spans { spans: [] }
}

// Says whether it's so from this second on. Seconds come in order, and the last word on each
// counts.
pub fn Spans.set(edit self, second: Second, is_so: Bool) {
  proved require @are_steady_from(second)
  claim @are_steady_from(second)
  claim every other: Second {
    @has(other) == if other < second { (old self).has(other) } else { is_so }
  }

  latest = @spans.last() else {
    if is_so { @spans.push(Span { from: second, until: none }) }
    return
  }

  match (is_so, latest.until) {
    (true, none) | (false, some(_)) => {}
    (true, some(until)) if until == second => @spans[@spans.size - 1].until = none
    (true, some(_)) => @spans.push(Span { from: second, until: none })
    (false, none) if latest.from == second => _ = @spans.pop()
    (false, none) => @spans[@spans.size - 1].until = second
  }
}

Span is Shown {
  fn text(self) -> Text {
    if @until is some(until) { "{@from} s to {until} s" } else { "{@from} s onward" }
  }
}

pub Spans is Shown {
  fn text(self) -> Text {
    if @spans.is_empty() { "never" } else { @spans.map(span => "{span}").join(", ") }
  }
}
