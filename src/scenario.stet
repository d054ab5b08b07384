// Reads a scenario: a network's wiring and timers, and then its events. README.md has the format.
import ./election { CableCost, SwitchId, max_cable_cost }
import ./network { Cable, End, ForwardDelay, MaxAge, Timers, Wiring }

pub type Event =
  | cut(End)
  | repair(End)
  | restart(SwitchId)
  | send(from: SwitchId, to: SwitchId)
  | wait(seconds: Size)

pub Event is Shown {
  fn text(self) -> Text {
    match self {
      :cut(end) => "cut {end}"
      :repair(end) => "repair {end}"
      :restart(id) => "restart {id}"
      :send(from, to) => "send {from} {to}"
      :wait(seconds) => "wait {seconds}"
    }
  }
}

// The network is left to settle after each step.
pub type Step =
  | power_on
  | events(List<Event>)  // those of one line

pub fn Step.title(self) -> Text {
  match self {
    :power_on => "power on"
    :events(events) => events.map(event => "{event}").join(", ")
  }
}

// Only `parse` makes one, so every switch and port that it names exists, and none is used twice.
// Its first step is power on, and no other is.
pub type Scenario {
  pub readonly wiring: Wiring,
  pub readonly timers: Timers,
  pub readonly steps: List<Step>,
}

pub data Invalid { message: Text }

type Parser {
  switches: Set<SwitchId> = Set(),
  ends: Set<End> = Set(),
  cables: List<Cable> = [],
  max_age: MaxAge? = none,
  forward_delay: ForwardDelay? = none,
  steps: List<Step> = [],
}

fn invalid(take message: Text) -> Invalid { Invalid { message } }

fn parse_number(word: Str, what: Str, low: Int = 0, high: Int = Int.max_value()) -> Int {
  if word.parse_digits(10) is some(number) and low <= number <= high { return Int(number) }
  fail invalid("expected {what} from {low} to {high}, but found \"{word}\"")
}

fn parse_id(word: Str) -> SwitchId { parse_number(word, "a switch's identifier") }

fn Parser.known_switch(self, word: Str) -> SwitchId {
  id = parse_id(word)
  if not @switches.has(id) { fail invalid("there's no switch {id}") }
  id
}

fn Parser.end(self, word: Str) -> End {
  (id, some(port)) = word.cut(':')
    else fail invalid("expected a switch and its port, such as 3:1, but found \"{word}\"")

  End { switch_id: @known_switch(id), port: parse_number(port, "a port's number") }
}

fn Parser.plugged_end(self, word: Str) -> End {
  end = @end(word)
  if not @ends.has(end) { fail invalid("port {end} has no cable") }
  end
}

fn Parser.plug(edit self, word: Str) -> End {
  end = @end(word)
  if @ends.has(end) { fail invalid("port {end} already has a cable") }
  @ends.add(end)
  end
}

fn Parser.add_switches(edit self, words: [Str]) {
  if words.is_empty() { fail invalid("expected \"switch ID...\"") }
  for word in words {
    id = parse_id(word)
    if @switches.has(id) { fail invalid("there's already a switch {id}") }
    @switches.add(id)
  }
}

fn Parser.add_cable(edit self, words: [Str]) {
  cost: CableCost = match words {
    [_, _] => 1
    [_, _, "cost", number] => parse_number(number, "a cost", 1, max_cable_cost)
    else => fail invalid("expected \"cable SWITCH:PORT SWITCH:PORT\", and perhaps \"cost N\"")
  }

  a = @plug(words[0])
  b = @plug(words[1])
  @cables.push(Cable { a, b, cost })
}

// Returns the seconds on a timer's line. `earlier` is what another line has set that timer to.
fn Parser.timer(self, words: [Str], earlier: Int?, low: Int, high: Int) -> Int {
  [name, number] = words else fail invalid("expected \"{words[0]} SECONDS\"")
  seconds = parse_number(number, "seconds", low, high)
  if not @steps.is_empty() { fail invalid("{name} has to come before the first event") }
  if earlier is not none { fail invalid("{name} is already set") }
  seconds
}

fn Parser.event(self, text: Str) -> Event {
  match text.words().list() {
    ["cut", end] => :cut(@plugged_end(end))
    ["repair", end] => :repair(@plugged_end(end))
    ["restart", id] => :restart(@known_switch(id))
    ["send", from, to] => :send(@known_switch(from), @known_switch(to))
    ["wait", seconds] => :wait(parse_number(seconds, "seconds", 0, Size.largest()))
    else => {
      forms = "cut SWITCH:PORT, repair SWITCH:PORT, restart ID, send FROM TO or wait SECONDS"
      fail invalid("expected {forms}, but found \"{text.trim()}\"")
    }
  }
}

fn Parser.add_line(edit self, line: Str) {
  words = line.words().list()
  match words {
    [] => {}
    ["switch" | "cable", ..] if not @steps.is_empty() =>
      fail invalid("switches and cables have to come before the first event")
    ["switch", ..] => @add_switches(words[1..])
    ["cable", ..] => @add_cable(words[1..])
    ["max-age", ..] => @max_age = @timer(words, @max_age, network.shortest_age, network.longest_age)
    ["forward-delay", ..] =>
      @forward_delay = @timer(words, @forward_delay, network.shortest_delay, network.longest_delay)
    else => {
      var events = List<Event>()
      for text in line.split(',') { events.push(@event(text)) }
      @steps.push(:events(events))
    }
  }
}

pub fn parse(text: Str) -> Scenario {
  // `lines` doesn't take a CR alone for an ending.
  with_lf = text.trim_prefix("\u{feff}").replace("\r\n", "\n").replace("\r", "\n")
  var parser = Parser {}
  for at, line in with_lf.lines() {
    parser.add_line(line.cut('#').0) catch e { fail invalid("line {at + 1}: {e.message}") }
  }

  if parser.switches.is_empty() { fail invalid("there are no switches") }
  usual = Timers {}
  Scenario {
    wiring: Wiring { switches: parser.switches.keys().sorted(), cables: parser.cables },
    timers: Timers {
      max_age: parser.max_age else usual.max_age,
      forward_delay: parser.forward_delay else usual.forward_delay,
    },
    steps: [Step.power_on] + parser.steps,
  }
}
