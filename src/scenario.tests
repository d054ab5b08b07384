import ./helpers { DrawnCable, cable, drawn_wiring, end, scenario_text }

const pair = "switch 2 1\ncable 1:1 2:7\n"

fn refusal(text: Str) -> Text {
  _ = parse(text) catch e { return e.message }
  "accepted"
}

test "a scenario has its wiring, and a step for each line of events" {
  scenario = parse(
    "\u{feff}{pair}\r\n# A spare.\r\n\tcable 2:1 1:2 cost 19 # slow\ncut 2:7,wait 05 , repair 1:1\n"
      + "restart 2\nsend 1 2"
  )

  expect scenario.wiring.switches == [1, 2]
  expect scenario.wiring.cables == [cable(end(1, 1), end(2, 7)), cable(end(2, 1), end(1, 2), 19)]
  expect scenario.steps.map(step => step.title())
    == ["power on", "cut 2:7, wait 5, repair 1:1", "restart 2", "send 1 2"]
}

test "any wiring reads back as it was written" (drawn: List<DrawnCable>) {
  wiring = drawn_wiring(drawn)
  expect parse(scenario_text(wiring)).wiring.cables == wiring.cables
}

table Ending | characters: Str {
  lf         | "\n"
  cr_lf      | "\r\n"
  cr         | "\r"
}

type DrawnLine = blank | wait(seconds: u8) | nonsense

// Any line may have a comment, of any text but a line ending.
test "every line is read and counted, however each one ends" (
  first_ending: Ending,
  lines: List<(DrawnLine, Text?, Ending)>,
  is_last_ended: Bool,
) {
  var text = "switch 1", ending = first_ending
  var titles: List<Text> = ["power on"], first_bad: Int? = none
  for at, (line, comment, next_ending) in lines {
    var written: Text = match line {
      :blank => ""
      :wait(seconds) => "wait {seconds}"
      :nonsense => "restart 2"
    }

    if line is :wait(_) { titles.push(written) }
    if line == :nonsense and first_bad is none { first_bad = at + 2 }
    if comment is some(words) { written.add("#" + words.replace("\r", "").replace("\n", "")) }

    // With nothing between them, a CR and an LF would be one ending.
    if ending == :cr and written == "" and next_ending == :lf { written = " " }
    text.add("{ending.characters}{written}")
    ending = next_ending
  }

  if is_last_ended { text.add(ending.characters) }
  if first_bad is some(number) {
    expect refusal(text) == "line {number}: there's no switch 2"
  } else {
    expect parse(text).steps.map(step => step.title()) == titles
  }
}

test "impossible wiring is refused" {
  expect refusal("# nothing") == "there are no switches"
  expect refusal("{pair}switch 3 02") == "line 3: there's already a switch 2"
  expect refusal("{pair}cable 1:2 3:1") == "line 3: there's no switch 3"
  expect refusal("{pair}cable 1:2 2:7") == "line 3: port 2:7 already has a cable"
  expect refusal("{pair}cable 1:2 1:2") == "line 3: port 1:2 already has a cable"
  expect refusal("{pair}restart 1\nswitch 3")
    == "line 4: switches and cables have to come before the first event"
}

test "an event has to name something that exists" {
  expect refusal("{pair}cut 1:2") == "line 3: port 1:2 has no cable"
  expect refusal("{pair}repair 2:1") == "line 3: port 2:1 has no cable"
  expect refusal(pair + each("restart 3", "send 3 1", "send 1 3")) == "line 3: there's no switch 3"
}

test "a number out of range is refused" {
  cost = each("0", "-1", "4294967296", "99999999999999999999", "x")
  expect refusal("{pair}cable 1:2 2:2 cost {cost}")
    == "line 3: expected a cost from 1 to 4294967295, but found \"{cost}\""
  expect refusal("switch 9223372036854775807") == "accepted"
  expect refusal("switch 9223372036854775808").starts_with("line 1: expected a switch's identifier")
}

test "a line of the wrong shape is refused" {
  line = each("switch", "cable 1:2", "cable 1:2 2:2 4", "cable 1 2", "cut", "cut 1:1,", "jump 1")
  expect refusal(pair + line).starts_with("line 3: expected ")
}

test "either timer may be set, anywhere before the first event, and neither is a step" {
  (given, max_age, forward_delay) = each(
    ("", 20, 15),
    ("max-age 6", 6, 15),
    ("forward-delay 4", 20, 4),
    ("max-age 40\nforward-delay 4", 40, 4),
    ("\tforward-delay  30 # slow\r\nmax-age 010", 10, 30),
  )

  var lines: List<Text> = ["switch 1 2", "cable 1:1 2:1", "cut 1:1"]
  lines.insert(each(0..3), given)
  scenario = parse(lines.join("\n"))
  expect scenario.timers == Timers { max_age, forward_delay }
  expect scenario.steps.map(step => step.title()) == ["power on", "cut 1:1"]
}

test "a timer out of range is refused with its range" {
  age = each("5", "41", "0", "-10", "+10", "7.5", "10s", "4294967306", "99999999999999999999")
  expect refusal("{pair}max-age {age}")
    == "line 3: expected seconds from 6 to 40, but found \"{age}\""

  // That's so even if the line is also repeated or late.
  (before, delay) = (each("", "forward-delay 9", "cut 1:1"), each(3, 31))
  expect refusal("{pair}{before}\nforward-delay {delay}")
    == "line 4: expected seconds from 4 to 30, but found \"{delay}\""
}

test "a timer is set once at most, even to its usual value, and never after an event" {
  (name, usual) = each(("max-age", 20), ("forward-delay", 15))
  expect refusal("{name} {usual}\n{pair}{name} {each(usual, 10)}")
    == "line 4: {name} is already set"
  expect refusal("{pair}wait 0\n{name} 10") == "line 4: {name} has to come before the first event"
}

test "a timer has one number, and a line to itself" {
  name = each("max-age", "forward-delay")
  rest = each("", "10 10", "10, cut 1:1", "10, max-age 10")
  expect refusal("{pair}{name} {rest}") == "line 3: expected \"{name} SECONDS\""
  expect refusal("{pair}cut 1:1, {name} 10").starts_with("line 3: expected cut ")
}

test "damaged text is read or refused, and never panics" (position: u16, damage: Text) {
  timers = each("", "max-age 10\nforward-delay 7\n")
  text = "{pair}{timers}cable 1:2 2:2 cost 4\ncut 1:1, wait 5, repair 1:1, restart 2, send 1 2\n"
  at = Int(position) % text.size
  _ = refusal(text[..at] + damage + text[at + 1..])
}
