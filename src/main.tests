// These tests run the real main, and the real C code, on a simulated machine. This file has the
// ordinary reports, and the helpers that it shares with the other main_*.tests files.
import server/scenarios { CommandResult, run_command }
import ./samples { hanging_triangle }

const square_file: [u8] = embed "../examples/square.net"
const triangle_file: [u8] = embed "../examples/triangle.net"
const readme: [u8] = embed "../README.md"

// The machine has one file, square.net.
pub fn with_tool(scene: fn()) {
  scenarios.run(main, autostart: false, files: [("square.net", square_file.utf8_lossy())], scene)
}

// Returns what --watch adds to the output. All else has to be as it is without it.
pub fn timelines(input: Str, steps: [Int], options: Str = "", exit_code: u8 = 0) -> Text {
  plain = run_command(options, input: input)
  result = run_command("{options} {steps.map(step => "--watch {step}").join(" ")}", input: input)
  expect plain.exit_code == exit_code and result.exit_code == exit_code and result.stderr == ""
  expect result.stdout.starts_with(plain.stdout)
  result.stdout.trim_prefix(plain.stdout)
}

const square_story = """
  Step 1, power on: settled after 31 s
    root 1: 1 2 3 4
    forwarding: 1:1-2:1 1:2-3:1 2:2-4:2
    blocked: 4:1
  Step 2, send 4 1: already settled
    the same tree
    the frame from 4 to 1 arrived; its copies crossed 2 cables
    switch 1 has learned 4 on port 1
    switch 2 has learned 4 on port 2
  Step 3, cut 2:2: settled after 31 s
    root 1: 1 2 3 4
    forwarding: 1:1-2:1 1:2-3:1 3:2-4:1
    cut: 2:2-4:2
  Step 4, restart 1: settled after 31 s
    the same tree

  """

const one_at_a_time = """

  With all old: a sound tree after every step
  With 1 new: the same ports as the old; a sound tree after every step
  With 1 to 2 new: the same ports as the old; a sound tree after every step
  With 1 to 3 new: the same ports as the old; a sound tree after every step
  With all new: the same ports as the old; a sound tree after every step

  Old, mixed and new networks all settle on the same links.

  """

test "the command tells the old network's story, and replaces one switch at a time" with scenarios {
  with_tool(() => {
    expect run_command("square.net") == CommandResult { stdout: square_story + one_at_a_time }
  })
}

fn as_markdown_block(text: Str) -> Text {
  lines = text.lines().map(line => if line.is_empty() { "\n" } else { "    {line}\n" })
  "\n\n{lines.join("")}\n"
}

test "README.md shows its first scenario and the whole report, just as they are" with scenarios {
  with_tool(() => {
    input = triangle_file.utf8_lossy()
    result = run_command("", input: input)
    expect readme.contains(as_markdown_block(input))
    expect result.exit_code == 0 and readme.contains(as_markdown_block(result.stdout))
  })
}

test "--new chooses the mix" with scenarios {
  with_tool(() => {
    lines = run_command("square.net --new 4 --new 2").stdout.lines().map(line => "{line}")
    expect lines.filter(line => line.contains("a sound tree")).map(line => "{line.cut(':').0}")
      == ["With all old", "With 2, 4 new", "With all new"]
  })
}

test "a network that's cut in two has two roots, and loses frames between them" with scenarios {
  with_tool(() => {
    input = "switch 1 2 3\ncable 1:1 2:1\ncable 2:2 3:1\ncut 1:1, wait 9999999999, send 3 1"
    expect run_command("", input: input).stdout.contains("""
      Step 2, cut 1:1, wait 9999999999, send 3 1: already settled
        root 1: 1
        root 2: 2 3
        forwarding: 2:2-3:1
        cut: 1:1-2:1
        the frame from 3 to 1 was lost; its copies crossed 1 cable
      """)
  })
}

const repaired_story = """
  Step 2, cut 1:1: settled after 1 s
    root 1: 1
    root 2: 2
    cut: 1:1-2:1
  Step 3, repair 2:1, wait 30, send 1 2: settled after 1 s
    root 1: 1 2
    forwarding: 1:1-2:1
    the frame from 1 to 2 was lost; its copies crossed 0 cables
  Step 4, repair 1:1: already settled
    the same tree
  Step 5, restart 2, wait 31, send 1 2: already settled
    the same tree
    the frame from 1 to 2 arrived; its copies crossed 1 cable
    switch 2 has learned 1 on port 1

  """

test "a repaired cable carries frames again, once its ports have waited" with scenarios {
  with_tool(() => {
    events = "cut 1:1\nrepair 2:1, wait 30, send 1 2\nrepair 1:1\nrestart 2, wait 31, send 1 2"
    result = run_command("", input: "switch 1 2\ncable 1:1 2:1\n{events}")
    expect result.exit_code == 0 and result.stdout.contains(repaired_story)
  })
}

// With 60 switches, the rumor of switch 1 goes round the triangle for longer than a port waits.
test "a frame can go round a loop before the network has settled, and is reported" with scenarios {
  with_tool(() => {
    input = "{hanging_triangle(switches: 60)}\ncut 1:1, wait 40, send 2 3\nsend 2 3"
    result = run_command("--new 2", input: input)
    expect result.exit_code == 0
    expect result.stdout.lines().filter(line => line.contains("the frame")) == [
      "  the frame from 2 to 3 arrived; its copies crossed 3 cables, and went round a loop",
      "  the frame from 2 to 3 arrived; its copies crossed 2 cables",
    ]
  })
}

// While the rumor of switch 1 goes round the triangle, port 4:1 gets as far as learning. It hears
// the frame from 2, and is then blocked again.
test "a frame isn't lost to an address that a blocked port once learned" with scenarios {
  with_tool(() => {
    input = "{hanging_triangle(switches: 4)}\ncut 1:1, wait 20, send 2 1\nsend 4 2"
    expect run_command("", input: input).stdout.lines().filter(line => line.contains("from 4 to 2"))
      == ["  the frame from 4 to 2 arrived; its copies crossed 1 cable"]
  })
}

const misled = """
  switch 1 2 3 4 5 6 7
  cable 1:1 7:3 cost 1
  cable 2:1 3:2 cost 1
  cable 3:1 4:2 cost 1
  cable 4:1 5:2 cost 1
  cable 5:1 6:2 cost 1
  cable 6:1 7:2 cost 1
  cable 7:1 2:2 cost 100
  forward-delay 4
  cut 1:1
  repair 1:1, wait 6, send 7 4, send 4 1, send 7 4
  """

const misled_output = """
  Step 1, power on: settled after 25 s
    root 1: 1 2 3 4 5 6 7
    forwarding: 1:1-7:3 2:1-3:2 3:1-4:2 4:1-5:2 5:1-6:2 6:1-7:2
    blocked: 2:2
  Step 2, cut 1:1: settled after 42 s
    root 1: 1
    root 2: 2 3 4 5 6 7
    forwarding: 2:1-3:2 3:1-4:2 4:1-5:2 5:1-6:2 6:1-7:2
    blocked: 7:1
    cut: 1:1-7:3
  Step 3, repair 1:1, wait 6, send 7 4, send 4 1, send 7 4: settled after 19 s
    root 1: 1 2 3 4 5 6 7
    forwarding: 1:1-7:3 2:1-3:2 3:1-4:2 4:1-5:2 5:1-6:2 6:1-7:2
    blocked: 2:2
    the frame from 7 to 4 arrived; its copies crossed 3 cables
    the frame from 4 to 1 was lost; its copies crossed 6 cables
    the frame from 7 to 4 was lost; its copies crossed 0 cables

  With all old: a sound tree after every step
  With 7 new: the same ports as the old; a sound tree after every step
  With all new: the same ports as the old; a sound tree after every step

  Old, mixed and new networks all settle on the same links.

  """

// Between the two frames from 7, switch 7 learns 4 on a port that doesn't forward yet.
test "a frame can be lost before the network has settled, just after one like it arrived"
    with scenarios {
  with_tool(() => {
    expect run_command("--new 7", input: misled) == CommandResult { stdout: misled_output }
  })
}

const cut_pair_output = """
  Step 1, power on: settled after 31 s
    root 1: 1 2
    forwarding: 1:1-2:1
  Step 2, cut 1:1: settled after 1 s
    root 1: 1
    root 2: 2
    cut: 1:1-2:1

  With all old: a sound tree after every step
  With 1 new: the same ports as the old; a sound tree after every step
  With all new: the same ports as the old; a sound tree after every step

  Old, mixed and new networks all settle on the same links.

  """

test "a CR alone ends a line and its comment" with scenarios {
  with_tool(() => {
    expect run_command("", input: "switch 1 2 # two\rcable 1:1 2:1\rcut 1:1\r")
      == CommandResult { stdout: cut_pair_output }
  })
}

const campus = """
  switch 30 10 20
  cable 10:1 20:2 cost 4
  cable 10:2 20:1 cost 4
  cable 20:3 30:1 cost 4
  cable 10:3 30:2 cost 100
  cable 30:7 30:8 cost 1
  send 30 10, send 10 30
  cut 20:2
  cut 10:1, restart 20
  """

const campus_output = """
  Step 1, power on: settled after 31 s
    root 10: 10 20 30
    forwarding: 10:1-20:2 20:3-30:1
    blocked: 20:1 30:2 30:8
  Step 2, send 30 10, send 10 30: already settled
    the same tree
    the frame from 30 to 10 arrived; its copies crossed 3 cables
    the frame from 10 to 30 arrived; its copies crossed 2 cables
    switch 10 has learned 30 on port 1
    switch 20 has learned 30 on port 3, 10 on port 2
    switch 30 has learned 10 on port 1
  Step 3, cut 20:2: settled after 31 s
    root 10: 10 20 30
    forwarding: 10:2-20:1 20:3-30:1
    blocked: 30:2 30:8
    cut: 10:1-20:2
  Step 4, cut 10:1, restart 20: settled after 31 s
    the same tree

  With all old: a sound tree after every step
  With 10 new: the same ports as the old; a sound tree after every step
  With 10 to 20 new: the same ports as the old; a sound tree after every step
  With all new: the same ports as the old; a sound tree after every step

  Old, mixed and new networks all settle on the same links.

  """

test "a file may have a byte order mark, parallel cables and a cable from a switch to itself"
    with scenarios {
  with_tool(() => {
    scenarios.write_file("campus.net", "\u{feff}{campus}\n")
    expect run_command("campus.net") == CommandResult { stdout: campus_output }
  })
}

const extremes = """
  switch 9223372036854775807 0 5
  cable 0:0 9223372036854775807:9223372036854775807 cost 4294967295
  cable 0:9223372036854775807 5:0 cost 4294967294
  cable 5:1 9223372036854775807:0 cost 1
  send 9223372036854775807 0
  """

const extremes_output = """
  Step 1, power on: settled after 31 s
    root 0: 0 5 9223372036854775807
    forwarding: 0:0-9223372036854775807:9223372036854775807 0:9223372036854775807-5:0
    blocked: 9223372036854775807:0
  Step 2, send 9223372036854775807 0: already settled
    the same tree
    the frame from 9223372036854775807 to 0 arrived; its copies crossed 1 cable
    switch 0 has learned 9223372036854775807 on port 0

  With all old: a sound tree after every step
  With 0 new: the same ports as the old; a sound tree after every step
  With 0 to 5 new: the same ports as the old; a sound tree after every step
  With all new: the same ports as the old; a sound tree after every step

  Old, mixed and new networks all settle on the same links.

  """

test "identifiers, ports and costs may be at the ends of their ranges" with scenarios {
  with_tool(() => {
    expect run_command("", input: extremes) == CommandResult { stdout: extremes_output }
  })
}
