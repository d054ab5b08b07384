// These tests run the real main, and the real C code, on a simulated machine. This file has the
// ordinary reports, and the helpers that it shares with the other main_*.tests files.
import server/scenarios { CommandResult, run_command }
import ./samples { hanging_triangle }

const square_file: [u8] = embed "../examples/square.net"

// The machine has one file, square.net.
pub fn with_tool(scene: fn()) {
  scenarios.run(main, autostart: false, files: [("square.net", square_file.utf8_lossy())], scene)
}

// Returns what --watch adds to the output. All else has to be as it is without it.
pub fn timelines(input: Str, steps: [Int], options: Str = "", exit_code: u8 = 0) -> Text {
  plain = run_command(options, input: input)
  result = run_command("{options} {steps.map(step => "--watch {step}").join(" ")}", input: input)
  expect plain.exit_code == exit_code and result.exit_code == exit_code and result.stderr == ""
  expect result.stdout.starts_with(plain.stdout)
  result.stdout.trim_prefix(plain.stdout)
}

const square_story = """
  Step 1, power on: settled after 31 s
    root 1: 1 2 3 4
    forwarding: 1:1-2:1 1:2-3:1 2:2-4:2
    blocked: 4:1
  Step 2, send 4 1: already settled
    the same tree
    the frame from 4 to 1 arrived; its copies crossed 2 cables
    switch 1 has learned 4 on port 1
    switch 2 has learned 4 on port 2
  Step 3, cut 2:2: settled after 31 s
    root 1: 1 2 3 4
    forwarding: 1:1-2:1 1:2-3:1 3:2-4:1
    cut: 2:2-4:2
  Step 4, restart 1: settled after 31 s
    the same tree

  """

const one_at_a_time = """

  With all old: a sound tree after every step
  With 1 new: the same ports as the old; a sound tree after every step
  With 1 to 2 new: the same ports as the old; a sound tree after every step
  With 1 to 3 new: the same ports as the old; a sound tree after every step
  With all new: the same ports as the old; a sound tree after every step

  Old, mixed and new networks all settle on the same links.

  """

test "it tells the old network's story, and replaces one switch at a time" with scenarios {
  with_tool(() => {
    expect run_command("square.net") == CommandResult { stdout: square_story + one_at_a_time }
  })
}

test "--new chooses the mix" with scenarios {
  with_tool(() => {
    lines = run_command("square.net --new 4 --new 2").stdout.lines().map(line => "{line}")
    expect lines.filter(line => line.contains("a sound tree")).map(line => "{line.cut(':').0}")
      == ["With all old", "With 2, 4 new", "With all new"]
  })
}

test "a network that's cut in two has two roots, and loses frames between them" with scenarios {
  with_tool(() => {
    input = "switch 1 2 3\ncable 1:1 2:1\ncable 2:2 3:1\ncut 1:1, wait 9999999999, send 3 1"
    expect run_command("", input: input).stdout.contains("""
      Step 2, cut 1:1, wait 9999999999, send 3 1: already settled
        root 1: 1
        root 2: 2 3
        forwarding: 2:2-3:1
        cut: 1:1-2:1
        the frame from 3 to 1 was lost; its copies crossed 1 cable
      """)
  })
}

const repaired_story = """
  Step 2, cut 1:1: settled after 1 s
    root 1: 1
    root 2: 2
    cut: 1:1-2:1
  Step 3, repair 2:1, wait 30, send 1 2: settled after 1 s
    root 1: 1 2
    forwarding: 1:1-2:1
    the frame from 1 to 2 was lost; its copies crossed 0 cables
  Step 4, repair 1:1: already settled
    the same tree
  Step 5, restart 2, wait 31, send 1 2: already settled
    the same tree
    the frame from 1 to 2 arrived; its copies crossed 1 cable
    switch 2 has learned 1 on port 1

  """

test "a repaired cable carries frames again, once its ports have waited" with scenarios {
  with_tool(() => {
    events = "cut 1:1\nrepair 2:1, wait 30, send 1 2\nrepair 1:1\nrestart 2, wait 31, send 1 2"
    result = run_command("", input: "switch 1 2\ncable 1:1 2:1\n{events}")
    expect result.exit_code == 0 and result.stdout.contains(repaired_story)
  })
}

// With 60 switches, the rumor of switch 1 goes round the triangle for longer than a port waits.
test "a frame can go round a loop before the network has settled, and is reported" with scenarios {
  with_tool(() => {
    input = "{hanging_triangle(switches: 60)}\ncut 1:1, wait 40, send 2 3\nsend 2 3"
    result = run_command("--new 2", input: input)
    expect result.exit_code == 0
    expect result.stdout.lines().filter(line => line.contains("the frame")) == [
      "  the frame from 2 to 3 arrived; its copies crossed 3 cables, and went round a loop",
      "  the frame from 2 to 3 arrived; its copies crossed 2 cables",
    ]
  })
}

// While the rumor of switch 1 goes round the triangle, port 4:1 gets as far as learning. It hears
// the frame from 2, and is then blocked again.
test "a frame isn't lost to an address that a blocked port once learned" with scenarios {
  with_tool(() => {
    input = "{hanging_triangle(switches: 4)}\ncut 1:1, wait 20, send 2 1\nsend 4 2"
    expect run_command("", input: input).stdout.lines().filter(line => line.contains("from 4 to 2"))
      == ["  the frame from 4 to 2 arrived; its copies crossed 1 cable"]
  })
}

const cut_pair_output = """
  Step 1, power on: settled after 31 s
    root 1: 1 2
    forwarding: 1:1-2:1
  Step 2, cut 1:1: settled after 1 s
    root 1: 1
    root 2: 2
    cut: 1:1-2:1

  With all old: a sound tree after every step
  With 1 new: the same ports as the old; a sound tree after every step
  With all new: the same ports as the old; a sound tree after every step

  Old, mixed and new networks all settle on the same links.

  """

test "a CR alone ends a line and its comment" with scenarios {
  with_tool(() => {
    expect run_command("", input: "switch 1 2 # two\rcable 1:1 2:1\rcut 1:1\r")
      == CommandResult { stdout: cut_pair_output }
  })
}
