// What the timers do to the command's output, and the loops that they allow before a network
// settles.
import server/scenarios { CommandResult, run_command }
import ./main { timelines, with_tool }
import ./samples { even_triangle, square }

const flapping = """
  switch 1 2 3 4 5
  cable 1:1 5:1 cost 15
  cable 3:1 2:1 cost 9
  cable 4:1 2:2 cost 17
  cable 5:2 4:2 cost 19
  cable 3:2 5:3 cost 9
  cut 1:1, wait 16, repair 1:1, wait 2, cut 1:1, wait 15, send 5 3
  """

const flapping_output = """
  Step 1, power on: settled after 31 s
    root 1: 1 2 3 4 5
    forwarding: 1:1-5:1 2:1-3:1 3:2-5:3 4:2-5:2
    blocked: 4:1
  Step 2, cut 1:1, wait 16, repair 1:1, wait 2, cut 1:1, wait 15, send 5 3: settled after 26 s
    root 1: 1
    root 2: 2 3 4 5
    forwarding: 2:1-3:1 2:2-4:1 3:2-5:3
    blocked: 5:2
    cut: 1:1-5:1
    the frame from 5 to 3 arrived; its copies crossed 4 cables, and went round a loop

  With all old: a sound tree after every step
  With 1 new: the same ports as the old; a sound tree after every step
  With 1 to 2 new: the same ports as the old; a sound tree after every step
  With 1 to 3 new: the same ports as the old; a sound tree after every step
  With 1 to 4 new: the same ports as the old; a sound tree after every step
  With all new: the same ports as the old; a sound tree after every step

  Old, mixed and new networks all settle on the same links.

  """

test "with the usual timers, five switches loop if their root comes back for a moment"
    with scenarios {
  with_tool(() => {
    expect run_command("", input: flapping) == CommandResult { stdout: flapping_output }
    expect timelines(flapping, [2]).ends_with("  loop: 32 s to 40 s\n")
  })
}

// The spare cable is at the far end of a chain from switch 2, which is the next root.
test "with the usual timers, 13 switches loop after a single cut" with scenarios {
  with_tool(() => {
    ids = List.filled_by(13, at => "{at + 1}").join(" ")
    chain = List.filled_by(11, at => "cable {at + 2}:2 {at + 3}:3\n").join("")
    input = "switch {ids}\ncable 1:1 13:1\n{chain}cable 13:4 13:5\ncut 1:1"
    expect timelines(input, [2]).ends_with("  loop: 31 s to 32 s\n")
  })
}

const short_delay_output = """
  Step 1, power on: settled after 22 s
    root 1: 1 2 3
    forwarding: 1:1-2:1 1:2-3:1
    blocked: 3:2
  Step 2, cut 1:1: settled after 23 s
    root 1: 1 2 3
    forwarding: 1:2-3:1 2:2-3:2
    cut: 1:1-2:1
  Step 3, repair 1:1: settled after 22 s
    root 1: 1 2 3
    forwarding: 1:1-2:1 1:2-3:1
    blocked: 3:2

  With all old: a sound tree after every step
  With 1 new: the same ports as the old; a sound tree after every step
  With 1 to 2 new: the same ports as the old; a sound tree after every step
  With all new: the same ports as the old; a sound tree after every step

  Old, mixed and new networks all settle on the same links.

  Step 3 with all old, second by second:
    0 s, repair 1:1
      designated: 1:1 2:1
    1 s
      listening: 1:1 2:1
    2 s
      switch 2 has root 1 at cost 4
      root port: 2:1
      designated: 2:2
    3 s
      blocked: 3:2
      blocking: 3:2
    5 s
      learning: 1:1 2:1
    9 s
      forwarding: 1:1 2:1
    20 s
      hello too old: 1:1
    22 s
      hello too old: 2:2
    split: 3 s to 9 s
    loop: never

  """

test "a shorter delay shortens the split that a repair causes" with scenarios {
  with_tool(() => {
    input = "{even_triangle}\nforward-delay 4\ncut 1:1\nrepair 1:1"
    expect run_command("--watch 3", input: input) == CommandResult { stdout: short_delay_output }
  })
}

const short_age_output = """
  Step 1, power on: settled after 31 s
    root 1: 1 2 3
    forwarding: 1:1-2:1 1:2-3:1
    blocked: 3:2
  Step 2, cut 1:1: settled after 32 s
    root 1: 1 2 3
    forwarding: 1:2-3:1 2:2-3:2
    cut: 1:1-2:1

  With all old: a sound tree after every step
  With 3 new: the same ports as the old; a sound tree after every step
  With all new: the same ports as the old; a sound tree after every step

  Old, mixed and new networks all settle on the same links.

  Step 2 with 3 new, second by second:
    0 s, cut 1:1
      down: 1:1 2:1
      blocking: 1:1 2:1
    1 s
      switch 2 has root 2 at cost 0
    2 s
      designated: 3:2
      listening: 3:2
    3 s
      switch 2 has root 1 at cost 8
      root port: 2:2
    9 s
      hello too old: 3:2
    17 s
      learning: 3:2
    32 s
      forwarding: 3:2
    split: 0 s to 32 s
    loop: never
    differs from the old: never

  """

test "a shorter age drops a mix's stale hello sooner, and leaves the delay alone" with scenarios {
  with_tool(() => {
    expect run_command("--new 3 --watch 2", input: "{even_triangle}\nmax-age 6\ncut 1:1")
      == CommandResult { stdout: short_age_output }
  })
}

const long_chain = """
  switch 1 2 3 4 5 6 7 8 9
  cable 1:2 2:1 cost 1
  cable 2:2 3:1 cost 1
  cable 3:2 4:1 cost 1
  cable 4:2 5:1 cost 1
  cable 5:2 6:1 cost 1
  cable 6:2 7:1 cost 1
  cable 7:2 8:1 cost 1
  cable 8:2 9:1 cost 1
  cable 9:8 9:9 cost 1
  max-age 6
  forward-delay 4
  """

const long_chain_output = """
  Step 1, power on: settled after 11 s
    root 1: 1 2 3 4 5 6 7 8 9
    forwarding: 1:2-2:1 2:2-3:1 3:2-4:1 4:2-5:1 5:2-6:1 6:2-7:1 7:2-8:1 8:2-9:1
    blocked: 9:9

  With all old: a sound tree after every step
  With 9 new: the same ports as the old; a sound tree after every step
  With all new: the same ports as the old; a sound tree after every step

  Old, mixed and new networks all settle on the same links.

  """

test "with the quickest timers, the end of a chain that's longer than the age hears its root"
    with scenarios {
  with_tool(() => {
    expect run_command("--new 9", input: long_chain) == CommandResult { stdout: long_chain_output }
  })
}

// This is written out, since its timers are among the lines of its wiring.
const slowest = """
  forward-delay 30  # the slowest
  switch 1 2 3
  cable 1:1 2:1 cost 4
  max-age 40
  cable 2:2 3:2 cost 4
  cable 3:1 1:2 cost 4
  restart 2, wait 60, send 2 3, wait 1, send 2 3
  cut 1:1
  """

const slowest_output = """
  Step 1, power on: settled after 61 s
    root 1: 1 2 3
    forwarding: 1:1-2:1 1:2-3:1
    blocked: 3:2
  Step 2, restart 2, wait 60, send 2 3, wait 1, send 2 3: already settled
    the same tree
    the frame from 2 to 3 was lost; its copies crossed 0 cables
    the frame from 2 to 3 arrived; its copies crossed 3 cables
    switch 1 has learned 2 on port 1
    switch 3 has learned 2 on port 1
  Step 3, cut 1:1: settled after 62 s
    root 1: 1 2 3
    forwarding: 1:2-3:1 2:2-3:2
    cut: 1:1-2:1

  With all old: a sound tree after every step
  With 1 new: the same ports as the old; a sound tree after every step
  With 1 to 2 new: the same ports as the old; a sound tree after every step
  With all new: the same ports as the old; a sound tree after every step

  Old, mixed and new networks all settle on the same links.

  """

test "the slowest timers hold through a restart" with scenarios {
  with_tool(() => {
    expect run_command("", input: slowest) == CommandResult { stdout: slowest_output }
  })
}

const hasty = """
  switch 1 2 3 4
  cable 1:1 2:1 cost 4
  cable 2:2 3:1 cost 19
  cable 2:3 4:1 cost 19
  cable 3:2 4:2 cost 4
  forward-delay 4
  cut 1:1, wait 15, send 3 1
  """

const hasty_output = """
  Step 1, power on: settled after 22 s
    root 1: 1 2 3 4
    forwarding: 1:1-2:1 2:2-3:1 2:3-4:1
    blocked: 4:2
  Step 2, cut 1:1, wait 15, send 3 1: settled after 26 s
    root 1: 1
    root 2: 2 3 4
    forwarding: 2:2-3:1 2:3-4:1
    blocked: 4:2
    cut: 1:1-2:1
    the frame from 3 to 1 was lost; its copies crossed 4 cables, and went round a loop

  With all old: a sound tree after every step
  With 1 new: the same ports as the old; a sound tree after every step
  With 1 to 2 new: the same ports as the old; a sound tree after every step
  With 1 to 3 new: the same ports as the old; a sound tree after every step
  With all new: the same ports as the old; a sound tree after every step

  Old, mixed and new networks all settle on the same links.

  """

test "with a delay that's short for the age, four switches loop, and the run passes"
    with scenarios {
  with_tool(() => {
    expect run_command("", input: hasty) == CommandResult { stdout: hasty_output }
  })
}

const both_timers_output = """
  Step 1, power on: settled after 15 s
    root 1: 1 2 3 4
    forwarding: 1:1-2:1 1:2-3:1 2:2-4:2
    blocked: 4:1

  With all old: a sound tree after every step
  With 4 new: port 4:1 differs at step 1; a sound tree after every step
  With all new: port 4:1 differs at step 1; a sound tree after every step

  The first differing port is 4:1, after step 1.
    With all old: it's blocked and blocking, because
      - port 2 beats port 1 as the way to the root: both cost 8, and sending switch 2 is lower than 3
      - the hello from 3:2 beats its own: cost 4 is lower than cost 8
    With 4 new: it's the root port and forwarding, but by the rules it's blocked, because
      - port 2 beats port 1 as the way to the root: both cost 8, and sending switch 2 is lower than 3
      - the hello from 3:2 beats its own: cost 4 is lower than cost 8
    With 4 new, these break the rules:
      - switch 4 makes port 1 the root port, where by the rules it's blocked

  Step 1 with 4 new, second by second:
    0 s, power on
    1 s
      listening: 1:1 1:2 2:1 2:2 3:1 3:2 4:1 4:2
    2 s
      switch 2 has root 1 at cost 4
      switch 3 has root 1 at cost 4
      switch 4 has root 2 at cost 4
      root port: 2:1 3:1 4:2
    3 s
      switch 4 has root 1 at cost 8
      root port: 4:1
      blocked: 4:2
      blocking: 4:2
    8 s
      learning: 1:1 1:2 2:1 2:2 3:1 3:2 4:1
    12 s
      hello too old: 1:1 1:2 2:2 3:2
    15 s
      forwarding: 1:1 1:2 2:1 2:2 3:1 3:2 4:1
    split: 0 s to 15 s
    loop: never
    differs from the old: first at 3 s, port 4:1

  """

test "a mistaken mix has both timers from power on" with scenarios {
  with_tool(() => {
    input = "{square}\nmax-age 10\nforward-delay 7"
    expect run_command("--new 4 --mistake skip-tie-breaks --watch 1", input: input)
      == CommandResult { exit_code: 1, stdout: both_timers_output }
  })
}
