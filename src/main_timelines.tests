// What the command adds to its report with --watch.
import server/scenarios { CommandResult, run_command }
import ./main { timelines, with_tool }
import ./samples { even_triangle, pair, square }

const election_timeline = """

  Step 1 with all old, second by second:
    0 s, power on
    1 s
      listening: 1:1 1:2 2:1 2:2 3:1 3:2 4:1 4:2
    2 s
      switch 2 has root 1 at cost 4
      switch 3 has root 1 at cost 4
      switch 4 has root 2 at cost 4
      root port: 2:1 3:1 4:2
    3 s
      switch 4 has root 1 at cost 8
      blocked: 4:1
      blocking: 4:1
    16 s
      learning: 1:1 1:2 2:1 2:2 3:1 3:2 4:2
    22 s
      hello too old: 1:1 1:2 2:2 3:2
    31 s
      forwarding: 1:1 1:2 2:1 2:2 3:1 3:2 4:2
    split: 0 s to 31 s
    loop: never

  """

test "--watch shows the election, and hellos aging out" with scenarios {
  with_tool(() => {
    expect timelines("{square}\nsend 4 1\ncut 2:2\nrestart 1", [1]) == election_timeline
  })
}

const repair_timelines = """

  Step 2 with all old, second by second:
    0 s, cut 1:1
      down: 1:1 2:1
      blocking: 1:1 2:1
    1 s
      switch 2 has root 2 at cost 0
    2 s
      designated: 3:2
      listening: 3:2
    3 s
      switch 2 has root 1 at cost 8
      root port: 2:2
    10 s, send 2 3
      the frame from 2 to 3 was lost; its copies crossed 1 cable
    17 s
      learning: 3:2
    23 s
      hello too old: 3:2
    32 s
      forwarding: 3:2
    split: 0 s to 32 s
    loop: never

  Step 3 with all old, second by second:
    0 s, repair 1:1
      designated: 1:1 2:1
    1 s
      listening: 1:1 2:1
    2 s
      switch 2 has root 1 at cost 4
      root port: 2:1
      designated: 2:2
    3 s
      blocked: 3:2
      blocking: 3:2
    16 s
      learning: 1:1 2:1
    20 s
      hello too old: 1:1
    22 s
      hello too old: 2:2
    31 s
      forwarding: 1:1 2:1
    split: 3 s to 31 s
    loop: never

  """

test "steps are watched once each and in order, and a repair splits the network" with scenarios {
  with_tool(() => {
    input = "{even_triangle}\ncut 1:1, wait 10, send 2 3\nrepair 1:1"
    expect timelines(input, [3, 2, 3]) == repair_timelines
  })
}

const waiting_timelines = """

  Step 2 with all old, second by second:
    0 s, restart 2
      switch 2 has root 2 at cost 0
      designated: 2:1
      blocking: 1:1 2:1
    1 s
      listening: 1:1 2:1
    2 s
      switch 2 has root 1 at cost 19
      root port: 2:1
    16 s
      learning: 1:1 2:1
    22 s
      hello too old: 1:1
    31 s
      forwarding: 1:1 2:1
    1000000000000 s, send 1 2
      the frame from 1 to 2 arrived; its copies crossed 1 cable
    1000000000000 s, restart 1
      designated: 2:1
      blocking: 1:1 2:1
    1000000000001 s
      switch 2 has root 2 at cost 0
      listening: 1:1 2:1
    1000000000002 s
      switch 2 has root 1 at cost 19
      root port: 2:1
    1000000000016 s
      learning: 1:1 2:1
    1000000000022 s
      hello too old: 1:1
    1000000000031 s
      forwarding: 1:1 2:1
    split: 0 s to 31 s, 1000000000000 s to 1000000000031 s
    loop: never

  Step 3 with all old, second by second:
    split: never
    loop: never

  Step 4 with all old, second by second:
    0 s, repair 1:1
    split: never
    loop: never

  """

test "a watched wait counts in full, and has no entry of its own" with scenarios {
  with_tool(() => {
    events = "restart 2, wait 1000000000000, send 1 2, restart 1\nwait 7\nrepair 1:1"
    expect timelines("{pair}\n{events}", [2, 3, 4]) == waiting_timelines
  })
}

const two_clocks_output = """
  Step 1, power on: settled after 31 s
    root 1: 1 2 3
    forwarding: 1:1-2:1 1:2-3:1
    blocked: 3:2
  Step 2, cut 1:1, wait 60: already settled
    root 1: 1 2 3
    forwarding: 1:2-3:1 2:2-3:2
    cut: 1:1-2:1
  Step 3, repair 1:1, wait 20, send 2 3: settled after 11 s
    root 1: 1 2 3
    forwarding: 1:1-2:1 1:2-3:1
    blocked: 3:2
    the frame from 2 to 3 was lost; its copies crossed 1 cable

  With all old: a sound tree after every step
  With 2 new: the same ports as the old; a sound tree after every step
  With all new: the same ports as the old; a sound tree after every step

  Old, mixed and new networks all settle on the same links.

  Step 3 with 2 new, second by second:
    0 s, repair 1:1
      designated: 1:1 2:1
    1 s
      listening: 1:1 2:1
    2 s
      switch 2 has root 1 at cost 4
      root port: 2:1
      designated: 2:2
    3 s
      blocked: 3:2
      blocking: 3:2
    16 s
      learning: 1:1 2:1
    20 s
      hello too old: 1:1
    20 s, send 2 3
      the frame from 2 to 3 was lost; its copies crossed 1 cable
    22 s
      hello too old: 2:2
    31 s
      forwarding: 1:1 2:1
    split: 3 s to 31 s
    loop: never
    differs from the old: never

  """

test "the report's time counts from a step's last event, and a timeline's from its start"
    with scenarios {
  with_tool(() => {
    input = "{even_triangle}\ncut 1:1, wait 60\nrepair 1:1, wait 20, send 2 3"
    expect run_command("--new 2 --watch 3", input: input)
      == CommandResult { stdout: two_clocks_output }
  })
}

const lone_switch_output = """
  Step 1, power on: settled after 1 s
    root 7: 7
  Step 2, wait 0: already settled
    the same tree
  Step 3, restart 7, send 7 7: already settled
    the same tree
    the frame from 7 to 7 arrived; its copies crossed 0 cables

  With all old: a sound tree after every step
  With all new: the same ports as the old; a sound tree after every step

  Old, mixed and new networks all settle on the same links.

  Step 1 with all old, second by second:
    0 s, power on
    split: never
    loop: never

  Step 2 with all old, second by second:
    split: never
    loop: never

  Step 3 with all old, second by second:
    0 s, restart 7
    0 s, send 7 7
      the frame from 7 to 7 arrived; its copies crossed 0 cables
    split: never
    loop: never

  """

test "a lone switch's power on and restart have entries, and a wait of 0 has none" with scenarios {
  with_tool(() => {
    input = "switch 7\nwait 0\nrestart 7, send 7 7"
    expect run_command("--watch 1 --watch 2 --watch 3", input: input)
      == CommandResult { stdout: lone_switch_output }
  })
}

test "a step's waits can add up to more than 64 bits hold" with scenarios {
  with_tool(() => {
    waits = "wait {Size.largest()}, ".repeat(256)
    expect timelines("{pair}\n{waits}restart 2", [2])
      .contains("  split: 18446744073709551616 s to 18446744073709551647 s\n")
  })
}

test "a second is judged after all its events, even those after a wait of 0" with scenarios {
  with_tool(() => {
    input = "{pair}\ncut 1:1\nrepair 1:1, wait 0, cut 1:1\nrepair 1:1, wait 31, restart 2"
    expect timelines(input, [3, 4]).lines().filter(line => line.contains("split"))
      == ["  split: never", "  split: 0 s to 62 s"]
  })
}

const mixed_timeline = """

  Step 2 with 2, 3 new, second by second:
    0 s, cut 1:1
      down: 1:1 2:1
      blocking: 1:1 2:1
    0 s, cut 1:2
      down: 1:2 3:1
      blocking: 1:2 3:1
    1 s
      switch 2 has root 2 at cost 0
      switch 3 has root 1 at cost 8
      root port: 3:2
      listening: 3:2
    2 s
      switch 3 has root 2 at cost 4
    16 s
      learning: 3:2
    31 s
      forwarding: 3:2
    split: 0 s to 31 s
    loop: never
    differs from the old: never

  """

test "a watched mix is compared with the old network" with scenarios {
  with_tool(() => {
    expect timelines("{even_triangle}\ncut 1:1, cut 1:2", [2], "--new 3 --new 2") == mixed_timeline
  })
}

const looping_timelines = """

  Step 1 with 3 new, second by second:
    0 s, power on
    1 s
      listening: 1:1 1:2 2:1 2:2 3:1 3:2 3:3 4:1
    2 s
      switch 2 has root 1 at cost 4
      switch 3 has root 1 at cost 4
      switch 4 has root 3 at cost 4
      root port: 2:1 3:1 4:1
    3 s
      switch 4 has root 1 at cost 8
    16 s
      learning: 1:1 1:2 2:1 2:2 3:1 3:2 3:3 4:1
    22 s
      hello too old: 1:1 1:2 3:3
    31 s
      forwarding: 1:1 1:2 2:1 2:2 3:1 3:2 3:3 4:1
    split: 0 s to 31 s
    loop: 31 s onward
    differs from the old: first at 3 s, port 3:2

  Step 2 with 3 new, second by second:
    5 s, send 1 4
      the frame from 1 to 4 arrived; its copies crossed 5 cables, and went round a loop
    split: never
    loop: 0 s onward
    differs from the old: first at 0 s, port 3:2

  """

test "a watched mix has its own frames and loops" with scenarios {
  with_tool(() => {
    input = "{even_triangle}\nswitch 4\ncable 3:3 4:1 cost 4\nwait 5, send 1 4"
    expect timelines(input, [1, 2], "--new 3 --mistake never-block", 1) == looping_timelines
  })
}

const mistaken_timelines = """

  Step 1 with all new, second by second:
    0 s, power on
    1 s
      listening: 1:1 1:2 2:1 2:2 3:1 3:2 4:1 4:2
    2 s
      switch 2 has root 1 at cost 4
      switch 3 has root 1 at cost 4
      switch 4 has root 2 at cost 4
      root port: 2:1 3:1 4:2
    3 s
      switch 4 has root 1 at cost 8
      root port: 4:1
      blocked: 4:2
      blocking: 4:2
    16 s
      learning: 1:1 1:2 2:1 2:2 3:1 3:2 4:1
    22 s
      hello too old: 1:1 1:2 2:2 3:2
    31 s
      forwarding: 1:1 1:2 2:1 2:2 3:1 3:2 4:1
    split: 0 s to 31 s
    loop: never
    differs from the old: first at 3 s, port 4:1

  Step 2 with all new, second by second:
    0 s, cut 2:2
      down: 2:2 4:2
      blocking: 2:2
    split: never
    loop: never
    differs from the old: first at 0 s, port 4:1

  """

test "with a mistake and no mix, the all-new network is watched" with scenarios {
  with_tool(() => {
    input = "{square}\ncut 2:2\nrestart 1"
    expect timelines(input, [1, 2], "--mistake skip-tie-breaks", 1) == mistaken_timelines
  })
}
