// What the command reports and explains with --mistake.
import server/scenarios { CommandResult, run_command }
import ./main { with_tool }
import ./samples { even_triangle, uneven_triangle }

const skipped_tie_break = """

  The first differing port is 4:1, after step 1.
    With all old: it's blocked and blocking, because
      - port 2 beats port 1 as the way to the root: both cost 8, and sending switch 2 is lower than 3
      - the hello from 3:2 beats its own: cost 4 is lower than cost 8
    With all new: it's the root port and forwarding, but by the rules it's blocked, because
      - port 2 beats port 1 as the way to the root: both cost 8, and sending switch 2 is lower than 3
      - the hello from 3:2 beats its own: cost 4 is lower than cost 8
    With all new, these break the rules:
      - switch 4 makes port 1 the root port, where by the rules it's blocked

  """

test "skipping the tie-breakers shows once the switch with the tie is new" with scenarios {
  with_tool(() => {
    result = run_command("square.net --mistake skip-tie-breaks")
    expect result.exit_code == 1 and not result.stdout.contains("settle on the same links")
    expect result.stdout.contains("With 1 to 3 new: the same ports as the old; a sound tree after")
    expect result.stdout.contains("With all new: port 4:1 differs at step 1; a sound tree after")
    expect result.stdout.ends_with(skipped_tie_break)
  })
}

// Switches 2 and 3 each have a cable of their own to the root, and a crossed pair that costs more.
// Each one's tie only matters while its own cable is cut.
const late_ties = """
  switch 1 2 3
  cable 1:1 2:1
  cable 1:2 2:3 cost 4
  cable 1:3 2:2 cost 4
  cable 1:4 3:1
  cable 1:5 3:3 cost 4
  cable 1:6 3:2 cost 4
  cut 3:1
  cut 2:1
  repair 2:1, repair 3:1
  """

const late_difference = """
  With 1 new: the same ports as the old; a sound tree after every step
  With 1 to 2 new: port 2:2 differs at step 3; a sound tree after every step
  With all new: port 3:2 differs at step 2; a sound tree after every step

  The first differing port is 2:2, after step 3.
    With all old: it's blocked and blocking, because
      - port 3 beats port 2 as the way to the root: both cost 4, and sending port 2 is lower than 3
      - the hello from 1:3 beats its own: cost 0 is lower than cost 4
    With 1 to 2 new: it's the root port and forwarding, but by the rules it's blocked, because
      - port 3 beats port 2 as the way to the root: both cost 4, and sending port 2 is lower than 3
      - the hello from 1:3 beats its own: cost 0 is lower than cost 4
    With 1 to 2 new, these break the rules:
      - switch 2 makes port 2 the root port, where by the rules it's blocked

  """

test "a port is explained from the first mix that differs, at the step where it does"
    with scenarios {
  with_tool(() => {
    result = run_command("--mistake skip-tie-breaks", input: late_ties)
    expect result.exit_code == 1 and result.stdout.ends_with(late_difference)
  })
}

const passing_tie = """
  switch 1 2
  cable 1:1 2:1 cost 1
  cable 1:2 2:3 cost 4
  cable 1:3 2:2 cost 4
  cut 1:1
  repair 1:1
  """

const passing_tie_output = """
  Step 1, power on: settled after 31 s
    root 1: 1 2
    forwarding: 1:1-2:1
    blocked: 2:2 2:3
  Step 2, cut 1:1: settled after 31 s
    root 1: 1 2
    forwarding: 1:2-2:3
    blocked: 2:2
    cut: 1:1-2:1
  Step 3, repair 1:1: settled after 31 s
    root 1: 1 2
    forwarding: 1:1-2:1
    blocked: 2:2 2:3

  With all old: a sound tree after every step
  With 1 new: the same ports as the old; a sound tree after every step
  With all new: port 2:2 differs at step 2; a sound tree after every step

  The first differing port is 2:2, after step 2.
    With all old: it's blocked and blocking, because
      - port 3 beats port 2 as the way to the root: both cost 4, and sending port 2 is lower than 3
      - the hello from 1:3 beats its own: cost 0 is lower than cost 4
    With all new: it's the root port and forwarding, but by the rules it's blocked, because
      - port 3 beats port 2 as the way to the root: both cost 4, and sending port 2 is lower than 3
      - the hello from 1:3 beats its own: cost 0 is lower than cost 4
    With all new, these break the rules:
      - switch 2 makes port 2 the root port, where by the rules it's blocked

  """

test "a difference fails the run, even if a later step undoes it" with scenarios {
  with_tool(() => {
    expect run_command("--mistake skip-tie-breaks", input: passing_tie)
      == CommandResult { exit_code: 1, stdout: passing_tie_output }
  })
}

test "never blocking makes a loop" with scenarios {
  with_tool(() => {
    result = run_command("square.net --mistake never-block")
    expect result.exit_code == 1
    expect result.stdout.contains(
      "With all new: port 4:1 differs at step 1; after step 1, link 3:2-4:1 closes a loop\n"
    )
  })
}

test "counting hops passes on the square, and shows where a direct cable is dear" with scenarios {
  with_tool(() => {
    expect run_command("square.net --mistake count-hops").exit_code == 0
    result = run_command("--mistake count-hops", input: uneven_triangle(1, 1, 19))
    expect result.exit_code == 1
      and result.stdout.contains("With all new: port 3:1 differs at step 1")
  })
}

const two_ways_output = """
  Step 1, power on: settled after 31 s
    root 1: 1 2 3
    forwarding: 1:2-3:2 2:2-3:1
    blocked: 2:1

  With all old: a sound tree after every step
  With 1 new: the same ports as the old; a sound tree after every step
  With 1 to 2 new: port 2:1 differs at step 1; a sound tree after every step
  With all new: port 2:1 differs at step 1; a sound tree after every step

  The first differing port is 2:1, after step 1.
    With all old: it's blocked and blocking, because
      - port 2 beats port 1 as the way to the root: cost 6 is lower than cost 10
      - the hello from 1:1 beats its own: cost 0 is lower than cost 6
    With 1 to 2 new: it's the root port and forwarding, because
      - it's the only port that hears of root 1
    With 1 to 2 new, these break the rules:
      - switch 2 claims root 1 at cost 1, where the rules give root 1 at cost 10

  """

test "a switch with two ways to the root may only hear of one" with scenarios {
  with_tool(() => {
    expect run_command("--mistake count-hops", input: uneven_triangle(10, 1, 5))
      == CommandResult { exit_code: 1, stdout: two_ways_output }
  })
}

const uneven_square = """
  switch 11 12 13 15
  cable 11:1 12:1 cost 19
  cable 11:2 13:1 cost 19
  cable 13:2 15:1 cost 4
  cable 15:2 12:2 cost 4
  """

const uneven_square_output = """
  Step 1, power on: settled after 31 s
    root 11: 11 12 13 15
    forwarding: 11:1-12:1 11:2-13:1 12:2-15:2
    blocked: 15:1

  With all old: a sound tree after every step
  With 12 new: port 13:1 differs at step 1; a sound tree after every step
  With all new: the same ports as the old; a sound tree after every step

  The first differing port is 13:1, after step 1.
    With all old: it's the root port and forwarding, because
      - it's the only port that hears of root 11
    With 12 new: it's blocked and blocking, because
      - port 2 beats port 1 as the way to the root: cost 9 is lower than cost 19
      - the hello from 11:2 beats its own: cost 0 is lower than cost 9
    With 12 new, these break the rules:
      - switch 12 claims root 11 at cost 1, where the rules give root 11 at cost 19

  """

test "an old switch may only hear of one way to the root, whatever the root's identifier"
    with scenarios {
  with_tool(() => {
    expect run_command("--new 12 --mistake count-hops", input: uneven_square)
      == CommandResult { exit_code: 1, stdout: uneven_square_output }
  })
}

const harmless_so_far = """
  Step 1, power on: settled after 31 s
    root 1: 1 2 3
    forwarding: 1:1-2:1 1:2-3:1
    blocked: 3:2

  With all old: a sound tree after every step
  With 1 new: the same ports as the old; a sound tree after every step
  With 1 to 2 new: the same ports as the old; a sound tree after every step
  With all new: the same ports as the old; a sound tree after every step

  The networks that were tried all settle on the same links.
  The mistake may still show with other switches new, or on other cables.

  """

test "a mistake that passes may still show in a mix that wasn't tried" with scenarios {
  with_tool(() => {
    expect run_command("--mistake count-hops", input: even_triangle)
      == CommandResult { stdout: harmless_so_far }

    untried = run_command("--mistake count-hops --new 3", input: even_triangle)
    expect untried.exit_code == 1 and untried.stdout.contains("The first differing port is 2:2,")
  })
}

// Unlike in `square`, the port that wins switch 4's tie is also its first.
const forgiving_square = """
  switch 1 2 3 4
  cable 1:1 2:1 cost 4
  cable 1:2 3:1 cost 4
  cable 2:2 4:1 cost 4
  cable 3:2 4:2 cost 4
  """

const harmless_watched = """
  Step 1, power on: settled after 31 s
    root 1: 1 2 3 4
    forwarding: 1:1-2:1 1:2-3:1 2:2-4:1
    blocked: 4:2

  With all old: a sound tree after every step
  With 4 new: the same ports as the old; a sound tree after every step
  With all new: the same ports as the old; a sound tree after every step

  The networks that were tried all settle on the same links.
  The mistake may still show with other switches new, or on other cables.

  Step 1 with 4 new, second by second:
    0 s, power on
    1 s
      listening: 1:1 1:2 2:1 2:2 3:1 3:2 4:1 4:2
    2 s
      switch 2 has root 1 at cost 4
      switch 3 has root 1 at cost 4
      switch 4 has root 2 at cost 4
      root port: 2:1 3:1 4:1
    3 s
      switch 4 has root 1 at cost 8
      blocked: 4:2
      blocking: 4:2
    16 s
      learning: 1:1 1:2 2:1 2:2 3:1 3:2 4:1
    22 s
      hello too old: 1:1 1:2 2:2 3:2
    31 s
      forwarding: 1:1 1:2 2:1 2:2 3:1 3:2 4:1
    split: 0 s to 31 s
    loop: never
    differs from the old: never

  """

test "a mistake that passes in a chosen mix gets its warning before any timeline" with scenarios {
  with_tool(() => {
    expect run_command("--new 4 --mistake skip-tie-breaks --watch 1", input: forgiving_square)
      == CommandResult { stdout: harmless_watched }
  })
}
