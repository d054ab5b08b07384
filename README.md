# Classroom Switches Side by Side

This command is for a networking class. It shows how switches elect a root and block their spare
links, so that frames never go round a loop, and what they do when a cable is cut or a switch restarts.

It's built on an older network simulator, written in C. An *old* switch uses that simulator's election,
and a *new* one uses its replacement, written in Stet. A *mix* is your network with some or all of its
switches new. The command plays the same events on the all-old network and on mixes, and checks that
they all end up using the same links. If they don't, it explains the first port that differs.

## A first run

A *scenario* is a text file that describes a network and what happens to it. This one is
examples/triangle.net:

    switch 1 2 3
    cable 1:1 2:1 cost 4
    cable 1:2 3:1 cost 4
    cable 2:2 3:2 cost 4

    cut 1:1
    repair 1:1
    send 2 3

It joins three switches in a triangle. `1:2` means port 2 of switch 1, and switches prefer the path
whose cables cost least. Then it cuts the cable at port 1:1, repairs it, and sends a frame from the
computer on switch 2 to the one on switch 3.

Build the command, which needs a C compiler, and run it:

    stet build
    tmp/main examples/triangle.net

It prints this report:

    Step 1, power on: settled after 31 s
      root 1: 1 2 3
      forwarding: 1:1-2:1 1:2-3:1
      blocked: 3:2
    Step 2, cut 1:1: settled after 32 s
      root 1: 1 2 3
      forwarding: 1:2-3:1 2:2-3:2
      cut: 1:1-2:1
    Step 3, repair 1:1: settled after 31 s
      root 1: 1 2 3
      forwarding: 1:1-2:1 1:2-3:1
      blocked: 3:2
    Step 4, send 2 3: already settled
      the same tree
      the frame from 2 to 3 arrived; its copies crossed 3 cables
      switch 1 has learned 2 on port 1
      switch 3 has learned 2 on port 1

    With all old: a sound tree after every step
    With 1 new: the same ports as the old; a sound tree after every step
    With 1 to 2 new: the same ports as the old; a sound tree after every step
    With all new: the same ports as the old; a sound tree after every step

    Old, mixed and new networks all settle on the same links.

### Reading the report

The first part tells what the all-old network did. Step 1 turns it on, and each line of events is
another step. After each, the network is left to run until it has *settled*, which is when a simulated
second passes in which nothing changes. The indented lines show how the step ended.

- `root 1: 1 2 3` says that all three switches take switch 1 as their root.
- `forwarding` lists the links that carry frames, `blocked` the ports that hold a spare link back, and
  `cut` the cut cables. In step 2, the spare link 2:2-3:2 takes over from the one that was cut.
  `the same tree` means that all of that is as it was after the step before.
- A frame's line says whether it arrived. No switch knew where computer 3 was, so copies went out along
  all three cables, and the blocked port dropped one. The lines after it say which port each switch has
  learned to use for a computer.

Each `With` line then judges one network. Switches are replaced from the lowest identifier up, so
`1 to 2 new` is the mix in which only switch 3 is still old.

- *A sound tree* means that the forwarding links have no loop, that they join every two switches that
  uncut cables join, and that each connected part's root is its lowest switch.
- *The same ports as the old* means that after every step, each port had the same role and state as in
  the all-old network. "The protocol" below explains those.

The last line is the verdict.

## Other ways to run it

    tmp/main examples/campus.net                   # play a longer scenario
    tmp/main examples/square.net --new 2 --new 4   # try just this mix, and all new
    tmp/main examples/square.net --watch 3         # then show step 3 second by second
    tmp/main examples/square.net --mistake skip-tie-breaks

The two elections agree, so `--mistake` is there to give a class something to find. It has the new
switches `count-hops` in place of costs, `skip-tie-breaks` or `never-block`. The last example ends:

    The first differing port is 4:1, after step 1.
      With all old: it's blocked and blocking, because
        - port 2 beats port 1 as the way to the root: both cost 8, and sending switch 2 is lower than 3
        - the hello from 3:2 beats its own: cost 4 is lower than cost 8
      With all new: it's the root port and forwarding, but by the rules it's blocked, because
        - port 2 beats port 1 as the way to the root: both cost 8, and sending switch 2 is lower than 3
        - the hello from 3:2 beats its own: cost 4 is lower than cost 8
      With all new, these break the rules:
        - switch 4 makes port 1 the root port, where by the rules it's blocked

A mistake can hide in a mix that wasn't tried, so a run that passes with one ends:

    The networks that were tried all settle on the same links.
    The mistake may still show with other switches new, or on other cables.

The command exits with 0 if all the networks that it tried agree, and with 1 if one differs or fails a
check (see "Checked on every run"). It exits with 2 if it can't read the scenario or an option, or can't
write its report or a timeline. A closed pipe, as with `| head`, ends it quietly with 141.

With no file, it reads standard input. If you move tmp/main, keep tmp/main.foreign beside it.

A few steps on 200 switches take about 4 seconds, and on 450 about half a minute, even if every computer
sends a frame. For more, use `--new`.

## Scenarios

    switch 1 2 3             # The switches' identifiers.
    cable 1:1 2:1 cost 4     # Port 1 of switch 1 to port 1 of switch 2.
    cable 2:2 3:1            # The cost is 1 unless you give one.
    cable 3:2 1:2 cost 19

    send 3 1                 # A frame from the computer on switch 3 to the one on switch 1.
    cut 2:2                  # Either end names the cable.
    repair 2:2, wait 5, restart 1

Each line of events is one step. Its events happen together, unless `wait` puts some seconds between them.

The time that the report gives for a step counts from the end of its last event, unlike a timeline's
clock, and includes waiting for stale hellos to age out. So `cut 1:1, wait 60` can change the tree and
still be "already settled".

A line and its comment end at LF, CR LF or a CR alone. A file may mix all three, and a message's line
number counts each.

## Setting the timers

    max-age 10               # A hello lasts 10 seconds.
    forward-delay 7          # A port listens for 7 seconds, and then learns for 7.

- `max-age N` takes the place of the usual 20 seconds for which a hello lasts. N is a whole number
  from 6 to 40. If there are more than N switches, a hello lasts as many seconds as there are switches,
  so that the far end of a long chain still hears its root.
- `forward-delay N` takes the place of the usual 15 seconds for which a port listens, and the 15 for
  which it learns. N is a whole number from 4 to 30.

Each holds for every switch, old or new, from power on to the end of the scenario, and through
restarts. Give either or both, once at most, anywhere before the first event. Neither is a step. A
timer line that can't be accepted gives exit code 2, no report, and a message with its line number.

With `forward-delay 4`, the repair in the timeline below splits the triangle only from 3 s to 9 s.
Real switches refuse a delay that's so short for the age. It's allowed here, so that a class can see
why ports wait: a single cut can then make four switches loop while they settle. The usual delay makes
such loops rarer, but doesn't rule them out, even in a small network (see "The protocol").

## Watching a step

`--watch STEP`, which may be repeated, adds a timeline of that step after the report. It shows the
mix that `--new` chooses, or else all new if there's a `--mistake`, or else all old. With
`tmp/main examples/triangle.net --watch 3`, you can see that the repair cuts a computer off for 28 seconds:

    Step 3 with all old, second by second:
      0 s, repair 1:1
        designated: 1:1 2:1
      1 s
        listening: 1:1 2:1
      2 s
        switch 2 has root 1 at cost 4
        root port: 2:1
        designated: 2:2
      3 s
        blocked: 3:2
        blocking: 3:2
      16 s
        learning: 1:1 2:1
      20 s
        hello too old: 1:1
      22 s
        hello too old: 2:2
      31 s
        forwarding: 1:1 2:1
      split: 3 s to 31 s
      loop: never

The clock starts at 0 in each step, and counts every `wait` in full. Every other event has an entry,
after that of the second that has just passed. An entry lists a frame's fate and what has changed:
hellos that aged out, the root and cost that a switch believes in, and ports' roles and states. A
second with nothing to list is left out. Switches only decide as a second passes, so until then one
that has just started is its own root, and an uncut port that starts afresh is designated and blocking.

The closing lines judge each second once, after all its events. A span runs to the first second that's
clear again, or `onward` if the step ends that way.

- `split` is when forwarding links didn't join every two switches that uncut cables join.
- `loop` is when they had a loop, whether or not a frame met it.
- `differs from the old`, for a network with new switches, is the earliest second and then the lowest
  port with a different role or state. A network whose step is over stays as it is.

## The protocol

Every second, each designated port sends a *hello*: the root that its switch believes in, and its
cost to get there. A port keeps the last hello that it heard, until that's too old.

1. **The root** is the lowest identifier that a switch has heard of, counting its own.
2. **The root port** is its cheapest way there. Ties go to the lowest sending switch, then the lowest
   sending port, then the lowest receiving port. (The last would only matter with a hub, and this
   simulator has none.)
3. Any other port is **blocked** if the hello that it hears beats the one that it would send, by root,
   cost, sending switch and then sending port. Otherwise it's **designated**.

Those are a port's *roles*, along with `down` if its cable is cut. A port also has a *state*. A root or
designated port is `listening` for the forward delay, which is usually 15 seconds, `learning` for as
long, and then `forwarding`. Any other port is `blocking`.

A network is *at rest* if every switch follows the three rules, every port holds just the hello that its
far end is sending, and the ports have finished waiting. That's more than having settled: switches that
make a mistake can stop changing without being at rest.

A network may loop while it settles, even a small one with the usual timers, and no size is safe. When
a root is lost, its old hellos can go on round a ring, so the ring's blocked port takes itself to be
needed and starts to listen. If nothing blocks it again before it has listened and learned, it forwards
and closes the loop. Usually those hellos last 20 seconds and the port waits 30, but that isn't always
enough:

- Once the old hellos are gone, the next root's still have to reach the ring, at one cable a second.
  That's how 13 switches can loop after a single cut.
- A root that comes back for a moment sends fresh hellos, while the port goes on waiting. That's how
  five switches can loop when a cable is cut, repaired and cut again.

A shorter delay or a longer age makes a loop likelier, and so does having more switches than `max-age`,
connected or not, since hellos then last longer. A loop while settling doesn't fail the run.

## What's proved, and what isn't

A *snapshot* is the C simulator's account of a network at one moment. The proofs take the snapshots on
trust. They cover what the command works out from them, and not the words that it prints. Only the one
about the new election rules out a crash.

### Proved

- The new election follows the three rules, whatever a switch has heard, and never crashes.
- A network at rest is a sound tree, whatever its size or shape.
- Two networks at rest, with the same switches, cables and cuts, have the same roots, costs, roles,
  states and forwarding links. So it can't matter which of their switches are old, even in a tie.
- The check for a sound tree passes all sound trees and nothing else, and a fault that it reports is
  of a rule that's really broken. The check for being at rest passes just the networks that are.
- Once it has written its output, the command exits with 0 if the old network and every mix passed
  the checks below, and no port's role or state differed from the old network's after any step.
  Otherwise it exits with 1. One of the mixes always lists every switch as new.
- If ports differ, the one chosen to be explained is the first: in the first mix that differs, at its
  earliest such step, on the lowest switch and then the lowest port. The explanation is made from both
  networks as they stood after that step.
- `--watch` doesn't change which scenario and mixes the report is about, or how the exit code is
  decided. The whole report is printed before any timeline.
- Every network, in the report and in the timelines, is turned on with the timers of the scenario that
  was read. What the simulator does with them is only tested.
- Applied in order to a timeline's first snapshot, its changes give exactly the roots, costs, roles and
  states of its last.
- A second is in a `split` or `loop` span exactly when the latest snapshot by the end of that second
  was split or had a loop.

### Checked on every run

The command checks each network after each step.

- It stopped changing in time, on a sound tree.
- It's at rest. With `--mistake`, that's only asked of the old network.
- Its snapshot is in order of identifiers and port numbers, and each cable has two ends that agree on
  whether it's cut. If not, the simulator has a bug, and the command crashes.

### Only tested

These are tried on examples and on generated networks, often against a slow, plain model.

- **All of the C** is only tested. That takes in the old election, the timers, frames and learned
  addresses, and whether the snapshots are true.
- **Coming to rest** is only tested. Nothing proves that a network with no mistake always gets there.
- **Reading and playing a scenario** is only tested, and so are choosing the mixes other than all new,
  and giving their switches the new election or a mistake.
- **What goes into a timeline** is only tested: the network and steps that it shows, that it catches every
  change at the right second and ends where the report did, which hellos are too old, and when a mix
  first differs from the old.
- **The printed words** are only tested. That includes whether the reasons and faults that they give are
  true, whether they agree with the exit code, and that `--watch` leaves the report's words alone.
- **Speed** is only tested, by scripts that play large networks and many frames.

## Where things are

- legacy/ is the C simulator, and stp.c there is the old election. src/simulator.c connects it, and
  it runs in a sandbox.
- src/election.stet is the new election, and src/side_by_side.stet reaches the verdict.
- src/walks.stet defines a sound tree, and src/audit.stet checks for one. src/rest.stet defines and
  checks being at rest, and src/spanning_tree.stet and src/agreement.stet prove what follows from it.
- src/watch.stet plays the watched steps again, and src/timeline.stet records them.
- Each module's tests are beside it. Those of the whole command are split by subject into
  `src/main*.tests`, and those of the C into `src/simulator*.tests`. They take their networks from
  samples.tests and helpers.tests, and their generated events from drawn_events.tests. The scripts in
  test/ run the built command.
- NOTES.md has the rules that must always hold, and the smaller ones that this page leaves out.

To check a change, run `stet prove --thorough`, and then `stet test --thorough --scripts`.
