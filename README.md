# Classroom Switches Side by Side

Switches elect a root and block their spare links, so that frames never go round a loop. This
command shows that happening, in an older network simulator written in C. It keeps that simulator's
cables and clock, and replaces its election with a new one, a switch at a time. It plays your cable
cuts and restarts on the old, mixed and new networks, and checks that they all settle on the same
links. If they don't, it explains the first port that differs.

## Running it

Build it with `stet build`, which needs a C compiler. Keep tmp/main.foreign beside tmp/main.

    tmp/main examples/campus.net                   # replace one more switch at a time
    tmp/main examples/square.net --new 2 --new 4   # try just this mix, and all new
    tmp/main examples/square.net --watch 3         # then show step 3 second by second
    tmp/main examples/square.net --mistake skip-tie-breaks

The two elections agree, so `--mistake` is there to give a class something to find. It has the new
switches `count-hops` in place of costs, `skip-tie-breaks` or `never-block`. The last example ends:

    The first differing port is 4:1, after step 1.
      With all old: it's blocked and blocking, because
        - port 2 beats port 1 as the way to the root: both cost 8, and sending switch 2 is lower than 3
        - the hello from 3:2 beats its own: cost 4 is lower than cost 8
      With all new: it's the root port and forwarding, but by the rules it's blocked, because
        - port 2 beats port 1 as the way to the root: both cost 8, and sending switch 2 is lower than 3
        - the hello from 3:2 beats its own: cost 4 is lower than cost 8
      With all new, these break the rules:
        - switch 4 makes port 1 the root port, where by the rules it's blocked

A mistake can hide in a mix that wasn't tried, so a run that passes with one ends:

    The networks that were tried all settle on the same links.
    The mistake may still show with other switches new, or on other cables.

It exits with 0 if all the networks that it tried agree, with 1 if one differs, isn't a sound tree or
doesn't come to rest, and with 2 if it can't read the scenario or an option, or can't write its report.
A closed pipe, as with `| head`, ends it quietly with 141. With no file, it reads standard input.

A few steps on 200 switches take about 4 seconds, and on 450 about half a minute, even if every computer
sends a frame. For more, use `--new`.

## Scenarios

    switch 1 2 3             # The switches' identifiers.
    cable 1:1 2:1 cost 4     # Port 1 of switch 1 to port 1 of switch 2.
    cable 2:2 3:1            # The cost is 1 unless you give one.
    cable 3:2 1:2 cost 19

    send 3 1                 # A frame from the computer on switch 3 to the one on switch 1.
    cut 2:2                  # Either end names the cable.
    repair 2:2, wait 5, restart 1

Step 1 turns the network on. Each line of events is another step, after which the network is left to
settle. Events on one line happen together, unless `wait` puts some seconds between them.

The time that the report gives for a step counts from the end of its last event, unlike a timeline's
clock, and includes waiting for stale hellos to age out. So `cut 1:1, wait 60` can change the tree and
still be "already settled".

A line and its comment end at LF, CR LF or a CR alone. A file may mix all three, and a message's line
number counts each.

## Setting the timers

    max-age 10               # A hello lasts 10 seconds.
    forward-delay 7          # A port listens for 7 seconds, and then learns for 7.

- `max-age N` takes the place of the usual 20 seconds for which a hello lasts. N is a whole number
  from 6 to 40. If there are more than N switches, a hello lasts as many seconds as there are switches,
  so that the far end of a long chain still hears its root.
- `forward-delay N` takes the place of the usual 15 seconds for which a port listens, and the 15 for
  which it learns. N is a whole number from 4 to 30.

Each holds for every switch, old or new, from power on to the end of the scenario, and through
restarts. Give either or both, once at most, anywhere before the first event. Neither is a step. A
timer line that can't be accepted gives exit code 2, no report, and a message with its line number.

With `forward-delay 4`, the repair in the timeline below splits the triangle only from 3 s to 9 s.
Real switches refuse a delay that's so short for the age. It's allowed here, so that a class can see
why ports wait: a single cut can then make four switches loop while they settle. The usual delay makes
such loops rarer, but doesn't rule them out, even in a small network (see "The protocol").

## Watching a step

`--watch STEP`, which may be repeated, adds a timeline of that step after the report. It shows the
mix that `--new` chooses, or else all new if there's a `--mistake`, or else all old. Here, repairing
a cable in a triangle cuts computers off for 28 seconds:

    Step 3 with all old, second by second:
      0 s, repair 1:1
        designated: 1:1 2:1
      1 s
        listening: 1:1 2:1
      2 s
        switch 2 has root 1 at cost 4
        root port: 2:1
        designated: 2:2
      3 s
        blocked: 3:2
        blocking: 3:2
      16 s
        learning: 1:1 2:1
      20 s
        hello too old: 1:1
      22 s
        hello too old: 2:2
      31 s
        forwarding: 1:1 2:1
      split: 3 s to 31 s
      loop: never

The clock starts at 0 in each step, and counts every `wait` in full. Every other event has an entry,
after that of the second that has just passed. An entry lists a frame's fate and what has changed:
hellos that aged out, the root and cost that a switch believes in, and ports' roles and states. A
second with nothing to list is left out. Switches only decide as a second passes, so until then one
that has just started is its own root, and an uncut port that starts afresh is designated and blocking.

The closing lines judge each second once, after all its events. A span runs to the first second that's
clear again, or `onward` if the step ends that way.

- `split` is when forwarding links didn't join every two switches that uncut cables join.
- `loop` is when they had a loop, whether or not a frame met it.
- `differs from the old`, for a network with new switches, is the earliest second and then the lowest
  port with a different role or state. A network whose step is over stays as it is.

## The protocol

Every second, each designated port sends a *hello*: the root that its switch believes in, and its
cost to get there. A port keeps the last hello that it heard, until that's too old.

1. **The root** is the lowest identifier that a switch has heard of, counting its own.
2. **The root port** is its cheapest way there. Ties go to the lowest sending switch, then the lowest
   sending port, then the lowest receiving port. (The last would only matter with a hub, and this
   simulator has none.)
3. Any other port is **blocked** if the hello that it hears beats the one that it would send, by root,
   cost, sending switch and then sending port. Otherwise it's **designated**.

A root or designated port listens for the forward delay, which is usually 15 seconds, learns for as
long, and then forwards. A network has settled when a second passes in which nothing changes.

A network may loop while it settles, even a small one with the usual timers, and no size is safe. When
a root is lost, its old hellos can go on round a ring, so the ring's blocked port takes itself to be
needed and starts to listen. If nothing blocks it again before it has listened and learned, it forwards
and closes the loop. Usually those hellos last 20 seconds and the port waits 30, but that isn't always
enough:

- Once the old hellos are gone, the next root's still have to reach the ring, at one cable a second.
  That's how 13 switches can loop after a single cut.
- A root that comes back for a moment sends fresh hellos, while the port goes on waiting. That's how
  five switches can loop when a cable is cut, repaired and cut again.

A shorter delay or a longer age makes a loop likelier, and so does having more switches than `max-age`,
connected or not, since hellos then last longer. A loop while settling doesn't fail the run.

## What's proved, and what isn't

A *sound tree* means that the forwarding links have no loop, that they join every two switches that
uncut cables join, and that each connected part's root is its lowest switch. A network is *at rest*
if every switch follows the three rules, every port holds just the hello that its far end is sending,
and the ports have finished waiting. A *mix* is the same network with some or all of its switches new.
A *snapshot* is the C simulator's account of a network at one moment.

The proofs take the snapshots on trust. They cover what the command works out from them, and not the
words that it prints. Only the one about the new election rules out a crash.

**Proved**
- The new election follows the three rules, whatever a switch has heard, and never crashes.
- A network at rest is a sound tree, whatever its size or shape.
- Two networks at rest, with the same switches, cables and cuts, have the same roots, costs, roles,
  states and forwarding links. So it can't matter which of their switches are old, even in a tie.
- The check for a sound tree passes all sound trees and nothing else, and a fault that it reports is
  of a rule that's really broken. The check for being at rest passes just the networks that are.
- Once it has written its output, the command exits with 0 if the old network and every mix passed
  the checks below, and no port's role or state differed from the old network's after any step.
  Otherwise it exits with 1. One of the mixes always lists every switch as new.
- If ports differ, the one chosen to be explained is the first: in the first mix that differs, at its
  earliest such step, on the lowest switch and then the lowest port. The explanation is made from both
  networks as they stood after that step.
- `--watch` doesn't change which scenario and mixes the report is about, or how the exit code is
  decided. The whole report is printed before any timeline.
- Every network, in the report and in the timelines, is turned on with the timers of the scenario that
  was read. What the simulator does with them is only tested.
- Applied in order to a timeline's first snapshot, its changes give exactly the roots, costs, roles and
  states of its last.
- A second is in a `split` or `loop` span exactly when the latest snapshot by the end of that second
  was split or had a loop.

**Checked on every run,** after each step of each network
- It stopped changing in time, on a sound tree.
- It's at rest. With `--mistake`, that's only asked of the old network.
- Its snapshot is in order of identifiers and port numbers, and each cable has two ends that agree on
  whether it's cut. If not, the simulator has a bug, and the command crashes.

**Only tested**
- All of the C, including its election, the aging of hellos, frames and learned addresses, and that
  its snapshots are true. Generated networks are sent frames in each second after losing a root, and
  once they settle, every learned address has to lead to its computer. What switches learn and forget,
  and in what order, is compared with a model.
- That frames stay quick as switches learn addresses. Scripts time them on several shapes of network,
  including one from every computer on a grid of 441.
- That networks always do come to rest. Generated ones are cut, repaired and restarted, and compared
  with a model. They include the dearest cables, the highest identifiers, and meshes of up to 200
  switches that lose one root after another. A script has a grid of 900 lose its root.
- That old and new switches keep to the timers, even after a restart. Generated networks with any
  timers have to come to rest as the model does, and no port may start forwarding until it has listened
  for the whole delay and then learned for as long.
- Reading a scenario, with its timers and any line endings, playing its events and choosing the other mixes.
- That the switches which a mix lists are really given the new election.
- That the report is the same, byte for byte, with and without `--watch`.
- That a timeline has a snapshot of every moment in which something changes, at the right second, and
  ends on the network that the report judged. Also which network and steps are watched, which hellos
  are too old, and when a mix first differs from the old. Generated scenarios' timelines are compared
  with those of a model that keeps every second.
- That the report only says that networks agree if they do. On generated networks of four switches,
  with any mistake, each such line is compared with every mix that it speaks for.
- That the reasons given for a port's role are true. They're tried on every port of generated mixes.
- The mistakes, and the words of the report, the explanation and the timelines. That includes which link
  or switch a fault names, that the explanation is printed, and that the report agrees with the exit code.

## Where things are

- legacy/ is the C simulator, and stp.c there is the old election. src/simulator.c connects it, and
  it runs in a sandbox.
- src/election.stet is the new election, and src/side_by_side.stet reaches the verdict.
- src/walks.stet defines a sound tree, and src/audit.stet checks for one. src/rest.stet defines and
  checks being at rest, and src/spanning_tree.stet and src/agreement.stet prove what follows from it.
- src/watch.stet plays the watched steps again, and src/timeline.stet records them.
- NOTES.md has the decisions that the spec left open.
