# Reviews

## 2027-01-07, after the timers were added

One bug, which misleads a class but never spoils a settled network or the verdict.

### Bug: small networks loop with the usual timers

    switch 1 2 3 4 5
    cable 1:1 5:1 cost 15
    cable 3:1 2:1 cost 9
    cable 4:1 2:2 cost 17
    cable 5:2 4:2 cost 19
    cable 3:2 5:3 cost 9
    cut 1:1, wait 16, repair 1:1, wait 2, cut 1:1, wait 15, send 5 3

- **The right answer,** by README.md, is `loop: never`. "The protocol" says that with the usual timers
  a loop "takes more than about 30 switches", and "Setting the timers" offers a loop in a small network
  as the lesson of a short delay. This has five switches, no timer line and no `--mistake`.
- **What it did:** the report says that the frame "went round a loop", and `--watch 2` ends with
  `loop: 32 s to 40 s`. The exit code is 0. SPEC.md only forbids a loop in a settled network, so it's
  README.md's promise that's broken.
- **One cut is enough, too.** Take switches 1 to 20, `cable 1:1 20:1`, a chain of `cable N:2 N+1:3` for
  N from 2 to 19, and `cable 20:4 18:5`. Then `cut 1:1` gives `loop: 36 s to 37 s`. The same shape with
  13 switches, and `cable 13:4 13:5` as its last cable, gives `loop: 31 s to 32 s`.

### For the owner to decide

1. **`max-age` is overridden without a word if there are more switches than seconds.** Take a triangle
   with `forward-delay 4` and `max-age 6`: `cable 1:1 2:1`, `cable 2:2 3:1`, `cable 3:2 1:2 cost 19`. It
   settles after 9 s. Add 22 switches with no cables, and it takes 27 s, whether the age is 6, 10 or 20.
   README.md gives the rule and NOTES.md asks about it, but a student who tunes the timer gets no hint
   from the report. Should it say which age was used?
2. **A file whose lines end with CR alone can pass with most of it unread.** The text
   `switch 1 2 # two\rcable 1:1 2:1\rcut 1:1\r` is played as two switches with no cable and no cut, and
   exits with 0. NOTES.md says that a CR doesn't end a comment. Should such a file be refused?
3. **"It's the only way to root 1" is said of a switch with two ways there.** Take `cable 1:1 2:1 cost 10`,
   `cable 2:2 3:1` and `cable 3:2 1:2 cost 5`, with `--mistake count-hops`. That's the reason given for
   port 2:1, three lines after "port 2 beats port 1 as the way to the root". It's the only way that the
   switch hears of, and the lines below do name the wrong cost. Should the wording say so?

### What was tried

- About 20,000 random scenarios of up to 25 switches, with any timers, ties, parallel cables, cables
  from a switch to itself, the highest costs and identifiers, mixes and all three mistakes. A separate
  model checked each step's tree, its learned addresses, and the frames sent once it had settled. Every
  step was also watched, and its timeline replayed to check the spans and that each port waited out both
  delays. Without a mistake, it had to end on the model's network. All matched, and watching changed no
  report or exit code.
- About 24 million small networks that lose their roots, run on legacy/ alone in search of a loop with
  the usual timers. That found the bug, and each case above was then seen in the built program.
- Malformed, repeated, late and out-of-range timer lines, numbers past 64 bits, a byte order mark, CR LF,
  control characters, bad options, a folder, a full disk, a closed output, and the report piped back in.
  Each was read rightly, or refused with exit code 2.
- Size. With every mix, a grid of 196 took 3 s and one of 441 took 32 s, as README.md says. A full mesh of
  200, 100,000 steps, 80,000 events on a watched line, and with `--new` a grid of 4,900 or a star of
  10,000, each took under a minute and 250 MB.

## 2027-01-07, a second look at the same program

One more bug, which is only of speed. No wrong answer was found. The bug above is still open.

### Bug: a frame from every computer takes minutes on a large network

This is a grid of 21 by 21 switches, with one step in which each computer sends a frame to computer 1:

    { echo switch $(seq 441)
      for n in $(seq 441); do ((n % 21)) && echo cable $n:1 $((n + 1)):2; done
      for n in $(seq 420); do echo cable $n:3 $((n + 21)):4; done
      seq -s ', ' -f 'send %g 1' 2 441; } | tmp/main

- **The right answer** is a report in about half a minute, which is what README.md gives for "a few
  steps" on 450 switches. This has two steps, counting power on. With `send 441 1` 440 times as its last
  line, which is as many frames, it takes 8 s.
- **What it did:** it printed nothing for 9 minutes (546 s), and then gave its report and exited with 0.
  On a grid of 196 the two take 12 s and 1 s, so a network that's typed by hand won't meet this. With
  `--new 1`, the large one takes 4 s.

### For the owner to decide

1. **"Old, mixed and new networks all settle on the same links" is said when a mix that wasn't tried
   doesn't.** Take a triangle: `cable 1:1 2:1`, `cable 1:2 3:1` and `cable 2:2 3:2`, each with `cost 4`.
   With `--mistake count-hops` it ends with that sentence and exits with 0. Add `--new 3`, and port 2:2
   differs and it exits with 1. NOTES.md says that switches are replaced from the lowest up, and the
   report lists the mixes that it tried, but a class could take the mistake to be harmless here. This was
   only seen with `count-hops`. Should the sentence speak of just the mixes that were tried?
2. **A cut that changes the tree can be called "already settled".** In that triangle, `cut 1:1, wait 60`
   is reported so, above its new tree. After it, `repair 1:1, wait 20, send 2 3` has "settled after 11 s",
   which is 31 s on a timeline's clock. NOTES.md gives both clocks, but README.md gives only the
   timeline's, and a class that tunes the timers will compare these numbers. Should the report or
   README.md say that the time counts from the last event?
3. **A frame can be lost between two switches that forwarding links join.** Take switches 1 to 7,
   `forward-delay 4`, `cable 1:1 7:3`, `cable N:1 N+1:2` for N from 2 to 6, and `cable 7:1 2:2 cost 100`.
   After `cut 1:1`, play `repair 1:1, wait 6, send 7 4, send 4 1, send 7 4`. The first frame from 7 to 4
   arrives, and in the same second the other "was lost; its copies crossed 0 cables". In between, switch 7
   learned 4 on a port that's still learning. A real switch could do so too, and the network hasn't
   settled, but neither the report nor the timeline shows that address. The same shape with 18 switches
   loses a frame with the usual timers. Should a lost frame say where and why it stopped?

### What was tried

- About 30,000 random scenarios of up to 7 switches, with chosen mixes, any mistake and many events to a
  line, against a separate model that plays every second. Whole timelines matched byte for byte, including
  frames sent before settling, `hello too old` and `differs from the old`. In the 7,000 that had a
  difference, the explained port and the switches said to break the rules were right.
- The scenario by a link, a named pipe, /dev/stdin and odd file names, cut short at every byte, given
  twice over, and in UTF-16. Each was played, or refused with exit code 2.
- The program by a link, on the PATH, moved, without main.foreign, with no environment, with its input
  or error stream closed, short of file handles, and 40 times at once. Each worked, or said why it couldn't.
  An interrupted run leaves no simulator running, and a killed simulator gives a panic and no report.
- Rings and campus layouts of 200 and 450 switches, and grids that lose one root after another. A ring of
  450, the slowest, took 29 s when it was run alone, as README.md says.

## Since those two reviews

Both bugs are fixed. So are the unread lines after a CR, the "only way" reason and the sentence about
untried mixes, and the owner has kept `max-age` as it is. Still for the owner to decide are the second
review's points 2 and 3: the time that's "already settled", and the lost frame that nothing explains.
