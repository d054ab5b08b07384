# Reviews

## 2027-01-07, after the timers were added

One bug, which misleads a class but never spoils a settled network or the verdict.

### Bug: small networks loop with the usual timers

    switch 1 2 3 4 5
    cable 1:1 5:1 cost 15
    cable 3:1 2:1 cost 9
    cable 4:1 2:2 cost 17
    cable 5:2 4:2 cost 19
    cable 3:2 5:3 cost 9
    cut 1:1, wait 16, repair 1:1, wait 2, cut 1:1, wait 15, send 5 3

- **The right answer,** by README.md, is `loop: never`. "The protocol" says that with the usual timers
  a loop "takes more than about 30 switches", and "Setting the timers" offers a loop in a small network
  as the lesson of a short delay. This has five switches, no timer line and no `--mistake`.
- **What it did:** the report says that the frame "went round a loop", and `--watch 2` ends with
  `loop: 32 s to 40 s`. The exit code is 0. SPEC.md only forbids a loop in a settled network, so it's
  README.md's promise that's broken.
- **One cut is enough, too.** Take switches 1 to 20, `cable 1:1 20:1`, a chain of `cable N:2 N+1:3` for
  N from 2 to 19, and `cable 20:4 18:5`. Then `cut 1:1` gives `loop: 36 s to 37 s`. The same shape with
  13 switches, and `cable 13:4 13:5` as its last cable, gives `loop: 31 s to 32 s`.

### For the owner to decide

1. **`max-age` is overridden without a word if there are more switches than seconds.** Take a triangle
   with `forward-delay 4` and `max-age 6`: `cable 1:1 2:1`, `cable 2:2 3:1`, `cable 3:2 1:2 cost 19`. It
   settles after 9 s. Add 22 switches with no cables, and it takes 27 s, whether the age is 6, 10 or 20.
   README.md gives the rule and NOTES.md asks about it, but a student who tunes the timer gets no hint
   from the report. Should it say which age was used?
2. **A file whose lines end with CR alone can pass with most of it unread.** The text
   `switch 1 2 # two\rcable 1:1 2:1\rcut 1:1\r` is played as two switches with no cable and no cut, and
   exits with 0. NOTES.md says that a CR doesn't end a comment. Should such a file be refused?
3. **"It's the only way to root 1" is said of a switch with two ways there.** Take `cable 1:1 2:1 cost 10`,
   `cable 2:2 3:1` and `cable 3:2 1:2 cost 5`, with `--mistake count-hops`. That's the reason given for
   port 2:1, three lines after "port 2 beats port 1 as the way to the root". It's the only way that the
   switch hears of, and the lines below do name the wrong cost. Should the wording say so?

### What was tried

- About 20,000 random scenarios of up to 25 switches, with any timers, ties, parallel cables, cables
  from a switch to itself, the highest costs and identifiers, mixes and all three mistakes. A separate
  model checked each step's tree, its learned addresses, and the frames sent once it had settled. Every
  step was also watched, and its timeline replayed to check the spans and that each port waited out both
  delays. Without a mistake, it had to end on the model's network. All matched, and watching changed no
  report or exit code.
- About 24 million small networks that lose their roots, run on legacy/ alone in search of a loop with
  the usual timers. That found the bug, and each case above was then seen in the built program.
- Malformed, repeated, late and out-of-range timer lines, numbers past 64 bits, a byte order mark, CR LF,
  control characters, bad options, a folder, a full disk, a closed output, and the report piped back in.
  Each was read rightly, or refused with exit code 2.
- Size. With every mix, a grid of 196 took 3 s and one of 441 took 32 s, as README.md says. A full mesh of
  200, 100,000 steps, 80,000 events on a watched line, and with `--new` a grid of 4,900 or a star of
  10,000, each took under a minute and 250 MB.
