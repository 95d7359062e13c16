# Reviews

## 2027-01-06, at 2855ef2 (after `say`)

**No bug found.**

Tried, on the built program:

- 20,000 random tricks with choices, sums and `say`, against a model written for this review. The
  output, the exit code, and each error's line, reason and choices all agreed. 8,392 of them passed,
  10,102 failed in some way, and 1,506 had a `say` out of range. 5,000 damaged scripts caused no crash.
- `say` with 0, `002`, `+2`, a full-width digit, the largest number and the next, twice on a line,
  and as a name. Empty ranges, broken sums and runs, and keywords as names.
- Odd text: mixed line ends, byte-order marks, no-break spaces, UTF-16, escape codes, and broken
  UTF-8 in a comment.
- A folder, a link, a pipe and a file name that isn't UTF-8. Closed input and output, a full disk, a
  script given twice, and the command's output as its input.
- A million cards, a sum of a million terms, a 50 MB comment and 100,000 steps each took under a
  second. A million ways of a 103-step trick took 5 seconds.
- Five large scripts without `say` give the same output as before the ticket, in the same time.

For the owner to decide. Each is deliberate and in NOTES.md, but could hurt a user:

1. **A slip in the deck can make a wrong trick pass, with no warning,** since a card may be listed
   twice. `deck AH..KH AH..KH KD..AD KS..AS`, `cut 13`, `reveal top AH` prints "The trick works".
   With `AC..KC` as the second run, it fails. Should a repeated card get a warning?
2. **A `say` can fail a trick that works,** with the same exit code as a wrong reveal.
   `deck AS 2S 3S`, `choose a 1..all`, `choose b 1..a say 2`, `reveal top AS` exits with 1: "can't
   say 2, since the range is 1..1, when a = 1". Yet 2 can be picked whenever `a` is 2 or 3, and the
   error doesn't tell the user that every way worked. This is NOTES.md's first open question.
3. **A trick that fails isn't shown with its `say` numbers, even when they fail too.**
   `deck AS 2S 3S`, `choose a 1..all say 2`, `cut a`, `reveal top AS` prints
   `choose a 1..all say 2 (a = 1)`. So a magician can't see the likely decks while mending a trick.
   This is the second open question.
4. **A script with no reveal exits with 0,** as when its one reveal is inside a comment. The last
   line says so, but a caller that looks only at the exit code takes it for a pass.

## 2027-01-06, at 476b686 (a second look at the same code)

**One small bug, in `--help`. None found in checking a trick.**

1. **Help that can't be written exits with 101.** Input: `cardcheck --help > /dev/full`, or
   `cardcheck -h >&-`. The right answer is 2, which README.md gives when the output can't be written,
   and which a trick's output gets in the same place. The program printed "The program couldn't write
   its standard output." and exited with 101, a code that neither README.md nor NOTES.md has.

Tried, on the built program, where the first review didn't look:

- The card tables, which the proofs share with the code: all 2,809 pairs of a card and a reveal, with
  both names in the error, and all 676 runs.
- Comments: every Unicode character but the line breaks, and 194,573 sequences of two or three bytes,
  UTF-8 or not, before five kinds of line end. No reveal was lost, and the line count was right.
- 1,000 tricks on up to 130 cards. `say` gave the same decks as fixed numbers, and a printed deck
  could be pasted back as a `deck` line or as reveals.
- A terminal, non-blocking pipes, input a byte at a time, a read that fails midway, output cut off by
  a size limit, and signals while reading, checking and writing. None gave a false pass.
- A script cut short at every byte, one replaced during the run, and files named `-h` or `help`.
- 17 large scripts, such as 19 nested choices, a name of 5 million letters and 10 million blank
  lines. Each gave the same answer as before `say`, in about the same time.

For the owner to decide, besides the four above:

5. **An ace-high run is read the other way, with no warning.** `deck 10S..AS` is ten cards, counting
   down, and not a royal flush. `deck 2H..AH 2C..AC 2D..AD 2S..AS` is 8 cards, and not 52, so a trick
   can pass on a deck that wasn't meant. README.md says that the ace is low, and the deck is printed.
6. **Four free cuts of a full deck can't be checked or rehearsed.** They have 7,311,616 ways, so the
   command exits with 2 and prints no deck, even if each choice has `say`. It does so even when the
   likely way has a wrong reveal, if that way lies past the first million.
7. **A very long trick with many ways takes over a minute, and prints nothing meanwhile.** 1,000 steps
   on 52 cards, followed by choices with 984,256 ways, took 71 seconds, and 200 steps took 14. I don't
   count it as a bug: real tricks are far shorter, and a million ways of ten steps took under a second.
8. **A run with a mark on each end gets a puzzling error.** `deck ^AS..^3S` and `deck [AS]..[3S]` get
   "expected a run within one suit", though each is in one suit. Nothing points to `^AS..3S`.
9. **A reveal can't tell two jokers apart.** `deck JK AS JK`, `cut 2`, `reveal top JK` passes, though
   the top card is now the other joker. That matters if they differ, or if one is signed.
