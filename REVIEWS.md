# Reviews

## 2027-01-06, at 2855ef2 (after `say`)

**No bug found.**

Tried, on the built program:

- 20,000 random tricks with choices, sums and `say`, against a model written for this review. The
  output, the exit code, and each error's line, reason and choices all agreed. 8,392 of them passed,
  10,102 failed in some way, and 1,506 had a `say` out of range. 5,000 damaged scripts caused no crash.
- `say` with 0, `002`, `+2`, a full-width digit, the largest number and the next, twice on a line,
  and as a name. Empty ranges, broken sums and runs, and keywords as names.
- Odd text: mixed line ends, byte-order marks, no-break spaces, UTF-16, escape codes, and broken
  UTF-8 in a comment.
- A folder, a link, a pipe and a file name that isn't UTF-8. Closed input and output, a full disk, a
  script given twice, and the command's output as its input.
- A million cards, a sum of a million terms, a 50 MB comment and 100,000 steps each took under a
  second. A million ways of a 103-step trick took 5 seconds.
- Five large scripts without `say` give the same output as before the ticket, in the same time.

For the owner to decide. Each is deliberate and in NOTES.md, but could hurt a user:

1. **A slip in the deck can make a wrong trick pass, with no warning,** since a card may be listed
   twice. `deck AH..KH AH..KH KD..AD KS..AS`, `cut 13`, `reveal top AH` prints "The trick works".
   With `AC..KC` as the second run, it fails. Should a repeated card get a warning?
2. **A `say` can fail a trick that works,** with the same exit code as a wrong reveal.
   `deck AS 2S 3S`, `choose a 1..all`, `choose b 1..a say 2`, `reveal top AS` exits with 1: "can't
   say 2, since the range is 1..1, when a = 1". Yet 2 can be picked whenever `a` is 2 or 3, and the
   error doesn't tell the user that every way worked. This is NOTES.md's first open question.
3. **A trick that fails isn't shown with its `say` numbers, even when they fail too.**
   `deck AS 2S 3S`, `choose a 1..all say 2`, `cut a`, `reveal top AS` prints
   `choose a 1..all say 2 (a = 1)`. So a magician can't see the likely decks while mending a trick.
   This is the second open question.
4. **A script with no reveal exits with 0,** as when its one reveal is inside a comment. The last
   line says so, but a caller that looks only at the exit code takes it for a pass.
