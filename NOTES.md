# Notes

## Open questions about the spec

None.

## Rules that must always hold

1. No move loses or duplicates a card.
2. A cut takes the top cards to the bottom in the same order, and turns none of them.
3. A turnover reverses the packet's order and the facing of each card in it, and leaves the rest of
   the deck alone.
4. A trick passes only if every reveal is right, in every way that the spectator could choose. No
   way is skipped, and a choice with nothing to pick never passes. A wrong reveal fails at its line,
   and the error names both cards.
5. A malformed or impossible move is never skipped or guessed at. It fails at its line, and the
   error says why. A sum never wraps. A trick that works, and whose `say` numbers can be picked, is
   refused only if it has more than 1,000,000 ways.
6. Each step up to the first fault is shown once, in order. The deck that's printed after it is the
   real one: every card, in order, with its facing.
7. The decks printed and the choices named all belong to one real way. That's the first way that
   fails. If none does, it's the likely way, in which each choice takes its `say` number, or its
   lowest if it has none.
8. Adding `say` never makes a trick pass that fails without it. It changes neither the ways that are
   tried nor their order.
9. A trick never passes without a warning if a reveal names a card that's in the deck more than once.
10. An error says that every way works only if every way does.

## Other rules

- The whole script is read before any step is done. So a malformed line is reported with no decks
  printed, even if an earlier reveal is wrong.
- Only the first fault is reported. Errors go to standard error, and no deck is printed for the step
  that fails.
- A script with no deck fails. One with no reveal passes, and says that there was none to check.
- A word in a `deck` line that has `..`, and any `^`, `[` or `]` besides one mark on the whole run, is
  told that a run takes one mark, whatever else is wrong with that word.
- A cut may take the whole deck, which changes nothing. The number 0 is malformed wherever it stands.
- A range may reach past the deck's size. Only a count or a position has to be within the deck.
- A name may be any word but the five that sums and reveals use, even `cut`, `say` or `AS`.
- A sum is too large when it comes to more than 9,223,372,036,854,775,807. Its terms are added
  exactly, so it may pass that on the way. A single number above that is malformed wherever it stands.
- If a choice's HIGH comes to 0, the error has both "nothing to choose" and "comes to 0".
- A heading repeats its line as written, so after `choose a 1..2` comes `choose b A..all (b = 1)`. An
  error that quotes a malformed word gives that as written too.
- A `say` number has to be in its range only in the likely way. An earlier choice without `say` isn't
  raised to make it fit.
- A way that fails, or too many ways, is reported ahead of a `say` number that's outside its range.
- If LOW and HIGH both have a fault, LOW's is reported.
- Once 1,000,000 ways have worked, the next isn't tried. So the exit code is 2 even if it would fail.
- Positions count from the top of the deck as it's lying now, whichever way the cards face.
- A line, and so a comment, ends with LF, CR LF, CR or any other of Unicode's line breaks: a vertical
  tab, a form feed, U+0085, U+2028 or U+2029. Each counts in the line numbers.
- A byte-order mark is ignored wherever it is, and a comment needn't be UTF-8.
- If a malformed line has a character that isn't visible ASCII, outside its comment and its spaces,
  the error gives the first one's number, as in U+200B. For a zero byte or one that isn't UTF-8, it
  says to check how the script is saved.
- If the reader of the output stops early, as `head` does, the command ends quietly with 141.
