# Notes

## Open questions about the spec

None.

## Rules that must always hold

1. No move loses or duplicates a card.
2. A cut takes the top cards to the bottom in the same order, and turns none of them.
3. A turnover reverses the packet's order and the facing of each card in it, and leaves the rest of
   the deck alone.
4. A trick passes only if every reveal is right, in every way that the spectator could choose. No
   way is skipped, and a choice with nothing to pick never passes. A wrong reveal fails at its line,
   and the error names both cards.
5. A malformed or impossible move is never skipped or guessed at. It fails at its line, and the
   error says why. A sum never wraps. A trick that works, and whose `say` numbers can be picked, is
   refused only if it has more than 1,000,000 ways.
6. Each step up to the first fault is shown once, in order. The deck that's printed after it is the
   real one: every card, in order, with its facing.
7. The decks printed and the choices named all belong to one real way. That's the first way that
   fails. If none does, it's the likely way, in which each choice takes its `say` number, or its
   lowest if it has none.
8. Adding `say` never makes a trick pass that fails without it. It changes neither the ways that are
   tried nor their order.
9. A trick never passes without a warning if a reveal names a card that's in the deck more than once.
10. An error says that every way works only if every way does.

## Other rules

- Only one fault is reported, on standard error, and no deck is printed for its line. It's the first
  of these that the script has:
  1. A malformed line, or no deck. The whole script is read before any step is done, so no decks are
     printed, even if an earlier reveal is wrong.
  2. A way that fails, or too many ways. If both ends of a choice's range have a fault, the low end's
     is reported.
  3. A `say` number that's outside its range. Only the likely way counts for this, and an earlier
     choice without `say` isn't raised to make the number fit.
- A word in a `deck` line that has `..`, and any `^`, `[` or `]` besides one mark on the whole run, is
  told that a run takes one mark, whatever else is wrong with that word.
- Positions count from the top of the deck as it's lying now, whichever way the cards face.
- A count or a position has to be within the deck, but a range may reach past it. A cut may take the
  whole deck, which changes nothing.
- The largest number is 9,223,372,036,854,775,807. A written number above that, or 0, is malformed
  wherever it stands. A sum's terms are added exactly, so only its total has to be within that limit.
- If a range's high end comes to 0, the error has both "nothing to choose" and "comes to 0".
- A heading repeats its line as written, so after `choose a 1..2` comes `choose b A..all (b = 1)`. An
  error that quotes a malformed word gives that as written too.
- A line, and so a comment, ends with LF, CR LF, CR or any other of Unicode's line breaks: a vertical
  tab, a form feed, U+0085, U+2028 or U+2029. Each counts in the line numbers.
- A byte-order mark is ignored wherever it is, and a comment needn't be UTF-8.
- If a malformed line has a character that isn't visible ASCII, outside its comment and its spaces,
  the error gives the first one's number, as in U+200B. For a zero byte or one that isn't UTF-8, it
  says to check how the script is saved.
