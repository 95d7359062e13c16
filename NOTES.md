# Notes

## Open questions about the spec

- **May the starting deck hold the same card twice?** The spec only forbids a *move* to duplicate a
  card. Many tricks use a duplicate, so it's allowed. The price is that a card typed twice by
  mistake isn't noticed.
- **Does a reveal care which way the card faces?** The spec says that it names a card. So facing is
  checked only if the script asks, and a reveal never turns or moves a card.
- **Is it an error to cut no cards, or all of them?** The spec only rules out more than the deck
  holds. A packet of no cards is refused. Cutting the whole deck is allowed, and changes nothing.
- **Does a form feed or a soft return end a line?** It does, so that a comment can't hide the step
  after it. The price is paid in an editor that doesn't break lines there: later line numbers are
  higher than it shows, and what it shows as the rest of a comment is read as a step. The
  alternative is to refuse such a script.
- **Should a script with no reveal pass?** The spec only rejects wrong reveals, so it exits with 0,
  and says that there was none to check. The price is that a file that's cut short before its reveal
  passes too.

## Rules that must always hold

1. No move loses or duplicates a card.
2. A cut takes the top cards to the bottom in the same order, and turns none of them.
3. A turnover reverses the packet's order and the facing of each card in it, and leaves the rest of
   the deck alone.
4. A trick passes only if every reveal is right. A wrong reveal fails at its line, and the error
   names both cards.
5. A malformed or impossible move is never skipped or guessed at. It fails at its line, and the
   error says why. A trick that works is never refused.
6. Each step up to the first fault is shown once, in order. The deck that's printed after it is the
   real one: every card, in order, with its facing.

## Other rules

- The whole script is read before any step is done. So a malformed line is reported with no decks
  printed, even if an earlier reveal is wrong.
- Only the first fault is reported. Errors go to standard error, and no deck is printed for the step
  that fails.
- A script with no deck fails.
- Positions count from the top of the deck as it's lying now, whichever way the cards face.
- All jokers count as the same card.
- A line, and so a comment, ends with LF, CR LF, CR or any other of Unicode's line breaks: a vertical
  tab, a form feed, U+0085, U+2028 or U+2029. Each counts in the line numbers.
- A byte-order mark is ignored wherever it is, and a comment needn't be UTF-8.
- If a malformed line has a character that isn't visible ASCII, outside its comment and its spaces,
  the error gives the first one's number, as in U+200B. For a zero byte or one that isn't UTF-8, it
  says to check how the script is saved.
- If the reader of the output stops early, as `head` does, the command ends quietly with 141.
