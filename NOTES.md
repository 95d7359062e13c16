# Notes

## Open questions about the spec

- **May the starting deck hold the same card twice?** The spec only forbids a *move* to duplicate a
  card. Many tricks use a duplicate, so it's allowed. The price is that a card typed twice by
  mistake isn't noticed.
- **Does a reveal care which way the card faces?** The spec says that it names a card. So facing is
  checked only if the script asks, and a reveal never turns or moves a card.
- **Is it an error to cut no cards, or all of them?** The spec only rules out more than the deck
  holds. A packet of no cards is refused. Cutting the whole deck is allowed, and changes nothing.

## Rules that must always hold

1. No move loses or duplicates a card.
2. A cut takes the top cards to the bottom in the same order, and turns none of them.
3. A turnover reverses the packet's order and the facing of each card in it, and leaves the rest of
   the deck alone.
4. A trick passes only if every reveal is right. A wrong reveal fails at its line, and the error
   names both cards.
5. A malformed or impossible move is never skipped or guessed at. It fails at its line, and the
   error says why. A trick that works is never refused.
6. The deck that's printed after a step is the real one: every card, in order, with its facing.
