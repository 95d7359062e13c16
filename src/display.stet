// What the magician sees: the deck after each step, and why a trick fails.
import ./deck { Deck, Placed }
import ./trick { Fault, Line, Trick }

// Ten to a row makes a position easy to count to, and fits in 80 columns.
const cards_per_row = 10
const cell_width = "[10H]".size

pub fn opening(start: Deck) -> Text {
  "The top card comes first. [AS] is face down, and ^AS is face up.\n\n"
    + "start: {start.cards.size.with_noun("card", "cards")}\n{spread(start)}\n"
}

pub fn after_line(line: Line, deck: Deck) -> Text {
  "line {line.number}: {line.text}\n{spread(deck)}\n"
}

// The last line for a trick that works. One with no reveal mustn't look as if it had been checked.
pub fn success(trick: Trick) -> Text {
  reveals = trick.lines.count(line => line.step is :show(_))
  if reveals == 0 {
    return "Every move is possible, but there's no reveal to check.\n"
  }

  "The trick works: {reveals.with_noun("reveal", "reveals")} checked.\n"
}

pub fn explain(fault: Fault, deck_size: Size) -> Text {
  holds = "the deck holds only {deck_size.with_noun("card", "cards")}"
  match fault {
    :packet_too_large(count) => "can't lift {count} cards, since {holds}"
    :past_the_bottom(position) => "there's no position {position}, since {holds}"
    :wrong_card(position, expected, found) =>
      "expected {expected.full_name()} at position {position}, but found {found.full_name()}"
    :wrong_facing(position, expected, found) =>
      "expected {found.card.full_name()} to be face {expected.name} at position {position}, "
        + "but it's face {found.facing.name}"
  }
}

// The cards in rows, each of which begins with the position of its first card.
fn spread(deck: Deck) -> Text {
  position_width = "{deck.cards.size}".size
  var text = "", position = 1
  for row in deck.cards.chunks(cards_per_row) {
    cells = row.map(placed => marked(placed).pad_end(cell_width)).join(" ")
    text.add("  {"{position}".pad_start(position_width)} | {cells.trim_end()}\n")
    position += row.size
  }

  text
}

fn marked(placed: Placed) -> Text {
  match placed.facing {
    :down => "[{placed.card.code()}]"
    :up => "^{placed.card.code()}"
  }
}
