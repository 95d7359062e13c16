// A deck may hold a card more than once, and a reveal of that card passes on any of its copies.
import ./card { Card }
import ./trick { Line, Trick }

// A card that's in the deck `count` times, with the line of its first reveal.
pub data Doubled { card: Card, count: Int, line_number: Int }

// How many times the starting deck holds a card, whichever way the copies face.
pub spec fn copies_of(trick: Trick, card: Card) -> Int {
  trick.start.cards.count(placed => placed.card == card)
}

pub spec fn reveals(line: Line, card: Card) -> Bool {
  line.step is :reveal(wanted) and wanted.card == card
}

pub spec fn reveals_a_doubled_card(trick: Trick) -> Bool {
  any line in trick.lines {
    line.step is :reveal(wanted) and copies_of(trick, wanted.card) > 1
  }
}

// Whether all that a warning would say is true.
pub spec fn is_true_of(doubled: Doubled, trick: Trick) -> Bool {
  doubled.count == copies_of(trick, doubled.card)
    and doubled.count > 1
    and trick.lines.first_where(line => reveals(line, doubled.card))?.number == doubled.line_number
}

// Each card that a reveal names and that the deck holds more than once, in line order.
pub fn doubled_cards(trick: Trick) -> List<Doubled> {
  claim every line in trick.lines {
    if line.step is :reveal(wanted) and copies_of(trick, wanted.card) > 1 {
      any doubled in result { doubled.card == wanted.card }
    }
  }

  claim every doubled in result { is_true_of(doubled, trick) }
  claim result.is_empty() == not reveals_a_doubled_card(trick)

  var found = List<Doubled>(), counted = Set<Card>()
  for at, line in trick.lines {
    invariant every card: Card {
      counted.has(card) == any earlier in trick.lines[..at] { reveals(earlier, card) }
    }

    :reveal(wanted) = line.step else continue
    if counted.has(wanted.card) { continue }

    counted.add(wanted.card)
    count = trick.start.cards.count(placed => placed.card == wanted.card)
    if count > 1 {
      found.push(Doubled { card: wanted.card, count, line_number: line.number })
    }
  }

  found
}
