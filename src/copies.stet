// A deck may hold a card more than once, and a reveal of that card passes on any of its copies.
import ./card { Card }
import ./trick { Trick }

// How many times the starting deck holds a card, whichever way the copies face.
pub spec fn copies_of(trick: Trick, card: Card) -> Int {
  trick.start.cards.count(placed => placed.card == card)
}

pub spec fn reveals_a_doubled_card(trick: Trick) -> Bool {
  any line in trick.lines { line.step is :show(wanted) and copies_of(trick, wanted.card) > 1 }
}
