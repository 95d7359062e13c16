// The steps of a trick, and what makes one fail.
import ./card { Card }
import ./deck { Deck, Facing, Placed }

// A number of cards, or a position counted from the top card, which is 1.
pub type Count = Int where it >= 1

pub type Step = cut(Count) | turn_over(Count) | show(Reveal)

// Either facing will do if there's none here.
pub data Reveal { position: Count, card: Card, facing: Facing? = none }

// Why a step doesn't work.
pub type Fault =
  | packet_too_large(count: Count)
  | past_the_bottom(position: Count)
  | wrong_card(position: Count, expected: Card, found: Card)
  | wrong_facing(position: Count, expected: Facing, found: Placed)

// Whether a step can be done with these cards, and shows what the script says that it will.
spec fn works(cards: [Placed], step: Step) -> Bool {
  match step {
    :cut(count) | :turn_over(count) => count <= cards.size
    :show(wanted) => wanted.position <= cards.size
      and cards[wanted.position - 1].card == wanted.card
      and (wanted.facing is none or wanted.facing == cards[wanted.position - 1].facing)
  }
}

// Whether all that a fault says is true of this step and these cards.
spec fn explains(fault: Fault, cards: [Placed], step: Step) -> Bool {
  match fault {
    :packet_too_large(count) =>
      count > cards.size and (step == :cut(count) or step == :turn_over(count))
    :past_the_bottom(position) =>
      position > cards.size and step is :show(wanted) and wanted.position == position
    :wrong_card(position, expected, found) => position <= cards.size
      and step is :show(wanted)
      and wanted.position == position
      and wanted.card == expected
      and found == cards[position - 1].card
      and found != expected
    :wrong_facing(position, expected, found) => position <= cards.size
      and step is :show(wanted)
      and wanted.position == position
      and wanted.facing == expected
      and found == cards[position - 1]
      and found.card == wanted.card
      and found.facing != expected
  }
}

// The cards after a step, in the spec's words.
spec fn after_step(cards: [Placed], step: Step) -> [Placed] {
  if not works(cards, step) { return cards }
  match step {
    :cut(count) => cards[count..] + cards[..count]
    :turn_over(count) => cards[..count].reversed().map(other_side_up) + cards[count..]
    :show(_) => cards
  }
}

spec fn other_side_up(placed: Placed) -> Placed {
  Placed {
    card: placed.card,
    facing: match placed.facing {
      :down => :up
      :up => :down
    },
  }
}

// Does a step, or returns its fault and leaves the deck as it was.
fn perform(edit deck: Deck, step: Step) -> Fault? {
  claim (result is none) == works(old deck.cards, step)
  claim if result is some(fault) { explains(fault, old deck.cards, step) }
  claim deck.cards == after_step(old deck.cards, step)

  match step {
    :cut(count) | :turn_over(count) if count > deck.cards.size => return :packet_too_large(count)
    :cut(count) => deck.cut(count)
    :turn_over(count) => deck.turn_over(count)
    :show(wanted) => return reveal_fault(deck, wanted)
  }

  none
}

fn reveal_fault(deck: Deck, wanted: Reveal) -> Fault? {
  position = wanted.position
  found = deck.cards.get(position - 1) else return :past_the_bottom(position)
  if found.card != wanted.card { return :wrong_card(position, wanted.card, found.card) }
  if wanted.facing is some(facing) and facing != found.facing {
    return :wrong_facing(position, facing, found)
  }

  none
}
