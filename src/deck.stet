// A deck, and the moves that rearrange it. No other module can change one.
import ./card { Card }

pub type Facing = down | up

// A card as it lies in the deck.
pub data Placed { card: Card, facing: Facing }

// The top card comes first.
pub type Deck { pub readonly cards: List<Placed> }
  // No move loses or duplicates a card. This covers any move that's added later, too.
  claim every method {
    is_permutation(without_facings(@cards), without_facings(old @cards))
  }

pub spec fn without_facings(cards: [Placed]) -> [Card] { cards.map(placed => placed.card) }

pub fn Deck.new(take cards: List<Placed>) -> Deck { Deck { cards } }

// Moves the top `count` cards to the bottom.
pub fn Deck.cut(edit self, count: Int) {
  proved require 0 <= count <= @cards.size
  claim @cards == (old @cards)[count..] + (old @cards)[..count]

  @cards.rotate_left(count)
}

// Flips the top `count` cards as one block.
pub fn Deck.turn_over(edit self, count: Int) {
  proved require 0 <= count <= @cards.size
  claim @cards.size == (old @cards).size

  // The packet's order is reversed, and so is the facing of each card in it.
  claim every at in 0..count { @cards[at].card == (old @cards)[count - 1 - at].card }
  claim every at in 0..count { @cards[at].facing != (old @cards)[count - 1 - at].facing }

  // The rest of the deck is left alone.
  claim @cards[count..] == (old @cards)[count..]

  @cards[..count].reverse()
  for edit placed in @cards[..count] { placed = flipped(placed) }
}

fn flipped(placed: Placed) -> Placed {
  Placed { ..placed, facing: if placed.facing == :down { :up } else { :down } }
}
