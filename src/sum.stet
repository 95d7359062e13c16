// Sums such as all-a+1, and what they come to.
import ./deck { Facing, Placed }

// A number of cards, or a position counted from the top card, which is 1.
pub type Count = Int where it >= 1

// `first` is the position of the first card that faces that way. `chosen` is a name, as the index
// of the step that chose it.
pub type Amount = number(Count) | first(Facing) | chosen(at: Size)

pub data Term { amount: Amount, is_subtracted: Bool = false }
pub data Sum { terms: List<Term> }

// A sum asks for the first card that faces this way, and there's none.
pub data NoCard { facing: Facing }

pub fn Sum.of(number: Count) -> Sum { Sum { terms: [Term { amount: :number(number) }] } }

// Whether a sum asks for a card that faces this way, when none does.
pub spec fn lacks(sum: Sum, cards: [Placed], facing: Facing) -> Bool {
  (any term in sum.terms { term.amount == :first(facing) })
    and every placed in cards { placed.facing != facing }
}

pub spec fn has_value(sum: Sum, cards: [Placed]) -> Bool {
  not lacks(sum, cards, :down) and not lacks(sum, cards, :up)
}

// What a sum comes to, in arithmetic that has no limit. `done` has the number of each step so far.
pub spec fn value_of(sum: Sum, cards: [Placed], done: [Int]) -> Int {
  sum.terms.sum(term => term_value(term, cards, done))
}

spec fn term_value(term: Term, cards: [Placed], done: [Int]) -> Int {
  size = match term.amount {
    :number(number) => number
    :first(facing) => (cards.find_where(placed => placed.facing == facing) else 0) + 1
    :chosen(at) => done.get(at) else 0
  }

  if term.is_subtracted { -size } else { size }
}

// An i128 has room for more terms than memory does, so no sum can overflow on its way.
pub fn Sum.total(self, cards: [Placed], done: [Int]) -> i128 {
  claim succeeds == has_value(self, cards)
  claim if succeeds { result == value_of(self, cards, done) }
  claim if fails NoCard { facing } { lacks(self, cards, facing) }

  var total: i128 = 0
  for term in @terms {
    size = match term.amount {
      :number(number) => number
      :first(facing) => first_position(cards, facing)
      :chosen(at) => done[at]
    }

    if term.is_subtracted { total -= size } else { total += size }
  }

  total
}

fn first_position(cards: [Placed], facing: Facing) -> Count {
  at = cards.find_where(placed => placed.facing == facing) else fail NoCard { facing }
  at + 1
}
