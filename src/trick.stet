// The steps of a trick, and what makes one fail.
import ./card { Card }
import ./deck { Deck, Facing, Placed }
import ./sum { Count, NoCard, Sum, has_value, lacks, value_of }

pub type Step = cut(Sum) | turn_over(Sum) | show(Reveal)

// Either facing will do if there's none here.
pub data Reveal { position: Sum, card: Card, facing: Facing? = none }

// A step, with its line number and its words in the script. If its heading has to give the number
// that it came to, `label` is what to call that.
pub data Line { number: Int, text: Text, label: Text? = none, step: Step }

pub data Trick { start: Deck, lines: List<Line> }

// Where a trick went wrong. `at` is an index into its lines.
pub data Stop { at: Size, fault: Fault }

// Why a step doesn't work.
pub type Fault =
  | no_card(facing: Facing)
  | below_one(value: i128)
  | too_large(value: i128)
  | packet_too_large(count: Count)
  | past_the_bottom(position: Count)
  | wrong_card(position: Count, expected: Card, found: Card)
  | wrong_facing(position: Count, expected: Facing, found: Placed)

spec fn sum_in(step: Step) -> Sum {
  match step {
    :cut(sum) | :turn_over(sum) => sum
    :show(wanted) => wanted.position
  }
}

// Whether a sum comes to a number that a step can use.
spec fn is_count(sum: Sum, cards: [Placed]) -> Bool {
  has_value(sum, cards) and 1 <= value_of(sum, cards) <= Int.max_value()
}

// Whether a step can be done with this number, and shows what the script says that it will.
spec fn fits(cards: [Placed], step: Step, number: Int) -> Bool {
  match step {
    :cut(_) | :turn_over(_) => 1 <= number <= cards.size
    :show(wanted) => 1 <= number <= cards.size
      and cards[number - 1].card == wanted.card
      and (wanted.facing is none or wanted.facing == cards[number - 1].facing)
  }
}

spec fn works(cards: [Placed], step: Step) -> Bool {
  is_count(sum_in(step), cards) and fits(cards, step, value_of(sum_in(step), cards))
}

// Whether all that a fault says is true of this sum.
spec fn explains_sum(fault: Fault, sum: Sum, cards: [Placed]) -> Bool {
  match fault {
    :no_card(facing) => lacks(sum, cards, facing)
    :below_one(value) => has_value(sum, cards) and value == value_of(sum, cards) and value < 1
    :too_large(value) =>
      has_value(sum, cards) and value == value_of(sum, cards) and value > Int.max_value()
    else => false
  }
}

// Whether all that a fault says is true of this step, when it's done with this number.
spec fn explains_misfit(fault: Fault, cards: [Placed], step: Step, number: Int) -> Bool {
  match fault {
    :packet_too_large(count) =>
      count == number and count > cards.size and step is :cut(_) | :turn_over(_)
    :past_the_bottom(position) => position == number and position > cards.size and step is :show(_)
    :wrong_card(position, expected, found) => position == number
      and position <= cards.size
      and step is :show(wanted)
      and wanted.card == expected
      and found == cards[position - 1].card
      and found != expected
    :wrong_facing(position, expected, found) => position == number
      and position <= cards.size
      and step is :show(wanted)
      and wanted.facing == expected
      and found == cards[position - 1]
      and found.card == wanted.card
      and found.facing != expected
    else => false
  }
}

spec fn explains(fault: Fault, cards: [Placed], step: Step) -> Bool {
  if not is_count(sum_in(step), cards) { return explains_sum(fault, sum_in(step), cards) }
  explains_misfit(fault, cards, step, value_of(sum_in(step), cards))
}

// The cards after a step, in the spec's words.
spec fn after_step(cards: [Placed], step: Step, number: Int) -> [Placed] {
  if not fits(cards, step, number) { return cards }
  match step {
    :cut(_) => cards[number..] + cards[..number]
    :turn_over(_) => cards[..number].reversed().map(other_side_up) + cards[number..]
    :show(_) => cards
  }
}

spec fn other_side_up(placed: Placed) -> Placed {
  Placed {
    card: placed.card,
    facing: match placed.facing {
      :down => :up
      :up => :down
    },
  }
}

// The cards after the trick's first `count` steps.
pub spec fn cards_after(trick: Trick, count: Int) -> [Placed] {
  // The script's `all` and `bottom` are read as the starting deck's size, so they rely on this.
  claim result.size == trick.start.cards.size

  if count <= 0 or count > trick.lines.size { return trick.start.cards }
  cards = cards_after(trick, count - 1)
  step = trick.lines[count - 1].step
  after_step(cards, step, value_of(sum_in(step), cards))
}

// The number that the step at `at` comes to.
pub spec fn number_at(trick: Trick, at: Int) -> Int {
  line = trick.lines.get(at) else return 0
  value_of(sum_in(line.step), cards_after(trick, at))
}

pub spec fn first_steps_work(trick: Trick, count: Int) -> Bool {
  every at, line in trick.lines {
    if at < count { works(cards_after(trick, at), line.step) }
  }
}

// Whether the step at `at` is the trick's first that doesn't work, and `fault` is true of it.
pub spec fn is_first_fault(trick: Trick, at: Int, fault: Fault) -> Bool {
  0 <= at < trick.lines.size
    and first_steps_work(trick, at)
    and not works(cards_after(trick, at), trick.lines[at].step)
    and explains(fault, cards_after(trick, at), trick.lines[at].step)
}

// Does the steps in order, and after each one that works, passes its number and the deck to
// `watch`. Returns none if they all do.
pub fn Trick.rehearse<E>(self, watch: fn(Line, Count, Deck) fails E) -> Stop? {
  // A trick passes exactly when every move is possible and every reveal is right.
  claim if succeeds { (result is none) == first_steps_work(self, @lines.size) }

  // Otherwise it stops at the first step that doesn't work, for a reason that's true.
  claim if succeeds and result is some(stop) { is_first_fault(self, stop.at, stop.fault) }

  var deck = copy @start
  for at, line in @lines {
    invariant deck.cards == cards_after(self, at) and first_steps_work(self, at)

    number = number_for(line.step, deck) catch fault { return Stop { at, fault } }
    if perform(edit deck, line.step, number) is some(fault) { return Stop { at, fault } }
    watch(line, number, deck)
  }

  none
}

fn number_for(step: Step, deck: Deck) -> Count {
  match step {
    :cut(sum) | :turn_over(sum) => count_from(sum, deck)
    :show(wanted) => count_from(wanted.position, deck)
  }
}

fn count_from(sum: Sum, deck: Deck) -> Count {
  claim succeeds == is_count(sum, deck.cards)
  claim if succeeds { result == value_of(sum, deck.cards) }
  claim if fails fault { explains_sum(fault, sum, deck.cards) }

  total = sum.total(deck.cards) catch NoCard { facing } { fail Fault.no_card(facing) }
  if total < 1 { fail Fault.below_one(total) }
  Int.of(total) else fail Fault.too_large(total)
}

// Does a step, or returns its fault and leaves the deck as it was.
fn perform(edit deck: Deck, step: Step, number: Count) -> Fault? {
  claim (result is none) == fits(old deck.cards, step, number)
  claim if result is some(fault) { explains_misfit(fault, old deck.cards, step, number) }
  claim deck.cards == after_step(old deck.cards, step, number)

  match step {
    :cut(_) | :turn_over(_) if number > deck.cards.size => return :packet_too_large(number)
    :cut(_) => deck.cut(number)
    :turn_over(_) => deck.turn_over(number)
    :show(wanted) => return reveal_fault(deck, wanted, number)
  }

  none
}

fn reveal_fault(deck: Deck, wanted: Reveal, position: Count) -> Fault? {
  found = deck.cards.get(position - 1) else return :past_the_bottom(position)
  if found.card != wanted.card { return :wrong_card(position, wanted.card, found.card) }
  if wanted.facing is some(facing) and facing != found.facing {
    return :wrong_facing(position, facing, found)
  }

  none
}
