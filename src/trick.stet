// The steps of a trick, and what makes one fail.
import ./card { Card }
import ./deck { Deck, Facing, Placed }
import ./sum { Count }

pub type Step = cut(Count) | turn_over(Count) | show(Reveal)

// Either facing will do if there's none here.
pub data Reveal { position: Count, card: Card, facing: Facing? = none }

// A step, with its line number and its words in the script.
pub data Line { number: Int, text: Text, step: Step }

pub data Trick { start: Deck, lines: List<Line> }

// Where a trick went wrong. `at` is an index into its lines.
pub data Stop { at: Size, fault: Fault }

// Why a step doesn't work.
pub type Fault =
  | packet_too_large(count: Count)
  | past_the_bottom(position: Count)
  | wrong_card(position: Count, expected: Card, found: Card)
  | wrong_facing(position: Count, expected: Facing, found: Placed)

// Whether a step can be done with these cards, and shows what the script says that it will.
spec fn works(cards: [Placed], step: Step) -> Bool {
  match step {
    :cut(count) | :turn_over(count) => count <= cards.size
    :show(wanted) => wanted.position <= cards.size
      and cards[wanted.position - 1].card == wanted.card
      and (wanted.facing is none or wanted.facing == cards[wanted.position - 1].facing)
  }
}

// Whether all that a fault says is true of this step and these cards.
spec fn explains(fault: Fault, cards: [Placed], step: Step) -> Bool {
  match fault {
    :packet_too_large(count) =>
      count > cards.size and (step == :cut(count) or step == :turn_over(count))
    :past_the_bottom(position) =>
      position > cards.size and step is :show(wanted) and wanted.position == position
    :wrong_card(position, expected, found) => position <= cards.size
      and step is :show(wanted)
      and wanted.position == position
      and wanted.card == expected
      and found == cards[position - 1].card
      and found != expected
    :wrong_facing(position, expected, found) => position <= cards.size
      and step is :show(wanted)
      and wanted.position == position
      and wanted.facing == expected
      and found == cards[position - 1]
      and found.card == wanted.card
      and found.facing != expected
  }
}

// The cards after a step, in the spec's words.
spec fn after_step(cards: [Placed], step: Step) -> [Placed] {
  if not works(cards, step) { return cards }
  match step {
    :cut(count) => cards[count..] + cards[..count]
    :turn_over(count) => cards[..count].reversed().map(other_side_up) + cards[count..]
    :show(_) => cards
  }
}

spec fn other_side_up(placed: Placed) -> Placed {
  Placed {
    card: placed.card,
    facing: match placed.facing {
      :down => :up
      :up => :down
    },
  }
}

// The cards after the trick's first `count` steps.
pub spec fn cards_after(trick: Trick, count: Int) -> [Placed] {
  // The script's `all` and `bottom` are read as the starting deck's size, so they rely on this.
  claim result.size == trick.start.cards.size

  if count <= 0 or count > trick.lines.size { return trick.start.cards }
  after_step(cards_after(trick, count - 1), trick.lines[count - 1].step)
}

pub spec fn first_steps_work(trick: Trick, count: Int) -> Bool {
  every at, line in trick.lines {
    if at < count { works(cards_after(trick, at), line.step) }
  }
}

// Whether the step at `at` is the trick's first that doesn't work, and `fault` is true of it.
pub spec fn is_first_fault(trick: Trick, at: Int, fault: Fault) -> Bool {
  0 <= at < trick.lines.size
    and first_steps_work(trick, at)
    and not works(cards_after(trick, at), trick.lines[at].step)
    and explains(fault, cards_after(trick, at), trick.lines[at].step)
}

// Does the steps in order, and passes the deck to `watch` after each one that works. Returns none
// if they all do.
pub fn Trick.rehearse<E>(self, watch: fn(Line, Deck) fails E) -> Stop? {
  // A trick passes exactly when every move is possible and every reveal is right.
  claim if succeeds { (result is none) == first_steps_work(self, @lines.size) }

  // Otherwise it stops at the first step that doesn't work, for a reason that's true.
  claim if succeeds and result is some(stop) { is_first_fault(self, stop.at, stop.fault) }

  var deck = copy @start
  for at, line in @lines {
    invariant deck.cards == cards_after(self, at) and first_steps_work(self, at)

    if perform(edit deck, line.step) is some(fault) { return Stop { at, fault } }
    watch(line, deck)
  }

  none
}

// Does a step, or returns its fault and leaves the deck as it was.
fn perform(edit deck: Deck, step: Step) -> Fault? {
  claim (result is none) == works(old deck.cards, step)
  claim if result is some(fault) { explains(fault, old deck.cards, step) }
  claim deck.cards == after_step(old deck.cards, step)

  match step {
    :cut(count) | :turn_over(count) if count > deck.cards.size => return :packet_too_large(count)
    :cut(count) => deck.cut(count)
    :turn_over(count) => deck.turn_over(count)
    :show(wanted) => return reveal_fault(deck, wanted)
  }

  none
}

fn reveal_fault(deck: Deck, wanted: Reveal) -> Fault? {
  position = wanted.position
  found = deck.cards.get(position - 1) else return :past_the_bottom(position)
  if found.card != wanted.card { return :wrong_card(position, wanted.card, found.card) }
  if wanted.facing is some(facing) and facing != found.facing {
    return :wrong_facing(position, facing, found)
  }

  none
}
