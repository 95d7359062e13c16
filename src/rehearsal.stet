// Does a trick's steps on a deck, in one way of choosing.
import ./deck { Deck }
import ./meaning {
  after_step, can_happen, cards_after, ends_of, explains_misfit, explains_range, fits, has_range,
  is_next_fault, last_open_in, start_can_happen, way_from,
}
import ./sum { Count, NoCard, Sum, value_of }
import ./trick { Fault, Line, Picking, Reveal, Step, Trick }

// How one way went. If there's a fault, it's in the step after the last that has a number.
// `last_open` is the index of the last step that could have taken a higher number.
pub data Rehearsal { way: List<Int>, fault: Fault?, last_open: Size? }

// Does the steps in order, from the starting deck. The first ones take the numbers in `begun`, and
// the rest go by `picking`. After each step that works, `watch` gets its number and the deck.
pub fn rehearse<E>(
  trick: Trick,
  begun: [Int],
  picking: Picking,
  watch: fn(Line, Int, Deck) fails E,
) -> Rehearsal {
  proved require can_happen(trick, begun)
  claim if succeeds { result.way == way_from(trick, begun, picking) }
  claim if succeeds { result.last_open == last_open_in(trick, result.way) }

  // A way passes exactly when every move and pick is possible and every reveal is right.
  claim if succeeds {
    (result.fault is none) == (result.way.size == trick.lines.size)
  }

  // Otherwise it stops at the first step that doesn't work, for a reason that's true.
  claim if succeeds and result.fault is some(fault) { is_next_fault(trick, result.way, fault) }

  var deck = copy trick.start, way = List<Int>(), last_open: Size? = none
  way.reserve(trick.lines.size)
  for at, line in trick.lines {
    invariant way.size == at and can_happen(trick, way) and deck.cards == cards_after(trick, way)
    invariant last_open == last_open_in(trick, way)
    invariant if at <= begun.size { way == begun[..at] }
    invariant if at >= begun.size {
      way_from(trick, way, picking) == way_from(trick, begun, picking)
    }

    invariant at <= way_from(trick, begun, picking).size
      and way == way_from(trick, begun, picking)[..at]

    prove if at < begun.size { can_happen(trick, begun[..at + 1]) } by {
      start_can_happen(trick, begun, at + 1)
    }

    (low, high) = allowed_numbers(line.step, deck, way) catch fault {
      return Rehearsal { way, fault, last_open }
    }

    var number = low
    if at < begun.size {
      number = begun[at]
    } else if picking == :likely
        and line.step is :choose(choice)
        and choice.likely is some(likely) {
      if not low <= likely <= high {
        return Rehearsal { way, fault: :outside_range(likely, low, high), last_open }
      }

      number = likely
    }

    if perform(edit deck, line.step, number) is some(fault) {
      return Rehearsal { way, fault, last_open }
    }

    way.push(number)
    if number < high { last_open = at }
    watch(line, number, deck)
  }

  Rehearsal { way, fault: none, last_open }
}

// The lowest and the highest number that a step may take.
fn allowed_numbers(step: Step, deck: Deck, done: [Int]) -> (Count, Count) {
  claim succeeds == has_range(step, deck.cards, done)
  claim if succeeds { result.0 == value_of(ends_of(step).0, deck.cards, done) }
  claim if succeeds { result.1 == value_of(ends_of(step).1, deck.cards, done) }
  claim if fails fault { explains_range(fault, step, deck.cards, done) }

  match step {
    :cut(sum) | :turn_over(sum) | :reveal(Reveal { position: sum, .. }) => {
      count = count_from(total_of(sum, deck, done))
      (count, count)
    }
    :choose(choice) => {
      low = count_from(total_of(choice.low, deck, done))
      high = total_of(choice.high, deck, done)
      if low > high { fail Fault.nothing_to_choose(low, high) }
      (low, count_from(high))
    }
  }
}

fn total_of(sum: Sum, deck: Deck, done: [Int]) -> i128 {
  sum.total(deck.cards, done) catch NoCard { facing } { fail Fault.no_card(facing) }
}

fn count_from(total: i128) -> Count {
  if total < 1 { fail Fault.below_one(total) }
  Int.of(total) else fail Fault.too_large(total)
}

// Does a step, or returns its fault and leaves the deck as it was.
fn perform(edit deck: Deck, step: Step, number: Count) -> Fault? {
  claim (result is none) == fits(old deck.cards, step, number)
  claim if result is some(fault) { explains_misfit(fault, old deck.cards, step, number) }
  claim deck.cards == after_step(old deck.cards, step, number)

  match step {
    :cut(_) | :turn_over(_) if number > deck.cards.size => return :packet_too_large(number)
    :cut(_) => deck.cut(number)
    :turn_over(_) => deck.turn_over(number)
    :reveal(wanted) => return reveal_fault(deck, wanted, number)
    :choose(_) => {}
  }

  none
}

fn reveal_fault(deck: Deck, wanted: Reveal, position: Count) -> Fault? {
  found = deck.cards.get(position - 1) else return :past_the_bottom(position)
  if found.card != wanted.card { return :wrong_card(position, wanted.card, found.card) }
  if wanted.facing is some(facing) and facing != found.facing {
    return :wrong_facing(position, facing, found)
  }

  none
}
