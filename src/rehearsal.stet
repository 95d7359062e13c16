// Does a trick's steps on a deck, in one way of choosing.
import ./deck { Deck }
import ./meaning {
  after_step, can_happen, cards_after, ends_of, explains_misfit, explains_range, fits, has_range,
  is_next_fault, start_can_happen, way_picked, lowest_way_from, likely_way_from,
}
import ./sum { Count, NoCard, Sum, value_of }
import ./trick { Choice, Fault, Picking, Reveal, Step, Trick }

// How one way went. If there's a fault, it's in the step after the last that has a number.
pub data Rehearsal { way: List<Int>, fault: Fault? }

// The step at this index worked, with `number`. It could have taken any up to `highest`.
pub data Taken { at: Size, number: Int, highest: Int }

// Does the steps in order, from the starting deck. After each one that works, `watch` gets the
// number that it took and the deck that it left.
pub fn rehearse<E>(trick: Trick, picking: Picking, watch: fn(Taken, Deck) fails E) -> Rehearsal {
  proved require if picking is :lowest_after(begun) { can_happen(trick, begun) }
  spec whole_way = way_picked(trick, picking)
  claim if succeeds { result.way == whole_way }

  // A way passes exactly when every move and pick is possible and every reveal is right.
  claim if succeeds {
    (result.fault is none) == (result.way.size == trick.lines.size)
  }

  // Otherwise it stops at the first step that doesn't work, for a reason that's true.
  claim if succeeds and result.fault is some(fault) { is_next_fault(trick, result.way, fault) }

  var deck = copy trick.start, way = List<Int>()
  way.reserve(trick.lines.size)
  for at, line in trick.lines {
    invariant way.size == at and can_happen(trick, way) and deck.cards == cards_after(trick, way)
    invariant at <= whole_way.size and way == whole_way[..at]
    invariant match picking {
      :lowest_after(begun) => at < begun.size or lowest_way_from(trick, way) == whole_way
      :likely => likely_way_from(trick, way) == whole_way
    }

    prove if at < whole_way.size { can_happen(trick, whole_way[..at + 1]) } by {
      start_can_happen(trick, whole_way, at + 1)
    }

    taken = {
      (low, high) = allowed_numbers(line.step, deck, way)
      number = pick(picking, at, line.step, low, high)
      perform(edit deck, line.step, number)
      Taken { at, number, highest: high }
    } catch fault {
      return Rehearsal { way, fault }
    }

    way.push(taken.number)
    watch(taken, deck)
  }

  Rehearsal { way, fault: none }
}

// The lowest and the highest number that a step may take.
fn allowed_numbers(step: Step, deck: Deck, done: [Int]) -> (Count, Count) {
  claim succeeds == has_range(step, deck.cards, done)
  claim if succeeds { result.0 == value_of(ends_of(step).0, deck.cards, done) }
  claim if succeeds { result.1 == value_of(ends_of(step).1, deck.cards, done) }
  claim if fails fault { explains_range(fault, step, deck.cards, done) }

  match step {
    :cut(sum) | :turn_over(sum) | :reveal(Reveal { position: sum, .. }) => {
      count = count_from(total_of(sum, deck, done))
      (count, count)
    }
    :choose(choice) => {
      low = count_from(total_of(choice.low, deck, done))
      high = total_of(choice.high, deck, done)
      if low > high { fail Fault.nothing_to_choose(low, high) }
      (low, count_from(high))
    }
  }
}

fn total_of(sum: Sum, deck: Deck, done: [Int]) -> i128 {
  sum.total(deck.cards, done) catch NoCard { facing } { fail Fault.no_card(facing) }
}

fn count_from(total: i128) -> Count {
  if total < 1 { fail Fault.below_one(total) }
  Int.of(total) else fail Fault.too_large(total)
}

// Which of the numbers from `low` to `high` the step at this index takes.
fn pick(picking: Picking, at: Size, step: Step, low: Count, high: Count) -> Int {
  match picking {
    :lowest_after(begun) => begun.get(at) else low
    :likely => {
      :choose(Choice { likely: some(likely), .. }) = step else return low
      if not low <= likely <= high { fail Fault.outside_range(likely, low, high) }
      likely
    }
  }
}

// Does a step, or fails and leaves the deck as it was.
fn perform(edit deck: Deck, step: Step, number: Count) {
  claim succeeds == fits(old deck.cards, step, number)
  claim if fails fault { explains_misfit(fault, old deck.cards, step, number) }
  claim deck.cards == after_step(old deck.cards, step, number)

  match step {
    :cut(_) | :turn_over(_) if number > deck.cards.size => fail Fault.packet_too_large(number)
    :cut(_) => deck.cut(number)
    :turn_over(_) => deck.turn_over(number)
    :reveal(wanted) => check_reveal(deck, wanted, number)
    :choose(_) => {}
  }
}

fn check_reveal(deck: Deck, wanted: Reveal, position: Count) {
  found = deck.cards.get(position - 1) else fail Fault.past_the_bottom(position)
  if found.card != wanted.card { fail Fault.wrong_card(position, wanted.card, found.card) }
  if wanted.facing is some(facing) and facing != found.facing {
    fail Fault.wrong_facing(position, facing, found)
  }
}
