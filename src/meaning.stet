// What a way means: the numbers that each step may take, the deck that it leaves, and when a fault
// is true. rehearsal.stet is proved to agree with this, so don't merge the two.
import ./deck { Placed }
import ./sum { Sum, has_value, lacks, value_of }
import ./trick { Fault, Picking, Step, Trick }

// The sums for the lowest and the highest number that a step may take. Only a choice has two.
pub spec fn ends_of(step: Step) -> (Sum, Sum) {
  match step {
    :cut(sum) | :turn_over(sum) => (sum, sum)
    :reveal(wanted) => (wanted.position, wanted.position)
    :choose(choice) => (choice.low, choice.high)
  }
}

// Whether a sum comes to a number that a step can use.
spec fn is_count(sum: Sum, cards: [Placed], done: [Int]) -> Bool {
  has_value(sum, cards) and 1 <= value_of(sum, cards, done) <= Int.max_value()
}

pub spec fn has_range(step: Step, cards: [Placed], done: [Int]) -> Bool {
  (low, high) = ends_of(step)
  is_count(low, cards, done)
    and is_count(high, cards, done)
    and value_of(low, cards, done) <= value_of(high, cards, done)
}

// Whether a step can be done with this number, and shows what the script says that it will.
pub spec fn fits(cards: [Placed], step: Step, number: Int) -> Bool {
  match step {
    :cut(_) | :turn_over(_) => 1 <= number <= cards.size
    :reveal(wanted) => 1 <= number <= cards.size
      and cards[number - 1].card == wanted.card
      and (wanted.facing is none or wanted.facing == cards[number - 1].facing)
    :choose(_) => true
  }
}

// Whether all that a fault says is true of this sum.
spec fn explains_sum(fault: Fault, sum: Sum, cards: [Placed], done: [Int]) -> Bool {
  total = value_of(sum, cards, done)
  match fault {
    :no_card(facing) => lacks(sum, cards, facing)
    :below_one(value) => has_value(sum, cards) and value == total and value < 1
    :too_large(value) => has_value(sum, cards) and value == total and value > Int.max_value()
    else => false
  }
}

// Whether all that a fault says is true of this step's sums.
pub spec fn explains_range(fault: Fault, step: Step, cards: [Placed], done: [Int]) -> Bool {
  (low, high) = ends_of(step)
  if not is_count(low, cards, done) { return explains_sum(fault, low, cards, done) }
  :nothing_to_choose(from, to) = fault else return explains_sum(fault, high, cards, done)
  from == value_of(low, cards, done)
    and has_value(high, cards)
    and to == value_of(high, cards, done)
    and from > to
}

// Whether all that a fault says is true of this step, when it's done with this number.
pub spec fn explains_misfit(fault: Fault, cards: [Placed], step: Step, number: Int) -> Bool {
  match fault {
    :packet_too_large(count) =>
      count == number and count > cards.size and step is :cut(_) | :turn_over(_)
    :past_the_bottom(position) =>
      position == number and position > cards.size and step is :reveal(_)
    :wrong_card(position, expected, found) => position == number
      and position <= cards.size
      and step is :reveal(wanted)
      and wanted.card == expected
      and found == cards[position - 1].card
      and found != expected
    :wrong_facing(position, expected, found) => position == number
      and position <= cards.size
      and step is :reveal(wanted)
      and wanted.facing == expected
      and found == cards[position - 1]
      and found.card == wanted.card
      and found.facing != expected
    else => false
  }
}

// The cards after a step, in the spec's words.
pub spec fn after_step(cards: [Placed], step: Step, number: Int) -> [Placed] {
  if not fits(cards, step, number) { return cards }
  match step {
    :cut(_) => cards[number..] + cards[..number]
    :turn_over(_) => cards[..number].reversed().map(other_side_up) + cards[number..]
    :reveal(_) | :choose(_) => cards
  }
}

spec fn other_side_up(placed: Placed) -> Placed {
  Placed {
    card: placed.card,
    facing: match placed.facing {
      :down => :up
      :up => :down
    },
  }
}

// The cards after the trick's first steps, when they're done with these numbers.
pub spec fn cards_after(trick: Trick, done: [Int]) -> [Placed] {
  // The script's `all` and `bottom` are read as the starting deck's size, so they rely on this.
  claim result.size == trick.start.cards.size

  if done.size == 0 or done.size > trick.lines.size { return trick.start.cards }
  last = done.size - 1
  after_step(cards_after(trick, done[..last]), trick.lines[last].step, done[last])
}

// The lowest and the highest number that the next step may take.
pub spec fn lowest_next(trick: Trick, done: [Int]) -> Int {
  line = trick.lines.get(done.size) else return 0
  value_of(ends_of(line.step).0, cards_after(trick, done), done)
}

pub spec fn highest_next(trick: Trick, done: [Int]) -> Int {
  line = trick.lines.get(done.size) else return 0
  value_of(ends_of(line.step).1, cards_after(trick, done), done)
}

// Whether there's a next step, and it works.
pub spec fn next_works(trick: Trick, done: [Int]) -> Bool {
  line = trick.lines.get(done.size) else return false
  cards = cards_after(trick, done)
  has_range(line.step, cards, done) and fits(cards, line.step, lowest_next(trick, done))
}

// Whether the trick's first steps all work, and really could take these numbers.
pub spec fn can_happen(trick: Trick, done: [Int]) -> Bool {
  claim if result { done.size <= trick.lines.size }

  number = done.last() else return true
  earlier = done[..done.size - 1]
  can_happen(trick, earlier)
    and next_works(trick, earlier)
    and lowest_next(trick, earlier) <= number <= highest_next(trick, earlier)
}

pub proof fn start_can_happen(trick: Trick, done: [Int], count: Int) {
  require can_happen(trick, done), 0 <= count <= done.size
  decreases done.size
  claim can_happen(trick, done[..count])

  if count < done.size { start_can_happen(trick, done[..done.size - 1], count) }
}

// The way that goes on from `done` with the lowest numbers, to the trick's end or its first fault.
pub spec fn lowest_way_from(trick: Trick, done: [Int]) -> [Int] {
  decreases trick.lines.size - done.size
  claim done.size <= result.size and result[..done.size] == done
  claim not next_works(trick, result)
  claim if can_happen(trick, done) { can_happen(trick, result) }

  if not next_works(trick, done) { return done }
  lowest_way_from(trick, done + [lowest_next(trick, done)])
}

// The next step's number after `say`, or its lowest if it has none.
pub spec fn likely_next(trick: Trick, done: [Int]) -> Int {
  line = trick.lines.get(done.size) else return 0
  if line.step is :choose(choice) and choice.likely is some(likely) {
    likely
  } else {
    lowest_next(trick, done)
  }
}

// The way that goes on from `done` with the likely numbers. It stops at the trick's end, at its
// first fault, or at a number that the spectator couldn't pick.
pub spec fn likely_way_from(trick: Trick, done: [Int]) -> [Int] {
  decreases trick.lines.size - done.size
  claim done.size <= result.size and result[..done.size] == done
  claim if can_happen(trick, done) { can_happen(trick, result) }

  if not next_works(trick, done) { return done }
  number = likely_next(trick, done)
  if not lowest_next(trick, done) <= number <= highest_next(trick, done) { return done }
  likely_way_from(trick, done + [number])
}

pub spec fn way_picked(trick: Trick, picking: Picking) -> [Int] {
  match picking {
    :lowest_after(begun) => lowest_way_from(trick, begun)
    :likely => likely_way_from(trick, [])
  }
}

// Whether there's a next step that doesn't work, or that can't take its likely number, and all that
// `fault` says is true of it.
pub spec fn is_next_fault(trick: Trick, done: [Int], fault: Fault) -> Bool {
  line = trick.lines.get(done.size) else return false
  cards = cards_after(trick, done)
  if next_works(trick, done) {
    return fault is :outside_range(likely, low, high)
      and likely == likely_next(trick, done)
      and low == lowest_next(trick, done)
      and high == highest_next(trick, done)
      and not low <= likely <= high
  }

  if not has_range(line.step, cards, done) { return explains_range(fault, line.step, cards, done) }
  explains_misfit(fault, cards, line.step, lowest_next(trick, done))
}
