// The steps of a trick, what makes one fail, and how one way of choosing turns out.
//
// A way is written as a list with a number for each step that works. For a choice that's the number
// that the spectator picked, and for any other step it's what its sum came to.
import ./card { Card }
import ./deck { Deck, Facing, Placed }
import ./sum { Count, NoCard, Sum, has_value, lacks, value_of }

// A choice's `likely` number is the one after `say`.
pub type Step =
  | cut(Sum)
  | turn_over(Sum)
  | reveal(Reveal)
  | choose(low: Sum, high: Sum, likely: Count?)

// Either facing will do if there's none here.
pub data Reveal { position: Sum, card: Card, facing: Facing? = none }

// A step, with its line number and its words in the script. If its heading has to give the number
// that it came to, `label` is what to call that. A choice's label is its name.
pub data Line { number: Int, text: Text, label: Text? = none, step: Step }

pub data Trick { start: Deck, lines: List<Line> }

pub fn Trick.has_choice(self) -> Bool { @lines.any(line => line.step is :choose(_, _, _)) }

// Which number a choice takes in a rehearsal. One with no likely number always takes its lowest.
pub type Picking = lowest | likely

// How one way went. If there's a fault, it's in the step after the last that has a number.
// `last_open` is the index of the last step that could have taken a higher number.
pub data Rehearsal { way: List<Int>, fault: Fault?, last_open: Size? }

// Why a step doesn't work.
pub type Fault =
  | no_card(facing: Facing)
  | below_one(value: i128)
  | too_large(value: i128)
  | nothing_to_choose(low: Count, high: i128)
  | outside_range(likely: Count, low: Count, high: Count)
  | packet_too_large(count: Count)
  | past_the_bottom(position: Count)
  | wrong_card(position: Count, expected: Card, found: Card)
  | wrong_facing(position: Count, expected: Facing, found: Placed)

// The sums for the lowest and the highest number that a step may take. Only a choice has two.
spec fn ends_of(step: Step) -> (Sum, Sum) {
  match step {
    :cut(sum) | :turn_over(sum) => (sum, sum)
    :reveal(wanted) => (wanted.position, wanted.position)
    :choose(low, high, _) => (low, high)
  }
}

// Whether a sum comes to a number that a step can use.
spec fn is_count(sum: Sum, cards: [Placed], done: [Int]) -> Bool {
  has_value(sum, cards) and 1 <= value_of(sum, cards, done) <= Int.max_value()
}

spec fn has_range(step: Step, cards: [Placed], done: [Int]) -> Bool {
  (low, high) = ends_of(step)
  is_count(low, cards, done)
    and is_count(high, cards, done)
    and value_of(low, cards, done) <= value_of(high, cards, done)
}

// Whether a step can be done with this number, and shows what the script says that it will.
spec fn fits(cards: [Placed], step: Step, number: Int) -> Bool {
  match step {
    :cut(_) | :turn_over(_) => 1 <= number <= cards.size
    :reveal(wanted) => 1 <= number <= cards.size
      and cards[number - 1].card == wanted.card
      and (wanted.facing is none or wanted.facing == cards[number - 1].facing)
    :choose(_, _, _) => true
  }
}

// Whether all that a fault says is true of this sum.
spec fn explains_sum(fault: Fault, sum: Sum, cards: [Placed], done: [Int]) -> Bool {
  total = value_of(sum, cards, done)
  match fault {
    :no_card(facing) => lacks(sum, cards, facing)
    :below_one(value) => has_value(sum, cards) and value == total and value < 1
    :too_large(value) => has_value(sum, cards) and value == total and value > Int.max_value()
    else => false
  }
}

// Whether all that a fault says is true of this step's sums.
spec fn explains_range(fault: Fault, step: Step, cards: [Placed], done: [Int]) -> Bool {
  (low, high) = ends_of(step)
  if not is_count(low, cards, done) { return explains_sum(fault, low, cards, done) }
  :nothing_to_choose(from, to) = fault else return explains_sum(fault, high, cards, done)
  from == value_of(low, cards, done)
    and has_value(high, cards)
    and to == value_of(high, cards, done)
    and from > to
}

// Whether all that a fault says is true of this step, when it's done with this number.
spec fn explains_misfit(fault: Fault, cards: [Placed], step: Step, number: Int) -> Bool {
  match fault {
    :packet_too_large(count) =>
      count == number and count > cards.size and step is :cut(_) | :turn_over(_)
    :past_the_bottom(position) =>
      position == number and position > cards.size and step is :reveal(_)
    :wrong_card(position, expected, found) => position == number
      and position <= cards.size
      and step is :reveal(wanted)
      and wanted.card == expected
      and found == cards[position - 1].card
      and found != expected
    :wrong_facing(position, expected, found) => position == number
      and position <= cards.size
      and step is :reveal(wanted)
      and wanted.facing == expected
      and found == cards[position - 1]
      and found.card == wanted.card
      and found.facing != expected
    else => false
  }
}

// The cards after a step, in the spec's words.
spec fn after_step(cards: [Placed], step: Step, number: Int) -> [Placed] {
  if not fits(cards, step, number) { return cards }
  match step {
    :cut(_) => cards[number..] + cards[..number]
    :turn_over(_) => cards[..number].reversed().map(other_side_up) + cards[number..]
    :reveal(_) | :choose(_, _, _) => cards
  }
}

spec fn other_side_up(placed: Placed) -> Placed {
  Placed {
    card: placed.card,
    facing: match placed.facing {
      :down => :up
      :up => :down
    },
  }
}

// The cards after the trick's first steps, when they're done with these numbers.
pub spec fn cards_after(trick: Trick, done: [Int]) -> [Placed] {
  // The script's `all` and `bottom` are read as the starting deck's size, so they rely on this.
  claim result.size == trick.start.cards.size

  if done.size == 0 or done.size > trick.lines.size { return trick.start.cards }
  last = done.size - 1
  after_step(cards_after(trick, done[..last]), trick.lines[last].step, done[last])
}

// The lowest and the highest number that the next step may take.
pub spec fn lowest_next(trick: Trick, done: [Int]) -> Int {
  line = trick.lines.get(done.size) else return 0
  value_of(ends_of(line.step).0, cards_after(trick, done), done)
}

pub spec fn highest_next(trick: Trick, done: [Int]) -> Int {
  line = trick.lines.get(done.size) else return 0
  value_of(ends_of(line.step).1, cards_after(trick, done), done)
}

// Whether there's a next step, and it works.
pub spec fn next_works(trick: Trick, done: [Int]) -> Bool {
  line = trick.lines.get(done.size) else return false
  cards = cards_after(trick, done)
  has_range(line.step, cards, done) and fits(cards, line.step, lowest_next(trick, done))
}

// Whether the trick's first steps all work, and really could take these numbers.
pub spec fn can_happen(trick: Trick, done: [Int]) -> Bool {
  claim if result { done.size <= trick.lines.size }

  number = done.last() else return true
  earlier = done[..done.size - 1]
  can_happen(trick, earlier)
    and next_works(trick, earlier)
    and lowest_next(trick, earlier) <= number <= highest_next(trick, earlier)
}

proof fn start_can_happen(trick: Trick, done: [Int], count: Int) {
  require can_happen(trick, done), 0 <= count <= done.size
  decreases done.size
  claim can_happen(trick, done[..count])

  if count < done.size { start_can_happen(trick, done[..done.size - 1], count) }
}

// The index of the last step that could have taken a higher number.
pub spec fn last_open_in(trick: Trick, done: [Int]) -> Int? {
  claim if result is some(at) { 0 <= at < done.size }

  number = done.last() else return none
  earlier = done[..done.size - 1]
  if number < highest_next(trick, earlier) { earlier.size } else { last_open_in(trick, earlier) }
}

// The way that goes on from `done` with the lowest numbers, to the trick's end or its first fault.
pub spec fn lowest_way_from(trick: Trick, done: [Int]) -> [Int] {
  decreases trick.lines.size - done.size
  claim done.size <= result.size and result[..done.size] == done
  claim not next_works(trick, result)
  claim if can_happen(trick, done) { can_happen(trick, result) }

  if not next_works(trick, done) { return done }
  lowest_way_from(trick, done + [lowest_next(trick, done)])
}

// The next step's number after `say`, or its lowest if it has none.
pub spec fn likely_next(trick: Trick, done: [Int]) -> Int {
  line = trick.lines.get(done.size) else return 0
  if line.step is :choose(_, _, some(likely)) { likely } else { lowest_next(trick, done) }
}

// The way that goes on from `done` with the likely numbers. It stops at the trick's end, at its
// first fault, or at a number that the spectator couldn't pick.
pub spec fn likely_way_from(trick: Trick, done: [Int]) -> [Int] {
  decreases trick.lines.size - done.size
  claim done.size <= result.size and result[..done.size] == done
  claim if can_happen(trick, done) { can_happen(trick, result) }

  if not next_works(trick, done) { return done }
  number = likely_next(trick, done)
  if not lowest_next(trick, done) <= number <= highest_next(trick, done) { return done }
  likely_way_from(trick, done + [number])
}

pub spec fn way_from(trick: Trick, done: [Int], picking: Picking) -> [Int] {
  match picking {
    :lowest => lowest_way_from(trick, done)
    :likely => likely_way_from(trick, done)
  }
}

// Whether there's a next step that doesn't work, or that can't take its likely number, and all that
// `fault` says is true of it.
pub spec fn is_next_fault(trick: Trick, done: [Int], fault: Fault) -> Bool {
  line = trick.lines.get(done.size) else return false
  cards = cards_after(trick, done)
  if next_works(trick, done) {
    return fault is :outside_range(likely, low, high)
      and likely == likely_next(trick, done)
      and low == lowest_next(trick, done)
      and high == highest_next(trick, done)
      and not low <= likely <= high
  }

  if not has_range(line.step, cards, done) { return explains_range(fault, line.step, cards, done) }
  explains_misfit(fault, cards, line.step, lowest_next(trick, done))
}

// Does the steps in order, from the starting deck. The first ones take the numbers in `begun`, and
// the rest go by `picking`. After each step that works, `watch` gets its number and the deck.
pub fn Trick.rehearse<E>(
  self,
  begun: [Int],
  picking: Picking,
  watch: fn(Line, Int, Deck) fails E,
) -> Rehearsal {
  proved require can_happen(self, begun)
  claim if succeeds { result.way == way_from(self, begun, picking) }
  claim if succeeds { result.last_open == last_open_in(self, result.way) }

  // A way passes exactly when every move and pick is possible and every reveal is right.
  claim if succeeds { (result.fault is none) == (result.way.size == @lines.size) }

  // Otherwise it stops at the first step that doesn't work, for a reason that's true.
  claim if succeeds and result.fault is some(fault) { is_next_fault(self, result.way, fault) }

  var deck = copy @start, way = List<Int>(), last_open: Size? = none
  way.reserve(@lines.size)
  for at, line in @lines {
    invariant way.size == at and can_happen(self, way) and deck.cards == cards_after(self, way)
    invariant last_open == last_open_in(self, way)
    invariant if at <= begun.size { way == begun[..at] }
    invariant if at >= begun.size {
      way_from(self, way, picking) == way_from(self, begun, picking)
    }

    invariant at <= way_from(self, begun, picking).size
      and way == way_from(self, begun, picking)[..at]

    prove if at < begun.size { can_happen(self, begun[..at + 1]) } by {
      start_can_happen(self, begun, at + 1)
    }

    (low, high) = allowed_numbers(line.step, deck, way) catch fault {
      return Rehearsal { way, fault, last_open }
    }

    var number = low
    if at < begun.size {
      number = begun[at]
    } else if picking == :likely and line.step is :choose(_, _, some(likely)) {
      if not low <= likely <= high {
        return Rehearsal { way, fault: :outside_range(likely, low, high), last_open }
      }

      number = likely
    }

    if perform(edit deck, line.step, number) is some(fault) {
      return Rehearsal { way, fault, last_open }
    }

    way.push(number)
    if number < high { last_open = at }
    watch(line, number, deck)
  }

  Rehearsal { way, fault: none, last_open }
}

// The lowest and the highest number that a step may take.
fn allowed_numbers(step: Step, deck: Deck, done: [Int]) -> (Count, Count) {
  claim succeeds == has_range(step, deck.cards, done)
  claim if succeeds { result.0 == value_of(ends_of(step).0, deck.cards, done) }
  claim if succeeds { result.1 == value_of(ends_of(step).1, deck.cards, done) }
  claim if fails fault { explains_range(fault, step, deck.cards, done) }

  match step {
    :cut(sum) | :turn_over(sum) | :reveal(Reveal { position: sum, .. }) => {
      count = count_from(total_of(sum, deck, done))
      (count, count)
    }
    :choose(from, to, _) => {
      low = count_from(total_of(from, deck, done))
      high = total_of(to, deck, done)
      if low > high { fail Fault.nothing_to_choose(low, high) }
      (low, count_from(high))
    }
  }
}

fn total_of(sum: Sum, deck: Deck, done: [Int]) -> i128 {
  sum.total(deck.cards, done) catch NoCard { facing } { fail Fault.no_card(facing) }
}

fn count_from(total: i128) -> Count {
  if total < 1 { fail Fault.below_one(total) }
  Int.of(total) else fail Fault.too_large(total)
}

// Does a step, or returns its fault and leaves the deck as it was.
fn perform(edit deck: Deck, step: Step, number: Count) -> Fault? {
  claim (result is none) == fits(old deck.cards, step, number)
  claim if result is some(fault) { explains_misfit(fault, old deck.cards, step, number) }
  claim deck.cards == after_step(old deck.cards, step, number)

  match step {
    :cut(_) | :turn_over(_) if number > deck.cards.size => return :packet_too_large(number)
    :cut(_) => deck.cut(number)
    :turn_over(_) => deck.turn_over(number)
    :reveal(wanted) => return reveal_fault(deck, wanted, number)
    :choose(_, _, _) => {}
  }

  none
}

fn reveal_fault(deck: Deck, wanted: Reveal, position: Count) -> Fault? {
  found = deck.cards.get(position - 1) else return :past_the_bottom(position)
  if found.card != wanted.card { return :wrong_card(position, wanted.card, found.card) }
  if wanted.facing is some(facing) and facing != found.facing {
    return :wrong_facing(position, facing, found)
  }

  none
}
