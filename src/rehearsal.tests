import ./deck { Placed }
import ./sum { Term }
import ./trick { Line }

const ace = Placed { card: :suited(:ace, :spades), facing: :down }
const king = Placed { card: :suited(:king, :hearts), facing: :up }

fn choose(low: Sum, high: Sum, likely: Count? = none) -> Step {
  :choose(Choice { name: "a", low, high, likely })
}

// Tries a step that mustn't change the deck, which is an ace on a king.
fn fault_of(step: Step) -> Fault? {
  var deck = Deck([ace, king])
  perform(edit deck, step, allowed_numbers(step, deck, []).0) catch fault {
    expect deck.cards == [ace, king]
    return fault
  }

  expect deck.cards == [ace, king]
  none
}

test "a packet may be the whole deck, and no more" {
  expect fault_of(:cut(Sum.of(2))) is none
  expect fault_of(each(Step.cut(Sum.of(3)), Step.turn_over(Sum.of(3)))) == :packet_too_large(3)
}

test "a wrong reveal names both cards" {
  expect fault_of(:reveal(Reveal { position: Sum.of(2), card: king.card })) is none
  expect fault_of(:reveal(Reveal { position: Sum.of(1), card: king.card }))
    == :wrong_card(1, king.card, ace.card)
}

test "a reveal checks the facing if it gives one" {
  expect fault_of(:reveal(Reveal { position: Sum.of(2), card: king.card, facing: :up })) is none
  expect fault_of(:reveal(Reveal { position: Sum.of(2), card: king.card, facing: :down }))
    == :wrong_facing(2, :down, king)
}

test "a reveal can't reach below the deck" {
  expect fault_of(:reveal(Reveal { position: Sum.of(3), card: king.card })) == :past_the_bottom(3)
}

test "a sum has to come to 1 or more, and fit in an Int" {
  (one, two) = (Term { amount: :number(1) }, Term { amount: :number(2) })
  largest = Term { amount: :number(Int.max_value()) }
  expect fault_of(:cut(Sum { terms: [one, one] })) is none
  expect fault_of(:cut(Sum { terms: [one, Term { ..one, is_subtracted: true }] })) == :below_one(0)
  expect fault_of(:cut(Sum { terms: [one, Term { ..two, is_subtracted: true }] })) == :below_one(-1)
  expect fault_of(:cut(Sum { terms: [largest] })) == :packet_too_large(Int.max_value())
  expect fault_of(:cut(Sum { terms: [largest, one] })) == :too_large(9_223_372_036_854_775_808)
}

test "a choice moves nothing, may reach past the deck, and needs something to pick" {
  one = Term { amount: :number(1) }
  zero = Sum { terms: [one, Term { ..one, is_subtracted: true }] }
  too_large = Sum { terms: [one, Term { amount: :number(Int.max_value()) }] }
  expect fault_of(choose(Sum.of(5), Sum.of(5))) is none
  expect fault_of(choose(Sum.of(2), Sum.of(1))) == :nothing_to_choose(2, 1)
  expect fault_of(choose(Sum.of(1), zero)) == :nothing_to_choose(1, 0)
  expect fault_of(choose(zero, Sum.of(1))) == :below_one(0)
  expect fault_of(choose(Sum.of(1), too_large)) == :too_large(9_223_372_036_854_775_808)
}

// Rehearses steps on an ace and a king, and returns each deck that was seen, and how it ended.
fn rehearsal(
  steps: [Step],
  picking: Picking = :lowest_after([]),
) -> (List<List<Placed>>, Rehearsal) {
  lines = steps.map(step => Line { number: 1, text: "", step })
  var seen = List<List<Placed>>()
  trick = Trick { start: Deck([ace, king]), lines }
  outcome = rehearse(trick, picking, (_, deck) => seen.push(deck.cards))
  (seen, outcome)
}

test "each step sees the deck that the last one left" {
  (seen, outcome) = rehearsal([
    :cut(Sum.of(1)),
    :reveal(Reveal { position: Sum.of(1), card: king.card }),
    :cut(Sum.of(1)),
  ])
  expect seen == [[king, ace], [king, ace], [ace, king]]
  expect outcome == Rehearsal { way: [1, 1, 1], fault: none }
}

test "a trick stops at its first fault" {
  (seen, outcome) = rehearsal([:cut(Sum.of(1)), :cut(Sum.of(3)), :cut(Sum.of(1)), :cut(Sum.of(4))])
  expect seen == [[king, ace]]
  expect outcome == Rehearsal { way: [1], fault: :packet_too_large(3) }
}

test "a sum looks at the deck as it lies at its own line" {
  first_down = Sum { terms: [Term { amount: :first(:down) }] }
  (seen, outcome) = rehearsal([:turn_over(first_down), :cut(first_down)])
  expect seen == [[Placed { ..ace, facing: :up }, king]]
  expect outcome == Rehearsal { way: [1], fault: :no_card(:down) }
}

test "a way begins with the numbers that it's given, and goes on with the lowest" {
  picked = Sum { terms: [Term { amount: :chosen(0) }] }
  steps = [choose(Sum.of(1), Sum.of(3)), :cut(picked), choose(picked, Sum.of(2))]
  expect rehearsal(steps).1 == Rehearsal { way: [1, 1, 1], fault: none }
  expect rehearsal(steps, :lowest_after([2])).1 == Rehearsal { way: [2, 2, 2], fault: none }
  expect rehearsal(steps, :lowest_after([3])).1
    == Rehearsal { way: [3], fault: :packet_too_large(3) }
}

test "a likely number is taken only when it's asked for, and later sums and ranges use it" {
  picked = Sum { terms: [Term { amount: :chosen(0) }] }
  steps = [choose(Sum.of(1), Sum.of(2), 2), :cut(picked), choose(picked, Sum.of(5))]
  expect rehearsal(steps, :likely).1.way == [2, 2, 2]
  expect rehearsal(steps, :lowest_after([])).1.way == [1, 1, 1]
}

test "a likely number may be either end of its range" {
  likely = each(2, 4)
  (_, outcome) = rehearsal([choose(Sum.of(2), Sum.of(4), likely)], :likely)
  expect outcome.way == [likely] and outcome.fault is none
}

test "a likely number outside its range is a fault, but only if it's asked for" {
  likely = each(1, 5, Int.max_value())
  steps = [choose(Sum.of(2), Sum.of(4), likely)]
  (seen, outcome) = rehearsal(steps, :likely)
  expect seen.is_empty() and outcome.fault == :outside_range(likely, 2, 4)
  expect rehearsal(steps, :lowest_after([])).1.fault is none
}
