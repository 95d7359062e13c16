import ./deck { Deck, Placed }
import ./sum { Amount, Count, Sum, Term }
import ./trick { Line, Step }

// A trick with three cards, so that a cut of four or more fails.
fn trick_of(steps: [Step]) -> Trick {
  start = Deck(List.filled(3, Placed { card: :joker, facing: :down }))
  Trick { start, lines: steps.map(step => Line { number: 1, text: "", step }) }
}

fn choose(low: Sum, high: Sum, likely: Count? = none) -> Step {
  :choose(Choice { name: "a", low, high, likely })
}

fn total(amounts: [Amount]) -> Sum { Sum { terms: amounts.map(amount => Term { amount }) } }
fn up_to(high: Int) -> Step { choose(Sum.of(1), Sum.of(high)) }

test "the last step that could go higher is found, unless each took its highest" {
  picked = total([:chosen(0)])
  trick = trick_of([up_to(3), :cut(picked), choose(picked, Sum.of(2))])
  expect try_lowest_way(trick, []).1 == 2
  expect try_lowest_way(trick, [2]).1 == 0
  expect try_lowest_way(trick, [3]).1 is none
  expect try_lowest_way(trick_of([:cut(Sum.of(1)), :cut(Sum.of(each(1, 4)))]), []).1 is none
}

test "every way is counted, even when a range depends on an earlier choice" {
  expect try_all(trick_of([]), 100) == :all_work(1)
  expect try_all(trick_of([up_to(2), up_to(1), up_to(3)]), 100) == :all_work(6)
  expect try_all(trick_of([up_to(4), choose(total([:chosen(0)]), Sum.of(4))]), 100) == :all_work(10)
}

test "the first way that fails is found, with the earliest choice changing slowest" {
  steps = [up_to(3), up_to(3), :cut(total([:chosen(0), :chosen(1)]))]
  expect try_all(trick_of(steps), 100) == :first_failure([1, 3])
}

test "a choice with nothing to pick fails, even in the last way" {
  steps = [up_to(3), choose(total([:chosen(0)]), Sum.of(2))]
  expect try_all(trick_of(steps), 100) == :first_failure([3])
}

test "the limit stops a trick only if that many ways work and more remain" {
  expect try_all(trick_of([up_to(2), up_to(3)]), 6) == :all_work(6)
  expect try_all(trick_of([up_to(2), up_to(3)]), 5) == :too_many

  fails_in_the_fourth = trick_of([up_to(Int.max_value()), :cut(total([:chosen(0)]))])
  expect try_all(fails_in_the_fourth, 4) == :first_failure([4])
  expect try_all(fails_in_the_fourth, 3) == :too_many
}

test "a range may end at the largest number" {
  step = choose(Sum.of(Int.max_value() - 1), Sum.of(Int.max_value()))
  expect try_all(trick_of([step]), 100) == :all_work(2)
}

test "a likely number changes neither the count of ways nor the first failure" {
  choice = choose(Sum.of(1), Sum.of(5), each(1, 2, 5, 6))
  expect try_all(trick_of([choice]), 100) == :all_work(5)
  expect try_all(trick_of([choice, :cut(total([:chosen(0)]))]), 100) == :first_failure([4])
}
