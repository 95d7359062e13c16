const down = Placed { card: :joker, facing: :down }
const up = Placed { card: :joker, facing: :up }

fn plus(amount: Amount) -> Term { Term { amount } }
fn minus(amount: Amount) -> Term { Term { amount, is_subtracted: true } }

test "each term is added or subtracted by itself" {
  expect Sum.of(3).total([down], []) == 3
  expect Sum { terms: [plus(:number(2)), minus(:number(5)), plus(:number(1))] }.total([down], [])
    == -2
}

test "a sum finds the first card that faces each way" {
  sum = Sum { terms: [plus(:first(:up)), minus(:first(:down))] }
  expect sum.total([down, down, up, down, up], []) == 2
  expect sum.total([up, down], []) == -1
  expect sum.total([down, down], []) fails NoCard { facing: :up }
  expect sum.total([up], []) fails NoCard { facing: :down }
}

test "a name stands for its step's number" {
  expect Sum { terms: [plus(:chosen(2)), minus(:chosen(0))] }.total([down], [3, 50, 7]) == 4
}

test "a sum never wraps" {
  largest = Amount.number(Int.max_value())
  expect Sum { terms: [plus(largest), plus(largest), plus(:number(3))] }.total([down], [])
    == 18_446_744_073_709_551_617
  expect Sum { terms: [plus(largest), plus(:number(1)), minus(largest)] }.total([down], []) == 1
}
