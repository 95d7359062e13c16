// Reads numbers, sums and positions.
part of script

const signs = ascii_set("+-")

// A word that has sums in it, and what an error should say was expected there.
type Operand { word: Str, expected: Str }

fn Operand.mismatch(self) -> Text { "expected {@expected}, but found `{@word}`" }

fn parse_position(word: Str, scope: Scope) -> Sum {
  if word.equals_no_case_ascii("top") { return Sum.of(1) }
  if word.equals_no_case_ascii("bottom") { return Sum.of(scope.deck_size) }
  parse_operand(word, "a position, `top` or `bottom`", scope)
}

// Reads a word that's one sum: the size of a packet, or a position.
fn parse_operand(word: Str, expected: Str, scope: Scope) -> Sum {
  claim succeeds == (notation.sum_of(word, scope.known()) is not none)
  claim if succeeds { notation.sum_of(word, scope.known()) == result }

  // A number by itself has to be within the deck, so the error for a huge one can say that. In a
  // longer sum or a choice, a number may be above the deck's size.
  if is_number(word) {
    return Sum.of(parse_count(word, if_huge: "more cards than the deck holds"))
  }

  parse_sum(word, Operand { word, expected }, scope)
}

// Reads `text`, which is the operand's word or one end of a range. An error quotes the whole word.
fn parse_sum(text: Str, operand: Operand, scope: Scope) -> Sum {
  claim succeeds == (notation.sum_of(text, scope.known()) is not none)
  claim if succeeds { notation.sum_of(text, scope.known()) == result }

  // Most sums are one term, and a long script is read faster if those aren't split.
  if text.bytes.find_in(signs) is none {
    return Sum { terms: [Term { amount: parse_amount(text, operand, scope) }] }
  }

  joins = text.bytes.filter(byte => signs.has(byte))
  var terms = List<Term>()
  for at, word in text.split_in(signs) {
    amount = parse_amount(word, operand, scope)
    terms.push(Term { amount, is_subtracted: at > 0 and joins[at - 1] == '-' })
  }

  Sum { terms }
}

fn parse_amount(word: Str, operand: Operand, scope: Scope) -> Amount {
  claim succeeds == (notation.amount_of(word, scope.known()) is not none)
  claim if succeeds { notation.amount_of(word, scope.known()) == result }

  if is_number(word) { return :number(parse_count(word)) }
  if word.equals_no_case_ascii("all") { return :number(scope.deck_size) }
  if word.equals_no_case_ascii("firstdown") { return :first(:down) }
  if word.equals_no_case_ascii("firstup") { return :first(:up) }
  if scope.names.get(word.lower_ascii()) is some(chosen) { return :chosen(chosen.at) }

  advice = if is_name(word) { ". No earlier line chooses `{word}`" } else { "" }
  refuse(operand.mismatch() + advice)
}

fn is_number(word: Str) -> Bool {
  not word.is_empty() and word.bytes.all(byte => byte.is_digit())
}

// `if_huge` is what an error calls a number that doesn't fit in an Int.
fn parse_count(digits: Str, if_huge: Str = "too large to work with") -> Count {
  proved require is_number(digits)
  claim succeeds == (notation.count_of(digits) is not none)
  claim if succeeds { notation.count_of(digits) == result }

  number = digits.to_int() else refuse("{digits} is {if_huge}")
  Count.of(number) else refuse("cards are counted from 1, so {digits} is too small")
}
