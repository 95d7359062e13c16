// Reads a choice: its name, its range and any number after `say`.
part of script

fn parse_choice(operands: [Str], scope: Scope) -> Step {
  claim succeeds == (notation.choice_of(operands, scope.known()) is not none)
  claim if succeeds { notation.choice_of(operands, scope.known()) == result }

  has_say = operands.size > 2 and operands[2].equals_no_case_ascii("say")
  if operands.size != 2 and not has_say {
    refuse("a choice takes a name and a range, as in `choose a 1..all`")
  }

  check_new_name(operands[0], scope)
  (low, high) = parse_range(operands[1], scope)
  likely: Count? = if has_say { parse_likely(operands[3..]) } else { none }
  :choose(Choice { name: operands[0], low, high, likely })
}

fn check_new_name(word: Str, scope: Scope) {
  if not is_name(word) {
    refuse(
      "expected a name, made of letters and other than all, top, bottom, firstdown or firstup, "
        + "but found `{word}`"
    )
  }

  earlier = scope.names.get(word.lower_ascii()) else return
  refuse("`{earlier.spelling}` was already chosen, on line {earlier.line_number}")
}

fn is_name(word: Str) -> Bool {
  claim result == notation.is_name(word)

  not word.is_empty()
    and word.bytes.all(byte => byte.is_letter())
    and word.lower_ascii() is not "all" | "top" | "bottom" | "firstdown" | "firstup"
}

fn parse_range(word: Str, scope: Scope) -> (Sum, Sum) {
  claim succeeds == (notation.range_of(word, scope.known()) is not none)
  claim if succeeds { notation.range_of(word, scope.known()) == result }

  operand = Operand { word, expected: "a range, such as 1..all" }
  (low, some(high)) = word.cut_text("..") else refuse(operand.mismatch())
  (parse_sum(low, operand, scope), parse_sum(high, operand, scope))
}

// Reads the words after `say`.
fn parse_likely(words: [Str]) -> Count {
  [word] = words else refuse("`say` takes one number, as in `choose a 1..all say 3`")
  if not is_number(word) {
    refuse("expected digits alone after `say`, but found `{word}`")
  }

  parse_count(word)
}
