// Reads the notation. README.md describes it.
import ./card { Card, run }
import ./deck { Deck, Facing, Placed }
import ./notation { Chosen }
import ./splitting { plain_text, words_of }
import ./sum { Amount, Count, Sum, Term }
import ./trick { Choice, Line, Reveal, Step, Trick }

pub type ScriptError = malformed(line_number: Int, reason: Text) | no_deck

// What's wrong with a line.
type Mistake { reason: Text }

// What a step's words can refer to. `names` has each name that's been chosen, in lower case.
type Scope { deck_size: Count, names: read Map<Text, Chosen> }

spec fn Scope.known(self) -> notation.Known {
  notation.Known { deck_size: @deck_size, names: SpecMap.of(@names) }
}

// A word that has sums in it, and what an error should say was expected there.
type Operand { word: Str, expected: Str }

fn Operand.mismatch(self) -> Text { "expected {@expected}, but found `{@word}`" }

const signs = ascii_set("+-")
const marks = ascii_set("^[]")

// Reads a whole script, or fails at its first malformed line.
pub fn parse(source: [u8]) -> Trick { parse_lines(plain_text(source).lines()) }

fn parse_lines(texts: [Str]) -> Trick {
  // The starting deck is all that the deck lines list.
  claim if succeeds { result.start.cards == notation.listed_cards(texts) }

  // Each other line with words becomes one step, in order, with its own number and its own words.
  claim if succeeds {
    result.lines.map(line => line.number) == notation.step_numbers(texts, texts.size)
  }

  claim if succeeds {
    every line in result.lines { notation.has_line(texts, line, result.start.cards.size) }
  }

  // No reveal is dropped or taken for a move, since a wrong trick could then pass.
  claim if succeeds {
    every at, text in texts {
      if words_of(text).first() is some(verb) and verb.lower_ascii() == "reveal" {
        any line in result.lines { line.number == at + 1 and line.step is :reveal(_) }
      }
    }
  }

  // A script is refused just if it has no deck or a malformed line, and then at the first.
  claim if succeeds {
    notation.first_lines_are_valid(texts, texts.size) and result.start.cards.size > 0
  }

  claim if fails :no_deck {
    every text in texts { words_of(text).is_empty() }
  }

  claim if fails :malformed(number, _) {
    1 <= number <= texts.size
      and notation.first_lines_are_valid(texts, number - 1)
      and not notation.is_valid_line(texts, number - 1)
  }

  var cards = List<Placed>(), lines = List<Line>(), names = Map<Text, Chosen>()
  for index, text in texts {
    invariant cards == notation.listed_cards(texts[..index])
    invariant if cards.is_empty() {
      every earlier in texts[..index] { words_of(earlier).is_empty() }
    }

    invariant lines.map(line => line.number) == notation.step_numbers(texts, index)
    invariant identical(SpecMap.of(names), notation.names_chosen(texts, index))

    // The steps so far keep their meaning, since no card is added once there's a step.
    invariant every line in lines { notation.has_line(texts, line, cards.size) }

    number = index + 1
    words = words_of(text)
    first = words.first() else continue
    {
      if first.equals_no_case_ascii("deck") {
        if not lines.is_empty() { refuse("the whole deck has to come before the first step") }
        cards.append(parse_deck(words[1..]))
      } else {
        deck_size = Count.of(cards.size)
          else refuse("expected the deck first, as in `deck AS 2H 3C`, but found `{first}`")
        step = parse_step(first, words[1..], Scope { deck_size, names })
        prove (step is :choose(_)) == (words[0].lower_ascii() == "choose")
        prove words.size >= 2
        prove lines.size == notation.step_numbers(texts, index).size
        if step is :choose(_) {
          add_name(edit names, Chosen { at: lines.size, line_number: number, spelling: words[1] })
        }

        prove identical(SpecMap.of(names), notation.names_chosen(texts, index + 1))
        lines.push(Line { number, text: words.join(" "), heading_label: label_for(words[1]), step })
      }
    } catch Mistake { reason } {
      fail ScriptError.malformed(number, reason + stray_character_advice(words))
    }
  }

  if cards.is_empty() { fail ScriptError.no_deck }
  Trick { start: Deck(cards), lines }
}

fn add_name(edit names: Map<Text, Chosen>, chosen: Chosen) {
  from chosen

  claim identical(
    SpecMap.of(names),
    SpecMap.of(old names).with_entry(chosen.spelling.lower_ascii(), chosen),
  )

  names[chosen.spelling.lower_ascii()] = chosen
}

fn refuse(reason: Str) -> never { fail Mistake { reason } }

// The notation is all visible ASCII. Any other character may not show, or may look like a letter,
// so a line that has one can seem right. Returns a sentence to add to its error, or else "".
fn stray_character_advice(words: [Str]) -> Text {
  stray = words.join("").chars.first_where(char => char is not '!'..='~') else return ""

  // UTF-16 is full of zero bytes, and U+FFFD stands for bytes that aren't UTF-8.
  if stray is '\u{0}' | '\u{FFFD}' { return ". Check that the script is saved as UTF-8" }

  code = Int(stray).hex(4).upper_ascii()
  ". Retype the line, since it has a character that isn't in the notation (U+{code})"
}

fn parse_deck(words: [Str]) -> List<Placed> {
  claim succeeds == notation.lists_cards(words)
  claim if succeeds { result == words.flat_map(notation.placed_by) }

  if words.is_empty() { refuse("a deck needs cards, as in `deck AS 2H 3C`") }
  words.flat_map(word => {
    (cards, facing) = parse_cards(word)
    cards.map(card => Placed { card, facing: facing else :down })
  })
}

// Reads one card, or a run such as AH..KH.
fn parse_cards(word: Str) -> (List<Card>, Facing?) {
  claim succeeds == (notation.cards_of(word) is not none)
  claim if succeeds {
    notation.cards_of(word) == result.0 and notation.mark_of(word) == result.1
  }

  (facing, codes) = split_facing(word)
  (from, some(to)) = codes.cut_text("..") else return ([parse_card(word).0], facing)
  if Card.from_code(from) is some(first)
      and Card.from_code(to) is some(last)
      and run(first, last) is some(cards) {
    return (cards, facing)
  }

  if codes.bytes.find_in(marks) is not none {
    refuse("a run takes one mark, as in ^AS..3S or [AS..3S], but found `{word}`")
  }

  refuse("expected a run within one suit, such as AH..KH, but found `{word}`")
}

// No move changes the deck's size, so `all` and `bottom` can be turned into numbers here.
fn parse_step(keyword: Str, operands: [Str], scope: Scope) -> Step {
  claim succeeds == (notation.step_of(keyword, operands, scope.known()) is not none)
  claim if succeeds { notation.step_of(keyword, operands, scope.known()) == result }

  match keyword.lower_ascii() {
    "cut" => {
      [word] = operands else refuse("a cut takes one number, as in `cut 3`")
      :cut(parse_sum(word, Operand { word, expected: "a number of cards" }, scope))
    }
    "turnover" => {
      [word] = operands else refuse("a turnover takes one number or `all`, as in `turnover 3`")
      :turn_over(parse_sum(word, Operand { word, expected: "a number of cards or `all`" }, scope))
    }
    "reveal" => {
      [position, word] =
        operands else refuse("a reveal takes a position and a card, as in `reveal 3 QH`")
      (card, facing) = parse_card(word)
      :reveal(Reveal { position: parse_position(position, scope), card, facing })
    }
    "choose" => parse_choice(operands, scope)
    else => refuse("expected deck, choose, cut, turnover or reveal, but found `{keyword}`")
  }
}

fn is_name(word: Str) -> Bool {
  claim result == notation.is_name(word)

  not word.is_empty()
    and word.bytes.all(byte => byte.is_letter())
    and word.lower_ascii() is not "all" | "top" | "bottom" | "firstdown" | "firstup"
}

fn check_new_name(word: Str, scope: Scope) {
  if not is_name(word) {
    refuse(
      "expected a name, made of letters and other than all, top, bottom, firstdown or firstup, "
        + "but found `{word}`"
    )
  }

  earlier = scope.names.get(word.lower_ascii()) else return
  refuse("`{earlier.spelling}` was already chosen, on line {earlier.line_number}")
}

fn parse_choice(operands: [Str], scope: Scope) -> Step {
  claim succeeds == (notation.choice_of(operands, scope.known()) is not none)
  claim if succeeds { notation.choice_of(operands, scope.known()) == result }

  has_say = operands.size > 2 and operands[2].equals_no_case_ascii("say")
  if operands.size != 2 and not has_say {
    refuse("a choice takes a name and a range, as in `choose a 1..all`")
  }

  check_new_name(operands[0], scope)
  (low, high) = parse_range(operands[1], scope)
  likely: Count? = if has_say { parse_likely(operands[3..]) } else { none }
  :choose(Choice { name: operands[0], low, high, likely })
}

// Reads the words after `say`.
fn parse_likely(words: [Str]) -> Count {
  [word] = words else refuse("`say` takes one number, as in `choose a 1..all say 3`")
  if not is_number(word) {
    refuse("expected digits alone after `say`, but found `{word}`")
  }

  parse_count(word, counts_cards: false)
}

fn parse_range(word: Str, scope: Scope) -> (Sum, Sum) {
  claim succeeds == (notation.range_of(word, scope.known()) is not none)
  claim if succeeds { notation.range_of(word, scope.known()) == result }

  operand = Operand { word, expected: "a range, such as 1..all" }
  (low, some(high)) = word.cut_text("..") else refuse(operand.mismatch())
  (parse_sum(low, operand, scope), parse_sum(high, operand, scope))
}

// A heading gives its step's number, unless the line already says so plainly.
fn label_for(word: Str) -> Text? {
  claim result == notation.label_of(word)

  is_plain =
    is_number(word) or ["all", "top", "bottom"].any(plain => word.equals_no_case_ascii(plain))
  if is_plain { none } else { "{word}" }
}

fn parse_position(word: Str, scope: Scope) -> Sum {
  match word.lower_ascii() {
    "top" => Sum.of(1)
    "bottom" => Sum.of(scope.deck_size)
    else => parse_sum(word, Operand { word, expected: "a position, `top` or `bottom`" }, scope)
  }
}

fn parse_sum(text: Str, operand: Operand, scope: Scope) -> Sum {
  claim succeeds == (notation.sum_of(text, scope.known()) is not none)
  claim if succeeds { notation.sum_of(text, scope.known()) == result }

  // Most sums are one term, and a long script is read faster if those aren't split.
  if text.bytes.find_in(signs) is none {
    return Sum { terms: [Term { amount: parse_amount(text, operand, scope) }] }
  }

  joins = text.bytes.filter(byte => signs.has(byte))
  var terms = List<Term>()
  for at, word in text.split_in(signs) {
    amount = parse_amount(word, operand, scope)
    terms.push(Term { amount, is_subtracted: at > 0 and joins[at - 1] == '-' })
  }

  Sum { terms }
}

fn parse_amount(word: Str, operand: Operand, scope: Scope) -> Amount {
  claim succeeds == (notation.amount_of(word, scope.known()) is not none)
  claim if succeeds { notation.amount_of(word, scope.known()) == result }

  if is_number(word) {
    return :number(parse_count(word, counts_cards: word == operand.word))
  }

  match word.lower_ascii() {
    "all" => :number(scope.deck_size)
    "firstdown" => :first(:down)
    "firstup" => :first(:up)
    else => {
      if scope.names.get(word.lower_ascii()) is some(chosen) { return :chosen(chosen.at) }
      advice = if is_name(word) { ". No earlier line chooses `{word}`" } else { "" }
      refuse(operand.mismatch() + advice)
    }
  }
}

fn is_number(word: Str) -> Bool {
  not word.is_empty() and word.bytes.all(byte => byte.is_digit())
}

fn parse_count(digits: Str, counts_cards: Bool) -> Count {
  proved require is_number(digits)
  claim succeeds == (notation.count_of(digits) is not none)
  claim if succeeds { notation.count_of(digits) == result }

  number = digits.to_int() else {
    if counts_cards { refuse("{digits} is more cards than the deck holds") }
    refuse("{digits} is too large to work with")
  }

  Count.of(number) else refuse("cards are counted from 1, so {digits} is too small")
}

// Takes the mark for a facing off a word, if it has one.
fn split_facing(word: Str) -> (Facing?, Str) {
  claim (result.0, result.1.bytes) == notation.mark_and_rest(word)

  if word.strip_prefix("^") is some(code) { return (:up, code) }
  if word.strip_prefix("[") is some(rest) and rest.strip_suffix("]") is some(code) {
    return (:down, code)
  }

  (none, word)
}

fn parse_card(word: Str) -> (Card, Facing?) {
  claim succeeds == (notation.card_of(word) is not none)
  claim if succeeds {
    notation.card_of(word) == result.0 and notation.mark_of(word) == result.1
  }

  (facing, code) = split_facing(word)
  card =
    Card.from_code(code) else refuse("expected a card, such as AS, 10H or JK, but found `{word}`")
  (card, facing)
}
