// What a script means, as README.md describes it. script.stet is proved to agree with this, so
// don't merge the two.
import ./card { Card, card_named, run_between }
import ./deck { Facing, Placed }
import ./splitting { words_of }
import ./sum { Amount, Count, Sum, Term }
import ./trick { Choice, Line, Reveal, Step }

// A word's mark for a facing, and the word without it.
pub spec fn mark_and_rest(word: [u8]) -> (Facing?, [u8]) {
  if word.size >= 1 and word[0] == '^' { return (:up, word[1..]) }
  if word.size >= 2 and word[0] == '[' and word[word.size - 1] == ']' {
    return (:down, word[1..word.size - 1])
  }

  (none, word)
}

pub spec fn mark_of(word: [u8]) -> Facing? { mark_and_rest(word).0 }
pub spec fn card_of(word: [u8]) -> Card? { card_named(mark_and_rest(word).1) }

// A word in a deck line is one card, or a run such as AH..KH.
pub spec fn cards_of(word: [u8]) -> [Card]? {
  codes = mark_and_rest(word).1
  dots = first_split_index(codes, "..", 0)
  if dots < 0 { return [try card_named(codes)] }
  run_between(try card_named(codes[..dots]), try card_named(codes[dots + 2..]))
}

// Its cards lie face down unless it's marked as face up.
pub spec fn placed_by(word: Str) -> [Placed] {
  facing: Facing = if mark_of(word) == :up { :up } else { :down }
  (cards_of(word) else []).map(card => Placed { card, facing })
}

pub spec fn lists_cards(words: [Str]) -> Bool {
  words.size > 0 and every word in words { cards_of(word) is not none }
}

// A number is all digits, is at least 1, and fits in an Int.
pub spec fn count_of(word: [u8]) -> Count? {
  if not every byte in word { '0' <= byte <= '9' } { return none }
  number = try parsed_int(word)
  if 1 <= number <= Int.max_value() { number } else { none }
}

// Where a name was chosen, and how it was spelled there. `at` is the index of its step.
pub data Chosen { at: Size, line_number: Int, spelling: Str }

// What's known at a line: the deck's size, and each name that's been chosen, in lower case.
pub spec data Known { deck_size: Count, names: SpecMap<Text, Chosen> }

pub spec fn is_name(word: Str) -> Bool {
  word.size > 0
    and (every byte in word.bytes { 'a' <= byte <= 'z' or 'A' <= byte <= 'Z' })
    and word.lower_ascii() is not "all" | "top" | "bottom" | "firstdown" | "firstup"
}

pub spec fn amount_of(word: Str, known: Known) -> Amount? {
  if word.lower_ascii() == "all" { return Amount.number(known.deck_size) }
  if word.lower_ascii() == "firstdown" { return Amount.first(:down) }
  if word.lower_ascii() == "firstup" { return Amount.first(:up) }
  if word.size > 0 and every byte in word.bytes { '0' <= byte <= '9' } {
    return Amount.number(try count_of(word))
  }

  Amount.chosen(try known.names.get(word.lower_ascii())?.at)
}

spec fn alone(amount: Amount) -> Sum { Sum { terms: [Term { amount, is_subtracted: false }] } }

const plus_or_minus = ascii_set("+-")

// A sum is one or more terms, with a + or a - between each and the next.
pub spec fn sum_of(text: Str, known: Known) -> Sum? {
  if not any byte in text.bytes { plus_or_minus.has(byte) } {
    return alone(try amount_of(text, known))
  }

  words = text.split_in(plus_or_minus)
  if any word in words { amount_of(word, known) is none } { return none }

  signs = ['+'] + text.bytes.filter(byte => plus_or_minus.has(byte))
  terms = range_list(0, words.size).map(at => Term {
    amount: amount_of(words[at], known) else :number(1),
    is_subtracted: signs.get(at) == '-',
  })

  Sum { terms }
}

pub spec fn position_of(word: Str, known: Known) -> Sum? {
  if word.lower_ascii() == "top" { return alone(:number(1)) }
  if word.lower_ascii() == "bottom" { alone(:number(known.deck_size)) } else { sum_of(word, known) }
}

// A range is two sums, with .. between them.
pub spec fn range_of(range: Str, known: Known) -> (Sum, Sum)? {
  (low, some(high)) = range.cut_text("..") else return none
  (try sum_of(low, known), try sum_of(high, known))
}

// A choice has a new name and a range, and may end with `say` and a number.
pub spec fn choice_of(operands: [Str], known: Known) -> Step? {
  if operands.size != 2 and operands.size != 4 { return none }
  name = operands[0]
  if not is_name(name) or known.names.has(name.lower_ascii()) { return none }

  (low, high) = try range_of(operands[1], known)
  if operands.size == 2 { return Step.choose(Choice { name, low, high }) }
  if operands[2].lower_ascii() != "say" { return none }
  Step.choose(Choice { name, low, high, likely: try count_of(operands[3]) })
}

// What a heading calls its step's number, given the word after the keyword.
pub spec fn label_of(word: Str) -> Str? {
  if word.size > 0 and every byte in word.bytes { '0' <= byte <= '9' } { return none }
  if word.lower_ascii() is "all" | "top" | "bottom" { none } else { word }
}

// The step that some words stand for, or none if they're malformed.
pub spec fn step_of(keyword: Str, operands: [Str], known: Known) -> Step? {
  verb = keyword.lower_ascii()
  if verb == "cut" and operands.size == 1 { return Step.cut(try sum_of(operands[0], known)) }
  if verb == "turnover" and operands.size == 1 {
    return Step.turn_over(try sum_of(operands[0], known))
  }

  if verb == "choose" { return choice_of(operands, known) }
  if verb != "reveal" or operands.size != 2 { return none }
  position = try position_of(operands[0], known)
  Step.reveal(Reveal { position, card: try card_of(operands[1]), facing: mark_of(operands[1]) })
}

spec fn is_deck_line(words: [Str]) -> Bool { words.size > 0 and words[0].lower_ascii() == "deck" }
spec fn is_step_line(words: [Str]) -> Bool { words.size > 0 and not is_deck_line(words) }

spec fn cards_on(text: Str) -> [Placed] {
  words = words_of(text)
  if is_deck_line(words) { words[1..].flat_map(placed_by) } else { [] }
}

pub spec fn listed_cards(texts: [Str]) -> [Placed] { texts.flat_map(cards_on) }

// The numbers of the lines that have to be steps, among the first `count`.
pub spec fn step_numbers(texts: [Str], count: Int) -> [Int] {
  if count <= 0 or count > texts.size { return [] }
  earlier = step_numbers(texts, count - 1)
  if is_step_line(words_of(texts[count - 1])) { earlier + [count] } else { earlier }
}

// The names that the first `count` lines choose.
pub spec fn names_chosen(texts: [Str], count: Int) -> SpecMap<Text, Chosen> {
  if count <= 0 or count > texts.size { return SpecMap<Text, Chosen>() }
  earlier = names_chosen(texts, count - 1)
  words = words_of(texts[count - 1])
  if words.size < 2 or words[0].lower_ascii() != "choose" { return earlier }

  // A proof's lists may be longer than any that fits in memory.
  at = step_numbers(texts, count - 1).size
  if max(at, count) > 1 << 56 { return earlier }
  earlier.with_entry(words[1].lower_ascii(), Chosen { at, line_number: count, spelling: words[1] })
}

// Whether the script has this step, in these words, at this line number.
pub spec fn has_line(texts: [Str], line: Line, deck_size: Int) -> Bool {
  text = texts.get(line.number - 1) else return false
  words = words_of(text)
  line.text == words.join(" ")
    and step_on(words, deck_size, names_chosen(texts, line.number - 1)) == line.step
    and words.size > 1
    and line.heading_label == label_of(words[1])
}

spec fn step_on(words: [Str], deck_size: Int, names: SpecMap<Text, Chosen>) -> Step? {
  if words.size == 0 or not 1 <= deck_size <= Int.max_value() { return none }
  step_of(words[0], words[1..], Known { deck_size, names })
}

// A line is blank, or lists cards before any step, or is a step that comes after some cards.
pub spec fn is_valid_line(texts: [Str], at: Int) -> Bool {
  text = texts.get(at) else return false
  words = words_of(text)
  if words.size == 0 { return true }
  if is_deck_line(words) {
    return step_numbers(texts, at).size == 0 and lists_cards(words[1..])
  }

  step_on(words, listed_cards(texts[..at]).size, names_chosen(texts, at)) is not none
}

pub spec fn first_lines_are_valid(texts: [Str], count: Int) -> Bool {
  every at in 0..count { is_valid_line(texts, at) }
}
