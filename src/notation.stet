// What a script means, as README.md describes it. script.stet is proved to agree with this, so
// don't merge the two.
import ./card { Card, card_named, run_between }
import ./deck { Facing, Placed }
import ./trick { Count, Reveal, Step }

// A word's mark for a facing, and the word without it.
pub spec fn mark_and_rest(word: [u8]) -> (Facing?, [u8]) {
  if word.size >= 1 and word[0] == '^' { return (:up, word[1..]) }
  if word.size >= 2 and word[0] == '[' and word[word.size - 1] == ']' {
    return (:down, word[1..word.size - 1])
  }

  (none, word)
}

pub spec fn mark_of(word: [u8]) -> Facing? { mark_and_rest(word).0 }
pub spec fn card_of(word: [u8]) -> Card? { card_named(mark_and_rest(word).1) }

// A word in a deck line is one card, or a run such as AH..KH.
pub spec fn cards_of(word: [u8]) -> [Card]? {
  codes = mark_and_rest(word).1
  dots = first_split_index(codes, "..", 0)
  if dots < 0 { return [try card_named(codes)] }
  run_between(try card_named(codes[..dots]), try card_named(codes[dots + 2..]))
}

// Its cards lie face down unless it's marked as face up.
pub spec fn placed_by(word: Str) -> [Placed] {
  facing: Facing = if mark_of(word) == :up { :up } else { :down }
  (cards_of(word) else []).map(card => Placed { card, facing })
}

pub spec fn lists_cards(words: [Str]) -> Bool {
  words.size > 0 and every word in words { cards_of(word) is not none }
}

// A number is all digits, is at least 1, and fits in an Int.
pub spec fn count_of(word: [u8]) -> Count? {
  if not every byte in word { '0' <= byte <= '9' } { return none }
  number = try parsed_int(word)
  if 1 <= number <= Int.max_value() { number } else { none }
}

pub spec fn position_of(word: Str, deck_size: Count) -> Count? {
  if word.lower_ascii() == "top" { return 1 }
  if word.lower_ascii() == "bottom" { deck_size } else { count_of(word) }
}

// The step that some words stand for, or none if they're malformed.
pub spec fn step_of(keyword: Str, operands: [Str], deck_size: Count) -> Step? {
  verb = keyword.lower_ascii()
  if verb == "cut" and operands.size == 1 { return Step.cut(try count_of(operands[0])) }
  if verb == "turnover" and operands.size == 1 {
    if operands[0].lower_ascii() == "all" { return Step.turn_over(deck_size) }
    return Step.turn_over(try count_of(operands[0]))
  }

  if verb != "reveal" or operands.size != 2 { return none }
  position = try position_of(operands[0], deck_size)
  Step.show(Reveal { position, card: try card_of(operands[1]), facing: mark_of(operands[1]) })
}
