// Reads cards, runs of them, and the marks for their facing.
part of script

const marks = ascii_set("^[]")

fn parse_deck(words: [Str]) -> List<Placed> {
  claim succeeds == notation.lists_cards(words)
  claim if succeeds {
    result == words.flat_map(notation.placed_by) and not result.is_empty()
  }

  if words.is_empty() { refuse("a deck needs cards, as in `deck AS 2H 3C`") }
  words.flat_map(word => {
    (cards, facing) = parse_cards(word)
    cards.map(card => Placed { card, facing: facing else :down })
  })
}

// Reads one card, or a run such as AH..KH.
fn parse_cards(word: Str) -> (List<Card>, Facing?) {
  claim succeeds == (notation.cards_of(word) is not none)
  claim if succeeds {
    notation.cards_of(word) == result.0 and notation.mark_of(word) == result.1
  }

  (facing, codes) = split_facing(word)
  (from, some(to)) = codes.cut_text("..") else return ([parse_card(word).0], facing)
  if Card.from_code(from) is some(first)
      and Card.from_code(to) is some(last)
      and run(first, last) is some(cards) {
    return (cards, facing)
  }

  if codes.bytes.find_in(marks) is not none {
    refuse("a run takes one mark, as in ^AS..3S or [AS..3S], but found `{word}`")
  }

  refuse("expected a run within one suit, such as AH..KH, but found `{word}`")
}

fn parse_card(word: Str) -> (Card, Facing?) {
  claim succeeds == (notation.card_of(word) is not none)
  claim if succeeds {
    notation.card_of(word) == result.0 and notation.mark_of(word) == result.1
  }

  (facing, code) = split_facing(word)
  card =
    Card.from_code(code) else refuse("expected a card, such as AS, 10H or JK, but found `{word}`")
  (card, facing)
}

// Takes the mark for a facing off a word, if it has one.
fn split_facing(word: Str) -> (Facing?, Str) {
  claim (result.0, result.1.bytes) == notation.mark_and_rest(word)

  if word.strip_prefix("^") is some(code) { return (:up, code) }
  if word.strip_prefix("[") is some(rest) and rest.strip_suffix("]") is some(code) {
    return (:down, code)
  }

  (none, word)
}
