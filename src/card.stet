// Playing cards, and how they're written.

pub table Rank | symbol: Str {
  ace          | "A"
  two          | "2"
  three        | "3"
  four         | "4"
  five         | "5"
  six          | "6"
  seven        | "7"
  eight        | "8"
  nine         | "9"
  ten          | "10"
  jack         | "J"
  queen        | "Q"
  king         | "K"
}

pub table Suit | symbol: Str {
  clubs        | "C"
  hearts       | "H"
  spades       | "S"
  diamonds     | "D"
}

pub type Card = suited(Rank, Suit) | joker

// The short form, such as 10H.
pub fn Card.code(self) -> Text {
  match self {
    :suited(rank, suit) => "{rank.symbol}{suit.symbol}"
    :joker => "JK"
  }
}

// The form for messages, such as "the ten of hearts (10H)".
pub fn Card.full_name(self) -> Text {
  match self {
    :suited(rank, suit) => "the {rank.name} of {suit.name} ({@code()})"
    :joker => "a joker ({@code()})"
  }
}

// The card that a word names: a rank and then a suit, or JK, in either case.
pub spec fn card_named(word: [u8]) -> Card? {
  code = word.map(byte => byte.upper_ascii())
  if code == "JK".bytes { return Card.joker }
  if code.size == 0 { return none }

  (front, back) = (code[..code.size - 1], code[code.size - 1..])
  suit = try Suit.all.first_where(each_suit => each_suit.symbol.bytes == back)
  if front == "T".bytes { return Card.suited(:ten, suit) }
  Card.suited(try Rank.all.first_where(each_rank => each_rank.symbol.bytes == front), suit)
}

// Reads a card's code in either case. Magicians often write a ten as T, so that's accepted too.
pub fn Card.from_code(word: Str) -> Card? {
  claim result == card_named(word)

  code = word.upper_ascii()
  if code == "JK" { return Card.joker }

  suit = try Suit.all.first_where(each_suit => code.ends_with(each_suit.symbol))
  symbol = code.trim_suffix(suit.symbol)
  if symbol == "T" { return Card.suited(:ten, suit) }

  rank = try Rank.all.first_where(each_rank => each_rank.symbol == symbol)
  Card.suited(rank, suit)
}

// A card's code reads back as that card, so no two cards look alike.
pub proof fn code_reads_back(card: Card) { claim Card.from_code(card.code()) == card }

// A run goes one rank at a time from its first card to its last, within one suit.
pub spec fn run_between(first: Card, last: Card) -> [Card]? {
  (:suited(from, suit), :suited(to, last_suit)) = (first, last) else return none
  if suit != last_suit { return none }

  distance = Int(to) - Int(from)
  range_list(0, distance.abs() + 1).map(steps => {
    rank = Rank.all.get(if distance > 0 { Int(from) + steps } else { Int(from) - steps }) else to
    Card.suited(rank, suit)
  })
}

// The cards from `first` to `last`, counting up or down. Returns none unless they share a suit.
pub fn run(first: Card, last: Card) -> List<Card>? {
  claim result == run_between(first, last)

  (:suited(from, suit), :suited(to, last_suit)) = (first, last) else return none
  if suit != last_suit { return none }

  ranks = Rank.all[min(Int(from), Int(to))..=max(Int(from), Int(to))]
  rising = ranks.map(rank => Card.suited(rank, suit))
  if Int(from) <= Int(to) { rising } else { rising.reversed() }
}
