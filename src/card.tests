test "every card's code reads back as that card, in either case" {
  card = Card.suited(each(Rank.all), each(Suit.all))
  expect Card.from_code(card.code()) == card
  expect Card.from_code(card.code().lower_ascii()) == card
}

test "a joker is JK, and a ten may be T" {
  expect Card.from_code("jk") == Card.joker
  expect Card.from_code("TD") == Card.suited(:ten, :diamonds)
}

test "other words aren't cards" {
  expect Card.from_code(each("", "A", "S", "1S", "11H", "02C", "AX", "SA", "ASS", "JKS", "é"))
    is none
}

test "a message names a card in words and by its code" {
  expect Card.suited(:queen, :hearts).full_name() == "the queen of hearts (QH)"
  expect Card.suited(:ten, :clubs).full_name() == "the ten of clubs (10C)"
  expect Card.joker.full_name() == "a joker (JK)"
}
