import ./card { Card }
import ./script

test "a spread has ten cards to a row, in columns, each with its facing" {
  deck = script.parse("deck 10H ^2H 3H 4H 5H 6H 7H 8H 9H ^AH ^10S JK").start
  expect spread(deck)
    == "   1 | [10H] ^2H   [3H]  [4H]  [5H]  [6H]  [7H]  [8H]  [9H]  ^AH\n" + "  11 | ^10S  [JK]\n"
}

test "a heading ends with the step's number if it has a label" {
  trick = script.parse("deck AS\ncut 1")
  line = trick.lines[0]
  expect after_line(line, 1, trick.start) == "line 2: cut 1\n  1 | [AS]\n\n"
  expect after_line(Line { ..line, text: "cut 2-1", heading_label: "2-1" }, 1, trick.start)
    == "line 2: cut 2-1 (2-1 = 1)\n  1 | [AS]\n\n"
}

test "success says how many reveals were checked" {
  expect success(script.parse("deck AS\ncut 1"))
    == "Every move is possible, but there's no reveal to check.\n"
  expect success(script.parse("deck AS\nreveal 1 AS")) == "The trick works: 1 reveal checked.\n"
  expect success(script.parse("deck AS\nreveal 1 AS\ncut 1\nreveal 1 AS"))
    == "The trick works: 2 reveals checked.\n"
}

test "the count of ways comes just above the last line" {
  trick = script.parse("deck AS\nchoose a 1..1")
  expect success_in_every_way(trick, 1) == "Tried 1 way of choosing.\n{success(trick)}"
  expect success_in_every_way(trick, 1326) == "Tried 1,326 ways of choosing.\n{success(trick)}"
}

test "an error names the choices so far, spelled as they were chosen" {
  trick = script.parse("deck AS\ncut 1\nchoose Here 1..9\ncut HERE-6\nchoose b 1..2000")
  expect choices_made(trick, [1]) == ""
  expect choices_made(trick, [1, 7, 1]) == ", when Here = 7"
  expect choices_made(trick, [1, 7, 1, 1200]) == ", when Here = 7, b = 1200"
}

test "each fault is explained" {
  queen = Card.suited(:queen, :hearts)
  expect explain(:no_card(:up), 52) == "the deck has no face-up card"
  expect explain(:below_one(-2), 52) == "the sum comes to -2, but it has to be 1 or more"
  expect explain(:too_large(9_223_372_036_854_775_808), 52)
    == "the sum comes to 9223372036854775808, which is too large to work with"
  expect explain(:nothing_to_choose(4, 3), 52) == "there's nothing to choose, since 4 is above 3"
  expect explain(:nothing_to_choose(1, 0), 1)
    == "there's nothing to choose, since the range's end comes to 0"
  expect explain(:outside_range(3, 6, 52), 52)
    == "every way works, but you can't say 3, since the range is 6..52"
  expect explain(:packet_too_large(53), 52)
    == "can't lift 53 cards, since the deck holds only 52 cards"
  expect explain(:past_the_bottom(2), 1)
    == "there's no position 2, since the deck holds only 1 card"
  expect explain(:wrong_card(3, queen, :suited(:two, :clubs)), 52)
    == "expected the queen of hearts (QH) at position 3, but found the two of clubs (2C)"
  expect explain(:wrong_facing(3, :up, Placed { card: queen, facing: :down }), 52)
    == "expected the queen of hearts (QH) to be face up at position 3, but it's face down"
}
