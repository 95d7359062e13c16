import tasks

const ace = Card.suited(:ace, :spades)

fn steps_of(source: Str) -> List<Step> { parse(source).lines.map(line => line.step) }
fn chosen_at(at: Size) -> Sum { Sum { terms: [Term { amount: :chosen(at) }] } }

// Why a line is refused, when it follows a deck.
fn reason_for(line: Str) -> Text {
  _ = parse("deck AS 2S\n{line}") catch e {
    :malformed(2, reason) = e else panic("refused, but not at line 2")
    return reason
  }

  "accepted"
}

test "a deck may take several lines, and its cards are face down unless they're marked" {
  expect parse("deck AS ^jk\ndeck [AS]").start.cards == [
    Placed { card: ace, facing: :down },
    Placed { card: :joker, facing: :up },
    Placed { card: ace, facing: :down },
  ]
}

test "a run counts up or down, and one mark covers all of it" {
  expect parse("deck 9H..QH ^3C..AC [KD..KD]").start.cards
    == parse("deck 9H 10H JH QH ^3C ^2C ^AC KD").start.cards
}

test "the ace is low, even at the end of a run" {
  expect parse("deck 10S..AS").start.cards
    == parse("deck 10S 9S 8S 7S 6S 5S 4S 3S 2S AS").start.cards
  expect parse("deck 10S..KS AS").start.cards == parse("deck 10S JS QS KS AS").start.cards
}

test "a run stays within one suit" {
  word = each("AH..KS", "JK..JK", "AH..", "..KH", "A..KH", "AH..5H..KH", "^AS..3H", "[..]")
  expect reason_for("deck {word}")
    == "expected a run within one suit, such as AH..KH, but found `{word}`"
}

test "a run takes one mark, whatever else is wrong with it" {
  word =
    each("AH..^KH", "^^AS..3S", "^[AS..3S]", "[^AS..3S]", "[AS..3S", "AS..3S]", "^AS..^3H", "..^")
  expect reason_for("deck {word}")
    == "a run takes one mark, as in ^AS..3S or [AS..3S], but found `{word}`"
}

test "each kind of step, in either case" {
  expect steps_of("DECK AS 2S 3S\ncut 2\nTurnover 1\nturnover ALL")
    == [:cut(Sum.of(2)), :turn_over(Sum.of(1)), :turn_over(Sum.of(3))]
  expect steps_of("deck AS 2S 3S\nreveal 2 AS\nreveal top ^AS\nreveal bottom [as]") == [
    :reveal(Reveal { position: Sum.of(2), card: ace }),
    :reveal(Reveal { position: Sum.of(1), card: ace, facing: :up }),
    :reveal(Reveal { position: Sum.of(3), card: ace, facing: :down }),
  ]
}

test "a sum has numbers, `all`, `firstdown` and `firstup`, in either case" {
  terms = [
    Term { amount: :number(2) },
    Term { amount: :first(:down), is_subtracted: true },
    Term { amount: :first(:up) },
    Term { amount: :number(10), is_subtracted: true },
  ]

  expect steps_of("deck AS 2S\ncut All-firstdown+FIRSTUP-010") == [:cut(Sum { terms })]
}

test "only a sum that isn't just a number or `all` has a label" {
  lines =
    parse("deck AS\ncut 01\ncut ALL\nreveal Top AS\nreveal bottom AS\ncut 2-1\ncut FirstUp").lines
  expect lines.map(line => line.heading_label else "") == ["", "", "", "", "2-1", "FirstUp"]
}

test "comments and blank lines are counted, however lines end" {
  source = ["\u{FEFF}deck AS # one card", "", "# cut 5", " cut\t\u{A0}1# again"]
  expect parse(source.join(each("\n", "\r\n", "\r"))).lines
    == [Line { number: 4, text: "cut 1", step: :cut(Sum.of(1)) }]
}

test "a comment needn't be UTF-8" {
  expect parse(concat(["deck AS # caf", [u8(0xE9)], "\ncut 1"])).lines.size == 1
}

test "the deck comes first" {
  expect parse(each("", "# only a comment\n")) fails :no_deck
  expect parse("cut 1\ndeck AS") fails :malformed(
    1,
    "expected the deck first, as in `deck AS 2H 3C`, but found `cut`",
  )
  expect parse("deck AS\ncut 1\ndeck 2S") fails :malformed(
    3,
    "the whole deck has to come before the first step",
  )
}

test "a line with the wrong words says how to write it" {
  expect reason_for("shuffle 2")
    == "expected deck, choose, cut, turnover or reveal, but found `shuffle`"
  expect reason_for("deck") == "a deck needs cards, as in `deck AS 2H 3C`"
  expect reason_for(each("cut", "cut 1 2")) == "a cut takes one number, as in `cut 3`"
  expect reason_for(each("turnover", "turnover 1 2"))
    == "a turnover takes one number or `all`, as in `turnover 3`"
  expect reason_for(each("reveal AS", "reveal 1 AS up"))
    == "a reveal takes a position and a card, as in `reveal 3 QH`"
}

test "a choice is a step, and its name stands for it in either case" {
  trick = parse("deck AS 2S\ncut 1\nCHOOSE Cut 1..all\nchoose as cUT..2\nreveal AS AS")
  expect trick.lines[1..].map(line => line.step) == [
    :choose(Choice { name: "Cut", low: Sum.of(1), high: Sum.of(2) }),
    :choose(Choice { name: "as", low: chosen_at(1), high: Sum.of(2) }),
    :reveal(Reveal { position: chosen_at(2), card: ace }),
  ]

  expect trick.lines.map(line => line.heading_label else "") == ["", "Cut", "as", "AS"]
}

test "a name is letters, and isn't a word that sums or reveals use" {
  word = each("all", "Top", "bottom", "FIRSTDOWN", "firstup", "a1", "1", "a_b", "a+b")
  expect reason_for("choose {word} 1..2")
    == "expected a name, made of letters and other than all, top, bottom, firstdown or firstup, "
      + "but found `{word}`"
}

test "a name is chosen once, and used only after its line" {
  expect parse("deck AS\nchoose Here 1..2\nchoose HERE 1..2") fails :malformed(
    3,
    "`Here` was already chosen, on line 2",
  )
  expect reason_for("cut two")
    == "expected a number of cards, but found `two`. No earlier line chooses `two`"
  expect reason_for("turnover two")
    == "expected a number of cards or `all`, but found `two`. No earlier line chooses `two`"
  expect reason_for("reveal two AS")
    == "expected a position, `top` or `bottom`, but found `two`. No earlier line chooses `two`"
  expect reason_for("choose a 1..a+1")
    == "expected a range, such as 1..all, but found `1..a+1`. No earlier line chooses `a`"
}

test "a bad range is refused" {
  word = each("1", "1..", "..2", "1...2", "1..2..3", "top..2", "1..bottom", "-1..2")
  expect reason_for("choose a {word}") == "expected a range, such as 1..all, but found `{word}`"
  expect reason_for(each("choose", "choose a", "choose 1..2", "choose a 1 .. 2"))
    == "a choice takes a name and a range, as in `choose a 1..all`"
  expect reason_for("choose a 0..2") == "cards are counted from 1, so 0 is too small"
  expect reason_for("choose a 1..9223372036854775808")
    == "9223372036854775808 is too large to work with"
}

test "a choice may end with `say`, in either case, and a number" {
  expect steps_of("deck AS 2S\nchoose a 1..all {each("say 2", "SAY 2", "Say 002 # or so")}")
    == [:choose(Choice { name: "a", low: Sum.of(1), high: Sum.of(2), likely: 2 })]
}

test "the number after `say` is digits alone, from 1 up" {
  word = each("a", "all", "top", "firstdown", "say", "1+1", "+1", "-1", "1.5", "1..2", "1,000")
  expect reason_for("choose a 1..2 say {word}")
    == "expected digits alone after `say`, but found `{word}`"
  expect reason_for("choose a 1..2 say 0") == "cards are counted from 1, so 0 is too small"
  expect reason_for("choose a 1..2 say 9223372036854775807") == "accepted"
  expect reason_for("choose a 1..2 say 9223372036854775808")
    == "9223372036854775808 is too large to work with"
}

test "nothing else may follow a range, and no other step has `say`" {
  expect reason_for("choose a 1..2 {each("say", "say #1", "say 1 2", "say 1 say 1")}")
    == "`say` takes one number, as in `choose a 1..all say 3`"
  expect reason_for("choose {each("a 1..2 1", "a 1..2 says 1", "a 1..2 say1", "a say 1")}")
    == "a choice takes a name and a range, as in `choose a 1..all`"
  expect reason_for("cut 1 say 1") == "a cut takes one number, as in `cut 3`"
}

test "a bad number is refused" {
  word = each("-1", "+1", "1.5", "1+", "2--1", "2*1", "top+1", "bottom-1", "1..2")
  expect reason_for("cut {word}") == "expected a number of cards, but found `{word}`"
  expect reason_for("turnover {word}") == "expected a number of cards or `all`, but found `{word}`"
  expect reason_for("reveal {word} AS")
    == "expected a position, `top` or `bottom`, but found `{word}`"
}

test "a number out of range is refused" {
  expect reason_for(each("cut 0", "turnover 0", "reveal 0 AS", "cut 1+0"))
    == "cards are counted from 1, so 0 is too small"
  expect reason_for("cut 18446744073709551617")
    == "18446744073709551617 is more cards than the deck holds"
  expect reason_for("cut 18446744073709551617-1")
    == "18446744073709551617 is too large to work with"
}

test "a bad card is refused" {
  word = each("1S", "AS,", "[AS", "AS^", "^", "[]", "^[AS]")
  expect reason_for(each("deck 3S {word}", "reveal 1 {word}"))
    == "expected a card, such as AS, 10H or JK, but found `{word}`"
}

test "a damaged script is read or refused, with no panic or hang" (position: u16, new_byte: u8?) {
  var source = copy "deck AS ^10H [JK] 2C..5C # x\ncut 2\nturnover all\nreveal bottom ^AS\n".bytes
  index = Int(position) % source.size
  if new_byte is some(byte) { source[index] = byte } else { source.truncate(index) }
  tasks.isolated(limits: tasks.Limits { cpu: :total(1s), memory: 1 << 28 }, () => {
    _ = parse(source) catch _ {}
  })
}
