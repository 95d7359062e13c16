// Scripts that are refused before any deck is printed. src/script.tests has each reason's words.
import server/scenarios { CommandResult }
import ./helpers { run_script, three_cards }

with scenarios

fn refusal(message: Str) -> CommandResult {
  CommandResult { exit_code: 1, stderr: "cardcheck: {message}\n" }
}

test "a script with no deck doesn't pass" {
  expect run_script(each("", "# deck AS 2S\n\n"))
    == refusal("the script has no deck. Begin it with a line such as `deck AS 2H 3C`")
}

test "a run with a mark on each end is told to take one" {
  advice = "a run takes one mark, as in ^AS..3S or [AS..3S]"
  expect run_script("deck ^AS..^3S\n") == refusal("line 1: {advice}, but found `^AS..^3S`")
  expect run_script("deck ^AH..3H\ndeck [AS]..[3S]\nreveal top AH\n")
    == refusal("line 2: {advice}, but found `[AS]..[3S]`")
}

test "a run with one mark and two suits is told to keep to one suit" {
  expect run_script("deck ^AS..3H\n")
    == refusal("line 1: expected a run within one suit, such as AH..KH, but found `^AS..3H`")
}

test "a name can't be used before it's chosen" {
  expect run_script("deck AS 2S 3S\nchoose a 1..2\ncut b\nchoose b 1..2")
    == refusal("line 3: expected a number of cards, but found `b`. No earlier line chooses `b`")
}

test "`say` with a sum or with no number is malformed" {
  expect run_script("deck AS 2S 3S\nchoose a 1..2 say 1\nchoose b a+1..all say a+1\n")
    == refusal("line 3: expected digits alone after `say`, but found `a+1`")
  expect run_script("deck AS 2S 3S\nchoose a 1..all say\ncut a\n")
    == refusal("line 2: `say` takes one number, as in `choose a 1..all say 3`")
}

const retype = "Retype the line, since it has a character that isn't in the notation"

test "a malformed line fails before any step, and can't control the terminal" {
  expect run_script(three_cards + "cut 1\ncut \u{1B}[2J")
    == refusal("line 3: expected a number of cards, but found `\\x1b[2J`. {retype} (U+001B)")
}

test "a malformed line is reported ahead of an earlier wrong reveal" {
  expect run_script("deck AS 2S\nreveal top 2S\ncut 1\u{200B}\n")
    == refusal("line 3: expected a number of cards, but found `1\u{200B}`. {retype} (U+200B)")
}

test "an error says so if a line only looks right" {
  expect run_script(three_cards + "reveal 1 AS\u{200B}") == refusal(
    "line 2: expected a card, such as AS, 10H or JK, but found `AS\u{200B}`. {retype} (U+200B)"
  )
  expect run_script(three_cards + "cut 3 \u{AD}")
    == refusal("line 2: a cut takes one number, as in `cut 3`. {retype} (U+00AD)")
}

test "a script in UTF-16 is refused with advice on how to save it" {
  mark = each([u8(0xFF), 0xFE][..], "".bytes)
  outcome = run_script(concat([mark, three_cards.bytes.flat_map(byte => [byte, 0])]))
  expect outcome.exit_code == 1 and outcome.stderr.starts_with("cardcheck: line 1: ")
  expect outcome.stderr.ends_with(". Check that the script is saved as UTF-8\n")
}
