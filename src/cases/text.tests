// How a script is saved: its line ends, its encoding and characters that can't be seen.
import server/scenarios { CommandResult }
import ./helpers { run_script, three_cards, three_cards_shown }

with scenarios

test "a comment can't hide the next line's reveal, however its own line ends" {
  ending = each("\n", "\r\n", "\r", "\u{B}", "\u{C}", "\u{85}", "\u{2028}", "\u{2029}")
  expect run_script(three_cards + "# now{ending}reveal 1 QH") == CommandResult {
    exit_code: 1,
    stdout: three_cards_shown,
    stderr: "cardcheck: line 3: expected the queen of hearts (QH) at position 1, "
      + "but found the ace of spades (AS)\n",
  }
}

test "two files that each begin with a byte-order mark can be joined" {
  expect run_script("\u{FEFF}{three_cards}" + "\u{FEFF}reveal 1 AS\n") == CommandResult {
    stdout: three_cards_shown
      + "line 2: reveal 1 AS\n  1 | [AS]  [2S]  ^QH\n\n"
      + "The trick works: 1 reveal checked.\n",
  }
}

test "an error says so if a line only looks right" {
  expect run_script(three_cards + "reveal 1 AS\u{200B}") == CommandResult {
    exit_code: 1,
    stderr: "cardcheck: line 2: expected a card, such as AS, 10H or JK, but found `AS\u{200B}`. "
      + "Retype the line, since it has a character that isn't in the notation (U+200B)\n",
  }

  expect run_script(three_cards + "cut 3 \u{AD}") == CommandResult {
    exit_code: 1,
    stderr: "cardcheck: line 2: a cut takes one number, as in `cut 3`. "
      + "Retype the line, since it has a character that isn't in the notation (U+00AD)\n",
  }
}

test "a script in UTF-16 is refused with advice on how to save it" {
  mark = each([u8(0xFF), 0xFE][..], "".bytes)
  outcome = run_script(concat([mark, three_cards.bytes.flat_map(byte => [byte, 0])]))
  expect outcome.exit_code == 1 and outcome.stderr.starts_with("cardcheck: line 1: ")
  expect outcome.stderr.ends_with(". Check that the script is saved as UTF-8\n")
}
