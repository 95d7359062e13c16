// Scripts as different editors save them, with their line ends and byte-order marks.
import server/scenarios { CommandResult }
import ./helpers { run_script, three_cards, three_cards_shown }

with scenarios

test "a comment can't hide the next line's reveal, however its own line ends" {
  ending = each("\n", "\r\n", "\r", "\u{B}", "\u{C}", "\u{85}", "\u{2028}", "\u{2029}")
  expect run_script(three_cards + "# now{ending}reveal 1 QH") == CommandResult {
    exit_code: 1,
    stdout: three_cards_shown,
    stderr: "cardcheck: line 3: expected the queen of hearts (QH) at position 1, "
      + "but found the ace of spades (AS)\n",
  }
}

test "two files that each begin with a byte-order mark can be joined" {
  expect run_script("\u{FEFF}{three_cards}" + "\u{FEFF}reveal 1 AS\n") == CommandResult {
    stdout: three_cards_shown
      + "line 2: reveal 1 AS\n  1 | [AS]  [2S]  ^QH\n\n"
      + "The trick works: 1 reveal checked.\n",
  }
}
