// Scripts as different editors save them, with their line ends and byte-order marks.
import server/scenarios { CommandResult }
import ./helpers { legend, run_script, three_cards, three_cards_shown }

with scenarios

test "a comment can't hide the next line's reveal, however its own line ends" {
  ending = each("\n", "\r\n", "\r", "\u{B}", "\u{C}", "\u{85}", "\u{2028}", "\u{2029}")
  expect run_script(three_cards + "# now{ending}reveal 1 QH") == CommandResult {
    exit_code: 1,
    stdout: three_cards_shown,
    stderr: "cardcheck: line 3: expected the queen of hearts (QH) at position 1, "
      + "but found the ace of spades (AS)\n",
  }
}

test "two files that each begin with a byte-order mark can be joined" {
  expect run_script("\u{FEFF}{three_cards}" + "\u{FEFF}reveal 1 AS\n") == CommandResult {
    stdout: three_cards_shown
      + "line 2: reveal 1 AS\n  1 | [AS]  [2S]  ^QH\n\n"
      + "The trick works: 1 reveal checked.\n",
  }
}

test "one script may mix its line ends, and each counts as a line" {
  source = "\u{FEFF}deck ts..as # the ace is low\r\ndeck ^JK\r# flip it\u{2028}turnover all\nreveal bottom ^TS"
  start = """
       1 | [10S] [9S]  [8S]  [7S]  [6S]  [5S]  [4S]  [3S]  [2S]  [AS]
      11 | ^JK
    """
  turned = """
       1 | [JK]  ^AS   ^2S   ^3S   ^4S   ^5S   ^6S   ^7S   ^8S   ^9S
      11 | ^10S
    """
  expect run_script(source) == CommandResult {
    stdout: legend
      + "start: 11 cards\n{start}\n\n"
      + "line 4: turnover all\n{turned}\n\n"
      + "line 5: reveal bottom ^TS\n{turned}\n\n"
      + "The trick works: 1 reveal checked.\n",
  }
}
