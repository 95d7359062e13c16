// These tests run the real main on a simulated machine.
import server/scenarios { CommandResult, run_command, start_command }

const legend = "The top card comes first. [AS] is face down, and ^AS is face up.\n\n"
const cut_deeper: [u8] = embed "../examples/cut-deeper.trick"
const three_cards = "deck AS 2S ^QH\n"
const three_cards_shown = legend + "start: 3 cards\n  1 | [AS]  [2S]  ^QH\n\n"

fn with_tool(scene: fn()) {
  scenarios.run(main, autostart: false, files: [("trick", three_cards)], scene)
}

test "a trick that works prints the deck after each step" with scenarios {
  with_tool(() => {
    expect run_command("-", input: three_cards + "cut 1\n\nturnover 2 # as one\nreveal top [QH]\n")
      == CommandResult {
        stdout: three_cards_shown
          + "line 2: cut 1\n  1 | [2S]  ^QH   [AS]\n\n"
          + "line 4: turnover 2\n  1 | [QH]  ^2S   [AS]\n\n"
          + "line 5: reveal top [QH]\n  1 | [QH]  ^2S   [AS]\n\n"
          + "The trick works: 1 reveal checked.\n",
      }
  })
}

test "the README's example works" with scenarios {
  with_tool(() => {
    expect run_command("-", input: cut_deeper) == CommandResult {
      stdout: legend
        + "start: 8 cards\n  1 | [QH]  [AS]  [2S]  [3S]  [4S]  [5S]  [6S]  [7S]\n\n"
        + "line 4: turnover 3\n  1 | ^2S   ^AS   ^QH   [3S]  [4S]  [5S]  [6S]  [7S]\n\n"
        + "line 5: turnover 5\n  1 | ^4S   ^3S   [QH]  [AS]  [2S]  [5S]  [6S]  [7S]\n\n"
        + "line 6: cut 2\n  1 | [QH]  [AS]  [2S]  [5S]  [6S]  [7S]  ^4S   ^3S\n\n"
        + "line 7: reveal top [QH]\n  1 | [QH]  [AS]  [2S]  [5S]  [6S]  [7S]  ^4S   ^3S\n\n"
        + "The trick works: 1 reveal checked.\n",
    }
  })
}

test "a wrong reveal fails at its line, and names both cards" with scenarios {
  with_tool(() => {
    expect run_command("-", input: three_cards + "cut 1\n# now\nreveal 1 QH\ncut 1\n")
      == CommandResult {
        exit_code: 1,
        stdout: three_cards_shown + "line 2: cut 1\n  1 | [2S]  ^QH   [AS]\n\n",
        stderr: "cardcheck: line 4: expected the queen of hearts (QH) at position 1, "
          + "but found the two of spades (2S)\n",
      }
  })
}

test "a comment can't hide the next line's reveal, however its own line ends" with scenarios {
  ending = each("\n", "\r\n", "\r", "\u{B}", "\u{C}", "\u{85}", "\u{2028}", "\u{2029}")
  with_tool(() => {
    expect run_command("-", input: three_cards + "# now{ending}reveal 1 QH") == CommandResult {
      exit_code: 1,
      stdout: three_cards_shown,
      stderr: "cardcheck: line 3: expected the queen of hearts (QH) at position 1, "
        + "but found the ace of spades (AS)\n",
    }
  })
}

test "two files that each begin with a byte-order mark can be joined" with scenarios {
  with_tool(() => {
    expect run_command("-", input: "\u{FEFF}{three_cards}" + "\u{FEFF}reveal 1 AS\n")
      == CommandResult {
        stdout: three_cards_shown
          + "line 2: reveal 1 AS\n  1 | [AS]  [2S]  ^QH\n\n"
          + "The trick works: 1 reveal checked.\n",
      }
  })
}

test "an impossible move fails at its line" with scenarios {
  with_tool(() => {
    expect run_command("-", input: three_cards + "cut 4") == CommandResult {
      exit_code: 1,
      stdout: three_cards_shown,
      stderr: "cardcheck: line 2: can't lift 4 cards, since the deck holds only 3 cards\n",
    }
  })
}

test "a malformed line fails before any step, and can't control the terminal" with scenarios {
  with_tool(() => {
    expect run_command("-", input: three_cards + "cut 1\ncut \u{1B}[2J") == CommandResult {
      exit_code: 1,
      stderr: "cardcheck: line 3: expected a number of cards, but found `\\x1b[2J`. "
        + "Retype the line, since it has a character that isn't in the notation (U+001B)\n",
    }
  })
}

test "an error says so if a line only looks right" with scenarios {
  with_tool(() => {
    expect run_command("-", input: three_cards + "reveal 1 AS\u{200B}") == CommandResult {
      exit_code: 1,
      stderr: "cardcheck: line 2: expected a card, such as AS, 10H or JK, but found `AS\u{200B}`. "
        + "Retype the line, since it has a character that isn't in the notation (U+200B)\n",
    }

    expect run_command("-", input: three_cards + "cut 3 \u{AD}") == CommandResult {
      exit_code: 1,
      stderr: "cardcheck: line 2: a cut takes one number, as in `cut 3`. "
        + "Retype the line, since it has a character that isn't in the notation (U+00AD)\n",
    }
  })
}

test "a script in UTF-16 is refused with advice on how to save it" with scenarios {
  mark = each([u8(0xFF), 0xFE][..], "".bytes)
  with_tool(() => {
    outcome = run_command("-", input: concat([mark, three_cards.bytes.flat_map(byte => [byte, 0])]))
    expect outcome.exit_code == 1 and outcome.stderr.starts_with("cardcheck: line 1: ")
    expect outcome.stderr.ends_with(". Check that the script is saved as UTF-8\n")
  })
}

test "an empty script doesn't pass" with scenarios {
  with_tool(() => {
    expect run_command("-") == CommandResult {
      exit_code: 1,
      stderr: "cardcheck: the script has no deck. Begin it with a line such as `deck AS 2H 3C`\n",
    }
  })
}

test "the command line names the script" with scenarios {
  with_tool(() => {
    expect run_command("trick") == CommandResult {
      stdout: three_cards_shown + "Every move is possible, but there's no reveal to check.\n",
    }

    expect run_command("x")
      == CommandResult { exit_code: 2, stderr: "cardcheck: \"x\": no such file or folder\n" }
    expect run_command("").exit_code == 2
    expect run_command("--help").stdout.contains("turnover 2")
  })
}

test "a reader that goes away ends the command with 141" with scenarios {
  with_tool(() => {
    process = start_command("trick")
    process.close_output()
    expect process.wait_for_exit(1m) == 141
  })
}

test "a sum needs no choice, and sees the deck as it lies" with scenarios {
  source =
    "deck AS 2S ^QH 4S\ncut firstup-1\ncut all\nreveal top ^QH\nturnover 1\nreveal firstup QH\n"
  with_tool(() => {
    expect run_command("-", input: source) == CommandResult {
      exit_code: 1,
      stdout: legend
        + "start: 4 cards\n  1 | [AS]  [2S]  ^QH   [4S]\n\n"
        + "line 2: cut firstup-1 (firstup-1 = 2)\n  1 | ^QH   [4S]  [AS]  [2S]\n\n"
        + "line 3: cut all\n  1 | ^QH   [4S]  [AS]  [2S]\n\n"
        + "line 4: reveal top ^QH\n  1 | ^QH   [4S]  [AS]  [2S]\n\n"
        + "line 5: turnover 1\n  1 | [QH]  [4S]  [AS]  [2S]\n\n",
      stderr: "cardcheck: line 6: the deck has no face-up card\n",
    }
  })
}
