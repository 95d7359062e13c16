// These tests run the real main on a simulated machine.
import server/scenarios { CommandResult, run_command, start_command }

with scenarios

const legend = "The top card comes first. [AS] is face down, and ^AS is face up.\n\n"
const cut_deeper: [u8] = embed "../examples/cut-deeper.trick"
const three_cards = "deck AS 2S ^QH\n"
const three_cards_shown = legend + "start: 3 cards\n  1 | [AS]  [2S]  ^QH\n\n"

fn with_tool(scene: fn()) {
  scenarios.run(main, autostart: false, files: [("trick", three_cards)], scene)
}

// Runs the command with a script as its standard input.
fn run_script(source: [u8]) -> CommandResult {
  var outcome = CommandResult {}
  scenarios.run(main, autostart: false, () => { outcome = run_command("-", input: source) })
  outcome
}

test "a trick that works prints the deck after each step" {
  expect run_script(three_cards + "cut 1\n\nturnover 2 # as one\nreveal top [QH]\n")
    == CommandResult {
      stdout: three_cards_shown
        + "line 2: cut 1\n  1 | [2S]  ^QH   [AS]\n\n"
        + "line 4: turnover 2\n  1 | [QH]  ^2S   [AS]\n\n"
        + "line 5: reveal top [QH]\n  1 | [QH]  ^2S   [AS]\n\n"
        + "The trick works: 1 reveal checked.\n",
    }
}

test "the README's example works" {
  expect run_script(cut_deeper) == CommandResult {
    stdout: legend
      + "start: 8 cards\n  1 | [QH]  [AS]  [2S]  [3S]  [4S]  [5S]  [6S]  [7S]\n\n"
      + "line 4: turnover 3\n  1 | ^2S   ^AS   ^QH   [3S]  [4S]  [5S]  [6S]  [7S]\n\n"
      + "line 5: turnover 5\n  1 | ^4S   ^3S   [QH]  [AS]  [2S]  [5S]  [6S]  [7S]\n\n"
      + "line 6: cut 2\n  1 | [QH]  [AS]  [2S]  [5S]  [6S]  [7S]  ^4S   ^3S\n\n"
      + "line 7: reveal top [QH]\n  1 | [QH]  [AS]  [2S]  [5S]  [6S]  [7S]  ^4S   ^3S\n\n"
      + "The trick works: 1 reveal checked.\n",
  }
}

test "a wrong reveal fails at its line, and names both cards" {
  expect run_script(three_cards + "cut 1\n# now\nreveal 1 QH\ncut 1\n") == CommandResult {
    exit_code: 1,
    stdout: three_cards_shown + "line 2: cut 1\n  1 | [2S]  ^QH   [AS]\n\n",
    stderr: "cardcheck: line 4: expected the queen of hearts (QH) at position 1, "
      + "but found the two of spades (2S)\n",
  }
}

test "a comment can't hide the next line's reveal, however its own line ends" {
  ending = each("\n", "\r\n", "\r", "\u{B}", "\u{C}", "\u{85}", "\u{2028}", "\u{2029}")
  expect run_script(three_cards + "# now{ending}reveal 1 QH") == CommandResult {
    exit_code: 1,
    stdout: three_cards_shown,
    stderr: "cardcheck: line 3: expected the queen of hearts (QH) at position 1, "
      + "but found the ace of spades (AS)\n",
  }
}

test "two files that each begin with a byte-order mark can be joined" {
  expect run_script("\u{FEFF}{three_cards}" + "\u{FEFF}reveal 1 AS\n") == CommandResult {
    stdout: three_cards_shown
      + "line 2: reveal 1 AS\n  1 | [AS]  [2S]  ^QH\n\n"
      + "The trick works: 1 reveal checked.\n",
  }
}

test "an impossible move fails at its line" {
  expect run_script(three_cards + "cut 4") == CommandResult {
    exit_code: 1,
    stdout: three_cards_shown,
    stderr: "cardcheck: line 2: can't lift 4 cards, since the deck holds only 3 cards\n",
  }
}

test "a malformed line fails before any step, and can't control the terminal" {
  expect run_script(three_cards + "cut 1\ncut \u{1B}[2J") == CommandResult {
    exit_code: 1,
    stderr: "cardcheck: line 3: expected a number of cards, but found `\\x1b[2J`. "
      + "Retype the line, since it has a character that isn't in the notation (U+001B)\n",
  }
}

test "an error says so if a line only looks right" {
  expect run_script(three_cards + "reveal 1 AS\u{200B}") == CommandResult {
    exit_code: 1,
    stderr: "cardcheck: line 2: expected a card, such as AS, 10H or JK, but found `AS\u{200B}`. "
      + "Retype the line, since it has a character that isn't in the notation (U+200B)\n",
  }

  expect run_script(three_cards + "cut 3 \u{AD}") == CommandResult {
    exit_code: 1,
    stderr: "cardcheck: line 2: a cut takes one number, as in `cut 3`. "
      + "Retype the line, since it has a character that isn't in the notation (U+00AD)\n",
  }
}

test "a script in UTF-16 is refused with advice on how to save it" {
  mark = each([u8(0xFF), 0xFE][..], "".bytes)
  outcome = run_script(concat([mark, three_cards.bytes.flat_map(byte => [byte, 0])]))
  expect outcome.exit_code == 1 and outcome.stderr.starts_with("cardcheck: line 1: ")
  expect outcome.stderr.ends_with(". Check that the script is saved as UTF-8\n")
}

test "an empty script doesn't pass" {
  expect run_script("") == CommandResult {
    exit_code: 1,
    stderr: "cardcheck: the script has no deck. Begin it with a line such as `deck AS 2H 3C`\n",
  }
}

test "the command line names the script" {
  with_tool(() => {
    expect run_command("trick") == CommandResult {
      stdout: three_cards_shown + "Every move is possible, but there's no reveal to check.\n",
    }

    expect run_command("x")
      == CommandResult { exit_code: 2, stderr: "cardcheck: \"x\": no such file or folder\n" }
    expect run_command("").exit_code == 2
    expect run_command("--help").stdout.contains("turnover 2")
  })
}

test "the whole help is printed" {
  option = each("--help", "-h")
  with_tool(() => {
    outcome = run_command(option)
    expect outcome.exit_code == 0 and outcome.stderr == ""
    expect outcome.stdout.starts_with("usage: cardcheck SCRIPT\nChecks a card trick, ")
    expect outcome.stdout.ends_with("\n  -h, --help\n")
  })
}

test "a reader that goes away ends the command with 141" {
  arguments = each("trick", "--help")
  with_tool(() => {
    process = start_command(arguments)
    process.close_output()
    expect process.wait_for_exit(1m) == 141
  })
}

test "a sum needs no choice, and sees the deck as it lies" {
  source =
    "deck AS 2S ^QH 4S\ncut firstup-1\ncut all\nreveal top ^QH\nturnover 1\nreveal firstup QH\n"
  expect run_script(source) == CommandResult {
    exit_code: 1,
    stdout: legend
      + "start: 4 cards\n  1 | [AS]  [2S]  ^QH   [4S]\n\n"
      + "line 2: cut firstup-1 (firstup-1 = 2)\n  1 | ^QH   [4S]  [AS]  [2S]\n\n"
      + "line 3: cut all\n  1 | ^QH   [4S]  [AS]  [2S]\n\n"
      + "line 4: reveal top ^QH\n  1 | ^QH   [4S]  [AS]  [2S]\n\n"
      + "line 5: turnover 1\n  1 | [QH]  [4S]  [AS]  [2S]\n\n",
    stderr: "cardcheck: line 6: the deck has no face-up card\n",
  }
}

test "a trick that works in every way shows the first, and counts them" {
  source = """
    deck QH AS..7S
    choose a 1..all-1
    turnover a
    choose b a+1..all
    turnover b
    reveal firstdown QH
    """
  expect run_script(source) == CommandResult {
    stdout: legend
      + "start: 8 cards\n  1 | [QH]  [AS]  [2S]  [3S]  [4S]  [5S]  [6S]  [7S]\n\n"
      + "line 2: choose a 1..all-1 (a = 1)\n  1 | [QH]  [AS]  [2S]  [3S]  [4S]  [5S]  [6S]  [7S]\n\n"
      + "line 3: turnover a (a = 1)\n  1 | ^QH   [AS]  [2S]  [3S]  [4S]  [5S]  [6S]  [7S]\n\n"
      + "line 4: choose b a+1..all (b = 2)\n  1 | ^QH   [AS]  [2S]  [3S]  [4S]  [5S]  [6S]  [7S]\n\n"
      + "line 5: turnover b (b = 2)\n  1 | ^AS   [QH]  [2S]  [3S]  [4S]  [5S]  [6S]  [7S]\n\n"
      + "line 6: reveal firstdown QH (firstdown = 2)\n  1 | ^AS   [QH]  [2S]  [3S]  [4S]  [5S]  [6S]  [7S]\n\n"
      + "Tried 28 ways of choosing.\nThe trick works: 1 reveal checked.\n",
  }
}

test "the first way that fails is shown, and its choices are named" {
  source = """
    deck QH AS 2S 3S
    choose a 1..all-1
    turnover a
    choose b 1..all  # the second cut may be the shallower
    turnover b
    reveal firstdown QH
    """
  expect run_script(source) == CommandResult {
    exit_code: 1,
    stdout: legend
      + "start: 4 cards\n  1 | [QH]  [AS]  [2S]  [3S]\n\n"
      + "line 2: choose a 1..all-1 (a = 2)\n  1 | [QH]  [AS]  [2S]  [3S]\n\n"
      + "line 3: turnover a (a = 2)\n  1 | ^AS   ^QH   [2S]  [3S]\n\n"
      + "line 4: choose b 1..all (b = 1)\n  1 | ^AS   ^QH   [2S]  [3S]\n\n"
      + "line 5: turnover b (b = 1)\n  1 | [AS]  ^QH   [2S]  [3S]\n\n",
    stderr: "cardcheck: line 6: expected the queen of hearts (QH) at position 1, "
      + "but found the ace of spades (AS), when a = 2, b = 1\n",
  }
}

test "a name may be written in either case, and a heading keeps its spelling" {
  source =
    "deck AH..KH AC..KC KD..AD KS..AS\nchoose Here 1..ALL\ncut here\nreveal all-HERE+1 [AH]\n"
  new_deck = """
       1 | [AH]  [2H]  [3H]  [4H]  [5H]  [6H]  [7H]  [8H]  [9H]  [10H]
      11 | [JH]  [QH]  [KH]  [AC]  [2C]  [3C]  [4C]  [5C]  [6C]  [7C]
      21 | [8C]  [9C]  [10C] [JC]  [QC]  [KC]  [KD]  [QD]  [JD]  [10D]
      31 | [9D]  [8D]  [7D]  [6D]  [5D]  [4D]  [3D]  [2D]  [AD]  [KS]
      41 | [QS]  [JS]  [10S] [9S]  [8S]  [7S]  [6S]  [5S]  [4S]  [3S]
      51 | [2S]  [AS]
    """
  after_cut = """
       1 | [2H]  [3H]  [4H]  [5H]  [6H]  [7H]  [8H]  [9H]  [10H] [JH]
      11 | [QH]  [KH]  [AC]  [2C]  [3C]  [4C]  [5C]  [6C]  [7C]  [8C]
      21 | [9C]  [10C] [JC]  [QC]  [KC]  [KD]  [QD]  [JD]  [10D] [9D]
      31 | [8D]  [7D]  [6D]  [5D]  [4D]  [3D]  [2D]  [AD]  [KS]  [QS]
      41 | [JS]  [10S] [9S]  [8S]  [7S]  [6S]  [5S]  [4S]  [3S]  [2S]
      51 | [AS]  [AH]
    """
  expect run_script(source) == CommandResult {
    stdout: legend
      + "start: 52 cards\n{new_deck}\n\n"
      + "line 2: choose Here 1..ALL (Here = 1)\n{new_deck}\n\n"
      + "line 3: cut here (here = 1)\n{after_cut}\n\n"
      + "line 4: reveal all-HERE+1 [AH] (all-HERE+1 = 52)\n{after_cut}\n\n"
      + "Tried 52 ways of choosing.\nThe trick works: 1 reveal checked.\n",
  }
}

test "a sum that comes to 0 in the last way fails there" {
  source = """
    deck AS 2S 3S 4S
    choose n 1..all
    cut n
    reveal all-n 4S
    """
  expect run_script(source) == CommandResult {
    exit_code: 1,
    stdout: legend
      + "start: 4 cards\n  1 | [AS]  [2S]  [3S]  [4S]\n\n"
      + "line 2: choose n 1..all (n = 4)\n  1 | [AS]  [2S]  [3S]  [4S]\n\n"
      + "line 3: cut n (n = 4)\n  1 | [AS]  [2S]  [3S]  [4S]\n\n",
    stderr: "cardcheck: line 4: the sum comes to 0, but it has to be 1 or more, when n = 4\n",
  }
}

test "a choice with nothing to pick fails" {
  source = """
    deck AS 2S 3S
    choose a 1..all
    choose b a+1..all
    reveal top AS
    """
  expect run_script(source) == CommandResult {
    exit_code: 1,
    stdout: legend
      + "start: 3 cards\n  1 | [AS]  [2S]  [3S]\n\n"
      + "line 2: choose a 1..all (a = 3)\n  1 | [AS]  [2S]  [3S]\n\n",
    stderr: "cardcheck: line 3: there's nothing to choose, since 4 is above 3, when a = 3\n",
  }
}

test "a name can't be used before it's chosen" {
  source = """
    deck AS 2S 3S
    choose a 1..2
    cut b
    choose b 1..2
    """
  expect run_script(source) == CommandResult {
    exit_code: 1,
    stderr: "cardcheck: line 3: expected a number of cards, but found `b`. "
      + "No earlier line chooses `b`\n",
  }
}

test "more than a million ways are refused, with no decks" {
  source = """
    deck AS
    choose a 1..1000
    choose b 1..1001
    reveal top AS
    """
  expect run_script(source) == CommandResult {
    exit_code: 2,
    stderr: "cardcheck: the trick has more than 1,000,000 ways of choosing, "
      + "which is too many to check\n",
  }
}

test "the decks are printed with the numbers after `say`" {
  source = """
    deck QH AS..7S
    choose a 1..all-1 say 3
    turnover a
    choose b a+1..all say 5
    turnover b
    reveal firstdown QH
    """
  expect run_script(source) == CommandResult {
    stdout: legend
      + "start: 8 cards\n  1 | [QH]  [AS]  [2S]  [3S]  [4S]  [5S]  [6S]  [7S]\n\n"
      + "line 2: choose a 1..all-1 say 3 (a = 3)\n  1 | [QH]  [AS]  [2S]  [3S]  [4S]  [5S]  [6S]  [7S]\n\n"
      + "line 3: turnover a (a = 3)\n  1 | ^2S   ^AS   ^QH   [3S]  [4S]  [5S]  [6S]  [7S]\n\n"
      + "line 4: choose b a+1..all say 5 (b = 5)\n  1 | ^2S   ^AS   ^QH   [3S]  [4S]  [5S]  [6S]  [7S]\n\n"
      + "line 5: turnover b (b = 5)\n  1 | ^4S   ^3S   [QH]  [AS]  [2S]  [5S]  [6S]  [7S]\n\n"
      + "line 6: reveal firstdown QH (firstdown = 3)\n  1 | ^4S   ^3S   [QH]  [AS]  [2S]  [5S]  [6S]  [7S]\n\n"
      + "Tried 28 ways of choosing.\nThe trick works: 1 reveal checked.\n",
  }
}

test "a choice without `say` takes the lowest of its range as it stands" {
  source = """
    deck QH AS..4S
    choose a 1..all-1 say 3
    turnover a
    choose b a+1..all
    turnover b
    reveal firstdown [QH]
    """
  expect run_script(source) == CommandResult {
    stdout: legend
      + "start: 5 cards\n  1 | [QH]  [AS]  [2S]  [3S]  [4S]\n\n"
      + "line 2: choose a 1..all-1 say 3 (a = 3)\n  1 | [QH]  [AS]  [2S]  [3S]  [4S]\n\n"
      + "line 3: turnover a (a = 3)\n  1 | ^2S   ^AS   ^QH   [3S]  [4S]\n\n"
      + "line 4: choose b a+1..all (b = 4)\n  1 | ^2S   ^AS   ^QH   [3S]  [4S]\n\n"
      + "line 5: turnover b (b = 4)\n  1 | ^3S   [QH]  [AS]  [2S]  [4S]\n\n"
      + "line 6: reveal firstdown [QH] (firstdown = 2)\n  1 | ^3S   [QH]  [AS]  [2S]  [4S]\n\n"
      + "Tried 10 ways of choosing.\nThe trick works: 1 reveal checked.\n",
  }
}

test "`say` may be in capitals, and on a later choice alone" {
  source = """
    deck QH AS..3S
    choose a 1..all-1
    turnover a
    CHOOSE Deep a+1..all SAY 4  # the whole deck
    turnover deep
    reveal firstdown QH
    """
  expect run_script(source) == CommandResult {
    stdout: legend
      + "start: 4 cards\n  1 | [QH]  [AS]  [2S]  [3S]\n\n"
      + "line 2: choose a 1..all-1 (a = 1)\n  1 | [QH]  [AS]  [2S]  [3S]\n\n"
      + "line 3: turnover a (a = 1)\n  1 | ^QH   [AS]  [2S]  [3S]\n\n"
      + "line 4: CHOOSE Deep a+1..all SAY 4 (Deep = 4)\n  1 | ^QH   [AS]  [2S]  [3S]\n\n"
      + "line 5: turnover deep (deep = 4)\n  1 | ^3S   ^2S   ^AS   [QH]\n\n"
      + "line 6: reveal firstdown QH (firstdown = 4)\n  1 | ^3S   ^2S   ^AS   [QH]\n\n"
      + "Tried 6 ways of choosing.\nThe trick works: 1 reveal checked.\n",
  }
}

test "`say` may be a name" {
  source = """
    deck AS 2S 3S
    choose say 1..all say 2
    cut say
    """
  expect run_script(source) == CommandResult {
    stdout: legend
      + "start: 3 cards\n  1 | [AS]  [2S]  [3S]\n\n"
      + "line 2: choose say 1..all say 2 (say = 2)\n  1 | [AS]  [2S]  [3S]\n\n"
      + "line 3: cut say (say = 2)\n  1 | [3S]  [AS]  [2S]\n\n"
      + "Tried 3 ways of choosing.\nEvery move is possible, but there's no reveal to check.\n",
  }
}

test "`say` with a sum or with no number is malformed" {
  with_sum = "deck AS 2S 3S\nchoose a 1..2 say 1\nchoose b a+1..all say a+1\n"
  expect run_script(with_sum) == CommandResult {
    exit_code: 1,
    stderr: "cardcheck: line 3: expected digits alone after `say`, but found `a+1`\n",
  }

  expect run_script("deck AS 2S 3S\nchoose a 1..all say\ncut a\n") == CommandResult {
    exit_code: 1,
    stderr: "cardcheck: line 2: `say` takes one number, as in `choose a 1..all say 3`\n",
  }
}

test "a trick that fails shows its first failure, whatever `say` has" {
  likely = each(1, 4, 5, 6)
  choice = "choose a 1..5 say {likely}"
  expect run_script(three_cards + "{choice}\ncut a") == CommandResult {
    exit_code: 1,
    stdout: three_cards_shown + "line 2: {choice} (a = 4)\n  1 | [AS]  [2S]  ^QH\n\n",
    stderr: "cardcheck: line 3: can't lift 4 cards, since the deck holds only 3 cards, when a = 4\n",
  }
}

test "a number after `say` that can't be picked fails at its line" {
  source = three_cards + "choose a 1..2 say 2\nchoose b a+1..all say 2\ncut b"
  expect run_script(source) == CommandResult {
    exit_code: 1,
    stdout: three_cards_shown + "line 2: choose a 1..2 say 2 (a = 2)\n  1 | [AS]  [2S]  ^QH\n\n",
    stderr: "cardcheck: line 3: every way works, but you can't say 2, since the range is 3..3, "
      + "when a = 2\n",
  }
}

test "a number after `say` that can't be picked doesn't read as if the trick had failed" {
  source = "deck AS 2S 3S\nchoose a 1..all\nchoose b 1..a say 2\nreveal top AS\n"
  expect run_script(source) == CommandResult {
    exit_code: 1,
    stdout: legend
      + "start: 3 cards\n  1 | [AS]  [2S]  [3S]\n\n"
      + "line 2: choose a 1..all (a = 1)\n  1 | [AS]  [2S]  [3S]\n\n",
    stderr: "cardcheck: line 3: every way works, but you can't say 2, since the range is 1..1, "
      + "when a = 1\n",
  }
}

const cannot_tell = "and a reveal can't tell the copies apart\n"

test "a suit that's typed twice gets a warning" {
  source = "deck AH..KH AH..KH KD..AD KS..AS\ncut 13\nreveal top AH\n"
  start = """
       1 | [AH]  [2H]  [3H]  [4H]  [5H]  [6H]  [7H]  [8H]  [9H]  [10H]
      11 | [JH]  [QH]  [KH]  [AH]  [2H]  [3H]  [4H]  [5H]  [6H]  [7H]
      21 | [8H]  [9H]  [10H] [JH]  [QH]  [KH]  [KD]  [QD]  [JD]  [10D]
      31 | [9D]  [8D]  [7D]  [6D]  [5D]  [4D]  [3D]  [2D]  [AD]  [KS]
      41 | [QS]  [JS]  [10S] [9S]  [8S]  [7S]  [6S]  [5S]  [4S]  [3S]
      51 | [2S]  [AS]
    """
  after_cut = """
       1 | [AH]  [2H]  [3H]  [4H]  [5H]  [6H]  [7H]  [8H]  [9H]  [10H]
      11 | [JH]  [QH]  [KH]  [KD]  [QD]  [JD]  [10D] [9D]  [8D]  [7D]
      21 | [6D]  [5D]  [4D]  [3D]  [2D]  [AD]  [KS]  [QS]  [JS]  [10S]
      31 | [9S]  [8S]  [7S]  [6S]  [5S]  [4S]  [3S]  [2S]  [AS]  [AH]
      41 | [2H]  [3H]  [4H]  [5H]  [6H]  [7H]  [8H]  [9H]  [10H] [JH]
      51 | [QH]  [KH]
    """
  expect run_script(source) == CommandResult {
    stdout: legend
      + "start: 52 cards\n{start}\n\n"
      + "line 2: cut 13\n{after_cut}\n\n"
      + "line 3: reveal top AH\n{after_cut}\n\n"
      + "The trick works: 1 reveal checked.\n",
    stderr: "cardcheck: warning: line 3: AH is in the deck 2 times, {cannot_tell}",
  }
}

test "two jokers are copies of one card" {
  source = "deck JK AS JK\ncut 2\nreveal top JK\n"
  expect run_script(source) == CommandResult {
    stdout: legend
      + "start: 3 cards\n  1 | [JK]  [AS]  [JK]\n\n"
      + "line 2: cut 2\n  1 | [JK]  [JK]  [AS]\n\n"
      + "line 3: reveal top JK\n  1 | [JK]  [JK]  [AS]\n\n"
      + "The trick works: 1 reveal checked.\n",
    stderr: "cardcheck: warning: line 3: JK is in the deck 2 times, {cannot_tell}",
  }
}

test "each doubled card gets one warning, at its first reveal and in line order" {
  source =
    "deck 10H ^TH AS 2C 10H AS\nreveal 4 2C\nreveal 3 as\nreveal top [th]\nreveal bottom AS\n"
  expect run_script(source) == CommandResult {
    stdout: legend
      + "start: 6 cards\n  1 | [10H] ^10H  [AS]  [2C]  [10H] [AS]\n\n"
      + "line 2: reveal 4 2C\n  1 | [10H] ^10H  [AS]  [2C]  [10H] [AS]\n\n"
      + "line 3: reveal 3 as\n  1 | [10H] ^10H  [AS]  [2C]  [10H] [AS]\n\n"
      + "line 4: reveal top [th]\n  1 | [10H] ^10H  [AS]  [2C]  [10H] [AS]\n\n"
      + "line 5: reveal bottom AS\n  1 | [10H] ^10H  [AS]  [2C]  [10H] [AS]\n\n"
      + "The trick works: 4 reveals checked.\n",
    stderr: "cardcheck: warning: line 3: AS is in the deck 2 times, {cannot_tell}"
      + "cardcheck: warning: line 4: 10H is in the deck 3 times, {cannot_tell}",
  }
}

test "a trick with many ways gets its warning once" {
  source = "deck AS ^AS\nchoose a 1..all say 2\ncut a\nreveal top AS\n"
  expect run_script(source) == CommandResult {
    stdout: legend
      + "start: 2 cards\n  1 | [AS]  ^AS\n\n"
      + "line 2: choose a 1..all say 2 (a = 2)\n  1 | [AS]  ^AS\n\n"
      + "line 3: cut a (a = 2)\n  1 | [AS]  ^AS\n\n"
      + "line 4: reveal top AS\n  1 | [AS]  ^AS\n\n"
      + "Tried 2 ways of choosing.\nThe trick works: 1 reveal checked.\n",
    stderr: "cardcheck: warning: line 4: AS is in the deck 2 times, {cannot_tell}",
  }
}

test "a warning's count has commas, and its line number has none" {
  source = "deck JK\n".repeat(1200) + "reveal top JK\n"
  expect run_script(source).stderr
    == "cardcheck: warning: line 1201: JK is in the deck 1,200 times, {cannot_tell}"
}

test "there's no warning if the trick fails, or if no reveal names the doubled card" {
  expect run_script("deck AS AS 2S\nreveal bottom 2S").stderr == ""
  expect run_script("deck AS AS\nreveal top AS\ncut 3").stderr
    == "cardcheck: line 3: can't lift 3 cards, since the deck holds only 2 cards\n"
}

test "a run with a mark on each end is told to take one" {
  advice = "a run takes one mark, as in ^AS..3S or [AS..3S]"
  expect run_script("deck ^AS..^3S\n")
    == CommandResult { exit_code: 1, stderr: "cardcheck: line 1: {advice}, but found `^AS..^3S`\n" }

  expect run_script("deck ^AH..3H\ndeck [AS]..[3S]\nreveal top AH\n") == CommandResult {
    exit_code: 1,
    stderr: "cardcheck: line 2: {advice}, but found `[AS]..[3S]`\n",
  }
}

test "a run with one mark and two suits is told to keep to one suit" {
  expect run_script("deck ^AS..3H\n") == CommandResult {
    exit_code: 1,
    stderr: "cardcheck: line 1: expected a run within one suit, such as AH..KH, but found `^AS..3H`\n",
  }
}
