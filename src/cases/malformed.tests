// Scripts that are refused before any deck is printed. src/script.tests has each reason's words.
import server/scenarios { CommandResult }
import ./helpers { run_script, three_cards }

with scenarios

test "an empty script doesn't pass" {
  expect run_script("") == CommandResult {
    exit_code: 1,
    stderr: "cardcheck: the script has no deck. Begin it with a line such as `deck AS 2H 3C`\n",
  }
}

test "a malformed line fails before any step, and can't control the terminal" {
  expect run_script(three_cards + "cut 1\ncut \u{1B}[2J") == CommandResult {
    exit_code: 1,
    stderr: "cardcheck: line 3: expected a number of cards, but found `\\x1b[2J`. "
      + "Retype the line, since it has a character that isn't in the notation (U+001B)\n",
  }
}

test "a run with a mark on each end is told to take one" {
  advice = "a run takes one mark, as in ^AS..3S or [AS..3S]"
  expect run_script("deck ^AS..^3S\n")
    == CommandResult { exit_code: 1, stderr: "cardcheck: line 1: {advice}, but found `^AS..^3S`\n" }

  expect run_script("deck ^AH..3H\ndeck [AS]..[3S]\nreveal top AH\n") == CommandResult {
    exit_code: 1,
    stderr: "cardcheck: line 2: {advice}, but found `[AS]..[3S]`\n",
  }
}

test "a run with one mark and two suits is told to keep to one suit" {
  expect run_script("deck ^AS..3H\n") == CommandResult {
    exit_code: 1,
    stderr: "cardcheck: line 1: expected a run within one suit, such as AH..KH, but found `^AS..3H`\n",
  }
}

test "a name can't be used before it's chosen" {
  source = """
    deck AS 2S 3S
    choose a 1..2
    cut b
    choose b 1..2
    """
  expect run_script(source) == CommandResult {
    exit_code: 1,
    stderr: "cardcheck: line 3: expected a number of cards, but found `b`. "
      + "No earlier line chooses `b`\n",
  }
}

test "`say` with a sum or with no number is malformed" {
  with_sum = "deck AS 2S 3S\nchoose a 1..2 say 1\nchoose b a+1..all say a+1\n"
  expect run_script(with_sum) == CommandResult {
    exit_code: 1,
    stderr: "cardcheck: line 3: expected digits alone after `say`, but found `a+1`\n",
  }

  expect run_script("deck AS 2S 3S\nchoose a 1..all say\ncut a\n") == CommandResult {
    exit_code: 1,
    stderr: "cardcheck: line 2: `say` takes one number, as in `choose a 1..all say 3`\n",
  }
}
