// Tricks in which the spectator chooses: the ways that are tried, and the one that's shown.
import server/scenarios { CommandResult }
import ./helpers { legend, run_script }

with scenarios

const any_cut: [u8] = embed "../../examples/any-cut.trick"

test "a trick that works in every way shows the first, and counts them" {
  expect run_script(any_cut) == CommandResult {
    stdout: legend
      + "start: 8 cards\n  1 | [QH]  [AS]  [2S]  [3S]  [4S]  [5S]  [6S]  [7S]\n\n"
      + "line 2: choose a 1..all-1 (a = 1)\n  1 | [QH]  [AS]  [2S]  [3S]  [4S]  [5S]  [6S]  [7S]\n\n"
      + "line 3: turnover a (a = 1)\n  1 | ^QH   [AS]  [2S]  [3S]  [4S]  [5S]  [6S]  [7S]\n\n"
      + "line 4: choose b a+1..all (b = 2)\n  1 | ^QH   [AS]  [2S]  [3S]  [4S]  [5S]  [6S]  [7S]\n\n"
      + "line 5: turnover b (b = 2)\n  1 | ^AS   [QH]  [2S]  [3S]  [4S]  [5S]  [6S]  [7S]\n\n"
      + "line 6: reveal firstdown QH (firstdown = 2)\n  1 | ^AS   [QH]  [2S]  [3S]  [4S]  [5S]  [6S]  [7S]\n\n"
      + "Tried 28 ways of choosing.\nThe trick works: 1 reveal checked.\n",
  }
}

test "a name may be written in either case, and a heading keeps its spelling" {
  source =
    "deck AH..KH AC..KC KD..AD KS..AS\nchoose Here 1..ALL\ncut here\nreveal all-HERE+1 [AH]\n"
  new_deck = """
       1 | [AH]  [2H]  [3H]  [4H]  [5H]  [6H]  [7H]  [8H]  [9H]  [10H]
      11 | [JH]  [QH]  [KH]  [AC]  [2C]  [3C]  [4C]  [5C]  [6C]  [7C]
      21 | [8C]  [9C]  [10C] [JC]  [QC]  [KC]  [KD]  [QD]  [JD]  [10D]
      31 | [9D]  [8D]  [7D]  [6D]  [5D]  [4D]  [3D]  [2D]  [AD]  [KS]
      41 | [QS]  [JS]  [10S] [9S]  [8S]  [7S]  [6S]  [5S]  [4S]  [3S]
      51 | [2S]  [AS]
    """
  after_cut = """
       1 | [2H]  [3H]  [4H]  [5H]  [6H]  [7H]  [8H]  [9H]  [10H] [JH]
      11 | [QH]  [KH]  [AC]  [2C]  [3C]  [4C]  [5C]  [6C]  [7C]  [8C]
      21 | [9C]  [10C] [JC]  [QC]  [KC]  [KD]  [QD]  [JD]  [10D] [9D]
      31 | [8D]  [7D]  [6D]  [5D]  [4D]  [3D]  [2D]  [AD]  [KS]  [QS]
      41 | [JS]  [10S] [9S]  [8S]  [7S]  [6S]  [5S]  [4S]  [3S]  [2S]
      51 | [AS]  [AH]
    """
  expect run_script(source) == CommandResult {
    stdout: legend
      + "start: 52 cards\n{new_deck}\n\n"
      + "line 2: choose Here 1..ALL (Here = 1)\n{new_deck}\n\n"
      + "line 3: cut here (here = 1)\n{after_cut}\n\n"
      + "line 4: reveal all-HERE+1 [AH] (all-HERE+1 = 52)\n{after_cut}\n\n"
      + "Tried 52 ways of choosing.\nThe trick works: 1 reveal checked.\n",
  }
}

test "the first way that fails is shown, and its choices are named" {
  source = """
    deck QH AS 2S 3S
    choose a 1..all-1
    turnover a
    choose b 1..all  # the second cut may be the shallower
    turnover b
    reveal firstdown QH
    """
  expect run_script(source) == CommandResult {
    exit_code: 1,
    stdout: legend
      + "start: 4 cards\n  1 | [QH]  [AS]  [2S]  [3S]\n\n"
      + "line 2: choose a 1..all-1 (a = 2)\n  1 | [QH]  [AS]  [2S]  [3S]\n\n"
      + "line 3: turnover a (a = 2)\n  1 | ^AS   ^QH   [2S]  [3S]\n\n"
      + "line 4: choose b 1..all (b = 1)\n  1 | ^AS   ^QH   [2S]  [3S]\n\n"
      + "line 5: turnover b (b = 1)\n  1 | [AS]  ^QH   [2S]  [3S]\n\n",
    stderr: "cardcheck: line 6: expected the queen of hearts (QH) at position 1, "
      + "but found the ace of spades (AS), when a = 2, b = 1\n",
  }
}

test "a sum that comes to 0 in the last way fails there" {
  source = """
    deck AS 2S 3S 4S
    choose n 1..all
    cut n
    reveal all-n 4S
    """
  expect run_script(source) == CommandResult {
    exit_code: 1,
    stdout: legend
      + "start: 4 cards\n  1 | [AS]  [2S]  [3S]  [4S]\n\n"
      + "line 2: choose n 1..all (n = 4)\n  1 | [AS]  [2S]  [3S]  [4S]\n\n"
      + "line 3: cut n (n = 4)\n  1 | [AS]  [2S]  [3S]  [4S]\n\n",
    stderr: "cardcheck: line 4: the sum comes to 0, but it has to be 1 or more, when n = 4\n",
  }
}

test "a range may reach past the deck, but a position may not" {
  expect run_script("deck AS 2S\nchoose a 3..4\nreveal a AS\n") == CommandResult {
    exit_code: 1,
    stdout: legend
      + "start: 2 cards\n  1 | [AS]  [2S]\n\n"
      + "line 2: choose a 3..4 (a = 3)\n  1 | [AS]  [2S]\n\n",
    stderr: "cardcheck: line 3: there's no position 3, since the deck holds only 2 cards, "
      + "when a = 3\n",
  }
}

test "a choice with nothing to pick fails" {
  source = """
    deck AS 2S 3S
    choose a 1..all
    choose b a+1..all
    reveal top AS
    """
  expect run_script(source) == CommandResult {
    exit_code: 1,
    stdout: legend
      + "start: 3 cards\n  1 | [AS]  [2S]  [3S]\n\n"
      + "line 2: choose a 1..all (a = 3)\n  1 | [AS]  [2S]  [3S]\n\n",
    stderr: "cardcheck: line 3: there's nothing to choose, since 4 is above 3, when a = 3\n",
  }
}

test "more than a million ways are refused, with no decks" {
  source = """
    deck AS
    choose a 1..1000
    choose b 1..1001
    reveal top AS
    """
  expect run_script(source) == CommandResult {
    exit_code: 2,
    stderr: "cardcheck: the trick has more than 1,000,000 ways of choosing, "
      + "which is too many to check\n",
  }
}
