// Choices that end with `say`, and the likely way that's then shown.
import server/scenarios { CommandResult }
import ./helpers { legend, run_script, three_cards, three_cards_shown }

with scenarios

const likely_cut: [u8] = embed "../../examples/likely-cut.trick"

test "the decks are printed with the numbers after `say`" {
  expect run_script(likely_cut) == CommandResult {
    stdout: legend
      + "start: 8 cards\n  1 | [QH]  [AS]  [2S]  [3S]  [4S]  [5S]  [6S]  [7S]\n\n"
      + "line 2: choose a 1..all-1 say 3 (a = 3)\n  1 | [QH]  [AS]  [2S]  [3S]  [4S]  [5S]  [6S]  [7S]\n\n"
      + "line 3: turnover a (a = 3)\n  1 | ^2S   ^AS   ^QH   [3S]  [4S]  [5S]  [6S]  [7S]\n\n"
      + "line 4: choose b a+1..all say 5 (b = 5)\n  1 | ^2S   ^AS   ^QH   [3S]  [4S]  [5S]  [6S]  [7S]\n\n"
      + "line 5: turnover b (b = 5)\n  1 | ^4S   ^3S   [QH]  [AS]  [2S]  [5S]  [6S]  [7S]\n\n"
      + "line 6: reveal firstdown QH (firstdown = 3)\n  1 | ^4S   ^3S   [QH]  [AS]  [2S]  [5S]  [6S]  [7S]\n\n"
      + "Tried 28 ways of choosing.\nThe trick works: 1 reveal checked.\n",
  }
}

test "a choice without `say` takes the lowest of its range as it stands" {
  source = """
    deck QH AS..4S
    choose a 1..all-1 say 3
    turnover a
    choose b a+1..all
    turnover b
    reveal firstdown [QH]
    """
  expect run_script(source) == CommandResult {
    stdout: legend
      + "start: 5 cards\n  1 | [QH]  [AS]  [2S]  [3S]  [4S]\n\n"
      + "line 2: choose a 1..all-1 say 3 (a = 3)\n  1 | [QH]  [AS]  [2S]  [3S]  [4S]\n\n"
      + "line 3: turnover a (a = 3)\n  1 | ^2S   ^AS   ^QH   [3S]  [4S]\n\n"
      + "line 4: choose b a+1..all (b = 4)\n  1 | ^2S   ^AS   ^QH   [3S]  [4S]\n\n"
      + "line 5: turnover b (b = 4)\n  1 | ^3S   [QH]  [AS]  [2S]  [4S]\n\n"
      + "line 6: reveal firstdown [QH] (firstdown = 2)\n  1 | ^3S   [QH]  [AS]  [2S]  [4S]\n\n"
      + "Tried 10 ways of choosing.\nThe trick works: 1 reveal checked.\n",
  }
}

test "`say` may be in capitals, and on a later choice alone" {
  source = """
    deck QH AS..3S
    choose a 1..all-1
    turnover a
    CHOOSE Deep a+1..all SAY 4  # the whole deck
    turnover deep
    reveal firstdown QH
    """
  expect run_script(source) == CommandResult {
    stdout: legend
      + "start: 4 cards\n  1 | [QH]  [AS]  [2S]  [3S]\n\n"
      + "line 2: choose a 1..all-1 (a = 1)\n  1 | [QH]  [AS]  [2S]  [3S]\n\n"
      + "line 3: turnover a (a = 1)\n  1 | ^QH   [AS]  [2S]  [3S]\n\n"
      + "line 4: CHOOSE Deep a+1..all SAY 4 (Deep = 4)\n  1 | ^QH   [AS]  [2S]  [3S]\n\n"
      + "line 5: turnover deep (deep = 4)\n  1 | ^3S   ^2S   ^AS   [QH]\n\n"
      + "line 6: reveal firstdown QH (firstdown = 4)\n  1 | ^3S   ^2S   ^AS   [QH]\n\n"
      + "Tried 6 ways of choosing.\nThe trick works: 1 reveal checked.\n",
  }
}

test "`say` may be a name" {
  source = """
    deck AS 2S 3S
    choose say 1..all say 2
    cut say
    """
  expect run_script(source) == CommandResult {
    stdout: legend
      + "start: 3 cards\n  1 | [AS]  [2S]  [3S]\n\n"
      + "line 2: choose say 1..all say 2 (say = 2)\n  1 | [AS]  [2S]  [3S]\n\n"
      + "line 3: cut say (say = 2)\n  1 | [3S]  [AS]  [2S]\n\n"
      + "Tried 3 ways of choosing.\nEvery move is possible, but there's no reveal to check.\n",
  }
}

test "a trick that fails shows its first failure, whatever `say` has" {
  likely = each(1, 4, 5, 6)
  choice = "choose a 1..5 say {likely}"
  expect run_script(three_cards + "{choice}\ncut a") == CommandResult {
    exit_code: 1,
    stdout: three_cards_shown + "line 2: {choice} (a = 4)\n  1 | [AS]  [2S]  ^QH\n\n",
    stderr: "cardcheck: line 3: can't lift 4 cards, since the deck holds only 3 cards, when a = 4\n",
  }
}

test "a trick fails even if its likely way works" {
  expect run_script("deck AS 2S 3S\nchoose a 1..all say 3\ncut a\nreveal top AS\n")
    == CommandResult {
      exit_code: 1,
      stdout: legend
        + "start: 3 cards\n  1 | [AS]  [2S]  [3S]\n\n"
        + "line 2: choose a 1..all say 3 (a = 1)\n  1 | [AS]  [2S]  [3S]\n\n"
        + "line 3: cut a (a = 1)\n  1 | [2S]  [3S]  [AS]\n\n",
      stderr: "cardcheck: line 4: expected the ace of spades (AS) at position 1, "
        + "but found the two of spades (2S), when a = 1\n",
    }
}

test "a `say` below or above its range fails at its line, and says that every way works" {
  (first_choice, rest, a, range) = each(
    ("choose a 1..2 say 2", "choose b a+1..all say 2\ncut b", 2, "3..3"),
    ("choose a 1..all", "choose b 1..a say 2\nreveal top AS", 1, "1..1"),
  )
  expect run_script("deck AS 2S 3S\n{first_choice}\n{rest}\n") == CommandResult {
    exit_code: 1,
    stdout: legend
      + "start: 3 cards\n  1 | [AS]  [2S]  [3S]\n\n"
      + "line 2: {first_choice} (a = {a})\n  1 | [AS]  [2S]  [3S]\n\n",
    stderr: "cardcheck: line 3: every way works, but you can't say 2, since the range is {range}, "
      + "when a = {a}\n",
  }
}
