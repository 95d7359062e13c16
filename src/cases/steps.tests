// Tricks with no choice: the deck after each step, and the steps that fail.
import server/scenarios { CommandResult }
import ./helpers { legend, run_script, three_cards, three_cards_shown }

with scenarios

const cut_deeper: [u8] = embed "../../examples/cut-deeper.trick"

test "a trick that works prints the deck after each step" {
  expect run_script(three_cards + "cut 1\n\nturnover 2 # as one\nreveal top [QH]\n")
    == CommandResult {
      stdout: three_cards_shown
        + "line 2: cut 1\n  1 | [2S]  ^QH   [AS]\n\n"
        + "line 4: turnover 2\n  1 | [QH]  ^2S   [AS]\n\n"
        + "line 5: reveal top [QH]\n  1 | [QH]  ^2S   [AS]\n\n"
        + "The trick works: 1 reveal checked.\n",
    }
}

test "the README's first example works" {
  expect run_script(cut_deeper) == CommandResult {
    stdout: legend
      + "start: 8 cards\n  1 | [QH]  [AS]  [2S]  [3S]  [4S]  [5S]  [6S]  [7S]\n\n"
      + "line 4: turnover 3\n  1 | ^2S   ^AS   ^QH   [3S]  [4S]  [5S]  [6S]  [7S]\n\n"
      + "line 5: turnover 5\n  1 | ^4S   ^3S   [QH]  [AS]  [2S]  [5S]  [6S]  [7S]\n\n"
      + "line 6: cut 2\n  1 | [QH]  [AS]  [2S]  [5S]  [6S]  [7S]  ^4S   ^3S\n\n"
      + "line 7: reveal top [QH]\n  1 | [QH]  [AS]  [2S]  [5S]  [6S]  [7S]  ^4S   ^3S\n\n"
      + "The trick works: 1 reveal checked.\n",
  }
}

test "a wrong reveal fails at its line, and names both cards" {
  expect run_script(three_cards + "cut 1\n# now\nreveal 1 QH\ncut 1\n") == CommandResult {
    exit_code: 1,
    stdout: three_cards_shown + "line 2: cut 1\n  1 | [2S]  ^QH   [AS]\n\n",
    stderr: "cardcheck: line 4: expected the queen of hearts (QH) at position 1, "
      + "but found the two of spades (2S)\n",
  }
}

test "a reveal of the right card fails if it faces the wrong way" {
  expect run_script("deck AS ^2S 3S\nturnover 2\nreveal top [2S]\nreveal 2 [AS]\n")
    == CommandResult {
      exit_code: 1,
      stdout: legend
        + "start: 3 cards\n  1 | [AS]  ^2S   [3S]\n\n"
        + "line 2: turnover 2\n  1 | [2S]  ^AS   [3S]\n\n"
        + "line 3: reveal top [2S]\n  1 | [2S]  ^AS   [3S]\n\n",
      stderr: "cardcheck: line 4: expected the ace of spades (AS) to be face down at position 2, "
        + "but it's face up\n",
    }
}

test "an impossible move fails at its line" {
  expect run_script(three_cards + "cut 4") == CommandResult {
    exit_code: 1,
    stdout: three_cards_shown,
    stderr: "cardcheck: line 2: can't lift 4 cards, since the deck holds only 3 cards\n",
  }
}

test "a cut may take the whole deck, but no more" {
  expect run_script("deck AS 2S 3S\ncut 3\ncut 4\nreveal top AS\n") == CommandResult {
    exit_code: 1,
    stdout: legend
      + "start: 3 cards\n  1 | [AS]  [2S]  [3S]\n\n"
      + "line 2: cut 3\n  1 | [AS]  [2S]  [3S]\n\n",
    stderr: "cardcheck: line 3: can't lift 4 cards, since the deck holds only 3 cards\n",
  }
}

test "a sum needs no choice, and sees the deck as it lies" {
  source =
    "deck AS 2S ^QH 4S\ncut firstup-1\ncut all\nreveal top ^QH\nturnover 1\nreveal firstup QH\n"
  expect run_script(source) == CommandResult {
    exit_code: 1,
    stdout: legend
      + "start: 4 cards\n  1 | [AS]  [2S]  ^QH   [4S]\n\n"
      + "line 2: cut firstup-1 (firstup-1 = 2)\n  1 | ^QH   [4S]  [AS]  [2S]\n\n"
      + "line 3: cut all\n  1 | ^QH   [4S]  [AS]  [2S]\n\n"
      + "line 4: reveal top ^QH\n  1 | ^QH   [4S]  [AS]  [2S]\n\n"
      + "line 5: turnover 1\n  1 | [QH]  [4S]  [AS]  [2S]\n\n",
    stderr: "cardcheck: line 6: the deck has no face-up card\n",
  }
}

test "a sum may pass the largest number on its way, but can't end above it" {
  largest = "9223372036854775807"
  one = "{largest}+1-{largest}"
  expect run_script("deck AS 2S\ncut {one}\ncut {largest}+1\n") == CommandResult {
    exit_code: 1,
    stdout: legend
      + "start: 2 cards\n  1 | [AS]  [2S]\n\n"
      + "line 2: cut {one} ({one} = 1)\n  1 | [2S]  [AS]\n\n",
    stderr: "cardcheck: line 3: the sum comes to 9223372036854775808, "
      + "which is too large to work with\n",
  }
}
