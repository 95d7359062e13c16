// Reveals of a card that's in the deck more than once.
import server/scenarios { CommandResult }
import ./helpers { legend, run_script }

with scenarios

const cannot_tell = "and a reveal can't tell the copies apart\n"

test "a suit that's typed twice gets a warning" {
  source = "deck AH..KH AH..KH KD..AD KS..AS\ncut 13\nreveal top AH\n"
  start = """
       1 | [AH]  [2H]  [3H]  [4H]  [5H]  [6H]  [7H]  [8H]  [9H]  [10H]
      11 | [JH]  [QH]  [KH]  [AH]  [2H]  [3H]  [4H]  [5H]  [6H]  [7H]
      21 | [8H]  [9H]  [10H] [JH]  [QH]  [KH]  [KD]  [QD]  [JD]  [10D]
      31 | [9D]  [8D]  [7D]  [6D]  [5D]  [4D]  [3D]  [2D]  [AD]  [KS]
      41 | [QS]  [JS]  [10S] [9S]  [8S]  [7S]  [6S]  [5S]  [4S]  [3S]
      51 | [2S]  [AS]
    """
  after_cut = """
       1 | [AH]  [2H]  [3H]  [4H]  [5H]  [6H]  [7H]  [8H]  [9H]  [10H]
      11 | [JH]  [QH]  [KH]  [KD]  [QD]  [JD]  [10D] [9D]  [8D]  [7D]
      21 | [6D]  [5D]  [4D]  [3D]  [2D]  [AD]  [KS]  [QS]  [JS]  [10S]
      31 | [9S]  [8S]  [7S]  [6S]  [5S]  [4S]  [3S]  [2S]  [AS]  [AH]
      41 | [2H]  [3H]  [4H]  [5H]  [6H]  [7H]  [8H]  [9H]  [10H] [JH]
      51 | [QH]  [KH]
    """
  expect run_script(source) == CommandResult {
    stdout: legend
      + "start: 52 cards\n{start}\n\n"
      + "line 2: cut 13\n{after_cut}\n\n"
      + "line 3: reveal top AH\n{after_cut}\n\n"
      + "The trick works: 1 reveal checked.\n",
    stderr: "cardcheck: warning: line 3: AH is in the deck 2 times, {cannot_tell}",
  }
}

test "two jokers are copies of one card" {
  source = "deck JK AS JK\ncut 2\nreveal top JK\n"
  expect run_script(source) == CommandResult {
    stdout: legend
      + "start: 3 cards\n  1 | [JK]  [AS]  [JK]\n\n"
      + "line 2: cut 2\n  1 | [JK]  [JK]  [AS]\n\n"
      + "line 3: reveal top JK\n  1 | [JK]  [JK]  [AS]\n\n"
      + "The trick works: 1 reveal checked.\n",
    stderr: "cardcheck: warning: line 3: JK is in the deck 2 times, {cannot_tell}",
  }
}

test "each doubled card gets one warning, at its first reveal and in line order" {
  source =
    "deck 10H ^TH AS 2C 10H AS\nreveal 4 2C\nreveal 3 as\nreveal top [th]\nreveal bottom AS\n"
  expect run_script(source) == CommandResult {
    stdout: legend
      + "start: 6 cards\n  1 | [10H] ^10H  [AS]  [2C]  [10H] [AS]\n\n"
      + "line 2: reveal 4 2C\n  1 | [10H] ^10H  [AS]  [2C]  [10H] [AS]\n\n"
      + "line 3: reveal 3 as\n  1 | [10H] ^10H  [AS]  [2C]  [10H] [AS]\n\n"
      + "line 4: reveal top [th]\n  1 | [10H] ^10H  [AS]  [2C]  [10H] [AS]\n\n"
      + "line 5: reveal bottom AS\n  1 | [10H] ^10H  [AS]  [2C]  [10H] [AS]\n\n"
      + "The trick works: 4 reveals checked.\n",
    stderr: "cardcheck: warning: line 3: AS is in the deck 2 times, {cannot_tell}"
      + "cardcheck: warning: line 4: 10H is in the deck 3 times, {cannot_tell}",
  }
}

test "a trick with many ways gets its warning once" {
  source = "deck AS ^AS\nchoose a 1..all say 2\ncut a\nreveal top AS\n"
  expect run_script(source) == CommandResult {
    stdout: legend
      + "start: 2 cards\n  1 | [AS]  ^AS\n\n"
      + "line 2: choose a 1..all say 2 (a = 2)\n  1 | [AS]  ^AS\n\n"
      + "line 3: cut a (a = 2)\n  1 | [AS]  ^AS\n\n"
      + "line 4: reveal top AS\n  1 | [AS]  ^AS\n\n"
      + "Tried 2 ways of choosing.\nThe trick works: 1 reveal checked.\n",
    stderr: "cardcheck: warning: line 4: AS is in the deck 2 times, {cannot_tell}",
  }
}

test "a warning's count has commas, and its line number has none" {
  source = "deck JK\n".repeat(1200) + "reveal top JK\n"
  expect run_script(source).stderr
    == "cardcheck: warning: line 1201: JK is in the deck 1,200 times, {cannot_tell}"
}

test "there's no warning if the trick fails, or if no reveal names the doubled card" {
  expect run_script("deck AS AS 2S\nreveal bottom 2S").stderr == ""
  expect run_script("deck AS AS\nreveal top AS\ncut 3").stderr
    == "cardcheck: line 3: can't lift 3 cards, since the deck holds only 2 cards\n"
}
