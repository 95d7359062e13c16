// Compares the whole command with the model in model.tests, on generated and damaged scripts.
import server/scenarios { run_command }
import ./main
import ./model { Model, outcome_of, ranks, suits, written }

with scenarios

// These tests run the command many times, so each sets up its simulated machine just once.
fn with_tool(scene: fn()) { scenarios.run(main.main, autostart: false, scene) }

fn expect_agreement(source: [u8]) { expect run_command("-", input: source) == outcome_of(source) }

type RankAt = Int where 0 <= it < 13
type SuitAt = Int where 0 <= it < 4

// `again` is a card that's already in the deck, so that decks have duplicates and a guess is often
// right.
type Pick = suited(RankAt, SuitAt) | joker | again(u8)

type Dealt = one(Pick, is_up: Bool?) | run(RankAt, RankAt, SuitAt, is_up: Bool?)
type DeckLine = List<Dealt> where it.size > 0
type Place = top | bottom | numbered(u16) | summed(u16, Terms)

type NameAt = Int where 0 <= it < 3
type Word = one | all | first_down | first_up | largest | name(NameAt)

// Where a range ends. None has more than four numbers, so that the model can keep every way.
type High = low_plus(Extra) | fixed(Extra) | below_low
type Extra = Int where 1 <= it <= 3
type Likely = Int where 1 <= it <= 5

const names: List<Text> = ["a", "Cut", "AS"]

// Each has a flag that says whether it's subtracted.
type Terms = List<(Bool, Word)> where it.size <= 3

// `peek` reveals the card that's really there, so that tricks often run to their end.
type Action =
  | cut(u16)
  | turnover(u16)
  | turnover_all
  | move_by_sum(Word, Terms, is_turnover: Bool)
  | choose(Word, Terms, High, Likely?)
  | peek(Place, is_marked: Bool)
  | guess(Place, Pick, is_up: Bool?)
  | nothing

table Gap  | text: Str {
  space    | " "
  tab      | "\t"
  wide     | "   "
  no_break | "\u{A0}"
}

table Ending  | text: Str {
  lf          | "\n"
  cr_lf       | "\r\n"
  cr          | "\r"
  soft_return | "\u{2028}"
}

type Capitals = usual | upper | lower

// How a line is typed, which mustn't change its meaning.
data Style {
  capitals: Capitals,
  gap: Gap,
  is_indented: Bool,
  has_t_for_ten: Bool,
  has_comment: Bool,
  ending: Ending,
}

fn Style.typed(self, line: Str) -> Text {
  var text = if @is_indented { " {line}" } else { "{line}" }
  if @has_t_for_ten {
    for suit in suits { text = text.replace("10{suit}", "T{suit}") }
  }

  if @has_comment { text += "# cut 1" }
  text = text.replace(" ", @gap.text) + @ending.text
  match @capitals {
    :usual => text
    :upper => text.upper_ascii()
    :lower => text.lower_ascii()
  }
}

// A script that's being written. The model follows along, to say where the cards are.
type Draft { lines: List<Text> = [], model: Model = Model(), choices: Int = 0 }

fn Draft.add(edit self, line: Str, style: Style) {
  @lines.push(style.typed(line))
  if line.starts_with("choose") { @choices += 1 }
  @model.read_line(@lines.size, line.words().map(word => "{word}"))
}

// Reaches every card, and one past the bottom.
fn Draft.number(self, drawn: u16) -> Int { Int(drawn) % (@model.hand.size + 1) + 1 }

fn Draft.code(self, pick: Pick) -> Text {
  match pick {
    :suited(rank, suit) => ranks[rank] + suits[suit]
    :again(drawn) if not @model.hand.is_empty() => @model.hand[Int(drawn) % @model.hand.size].code
    :again(_) | :joker => "JK"
  }
}

fn Draft.word(self, dealt: Dealt) -> Text {
  match dealt {
    :one(pick, is_up) => written(@code(pick), is_up)
    :run(from, to, suit, is_up) =>
      written("{@code(:suited(from, suit))}..{@code(:suited(to, suit))}", is_up)
  }
}

fn Draft.term(self, word: Word) -> Text {
  match word {
    :name(at) if @choices > 0 => names[at % @choices]
    :name(_) | :one => "1"
    :all => "all"
    :first_down => "firstdown"
    :first_up => "firstup"
    :largest => "{Int.max_value()}"
  }
}

fn Draft.sum(self, first: Str, terms: Terms) -> Text {
  first
    + terms
      .map(((is_subtracted, word)) => (if is_subtracted { "-" } else { "+" }) + @term(word))
      .join("")
}

// A place's word and its position, which is at most `limit`.
fn Draft.place(self, place: Place, limit: Int) -> (Text, Int) {
  match place {
    :top => ("top", 1)
    :bottom => ("bottom", @model.hand.size)
    :numbered(drawn) => ("{Int(drawn) % limit + 1}", Int(drawn) % limit + 1)
    :summed(drawn, terms) => {
      // The terms cancel out, so that the position is known.
      position = Int(drawn) % limit + 1
      opposites = terms.map(((is_subtracted, word)) => (not is_subtracted, word))
      (@sum(@sum("{position}", terms), opposites), position)
    }
  }
}

fn Draft.line(self, action: Action) -> Text {
  hand = @model.hand
  match action {
    :cut(drawn) => "cut {@number(drawn)}"
    :turnover(drawn) => "turnover {@number(drawn)}"
    :turnover_all => "turnover all"
    :move_by_sum(first, terms, is_turnover) =>
      "{if is_turnover { "turnover" } else { "cut" }} {@sum(@term(first), terms)}"
    :choose(first, terms, high, likely) => {
      name = names.get(@choices) else return ""
      low = @sum(@term(first), terms)
      say = if likely is some(number) { " say {number}" } else { "" }
      match high {
        :low_plus(extra) => "choose {name} {low}..{low}+{extra}{say}"
        :fixed(number) => "choose {name} {low}..{number + 1}{say}"
        :below_low => "choose {name} {low}..{low}-1{say}"
      }
    }
    :peek(place, is_marked) => {
      (word, position) = @place(place, hand.size)
      held = hand[position - 1]
      "reveal {word} {if is_marked { written(held.code, held.is_up) } else { held.code }}"
    }
    :guess(place, pick, is_up) =>
      "reveal {@place(place, hand.size + 1).0} {written(@code(pick), is_up)}"
    :nothing => ""
  }
}

// A script that's well formed, though its trick may not work.
data Plan { deck: List<(DeckLine, Style)>, actions: List<(Action, Style)> }
  where 1 <= deck.size <= 4

fn Plan.lines(self) -> List<Text> {
  var draft = Draft {}
  for (cards, style) in @deck {
    draft.add("deck " + cards.map(dealt => draft.word(dealt)).join(" "), style)
  }

  for (action, style) in @actions { draft.add(draft.line(action), style) }
  draft.lines
}

test "the command does what a hand would" (plan: Plan, has_byte_order_mark: Bool) {
  source = (if has_byte_order_mark { "\u{FEFF}" } else { "" }) + plan.lines().join("")
  expect outcome_of(source).stdout != ""
  with_tool(() => expect_agreement(source))
}

test "byte-order marks change nothing, wherever they are" (plan: Plan, places: List<u16>) {
  source = plan.lines().join("")
  var pieces = source.char_list().map(char => "{char}")
  for place in places { pieces.insert(Int(place) % (pieces.size + 1), "\u{FEFF}") }
  with_tool(() => {
    expect run_command("-", input: pieces.join("")) == run_command("-", input: source)
  })
}

const malformed_lines: List<Text> = [
  "shuffle",
  "revael 1 AS",
  "reveal1 AS",
  "AS",
  "decks AS",
  "deck",
  "deck AS 1S",
  "deck AH..KS",
  "deck JK..JK",
  "deck [AS]..[KS]",
  "cut",
  "cut 0",
  "cut -1",
  "cut all-",
  "cut 1 + 1",
  "cut 1+0",
  "cut 1+-1",
  "cut 9223372036854775808-1",
  "cut top",
  "cut 1 1",
  "cut 9223372036854775808",
  "cut 1 reveal 1 AS",
  "cut b",
  "choose",
  "choose b",
  "choose b 1",
  "choose b 0..1",
  "choose b 1..b",
  "choose b 1...2",
  "choose b 1..bottom",
  "choose b 1..2 3",
  "choose b 1..2 say",
  "choose b 1..2 say 0",
  "choose b 1..2 say +1",
  "choose b 1..2 say 1+1",
  "choose b 1..2 say a",
  "choose b 1..2 say all",
  "choose b 1..2 say 9223372036854775808",
  "choose b 1..2 say 1 2",
  "choose b 1..2 sya 1",
  "choose b say 1 1..2",
  "choose b2 1..2",
  "choose all 1..2",
  "turnover",
  "turnover 00",
  "turnover +1",
  "turnover bottom",
  "turnover all 1",
  "turn over 1",
  "reveal",
  "reveal AS",
  "reveal AS 1",
  "reveal 0 AS",
  "reveal top+1 AS",
  "reveal 1 AS..AS",
  "reveal 1 [AS",
  "reveal 1 ^[AS]",
  "reveal top AS 2S",
  "reveal 1 #AS",
]

test "a malformed line fails at its line, wherever it is" (plan: Plan, place: u16, style: Style) {
  lines = plan.lines()
  at = Int(place) % (lines.size + 1)
  with_tool(() => {
    for line in malformed_lines {
      // The space keeps a CR from joining with the LF of an empty line after it.
      source = (lines[..at] + [style.typed(line)] + lines[at..]).join(" ")
      outcome = run_command("-", input: source)
      expect outcome.exit_code == 1 and outcome.stdout == ""
      expect outcome.stderr.starts_with("cardcheck: line {at + 1}: ")
      expect outcome == outcome_of(source)
    }
  })
}

table Mark | text: Str {
  caret    | "^"
  open     | "["
  close    | "]"
}

test "a run is blamed on its suit only if its suit is at fault, wherever its marks are" (
  from: RankAt,
  to: RankAt,
  suit: SuitAt,
  is_up: Bool?,
  marks: List<(u8, Mark)>,
) {
  first = ranks[from] + suits[suit]
  with_tool(() => {
    for last in suits {
      var word = written("{first}..{ranks[to]}{last}", is_up)
      for (place, mark) in marks.first_items(4) {
        word.insert(Int(place) % (word.size + 1), mark.text)
        outcome = run_command("-", input: "deck {word}")
        if last == suits[suit] { expect not outcome.stderr.contains("one suit") }
        expect outcome == outcome_of("deck {word}")
      }
    }
  })
}

// Whether a character is neither plain ASCII that can be seen, nor one that a script may ignore.
fn is_stray(char: Char) -> Bool { not (char is '!'..='~' | '\u{FEFF}' or char.is_space()) }

test "an error points out any stray character, wherever it is in a line" (drawn: Char) {
  line = each("deck AS ^10H", "cut 1 ", "turnover all", "reveal top [AS]", "")
  with_tool(() => {
    // After the drawn one come a zero-width space and the Cyrillic letter that looks like an A.
    for char in [drawn, '\u{200B}', '\u{410}'].filter(is_stray) {
      clue = if char is '\u{0}' | '\u{FFFD}' { "UTF-8" } else { Int(char).hex(4).upper_ascii() }
      for at in 0..=line.size {
        outcome = run_command("-", input: "deck AS # é\n{line[..at]}{char}{line[at..]}")
        expect outcome.exit_code == 1 and outcome.stderr.starts_with("cardcheck: line 2: ")
        expect outcome.stderr.contains(clue)
      }
    }
  })
}

// Random tricks mostly fail in their first way. These all get further, and their ranges depend on
// the earlier choices and on how the deck lies.
test "tricks with three choices get the model's answer" {
  second = each("1..2", "a..all", "a+1..all", "firstup..a", "all-a..all", "1..firstup")
  with_tool(() => {
    for third in ["1..1", "b..all", "a..b", "1..a+b", "firstdown..all"] {
      for last in ["", "cut c", "cut a+b-c", "reveal c AS", "reveal firstup AS", "reveal b [AS]"] {
        expect_agreement(
          "deck AS AS AS 2S\nchoose a 1..all-1\nturnover a\nchoose b {second}\ncut b\n"
            + "choose c {third}\n{last}"
        )
      }
    }
  })
}

// The numbers fall below, within and above ranges that depend on an earlier choice.
test "`say` hides no failure, and changes no verdict's lines" {
  range = each("1..a", "a+1..all", "firstdown..all", "a..2")
  last = each("cut b-a", "reveal firstdown QH")
  with_tool(() => {
    template =
      "deck QH AS..3S\nchoose a 1..3<a>\nturnover a\nchoose b {range}<b>\nturnover b\n{last}"
    plain = run_command("-", input: template.replace("<a>", "").replace("<b>", ""))
    says = ["", " say 1", " say 2", " say 3", " say 4", " say 5"]
    for first in says {
      for second in says {
        source = template.replace("<a>", first).replace("<b>", second)
        outcome = run_command("-", input: source)
        expect outcome == outcome_of(source)
        expect outcome.stderr.contains("every way works")
          == (plain.exit_code == 0 and outcome.exit_code != 0)
        if plain.exit_code != 0 {
          expect outcome.exit_code == plain.exit_code and outcome.stderr == plain.stderr
        } else if outcome.exit_code == 0 {
          expect outcome.stdout.lines().last_items(2) == plain.stdout.lines().last_items(2)
        }
      }
    }
  })
}

// A trick that works, with both moves, marks, a run and a comment. It has no choice, sum or `say`.
const plain_trick =
  "deck AS ^10H\ndeck [JK] 2C..5C # x\ncut 2\r\nreveal top JK\nturnover all\nreveal bottom ^JK\n"

// `source`, with up to `count` of its bytes replaced.
fn damaged(source: [u8], at: Int, count: Int, new_bytes: [u8]) -> List<u8> {
  concat([source[..at], new_bytes, source[min(at + count, source.size)..]])
}

// Types `key` before each byte of `source` in turn, and then in its place.
fn expect_agreement_after_each_slip(source: [u8], key: Str) {
  with_tool(() => {
    for at in 0..source.size {
      for count in 0..=1 { expect_agreement(damaged(source, at, count, key)) }
    }
  })
}

test "any one slip of the keyboard gets the model's answer" {
  expect outcome_of(plain_trick).exit_code == 0
  key = each("", " ", "\n", "#", "0", "1", "S", ".", "^", "]", "\u{FEFF}")
  expect_agreement_after_each_slip(plain_trick, key)
}

test "any one slip in a trick with choices gets the model's answer" {
  source = "deck QH AS..3S\nchoose a 1..all-1\nturnover a\nchoose B a+1..4\nturnover b\n"
    + "reveal firstdown QH\n"
  expect outcome_of(source).stdout.contains("Tried 6 ways")
  key = each("", " ", "\n", "#", "0", "1", "2", "a", "b", ".", "+", "-", "^")
  expect_agreement_after_each_slip(source, key)
}

test "any one slip in a trick with `say` gets the model's answer" {
  source = "deck AS..4S\nchoose a 1..3 say 2\ncut a\nchoose b a+1..4 SAY 4\nturnover b\n"
  expect outcome_of(source).stdout.contains("Tried 6 ways")
  key = each("", " ", "\n", "#", "0", "1", "3", "a", "+")
  expect_agreement_after_each_slip(source, key)
}

test "a script that's cut short gets the model's answer" {
  with_tool(() => {
    for size in 0..plain_trick.size { expect_agreement(plain_trick.bytes[..size]) }
  })
}

test "any bytes in a script get the model's answer" (
  position: u16,
  count: u8,
  new_bytes: List<u8>,
) {
  source = damaged(plain_trick, Int(position) % plain_trick.size, count, new_bytes)
  with_tool(() => expect_agreement(source))
}
