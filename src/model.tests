// A model of the whole command, which says what it should do with any bytes at all. It looks words
// up in a list of all that the notation allows, and handles one card at a time, as a hand would.
// It's written from the spec, README.md and NOTES.md, and shares no code with the program.
import system
import server/scenarios { CommandResult }

pub const ranks: List<Text> = ["A", "2", "3", "4", "5", "6", "7", "8", "9", "10", "J", "Q", "K"]
pub const suits: List<Text> = ["S", "H", "D", "C"]
const rank_names = "ace two three four five six seven eight nine ten jack queen king"
const suit_names = "spades hearts diamonds clubs"
const digit_set = ascii_set("0123456789")

pub data Held { code: Text, is_up: Bool }

// What a word such as ^2S..5S stands for.
data Meaning { codes: List<Text>, is_up: Bool? }

const dictionary: Map<Text, Meaning> = every_card_word()

fn every_card_word() -> Map<Text, Meaning> {
  var spellings = Map.of_pairs([("T", 9)]), unmarked = Map<Text, List<Text>>()
  for at, rank in ranks { spellings[rank] = at }

  unmarked["JK"] = ["JK"]
  for suit in suits {
    for first, from in spellings {
      unmarked[first + suit] = [ranks[from] + suit]
      for last, to in spellings {
        unmarked["{first}{suit}..{last}{suit}"] =
          List.filled_by((to - from).abs() + 1, at => ranks[from + at * (to - from).sign()] + suit)
      }
    }
  }

  var words = Map<Text, Meaning>()
  for word, codes in unmarked {
    for is_up in [none, some(true), some(false)] {
      words[written(word, is_up)] = Meaning { codes, is_up }
    }
  }

  words
}

pub fn written(word: Str, is_up: Bool?) -> Text {
  match is_up {
    none => "{word}"
    some(true) => "^{word}"
    some(false) => "[{word}]"
  }
}

fn named(code: Str) -> Text {
  for rank_at, rank in rank_names.words().list() {
    for suit_at, suit in suit_names.words().list() {
      if ranks[rank_at] + suits[suit_at] == code { return "the {rank} of {suit} ({code})" }
    }
  }

  "a joker ({code})"
}

fn side(is_up: Bool) -> Str {
  if is_up { "face up" } else { "face down" }
}

fn counted(count: Int, noun: Str) -> Text {
  if count == 1 { "1 {noun}" } else { "{count.with_commas()} {noun}s" }
}

fn picture(hand: [Held]) -> Text {
  var text = ""
  for at, held in hand {
    if at % 10 == 0 {
      text += "  " + "{at + 1}".pad_start("{hand.size}".size) + " | "
    }

    cell = written(held.code, held.is_up)
    text += if at % 10 == 9 or at == hand.size - 1 { cell + "\n" } else { cell.pad_end(6) }
  }

  text + "\n"
}

// The words of each line, found a character at a time.
fn words_by_line(source: [u8]) -> List<List<Text>> {
  var lines = List<List<Text>>(), words = List<Text>(), word = ""
  var is_comment = false, previous = Char(' ')
  text = source.utf8_lossy().replace("\u{FEFF}", "") + "\n"
  for char in text.chars {
    if char == '#' { is_comment = true }
    if not is_comment and not char.is_space() {
      word.push_char(char)
    } else if word != "" {
      words.push(replace(edit word, ""))
    }

    if char is '\u{B}'..='\r' | '\u{85}' | '\u{2028}' | '\u{2029}'
        or (char == '\n' and previous != '\r') {
      lines.push(replace(edit words, []))
      is_comment = false
    }

    previous = char
  }

  lines
}

type Malformed { reason: Text }

fn malformed(reason: Str) -> never { fail Malformed { reason } }

fn number(digits: Str, is_alone: Bool) -> Int {
  var value: i128 = 0
  for digit in digits.bytes {
    value = value * 10 + i128(digit - '0')
    if value > Int.max_value() {
      problem = if is_alone { "more cards than the deck holds" } else { "too large to work with" }
      malformed("{digits} is {problem}")
    }
  }

  if value == 0 {
    malformed("cards are counted from 1, so {digits} is too small")
  }

  Int(value)
}

fn is_name(word: Str) -> Bool {
  word != ""
    and word.upper_ascii().trim_chars(ascii_set("ABCDEFGHIJKLMNOPQRSTUVWXYZ")) == ""
    and not "ALL TOP BOTTOM FIRSTDOWN FIRSTUP".words().has(word.upper_ascii())
}

fn one_card(word: Str) -> Meaning {
  if not word.contains("..") and dictionary.get(word.upper_ascii()) is some(card) { return card }
  malformed("expected a card, such as AS, 10H or JK, but found `{word}`")
}

fn card_or_run(word: Str) -> Meaning {
  if not word.contains("..") { return one_card(word) }
  if dictionary.get(word.upper_ascii()) is some(run) { return run }

  marks = word.bytes.filter(byte => byte is '^' | '[' | ']')
  has_one_mark = (marks == "^".bytes and word.starts_with("^"))
    or (marks == "[]".bytes and word.starts_with("[") and word.ends_with("]"))
  if not marks.is_empty() and not has_one_mark {
    malformed("a run takes one mark, as in ^AS..3S or [AS..3S], but found `{word}`")
  }

  malformed("expected a run within one suit, such as AH..KH, but found `{word}`")
}

data Choice { name: Text, number: Int, line_number: Int }

// What has come of the script so far, in one way of choosing.
pub type Model {
  pub readonly hand: List<Held> = [],
  start: List<Held> = [],
  has_begun: Bool = false,
  line_number: Int = 0,
  ending: Text = "",  // of the heading for the line that's being read
  shown: Text = "",
  error: Text? = none,
  reveals: Int = 0,
  warnings: Map<Text, Text> = Map(),  // for each card that has one
  choices: List<Choice> = [],
  higher_picks: Int = 0,        // how many numbers the line that was just read left for other ways
  is_likely_way: Bool = false,  // whether a choice takes its number after `say`
}

pub fn Model.new() -> Model { Model {} }

fn Model.only_holds(self) -> Text { "since the deck holds only {counted(@hand.size, "card")}" }

// The first fault is the one that counts. The rest of the script is only read for malformed lines.
fn Model.fault(edit self, reason: Str) {
  if @error is not none { return }

  picks = @choices.map(choice => "{choice.name} = {choice.number}").join(", ")
  @error = "line {@line_number}: {reason}" + if picks == "" { "" } else { ", when {picks}" }
}

fn Model.choice_named(self, name: Str) -> Choice? {
  @choices.first_where(choice => choice.name.equals_no_case_ascii(name))
}

fn Model.first(edit self, is_up: Bool) -> Int {
  for at, held in @hand {
    if held.is_up == is_up { return at + 1 }
  }

  @fault("the deck has no {side(is_up).replace(" ", "-")} card")
  1
}

fn Model.term(edit self, term: Str, word: Str, expected: Str) -> Int {
  match term.upper_ascii() {
    "ALL" => return @hand.size
    "FIRSTDOWN" => return @first(false)
    "FIRSTUP" => return @first(true)
    else => {}
  }

  if term != "" and term.trim_chars(digit_set) == "" { return number(term, term == word) }
  if @choice_named(term) is some(choice) { return choice.number }
  advice = if is_name(term) { ". No earlier line chooses `{term}`" } else { "" }
  malformed("expected {expected}, but found `{word}`{advice}")
}

// What a sum in a word comes to, found a character at a time.
fn Model.total(edit self, sum: Str, word: Str, expected: Str) -> i128 {
  var total: i128 = 0, sign: i128 = 1, term = ""
  for char in "{sum}+".chars {
    if char is '+' | '-' {
      total += sign * @term(replace(edit term, ""), word, expected)
      sign = if char == '+' { 1 } else { -1 }
    } else {
      term.push_char(char)
    }
  }

  total
}

fn Model.usable(edit self, total: i128) -> Int {
  if 1 <= total <= Int.max_value() { return Int(total) }

  problem = if total < 1 { "but it has to be 1 or more" } else { "which is too large to work with" }
  @fault("the sum comes to {total}, {problem}")
  1
}

// The number for a cut, a turnover or a reveal.
fn Model.count(edit self, word: Str, expected: Str) -> Int {
  total = @total(word, word, expected)
  if word.upper_ascii() != "ALL" and word.trim_chars(digit_set) != "" {
    @ending = " ({word} = {total})"
  }

  @usable(total)
}

fn Model.lift(edit self, word: Str, is_turnover: Bool) {
  count = @count(word, if is_turnover { "a number of cards or `all`" } else { "a number of cards" })
  if count > @hand.size { return @fault("can't lift {count} cards, {@only_holds()}") }

  var pile = List<Held>()
  for _ in 0..count {
    top = @hand.remove(0)
    if is_turnover { pile.insert(0, Held { ..top, is_up: not top.is_up }) } else { @hand.push(top) }
  }

  @hand = pile + @hand
}

fn Model.look(edit self, position: Int, code: Str, is_up: Bool?) {
  @reveals += 1
  copies = @start.count(held => held.code == code)
  if copies > 1 and not @warnings.has(code) {
    @warnings[code] = "cardcheck: warning: line {@line_number}: {code} is in the deck "
      + "{counted(copies, "time")}, and a reveal can't tell the copies apart\n"
  }

  if position > @hand.size {
    return @fault("there's no position {position}, {@only_holds()}")
  }

  held = @hand[position - 1]
  if held.code != code {
    return @fault("expected {named(code)} at position {position}, but found {named(held.code)}")
  }

  if is_up != (not held.is_up) { return }
  @fault(
    "expected {named(code)} to be {side(not held.is_up)} at position {position}, "
      + "but it's {side(held.is_up)}"
  )
}

// The number in a choice's last words, which are none or begin with `say`.
fn number_said(words: [Text]) -> Int? {
  if words.is_empty() { return none }
  if words.size != 2 {
    malformed("`say` takes one number, as in `choose a 1..all say 3`")
  }

  if words[1].trim_chars(digit_set) != "" {
    malformed("expected digits alone after `say`, but found `{words[1]}`")
  }

  number(words[1], false)
}

// The spectator passes over the lowest `skipped` numbers.
fn Model.choose(edit self, name: Str, range: Str, last_words: [Text], skipped: Int) {
  if not is_name(name) {
    malformed(
      "expected a name, made of letters and other than all, top, bottom, firstdown or firstup, "
        + "but found `{name}`"
    )
  }

  if @choice_named(name) is some(choice) {
    malformed("`{choice.name}` was already chosen, on line {choice.line_number}")
  }

  expected = "a range, such as 1..all"
  dots = range.find_bytes("..") else malformed("expected {expected}, but found `{range}`")
  from = @total(range[..dots], range, expected)
  low = @usable(from)
  to = @total(range[dots + 2..], range, expected)
  if to < 1 {
    @fault("there's nothing to choose, since the range's end comes to {to}")
  }

  if to < low {
    @fault("there's nothing to choose, since {low} is above {to}")
  }

  high = @usable(to)

  var number = low + skipped
  if number_said(last_words) is some(said) and @is_likely_way {
    if said < low or said > high {
      @fault("every way works, but you can't say {said}, since the range is {low}..{high}")
    }

    number = said
  }

  if @error is none { @higher_picks = high - number }
  @choices.push(Choice { name, number, line_number: @line_number })
  @ending = " ({name} = {number})"
}

fn Model.step(edit self, words: [Text], skipped: Int) {
  match words.map(word => word.upper_ascii()) {
    ["CHOOSE", _, _] | ["CHOOSE", _, _, "SAY", ..] =>
      @choose(words[1], words[2], words[3..], skipped)
    ["CHOOSE", ..] => malformed("a choice takes a name and a range, as in `choose a 1..all`")
    ["CUT", _] => @lift(words[1], false)
    ["CUT", ..] => malformed("a cut takes one number, as in `cut 3`")
    ["TURNOVER", _] => @lift(words[1], true)
    ["TURNOVER", ..] => malformed("a turnover takes one number or `all`, as in `turnover 3`")
    ["REVEAL", place, _] => {
      card = one_card(words[2])
      position = match place {
        "TOP" => 1
        "BOTTOM" => @hand.size
        else => @count(words[1], "a position, `top` or `bottom`")
      }

      @look(position, card.codes[0], card.is_up)
    }
    ["REVEAL", ..] => malformed("a reveal takes a position and a card, as in `reveal 3 QH`")
    else => malformed("expected deck, choose, cut, turnover or reveal, but found `{words[0]}`")
  }
}

fn Model.add_cards(edit self, words: [Text]) {
  if @has_begun {
    malformed("the whole deck has to come before the first step")
  }

  if words.is_empty() { malformed("a deck needs cards, as in `deck AS 2H 3C`") }
  for word in words {
    meaning = card_or_run(word)
    for code in meaning.codes { @hand.push(Held { code, is_up: meaning.is_up == true }) }
  }

  @start = @hand
}

pub fn Model.read_line(edit self, line_number: Int, words: [Text], skipped: Int = 0) {
  @higher_picks = 0
  if words.is_empty() { return }
  if words[0].upper_ascii() == "DECK" { return @add_cards(words[1..]) }
  if @hand.is_empty() {
    malformed("expected the deck first, as in `deck AS 2H 3C`, but found `{words[0]}`")
  }

  @has_begun = true
  @line_number = line_number
  @ending = ""
  @step(words, skipped)
  if @error is none {
    @shown += "line {line_number}: {words.join(" ")}{@ending}\n{picture(@hand)}"
  }
}

fn rejection(error: Str, stdout: Str = "") -> CommandResult {
  CommandResult { exit_code: 1, stdout, stderr: "cardcheck: {system.unquoted_line(error)}\n" }
}

// What an error adds about the first character of its line that the notation can't have.
fn advice_on(words: [Text]) -> Text {
  for char in words.join("").chars {
    match Int(char) {
      0x21..=0x7E => {}
      0 | 0xFFFD => return ". Check that the script is saved as UTF-8"
      else => return ". Retype the line, since it has a character that isn't in the notation "
        + "(U+{Int(char).hex(4).upper_ascii()})"
    }
  }

  ""
}

// Each way that goes on from this one, with the lowest pick first.
fn Model.ways_through(self, line_number: Int, words: [Text]) -> List<Model> {
  var models = List<Model>()
  loop {
    var next = copy self
    next.read_line(line_number, words, skipped: models.size)
    is_last = next.higher_picks == 0
    models.push(next)
    if is_last { return models }
  }
}

fn likely_way(source: [u8]) -> Model {
  var model = Model { is_likely_way: true }
  for at, words in words_by_line(source) { model.read_line(at + 1, words) }
  model
}

// It keeps all the ways side by side, so it's only for scripts that have few, and has no limit.
pub fn outcome_of(source: [u8]) -> CommandResult {
  var models: List<Model> = [Model()]
  for at, words in words_by_line(source) {
    models = models.flat_map(model => model.ways_through(at + 1, words)) catch e {
      return rejection("line {at + 1}: {e.reason}{advice_on(words)}")
    }
  }

  model = models.first_where(way => way.error is not none) else likely_way(source)
  if model.start.is_empty() {
    return rejection("the script has no deck. Begin it with a line such as `deck AS 2H 3C`")
  }

  stdout = "The top card comes first. [AS] is face down, and ^AS is face up.\n\n"
    + "start: {counted(model.start.size, "card")}\n{picture(model.start)}{model.shown}"
  if model.error is some(error) { return rejection(error, stdout) }

  verdict = if model.reveals == 0 {
    "Every move is possible, but there's no reveal to check.\n"
  } else {
    "The trick works: {counted(model.reveals, "reveal")} checked.\n"
  }

  tried = if model.choices.is_empty() {
    ""
  } else {
    "Tried {counted(models.size, "way")} of choosing.\n"
  }

  CommandResult { stdout: stdout + tried + verdict, stderr: model.warnings.values().join("") }
}
