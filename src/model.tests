// Compares the whole command with a model that handles one card at a time, as a hand would. The
// model is written from the spec and README.md, and shares no code with the program.
import server/scenarios { CommandResult, run_command }
import ./main

// There are few cards, so that decks have duplicates and a guess is often right.
table Sample | code: Str | words: Str {
  ace        | "AS"      | "the ace of spades"
  ten        | "10H"     | "the ten of hearts"
  seven      | "7D"      | "the seven of diamonds"
  king       | "KC"      | "the king of clubs"
  joker      | "JK"      | "a joker"
}

data Held { sample: Sample, is_up: Bool }

// `peek` reveals the card that's really there, so that tricks often run to their end.
type Action = cut(u8) | turnover(u8) | peek(u8) | guess(u8, Sample, is_up: Bool?) | comment

// What the script says so far, and what the command should do with it.
type Model {
  hand: List<Held>,
  script: List<Text>,
  stdout: Text,
  error: Text? = none,
  reveals: Int = 0,
}

fn written(sample: Sample, is_up: Bool?) -> Text {
  match is_up {
    none => "{sample.code}"
    some(true) => "^{sample.code}"
    some(false) => "[{sample.code}]"
  }
}

fn named(sample: Sample) -> Text { "{sample.words} ({sample.code})" }

fn side(is_up: Bool) -> Str {
  if is_up { "face up" } else { "face down" }
}

fn counted(count: Int, noun: Str) -> Text {
  if count == 1 { "1 {noun}" } else { "{count} {noun}s" }
}

fn picture(hand: [Held]) -> Text {
  var text = ""
  for at, held in hand {
    if at % 10 == 0 {
      text += "  " + "{at + 1}".pad_start("{hand.size}".size) + " | "
    }

    cell = written(held.sample, held.is_up)
    text += if at % 10 == 9 or at == hand.size - 1 { cell + "\n" } else { cell.pad_end(6) }
  }

  text + "\n"
}

fn Model.new(hand: [Held]) -> Model {
  Model {
    hand,
    script: ["deck " + hand.map(held => written(held.sample, held.is_up)).join(" ")],
    stdout: "The top card comes first. [AS] is face down, and ^AS is face up.\n\n"
      + "start: {counted(hand.size, "card")}\n{picture(hand)}",
  }
}

// Reaches every card, and one past the bottom.
fn Model.number(self, drawn: u8) -> Int { Int(drawn) % (@hand.size + 1) + 1 }

fn Model.only_holds(self) -> Text { "since the deck holds only {counted(@hand.size, "card")}" }

fn Model.lift(edit self, count: Int, is_turnover: Bool) -> Text? {
  if count > @hand.size { return "can't lift {count} cards, {@only_holds()}" }

  var pile = List<Held>()
  for _ in 0..count {
    top = @hand.remove(0)
    if is_turnover { pile.insert(0, Held { ..top, is_up: not top.is_up }) } else { @hand.push(top) }
  }

  @hand = pile + @hand
  none
}

fn Model.look(edit self, position: Int, sample: Sample, is_up: Bool?) -> Text? {
  @reveals += 1
  if position > @hand.size { return "there's no position {position}, {@only_holds()}" }

  held = @hand[position - 1]
  if held.sample != sample {
    return "expected {named(sample)} at position {position}, but found {named(held.sample)}"
  }

  if is_up != (not held.is_up) { return none }
  "expected {named(sample)} to be {side(not held.is_up)} at position {position}, "
    + "but it's {side(held.is_up)}"
}

fn Model.act(edit self, action: Action) {
  (line, error) = match action {
    :cut(drawn) => ("cut {@number(drawn)}", @lift(@number(drawn), false))
    :turnover(drawn) => ("turnover {@number(drawn)}", @lift(@number(drawn), true))
    :peek(drawn) => {
      at = Int(drawn) % @hand.size
      Held { sample, is_up } = @hand[at]
      ("reveal {at + 1} {written(sample, is_up)}", @look(at + 1, sample, is_up))
    }
    :guess(drawn, sample, is_up) =>
      ("reveal {@number(drawn)} {written(sample, is_up)}", @look(@number(drawn), sample, is_up))
    :comment => {
      @script.push("# cut 1")
      return
    }
  }

  @script.push(line)
  if @error is not none { return }
  if error is some(reason) {
    @error = "cardcheck: line {@script.size}: {reason}\n"
  } else {
    @stdout += "line {@script.size}: {line}\n{picture(@hand)}"
  }
}

fn Model.outcome(self) -> CommandResult {
  if @error is some(stderr) {
    return CommandResult { exit_code: 1, stdout: @stdout, stderr }
  }

  verdict = if @reveals == 0 {
    "Every move is possible, but there's no reveal to check.\n"
  } else {
    "The trick works: {counted(@reveals, "reveal")} checked.\n"
  }

  CommandResult { stdout: @stdout + verdict }
}

test "the command does what a hand would" (top: Held, rest: List<Held>, actions: List<Action>)
    with scenarios {
  var model = Model([top] + rest)
  for action in actions { model.act(action) }
  scenarios.run(main.main, autostart: false, () => {
    expect run_command("-", input: model.script.join("\n")) == model.outcome()
  })
}
