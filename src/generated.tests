// Compares the whole command with the model in model.tests, on generated and damaged scripts.
import server/scenarios { run_command }
import ./main
import ./model { Model, outcome_of, written }

fn expect_agreement(source: [u8]) { expect run_command("-", input: source) == outcome_of(source) }

// There are few cards, so that decks have duplicates and a guess is often right.
table Sample | code: Str {
  ace        | "AS"
  ten        | "10H"
  seven      | "7D"
  king       | "KC"
  joker      | "JK"
}

data Dealt { sample: Sample, is_up: Bool }

// `peek` reveals the card that's really there, so that tricks often run to their end.
type Action = cut(u8) | turnover(u8) | peek(u8) | guess(u8, Sample, is_up: Bool?) | comment

// A script that's being written. The model follows along, to say where the cards are.
type Draft { lines: List<Text> = [], model: Model = Model() }

fn Draft.add(edit self, line: Str) {
  @lines.push(line)
  @model.read_line(@lines.size, line.words().map(word => "{word}"))
}

// Reaches every card, and one past the bottom.
fn Draft.number(self, drawn: u8) -> Int { Int(drawn) % (@model.hand.size + 1) + 1 }

fn Draft.act(edit self, action: Action) {
  match action {
    :cut(drawn) => @add("cut {@number(drawn)}")
    :turnover(drawn) => @add("turnover {@number(drawn)}")
    :peek(drawn) => {
      at = Int(drawn) % @model.hand.size
      @add("reveal {at + 1} {written(@model.hand[at].code, @model.hand[at].is_up)}")
    }
    :guess(drawn, sample, is_up) => @add("reveal {@number(drawn)} {written(sample.code, is_up)}")
    :comment => @lines.push("# cut 1")
  }
}

test "the command does what a hand would" (top: Dealt, rest: List<Dealt>, actions: List<Action>)
    with scenarios {
  var draft = Draft {}
  draft.add("deck " + ([top] + rest).map(card => written(card.sample.code, card.is_up)).join(" "))
  for action in actions { draft.act(action) }
  scenarios.run(main.main, autostart: false, () => expect_agreement(draft.lines.join("\n")))
}

// A trick that works, and has every part of the notation.
const whole =
  "deck AS ^10H\ndeck [JK] 2C..5C # x\ncut 2\r\nreveal top JK\nturnover all\nreveal bottom ^JK\n"

// `whole`, with up to `count` of its bytes replaced.
fn damaged(at: Int, count: Int, new_bytes: [u8]) -> List<u8> {
  concat([whole.bytes[..at], new_bytes, whole.bytes[min(at + count, whole.size)..]])
}

test "any one slip of the keyboard gets the model's answer" with scenarios {
  expect outcome_of(whole).exit_code == 0
  key = each("", " ", "\n", "#", "0", "1", "S", ".", "^", "]")
  scenarios.run(main.main, autostart: false, () => {
    for at in 0..whole.size {
      for count in 0..=1 { expect_agreement(damaged(at, count, key)) }
    }
  })
}

test "a script that's cut short gets the model's answer" with scenarios {
  scenarios.run(main.main, autostart: false, () => {
    for size in 0..whole.size { expect_agreement(whole.bytes[..size]) }
  })
}

test "any bytes in a script get the model's answer" (position: u16, count: u8, new_bytes: List<u8>)
    with scenarios {
  source = damaged(Int(position) % whole.size, count, new_bytes)
  scenarios.run(main.main, autostart: false, () => expect_agreement(source))
}
