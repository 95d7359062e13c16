// A trick, its steps, and the faults that they can have.
//
// A way is written as a list with a number for each step that works. For a choice that's the number
// that the spectator picked, and for any other step it's what its sum came to. meaning.stet
// says how a way turns out, and rehearsal.stet is the code that does one.
import ./card { Card }
import ./deck { Deck, Facing, Placed }
import ./sum { Count, Sum }

pub type Step = cut(Sum) | turn_over(Sum) | reveal(Reveal) | choose(Choice)

// Either facing will do if there's none here.
pub data Reveal { position: Sum, card: Card, facing: Facing? = none }

// The name is spelled as its own line has it, and `likely` is the number after `say`.
pub data Choice { name: Text, low: Sum, high: Sum, likely: Count? = none }

// A step, with its line number and its words in the script. If its heading ends with the number
// that it came to, as in `(a+1 = 3)`, `heading_label` is what to call that.
pub data Line { number: Int, text: Text, heading_label: Text? = none, step: Step }

pub data Trick { start: Deck, lines: List<Line> }

pub fn Trick.has_choice(self) -> Bool { @lines.any(line => line.step is :choose(_)) }

// Which numbers the choices take in a rehearsal.
pub type Picking =
  | lowest_after(begun: [Int])  // the first steps take these numbers, and the rest their lowest
  | likely                      // each takes its number after `say`, or else its lowest

// Why a step doesn't work.
pub type Fault =
  | no_card(facing: Facing)
  | below_one(value: i128)
  | too_large(value: i128)
  | nothing_to_choose(low: Count, high: i128)
  | outside_range(likely: Count, low: Count, high: Count)
  | packet_too_large(count: Count)
  | past_the_bottom(position: Count)
  | wrong_card(position: Count, expected: Card, found: Card)
  | wrong_facing(position: Count, expected: Facing, found: Placed)
