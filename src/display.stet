// What the magician sees: the deck after each step, and why a trick fails.
import ./copies { Doubled }
import ./deck { Deck, Placed }
import ./meaning { cards_after }
import ./trick { Fault, Line, Trick }

// Ten to a row makes a position easy to count to, and fits in 80 columns.
const cards_per_row = 10
const column_width = "[10H] ".size

const legend = "The top card comes first. [AS] is face down, and ^AS is face up.\n\n"

// What's shown once `count` of a way's steps are done: the last of them, with the deck it left.
pub spec fn shown_after(trick: Trick, way: [Int], count: Int) -> [u8] {
  if not 1 <= count <= min(way.size, trick.lines.size) { return start_shown(trick.start.cards) }
  step_shown(trick.lines[count - 1], way[count - 1], cards_after(trick, way[..count]))
}

spec fn start_shown(cards: [Placed]) -> [u8] {
  opaque

  noun = if cards.size == 1 { " card\n" } else { " cards\n" }
  legend.bytes
    + "start: ".bytes
    + decimal_with_commas(cards.size)
    + noun.bytes
    + picture(cards)
    + ['\n']
}

spec fn step_shown(line: Line, number: Int, cards: [Placed]) -> [u8] {
  opaque

  ending = if line.heading_label is some(label) {
    " (".bytes + label.bytes + " = ".bytes + signed_decimal(number) + [')']
  } else {
    []
  }

  "line {line.number}: {line.text}".bytes + ending + ['\n'] + picture(cards) + ['\n']
}

pub fn opening(start: Deck) -> Text {
  claim result.bytes == start_shown(start.cards)

  "{legend}start: {start.cards.size.with_noun("card", "cards")}\n{spread(start)}\n"
}

pub fn after_line(line: Line, number: Int, deck: Deck) -> Text {
  claim result.bytes == step_shown(line, number, deck.cards)

  ending = if line.heading_label is some(label) { " ({label} = {number})" } else { "" }
  "line {line.number}: {line.text}{ending}\n{spread(deck)}\n"
}

// What ends the output for a trick that has a choice, and works however it's made.
pub fn success_in_every_way(trick: Trick, ways_tried: Int) -> Text {
  "Tried {ways_tried.with_noun("way", "ways")} of choosing.\n{success(trick)}"
}

// The last line for a trick that works. One with no reveal mustn't look as if it had been checked.
pub fn success(trick: Trick) -> Text {
  reveals = trick.lines.count(line => line.step is :reveal(_))
  if reveals == 0 {
    return "Every move is possible, but there's no reveal to check.\n"
  }

  "The trick works: {reveals.with_noun("reveal", "reveals")} checked.\n"
}

pub fn warning(doubled: Doubled) -> Text {
  "line {doubled.line_number}: {doubled.card.code()} is in the deck "
    + "{doubled.count.with_commas()} times, and a reveal can't tell the copies apart"
}

pub fn explain(fault: Fault, deck_size: Size) -> Text {
  // Only a `say` number can be at fault in a trick that works.
  claim result.starts_with("every way works") == (fault is :outside_range(_, _, _))

  holds = "the deck holds only {deck_size.with_noun("card", "cards")}"
  match fault {
    :no_card(facing) => "the deck has no face-{facing.name} card"
    :below_one(value) => "the sum comes to {value}, but it has to be 1 or more"
    :too_large(value) => "the sum comes to {value}, which is too large to work with"
    :nothing_to_choose(_, high) if high < 1 =>
      "there's nothing to choose, since the range's end comes to {high}"
    :nothing_to_choose(low, high) => "there's nothing to choose, since {low} is above {high}"
    :outside_range(likely, low, high) =>
      "every way works, but you can't say {likely}, since the range is {low}..{high}"
    :packet_too_large(count) => "can't lift {count} cards, since {holds}"
    :past_the_bottom(position) => "there's no position {position}, since {holds}"
    :wrong_card(position, expected, found) =>
      "expected {expected.full_name()} at position {position}, but found {found.full_name()}"
    :wrong_facing(position, expected, found) =>
      "expected {found.card.full_name()} to be face {expected.name} at position {position}, "
        + "but it's face {found.facing.name}"
  }
}

// Each choice among a way's steps, in order and with its number, as in ", when a = 2, b = 1".
pub spec fn choices_named(trick: Trick, way: [Int]) -> [u8] {
  number = way.last() else return []
  earlier = choices_named(trick, way[..way.size - 1])
  some(:choose(choice)) = trick.lines.get(way.size - 1)?.step else return earlier
  lead = if earlier.size == 0 { ", when ".bytes } else { earlier + ", ".bytes }
  lead + choice.name.bytes + " = ".bytes + signed_decimal(number)
}

// What ends the error for a way that fails.
pub fn choices_made(trick: Trick, way: [Int]) -> Text {
  claim result.bytes == choices_named(trick, way)

  var text = ""
  for at, number in way {
    if trick.lines[at].step is :choose(choice) {
      text.add("{if text.is_empty() { ", when " } else { ", " }}{choice.name} = {number}")
    }
  }

  text
}

// How a card looks: its code, in brackets if it's face down and after a ^ if it's face up.
spec fn look(placed: Placed) -> [u8] {
  code = placed.card.code().bytes
  if placed.facing == :up { ['^'] + code } else { ['['] + code + [']'] }
}

// The row that begins after the first `at` cards. Each card but its last is padded to a column.
spec fn row_at(cards: [Placed], at: Int) -> [u8] {
  if not 0 <= at < cards.size { return [] }
  last = min(at + 10, cards.size) - 1
  label = signed_decimal(at + 1).pad_start(signed_decimal(cards.size).size, ' ')
  columns = cards[at..last].flat_map(column)
  "  ".bytes + label + " | ".bytes + columns + look(cards[last]) + ['\n']
}

spec fn column(placed: Placed) -> [u8] { look(placed).pad_end(6, ' ') }

spec fn first_rows(cards: [Placed], count: Int) -> [u8] {
  if count <= 0 {
    []
  } else {
    first_rows(cards, count - 1) + row_at(cards, (count - 1) * 10)
  }
}

// How a deck looks: every card, once and in order, with its facing.
spec fn picture(cards: [Placed]) -> [u8] { first_rows(cards, (cards.size + 9) / 10) }

// The cards in rows, each of which begins with the position of its first card.
fn spread(deck: Deck) -> Text {
  claim result.bytes == picture(deck.cards)

  position_width = "{deck.cards.size}".size
  var text = "", position = 1
  spec var rows = 0
  for row in deck.cards.chunks(cards_per_row) {
    invariant 0 <= rows <= (deck.cards.size + 9) / 10
      and position - 1 == min(rows * 10, deck.cards.size)
    invariant _rest.remaining() == deck.cards[position - 1..].chunks(10).remaining()
    invariant text.bytes == first_rows(deck.cards, rows)

    text.add("  {"{position}".pad_start(position_width)} | {cells(row)}\n")
    position += row.size
    spec rows += 1
  }

  text
}

fn cells(row: [Placed]) -> Text {
  claim if row.last() is some(last) {
    result.bytes == row[..row.size - 1].flat_map(column) + look(last)
  }

  var text = ""
  for at, placed in row {
    invariant if at < row.size { text.bytes == row[..at].flat_map(column) }
    invariant if at > 0 and at == row.size {
      text.bytes == row[..at - 1].flat_map(column) + look(row[at - 1])
    }

    cell = marked(placed)
    text.add(if at + 1 < row.size { cell.pad_end(column_width) } else { cell })
  }

  text
}

fn marked(placed: Placed) -> Text {
  claim result.bytes == look(placed)

  match placed.facing {
    :down => "[{placed.card.code()}]"
    :up => "^{placed.card.code()}"
  }
}
