// Reads the notation. README.md describes it.
import ./card { Card, run }
import ./deck { Deck, Facing, Placed }
import ./notation { Chosen }
import ./splitting { plain_text, words_of }
import ./sum { Amount, Count, Sum, Term }
import ./trick { Choice, Line, Reveal, Step, Trick }

part script/cards, script/choices, script/sums

pub type ScriptError = malformed(line_number: Int, reason: Text) | no_deck

// What's wrong with a line.
type Mistake { reason: Text }

// What a step's words can refer to. `names` has each name that's been chosen, in lower case.
type Scope { deck_size: Count, names: read Map<Text, Chosen> }

spec fn Scope.known(self) -> notation.Known {
  notation.Known { deck_size: @deck_size, names: SpecMap.of(@names) }
}

// Reads a whole script, or fails at its first malformed line.
pub fn parse(source: [u8]) -> Trick { parse_lines(plain_text(source).lines()) }

fn parse_lines(texts: [Str]) -> Trick {
  // The starting deck is all that the deck lines list.
  claim if succeeds { result.start.cards == notation.listed_cards(texts) }

  // Each other line with words becomes one step, in order, with its own number and its own words.
  claim if succeeds {
    result.lines.map(line => line.number) == notation.step_numbers(texts, texts.size)
  }

  claim if succeeds {
    every line in result.lines { notation.has_line(texts, line, result.start.cards.size) }
  }

  // No reveal is dropped or taken for a move, since a wrong trick could then pass.
  claim if succeeds {
    every at, text in texts {
      if words_of(text).first() is some(verb) and verb.lower_ascii() == "reveal" {
        any line in result.lines { line.number == at + 1 and line.step is :reveal(_) }
      }
    }
  }

  // A script is refused just if it has no deck or a malformed line, and then at the first.
  claim if succeeds {
    notation.first_lines_are_valid(texts, texts.size) and result.start.cards.size > 0
  }

  claim if fails :no_deck {
    every text in texts { words_of(text).is_empty() }
  }

  claim if fails :malformed(number, _) {
    1 <= number <= texts.size
      and notation.first_lines_are_valid(texts, number - 1)
      and not notation.is_valid_line(texts, number - 1)
  }

  var cards = List<Placed>(), lines = List<Line>(), names = Map<Text, Chosen>()
  for index, text in texts {
    invariant notation.first_lines_are_valid(texts, index)
    invariant cards == notation.listed_cards(texts[..index])
    invariant if cards.is_empty() {
      every earlier in texts[..index] { words_of(earlier).is_empty() }
    }

    invariant lines.map(line => line.number) == notation.step_numbers(texts, index)
    invariant identical(SpecMap.of(names), notation.names_chosen(texts, index))

    // The steps so far keep their meaning, since no card is added once there's a step.
    invariant every line in lines { notation.has_line(texts, line, cards.size) }

    number = index + 1
    words = words_of(text)
    keyword = words.first() else continue
    {
      if keyword.equals_no_case_ascii("deck") {
        if not lines.is_empty() { refuse("the whole deck has to come before the first step") }
        cards.append(parse_deck(words[1..]))
      } else {
        line = parse_step_line(number, words, cards.size, names)
        if line.step is :choose(_) {
          add_name(edit names, Chosen { at: lines.size, line_number: number, spelling: words[1] })
        }

        lines.push(line)
      }
    } catch Mistake { reason } {
      fail ScriptError.malformed(number, reason + stray_character_advice(words))
    }
  }

  if cards.is_empty() { fail ScriptError.no_deck }
  Trick { start: Deck(cards), lines }
}

fn parse_step_line(number: Int, words: [Str], card_count: Size, names: Map<Text, Chosen>) -> Line {
  proved require words.size >= 1

  // notation.names_chosen goes by a line's words, and parse_lines by its step. They agree.
  claim if succeeds {
    words.size >= 2 and (result.step is :choose(_)) == (words[0].lower_ascii() == "choose")
  }

  deck_size = Count.of(card_count)
    else refuse("expected the deck first, as in `deck AS 2H 3C`, but found `{words[0]}`")
  step = parse_step(words[0], words[1..], Scope { deck_size, names })
  Line { number, text: words.join(" "), heading_label: label_for(words[1]), step }
}

// This is a function for the sake of its claim. The proof of parse_lines needs that fact, and
// doesn't find it from an assignment in the loop.
fn add_name(edit names: Map<Text, Chosen>, chosen: Chosen) {
  from chosen
  spec key = chosen.spelling.lower_ascii()
  claim identical(SpecMap.of(names), SpecMap.of(old names).with_entry(key, chosen))

  names[chosen.spelling.lower_ascii()] = chosen
}

// No move changes the deck's size, so `all` and `bottom` can be turned into numbers here.
fn parse_step(keyword: Str, operands: [Str], scope: Scope) -> Step {
  claim succeeds == (notation.step_of(keyword, operands, scope.known()) is not none)
  claim if succeeds { notation.step_of(keyword, operands, scope.known()) == result }

  match keyword.lower_ascii() {
    "cut" => {
      [word] = operands else refuse("a cut takes one number, as in `cut 3`")
      :cut(parse_operand(word, "a number of cards", scope))
    }
    "turnover" => {
      [word] = operands else refuse("a turnover takes one number or `all`, as in `turnover 3`")
      :turn_over(parse_operand(word, "a number of cards or `all`", scope))
    }
    "reveal" => {
      [position, word] =
        operands else refuse("a reveal takes a position and a card, as in `reveal 3 QH`")
      (card, facing) = parse_card(word)
      :reveal(Reveal { position: parse_position(position, scope), card, facing })
    }
    "choose" => parse_choice(operands, scope)
    else => refuse("expected deck, choose, cut, turnover or reveal, but found `{keyword}`")
  }
}

// A heading gives its step's number, unless the line already says so plainly.
fn label_for(word: Str) -> Text? {
  claim result == notation.label_of(word)

  is_plain =
    is_number(word) or ["all", "top", "bottom"].any(plain => word.equals_no_case_ascii(plain))
  if is_plain { none } else { "{word}" }
}

fn refuse(reason: Str) -> never { fail Mistake { reason } }

// The notation is all visible ASCII. Any other character may not show, or may look like a letter,
// so a line that has one can seem right. Returns a sentence to add to its error, or else "".
fn stray_character_advice(words: [Str]) -> Text {
  stray = words.join("").chars.first_where(char => char is not '!'..='~') else return ""

  // UTF-16 is full of zero bytes, and U+FFFD stands for bytes that aren't UTF-8.
  if stray is '\u{0}' | '\u{FFFD}' { return ". Check that the script is saved as UTF-8" }

  code = Int(stray).hex(4).upper_ascii()
  ". Retype the line, since it has a character that isn't in the notation (U+{code})"
}
