// The command itself. This is the only module that reads or prints anything.
import cli
import io
import system
import ./copies { Doubled, copies_of, doubled_cards, reveals_a_doubled_card }
import ./display
import ./meaning { can_happen, is_next_fault, likely_way_from, way_picked }
import ./rehearsal { rehearse }
import ./script
import ./splitting { plain_text }
import ./trick { Picking, Trick }
import ./ways { all_ways, cannot_go_wrong, first_ways_work, is_first_failure }

const max_ways = 1_000_000

// A reader such as `head` may stop early. As other commands do, this one then ends quietly.
const closed_pipe_exit_code: u8 = 141

// Checks a card trick, and prints the deck after each step. A script looks like this:
//
//     deck AS 2S ^QH 4S  # top card first, face down unless marked with ^
//     cut 1              # move the top card to the bottom
//     turnover 2         # flip the top two cards as one block
//     reveal 1 QH        # the top card has to be the queen of hearts
//     choose a 1..all-1  # the spectator picks a number, and every pick is checked
//     cut a+1            # a number may be a sum
//
// End a choice with `say 2` to see the decks for that pick, if the trick works.
//
// Exits with 0 if the trick works, 1 if its script has a fault, and 2 if it couldn't be checked.
data Options {
  file: cli.FileOrDash,  // the trick to check, or - for standard input
}

Options is cli.Cli { file as "SCRIPT" }

fn main() -> u8 {
  // The command doesn't give up before reading, unless the command line or the opening fails.
  claim cli.read<Options> called
  claim after cli.read<Options> returned _ { io.reader_or_stdin called }
  claim after io.reader_or_stdin returned _ { io.Reader.read_all called }

  // The trick that's checked comes from all the lines of all that was read.
  claim before script.parse_lines(texts) {
    last io.Reader.read_all returned input and texts == plain_text(input).lines()
  }

  claim before check(checked) {
    last script.parse_lines returned parsed and identical(checked, parsed)
  }

  claim check.calls.size <= 1

  // A script that's well formed is checked, and one that isn't is refused at its line.
  claim after io.Reader.read_all returned _ { script.parse_lines called }
  claim after script.parse_lines returned _ { check called }
  claim after script.parse_lines failed problem {
    result == 1 and if problem is :malformed(number, why) { reject(number, why) called }
  }

  // Apart from --help, the command exits with 0 only if the check passed.
  claim if result == 0 { check returned 0 or show_help returned 0 }
  claim every check returned exit_code { result == exit_code }
  claim never uses Stdout except [check, show_help, cli.read, cli.report]

  // Whatever the command line asks for, output that's lost has its own exit codes.
  claim if result == 0 { io.write_stdout returned _ }
  claim if io.write_stdout failed _ { result is 2 | 141 }

  // Nothing prints without checking the write, or ends the command ahead of that.
  claim Console.line never called and Console.print never called
  claim Exit.quit never called

  options = cli.read<Options>("cardcheck", prints_help: false) catch e {
    return if e.reason is :help { show_help(e.help) } else { cli.report(e) }
  }

  source = io.reader_or_stdin(options.file.path()).read_all() catch e { return report(2, "{e}") }
  trick = script.parse(source) catch e {
    return match e {
      :malformed(line_number, reason) => reject(line_number, reason)
      :no_deck => report(1, "the script has no deck. Begin it with a line such as `deck AS 2H 3C`")
    }
  }

  check(trick) catch e { report_lost_output(e) }
}

// std/cli could print the help itself, but the command would then exit with 101 if it was lost.
fn show_help(lines: [LogLine]) -> u8 {
  io.write_stdout(lines.map(line => "{line}\n").join("")) catch e { return report_lost_output(e) }
  0
}

fn report_lost_output(error: io.Error) -> u8 {
  if error.reason is :closed { return closed_pipe_exit_code }
  report(2, "the output is incomplete: {error}")
}

fn check(trick: Trick) -> u8 {
  spec count = all_ways(trick).size
  spec all_work = first_ways_work(trick, count)
  spec is_too_many = count > 1_000_000 and first_ways_work(trick, 1_000_000)
  spec likely_way = likely_way_from(trick, [])

  claim if succeeds {
    result
      == if is_too_many {
        2
      } else if all_work and likely_way.size == trick.lines.size {
        0
      } else {
        1
      }
  }

  // A trick never passes if the spectator could make it go wrong.
  claim if succeeds and result == 0 { cannot_go_wrong(trick) }

  // Nor does it pass in silence if a reveal could have matched another copy of its card.
  claim if succeeds and result == 0 { (Log.line called) == reveals_a_doubled_card(trick) }

  // Just one way is shown: the likely one if they all work, and otherwise the first that fails.
  claim show_way.calls.size == if is_too_many { 0 } else { 1 }
  claim before show_way(shown, picking, ways_tried) {
    way = way_picked(trick, picking)
    identical(shown, trick)
      and if all_work {
        way == likely_way
          and if trick.has_choice() { ways_tried == count } else { ways_tried is none }
      } else {
        is_first_failure(trick, way, 1_000_000)
      }
  }

  claim fails == (show_way failed _)
  claim never uses Stdout except [show_way]

  proof ways.no_way_is_skipped(trick)
  proof ways.lowest_way_is_first(trick)
  proof ways.likely_way_is_first_without_say(trick)

  // With no choice there's just one way, which is checked as it's shown.
  if not trick.has_choice() { return show_way(trick, :lowest_after([]), none) }

  match ways.try_all(trick, max_ways) {
    :all_work(count) => show_way(trick, :likely, count)
    :first_failure(way) => show_way(trick, :lowest_after(way), none)
    :too_many => report(
      2,
      "the trick has more than {max_ways.with_commas()} ways of choosing, which is too many to check",
    )
  }
}

// Prints the way that begins with these numbers and goes on by `picking`, and how it ends.
fn show_way(trick: Trick, picking: Picking, ways_tried: Int?) -> u8 {
  proved require if picking is :lowest_after(begun) { can_happen(trick, begun) }
  proved require if picking is :likely { cannot_go_wrong(trick) }
  spec way = way_picked(trick, picking)

  // Whatever `say` has, the spectator really could pick the numbers that are shown.
  claim can_happen(trick, way)

  // The starting deck is written first. Then comes each step that works, once and in order, with
  // the deck that it really left. The verdict is last, and only if they all work.
  claim before io.write_stdout(text) {
    done = io.write_stdout.calls.size
    if done <= way.size {
      text == display.shown_after(trick, way, done)
    } else {
      way.size == trick.lines.size and text == display.verdict(trick, ways_tried).bytes
    }
  }

  // A way that works is shown to its end.
  claim if succeeds and way.size == trick.lines.size {
    result == 0 and io.write_stdout.calls.size == trick.lines.size + 2 and report never called
  }

  // Then each doubled card that it reveals gets a warning. No other way has any.
  claim if succeeds and result == 0 { (Log.line called) == reveals_a_doubled_card(trick) }
  claim if succeeds and result == 0 {
    every line in trick.lines {
      if line.step is :reveal(wanted) and copies_of(trick, wanted.card) > 1 {
        any warn(doubled) returned _ { doubled.card == wanted.card }
      }
    }
  }

  claim before warn(doubled) {
    way.size == trick.lines.size
      and io.write_stdout.calls.size == trick.lines.size + 2
      and copies.is_true_of(doubled, trick)
  }

  // A way that fails is shown up to its first fault, which is reported at that step's line.
  claim if succeeds and way.size != trick.lines.size { result == 1 and reject called }

  claim before display.explain(fault, deck_size) {
    steps_shown() == way.size
      and is_next_fault(trick, way, fault)
      and deck_size == trick.start.cards.size
  }

  claim before reject(line_number, _) { trick.lines.get(steps_shown())?.number == line_number }
  claim before reject(_, reason) {
    last display.explain returned words
      and reason.bytes == words.bytes + display.choices_named(trick, way)
  }

  // The error says that every way works if they all do, and never otherwise.
  claim before reject(_, reason) {
    reason.starts_with("every way works") == cannot_go_wrong(trick)
  }

  // Lost output never goes unnoticed.
  claim fails == (io.write_stdout failed _)
  claim never uses Stdout except [io.write_stdout]

  io.write_stdout(display.opening(trick.start))
  outcome = rehearse(trick, picking, (taken, deck) => {
    io.write_stdout(display.after_line(trick.lines[taken.at], taken.number, deck))
  })

  if outcome.fault is some(fault) {
    reason =
      display.explain(fault, trick.start.cards.size) + display.choices_made(trick, outcome.way)
    return reject(trick.lines[outcome.way.size].number, reason)
  }

  io.write_stdout(display.verdict(trick, ways_tried))
  for doubled in doubled_cards(trick) { warn(doubled) }
  0
}

// The first write is the starting deck.
spec fn steps_shown() -> Int { io.write_stdout.calls.size - 1 }

// A warning that can't be written is lost, and the trick still passes.
fn warn(doubled: Doubled) {
  Log.line("cardcheck: warning: {system.unquoted_line(display.warning(doubled))}")
}

fn reject(line_number: Int, reason: Str) -> u8 { report(1, "line {line_number}: {reason}") }

// A message may quote the script, so its control characters are escaped.
fn report(exit_code: u8, message: Str) -> u8 {
  io.report(exit_code, "cardcheck: {system.unquoted_line(message)}")
}
