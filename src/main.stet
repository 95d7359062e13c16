// The command itself. This is the only module that reads or prints anything.
import cli
import io
import system
import ./copies { Doubled, copies_of, doubled_cards, reveals_a_doubled_card }
import ./display
import ./meaning { can_happen, is_next_fault, likely_way_from, way_picked }
import ./rehearsal { Rehearsal, rehearse }
import ./script
import ./splitting { plain_text }
import ./trick { Fault, Picking, Trick }
import ./ways { all_ways, cannot_go_wrong, first_ways_work, is_first_failure }

const max_ways = 1_000_000

// The limit that README.md gives. The claims use this and not max_ways on purpose: if they shared
// the code's number, a slip in it would change them too, and they'd still be proved.
const promised_ways = 1_000_000

// A reader such as `head` may stop early. As other commands do, this one then ends quietly.
const closed_pipe_exit_code: u8 = 141

// Checks a card trick, and prints the deck after each step. A script looks like this:
//
//     deck AS 2S ^QH 4S  # top card first, face down unless marked with ^
//     cut 1              # move the top card to the bottom
//     turnover 2         # flip the top two cards as one block
//     reveal 1 QH        # the top card has to be the queen of hearts
//     choose a 1..all-1  # the spectator picks a number, and every pick is checked
//     cut a+1            # a number may be a sum
//
// End a choice with `say 2` to see the decks for that pick, if the trick works.
//
// Exits with 0 if the trick works, 1 if its script has a fault, and 2 if it couldn't be checked.
data Options {
  file: cli.FileOrDash,  // the trick to check, or - for standard input
}

Options is cli.Cli { file as "SCRIPT" }

fn main() -> u8 {
  // The command doesn't give up before reading, unless the command line or the opening fails.
  claim cli.read<Options> called
  claim after cli.read<Options> returned _ { io.reader_or_stdin called }
  claim after io.reader_or_stdin returned _ { io.Reader.read_all called }

  // The trick that's checked comes from all the lines of all that was read.
  claim before script.parse_lines(texts) {
    last io.Reader.read_all returned input and texts == plain_text(input).lines()
  }

  claim before check(checked) {
    last script.parse_lines returned parsed and identical(checked, parsed)
  }

  claim check.calls.size <= 1

  // A script that's well formed is checked, and one that isn't is refused at its line.
  claim after io.Reader.read_all returned _ { script.parse_lines called }
  claim after script.parse_lines returned _ { check called }
  claim after script.parse_lines failed problem {
    result == 1 and if problem is :malformed(number, why) { reject(number, why) called }
  }

  // Apart from --help, the command exits with 0 only if the check passed.
  claim if result == 0 { check returned 0 or show_help returned 0 }
  claim every check returned exit_code { result == exit_code }
  claim never uses Stdout except [check, show_help, cli.read, cli.report]

  // Whatever the command line asks for, output that's lost has its own exit codes.
  claim if result == 0 { io.write_stdout returned _ }
  claim if io.write_stdout failed _ { result is 2 | 141 }

  // Nothing prints without checking the write, or ends the command ahead of that.
  claim Console.line never called and Console.print never called
  claim Exit.quit never called

  options = cli.read<Options>("cardcheck", prints_help: false) catch e {
    return if e.reason is :help { show_help(e.help) } else { cli.report(e) }
  }

  source = io.reader_or_stdin(options.file.path()).read_all() catch e { return report(2, "{e}") }
  trick = script.parse(source) catch e {
    return match e {
      :malformed(line_number, reason) => reject(line_number, reason)
      :no_deck => report(1, "the script has no deck. Begin it with a line such as `deck AS 2H 3C`")
    }
  }

  check(trick) catch e { report_lost_output(e) }
}

// std/cli could print the help itself, but the command would then exit with 101 if it was lost.
fn show_help(lines: [LogLine]) -> u8 {
  io.write_stdout(lines.map(line => "{line}\n").join("")) catch e { return report_lost_output(e) }
  0
}

fn report_lost_output(error: io.Error) -> u8 {
  if error.reason is :closed { return closed_pipe_exit_code }
  report(2, "the output is incomplete: {error}")
}

// Which of a trick's ways is shown.
type Showing =
  | only_way                     // it has no choice, so it's checked as it's shown
  | likely_way(ways_tried: Int)  // it has a choice, and all its ways work
  | first_failure(way: List<Int>)

fn Showing.picking(self) -> Picking {
  match self {
    :only_way => :lowest_after([])
    :likely_way(_) => :likely
    :first_failure(way) => :lowest_after(way)
  }
}

// What ends the output, if the way works.
fn Showing.verdict(self, trick: Trick) -> Text {
  :likely_way(ways_tried) = self else return display.success(trick)
  display.success_in_every_way(trick, ways_tried)
}

fn check(trick: Trick) -> u8 {
  claim if succeeds { result == exit_code_for(trick) }

  // A trick never passes if the spectator could make it go wrong.
  claim if succeeds and result == 0 { cannot_go_wrong(trick) }

  // Nor does it pass in silence if a reveal could have matched another copy of its card.
  claim if succeeds and result == 0 { (Log.line called) == reveals_a_doubled_card(trick) }

  // Just one way is shown, unless there are too many.
  claim show_way.calls.size == if has_too_many_ways(trick) { 0 } else { 1 }
  claim before show_way(shown, showing) { identical(shown, trick) and should_show(trick, showing) }
  claim fails == (show_way failed _)
  claim never uses Stdout except [show_way]

  // A pass is always printed, and lost output is a failure.
  claim if succeeds and result == 0 { io.write_stdout returned _ }
  claim fails == (io.write_stdout failed _)

  proof ways.no_way_is_skipped(trick)
  proof ways.lowest_way_is_first(trick)
  proof ways.likely_way_is_first_without_say(trick)

  if not trick.has_choice() { return show_way(trick, :only_way) }

  match ways.try_all(trick, max_ways) {
    :all_work(count) => show_way(trick, :likely_way(count))
    :first_failure(way) => show_way(trick, :first_failure(way))
    :too_many => report(
      2,
      "the trick has more than {max_ways.with_commas()} ways of choosing, which is too many to check",
    )
  }
}

spec fn exit_code_for(trick: Trick) -> Int {
  if has_too_many_ways(trick) { return 2 }
  if all_ways_work(trick) and likely_way_from(trick, []).size == trick.lines.size { 0 } else { 1 }
}

spec fn has_too_many_ways(trick: Trick) -> Bool {
  all_ways(trick).size > promised_ways and first_ways_work(trick, promised_ways)
}

spec fn all_ways_work(trick: Trick) -> Bool { first_ways_work(trick, all_ways(trick).size) }

// The way to show is the first that fails. If none does, it's the likely one, with the count of
// ways if there's a choice.
spec fn should_show(trick: Trick, showing: Showing) -> Bool {
  way = way_picked(trick, showing.picking())
  if not all_ways_work(trick) { return is_first_failure(trick, way, promised_ways) }
  if way != likely_way_from(trick, []) { return false }
  if not trick.has_choice() { return showing is :only_way }
  showing is :likely_way(ways_tried) and ways_tried == all_ways(trick).size
}

// Prints a way, and then its fault or the trick's warnings. Returns the exit code.
fn show_way(trick: Trick, showing: Showing) -> u8 {
  proved require if showing is :first_failure(numbers) { can_happen(trick, numbers) }
  proved require if showing is :likely_way(_) { cannot_go_wrong(trick) }
  spec way = way_picked(trick, showing.picking())
  spec works = way.size == trick.lines.size

  // The output is this way, once.
  claim print_way.calls.size == 1
  claim before print_way(printed, which) { identical(printed, trick) and which == showing }
  claim fails == (io.write_stdout failed _)
  claim never uses Stdout except [print_way]

  // After it, a way that works gets its warnings. No other way has any.
  claim if succeeds and works {
    result == 0 and warn_of_copies called and report never called
  }

  claim before warn_of_copies(passed) {
    print_way returned _ and works and identical(passed, trick)
  }

  claim never uses warn except [warn_of_copies]

  // A way that fails gets its error instead.
  claim if succeeds and not works { result == 1 and report_fault called }
  claim before report_fault(faulty, done, _) {
    print_way returned _ and identical(faulty, trick) and done == way
  }

  claim never uses reject except [report_fault]

  rehearsal = print_way(trick, showing)
  if rehearsal.fault is some(fault) { return report_fault(trick, rehearsal.way, fault) }

  warn_of_copies(trick)
  0
}

// Writes all of a trick's standard output.
fn print_way(trick: Trick, showing: Showing) -> Rehearsal {
  proved require if showing is :first_failure(numbers) { can_happen(trick, numbers) }
  spec way = way_picked(trick, showing.picking())
  spec works = way.size == trick.lines.size

  // Whatever `say` has, the spectator really could pick the numbers that are shown.
  claim can_happen(trick, way)

  // The result is the way that was printed, with a true fault if it stopped short.
  claim if succeeds { result.way == way and (result.fault is none) == works }
  claim if succeeds and result.fault is some(fault) { is_next_fault(trick, way, fault) }

  // The starting deck is written first. Then comes each step that works, once and in order, with
  // the deck that it really left. The verdict is last, and only if they all work.
  claim before io.write_stdout(text) {
    done = io.write_stdout.calls.size
    if done <= way.size {
      text == display.shown_after(trick, way, done)
    } else {
      works and text == showing.verdict(trick).bytes
    }
  }

  // None of that is left out, and lost output never goes unnoticed.
  claim if succeeds {
    io.write_stdout.calls.size == 1 + way.size + if works { 1 } else { 0 }
  }

  claim fails == (io.write_stdout failed _)
  claim never uses Stdout except [io.write_stdout]

  io.write_stdout(display.opening(trick.start))
  rehearsal = rehearse(trick, showing.picking(), (taken, deck) => {
    io.write_stdout(display.after_line(trick.lines[taken.at], taken.number, deck))
  })

  if rehearsal.fault is none { io.write_stdout(showing.verdict(trick)) }
  rehearsal
}

// Reports the fault in the step after `way`. The caller has to prove that it's true.
fn report_fault(trick: Trick, way: [Int], fault: Fault) -> u8 {
  proved require can_happen(trick, way) and is_next_fault(trick, way, fault)
  proved require if fault is :outside_range(_, _, _) { cannot_go_wrong(trick) }
  claim result == 1 and reject called

  // The error has that step's line, the fault's words and the choices made before it.
  claim before display.explain(explained, deck_size) {
    explained == fault and deck_size == trick.start.cards.size
  }

  claim before reject(line_number, _) { trick.lines.get(way.size)?.number == line_number }
  claim before reject(_, reason) {
    last display.explain returned words
      and reason.bytes == words.bytes + display.choices_named(trick, way)
  }

  // It says that every way works if they all do, and never otherwise.
  claim before reject(_, reason) {
    reason.starts_with("every way works") == cannot_go_wrong(trick)
  }

  reason = display.explain(fault, trick.start.cards.size) + display.choices_made(trick, way)
  reject(trick.lines[way.size].number, reason)
}

fn warn_of_copies(trick: Trick) {
  // Each doubled card that the trick reveals gets a warning, and each warning is true.
  claim (Log.line called) == reveals_a_doubled_card(trick)
  claim every line in trick.lines {
    if line.step is :reveal(wanted) and copies_of(trick, wanted.card) > 1 {
      any warn(doubled) returned _ { doubled.card == wanted.card }
    }
  }

  claim before warn(doubled) { copies.is_true_of(doubled, trick) }

  for doubled in doubled_cards(trick) { warn(doubled) }
}

// A warning that can't be written is lost, and the trick still passes.
fn warn(doubled: Doubled) {
  Log.line("cardcheck: warning: {system.unquoted_line(display.warning(doubled))}")
}

fn reject(line_number: Int, reason: Str) -> u8 { report(1, "line {line_number}: {reason}") }

// A message may quote the script, so its control characters are escaped.
fn report(exit_code: u8, message: Str) -> u8 {
  io.report(exit_code, "cardcheck: {system.unquoted_line(message)}")
}
