// Each file in this folder has scripts on one subject, with what the command answers to them.
import server/scenarios { CommandResult, run_command }
import ../main

pub const legend = "The top card comes first. [AS] is face down, and ^AS is face up.\n\n"
pub const three_cards = "deck AS 2S ^QH\n"
pub const three_cards_shown = legend + "start: 3 cards\n  1 | [AS]  [2S]  ^QH\n\n"

// Runs the real main on a simulated machine, with a script as its standard input.
pub fn run_script(source: [u8]) -> CommandResult {
  var outcome = CommandResult {}
  scenarios.run(main.main, autostart: false, () => { outcome = run_command("-", input: source) })
  outcome
}
