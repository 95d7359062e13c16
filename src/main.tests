// Tests the command line and the help. The tests of what the command says to a script are in
// cases/.
import server/scenarios { CommandResult, run_command, start_command }
import ./cases/helpers { three_cards, three_cards_shown }

with scenarios

// The real main is installed on a simulated machine, beside a script in the file `trick`.
fn with_tool(scene: fn()) {
  scenarios.run(main, autostart: false, files: [("trick", three_cards)], scene)
}

test "the command line names the script" {
  with_tool(() => {
    expect run_command("trick") == CommandResult {
      stdout: three_cards_shown + "Every move is possible, but there's no reveal to check.\n",
    }

    expect run_command("x")
      == CommandResult { exit_code: 2, stderr: "cardcheck: \"x\": no such file or folder\n" }
    expect run_command("").exit_code == 2
    expect run_command("--help").stdout.contains("turnover 2")
  })
}

test "the whole help is printed" {
  option = each("--help", "-h")
  with_tool(() => {
    outcome = run_command(option)
    expect outcome.exit_code == 0 and outcome.stderr == ""
    expect outcome.stdout.starts_with("usage: cardcheck SCRIPT\nChecks a card trick, ")
    expect outcome.stdout.ends_with("\n  -h, --help\n")
  })
}

test "a reader that goes away ends the command with 141" {
  arguments = each("trick", "--help")
  with_tool(() => {
    process = start_command(arguments)
    process.close_output()
    expect process.wait_for_exit(1m) == 141
  })
}
