// Runs the real main on a simulated machine, for main.tests and the tests in this folder.
import server/scenarios { CommandResult, run_command, start_command }
import /src/main

// A semicolon stands for a new line. So it does for `expect_sheet`, `first_change` and
// `expect_drawn`.
pub fn lines(text: Str) -> Text { text.replace(";", "\n") }

pub fn with_script(text: Str, scene: fn()) { with_settings(text, [], scene) }

pub fn with_settings(text: Str, settings: [Str], scene: fn()) {
  scenarios.run(main.main, autostart: false, settings, files: [("in", text)], scene)
}

// A terminal adds a CR to each line, which this takes out again.
pub fn run_on_terminal(arguments: Str) -> CommandResult {
  process = start_command(arguments, has_terminal: true)
  exit_code = process.wait_for_exit(1m) else panic("the command ends")
  CommandResult { exit_code, stdout: process.terminal_output().replace("\r\n", "\n") }
}

pub fn refusal(exit_code: u8, message: Str) -> CommandResult {
  CommandResult { exit_code, stderr: "theater: {message}\n" }
}

pub fn expect_sheet(text: Str, sheet: Str) {
  with_script(lines(text), () => {
    expect run_command("plan in") == CommandResult { stdout: sheet }
  })
}

// Returns the line of the cue sheet that heads its first change.
pub fn first_change(text: Str) -> Text {
  var heading = ""
  with_script(lines(text), () => {
    planned = run_command("plan in")
    expect planned.exit_code == 0 and planned.stderr == ""
    heading = planned.stdout.lines()[2].trim()
  })

  heading
}

pub fn expect_drawn(text: Str, command: Str, frames: Str) {
  with_script(lines(text), () => {
    expect run_command(command) == CommandResult { stdout: frames }
  })
}

// A frame in which no motor is busy.
pub fn still(rows: [Str], caption: Str) -> Text {
  edge = "+{"-".repeat(rows[0].size)}+\n"
  "{edge}{rows.map(row => "|{row}|\n").join("")}{edge}{caption}\nA  idle\nB  idle\nC  idle\n\n"
}

// Each run of rows is given as its height, and its cells.
pub fn tall_still(runs: [(Int, Text)], caption: Str) -> Text {
  rows = runs.flat_map(((height, row)) => List.filled(height, row))
  still(rows.map(row => row[..]), caption)
}
