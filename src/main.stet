// theater COMMAND SCRIPT
//
// Reads a script, plans its scene changes, and prints the plan or the view from the audience.
import cli
import io
import system
import ./cue_sheet
import ./rig { Rig }
import ./script
import ./show { Show }

// Plans and plays the scene changes of a clockwork toy theater.
data Options {
  effort: Effort = 20_000,  // how many arrangements a search may try
  command: Command,
}

type Command =
  | plan(script: cli.File)  // print the cue sheet

type Effort = Int where it >= 1

Options is cli.Cli { command as "COMMAND" }

table Failure | exit_code: u8 {
  unplayable  | 1
  bad_input   | 2
  lost_output | 3
}

data Stop { failure: Failure, message: Text }

fn load(file: cli.File) -> Rig {
  text = io.read_text(file.path()) catch e { fail Stop { failure: :bad_input, message: "{e}" } }
  described = script.parse(text) catch mistake {
    fail Stop { failure: :bad_input, message: "{file.text()}:{mistake.line}: {mistake.message}" }
  }

  Rig(described) catch e {
    fail Stop { failure: :unplayable, message: "{e.piece} would hit the curtain as it turns" }
  }
}

fn plan_show(built: Rig, effort: Int) -> Show {
  show.plan(built, effort) catch e {
    fail Stop { failure: :unplayable, message: cue_sheet.unplayable_text(built, e) }
  }
}

fn print(text: Str) {
  io.with_stdout(add => add(text)) catch e {
    fail Stop { failure: :lost_output, message: "the output is incomplete: {e}" }
  }
}

fn run(options: Options) {
  match options.command {
    :plan(file) => {
      built = load(file)
      print(cue_sheet.text(plan_show(built, options.effort)))
    }
  }
}

fn main() -> u8 {
  options = cli.read<Options>("theater") catch e { return cli.report(e) }
  run(options) catch stop {
    return io.report(stop.failure.exit_code, "theater: {system.unquoted_line(stop.message)}")
  }

  0
}
