// theater COMMAND SCRIPT
//
// Reads a script, plans its scene changes, and prints the plan or the view from the audience.
import cli
import io
import system
import terminal
import ./cue_sheet
import ./order
import ./performance { Performance }
import ./player
import ./rig { Rig }
import ./script
import ./seat { Viewpoint }
import ./show { Show }
import ./theater { Theater }
import ./view { Artwork, Ink }

// Plans and plays the scene changes of a clockwork toy theater.
data Options {
  effort: Effort = order.usual_effort,  // how many arrangements a search may try
  color: When = :auto,                  // whether to draw in color
  command: Command,
}

type Command =
  | plan(script: cli.File)         // print the cue sheet
  | show(script: cli.File, Still)  // draw each scene
  | play(script: cli.File, Tempo)  // play the whole show

data Still {
  at: Tick?,    // draw just this tick
  seat: Text?,  // look from one of the script's seats
}

data Tempo {
  tick: Duration = 60ms,  // how long a tick lasts
  seat: Text?,            // look from one of the script's seats
}

type Effort = Int where it >= 1
type Tick = Int where it >= 0
type When = auto | on | off

Options is cli.Cli { color as "--color", command as "COMMAND" }
Still is cli.Cli { at as "--at TICK", seat as "--seat NAME" }
Tempo is cli.Cli { tick as "--tick TIME", seat as "--seat NAME" }

table Failure | exit_code: u8 {
  unplayable  | 1
  bad_input   | 2
  lost_output | 3
}

data Stop { failure: Failure, message: Text }

// A file that isn't text is refused as that, even if it has a mistake on an earlier line.
fn read_script(path: Path) -> Theater {
  var reader = script.Reader(), first_mistake: script.Mistake? = none
  io.reader(path).each_line(bytes => {
    line = bytes.utf8() else fail io.error(path, :not_utf8)
    if first_mistake is none {
      reader.read_line(line) catch mistake { first_mistake = mistake }
    }
  })

  if first_mistake is some(mistake) { fail mistake }
  reader.finish()
}

fn load(file: cli.File) -> Rig {
  described = read_script(file.path()) catch e {
    message = match e {
      io.Error(error) => "{error}"
      script.Mistake(mistake) => "{file.text()}:{mistake.line}: {mistake.message}"
    }

    fail Stop { failure: :bad_input, message }
  }

  Rig(described) catch e {
    fail Stop { failure: :unplayable, message: "{e.piece} would hit the curtain as it turns" }
  }
}

fn plan_show(built: Rig, effort: Int) -> Show {
  show.plan(built, effort) catch e {
    fail Stop { failure: :unplayable, message: cue_sheet.unplayable_text(built, e) }
  }
}

fn print(text: [u8]) {
  io.with_stdout(add => add(text)) catch e { fail lost_output(e) }
}

fn lost_output(error: io.Error) -> Stop {
  Stop { failure: :lost_output, message: "the output is incomplete: {error}" }
}

fn choose_ink(color: When) -> Ink {
  if color is :off { return :plain }
  match terminal.palette(:output) {
    :true_color => :true_color
    :ansi256 => :ansi256
    :plain | :no_color | :ansi16 => if color is :on { :true_color } else { :plain }
  }
}

fn choose_viewpoint(described: Theater, command: Command) -> Viewpoint {
  name = match command {
    :show(_, Still { seat: some(wanted), .. }) | :play(_, Tempo { seat: some(wanted), .. }) =>
      wanted
    else => return seat.straight_on
  }

  described.seats.first_where(it => it.name == name)?.viewpoint
    else fail Stop { failure: :bad_input, message: "the script has no seat named {name}" }
}

fn print_stills(planned: Show, at: Tick?, artwork: Artwork) {
  if at is some(tick) and tick >= planned.ticks() {
    fail Stop { failure: :bad_input, message: "the show's last tick is {planned.ticks() - 1}" }
  }

  ticks: List<Int> = if at is some(tick) {
    [tick]
  } else {
    planned.acts.map(act => act.scene_start)
  }

  var playing = Performance(planned, artwork)
  for tick in ticks {
    playing.run_to(tick)
    print(playing.frame())
  }
}

fn play(planned: Show, tick_time: Duration, artwork: Artwork) {
  player.play(planned, artwork, tick_time) catch e {
    fail match e {
      player.TerminalTooSmall(needed) => Stop {
        failure: :bad_input,
        message: "this show needs a terminal of {needed.columns} columns and {needed.rows} rows",
      }
      io.Error(error) => lost_output(error)
    }
  }
}

fn run(options: Options) {
  // The cue sheet may ask for a larger effort, so all of it has to reach the planner.
  claim before show.plan(_, effort) { effort == options.effort }

  built = load(match options.command {
    :plan(file) | :show(file, _) | :play(file, _) => file
  })

  viewpoint = choose_viewpoint(built.theater, options.command)
  planned = plan_show(built, options.effort)
  match options.command {
    :plan(_) => cue_sheet.write(planned, part => print(part))
    :show(_, still) =>
      print_stills(planned, still.at, Artwork(built, choose_ink(options.color), viewpoint))
    :play(_, tempo) =>
      play(planned, tempo.tick, Artwork(built, choose_ink(options.color), viewpoint))
  }
}

pub fn main() -> u8 {
  options = cli.read<Options>("theater") catch e { return cli.report(e) }
  run(options) catch stop {
    return io.report(stop.failure.exit_code, "theater: {system.unquoted_line(stop.message)}")
  }

  0
}
