// What the command does on a terminal.
import server/scenarios { run_command, start_command, write_file }
import ./helpers { run_on_terminal, with_script, with_settings }
import ./scripts { arcade, haunting }

test "on a terminal, play draws in place if there's room" with scenarios {
  with_script(haunting.replace("Dawn", "Dawn".repeat(50)), () => {
    fitting = start_command("play in --color off", has_terminal: true)
    expect fitting.wait_for_exit(1m) == 0
    drawn = fitting.terminal_output()
    expect drawn.count("\u{1b}[H") == 31 and not drawn.contains("Dawn".repeat(20))

    write_file("in", haunting.replace("opening 6 2", "opening 500 2"))
    cramped = start_command("play in --color off", has_terminal: true)
    expect cramped.wait_for_exit(1m) == 2
  })
}

// The terminal has 80 columns and 24 rows. A frame has a border, four captions and room to spare.
test "play needs a terminal that's just large enough, and says how large" with scenarios {
  with_script(
    haunting.replace("opening 6 2", "opening 77 17").replace("Dusk", "D".repeat(99)),
    () => {
      fitting = start_command("play in --color off --tick 0s", has_terminal: true)
      expect fitting.wait_for_exit(1m) == 0
      drawn = fitting.terminal_output()
      expect drawn.starts_with("\u{1b}[2J\u{1b}[H+") and drawn.count("\u{1b}[2J") == 1
      expect drawn.contains("tick 0, scene 1: {"D".repeat(62)}\u{1b}[K")

      for (opening, needed) in [
        ("78 17", "81 columns and 24 rows"),
        ("77 18", "80 columns and 25 rows"),
      ] {
        write_file("in", haunting.replace("opening 6 2", "opening {opening}"))
        cramped = start_command("play in --color off", has_terminal: true)
        expect cramped.wait_for_exit(1m) == 2
        expect cramped.terminal_output().trim() == "theater: this show needs a terminal of {needed}"
      }
    },
  )
}

// Each sun is two characters, whose own widths add up to one column. Together they take two.
test "a caption is cut by the columns that its emoji take" with scenarios {
  sun = "\u{2600}\u{fe0f}"
  with_script(haunting.replace("Dusk", sun.repeat(40)), () => {
    playing = start_command("play in --color off --tick 0s", has_terminal: true)
    expect playing.wait_for_exit(1m) == 0
    expect playing.terminal_output().contains("tick 0, scene 1: {sun.repeat(31)}\u{1b}[K")
  })
}

test "on a dumb terminal, play prints one frame after another" with scenarios {
  with_settings(haunting, ["TERM=dumb"], () => {
    played = run_on_terminal("play in --tick 0s")
    expect played.stdout.count("tick ") == 31 and not played.stdout.contains("\u{1b}")
  })
}

// The last two openings are too wide and too tall for the terminal.
test "a dumb terminal of any size gets just what a pipe does, from every command" with scenarios {
  opening = each("6 2", "90 2", "6 50")
  other_setting = each("LANG=C", "COLORTERM=truecolor", "NO_COLOR=1")
  with_settings(
    haunting.replace("opening 6 2", "opening {opening}"),
    ["TERM=dumb", other_setting],
    () => {
      for command in ["plan in", "show in", "play in --tick 0s"] {
        for color in ["auto", "on", "off"] {
          arguments = "{command} --color {color}"
          expect run_on_terminal(arguments) == run_command(arguments)
        }
      }
    },
  )
}

test "a terminal that has colors gets them, unless they're turned off" with scenarios {
  with_settings(arcade(), ["TERM=xterm-256color"], () => {
    expect run_on_terminal("show in").stdout.contains("\u{1b}[38;5;")
    plain = run_on_terminal("show in --color off")
    expect plain.stdout.contains("III") and not plain.stdout.contains("\u{1b}")
    expect plain == run_command("show in")
  })
}
