// What each command prints. These run the real main on a simulated machine, as do the tests in
// end_to_end/, which has a file for each other subject.
import server/scenarios { CommandResult, run_command, write_file }
import ./end_to_end/helpers { expect_drawn, expect_sheet, lines, refusal, with_script }
import ./end_to_end/scripts { haunting }

test "plan prints the cue sheet" with scenarios {
  sheet = """
     0-1   SCENE 1: Dusk

     2-12  open change, 11 ticks
     2-5     A  cloth    flies down from up to 2
     4-10    B  ghost    slides right from 0 to 5, unseen
     9-12    A  cloth    flies up from 2 to up
    13-14  SCENE 2: Midnight

    15-29  curtain change, 15 ticks: the quickest open change found takes 11 ticks, which is too long
    15-18    A  curtain  flies down from open to closed
    19-25    A  ghost    slides left from 5 to 0, unseen
    26-29    A  curtain  flies up from closed to open
    30-30  SCENE 3: Dawn

    31 ticks, 1 curtain

    """
  with_script(haunting, () => {
    expect run_command("plan in") == CommandResult { stdout: sheet }
  })
}

test "show draws each scene, or one tick" with scenarios {
  dusk =
    "+------+\n|      |\n|G     |\n+------+\ntick 0, scene 1: Dusk\nA  idle\nB  idle\nC  idle\n\n"
  gliding = """
    +------+
    |      |
    |~~~~~~|
    +------+
    tick 9, changing to scene 2: Midnight
    A  engaging cloth
    B  ghost slides right from 0 to 5, unseen
    C  idle


    """
  with_script(haunting, () => {
    stills = run_command("show in").stdout
    expect stills.starts_with(dusk) and stills.count("tick") == 3
    expect stills.contains("|     G|\n+------+\ntick 13, scene 2: Midnight")
    expect run_command("show in --at 9") == CommandResult { stdout: gliding }
    expect run_command("show in --at 30 --color on").stdout.contains("2;255;255;255")
    expect run_command("show in --at 31") == refusal(2, "the show's last tick is 30")
  })
}

test "play draws every tick, and takes as long as the show" with scenarios {
  with_script(haunting, () => {
    started = Clock.monotonic()
    played = run_command("play in --tick 1s")
    expect 31s <= Clock.monotonic() - started < 32s
    frames = List.filled_by(31, tick => run_command("show in --at {tick}").stdout)
    expect played == CommandResult { stdout: frames.join("") }
  })
}

test "a script may have a byte-order mark, and lines that end with CR LF" with scenarios {
  with_script(haunting, () => {
    expected = run_command("plan in")
    write_file("in", "\u{feff}" + haunting.replace("\n", "\r\n"))
    expect run_command("plan in") == expected
  })
}

test "within 0 asks for the curtain on a change that moves something" with scenarios {
  sheet = """
     0-0   SCENE 1: One

     1-11  curtain change, 11 ticks: the quickest open change found takes 5 ticks, which is too long
     1-3     A  curtain  flies down from open to closed
     4-8     B  cart     slides right from 0 to 3
     9-11    A  curtain  flies up from closed to open
    12-12  SCENE 2: Two

    13 ticks, 1 curtain

    """
  cart = "opening 4 1; clutch 1; piece cart; at 0 0 1; slide 3; motors B; |#"
  expect_sheet("{cart}; scene One; hold 1; scene Two; within 0; hold 1; set cart 3", sheet)
}

test "the cue sheet says which way each piece goes" with scenarios {
  (travel, out, back) = each(
    ("slide 2", "slides right", "slides left"),
    ("slide -2", "slides left", "slides right"),
    ("fly 2", "flies up", "flies down"),
    ("fly -2", "flies down", "flies up"),
    ("turn 4", "turns counterclockwise", "turns clockwise"),
  )
  piece = "piece it; at 0 0 9; {travel}; motors C; |#"
  with_script(
    lines("opening 9 1; {piece}; scene one; scene two; set it 1; scene three; set it 0"),
    () => {
      sheet = run_command("plan in --effort 1").stdout
      expect sheet.lines().filter(line => line.contains(" from "))
        == ["20-24    C  it       {out} from 0 to 1", "45-49    C  it       {back} from 1 to 0"]
    },
  )
}

test "play has a caption for each stage of a move, and draws a piece at its last notch"
    with scenarios {
  text = """
    opening 3 1; clutch 1
    piece cart; at 0 0 1; slide 2; motors B; mark left 0; |C
    scene One; hold 1
    scene Two; hold 1; set cart 2
    """
  frames = [
    ("C  ", "tick 0, scene 1: One", "idle"),
    ("C  ", "tick 1, changing to scene 2: Two", "engaging cart"),
    ("C  ", "tick 2, changing to scene 2: Two", "cart slides right from left to 2"),
    (" C ", "tick 3, changing to scene 2: Two", "cart slides right from left to 2"),
    ("  C", "tick 4, changing to scene 2: Two", "releasing cart"),
    ("  C", "tick 5, scene 2: Two", "idle"),
  ].map(((row, caption, motor)) => {
    "+---+\n|{row}|\n+---+\n{caption}\nA  idle\nB  {motor}\nC  idle\n\n"
  })

  expect_drawn(text, "play in --tick 0s", frames.join(""))
}

test "show draws two cells to a character in color, with plain captions" with scenarios {
  (gold, dark, orange) = ("2;196;150;52", "2;16;14;24", "2;255;135;0")
  side = "\u{1b}[38;{gold};48;{gold}m▀"
  picture = "{side}\u{1b}[38;{gold};48;{orange}m▀{side}\u{1b}[0m\n"
    + "{side}\u{1b}[38;{dark};48;{gold}m▀{side}\u{1b}[0m\n"
  expect_drawn(
    "opening 1 2; paint o ff8700; piece dot; at 0 1 1; |o; scene One",
    "show in --color on",
    "{picture}tick 0, scene 1: One\nA  idle\nB  idle\nC  idle\n\n",
  )
}

test "a quick cart sets off late, to follow a slow horse to its mark" with scenarios {
  sheet = """
     0-0   SCENE 1: One

     1-15  open change, 15 ticks
     1-14    B  horse    slides right from 0 to gate
    10-15    A  cart     slides right from 0 to 4
    16-16  SCENE 2: Two

    17 ticks, 0 curtains

    """
  text = """
    opening 6 1; clutch 1
    piece cart; at 0 0 1; slide 4; motors A; |C
    piece horse; at 1 0 1; slide 4; pace 3; motors B; mark gate 4; |H
    scene One; hold 1
    scene Two; hold 1; set cart 4; set horse gate
    """
  expect_sheet(text, sheet)
}
