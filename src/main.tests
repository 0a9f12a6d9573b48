// These tests run the real main on a simulated machine.
import server/scenarios { CommandResult, run_command, start_command, write_file }

const haunting = """
  opening 6 2
  clutch 1
  paint G ffffff

  piece ghost
    at 0 0 3
    slide 5
    secret
    |G
  piece cloth
    at 0 2 1
    fly -2
    mark up 0
    |~~~~~~

  scene Dusk
    hold 2
  scene Midnight
    set ghost 5
    hold 2
  scene Dawn
    set ghost 0
    within 9
    hold 1
  """

// Its posts are one cell wide, with gaps of two.
fn arcade() -> Text {
  lines("""
    opening 40 12
    piece arcade; at 8 0 15; turn 24; motors A
    |#########################
    {"|I  I  I  I  I  I  I  I  I;".repeat(8)}
    piece ghost; at 17 -6 30; fly 6; motors B; secret
    {"|GGGGGG;".repeat(6)}
    scene One; set arcade 1
    scene Two; set ghost 6
    """)
}

fn with_script(text: Str, scene: fn()) { with_settings(text, [], scene) }

fn with_settings(text: Str, settings: [Str], scene: fn()) {
  scenarios.run(main, autostart: false, settings, files: [("in", text)], scene)
}

// A terminal adds a CR to each line, which this takes out again.
fn run_on_terminal(arguments: Str) -> CommandResult {
  process = start_command(arguments, has_terminal: true)
  exit_code = process.wait_for_exit(1m) else panic("the command ends")
  CommandResult { exit_code, stdout: process.terminal_output().replace("\r\n", "\n") }
}

fn refusal(exit_code: u8, message: Str) -> CommandResult {
  CommandResult { exit_code, stderr: "theater: {message}\n" }
}

test "plan prints the cue sheet" with scenarios {
  sheet = """
     0-1   SCENE 1: Dusk

     2-12  open change, 11 ticks
     2-5     A  cloth    flies down from up to 2
     4-10    B  ghost    slides right from 0 to 5, unseen
     9-12    A  cloth    flies up from 2 to up
    13-14  SCENE 2: Midnight

    15-29  curtain change, 15 ticks: the quickest open change found takes 11 ticks, which is too long
    15-18    A  curtain  flies down from open to closed
    19-25    A  ghost    slides left from 5 to 0, unseen
    26-29    A  curtain  flies up from closed to open
    30-30  SCENE 3: Dawn

    31 ticks, 1 curtain

    """
  with_script(haunting, () => {
    expect run_command("plan in") == CommandResult { stdout: sheet }
  })
}

test "show draws each scene, or one tick" with scenarios {
  dusk =
    "+------+\n|      |\n|G     |\n+------+\ntick 0, scene 1: Dusk\nA  idle\nB  idle\nC  idle\n\n"
  gliding = """
    +------+
    |      |
    |~~~~~~|
    +------+
    tick 9, changing to scene 2: Midnight
    A  engaging cloth
    B  ghost slides right from 0 to 5, unseen
    C  idle


    """
  with_script(haunting, () => {
    stills = run_command("show in").stdout
    expect stills.starts_with(dusk) and stills.count("tick") == 3
    expect stills.contains("|     G|\n+------+\ntick 13, scene 2: Midnight")
    expect run_command("show in --at 9") == CommandResult { stdout: gliding }
    expect run_command("show in --at 30 --color on").stdout.contains("2;255;255;255")
    expect run_command("show in --at 31") == refusal(2, "the show's last tick is 30")
  })
}

test "play draws every tick, and takes as long as the show" with scenarios {
  with_script(haunting, () => {
    started = Clock.monotonic()
    played = run_command("play in --tick 1s")
    expect 31s <= Clock.monotonic() - started < 32s
    frames = List.filled_by(31, tick => run_command("show in --at {tick}").stdout)
    expect played == CommandResult { stdout: frames.join("") }
  })
}

test "on a terminal, play draws in place if there's room" with scenarios {
  with_script(haunting.replace("Dawn", "Dawn".repeat(50)), () => {
    fitting = start_command("play in --color off", has_terminal: true)
    expect fitting.wait_for_exit(1m) == 0
    drawn = fitting.terminal_output()
    expect drawn.count("\u{1b}[H") == 31 and not drawn.contains("Dawn".repeat(20))

    write_file("in", haunting.replace("opening 6 2", "opening 500 2"))
    cramped = start_command("play in --color off", has_terminal: true)
    expect cramped.wait_for_exit(1m) == 2
  })
}

// The terminal has 80 columns and 24 rows. A frame has a border, four captions and room to spare.
test "play needs a terminal that's just large enough, and says how large" with scenarios {
  with_script(
    haunting.replace("opening 6 2", "opening 77 17").replace("Dusk", "D".repeat(99)),
    () => {
      fitting = start_command("play in --color off --tick 0s", has_terminal: true)
      expect fitting.wait_for_exit(1m) == 0
      drawn = fitting.terminal_output()
      expect drawn.starts_with("\u{1b}[2J\u{1b}[H+") and drawn.count("\u{1b}[2J") == 1
      expect drawn.contains("tick 0, scene 1: {"D".repeat(62)}\u{1b}[K")

      for (opening, needed) in [
        ("78 17", "81 columns and 24 rows"),
        ("77 18", "80 columns and 25 rows"),
      ] {
        write_file("in", haunting.replace("opening 6 2", "opening {opening}"))
        cramped = start_command("play in --color off", has_terminal: true)
        expect cramped.wait_for_exit(1m) == 2
        expect cramped.terminal_output().trim() == "theater: this show needs a terminal of {needed}"
      }
    },
  )
}

// Each sun is two characters, whose own widths add up to one column. Together they take two.
test "a caption is cut by the columns that its emoji take" with scenarios {
  sun = "\u{2600}\u{fe0f}"
  with_script(haunting.replace("Dusk", sun.repeat(40)), () => {
    playing = start_command("play in --color off --tick 0s", has_terminal: true)
    expect playing.wait_for_exit(1m) == 0
    expect playing.terminal_output().contains("tick 0, scene 1: {sun.repeat(31)}\u{1b}[K")
  })
}

test "on a dumb terminal, play prints one frame after another" with scenarios {
  with_settings(haunting, ["TERM=dumb"], () => {
    played = run_on_terminal("play in --tick 0s")
    expect played.stdout.count("tick ") == 31 and not played.stdout.contains("\u{1b}")
  })
}

// The last two openings are too wide and too tall for the terminal.
test "a dumb terminal of any size gets just what a pipe does, from every command" with scenarios {
  opening = each("6 2", "90 2", "6 50")
  other_setting = each("LANG=C", "COLORTERM=truecolor", "NO_COLOR=1")
  with_settings(
    haunting.replace("opening 6 2", "opening {opening}"),
    ["TERM=dumb", other_setting],
    () => {
      for command in ["plan in", "show in", "play in --tick 0s"] {
        for color in When.all {
          arguments = "{command} --color {color.name}"
          expect run_on_terminal(arguments) == run_command(arguments)
        }
      }
    },
  )
}

test "a terminal that has colors gets them, unless they're turned off" with scenarios {
  with_settings(arcade(), ["TERM=xterm-256color"], () => {
    expect run_on_terminal("show in").stdout.contains("\u{1b}[38;5;")
    plain = run_on_terminal("show in --color off")
    expect plain.stdout.contains("III") and not plain.stdout.contains("\u{1b}")
    expect plain == run_command("show in")
  })
}

test "a script may have a byte-order mark, and lines that end with CR LF" with scenarios {
  with_script(haunting, () => {
    expected = run_command("plan in")
    write_file("in", "\u{feff}" + haunting.replace("\n", "\r\n"))
    expect run_command("plan in") == expected
  })
}

test "input that can't be read exits with 2" with scenarios {
  with_script("opening 4 0", () => {
    expect run_command("plan in")
      == refusal(2, "in:1: expected a number from 1 to 1000000, but found 0")
    expect run_command("plan x") == refusal(2, "\"x\": no such file or folder")
    write_file("in", concat(["opening 4 0\n", [u8(0xff)]]))
    expect run_command("plan in") == refusal(2, "\"in\": it isn't UTF-8 text")
    expect run_command("--effort 0 plan in").exit_code == 2
  })
}

fn lines(text: Str) -> Text { text.replace(";", "\n") }

test "a show that can't be played exits with 1" with scenarios {
  groove = "opening 9 1; piece a; at 0 0 1; slide 8; |#; piece b; at 8 0 1; slide -8; |#; scene one"
  with_script(lines("{groove}; scene two; set a 8; set b 8"), () => {
    stuck = "scene 2, two: even behind the curtain,"
    expect run_command("plan in")
      == refusal(1, "{stuck} no order of moves gets a to its place with the others in theirs")
    expect run_command("plan in --effort 2") == refusal(
      1,
      "{stuck} the search for a way to move a gave up (a larger --effort may find one)",
    )

    write_file("in", lines("{groove}; set a 8"))
    expect run_command("plan in") == refusal(1, "scene 1, one: a and b are in the same space")

    write_file("in", lines("opening 9 1; piece mill; at 0 0 1; turn 4; |###; scene one"))
    expect run_command("plan in") == refusal(1, "mill would hit the curtain as it turns")
  })
}

// The cart can get to its place, but only by leaving the tree on the wrong side of it.
test "a change that can't be made is blamed on a piece that it moves, and for what's so"
    with scenarios {
  groove = "piece cart; at 8 0 1; slide -8; |#; piece tree; at 4 0 1; slide -8; |#"
  with_script(lines("opening 9 1; {groove}; scene one; scene two; set cart 8"), () => {
    stuck = "no order of moves gets cart to its place with the others in theirs"
    expect run_command("plan in") == refusal(1, "scene 2, two: even behind the curtain, {stuck}")
  })
}

test "within 0 asks for the curtain on a change that moves something" with scenarios {
  sheet = """
     0-0   SCENE 1: One

     1-11  curtain change, 11 ticks: the quickest open change found takes 5 ticks, which is too long
     1-3     A  curtain  flies down from open to closed
     4-8     B  cart     slides right from 0 to 3
     9-11    A  curtain  flies up from closed to open
    12-12  SCENE 2: Two

    13 ticks, 1 curtain

    """
  cart = "opening 4 1; clutch 1; piece cart; at 0 0 1; slide 3; motors B; |#"
  expect_sheet("{cart}; scene One; hold 1; scene Two; within 0; hold 1; set cart 3", sheet)
}

test "an effort that's larger than the usual one reaches the search" with scenarios {
  groove = "piece cart; at 0 0 1; slide 400; |C; piece tree; at 400 0 1; slide -400; |T"
  with_script(
    lines("opening 9 1; {groove}; scene One; scene Two; set cart 400; set tree 400"),
    () => {
      stuck = "scene 2, Two: even behind the curtain,"
      expect run_command("plan in") == refusal(
        1,
        "{stuck} the search for a way to move cart gave up (a larger --effort may find one)",
      )

      expect run_command("plan in --effort 1000000")
        == refusal(1, "{stuck} no order of moves gets cart to its place with the others in theirs")
    },
  )
}

test "the cue sheet says which way each piece goes" with scenarios {
  (travel, out, back) = each(
    ("slide 2", "slides right", "slides left"),
    ("slide -2", "slides left", "slides right"),
    ("fly 2", "flies up", "flies down"),
    ("fly -2", "flies down", "flies up"),
    ("turn 4", "turns counterclockwise", "turns clockwise"),
  )
  piece = "piece it; at 0 0 9; {travel}; motors C; |#"
  with_script(
    lines("opening 9 1; {piece}; scene one; scene two; set it 1; scene three; set it 0"),
    () => {
      sheet = run_command("plan in --effort 1").stdout
      expect sheet.lines().filter(line => line.contains(" from "))
        == ["20-24    C  it       {out} from 0 to 1", "45-49    C  it       {back} from 1 to 0"]
    },
  )
}

fn expect_sheet(text: Str, sheet: Str) {
  with_script(lines(text), () => {
    expect run_command("plan in") == CommandResult { stdout: sheet }
  })
}

test "an arcade turns until its posts close up, before a secret piece moves behind it"
    with scenarios {
  sheet = """
     0-19  SCENE 1: One

    20-37  open change, 18 ticks
    20-27    A  arcade   turns counterclockwise from 1 to 5
    24-33    B  ghost    flies up from 0 to 6, unseen
    30-37    A  arcade   turns clockwise from 5 to 1
    38-57  SCENE 2: Two

    58 ticks, 0 curtains

    """
  expect_sheet(arcade(), sheet)
}

// A secret ghost rises by one cell, behind some scenery that the first scene may set. Other
// settings, such as seats, may follow the opening's size.
fn rising_ghost(
  opening: Str,
  scenery: Str,
  ghost: Str = "at 1 -1 6; |G",
  setting: Str = "",
) -> Text {
  """
    opening {opening}; clutch 1
    {scenery}
    piece ghost; {ghost}; fly 1; motors B; secret
    scene One; hold 1; {setting}
    scene Two; hold 1; set ghost 1
    """
}

// Its cue sheet, if nothing else has to move.
const open_rise = """
  0-0  SCENE 1: One

  1-3  open change, 3 ticks
  1-3    B  ghost    flies up from 0 to 1, unseen
  4-4  SCENE 2: Two

  5 ticks, 0 curtains

  """

// Its cue sheet, if it needs the curtain of an opening of one row.
fn curtained_rise(reason: Str) -> Text {
  """
     0-0   SCENE 1: One

     1-9   curtain change, 9 ticks: {reason}
     1-3     A  curtain  flies down from open to closed
     4-6     B  ghost    flies up from 0 to 1, unseen
     7-9     A  curtain  flies up from closed to open
    10-10  SCENE 2: Two

    11 ticks, 1 curtain

    """
}

test "a turntable can't hide a cell that it covers only part of at each notch" with scenarios {
  porch = "piece porch; at 2 0 4; turn 5; motors A; |#; layer 3; |; layer 1; |# #"
  text = each(
    rising_ghost("3 1", "piece post; at 1 0 2; turn 8; motors A; |P", "at 0 -1 5; |GGG"),
    rising_ghost("8 1", porch, "at 3 -1 7; |G", "set porch 3"),
  )
  expect_sheet(text, curtained_rise("nothing can hide ghost"))
}

test "a post or a wall at 45 degrees hides the cells that it covers, with no cracks"
    with scenarios {
  text = each(
    rising_ghost(
      "3 1",
      "piece post; at 1 0 2; turn 8; motors A; |P",
      "at 1 -1 5; |G",
      "set post 1",
    ),
    rising_ghost(
      "5 1",
      "piece wall; at 0 0 4; turn 8; motors A; |#####",
      "at 1 -1 9; |GGG",
      "set wall 1",
    ),
  )
  expect_sheet(text, open_rise)
}

test "a wall turns to face the audience if a secret piece would show past its edge" with scenarios {
  sheet = """
    0-0  SCENE 1: One

    1-6  open change, 6 ticks
    1-3    A  wall     turns clockwise from 1 to 0
    2-4    B  ghost    flies up from 0 to 1, unseen
    4-6    A  wall     turns counterclockwise from 0 to 1
    7-7  SCENE 2: Two

    8 ticks, 0 curtains

    """
  expect_sheet(
    rising_ghost(
      "5 1",
      "piece wall; at 0 0 4; turn 8; motors A; |#####",
      "at 0 -1 9; |GGGGG",
      "set wall 1",
    ),
    sheet,
  )
}

test "a flat moves over to hide a secret piece from a seat, and still hides it from the front"
    with scenarios {
  sheet = """
     0-0   SCENE 1: One

     1-8   open change, 8 ticks
     1-4     A  flat     slides left from 0 to 2
     3-5     B  ghost    flies up from 0 to 1, unseen
     5-8     A  flat     slides right from 2 to 0
     9-9   SCENE 2: Two

    10 ticks, 0 curtains

    """
  cover = "piece flat; at 4 0 2; slide -4; motors A; |###"
  expect_sheet(rising_ghost("8 1; seat left -50 0", cover, "at 4 -1 5; |G"), sheet)
}

test "different pieces may hide a secret one from different seats" with scenarios {
  scenery = "piece post; at 1 0 2; |P; piece tree; at 3 0 2; |T"
  expect_sheet(rising_ghost("6 1; seat right 50 0", scenery), open_rise)
}

test "one post can't be in two places, to hide a secret piece from two views" with scenarios {
  reason = "no order of moves gets ghost to its place with the others in theirs"
  post = "piece post; at 1 0 2; slide 2; motors A; |P"
  expect_sheet(rising_ghost("6 1; seat right 50 0", post), curtained_rise(reason))
}

test "a turntable turns until its shifted slices hide a secret piece from a seat" with scenarios {
  sheet = """
    0-0  SCENE 1: One

    1-6  open change, 6 ticks
    1-3    A  wall     turns counterclockwise from 1 to 2
    2-4    B  ghost    flies up from 0 to 1, unseen
    4-6    A  wall     turns clockwise from 2 to 1
    7-7  SCENE 2: Two

    8 ticks, 0 curtains

    """
  wall = "piece wall; at 2 0 5; turn 12; motors A; |#####"
  expect_sheet(rising_ghost("16 1; seat right 100 0", wall, "at 3 -1 9; |G", "set wall 1"), sheet)
}

test "nothing can hide a piece from the first seat that sees it, unless the front does"
    with scenarios {
  (x, reason) = each((-3, "nothing can hide ghost from right"), (-1, "nothing can hide ghost"))
  sheet = """
     0-0   SCENE 1: One

     1-9   curtain change, 9 ticks: {reason}
     1-3     A  curtain  flies down from open to closed
     4-6     B  ghost    slides right from 0 to 1, unseen
     7-9     A  curtain  flies up from closed to open
    10-10  SCENE 2: Two

    11 ticks, 1 curtain

    """
  text = """
    opening 4 1; clutch 1
    seat left -50 0; seat near 10 0; seat right 50 0; seat far 100 0
    piece ghost; at {x} 0 6; slide 1; motors B; secret; |G
    scene One; hold 1
    scene Two; hold 1; set ghost 1
    """
  expect_sheet(text, sheet)
}

test "a balcony sees over a wall, but not under the floor" with scenarios {
  sheet = """
     0-0   SCENE 1: One

     1-3   open change, 3 ticks
     1-3     B  ghost    flies up from 0 to 1, unseen
     4-4   SCENE 2: Two

     5-7   open change, 3 ticks
     5-7     B  ghost    flies up from 1 to 2, unseen
     8-8   SCENE 3: Three

     9-23  curtain change, 15 ticks: nothing can hide ghost from balcony
     9-14    A  curtain  flies down from open to closed
    15-17    B  ghost    flies up from 2 to 3, unseen
    18-23    A  curtain  flies up from closed to open
    24-24  SCENE 4: Four

    25 ticks, 1 curtain

    """
  text = """
    opening 3 4; clutch 1; seat balcony 0 50
    piece wall; at 0 0 2; |###; |###
    piece ghost; at 1 -2 4; fly 3; motors B; secret; |G
    scene One; hold 1
    scene Two; hold 1; set ghost 1
    scene Three; hold 1; set ghost 2
    scene Four; hold 1; set ghost 3
    """
  expect_sheet(text, sheet)
}

test "a seat sees the sides of a thick piece and into the wings, but not under the floor"
    with scenarios {
  text = lines("""
    opening 8 4; seat corner -50 25
    piece tower; at 3 0 1; layer 1; |T; |T; layer 3; |s; |s
    piece trap; at 6 -1 4; |u; |d
    piece wing; at 9 0 6; |WW
    piece cloth; at 0 0 8; |abcdefgh; |ijklmnop; |qrstuvwx
    scene One; hold 1
    """)
  still = """
    +--------+
    |mnop    |
    |ussx  WW|
    | sT u   |
    |  T     |
    +--------+
    tick 0, scene 1: One
    A  idle
    B  idle
    C  idle


    """
  with_script(text, () => {
    for command in [
      "show in --seat corner --at 0",
      "show in --seat corner",
      "play in --seat corner",
    ] {
      expect run_command(command) == CommandResult { stdout: still }
    }

    expect run_command("show in").stdout.contains("|abcdefgh|\n|ijkTmnop|\n|qrsTuvux|")
  })
}

test "each seat has its own picture, with the same curtain and captions" with scenarios {
  seats = "clutch 1\nseat left -20 0\nseat front 20 0\nseat middle 0 0"
  with_script(haunting.replace("clutch 1", seats), () => {
    expect run_command("show in --at 13 --seat left").stdout.contains("|    G |")
    expect run_command("show in --at 0 --seat front").stdout.contains("| G    |")
    for color in ["on", "off"] {
      play = "play in --tick 0s --color {color}"
      (straight, aside) = (run_command(play), run_command("{play} --seat left"))
      expect run_command("{play} --seat middle") == straight and aside != straight
      expect captions(aside.stdout) == captions(straight.stdout)
      closed = "show in --at 20 --color {color}"
      expect run_command("{closed} --seat left") == run_command(closed)
    }
  })
}

// Leaves each line of a picture blank.
fn captions(frames: Str) -> List<Text> {
  frames.lines().map(line => if line.get(0) is some('|' | '\u{1b}') { "" } else { "{line}" })
}

test "a seat that the script doesn't have is a mistake in the options" with scenarios {
  text = lines("""
    opening 6 1; clutch 1; seat right 50 0
    piece post; at 1 0 2; |P
    piece tree; at 3 0 2; |T
    piece ghost; at 1 -1 6; fly 1; motors B; secret; |G
    scene One; hold 1; scene Two; hold 1; set ghost 1
    """)
  with_script(text, () => {
    for command in ["show", "play"] {
      for name in ["gallery", "front", "Right"] {
        expect run_command("{command} in --seat {name}")
          == refusal(2, "the script has no seat named {name}")
      }
    }
  })
}

test "glass is solid, so nothing else can stand in it" with scenarios {
  text = "opening 6 1; glass _; piece gull; at 0 0 1; |v___; piece boat; at 3 0 1; |B; scene One"
  with_script(lines(text), () => {
    expect run_command("plan in") == refusal(1, "scene 1, One: gull and boat are in the same space")
  })
}

test "a pane of glass is flown out of a cart's way" with scenarios {
  sheet = """
     0-0   SCENE 1: One

     1-10  open change, 10 ticks
     1-3     A  pane     flies up from 0 to 1
     4-7     A  cart     slides right from 0 to 2
     8-10    A  pane     flies down from 1 to 0
    11-11  SCENE 2: Two

    12 ticks, 0 curtains

    """
  text = """
    opening 4 1; clutch 1; glass _
    piece pane; at 1 0 1; fly 1; motors A; |_
    piece cart; at 0 0 1; slide 2; motors A; |C
    scene One; hold 1
    scene Two; hold 1; set cart 2
    """
  expect_sheet(text, sheet)
}

// A frame in which no motor is busy.
fn still(rows: [Str], caption: Str) -> Text {
  edge = "+{"-".repeat(rows[0].size)}+\n"
  "{edge}{rows.map(row => "|{row}|\n").join("")}{edge}{caption}\nA  idle\nB  idle\nC  idle\n\n"
}

fn expect_drawn(text: Str, command: Str, frames: Str) {
  with_script(lines(text), () => {
    expect run_command(command) == CommandResult { stdout: frames }
  })
}

test "a pane shows the nearest cell behind it that isn't glass, even in the same piece"
    with scenarios {
  text = """
    opening 7 2; clutch 1; glass _; glass =
    piece house; at 0 0 1; layer 1; |#_#=#=#; |#_#_#_#; layer 1; |   o
    piece day; at 0 0 3; fly 2; |....; |....
    piece night; at 0 0 4; |****; |****
    scene Day; hold 1
    scene Night; hold 1; set day 2
    """
  day = still(["#.#.# #", "#.#o# #"], "tick 0, scene 1: Day")
  expect_drawn(text, "show in", day + still(["#*#*# #", "#*#o# #"], "tick 5, scene 2: Night"))
}

test "a seat sees through a pane at a slant" with scenarios {
  text = """
    opening 8 1; glass _; seat left -50 0
    piece wall; at 1 0 2; |##___###
    piece cloth; at 3 0 6; |abcdefgh
    scene One; hold 1
    """
  command = each("show in --seat left", "play in --seat left")
  expect_drawn(text, command, still(["##cde###"], "tick 0, scene 1: One"))
}

test "glass counts in the width that places a turntable's axle" with scenarios {
  text = """
    opening 6 1; clutch 1; glass _
    piece revolve; at 1 0 4; turn 2; |AB__
    piece cloth; at 0 0 9; |......
    scene One; hold 1
    scene Two; hold 1; set revolve 1
    """
  first = still([".AB..."], "tick 0, scene 1: One")
  expect_drawn(text, "show in", first + still(["...BA."], "tick 4, scene 2: Two"))
}

test "the curtain, the frame and the captions are drawn even in characters that are glass"
    with scenarios {
  text = """
    opening 4 2; clutch 1; glass =; glass |; glass (
    piece cart; at 0 0 1; slide 1; |C=
    scene One; hold 1
    scene Two; within 0; hold 1; set cart 1
    """
  frame = """
    +----+
    |(||)|
    |====|
    +----+
    tick 6, changing to scene 2: Two
    A  cart slides right from 0 to 1
    B  idle
    C  idle


    """
  expect_drawn(text, "show in --at 6", frame)
}

const open_change = "1-3  open change, 3 ticks"
const bare_ghost = "1-9   curtain change, 9 ticks: nothing can hide ghost"

test "glass hides nothing, but what's behind it in the same piece does" with scenarios {
  wall = "piece wall; at 0 0 3; {each("", "fly 1", "turn 2")}"
  expect first_change(rising_ghost("6 1; glass _", "{wall}; |#_#")) == bare_ghost
  expect first_change(rising_ghost("6 1; glass _", "{wall}; |___")) == bare_ghost
  expect first_change(rising_ghost("6 1; glass _", "{wall}; |_#_")) == open_change
  expect first_change(rising_ghost("6 1; glass _", "{wall}; |#_#; layer 1; |_#")) == open_change
}

test "a seat may see a secret piece through a pane that the front doesn't" with scenarios {
  seated = "6 1; seat right 50 0; glass _"
  expect first_change(rising_ghost(seated, "piece wall; at 1 0 2; |##_#"))
    == "{bare_ghost} from right"
  expect first_change(rising_ghost(seated, "piece wall; at 1 0 2; |#_#_")) == open_change
}

test "a cover is moved until its pane is out of a secret piece's way" with scenarios {
  text = rising_ghost("6 1; glass _", "piece wall; at 0 0 2; slide 3; |#_#")
  with_script(lines(text), () => {
    sheet = run_command("plan in").stdout
    expect sheet.contains("wall     slides right from 0 to 1") and sheet.ends_with(" 0 curtains\n")
  })
}

test "a secret piece's own glass has to be hidden too" with scenarios {
  ghost = "at 1 -1 6; |G_"
  expect first_change(rising_ghost("6 1; glass _", "piece wall; at 1 0 2; |#", ghost)) == bare_ghost
  expect first_change(rising_ghost("6 1; glass _", "piece wall; at 1 0 2; |##", ghost))
    == open_change
}

test "a secret gull on a clear sheet gets the curtain if only the gull can be covered"
    with scenarios {
  sheet = """
     0-19  SCENE 1: One

    20-43  curtain change, 24 ticks: nothing can hide gull
    20-27    A  curtain  flies down from open to closed
    28-35    A  gull     slides right from 0 to 4, unseen
    36-43    A  curtain  flies up from closed to open
    44-63  SCENE 2: Two

    64 ticks, 1 curtain

    """
  text = """
    opening 8 4; glass _
    piece cloud; at 0 2 1; |########
    piece gull; at 0 1 2; slide 4; secret; |v; |_
    scene One; scene Two; set gull 4
    """
  expect_sheet(text, sheet)
}

test "a mistake in giving glass exits with 2, and has its line" with scenarios {
  (settings, message) = each(
    ("glass _; paint _ 9fd3f0", "in:3: _ can't be both glass and paint"),
    ("glass __", "in:2: glass is for one ASCII character"),
  )
  with_script(lines("opening 3 1; {settings}; piece wall; at 0 0 1; |#_#; scene One"), () => {
    expect run_command("plan in") == refusal(2, message)
  })
}

// The lines for a piece that's a solid rectangle.
fn flat(name: Str, width: Int, height: Int, settings: Str) -> Text {
  "piece {name}; {settings}; {"|{"#".repeat(width)};".repeat(height)}"
}

// The lines for a scene that sets p0, p1 and so on.
fn scene(name: Str, notches: [Int]) -> Text {
  "scene {name}; {List.filled_by(notches.size, id => "set p{id} {notches[id]};").join("")}"
}

// Returns the line of the cue sheet that heads its first change.
fn first_change(text: Str) -> Text {
  var heading = ""
  with_script(lines(text), () => {
    planned = run_command("plan in")
    expect planned.exit_code == 0 and planned.stderr == ""
    heading = planned.stdout.lines()[2].trim()
  })

  heading
}

test "a ghost in front of a puzzle brings the curtain, and the puzzle is still solved"
    with scenarios {
  text = """
    opening 15 15
    {flat("p0", 3, 9, "at 3 0 2; fly 6")} {flat("p1", 9, 3, "at 0 0 2; slide 6")}
    {flat("p2", 3, 3, "at 6 0 2; fly 12")} {flat("p3", 3, 3, "at 12 0 2; fly 12")}
    {flat("p4", 6, 3, "at 0 6 2; slide 9")} {flat("p5", 3, 3, "at 0 9 2; slide 12")}
    {flat("p6", 3, 6, "at 0 0 2; fly 9")} {flat("p7", 6, 3, "at 0 3 2; slide 9")}
    piece ghost; at 0 0 1; slide 1; secret; |#
    {scene("One", [0, 6, 6, 9, 9, 0, 0, 9])}
    {scene("Two", [6, 3, 3, 3, 9, 12, 9, 0])} set ghost 1
    """
  expect first_change(text.replace("secret;", "")) == "20-60  open change, 41 ticks"
  expect first_change(text).ends_with(": nothing can hide ghost")
  closed = "|{"(||)".repeat(3)}(|||\n".repeat(14) + "|{"=".repeat(15)}|\n"
  edge = "+{"-".repeat(15)}+\n"
  caption = "tick 38, changing to scene 2: Two\nA  releasing curtain\nB  idle\nC  idle\n\n"
  expect_drawn(text, "show in --at 38", "{edge}{closed}{edge}{caption}")
}

// Each piece may be trimmed in its width and its height.
fn full_size_puzzle(trims: [(Int, Int)]) -> Text {
  pieces = [
    (10, 20, "at 50 0 1; fly 40"),
    (30, 10, "at 0 20 1; slide 30"),
    (10, 30, "at 50 0 1; fly 30"),
    (10, 20, "at 40 0 1; fly 40"),
    (30, 10, "at 0 50 1; slide 30"),
    (10, 20, "at 0 0 1; fly 40"),
    (20, 10, "at 0 30 1; slide 40"),
    (10, 20, "at 0 0 1; fly 40"),
    (10, 20, "at 10 0 1; fly 40"),
    (10, 20, "at 30 0 1; fly 40"),
  ]
  var text = "opening 60 60;"
  for id, (width, height, settings) in pieces {
    text.add(flat("p{id}", width - trims[id].0, height - trims[id].1, settings))
  }

  text
    + scene("One", [0, 10, 30, 20, 20, 0, 10, 30, 40, 0])
    + scene("Two", [0, 20, 20, 30, 0, 10, 20, 30, 30, 40])
}

// Each run of rows is given as its height, and its cells.
fn tall_still(runs: [(Int, Text)], caption: Str) -> Text {
  rows = runs.flat_map(((height, row)) => List.filled(height, row))
  still(rows.map(row => row[..]), caption)
}

test "a puzzle that takes 13 moves is solved at full size" with scenarios {
  text = full_size_puzzle([(0, 0); 10])
  expect first_change(text).contains("  open change, ")
  runs: List<(Int, Text)> = [
    (10, "          ##################################################"),
    (10, "####################                              ##########"),
    (10, "##############################          ####################"),
    (10, "          ########################################          "),
    (20, "##########                    ##########          ##########"),
  ]
  expect_drawn(text, "show in --at 0", tall_still(runs, "tick 0, scene 1: One"))
}

test "a full-size puzzle is solved with some of its pieces trimmed by a cell" with scenarios {
  text = full_size_puzzle([
    (1, 1),
    (0, 0),
    (1, 0),
    (0, 1),
    (1, 0),
    (0, 0),
    (1, 1),
    (0, 0),
    (1, 0),
    (0, 1),
  ])
  expect first_change(text).contains("  open change, ")
  runs: List<(Int, Text)> = [
    (10, "          ######### ############################# ######### "),
    (10, "###################                               ######### "),
    (1, "##########                                        ######### "),
    (9, "#############################           ################### "),
    (10, "          ########################################          "),
    (1, "##########                                                  "),
    (19, "##########                    ##########          ######### "),
  ]
  expect_drawn(text, "show in --at 0", tall_still(runs, "tick 0, scene 1: One"))
}

test "a rod doesn't wait for a ghost that's hidden all the way, if that would make it late"
    with scenarios {
  text = """
    opening 20 5; clutch 1
    {flat("wall", 10, 3, "at 0 0 1")}
    piece ghost; at 0 1 2; slide 9; secret; |#
    piece rod; at 8 0 2; fly 10; |#
    scene One; set ghost 0; set rod 0
    scene Two; within {each(12, 20)}; set ghost 9; set rod 10
    """
  expect first_change(text) == "20-31  open change, 12 ticks"
  runs: List<(Int, Text)> = [(2, "                    "), (3, "##########          ")]
  stills = tall_still(runs, "tick 0, scene 1: One") + tall_still(runs, "tick 32, scene 2: Two")
  expect_drawn(text, "show in", stills)
}

test "a secret piece crosses behind two screens that take turns to move" with scenarios {
  text = """
    opening 112 120
    {flat("p0", 32, 16, "at -32 16 4; slide 112; secret")} {flat("p1", 16, 16, "at 80 0 1; fly 32")}
    {flat("p2", 16, 32, "at -16 0 2; slide 80")} {flat("p3", 32, 32, "at -16 0 1; slide 64")}
    {scene("One", [96, 16, 32, 64])}
    {scene("Two", [16, 16, 32, 0])} hold 1000
    """
  expect first_change(text).contains("  open change, ")
  left = "#".repeat(32)
  runs: List<(Int, Text)> = [
    (88, " ".repeat(112)),
    (16, "{left.pad_end(80)}{"#".repeat(16)}".pad_end(112)),
    (16, left.pad_end(112)),
  ]
  expect_drawn(text, "show in --at 340", tall_still(runs, "tick 340, scene 2: Two"))
}

test "play has a caption for each stage of a move, and draws a piece at its last notch"
    with scenarios {
  text = """
    opening 3 1; clutch 1
    piece cart; at 0 0 1; slide 2; motors B; mark left 0; |C
    scene One; hold 1
    scene Two; hold 1; set cart 2
    """
  frames = [
    ("C  ", "tick 0, scene 1: One", "idle"),
    ("C  ", "tick 1, changing to scene 2: Two", "engaging cart"),
    ("C  ", "tick 2, changing to scene 2: Two", "cart slides right from left to 2"),
    (" C ", "tick 3, changing to scene 2: Two", "cart slides right from left to 2"),
    ("  C", "tick 4, changing to scene 2: Two", "releasing cart"),
    ("  C", "tick 5, scene 2: Two", "idle"),
  ].map(((row, caption, motor)) => {
    "+---+\n|{row}|\n+---+\n{caption}\nA  idle\nB  {motor}\nC  idle\n\n"
  })

  expect_drawn(text, "play in --tick 0s", frames.join(""))
}

test "show draws two cells to a character in color, with plain captions" with scenarios {
  (gold, dark, orange) = ("2;196;150;52", "2;16;14;24", "2;255;135;0")
  side = "\u{1b}[38;{gold};48;{gold}m▀"
  picture = "{side}\u{1b}[38;{gold};48;{orange}m▀{side}\u{1b}[0m\n"
    + "{side}\u{1b}[38;{dark};48;{gold}m▀{side}\u{1b}[0m\n"
  expect_drawn(
    "opening 1 2; paint o ff8700; piece dot; at 0 1 1; |o; scene One",
    "show in --color on",
    "{picture}tick 0, scene 1: One\nA  idle\nB  idle\nC  idle\n\n",
  )
}

test "a quick cart sets off late, to follow a slow horse to its mark" with scenarios {
  sheet = """
     0-0   SCENE 1: One

     1-15  open change, 15 ticks
     1-14    B  horse    slides right from 0 to gate
    10-15    A  cart     slides right from 0 to 4
    16-16  SCENE 2: Two

    17 ticks, 0 curtains

    """
  text = """
    opening 6 1; clutch 1
    piece cart; at 0 0 1; slide 4; motors A; |C
    piece horse; at 1 0 1; slide 4; pace 3; motors B; mark gate 4; |H
    scene One; hold 1
    scene Two; hold 1; set cart 4; set horse gate
    """
  expect_sheet(text, sheet)
}

test "seven cloths are shared among the motors so that they just fit their limit" with scenarios {
  sheet = """
     0-19  SCENE 1: One

    20-28  open change, 9 ticks
    20-24    A  c0       flies up from 0 to 3
    20-24    B  c1       flies up from 0 to 3
    20-22    C  c4       flies up from 0 to 1
    23-25    C  c5       flies up from 0 to 1
    25-28    A  c2       flies up from 0 to 2
    25-28    B  c3       flies up from 0 to 2
    26-28    C  c6       flies up from 0 to 1
    29-48  SCENE 2: Two

    49 ticks, 0 curtains

    """
  var pieces = "", before = "", after = ""
  for id, cells in [3, 3, 2, 2, 1, 1, 1] {
    pieces.add("piece c{id}; at {id} 0 1; fly {cells}; |#;")
    before.add("set c{id} 0;")
    after.add("set c{id} {cells};")
  }

  text = "opening 20 10; clutch 1; {pieces} scene One; {before} scene Two; within 9; {after}"
  expect_sheet(text, sheet)
}

test "the second round finds nine moves that take a secret piece behind two screens"
    with scenarios {
  sheet = """
      0-19   SCENE 1: One

     20-215  open change, 196 ticks
     20-39     A  p2       slides right from 32 to 48
     20-55     B  p0       slides left from 96 to 64, unseen
     52-87     A  p3       slides left from 64 to 32
     52-71     C  p2       slides right from 48 to 64
     84-103    B  p0       slides left from 64 to 48, unseen
    100-151    A  p2       slides left from 64 to 16
    148-183    B  p0       slides left from 48 to 16, unseen
    180-215    A  p3       slides left from 32 to 0
    180-199    C  p2       slides right from 16 to 32
    216-235  SCENE 2: Two

    236 ticks, 0 curtains

    """
  text = """
    opening 112 32
    {flat("p0", 32, 16, "at -32 16 4; slide 112; secret")} {flat("p1", 16, 16, "at 80 0 1; fly 32")}
    {flat("p2", 16, 32, "at -16 0 2; slide 80")} {flat("p3", 32, 32, "at -16 0 1; slide 64")}
    {scene("One", [96, 16, 32, 64])}
    {scene("Two", [16, 16, 32, 0])}
    """
  expect_sheet(text, sheet)
}

test "a puzzle with two secret pieces is solved behind the curtain, even at a low effort"
    with scenarios {
  sheet = """
     0-0   SCENE 1: One

     1-32  curtain change, 32 ticks: nothing can hide p2
     1-10    A  curtain  flies down from open to closed
    11-16    A  p7       flies up from 0 to 2
    12-17    B  p3       slides right from 2 to 4, unseen
    14-18    C  p5       flies down from 1 to 0
    17-22    A  p2       slides right from 0 to 2, unseen
    23-32    A  curtain  flies up from closed to open
    33-33  SCENE 2: Two

    34 ticks, 1 curtain

    """
  text = lines("""
    opening 6 6
    {flat("p0", 2, 1, "at 0 0 3; slide 4")} {flat("p1", 1, 1, "at 0 4 3; slide 5")}
    {flat("p2", 2, 1, "at 0 2 3; slide 4; secret")} {flat("p3", 2, 1, "at 0 0 3; slide 4; secret")}
    {flat("p4", 1, 2, "at 5 0 3; fly 4")} {flat("p5", 1, 2, "at 3 0 3; fly 4")}
    {flat("p6", 1, 2, "at 2 0 3; fly 4")} {flat("p7", 1, 1, "at 4 0 3; fly 5")}
    {flat("p8", 2, 1, "at 0 3 3; slide 4")}
    {scene("One", [0, 3, 0, 2, 3, 1, 3, 0, 0])} hold 1
    {scene("Two", [0, 3, 2, 4, 3, 0, 3, 2, 0])} hold 1
    """)
  with_script(text, () => {
    expect run_command("plan in --effort 16") == CommandResult { stdout: sheet }
  })
}

test "a reader that goes away ends the tool with 141" with scenarios {
  with_script(haunting, () => {
    process = start_command("plan in")
    process.close_output()
    expect process.wait_for_exit(1m) == 141
  })
}

const lighthouse: [u8] = embed "../examples/lighthouse.theater"

test "the example hides its serpent in a cloud, and needs the curtain only for its moon"
    with scenarios {
  with_script(lighthouse.utf8_lossy(), () => {
    sheet = run_command("plan in").stdout
    expect sheet.count("open change") == 3 and sheet.count("cloud    flies down") == 2
    expect sheet.contains("nothing can hide moon") and sheet.ends_with("498 ticks, 1 curtain\n")
  })
}

const hall: [u8] = embed "../examples/haunted_hall.theater"

test "the example with seats hides its ghost behind a screen, and needs the curtain for one seat"
    with scenarios {
  with_script(hall.utf8_lossy(), () => {
    sheet = run_command("plan in").stdout
    expect sheet.contains("screen   slides right from 0 to 13")
    expect sheet.contains("nothing can hide lamp from left")
      and sheet.ends_with("114 ticks, 1 curtain\n")
    for (name, sees_lamp) in [("left", true), ("right", false), ("balcony", false)] {
      expect run_command("show in --seat {name}").stdout.contains(".o.") == sees_lamp
    }
  })
}
