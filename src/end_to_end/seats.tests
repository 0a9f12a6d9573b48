// What's hidden from a seat, and what's drawn for one.
import server/scenarios { CommandResult, run_command }
import ./helpers { expect_sheet, lines, with_script }
import ./scripts { curtained_rise, haunting, open_rise, rising_ghost }

// Leaves each line of a picture blank.
fn captions(frames: Str) -> List<Text> {
  frames.lines().map(line => if line.get(0) is some('|' | '\u{1b}') { "" } else { "{line}" })
}

test "a flat moves over to hide a secret piece from a seat, and still hides it from the front"
    with scenarios {
  sheet = """
     0-0   SCENE 1: One

     1-8   open change, 8 ticks
     1-4     A  flat     slides left from 0 to 2
     3-5     B  ghost    flies up from 0 to 1, unseen
     5-8     A  flat     slides right from 2 to 0
     9-9   SCENE 2: Two

    10 ticks, 0 curtains

    """
  cover = "piece flat; at 4 0 2; slide -4; motors A; |###"
  expect_sheet(rising_ghost("8 1; seat left -50 0", cover, "at 4 -1 5; |G"), sheet)
}

test "different pieces may hide a secret one from different seats" with scenarios {
  scenery = "piece post; at 1 0 2; |P; piece tree; at 3 0 2; |T"
  expect_sheet(rising_ghost("6 1; seat right 50 0", scenery), open_rise)
}

test "one post can't be in two places, to hide a secret piece from two views" with scenarios {
  reason = "no order of moves gets ghost to its place with the others in theirs"
  post = "piece post; at 1 0 2; slide 2; motors A; |P"
  expect_sheet(rising_ghost("6 1; seat right 50 0", post), curtained_rise(reason))
}

test "a turntable turns until its shifted slices hide a secret piece from a seat" with scenarios {
  sheet = """
    0-0  SCENE 1: One

    1-6  open change, 6 ticks
    1-3    A  wall     turns counterclockwise from 1 to 2
    2-4    B  ghost    flies up from 0 to 1, unseen
    4-6    A  wall     turns clockwise from 2 to 1
    7-7  SCENE 2: Two

    8 ticks, 0 curtains

    """
  wall = "piece wall; at 2 0 5; turn 12; motors A; |#####"
  expect_sheet(rising_ghost("16 1; seat right 100 0", wall, "at 3 -1 9; |G", "set wall 1"), sheet)
}

test "nothing can hide a piece from the first seat that sees it, unless the front does"
    with scenarios {
  (x, reason) = each((-3, "nothing can hide ghost from right"), (-1, "nothing can hide ghost"))
  sheet = """
     0-0   SCENE 1: One

     1-9   curtain change, 9 ticks: {reason}
     1-3     A  curtain  flies down from open to closed
     4-6     B  ghost    slides right from 0 to 1, unseen
     7-9     A  curtain  flies up from closed to open
    10-10  SCENE 2: Two

    11 ticks, 1 curtain

    """
  text = """
    opening 4 1; clutch 1
    seat left -50 0; seat near 10 0; seat right 50 0; seat far 100 0
    piece ghost; at {x} 0 6; slide 1; motors B; secret; |G
    scene One; hold 1
    scene Two; hold 1; set ghost 1
    """
  expect_sheet(text, sheet)
}

test "a balcony sees over a wall, but not under the floor" with scenarios {
  sheet = """
     0-0   SCENE 1: One

     1-3   open change, 3 ticks
     1-3     B  ghost    flies up from 0 to 1, unseen
     4-4   SCENE 2: Two

     5-7   open change, 3 ticks
     5-7     B  ghost    flies up from 1 to 2, unseen
     8-8   SCENE 3: Three

     9-23  curtain change, 15 ticks: nothing can hide ghost from balcony
     9-14    A  curtain  flies down from open to closed
    15-17    B  ghost    flies up from 2 to 3, unseen
    18-23    A  curtain  flies up from closed to open
    24-24  SCENE 4: Four

    25 ticks, 1 curtain

    """
  text = """
    opening 3 4; clutch 1; seat balcony 0 50
    piece wall; at 0 0 2; |###; |###
    piece ghost; at 1 -2 4; fly 3; motors B; secret; |G
    scene One; hold 1
    scene Two; hold 1; set ghost 1
    scene Three; hold 1; set ghost 2
    scene Four; hold 1; set ghost 3
    """
  expect_sheet(text, sheet)
}

test "a seat sees the sides of a thick piece and into the wings, but not under the floor"
    with scenarios {
  text = lines("""
    opening 8 4; seat corner -50 25
    piece tower; at 3 0 1; layer 1; |T; |T; layer 3; |s; |s
    piece trap; at 6 -1 4; |u; |d
    piece wing; at 9 0 6; |WW
    piece cloth; at 0 0 8; |abcdefgh; |ijklmnop; |qrstuvwx
    scene One; hold 1
    """)
  still = """
    +--------+
    |mnop    |
    |ussx  WW|
    | sT u   |
    |  T     |
    +--------+
    tick 0, scene 1: One
    A  idle
    B  idle
    C  idle


    """
  with_script(text, () => {
    for command in [
      "show in --seat corner --at 0",
      "show in --seat corner",
      "play in --seat corner",
    ] {
      expect run_command(command) == CommandResult { stdout: still }
    }

    expect run_command("show in").stdout.contains("|abcdefgh|\n|ijkTmnop|\n|qrsTuvux|")
  })
}

test "each seat has its own picture, with the same curtain and captions" with scenarios {
  seats = "clutch 1\nseat left -20 0\nseat front 20 0\nseat middle 0 0"
  with_script(haunting.replace("clutch 1", seats), () => {
    expect run_command("show in --at 13 --seat left").stdout.contains("|    G |")
    expect run_command("show in --at 0 --seat front").stdout.contains("| G    |")
    for color in ["on", "off"] {
      play = "play in --tick 0s --color {color}"
      (straight, aside) = (run_command(play), run_command("{play} --seat left"))
      expect run_command("{play} --seat middle") == straight and aside != straight
      expect captions(aside.stdout) == captions(straight.stdout)
      closed = "show in --at 20 --color {color}"
      expect run_command("{closed} --seat left") == run_command(closed)
    }
  })
}
