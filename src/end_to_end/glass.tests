// Glass is solid, is never drawn, and hides nothing.
import server/scenarios { run_command }
import ./helpers { expect_drawn, expect_sheet, first_change, lines, refusal, still, with_script }
import ./scripts { rising_ghost }

const open_change = "1-3  open change, 3 ticks"
const bare_ghost = "1-9   curtain change, 9 ticks: nothing can hide ghost"

test "glass is solid, so nothing else can stand in it" with scenarios {
  text = "opening 6 1; glass _; piece gull; at 0 0 1; |v___; piece boat; at 3 0 1; |B; scene One"
  with_script(lines(text), () => {
    expect run_command("plan in") == refusal(1, "scene 1, One: gull and boat are in the same space")
  })
}

test "a pane of glass is flown out of a cart's way" with scenarios {
  sheet = """
     0-0   SCENE 1: One

     1-10  open change, 10 ticks
     1-3     A  pane     flies up from 0 to 1
     4-7     A  cart     slides right from 0 to 2
     8-10    A  pane     flies down from 1 to 0
    11-11  SCENE 2: Two

    12 ticks, 0 curtains

    """
  text = """
    opening 4 1; clutch 1; glass _
    piece pane; at 1 0 1; fly 1; motors A; |_
    piece cart; at 0 0 1; slide 2; motors A; |C
    scene One; hold 1
    scene Two; hold 1; set cart 2
    """
  expect_sheet(text, sheet)
}

test "a pane shows the nearest cell behind it that isn't glass, even in the same piece"
    with scenarios {
  text = """
    opening 7 2; clutch 1; glass _; glass =
    piece house; at 0 0 1; layer 1; |#_#=#=#; |#_#_#_#; layer 1; |   o
    piece day; at 0 0 3; fly 2; |....; |....
    piece night; at 0 0 4; |****; |****
    scene Day; hold 1
    scene Night; hold 1; set day 2
    """
  day = still(["#.#.# #", "#.#o# #"], "tick 0, scene 1: Day")
  expect_drawn(text, "show in", day + still(["#*#*# #", "#*#o# #"], "tick 5, scene 2: Night"))
}

test "a seat sees through a pane at a slant" with scenarios {
  text = """
    opening 8 1; glass _; seat left -50 0
    piece wall; at 1 0 2; |##___###
    piece cloth; at 3 0 6; |abcdefgh
    scene One; hold 1
    """
  command = each("show in --seat left", "play in --seat left")
  expect_drawn(text, command, still(["##cde###"], "tick 0, scene 1: One"))
}

test "glass counts in the width that places a turntable's axle" with scenarios {
  text = """
    opening 6 1; clutch 1; glass _
    piece revolve; at 1 0 4; turn 2; |AB__
    piece cloth; at 0 0 9; |......
    scene One; hold 1
    scene Two; hold 1; set revolve 1
    """
  first = still([".AB..."], "tick 0, scene 1: One")
  expect_drawn(text, "show in", first + still(["...BA."], "tick 4, scene 2: Two"))
}

test "the curtain, the frame and the captions are drawn even in characters that are glass"
    with scenarios {
  text = """
    opening 4 2; clutch 1; glass =; glass |; glass (
    piece cart; at 0 0 1; slide 1; |C=
    scene One; hold 1
    scene Two; within 0; hold 1; set cart 1
    """
  frame = """
    +----+
    |(||)|
    |====|
    +----+
    tick 6, changing to scene 2: Two
    A  cart slides right from 0 to 1
    B  idle
    C  idle


    """
  expect_drawn(text, "show in --at 6", frame)
}

test "glass hides nothing, but what's behind it in the same piece does" with scenarios {
  wall = "piece wall; at 0 0 3; {each("", "fly 1", "turn 2")}"
  expect first_change(rising_ghost("6 1; glass _", "{wall}; |#_#")) == bare_ghost
  expect first_change(rising_ghost("6 1; glass _", "{wall}; |___")) == bare_ghost
  expect first_change(rising_ghost("6 1; glass _", "{wall}; |_#_")) == open_change
  expect first_change(rising_ghost("6 1; glass _", "{wall}; |#_#; layer 1; |_#")) == open_change
}

test "a seat may see a secret piece through a pane that the front doesn't" with scenarios {
  seated = "6 1; seat right 50 0; glass _"
  expect first_change(rising_ghost(seated, "piece wall; at 1 0 2; |##_#"))
    == "{bare_ghost} from right"
  expect first_change(rising_ghost(seated, "piece wall; at 1 0 2; |#_#_")) == open_change
}

test "a cover is moved until its pane is out of a secret piece's way" with scenarios {
  text = rising_ghost("6 1; glass _", "piece wall; at 0 0 2; slide 3; |#_#")
  with_script(lines(text), () => {
    sheet = run_command("plan in").stdout
    expect sheet.contains("wall     slides right from 0 to 1") and sheet.ends_with(" 0 curtains\n")
  })
}

test "a secret piece's own glass has to be hidden too" with scenarios {
  ghost = "at 1 -1 6; |G_"
  expect first_change(rising_ghost("6 1; glass _", "piece wall; at 1 0 2; |#", ghost)) == bare_ghost
  expect first_change(rising_ghost("6 1; glass _", "piece wall; at 1 0 2; |##", ghost))
    == open_change
}

test "a secret gull on a clear sheet gets the curtain if only the gull can be covered"
    with scenarios {
  sheet = """
     0-19  SCENE 1: One

    20-43  curtain change, 24 ticks: nothing can hide gull
    20-27    A  curtain  flies down from open to closed
    28-35    A  gull     slides right from 0 to 4, unseen
    36-43    A  curtain  flies up from closed to open
    44-63  SCENE 2: Two

    64 ticks, 1 curtain

    """
  text = """
    opening 8 4; glass _
    piece cloud; at 0 2 1; |########
    piece gull; at 0 1 2; slide 4; secret; |v; |_
    scene One; scene Two; set gull 4
    """
  expect_sheet(text, sheet)
}
