// Changes that take more than the first search, or the first timetable.
import server/scenarios { CommandResult, run_command }
import ./helpers { expect_drawn, expect_sheet, first_change, lines, tall_still, with_script }
import ./scripts { flat, scene }

// Each piece may be trimmed in its width and its height.
fn full_size_puzzle(trims: [(Int, Int)]) -> Text {
  pieces = [
    (10, 20, "at 50 0 1; fly 40"),
    (30, 10, "at 0 20 1; slide 30"),
    (10, 30, "at 50 0 1; fly 30"),
    (10, 20, "at 40 0 1; fly 40"),
    (30, 10, "at 0 50 1; slide 30"),
    (10, 20, "at 0 0 1; fly 40"),
    (20, 10, "at 0 30 1; slide 40"),
    (10, 20, "at 0 0 1; fly 40"),
    (10, 20, "at 10 0 1; fly 40"),
    (10, 20, "at 30 0 1; fly 40"),
  ]
  var text = "opening 60 60;"
  for id, (width, height, settings) in pieces {
    text.add(flat("p{id}", width - trims[id].0, height - trims[id].1, settings))
  }

  text
    + scene("One", [0, 10, 30, 20, 20, 0, 10, 30, 40, 0])
    + scene("Two", [0, 20, 20, 30, 0, 10, 20, 30, 30, 40])
}

test "a ghost in front of a puzzle brings the curtain, and the puzzle is still solved"
    with scenarios {
  text = """
    opening 15 15
    {flat("p0", 3, 9, "at 3 0 2; fly 6")} {flat("p1", 9, 3, "at 0 0 2; slide 6")}
    {flat("p2", 3, 3, "at 6 0 2; fly 12")} {flat("p3", 3, 3, "at 12 0 2; fly 12")}
    {flat("p4", 6, 3, "at 0 6 2; slide 9")} {flat("p5", 3, 3, "at 0 9 2; slide 12")}
    {flat("p6", 3, 6, "at 0 0 2; fly 9")} {flat("p7", 6, 3, "at 0 3 2; slide 9")}
    piece ghost; at 0 0 1; slide 1; secret; |#
    {scene("One", [0, 6, 6, 9, 9, 0, 0, 9])}
    {scene("Two", [6, 3, 3, 3, 9, 12, 9, 0])} set ghost 1
    """
  expect first_change(text.replace("secret;", "")) == "20-60  open change, 41 ticks"
  expect first_change(text).ends_with(": nothing can hide ghost")
  closed = "|{"(||)".repeat(3)}(|||\n".repeat(14) + "|{"=".repeat(15)}|\n"
  edge = "+{"-".repeat(15)}+\n"
  caption = "tick 38, changing to scene 2: Two\nA  releasing curtain\nB  idle\nC  idle\n\n"
  expect_drawn(text, "show in --at 38", "{edge}{closed}{edge}{caption}")
}

test "a puzzle that takes 13 moves is solved at full size" with scenarios {
  text = full_size_puzzle([(0, 0); 10])
  expect first_change(text).contains("  open change, ")
  runs: List<(Int, Text)> = [
    (10, "          ##################################################"),
    (10, "####################                              ##########"),
    (10, "##############################          ####################"),
    (10, "          ########################################          "),
    (20, "##########                    ##########          ##########"),
  ]
  expect_drawn(text, "show in --at 0", tall_still(runs, "tick 0, scene 1: One"))
}

test "a full-size puzzle is solved with some of its pieces trimmed by a cell" with scenarios {
  text = full_size_puzzle([
    (1, 1),
    (0, 0),
    (1, 0),
    (0, 1),
    (1, 0),
    (0, 0),
    (1, 1),
    (0, 0),
    (1, 0),
    (0, 1),
  ])
  expect first_change(text).contains("  open change, ")
  runs: List<(Int, Text)> = [
    (10, "          ######### ############################# ######### "),
    (10, "###################                               ######### "),
    (1, "##########                                        ######### "),
    (9, "#############################           ################### "),
    (10, "          ########################################          "),
    (1, "##########                                                  "),
    (19, "##########                    ##########          ######### "),
  ]
  expect_drawn(text, "show in --at 0", tall_still(runs, "tick 0, scene 1: One"))
}

test "a puzzle with two secret pieces is solved behind the curtain, even at a low effort"
    with scenarios {
  sheet = """
     0-0   SCENE 1: One

     1-32  curtain change, 32 ticks: nothing can hide p2
     1-10    A  curtain  flies down from open to closed
    11-16    A  p7       flies up from 0 to 2
    12-17    B  p3       slides right from 2 to 4, unseen
    14-18    C  p5       flies down from 1 to 0
    17-22    A  p2       slides right from 0 to 2, unseen
    23-32    A  curtain  flies up from closed to open
    33-33  SCENE 2: Two

    34 ticks, 1 curtain

    """
  text = lines("""
    opening 6 6
    {flat("p0", 2, 1, "at 0 0 3; slide 4")} {flat("p1", 1, 1, "at 0 4 3; slide 5")}
    {flat("p2", 2, 1, "at 0 2 3; slide 4; secret")} {flat("p3", 2, 1, "at 0 0 3; slide 4; secret")}
    {flat("p4", 1, 2, "at 5 0 3; fly 4")} {flat("p5", 1, 2, "at 3 0 3; fly 4")}
    {flat("p6", 1, 2, "at 2 0 3; fly 4")} {flat("p7", 1, 1, "at 4 0 3; fly 5")}
    {flat("p8", 2, 1, "at 0 3 3; slide 4")}
    {scene("One", [0, 3, 0, 2, 3, 1, 3, 0, 0])} hold 1
    {scene("Two", [0, 3, 2, 4, 3, 0, 3, 2, 0])} hold 1
    """)
  with_script(text, () => {
    expect run_command("plan in --effort 16") == CommandResult { stdout: sheet }
  })
}

test "a rod doesn't wait for a ghost that's hidden all the way, if that would make it late"
    with scenarios {
  text = """
    opening 20 5; clutch 1
    {flat("wall", 10, 3, "at 0 0 1")}
    piece ghost; at 0 1 2; slide 9; secret; |#
    piece rod; at 8 0 2; fly 10; |#
    scene One; set ghost 0; set rod 0
    scene Two; within {each(12, 20)}; set ghost 9; set rod 10
    """
  expect first_change(text) == "20-31  open change, 12 ticks"
  runs: List<(Int, Text)> = [(2, "                    "), (3, "##########          ")]
  stills = tall_still(runs, "tick 0, scene 1: One") + tall_still(runs, "tick 32, scene 2: Two")
  expect_drawn(text, "show in", stills)
}

test "seven cloths are shared among the motors so that they just fit their limit" with scenarios {
  sheet = """
     0-19  SCENE 1: One

    20-28  open change, 9 ticks
    20-24    A  c0       flies up from 0 to 3
    20-24    B  c1       flies up from 0 to 3
    20-22    C  c4       flies up from 0 to 1
    23-25    C  c5       flies up from 0 to 1
    25-28    A  c2       flies up from 0 to 2
    25-28    B  c3       flies up from 0 to 2
    26-28    C  c6       flies up from 0 to 1
    29-48  SCENE 2: Two

    49 ticks, 0 curtains

    """
  var pieces = "", before = "", after = ""
  for id, cells in [3, 3, 2, 2, 1, 1, 1] {
    pieces.add("piece c{id}; at {id} 0 1; fly {cells}; |#;")
    before.add("set c{id} 0;")
    after.add("set c{id} {cells};")
  }

  text = "opening 20 10; clutch 1; {pieces} scene One; {before} scene Two; within 9; {after}"
  expect_sheet(text, sheet)
}

test "a secret piece crosses behind two screens that take turns to move" with scenarios {
  text = """
    opening 112 120
    {flat("p0", 32, 16, "at -32 16 4; slide 112; secret")} {flat("p1", 16, 16, "at 80 0 1; fly 32")}
    {flat("p2", 16, 32, "at -16 0 2; slide 80")} {flat("p3", 32, 32, "at -16 0 1; slide 64")}
    {scene("One", [96, 16, 32, 64])}
    {scene("Two", [16, 16, 32, 0])} hold 1000
    """
  expect first_change(text).contains("  open change, ")
  left = "#".repeat(32)
  runs: List<(Int, Text)> = [
    (88, " ".repeat(112)),
    (16, "{left.pad_end(80)}{"#".repeat(16)}".pad_end(112)),
    (16, left.pad_end(112)),
  ]
  expect_drawn(text, "show in --at 340", tall_still(runs, "tick 340, scene 2: Two"))
}

test "the second round finds nine moves that take a secret piece behind two screens"
    with scenarios {
  sheet = """
      0-19   SCENE 1: One

     20-215  open change, 196 ticks
     20-39     A  p2       slides right from 32 to 48
     20-55     B  p0       slides left from 96 to 64, unseen
     52-87     A  p3       slides left from 64 to 32
     52-71     C  p2       slides right from 48 to 64
     84-103    B  p0       slides left from 64 to 48, unseen
    100-151    A  p2       slides left from 64 to 16
    148-183    B  p0       slides left from 48 to 16, unseen
    180-215    A  p3       slides left from 32 to 0
    180-199    C  p2       slides right from 16 to 32
    216-235  SCENE 2: Two

    236 ticks, 0 curtains

    """
  text = """
    opening 112 32
    {flat("p0", 32, 16, "at -32 16 4; slide 112; secret")} {flat("p1", 16, 16, "at 80 0 1; fly 32")}
    {flat("p2", 16, 32, "at -16 0 2; slide 80")} {flat("p3", 32, 32, "at -16 0 1; slide 64")}
    {scene("One", [96, 16, 32, 64])}
    {scene("Two", [16, 16, 32, 0])}
    """
  expect_sheet(text, sheet)
}
