// What a turntable hides, as the cue sheet shows it.
import server/scenarios
import ./helpers { expect_sheet }
import ./scripts { arcade, curtained_rise, open_rise, rising_ghost }

test "an arcade turns until its posts close up, before a secret piece moves behind it"
    with scenarios {
  sheet = """
     0-19  SCENE 1: One

    20-37  open change, 18 ticks
    20-27    A  arcade   turns counterclockwise from 1 to 5
    24-33    B  ghost    flies up from 0 to 6, unseen
    30-37    A  arcade   turns clockwise from 5 to 1
    38-57  SCENE 2: Two

    58 ticks, 0 curtains

    """
  expect_sheet(arcade(), sheet)
}

test "a turntable can't hide a cell that it covers only part of at each notch" with scenarios {
  porch = "piece porch; at 2 0 4; turn 5; motors A; |#; layer 3; |; layer 1; |# #"
  text = each(
    rising_ghost("3 1", "piece post; at 1 0 2; turn 8; motors A; |P", "at 0 -1 5; |GGG"),
    rising_ghost("8 1", porch, "at 3 -1 7; |G", "set porch 3"),
  )
  expect_sheet(text, curtained_rise("nothing can hide ghost"))
}

test "a post or a wall at 45 degrees hides the cells that it covers, with no cracks"
    with scenarios {
  text = each(
    rising_ghost(
      "3 1",
      "piece post; at 1 0 2; turn 8; motors A; |P",
      "at 1 -1 5; |G",
      "set post 1",
    ),
    rising_ghost(
      "5 1",
      "piece wall; at 0 0 4; turn 8; motors A; |#####",
      "at 1 -1 9; |GGG",
      "set wall 1",
    ),
  )
  expect_sheet(text, open_rise)
}

test "a wall turns to face the audience if a secret piece would show past its edge" with scenarios {
  sheet = """
    0-0  SCENE 1: One

    1-6  open change, 6 ticks
    1-3    A  wall     turns clockwise from 1 to 0
    2-4    B  ghost    flies up from 0 to 1, unseen
    4-6    A  wall     turns counterclockwise from 0 to 1
    7-7  SCENE 2: Two

    8 ticks, 0 curtains

    """
  expect_sheet(
    rising_ghost(
      "5 1",
      "piece wall; at 0 0 4; turn 8; motors A; |#####",
      "at 0 -1 9; |GGGGG",
      "set wall 1",
    ),
    sheet,
  )
}
