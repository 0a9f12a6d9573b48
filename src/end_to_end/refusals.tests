// The command's exit codes, and what it says when it stops.
import server/scenarios { run_command, start_command, write_file }
import ./helpers { lines, refusal, with_script }
import ./scripts { haunting }

test "input that can't be read exits with 2" with scenarios {
  with_script("opening 4 0", () => {
    expect run_command("plan in")
      == refusal(2, "in:1: expected a number from 1 to 1000000, but found 0")
    expect run_command("plan x") == refusal(2, "\"x\": no such file or folder")
    write_file("in", concat(["opening 4 0\n", [u8(0xff)]]))
    expect run_command("plan in") == refusal(2, "\"in\": it isn't UTF-8 text")
    expect run_command("--effort 0 plan in").exit_code == 2
  })
}

test "a mistake in giving glass exits with 2, and has its line" with scenarios {
  (settings, message) = each(
    ("glass _; paint _ 9fd3f0", "in:3: _ can't be both glass and paint"),
    ("glass __", "in:2: glass is for one ASCII character"),
  )
  with_script(lines("opening 3 1; {settings}; piece wall; at 0 0 1; |#_#; scene One"), () => {
    expect run_command("plan in") == refusal(2, message)
  })
}

test "a seat that the script doesn't have is a mistake in the options" with scenarios {
  text = lines("""
    opening 6 1; clutch 1; seat right 50 0
    piece post; at 1 0 2; |P
    piece tree; at 3 0 2; |T
    piece ghost; at 1 -1 6; fly 1; motors B; secret; |G
    scene One; hold 1; scene Two; hold 1; set ghost 1
    """)
  with_script(text, () => {
    for command in ["show", "play"] {
      for name in ["gallery", "front", "Right"] {
        expect run_command("{command} in --seat {name}")
          == refusal(2, "the script has no seat named {name}")
      }
    }
  })
}

test "a show that can't be played exits with 1" with scenarios {
  groove = "opening 9 1; piece a; at 0 0 1; slide 8; |#; piece b; at 8 0 1; slide -8; |#; scene one"
  with_script(lines("{groove}; scene two; set a 8; set b 8"), () => {
    stuck = "scene 2, two: even behind the curtain,"
    expect run_command("plan in")
      == refusal(1, "{stuck} no order of moves gets a to its place with the others in theirs")
    expect run_command("plan in --effort 2") == refusal(
      1,
      "{stuck} the search for a way to move a gave up (a larger --effort may find one)",
    )

    write_file("in", lines("{groove}; set a 8"))
    expect run_command("plan in") == refusal(1, "scene 1, one: a and b are in the same space")

    write_file("in", lines("opening 9 1; piece mill; at 0 0 1; turn 4; |###; scene one"))
    expect run_command("plan in") == refusal(1, "mill would hit the curtain as it turns")
  })
}

// The cart can get to its place, but only by leaving the tree on the wrong side of it.
test "a change that can't be made is blamed on a piece that it moves, and for what's so"
    with scenarios {
  groove = "piece cart; at 8 0 1; slide -8; |#; piece tree; at 4 0 1; slide -8; |#"
  with_script(lines("opening 9 1; {groove}; scene one; scene two; set cart 8"), () => {
    stuck = "no order of moves gets cart to its place with the others in theirs"
    expect run_command("plan in") == refusal(1, "scene 2, two: even behind the curtain, {stuck}")
  })
}

test "an effort that's larger than the usual one reaches the search" with scenarios {
  groove = "piece cart; at 0 0 1; slide 400; |C; piece tree; at 400 0 1; slide -400; |T"
  with_script(
    lines("opening 9 1; {groove}; scene One; scene Two; set cart 400; set tree 400"),
    () => {
      stuck = "scene 2, Two: even behind the curtain,"
      expect run_command("plan in") == refusal(
        1,
        "{stuck} the search for a way to move cart gave up (a larger --effort may find one)",
      )

      expect run_command("plan in --effort 1000000")
        == refusal(1, "{stuck} no order of moves gets cart to its place with the others in theirs")
    },
  )
}

test "a reader that goes away ends the tool with 141" with scenarios {
  with_script(haunting, () => {
    process = start_command("plan in")
    process.close_output()
    expect process.wait_for_exit(1m) == 141
  })
}
