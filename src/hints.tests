import ./samples

// Returns the piece and the steps of each hint for getting piece 1 to its goal.
fn hints_for(pieces: Str, notches: [Int], goals: [Int]) -> List<(Int, Int)> {
  built = samples.rig_from("opening 9 2; {pieces}; scene one")
  stage = Stage(built, notches)
  var hints = Hints(notches.size), found = List<Move>()
  wishes = samples.routes(built.piece(1), 1, notches[1], goals[1])
  hints.each_useful(stage, goals, wishes, move => found.push(move))
  found.map(it => (it.piece, it.steps)).sorted()
}

test "a blocker is asked to go just clear on either side, or to its own goal" {
  pieces = "piece cart; at 0 0 1; slide 8; |#; piece gate; at 4 -4 1; fly 9; |#; |#"
  expect hints_for(pieces, [0, 0, 4], [0, 8, 9]) == [(1, 3), (2, -2), (2, 1), (2, 5)]
  expect hints_for(pieces, [0, 0, 0], [0, 8, 9]) == [(1, 8)]
}

test "a blocker that's blocked passes the request on" {
  pieces = """
    piece first; at 0 0 1; slide 8; |#
    piece second; at 1 0 1; slide 8; |#
    piece third; at 2 0 1; slide 8; |#
    """
  expect hints_for(pieces, [0, 0, 0, 0], [0, 3, 0, 0]) == [(3, 3)]
}

test "a cloth is asked to come down just far enough to hide a secret piece" {
  pieces = "piece ghost; at 0 1 3; slide 8; secret; |#; piece cloth; at 0 4 1; fly -4; |#########; |#########"
  expect hints_for(pieces, [0, 0, 0], [0, 8, 0]) == [(2, 3)]
}

test "a narrow cover is asked to hide the next step, and as many more as it can" {
  pieces = "piece ghost; at 0 0 3; slide 8; secret; |#; piece bush; at -5 0 1; slide 12; |####"
  expect hints_for(pieces, [0, 2, 0], [0, 8, 0]) == [(2, 7)]
}
