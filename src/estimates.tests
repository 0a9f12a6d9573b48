import ./samples

test "what's seen of each route is remembered apart from the others" {
  built = samples.rig_from("""
    opening 9 1
    piece ghost; at 0 0 3; slide 8; secret; |#; piece cloth; at 2 1 1; fly -1; |###
    scene one
    """)
  (stage, lowered) = (Stage(built, [0, 0, 1]), Move { piece: 2, origin: 0, steps: 1 })
  var known = Recall()
  for (steps, seen) in [(8, 6), (3, 2), (8, 6), (5, 3)] {
    expect exposed_count(stage, Move { piece: 1, origin: 0, steps }, lowered, edit known) == seen
  }
}

// Edge on, the wall is out of line with the ghost. At 45 degrees it covers only part of cell 4.
test "what's seen after a turntable has moved is what it doesn't really cover" {
  built = samples.rig_from("""
    opening 5 1
    piece ghost; at 3 0 9; slide 1; secret; |#; piece wall; at 0 0 4; turn 8; |#####
    scene one
    """)
  route = Move { piece: 1, origin: 0, steps: 1 }
  var known = Recall()
  for (notch, seen) in [(0, 0), (1, 1)] {
    turn = Move { piece: 2, origin: 2, steps: notch - 2 }
    expect exposed_count(Stage(built, [0, 0, notch]), route, turn, edit known) == seen
  }
}
