import random
import ./model { Model }
import ./samples

test "some piece is stuck exactly when the cells allow no way to a scene" (seed: u64) {
  var rng = random.new(seed)
  built = Rig(samples.random_theater(edit rng, 4))
  var notches = samples.random_notches(built, edit rng) else return
  if rng.chance(0.2) { notches[theater.curtain] = built.theater.height }
  (start, reachable) = (Stage(built, notches), Model(built).reachable(notches))
  for _ in 0..5 {
    var goals = samples.random_notches(built, edit rng) else continue
    goals[theater.curtain] = notches[theater.curtain]
    expect [1, 2, 3, 4].any(piece => is_stuck(start, goals, piece)) == not reachable.has(goals)
  }
}

test "a spot is bare only if the piece passes through it, in the opening and behind nothing" {
  built = samples.rig_from("""
    opening 4 1
    piece ghost; at 0 0 3; slide 5; secret; |#
    piece cloth; at 1 2 1; fly -2; |#
    piece sky; at 0 0 4; |####
    scene one
    """)
  route = Move { piece: 1, origin: 1, steps: 4 }
  expect samples.range_of(6).filter(x => is_bare_spot(built, 0, route, Spot { x, y: 0, z: 3 }))
    == [2, 3]
  expect not is_bare_spot(built, 0, route, Spot { x: 2, y: 0, z: 2 })
}

// The seat sees the ghost 3 cells higher, and the cloth 1. Row -1 would appear in the opening.
test "from a seat, a spot has to be above the floor, and behind nothing that appears in its place" {
  built = samples.rig_from("""
    opening 1 6; seat high 0 100
    piece ghost; at 0 -1 3; fly 5; secret; |#
    piece cloth; at 1 3 1; slide -1; |#
    scene one
    """)
  route = Move { piece: 1, origin: 0, steps: 5 }
  expect [-1, 0, 1, 2, 3, 4].filter(y => is_bare_spot(built, 1, route, Spot { x: 0, y, z: 3 }))
    == [0, 2]
}
