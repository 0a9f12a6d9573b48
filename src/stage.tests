import random
import ./model { Model }
import ./samples { Kind }

const haunted = """
  opening 6 1
  piece ghost; at -3 0 5; slide 12; secret; |#
  piece tower; at 0 0 2; |##
  piece cloth; at 2 1 1; fly -1; |####
  piece rock; at 8 -1 5; fly 1; |#
  scene one
  """

const glide = Move { piece: 1, origin: 0, steps: 12 }

test "a secret piece gets as far as the proscenium and the scenery hide it" {
  built = samples.rig_from(haunted)
  expect Stage(built, [0, 0, 0, 0, 0]).headway(glide).steps == 4
  expect Stage(built, [0, 0, 0, 1, 0]).allows(glide)
}

test "the curtain hides everything, and moving scenery hides nothing" {
  built = samples.rig_from(haunted)
  expect Stage(built, [1, 0, 0, 0, 0]).allows(glide)
  var stage = Stage(built, [0, 0, 0, 0, 0])
  stage.place(each(0, 3), 1)
  expect stage.headway(glide).steps == 4
}

test "a piece stops short of one that's in its way, until that has moved" {
  built = samples.rig_from(haunted)
  var stage = Stage(built, [0, 0, 0, 1, 1])
  expect stage.headway(glide).steps == 10 and stage.blocker(1, 21)?.piece == 4
  stage.make(Move { piece: 4, origin: 1, steps: -1 })
  expect stage.allows(glide) and stage.blocker(1, 21) is none
}

test "a cloth that's moving hides nothing, though it's in front all the way" {
  built = samples.rig_from("""
    opening 2 1
    piece ghost; at 0 0 3; slide 1; secret; |#
    piece cloth; at -2 0 1; slide 2; |####
    scene one
    """)
  var stage = Stage(built, [0, 0, 0])
  pose = each(0..5)
  stage.place(2, pose)
  expect stage.is_exposed(Move { piece: 1, origin: 0, steps: 1 }) == (pose == 1 or pose == 3)
}

fn expect_steps_as_in_model(take described: theater.Theater, edit rng: random.Rng) {
  built = Rig(described)
  plain = Model(built)
  for _ in 0..40 {
    stage = Stage(built, samples.random_notches(built, edit rng) else return)
    for id in 1..=4 {
      step = Move { piece: id, origin: stage.notch(id), steps: 1 }
      if not step.is_on_track(built.piece(id)) { continue }
      var poses = copy stage.poses
      poses[id] += 1
      expect stage.allows(step) == plain.is_safe(poses, id)
    }
  }
}

test "a step is allowed exactly when the real shapes let it by, and hide it if it's secret" (
  seed: u64,
) {
  kind = each<Kind>(:revolving, :seated, :glazed, :wide_seated, :tall_seated)
  kind.each_theater(seed, 4, (described, edit rng) => expect_steps_as_in_model(described, edit rng))
}

test "a pane stops a piece just as wood would, whichever of the two moves, and however" {
  (travel, place) = each(("slide 2", "4 0 5"), ("fly 2", "0 2 5"), ("turn 2", "1 0 6"))
  (mover, other) = each(("___", "#"), ("###", "_"), ("___", "_"))
  built = samples.rig_from("""
    opening 9 3; glass _
    piece mover; at 0 0 5; {travel}; |{mover}
    piece other; at {place}; |{other}
    scene one
    """)
  stage = Stage(built, [0, 0, 0])
  expect stage.has_room(1)
    and stage.headway(Move { piece: 1, origin: 0, steps: 2 }).blocker?.piece == 2
}

// Only the last slice of the ghost appears in the opening, and the last of the wall before it.
test "each slice of a thick piece is seen, or hides, in its own place" {
  (ghost, wall) = (each(2, 3), each(1, 2, 3))
  built = samples.rig_from("""
    opening 2 1; seat side 100 0
    piece ghost; at -12 -1 10; fly 1; secret; layer {ghost}; |#
    piece wall; at -3 0 1; layer {wall}; |#
    scene one
    """)
  expect Stage(built, [0, 0, 0]).is_exposed(Move { piece: 1, origin: 0, steps: 1 })
    == (ghost == 3 and wall < 3)
}

// Edge on, each wall covers half of the ghost's cell.
test "two turntables don't add up their parts of a cell" {
  built = samples.rig_from("""
    opening 3 1
    piece ghost; at 1 -1 9; fly 1; secret; |#
    piece left; at 0 0 3; turn 4; |##
    piece right; at 1 0 6; turn 4; |##
    scene one
    """)
  (left, right) = (each(0, 1), each(0, 1))
  expect Stage(built, [0, 0, left, right]).is_exposed(Move { piece: 1, origin: 0, steps: 1 })
    == (left == 1 and right == 1)
}
