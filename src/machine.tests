import random
import ./model { Model }
import ./samples

const described = """
  opening 4 1; clutch 2
  piece cart; at 0 0 3; slide 4; |#
  piece horse; at 1 0 3; slide 4; pace 3; motors A B; |#
  piece ghost; at 2 0 5; slide 2; secret; |#
  piece cloth; at 0 1 1; fly -1; |####
  scene one
  """

const cart = 1
const horse = 2
const ghost = 3
const cloth = 4

fn cue_at(start: Int, motor: Motor, piece: Int, origin: Int, steps: Int) -> Cue {
  Cue { start, motor, move: Move { piece, origin, steps } }
}

fn fault_in(cues: [Cue]) -> (Int, Int, Breach)? {
  built = samples.rig_from(described)
  var machine = Machine(built, [0, 0, 0, 0, 0], cues)
  machine.run_to(100) catch fault { return (fault.tick, fault.piece, fault.breach) }
  expect machine.is_still()
  none
}

test "a clutch engages, drives its piece a notch at a time, and lets go" {
  built = samples.rig_from(described)
  cues = [cue_at(1, :b, horse, 0, 2), cue_at(11, :b, horse, 2, -1)]
  var machine = Machine(built, [0, 0, 0, 0, 0], cues), notches = "", poses = "", clutch = ""
  for tick in 0..20 {
    machine.run_to(tick)
    notches.add("{samples.notches_of(machine)[horse]}")
    poses.add("{machine.stage.pose(horse)}")
    clutch.add(if machine.is_still() { "." } else { "B" })
  }

  expect notches == "00000011122222221111"
  expect poses == "00011133344443332222"
  expect clutch == ".BBBBBBBBBBBBBBBBB.."
}

test "a piece can follow another, but not by a tick too soon" {
  lead = cue_at(1, :a, horse, 0, 4)
  expect fault_in([lead, cue_at(10, :b, cart, 0, 4)]) is none
  expect fault_in([lead, cue_at(9, :b, cart, 0, 4)]) == (14, horse, :collision(cart))
  expect fault_in([cue_at(1, :b, cart, 0, 1)]) == (3, cart, :collision(horse))
}

test "a motor has one piece, and a piece has one motor, until the clutch is released" {
  first = cue_at(1, :a, horse, 0, 1)
  expect fault_in([first, cue_at(7, :a, cloth, 0, 1)]) == (7, cloth, :clutch_busy)
  expect fault_in([first, cue_at(7, :b, horse, 1, 1)]) == (7, horse, :clutch_busy)
  expect fault_in([first, cue_at(8, :a, cloth, 0, 1), cue_at(8, :b, horse, 1, 1)]) is none
}

test "a cue has to use a motor that reaches its piece, and follow the track" {
  expect fault_in([cue_at(1, :c, horse, 0, 1)]) == (1, horse, :wrong_motor)
  expect fault_in([cue_at(1, :a, horse, 1, 1)]) == (1, horse, :off_track)
  expect fault_in([cue_at(1, :a, horse, 0, each(-1, 0, 5))]) == (1, horse, :off_track)
}

test "a secret piece has to be hidden from its first step to its last" {
  cover = each(cloth, theater.curtain)
  (lower, glide) = (cue_at(1, :a, cover, 0, 1), cue_at(5, :b, ghost, 0, 2))
  expect fault_in([lower, glide, cue_at(7, :c, cover, 1, -1)]) is none
  expect fault_in([lower, glide, cue_at(6, :c, cover, 1, -1)]) == (8, ghost, :seen_moving)
  expect fault_in([lower, Cue { ..glide, start: 1 }]) == (3, ghost, :seen_moving)
}

// Each piece has its own motor, so only the cells can make these cues go wrong.
fn expect_fault_as_in_model(built: Rig, plain: Model, notches: [Int], cues: [Cue]) {
  var machine = Machine(built, notches, cues), found: Int? = none
  machine.run_to(60) catch fault { found = fault.tick }
  expect found == samples.range_of(61).find_where(tick => {
    poses = plain.poses_at(notches, cues, tick)
    not samples.range_of(poses.size).all(id => plain.is_safe(poses, id))
  })
}

test "two moves are stopped at the first tick at which the cells break a rule, if any" {
  built = samples.rig_from("""
    opening 6 1; clutch 1
    piece cart; at 0 0 3; slide 6; pace {each(1, 2)}; |#
    piece ghost; at 2 0 3; slide 4; pace {each(1, 2, 3)}; secret; |#
    piece cloth; at -3 0 1; slide 6; |########
    scene one
    """)
  (plain, notches) = (Model(built), [0, 0, 1, 2])
  for (id, steps) in [(1, 1), (1, 3), (1, 6), (3, -1), (3, 3)] {
    for ghost_steps in [-1, 1, 3] {
      for start in 1..20 {
        cues = [cue_at(start, :a, id, notches[id], steps), cue_at(10, :b, 2, 1, ghost_steps)]
        expect_fault_as_in_model(built, plain, notches, cues.sorted_by(cue => cue.start))
      }
    }
  }
}

test "three random moves are stopped at the first tick at which the cells break a rule" (
  seed: u64,
) {
  var rng = random.new(seed), crowded = samples.random_theater(edit rng, 5)
  for edit piece in crowded.pieces { piece.motors = Motor.all }
  built = Rig(crowded)
  notches = samples.random_notches(built, edit rng) else return
  plain = Model(built)
  for _ in 0..10 {
    ids = rng.sample(samples.range_of(notches.size), 3)
    cues = Motor.all
      .map(motor => {
        id = ids[Int(motor)]
        cue_at(rng.between(1, 8), motor, id, notches[id], rng.between(-5, 5))
      })
      .filter(cue => cue.move.is_on_track(built.piece(cue.move.piece)))
    expect_fault_as_in_model(built, plain, notches, cues.sorted_by(cue => cue.start))
  }
}
