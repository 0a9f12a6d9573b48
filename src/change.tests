import random
import ./samples
import ./rig { Rig }

fn plan_once(start: Stage, scene: Scene, effort: Int) -> Change {
  preferences = rounds.all_preferences(start.rig)
  var planner = Planner(start.rig, preferences, effort)
  plan(edit planner, start, scene)
}

// Plans the change from every piece at notch 0 to a scene.
fn change_to(pieces: Str, scene: Str, effort: Int = 1000) -> Change {
  built = samples.rig_from("opening 9 2; clutch 1; {pieces}; scene one; scene two; {scene}")
  plan_once(Stage(built, built.theater.scenes[0].notches), built.theater.scenes[1], effort)
}

fn Change.summary(self) -> List<(Int, Int, Int)> {
  @timetable.cues.map(cue => (cue.start, cue.move.piece, cue.move.steps))
}

const ghost = "piece ghost; at 0 0 3; slide 8; secret; |#"
const cloth = "piece cloth; at 0 2 1; fly -2; |#########"

test "a cloth that can hide a secret piece is used in place of the curtain" {
  change = change_to("{ghost}; {cloth}", "set ghost 8")
  expect change.curtain is none
  expect change.summary() == [(0, 2, 2), (2, 1, 8), (10, 2, -2)] and change.timetable.ticks == 14
}

test "with nothing to hide behind, the curtain is closed for the whole change" {
  change = change_to("{ghost}; piece cart; at 0 1 5; slide 1; |#", "set ghost 8; set cart 1")
  expect change.curtain == :stuck(Stuck { piece: 1, cause: :no_cover(theater.in_front) })
  expect change.summary() == [(0, 0, 2), (4, 1, 8), (4, 2, 1), (14, 0, -2)]
  expect change.timetable.ticks == 18
}

test "an open change is accepted at its limit, and not a tick over" {
  expect change_to("{ghost}; {cloth}", "set ghost 8; within 14").curtain is none
  expect change_to("{ghost}; {cloth}", "set ghost 8; within 13").curtain == :too_slow(14)
  expect change_to(ghost, "within 0")
    == Change { timetable: Timetable { cues: [], ticks: 0 }, curtain: none }
}

test "a cover can leave once its secret piece is in the wings, so no curtain is needed" {
  pieces = "piece ghost; at 7 0 3; slide 60; secret; |#; piece flat; at 5 0 1; fly 60; |####"
  change = change_to(pieces, "set ghost 60; set flat 60; within 70")
  expect change.curtain is none and change.summary() == [(0, 1, 60), (2, 2, 60)]
}

test "another order is tried before the curtain is" {
  // The long way round has no obstacle, but it's quicker to lift the post.
  pieces = "piece arm; at 0 0 6; turn 10; pace 9; |      ###; piece post; at 7 0 9; fly 1; |#"
  expect change_to(pieces, "set arm 4").summary() == [(0, 1, -6)]
  quick = change_to(pieces, "set arm 4; within 45")
  expect quick.curtain is none and quick.summary().map(it => (it.1, it.2)).has((1, 4))
}

test "the curtain can't help pieces past each other" {
  groove = "piece left; at 0 0 1; slide 8; |#; piece right; at 8 0 1; slide -8; |#"
  expect change_to(groove, "set left 8; set right 8") fails Stuck { piece: 1, cause: :no_way }
}

fn expect_curtain_to_work(seed: u64) {
  var rng = random.new(seed)
  (built, notches) = samples.packed_theater(edit rng, 10)
  start = Stage(built, notches)
  scene = Scene {
    name: "next",
    notches: samples.replay(start, samples.wander(start, edit rng, 500)),
  }

  preferences = rounds.all_preferences(built)
  for effort in 1..=4 {
    var planner = Planner(built, preferences, effort)
    :accepted(timetable) = in_full_view(edit planner, start, scene) else continue
    hurried = plan_once(start, Scene { ..scene, limit: 0 }, effort)
    expect (hurried.curtain is none) == timetable.cues.is_empty()
  }
}

test "a change that can be made in full view can be made behind the curtain" (seed: u64) {
  expect_curtain_to_work(seed)
}

test "a slow open order is used if the search behind the curtain gives up" {
  expect_curtain_to_work(0)
}

// Marks some pieces of a puzzle secret, `at_once` at a time. A search seldom gives up on so small a
// stage, so it's given little effort.
fn expect_marks_to_refuse_nothing(seed: u64, count: Int, at_once: Int) {
  var rng = random.new(seed)
  (unmarked, notches) = samples.puzzle(edit rng)
  start = Stage(unmarked, notches)
  goals = samples.replay(start, samples.wander(start, edit rng, 2000))
  (scene, effort) = (Scene { name: "next", notches: goals }, rng.between(1, 40))
  var described = copy unmarked.theater, was_playable = is_playable(start, scene, effort)
  for ids in rng.sample(samples.range_of(notches.size)[1..], min(count, notches.size - 1))
      .chunks(at_once) {
    for id in ids { described.pieces[id].is_secret = true }
    marked = Rig(described)
    is_still_playable = is_playable(Stage(marked, notches), scene, effort)
    expect is_still_playable or not was_playable
    was_playable = is_still_playable
  }
}

fn is_playable(start: Stage, scene: Scene, effort: Int) -> Bool {
  _ = plan_once(start, scene, effort) catch _ { return false }
  true
}

test "a change that's playable with no secrets is playable with any" {
  for seed in 0..2000 { expect_marks_to_refuse_nothing(u64(seed), 1 + seed % 13, 13) }
}

test "a change that's playable with up to three secrets is playable with one more" {
  for seed in 0..2000 { expect_marks_to_refuse_nothing(u64(seed), 4, 1) }
}

// The limit is tightened for as long as the puzzle meets it with no secrets.
test "marking pieces that are always hidden never makes a change late" (seed: u64) {
  var rng = random.new(seed)
  (unmarked, notches) = samples.puzzle(edit rng)
  if unmarked.piece(1).width() < unmarked.theater.width { return }
  start = Stage(unmarked, notches)
  goals = samples.replay(start, samples.wander(start, edit rng, 200))
  var described = copy unmarked.theater, scene = Scene { name: "next", notches: goals }
  for edit piece in described.pieces[2..] { piece.is_secret = rng.chance(0.3) }
  marked = Rig(described)
  while is_playable(start, scene, 1000) {
    Change { timetable, curtain: none } = plan_once(start, scene, 1000) else return
    expect plan_once(Stage(marked, notches), scene, 1000).curtain is none
    scene.limit = timetable.ticks - 1
  }
}
