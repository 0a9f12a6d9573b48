import random
import sim
import tasks
import ./model { Model }
import ./moves { Move }
import ./samples { Kind }
import ./theater

test "each scene is held for its time, after its change" {
  built = samples.rig_from("""
    opening 9 1; clutch 1
    piece cart; at 0 0 1; slide 8; |#
    scene one; hold 5; scene two; set cart 8; hold 3; scene three; hold 1
    """)
  show = plan(built, 100)
  expect show.acts.map(act => (act.change_start, act.scene_start, act.end))
    == [(0, 0, 5), (5, 15, 18), (18, 18, 19)]
  expect [0, 4, 5, 17, 18].map(tick => show.act_at(tick)) == [0, 0, 1, 1, 2] and show.ticks() == 19
}

test "a scene can't have two pieces in one place" {
  built = samples.rig_from("""
    opening 9 1; piece cart; at 0 0 1; slide 8; |#; piece rock; at 8 0 1; |#
    scene one; scene two; set cart 8
    """)
  expect plan(built, 100) fails Unplayable { scene: 1, problem: :overlap(1, 2) }
}

test "an overlap is found in any scene, whichever of the two pieces has moved" {
  (earlier, (setting, problem)) =
    (each(0..5), each(("cart 8", Problem.overlap(1, 2)), ("horse 1", Problem.overlap(2, 3))))
  built = samples.rig_from("""
    opening 9 1
    piece cart; at 0 0 1; slide 8; |#; piece rock; at 8 0 1; |#; piece horse; at 9 0 1; slide -1; |#
    {"scene before;".repeat(earlier)} scene crowded; set {setting}; scene after; set cart 0
    """)
  expect plan(built, 100) fails Unplayable { scene: earlier, problem }
}

test "the first scene in which two pieces share a cell is refused, with their names" (seed: u64) {
  var rng = random.new(seed)
  var described = copy (samples.random_show(edit rng, 4) else return).theater
  for _ in 0..4 {
    var scene = copy described.scenes[described.scenes.size - 1]
    id = rng.between(1, 4)
    scene.notches[id] = rng.below(described.pieces[id].notch_count())
    described.scenes.push(scene)
  }

  built = Rig(described)
  plain = Model(built)
  poses = described.scenes.map(scene => scene.notches.map(notch => 2 * notch))
  crowded = poses.find_where(all => not samples.range_of(5).all(id => plain.is_safe(all, id)))
  var refused: Int? = none
  _ = plan(built, 1000) catch e {
    if e.problem is :overlap(a, b) {
      expect a != b and plain.do_overlap(poses[e.scene], a, b)
      refused = e.scene
    }
  }

  expect refused == crowded
}

// The curtain closes on motor A before anything else moves, and opens when all is done.
fn expect_curtain_around_change(act: Act, built: Rig) {
  (height, clutch_ticks) = (built.theater.height, built.theater.clutch_ticks)
  (closed, opening) =
    (act.change_start + height + 2 * clutch_ticks, act.scene_start - height - 2 * clutch_ticks)
  close = Move { piece: theater.curtain, origin: 0, steps: height }
  expect act.cues.first() == Cue { start: act.change_start, motor: :a, move: close }
  expect act.cues.last()
    == Cue { start: opening, motor: :a, move: Move { ..close, origin: height, steps: -height } }
  for cue in act.cues[1..act.cues.size - 1] {
    expect cue.move.piece != theater.curtain
    expect closed
      <= cue.start
      <= opening - cue.move.ticks(built.piece(cue.move.piece), clutch_ticks)
  }
}

// Follows a show a tick at a time, both on the machine and by the cells.
fn expect_rules_kept(show: Show, plain: Model) {
  scenes = show.rig.theater.scenes
  var poses = scenes[0].notches.map(notch => 2 * notch), tick = 0
  for index, act in show.acts {
    (scene, start) = (scenes[index], poses.map(pose => pose / 2))
    expect act.change_start == tick and act.end - act.scene_start == scene.hold
    expect act.cues.all(cue => {
      piece = show.rig.piece(cue.move.piece)
      ticks = cue.move.steps.abs() * piece.pace + 2 * show.rig.theater.clutch_ticks
      act.change_start <= cue.start <= act.scene_start - ticks
    })

    if act.curtain is not none { expect_curtain_around_change(act, show.rig) }
    var machine = show.start(index)
    while tick < act.end {
      advance(edit machine, tick)
      poses = plain.poses_at(start, act.cues, tick)
      expect show.act_at(tick) == index and machine.stage.poses == poses
      for id in 1..poses.size { expect plain.is_safe(poses, id) }
      if tick >= act.scene_start { expect poses == scene.notches.map(notch => 2 * notch) }
      if act.curtain is none { expect poses[theater.curtain] == 0 }
      tick += 1
    }
  }

  expect show.ticks() == tick
}

// It keeps the rules, and has a curtain only where no open change is possible or in time.
fn expect_good_show(built: Rig) {
  (show, plain, scenes) = (plan(built, 10_000), Model(built), built.theater.scenes)
  expect_rules_kept(show, plain)
  for index in 1..scenes.size {
    (act, scene) = (show.acts[index], scenes[index])
    (ticks, limit) = (act.scene_start - act.change_start, scene.limit else Int.max_value())
    is_possible = plain.reachable(scenes[index - 1].notches).has(scene.notches)
    match act.curtain {
      none => expect is_possible and ticks <= limit
      some(:too_slow(quickest)) => expect is_possible and quickest > limit
      some(:stuck(_)) => expect not is_possible
    }
  }
}

test "a show keeps every rule at every tick, and has a curtain only where it has to" (seed: u64) {
  kind = each<Kind>(:crowded, :revolving, :seated, :glazed)
  kind.each_theater(seed, 4, (described, edit rng) => {
    expect_good_show(samples.show_on(described, edit rng, 4) else return)
  })
}

// These have too many arrangements for the model to say whether a curtain was needed.
test "a show on a wide or a tall stage keeps every rule at every tick" (seed: u64) {
  kind = each<Kind>(:wide, :tall)
  kind.each_theater(seed, 4, (described, edit rng) => {
    built = samples.show_on(described, edit rng, 3) else return
    expect_rules_kept(plan(built, 10_000), Model(built))
  })
}

test "a long show keeps every rule, and its changes are planned just as they'd be alone" (
  seed: u64,
) {
  var rng = random.new(seed)
  scene_count = rng.between(batch_count + 1, 3 * batch_count)
  built = samples.show_on(samples.random_theater(edit rng, 4), edit rng, scene_count) else return
  (show, preferences) = (plan(built, 10_000), rounds.all_preferences(built))
  expect_rules_kept(show, Model(built))
  for index in 1..scene_count {
    var planner = Planner(built, preferences, 10_000)
    (act, scenes) = (show.acts[index], built.theater.scenes)
    alone = change.plan(edit planner, Stage(built, scenes[index - 1].notches), scenes[index])
    expect act.cues == alone.timetable.cues_from(act.change_start) and act.curtain == alone.curtain
    expect act.scene_start == act.change_start + alone.timetable.ticks
  }
}

test "of several changes that can't be made, the first is reported" {
  (earlier, later) = each((1, 1), (2 * batch_count, 1), (2 * batch_count + 1, batch_count))
  built = samples.rig_from("""
    opening 9 1; piece left; at 0 0 1; slide 8; |#; piece right; at 8 0 1; slide -8; |#
    {"scene before;".repeat(earlier)} scene crossed; set left 8; set right 8
    {"scene after;".repeat(later)} scene back; set left 0; set right 0
    """)
  expect plan(built, 100) fails Unplayable {
    scene: earlier,
    problem: :stuck(order.Stuck { piece: 1, cause: :no_way }),
  }
}

fn cart_and_rock() -> Rig {
  samples.rig_from("""
    opening 9 1; piece cart; at 0 0 1; slide 8; |#; piece rock; at 8 0 1; |#
    scene one; scene two; set cart 4; scene three; set cart 7; within 7
    """)
}

test "the rehearsal refuses an act that's early, late, short of its scene or unsafe" {
  built = cart_and_rock()
  var acts = copy plan(built, 100).acts
  index = each(1, 2)
  expect is_sound(built, acts, index)
  edit cue = acts[index].cues[0]
  (sooner, further) = each((1, 0), (-1, 0), (0, -1), (0, 1), (0, 4))
  cue.start -= sooner
  cue.move.steps += further
  expect not is_sound(built, acts, index)
}

test "the rehearsal refuses a scene that's held for the wrong time, and a change that's too slow" {
  built = cart_and_rock()
  var acts = copy plan(built, 100).acts
  (change, setting, ending) = each((0, 0, 1), (0, 0, -1), (-1, 0, 0), (0, 1, 1))
  acts[2].change_start += change
  acts[2].scene_start += setting
  acts[2].end += ending
  expect not is_sound(built, acts, 2)
}

test "the rehearsal refuses to move the curtain without a reason" {
  built = samples.rig_from(
    "opening 9 1; piece ghost; at 0 0 1; slide 8; secret; |#; scene one; scene two; set ghost 1"
  )
  var acts = copy plan(built, 100).acts
  expect is_sound(built, acts, 1)
  acts[1].curtain = none
  expect not is_sound(built, acts, 1)
}

test "the rehearsal refuses a plan that hides a secret piece only from the front" {
  pieces = """
    piece post; at 1 0 2; |#; piece ghost; at 1 -1 6; fly 1; secret; |#
    scene one; scene two; set ghost 1
    """
  (bare, seated) = (
    samples.rig_from("opening 6 1; {pieces}"),
    samples.rig_from("opening 6 1; seat near 0 0; seat side 50 0; {pieces}"),
  )
  acts = copy plan(bare, 100).acts
  expect is_sound(bare, acts, 1) and not is_sound(seated, acts, 1)
}

test "the rehearsal refuses a plan that hides a secret piece behind glass" {
  pieces = """
    piece post; at 1 0 2; {each("slide 1", "turn 2")}; |_; piece ghost; at 1 -1 6; fly 1; secret; |#
    scene one; scene two; set ghost 1
    """
  (painted, glazed) =
    (samples.rig_from("opening 6 1; {pieces}"), samples.rig_from("opening 6 1; glass _; {pieces}"))
  acts = copy plan(painted, 100).acts
  expect is_sound(painted, acts, 1) and not is_sound(glazed, acts, 1)
}

test "a plan with an unsound act stops the program" {
  built = cart_and_rock()
  var acts = copy plan(built, 100).acts
  acts[each(0..3)].end += 1
  sim.allow_panics(1)
  expect tasks.isolated(() => rehearse(built, acts)) fails tasks.StopReport { .. }
}
