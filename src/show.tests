import random
import ./model { Model }
import ./samples
import ./theater

test "each scene is held for its time, after its change" {
  built = samples.rig_from("""
    opening 9 1; clutch 1
    piece cart; at 0 0 1; slide 8; |#
    scene one; hold 5; scene two; set cart 8; hold 3; scene three; hold 1
    """)
  show = plan(built, 100)
  expect show.acts.map(act => (act.change_start, act.scene_start, act.end))
    == [(0, 0, 5), (5, 15, 18), (18, 18, 19)]
  expect [0, 4, 5, 17, 18].map(tick => show.act_at(tick)) == [0, 0, 1, 1, 2] and show.ticks() == 19
}

test "a scene can't have two pieces in one place" {
  built = samples.rig_from("""
    opening 9 1; piece cart; at 0 0 1; slide 8; |#; piece rock; at 8 0 1; |#
    scene one; scene two; set cart 8
    """)
  expect plan(built, 100) fails Unplayable { scene: 1, problem: :overlap(1, 2) }
}

test "an overlap is found in any scene, whichever of the two pieces has moved" {
  (earlier, (setting, problem)) =
    (each(0..5), each(("cart 8", Problem.overlap(1, 2)), ("horse 1", Problem.overlap(2, 3))))
  built = samples.rig_from("""
    opening 9 1
    piece cart; at 0 0 1; slide 8; |#; piece rock; at 8 0 1; |#; piece horse; at 9 0 1; slide -1; |#
    {"scene before;".repeat(earlier)} scene crowded; set {setting}; scene after; set cart 0
    """)
  expect plan(built, 100) fails Unplayable { scene: earlier, problem }
}

test "the first scene in which two pieces share a cell is refused, with their names" (seed: u64) {
  var rng = random.new(seed)
  var described = copy (samples.random_show(edit rng, 4) else return).theater
  for _ in 0..4 {
    var scene = copy described.scenes[described.scenes.size - 1]
    id = rng.between(1, 4)
    scene.notches[id] = rng.below(described.pieces[id].notch_count())
    described.scenes.push(scene)
  }

  built = Rig(described)
  plain = Model(built)
  poses = described.scenes.map(scene => scene.notches.map(notch => 2 * notch))
  crowded = poses.find_where(all => not samples.range_of(5).all(id => plain.is_safe(all, id)))
  var refused: Int? = none
  _ = plan(built, 1000) catch e {
    if e.problem is :overlap(a, b) {
      expect a != b and plain.do_overlap(poses[e.scene], a, b)
      refused = e.scene
    }
  }

  expect refused == crowded
}

test "a whole show keeps every rule at every tick" (seed: u64) {
  var rng = random.new(seed)
  built = samples.random_show(edit rng, 4) else return
  (show, plain, scenes) = (plan(built, 10_000), Model(built), built.theater.scenes)
  cues = show.acts.flat_map(act => copy act.cues)
  _ = plain.watch(scenes[0].notches, cues, show.ticks())

  var machine = show.start(0)
  for tick in 0..show.ticks() {
    if tick == show.acts[show.act_at(tick)].change_start { machine = show.start(show.act_at(tick)) }
    advance(edit machine, tick)
    poses = plain.poses_at(scenes[0].notches, cues, tick)
    for id, pose in poses { expect machine.stage.pose(id) == pose }

    (act, scene) = (show.acts[show.act_at(tick)], scenes[show.act_at(tick)])
    if tick >= act.scene_start { expect poses == scene.notches.map(notch => 2 * notch) }
    if act.curtain is none { expect poses[theater.curtain] == 0 }
  }

  for index in 1..scenes.size {
    (act, scene) = (show.acts[index], scenes[index])
    (ticks, limit) = (act.scene_start - act.change_start, scene.limit else Int.max_value())
    is_possible = plain.reachable(scenes[index - 1].notches).has(scene.notches)
    expect act.end - act.scene_start == scene.hold
    match act.curtain {
      none => expect is_possible and ticks <= limit
      some(:too_slow(quickest)) => expect is_possible and quickest > limit
      some(:stuck(_)) => expect not is_possible
    }
  }
}

test "the rehearsal refuses an act that's early, late, short of its scene or unsafe" {
  built = samples.rig_from("""
    opening 9 1; piece cart; at 0 0 1; slide 8; |#; piece rock; at 8 0 1; |#
    scene one; scene two; set cart 4
    """)
  var show = plan(built, 100)
  expect show.is_sound(1)
  edit cue = show.acts[1].cues[0]
  (sooner, further) = each((1, 0), (-1, 0), (0, -1), (0, 4))
  cue.start -= sooner
  cue.move.steps += further
  expect not show.is_sound(1)
}
