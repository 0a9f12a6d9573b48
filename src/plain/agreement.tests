// The other files in this folder are the program without its tuning. They're kept
// plain, so that these tests can hold the tuned code to exactly the same answers.
import random
import ./change as plain_change
import ./hints as plain_hints
import ./machine as plain_machine
import ./rig as plain_rig
import ./stage as plain_stage
import ./view as plain_view
import ./waits as plain_waits
import /src/change { Change }
import /src/clutches { Cue }
import /src/hints { Hints }
import /src/machine { Fault, Machine }
import /src/moves { Move }
import /src/order { Stuck }
import /src/rig { Rig }
import /src/rounds { Planner }
import /src/samples { Kind }
import /src/seat { Viewpoint }
import /src/stage { Stage }
import /src/theater { Color, Scene, Theater }
import /src/view { Artwork, Ink, View }
import /src/waits

type Answer = planned(Change) | stuck(Stuck)

fn plain_answer(start: plain_stage.Stage, scene: Scene, effort: Int) -> Answer {
  :planned(plain_change.plan(start, scene, effort) catch stuck { return :stuck(stuck) })
}

fn tuned_answer(edit planner: Planner, start: Stage, scene: Scene) -> Answer {
  :planned(change.plan(edit planner, start, scene) catch stuck { return :stuck(stuck) })
}

fn expect_same_changes(described: Theater, effort: Int) {
  (tuned, plain) = (Rig(described), plain_rig.Rig(described))
  preferences = rounds.all_preferences(tuned)
  var planner = Planner(tuned, preferences, effort)
  for index in 1..described.scenes.size {
    (notches, scene) = (described.scenes[index - 1].notches, described.scenes[index])
    expect tuned_answer(edit planner, Stage(tuned, notches), scene)
      == plain_answer(plain_stage.Stage(plain, notches), scene, effort)
  }
}

// Some of these scenes can't be reached, and some are given too little time.
fn with_random_scenes(take described: Theater, edit rng: random.Rng) -> Theater {
  built = Rig(described)
  for _ in 0..4 {
    notches = samples.random_notches(built, edit rng) else continue
    limit: Int? = if rng.chance(0.5) { rng.between(5, 60) } else { none }
    described.scenes.push(Scene { name: "next", notches, limit })
  }

  described
}

test "changes on every kind of stage are the plain planner's" (seed: u64) {
  kind = each(Kind.all)
  kind.each_theater(seed, 6, (described, edit rng) => {
    effort = if kind.is_small { rng.between(1, 300) } else { 60 }
    expect_same_changes(with_random_scenes(described, edit rng), effort)
  })
}

test "a puzzle with secret pieces, where most searches give up, gets the plain answer" (seed: u64) {
  var rng = random.new(seed)
  (built, notches) = samples.puzzle(edit rng)
  start = Stage(built, notches)
  goals = samples.replay(start, samples.wander(start, edit rng, 2000))
  var described = copy built.theater
  for edit piece in described.pieces[2..] { piece.is_secret = rng.chance(0.2) }
  described.scenes = [Scene { name: "one", notches }, Scene { name: "two", notches: goals }]
  expect_same_changes(described, rng.between(1, 20))
}

// A whole change seldom shows a poor hint or a wrong wait, so these are compared by themselves.
fn expect_same_hints_and_waits(described: Theater, edit rng: random.Rng) {
  (built, plain_built) = (Rig(described), plain_rig.Rig(described))
  var tuned = Hints(built.piece_count())
  for _ in 0..10 {
    notches = samples.random_notches(built, edit rng) else return
    (stage, plain) = (Stage(built, notches), plain_stage.Stage(plain_built, notches))
    wishes = samples.routes(built.piece(1), 1, notches[1], rng.below(built.piece(1).notch_count()))
    var found = List<Move>()
    tuned.each_useful(stage, notches, wishes, move => found.push(move))
    expect found == plain_hints.useful_moves(plain, notches, wishes)

    sequence = samples.wander(stage, edit rng, 60)
    all = waits.of(stage, sequence)
    for later, expected in plain_waits.of(plain, sequence) {
      for earlier in 0..later {
        expect all.filter(it => it.later == later and it.earlier == earlier).map(it => it.lag).max()
          == expected.filter(it => it.earlier == earlier).map(it => it.lag).max()
      }
    }
  }
}

test "hints and waits for a secret piece are the plain planner's" (seed: u64) {
  kind = each<Kind>(:revolving, :seated)
  kind.each_theater(seed, 4, (described, edit rng) => {
    expect_same_hints_and_waits(described, edit rng)
  })
}

// These take no care to keep the rules.
fn random_cues(built: Rig, start: [Int], edit rng: random.Rng) -> List<Cue> {
  var cues = List<Cue>(), notches = copy start, tick = 1
  for _ in 0..5 {
    id = rng.below(notches.size)
    (piece, most) = (built.piece(id), built.piece(id).notch_count())
    move = Move { piece: id, origin: notches[id], steps: rng.between(-most, most) }
    if not move.is_on_track(piece) { continue }
    tick += rng.below(if cues.size < 3 { 4 } else { 30 })
    motor = piece.motors.first_where(it => cues.all(cue => cue.motor != it)) else piece.motors[0]
    cues.push(Cue { start: tick, motor, move })
    notches[id] = move.target(piece)
  }

  cues
}

fn expect_same_runs(described: Theater, edit rng: random.Rng) {
  (built, plain_built) = (Rig(described), plain_rig.Rig(described))
  notches = samples.random_notches(built, edit rng) else return
  for _ in 0..60 {
    cues = random_cues(built, notches, edit rng)
    var tuned = Machine(built, notches, cues)
    var plain = plain_machine.Machine(plain_built, notches, cues)
    var fault: Fault? = none, plain_fault: Fault? = none
    while tuned.now < 300 and fault is none {
      tick = tuned.now + rng.below(if rng.chance(0.5) { 3 } else { 40 })
      tuned.run_to(tick) catch e { fault = e }
      plain.run_to(tick) catch e { plain_fault = e }
      expect fault == plain_fault and tuned.clutches.cues == plain.clutches.cues
      for id in 0..notches.size { expect tuned.stage.pose(id) == plain.stage.pose(id) }
    }
  }
}

test "the machine is where the plain one is, and finds the same fault" (seed: u64) {
  kind = each<Kind>(:crowded, :seated, :wide, :tall)
  kind.each_theater(seed, if kind is :crowded { 8 } else { 6 }, (described, edit rng) => {
    expect_same_runs(described, edit rng)
  })
}

const lighthouse: [u8] = embed "../../examples/lighthouse.theater"

test "the example's changes are the plain planner's" {
  expect_same_changes(samples.parse(lighthouse.utf8_lossy()), 20_000)
}

test "the example's changes are the plain planner's with a seat to its left" {
  set_time_limit(120s)
  expect_same_changes(samples.parse("seat left -40 0\n{lighthouse.utf8_lossy()}"), 20_000)
}

fn expect_same_pictures(
  take described: Theater,
  ink: Ink,
  viewpoint: Viewpoint,
  edit rng: random.Rng,
) {
  // Paints may match each other, or the theater's own colors.
  colors = [
    Color { red: 16, green: 14, blue: 24 },
    Color { red: 196, green: 150, blue: 52 },
    Color { red: 1, green: 2, blue: 3 },
  ]
  for symbol in "#o".bytes { described.paints[symbol] = colors[rng.below(3)] }

  (artwork, plain) =
    (Artwork(Rig(described), ink, viewpoint), plain_view.View(described, ink, viewpoint))
  var tuned = View(artwork), notches = List.filled(described.pieces.size, 0)
  for _ in 0..16 {
    for _ in 0..rng.below(4) {
      id = rng.below(notches.size)
      count = described.pieces[id].notch_count()
      notches[id] = if rng.chance(0.5) { (notches[id] + 1) % count } else { rng.below(count) }
    }

    expect samples.lines_of(edit tuned, notches) == plain.draw(notches)
  }
}

// From a seat, thick pieces show their sides.
test "pictures are drawn as the plain view draws them, from the front or a seat" (seed: u64) {
  kind = each<Kind>(:wide, :tall, :wide_glazed, :tall_glazed, :revolving_glazed)
  (ink, is_seated) = (each(Ink.all), each(false, true))
  kind.each_theater(seed, 6, (described, edit rng) => {
    if not is_seated {
      return expect_same_pictures(described, ink, seat.straight_on, edit rng)
    }

    var thickened = copy described
    for edit piece in thickened.pieces[1..] {
      if piece.travel is not :turn(_) { piece.layers[0].thickness += rng.below(8) }
    }

    viewpoint = samples.random_viewpoint(edit rng)
    expect_same_pictures(thickened, ink, viewpoint, edit rng)
  })
}
