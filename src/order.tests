import ./model { Model }
import ./rounds { Round }
import ./samples { Kind }

fn find_once(start: Stage, goals: [Int], effort: Int, variation: Int) -> List<Move> {
  var search = Search(goals.size)
  find(edit search, start, goals, effort, Round.first.preferences(start.rig, variation))
}

// Returns each move as the piece's name and its steps.
fn order_for(pieces: Str, start: [Int], goals: [Int], effort: Int = 1000) -> Text {
  built = samples.rig_from("opening 9 2; {pieces}; scene one")
  stage = Stage(built, start)
  sequence = find_once(stage, goals, effort, 0) catch stuck {
    return "{built.piece(stuck.piece).name}: {stuck.cause}"
  }

  expect samples.replay(stage, sequence) == goals
  sequence.map(move => "{built.piece(move.piece).name} {move.steps}").join(", ")
}

test "a gate that's closing waits for the cart" {
  pieces = "piece gate; at 4 0 1; fly 3; |#; piece cart; at 0 0 1; slide 8; |#"
  expect order_for(pieces, [0, 3, 0], [0, 0, 8]) == "cart 8, gate -3"
}

test "a turntable goes the long way round a post" {
  arm = "piece arm; at 0 0 6; turn 8; |      ###"
  expect order_for("{arm}; piece post; at 7 0 9; |#", [0, 0, 0], [0, 2, 0]) == "arm -6"
}

test "a cloth comes in once, to hide two secret pieces" {
  pieces = """
    piece cloth; at 0 2 1; fly -2; |#########; |#########
    piece ghost; at 0 0 3; slide 8; secret; |#
    piece imp; at 0 0 4; slide 8; secret; |#
    """
  expect order_for(pieces, [0, 0, 0, 0], [0, 0, 8, 4]) == "cloth 2, ghost 8, imp 4, cloth -2"
}

test "a secret piece crosses in stages, behind a bush that's too narrow" {
  pieces = "piece ghost; at 0 0 3; slide 8; secret; |#; piece bush; at 0 0 1; slide 8; |#####"
  expect order_for(pieces, [0, 0, 0], [0, 8, 4]) == "ghost 4, bush 4, ghost 4"
}

test "many narrow posts are lined up to hide a secret piece from four seats" {
  seats = "seat a -40 0; seat b -20 0; seat c 20 0; seat d 40 0"
  posts = List.filled_by(49, i => "piece post{i}; at -2 0 {1 + i}; slide 110; |##").join("; ")
  built = samples.rig_from("""
    opening 100 1; {seats}; {posts}
    piece ghost; at 40 -1 70; fly 1; secret; |{"#".repeat(14)}
    scene one; scene two; set ghost 1
    """)
  (start, goals) = (Stage(built, built.theater.scenes[0].notches), built.theater.scenes[1].notches)
  expect samples.replay(start, find_once(start, goals, usual_effort, 0)) == goals
}

test "a search for an order says why it's stuck" {
  ghost = "piece ghost; at 0 0 3; slide 8; secret; |#"
  expect order_for(ghost, [0, 0], [0, 8]) == "ghost: no_cover(0)"
  expect order_for(ghost, [2, 0], [2, 8]) == "ghost 8"

  groove = "piece left; at 0 0 1; slide 8; |#; piece right; at 8 0 1; slide -8; |#"
  expect order_for(groove, [0, 0, 0], [0, 8, 8]) == "left: no_way"
  expect order_for(groove, [0, 0, 0], [0, 8, 8], effort: 3) == "left: gave_up"
}

fn expect_order_if_possible(built: Rig, variation: Int, edit rng: random.Rng) {
  var notches = samples.random_notches(built, edit rng) else return
  if rng.chance(0.2) { notches[theater.curtain] = built.theater.height }
  start = Stage(built, notches)
  reachable = Model(built).reachable(notches)
  for _ in 0..5 {
    var goals = samples.random_notches(built, edit rng) else continue
    goals[theater.curtain] = notches[theater.curtain]
    sequence = find_once(start, goals, 10_000, variation) catch stuck {
      expect stuck.cause != :gave_up and not reachable.has(goals)
      continue
    }

    expect reachable.has(goals) and samples.replay(start, sequence) == goals
  }
}

test "an order is found exactly when trying every step finds one" (seed: u64, variation: u8) {
  kind = each<Kind>(:crowded, :seated)
  kind.each_theater(seed, 4, (described, edit rng) => {
    expect_order_if_possible(Rig(described), variation, edit rng)
  })
}

fn expect_true_verdicts_on_cover(take described: theater.Theater, edit rng: random.Rng) {
  described.pieces[1].is_secret = true
  built = Rig(described)
  notches = samples.random_notches(built, edit rng) else return
  (stage, plain, piece) = (Stage(built, notches), Model(built), built.piece(1))
  for _ in 0..4 {
    goal = rng.below(piece.notch_count())
    if goal == notches[1] { continue }
    first_bare = samples.range_of(1 + built.theater.seats.size).find_where(viewer => {
      samples.routes(piece, 1, notches[1], goal).all(route => {
        samples.range_of(route.length())
          .any(step => plain.is_bare(viewer, 1, route.gap(piece, step)))
      })
    })

    var goals = copy notches
    goals[1] = goal
    expect first_without_cover(stage, goals, 1) == first_bare
  }
}

test "nothing can hide a piece from the first viewer who'd see a bare cell on each route" (
  seed: u64,
) {
  kind =
    each<Kind>(:crowded, :revolving, :seated, :glazed, :wide, :tall, :wide_seated, :tall_seated)
  kind.each_theater(seed, if kind is :crowded { 8 } else { 4 }, (described, edit rng) => {
    expect_true_verdicts_on_cover(described, edit rng)
  })
}

// The arm is above the opening. One seat sees it only at the back, and the other only at the front.
test "a turntable isn't beyond hiding if no one seat sees both of its ways round" {
  arm = "piece arm; at 0 17 20; turn 2; secret; |        #"
  (back, front) = ("seat back 0 -68", "seat front 0 -100")
  expect order_for("{back}; {arm}", [0, 0], [0, 1]) == "arm -1"
  expect order_for("{front}; {arm}", [0, 0], [0, 1]) == "arm 1"
  expect order_for("{back}; {front}; {arm}", [0, 0], [0, 1]) == "arm: no_way"
}

fn expect_way_on_packed_stage(seed: u64, effort: Int) {
  var rng = random.new(seed)
  (built, notches) = samples.packed_theater(edit rng, 12)
  start = Stage(built, notches)
  goals = samples.replay(start, samples.wander(start, edit rng, 1000))
  sequence = find_once(start, goals, effort, 0)
  expect samples.replay(start, sequence) == goals
}

test "on a packed stage, enough effort finds a way to wherever wandering leads" (seed: u64) {
  expect_way_on_packed_stage(seed, 1_000_000)
}

test "the usual effort isn't wasted on pieces that have nothing to do with each other" {
  expect_way_on_packed_stage(each(11_909, 13_766, 33_529, 39_650), usual_effort)
}

test "the usual effort gives up on just one of these 2,000 packed stages" {
  set_time_limit(120s)
  var too_hard = List<Int>()
  for seed in 8000..10_000 {
    expect_way_on_packed_stage(u64(seed), usual_effort) catch Stuck { cause: :gave_up, .. } {
      too_hard.push(seed)
    }
  }

  expect too_hard == [8847]
}

test "a puzzle that's too hard for the usual effort is solved with more" {
  expect_way_on_packed_stage(8847, 200_000)
}
