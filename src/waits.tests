import random
import ./model { Model }
import ./samples { Kind }
import ./theater

// Each move is a piece, the notch that it starts from, and its steps.
fn waits_for(pieces: Str, sequence: [(Int, Int, Int)]) -> List<List<(Int, Int)>> {
  built = samples.rig_from("opening 9 1; clutch 2; {pieces}; scene one")
  start = Stage(built, built.theater.scenes[0].notches)
  all = of(start, sequence.map(((piece, origin, steps)) => Move { piece, origin, steps }))
  List.filled_by(
    sequence.size,
    later => all.filter(wait => wait.later == later).map(wait => (wait.earlier, wait.lag)),
  )
}

test "a piece waits for its own clutch, and not for a piece in another groove" {
  pieces = "piece a; at 0 0 1; slide 8; pace 3; |#; piece b; at 0 0 2; slide 8; |#"
  expect waits_for(pieces, [(1, 0, 2), (2, 0, 8), (1, 2, 1)]) == [[], [], [(0, 10)]]
}

// machine.tests has the same pair collide at a lag of 8.
test "a quick piece follows a slow one as closely as it can" {
  pieces = "piece cart; at 0 0 1; slide 4; |#; piece horse; at 1 0 1; slide 4; pace 3; |#"
  expect waits_for(pieces, [(2, 0, 4), (1, 0, 4)]) == [[], [(0, 9)]]
}

test "a cart can set off before a distant gate opens" {
  pieces = "piece cart; at 0 0 1; slide 8; |#; piece gate; at 7 0 1; fly 3; |#"
  expect waits_for(pieces, [(2, 0, 3), (1, 0, 8)]) == [[], [(0, -5)]]
}

test "a secret piece and its cover wait for each other, unless something else hides it" {
  pieces = "piece ghost; at 0 0 3; slide 8; secret; |#; piece cloth; at 0 3 1; fly -3; |#########"
  sequence = [(2, 0, 3), (1, 0, 8), (2, 3, -3)]
  expect waits_for(pieces, sequence) == [[], [(0, 3)], [(0, 7), (1, 8)]]
  expect waits_for("{pieces}; piece wall; at 0 0 2; |#########", sequence) == [[], [], [(0, 7)]]
}

// Whether two moves keep the rules by the cells, if the second starts some ticks after the first.
fn is_safe_lag(plain: Model, start: Stage, pair: [Move], lag: Int) -> Bool {
  (pieces, starts) = (pair.map(move => copy start.rig.piece(move.piece)), [0, lag])
  for tick in min(lag, 0)
      ..max(lag, 0) + max(pair[0].ticks(pieces[0], 0), pair[1].ticks(pieces[1], 0)) {
    var poses = copy start.poses
    for at, move in pair {
      step = (tick - starts[at]).floor_div(pieces[at].pace)
      if step >= move.length() {
        poses[move.piece] = moves.standing(move.target(pieces[at]))
      } else if step >= 0 {
        poses[move.piece] = move.gap(pieces[at], step)
      }
    }

    if not pair.all(move => plain.is_safe(poses, move.piece)) { return false }
  }

  true
}

fn expect_least_waits(take described: theater.Theater, edit rng: random.Rng) {
  described.pieces[1].is_secret = true
  built = Rig(described)
  notches = samples.random_notches(built, edit rng) else return
  var stage = Stage(built, notches)
  (plain, sequence) = (Model(built), samples.wander(stage, edit rng, 300))
  for later in 1..sequence.size {
    pair = sequence[later - 1..later + 1]
    if pair[0].piece != pair[1].piece and of(stage, pair).map(wait => wait.lag).max() is some(lag) {
      expect is_safe_lag(plain, stage, pair, lag) and not is_safe_lag(plain, stage, pair, lag - 1)
    }

    stage.make(pair[0])
  }
}

test "a move waits for another until it's safe, and not a tick longer" (seed: u64) {
  kind = each<Kind>(:crowded, :revolving, :seated)
  kind.each_theater(seed, 6, (described, edit rng) => expect_least_waits(described, edit rng))
}
