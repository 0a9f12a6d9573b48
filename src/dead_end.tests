import random
import ./model { Model }
import ./samples

test "some piece is stuck exactly when the cells allow no way to a scene" (seed: u64) {
  var rng = random.new(seed)
  built = Rig(samples.random_theater(edit rng, 4))
  var notches = samples.random_notches(built, edit rng) else return
  if rng.chance(0.2) { notches[theater.curtain] = built.theater.height }
  (start, reachable) = (Stage(built, notches), Model(built).reachable(notches))
  for _ in 0..5 {
    var goals = samples.random_notches(built, edit rng) else continue
    goals[theater.curtain] = notches[theater.curtain]
    expect [1, 2, 3, 4].any(piece => is_stuck(start, goals, piece)) == not reachable.has(goals)
  }
}
