import random
import ./rig { Rig }
import ./samples

const crossing =
  "opening 9 2; piece cart; at 0 0 1; slide 8; |#; piece gate; at 4 0 1; fly 3; |#; scene one"

fn cart(origin: Int, steps: Int) -> Move { Move { piece: 1, origin, steps } }
fn gate(origin: Int, steps: Int) -> Move { Move { piece: 2, origin, steps } }

test "a piece waits, in place of stopping on the way" {
  built = samples.rig_from(crossing)
  expect joined(Stage(built, [0, 0, 0]), [cart(0, 3), gate(0, 1), cart(3, 5)])
    == [gate(0, 1), cart(0, 8)]
}

test "a needless trip is dropped, and a needed one is kept" {
  built = samples.rig_from(crossing)
  needed = [gate(0, 1), cart(0, 8), gate(1, -1)]
  expect joined(Stage(built, [0, 0, 0]), needed) == needed
  expect joined(Stage(built, [0, 0, 0]), [gate(0, 1), cart(0, 2), gate(1, -1)]) == [cart(0, 2)]
  expect joined(Stage(built, [0, 0, 2]), [gate(2, -2)] + needed) == [cart(0, 8), gate(2, -2)]
}

test "joined moves are still possible, end in the same places, and go no further" (seed: u64) {
  var rng = random.new(seed)
  built = Rig(samples.random_theater(edit rng, 5))
  notches = samples.random_notches(built, edit rng) else return
  start = Stage(built, notches)
  before = samples.wander(start, edit rng, 60)
  after = joined(start, before)
  expect samples.replay(start, after) == samples.replay(start, before)
  expect after.sum(move => move.length()) <= before.sum(move => move.length())
}
