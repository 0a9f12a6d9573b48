import ./samples

const wish = Move { piece: 1, origin: 0, steps: 8 }

// Starts a node of a cart's search. Its one hint has these steps, unless another is recalled.
fn Recall.hint_steps(edit self, notch: Int, goal: Int, wished: Move, steps: Int) -> List<Int> {
  built = samples.rig_from("opening 9 1; piece cart; at 0 0 1; slide 99; |#; scene one")
  var hints = List<Move>()
  @start_node()
  @add_hints(Stage(built, [0, notch]), [0, goal], [wished], edit hints, (edit found) => {
    found.push(wish.first_steps(steps))
  })

  hints.map(it => it.steps)
}

test "hints are recalled only for the same poses, goals and wishes" {
  var known = Recall()
  expect known.hint_steps(0, 8, wish, 3) == [3] and known.hint_steps(0, 8, wish, 4) == [3]
  (notch, goal, wished) = each((1, 8, wish), (0, 7, wish), (0, 8, wish.first_steps(7)))
  expect known.hint_steps(notch, goal, wished, 5) == [5]
}

test "hints for the old goals aren't recalled once there are some for new ones" {
  var known = Recall()
  _ = known.hint_steps(0, 8, wish, 3)
  _ = known.hint_steps(0, 7, wish.first_steps(7), 3)
  expect known.hint_steps(0, 7, wish, 5) == [5]
}

test "obstacles are recalled only for the same node, move and route" {
  var known = Recall()
  (step, other) = (wish.first_steps(1), wish.first_steps(2))
  _ = known.hint_steps(0, 8, wish, 1)
  expect known.obstacles(step, wish, (edit _) => 1.0) == 1.0
  expect known.obstacles(other, wish, (edit _) => 2.0) == 2.0
  expect known.obstacles(step, other, (edit _) => 3.0) == 3.0

  (notch, goal, count) = each((0, 8, 1.0), (1, 8, 4.0), (0, 7, 4.0))
  _ = known.hint_steps(notch, goal, wish, 1)
  expect known.obstacles(step, wish, (edit _) => 4.0) == count
  known.start_node()
  expect known.obstacles(step, wish, (edit _) => 5.0) == 5.0
}
