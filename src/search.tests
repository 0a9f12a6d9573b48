import ./errand { Prices }
import ./samples

const crossing = """
  opening 9 2
  piece cart; at 0 0 1; slide 8; |#
  piece gate; at 4 0 1; fly 3; |#
  piece wall; at 8 0 1; |#
  scene one
  """

fn search_for(cart_goal: Int, is_gate_settled: Bool, choices: Choices, effort: Int) -> Outcome {
  built = samples.rig_from(crossing)
  var stage = Stage(built, [0, 0, 0, 0])
  prices = Prices { ticks: List.filled(4, 1.0), obstacle: 50.0 }
  (goals, is_settled) = ([0, cart_goal, 0, 0], [true, false, is_gate_settled, true])
  var search = Search(4)
  outcome = search.run(edit stage, Errand { piece: 1, goals, is_settled, prices }, choices, effort)
  for id in 0..4 { expect stage.pose(id) == 0 }
  outcome
}

const lift = Move { piece: 2, origin: 0, steps: 1 }
const cross = Move { piece: 1, origin: 0, steps: 7 }
const lower = Move { piece: 2, origin: 1, steps: -1 }

test "a blocker is moved aside, and put back only if it was settled" {
  expect search_for(7, false, Choices.hinted(), 100) == :found([lift, cross])
  expect search_for(7, true, Choices.hinted(), 100) == :found([lift, cross, lower])
}

test "single steps move a blocker aside and put it back" {
  expect search_for(7, true, Choices.steps_of([1, 2]), 100) is :found(steps) and steps.size == 9
}

test "running out of arrangements isn't the same as running out of effort" {
  expect search_for(8, true, Choices.steps_of([1, 2]), 100) == :no_way
  expect search_for(8, true, Choices.steps_of([1, 2]), 5) == :gave_up
}

test "a turntable that's free to go either way takes the shorter" {
  built = samples.rig_from("""
    opening 9 2
    piece arm; at 0 0 6; turn 8; pace 9; |      ###
    piece post; at 7 0 9; fly 1; |#
    scene one
    """)
  var stage = Stage(built, [0, 0, 0])
  prices = Prices { ticks: List.filled(3, 1.0), obstacle: 50.0 }
  errand = Errand { piece: 1, goals: [0, 2, 1], is_settled: [true, false, false], prices }
  var search = Search(3)
  expect search.run(edit stage, errand, Choices.hinted(), 100)
    == :found([lift, Move { piece: 1, origin: 0, steps: 2 }])
}

test "a search that runs out of arrangements has met each of them once" {
  built = samples.rig_from("""
    opening 9 2
    piece cart; at 0 0 1; slide 8; |#; piece wall; at 8 0 1; |#
    piece cloth; at 0 0 2; fly 29; |#; piece mill; at 0 0 9; turn 7; |#
    scene one
    """)
  var stage = Stage(built, [0, 0, 0, 0, 0]), search = Search(5)
  prices = Prices { ticks: List.filled(5, 1.0), obstacle: 50.0 }
  errand = Errand { piece: 1, goals: [0, 8, 0, 0, 0], is_settled: List.filled(5, false), prices }
  expect search.run(edit stage, errand, Choices.steps_of([1, 3, 4]), 8 * 30 * 7) == :no_way
  expect search.nodes.size == 8 * 30 * 7
}
