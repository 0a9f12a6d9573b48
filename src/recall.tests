import ./samples

test "hints are recalled only for the same poses, goals and wishes" {
  built = samples.rig_from("opening 9 1; piece cart; at 0 0 1; slide 8; |#; scene one")
  (stage, wish) = (Stage(built, [0, 0]), Move { piece: 1, origin: 0, steps: 8 })
  options = [Option { move: wish.first_steps(3) }]
  var memory = Recall()
  memory.keep(stage, [0, 8], [wish], options)
  expect memory.find(stage, [0, 8], [wish]) == options[..]
  expect memory.find(Stage(built, [0, 1]), [0, 8], [wish]) is none
  expect memory.find(stage, [0, 7], [wish]) is none
  expect memory.find(stage, [0, 8], [wish.first_steps(7)]) is none

  memory.keep(stage, [0, 7], [wish.first_steps(7)], options)
  expect memory.find(stage, [0, 7], [wish]) is none
}
