import random
import ./model { Model }
import ./samples

// Makes a job for each of these flats, which have a groove each. A job takes 2 ticks more than its
// distance.
fn flats(distances: [Int], motors: [Str]) -> Jobs {
  pieces = samples.range_of(distances.size)
    .map(i => "piece flat{i}; at 0 0 {i + 1}; slide {distances[i]}; motors {motors[i]}; |#")
  built = samples.rig_from("opening 9 1; clutch 1; {pieces.join(";")}; scene one")
  sequence =
    List.filled_by(distances.size, i => Move { piece: i + 1, origin: 0, steps: distances[i] })
  Jobs(Stage(built, built.theater.scenes[0].notches), sequence)
}

test "three moves run together, longest first, and a fourth takes the first free motor" {
  timetable = flats([1, 8, 4, 6], List.filled(4, "A B C")).first_fit()
  expect timetable.cues.map(cue => (cue.start, cue.motor, cue.move.piece))
    == [(0, :a, 2), (0, :b, 4), (0, :c, 3), (6, :c, 1)]
  expect timetable.ticks == 10
}

test "a motor is left free for a piece that has no other" {
  expect flats([8, 4], ["A B", "A"]).first_fit().ticks == 10
}

test "a time limit makes the scheduler look past its first choices" {
  jobs = flats([3, 3, 2, 2, 1, 1, 1], List.filled(7, "A B C"))
  expect jobs.first_fit().ticks == 11
  expect jobs.fit(9, 1000)?.ticks == 9
  expect jobs.fit(8, 1000) is none and jobs.fit(9, 0) is none
}

test "no moves take no time" {
  expect flats([], []).fit(0, 0) == Timetable { cues: [], ticks: 0 }
  expect flats([], []).fit(-1, 0) is none
}

test "separate moves are shared among the motors in the best way" (seed: u64) {
  var rng = random.new(seed)
  distances = List.filled_by(6, _ => rng.between(1, 9))
  motors = List.filled_by(6, _ => rng.sample(["A", "B", "C"], rng.between(1, 3)).join(" "))
  var best = 1000
  for sharing in 0..3.pow(6) {
    choices = List.filled_by(6, i => sharing / 3.pow(i) % 3)
    if not samples.range_of(6).all(i => motors[i].has("ABC"[choices[i]])) { continue }
    var loads = [0; 3]
    for i, motor in choices { loads[motor] += distances[i] + 2 }
    best = min(best, max(loads[0], max(loads[1], loads[2])))
  }

  jobs = flats(distances, motors.map(it => it[..]))
  expect jobs.fit(best, 100_000)?.ticks == best and jobs.fit(best - 1, 100_000) is none
}

test "overlapped moves keep every rule, and end where they would one by one" (seed: u64) {
  var rng = random.new(seed)
  (built, notches) = samples.packed_theater(edit rng, 8)
  start = Stage(built, notches)
  sequence = samples.wander(start, edit rng, 40)
  expected = samples.replay(start, sequence).map(moves.standing)
  jobs = Jobs(start, sequence)
  first = jobs.first_fit()
  for timetable in [first, jobs.fit(first.ticks - 1, 200) else first] {
    expect Model(built).watch(notches, timetable.cues, timetable.ticks) == expected
  }
}
