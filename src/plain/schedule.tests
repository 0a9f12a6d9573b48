// Gives each move a motor and a starting time.
//
// It always tries first the move that can start soonest, and of those, the one with most waiting on
// it. If that misses a time limit, it goes back and tries the other choices.
import /src/clutches { Cue }
import /src/moves { Move }
import /src/schedule { Timetable }
import ./stage { Stage }
import /src/theater { Motor }
import ./waits { Wait }

type Job {
  move: Move,
  motors: List<Motor>,
  ticks: Int,
  waits: List<Wait>,
  followers: List<Int> = [],  // the jobs that wait for this one
  tail: Int,  // the least time from its start until it and all that follows are done
}

// `demand` is each motor's fair share of the work, so that a tie leaves the busiest one free.
pub type Jobs { jobs: List<Job>, demand: [Int; 3] }

// The moves have to be possible, one after another, from the start.
pub fn Jobs.new(start: Stage, sequence: [Move]) -> Jobs {
  var jobs = List<Job>(), demand = [0; 3]
  for index, job_waits in waits.of(start, sequence) {
    move = sequence[index]
    piece = start.rig.piece(move.piece)
    ticks = move.ticks(piece, start.rig.theater.clutch_ticks)
    jobs.push(Job { move, motors: piece.motors, ticks, waits: job_waits, tail: ticks })
    for motor in piece.motors { demand[Int(motor)] += ticks / piece.motors.size }
  }

  for index in reverse 0..jobs.size {
    for wait in copy jobs[index].waits {
      jobs[wait.earlier].followers.push(index)
      jobs[wait.earlier].tail = max(jobs[wait.earlier].tail, wait.lag + jobs[index].tail)
    }
  }

  Jobs { jobs, demand }
}

// Returns a good timetable, though not always the shortest.
pub fn Jobs.first_fit(self) -> Timetable {
  @fit(Int.max_value(), 0) else panic("with no limit, the first choice is always good enough")
}

// Looks for a timetable that takes at most `limit` ticks, and takes back at most `effort` choices.
pub fn Jobs.fit(self, limit: Int, effort: Int) -> Timetable? {
  if limit < 0 { return none }
  var partial = PartialTimetable(self), rejected: Choice? = none, taken_back = 0
  while partial.chosen.size < @jobs.size {
    if partial.next_choice(rejected, limit) is some(choice) {
      partial.choose(choice)
      rejected = none
    } else {
      if taken_back >= effort { return none }
      rejected = try partial.take_back()
      taken_back += 1
    }
  }

  found = partial.timetable()
  if found.ticks > limit { panic("every choice fits in the limit") }
  found
}

// Choices are tried in the order of these fields.
data Choice { start: Int, minus_tail: Int, job: Int, demand: Int, motor: Int }

Choice is Ordered

type PartialTimetable {
  all: read Jobs,
  chosen: List<(Choice, Int)> = [],  // each with when its motor was free before it
  starts: List<Int>,
  unmet_waits: List<Int>,
  ready: List<Int>,  // the jobs that haven't been chosen, though all that they wait for have
  free_at: [Int; 3] = [0; 3],
  work_left: Int,
}

fn PartialTimetable.new(all: Jobs) -> PartialTimetable {
  unmet_waits = all.jobs.map(job => job.waits.size)
  PartialTimetable {
    all,
    starts: List.filled(all.jobs.size, 0),
    ready: List.filled_by(all.jobs.size, job => job).filter(job => unmet_waits[job] == 0),
    unmet_waits,
    work_left: all.jobs.sum(job => job.ticks),
  }
}

// Returns the first choice after a rejected one, or none if the limit is already out of reach.
fn PartialTimetable.next_choice(self, rejected: Choice?, limit: Int) -> Choice? {
  if (@free_at.sum() + @work_left).ceil_div(3) > limit { return none }
  var best: Choice? = none
  for index in @ready {
    job = @all.jobs[index]
    var earliest = 0, can_fit = false
    for wait in job.waits { earliest = max(earliest, @starts[wait.earlier] + wait.lag) }
    for name in job.motors {
      motor = Int(name)
      start = max(earliest, @free_at[motor])
      if start + job.tail > limit { continue }
      can_fit = true
      choice = Choice {
        start,
        minus_tail: -job.tail,
        job: index,
        demand: @all.demand[motor],
        motor,
      }

      if (rejected is some(tried) and choice <= tried) or @is_reshuffle(choice) { continue }
      if best is not some(other) or choice < other { best = choice }
    }

    if not can_fit { return none }
  }

  best
}

// Whether the same timetable was already reached by making this choice before the last one.
fn PartialTimetable.is_reshuffle(self, choice: Choice) -> Bool {
  (last, _) = @chosen.last() else return false
  choice < last and not @all.jobs[last.job].followers.has(choice.job)
}

fn PartialTimetable.choose(edit self, choice: Choice) {
  job = @all.jobs[choice.job]
  @chosen.push((choice, @free_at[choice.motor]))
  @starts[choice.job] = choice.start
  @free_at[choice.motor] = choice.start + job.ticks
  @work_left -= job.ticks
  @ready.retain(index => index != choice.job)
  for follower in job.followers {
    @unmet_waits[follower] -= 1
    if @unmet_waits[follower] == 0 { @ready.push(follower) }
  }
}

fn PartialTimetable.take_back(edit self) -> Choice? {
  (choice, was_free_at) = try @chosen.pop()
  job = @all.jobs[choice.job]
  @free_at[choice.motor] = was_free_at
  @work_left += job.ticks
  for follower in job.followers { @unmet_waits[follower] += 1 }
  @ready.retain(index => not job.followers.has(index))
  @ready.push(choice.job)
  choice
}

fn PartialTimetable.timetable(self) -> Timetable {
  cues = @chosen.map(((choice, _)) => {
    Cue { start: choice.start, motor: Motor.all[choice.motor], move: @all.jobs[choice.job].move }
  })

  Timetable {
    cues: cues.sorted_by(cue => (cue.start, Int(cue.motor))),
    ticks: @free_at.max() else 0,
  }
}
