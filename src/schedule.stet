// Gives each move a motor and a starting time.
//
// It always tries first the move that can start soonest, and of those, the one with most waiting on
// it. If that misses a time limit, it goes back and tries the other choices.
import ./clutches { Cue }
import ./moves { Move }
import ./stage { Stage }
import ./theater { Motor }
import ./waits
import ./bits

// The cues are in order of their starts, which count from 0. By `ticks`, every clutch is released.
pub data Timetable { cues: List<Cue>, ticks: Int }

pub fn Timetable.cues_from(self, tick: Int) -> List<Cue> {
  @cues.map(cue => Cue { ..cue, start: tick + cue.start })
}

// A job's waits, and those of the jobs that wait for it, are each a run of links.
data Job {
  move: Move,
  index: Int,  // its place in the sequence
  ticks: Int,
  tail: Int,  // the least time from its start until it and all that follows are done
  motors: [Bool; 3],
  first_wait: Int = 0,
  end_wait: Int = 0,
  first_follower: Int = 0,
  end_follower: Int = 0,
}

data Wait { job: Int, lag: Int }

// The jobs and the motors are numbered in the order that they're tried in. Jobs with a longer tail
// come first. So do motors with a smaller fair share of the work, so that a tie leaves the busiest
// one free.
pub type Jobs { jobs: List<Job>, motors: [Motor; 3], waits: List<Wait>, followers: List<Int> }

// The moves have to be possible, one after another, from the start.
pub fn Jobs.new(start: Stage, sequence: [Move]) -> Jobs {
  var demand = [0; 3]
  var unsorted = List.filled_by(sequence.size, index => {
    move = sequence[index]
    piece = start.rig.piece(move.piece)
    ticks = move.ticks(piece, start.rig.theater.clutch_ticks)
    share = if piece.motors.size == 3 { ticks / 3 } else { ticks / piece.motors.size }
    var motors = [false; 3]
    for motor in piece.motors {
      demand[Int(motor)] += share
      motors[Int(motor)] = true
    }

    Job { move, index, ticks, tail: ticks, motors }
  })

  all = waits.of(start, sequence)
  for at, wait in reverse all {
    tail = wait.lag + unsorted[wait.later].tail
    unsorted[wait.earlier].tail = max(unsorted[wait.earlier].tail, tail)
    unsorted[wait.earlier].end_follower += 1
    edit later = unsorted[wait.later]
    (later.first_wait, later.end_wait) = (at, max(later.end_wait, at + 1))
  }

  var motors = [Motor.a, :b, :c]
  motors.sort_with((a, b) => demand[Int(a)] < demand[Int(b)])
  var ranking = List.filled_by(sequence.size, index => (unsorted[index].tail, index))
  ranking.sort_with((a, b) => a.0 > b.0)
  var numbers = List.filled(sequence.size, 0), follower_count = 0
  var jobs = List.filled_by(sequence.size, number => {
    job = unsorted[ranking[number].1]
    numbers[job.index] = number
    first = follower_count
    follower_count += job.end_follower
    Job {
      ..job,
      motors: [job.motors[Int(motors[0])], job.motors[Int(motors[1])], job.motors[Int(motors[2])]],
      first_follower: first,
      end_follower: first,
    }
  })

  var followers = List.filled(all.size, 0)
  for wait in all {
    edit end = jobs[numbers[wait.earlier]].end_follower
    followers[end] = numbers[wait.later]
    end += 1
  }

  Jobs {
    jobs,
    motors,
    followers,
    waits: all.map(wait => Wait { job: numbers[wait.earlier], lag: wait.lag }),
  }
}

inline fn Jobs.waits_of(self, job: Job) -> [Wait] { @waits[job.first_wait..job.end_wait] }

inline fn Jobs.followers_of(self, job: Job) -> [Int] {
  @followers[job.first_follower..job.end_follower]
}

// Returns a good timetable, though not always the shortest.
pub fn Jobs.first_fit(self) -> Timetable {
  @fit(Int.max_value(), 0) else panic("with no limit, the first choice is always good enough")
}

// Looks for a timetable that takes at most `limit` ticks, and takes back at most `effort` choices.
pub fn Jobs.fit(self, limit: Int, effort: Int) -> Timetable? {
  claim if result is some(found) { found.ticks <= limit }

  if limit < 0 { return none }
  var partial = PartialTimetable(self), rejected = no_choice, taken_back = 0
  while partial.chosen.size < @jobs.size {
    if partial.next_choice(rejected, limit) is some(choice) {
      partial.choose(choice)
      rejected = no_choice
    } else {
      if taken_back >= effort { return none }
      rejected = try partial.take_back()
      taken_back += 1
    }
  }

  found = partial.timetable()
  if found.ticks > limit { panic("every choice fits in the limit") }
  found
}

// Choices are tried in the order of these fields. `way` is four times the job, plus the motor.
data Choice { start: Int, way: Int }

const no_choice = Choice { start: -1, way: 0 }

inline fn Choice.job(self) -> Int { @way >> 2 }
inline fn Choice.motor(self) -> Int { @way & 3 }

// Where a job stands in a partial timetable. Once it has no unmet waits, it can start at
// `earliest`, and `ready_after` is how many choices had been made by then.
data Progress { unmet_waits: Int, earliest: Int = 0, ready_after: Int = 0, start: Int = 0 }

type PartialTimetable {
  all: read Jobs,
  chosen: List<(Choice, Int)>,  // each with when its motor was free before it
  progress: List<Progress>,
  ready: List<u64>,  // the jobs that haven't been chosen, though all that they wait for have
  free_at: [Int; 3] = [0; 3],
  work_left: Int,
}

fn PartialTimetable.new(all: Jobs) -> PartialTimetable {
  progress = all.jobs.map(job => Progress { unmet_waits: job.end_wait - job.first_wait })
  var ready = bits.cleared(all.jobs.size), chosen = List<(Choice, Int)>()
  chosen.reserve(all.jobs.size)
  for number, job in progress {
    if job.unmet_waits == 0 { bits.flip(edit ready, number) }
  }

  PartialTimetable { all, chosen, progress, ready, work_left: all.jobs.sum(job => job.ticks) }
}

// Returns the first choice after a rejected one, or none if the limit is already out of reach.
inline fn PartialTimetable.next_choice(self, rejected: Choice, limit: Int) -> Choice? {
  if (@free_at[0] + @free_at[1] + @free_at[2] + @work_left + 2) / 3 > limit { return none }

  // A choice that comes before the last one would give a timetable that's been reached already, by
  // making the two the other way round. That's unless its job had to wait for the last one's.
  last = if @chosen.last() is some((choice, _)) { choice } else { no_choice }
  is_last_later =
    last.start > rejected.start or (last.start == rejected.start and last.way > rejected.way)
  usual_floor = if is_last_later { last } else { rejected }
  var best = Choice { start: Int.max_value(), way: -1 }
  for index, word in @ready {
    var rest = word
    while rest != 0 {
      number = 64 * index + rest.trailing_zeros()
      rest &= rest - 1
      (job, progress) = (@all.jobs[number], @progress[number])
      floor = if progress.ready_after == @chosen.size { rejected } else { usual_floor }
      latest = limit - job.tail
      var can_fit = false
      for motor in 0..3 {
        (start, way) = (max(progress.earliest, @free_at[motor]), 4 * number + motor)
        fits = job.motors[motor] & (start <= latest)
        can_fit |= fits
        is_best = fits & (start - Int(way <= floor.way) >= floor.start) & (start < best.start)
        best.start = if is_best { start } else { best.start }
        best.way = if is_best { way } else { best.way }
      }

      if not can_fit { return none }
    }
  }

  if best.way < 0 { none } else { best }
}

inline fn PartialTimetable.choose(edit self, choice: Choice) {
  job = @all.jobs[choice.job()]
  @chosen.push((choice, replace(edit @free_at[choice.motor()], choice.start + job.ticks)))
  @progress[choice.job()].start = choice.start
  @work_left -= job.ticks
  bits.flip(edit @ready, choice.job())
  for follower in @all.followers_of(job) {
    @progress[follower].unmet_waits -= 1
    if @progress[follower].unmet_waits > 0 { continue }
    var earliest = 0
    for wait in @all.waits_of(@all.jobs[follower]) {
      earliest = max(earliest, @progress[wait.job].start + wait.lag)
    }

    (@progress[follower].earliest, @progress[follower].ready_after) = (earliest, @chosen.size)
    bits.flip(edit @ready, follower)
  }
}

inline fn PartialTimetable.take_back(edit self) -> Choice? {
  (choice, was_free_at) = try @chosen.pop()
  job = @all.jobs[choice.job()]
  @free_at[choice.motor()] = was_free_at
  @work_left += job.ticks
  for follower in @all.followers_of(job) {
    if @progress[follower].unmet_waits == 0 { bits.flip(edit @ready, follower) }
    @progress[follower].unmet_waits += 1
  }

  bits.flip(edit @ready, choice.job())
  choice
}

fn PartialTimetable.timetable(self) -> Timetable {
  var cues = @chosen.map(((choice, _)) => {
    Cue {
      start: choice.start,
      motor: @all.motors[choice.motor()],
      move: @all.jobs[choice.job()].move,
    }
  })

  cues.sort_with((a, b) => (a.start, Int(a.motor)) < (b.start, Int(b.motor)))
  Timetable { cues, ticks: @free_at.max() else 0 }
}
