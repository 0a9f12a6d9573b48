// Steps the clutches, the scenery and the curtain on one clock, and stops at any broken rule.
//
// It takes nothing about the cues on trust, so running a plan here checks the planner.
import arrays
import ./clutches { Clutches, Cue }
import ./moves { Move }
import ./rig { Rig }
import ./stage { Stage }
import ./table { Table }
import ./theater { Motor }

pub type Breach = wrong_motor | off_track | clutch_busy | collision(Int) | seen_moving
pub data Fault { tick: Int, piece: Int, breach: Breach }

// While it's driving, a cue is at one step of its move.
pub type Phase = engaging | driving(Int) | releasing | done

pub type Machine {
  pub readonly stage: Stage,
  pub readonly clutches: Clutches,
  pub readonly now: Int,
  waiting: [Cue],
}

pub fn Machine.new(rig: Rig, notches: [Int], cues: [Cue]) -> Machine {
  require cues.all(cue => cue.start > 0), cues.is_sorted_by(cue => cue.start)

  Machine { stage: Stage(rig, notches), clutches: Clutches(), now: 0, waiting: cues }
}

// Ticks in which nothing changes are skipped, since they'd pass the same checks as the one before.
pub fn Machine.run_to(edit self, tick: Int) {
  require tick >= @now

  var steady_until = @now
  while @next_event() is some(next) and next <= tick {
    @now = next
    @step()

    // A stretch that breaks a rule is stepped through, to find just where.
    if @now >= steady_until {
      steady_until = min(tick, @next_switch() - 1)
      if steady_until > @now and @is_safe_until(steady_until) { @leap(steady_until) }
    }
  }

  @now = tick
}

pub fn Machine.is_still(self) -> Bool { @clutches.cues.all(cue => cue is none) }

pub fn Machine.is_done(self) -> Bool { @is_still() and @waiting.is_empty() }

// Returns what a cue is doing now, and the tick at which that will end.
pub fn Machine.phase(self, cue: Cue) -> (Phase, Int) {
  pace = @stage.rig.piece(cue.move.piece).pace
  engaged = cue.start + @stage.rig.theater.clutch_ticks
  stopped = engaged + cue.move.length() * pace
  released = stopped + @stage.rig.theater.clutch_ticks
  if @now < engaged { return (:engaging, engaged) }
  if @now >= stopped {
    return (if @now < released { :releasing } else { :done }, released)
  }

  step = if pace == 1 { @now - engaged } else { (@now - engaged) / pace }
  (:driving(step), engaged + (step + 1) * pace)
}

// Replaces a list with the last notch that each piece has reached.
pub fn Machine.list_notches(self, edit notches: List<Int>) {
  notches.grow_to(@stage.rig.piece_count(), 0)
  for id, edit notch in notches { notch = @stage.notch(id) }
  for held in @clutches.cues {
    if held is some(cue) and @phase(cue).0 is :driving(step) {
      notches[cue.move.piece] = cue.move.notch_after(@stage.rig.piece(cue.move.piece), step)
    }
  }
}

fn Machine.next_event(self) -> Int? {
  var next = @waiting.first()?.start
  for held in @clutches.cues {
    cue = held else continue
    ends = @phase(cue).1
    next = min(ends, next else ends)
  }

  next
}

// Returns the next tick at which any clutch begins or ends a phase.
fn Machine.next_switch(self) -> Int {
  var next = @waiting.first()?.start else Int.max_value()
  for held in @clutches.cues {
    cue = held else continue
    (phase, ends) = @phase(cue)
    steps_left = if phase is :driving(step) { cue.move.length() - step - 1 } else { 0 }
    next = min(next, ends + steps_left * @stage.rig.piece(cue.move.piece).pace)
  }

  next
}

// The part of a cue's move from the step that it's in now to the one that it will be in at a later
// tick. Its first step ends at `step_end`.
data Stretch { move: Move, step_end: Int }

fn Machine.stretch(self, held: Cue?, until: Int) -> Stretch? {
  cue = try held
  (:driving(step), step_end) = @phase(cue) else return none
  piece = @stage.rig.piece(cue.move.piece)
  steps = 1 + max(until + 1 - step_end, 0).ceil_div(piece.pace)
  Stretch { move: cue.move.after_steps(piece, step).first_steps(steps), step_end }
}

// Makes the checks of every tick up to one that's before the next switch. Against what's standing
// still, that's one look at a mask for all of a piece's steps.
fn Machine.is_safe_until(self, until: Int) -> Bool {
  stretches = arrays.map(@clutches.cues, held => @stretch(held, until))
  for found in stretches {
    ours = found else continue
    for neighbor in @stage.rig.neighbors(ours.move.piece) {
      pose = @stage.pose(neighbor.piece)
      if moves.is_standing(pose) {
        if neighbor.table.blocks(ours.move, pose) { return false }
      } else if neighbor.piece > ours.move.piece {
        for other in stretches {
          if other is some(theirs)
              and theirs.move.piece == neighbor.piece
              and @do_meet(ours, theirs, neighbor.table) {
            return false
          }
        }
      }
    }

    if @stage.is_exposed(ours.move) { return false }
  }

  true
}

// Whether two pieces that are both moving are ever in gaps that collide.
fn Machine.do_meet(self, ours: Stretch, theirs: Stretch, table: Table) -> Bool {
  (piece, other) = (@stage.rig.piece(ours.move.piece), @stage.rig.piece(theirs.move.piece))
  var step = 0, step_end = ours.step_end, other_step = 0, other_end = theirs.step_end
  while step < ours.move.length() and other_step < theirs.move.length() {
    if table.collides(ours.move.gap(piece, step), theirs.move.gap(other, other_step)) {
      return true
    }

    tick = min(step_end, other_end)
    if step_end == tick { (step, step_end) = (step + 1, tick + piece.pace) }
    if other_end == tick {
      (other_step, other_end) = (other_step + 1, tick + other.pace)
    }
  }

  false
}

fn Machine.leap(edit self, tick: Int) {
  @now = tick
  for motor in Motor.all { @drive(motor) }
}

// Everything moves before anything is checked, so one piece can enter a space as another leaves it.
fn Machine.step(edit self) {
  for motor in Motor.all { @drive(motor) }
  while @waiting.first() is some(cue) and cue.start == @now {
    @engage(cue)
    @waiting = @waiting[1..]
  }

  for held in @clutches.cues {
    if held is some(cue) { @check(cue.move.piece) }
  }
}

fn Machine.drive(edit self, motor: Motor) {
  cue = @clutches.cues[Int(motor)] else return
  id = cue.move.piece
  match @phase(cue).0 {
    :engaging => {}
    :driving(step) => @stage.place(id, cue.move.gap(@stage.rig.piece(id), step))
    :releasing => @stage.make(cue.move)
    :done => @clutches.release(motor)
  }
}

fn Machine.engage(edit self, cue: Cue) {
  id = cue.move.piece
  piece = @stage.rig.piece(id)
  if not piece.motors.has(cue.motor) { fail @fault(id, :wrong_motor) }
  if not @clutches.engage(cue) { fail @fault(id, :clutch_busy) }
  if cue.move.origin != @stage.notch(id) or not cue.move.is_on_track(piece) {
    fail @fault(id, :off_track)
  }
}

// A piece that has stopped is within the gap that it came through, so it needs no more checks.
fn Machine.check(self, id: Int) {
  pose = @stage.pose(id)
  if moves.is_standing(pose) { return }
  if @stage.blocker(id, pose) is some(other) { fail @fault(id, :collision(other.piece)) }
  step = Move { piece: id, origin: moves.notch_of(pose), steps: 1 }
  if @stage.is_exposed(step) { fail @fault(id, :seen_moving) }
}

fn Machine.fault(self, piece: Int, breach: Breach) -> Fault { Fault { tick: @now, piece, breach } }
