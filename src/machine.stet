// Steps the clutches, the scenery and the curtain on one clock, and stops at any broken rule.
//
// It takes nothing about the cues on trust, so running a plan here checks the planner.
import ./clutches { Clutches, Cue }
import ./moves { Move }
import ./rig { Rig }
import ./stage { Stage }
import ./table { Table }
import ./theater { Motor }

pub type Breach = wrong_motor | off_track | clutch_busy | collision(Int) | seen_moving
pub data Fault { tick: Int, piece: Int, breach: Breach }

// While it's driving, a cue is at one step of its move.
pub type Phase = engaging | driving(Int) | releasing | done

pub type Machine {
  pub readonly stage: Stage,
  pub readonly clutches: Clutches,
  pub readonly now: Int,
  waiting: [Cue],
  safe_until: Int = 0,      // every tick up to this one is known to pass its checks
  is_doomed: Bool = false,  // whether one is known to fail
}

pub fn Machine.new(rig: Rig, notches: [Int], cues: [Cue]) -> Machine {
  require cues.all(cue => cue.start > 0), cues.is_sorted_by(cue => cue.start)

  Machine { stage: Stage(rig, notches), clutches: Clutches(), now: 0, waiting: cues }
}

// Whenever a piece starts or stops, the ticks until the next one does are checked together. If they
// pass, only the clutches have to be watched. If not, it goes step by step, to find just where.
pub fn Machine.run_to(edit self, tick: Int) {
  require tick >= @now

  loop {
    next = @next_event()
    if next > tick { break }
    @now = next
    @step()
  }

  if @now == tick { return }
  @now = tick
  for motor in Motor.all { @drive(motor) }
}

pub fn Machine.is_still(self) -> Bool { @clutches.cues.all(cue => cue is none) }

pub fn Machine.is_done(self) -> Bool { @is_still() and @waiting.is_empty() }

// Returns what a cue is doing now, and the tick at which that will end.
pub inline fn Machine.phase(self, cue: Cue) -> (Phase, Int) {
  pace = @stage.rig.piece(cue.move.piece).pace
  (engaged, stopped) = @run_of(cue)
  released = stopped + @stage.rig.theater.clutch_ticks
  if @now < engaged { return (:engaging, engaged) }
  if @now >= stopped {
    return (if @now < released { :releasing } else { :done }, released)
  }

  step = if pace == 1 { @now - engaged } else { (@now - engaged) / pace }
  (:driving(step), engaged + (step + 1) * pace)
}

// Replaces a list with the last notch that each piece has reached.
pub fn Machine.list_notches(self, edit notches: List<Int>) {
  notches.grow_to(@stage.rig.piece_count(), 0)
  for id, edit notch in notches { notch = @stage.notch(id) }
  for held in @clutches.cues {
    if held is some(cue) and @phase(cue).0 is :driving(step) {
      notches[cue.move.piece] = cue.move.notch_after(@stage.rig.piece(cue.move.piece), step)
    }
  }
}

// Returns the ticks at which a cue's piece starts and stops.
inline fn Machine.run_of(self, cue: Cue) -> (Int, Int) {
  engaged = cue.start + @stage.rig.theater.clutch_ticks
  (engaged, engaged + cue.move.length() * @stage.rig.piece(cue.move.piece).pace)
}

// Returns the next tick at which any clutch changes, or after a failed check, any piece does.
fn Machine.next_event(self) -> Int {
  var next = @waiting.first()?.start else Int.max_value()
  for held in @clutches.cues {
    cue = held else continue
    (engaged, stopped) = @run_of(cue)
    is_driving = engaged <= @now < stopped
    next = min(next, if is_driving and not @is_doomed { stopped } else { @phase(cue).1 })
  }

  next
}

// Returns the next tick at which any piece starts or stops, or none if none will.
fn Machine.next_start_or_stop(self) -> Int? {
  var next = @waiting.first().map(cue => cue.start + @stage.rig.theater.clutch_ticks)
  for held in @clutches.cues {
    cue = held else continue
    (engaged, stopped) = @run_of(cue)
    if @now >= stopped { continue }
    change = if @now < engaged { engaged } else { stopped }
    next = min(change, next else change)
  }

  next
}

// The part of a cue's move from the step that it's in now to the one that it will be in at a later
// tick. Its first step ends at `step_end`.
data Stretch { move: Move, step_end: Int }

fn Machine.stretch(self, motor: Motor, until: Int) -> Stretch? {
  cue = try @clutches.cues[Int(motor)]
  (:driving(step), step_end) = @phase(cue) else return none
  piece = @stage.rig.piece(cue.move.piece)
  ticks = max(until + 1 - step_end, 0)
  steps = 1 + if piece.pace == 1 { ticks } else { ticks.ceil_div(piece.pace) }
  Stretch { move: cue.move.after_steps(piece, step).first_steps(steps), step_end }
}

// Makes the checks of every tick from now up to one that's before the next start or stop. Against
// what's standing still, that's one look at a mask for all of a piece's steps.
fn Machine.is_safe_until(self, until: Int) -> Bool {
  stretches = [@stretch(:a, until), @stretch(:b, until), @stretch(:c, until)]
  for found in stretches {
    ours = found else continue
    for neighbor in @stage.rig.neighbors(ours.move.piece) {
      pose = @stage.pose(neighbor.piece)
      if moves.is_standing(pose) {
        if neighbor.table.blocks(ours.move, pose) { return false }
      } else if neighbor.piece > ours.move.piece {
        for other in stretches {
          if other is some(theirs)
              and theirs.move.piece == neighbor.piece
              and @do_meet(ours, theirs, neighbor.table) {
            return false
          }
        }
      }
    }

    if @stage.is_exposed(ours.move) { return false }
  }

  true
}

// Whether two pieces that are both moving are ever in gaps that collide.
fn Machine.do_meet(self, ours: Stretch, theirs: Stretch, table: Table) -> Bool {
  (piece, other) = (@stage.rig.piece(ours.move.piece), @stage.rig.piece(theirs.move.piece))

  // Two that keep in step along one axis only repeat the distances of their first two steps.
  is_in_step = piece.pace == other.pace and table.drift(theirs.move, ours.move) > 0
  length = if is_in_step { min(ours.move.length(), 2) } else { ours.move.length() }
  var step = 0, step_end = ours.step_end, other_step = 0, other_end = theirs.step_end
  while step < length and other_step < theirs.move.length() {
    if table.collides(ours.move.gap(piece, step), theirs.move.gap(other, other_step)) {
      return true
    }

    tick = min(step_end, other_end)
    if step_end == tick { (step, step_end) = (step + 1, tick + piece.pace) }
    if other_end == tick {
      (other_step, other_end) = (other_step + 1, tick + other.pace)
    }
  }

  false
}

// Everything moves before anything is checked, so one piece can enter a space as another leaves it.
fn Machine.step(edit self) {
  for motor in Motor.all { @drive(motor) }
  while @waiting.first() is some(cue) and cue.start == @now {
    @engage(cue)
    @waiting = @waiting[1..]
  }

  if @now <= @safe_until { return }
  if not @is_doomed {
    until = (@next_start_or_stop() else @now + 1) - 1
    if @is_safe_until(until) {
      @safe_until = until
      return
    }

    @is_doomed = true
  }

  for held in @clutches.cues {
    if held is some(cue) { @check(cue.move.piece) }
  }
}

fn Machine.drive(edit self, motor: Motor) {
  cue = @clutches.cues[Int(motor)] else return
  id = cue.move.piece
  match @phase(cue).0 {
    :engaging => {}
    :driving(step) => @stage.place(id, cue.move.gap(@stage.rig.piece(id), step))
    :releasing => @stage.make(cue.move)
    :done => @clutches.release(motor)
  }
}

fn Machine.engage(edit self, cue: Cue) {
  id = cue.move.piece
  piece = @stage.rig.piece(id)
  if not piece.motors.has(cue.motor) { fail @fault(id, :wrong_motor) }
  if not @clutches.engage(cue) { fail @fault(id, :clutch_busy) }
  if cue.move.origin != @stage.notch(id) or not cue.move.is_on_track(piece) {
    fail @fault(id, :off_track)
  }
}

// A piece that has stopped is within the gap that it came through, so it needs no more checks.
fn Machine.check(self, id: Int) {
  pose = @stage.pose(id)
  if moves.is_standing(pose) { return }
  if @stage.blocker(id, pose) is some(other) { fail @fault(id, :collision(other.piece)) }
  step = Move { piece: id, origin: moves.notch_of(pose), steps: 1 }
  if @stage.is_exposed(step) { fail @fault(id, :seen_moving) }
}

fn Machine.fault(self, piece: Int, breach: Breach) -> Fault { Fault { tick: @now, piece, breach } }
