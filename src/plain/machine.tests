// Steps the clutches, the scenery and the curtain on one clock, and stops at any broken rule.
//
// It takes nothing about the cues on trust, so running a plan here checks the planner.
import /src/clutches { Clutches, Cue }
import /src/machine { Breach, Fault, Phase }
import /src/moves
import ./rig { Rig }
import ./stage { Stage }
import /src/theater { Motor }

pub type Machine {
  pub readonly stage: Stage,
  pub readonly clutches: Clutches,
  pub readonly now: Int,
  waiting: [Cue],
}

pub fn Machine.new(rig: Rig, notches: [Int], cues: [Cue]) -> Machine {
  require cues.all(cue => cue.start > 0), cues.map(cue => cue.start).is_sorted()

  Machine { stage: Stage(rig, notches), clutches: Clutches(), now: 0, waiting: cues }
}

// Ticks in which nothing changes are skipped, since they'd pass the same checks as the one before.
pub fn Machine.run_to(edit self, tick: Int) {
  require tick >= @now

  while @next_event() is some(next) and next <= tick {
    @now = next
    @step()
  }

  @now = tick
}

// Returns what a cue is doing now, and the tick at which that will end.
pub fn Machine.phase(self, cue: Cue) -> (Phase, Int) {
  pace = @stage.rig.piece(cue.move.piece).pace
  engaged = cue.start + @stage.rig.theater.clutch_ticks
  stopped = engaged + cue.move.length() * pace
  released = stopped + @stage.rig.theater.clutch_ticks
  if @now < engaged { return (:engaging, engaged) }
  if @now >= stopped {
    return (if @now < released { :releasing } else { :done }, released)
  }

  step = (@now - engaged) / pace
  (:driving(step), engaged + (step + 1) * pace)
}

fn Machine.next_event(self) -> Int? {
  var next = @waiting.first()?.start
  for held in @clutches.cues {
    cue = held else continue
    ends = @phase(cue).1
    next = min(ends, next else ends)
  }

  next
}

// Everything moves before anything is checked, so one piece can enter a space as another leaves it.
fn Machine.step(edit self) {
  for motor in Motor.all { @drive(motor) }
  while @waiting.first() is some(cue) and cue.start == @now {
    @engage(cue)
    @waiting = @waiting[1..]
  }

  for held in @clutches.cues {
    if held is some(cue) { @check(cue.move.piece) }
  }
}

fn Machine.drive(edit self, motor: Motor) {
  cue = @clutches.cues[Int(motor)] else return
  id = cue.move.piece
  match @phase(cue).0 {
    :engaging => {}
    :driving(step) => @stage.place(id, cue.move.gap(@stage.rig.piece(id), step))
    :releasing => @stage.make(cue.move)
    :done => @clutches.release(motor)
  }
}

fn Machine.engage(edit self, cue: Cue) {
  id = cue.move.piece
  piece = @stage.rig.piece(id)
  if not piece.motors.has(cue.motor) { fail @fault(id, :wrong_motor) }
  if not @clutches.engage(cue) { fail @fault(id, :clutch_busy) }
  if cue.move.origin != @stage.notch(id) or not cue.move.is_on_track(piece) {
    fail @fault(id, :off_track)
  }
}

// A piece that has stopped is within the gap that it came through, so it needs no more checks.
fn Machine.check(self, id: Int) {
  pose = @stage.pose(id)
  if moves.is_standing(pose) { return }
  if @stage.blocker(id, pose) is some(other) { fail @fault(id, :collision(other)) }
  if @stage.is_exposed(id, pose) { fail @fault(id, :seen_moving) }
}

fn Machine.fault(self, piece: Int, breach: Breach) -> Fault { Fault { tick: @now, piece, breach } }
