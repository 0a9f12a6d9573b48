// Steps the clutches, the scenery and the curtain on one clock, and stops at any broken rule.
//
// It takes nothing about the cues on trust, so running a plan here checks the planner.
part proofs/machine

import ./box { Cell }
import ./clutches { Clutches, Cue }
import ./moves { Move }
import ./rig { Neighbor, Rig }
import ./rules { Plot }
import ./stage { Stage }
import ./table { Table }
import ./theater { Motor }

pub type Breach = wrong_motor | off_track | clutch_busy | collision(Int) | seen_moving
pub data Fault { tick: Int, piece: Int, breach: Breach }

// While it's driving, a cue is at one step of its move.
pub type Phase = engaging | driving(Int) | releasing | done

pub type Machine {
  pub readonly stage: Stage,
  pub readonly clutches: Clutches,
  pub readonly now: Int,
  first_notches: ProofOnly<List<Int>>,
  cues: [Cue],
  begun: Size = 0,          // how many of the cues have started
  safe_until: Int = 0,      // every tick up to this one is known to pass its checks
  is_doomed: Bool = false,  // whether one is known to fail
}

pub spec fn Machine.plot(self) -> Plot {
  Plot { rig: @stage.rig, notches: @first_notches, cues: @cues }
}

// Unless it has found a fault ahead, the machine is just where its plot has it, and the plot has
// kept the rules so far.
pub spec fn Machine.is_faithful(self) -> Bool {
  @is_doomed
    or (@is_current()
      and (@begun == @cues.size or @cues[@begun].start > @now)
      and @now <= @safe_until
      and @plot().is_safe_through(@safe_until))
}

pub fn Machine.new(rig: Rig, notches: [Int], cues: [Cue]) -> Machine {
  require cues.all(cue => cue.start > 0), cues.is_sorted_by(cue => cue.start)
  claim identical(result.plot(), Plot { rig, notches, cues }) and result.now == 0
  claim if rules.is_uncrowded(rig, notches) { result.is_faithful() }

  proof if rules.is_uncrowded(rig, notches) and notches.size == rig.piece_count() {
    starts_safe(Plot { rig, notches, cues })
  }

  Machine {
    stage: Stage(rig, notches),
    clutches: Clutches(),
    now: 0,
    first_notches: proof_only(copy notches),
    cues,
  }
}

// Whenever a piece starts or stops, the ticks until the next one does are checked together. If they
// pass, only the clutches have to be watched. If not, it goes step by step, to find just where.
pub fn Machine.run_to(edit self, tick: Int) {
  require @now <= tick < Int.max_value()
  claim if succeeds { identical(@plot(), (old self).plot()) and @now == tick }

  // No tick that it skips could have broken a rule.
  claim if succeeds and (old self).is_faithful() { @is_faithful() }

  loop {
    next = @next_event()
    if next > tick { break }
    @step(next)
  }

  if @now < tick { @drive_to(tick) }
}

pub fn Machine.is_still(self) -> Bool { @clutches.cues.all(cue => cue is none) }

// Whether every cue has been played to its end, and has left the pieces at these notches.
pub fn Machine.has_set(self, notches: [Int]) -> Bool {
  claim if result and @is_faithful() { @plot().keeps_rules() and @plot().has_set(notches, @now) }

  if @is_doomed or @begun != @cues.size or not @is_still() { return false }
  proof if @is_faithful() { ends_safe(self) }
  @stage.is_set_as(notches)
}

// Returns what a cue is doing now, and the tick at which that will end.
pub inline fn Machine.phase(self, cue: Cue) -> (Phase, Int) {
  claim match result.0 {
    :engaging => @now < @plot().engaged(cue)
    :driving(step) => @plot().engaged(cue) <= @now < @plot().stopped(cue)
      and 0 <= step < cue.move.step_count()
      and step == (@now - @plot().engaged(cue)) / @plot().pace(cue.move)
      and result.1 == @plot().engaged(cue) + (step + 1) * @plot().pace(cue.move)
    :releasing => @plot().stopped(cue) <= @now < @plot().released(cue)
    :done => @plot().released(cue) <= @now
  }

  pace = @stage.rig.piece(cue.move.piece).pace
  (engaged, stopped) = @run_of(cue)
  released = stopped + @stage.rig.theater.clutch_ticks
  if @now < engaged { return (:engaging, engaged) }
  if @now >= stopped {
    return (if @now < released { :releasing } else { :done }, released)
  }

  step = if pace == 1 { @now - engaged } else { (@now - engaged) / pace }
  (:driving(step), engaged + (step + 1) * pace)
}

// Replaces a list with the last notch that each piece has reached.
pub fn Machine.list_notches(self, edit notches: List<Int>) {
  notches.grow_to(@stage.rig.piece_count(), 0)
  for id, edit notch in notches { notch = @stage.notch(id) }
  for held in @clutches.cues {
    if held is some(cue) and @phase(cue).0 is :driving(step) {
      notches[cue.move.piece] = cue.move.notch_after(@stage.rig.piece(cue.move.piece), step)
    }
  }
}

// Returns the ticks at which a cue's piece starts and stops.
inline fn Machine.run_of(self, cue: Cue) -> (Int, Int) {
  engaged = cue.start + @stage.rig.theater.clutch_ticks
  (engaged, engaged + cue.move.length() * @stage.rig.piece(cue.move.piece).pace)
}

// Returns the next tick at which a cue begins, or something has to be checked.
fn Machine.next_event(self) -> Int {
  claim if @is_faithful() and not @is_doomed { @now < result <= @safe_until + 1 }
  claim @begun >= @cues.size or result <= @cues[@begun].start

  var next = @cues.get(@begun)?.start else Int.max_value()
  if not @is_doomed { return min(next, @safe_until + 1) }
  for held in @clutches.cues {
    if held is some(cue) { next = min(next, @phase(cue).1) }
  }

  next
}

// Returns the last tick before any piece starts or stops.
fn Machine.steady_until(self) -> Int {
  claim if @is_current()
      and @now < Int.max_value()
      and (@begun == @cues.size or @cues[@begun].start > @now) {
    @is_steady(result)
  }

  clutch_ticks = @stage.rig.theater.clutch_ticks
  var next = @cues.get(@begun).map(cue => cue.start + clutch_ticks) else Int.max_value()
  for held in @clutches.cues {
    cue = held else continue
    (engaged, stopped) = @run_of(cue)
    if @now < stopped {
      next = min(next, if @now < engaged { engaged } else { stopped })
    }
  }

  next - 1
}

// The part of a cue's move from the step that it's in now to the one that it will be in at a later
// tick. Its first step ends at `step_end`.
data Stretch { move: Move, step_end: Int }

fn Machine.stretch(self, motor: Motor, until: Int) -> Stretch? {
  claim if @is_current() and @is_steady(until) { @is_stretch_of(Int(motor), result, until) }

  cue = try @clutches.cues[Int(motor)]
  (:driving(step), step_end) = @phase(cue) else return none
  piece = @stage.rig.piece(cue.move.piece)
  ticks = max(until + 1 - step_end, 0)
  steps = 1 + if piece.pace == 1 { ticks } else { ticks.ceil_div(piece.pace) }
  found = Stretch { move: cue.move.after_steps(piece, step).first_steps(steps), step_end }
  prove if @is_current() and @is_steady(until) { @follows(found, until) } by {
    only_begun_cues_count(self, cue.move.piece, until)
    prove @now <= until < @plot().stopped(cue)
    prove steps == @step_at(found, until) + 1
    prove step + steps <= cue.move.step_count()
    prove found.move.step_count() == steps and found.move.is_within(piece)
    prove every tick in @now..=until { 0 <= @step_at(found, tick) < steps }
    prove every tick in @now..=until {
      (tick - @plot().engaged(cue)) / piece.pace == step + @step_at(found, tick)
    }

    prove every k in 0..steps {
      found.move.pose_in(piece, k) == cue.move.pose_in(piece, step + k)
    }
  }

  found
}

// Makes the checks of every tick from now up to one that's before the next start or stop.
fn Machine.is_safe_until(self, until: Int) -> Bool {
  claim if result and @is_current() and @is_steady(until) and @plot().is_safe_at(@now - 1) {
    every tick in @now..=until { @plot().is_safe_at(tick) }
  }

  stretches = [@stretch(:a, until), @stretch(:b, until), @stretch(:c, until)]
  spec is_known = @is_current() and @is_steady(until)
  prove if is_known { @is_foretold(stretches, until) }

  for motor, found in stretches {
    // Each earlier motor's piece is safe until then.
    invariant if is_known {
      every passed in 0..motor {
        stretches[passed] is not some(it) or @is_safe_for(it.move.piece, until)
      }
    }

    if found is some(ours) and not @is_safe_along(ours, stretches, proof_only(until)) {
      return false
    }
  }

  if not @can_all_stop() { return false }
  proof if is_known and @plot().is_safe_at(@now - 1) { the_rest_stay_safe(self, stretches, until) }
  true
}

// Whether each piece that stops now has room to stand. It's within the gap that it came through,
// unless a turntable's floats are wrong.
inline fn Machine.can_all_stop(self) -> Bool {
  claim if result {
    every motor in 0..3 { @has_stopped_clear(motor) }
  }

  for held in @clutches.cues {
    if held is some(cue) and @run_of(cue).1 == @now and not @stage.has_room(cue.move.piece) {
      return false
    }
  }

  true
}

// Against what's standing still, it takes one look at a mask to check all of a stretch's steps.
fn Machine.is_safe_along(
  self,
  ours: Stretch,
  stretches: [Stretch?; 3],
  until: ProofOnly<Int>,
) -> Bool {
  claim if result and @is_foretold(stretches, until) and @follows(ours, until) {
    @is_safe_for(ours.move.piece, until)
  }

  for neighbor in @stage.rig.neighbors(ours.move.piece) {
    if @is_in_way(neighbor, ours, stretches, until) { return false }
  }

  proof if @is_foretold(stretches, until) { stays_unseen(self, stretches, until) }
  prove every tick in @now..=until {
    if @is_foretold(stretches, until) and @follows(ours, until) {
      rules.is_clear(@stage.rig, @plot().poses(tick), ours.move.piece)
    }
  } by {
    rules.clear_by_tables(@stage.rig, @plot().poses(tick), ours.move.piece)
  }

  not @stage.is_exposed(ours.move)
}

inline fn Machine.is_in_way(
  self,
  neighbor: Neighbor,
  ours: Stretch,
  stretches: [Stretch?; 3],
  until: ProofOnly<Int>,
) -> Bool {
  claim if not result
      and @is_foretold(stretches, until)
      and @follows(ours, until)
      and neighbor.suits(@stage.rig.theater.pieces, ours.move.piece) {
    @keeps_clear(ours, neighbor, until)
  }

  pose = @stage.pose(neighbor.piece)
  if moves.is_standing(pose) { return neighbor.table.blocks(ours.move, pose) }
  stretches.any(
    other => other is some(theirs)
      and theirs.move.piece == neighbor.piece
      and @do_meet(ours, theirs, neighbor.table)
  )
}

// Whether two pieces that are both moving are ever in gaps that collide.
fn Machine.do_meet(self, ours: Stretch, theirs: Stretch, table: Table) -> Bool {
  claim if not result and @can_compare(ours, theirs, table) {
    every step in 0..ours.move.step_count() {
      every other_step in 0..theirs.move.step_count() {
        not @meet_in(ours, step, theirs, other_step, table)
      }
    }
  }

  (piece, other) = (@stage.rig.piece(ours.move.piece), @stage.rig.piece(theirs.move.piece))

  // Two that keep in step along one axis only repeat the distances of their first two steps.
  is_in_step = piece.pace == other.pace and table.drift(theirs.move, ours.move) > 0
  length = if is_in_step { min(ours.move.length(), 2) } else { ours.move.length() }
  var step = 0, step_end = ours.step_end, other_step = 0, other_end = theirs.step_end
  while step < length and other_step < theirs.move.length() {
    invariant 0 <= step and step_end == ours.step_end + step * piece.pace
    invariant 0 <= other_step and other_end == theirs.step_end + other_step * other.pace
    invariant if @can_compare(ours, theirs, table) {
      every a in 0..ours.move.step_count() {
        every b in 0..theirs.move.step_count() {
          (a >= step and b >= other_step) or not @meet_in(ours, a, theirs, b, table)
        }
      }
    }

    if table.collides(ours.move.gap(piece, step), theirs.move.gap(other, other_step)) {
      return true
    }

    tick = min(step_end, other_end)
    if step_end == tick { (step, step_end) = (step + 1, tick + piece.pace) }
    if other_end == tick {
      (other_step, other_end) = (other_step + 1, tick + other.pace)
    }
  }

  prove if is_in_step and @can_compare(ours, theirs, table) {
    every a in 0..ours.move.step_count() {
      every b in 0..theirs.move.step_count() { not @meet_in(ours, a, theirs, b, table) }
    }
  } by {
    never_meet_in_step(self, ours, theirs, table)
  }

  false
}

// Everything moves before anything is checked, so one piece can enter a space as another leaves it.
fn Machine.step(edit self, tick: Int) {
  claim if succeeds { identical(@plot(), (old self).plot()) and @now == tick }
  claim if succeeds and (old self).is_faithful() and (old @is_doomed or (old self).is_due(tick)) {
    @is_faithful()
  }

  spec was_true = @is_faithful() and not @is_doomed and @is_due(tick)
  @drive_to(tick)
  while @cues.get(@begun) is some(cue) and cue.start == @now {
    invariant if was_true {
      @is_current() and (@begun == @cues.size or @cues[@begun].start >= @now)
    }

    @engage(cue)
  }

  if @now <= @safe_until { return }
  if not @is_doomed {
    until = @steady_until()
    if @is_safe_until(until) {
      @safe_until = until
      return
    }

    @is_doomed = true
  }

  for held in @clutches.cues {
    if held is some(cue) { @check(cue.move.piece) }
  }
}

fn Machine.drive_to(edit self, tick: Int) {
  claim @is_like(old self) and @now == tick and @begun == old @begun
  claim if (old self).is_current() and tick >= old @now { @is_current() }

  @now = tick
  @drive(:a)
  @drive(:b)
  @drive(:c)
}

fn Machine.drive(edit self, motor: Motor) {
  claim @is_like(old self) and @now == old @now and @begun == old @begun
  claim if (old self).is_following() {
    @is_following() and @has_driven(Int(motor)) and every other in 0..3 {
      if (old self).has_driven(other) { @has_driven(other) }
    }
  }

  cue = @clutches.cues[Int(motor)] else return
  id = cue.move.piece
  match @phase(cue).0 {
    :engaging => {}
    :driving(step) => @stage.place(id, cue.move.gap(@stage.rig.piece(id), step))
    :releasing => @stage.make(cue.move)
    :done => {
      @stage.make(cue.move)
      @clutches.release(motor)
    }
  }
}

// Takes the next cue, which starts now.
fn Machine.engage(edit self, cue: Cue) {
  proved require @cues.get(@begun) == cue and cue.start == @now
  claim if succeeds {
    @is_like(old self) and @now == old @now and @begun == old @begun + 1
  }

  claim if succeeds and (old self).is_current() { @is_current() }

  id = cue.move.piece
  piece = @stage.rig.piece(id)
  if not piece.motors.has(cue.motor) { fail @fault(id, :wrong_motor) }
  if not @clutches.engage(cue) { fail @fault(id, :clutch_busy) }
  if cue.move.origin != @stage.notch(id) or not cue.move.is_on_track(piece) {
    fail @fault(id, :off_track)
  }

  @begun += 1
}

// Finds the fault that a moving piece is to blame for, if this is its tick.
fn Machine.check(self, id: Int) {
  pose = @stage.pose(id)
  if moves.is_standing(pose) { return }
  if @stage.blocker(id, pose) is some(other) { fail @fault(id, :collision(other.piece)) }
  step = Move { piece: id, origin: moves.notch_of(pose), steps: 1 }
  if @stage.is_exposed(step) { fail @fault(id, :seen_moving) }
}

fn Machine.fault(self, piece: Int, breach: Breach) -> Fault { Fault { tick: @now, piece, breach } }
