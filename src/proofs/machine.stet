// How a machine's state answers to its plot. Only the proofs in machine.stet use these.
part of machine

// Nothing that the clutches do changes these.
spec fn Machine.is_like(self, other: Machine) -> Bool {
  identical(@plot(), other.plot())
    and @safe_until == other.safe_until
    and @is_doomed == other.is_doomed
}

// Nothing has to be done or checked before this tick.
spec fn Machine.is_due(self, tick: Int) -> Bool {
  @now < tick <= @safe_until + 1
    and tick < Int.max_value()
    and (@begun >= @cues.size or tick <= @cues[@begun].start)
}

spec fn Machine.holds(self, motor: Int, id: Int) -> Bool {
  @clutches.cues.get(motor) is some(some(cue)) and cue.move.piece == id
}

spec fn Machine.is_idle(self, id: Int) -> Bool {
  not (@holds(0, id) or @holds(1, id) or @holds(2, id))
}

// The cues that have begun kept the rules for motors and tracks, and the clutches and the idle
// pieces account for all that those will do from now on. This still holds once `now` has gone on.
spec fn Machine.is_following(self) -> Bool {
  @stage.poses.size == @stage.rig.theater.pieces.size
    and @now >= 0
    and @begun <= @cues.size
    and is_in_order(@cues)
    and (every index in 0..@begun { @is_accounted_for(index) })
    and (every motor in 0..3 {
      @clutches.cues[motor] is not some(cue) or @is_in_charge(cue, motor)
    })
    and every id in 0..@stage.poses.size { not @is_idle(id) or @stays(id) }
}

spec fn is_in_order(cues: [Cue]) -> Bool {
  every later in 0..cues.size {
    every earlier in 0..later { cues[earlier].start <= cues[later].start }
  }
}

spec fn Machine.is_accounted_for(self, index: Int) -> Bool {
  @plot().has_own_motor(index)
    and @plot().follows_track(index)
    and @cues.get(index) is some(cue)
    and (@clutches.cues[Int(cue.motor)] == cue or @plot().released(cue) <= @now)
}

spec fn Machine.is_in_charge(self, cue: Cue, motor: Int) -> Bool {
  id = cue.move.piece
  Int(cue.motor) == motor
    and @stage.rig.theater.pieces.get(id) is some(piece)
    and cue.move.is_within(piece)
    and (@now >= @plot().engaged(cue) or @stage.poses.get(id) == 2 * cue.move.origin)
    and every tick: Int {
      tick < @now - 1 or @plot().pose_after(@begun, id, tick) == @plot().pose_by(cue, tick)
    }
}

spec fn Machine.stays(self, id: Int) -> Bool {
  @stage.poses.get(id) is some(pose) and not rules.is_moving(pose) and every tick: Int {
    tick < @now - 1 or @plot().pose_after(@begun, id, tick) == pose
  }
}

// A motor's piece has been brought up to now.
spec fn Machine.has_driven(self, motor: Int) -> Bool {
  @clutches.cues.get(motor) is not some(some(cue))
    or (@now < @plot().released(cue)
      and @stage.poses.get(cue.move.piece) == @plot().pose_by(cue, @now))
}

spec fn Machine.is_current(self) -> Bool {
  @is_following() and @has_driven(0) and @has_driven(1) and @has_driven(2)
}

// No piece starts or stops after now and up to this tick.
spec fn Machine.is_steady(self, until: Int) -> Bool {
  @now <= until
    and (@begun >= @cues.size or until < @plot().engaged(@cues[@begun]))
    and every motor in 0..3 {
      if @clutches.cues[motor] is some(cue) {
        not @now < @plot().engaged(cue) <= until and not @now < @plot().stopped(cue) <= until
      }
    }
}

proof fn only_begun_cues_count(machine: Machine, id: Int, until: Int) {
  require machine.is_current() and machine.is_steady(until)
  claim every tick in machine.now - 1..=until {
    machine.plot().pose(id, tick) == machine.plot().pose_after(machine.begun, id, tick)
  }
}

spec fn Machine.step_at(self, stretch: Stretch, tick: Int) -> Int {
  pace = @plot().pace(stretch.move)
  (tick - stretch.step_end + pace) / pace
}

// Up to a tick, a stretch has all that its piece does.
spec fn Machine.follows(self, stretch: Stretch, until: Int) -> Bool {
  id = stretch.move.piece
  @stage.rig.theater.pieces.get(id) is some(piece)
    and stretch.move.is_within(piece)
    and @now < stretch.step_end <= @now + piece.pace
    and every tick in @now..=until {
      0 <= @step_at(stretch, tick) < stretch.move.step_count()
        and @plot().pose(id, tick) == stretch.move.pose_in(piece, @step_at(stretch, tick))
    }
}

spec fn Machine.stands(self, id: Int, until: Int) -> Bool {
  @stage.poses.get(id) is some(pose)
    and not rules.is_moving(pose)
    and every tick in @now..=until { @plot().pose(id, tick) == pose }
}

spec fn Machine.is_stretch_of(self, motor: Int, found: Stretch?, until: Int) -> Bool {
  some(some(cue)) = @clutches.cues.get(motor) else return found is none
  stretch = found else return @stands(cue.move.piece, until)
  stretch.move.piece == cue.move.piece
    and @follows(stretch, until)
    and rules.is_moving(@stage.poses.get(cue.move.piece) else 0)
}

// Up to a tick, each piece stands where it is now, or else follows one of the stretches.
spec fn Machine.is_foretold(self, stretches: [Stretch?; 3], until: Int) -> Bool {
  @stage.poses.size == @stage.rig.theater.pieces.size and every id in 0..@stage.poses.size {
    if rules.is_moving(@stage.poses[id]) {
      any motor in 0..3 {
        stretches[motor] is some(it) and it.move.piece == id and @follows(it, until)
      }
    } else {
      @stands(id, until)
    }
  }
}

spec fn Machine.is_safe_for(self, id: Int, until: Int) -> Bool {
  every tick in @now..=until {
    rules.is_clear(@stage.rig, @plot().poses(tick), id)
      and rules.is_discreet(@stage.rig, @plot().poses(tick), id)
  }
}

spec fn Machine.has_stopped_clear(self, motor: Int) -> Bool {
  @clutches.cues.get(motor) is not some(some(cue))
    or @plot().stopped(cue) != @now
    or rules.is_clear(@stage.rig, @stage.poses, cue.move.piece)
}

// Of two pieces that stand still, one has just stopped, or else both stood there a tick ago.
proof fn the_rest_stay_safe(machine: Machine, stretches: [Stretch?; 3], until: Int) {
  spec (plot, poses) = (machine.plot(), machine.stage.poses)

  require machine.is_current()
    and machine.is_steady(until)
    and machine.is_foretold(stretches, until)
  require plot.is_safe_at(machine.now - 1)
  require every motor in 0..3 { machine.has_stopped_clear(motor) }
  require every motor in 0..3 {
    stretches[motor] is not some(it) or machine.is_safe_for(it.move.piece, until)
  }

  claim every tick in machine.now..=until { plot.is_safe_at(tick) }

  prove every id in 0..poses.size {
    rules.is_moving(poses[id])
      or rules.is_clear(plot.rig, poses, id)
      or plot.pose(id, machine.now - 1) == poses[id]
  } by {
    only_begun_cues_count(machine, id, until)
    prove if machine.is_idle(id) { plot.pose(id, machine.now - 1) == poses[id] }
    prove every motor in 0..3 {
      if machine.clutches.cues[motor] is some(cue)
          and cue.move.piece == id
          and not rules.is_moving(poses[id])
          and plot.stopped(cue) != machine.now {
        plot.pose_by(cue, machine.now - 1) == poses[id]
          and plot.pose(id, machine.now - 1) == poses[id]
      }
    }
  }

  prove every tick in machine.now..=until {
    every id in 0..poses.size { rules.is_clear(plot.rig, plot.poses(tick), id) }
  } by {
    pairs_stay_clear(plot.rig, plot.poses(machine.now - 1), poses, plot.poses(tick), id)
  }
}

proof fn pairs_stay_clear(rig: Rig, before: [Int], now: [Int], later: [Int], piece: Int) {
  require before.size == now.size, now.size == later.size, 0 <= piece < now.size
  require every id in 0..now.size { rules.is_clear(rig, before, id) }
  require every id in 0..now.size {
    rules.is_clear(rig, later, id)
      or (later[id] == now[id] and (before[id] == now[id] or rules.is_clear(rig, now, id)))
  }

  claim rules.is_clear(rig, later, piece)
}

proof fn starts_safe(plot: Plot) {
  require rules.is_uncrowded(plot.rig, plot.notches), plot.notches.size == plot.rig.piece_count()
  require every cue in plot.cues { cue.start > 0 }
  claim plot.is_safe_through(0)

  prove every tick: Int {
    every id in 0..plot.notches.size {
      if tick <= 0 { plot.pose(id, tick) == 2 * plot.notches[id] }
    }
  }
}

// Nothing moves once every cue has let go.
proof fn ends_safe(machine: Machine) {
  spec plot = machine.plot()

  require machine.is_faithful(), not machine.is_doomed, machine.begun == machine.cues.size
  require every motor in 0..3 { machine.clutches.cues[motor] is none }

  claim every tick: Int { plot.is_safe_at(tick) } by {
    if tick > machine.now {
      prove plot.poses(tick) == plot.poses(machine.now) and plot.is_safe_at(machine.now)
    }
  }
}

// What hides a cell now stands still for as long as the stretches last.
proof fn stays_unseen(machine: Machine, stretches: [Stretch?; 3], until: Int) {
  require machine.is_foretold(stretches, until)
  claim every tick in machine.now..=until {
    every cell: Cell {
      if rules.is_unseen(machine.stage.rig, machine.stage.poses, cell) {
        rules.is_unseen(machine.stage.rig, machine.plot().poses(tick), cell)
      }
    }
  }
}

spec fn Machine.keeps_clear(self, ours: Stretch, neighbor: Neighbor, until: Int) -> Bool {
  every tick in @now..=until {
    not neighbor.table.marks(
      @plot().pose(ours.move.piece, tick),
      @plot().pose(neighbor.piece, tick),
    )
  }
}

// Both are in their first steps now, and the table is theirs.
spec fn Machine.can_compare(self, ours: Stretch, theirs: Stretch, table: Table) -> Bool {
  @now < ours.step_end <= @now + @plot().pace(ours.move)
    and @now < theirs.step_end <= @now + @plot().pace(theirs.move)
    and @stage.rig.theater.pieces.get(ours.move.piece) is some(piece)
    and @stage.rig.theater.pieces.get(theirs.move.piece) is some(other)
    and (table.slope == 0 or (piece.travel is not :turn(_) and other.travel is not :turn(_)))
}

// Whether two steps are made at the same time, and in poses that collide.
spec fn Machine.meet_in(
  self,
  ours: Stretch,
  step: Int,
  theirs: Stretch,
  other_step: Int,
  table: Table,
) -> Bool {
  piece = @stage.rig.theater.pieces.get(ours.move.piece) else return false
  other = @stage.rig.theater.pieces.get(theirs.move.piece) else return false
  (end, other_end) = (ours.step_end + step * piece.pace, theirs.step_end + other_step * other.pace)
  end - piece.pace < other_end
    and other_end - other.pace < end
    and table.marks(ours.move.pose_in(piece, step), theirs.move.pose_in(other, other_step))
}

// Two that keep in step along one axis only repeat the distances of their first two steps.
proof fn never_meet_in_step(machine: Machine, ours: Stretch, theirs: Stretch, table: Table) {
  require machine.can_compare(ours, theirs, table)
  require machine.plot().pace(ours.move) == machine.plot().pace(theirs.move)
  require table.drift(theirs.move, ours.move) > 0
  require every a in 0..min(ours.move.step_count(), 2) {
    every b in 0..theirs.move.step_count() { not machine.meet_in(ours, a, theirs, b, table) }
  }

  claim every a in 0..ours.move.step_count() {
    every b in 0..theirs.move.step_count() { not machine.meet_in(ours, a, theirs, b, table) }
  } by {
    if a >= 2 and machine.meet_in(ours, a, theirs, b, table) {
      prove a - 1 <= b <= a + 1
      prove machine.meet_in(ours, 1, theirs, b - a + 1, table)
    }
  }
}
