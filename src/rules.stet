// The rules in NOTES.md, as claims state them: what some cues do at each tick, and what they may
// never do. None of this is built into the program.
import ./box { Cell }
import ./clutches { Cue }
import ./moves { Move }
import ./rig { Rig }
import ./theater

// Some cues, in order of their starts, and the notches that the pieces are at before them.
pub spec data Plot { rig: Rig, notches: [Int], cues: [Cue] }

// Only a cue that's refused can name a piece that isn't there.
pub spec fn Plot.pace(self, move: Move) -> Int { @rig.theater.pieces.get(move.piece)?.pace else 1 }

// The ticks at which a cue's piece starts and stops, and at which its clutch has let go.
pub spec fn Plot.engaged(self, cue: Cue) -> Int { cue.start + @rig.theater.clutch_ticks }

pub spec fn Plot.stopped(self, cue: Cue) -> Int {
  @engaged(cue) + cue.move.step_count() * @pace(cue.move)
}

pub spec fn Plot.released(self, cue: Cue) -> Int { @stopped(cue) + @rig.theater.clutch_ticks }

// Where one cue has its piece at a tick.
pub spec fn Plot.pose_by(self, cue: Cue, tick: Int) -> Int {
  piece = @rig.theater.pieces.get(cue.move.piece) else return 0
  if tick < @engaged(cue) { return 2 * cue.move.origin }
  if tick >= @stopped(cue) { return cue.move.last_pose(piece) }
  cue.move.pose_in(piece, (tick - @engaged(cue)) / piece.pace)
}

// Where the first few cues have a piece at a tick. It's the last one to engage it that counts.
pub spec fn Plot.pose_after(self, count: Int, id: Int, tick: Int) -> Int {
  decreases count

  if count <= 0 { return 2 * (@notches.get(id) else 0) }
  if @cues.get(count - 1) is some(cue) and cue.move.piece == id and @engaged(cue) <= tick {
    return @pose_by(cue, tick)
  }

  @pose_after(count - 1, id, tick)
}

pub spec fn Plot.pose(self, id: Int, tick: Int) -> Int { @pose_after(@cues.size, id, tick) }

pub spec fn Plot.poses(self, tick: Int) -> [Int] {
  claim result.size == @rig.theater.pieces.size
  claim every id in 0..result.size { result[id] == @pose(id, tick) }

  range_list(0, @rig.theater.pieces.size).map(id => @pose(id, tick))
}

// Rule 1: a piece has no cell that another has too.
pub spec fn is_clear(rig: Rig, poses: [Int], id: Int) -> Bool {
  pose = poses.get(id) else return false
  every other in 0..poses.size {
    every cell: Cell {
      other == id or not (rig.has(id, pose, cell) and rig.has(other, poses[other], cell))
    }
  }
}

pub spec fn is_uncrowded(rig: Rig, notches: [Int]) -> Bool {
  every id in 0..notches.size {
    every other in 0..notches.size {
      every cell: Cell {
        other == id
          or not (rig.has(id, 2 * notches[id], cell) and rig.has(other, 2 * notches[other], cell))
      }
    }
  }
}

// Rule 3: each cell of a secret piece that's moving is out of the audience's sight.
pub spec fn is_discreet(rig: Rig, poses: [Int], id: Int) -> Bool {
  pose = poses.get(id) else return false
  piece = rig.theater.pieces.get(id) else return false
  not piece.is_secret
    or every cell: Cell { not rig.has(id, pose, cell) or is_unseen(rig, poses, cell) }
}

// Nobody sees a cell, from straight in front or from any of the seats.
pub spec fn is_unseen(rig: Rig, poses: [Int], cell: Cell) -> Bool {
  every viewer in 0..=rig.theater.seats.size { is_unseen_from(rig, poses, viewer, cell) }
}

// A cell is under the floor, appears outside the opening, is behind the closed curtain, or is
// hidden by one piece that's standing still.
pub spec fn is_unseen_from(rig: Rig, poses: [Int], viewer: Int, cell: Cell) -> Bool {
  not rig.is_framed(viewer, cell)
    or poses.get(theater.curtain) == 2 * rig.theater.height
    or any id in 0..poses.size {
      not is_moving(poses[id]) and rig.hides(viewer, id, poses[id].floor_div(2), cell)
    }
}

pub spec fn is_moving(pose: Int) -> Bool { pose.floor_mod(2) == 1 }

pub spec fn Plot.is_safe_at(self, tick: Int) -> Bool {
  every id in 0..@rig.theater.pieces.size {
    is_clear(@rig, @poses(tick), id)
      and (not is_moving(@pose(id, tick)) or is_discreet(@rig, @poses(tick), id))
  }
}

pub spec fn Plot.is_safe_through(self, last_tick: Int) -> Bool {
  every tick: Int { tick > last_tick or @is_safe_at(tick) }
}

// Rule 2: a cue's motor reaches its piece, and each earlier cue has let go of them both.
pub spec fn Plot.has_own_motor(self, index: Int) -> Bool {
  cue = @cues.get(index) else return false
  piece = @rig.theater.pieces.get(cue.move.piece) else return false
  piece.motors.has(cue.motor) and every earlier in 0..index {
    if @cues[earlier].motor == cue.motor or @cues[earlier].move.piece == cue.move.piece {
      @released(@cues[earlier]) <= cue.start
    }
  }
}

// A cue takes its piece from where it's standing, and keeps it on its track.
pub spec fn Plot.follows_track(self, index: Int) -> Bool {
  cue = @cues.get(index) else return false
  piece = @rig.theater.pieces.get(cue.move.piece) else return false
  @pose_after(index, cue.move.piece, cue.start) == 2 * cue.move.origin and cue.move.is_within(piece)
}

pub spec fn Plot.keeps_rules(self) -> Bool {
  (every index in 0..@cues.size { @has_own_motor(index) and @follows_track(index) })
    and every tick: Int { @is_safe_at(tick) }
}

// From this tick on, every clutch has let go and every piece stands at one of these notches.
pub spec fn Plot.has_set(self, notches: [Int], by_tick: Int) -> Bool {
  (every cue in @cues { @released(cue) <= by_tick }) and every id in 0..notches.size {
    every tick: Int { tick < by_tick or @pose(id, tick) == 2 * notches[id] }
  }
}

pub proof fn clear_by_tables(built: Rig, poses: [Int], id: Int) {
  require 0 <= id < poses.size
  require every it in built.neighbors_of(id) {
    poses.get(it.piece) is some(other) and not it.table.marks(poses[id], other)
  }

  claim is_clear(built, poses, id)
}
