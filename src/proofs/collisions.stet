// What the proofs in collisions.stet keep track of.
part of collisions

// The runs have each of our notches that collides with one of theirs, less the way that they've
// gone.
spec fn has_notches(blocked: [Poses], slope: Int, ours: Figure, theirs: Figure) -> Bool {
  every notch in 0..ours.track.notch_count {
    every other in 0..theirs.track.notch_count {
      every cell: Cell {
        if ours.has_at(notch, cell) and theirs.has_at(other, cell) {
          offsets.has_notch(blocked, notch - slope * other)
        }
      }
    }
  }
}

proof fn shifting_misses_nothing(
  table: Table,
  blocked: [Poses],
  slope: Int,
  ours: Figure,
  theirs: Figure,
) {
  require not ours.track.is_turntable and not theirs.track.is_turntable
  require has_notches(blocked, slope, ours, theirs) and table.shifts(blocked, slope)
  claim misses_nothing(table, ours, theirs)

  prove every pose in 0..ours.track.pose_count() {
    every other in 0..theirs.track.pose_count() {
      every cell: Cell {
        if ours.has(pose, cell) and theirs.has(other, cell) { table.marks(pose, other) }
      }
    }
  } by {
    spec notch = if ours.has_at(pose / 2, cell) { pose / 2 } else { (pose + 1) / 2 }
    spec other_notch = if theirs.has_at(other / 2, cell) { other / 2 } else { (other + 1) / 2 }
    prove offsets.has_notch(blocked, notch - slope * other_notch)
  }
}

// The runs have each of our poses that collides with one of theirs.
spec fn is_row(blocked: [Poses], ours: Figure, theirs: Figure, other: Int) -> Bool {
  every pose in 0..ours.track.pose_count() {
    has_pose(blocked, pose) or not ours.collides(pose, theirs, other)
  }
}

spec fn has_rows(table: Table, ours: Figure, theirs: Figure, count: Int) -> Bool {
  table.slope == 0 and table.row_count() == count and every other in 0..count {
    every pose in 0..ours.track.pose_count() {
      table.row_marks(other, pose) or not ours.collides(pose, theirs, other)
    }
  }
}
