// Builds the collision tables for a pair of pieces.
//
// It's proved that a table misses no collision. That it marks no others is only tested.
part proofs/collisions

import ./bits
import ./box { Cell }
import ./figure { Figure, Placed }
import ./offsets { colliding_offsets }
import ./stints
import ./table { Poses, Table, has_pose }
import ./track { Track }

// A piece's table for a neighbor marks every pair of poses in which they share a cell.
pub spec fn misses_nothing(table: Table, ours: Figure, theirs: Figure) -> Bool {
  every pose in 0..ours.track.pose_count() {
    every other in 0..theirs.track.pose_count() {
      table.marks(pose, other) or not ours.collides(pose, theirs, other)
    }
  }
}

pub spec fn never_touch(a: Figure, b: Figure) -> Bool {
  every pose in 0..a.track.pose_count() {
    every other in 0..b.track.pose_count() { not a.collides(pose, b, other) }
  }
}

pub spec fn are_tables_of(found: (Table, Table)?, a: Figure, b: Figure) -> Bool {
  (for_a, for_b) = found else return never_touch(a, b) and never_touch(b, a)
  misses_nothing(for_a, a, b) and misses_nothing(for_b, b, a)
}

// Returns the first piece's table for the second, and the second's for the first. Returns none if
// they can never touch.
pub fn between(a: Figure, b: Figure) -> (Table, Table)? {
  claim are_tables_of(result, a, b)

  is_crossing = (a.track.right != 0 and b.track.up != 0) or (a.track.up != 0 and b.track.right != 0)
  if not (a.track.is_turntable or b.track.is_turntable or is_crossing) {
    return along_one_axis(a, b)
  }

  if a.track.is_turntable and b.track.is_turntable { return between_turntables(a, b) }
  if a.track.is_turntable or b.track.right != 0 {
    (for_b, for_a) = try pose_by_pose(b, a)
    return (for_a, for_b)
  }

  pose_by_pose(a, b)
}

fn along_one_axis(a: Figure, b: Figure) -> (Table, Table)? {
  proved require not a.track.is_turntable and not b.track.is_turntable
  proved require (a.track.right == 0 and b.track.right == 0)
    or (a.track.up == 0 and b.track.up == 0)
  claim are_tables_of(result, a, b)

  (travel_a, travel_b) = (travel(a.track), travel(b.track))
  (low, high) = (min(travel_a, 0) - max(travel_b, 0), max(travel_a, 0) - min(travel_b, 0))
  found =
    colliding_offsets(a.bodies[0], a.track.up != 0 or b.track.up != 0, low, high + 1, b.at_notch(0))
  (for_a, for_b) = (found.poses(direction(a.track)), found.poses(-direction(b.track)))
  slope = direction(a.track) * direction(b.track)
  prove every ours in 0..a.track.notch_count {
    every theirs in 0..b.track.notch_count {
      every cell: Cell {
        if a.has_at(ours, cell) and b.has_at(theirs, cell) {
          offsets.has_notch(for_a, ours - slope * theirs)
            and offsets.has_notch(for_b, theirs - slope * ours)
        }
      }
    }
  } by {
    spec (right, up) =
      (a.track.right * ours - b.track.right * theirs, a.track.up * ours - b.track.up * theirs)
    prove offsets.do_meet(a.bodies[0], right, up, b.at_notch(0))
  }

  prove has_notches(for_a, slope, a, b) and has_notches(for_b, slope, b, a)
  if for_a.is_empty() { return none }
  tables = (Table.shifting(for_a, slope), Table.shifting(for_b, slope))
  proof shifting_misses_nothing(tables.0, for_a, slope, a, b)

  // The second table is the first one, seen from the other piece.
  proof shifting_misses_nothing(tables.1, for_b, slope, b, a)
  tables
}

fn travel(straight: Track) -> Int { direction(straight) * (straight.notch_count - 1) }

fn direction(straight: Track) -> Int {
  if straight.right + straight.up < 0 { -1 } else { 1 }
}

fn between_turntables(a: Figure, b: Figure) -> (Table, Table)? {
  proved require a.track.is_turntable and b.track.is_turntable
  claim are_tables_of(result, a, b)

  blocked = stints.colliding_poses(a.bodies, b.bodies, a.reach.common(b.reach))
  var table = Table(a.track)
  for other, row in blocked {
    invariant has_rows(table, a, b, other)

    table.add_row(runs_of(row))
  }

  with_mirror(table, a, b)
}

fn runs_of(row: [u64]) -> List<Poses> {
  claim every pose: Int { has_pose(result, pose) or not bits.is_set(row, pose) }

  var runs = List<Poses>(), start = bits.next_set(row, 0)
  while start < 64 * row.size {
    end = bits.next_clear(row, start)
    runs.push(Poses { start, end })
    start = bits.next_set(row, end)
  }

  runs
}

fn with_mirror(take table: Table, ours: Figure, theirs: Figure) -> (Table, Table)? {
  proved require has_rows(table, ours, theirs, theirs.track.pose_count())
  claim are_tables_of(result, ours, theirs)

  if table.is_empty() { return none }
  mirror = table.transposed(ours.track.pose_count(), theirs.track)
  (table, mirror)
}

fn pose_by_pose(mover: Figure, other: Figure) -> (Table, Table)? {
  proved require not mover.track.is_turntable
  claim are_tables_of(result, mover, other)

  var table = Table(mover.track), before = List<Poses>()
  if other.track.is_turntable {
    for pose, body in other.bodies {
      invariant has_rows(table, mover, other, pose)

      blocked = blocked_poses(mover, Placed { body })
      table.add_row(blocked)
    }
  } else {
    for notch in 0..other.track.notch_count {
      invariant has_rows(table, mover, other, max(2 * notch - 1, 0))
      invariant notch == 0 or is_row(before, mover, other, 2 * notch - 2)

      blocked = blocked_poses(mover, other.at_notch(notch))
      if notch > 0 { table.add_row(before + blocked) }
      table.add_row(blocked)
      before = blocked
    }
  }

  with_mirror(table, mover, other)
}

fn blocked_poses(mover: Figure, obstacle: Placed) -> List<Poses> {
  proved require not mover.track.is_turntable
  claim every pose in 0..mover.track.pose_count() {
    every cell: Cell {
      if mover.has(pose, cell) and obstacle.has(cell) { has_pose(result, pose) }
    }
  }

  if not mover.reach.meets(obstacle.bounds()) { return [] }
  (low, high) = (min(travel(mover.track), 0), max(travel(mover.track), 0))
  found = colliding_offsets(mover.bodies[0], mover.track.up != 0, low, high + 1, obstacle)
  var blocked = found.poses(direction(mover.track))
  prove every notch in 0..mover.track.notch_count {
    every cell: Cell {
      if mover.has_at(notch, cell) and obstacle.has(cell) { offsets.has_notch(blocked, notch) }
    }
  }

  for edit run in blocked {
    run = Poses { start: max(run.start, 0), end: min(run.end, mover.track.pose_count()) }
  }

  blocked
}
