// Builds the collision tables for a pair of pieces.
import ./figure { Figure, Placed }
import ./offsets { meetings, overlaps }
import ./patch
import ./table { Poses, Table }

// Returns the first piece's table for the second, and the second's for the first. Returns none if
// they can never touch.
pub fn between(a: Figure, b: Figure) -> (Table, Table)? {
  is_crossing = (a.right != 0 and b.up != 0) or (a.up != 0 and b.right != 0)
  if not (a.is_turntable or b.is_turntable or is_crossing) { return along_one_axis(a, b) }
  if a.is_turntable and b.is_turntable { return between_turntables(a, b) }
  if a.is_turntable or b.right != 0 {
    (for_b, for_a) = try pose_by_pose(b, a)
    return (for_a, for_b)
  }

  pose_by_pose(a, b)
}

fn along_one_axis(a: Figure, b: Figure) -> (Table, Table)? {
  (travel_a, travel_b) = (travel(a), travel(b))
  (low, high) = (min(travel_a, 0) - max(travel_b, 0), max(travel_a, 0) - min(travel_b, 0))
  found = meetings(a.bodies[0], a.up != 0 or b.up != 0, low, high + 1, b.at_notch(0))
  (for_a, for_b) = (found.poses(direction(a)), found.poses(-direction(b)))
  if for_a.is_empty() { return none }
  slope = direction(a) * direction(b)
  (Table.shifting(for_a, slope), Table.shifting(for_b, slope))
}

fn travel(straight: Figure) -> Int { direction(straight) * (straight.notch_count - 1) }

fn direction(straight: Figure) -> Int {
  if straight.right + straight.up < 0 { -1 } else { 1 }
}

fn between_turntables(a: Figure, b: Figure) -> (Table, Table)? {
  (reach_a, reach_b) = (patch.reach_of(a), patch.reach_of(b))
  near =
    List.filled_by(a.pose_count(), pose => pose).filter(pose => overlaps(a.bodies[pose], reach_b))
  var table = Table(a.pose_count())
  for body in b.bodies {
    blocked: List<Int> = if overlaps(body, reach_a) {
      near.filter(pose => overlaps(a.bodies[pose], body))
    } else {
      []
    }

    table.add_row(blocked.map(pose => Poses { start: pose, end: pose + 1 }))
  }

  with_mirror(table, a, b)
}

fn with_mirror(take table: Table, ours: Figure, theirs: Figure) -> (Table, Table)? {
  if table.is_empty() { return none }
  mirror =
    table.transposed(ours.pose_count(), if theirs.is_turntable { theirs.pose_count() } else { 0 })
  (table, mirror)
}

// The mover isn't a turntable.
fn pose_by_pose(mover: Figure, other: Figure) -> (Table, Table)? {
  var table = Table(0), before = List<Poses>()
  if other.is_turntable {
    for body in other.bodies { table.add_row(blocked_poses(mover, Placed { body })) }
  } else {
    for notch in 0..other.notch_count {
      blocked = blocked_poses(mover, other.at_notch(notch))
      if notch > 0 { table.add_row(before + blocked) }
      table.add_row(blocked)
      before = blocked
    }
  }

  with_mirror(table, mover, other)
}

fn blocked_poses(mover: Figure, obstacle: Placed) -> List<Poses> {
  if not mover.reach.meets(obstacle.bounds()) { return [] }
  (low, high) = (min(travel(mover), 0), max(travel(mover), 0))
  var blocked =
    meetings(mover.bodies[0], mover.up != 0, low, high + 1, obstacle).poses(direction(mover))
  for edit run in blocked {
    run = Poses { start: max(run.start, 0), end: min(run.end, mover.pose_count()) }
  }

  blocked
}
