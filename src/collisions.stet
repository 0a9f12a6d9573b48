// Builds the collision tables for a pair of pieces.
//
// One of them is tried all along its track at once: each pair of strips gives a range of places
// where the two could meet, and only a strip with holes has to be compared cell by cell.
import ./bits
import ./body { Band, Body, Strip }
import ./figure { Figure, Placed }
import ./table { Poses, Table }

// Returns the first piece's table for the second, and the second's for the first. Returns none if
// they can never touch.
pub fn between(a: Figure, b: Figure) -> (Table, Table)? {
  is_crossing = (a.right != 0 and b.up != 0) or (a.up != 0 and b.right != 0)
  if not (a.is_turntable or b.is_turntable or is_crossing) { return along_one_axis(a, b) }
  if a.is_turntable or b.right != 0 {
    (for_b, for_a) = try pose_by_pose(b, a)
    return (for_a, for_b)
  }

  pose_by_pose(a, b)
}

fn along_one_axis(a: Figure, b: Figure) -> (Table, Table)? {
  (travel_a, travel_b) = (travel(a), travel(b))
  (low, high) = (min(travel_a, 0) - max(travel_b, 0), max(travel_a, 0) - min(travel_b, 0))
  offsets = meetings(a.bodies[0], a.up != 0 or b.up != 0, low, high + 1, b.at_notch(0))
  var for_a = List<Poses>(), for_b = List<Poses>()
  offsets.add_poses(direction(a), edit for_a)
  offsets.add_poses(-direction(b), edit for_b)
  if for_a.is_empty() { return none }
  slope = direction(a) * direction(b)
  (Table.shifting(for_a, slope), Table.shifting(for_b, slope))
}

fn travel(straight: Figure) -> Int { direction(straight) * (straight.notch_count - 1) }

fn direction(straight: Figure) -> Int {
  if straight.right + straight.up < 0 { -1 } else { 1 }
}

fn circle(figure: Figure) -> Int {
  if figure.is_turntable { figure.pose_count() } else { 0 }
}

fn pose_by_pose(mover: Figure, other: Figure) -> (Table, Table)? {
  var table = Table(circle(mover)), before = List<Poses>()
  if other.is_turntable {
    for body in other.bodies { table.add_row(blocked_poses(mover, Placed { body })) }
  } else {
    for notch in 0..other.notch_count {
      blocked = blocked_poses(mover, other.at_notch(notch))
      if notch > 0 { table.add_row(before + blocked) }
      table.add_row(blocked)
      before = blocked
    }
  }

  if table.is_empty() { return none }
  mirror = table.transposed(mover.pose_count(), circle(other))
  (table, mirror)
}

fn blocked_poses(mover: Figure, obstacle: Placed) -> List<Poses> {
  var blocked = List<Poses>()
  if not mover.reach.meets(obstacle.bounds()) { return blocked }
  if mover.is_turntable {
    for pose, body in mover.bodies {
      if not body.bounds.meets(obstacle.bounds()) { continue }
      if meetings(body, false, 0, 1, obstacle).has(0) {
        blocked.push(Poses { start: pose, end: pose + 1 })
      }
    }

    return blocked
  }

  (low, high) = (min(travel(mover), 0), max(travel(mover), 0))
  meetings(mover.bodies[0], mover.up != 0, low, high + 1, obstacle)
    .add_poses(direction(mover), edit blocked)
  for edit run in blocked {
    run = Poses { start: max(run.start, 0), end: min(run.end, mover.pose_count()) }
  }

  blocked
}

// Some distances from `start` up to `end` that a body might be moved by.
type Offsets { start: Int, end: Int, marked: List<u64> }

fn Offsets.new(start: Int, end: Int) -> Offsets {
  Offsets { start, end, marked: bits.cleared(max(end - start, 0)) }
}

fn Offsets.has(self, offset: Int) -> Bool {
  @start <= offset < @end and bits.has(@marked, offset - @start)
}

// Both of these leave out any offsets that are out of range.
fn Offsets.mark(edit self, start: Int, end: Int) {
  if max(start, @start) < min(end, @end) {
    bits.fill(edit @marked, max(start, @start) - @start, min(end, @end) - @start)
  }
}

fn Offsets.next_unmarked(self, start: Int) -> Int {
  @start + bits.next_clear(@marked, max(start - @start, 0))
}

// Adds the notch that each offset stands for, and the gaps beside it.
fn Offsets.add_poses(self, direction: Int, edit poses: List<Poses>) {
  bits.each_run(@marked, (start, end) => {
    (a, b) = (direction * (@start + start), direction * (@start + end - 1))
    poses.push(Poses { start: 2 * min(a, b) - 1, end: 2 * max(a, b) + 2 })
  })
}

// Returns which distances from `start` up to `end` would put a body in an obstacle's space, if it
// were moved that far up or right.
fn meetings(body: Body, is_upward: Bool, start: Int, end: Int, obstacle: Placed) -> Offsets {
  (ours, theirs) = (body.bounds, obstacle.bounds())
  (low, high) = if is_upward {
    (theirs.bottom - ours.top + 1, theirs.top - ours.bottom)
  } else {
    (theirs.left - ours.right + 1, theirs.right - ours.left)
  }

  var offsets = Offsets(max(start, low), min(end, high))
  if offsets.start >= offsets.end { return offsets }
  if is_upward {
    mark_upward(edit offsets, body, obstacle)
  } else {
    mark_sideways(edit offsets, body, obstacle)
  }

  offsets
}

fn mark_sideways(edit offsets: Offsets, body: Body, obstacle: Placed) {
  (other, up) = (obstacle.body, obstacle.up)
  ours = body.bands_between(other.bounds.bottom + up, other.bounds.top + up)
  theirs = other.bands_between(body.bounds.bottom - up, body.bounds.top - up)
  var i = 0, j = 0
  while i < ours.size and j < theirs.size {
    if ours[i].bottom < theirs[j].top + up and theirs[j].bottom + up < ours[i].top {
      each_level_pair(body, ours[i], other, theirs[j], (a, b) => {
        (start, end) = (b.left + obstacle.right - a.right + 1, b.right + obstacle.right - a.left)
        if a.is_unbroken() and b.is_unbroken() { return offsets.mark(start, end) }
        var offset = offsets.next_unmarked(start)
        while offset < min(end, offsets.end) {
          if strips_meet(body, a, other, b, obstacle.right - offset) {
            offsets.mark(offset, offset + 1)
          }

          offset = offsets.next_unmarked(offset + 1)
        }
      })
    }

    if ours[i].top < theirs[j].top + up { i += 1 } else { j += 1 }
  }
}

fn mark_upward(edit offsets: Offsets, body: Body, obstacle: Placed) {
  (other, up) = (obstacle.body, obstacle.up)
  for ours in body.bands {
    for theirs in other.bands_between(
      ours.bottom + offsets.start - up,
      ours.top + offsets.end - 1 - up,
    ) {
      (start, end) = (theirs.bottom + up - ours.top + 1, theirs.top + up - ours.bottom)
      if offsets.next_unmarked(start) >= min(end, offsets.end) { continue }
      each_level_pair(body, ours, other, theirs, (a, b) => {
        if strips_meet(body, a, other, b, obstacle.right) { offsets.mark(start, end) }
      })
    }
  }
}

// Calls visit with each strip of one band and each of another that share a depth.
inline fn each_level_pair(
  body: Body,
  band: Band,
  other: Body,
  other_band: Band,
  visit: fn(Strip, Strip),
) {
  (ours, theirs) = (body.strips(band), other.strips(other_band))
  var i = 0, j = 0
  while i < ours.size and j < theirs.size {
    if ours[i].front < theirs[j].back and theirs[j].front < ours[i].back {
      visit(ours[i], theirs[j])
    }

    if ours[i].back < theirs[j].back { i += 1 } else { j += 1 }
  }
}

// Whether two strips have a cell at the same x, when the second is moved right.
fn strips_meet(body: Body, a: Strip, other: Body, b: Strip, right: Int) -> Bool {
  for x in max(a.left, b.left + right)..min(a.right, b.right + right) by 64 {
    if body.cells(a, x) & other.cells(b, x - right) != 0 { return true }
  }

  false
}
