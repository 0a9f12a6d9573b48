// Builds the collision tables for a pair of pieces.
//
// One of them is tried all along its track at once: each pair of strips gives a range of places
// where the two could meet, and only a strip with holes has to be compared cell by cell.
import ./bits
import ./body { Band, Body, Strip }
import ./figure { Figure, Placed }
import ./patch
import ./table { Poses, Table }

// Returns the first piece's table for the second, and the second's for the first. Returns none if
// they can never touch.
pub fn between(a: Figure, b: Figure) -> (Table, Table)? {
  is_crossing = (a.right != 0 and b.up != 0) or (a.up != 0 and b.right != 0)
  if not (a.is_turntable or b.is_turntable or is_crossing) { return along_one_axis(a, b) }
  if a.is_turntable and b.is_turntable { return between_turntables(a, b) }
  if a.is_turntable or b.right != 0 {
    (for_b, for_a) = try pose_by_pose(b, a)
    return (for_a, for_b)
  }

  pose_by_pose(a, b)
}

fn along_one_axis(a: Figure, b: Figure) -> (Table, Table)? {
  (travel_a, travel_b) = (travel(a), travel(b))
  (low, high) = (min(travel_a, 0) - max(travel_b, 0), max(travel_a, 0) - min(travel_b, 0))
  offsets = meetings(a.bodies[0], a.up != 0 or b.up != 0, low, high + 1, b.at_notch(0))
  var for_a = List<Poses>(), for_b = List<Poses>()
  offsets.add_poses(direction(a), edit for_a)
  offsets.add_poses(-direction(b), edit for_b)
  if for_a.is_empty() { return none }
  slope = direction(a) * direction(b)
  (Table.shifting(for_a, slope), Table.shifting(for_b, slope))
}

fn travel(straight: Figure) -> Int { direction(straight) * (straight.notch_count - 1) }

fn direction(straight: Figure) -> Int {
  if straight.right + straight.up < 0 { -1 } else { 1 }
}

fn between_turntables(a: Figure, b: Figure) -> (Table, Table)? {
  (reach_a, reach_b) = (patch.reach_of(a), patch.reach_of(b))
  near =
    List.filled_by(a.pose_count(), pose => pose).filter(pose => overlaps(a.bodies[pose], reach_b))
  var table = Table(a.pose_count())
  for body in b.bodies {
    blocked: List<Int> = if overlaps(body, reach_a) {
      near.filter(pose => overlaps(a.bodies[pose], body))
    } else {
      []
    }

    table.add_row(blocked.map(pose => Poses { start: pose, end: pose + 1 }))
  }

  with_mirror(table, a, b)
}

fn with_mirror(take table: Table, ours: Figure, theirs: Figure) -> (Table, Table)? {
  if table.is_empty() { return none }
  mirror =
    table.transposed(ours.pose_count(), if theirs.is_turntable { theirs.pose_count() } else { 0 })
  (table, mirror)
}

// The mover isn't a turntable.
fn pose_by_pose(mover: Figure, other: Figure) -> (Table, Table)? {
  var table = Table(0), before = List<Poses>()
  if other.is_turntable {
    for body in other.bodies { table.add_row(blocked_poses(mover, Placed { body })) }
  } else {
    for notch in 0..other.notch_count {
      blocked = blocked_poses(mover, other.at_notch(notch))
      if notch > 0 { table.add_row(before + blocked) }
      table.add_row(blocked)
      before = blocked
    }
  }

  with_mirror(table, mover, other)
}

fn blocked_poses(mover: Figure, obstacle: Placed) -> List<Poses> {
  var blocked = List<Poses>()
  if not mover.reach.meets(obstacle.bounds()) { return blocked }
  (low, high) = (min(travel(mover), 0), max(travel(mover), 0))
  meetings(mover.bodies[0], mover.up != 0, low, high + 1, obstacle)
    .add_poses(direction(mover), edit blocked)
  for edit run in blocked {
    run = Poses { start: max(run.start, 0), end: min(run.end, mover.pose_count()) }
  }

  blocked
}

// Some distances from `start` up to `end` that a body might be moved by.
type Offsets { start: Int, end: Int, marked: List<u64> }

fn Offsets.new(start: Int, end: Int) -> Offsets {
  Offsets { start, end, marked: bits.cleared(max(end - start, 0)) }
}

// Both of these leave out any offsets that are out of range.
fn Offsets.mark(edit self, start: Int, end: Int) {
  if max(start, @start) < min(end, @end) {
    bits.fill(edit @marked, max(start, @start) - @start, min(end, @end) - @start)
  }
}

fn Offsets.next_unmarked(self, start: Int) -> Int {
  @start + bits.next_clear(@marked, max(start - @start, 0))
}

// Adds the notch that each offset stands for, and the gaps beside it.
fn Offsets.add_poses(self, direction: Int, edit poses: List<Poses>) {
  bits.each_run(@marked, (start, end) => {
    (a, b) = (direction * (@start + start), direction * (@start + end - 1))
    poses.push(Poses { start: 2 * min(a, b) - 1, end: 2 * max(a, b) + 2 })
  })
}

// Returns which distances from `start` up to `end` would put a body in an obstacle's space, if it
// were moved that far up or right.
fn meetings(body: Body, is_upward: Bool, start: Int, end: Int, obstacle: Placed) -> Offsets {
  (ours, theirs) = (body.bounds, obstacle.bounds())
  (low, high) = if is_upward {
    (theirs.bottom - ours.top + 1, theirs.top - ours.bottom)
  } else {
    (theirs.left - ours.right + 1, theirs.right - ours.left)
  }

  var offsets = Offsets(max(start, low), min(end, high))
  if offsets.start >= offsets.end { return offsets }
  if is_upward {
    mark_upward(edit offsets, body, obstacle)
  } else {
    mark_sideways(edit offsets, body, obstacle)
  }

  offsets
}

fn mark_sideways(edit offsets: Offsets, body: Body, obstacle: Placed) {
  other = obstacle.body
  each_band_pair(body, other, obstacle.up, (ours, theirs) => {
    each_level_pair(body, ours, other, theirs, (a, b) => {
      (start, end) = (b.left + obstacle.right - a.right + 1, b.right + obstacle.right - a.left)
      if a.is_unbroken() and b.is_unbroken() { return offsets.mark(start, end) }
      var offset = offsets.next_unmarked(start)
      while offset < min(end, offsets.end) {
        if strips_meet(body, a, other, b, obstacle.right - offset) {
          offsets.mark(offset, offset + 1)
        }

        offset = offsets.next_unmarked(offset + 1)
      }
    })
  })
}

fn mark_upward(edit offsets: Offsets, body: Body, obstacle: Placed) {
  (other, up) = (obstacle.body, obstacle.up)
  for ours in body.bands {
    for theirs in other.bands_between(
      ours.bottom + offsets.start - up,
      ours.top + offsets.end - 1 - up,
    ) {
      (start, end) = (theirs.bottom + up - ours.top + 1, theirs.top + up - ours.bottom)
      if offsets.next_unmarked(start) >= min(end, offsets.end) { continue }
      each_level_pair(body, ours, other, theirs, (a, b) => {
        if strips_meet(body, a, other, b, obstacle.right) { offsets.mark(start, end) }
      })
    }
  }
}

fn overlaps(body: Body, other: Body) -> Bool {
  if not body.bounds.meets(other.bounds) { return false }
  var is_found = false
  each_band_pair(body, other, 0, (ours, theirs) => {
    if is_found { return }
    each_level_pair(
      body,
      ours,
      other,
      theirs,
      (a, b) => is_found = is_found or strips_meet(body, a, other, b, 0),
    )
  })

  is_found
}

// Calls visit with each band of one body and each of another that share a row, when that's moved
// up.
inline fn each_band_pair(body: Body, other: Body, up: Int, visit: fn(Band, Band)) {
  ours = body.bands_between(other.bounds.bottom + up, other.bounds.top + up)
  theirs = other.bands_between(body.bounds.bottom - up, body.bounds.top - up)
  var i = 0, j = 0
  while i < ours.size and j < theirs.size {
    if ours[i].bottom < theirs[j].top + up and theirs[j].bottom + up < ours[i].top {
      visit(ours[i], theirs[j])
    }

    if ours[i].top < theirs[j].top + up { i += 1 } else { j += 1 }
  }
}

// Calls visit with each strip of one band and each of another that share a depth.
inline fn each_level_pair(
  body: Body,
  band: Band,
  other: Body,
  other_band: Band,
  visit: fn(Strip, Strip),
) {
  (ours, theirs) = (body.strips(band), other.strips(other_band))
  var i = 0, j = 0
  while i < ours.size and j < theirs.size {
    if ours[i].front < theirs[j].back and theirs[j].front < ours[i].back {
      visit(ours[i], theirs[j])
    }

    if ours[i].back < theirs[j].back { i += 1 } else { j += 1 }
  }
}

// Whether two strips have a cell at the same x, when the second is moved right.
fn strips_meet(body: Body, a: Strip, other: Body, b: Strip, right: Int) -> Bool {
  for x in max(a.left, b.left + right)..min(a.right, b.right + right) by 64 {
    if body.cells(a, x) & other.cells(b, x - right) != 0 { return true }
  }

  false
}
