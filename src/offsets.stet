// Finds how far a body could be moved right or up to be in an obstacle's space.
//
// It's tried all along its track at once: each pair of strips gives a range of places where the two
// could meet, and only a strip with holes has to be compared cell by cell.
part proofs/offsets

import ./bits
import ./body { Band, Body, Strip }
import ./box { Cell }
import ./figure { Placed }
import ./pairs
import ./table { Poses }

// Whether a body that's moved by some cells shares one with an obstacle.
pub spec fn do_meet(body: Body, right: Int, up: Int, obstacle: Placed) -> Bool {
  any cell: Cell { body.has(cell) and obstacle.has(cell.shifted(right, up)) }
}

// Some distances from `start` up to `end` that a body might be moved by.
pub type Offsets { start: Int, end: Int, marked: List<u64> }
  claim 64 * @marked.size >= @end - @start

pub spec fn Offsets.has(self, offset: Int) -> Bool { bits.is_set(@marked, offset - @start) }

fn Offsets.new(start: Int, end: Int) -> Offsets {
  Offsets { start, end, marked: bits.cleared(max(end - start, 0)) }
}

// Both of these leave out any offsets that are out of range.
fn Offsets.mark(edit self, start: Int, end: Int) {
  claim @has_grown_from(old self) and every offset in start..end { @covers(offset) }

  if max(start, @start) < min(end, @end) {
    bits.fill(edit @marked, max(start, @start) - @start, min(end, @end) - @start)
  }
}

fn Offsets.next_unmarked(self, start: Int) -> Int {
  claim every offset in start..result { @covers(offset) }

  @start + bits.next_clear(@marked, max(start - @start, 0))
}

pub spec fn has_notch(runs: [Poses], notch: Int) -> Bool {
  any run in runs { run.start < 2 * notch and 2 * notch + 1 < run.end }
}

// Returns the notch that each offset stands for, and the gaps beside it.
pub fn Offsets.poses(self, direction: Int) -> List<Poses> {
  claim every notch: Int {
    if (direction == 1 or direction == -1) and @has(direction * notch) { has_notch(result, notch) }
  }

  var poses = List<Poses>(), start = bits.next_set(@marked, 0)
  while start < 64 * @marked.size {
    invariant every notch: Int {
      if (direction == 1 or direction == -1)
          and @has(direction * notch)
          and direction * notch < @start + start {
        has_notch(poses, notch)
      }
    }

    end = bits.next_clear(@marked, start)
    (a, b) = (direction * (@start + start), direction * (@start + end - 1))
    poses.push(Poses { start: 2 * min(a, b) - 1, end: 2 * max(a, b) + 2 })
    start = bits.next_set(@marked, end)
  }

  poses
}

// Returns which distances from `start` up to `end` would put a body in an obstacle's space, if it
// were moved that far up or right.
pub fn colliding_offsets(
  body: Body,
  is_upward: Bool,
  start: Int,
  end: Int,
  obstacle: Placed,
) -> Offsets {
  claim every offset in start..end {
    result.has(offset)
      or not do_meet(
        body,
        if is_upward { 0 } else { offset },
        if is_upward { offset } else { 0 },
        obstacle,
      )
  }

  (ours, theirs) = (body.bounds, obstacle.bounds())
  (low, high) = if is_upward {
    (theirs.bottom - ours.top + 1, theirs.top - ours.bottom)
  } else {
    (theirs.left - ours.right + 1, theirs.right - ours.left)
  }

  var offsets = Offsets(max(start, low), min(end, high))
  if offsets.start >= offsets.end { return offsets }
  if is_upward {
    offsets.mark_upward(body, obstacle)
  } else {
    offsets.mark_sideways(body, obstacle)
  }

  offsets
}

fn Offsets.mark_sideways(edit self, body: Body, obstacle: Placed) {
  claim @has_grown_from(old self)
  claim every offset in @start..@end { @has(offset) or not do_meet(body, offset, 0, obstacle) } by {
    meeting_is_in_bands(body, offset, 0, obstacle)
  }

  var rest = pairs.of_bands(body, obstacle.body, obstacle.up)
  spec all = rest
  while rest.next() is some((ours, theirs)) {
    invariant every a: Band {
      every b: Band {
        if rest.has(a, b) {
          all.has(a, b)
        } else {
          not all.has(a, b) or @has_bands(body, a, obstacle, b)
        }
      }
    }

    @mark_bands(body, ours, obstacle, theirs)
  }
}

inline fn Offsets.mark_bands(edit self, body: Body, ours: Band, obstacle: Placed, theirs: Band) {
  proved require body.bands.has(ours) and obstacle.body.bands.has(theirs)
  claim @has_grown_from(old self) and @has_bands(body, ours, obstacle, theirs)

  var rest = pairs.of_strips(body, ours, obstacle.body, theirs)
  spec all = rest
  while rest.next() is some((near, far)) {
    invariant every a: Strip {
      every b: Strip {
        if rest.has(a, b) {
          all.has(a, b)
        } else {
          not all.has(a, b) or @has_strips(body, a, obstacle, b, @end)
        }
      }
    }

    @mark_strips(body, near, obstacle, far)
  }
}

inline fn Offsets.mark_strips(edit self, body: Body, a: Strip, obstacle: Placed, b: Strip) {
  proved require body.owns(a) and obstacle.body.owns(b)
  claim @has_grown_from(old self) and @has_strips(body, a, obstacle, b, @end)

  (start, end) = (b.left + obstacle.right - a.right + 1, b.right + obstacle.right - a.left)
  if a.is_unbroken() and b.is_unbroken() { return @mark(start, end) }
  var offset = @next_unmarked(start)
  while offset < min(end, @end) {
    if strips_meet(body, a, obstacle.body, b, obstacle.right - offset) { @mark(offset, offset + 1) }
    offset = @next_unmarked(offset + 1)
  }
}

fn Offsets.mark_upward(edit self, body: Body, obstacle: Placed) {
  claim @has_grown_from(old self)
  claim every offset in @start..@end { @has(offset) or not do_meet(body, 0, offset, obstacle) } by {
    // Two bodies meet only where two of their bands do.
    meeting_is_in_bands(body, 0, offset, obstacle)
  }

  for at, ours in body.bands {
    invariant every passed in 0..at {
      @has_passing(body, body.bands[passed], obstacle, obstacle.body.bands)
    }

    @mark_passing(body, ours, obstacle)
  }
}

inline fn Offsets.mark_passing(edit self, body: Body, ours: Band, obstacle: Placed) {
  proved require body.bands.has(ours)
  claim @has_grown_from(old self) and @has_passing(body, ours, obstacle, obstacle.body.bands)

  (other, up) = (obstacle.body, obstacle.up)
  near = other.bands_between(ours.bottom + @start - up, ours.top + @end - 1 - up)
  for at, theirs in near {
    invariant @has_grown_from(old self) and @has_passing(body, ours, obstacle, near[..at])

    (start, end) = (theirs.bottom + up - ours.top + 1, theirs.top + up - ours.bottom)
    if @next_unmarked(start) >= min(end, @end) { continue }
    if bands_meet(body, ours, other, theirs, obstacle.right) { @mark(start, end) }
  }
}

inline fn bands_meet(body: Body, ours: Band, other: Body, theirs: Band, right: Int) -> Bool {
  proved require body.bands.has(ours) and other.bands.has(theirs)
  claim result or not do_bands_meet(body, ours, other, theirs, right)

  var rest = pairs.of_strips(body, ours, other, theirs)
  spec all = rest
  while rest.next() is some((near, far)) {
    invariant every a: Strip {
      every b: Strip {
        if rest.has(a, b) {
          all.has(a, b)
        } else {
          not (all.has(a, b) and do_strips_meet(body, a, other, b, right))
        }
      }
    }

    if strips_meet(body, near, other, far, right) { return true }
  }

  false
}

fn strips_meet(body: Body, a: Strip, other: Body, b: Strip, right: Int) -> Bool {
  proved require body.owns(a) and other.owns(b)
  claim result or not do_strips_meet(body, a, other, b, right)

  var x = max(a.left, b.left + right)
  while x < min(a.right, b.right + right) {
    if body.cells(a, x) & other.cells(b, x - right) != 0 { return true }
    x += 64
  }

  false
}
