// The space that a piece takes up in each of its poses.
import ./body { Body }
import ./box { Bounds }
import ./moves
import ./theater { Piece }
import ./turning

// A body that has been moved by some cells.
pub data Placed { body: read Body, right: Int = 0, up: Int = 0 }

pub fn Placed.bounds(self) -> Bounds { @body.bounds.shifted(@right, @up) }

// A turntable has a body for each pose. Any other piece has just one, which goes `right` and `up`
// by a cell or none for each notch, and whose gaps are the notches on each side.
pub type Figure {
  pub readonly bodies: List<Body>,
  pub readonly right: Int = 0,
  pub readonly up: Int = 0,
  pub readonly is_turntable: Bool = false,
  pub readonly notch_count: Int,
  pub readonly reach: Bounds,  // around all that it ever takes up
}

pub fn Figure.new(piece: Piece) -> Figure {
  notch_count = piece.notch_count()
  (right, up) = match piece.travel {
    :fixed => (0, 0)
    :slide(cells) => (cells.sign(), 0)
    :fly(cells) => (0, cells.sign())
    :turn(_) => {
      bodies = turning.pose_bodies(piece)
      var reach = box.nowhere
      for each in bodies { reach = reach.hull(each.bounds) }
      return Figure { bodies, is_turntable: true, notch_count, reach }
    }
  }

  only = body.of_piece(piece)
  reach = only.bounds.hull(only.bounds.shifted(right * (notch_count - 1), up * (notch_count - 1)))
  Figure { bodies: [only], right, up, notch_count, reach }
}

// Once the tables are built, only a secret piece's gaps are needed.
pub fn Figure.drop_gaps(edit self) {
  for pose, edit each in @bodies {
    if not moves.is_standing(pose) { each = Body() }
  }
}

pub fn Figure.pose_count(self) -> Int { 2 * @notch_count - Int(not @is_turntable) }

pub fn Figure.gap_count(self) -> Int { @notch_count - Int(not @is_turntable) }

pub inline fn Figure.at_notch(self, notch: Int) -> Placed {
  body = @bodies[if @is_turntable { moves.standing(notch) } else { 0 }]
  Placed { body, right: @right * notch, up: @up * notch }
}

// The notches from `start` up to `end`.
pub data Notches { start: Int, end: Int }

// Returns the notches at which the piece may be in line with any of a box, seen from the front.
pub fn Figure.notches_meeting(self, other: Bounds) -> Notches {
  ours = @bodies[0].bounds
  @notches_within(
    (other.left - ours.right + 1, other.right - ours.left - 1),
    (other.bottom - ours.top + 1, other.top - ours.bottom - 1),
  )
}

// Returns the notches at which the piece may be in line with all of a box.
pub fn Figure.notches_around(self, other: Bounds) -> Notches {
  ours = @bodies[0].bounds
  @notches_within(
    (other.right - ours.right, other.left - ours.left),
    (other.top - ours.top, other.bottom - ours.bottom),
  )
}

// Takes the least and the most that the piece may have gone right, and up.
fn Figure.notches_within(self, right: (Int, Int), up: (Int, Int)) -> Notches {
  var found = Notches { start: 0, end: @notch_count }
  if @is_turntable { return found }
  for (step, (least, most)) in [(@right, right), (@up, up)] {
    if least > most or (step == 0 and not least <= 0 <= most) {
      return Notches { start: 0, end: 0 }
    }

    if step == 0 { continue }
    found.start = max(found.start, min(step * least, step * most))
    found.end = min(found.end, max(step * least, step * most) + 1)
  }

  found
}
