// The space that a piece takes up in each of its poses.
import ./body { Body }
import ./box { Bounds, Cell, Spot }
import ./moves
import ./patch
import ./seat { Viewpoint }
import ./theater { Piece }
import ./track { Track }
import ./turning

// A body that has been moved by some cells.
pub data Placed { body: read Body, right: Int = 0, up: Int = 0 }

pub spec fn Placed.has(self, cell: Cell) -> Bool { @body.has(cell.shifted(-@right, -@up)) }
pub spec fn Placed.hides(self, cell: Cell) -> Bool { @body.hides(cell.shifted(-@right, -@up)) }

pub fn Placed.bounds(self) -> Bounds { @body.bounds.shifted(@right, @up) }

pub inline fn Placed.shifted(self, right: Int, up: Int) -> Placed {
  Placed { body: @body, right: @right + right, up: @up + up }
}

pub fn Placed.is_at(self, spot: Spot) -> Bool {
  claim result == @has(spot.cell())

  @body.has_between(spot.x - @right, spot.y - @up, spot.z, spot.z + 1)
}

pub fn Placed.is_before(self, spot: Spot) -> Bool {
  claim result == @hides(spot.cell())

  @body.has_between(spot.x - @right, spot.y - @up, @body.bounds.front, spot.z)
}

// All the space that a turntable passes through in some steps forward.
pub data Arc { steps: Int, body: Body }

// A turntable has a body for each pose. Any other piece has just one, which goes along its track,
// and whose gaps are the notches on each side.
pub type Figure {
  pub readonly bodies: List<Body>,
  pub readonly track: Track,
  pub readonly reach: Bounds,  // around all that it ever takes up
  arcs: List<List<Arc>> = [],  // a secret turntable's, from each notch, with the shortest first
}
  claim @bodies.size == if @track.is_turntable { 2 * @track.notch_count } else { 1 }
  claim every body in @bodies {
    every notch in 0..@track.notch_count {
      every cell: Cell {
        not body.has(cell) or @reach.has(cell.shifted(@track.right * notch, @track.up * notch))
      }
    }
  }
  claim every notch in 0..@arcs.size {
    every arc in @arcs[notch] { @stays_in(arc.body, notch, arc.steps) }
  }

// Whether the piece takes up a cell in a pose.
pub spec fn Figure.has(self, pose: Int, cell: Cell) -> Bool {
  if @track.is_turntable { return @bodies.get(pose) is some(body) and body.has(cell) }
  @has_at(pose.floor_div(2), cell) or @has_at((pose + 1).floor_div(2), cell)
}

pub spec fn Figure.has_at(self, notch: Int, cell: Cell) -> Bool {
  @bodies.get(if @track.is_turntable { 2 * notch } else { 0 }) is some(body)
    and body.has(cell.shifted(-@track.right * notch, -@track.up * notch))
}

// Whether two pieces share a cell in these poses.
pub spec fn Figure.collides(self, pose: Int, other: Figure, other_pose: Int) -> Bool {
  0 <= pose < @track.pose_count()
    and 0 <= other_pose < other.track.pose_count()
    and any cell: Cell { @has(pose, cell) and other.has(other_pose, cell) }
}

// Whether a piece that doesn't turn has a cell that isn't glass, when it's at a notch.
pub spec fn Figure.has_opaque_at(self, piece: Piece, notch: Int, cell: Cell) -> Bool {
  piece.has_opaque(cell.shifted(-@track.right * notch, -@track.up * notch))
}

// Whether one of those is nearer than a cell, and appears in the same place.
pub spec fn Figure.is_before(
  self,
  piece: Piece,
  viewpoint: Viewpoint,
  notch: Int,
  cell: Cell,
) -> Bool {
  any z: Int {
    z < cell.z and @has_opaque_at(piece, notch, viewpoint.in_line_with(cell, z))
  }
}

// The pose of one of the steps forward from a notch.
pub spec fn Figure.gap_after(self, notch: Int, step: Int) -> Int {
  2 * ((notch + step) % @track.notch_count) + 1
}

// Whether a body has all that the piece passes through in some steps forward.
pub spec fn Figure.stays_in(self, body: Body, notch: Int, steps: Int) -> Bool {
  steps > 0 and every step in 0..steps {
    every cell: Cell { body.has(cell) or not @has(@gap_after(notch, step), cell) }
  }
}

// Unless a piece turns, its figure has just the cells of its pictures, and goes the same way.
pub spec fn Figure.depicts(self, piece: Piece) -> Bool {
  @track.suits(piece)
    and (@track.is_turntable or every cell: Cell { @has_at(0, cell) == piece.has(cell) })
}

pub fn Figure.new(piece: Piece) -> Figure {
  claim result.depicts(piece)

  track = Track(piece)
  if not track.is_turntable {
    only = body.of_piece(piece)
    return Figure { reach: track.reach(only.bounds), bodies: [only], track }
  }

  bodies = turning.pose_bodies(piece)
  var reach = box.nowhere
  for each in bodies { reach = reach.hull(each.bounds) }

  var turntable = Figure { bodies, track, reach }
  if piece.is_secret { turntable.add_arcs() }
  turntable
}

// The planner sweeps a secret piece's moves again and again. So its gaps are joined in twos, fours,
// eights and so on, and even a long turn is made of just a few.
fn Figure.add_arcs(edit self) {
  proved require @track.is_turntable
  claim identical(self, Figure { ..old self, arcs: @arcs })

  cuts = patch.cuts_for(@bodies, @reach, [])
  @arcs = List.filled_by(@track.notch_count, _ => List<Arc>())
  var steps = 2
  while steps <= @track.notch_count {
    for notch in 0..@track.notch_count - steps + 1 by steps {
      body = patch.arc_of(self, cuts, notch, steps)
      @arcs[notch].push(Arc { steps, body })
    }

    steps *= 2
  }
}

// Returns the space of as many of a turntable's steps forward from a notch as one body has, up to
// `most`, and how many that is.
pub inline fn Figure.longest_arc(self, notch: Int, most: Int) -> (Placed, Int) {
  proved require @track.is_turntable and 0 <= notch < @track.notch_count and most > 0
  claim @stays_in(result.0.body, notch, result.1) and result.0.right == 0 and result.0.up == 0

  if @arcs.get(notch) is some(arcs) and arcs.last_where(it => it.steps <= most) is some(arc) {
    return (Placed { body: arc.body }, arc.steps)
  }

  (Placed { body: @bodies[moves.standing(notch) + 1] }, 1)
}

// Once the tables are built, only a secret piece's gaps are needed.
pub fn Figure.drop_gaps(edit self) {
  claim @has_notches_of(old self)

  for pose in 1..@bodies.size by 2 { @bodies[pose] = Body() }
}

pub spec fn Figure.has_notches_of(self, whole: Figure) -> Bool {
  identical(@track, whole.track)
    and @bodies.size == whole.bodies.size
    and every pose in 0..@bodies.size {
      pose % 2 == 1 or identical(@bodies[pose], whole.bodies[pose])
    }
}

pub inline fn Figure.at_notch(self, notch: Int) -> Placed {
  claim identical(result.body, @bodies[if @track.is_turntable { 2 * notch } else { 0 }])
  claim result.right == @track.right * notch and result.up == @track.up * notch
  claim every cell: Cell { result.has(cell) == @has_at(notch, cell) }

  body = @bodies[if @track.is_turntable { moves.standing(notch) } else { 0 }]
  Placed { body, right: @track.right * notch, up: @track.up * notch }
}

// Whether the piece takes up a spot in a pose.
pub fn Figure.is_at(self, pose: Int, spot: Spot) -> Bool {
  claim result == @has(pose, spot.cell())

  if @track.is_turntable { return Placed { body: @bodies[pose] }.is_at(spot) }
  @at_notch(moves.notch_of(pose)).is_at(spot) or @at_notch(moves.notch_of(pose + 1)).is_at(spot)
}
