// What a piece hides from one viewpoint, at each of its notches.
//
// It hides just what appears behind its shade. Unless it turns, that's its own cells that aren't
// glass, each where it appears. Every cell here is such a place, with its real depth.
part proofs/screen

import ./body { Body }
import ./box { Bounds, Cell, Spot }
import ./figure { Figure, Placed }
import ./seat { Viewpoint }
import ./theater { Piece }
import ./track { Track }
import ./turning

// A turntable has a shade for each notch. Any other piece has just one, which goes along its track.
pub type Screen {
  pub readonly shades: List<Body>,
  pub readonly track: Track,
  pub readonly reach: Bounds,  // around its shades at all of its notches
}
  claim every shade in @shades {
    every notch in 0..@track.notch_count {
      every cell: Cell {
        not shade.has(cell) or @reach.has(cell.shifted(@track.right * notch, @track.up * notch))
      }
    }
  }

// Whether the piece's shade is straight in front of a cell, when it's at a notch.
pub spec fn Screen.hides(self, notch: Int, cell: Cell) -> Bool {
  @shades.get(if @track.is_turntable { notch } else { 0 }) is some(shade)
    and shade.hides(cell.shifted(-@track.right * notch, -@track.up * notch))
}

// Unless a piece turns, its screen hides just what appears behind its own cells that aren't glass,
// within an opening.
pub spec fn Screen.is_cast_by(
  self,
  piece: Piece,
  figure: Figure,
  viewpoint: Viewpoint,
  width: Int,
  height: Int,
) -> Bool {
  @track.notch_count == figure.track.notch_count
    and (figure.track.is_turntable or every notch: Int {
      every cell: Cell {
        place = viewpoint.place_of(cell)
        if @hides(notch, place) {
          figure.is_before(piece, viewpoint, notch, cell)
        } else {
          not (0 <= notch < @track.notch_count
            and place.is_framed(width, height)
            and figure.is_before(piece, viewpoint, notch, cell))
        }
      }
    })
}

// It may leave out depths at which the piece never appears in an opening of this size. A
// turntable's shades take time and memory, so they're left out if `may_hide` is false.
pub fn Screen.new(
  piece: Piece,
  figure: Figure,
  viewpoint: Viewpoint,
  width: Int,
  height: Int,
  may_hide: Bool = true,
) -> Screen {
  proved require figure.depicts(piece)
  claim result.is_cast_by(piece, figure, viewpoint, width, height)

  shades: List<Body> = if not figure.track.is_turntable {
    [straight_shade(piece, figure, viewpoint, width, height)]
  } else if may_hide {
    turning.shade_bodies(piece, viewpoint)
  } else {
    []
  }

  made = Screen { reach: reach_of(shades, figure.track), shades, track: figure.track }
  proof if not figure.track.is_turntable {
    casts_screen(made, piece, figure, viewpoint, width, height)
  }

  made
}

fn reach_of(shades: [Body], track: Track) -> Bounds {
  claim every shade in shades {
    every notch in 0..track.notch_count {
      every cell: Cell {
        not shade.has(cell) or result.has(cell.shifted(track.right * notch, track.up * notch))
      }
    }
  }

  var first = box.nowhere
  for shade in shades { first = first.hull(shade.bounds) }
  track.reach(first)
}

fn straight_shade(
  piece: Piece,
  figure: Figure,
  viewpoint: Viewpoint,
  width: Int,
  height: Int,
) -> Body {
  proved require not figure.track.is_turntable and figure.depicts(piece)
  claim is_shade_of(result, piece, figure, viewpoint, width, height)

  opaque = if piece.glass.is_empty() {
    figure.bodies[0]
  } else {
    body.of_piece(piece.without_glass())
  }

  if viewpoint == seat.straight_on { return opaque }
  opaque.slanted(viewpoint.slabs(figure.reach, width, height))
}

pub inline fn Screen.at_notch(self, notch: Int) -> Placed {
  claim every cell: Cell { result.hides(cell) == @hides(notch, cell) }

  body = @shades[if @track.is_turntable { notch } else { 0 }]
  Placed { body, right: @track.right * notch, up: @track.up * notch }
}

// Calls visit with each of some notches, and the bounds of the shade there.
pub inline fn Screen.each_bounds(self, notches: Notches, visit: fn(Int, Bounds)) {
  if @track.is_turntable {
    for notch in notches.start..notches.end { visit(notch, @shades[notch].bounds) }
    return
  }

  (first, right, up) = (@shades[0].bounds, @track.right, @track.up)
  for notch in notches.start..notches.end { visit(notch, first.shifted(right * notch, up * notch)) }
}

// Whether the piece hides a spot at any of its notches.
pub fn Screen.can_hide(self, spot: Spot) -> Bool {
  claim result == any notch in 0..@track.notch_count { @hides(notch, spot.cell()) }

  if not (@reach.left <= spot.x < @reach.right
      and @reach.bottom <= spot.y < @reach.top
      and @reach.front < spot.z) {
    return false
  }

  for notch in 0..@track.notch_count {
    if @at_notch(notch).is_before(spot) { return true }
  }

  false
}

// The notches from `start` up to `end`.
pub data Notches { start: Int, end: Int }

pub const no_notches = Notches { start: 0, end: 0 }

pub inline fn Notches.is_empty(self) -> Bool { @start >= @end }

// Returns the shortest range that has both.
pub fn Notches.hull(self, other: Notches) -> Notches {
  if @is_empty() { return other }
  if other.is_empty() { return self }
  Notches { start: min(@start, other.start), end: max(@end, other.end) }
}

pub fn Notches.common(self, other: Notches) -> Notches {
  Notches { start: max(@start, other.start), end: min(@end, other.end) }
}

// Returns the notches at which the piece may be in line with any of a box.
pub fn Screen.notches_meeting(self, other: Bounds) -> Notches {
  ours = @shades[0].bounds
  @notches_within(
    (other.left - ours.right + 1, other.right - ours.left - 1),
    (other.bottom - ours.top + 1, other.top - ours.bottom - 1),
  )
}

// Returns the notches at which the piece may be in line with all of a box.
pub fn Screen.notches_around(self, other: Bounds) -> Notches {
  ours = @shades[0].bounds
  @notches_within(
    (other.right - ours.right, other.left - ours.left),
    (other.top - ours.top, other.bottom - ours.bottom),
  )
}

// Takes the least and the most that the piece may have gone right, and up.
fn Screen.notches_within(self, right: (Int, Int), up: (Int, Int)) -> Notches {
  var found = Notches { start: 0, end: @track.notch_count }
  if @track.is_turntable { return found }
  for (step, (least, most)) in [(@track.right, right), (@track.up, up)] {
    if least > most or (step == 0 and not least <= 0 <= most) { return no_notches }

    if step == 0 { continue }
    found.start = max(found.start, min(step * least, step * most))
    found.end = min(found.end, max(step * least, step * most) + 1)
  }

  found
}
