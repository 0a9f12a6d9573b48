// Where the stage is watched from, and where its cells appear from there.
//
// The stage is seen in slices, each one cell deep. The deeper a slice is, the further it's shifted.
import ./box { Bounds, Cell, Spot }

pub const max_slant = 100

// Cells to the right, or up, for every 100 out from the stage.
pub type Slant = Int where -max_slant <= it <= max_slant

pub data Viewpoint { right: Slant, up: Slant }
pub data Seat { name: Text, viewpoint: Viewpoint }

pub const straight_on = Viewpoint { right: 0, up: 0 }

// Where a cell appears. It keeps its depth.
pub spec fn Viewpoint.place_of(self, cell: Cell) -> Cell {
  cell.shifted(rounded(@right * cell.z), rounded(@up * cell.z))
}

// The cell at another depth that appears in the same place as this one.
pub spec fn Viewpoint.in_line_with(self, cell: Cell, z: Int) -> Cell {
  Cell { ..@place_of(cell), z }.shifted(-rounded(@right * z), -rounded(@up * z))
}

// A number of hundredths to the nearest whole, with halves away from zero.
pub spec fn rounded(hundredths: Int) -> Int {
  claim -50 <= 100 * result - hundredths <= 50
  claim 100 * result - hundredths != if hundredths >= 0 { -50 } else { 50 }

  if hundredths >= 0 { (hundredths + 50).floor_div(100) } else { -(50 - hundredths).floor_div(100) }
}

// Returns how far right and up the slice at a depth appears.
pub inline fn Viewpoint.shift(self, depth: Int) -> (Int, Int) {
  claim result.0 == rounded(@right * depth) and result.1 == rounded(@up * depth)

  (nearest_cell(@right * depth), nearest_cell(@up * depth))
}

pub fn Viewpoint.place(self, spot: Spot) -> Spot {
  claim result.cell() == @place_of(spot.cell())

  (right, up) = @shift(spot.z)
  Spot { ..spot, x: spot.x + right, y: spot.y + up }
}

inline fn nearest_cell(hundredths: Int) -> Int { (hundredths + 50 * hundredths.sign()) / 100 }

// A box whose slices all appear shifted by the same number of cells.
pub data Slab { bounds: Bounds, right: Int, up: Int }

pub spec fn Slab.has_depth(self, z: Int) -> Bool { @bounds.front <= z < @bounds.back }

pub spec fn Slab.suits(self, viewpoint: Viewpoint) -> Bool {
  every z in @bounds.front..@bounds.back {
    @right == rounded(viewpoint.right * z) and @up == rounded(viewpoint.up * z)
  }
}

// Returns the box that a slab appears in.
pub inline fn Slab.place(self) -> Bounds { @bounds.shifted(@right, @up) }

// Returns the part of a box that appears inside an opening of this size, from the front back.
pub fn Viewpoint.slabs(self, space: Bounds, width: Int, height: Int) -> List<Slab> {
  claim every slab in result { slab.suits(self) }
  claim every cell: Cell {
    if space.has(cell) and @place_of(cell).is_framed(width, height) {
      any slab in result { slab.bounds.has(cell) }
    }
  }

  var slabs = List<Slab>(), front = space.front
  while front < space.back {
    (right, up) = @shift(front)
    back = @next_shift(front, space.back)
    opening = Bounds { left: 0, right: width, bottom: 0, top: height, front, back }
    bounds = space.common(opening.shifted(-right, -up))
    if not bounds.is_empty() { slabs.push(Slab { bounds, right, up }) }
    front = back
  }

  slabs
}

// Returns the first depth after `front` that has another shift, or else `end`.
fn Viewpoint.next_shift(self, front: Int, end: Int) -> Int {
  claim every z in front..result {
    rounded(@right * z) == rounded(@right * front) and rounded(@up * z) == rounded(@up * front)
  }

  if self == straight_on { return end }
  var depth = front + 1
  while depth < end and @shift(depth) == @shift(front) { depth += 1 }
  depth
}
