// A box of cells. Each range leaves out its second end.
pub data Bounds { left: Int, right: Int, bottom: Int, top: Int, front: Int, back: Int }

pub spec data Cell { x: Int, y: Int, z: Int }

pub spec fn Cell.shifted(self, right: Int, up: Int) -> Cell {
  Cell { x: @x + right, y: @y + up, z: @z }
}

pub spec fn Bounds.has(self, cell: Cell) -> Bool {
  @left <= cell.x < @right and @bottom <= cell.y < @top and @front <= cell.z < @back
}

pub spec fn Cell.is_framed(self, width: Int, height: Int) -> Bool {
  0 <= @x < width and 0 <= @y < height
}

// A cell that the program has found.
pub data Spot { x: Int, y: Int, z: Int }

pub spec fn Spot.cell(self) -> Cell { Cell { x: @x, y: @y, z: @z } }

pub const nowhere = Bounds { left: 0, right: 0, bottom: 0, top: 0, front: 0, back: 0 }

pub fn Bounds.is_empty(self) -> Bool { @left >= @right or @bottom >= @top or @front >= @back }

// Returns the smallest box around both.
pub fn Bounds.hull(self, other: Bounds) -> Bounds {
  if @is_empty() { return other }
  if other.is_empty() { return self }
  Bounds {
    left: min(@left, other.left),
    right: max(@right, other.right),
    bottom: min(@bottom, other.bottom),
    top: max(@top, other.top),
    front: min(@front, other.front),
    back: max(@back, other.back),
  }
}

pub fn Bounds.common(self, other: Bounds) -> Bounds {
  Bounds {
    left: max(@left, other.left),
    right: min(@right, other.right),
    bottom: max(@bottom, other.bottom),
    top: min(@top, other.top),
    front: max(@front, other.front),
    back: min(@back, other.back),
  }
}

// Returns the box of all the places that something within these bounds could hide from the
// audience.
pub fn Bounds.shadow(self) -> Bounds { Bounds { ..self, front: @front + 1, back: Int.max_value() } }

// Returns the part of the box that's in line with an opening of this size.
pub fn Bounds.framed(self, width: Int, height: Int) -> Bounds {
  @common(Bounds { ..self, left: 0, right: width, bottom: 0, top: height })
}

pub fn Bounds.shifted(self, right: Int, up: Int) -> Bounds {
  Bounds {
    ..self,
    left: @left + right,
    right: @right + right,
    bottom: @bottom + up,
    top: @top + up,
  }
}

pub fn Bounds.meets(self, other: Bounds) -> Bool { not @common(other).is_empty() }
