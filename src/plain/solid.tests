// A set of cells, with a bit for each.
//
// Cell x of a row is bit x mod 64 of the word in column x div 64. Every solid uses the same
// columns, so two of them are compared 64 cells at a time, with no shifts.

// A box of cells. Each range leaves out its second end.
pub data Bounds { left: Int, right: Int, bottom: Int, top: Int, front: Int, back: Int }

pub const nowhere = Bounds { left: 0, right: 0, bottom: 0, top: 0, front: 0, back: 0 }

fn Bounds.is_empty(self) -> Bool { @left >= @right or @bottom >= @top or @front >= @back }

// Returns the smallest box around both.
pub fn Bounds.hull(self, other: Bounds) -> Bounds {
  if @is_empty() { return other }
  if other.is_empty() { return self }
  Bounds {
    left: min(@left, other.left),
    right: max(@right, other.right),
    bottom: min(@bottom, other.bottom),
    top: max(@top, other.top),
    front: min(@front, other.front),
    back: max(@back, other.back),
  }
}

fn Bounds.common(self, other: Bounds) -> Bounds {
  Bounds {
    left: max(@left, other.left),
    right: min(@right, other.right),
    bottom: max(@bottom, other.bottom),
    top: min(@top, other.top),
    front: max(@front, other.front),
    back: min(@back, other.back),
  }
}

fn Bounds.first_column(self) -> Int { @left >> 6 }
fn Bounds.end_column(self) -> Int { (@right + 63) >> 6 }

// Calls visit with the column, y and z of each word of the box.
inline fn Bounds.each_word(self, visit: fn(Int, Int, Int)) {
  if @is_empty() { return }
  for z in @front..@back {
    for y in @bottom..@top {
      for column in @first_column()..@end_column() { visit(column, y, z) }
    }
  }
}

// No bit is set outside the bounds.
pub type Solid { pub readonly bounds: Bounds, words: List<u64> }

// Makes a solid that has no cells yet.
pub fn Solid.new(bounds: Bounds) -> Solid {
  if bounds.is_empty() { return Solid { bounds: nowhere, words: [] } }
  columns = bounds.end_column() - bounds.first_column()
  rows = (bounds.top - bounds.bottom) * (bounds.back - bounds.front)
  Solid { bounds, words: List.filled(columns * rows, u64(0)) }
}

inline fn Solid.index(self, column: Int, y: Int, z: Int) -> Int {
  row = (z - @bounds.front) * (@bounds.top - @bounds.bottom) + y - @bounds.bottom
  row * (@bounds.end_column() - @bounds.first_column()) + column - @bounds.first_column()
}

inline fn Solid.word(self, column: Int, y: Int, z: Int) -> u64 { @words[@index(column, y, z)] }

pub fn Solid.add(edit self, x: Int, y: Int, z: Int) {
  require @bounds.left <= x < @bounds.right
  require @bounds.bottom <= y < @bounds.top, @bounds.front <= z < @bounds.back

  @words[@index(x >> 6, y, z)] |= u64(1) << (x & 63)
}

pub fn Solid.has(self, x: Int, y: Int, z: Int) -> Bool {
  @bounds.left <= x < @bounds.right
    and @bounds.bottom <= y < @bounds.top
    and @bounds.front <= z < @bounds.back
    and (@word(x >> 6, y, z) >> (x & 63)) & 1 == 1
}

pub fn Solid.is_empty(self) -> Bool { @words.all(word => word == 0) }
pub fn Solid.cell_count(self) -> Int { @words.sum(word => word.count_ones()) }

pub fn Solid.overlaps(self, other: Solid) -> Bool {
  both = @bounds.common(other.bounds)
  if both.is_empty() { return false }
  for z in both.front..both.back {
    for y in both.bottom..both.top {
      for column in both.first_column()..both.end_column() {
        if @word(column, y, z) & other.word(column, y, z) != 0 { return true }
      }
    }
  }

  false
}

// Adds the cells of another solid, which has to lie within this one's bounds.
pub fn Solid.add_all(edit self, other: Solid) {
  require @bounds.hull(other.bounds) == @bounds

  other.bounds.each_word((column, y, z) => {
    @words[@index(column, y, z)] |= other.word(column, y, z)
  })
}

pub fn union(solids: [Solid]) -> Solid {
  var bounds = nowhere
  for part in solids { bounds = bounds.hull(part.bounds) }
  var whole = Solid.new(bounds)
  for part in solids { whole.add_all(part) }
  whole
}

pub fn Solid.shifted(self, right: Int, up: Int) -> Solid {
  var moved = Solid.new(Bounds {
    ..@bounds,
    left: @bounds.left + right,
    right: @bounds.right + right,
    bottom: @bounds.bottom + up,
    top: @bounds.top + up,
  })

  // A word's cells land in two columns. Either may be out of bounds, but then it gets no cells.
  @bounds.each_word((column, y, z) => {
    (low, high) = spread(@word(column, y, z), right & 63)
    first = column + (right >> 6)
    if low != 0 { moved.words[moved.index(first, y + up, z)] |= low }
    if high != 0 { moved.words[moved.index(first + 1, y + up, z)] |= high }
  })

  moved
}

// Shifts a word up, into itself and the word after it.
inline fn spread(word: u64, shift: Int) -> (u64, u64) {
  require 0 <= shift < 64

  (word <<% shift, (word >> 1) >> (63 - shift))
}

// Moves each slice right and up, by what `shift` returns for its depth.
pub fn Solid.slanted(self, shift: fn(Int) -> (Int, Int)) -> Solid {
  var slices = List<Solid>()
  for z in @bounds.front..@bounds.back {
    (right, up) = shift(z)
    slices.push(@part(Bounds { ..@bounds, front: z, back: z + 1 }).shifted(right, up))
  }

  union(slices)
}

pub fn Solid.above_floor(self) -> Solid {
  @part(Bounds { ..@bounds, bottom: max(@bounds.bottom, 0) })
}

// Takes some of the solid's rows and depths, at its whole width.
fn Solid.part(self, kept: Bounds) -> Solid {
  var part = Solid.new(kept)
  kept.each_word((column, y, z) => { part.words[part.index(column, y, z)] = @word(column, y, z) })
  part
}

// Returns the cells that are in line with an opening of this size.
pub fn Solid.framed(self, width: Int, height: Int) -> Solid {
  opening = Bounds { ..@bounds, left: 0, right: width, bottom: 0, top: height }
  kept = @bounds.common(opening)
  var part = Solid.new(kept)
  kept.each_word((column, y, z) => {
    part.words[part.index(column, y, z)] = @word(column, y, z) & low_bits(width - 64 * column)
  })

  part
}

inline fn low_bits(count: Int) -> u64 {
  require count > 0

  if count >= 64 { u64.max_value() } else { (u64(1) << count) - 1 }
}

// Returns the box of all the places that a solid within these bounds could hide from the audience.
fn Bounds.shadow(self) -> Bounds { Bounds { ..self, front: @front + 1, back: Int.max_value() } }

// Removes each cell that has one of the cover's straight in front of it.
pub fn Solid.hide_behind(edit self, cover: Solid) {
  shaded = @bounds.common(cover.bounds.shadow())
  if shaded.is_empty() { return }
  for y in shaded.bottom..shaded.top {
    for column in shaded.first_column()..shaded.end_column() {
      var shade: u64 = 0, next_layer = cover.bounds.front
      for z in shaded.front..shaded.back {
        while next_layer < min(z, cover.bounds.back) {
          shade |= cover.word(column, y, next_layer)
          next_layer += 1
        }

        @words[@index(column, y, z)] &= ~shade
      }
    }
  }
}

pub fn Solid.count_not_behind(self, cover: Solid) -> Int {
  var seen = copy self
  seen.hide_behind(cover)
  seen.cell_count()
}

// Whether the cover hides any of this solid's cells.
pub fn Solid.is_partly_behind(self, cover: Solid) -> Bool {
  not @bounds.common(cover.bounds.shadow()).is_empty() and @count_not_behind(cover) < @cell_count()
}
