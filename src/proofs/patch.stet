// Where a patch keeps each cell. Only the proofs in patch.stet use these.
part of patch

spec fn columns_of(bounds: Bounds) -> Int { (bounds.right - bounds.left + 63).floor_div(64) }

spec fn front_of(bounds: Bounds, cuts: [Int], plane: Int) -> Int {
  cuts.get(plane - 1) else bounds.front
}

spec fn back_of(bounds: Bounds, cuts: [Int], plane: Int) -> Int { cuts.get(plane) else bounds.back }

spec fn is_in_plane(bounds: Bounds, cuts: [Int], plane: Int, cell: Cell) -> Bool {
  bounds.has(cell) and front_of(bounds, cuts, plane) <= cell.z < back_of(bounds, cuts, plane)
}

spec fn word_of(bounds: Bounds, plane: Int, cell: Cell) -> Int {
  (plane * columns_of(bounds) + (cell.x - bounds.left) / 64) * (bounds.top - bounds.bottom)
    + cell.y
    - bounds.bottom
}

spec fn is_marked(bounds: Bounds, words: [u64], plane: Int, cell: Cell) -> Bool {
  words.get(word_of(bounds, plane, cell)) is some(word)
    and has_bit(word, (cell.x - bounds.left) % 64)
}

spec fn has_all_bits(words: [u64], fewer: [u64]) -> Bool {
  words.size == fewer.size and every index in 0..words.size {
    every bit in 0..64 { has_bit(words[index], bit) or not has_bit(fewer[index], bit) }
  }
}

spec fn Patch.has_grown_from(self, smaller: Patch) -> Bool {
  @bounds == smaller.bounds
    and @cuts == smaller.cuts
    and every cell: Cell { @holds(cell) or not smaller.holds(cell) }
}

// Whether a cell is one of a word's, in some rows of a column and a range of depths.
spec fn Patch.is_in_box(
  self,
  front: Int,
  back: Int,
  column: Int,
  low: Int,
  high: Int,
  cells: u64,
  cell: Cell,
) -> Bool {
  @bounds.has(cell)
    and front <= cell.z < back
    and low <= cell.y - @bounds.bottom < high
    and (cell.x - @bounds.left) / 64 == column
    and has_bit(cells, (cell.x - @bounds.left) % 64)
}

// The patch has all that a strip passes through, to the left of `end`.
spec fn Patch.has_strip(
  self,
  placed: Placed,
  band: Band,
  strip: Strip,
  right: Int,
  up: Int,
  end: Int,
) -> Bool {
  every cell: Cell {
    every source in cell.x - placed.right - right..=cell.x - placed.right {
      if @bounds.has(cell)
          and cell.x < end
          and band.bottom <= cell.y - placed.up < band.top + up
          and strip.front <= cell.z < strip.back
          and placed.body.strip_has(strip, source) {
        @holds(cell)
      }
    }
  }
}

spec fn Patch.has_band(
  self,
  placed: Placed,
  band: Band,
  end_strip: Int,
  right: Int,
  up: Int,
) -> Bool {
  every index in band.first_strip..end_strip {
    placed.body.strip_at(index) is not some(strip)
      or @has_strip(placed, band, strip, right, up, @bounds.right)
  }
}

spec fn is_ascending(cuts: [Int]) -> Bool {
  every later in 0..cuts.size {
    every earlier in 0..later { cuts[earlier] <= cuts[later] }
  }
}

spec fn depth_of(bounds: Bounds, cuts: [Int], plane: Int) -> Int {
  max(front_of(bounds, cuts, plane), bounds.front)
}

// The cover hides every cell that one bit stands for.
spec fn may_clear(bounds: Bounds, cuts: [Int], cover: Placed, index: Int, bit: Int) -> Bool {
  every plane in 0..=cuts.size {
    every cell: Cell {
      if is_in_plane(bounds, cuts, plane, cell)
          and word_of(bounds, plane, cell) == index
          and (cell.x - bounds.left) % 64 == bit {
        cover.hides(cell)
      }
    }
  }
}

spec fn is_only_shaded(
  bounds: Bounds,
  cuts: [Int],
  cover: Placed,
  before: [u64],
  after: [u64],
) -> Bool {
  after.size == before.size and every index in 0..after.size {
    every bit in 0..64 {
      has_bit(after[index], bit)
        or not has_bit(before[index], bit)
        or may_clear(bounds, cuts, cover, index, bit)
    }
  }
}

proof fn hidden_bit(
  bounds: Bounds,
  cuts: [Int],
  cover: Placed,
  plane: Int,
  column: Int,
  row: Int,
  bit: Int,
  z: Int,
) {
  require 0 <= column < columns_of(bounds), 0 <= row < bounds.top - bounds.bottom
  require z <= depth_of(bounds, cuts, plane)
  claim if cover.hides(Cell { x: bounds.left + 64 * column + bit, y: bounds.bottom + row, z }) {
    may_clear(
      bounds,
      cuts,
      cover,
      (plane * columns_of(bounds) + column) * (bounds.top - bounds.bottom) + row,
      bit,
    )
  }

  spec (columns, height) = (columns_of(bounds), bounds.top - bounds.bottom)
  prove every other in 0..=cuts.size {
    every cell: Cell {
      if bounds.has(cell)
          and word_of(bounds, other, cell) == (plane * columns + column) * height + row {
        other == plane and (cell.x - bounds.left) / 64 == column and cell.y == bounds.bottom + row
      }
    }
  }
}

// Each bit is for a cell from x on that a band has, in front of a depth.
spec fn is_shade(body: Body, band: Band, x: Int, z: Int, shade: u64) -> Bool {
  every bit in 0..64 {
    not has_bit(shade, bit) or any index in band.first_strip..band.end_strip {
      body.strip_at(index) is some(strip) and strip.front < z and body.strip_has(strip, x + bit)
    }
  }
}

proof fn shade_hides(
  bounds: Bounds,
  cuts: [Int],
  cover: Placed,
  band: Band,
  plane: Int,
  column: Int,
  shade: u64,
) {
  require cover.body.bands.has(band), 0 <= column < columns_of(bounds)
  require is_shade(
    cover.body,
    band,
    bounds.left + 64 * column - cover.right,
    depth_of(bounds, cuts, plane),
    shade,
  )

  spec height = bounds.top - bounds.bottom
  spec start = (plane * columns_of(bounds) + column) * height
  spec bottom = bounds.bottom - cover.up
  claim every index in start + max(band.bottom - bottom, 0)
      ..start + min(band.top - bottom, height) {
    every bit in 0..64 {
      not has_bit(shade, bit) or may_clear(bounds, cuts, cover, index, bit)
    }
  } by {
    spec (x, y) = (bounds.left + 64 * column - cover.right + bit, bottom + index - start)
    prove every at in band.first_strip..band.end_strip {
      if cover.body.strip_at(at) is some(strip) and cover.body.strip_has(strip, x) {
        cover.body.has(Cell { x, y, z: strip.front })
      }
    }

    hidden_bit(
      bounds,
      cuts,
      cover,
      plane,
      column,
      index - start,
      bit,
      depth_of(bounds, cuts, plane),
    )
  }
}

spec fn Mask.has(self, row: Int, bit: Int) -> Bool {
  has_bit((@left.get(row) else 0) & @left_kept, bit + @shift)
    or has_bit((@right.get(row) else 0) & @right_kept, bit + @shift - 64)
}
