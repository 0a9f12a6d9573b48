// Where a patch keeps each cell. Only the proofs in patch.stet use these.
part of patch

spec fn columns_of(bounds: Bounds) -> Int { (bounds.right - bounds.left + 63).floor_div(64) }

spec fn front_of(bounds: Bounds, cuts: [Int], plane: Int) -> Int {
  cuts.get(plane - 1) else bounds.front
}

// A plane stands for the cells behind it too.
spec fn is_in_plane(bounds: Bounds, cuts: [Int], plane: Int, cell: Cell) -> Bool {
  bounds.has(cell) and front_of(bounds, cuts, plane) <= cell.z
}

spec fn word_of(bounds: Bounds, plane: Int, cell: Cell) -> Int {
  (plane * columns_of(bounds) + (cell.x - bounds.left) / 64) * (bounds.top - bounds.bottom)
    + cell.y
    - bounds.bottom
}

spec fn is_marked(bounds: Bounds, words: [u64], plane: Int, cell: Cell) -> Bool {
  words.get(word_of(bounds, plane, cell)) is some(word)
    and has_bit(word, (cell.x - bounds.left) % 64)
}

spec fn has_all_bits(words: [u64], fewer: [u64]) -> Bool {
  words.size == fewer.size and every index in 0..words.size {
    every bit in 0..64 { has_bit(words[index], bit) or not has_bit(fewer[index], bit) }
  }
}

spec fn Patch.has_grown_from(self, smaller: Patch) -> Bool {
  @bounds == smaller.bounds
    and @cuts == smaller.cuts
    and every cell: Cell { @holds(cell) or not smaller.holds(cell) }
}

// The patch has all that a strip passes through, to the left of `end`.
spec fn Patch.has_strip(
  self,
  placed: Placed,
  band: Band,
  strip: Strip,
  right: Int,
  up: Int,
  end: Int,
) -> Bool {
  every cell: Cell {
    every source in cell.x - placed.right - right..=cell.x - placed.right {
      if @bounds.has(cell)
          and cell.x < end
          and band.bottom <= cell.y - placed.up < band.top + up
          and strip.front <= cell.z < strip.back
          and placed.body.strip_has(strip, source) {
        @holds(cell)
      }
    }
  }
}

spec fn Patch.has_band(
  self,
  placed: Placed,
  band: Band,
  end_strip: Int,
  right: Int,
  up: Int,
) -> Bool {
  every index in band.first_strip..end_strip {
    placed.body.strip_at(index) is not some(strip)
      or @has_strip(placed, band, strip, right, up, @bounds.right)
  }
}
