// What the proofs in stints.stet keep track of.
part of stints

// The rows mark each pair of poses that share one cell.
pub spec fn has_cell(blocked: [List<u64>], ours: [Body], theirs: [Body], cell: Cell) -> Bool {
  every pose in 0..ours.size {
    every other in 0..theirs.size {
      if ours[pose].has(cell) and theirs[other].has(cell) { is_marked(blocked, other, pose) }
    }
  }
}

pub spec fn is_marked(rows: [List<u64>], index: Int, at: Int) -> Bool {
  0 <= index < rows.size and bits.is_set(rows[index], at)
}

spec fn has_all(row: [u64], other: [u64]) -> Bool {
  every at: Int { bits.is_set(row, at) or not bits.is_set(other, at) }
}

spec fn has_grown(rows: [List<u64>], before: [List<u64>]) -> Bool {
  rows.size == before.size and every index in 0..rows.size { has_all(rows[index], before[index]) }
}

spec fn has_bit_in(stints: [Stint], pose: Int, bit: Int) -> Bool {
  any it in stints { it.start <= pose < it.end and has_bit(it.cells, bit) }
}

spec fn keeps(stints: [Stint], before: [Stint]) -> Bool {
  every pose: Int {
    every bit in 0..64 {
      has_bit_in(stints, pose, bit) or not has_bit_in(before, pose, bit)
    }
  }
}

spec fn keeps_all(rows: [List<Stint>], before: [List<Stint>]) -> Bool {
  rows.size == before.size and every index in 0..rows.size { keeps(rows[index], before[index]) }
}

// The stints have all of a pose's cells in the word from x, at one height.
spec fn has_body(
  rows: [List<Stint>],
  pose: Int,
  body: Body,
  within: Bounds,
  x: Int,
  y: Int,
) -> Bool {
  every cell: Cell {
    if within.has(cell) and cell.y == y and x <= cell.x < x + 64 and body.has(cell) {
      cell.z - within.front < rows.size
        and has_bit_in(rows[cell.z - within.front], pose, cell.x - x)
    }
  }
}

spec fn has_stints(blocked: [List<u64>], ours: [Stint], theirs: [Stint], pose_count: Int) -> Bool {
  every pose in 0..pose_count {
    every other in 0..blocked.size {
      every bit in 0..64 {
        if has_bit_in(ours, pose, bit) and has_bit_in(theirs, other, bit) {
          is_marked(blocked, other, pose)
        }
      }
    }
  }
}

spec fn has_bottoms(heights: Set<Int>, bodies: [Body], within: Bounds) -> Bool {
  every body in bodies {
    every band in body.bands {
      band.bottom >= within.top or heights.has(max(band.bottom, within.bottom))
    }
  }
}

proof fn levels_suffice(
  blocked: [List<u64>],
  ours: [Body],
  theirs: [Body],
  within: Bounds,
  heights: Set<Int>,
  cell: Cell,
) {
  require within.has(cell), has_bottoms(heights, ours, within), has_bottoms(heights, theirs, within)
  require every it: Cell {
    if within.has(it) and heights.has(it.y) { has_cell(blocked, ours, theirs, it) }
  }

  claim has_cell(blocked, ours, theirs, cell)

  prove every pose in 0..ours.size {
    every other in 0..theirs.size {
      every a in ours[pose].bands {
        every b in theirs[other].bands {
          if a.bottom <= cell.y < a.top
              and b.bottom <= cell.y < b.top
              and ours[pose].band_has(a, cell.x, cell.z)
              and theirs[other].band_has(b, cell.x, cell.z) {
            is_marked(blocked, other, pose)
          }
        }
      }
    }
  } by {
    spec lowest = Cell { ..cell, y: max(max(a.bottom, b.bottom), within.bottom) }
    prove ours[pose].has(lowest) and theirs[other].has(lowest)
    prove has_cell(blocked, ours, theirs, lowest)
  }
}
