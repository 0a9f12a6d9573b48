// Finds the poses in which two turntables share a cell, without comparing every pair of them.
//
// It takes a word of cells at a time. A turntable has the same cells there for a stint of many
// poses, so it's quick to find all the poses that have each cell.
part proofs/stints

import ./bits
import ./body { Band, Body }
import ./box { Bounds, Cell }

// The cells of a word that a turntable has in each of the poses from `start` up to `end`.
type Stint { cells: u64, start: Int, end: Int }
  claim @start < @end

// Takes the bodies of two turntables' poses. For each of theirs, it returns a bit for each of ours
// that shares a cell with it, within some bounds.
pub fn colliding_poses(ours: [Body], theirs: [Body], within: Bounds) -> List<List<u64>> {
  claim result.size == theirs.size
  claim every cell: Cell { not within.has(cell) or has_cell(result, ours, theirs, cell) }

  var blocked = List.filled(theirs.size, List<u64>())
  if within.is_empty() { return blocked }

  // If two bands share a cell, they share one at the bottom of the higher.
  var heights = Set<Int>()
  add_bottoms(edit heights, ours, within)
  add_bottoms(edit heights, theirs, within)
  for y in heights {
    invariant every cell: Cell {
      if within.has(cell) and heights.has(cell.y) and not _rest.has(cell.y) {
        has_cell(blocked, ours, theirs, cell)
      }
    }

    mark_level(edit blocked, ours, theirs, within, y)
  }

  prove every cell: Cell {
    if within.has(cell) { has_cell(blocked, ours, theirs, cell) }
  } by {
    levels_suffice(blocked, ours, theirs, within, heights, cell)
  }

  blocked
}

fn add_bottoms(edit heights: Set<Int>, bodies: [Body], within: Bounds) {
  claim has_bottoms(heights, bodies, within) and every y in old heights { heights.has(y) }

  for body in bodies {
    for band in body.bands {
      if band.bottom < within.top { heights.add(max(band.bottom, within.bottom)) }
    }
  }
}

fn mark_level(edit blocked: [List<u64>], ours: [Body], theirs: [Body], within: Bounds, y: Int) {
  proved require blocked.size == theirs.size
  claim has_grown(blocked, old blocked)
  claim every cell: Cell {
    if within.has(cell) and cell.y == y { has_cell(blocked, ours, theirs, cell) }
  }

  for column in 0..bits.word_count(within.right - within.left) {
    x = within.left + 64 * column
    (our_rows, their_rows) = (by_depth(ours, within, x, y), by_depth(theirs, within, x, y))
    for depth, stints in our_rows {
      invariant has_grown(blocked, old blocked)
      invariant every cell: Cell {
        if within.has(cell)
            and cell.y == y
            and (cell.x < x or (cell.x < x + 64 and cell.z < within.front + depth)) {
          has_cell(blocked, ours, theirs, cell)
        }
      }

      mark(edit blocked, stints, their_rows[depth], ours.size)
    }
  }
}

// Returns the stints of the word from x, at one height and each of some bounds' depths.
fn by_depth(bodies: [Body], within: Bounds, x: Int, y: Int) -> List<List<Stint>> {
  claim result.size == within.back - within.front
  claim every pose in 0..bodies.size { has_body(result, pose, bodies[pose], within, x, y) }

  var rows = List.filled(within.back - within.front, List<Stint>())
  for pose, body in bodies { add_body(edit rows, pose, body, within, x, y) }

  rows
}

inline fn add_body(
  edit rows: [List<Stint>],
  pose: Int,
  body: Body,
  within: Bounds,
  x: Int,
  y: Int,
) {
  proved require rows.size == within.back - within.front
  claim keeps_all(rows, old rows) and has_body(rows, pose, body, within, x, y)

  band = body.bands_between(y, y + 1).first_where(it => it.bottom <= y < it.top) else return
  for index in band.first_strip..band.end_strip {
    invariant every z in within.front..within.back {
      every bit in 0..min(within.right - x, 64) {
        if body.band_has(Band { ..band, end_strip: index }, x + bit, z) {
          has_bit_in(rows[z - within.front], pose, bit)
        }
      }
    }

    strip = body.strip(index)
    cells = body.cells(strip, x) & bits.span(0, within.right - x)
    if cells == 0 { continue }
    (front, back) = (max(strip.front, within.front), min(strip.back, within.back))
    add_each(edit rows, front - within.front, back - within.front, pose, cells)
  }
}

inline fn add_each(edit rows: [List<Stint>], first: Int, end: Int, pose: Int, cells: u64) {
  claim keeps_all(rows, old rows)
  claim every depth in first..end {
    0 <= depth < rows.size and every bit in 0..64 {
      not has_bit(cells, bit) or has_bit_in(rows[depth], pose, bit)
    }
  }

  for depth in first..end { add(edit rows[depth], pose, cells) }
}

// The last stint goes on if it can.
inline fn add(edit stints: List<Stint>, pose: Int, cells: u64) {
  claim keeps(stints, old stints)
  claim every bit in 0..64 { not has_bit(cells, bit) or has_bit_in(stints, pose, bit) }

  if edit stints.last() is some(last) and last.end == pose and last.cells == cells {
    last.end += 1
  } else {
    stints.push(Stint { cells, start: pose, end: pose + 1 })
  }
}

// Marks each of their poses as blocking those of ours that have one of the same cells of a word.
fn mark(edit blocked: [List<u64>], ours: [Stint], theirs: [Stint], pose_count: Int) {
  claim has_grown(blocked, old blocked) and has_stints(blocked, ours, theirs, pose_count)

  shared = all_cells(ours) & all_cells(theirs)
  if shared == 0 { return }
  by_cell = poses_by_cell(ours, shared, pose_count)
  for at, stint in theirs {
    invariant has_grown(blocked, old blocked)
      and has_stints(blocked, ours, theirs[..at], pose_count)

    poses = union_of_chosen(by_cell, stint.cells & shared)
    set_bits_in_rows(edit blocked, stint.start, stint.end, poses)
  }
}

fn all_cells(stints: [Stint]) -> u64 {
  claim every it in stints {
    every bit in 0..64 { has_bit(result, bit) or not has_bit(it.cells, bit) }
  }

  var cells: u64 = 0
  for stint in stints { cells |= stint.cells }
  cells
}

// Returns a bit for each pose that has a cell, for each of the cells that are wanted.
fn poses_by_cell(stints: [Stint], wanted: u64, pose_count: Int) -> List<List<u64>> {
  claim result.size == 64 and every bit in 0..64 {
    every pose in 0..pose_count {
      if has_bit(wanted, bit) and has_bit_in(stints, pose, bit) { bits.is_set(result[bit], pose) }
    }
  }

  List.filled_by(64, bit => {
    if (wanted >> bit) & 1 == 0 { List<u64>() } else { poses_with(stints, bit, pose_count) }
  })
}

fn poses_with(stints: [Stint], bit: Int, pose_count: Int) -> List<u64> {
  require 0 <= bit < 64
  claim every pose in 0..pose_count {
    bits.is_set(result, pose) or not has_bit_in(stints, pose, bit)
  }

  var poses = bits.cleared(pose_count)
  for stint in stints {
    if (stint.cells >> bit) & 1 == 1 { bits.fill(edit poses, stint.start, stint.end) }
  }

  poses
}

// Returns all the bits of the rows that a word has a bit for.
fn union_of_chosen(rows: [List<u64>], chosen: u64) -> List<u64> {
  claim every bit in 0..min(rows.size, 64) {
    not has_bit(chosen, bit) or has_all(result, rows[bit])
  }

  var all = List<u64>(), rest = chosen
  while rest != 0 {
    invariant every bit in 0..min(rows.size, 64) {
      has_bit(rest, bit) or not has_bit(chosen, bit) or has_all(all, rows[bit])
    }

    set_bits(edit all, rows[bits.take_lowest(edit rest)])
  }

  all
}

fn set_bits_in_rows(edit rows: [List<u64>], start: Int, end: Int, other: [u64]) {
  claim has_grown(rows, old rows)
  claim every index in max(start, 0)..min(end, rows.size) { has_all(rows[index], other) }

  for index in start..end { set_bits(edit rows[index], other) }
}

// Sets each bit that's set in another row.
simd fn set_bits(edit row: List<u64>, other: [u64]) {
  claim has_all(row, old row) and has_all(row, other)

  row.grow_to(other.size, 0)
  spec grown = row
  for index, word in other {
    invariant every at in 0..row.size {
      row[at] == if at < index { grown[at] | other[at] } else { grown[at] }
    }

    row[index] |= word
  }
}
