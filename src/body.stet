// A set of cells that's built once, and takes room only for its detail.
//
// Rows that are alike make one band, and each band has a strip of cells for each range of depths.
// So a plain flat of any size is one band of one strip.
part draft, proofs/body

import ./bits
import ./box { Bounds, Cell }
import ./seat { Slab }
import ./theater { Piece }

// The cells at `left` and just before `right` are both there. `first_word` is where the bits for
// those between them start, unless the strip has no holes.
pub data Strip { front: Int, back: Int, left: Int, right: Int, first_word: Int = unbroken }

const unbroken = -1

pub fn Strip.is_unbroken(self) -> Bool { @first_word == unbroken }

pub data Band { bottom: Int, top: Int, first_strip: Int, end_strip: Int }

// The bands go from the bottom up, and each one's strips from the front back. The bounds are tight.
pub type Body {
  pub readonly bounds: Bounds = box.nowhere,
  pub readonly bands: List<Band> = [],
  all_strips: List<Strip> = [],
  words: List<u64> = [],
  outline: List<u64> = [],
}
  claim is_in_order(@bounds, @bands, @all_strips, @words)
  claim @outline.is_empty() or is_outline(@outline, @bounds, @bands, @all_strips, @words)

fn Band.around(self, strip: Strip) -> Bounds {
  Strip { left, right, front, back, .. } = strip
  Bounds { left, right, bottom: @bottom, top: @top, front, back }
}

pub spec fn Body.has(self, cell: Cell) -> Bool {
  any band in @bands {
    band.bottom <= cell.y < band.top and @band_has(band, cell.x, cell.z)
  }
}

pub spec fn Body.band_has(self, band: Band, x: Int, z: Int) -> Bool {
  any index in band.first_strip..band.end_strip {
    @strip_at(index) is some(strip) and strip.front <= z < strip.back and @strip_has(strip, x)
  }
}

pub spec fn Body.strip_at(self, index: Int) -> Strip? { @all_strips.get(index) }
pub spec fn Body.owns(self, strip: Strip) -> Bool { strip.is_within(@bounds, @words) }
pub spec fn Body.strip_has(self, strip: Strip, x: Int) -> Bool { strip.has(@words, x) }

// Whether one of the body's cells is straight in front of this one.
pub spec fn Body.hides(self, cell: Cell) -> Bool {
  any z in @bounds.front..cell.z { @has(Cell { ..cell, z }) }
}

pub proof fn is_within_bounds(body: Body, cell: Cell) {
  about body.has(cell)
  claim if body.has(cell) { body.bounds.has(cell) }
}

pub fn Body.new() -> Body { Body {} }

pub spec fn Body.is_in(self, band: Band, strip: Strip) -> Bool {
  any index in band.first_strip..band.end_strip { @strip_at(index) == strip }
}

pub spec fn are_stacked(bands: [Band]) -> Bool {
  (every band in bands { band.bottom < band.top }) and every later in 0..bands.size {
    every earlier in 0..later { bands[earlier].top <= bands[later].bottom }
  }
}

pub spec fn are_layered(strips: [Strip]) -> Bool {
  (every strip in strips { strip.front < strip.back }) and every later in 0..strips.size {
    every earlier in 0..later { strips[earlier].back <= strips[later].front }
  }
}

pub inline fn Body.strips(self, band: Band) -> [Strip] {
  claim every strip: Strip { result.has(strip) == @is_in(band, strip) }
  claim if @bands.has(band) { are_layered(result) }

  @all_strips[band.first_strip..band.end_strip]
}

pub inline fn Body.strip(self, index: Int) -> Strip { @all_strips[index] }

// Whether every cell within the bounds is there.
pub inline fn Body.is_box(self) -> Bool {
  claim if result {
    every cell: Cell { @has(cell) == @bounds.has(cell) }
  }

  @all_strips is [only] and only.is_unbroken()
}

inline fn Strip.bits(self, words: [u64]) -> [u64] {
  from words
  claim @first_word >= 0 and result.size == (@right - @left + 63).floor_div(64)
  claim every x in @left..@left + 64 * result.size {
    bits.is_set(result, x - @left) == bits.is_set(words, 64 * @first_word + x - @left)
  }

  words[@first_word..@first_word + bits.word_count(@right - @left)]
}

inline fn Body.bits(self, strip: Strip) -> [u64] {
  claim if @owns(strip) and not strip.is_unbroken() {
    every at in 0..64 * result.size {
      bits.is_set(result, at) == @strip_has(strip, strip.left + at)
    }
  }

  claim 64 * result.size >= strip.right - strip.left

  strip.bits(@words)
}

// Returns the 64 cells of a strip that start at any x.
pub inline fn Body.cells(self, strip: Strip, x: Int) -> u64 {
  claim if @owns(strip) {
    every i in 0..64 { has_bit(result, i) == @strip_has(strip, x + i) }
  }

  if strip.is_unbroken() { return bits.span(strip.left - x, strip.right - x) }
  bits.window(@bits(strip), x - strip.left)
}

// Whether the body has a cell at some x and y, within a range of depths.
pub fn Body.has_between(self, x: Int, y: Int, front: Int, back: Int) -> Bool {
  claim result == any z in front..back { @has(Cell { x, y, z }) }

  if not @bounds.left <= x < @bounds.right or front >= back { return false }
  bands = @bands_between(y, y + 1)
  for at, band in bands {
    invariant every passed in bands[..at] {
      every z in front..back {
        not (passed.bottom <= y < passed.top and @band_has(passed, x, z))
      }
    }

    if not band.bottom <= y < band.top { continue }
    for index in band.first_strip..band.end_strip {
      invariant every passed in band.first_strip..index {
        @strip_at(passed) is some(it)
          and not (it.front < back and front < it.back and @strip_has(it, x))
      }

      strip = @strip(index)
      if strip.front < back and front < strip.back and @cells(strip, x) & 1 == 1 {
        prove @has(Cell { x, y, z: max(front, strip.front) })
        return true
      }
    }
  }

  false
}

// Returns those of the 64 cells from x that a strip passes through, in going some cells right.
pub inline fn Body.swept_cells(self, strip: Strip, x: Int, right: Int) -> u64 {
  claim if @owns(strip) {
    every i in 0..64 {
      every source in x + i - right..=x + i { has_bit(result, i) or not @strip_has(strip, source) }
    }
  }

  if right <= 0 { return @cells(strip, x) }

  // A strip that goes as far as its own width fills in all of its holes.
  if strip.is_unbroken() or right >= strip.right - strip.left {
    return bits.span(strip.left - x, strip.right + right - x)
  }

  row = @bits(strip)
  var cells: u64 = 0, start = bits.next_set(row, 0)
  while start < 64 * row.size {
    invariant if @owns(strip) {
      every i in 0..64 {
        every source in x + i - right..=x + i {
          has_bit(cells, i) or source >= strip.left + start or not @strip_has(strip, source)
        }
      }
    }

    end = bits.next_clear(row, start)
    cells |= bits.span(strip.left + start - x, strip.left + end + right - x)
    start = bits.next_set(row, end)
  }

  cells
}

// Calls visit with the left and right of each unbroken run of a strip's cells.
pub inline fn Body.each_run(self, strip: Strip, visit: fn(Int, Int)) {
  if strip.is_unbroken() { return visit(strip.left, strip.right) }
  bits.each_run(@bits(strip), (start, end) => visit(strip.left + start, strip.left + end))
}

// Returns the bands that have any of these rows.
pub inline fn Body.bands_between(self, bottom: Int, top: Int) -> [Band] {
  claim are_stacked(result) and every band in result { @bands.has(band) }
  claim every band in @bands { band.top <= bottom or band.bottom >= top or result.has(band) }

  start = if @bounds.bottom >= bottom { 0 } else { @bands.partition_point(it => it.top <= bottom) }
  above = @bands[start..]
  if @bounds.top <= top { above } else { above[..above.partition_point(it => it.bottom < top)] }
}

// Whether the body also has a bit for each cell that it's in line with, seen from the front.
pub inline fn Body.has_outline(self) -> Bool { not @outline.is_empty() }

// Returns some rows of a column of 64 cells, counting both from the corner of the bounds. A column
// that's outside the bounds is given as the nearest one, with a mask that leaves nothing of it.
pub inline fn Body.outline_column(self, column: Int, low: Int, high: Int) -> ([u64], u64) {
  claim result.0.size == high - low
  claim if @has_outline() and 0 <= low and high <= @bounds.top - @bounds.bottom {
    every row in 0..result.0.size {
      every bit in 0..64 {
        if has_bit(result.0[row] & result.1, bit) {
          @hides(Cell {
            x: @bounds.left + 64 * column + bit,
            y: @bounds.bottom + low + row,
            z: @bounds.back,
          })
        }
      }
    }
  }

  nearest = max(min(column, bits.word_count(@bounds.right - @bounds.left) - 1), 0)
  start = nearest * (@bounds.top - @bounds.bottom)
  prove every row in max(low, 0)..min(high, @bounds.top - @bounds.bottom) {
    every bit in 0..64 {
      if @outline.get(start + row) is some(word) and has_bit(word, bit) {
        @hides(Cell {
          x: @bounds.left + 64 * nearest + bit,
          y: @bounds.bottom + row,
          z: @bounds.back,
        })
      }
    }
  } by {
    outline_hides(self, @bounds.left + 64 * nearest + bit, @bounds.bottom + row)
  }

  (@outline[start + low..start + high], if nearest == column { u64.max_value() } else { 0 })
}

// Rows are quicker to go through than bands, unless the bands are tall.
fn Body.add_outline(edit self) {
  claim every cell: Cell { @has(cell) == (old self).has(cell) }

  (columns, height) = (bits.word_count(@bounds.right - @bounds.left), @bounds.top - @bounds.bottom)
  if @bands.size < 2 or height > 16 * @bands.size { return }
  var outline = List.filled(columns * height, u64(0))
  for band in @bands {
    invariant is_outline(outline, @bounds, @bands, @all_strips, @words)

    for column in 0..columns {
      cells = @band_outline(band, @bounds.left + 64 * column)
      start = column * height - @bounds.bottom
      prove every index in start + band.bottom..start + band.top {
        index / height == column and index % height == index - start - @bounds.bottom
      }

      outline[start + band.bottom..start + band.top].fill(cells)
    }
  }

  @outline = outline
}

inline fn Body.band_outline(self, band: Band, x: Int) -> u64 {
  claim every bit in 0..64 {
    if has_bit(result, bit) {
      any index in band.first_strip..band.end_strip {
        @all_strips.get(index) is some(strip) and strip.has(@words, x + bit)
      }
    }
  }

  var cells: u64 = 0
  for index in band.first_strip..band.end_strip { cells |= @cells(@all_strips[index], x) }

  cells
}
