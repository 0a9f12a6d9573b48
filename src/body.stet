// A set of cells that's built once, and takes room only for its detail.
//
// Rows that are alike make one band, and each band has a strip of cells for each range of depths.
// So a plain flat of any size is one band of one strip.
import ./bits
import ./box { Bounds }
import ./theater { Piece }

// The cells at `left` and just before `right` are both there. `first_word` is where the bits for
// those between them start, unless the strip has no holes.
pub data Strip { front: Int, back: Int, left: Int, right: Int, first_word: Int = unbroken }

const unbroken = -1

pub fn Strip.is_unbroken(self) -> Bool { @first_word == unbroken }

pub data Band { bottom: Int, top: Int, first_strip: Int, end_strip: Int }

// The bands go from the bottom up, and each one's strips from the front back. The bounds are tight.
pub type Body {
  pub readonly bounds: Bounds = box.nowhere,
  pub readonly bands: List<Band> = [],
  all_strips: List<Strip> = [],
  words: List<u64> = [],
  outline: List<u64> = [],
}

pub fn Body.new() -> Body { Body {} }

pub inline fn Body.strips(self, band: Band) -> [Strip] {
  @all_strips[band.first_strip..band.end_strip]
}

pub inline fn Body.strip(self, index: Int) -> Strip { @all_strips[index] }

// Whether every cell within the bounds is there.
pub inline fn Body.is_box(self) -> Bool { @all_strips is [only] and only.is_unbroken() }

inline fn Body.bits(self, strip: Strip) -> [u64] {
  @words[strip.first_word..strip.first_word + bits.word_count(strip.right - strip.left)]
}

// Returns the 64 cells of a strip that start at any x.
pub inline fn Body.cells(self, strip: Strip, x: Int) -> u64 {
  if strip.is_unbroken() { return bits.span(strip.left - x, strip.right - x) }
  bits.window(@bits(strip), x - strip.left)
}

// Calls visit with the left and right of each unbroken run of a strip's cells.
pub inline fn Body.each_run(self, strip: Strip, visit: fn(Int, Int)) {
  if strip.is_unbroken() { return visit(strip.left, strip.right) }
  bits.each_run(@bits(strip), (start, end) => visit(strip.left + start, strip.left + end))
}

// Returns the bands that have any of these rows.
pub inline fn Body.bands_between(self, bottom: Int, top: Int) -> [Band] {
  start = if @bounds.bottom >= bottom { 0 } else { @bands.partition_point(it => it.top <= bottom) }
  above = @bands[start..]
  if @bounds.top <= top { above } else { above[..above.partition_point(it => it.bottom < top)] }
}

// Adds a strip behind the others of the band that's being built. Bit 0 of its cells is at `left`.
pub fn Body.add_strip(edit self, front: Int, back: Int, left: Int, cells: [u64]) {
  (start, end) = (bits.next_set(cells, 0), bits.last_set(cells, 64 * cells.size) + 1)
  if start >= end { return }
  var strip = Strip { front, back, left: left + start, right: left + end }
  if bits.next_clear(cells, start) < end {
    strip.first_word = @words.size
    for at in start..end by 64 { @words.push(bits.window(cells, at)) }
  }

  @all_strips.push(strip)
}

// Makes a band, above the others, of the strips that have been added since the last one.
pub fn Body.end_band(edit self, bottom: Int, top: Int) {
  band = Band {
    bottom,
    top,
    first_strip: @bands.last()?.end_strip else 0,
    end_strip: @all_strips.size,
  }

  if band.first_strip == band.end_strip { return }
  if @bands.last() is some(below) and below.top == bottom and @is_alike(below, band) {
    first_word = @strips(band).first_where(it => not it.is_unbroken())?.first_word else @words.size
    @words.truncate(first_word)
    @all_strips.truncate(band.first_strip)
    @bands[@bands.size - 1].top = top
    @bounds.top = top
    return
  }

  for index in band.first_strip..band.end_strip {
    Strip { left, right, front, back, .. } = @all_strips[index]
    @bounds = @bounds.hull(Bounds { left, right, bottom, top, front, back })
  }

  @bands.push(band)
}

// Gives back the room that was kept for more bands.
pub fn Body.finish(edit self) {
  @bands.shrink_to_fit()
  @all_strips.shrink_to_fit()
  @words.shrink_to_fit()
}

fn Body.is_alike(self, first: Band, second: Band) -> Bool {
  (ours, theirs) = (@strips(first), @strips(second))
  if ours.size != theirs.size { return false }
  for index, a in ours {
    b = theirs[index]
    if a.is_unbroken() or b.is_unbroken() {
      if a != b { return false }
    } else if Strip { ..a, first_word: b.first_word } != b or @bits(a) != @bits(b) {
      return false
    }
  }

  true
}

// Whether the body also has a bit for each cell that it's in line with, seen from the front.
pub inline fn Body.has_outline(self) -> Bool { not @outline.is_empty() }

// Returns some rows of a column of 64 cells, counting both from the corner of the bounds. A column
// that's outside the bounds is given as the nearest one, with a mask that leaves nothing of it.
pub inline fn Body.outline_column(self, column: Int, low: Int, high: Int) -> ([u64], u64) {
  nearest = max(min(column, bits.word_count(@bounds.right - @bounds.left) - 1), 0)
  start = nearest * (@bounds.top - @bounds.bottom)
  (@outline[start + low..start + high], if nearest == column { u64.max_value() } else { 0 })
}

// Rows are quicker to go through than bands, unless the bands are tall.
fn Body.add_outline(edit self) {
  (columns, height) = (bits.word_count(@bounds.right - @bounds.left), @bounds.top - @bounds.bottom)
  if @bands.size < 2 or height > 16 * @bands.size { return }
  var outline = List.filled(columns * height, u64(0))
  for band in @bands {
    for column in 0..columns {
      var cells: u64 = 0
      for strip in @strips(band) { cells |= @cells(strip, @bounds.left + 64 * column) }
      start = column * height - @bounds.bottom
      outline[start + band.bottom..start + band.top].fill(cells)
    }
  }

  @outline = outline
}

// Returns the cells of a piece at notch 0.
pub fn of_piece(piece: Piece) -> Body {
  var made = Body(), cells = List<u64>()
  for up in 0..piece.height() {
    var front = piece.z
    for layer in piece.layers {
      back = front + layer.thickness
      if layer.rows.get(layer.rows.size - 1 - up) is some(row) {
        mark_cells(row, edit cells)
        made.add_strip(front, back, piece.x, cells)
      }

      front = back
    }

    made.end_band(piece.y + up, piece.y + up + 1)
  }

  made.finish()
  made.add_outline()
  made
}

// Replaces the bits with one for each character that isn't a space.
simd fn mark_cells(row: [u8], edit cells: List<u64>) {
  cells.clear()
  var at: Size = 0
  while at + 64 <= row.size {
    var word: u64 = 0
    for k in 0..64 {
      word |= if row[at + k] != ' ' { u64(1) << k } else { 0 }
    }

    cells.push(word)
    at += 64
  }

  var rest: u64 = 0
  for k, symbol in row[at..] { rest |= u64(symbol != ' ') << k }
  cells.push(rest)
}
