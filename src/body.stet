// A set of cells that's built once, and takes room only for its detail.
//
// Rows that are alike make one band, and each band has a strip of cells for each range of depths.
// So a plain flat of any size is one band of one strip.
import ./bits
import ./box { Bounds, Cell }
import ./theater { Piece }

// The cells at `left` and just before `right` are both there. `first_word` is where the bits for
// those between them start, unless the strip has no holes.
pub data Strip { front: Int, back: Int, left: Int, right: Int, first_word: Int = unbroken }

const unbroken = -1

pub fn Strip.is_unbroken(self) -> Bool { @first_word == unbroken }

pub data Band { bottom: Int, top: Int, first_strip: Int, end_strip: Int }

pub type Body {
  pub readonly bounds: Bounds = box.nowhere,
  pub readonly bands: List<Band> = [],
  all_strips: List<Strip> = [],
  words: List<u64> = [],
  outline: List<u64> = [],
}
  claim is_in_order(@bounds, @bands, @all_strips, @words)
  claim @outline.is_empty() or is_outline(@outline, @bounds, @bands, @all_strips, @words)

// The bands go from the bottom up, and each one's strips from the front back, within the bounds. A
// single strip fills them.
spec fn is_in_order(bounds: Bounds, bands: [Band], strips: [Strip], words: [u64]) -> Bool {
  are_stacked(bands)
    and (every band in bands { band.is_within(bounds, strips) })
    and (every strip in strips { strip.is_within(bounds, words) })
    and if strips.size == 1 { bands.size == 1 and bounds == bands[0].around(strips[0]) }
}

spec fn Band.is_within(self, bounds: Bounds, strips: [Strip]) -> Bool {
  bounds.bottom <= @bottom < @top <= bounds.top
    and 0 <= @first_strip < @end_strip <= strips.size
    and every later in @first_strip..@end_strip {
      every earlier in @first_strip..later { strips[earlier].back <= strips[later].front }
    }
}

spec fn Strip.is_within(self, bounds: Bounds, words: [u64]) -> Bool {
  bounds.left <= @left < @right <= bounds.right
    and bounds.front <= @front < @back <= bounds.back
    and (@is_unbroken()
      or (@first_word >= 0 and every x in @right..@left + 64 * ((@right - @left + 63) / 64) {
        not bits.is_set(words, 64 * @first_word + x - @left)
      }))
}

fn Band.around(self, strip: Strip) -> Bounds {
  Strip { left, right, front, back, .. } = strip
  Bounds { left, right, bottom: @bottom, top: @top, front, back }
}

spec fn Strip.has(self, words: [u64], x: Int) -> Bool {
  @left <= x < @right and (@is_unbroken() or bits.is_set(words, 64 * @first_word + x - @left))
}

// The outline has a bit only where there's a cell.
spec fn is_outline(
  outline: [u64],
  bounds: Bounds,
  bands: [Band],
  strips: [Strip],
  words: [u64],
) -> Bool {
  every index in 0..outline.size {
    every bit in 0..64 {
      height = max(bounds.top - bounds.bottom, 1)
      not has_bit(outline[index], bit)
        or is_in_line(
          bands,
          strips,
          words,
          bounds.left + 64 * (index / height) + bit,
          bounds.bottom + index % height,
        )
    }
  }
}

spec fn is_in_line(bands: [Band], strips: [Strip], words: [u64], x: Int, y: Int) -> Bool {
  any band in bands {
    band.bottom <= y < band.top and any index in band.first_strip..band.end_strip {
      strips.get(index) is some(strip) and strip.has(words, x)
    }
  }
}

pub spec fn Body.has(self, cell: Cell) -> Bool {
  any band in @bands {
    band.bottom <= cell.y < band.top and @band_has(band, cell.x, cell.z)
  }
}

pub spec fn Body.band_has(self, band: Band, x: Int, z: Int) -> Bool {
  any index in band.first_strip..band.end_strip {
    @strip_at(index) is some(strip) and strip.front <= z < strip.back and @strip_has(strip, x)
  }
}

pub spec fn Body.strip_at(self, index: Int) -> Strip? { @all_strips.get(index) }
pub spec fn Body.owns(self, strip: Strip) -> Bool { strip.is_within(@bounds, @words) }
pub spec fn Body.strip_has(self, strip: Strip, x: Int) -> Bool { strip.has(@words, x) }

// Whether one of the body's cells is straight in front of this one.
pub spec fn Body.hides(self, cell: Cell) -> Bool {
  any z in @bounds.front..cell.z { @has(Cell { ..cell, z }) }
}

pub proof fn is_within_bounds(body: Body, cell: Cell) {
  about body.has(cell)
  claim if body.has(cell) { body.bounds.has(cell) }
}

proof fn outline_hides(body: Body, x: Int, y: Int) {
  claim if is_in_line(body.bands, body.all_strips, body.words, x, y) {
    body.hides(Cell { x, y, z: body.bounds.back })
  }

  prove every band in body.bands {
    every index in band.first_strip..band.end_strip {
      if band.bottom <= y < band.top and body.all_strips[index].has(body.words, x) {
        body.has(Cell { x, y, z: body.all_strips[index].front })
      }
    }
  }
}

pub fn Body.new() -> Body { Body {} }

pub spec fn Body.is_in(self, band: Band, strip: Strip) -> Bool {
  any index in band.first_strip..band.end_strip { @strip_at(index) == strip }
}

pub spec fn are_stacked(bands: [Band]) -> Bool {
  (every band in bands { band.bottom < band.top }) and every later in 0..bands.size {
    every earlier in 0..later { bands[earlier].top <= bands[later].bottom }
  }
}

pub spec fn are_layered(strips: [Strip]) -> Bool {
  (every strip in strips { strip.front < strip.back }) and every later in 0..strips.size {
    every earlier in 0..later { strips[earlier].back <= strips[later].front }
  }
}

pub inline fn Body.strips(self, band: Band) -> [Strip] {
  claim every strip: Strip { result.has(strip) == @is_in(band, strip) }
  claim if @bands.has(band) { are_layered(result) }

  @all_strips[band.first_strip..band.end_strip]
}

pub inline fn Body.strip(self, index: Int) -> Strip { @all_strips[index] }

// Whether every cell within the bounds is there.
pub inline fn Body.is_box(self) -> Bool {
  claim if result {
    every cell: Cell { @has(cell) == @bounds.has(cell) }
  }

  @all_strips is [only] and only.is_unbroken()
}

inline fn Strip.bits(self, words: [u64]) -> [u64] {
  from words
  claim @first_word >= 0 and result.size == (@right - @left + 63).floor_div(64)
  claim every x in @left..@left + 64 * result.size {
    bits.is_set(result, x - @left) == bits.is_set(words, 64 * @first_word + x - @left)
  }

  words[@first_word..@first_word + bits.word_count(@right - @left)]
}

inline fn Body.bits(self, strip: Strip) -> [u64] {
  claim if @owns(strip) and not strip.is_unbroken() {
    every at in 0..64 * result.size {
      bits.is_set(result, at) == @strip_has(strip, strip.left + at)
    }
  }

  claim 64 * result.size >= strip.right - strip.left

  strip.bits(@words)
}

// Returns the 64 cells of a strip that start at any x.
pub inline fn Body.cells(self, strip: Strip, x: Int) -> u64 {
  claim if @owns(strip) {
    every i in 0..64 { has_bit(result, i) == @strip_has(strip, x + i) }
  }

  if strip.is_unbroken() { return bits.span(strip.left - x, strip.right - x) }
  bits.window(@bits(strip), x - strip.left)
}

// Whether the body has a cell at some x and y, within a range of depths.
pub fn Body.has_between(self, x: Int, y: Int, front: Int, back: Int) -> Bool {
  claim result == any z in front..back { @has(Cell { x, y, z }) }

  if not @bounds.left <= x < @bounds.right or front >= back { return false }
  bands = @bands_between(y, y + 1)
  for at, band in bands {
    invariant every passed in bands[..at] {
      every z in front..back {
        not (passed.bottom <= y < passed.top and @band_has(passed, x, z))
      }
    }

    if not band.bottom <= y < band.top { continue }
    for index in band.first_strip..band.end_strip {
      invariant every passed in band.first_strip..index {
        @strip_at(passed) is some(it)
          and not (it.front < back and front < it.back and @strip_has(it, x))
      }

      strip = @strip(index)
      if strip.front < back and front < strip.back and @cells(strip, x) & 1 == 1 {
        prove @has(Cell { x, y, z: max(front, strip.front) })
        return true
      }
    }
  }

  false
}

// Returns those of the 64 cells from x that a strip passes through, in going some cells right.
pub inline fn Body.swept_cells(self, strip: Strip, x: Int, right: Int) -> u64 {
  claim if @owns(strip) {
    every i in 0..64 {
      every source in x + i - right..=x + i { has_bit(result, i) or not @strip_has(strip, source) }
    }
  }

  if right <= 0 { return @cells(strip, x) }

  // A strip that goes as far as its own width fills in all of its holes.
  if strip.is_unbroken() or right >= strip.right - strip.left {
    return bits.span(strip.left - x, strip.right + right - x)
  }

  row = @bits(strip)
  var cells: u64 = 0, start = bits.next_set(row, 0)
  while start < 64 * row.size {
    invariant if @owns(strip) {
      every i in 0..64 {
        every source in x + i - right..=x + i {
          has_bit(cells, i) or source >= strip.left + start or not @strip_has(strip, source)
        }
      }
    }

    end = bits.next_clear(row, start)
    cells |= bits.span(strip.left + start - x, strip.left + end + right - x)
    start = bits.next_set(row, end)
  }

  cells
}

// Calls visit with the left and right of each unbroken run of a strip's cells.
pub inline fn Body.each_run(self, strip: Strip, visit: fn(Int, Int)) {
  if strip.is_unbroken() { return visit(strip.left, strip.right) }
  bits.each_run(@bits(strip), (start, end) => visit(strip.left + start, strip.left + end))
}

// Returns the bands that have any of these rows.
pub inline fn Body.bands_between(self, bottom: Int, top: Int) -> [Band] {
  claim are_stacked(result) and every band in result { @bands.has(band) }
  claim every band in @bands { band.top <= bottom or band.bottom >= top or result.has(band) }

  start = if @bounds.bottom >= bottom { 0 } else { @bands.partition_point(it => it.top <= bottom) }
  above = @bands[start..]
  if @bounds.top <= top { above } else { above[..above.partition_point(it => it.bottom < top)] }
}

// A body that's being built, from the bottom up.
pub type Draft {
  bounds: Bounds = box.nowhere,
  bands: List<Band> = [],
  all_strips: List<Strip> = [],
  words: List<u64> = [],
}
  claim 0 <= @first_new() <= @all_strips.size
  claim every band in @bands {
    0 <= band.first_strip <= band.end_strip <= @first_new() and band.bottom < band.top
  }
  claim every strip in @all_strips { strip.is_stored_before(@words.size) }
  claim every later in 0..@all_strips.size {
    every earlier in 0..later {
      @all_strips[later].is_unbroken()
        or @all_strips[earlier].is_stored_before(@all_strips[later].first_word)
    }
  }

spec fn Strip.is_stored_before(self, end: Int) -> Bool {
  @is_unbroken() or (0 <= @first_word <= end and 64 * @first_word + @right - @left <= 64 * end)
}

spec fn Draft.first_new(self) -> Int { @bands.last()?.end_strip else 0 }

spec fn have_cell(strips: [Strip], start: Int, end: Int, words: [u64], cell: Cell) -> Bool {
  any index in start..end {
    strips.get(index) is some(strip)
      and strip.front <= cell.z < strip.back
      and strip.has(words, cell.x)
  }
}

pub spec fn Draft.has(self, cell: Cell) -> Bool {
  any band in @bands { band.bottom <= cell.y < band.top and @band_has(band, cell) }
}

// Whether the band that's being built would have a cell, if it were at that height.
pub spec fn Draft.has_new(self, cell: Cell) -> Bool {
  have_cell(@all_strips, @first_new(), @all_strips.size, @words, cell)
}

pub fn Draft.new() -> Draft {
  claim every cell: Cell { not result.has(cell) and not result.has_new(cell) }

  Draft {}
}

// Adds a strip behind the others of the band that's being built. Bit 0 of its cells is at `left`.
pub fn Draft.add_strip(edit self, front: Int, back: Int, left: Int, cells: [u64]) {
  claim every cell: Cell { @has(cell) == (old self).has(cell) }
  claim every cell: Cell {
    @has_new(cell)
      == ((old self).has_new(cell)
        or (front <= cell.z < back and bits.is_set(cells, cell.x - left)))
  }

  (start, end) = (bits.next_set(cells, 0), bits.last_set(cells, 64 * cells.size) + 1)
  if start >= end { return }
  var strip = Strip { front, back, left: left + start, right: left + end }
  if bits.next_clear(cells, start) < end {
    strip.first_word = @words.size
    add_words(edit @words, cells, start, end)
  }

  prove every it in @all_strips {
    every x in it.left..it.right { it.has(@words, x) == it.has(old @words, x) }
  }

  @all_strips.push(strip)
}

inline fn add_words(edit words: List<u64>, cells: [u64], start: Int, end: Int) {
  claim (old words).is_prefix_of(words) and 64 * (words.size - (old words).size) >= end - start
  claim every at in start..end {
    bits.is_set(words, 64 * (old words).size + at - start) == bits.is_set(cells, at)
  }

  for index in 0..bits.word_count(end - start) {
    invariant (old words).is_prefix_of(words) and words.size == (old words).size + index
    invariant every at in start..start + 64 * index {
      bits.is_set(words, 64 * (old words).size + at - start) == bits.is_set(cells, at)
    }

    words.push(bits.window(cells, start + 64 * index))
  }
}

// Makes a band, above the others, of the strips that have been added since the last one.
pub fn Draft.end_band(edit self, bottom: Int, top: Int) {
  require bottom < top
  claim every cell: Cell { not @has_new(cell) }
  claim every cell: Cell {
    @has(cell) == ((old self).has(cell) or (bottom <= cell.y < top and (old self).has_new(cell)))
  }

  band = Band {
    bottom,
    top,
    first_strip: @bands.last()?.end_strip else 0,
    end_strip: @all_strips.size,
  }

  if band.first_strip == band.end_strip { return }
  if @bands.last() is some(below) and below.top == bottom and @is_alike(below, band) {
    @drop_new_strips()
    @raise_last_band(top)
    return
  }

  for index in band.first_strip..band.end_strip {
    @bounds = @bounds.hull(band.around(@all_strips[index]))
  }

  @bands.push(band)
}

inline fn Draft.drop_new_strips(edit self) {
  claim @bands == old @bands and @all_strips.size == @first_new()
  claim every band in @bands {
    every cell: Cell { @band_has(band, cell) == (old self).band_has(band, cell) }
  }

  first = @bands.last()?.end_strip else 0
  first_word =
    @all_strips[first..].first_where(it => not it.is_unbroken())?.first_word else @words.size
  @words.truncate(first_word)
  @all_strips.truncate(first)
}

inline fn Draft.raise_last_band(edit self, top: Int) {
  proved require @bands.last() is some(it) and it.top <= top
  claim @first_new() == (old self).first_new() and @all_strips == old @all_strips
  claim every cell: Cell {
    @has(cell)
      == ((old self).has(cell)
        or ((old @bands).last() is some(it)
          and it.top <= cell.y < top
          and (old self).band_has(it, cell)))
  }

  @bands[@bands.size - 1].top = top
  @bounds.top = top
}

spec fn Draft.band_has(self, band: Band, cell: Cell) -> Bool {
  have_cell(@all_strips, band.first_strip, band.end_strip, @words, cell)
}

// Gives back the room that was kept for more bands.
pub fn Draft.finish(take self) -> Body {
  claim every cell: Cell { result.has(cell) == (old self).has(cell) }

  if not @is_in_order() {
    panic("bands are added from the bottom up, and strips from the front back")
  }

  var Draft { bounds, bands, all_strips, words } = take self
  bands.shrink_to_fit()
  all_strips.shrink_to_fit()
  words.shrink_to_fit()
  Body { bounds, bands, all_strips, words }
}

fn Draft.is_in_order(self) -> Bool {
  claim if result { is_in_order(@bounds, @bands, @all_strips, @words) }

  var floor = @bounds.bottom
  for at, band in @bands {
    invariant floor >= @bounds.bottom and every earlier in 0..at { @bands[earlier].top <= floor }

    if not (floor <= band.bottom and @has_room_for_band(band)) { return false }
    floor = band.top
  }

  @all_strips.all(strip => @has_room_for_strip(strip))
    and (@all_strips is not [only] or (@bands is [band] and @bounds == band.around(only)))
}

inline fn Draft.has_room_for_band(self, band: Band) -> Bool {
  claim if result { band.is_within(@bounds, @all_strips) }

  var front = Int.min_value()
  for index in band.first_strip..band.end_strip {
    strip = @all_strips[index]
    if not front <= strip.front < strip.back { return false }
    front = strip.back
  }

  @bounds.bottom <= band.bottom < band.top <= @bounds.top and band.first_strip < band.end_strip
}

inline fn Draft.has_room_for_strip(self, strip: Strip) -> Bool {
  claim if result { strip.is_within(@bounds, @words) }

  width = strip.right - strip.left
  @bounds.left <= strip.left < strip.right <= @bounds.right
    and @bounds.front <= strip.front < strip.back <= @bounds.back
    and (strip.is_unbroken()
      or bits.next_set(strip.bits(@words), width) == 64 * bits.word_count(width))
}

fn Draft.is_alike(self, first: Band, second: Band) -> Bool {
  claim if result {
    every cell: Cell { @band_has(first, cell) == @band_has(second, cell) }
  }

  count = first.end_strip - first.first_strip
  if second.end_strip - second.first_strip != count { return false }
  for index in 0..count {
    (a, b) = (@all_strips[first.first_strip + index], @all_strips[second.first_strip + index])
    if not a.is_alike(b, @words) { return false }
  }

  true
}

inline fn Strip.is_alike(self, other: Strip, words: [u64]) -> Bool {
  claim if result {
    Strip { ..self, first_word: other.first_word } == other
      and every x in @left..@right { @has(words, x) == other.has(words, x) }
  }

  if @is_unbroken() or other.is_unbroken() { return self == other }
  Strip { ..self, first_word: other.first_word } == other and @bits(words) == other.bits(words)
}

// Whether the body also has a bit for each cell that it's in line with, seen from the front.
pub inline fn Body.has_outline(self) -> Bool { not @outline.is_empty() }

// Returns some rows of a column of 64 cells, counting both from the corner of the bounds. A column
// that's outside the bounds is given as the nearest one, with a mask that leaves nothing of it.
pub inline fn Body.outline_column(self, column: Int, low: Int, high: Int) -> ([u64], u64) {
  claim result.0.size == high - low
  claim if @has_outline() and 0 <= low and high <= @bounds.top - @bounds.bottom {
    every row in 0..result.0.size {
      every bit in 0..64 {
        if has_bit(result.0[row] & result.1, bit) {
          @hides(Cell {
            x: @bounds.left + 64 * column + bit,
            y: @bounds.bottom + low + row,
            z: @bounds.back,
          })
        }
      }
    }
  }

  nearest = max(min(column, bits.word_count(@bounds.right - @bounds.left) - 1), 0)
  start = nearest * (@bounds.top - @bounds.bottom)
  prove every row in max(low, 0)..min(high, @bounds.top - @bounds.bottom) {
    every bit in 0..64 {
      if @outline.get(start + row) is some(word) and has_bit(word, bit) {
        @hides(Cell {
          x: @bounds.left + 64 * nearest + bit,
          y: @bounds.bottom + row,
          z: @bounds.back,
        })
      }
    }
  } by {
    outline_hides(self, @bounds.left + 64 * nearest + bit, @bounds.bottom + row)
  }

  (@outline[start + low..start + high], if nearest == column { u64.max_value() } else { 0 })
}

// Rows are quicker to go through than bands, unless the bands are tall.
fn Body.add_outline(edit self) {
  claim every cell: Cell { @has(cell) == (old self).has(cell) }

  (columns, height) = (bits.word_count(@bounds.right - @bounds.left), @bounds.top - @bounds.bottom)
  if @bands.size < 2 or height > 16 * @bands.size { return }
  var outline = List.filled(columns * height, u64(0))
  for band in @bands {
    invariant is_outline(outline, @bounds, @bands, @all_strips, @words)

    for column in 0..columns {
      cells = @band_outline(band, @bounds.left + 64 * column)
      start = column * height - @bounds.bottom
      prove every index in start + band.bottom..start + band.top {
        index / height == column and index % height == index - start - @bounds.bottom
      }

      outline[start + band.bottom..start + band.top].fill(cells)
    }
  }

  @outline = outline
}

inline fn Body.band_outline(self, band: Band, x: Int) -> u64 {
  claim every bit in 0..64 {
    if has_bit(result, bit) {
      any index in band.first_strip..band.end_strip {
        @all_strips.get(index) is some(strip) and strip.has(@words, x + bit)
      }
    }
  }

  var cells: u64 = 0
  for index in band.first_strip..band.end_strip { cells |= @cells(@all_strips[index], x) }

  cells
}

// Returns the cells of a piece at notch 0.
pub fn of_piece(piece: Piece) -> Body {
  claim every cell: Cell { result.has(cell) == piece.has(cell) }

  var made = Draft(), cells = List<u64>()
  for up in 0..piece.height() {
    var front = piece.z
    for index, layer in piece.layers {
      invariant front == piece.z + piece.layers[..index].sum(it => it.thickness)
      invariant every cell: Cell {
        made.has(cell) == (cell.y < piece.y + up and piece.has(cell))
      }

      invariant every cell: Cell {
        cell.y != piece.y + up
          or made.has_new(cell) == any passed in 0..index { piece.layer_has(passed, cell) }
      }

      back = front + layer.thickness
      if layer.rows.get(layer.rows.size - 1 - up) is some(row) {
        mark_cells(row, edit cells)
        made.add_strip(front, back, piece.x, cells)
      }

      front = back
    }

    made.end_band(piece.y + up, piece.y + up + 1)
  }

  var finished = made.finish()
  finished.add_outline()
  finished
}

// Replaces the bits with one for each character that isn't a space.
simd fn mark_cells(row: [u8], edit cells: List<u64>) {
  claim 64 * cells.size >= row.size
  claim every at in 0..64 * cells.size { bits.is_set(cells, at) == theater.is_painted(row, at) }

  cells.clear()
  var at: Size = 0
  while at + 64 <= row.size {
    invariant at == 64 * cells.size and at <= row.size
    invariant every passed in 0..at {
      bits.is_set(cells, passed) == theater.is_painted(row, passed)
    }

    var word: u64 = 0
    for k in 0..64 {
      invariant every bit in 0..64 { has_bit(word, bit) == (bit < k and row[at + bit] != ' ') }

      word |= if row[at + k] != ' ' { u64(1) << k } else { 0 }
    }

    cells.push(word)
    at += 64
  }

  var rest: u64 = 0
  for k, symbol in row[at..] {
    invariant every bit in 0..64 {
      has_bit(rest, bit) == (bit < k and theater.is_painted(row, at + bit))
    }

    rest |= u64(symbol != ' ') << k
  }

  cells.push(rest)
}
