// Builds a body a strip at a time, as from a piece's pictures.
part of body

// A body that's being built, from the bottom up.
pub type Draft {
  bounds: Bounds = box.nowhere,
  bands: List<Band> = [],
  all_strips: List<Strip> = [],
  words: List<u64> = [],
}
  claim 0 <= @first_new() <= @all_strips.size
  claim every band in @bands {
    0 <= band.first_strip <= band.end_strip <= @first_new() and band.bottom < band.top
  }
  claim every strip in @all_strips { strip.is_stored_before(@words.size) }
  claim every later in 0..@all_strips.size {
    every earlier in 0..later {
      @all_strips[later].is_unbroken()
        or @all_strips[earlier].is_stored_before(@all_strips[later].first_word)
    }
  }

pub spec fn Draft.has(self, cell: Cell) -> Bool {
  any band in @bands { band.bottom <= cell.y < band.top and @band_has(band, cell) }
}

// Whether the band that's being built would have a cell, if it were at that height.
pub spec fn Draft.has_new(self, cell: Cell) -> Bool {
  have_cell(@all_strips, @first_new(), @all_strips.size, @words, cell)
}

pub fn Draft.new() -> Draft {
  claim every cell: Cell { not result.has(cell) and not result.has_new(cell) }

  Draft {}
}

// Adds a strip behind the others of the band that's being built. Bit 0 of its cells is at `left`.
pub fn Draft.add_strip(edit self, front: Int, back: Int, left: Int, cells: [u64]) {
  claim every cell: Cell { @has(cell) == (old self).has(cell) }
  claim every cell: Cell {
    @has_new(cell)
      == ((old self).has_new(cell)
        or (front <= cell.z < back and bits.is_set(cells, cell.x - left)))
  }

  (start, end) = (bits.next_set(cells, 0), bits.last_set(cells, 64 * cells.size) + 1)
  if start >= end { return }
  var strip = Strip { front, back, left: left + start, right: left + end }
  if bits.next_clear(cells, start) < end {
    strip.first_word = @words.size
    add_words(edit @words, cells, start, end)
  }

  prove every it in @all_strips {
    every x in it.left..it.right { it.has(@words, x) == it.has(old @words, x) }
  }

  @all_strips.push(strip)
}

inline fn add_words(edit words: List<u64>, cells: [u64], start: Int, end: Int) {
  claim (old words).is_prefix_of(words) and 64 * (words.size - (old words).size) >= end - start
  claim every at in start..end {
    bits.is_set(words, 64 * (old words).size + at - start) == bits.is_set(cells, at)
  }

  for index in 0..bits.word_count(end - start) {
    invariant (old words).is_prefix_of(words) and words.size == (old words).size + index
    invariant every at in start..start + 64 * index {
      bits.is_set(words, 64 * (old words).size + at - start) == bits.is_set(cells, at)
    }

    words.push(bits.window(cells, start + 64 * index))
  }
}

// Makes a band, above the others, of the strips that have been added since the last one.
pub fn Draft.end_band(edit self, bottom: Int, top: Int) {
  require bottom < top
  claim every cell: Cell { not @has_new(cell) }
  claim every cell: Cell {
    @has(cell) == ((old self).has(cell) or (bottom <= cell.y < top and (old self).has_new(cell)))
  }

  band = Band {
    bottom,
    top,
    first_strip: @bands.last()?.end_strip else 0,
    end_strip: @all_strips.size,
  }

  if band.first_strip == band.end_strip { return }
  if @bands.last() is some(below) and below.top == bottom and @is_alike(below, band) {
    @drop_new_strips()
    @raise_last_band(top)
    return
  }

  for index in band.first_strip..band.end_strip {
    @bounds = @bounds.hull(band.around(@all_strips[index]))
  }

  @bands.push(band)
}

inline fn Draft.drop_new_strips(edit self) {
  claim @bands == old @bands and @all_strips.size == @first_new()
  claim every band in @bands {
    every cell: Cell { @band_has(band, cell) == (old self).band_has(band, cell) }
  }

  first = @bands.last()?.end_strip else 0
  first_word =
    @all_strips[first..].first_where(it => not it.is_unbroken())?.first_word else @words.size
  @words.truncate(first_word)
  @all_strips.truncate(first)
}

inline fn Draft.raise_last_band(edit self, top: Int) {
  proved require @bands.last() is some(it) and it.top <= top
  claim @first_new() == (old self).first_new() and @all_strips == old @all_strips
  claim every cell: Cell {
    @has(cell)
      == ((old self).has(cell)
        or ((old @bands).last() is some(it)
          and it.top <= cell.y < top
          and (old self).band_has(it, cell)))
  }

  @bands[@bands.size - 1].top = top
  @bounds.top = top
}

// Gives back the room that was kept for more bands.
pub fn Draft.finish(take self) -> Body {
  claim every cell: Cell { result.has(cell) == (old self).has(cell) }

  if not @is_in_order() {
    panic("bands are added from the bottom up, and strips from the front back")
  }

  var Draft { bounds, bands, all_strips, words } = take self
  bands.shrink_to_fit()
  all_strips.shrink_to_fit()
  words.shrink_to_fit()
  Body { bounds, bands, all_strips, words }
}

fn Draft.is_in_order(self) -> Bool {
  claim if result { is_in_order(@bounds, @bands, @all_strips, @words) }

  var floor = @bounds.bottom
  for at, band in @bands {
    invariant floor >= @bounds.bottom and every earlier in 0..at { @bands[earlier].top <= floor }

    if not (floor <= band.bottom and @has_room_for_band(band)) { return false }
    floor = band.top
  }

  @all_strips.all(strip => @has_room_for_strip(strip))
    and (@all_strips is not [only] or (@bands is [band] and @bounds == band.around(only)))
}

inline fn Draft.has_room_for_band(self, band: Band) -> Bool {
  claim if result { band.is_within(@bounds, @all_strips) }

  var front = Int.min_value()
  for index in band.first_strip..band.end_strip {
    strip = @all_strips[index]
    if not front <= strip.front < strip.back { return false }
    front = strip.back
  }

  @bounds.bottom <= band.bottom < band.top <= @bounds.top and band.first_strip < band.end_strip
}

inline fn Draft.has_room_for_strip(self, strip: Strip) -> Bool {
  claim if result { strip.is_within(@bounds, @words) }

  width = strip.right - strip.left
  @bounds.left <= strip.left < strip.right <= @bounds.right
    and @bounds.front <= strip.front < strip.back <= @bounds.back
    and (strip.is_unbroken()
      or bits.next_set(strip.bits(@words), width) == 64 * bits.word_count(width))
}

fn Draft.is_alike(self, first: Band, second: Band) -> Bool {
  claim if result {
    every cell: Cell { @band_has(first, cell) == @band_has(second, cell) }
  }

  count = first.end_strip - first.first_strip
  if second.end_strip - second.first_strip != count { return false }
  for index in 0..count {
    (a, b) = (@all_strips[first.first_strip + index], @all_strips[second.first_strip + index])
    if not a.is_alike(b, @words) { return false }
  }

  true
}

inline fn Strip.is_alike(self, other: Strip, words: [u64]) -> Bool {
  claim if result {
    Strip { ..self, first_word: other.first_word } == other
      and every x in @left..@right { @has(words, x) == other.has(words, x) }
  }

  if @is_unbroken() or other.is_unbroken() { return self == other }
  Strip { ..self, first_word: other.first_word } == other and @bits(words) == other.bits(words)
}

// Returns the cells of a piece at notch 0.
pub fn of_piece(piece: Piece) -> Body {
  claim every cell: Cell { result.has(cell) == piece.has(cell) }

  var made = Draft(), cells = List<u64>()
  for up in 0..piece.height() {
    var front = piece.z
    for index, layer in piece.layers {
      invariant front == piece.z + piece.layers[..index].sum(it => it.thickness)
      invariant every cell: Cell {
        made.has(cell) == (cell.y < piece.y + up and piece.has(cell))
      }

      invariant every cell: Cell {
        cell.y != piece.y + up
          or made.has_new(cell) == any passed in 0..index { piece.layer_has(passed, cell) }
      }

      back = front + layer.thickness
      if layer.rows.get(layer.rows.size - 1 - up) is some(row) {
        mark_cells(row, edit cells)
        made.add_strip(front, back, piece.x, cells)
      }

      front = back
    }

    made.end_band(piece.y + up, piece.y + up + 1)
  }

  var finished = made.finish()
  finished.add_outline()
  finished
}

// Returns the body as it appears from a seat: its cells at each slab's depths, with that slab's
// shift. The slabs go from the front back.
pub fn Body.slanted(self, slabs: [Slab]) -> Body {
  claim every cell: Cell {
    result.has(cell) == any slab in slabs { @appears_in(slab, cell) }
  }

  var lowest = 0, highest = 0
  for index, slab in slabs {
    invariant every passed in slabs[..index] { lowest <= passed.up <= highest }

    lowest = if index == 0 { slab.up } else { min(lowest, slab.up) }
    highest = if index == 0 { slab.up } else { max(highest, slab.up) }
  }

  var made = Draft()
  for y in @bounds.bottom + lowest..@bounds.top + highest {
    for index, slab in slabs {
      invariant every cell: Cell {
        made.has(cell) == (cell.y < y and any it in slabs { @appears_in(it, cell) })
      }

      invariant every cell: Cell {
        cell.y != y or made.has_new(cell) == any it in slabs[..index] { @appears_in(it, cell) }
      }

      made.add_shifted(self, slab, y - slab.up)
    }

    made.end_band(y, y + 1)
  }

  var finished = made.finish()
  finished.add_outline()
  finished
}

// Whether a slab's shift puts one of the body's cells at its depths in this place.
pub spec fn Body.appears_in(self, slab: Slab, place: Cell) -> Bool {
  slab.has_depth(place.z) and @has(place.shifted(-slab.right, -slab.up))
}

// Adds the part of a body's row that's at a slab's depths, shifted right as the slab is.
fn Draft.add_shifted(edit self, source: Body, slab: Slab, y: Int) {
  claim every cell: Cell { @has(cell) == (old self).has(cell) }
  claim every cell: Cell {
    @has_new(cell)
      == ((old self).has_new(cell)
        or (slab.has_depth(cell.z) and source.has(Cell { x: cell.x - slab.right, y, z: cell.z })))
  }

  band = source.bands_between(y, y + 1).first_where(it => it.bottom <= y < it.top) else return
  for index in band.first_strip..band.end_strip {
    invariant every cell: Cell {
      @has_new(cell)
        == ((old self).has_new(cell)
          or (slab.has_depth(cell.z)
            and source.band_has(Band { ..band, end_strip: index }, cell.x - slab.right, cell.z)))
    }

    strip = source.strip(index)
    (front, back) = (max(strip.front, slab.bounds.front), min(strip.back, slab.bounds.back))
    if front < back {
      @add_strip(front, back, strip.left + slab.right, source.row_of(strip))
    }
  }
}

// Returns a bit for each of a strip's cells, from its left.
fn Body.row_of(self, strip: Strip) -> List<u64> {
  claim if @owns(strip) {
    every at: Int {
      bits.is_set(result, at) == @strip_has(strip, strip.left + at)
    }
  }

  if not strip.is_unbroken() { return copy @bits(strip) }
  var row = bits.cleared(strip.right - strip.left)
  bits.fill(edit row, 0, strip.right - strip.left)
  row
}

// Replaces the bits with one for each character that isn't a space.
simd fn mark_cells(row: [u8], edit cells: List<u64>) {
  claim 64 * cells.size >= row.size
  claim every at in 0..64 * cells.size { bits.is_set(cells, at) == theater.is_painted(row, at) }

  cells.clear()
  var at: Size = 0
  while at + 64 <= row.size {
    invariant at == 64 * cells.size and at <= row.size
    invariant every passed in 0..at {
      bits.is_set(cells, passed) == theater.is_painted(row, passed)
    }

    var word: u64 = 0
    for k in 0..64 {
      invariant every bit in 0..64 { has_bit(word, bit) == (bit < k and row[at + bit] != ' ') }

      word |= if row[at + k] != ' ' { u64(1) << k } else { 0 }
    }

    cells.push(word)
    at += 64
  }

  var rest: u64 = 0
  for k, symbol in row[at..] {
    invariant every bit in 0..64 {
      has_bit(rest, bit) == (bit < k and theater.is_painted(row, at + bit))
    }

    rest |= u64(symbol != ' ') << k
  }

  cells.push(rest)
}
