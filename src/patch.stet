// A set of cells that scenery can hide, with a bit for each.
//
// It's cut into planes, at the depths where it or anything that might hide it changes. A plane is
// stored a column of 64 cells at a time, so that a band of scenery hides a run of words with one
// mask.
part proofs/patch

import ./bits
import ./body { Band, Body, Strip }
import ./box { Bounds, Cell, Spot }
import ./figure { Figure, Placed }
import ./moves
import ./screen { Screen }

// `cuts` has the depths at which one plane ends and the next begins. Most patches have just one.
pub type Patch { pub readonly bounds: Bounds, cuts: List<Int>, words: List<u64> }
  claim is_ascending(@cuts)

pub spec fn Patch.holds(self, cell: Cell) -> Bool {
  any plane in 0..=@cuts.size {
    is_in_plane(@bounds, @cuts, plane, cell) and is_marked(@bounds, @words, plane, cell)
  }
}

// Returns the depths to cut some bodies' space at, given the bounds of all that might hide it.
pub fn cuts_for(bodies: [Body], space: Bounds, covers: [Bounds]) -> List<Int> {
  (front, back) = (space.front, space.back)
  var depths = Set<Int>()
  for body in bodies {
    for band in body.bands {
      for strip in body.strips(band) { depths.extend([strip.front, strip.back]) }
    }
  }

  for cover in covers {
    for z in max(cover.front, front) + 1..=min(cover.back, back) { depths.add(z) }
  }

  depths.keys().filter(z => front < z < back).sorted()
}

pub fn Patch.empty() -> Patch { Patch { bounds: box.nowhere, cuts: [], words: [] } }

inline fn Patch.blank(bounds: Bounds, cuts: [Int]) -> Patch {
  require cuts.is_sorted()

  size =
    (cuts.size + 1) * bits.word_count(bounds.right - bounds.left) * (bounds.top - bounds.bottom)
  Patch { bounds, cuts, words: List.filled(size, u64(0)) }
}

// Returns the part of some bounds that a piece passes through, in going forward from a notch. The
// cuts are those that are within the bounds.
pub fn Patch.swept(figure: Figure, cuts: [Int], notch: Int, steps: Int, clip: Bounds) -> Patch {
  require cuts.is_sorted(), notch >= 0

  claim if figure.track.is_turntable {
    every cell: Cell {
      result.bounds.has(cell) or not (clip.has(cell) and figure.reach.has(cell))
    }
  }

  // No cell that the piece passes through is left out.
  claim if 0 <= notch < figure.track.notch_count
      and (figure.track.is_turntable or notch + steps < figure.track.notch_count) {
    every step in 0..steps {
      every cell: Cell {
        if clip.has(cell) and figure.has(figure.gap_after(notch, step), cell) { result.holds(cell) }
      }
    }
  }

  (start, end) = (
    figure.at_notch(notch),
    figure.at_notch(if figure.track.is_turntable { 0 } else { notch + steps }),
  )
  around = if figure.track.is_turntable { figure.reach } else { start.bounds().hull(end.bounds()) }
  bounds = around.common(clip)
  if bounds.is_empty() { return Patch.empty() }
  var patch = Patch.blank(bounds, cuts)
  if figure.track.is_turntable {
    var step = 0
    while step < steps {
      invariant every passed in 0..step {
        every cell: Cell {
          if bounds.has(cell) and figure.has(figure.gap_after(notch, passed), cell) {
            patch.holds(cell)
          }
        }
      }

      reached = (notch + step) % figure.track.notch_count
      (arc, length) = figure.longest_arc(reached, steps - step)
      patch.add(arc, 0, 0)
      prove every passed in step..step + length {
        every cell: Cell {
          if bounds.has(cell) and figure.has(figure.gap_after(notch, passed), cell) {
            patch.holds(cell)
          }
        }
      } by {
        prove figure.gap_after(notch, passed) == figure.gap_after(reached, passed - step)
      }

      step += length
    }
  } else {
    corner = Placed {
      body: start.body,
      right: min(start.right, end.right),
      up: min(start.up, end.up),
    }

    patch.add(corner, (end.right - start.right).abs(), (end.up - start.up).abs())
    prove every passed in notch..=notch + steps {
      every cell: Cell {
        if clip.has(cell) and figure.has_at(passed, cell) { patch.holds(cell) }
      }
    } by {
      spec (right, up) =
        (figure.track.right * passed - corner.right, figure.track.up * passed - corner.up)
      prove corner.has(cell.shifted(-right, -up)) and bounds.has(cell)
    }
  }

  patch
}

inline fn Patch.planes(self) -> Int { @cuts.size + 1 }
inline fn Patch.columns(self) -> Int { bits.word_count(@bounds.right - @bounds.left) }
inline fn Patch.height(self) -> Int { @bounds.top - @bounds.bottom }

inline fn Patch.front(self, plane: Int) -> Int {
  if plane == 0 { @bounds.front } else { @cuts[plane - 1] }
}

inline fn Patch.back(self, plane: Int) -> Int {
  if plane == @cuts.size { @bounds.back } else { @cuts[plane] }
}

inline fn Patch.thickness(self, plane: Int) -> Int { @back(plane) - @front(plane) }

// Returns where a column's bottom word is.
inline fn Patch.start(self, plane: Int, column: Int) -> Int {
  (plane * @columns() + column) * @height()
}

// Adds all the space that a body passes through, in going some cells right or up.
fn Patch.add(edit self, placed: Placed, right: Int, up: Int) {
  claim @has_grown_from(old self)
  claim every cell: Cell {
    every gone_right in 0..=right {
      every gone_up in 0..=up {
        if @bounds.has(cell) and placed.has(cell.shifted(-gone_right, -gone_up)) { @holds(cell) }
      }
    }
  }

  (body, bottom) = (placed.body, @bounds.bottom - placed.up)
  bands = body.bands_between(bottom - up, bottom + @height())
  for at, band in bands {
    invariant every passed in 0..at {
      @has_band(placed, bands[passed], bands[passed].end_strip, right, up)
    }

    @add_band(placed, band, right, up)
  }
}

inline fn Patch.add_band(edit self, placed: Placed, band: Band, right: Int, up: Int) {
  proved require placed.body.bands.has(band)
  claim @has_grown_from(old self)
  claim @has_band(placed, band, band.end_strip, right, up)

  bottom = @bounds.bottom - placed.up
  (low, high) = (max(band.bottom - bottom, 0), min(band.top + up - bottom, @height()))
  var first_plane = 0
  for index in band.first_strip..band.end_strip {
    invariant @has_grown_from(old self) and @has_band(placed, band, index, right, up)

    strip = placed.body.strip(index)
    if strip.back <= @bounds.front or strip.front >= @bounds.back { continue }
    front = max(strip.front, @bounds.front)
    while @front(first_plane) < front { first_plane += 1 }
    if @front(first_plane) != front { panic("a patch is cut where each strip starts") }
    for column in 0..@columns() {
      invariant @has_grown_from(old self) and @has_band(placed, band, index, right, up)
      invariant @has_strip(placed, band, strip, right, up, @bounds.left + 64 * column)

      x = @bounds.left + 64 * column - placed.right
      cells = placed.body.swept_cells(strip, x, right)
        & bits.span(0, @bounds.right - @bounds.left - 64 * column)
      @mark(first_plane, strip.back, column, low, high, cells)
    }
  }
}

// Adds the same cells to some rows of a column, in each plane from one on that starts before
// `back`.
inline fn Patch.mark(
  edit self,
  first_plane: Int,
  back: Int,
  column: Int,
  low: Int,
  high: Int,
  cells: u64,
) {
  claim @has_grown_from(old self)
  claim every cell: Cell {
    if 0 <= first_plane <= @cuts.size
        and @is_in_box(
          front_of(@bounds, @cuts, first_plane),
          back,
          column,
          low,
          high,
          cells,
          cell,
        ) {
      @holds(cell)
    }
  }

  spec front = front_of(@bounds, @cuts, first_plane)
  var plane = first_plane
  while plane < @planes() and @front(plane) < back {
    invariant every cell: Cell {
      if 0 <= first_plane <= @cuts.size
          and @is_in_box(front, back, column, low, high, cells, cell)
          and (plane > @cuts.size or cell.z < front_of(@bounds, @cuts, plane)) {
        @holds(cell)
      }
    }

    @mark_plane(plane, column, low, high, cells)
    plane += 1
  }
}

inline fn Patch.mark_plane(edit self, plane: Int, column: Int, low: Int, high: Int, cells: u64) {
  claim @has_grown_from(old self)
  claim every cell: Cell {
    if 0 <= plane <= @cuts.size
        and @is_in_box(
          front_of(@bounds, @cuts, plane),
          back_of(@bounds, @cuts, plane),
          column,
          low,
          high,
          cells,
          cell,
        ) {
      @holds(cell)
    }
  }

  start = @start(plane, column)
  add_bits(edit @words[start + low..start + high], cells)
  prove has_all_bits(@words, old @words)
}

inline fn add_bits(edit words: [u64], cells: u64) {
  claim words.size == (old words).size
  claim every index in 0..words.size { words[index] == (old words)[index] | cells }

  for edit word in words { word |= cells }
}

pub fn Patch.is_empty(self) -> Bool {
  claim if result {
    every cell: Cell { not @holds(cell) }
  }

  @words.all(word => word == 0)
}

// Returns one of the cells, unless there are none.
pub fn Patch.any_spot(self) -> Spot? {
  index = try @words.find_where(word => word != 0)
  (run, row) = (index / @height(), index % @height())
  Spot {
    x: @bounds.left + 64 * (run % @columns()) + @words[index].trailing_zeros(),
    y: @bounds.bottom + row,
    z: @front(run / @columns()),
  }
}

pub fn Patch.cell_count(self) -> Int {
  var count = 0
  for plane in 0..@planes() {
    words = @words[@start(plane, 0)..@start(plane + 1, 0)]
    count += @thickness(plane) * words.sum(word => word.count_ones())
  }

  count
}

// Returns the smallest box around the cells, at the depth of the whole patch.
pub fn Patch.tight_bounds(self) -> Bounds {
  var tight = box.nowhere
  for plane in 0..@planes() {
    for column in 0..@columns() {
      words = @words[@start(plane, column)..@start(plane, column + 1)]
      low = words.find_where(word => word != 0) else continue
      high = words.find_last_where(word => word != 0) else continue
      var all: u64 = 0
      for word in words { all |= word }
      x = @bounds.left + 64 * column
      tight = tight.hull(Bounds {
        ..@bounds,
        left: x + all.trailing_zeros(),
        right: x + all.bit_width(),
        bottom: @bounds.bottom + low,
        top: @bounds.bottom + high + 1,
      })
    }
  }

  tight
}

// Calls visit with each run of words that a cover is in front of: the cells of each word that it
// hides, their plane, and the run's start and end.
inline fn each_shade(bounds: Bounds, cuts: [Int], cover: Placed, visit: fn(u64, Int, Int, Int)) {
  proved require is_ascending(cuts)

  (body, shaded) = (cover.body, bounds.common(cover.bounds().shadow()))
  if shaded.is_empty() { return }
  (columns, height) = (bits.word_count(bounds.right - bounds.left), bounds.top - bounds.bottom)
  bottom = bounds.bottom - cover.up
  bands = body.bands_between(bottom, bottom + height)
  for column in (shaded.left - bounds.left) >> 6..bits.word_count(shaded.right - bounds.left) {
    x = bounds.left + 64 * column - cover.right
    for band in bands {
      (low, high) = (max(band.bottom - bottom, 0), min(band.top - bottom, height))
      var shade: u64 = 0, next = band.first_strip
      for plane in 0..=cuts.size {
        invariant band.first_strip <= next
          and is_shade(body, band, x, depth_of(bounds, cuts, plane - 1), shade)

        front = if plane == 0 { bounds.front } else { cuts[plane - 1] }
        while next < band.end_strip and body.strip(next).front < front {
          shade |= body.cells(body.strip(next), x)
          next += 1
        }

        start = (plane * columns + column) * height
        proof shade_hides(bounds, cuts, cover, band, plane, column, shade)
        if shade != 0 { visit(shade, plane, start + low, start + high) }
      }
    }
  }
}

// The part of a cover's outline that's in front of a run of words. Each word's cells are partly in
// the left column, and partly in the right.
data Mask { left: [u64], left_kept: u64, right: [u64], right_kept: u64, shift: Shift }
type Shift = Int where 0 <= it < 64

inline fn Mask.shade(self, row: Int) -> u64 {
  claim every bit in 0..64 { has_bit(result, bit) == @has(row, bit) }

  bits.across(@left[row] & @left_kept, @right[row] & @right_kept, @shift)
}

inline fn Mask.clear(self, edit words: [u64]) {
  claim words.size == (old words).size
  claim every row in 0..words.size {
    every bit in 0..64 {
      has_bit(words[row], bit) == (has_bit((old words)[row], bit) and not @has(row, bit))
    }
  }

  for row, edit word in words { word &= ~@shade(row) }
}

inline fn Patch.is_behind_outline(self, cover: Placed) -> Bool {
  cover.body.has_outline() and cover.body.bounds.back <= @bounds.front
}

// Calls visit with each run of words that's in line with a cover's outline, as `each_shade` does.
inline fn each_mask(bounds: Bounds, cuts: [Int], cover: Placed, visit: fn(Mask, Int, Int, Int)) {
  proved require cover.body.has_outline() and cover.body.bounds.back <= bounds.front

  theirs = cover.bounds()
  shaded = bounds.common(theirs.shadow())
  if shaded.is_empty() { return }
  (columns, height) = (bits.word_count(bounds.right - bounds.left), bounds.top - bounds.bottom)
  (low, high) = (shaded.bottom - theirs.bottom, shaded.top - theirs.bottom)
  for column in (shaded.left - bounds.left) >> 6..bits.word_count(shaded.right - bounds.left) {
    x = bounds.left + 64 * column - theirs.left
    (left, left_kept) = cover.body.outline_column(x >> 6, low, high)
    (right, right_kept) = cover.body.outline_column((x >> 6) + 1, low, high)
    mask = Mask { left, left_kept, right, right_kept, shift: x & 63 }
    prove every row in 0..high - low {
      every bit in 0..64 {
        if mask.has(row, bit) {
          cover.hides(Cell {
            x: bounds.left + 64 * column + bit,
            y: shaded.bottom + row,
            z: bounds.front,
          })
        }
      }
    }

    for plane in 0..=cuts.size {
      start = (plane * columns + column) * height + shaded.bottom - bounds.bottom
      prove every index in start..start + high - low {
        every bit in 0..64 {
          not mask.has(index - start, bit) or may_clear(bounds, cuts, cover, index, bit)
        }
      } by {
        hidden_bit(
          bounds,
          cuts,
          cover,
          plane,
          column,
          shaded.bottom - bounds.bottom + index - start,
          bit,
          bounds.front,
        )
      }

      visit(mask, plane, start, start + high - low)
    }
  }
}

// Removes each cell that has one of the cover's straight in front of it.
pub simd fn Patch.hide_behind(edit self, cover: Placed) {
  // No other cell is lost.
  claim every cell: Cell {
    @holds(cell) or not (old self).holds(cell) or cover.hides(cell)
  }

  if cover.body.is_box() and cover.bounds().shadow().common(@bounds) == @bounds {
    @bounds = box.nowhere
    @words.clear()
    return
  }

  is_outlined = @is_behind_outline(cover)
  edit words = @words
  spec before = words
  if is_outlined {
    return each_mask(@bounds, @cuts, cover, (mask, _, start, end) => {
      invariant is_only_shaded(@bounds, @cuts, cover, before, words)

      mask.clear(edit words[start..end])
    })
  }

  each_shade(@bounds, @cuts, cover, (shade, _, start, end) => {
    invariant is_only_shaded(@bounds, @cuts, cover, before, words)

    clear_bits(edit words[start..end], shade)
  })
}

inline fn clear_bits(edit words: [u64], cells: u64) {
  claim words.size == (old words).size
  claim every index in 0..words.size { words[index] == (old words)[index] & ~cells }

  for edit word in words { word &= ~cells }
}

// Returns how many of the cells a cover hides.
pub simd fn Patch.count_behind(self, cover: Placed) -> Int {
  var count = 0
  if @is_behind_outline(cover) {
    each_mask(@bounds, @cuts, cover, (mask, plane, start, end) => {
      var hidden = 0
      for row, word in @words[start..end] { hidden += (word & mask.shade(row)).count_ones() }
      count += @thickness(plane) * hidden
    })

    return count
  }

  each_shade(@bounds, @cuts, cover, (shade, plane, start, end) => {
    count += @thickness(plane) * @words[start..end].sum(word => (word & shade).count_ones())
  })

  count
}

pub fn Patch.is_partly_behind(self, cover: Placed) -> Bool { @count_behind(cover) > 0 }

// Returns a piece's shades at all of its notches, joined into one, within an opening of this size.
pub fn all_shade_of(cover: Screen, width: Int, height: Int) -> Body {
  bounds = cover.reach.framed(width, height)
  if bounds.is_empty() { return Body() }
  var joined = Patch.blank(bounds, cuts_for(cover.shades, bounds, []))
  (right, up) =
    (cover.track.right * cover.track.gap_count(), cover.track.up * cover.track.gap_count())
  for body in cover.shades {
    joined.add(Placed { body, right: min(right, 0), up: min(up, 0) }, right.abs(), up.abs())
  }

  joined.to_body()
}

// Returns the space that a turntable passes through, in going forward from a notch.
pub fn arc_of(figure: Figure, cuts: [Int], notch: Int, steps: Int) -> Body {
  proved require figure.track.is_turntable and 0 <= notch < figure.track.notch_count and steps > 0
  claim figure.stays_in(result, notch, steps)

  Patch.swept(figure, cuts, notch, steps, figure.reach).to_body()
}

fn Patch.to_body(self) -> Body {
  claim every cell: Cell { result.has(cell) or not @holds(cell) }

  var made = body.Draft(), cells = List.filled(@columns(), u64(0))
  for row in 0..@height() {
    for plane in 0..@planes() {
      invariant every cell: Cell {
        made.has(cell) or cell.y >= @bounds.bottom + row or not @holds(cell)
      }

      invariant every passed in 0..plane {
        every cell: Cell {
          if cell.y == @bounds.bottom + row
              and is_in_plane(@bounds, @cuts, passed, cell)
              and is_marked(@bounds, @words, passed, cell) {
            made.has_new(cell)
          }
        }
      }

      @copy_row(plane, row, edit cells)
      made.add_strip(@front(plane), @back(plane), @bounds.left, cells)
    }

    made.end_band(@bounds.bottom + row, @bounds.bottom + row + 1)
  }

  made.finish()
}

inline fn Patch.copy_row(self, plane: Int, row: Int, edit cells: [u64]) {
  proved require cells.size == columns_of(@bounds)
  claim cells.size == (old cells).size
  claim every cell: Cell {
    if cell.y == @bounds.bottom + row
        and @bounds.has(cell)
        and is_marked(@bounds, @words, plane, cell) {
      bits.is_set(cells, cell.x - @bounds.left)
    }
  }

  for column in 0..cells.size { cells[column] = @words[@start(plane, column) + row] }
}
