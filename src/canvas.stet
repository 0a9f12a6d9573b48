// The cells that the audience sees, in their frame. When a piece moves, only its part is redrawn.
import ./cards { Card, Slice, air, lanes }
import ./theater

// What to draw for the things that aren't scenery. `edge` is the frame's top and bottom.
pub data Trimmings { corner: u8, edge: u8, side: u8, fringe: u8, folds: [u8; 4] }

// Each row has the frame on each side, and then a line break. Below the frame is a second copy of
// its bottom, for a view that takes rows in pairs.
pub type Canvas {
  pub readonly cells: List<u8>,
  width: Int,
  height: Int,
  slices: [Slice],
  trimmings: Trimmings,
  printed_size: Int = 0,
  notches: List<Int> = [],                // those that are drawn
  showing: List<Showing> = [],            // one for each slice
  slices_of: List<List<Int>> = [],        // each piece's, from the front back
  pub readonly redrawn: List<Area> = [],  // where cells may have changed in the last drawing
}

// Where a slice's card is, within the opening.
data Showing { area: Area, is_opaque: Bool }

// Each range leaves out its second end.
pub data Area { left: Int, right: Int, bottom: Int, top: Int }

inline fn Area.is_empty(self) -> Bool { (@left >= @right) | (@bottom >= @top) }

inline fn Area.common(self, other: Area) -> Area {
  Area {
    left: max(@left, other.left),
    right: min(@right, other.right),
    bottom: max(@bottom, other.bottom),
    top: min(@top, other.top),
  }
}

inline fn Area.hull(self, other: Area) -> Area {
  if @is_empty() { return other }
  if other.is_empty() { return self }
  Area {
    left: min(@left, other.left),
    right: max(@right, other.right),
    bottom: min(@bottom, other.bottom),
    top: max(@top, other.top),
  }
}

// Cuts off a side, if another area takes up all of it.
inline fn Area.trim(edit self, other: Area) {
  if other.left <= @left and @right <= other.right {
    if other.bottom <= @bottom {
      @bottom = max(@bottom, other.top)
    } else if other.top >= @top {
      @top = min(@top, other.bottom)
    }
  } else if other.bottom <= @bottom and @top <= other.top {
    if other.left <= @left {
      @left = max(@left, other.right)
    } else if other.right >= @right {
      @right = min(@right, other.left)
    }
  }
}

pub fn Canvas.new(width: Int, height: Int, slices: [Slice], trimmings: Trimmings) -> Canvas {
  from slices

  var cells = List<u8>()
  cells.reserve_exact((width + 3) * (height + 3) + 2 * lanes)
  for row in 0..height + 3 {
    (side, middle) = if 1 <= row <= height {
      (trimmings.side, air)
    } else {
      (trimmings.corner, trimmings.edge)
    }

    cells.push(side)
    cells.grow_by(width, middle)
    cells.extend([side, '\n'])
  }

  cells.grow_by(2 * lanes, air)
  Canvas { cells, width, height, slices, trimmings }
}

inline fn Canvas.stride(self) -> Int { @width + 3 }
inline fn Canvas.start(self, x: Int, y: Int) -> Int { (@height - y) * @stride() + 1 + x }

// Prints the picture in characters, with a caption in place of the spare row.
pub fn Canvas.set_caption(edit self, caption: [u8]) {
  end = @stride() * (@height + 2)
  @printed_size = end + caption.size
  @cells.grow_to(@printed_size, air)
  @cells[end..@printed_size].copy_from(caption)
}

pub fn Canvas.printed(self) -> [u8] { @cells[..@printed_size] }

// Draws each piece at its notch.
pub fn Canvas.draw(edit self, notches: [Int]) {
  @redrawn.clear()
  if @notches.is_empty() { return @draw_first(notches) }

  // Each piece is moved and redrawn in turn, so that the picture is always one of `@notches`.
  for id, notch in notches {
    if notch == @notches[id] { continue }
    changed = @move_piece(id, notch)
    if not changed.is_empty() { @redraw(changed) }
  }
}

fn Canvas.draw_first(edit self, notches: [Int]) {
  @notches.extend(notches)
  @slices_of.grow_to(notches.size, [])
  for index, slice in @slices {
    @slices_of[slice.piece].push(index)
    @showing.push(@showing_of(slice, notches[slice.piece]))
  }

  @redraw(@opening())
}

inline fn Canvas.opening(self) -> Area { Area { left: 0, right: @width, bottom: 0, top: @height } }

inline fn Canvas.showing_of(self, slice: Slice, notch: Int) -> Showing {
  above_floor = Area { ..@opening(), bottom: max(slice.shift.1, 0) }
  Showing {
    area: area_of(slice, notch).common(above_floor),
    is_opaque: slice.card(notch).is_opaque,
  }
}

// Returns the area in which that may be seen.
fn Canvas.move_piece(edit self, id: Int, notch: Int) -> Area {
  was = replace(edit @notches[id], notch)
  if id == theater.curtain {
    top = min(@height - min(was, notch) + 1, @height)
    return Area { ..@opening(), bottom: @height - max(was, notch), top }
  }

  var changed = Area { left: 0, right: 0, bottom: 0, top: 0 }
  nearest = @slices_of[id].first() else return changed
  for index in @slices_of[id] {
    showing = @showing_of(@slices[index], notch)
    changed = changed.hull(replace(edit @showing[index], showing).area).hull(showing.area)
  }

  changed.top = min(changed.top, @height - @notches[theater.curtain])
  for nearer in @showing[..nearest] {
    if nearer.is_opaque { changed.trim(nearer.area) }
  }

  changed
}

inline fn area_of(slice: Slice, notch: Int) -> Area {
  card = slice.card(notch)
  left = card.left + slice.track.right * notch + slice.shift.0
  bottom = card.bottom + slice.track.up * notch + slice.shift.1
  Area { left, right: left + card.width, bottom, top: bottom + card.height }
}

// Clears an area, and then draws from the front back, on the cells that are still air.
simd fn Canvas.redraw(edit self, whole: Area) {
  @redrawn.push(whole)
  hem = @height - @notches[theater.curtain]
  for y in max(whole.bottom, hem)..whole.top {
    for x, edit cell in @cells[@start(0, y)..@start(@width, y)] {
      cell = if y == hem { @trimmings.fringe } else { @trimmings.folds[x & 3] }
    }
  }

  var open = Area { ..whole, top: min(whole.top, hem) }
  if open.is_empty() { return }
  stride = @stride()
  for across in open.left..open.right by lanes {
    clear_strip(
      edit @cells,
      @start(across, open.top - 1),
      stride,
      open.top - open.bottom,
      open.right - across,
    )
  }

  for index, showing in @showing {
    part = showing.area.common(open)
    if part.is_empty() { continue }
    slice = @slices[index]
    notch = @notches[slice.piece]
    (card, area) = (slice.card(notch), area_of(slice, notch))
    for across in part.left..part.right by lanes {
      from = (area.top - part.top) * card.width + across - area.left
      draw_strip(
        edit @cells,
        @start(across, part.top - 1),
        stride,
        card,
        from,
        part.top - part.bottom,
        part.right - across,
      )
    }

    if showing.is_opaque { open.trim(showing.area) }
    if open.is_empty() { return }
  }
}

// Returns a byte of ones for each of the first lanes.
inline fn first_lanes(count: Int) -> [u8; lanes] {
  var wanted = [u8(0); lanes]
  limit = u8(count.clamp(0, lanes))
  for k in 0..lanes {
    wanted[k] = if u8(k) < limit { 255 } else { 0 }
  }

  wanted
}

inline fn clear_strip(edit cells: [u8], start: Int, stride: Int, rows: Int, width: Int) {
  wanted = first_lanes(width)
  var at = start
  for _ in 0..rows {
    edit row = cells[at..][..lanes]
    var drawn = [u8(0); lanes]
    for k in 0..lanes { drawn[k] = (row[k] & ~wanted[k]) | (air & wanted[k]) }
    for k in 0..lanes { row[k] = drawn[k] }
    at += stride
  }
}

inline fn draw_strip(
  edit cells: [u8],
  start: Int,
  stride: Int,
  card: Card,
  card_start: Int,
  rows: Int,
  width: Int,
) {
  (wanted, picture, card_width) = (first_lanes(width), card.cells[..], card.width)
  var at = start, from = card_start
  for _ in 0..rows {
    edit row = cells[at..][..lanes]
    behind = picture[from..][..lanes]
    var drawn = [u8(0); lanes]
    for k in 0..lanes {
      open = wanted[k] & if row[k] == air { u8(255) } else { 0 }
      drawn[k] = (row[k] & ~open) | (behind[k] & open)
    }

    for k in 0..lanes { row[k] = drawn[k] }
    (at, from) = (at + stride, from + card_width)
  }
}
