// Keeps the lines that print a canvas in color, and rewrites only the parts whose cells change.
//
// Each character is an upper half block, whose background is the cell below it.
import ./bits
import ./canvas { Canvas }
import ./cards { lanes }
import ./palette { Palette, color_bits }

const block = "▀"
const blocks: List<u8> = block.repeat(lanes).into_bytes()
const line_end = "\u{1b}[0m\n"

// Room for two codes and a block for each of a part's characters, and for what's copied past them.
const part_room = 64 * lanes

// Each line is in parts of `lanes` characters. A part keeps the cells that it was written for, and
// a bit for each character that needed a code.
data Part { upper: [u8; lanes] = [0; lanes], lower: [u8; lanes] = [0; lanes], turns: u32 = 0 }

// New bytes for a part, which are in the scratch space. The old bytes from `kept_start` up to
// `kept_end` follow them, and have to move by `shift`.
data Rewrite { part: Int, start: Int, end: Int, shift: Int, kept_start: Int, kept_end: Int }

pub type ColorLines {
  width: Int,
  height: Int,
  parts_in_line: Int,
  parts: List<Part>,
  starts: List<Int>,  // where each part is printed, and then where the last one ends
  stale: List<u64>,   // a bit for each part that has been drawn on
  pub readonly printed: List<u8> = [],
  rewrites: List<Rewrite> = [],
  scratch: List<u8> = [],
}

// Takes the size of the opening.
pub fn ColorLines.new(width: Int, height: Int) -> ColorLines {
  parts_in_line = (width + 2).ceil_div(lanes)
  count = parts_in_line * (height + 2).ceil_div(2)
  var stale = bits.cleared(count)
  bits.fill(edit stale, 0, count)
  ColorLines {
    width,
    height,
    parts_in_line,
    parts: List.filled(count, Part {}),
    starts: List.filled(count + 1, 0),
    stale,
  }
}

pub fn ColorLines.set_caption(edit self, caption: [u8]) {
  @printed.truncate(@starts[@parts.size])
  @printed.extend(caption)
}

// Has to be called after each drawing.
pub fn ColorLines.update(edit self, picture: Canvas, colors: Palette) {
  if picture.redrawn.is_empty() { return }

  // The character after an area is stale too, since its code depends on the one before it.
  for area in picture.redrawn {
    (first, last) = ((area.left + 1) / lanes, (area.right + 1) / lanes)
    for line in (@height + 1 - area.top) / 2..=(@height - area.bottom) / 2 {
      bits.fill(edit @stale, line * @parts_in_line + first, line * @parts_in_line + last + 1)
    }
  }

  @find_rewrites(picture.cells, colors)
  @apply_rewrites()
}

simd fn ColorLines.find_rewrites(edit self, cells: [u8], colors: Palette) {
  @rewrites.clear()
  stride = @width + 3
  var used = 0, shift = 0, line = 0
  for word_index, edit word in @stale {
    while word != 0 {
      index = 64 * word_index + word.trailing_zeros()
      word &= word - 1
      while index >= (line + 1) * @parts_in_line { line += 1 }
      column = (index - line * @parts_in_line) * lanes
      (at, count) = (2 * line * stride + column, min(@width + 2 - column, lanes))
      (upper, lower) = (cells[at..][..lanes], cells[at + stride..][..lanes])
      wanted = u32.max_value() >> (lanes - count)
      turns = wanted & turns_in(cells, at, stride, column == 0)
      edit part = @parts[index]
      is_written = @starts[index] < @starts[index + 1]
      if is_written
          and turns == part.turns
          and wanted & (differences(upper, part.upper) | differences(lower, part.lower)) == 0 {
        continue
      }

      part.upper.copy_from(upper)
      part.lower.copy_from(lower)
      part.turns = turns

      @scratch.grow_to(used + part_room, 0)
      var end = used + encode(edit @scratch[used..][..part_room], part, count, colors)
      if column + count == @width + 2 {
        @scratch[end..][..line_end.size].copy_from(line_end)
        end += line_end.size
      }

      kept_start = @starts[index + 1]
      shift += end - used - (kept_start - @starts[index])
      if edit @rewrites.last() is some(before) { before.kept_end = @starts[index] }
      @rewrites.push(Rewrite {
        part: index,
        start: used,
        end,
        shift,
        kept_start,
        kept_end: @starts[@parts.size],
      })

      used = end
    }
  }
}

// Each byte that's kept moves just once. Those that go left do so first, from the left, and then
// those that go right, from the right, so that none lands on one that has yet to move.
fn ColorLines.apply_rewrites(edit self) {
  last = @rewrites.last() else return
  @printed.grow_to(last.kept_end + last.shift, 0)
  for it in @rewrites {
    if it.shift < 0 {
      @printed.copy_items(it.kept_start, it.kept_start + it.shift, it.kept_end - it.kept_start)
    }
  }

  for it in reverse @rewrites {
    if it.shift > 0 {
      @printed.copy_items(it.kept_start, it.kept_start + it.shift, it.kept_end - it.kept_start)
    }
  }

  for index, it in @rewrites {
    end = it.kept_start + it.shift
    @printed[end - (it.end - it.start)..end].copy_from(@scratch[it.start..it.end])
    next = @rewrites.get(index + 1)?.part else @parts.size
    for edit start in @starts[it.part + 1..next + 1] { start += it.shift }
  }
}

// Returns a bit for each character whose colors aren't those of the one before it.
inline fn turns_in(cells: [u8], at: Int, stride: Int, is_first: Bool) -> u32 {
  upper = at - Int(not is_first)
  lower = upper + stride
  changes = differences(cells[upper..][..lanes], cells[upper + 1..][..lanes])
    | differences(cells[lower..][..lanes], cells[lower + 1..][..lanes])
  if is_first { changes <<% 1 | 1 } else { changes }
}

// Returns a bit for each lane whose two colors differ.
inline fn differences(ours: [u8], theirs: [u8]) -> u32 {
  require ours.size == lanes, theirs.size == lanes

  var found: u32 = 0
  for k in 0..lanes {
    found |= if (ours[k] ^ theirs[k]) & color_bits != 0 { u32(1) << k } else { 0 }
  }

  found
}

// Writes a part's characters, with a code before each that needs one. Returns the size.
inline fn encode(edit out: [u8], part: Part, count: Int, colors: Palette) -> Int {
  var rest = u64(part.turns) | u64(1) << count
  var column = rest.trailing_zeros()
  out[..blocks.size].copy_from(blocks)
  var at = block.size * column
  while column < count {
    at = put(edit out, at, colors.uppers[part.upper[column] & color_bits])
    at = put(edit out, at, colors.lowers[part.lower[column] & color_bits])
    rest &= rest - 1
    next = rest.trailing_zeros()
    out[at..][..block.size * lanes].copy_from(blocks[..block.size * lanes])
    (at, column) = (at + block.size * (next - column), next)
  }

  at
}

inline fn put(edit out: [u8], at: Int, code: palette.Code) -> Int {
  edit room = out[at..][..32]
  for k in 0..32 { room[k] = code.bytes[k] }
  at + code.size
}
