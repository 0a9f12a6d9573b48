// Keeps the lines that print a canvas in color, and rewrites only the parts whose cells change.
//
// Each character is an upper half block, whose background is the cell below it.
import ./cards { lanes }
import ./palette { Palette, color_bits }

const block = "▀"
const blocks: List<u8> = block.repeat(lanes).into_bytes()
const line_end = "\u{1b}[0m\n"

// Room for two codes and a block for each of a part's characters, and for what's copied past them.
const part_room = 64 * lanes

// A line is in parts of `lanes` characters, each of which ends at one of `ends`.
data Line { bytes: List<u8>, ends: List<Int> }

pub type ColorLines {
  lines: List<Line>,
  columns: Int,
  shown: List<u8>,  // the cells that the lines are of
  scratch: List<u8>,
}

pub fn ColorLines.new(columns: Int, rows: Int) -> ColorLines {
  blank = Line { bytes: copy line_end.bytes, ends: List.filled(columns.ceil_div(lanes), 0) }
  ColorLines {
    lines: List.filled(rows.ceil_div(2), blank),
    columns,
    shown: [],
    scratch: List.filled(part_room, u8(0)),
  }
}

pub fn ColorLines.add_to(self, edit out: List<u8>) {
  for line in @lines { out.extend(line.bytes) }
}

// Each row of the cells has one more after it, and the last has two parts' worth.
pub simd fn ColorLines.update(edit self, cells: [u8], colors: Palette) {
  if @shown.is_empty() { @shown = cells.map(cell => ~cell) }
  stride = @columns + 1
  for number, edit line in @lines {
    // A part's first code depends on the character before it.
    var start = 0, growth = 0, is_last_changed = false
    for part, edit end in line.ends {
      (upper, count) = (2 * number * stride + part * lanes, min(@columns - part * lanes, lanes))
      wanted = u32.max_value() >> (lanes - count)
      changed = wanted
        & (differences(cells, upper, @shown, upper)
          | differences(cells, upper + stride, @shown, upper + stride))
      end += growth
      if changed != 0 or is_last_changed {
        turns = if part == 0 {
          (differences(cells, upper + 1, cells, upper)
                | differences(cells, upper + stride + 1, cells, upper + stride))
              <<% 1 | 1
        } else {
          differences(cells, upper, cells, upper - 1)
            | differences(cells, upper + stride, cells, upper + stride - 1)
        }

        size = encode(
          edit @scratch[..part_room],
          cells[upper..][..lanes],
          cells[upper + stride..][..lanes],
          turns & wanted,
          count,
          colors,
        )
        splice(edit line.bytes, start, end, @scratch[..size])
        growth += start + size - end
        end = start + size
      }

      is_last_changed = changed >> (lanes - 1) != 0
      start = end
    }
  }

  @shown.copy_from(cells)
}

// Returns a bit for each lane whose two colors differ.
inline fn differences(cells: [u8], at: Int, others: [u8], other_at: Int) -> u32 {
  (ours, theirs) = (cells[at..][..lanes], others[other_at..][..lanes])
  var found: u32 = 0
  for k in 0..lanes {
    found |= if (ours[k] ^ theirs[k]) & color_bits != 0 { u32(1) << k } else { 0 }
  }

  found
}

// Writes a part's characters, with a code before each that has a bit in `turns`. Returns the size.
inline fn encode(
  edit out: [u8],
  upper: [u8],
  lower: [u8],
  turns: u32,
  count: Int,
  colors: Palette,
) -> Int {
  var rest = u64(turns) | u64(1) << count
  var column = rest.trailing_zeros()
  out[..blocks.size].copy_from(blocks)
  var at = block.size * column
  while column < count {
    at = put(edit out, at, colors.uppers[upper[column] & color_bits])
    at = put(edit out, at, colors.lowers[lower[column] & color_bits])
    rest &= rest - 1
    next = rest.trailing_zeros()
    out[at..][..block.size * lanes].copy_from(blocks[..block.size * lanes])
    (at, column) = (at + block.size * (next - column), next)
  }

  at
}

inline fn put(edit out: [u8], at: Int, code: palette.Code) -> Int {
  edit room = out[at..][..32]
  for k in 0..32 { room[k] = code.bytes[k] }
  at + code.size
}

inline fn splice(edit bytes: List<u8>, start: Int, end: Int, part: [u8]) {
  (tail, new_end) = (bytes.size - end, start + part.size)
  if new_end != end {
    bytes.grow_to(new_end + tail, 0)
    bytes.copy_items(end, new_end, tail)
    bytes.truncate(new_end + tail)
  }

  bytes[start..new_end].copy_from(part)
}
