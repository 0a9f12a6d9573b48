// What the parts of one piece cover between them, along a row of cells that's seen from the front.
//
// A turned part covers only some of a cell, so the row is measured in points.
import ./bits

pub const points_per_cell = 1 << 30

// The points from `left` up to `right`.
pub data Span { left: Int, right: Int }

pub type Shadow { spans: List<Span>, pub readonly cells: List<u64> }
  // The spans go from left to right, and none touches the next.
  claim every span in @spans { span.left < span.right }
  claim every later in 0..@spans.size {
    every earlier in 0..later { @spans[earlier].right < @spans[later].left }
  }

  // A cell's bit is set exactly when all of its width is covered.
  claim every x in 0..64 * @cells.size { bits.is_set(@cells, x) == @covers(x) }

pub spec fn Shadow.has(self, point: Int) -> Bool {
  any span in @spans { span.left <= point < span.right }
}

spec fn Shadow.covers(self, x: Int) -> Bool {
  every point in x * points_per_cell..(x + 1) * points_per_cell { @has(point) }
}

pub fn Shadow.new(cell_count: Int) -> Shadow {
  claim every point: Int { not result.has(point) }

  Shadow { spans: [], cells: bits.cleared(cell_count) }
}

pub fn Shadow.add(edit self, span: Span) {
  require 0 <= span.left < span.right
  claim every point: Int {
    @has(point) == ((old self).has(point) or span.left <= point < span.right)
  }

  start = @spans.partition_point(it => it.right < span.left)
  end = @spans.partition_point(it => it.left <= span.right)
  joined = if start < end {
    Span { left: min(span.left, @spans[start].left), right: max(span.right, @spans[end - 1].right) }
  } else {
    span
  }

  @spans.remove_range(start, end)
  @spans.insert(start, joined)
  bits.fill(edit @cells, joined.left.ceil_div(points_per_cell), joined.right / points_per_cell)
}
