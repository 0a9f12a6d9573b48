// What the parts of one piece cover between them, along a row of cells that's seen from the front.
//
// A turned part covers only some of a cell, so the row is measured in points.
import ./bits

pub const points_per_cell = 1 << 30

// The points from `left` up to `right`.
pub data Span { left: Int, right: Int }

pub type Shadow { spans: List<Span>, pub readonly cells: List<u64> }
  claim are_apart(@spans)

  // A cell's bit is set exactly when all of its width is covered.
  claim every x in 0..64 * @cells.size { bits.is_set(@cells, x) == have_cell(@spans, x) }

pub spec fn Shadow.has(self, point: Int) -> Bool { have_point(@spans, point) }

// The spans go from left to right, and none touches the next.
spec fn are_apart(spans: [Span]) -> Bool {
  (every span in spans { span.left < span.right }) and every later in 0..spans.size {
    every earlier in 0..later { spans[earlier].right < spans[later].left }
  }
}

spec fn Span.has(self, point: Int) -> Bool { @left <= point < @right }

spec fn have_point(spans: [Span], point: Int) -> Bool {
  any span in spans { span.has(point) }
}

spec fn have_cell(spans: [Span], x: Int) -> Bool {
  every point in x * points_per_cell..(x + 1) * points_per_cell { have_point(spans, point) }
}

pub fn Shadow.new(cell_count: Int) -> Shadow {
  claim every point: Int { not result.has(point) }

  Shadow { spans: [], cells: bits.cleared(cell_count) }
}

pub fn Shadow.add(edit self, span: Span) {
  require 0 <= span.left < span.right
  claim every point: Int { @has(point) == ((old self).has(point) or span.has(point)) }

  joined = join(edit @spans, span)
  (first, end) = (joined.left.ceil_div(points_per_cell), joined.right.floor_div(points_per_cell))
  bits.fill(edit @cells, first, end)
}

// Adds a span, and returns what it and those that it touches have become.
fn join(edit spans: List<Span>, span: Span) -> Span {
  proved require are_apart(spans) and span.left < span.right
  claim are_apart(spans)
  claim every point: Int {
    have_point(spans, point) == (have_point(old spans, point) or span.has(point))
  }

  claim every point: Int {
    have_point(spans, point) == (have_point(old spans, point) or result.has(point))
  }

  // There's a gap at each end of it, so a cell that it only reaches into isn't covered.
  claim not have_point(spans, result.left - 1) and not have_point(spans, result.right)

  start = spans.partition_point(it => it.right < span.left)
  end = spans.partition_point(it => it.left <= span.right)
  joined = if start < end {
    Span { left: min(span.left, spans[start].left), right: max(span.right, spans[end - 1].right) }
  } else {
    span
  }

  spans.remove_range(start, end)
  spans.insert(start, joined)
  joined
}
