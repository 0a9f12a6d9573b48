// The plain version of a solid is a Set of cells. The cells are few, and lie on each side of the
// joins between words, so that they often meet.
import ./solid { Bounds, Solid, nowhere, union }

type Cell = (Int, Int, Int)
type Few = Int where 0 <= it <= 2
data Spot { join: Few, x: Few, y: Few, z: Few }

fn cells_at(spots: [Spot]) -> Set<Cell> {
  Set.of(spots.map(spot => (64 * (spot.join - 1) + spot.x - 1, spot.y - 1, spot.z)))
}

fn solid_of(cells: Set<Cell>) -> Solid {
  var bounds = nowhere
  for (x, y, z) in cells {
    bounds =
      bounds.hull(Bounds { left: x, right: x + 1, bottom: y, top: y + 1, front: z, back: z + 1 })
  }

  var made = Solid.new(bounds)
  for (x, y, z) in cells { made.add(x, y, z) }
  made
}

fn Solid.is_exactly(self, cells: [Cell]) -> Bool {
  @cell_count() == cells.size
    and @is_empty() == cells.is_empty()
    and cells.all(((x, y, z)) => @has(x, y, z))
}

test "solids overlap and join as sets of cells do" (first: List<Spot>, second: List<Spot>) {
  (a, b) = (cells_at(first), cells_at(second))
  expect solid_of(a).overlaps(solid_of(b)) == a.any(cell => b.has(cell))
  expect union([solid_of(a), solid_of(b)]).is_exactly(a.union(b).keys())
}

test "shifting moves every cell" (spots: List<Spot>, right: i8, up: i8) {
  cells = cells_at(spots)
  expected = cells.map(((x, y, z)) => (x + right, y + up, z))
  expect solid_of(cells).shifted(right, up).is_exactly(expected)
}

test "framing keeps the cells in the opening" (spots: List<Spot>) {
  (width, height) = (each(1, 63, 64, 65, 200), each(1, 2))
  cells = cells_at(spots)
  expected = cells.keys().filter(((x, y, _)) => 0 <= x < width and 0 <= y < height)
  expect solid_of(cells).framed(width, height).is_exactly(expected)
}

test "a cover hides only what's straight behind it" (spots: List<Spot>, cover_spots: List<Spot>) {
  (cells, cover) = (cells_at(spots), cells_at(cover_spots))
  var seen = solid_of(cells)
  seen.hide_behind(solid_of(cover))
  expected =
    cells.keys().filter(((x, y, z)) => not cover.any(c => c.0 == x and c.1 == y and c.2 < z))
  expect seen.is_exactly(expected)
  expect solid_of(cells).is_partly_behind(solid_of(cover)) == (expected.size < cells.size)
}
