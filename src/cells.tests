// Turns each kind of set of cells into a sorted list, so that tests can compare them.
import ./body { Body }
import ./plain/solid { Solid }

pub type Cell = (Int, Int, Int)

pub fn of_body(body: Body) -> List<Cell> {
  var cells = List<Cell>()
  for band in body.bands {
    for strip in body.strips(band) {
      for x in strip.left - 1..=strip.right {
        if body.cells(strip, x) & 1 == 0 { continue }
        for y in band.bottom..band.top {
          for z in strip.front..strip.back { cells.push((x, y, z)) }
        }
      }
    }
  }

  cells.sorted()
}

pub fn of_solid(solid: Solid) -> List<Cell> {
  var cells = List<Cell>()
  for x in solid.bounds.left..solid.bounds.right {
    for y in solid.bounds.bottom..solid.bounds.top {
      for z in solid.bounds.front..solid.bounds.back {
        if solid.has(x, y, z) { cells.push((x, y, z)) }
      }
    }
  }

  cells
}
