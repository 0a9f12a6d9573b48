import random
import ./cells
import ./plain/shape { Shape }
import ./samples

test "a piece's body has the cells of its plain solid, in the tightest bounds" (seed: u64) {
  var rng = random.new(seed)
  piece = Piece { ..samples.wide_piece(edit rng, "it", 100), travel: :fixed }
  expected = cells.of_solid(Shape(piece).pose_solids()[0])
  made = of_piece(piece)
  expect cells.of_body(made) == expected

  var bounds = box.nowhere
  for (x, y, z) in expected {
    bounds =
      bounds.hull(Bounds { left: x, right: x + 1, bottom: y, top: y + 1, front: z, back: z + 1 })
  }

  expect made.bounds == bounds
}

test "rows with cells in the same places share a band" {
  rows: List<Text> = ["a b", "c d", "", "e f", "ghi", "jkl"]
  made = of_piece(Piece { name: "it", layers: [samples.layer(1, rows)] })
  expect made.bands.map(band => (band.bottom, band.top)) == [(0, 2), (2, 3), (4, 6)]
  expect made.bands_between(2, 4) == made.bands[1..2] and made.words.size == 2
}
