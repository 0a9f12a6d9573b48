import math { tau }
import random
import ./shape { Shape }
import ./solid
import /src/samples
import /src/seat { Viewpoint }
import /src/theater { Piece }
import /src/track { Track }

fn piece_from(lines: Str) -> Piece {
  samples.parse("opening 4 4\npiece it\n{lines.replace(";", "\n")}\nscene one").pieces[1]
}

fn cells_at(piece: Piece, notch: Int) -> List<(Int, Int, Int, u8)> {
  var cells = List<(Int, Int, Int, u8)>()
  Shape(piece).each_cell(notch, (x, y, z, symbol) => cells.push((x, y, z, symbol)))
  cells.sorted()
}

test "layers stand on the same floor, one behind another" {
  expect cells_at(piece_from("at 5 1 2; fly -1; | a; |b; layer 2; |c"), 1)
    == [(5, 0, 2, 'b'), (5, 0, 3, 'c'), (5, 0, 4, 'c'), (6, 1, 2, 'a')]
}

test "a gap is the space of the notches on each side" {
  poses = Shape(piece_from("at 64 0 1; slide -2; |a a")).pose_solids()
  columns = poses.map(pose => List.filled_by(9, i => 60 + i).filter(x => pose.has(x, 0, 1)))
  expect columns == [[64, 66], [63, 64, 65, 66], [63, 65], [62, 63, 64, 65], [62, 64]]
}

test "a turntable is exact at right angles" {
  revolve = piece_from("at 0 0 5; turn 4; |abc")
  expect cells_at(revolve, 1) == [(1, 0, 4, 'a'), (1, 0, 5, 'b'), (1, 0, 6, 'c')]
  expect cells_at(revolve, 2) == [(0, 0, 5, 'c'), (1, 0, 5, 'b'), (2, 0, 5, 'a')]
}

test "a turntable sweeps only the quarters that it passes through" {
  gap = Shape(piece_from("at -4 0 9; turn 4; |#########")).pose_solids()[1]
  expect gap.has(3, 0, 12) and gap.has(-3, 0, 6)
  expect not gap.has(3, 0, 6) and not gap.has(-3, 0, 12) and not gap.has(5, 0, 13)
}

type Side = Int where 1 <= it <= 12
type Fraction = Int where 1 <= it <= 999

test "every point of a turning piece is in its gap's space" (
  width: Side,
  thickness: Side,
  gaps: Side,
  time: Fraction,
  along: Fraction,
  behind: Fraction,
) {
  notches = gaps + 1
  piece = piece_from("at 60 0 20; turn {notches}; layer {thickness}; |{"#".repeat(width)}")
  poses = Shape(piece).pose_solids()
  expect poses.size == Track(piece).pose_count()

  // The point is given by its distance and bearing from the axle.
  (dx, dz) = (F64(width * (along - 500)) / 1000.0, F64(thickness * (behind - 500)) / 1000.0)
  for notch in 0..notches {
    gap = poses[2 * notch + 1]
    bearing = dz.atan2(dx) + tau * (F64(notch) + F64(time) / 1000.0) / F64(notches)
    x = 60.0 + F64(width) / 2.0 + dx.hypot(dz) * bearing.cos()
    z = 20.0 + F64(thickness) / 2.0 + dx.hypot(dz) * bearing.sin()
    expect gap.has(
      x.floor().to_int() else panic("finite"),
      0,
      z.floor().to_int() else panic("finite"),
    )

    ends = [gap, poses[2 * notch], poses[(2 * notch + 2) % poses.size]]
    expect solid.union(ends).cell_count() == gap.cell_count()
  }
}

// Whether a turntable stops each of some evenly spaced lines of sight to where a cell appears. A
// line steps aside from one slice to the next. Here the lines are turned, and the cubes are left as
// they're drawn.
fn stops_sight(
  piece: Piece,
  notch: Int,
  viewpoint: Viewpoint,
  cell: (Int, Int, Int),
  line_count: Int,
) -> Bool {
  (x, y, depth) = cell
  cubes = cells_at(Piece { ..piece, travel: :fixed }, 0).filter(it => not piece.glass.has(it.3))
  axle_x = F64(piece.x) + F64(piece.width()) / 2.0
  axle_z = F64(piece.z) + F64(piece.thickness()) / 2.0
  var crossings = List<(Int, Int, Int, Int)>()
  for slice in 0..depth {
    (right, up) = shape.shift(viewpoint, slice)
    for cube in cubes {
      if cube.1 == y - up { crossings.push((x - right, slice, cube.0, cube.2)) }
    }
  }

  // The tilt keeps a line from lying along a face.
  angle = tau * F64(notch) / F64(piece.notch_count()) + 1e-12
  (cos, sin) = (angle.cos(), angle.sin())
  samples.range_of(line_count).all(line => {
    crossings.any(((real_x, slice, cube_x, cube_z)) => {
      across = F64(real_x) + (F64(line) + 0.5) / F64(line_count) - axle_x
      var enters = F64(slice) - axle_z + 1e-9, leaves = F64(slice + 1) - axle_z - 1e-9
      for (face, origin, slope) in [
        (F64(cube_x) - axle_x, across * cos, sin),
        (F64(cube_z) - axle_z, -across * sin, cos),
      ] {
        (a, b) = ((face - origin) / slope, (face + 1.0 - origin) / slope)
        (enters, leaves) = (max(enters, min(a, b)), min(leaves, max(a, b)))
      }

      enters < leaves
    })
  })
}

// A thousand lines find any gap that may not be ignored. It takes more to find one that may.
fn expect_true_shades(viewpoint: Viewpoint, edit rng: random.Rng, has_glass: Bool = false) {
  var piece = copy samples.revolving_theater(edit rng).pieces[2]
  if has_glass { piece = samples.glazed(piece, edit rng) }
  shades = Shape(piece).shade_solids(viewpoint)
  (right, up) = shape.shift(viewpoint, piece.z)
  for _ in 0..20 {
    notch = rng.below(shades.size)
    (x, y) = (piece.x + right + rng.below(piece.width()), up + rng.below(2))
    depth = rng.between(3, 11)
    if samples.range_of(depth).any(z => shades[notch].has(x, y, z)) {
      expect stops_sight(piece, notch, viewpoint, (x, y, depth), 1000)
    } else {
      expect [1000, 500_000].any(
        count => not stops_sight(piece, notch, viewpoint, (x, y, depth), count)
      )
    }
  }
}

test "a turntable hides a cell exactly when it stops every line of sight to it" (seed: u64) {
  var rng = random.new(seed)
  expect_true_shades(seat.straight_on, edit rng)
}

test "a turntable hides a cell from a seat exactly when it stops every line of sight" (seed: u64) {
  var rng = random.new(seed)
  viewpoint = samples.random_viewpoint(edit rng)
  expect_true_shades(viewpoint, edit rng)
}

test "a turntable's glass stops no line of sight" (seed: u64) {
  var rng = random.new(seed)
  viewpoint = samples.random_viewpoint(edit rng)
  expect_true_shades(viewpoint, edit rng, has_glass: true)
}
