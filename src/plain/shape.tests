// Works out which cells a piece takes up in each of its poses, and which it hides at each notch.
import math { tau }
import ./solid { Bounds, Solid }
import /src/seat { Viewpoint }
import /src/theater { Piece }

// A turn is sampled so often that no point of the piece is ever further than this, in cells, from
// where a sample has it. Each sample is widened by as much, so nothing slips between two of them.
const sweep_margin = 0.125

// Cells that only touch don't overlap, whichever way the floats were rounded.
const touching = 1e-7

// Each cube is widened by this much on each side, so that rounding leaves no crack between two.
const overlap = 1e-6

// The cells that stand on one square of the floor at notch 0, each with its y and its character.
data Post { x: Int, z: Int, cells: List<(Int, u8)> }

// A square of the floor that a turned post is over. `depth` is exactly how far back the post is.
data Landing { x: Int, z: Int, post: Int, depth: F64 }

pub type Shape { travel: theater.Travel, bounds: Bounds, posts: List<Post>, glass: List<u8> }

pub fn Shape.new(piece: Piece) -> Shape {
  var posts = List<Post>(), back = piece.z, width = 0, height = 0
  for layer in piece.layers {
    layer_width = layer.rows.map(row => row.size).max() else 0
    for across in 0..layer_width {
      var cells = List<(Int, u8)>()
      for down, row in layer.rows {
        if row.get(across) is some(symbol) and symbol != ' ' {
          cells.push((piece.y + layer.rows.size - 1 - down, symbol))
        }
      }

      if cells.is_empty() { continue }
      for z in back..back + layer.thickness { posts.push(Post { x: piece.x + across, z, cells }) }
    }

    back += layer.thickness
    width = max(width, layer_width)
    height = max(height, layer.rows.size)
  }

  (left, bottom, front) = (piece.x, piece.y, piece.z)
  bounds = Bounds { left, right: left + width, bottom, top: bottom + height, front, back }
  Shape { travel: piece.travel, bounds, posts, glass: piece.glass }
}

// Returns the cells that light can't pass through, within the same bounds.
pub fn Shape.opaque(self) -> Shape {
  var posts = copy @posts
  for edit post in posts { post.cells.retain(((_, symbol)) => not @glass.has(symbol)) }
  Shape { ..self, posts: posts.filter(post => not post.cells.is_empty()) }
}

// Calls visit with the x, y, z and character of each cell at a notch. Where a turntable puts two
// characters in one cell, the one that's nearer the audience comes last.
pub fn Shape.each_cell(self, notch: Int, visit: fn(Int, Int, Int, u8)) {
  if @travel is :turn(notches) {
    for landing in @landings([angle(notch, notches)], 0.0).sorted_by(each => -each.depth) {
      for (y, symbol) in @posts[landing.post].cells { visit(landing.x, y, landing.z, symbol) }
    }

    return
  }

  (right, up) = @offset(notch)
  for post in @posts {
    for (y, symbol) in post.cells { visit(post.x + right, y + up, post.z, symbol) }
  }
}

fn Shape.offset(self, notch: Int) -> (Int, Int) {
  match @travel {
    :slide(cells) => (cells.sign() * notch, 0)
    :fly(cells) => (0, cells.sign() * notch)
    :fixed | :turn(_) => (0, 0)
  }
}

// Returns the space that each pose takes up. A gap includes the notches at both of its ends.
pub fn Shape.pose_solids(self) -> List<Solid> {
  match @travel {
    :fixed => @straight_poses(0)
    :slide(cells) | :fly(cells) => @straight_poses(cells.abs())
    :turn(notches) => @turning_poses(notches)
  }
}

fn Shape.straight_poses(self, gap_count: Int) -> List<Solid> {
  var first = Solid.new(@bounds)
  @each_cell(0, (x, y, z, _) => first.add(x, y, z))
  (step_right, step_up) = @offset(1)
  first_gap = solid.union([first, first.shifted(step_right, step_up)])
  List.filled_by(2 * gap_count + 1, pose => {
    (right, up) = @offset(pose / 2)
    if pose % 2 == 0 { first.shifted(right, up) } else { first_gap.shifted(right, up) }
  })
}

fn Shape.turning_poses(self, notches: Int) -> List<Solid> {
  gap_angle = angle(1, notches)
  samples = whole(@radius() * gap_angle / (2.0 * sweep_margin)) + 1
  List.filled_by(2 * notches, pose => {
    start = angle(pose / 2, notches)
    @solid_over(
      if pose % 2 == 0 {
        @landings([start], 0.0)
      } else {
        angles = List.filled_by(samples + 1, i => start + gap_angle * F64(i) / F64(samples))
        @landings(angles, sweep_margin)
      }
    )
  })
}

fn Shape.solid_over(self, landings: [Landing]) -> Solid {
  var bounds = solid.nowhere
  for Landing { x, z, .. } in landings {
    bounds = bounds.hull(Bounds { ..@bounds, left: x, right: x + 1, front: z, back: z + 1 })
  }

  var made = Solid.new(bounds)
  for landing in landings {
    for (y, _) in @posts[landing.post].cells { made.add(landing.x, y, landing.z) }
  }

  made
}

// Returns cells for each notch, such that the piece hides just what appears behind them.
pub fn Shape.shade_solids(self, viewpoint: Viewpoint = seat.straight_on) -> List<Solid> {
  opaque = @opaque()
  :turn(notches) =
    @travel else return opaque.pose_solids().chunks(2).map(poses => seen_from(viewpoint, poses[0]))

  List.filled_by(notches, notch => opaque.turned_shade(angle(notch, notches), viewpoint))
}

// Puts each cell where it appears.
pub fn seen_from(viewpoint: Viewpoint, space: Solid) -> Solid {
  if viewpoint == seat.straight_on { copy space } else { space.slanted(z => shift(viewpoint, z)) }
}

// A cell is in the shade if the slices of cubes that are nearer than the next cover its whole
// width.
fn Shape.turned_shade(self, by: F64, viewpoint: Viewpoint) -> Solid {
  var shade = Solid.new(seen_from(viewpoint, @solid_over(@landings([by], 0.0))).bounds)
  Bounds { left, right, bottom, top, front, back } = shade.bounds
  for y in bottom..top {
    var spans = List<(F64, F64)>()
    for z in front..back {
      (across, up) = shift(viewpoint, z)
      for post in @posts {
        if not post.cells.any(cell => cell.0 + up == y) { continue }
        (start, end) = span_in_slice(@corners(post, by), F64(z)) else continue
        spans.push((start + F64(across), end + F64(across)))
      }

      spans.sort_by(it => it.0)
      for x in left..right {
        var reached = F64(x)
        for (start, end) in spans {
          if start <= reached { reached = max(reached, end) }
        }

        if reached >= F64(x + 1) { shade.add(x, y, z) }
      }
    }
  }

  shade
}

// Returns the x and the depth of each corner of a turned post, in order around it.
fn Shape.corners(self, post: Post, by: F64) -> List<(F64, F64)> {
  axle_x = F64(@bounds.left + @bounds.right) / 2.0
  axle_z = F64(@bounds.front + @bounds.back) / 2.0
  [(0, 0), (1, 0), (1, 1), (0, 1)].map(((right, back)) => {
    (across, behind) = (F64(post.x + right) - axle_x, F64(post.z + back) - axle_z)
    (axle_x + across * by.cos() - behind * by.sin(), axle_z + across * by.sin() + behind * by.cos())
  })
}

// Returns the left and right of the part of a square that's in the slice at a depth, if any is.
fn span_in_slice(corners: [(F64, F64)], depth: F64) -> (F64, F64)? {
  if corners.all(corner => corner.1 > depth + 1.0 - touching) { return none }
  if corners.all(corner => corner.1 < depth + touching) { return none }
  var left = F64.infinity(), right = -F64.infinity()
  for index, (x, z) in corners {
    if depth <= z <= depth + 1.0 { (left, right) = (min(left, x), max(right, x)) }
    (next_x, next_z) = corners[(index + 1) % 4]
    for face in [depth, depth + 1.0] {
      if (z < face) == (next_z < face) { continue }
      crossing = x + (next_x - x) * (face - z) / (next_z - z)
      (left, right) = (min(left, crossing), max(right, crossing))
    }
  }

  (left - overlap, right + overlap)
}

// A turntable's axle is in the middle of its bounds. This is how far the corners are from it.
fn Shape.radius(self) -> F64 {
  F64(@bounds.right - @bounds.left).hypot(F64(@bounds.back - @bounds.front)) / 2.0
}

// Returns each square that a post is over, or within the margin of, at any of these angles.
fn Shape.landings(self, angles: [F64], margin: F64) -> List<Landing> {
  axle_x = F64(@bounds.left + @bounds.right) / 2.0
  axle_z = F64(@bounds.front + @bounds.back) / 2.0
  turns = angles.map(each => (each.cos(), each.sin()))

  // The last post that was over each square of the floor, so that none is listed twice.
  extent = whole(@radius()) + 3
  (floor_x, floor_z) = (whole(axle_x) - extent, whole(axle_z) - extent)
  side = 2 * extent + 1
  var last_post = List.filled(side * side, -1), found = List<Landing>()
  for id, post in @posts {
    (across, behind) = (F64(post.x) + 0.5 - axle_x, F64(post.z) + 0.5 - axle_z)
    for (cos, sin) in turns {
      center_x = axle_x + across * cos - behind * sin
      depth = axle_z + across * sin + behind * cos
      each_square_under(center_x, depth, cos, sin, margin, (x, z) => {
        square = (z - floor_z) * side + x - floor_x
        if last_post[square] != id { found.push(Landing { x, z, post: id, depth }) }
        last_post[square] = id
      })
    }
  }

  found
}

// Two squares overlap unless they're apart along one of their four axes. The loops' limits test
// the floor's two, and the `if` tests those of the turned square.
inline fn each_square_under(x: F64, z: F64, cos: F64, sin: F64, margin: F64, visit: fn(Int, Int)) {
  reach = (cos.abs() + sin.abs()) / 2.0 + margin - touching
  for square_z in whole(z - reach)..=whole(z + reach) {
    for square_x in whole(x - reach)..=whole(x + reach) {
      (dx, dz) = (F64(square_x) + 0.5 - x, F64(square_z) + 0.5 - z)
      if max((dx * cos + dz * sin).abs(), (dz * cos - dx * sin).abs()) < reach + 0.5 {
        visit(square_x, square_z)
      }
    }
  }
}

// How far right and up the slice at a depth appears. `round` takes halves away from zero.
pub fn shift(viewpoint: Viewpoint, depth: Int) -> (Int, Int) {
  (right, up) = (F64(viewpoint.right * depth) / 100.0, F64(viewpoint.up * depth) / 100.0)
  (whole(right.round()), whole(up.round()))
}

// As the notches count up, the right side goes away from the audience.
fn angle(notch: Int, notches: Int) -> F64 { tau * F64(notch) / F64(notches) }

inline fn whole(number: F64) -> Int { number.floor().to_int() else panic("a stage is finite") }
