// Works out which cells a piece is drawn in at each notch.
import math { tau }
import ./box { Bounds }
import ./theater { Piece }

// Cells that only touch don't overlap, whichever way the floats were rounded.
const touching = 1e-7

// The cells that stand on one square of the floor at notch 0, each with its y and its character.
data Post { x: Int, z: Int, cells: List<(Int, u8)> }

// A square of the floor that a turned post is over. `depth` is exactly how far back the post is.
data Landing { x: Int, z: Int, post: Int, depth: F64 }

pub type Shape { travel: theater.Travel, bounds: Bounds, posts: List<Post> }

pub fn Shape.new(piece: Piece) -> Shape {
  var posts = List<Post>(), back = piece.z, width = 0, height = 0
  for layer in piece.layers {
    layer_width = layer.rows.map(row => row.size).max() else 0
    for across in 0..layer_width {
      var cells = List<(Int, u8)>()
      for down, row in layer.rows {
        if row.get(across) is some(symbol) and symbol != ' ' {
          cells.push((piece.y + layer.rows.size - 1 - down, symbol))
        }
      }

      if cells.is_empty() { continue }
      for z in back..back + layer.thickness { posts.push(Post { x: piece.x + across, z, cells }) }
    }

    back += layer.thickness
    width = max(width, layer_width)
    height = max(height, layer.rows.size)
  }

  (left, bottom, front) = (piece.x, piece.y, piece.z)
  bounds = Bounds { left, right: left + width, bottom, top: bottom + height, front, back }
  Shape { travel: piece.travel, bounds, posts }
}

// Calls visit with the x, y, z and character of each cell at a notch. Where a turntable puts two
// characters in one cell, the one that's nearer the audience comes last.
pub fn Shape.each_cell(self, notch: Int, visit: fn(Int, Int, Int, u8)) {
  if @travel is :turn(notches) {
    for landing in @landings([angle(notch, notches)], 0.0).sorted_by(each => -each.depth) {
      for (y, symbol) in @posts[landing.post].cells { visit(landing.x, y, landing.z, symbol) }
    }

    return
  }

  (right, up) = @offset(notch)
  for post in @posts {
    for (y, symbol) in post.cells { visit(post.x + right, y + up, post.z, symbol) }
  }
}

fn Shape.offset(self, notch: Int) -> (Int, Int) {
  match @travel {
    :slide(cells) => (cells.sign() * notch, 0)
    :fly(cells) => (0, cells.sign() * notch)
    :fixed | :turn(_) => (0, 0)
  }
}

// A turntable's axle is in the middle of its bounds. This is how far the corners are from it.
fn Shape.radius(self) -> F64 {
  F64(@bounds.right - @bounds.left).hypot(F64(@bounds.back - @bounds.front)) / 2.0
}

// Returns each square that a post is over, or within the margin of, at any of these angles.
fn Shape.landings(self, angles: [F64], margin: F64) -> List<Landing> {
  axle_x = F64(@bounds.left + @bounds.right) / 2.0
  axle_z = F64(@bounds.front + @bounds.back) / 2.0
  turns = angles.map(each => (each.cos(), each.sin()))

  // The last post that was over each square of the floor, so that none is listed twice.
  extent = whole(@radius()) + 3
  (floor_x, floor_z) = (whole(axle_x) - extent, whole(axle_z) - extent)
  side = 2 * extent + 1
  var last_post = List.filled(side * side, -1), found = List<Landing>()
  for id, post in @posts {
    (across, behind) = (F64(post.x) + 0.5 - axle_x, F64(post.z) + 0.5 - axle_z)
    for (cos, sin) in turns {
      center_x = axle_x + across * cos - behind * sin
      depth = axle_z + across * sin + behind * cos
      each_square_under(center_x, depth, cos, sin, margin, (x, z) => {
        square = (z - floor_z) * side + x - floor_x
        if last_post[square] != id { found.push(Landing { x, z, post: id, depth }) }
        last_post[square] = id
      })
    }
  }

  found
}

// Two squares overlap unless they're apart along one of their four axes. The loops' limits test
// the floor's two, and the `if` tests those of the turned square.
inline fn each_square_under(x: F64, z: F64, cos: F64, sin: F64, margin: F64, visit: fn(Int, Int)) {
  reach = (cos.abs() + sin.abs()) / 2.0 + margin - touching
  for square_z in whole(z - reach)..=whole(z + reach) {
    for square_x in whole(x - reach)..=whole(x + reach) {
      (dx, dz) = (F64(square_x) + 0.5 - x, F64(square_z) + 0.5 - z)
      if max((dx * cos + dz * sin).abs(), (dz * cos - dx * sin).abs()) < reach + 0.5 {
        visit(square_x, square_z)
      }
    }
  }
}

// As the notches count up, the right side goes away from the audience.
fn angle(notch: Int, notches: Int) -> F64 { tau * F64(notch) / F64(notches) }

inline fn whole(number: F64) -> Int { number.floor().to_int() else panic("a stage is finite") }
