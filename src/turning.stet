// Works out which cells a turntable takes up in each of its poses.
//
// A post is what stands on one square of the floor at notch 0. A turned post takes up each square
// that it's partly over, and `each_square_under` says which those are. That's slow for a whole
// turntable, so posts that are alike are turned together, as a block.
part shading

import math { tau }
import parallel
import ./bits
import ./body { Band, Body }
import ./moves
import ./seat { Viewpoint }
import ./shadow { Shadow, Span }
import ./theater { Piece }
import ./track { Track }

// A turn is sampled so often that no point of the piece is ever further than this, in cells, from
// where a sample has it. Each sample is widened by as much, so nothing slips between two of them.
const sweep_margin = 0.125

// Cells that only touch don't overlap, whichever way the floats were rounded.
const touching = 1e-7

// A square that's this near a block's outline is left to the posts. It's far more than `touching`
// or any rounding, so a block always gives the squares that its posts would.
const doubt = 1e-4

// A piece that has been turned about its axle, which is in the middle of its picture.
pub data Turn { axle_x: F64, axle_z: F64, cos: F64, sin: F64, margin: F64 }

pub fn at_notch(piece: Piece, notch: Int) -> Turn {
  Turntable.sized(piece).turn(angle(notch, piece.notch_count()), 0.0)
}

// As the notches count up, the right side goes away from the audience.
fn angle(notch: Int, notches: Int) -> F64 { tau * F64(notch) / F64(notches) }

// Returns where a point of the piece has been turned to.
pub inline fn Turn.place(self, x: F64, z: F64) -> (F64, F64) {
  (across, behind) = (x - @axle_x, z - @axle_z)
  (@axle_x + across * @cos - behind * @sin, @axle_z + across * @sin + behind * @cos)
}

// How far a post reaches from its center, along either of the floor's axes.
inline fn Turn.reach(self) -> F64 { (@cos.abs() + @sin.abs()) / 2.0 + @margin - touching }

// Calls visit with each square that a post is over, and exactly how far back the post is.
//
// Two squares overlap unless they're apart along one of their four axes. The loops' limits test
// the floor's two, and the `if` tests those of the turned square.
pub inline fn Turn.each_square_under(self, post_x: Int, post_z: Int, visit: fn(Int, Int, F64)) {
  (x, z) = @place(F64(post_x) + 0.5, F64(post_z) + 0.5)
  reach = @reach()
  for square_z in whole(z - reach)..=whole(z + reach) {
    for square_x in whole(x - reach)..=whole(x + reach) {
      (dx, dz) = (F64(square_x) + 0.5 - x, F64(square_z) + 0.5 - z)
      if max((dx * @cos + dz * @sin).abs(), (dz * @cos - dx * @sin).abs()) < reach + 0.5 {
        visit(square_x, square_z, z)
      }
    }
  }
}

// A rectangle of posts that all have cells at the same heights.
data Block { left: Int, right: Int, front: Int, back: Int }

// Some squares of the floor that are side by side.
data Run { z: Int, left: Int, right: Int }

// Asks the posts of a block that are near enough whether they're over a square.
fn Turn.is_over(self, block: Block, x: Int, z: Int) -> Bool {
  (near_x, near_z) = Turn { ..self, sin: -@sin }.place(F64(x) + 0.5, F64(z) + 0.5)
  var is_found = false
  for post_x in max(whole(near_x) - 2, block.left)..min(whole(near_x) + 3, block.right) {
    for post_z in max(whole(near_z) - 2, block.front)..min(whole(near_z) + 3, block.back) {
      @each_square_under(post_x, post_z, (square_x, square_z, _) => {
        if square_x == x and square_z == z { is_found = true }
      })
    }
  }

  is_found
}

// Calls visit with runs that make up the squares that a block is over. This is the same test of
// four axes, for a rectangle, solved for the x of each row's first and last square.
inline fn Turn.each_run_under(self, block: Block, visit: fn(Run)) {
  (x, z) = @place(F64(block.left + block.right) / 2.0, F64(block.front + block.back) / 2.0)
  half_width = F64(block.right - block.left - 1) / 2.0
  half_depth = F64(block.back - block.front - 1) / 2.0
  reach = @reach() + 0.5
  reach_x = half_width * @cos.abs() + half_depth * @sin.abs() + reach
  reach_z = half_width * @sin.abs() + half_depth * @cos.abs() + reach
  (by_cos, by_sin) = (inverse(@cos), inverse(@sin))
  for row in whole(z - reach_z + 0.5 - doubt)..=whole(z + reach_z - 0.5 + doubt) {
    dz = F64(row) + 0.5 - z
    slopes = Slopes {
      along: -dz * @sin * by_cos,
      across: dz * @cos * by_sin,
      by_cos: by_cos.abs(),
      by_sin: by_sin.abs(),
    }

    (left, right) =
      slopes.squares(x, reach_x + doubt, half_width + reach + doubt, half_depth + reach + doubt)
    var (sure_left, sure_right) =
      slopes.squares(x, reach_x - doubt, half_width + reach - doubt, half_depth + reach - doubt)
    if sure_left < sure_right and dz.abs() < reach_z - doubt {
      visit(Run { z: row, left: sure_left, right: sure_right })
    } else {
      (sure_left, sure_right) = (right, right)
    }

    for square in left..sure_left {
      if @is_over(block, square, row) { visit(Run { z: row, left: square, right: square + 1 }) }
    }

    for square in sure_right..right {
      if @is_over(block, square, row) { visit(Run { z: row, left: square, right: square + 1 }) }
    }
  }
}

// Where a row of the floor crosses a block's two center lines, from the block's center, and how far
// it has to go to get one cell away from each.
data Slopes { along: F64, across: F64, by_cos: F64, by_sin: F64 }

// Returns the row's squares whose centers are within these distances of a block's, which is at x.
inline fn Slopes.squares(
  self,
  x: F64,
  reach_x: F64,
  reach_along: F64,
  reach_across: F64,
) -> (Int, Int) {
  (along, across) = (reach_along * @by_cos, reach_across * @by_sin)
  low = larger(-reach_x, larger(@along - along, @across - across))
  high = smaller(reach_x, smaller(@along + along, @across + across))
  (whole(x + 0.5 + smaller(low, reach_x)), whole(x + 0.5 + larger(high, -reach_x)))
}

inline fn larger(a: F64, b: F64) -> F64 {
  if a > b { a } else { b }
}

inline fn smaller(a: F64, b: F64) -> F64 {
  if a < b { a } else { b }
}

// A side that lies exactly along the rows is tilted, by far less than `doubt` over its length.
fn inverse(number: F64) -> F64 {
  if number == 0.0 { 1e18 } else { 1.0 / number }
}

// The floor is a square of `side` cells that has room for the piece at any angle.
type Turntable {
  axle_x: F64,
  axle_z: F64,
  radius: F64,  // how far the corners are from the axle
  floor_x: Int,
  floor_z: Int,
  side: Int,
}

fn Turntable.sized(piece: Piece) -> Turntable {
  (width, thickness) = (piece.width(), piece.thickness())
  (axle_x, axle_z) = (F64(2 * piece.x + width) / 2.0, F64(2 * piece.z + thickness) / 2.0)
  radius = F64(width).hypot(F64(thickness)) / 2.0
  extent = whole(radius) + 3
  (floor_x, floor_z) = (whole(axle_x) - extent, whole(axle_z) - extent)
  Turntable { axle_x, axle_z, radius, floor_x, floor_z, side: 2 * extent + 1 }
}

fn Turntable.turn(self, by: F64, margin: F64) -> Turn {
  Turn { axle_x: @axle_x, axle_z: @axle_z, cos: by.cos(), sin: by.sin(), margin }
}

// A gap includes the notches at both of its ends.
fn Turntable.samples(self, pose: Int, notches: Int) -> List<Turn> {
  (start, gap_angle) = (angle(moves.notch_of(pose), notches), angle(1, notches))
  if moves.is_standing(pose) { return [@turn(start, 0.0)] }
  count = whole(@radius * gap_angle / (2.0 * sweep_margin)) + 1
  List.filled_by(count + 1, i => @turn(start + gap_angle * F64(i) / F64(count), sweep_margin))
}

// Returns the space that each pose takes up.
pub fn pose_bodies(piece: Piece) -> List<Body> {
  (turntable, upright) = (Turntable.sized(piece), body.of_piece(piece))
  blocks = blocks_of(upright)

  // A Body has claims, so `parallel.filled_by` would hold the list twice.
  var bodies = List.filled_by(Track(piece).pose_count(), _ => Body())
  parallel.each_index(bodies.size, pose => {
    turns = turntable.samples(pose, piece.notch_count())
    runs = blocks.map(block => turntable.runs_under(block, turns))
    bodies[pose] = turntable.stack(upright, blocks, runs)
  })

  bodies
}

// Cuts each layer wherever any of its rows starts or stops.
fn blocks_of(upright: Body) -> List<Block> {
  var cuts = Set<(Int, Int, Int)>()
  for band in upright.bands {
    for strip in upright.strips(band) {
      upright.each_run(strip, (left, right) => {
        cuts.extend([(strip.front, strip.back, left), (strip.front, strip.back, right)])
      })
    }
  }

  var blocks = List<Block>()
  in_order = cuts.keys().sorted()
  for index in 1..in_order.size {
    ((front, back, left), (next_front, _, right)) = (in_order[index - 1], in_order[index])
    if front == next_front { blocks.push(Block { left, right, front, back }) }
  }

  blocks
}

// Whether a block has cells at a band's height.
inline fn has_block(upright: Body, band: Band, block: Block) -> Bool {
  strips = upright.strips(band)
  strip = strips.get(strips.partition_point(it => it.front < block.front)) else return false
  strip.front == block.front and upright.cells(strip, block.left) & 1 == 1
}

// One sample is much like the last, so most of a row's runs join the one before.
simd fn Turntable.runs_under(self, block: Block, turns: [Turn]) -> List<Run> {
  var runs = List<Run>(), latest = List.filled(@side, -1)
  for turn in turns {
    turn.each_run_under(block, run => {
      edit index = latest[run.z - @floor_z]
      if index >= 0 and run.left <= runs[index].right and runs[index].left <= run.right {
        edit joined = runs[index]
        (joined.left, joined.right) = (min(joined.left, run.left), max(joined.right, run.right))
      } else {
        index = runs.size
        runs.push(run)
      }
    })
  }

  runs
}

// Makes each band of a pose from the squares under the blocks that have cells at its height.
fn Turntable.stack(self, upright: Body, blocks: [Block], runs: [List<Run>]) -> Body {
  columns = bits.word_count(@side)
  var made = body.Draft(), floor = List.filled(@side * columns, u64(0))
  for band in upright.bands {
    for index, block in blocks {
      if not has_block(upright, band, block) { continue }
      for run in runs[index] {
        bits.fill(
          edit floor.chunk(run.z - @floor_z, columns),
          run.left - @floor_x,
          run.right - @floor_x,
        )
      }
    }

    for row in 0..@side {
      made.add_strip(@floor_z + row, @floor_z + row + 1, @floor_x, floor.chunk(row, columns))
    }

    made.end_band(band.bottom, band.top)
    floor.fill(0)
  }

  made.finish()
}

inline fn whole(number: F64) -> Int { number.floor().to_int() else panic("a stage is finite") }
