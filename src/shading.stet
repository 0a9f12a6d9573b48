// Works out what a turntable hides at each of its notches.
//
// That's less than the cells that it's drawn in, since it's only partly over some of those. Its
// shade has a cell wherever its real shape, up to that cell's back, covers the cell's whole width.
// So the turntable hides just what's behind its shade.
part of turning

// Each block is widened by this much on each side, so that rounding leaves no crack between two.
// A gap of up to a thousandth of a cell may be ignored.
const overlap = 1e-6

// What a block covers, if it's cut off at the back of a row of the floor.
data Section { block: Int, z: Int, span: Span }

pub fn shade_bodies(piece: Piece) -> List<Body> {
  claim result.size == piece.notch_count()

  (turntable, upright) = (Turntable.sized(piece), body.of_piece(piece))
  blocks = blocks_of(upright)
  var shades = List.filled_by(piece.notch_count(), _ => Body())
  parallel.each_index(shades.size, notch => {
    turn = turntable.turn(angle(notch, piece.notch_count()), 0.0)
    shades[notch] = turntable.shade(upright, blocks, turntable.sections(blocks, turn))
  })

  shades
}

// Returns them from the front back, for each row in which a block gets wider.
fn Turntable.sections(self, blocks: [Block], turn: Turn) -> List<Section> {
  var found = List<Section>()
  for index, block in blocks {
    (x, z) = turn.place(F64(block.left + block.right) / 2.0, F64(block.front + block.back) / 2.0)
    along = Side(F64(block.right - block.left), turn.cos, turn.sin)
    across = Side(F64(block.back - block.front), -turn.sin, turn.cos)
    (corner_x, corner_z) = (x - (along.x + across.x) / 2.0, z - (along.z + across.z) / 2.0)
    for row in whole(corner_z + touching)..=whole(corner_z + max(along.z, across.z) - touching) {
      depth = F64(row + 1) - corner_z
      (a, b) = (corner_x + along.x_within(depth), corner_x + across.x_within(depth))
      span = Span { left: @point(min(a, b) - overlap), right: @point(max(a, b) + overlap) }
      found.push(Section { block: index, z: row, span })
    }
  }

  found.sort_by_int(section => section.z)
  found
}

// One of the two sides that go back from a turned block's nearest corner, and how far it goes.
data Side { x: F64, z: F64 }

fn Side.new(length: F64, cos: F64, sin: F64) -> Side {
  backward = if sin < 0.0 { -length } else { length }
  Side { x: backward * cos, z: backward * sin }
}

// Returns how far right the side has gone, by some depth behind the corner.
fn Side.x_within(self, depth: F64) -> F64 {
  if @z <= depth + touching { @x } else { @x * depth / @z }
}

fn Turntable.point(self, x: F64) -> Int { whole((x - F64(@floor_x)) * F64(shadow.points_per_cell)) }

// Makes each band of a shade from the blocks that have cells at its height.
fn Turntable.shade(self, upright: Body, blocks: [Block], sections: [Section]) -> Body {
  var made = body.Draft()
  for band in upright.bands {
    var covered = Shadow(@side)
    is_there = blocks.map(block => has_block(upright, band, block))
    for row in sections.filter(it => is_there[it.block]).chunks_by(it => it.z) {
      for section in row { covered.add(section.span) }
      made.add_strip(row[0].z, row[0].z + 1, @floor_x, covered.cells)
    }

    made.end_band(band.bottom, band.top)
  }

  made.finish()
}
