// Works out what a turntable hides from one viewpoint, at each of its notches.
//
// That's less than the cells that it's drawn in, since it's only partly over some of those. Its
// shade has a cell wherever the slices of its real shape, up to that cell's back, appear to cover
// the cell's whole width. So the turntable hides just what appears behind its shade. Its glass
// is no part of that shape.
part of turning

// Each block is widened by this much on each side, so that rounding leaves no crack between two.
// A gap of up to a thousandth of a cell may be ignored.
const overlap = 1e-6

// What a block's slice in one row of the floor appears to cover.
data Section { block: Int, z: Int, span: Span }

// The cells that a turntable's floor can appear in, along a row.
data Line { left: Int, cell_count: Int }

fn Line.point(self, x: F64) -> Int { whole((x - F64(@left)) * F64(shadow.points_per_cell)) }

// Rows of a shade that are alike. `sources` has, for each row of the floor, the band whose cells
// appear in them.
data Tier { bottom: Int, top: Int, sources: List<Int?> }

pub fn shade_bodies(piece: Piece, viewpoint: Viewpoint = seat.straight_on) -> List<Body> {
  claim result.size == piece.notch_count()

  (turntable, upright) = (Turntable.sized(piece), body.of_piece(piece.without_glass()))
  blocks = blocks_of(upright)
  is_there = upright.bands.map(band => blocks.map(block => has_block(upright, band, block)))
  (line, tiers) = (turntable.line(viewpoint), turntable.tiers(upright, viewpoint))
  var shades = List.filled_by(piece.notch_count(), _ => Body())
  parallel.each_index(shades.size, notch => {
    turn = turntable.turn(angle(notch, piece.notch_count()), 0.0)
    shades[notch] = turntable.shade(line, tiers, is_there, sections(blocks, turn, viewpoint, line))
  })

  shades
}

fn Turntable.line(self, viewpoint: Viewpoint) -> Line {
  (near, far) = (viewpoint.shift(@floor_z).0, viewpoint.shift(@floor_z + @side).0)
  Line { left: @floor_x + min(near, far), cell_count: @side + (far - near).abs() }
}

// Returns them from the bottom up. From straight in front, there's one for each band and each gap.
fn Turntable.tiers(self, upright: Body, viewpoint: Viewpoint) -> List<Tier> {
  ups = List.filled_by(@side, row => viewpoint.shift(@floor_z + row).1)
  var edges = Set<Int>()
  for up in Set.of(ups) {
    for band in upright.bands { edges.extend([band.bottom + up, band.top + up]) }
  }

  // A turntable that's nothing but glass has none.
  if edges.is_empty() { return [] }
  in_order = edges.keys().sorted()
  List.filled_by(in_order.size - 1, index => {
    bottom = in_order[index]
    Tier { bottom, top: in_order[index + 1], sources: ups.map(up => band_at(upright, bottom - up)) }
  })
}

fn band_at(upright: Body, y: Int) -> Int? {
  index = upright.bands.partition_point(band => band.top <= y)
  if upright.bands.get(index) is some(band) and band.bottom <= y { index } else { none }
}

// Returns them from the front back.
fn sections(blocks: [Block], turn: Turn, viewpoint: Viewpoint, line: Line) -> List<Section> {
  var found = List<Section>()
  for index, block in blocks {
    (x, z) = turn.place(F64(block.left + block.right) / 2.0, F64(block.front + block.back) / 2.0)
    along = Side(F64(block.right - block.left), turn.cos, turn.sin)
    across = Side(F64(block.back - block.front), -turn.sin, turn.cos)
    (corner_x, corner_z) = (x - (along.x + across.x) / 2.0, z - (along.z + across.z) / 2.0)

    // From straight in front, a block covers nothing more once it has stopped getting wider.
    depth = if viewpoint == seat.straight_on { max(along.z, across.z) } else { along.z + across.z }
    for row in whole(corner_z + touching)..=whole(corner_z + depth - touching) {
      (near, far) = (F64(row) - corner_z, F64(row + 1) - corner_z)
      start = corner_x + F64(viewpoint.shift(row).0)
      (a, b) =
        (start + along.x_between(across, near, far), start + across.x_between(along, near, far))
      span = Span { left: line.point(min(a, b) - overlap), right: line.point(max(a, b) + overlap) }
      found.push(Section { block: index, z: row, span })
    }
  }

  found.sort_by_int(section => section.z)
  found
}

// One of the two sides that go back from a turned block's nearest corner, and how far it goes.
data Side { x: F64, z: F64 }

fn Side.new(length: F64, cos: F64, sin: F64) -> Side {
  backward = if sin < 0.0 { -length } else { length }
  Side { x: backward * cos, z: backward * sin }
}

// Returns how far right the side has gone, by some depth behind the corner.
fn Side.x_within(self, depth: F64) -> F64 {
  if @z <= depth + touching { @x } else { @x * depth / @z }
}

// Returns how far right the block's outline is on this side, where it's furthest out between two
// depths behind the corner. `next` is the side that goes on from this one's end.
fn Side.x_between(self, next: Side, near: F64, far: F64) -> F64 {
  if near <= @z { @x_within(far) } else { @x + next.x_within(near - @z) }
}

// Makes each tier of a shade from the sections that appear in it. `is_there` says which blocks each
// band has.
fn Turntable.shade(
  self,
  line: Line,
  tiers: [Tier],
  is_there: [List<Bool>],
  all: [Section],
) -> Body {
  var made = body.Draft()
  for tier in tiers {
    var covered = Shadow(line.cell_count)
    appearing =
      all.filter(it => tier.sources[it.z - @floor_z] is some(band) and is_there[band][it.block])
    for row in appearing.chunks_by(it => it.z) {
      for section in row { covered.add(section.span) }
      made.add_strip(row[0].z, row[0].z + 1, line.left, covered.cells)
    }

    made.end_band(tier.bottom, tier.top)
  }

  made.finish()
}
