// A theater with all that's worked out about it just once, so that later checks need no geometry.
//
// This file has each piece's figure and its collision tables. sightlines.stet has where a secret
// piece can be seen, and what can hide it there.
part sightlines, proofs/rig

import parallel
import ./body { Body }
import ./collisions
import ./figure { Figure, Placed }
import ./moves { Move }
import ./patch { Patch }
import ./screen { Notches, Screen }
import ./seat { Slab, Viewpoint }
import ./table { Table }
import ./theater { Piece, Theater }
import ./box { Bounds, Cell, Spot }

// A piece that another can touch, and which of the other's poses it blocks.
pub data Neighbor { piece: Int, table: Table }

pub type Rig {
  pub readonly theater: Theater,
  figures: List<Figure>,
  whole: ProofOnly<List<Figure>>,  // the figures, before any gaps were dropped
  all_neighbors: List<List<Neighbor>>,
  screens: List<List<Screen>>,        // by viewer and piece
  all_shades: List<List<Body>> = [],  // likewise, each cover's shades at all of its notches at once
  hidings: List<Hiding> = [],
}
  // The figures are those of the pieces, and no two can share a cell unless a table says so.
  claim @whole.size == @theater.pieces.size
  claim every id in 0..@whole.size { @whole[id].depicts(@theater.pieces[id]) }
  claim every id in 0..@whole.size {
    every other in 0..@whole.size { other == id or is_tabled(@whole, @all_neighbors, id, other) }
  }
  claim @figures.size == @whole.size
  claim every id in 0..@figures.size { stands_for(@figures[id], @whole[id], @theater.pieces[id]) }
  // Each viewer has the pieces' own screens, and a sightline to each secret cell that's in view.
  claim @screens.size == @theater.seats.size + 1
  claim every viewer in 0..@screens.size {
    are_cast(@screens[viewer], @whole, @theater, @theater.viewpoint_at(viewer))
  }
  claim every id in 0..@hidings.size { are_sightlines_of(@hidings[id].lines, @theater, @whole, id) }
  claim @all_neighbors.size == @theater.pieces.size
  claim every id in 0..@all_neighbors.size {
    every neighbor in @all_neighbors[id] { neighbor.suits(@theater.pieces, id) }
  }

// A table only shifts if both pieces go straight.
pub spec fn Neighbor.suits(self, pieces: [Piece], id: Int) -> Bool {
  0 <= id < pieces.size
    and 0 <= @piece < pieces.size
    and @table.suits(pieces[id])
    and (@table.slope == 0 or pieces[@piece].travel is not :turn(_))
}

pub data TurnsThroughCurtain { piece: Text }

pub fn Rig.new(take described: Theater) -> Rig {
  claim if succeeds { identical(result.theater, old described) }

  figures = parallel.map(described.pieces, piece => Figure(piece))
  for id, piece in described.pieces {
    if id != theater.curtain and figures[id].reach.front < 1 {
      fail TurnsThroughCurtain { piece: piece.name }
    }
  }

  all_neighbors = find_neighbors(figures)
  for id, neighbors in all_neighbors { check_tables(described.pieces, id, neighbors) }
  screens = List.filled_by(
    described.viewer_count(),
    viewer => find_screens(described, figures, described.viewpoint(viewer)),
  )
  var rig = Rig { theater: described, all_neighbors, screens, whole: proof_only(figures), figures }
  rig.add_hidings()
  drop_gaps(edit rig.figures, rig.theater.pieces)
  rig
}

fn drop_gaps(edit figures: [Figure], pieces: [Piece]) {
  claim figures.size == (old figures).size
  claim every id in 0..figures.size {
    pieces.get(id) is some(piece) and stands_for(figures[id], (old figures)[id], piece)
  }

  for id, edit figure in figures {
    if not pieces[id].is_secret { figure.drop_gaps() }
  }
}

fn check_tables(pieces: [Piece], id: Int, neighbors: [Neighbor]) {
  claim every neighbor in neighbors { neighbor.suits(pieces, id) }

  for it in neighbors {
    is_straight = pieces[it.piece].travel is not :turn(_)
    if not (it.table.is_for(pieces[id]) and (is_straight or it.table.slope == 0)) {
      panic("a table is made for its two pieces")
    }
  }
}

// Each piece's neighbors are in order.
fn find_neighbors(figures: [Figure]) -> List<List<Neighbor>> {
  claim result.size == figures.size
  claim every id in 0..figures.size {
    every other in 0..figures.size { other == id or is_tabled(figures, result, id, other) }
  }

  pairs = pairs_in_reach(figures)
  var all = List.filled_by(figures.size, _ => List<Neighbor>())
  tables = parallel.map(pairs, ((a, b)) => collisions.between(figures[a], figures[b]))

  for index, found in take tables {
    invariant every (a, b) in pairs[..index] {
      is_tabled(figures, all, a, b) and is_tabled(figures, all, b, a)
    }

    (for_a, for_b) = take found else continue
    (a, b) = pairs[index]
    all[a].push(Neighbor { piece: b, table: for_a })
    all[b].push(Neighbor { piece: a, table: for_b })
  }

  all
}

fn pairs_in_reach(figures: [Figure]) -> List<(Int, Int)> {
  claim every (a, b) in result { 0 <= a < b < figures.size }
  claim every a in 0..figures.size {
    every b in a + 1..figures.size { is_listed(result, figures, a, b) }
  }

  var pairs = List<(Int, Int)>()
  for id, figure in figures {
    for other in id + 1..figures.size {
      if may_touch(figure, figures[other]) { pairs.push((id, other)) }
    }
  }

  pairs
}

inline fn may_touch(a: Figure, b: Figure) -> Bool {
  claim result or collisions.are_tables_of(none, a, b)

  a.reach.meets(b.reach)
}

pub inline fn Rig.piece_count(self) -> Int { @theater.pieces.size }
pub inline fn Rig.piece(self, id: Int) -> read Piece { @theater.pieces[id] }
pub inline fn Rig.figure(self, id: Int) -> read Figure { @figures[id] }
pub inline fn Rig.neighbors(self, id: Int) -> [Neighbor] { @all_neighbors[id] }

pub spec fn Rig.neighbors_of(self, id: Int) -> [Neighbor] {
  if 0 <= id < @all_neighbors.size { @all_neighbors[id] } else { [] }
}

// Whether a piece takes up a cell in a pose.
pub spec fn Rig.has(self, id: Int, pose: Int, cell: Cell) -> Bool {
  @whole.get(id) is some(figure)
    and 0 <= pose < figure.track.pose_count()
    and figure.has(pose, cell)
}

// The tables are enough to tell that a piece is in no other's space.
pub proof fn tables_suffice(rig: Rig, id: Int, pose: Int, other: Int, other_pose: Int, cell: Cell) {
  spec do_share = id != other and rig.has(id, pose, cell) and rig.has(other, other_pose, cell)
  claim if do_share {
    any it in rig.neighbors_of(id) { it.piece == other and it.table.marks(pose, other_pose) }
  }

  prove if do_share { rig.whole[id].collides(pose, rig.whole[other], other_pose) }
}
