// A theater with its collision tables, which are built once so that later checks need no geometry.
part proofs/rig

import parallel
import ./body { Body }
import ./collisions
import ./figure { Figure, Placed }
import ./moves { Move }
import ./patch { Patch }
import ./screen { Notches, Screen }
import ./seat { Slab, Viewpoint }
import ./table { Table }
import ./theater { Piece, Theater }
import ./box { Bounds, Cell, Spot }

// A piece that another can touch, and which of the other's poses it blocks.
pub data Neighbor { piece: Int, table: Table }

// A piece that can hide some of a secret one, and the only notches at which it might.
pub data Cover { piece: Int, notches: Notches }

// A part of a secret piece's space that's in view from one viewpoint, and all at one shift. From
// straight in front, one of these has all that's in view. Its covers are those that can hide some
// of it.
pub data Sightline { viewpoint: Int, slab: Slab, cuts: List<Int>, covers: List<Cover> = [] }

pub spec fn Sightline.suits(self, described: Theater) -> Bool {
  @slab.suits(described.viewpoint_at(@viewpoint))
}

pub spec fn Sightline.has(self, described: Theater, viewpoint: Int, cell: Cell) -> Bool {
  @viewpoint == viewpoint and @suits(described) and @slab.bounds.has(cell)
}

// Where a secret piece may be seen, what can hide it, and the depths to cut its patches at.
data Hiding { lines: List<Sightline> = [], covers: List<Int> = [], cuts: List<Int> = [] }

pub type Rig {
  pub readonly theater: Theater,
  figures: List<Figure>,
  whole: ProofOnly<List<Figure>>,  // the figures, before any gaps were dropped
  all_neighbors: List<List<Neighbor>>,
  screens: List<List<Screen>>,        // by viewpoint and piece
  all_shades: List<List<Body>> = [],  // likewise, each cover's shades at all of its notches at once
  hidings: List<Hiding> = [],
}
  // The figures are those of the pieces, and no two can share a cell unless a table says so.
  claim @whole.size == @theater.pieces.size
  claim every id in 0..@whole.size { @whole[id].depicts(@theater.pieces[id]) }
  claim every id in 0..@whole.size {
    every other in 0..@whole.size { other == id or is_tabled(@whole, @all_neighbors, id, other) }
  }
  claim @figures.size == @whole.size
  claim every id in 0..@figures.size { stands_for(@figures[id], @whole[id], @theater.pieces[id]) }
  // Each viewpoint has the pieces' own screens, and a sightline to each secret cell that's in view.
  claim @screens.size == @theater.seats.size + 1
  claim every viewpoint in 0..@screens.size {
    are_cast(@screens[viewpoint], @whole, @theater, @theater.viewpoint_at(viewpoint))
  }
  claim every id in 0..@hidings.size { are_sightlines_of(@hidings[id].lines, @theater, @whole, id) }
  claim @all_neighbors.size == @theater.pieces.size
  claim every id in 0..@all_neighbors.size {
    every neighbor in @all_neighbors[id] { neighbor.suits(@theater.pieces, id) }
  }

// A table only shifts if both pieces go straight.
pub spec fn Neighbor.suits(self, pieces: [Piece], id: Int) -> Bool {
  0 <= id < pieces.size
    and 0 <= @piece < pieces.size
    and @table.suits(pieces[id])
    and (@table.slope == 0 or pieces[@piece].travel is not :turn(_))
}

pub data TurnsThroughCurtain { piece: Text }

pub fn Rig.new(take described: Theater) -> Rig {
  claim if succeeds { identical(result.theater, old described) }

  figures = parallel.map(described.pieces, piece => Figure(piece))
  for id, piece in described.pieces {
    if id != theater.curtain and figures[id].reach.front < 1 {
      fail TurnsThroughCurtain { piece: piece.name }
    }
  }

  all_neighbors = find_neighbors(figures)
  for id, neighbors in all_neighbors { check_tables(described.pieces, id, neighbors) }
  screens = List.filled_by(
    described.viewpoint_count(),
    number => find_screens(described, figures, described.viewpoint(number)),
  )
  var rig = Rig { theater: described, all_neighbors, screens, whole: proof_only(figures), figures }
  candidates = List.filled_by(rig.piece_count(), id => rig.may_cover(id))
  all_candidates = Set.of(candidates.flatten())
  rig.all_shades = rig.screens.map(all => parallel.filled_by(all.size, id => {
    if all_candidates.has(id) {
      patch.all_shade_of(all[id], rig.theater.width, rig.theater.height)
    } else {
      Body()
    }
  }))

  rig.hidings = parallel.filled_by(rig.piece_count(), id => rig.find_hiding(id, candidates[id]))
  drop_gaps(edit rig.figures, rig.theater.pieces)
  rig
}

fn find_screens(described: Theater, figures: [Figure], viewpoint: Viewpoint) -> List<Screen> {
  proved require figures.size == described.pieces.size
  proved require every id in 0..figures.size { figures[id].depicts(described.pieces[id]) }
  claim are_cast(result, figures, described, viewpoint)

  secret_count = described.pieces.count(piece => piece.is_secret)
  parallel.filled_by(figures.size, id => {
    piece = described.pieces[id]
    Screen(
      piece,
      figures[id],
      viewpoint,
      described.width,
      described.height,
      may_hide: secret_count > Int(piece.is_secret),
    )
  })
}

fn drop_gaps(edit figures: [Figure], pieces: [Piece]) {
  claim figures.size == (old figures).size
  claim every id in 0..figures.size {
    pieces.get(id) is some(piece) and stands_for(figures[id], (old figures)[id], piece)
  }

  for id, edit figure in figures {
    if not pieces[id].is_secret { figure.drop_gaps() }
  }
}

fn check_tables(pieces: [Piece], id: Int, neighbors: [Neighbor]) {
  claim every neighbor in neighbors { neighbor.suits(pieces, id) }

  for it in neighbors {
    is_straight = pieces[it.piece].travel is not :turn(_)
    if not (it.table.is_for(pieces[id]) and (is_straight or it.table.slope == 0)) {
      panic("a table is made for its two pieces")
    }
  }
}

// Each piece's neighbors are in order.
fn find_neighbors(figures: [Figure]) -> List<List<Neighbor>> {
  claim result.size == figures.size
  claim every id in 0..figures.size {
    every other in 0..figures.size { other == id or is_tabled(figures, result, id, other) }
  }

  pairs = pairs_in_reach(figures)
  var all = List.filled_by(figures.size, _ => List<Neighbor>())
  tables = parallel.map(pairs, ((a, b)) => collisions.between(figures[a], figures[b]))

  for index, found in take tables {
    invariant every (a, b) in pairs[..index] {
      is_tabled(figures, all, a, b) and is_tabled(figures, all, b, a)
    }

    (for_a, for_b) = take found else continue
    (a, b) = pairs[index]
    all[a].push(Neighbor { piece: b, table: for_a })
    all[b].push(Neighbor { piece: a, table: for_b })
  }

  all
}

fn pairs_in_reach(figures: [Figure]) -> List<(Int, Int)> {
  claim every (a, b) in result { 0 <= a < b < figures.size }
  claim every a in 0..figures.size {
    every b in a + 1..figures.size { is_listed(result, figures, a, b) }
  }

  var pairs = List<(Int, Int)>()
  for id, figure in figures {
    for other in id + 1..figures.size {
      if may_touch(figure, figures[other]) { pairs.push((id, other)) }
    }
  }

  pairs
}

inline fn may_touch(a: Figure, b: Figure) -> Bool {
  claim result or collisions.are_tables_of(none, a, b)

  a.reach.meets(b.reach)
}

// Returns them in order of their viewpoints. Each gets those of the cuts that are within it.
fn find_sightlines(described: Theater, space: Bounds, cuts: [Int]) -> List<Sightline> {
  claim every viewpoint in 0..=described.seats.size {
    has_all_in_view(result, described, viewpoint, space)
  }

  above_floor = Bounds { ..space, bottom: max(space.bottom, 0) }
  var lines = List<Sightline>()
  for viewpoint in 0..described.viewpoint_count() {
    slabs = described.viewpoint(viewpoint).slabs(above_floor, described.width, described.height)
    for at, slab in slabs {
      invariant every passed in 0..viewpoint { has_all_in_view(lines, described, passed, space) }
      invariant every passed in slabs[..at] {
        any line in lines { line.viewpoint == viewpoint and line.slab == passed }
      }

      first = cuts.partition_point(z => z <= slab.bounds.front)
      end = cuts.partition_point(z => z < slab.bounds.back)
      lines.push(Sightline { viewpoint, slab, cuts: cuts[first..end] })
    }
  }

  lines
}

// Returns the pieces whose bounds appear in front of a secret piece's.
fn Rig.may_cover(self, id: Int) -> List<Int> {
  if not @piece(id).is_secret { return [] }
  lines = find_sightlines(@theater, @figures[id].reach, [])
  List.filled_by(@piece_count(), other => other).filter(other => {
    other != id
      and lines.any(line => @screen(line.viewpoint, other).reach.shadow().meets(line.slab.place()))
  })
}

fn Rig.find_hiding(self, id: Int, candidates: [Int]) -> Hiding {
  claim are_sightlines_of(result.lines, @theater, @whole, id)

  if not @piece(id).is_secret { return Hiding {} }
  figure = @figures[id]
  cuts = patch.cuts_for(figure.bodies, figure.reach, candidates.map(other => @figures[other].reach))
  var lines = find_sightlines(@theater, figure.reach, cuts), found = Set<Int>()
  for edit line in lines {
    line.covers = @find_covers(figure, line, candidates)
    found.extend(line.covers.map(cover => cover.piece))
  }

  Hiding { lines, covers: found.keys().sorted(), cuts }
}

fn Rig.find_covers(self, secret: Figure, line: Sightline, candidates: [Int]) -> List<Cover> {
  in_view = Patch.swept(secret, line.cuts, 0, secret.track.gap_count(), line.slab.bounds)
  candidates.filter(other => in_view.is_partly_behind(@all_shade(line, other))).map(piece => Cover {
    piece,
    notches: @screen(line.viewpoint, piece).notches_meeting(line.slab.place()),
  })
}

pub inline fn Rig.piece_count(self) -> Int { @theater.pieces.size }
pub inline fn Rig.piece(self, id: Int) -> read Piece { @theater.pieces[id] }
pub inline fn Rig.figure(self, id: Int) -> read Figure { @figures[id] }
pub inline fn Rig.screen(self, viewpoint: Int, id: Int) -> read Screen { @screens[viewpoint][id] }
pub inline fn Rig.neighbors(self, id: Int) -> [Neighbor] { @all_neighbors[id] }

pub spec fn Rig.neighbors_of(self, id: Int) -> [Neighbor] {
  if 0 <= id < @all_neighbors.size { @all_neighbors[id] } else { [] }
}

// The tables are enough to tell that a piece is in no other's space.
pub proof fn tables_suffice(rig: Rig, id: Int, pose: Int, other: Int, other_pose: Int, cell: Cell) {
  spec do_share = id != other and rig.has(id, pose, cell) and rig.has(other, other_pose, cell)
  claim if do_share {
    any it in rig.neighbors_of(id) { it.piece == other and it.table.marks(pose, other_pose) }
  }

  prove if do_share { rig.whole[id].collides(pose, rig.whole[other], other_pose) }
}

// Returns the scenery that could ever hide some of a secret piece from anyone. Other pieces have
// none.
pub inline fn Rig.covers(self, id: Int) -> [Int] { @hidings[id].covers }

pub spec fn Rig.covers_of(self, id: Int) -> [Int] {
  if 0 <= id < @hidings.size { @hidings[id].covers } else { [] }
}

// Returns the parts of a secret piece's space that anyone can see into. Other pieces have none.
pub inline fn Rig.sightlines(self, id: Int) -> [Sightline] {
  claim every move: Move {
    every viewpoint in 0..=@theater.seats.size {
      every cell: Cell {
        if move.piece == id and @sweeps(move, cell) and @is_framed(viewpoint, cell) {
          any line in result { line.has(@theater, viewpoint, cell) }
        }
      }
    }
  }

  lines = @hidings[id].lines
  prove every move: Move {
    every cell: Cell {
      if move.piece == id and @sweeps(move, cell) { @whole[id].reach.has(cell) }
    }
  }

  lines
}

// Returns a cover's shade at a notch, moved to be straight in front of the cells that it hides
// along a sightline.
pub inline fn Rig.shade(self, line: Sightline, cover: Int, notch: Int) -> Placed {
  claim every cell: Cell {
    if line.has(@theater, line.viewpoint, cell) and result.hides(cell) {
      @hides(line.viewpoint, cover, notch, cell)
    }
  }

  @screen(line.viewpoint, cover).at_notch(notch).shifted(-line.slab.right, -line.slab.up)
}

// Returns such a shade that hides all that a cover does at one notch or another.
pub fn Rig.all_shade(self, line: Sightline, cover: Int) -> Placed {
  Placed { body: @all_shades[line.viewpoint][cover], right: -line.slab.right, up: -line.slab.up }
}

// Whether a piece hides a spot from a viewpoint at any of its notches. The spot has to be in view.
pub fn Rig.can_hide(self, viewpoint: Int, id: Int, spot: Spot) -> Bool {
  claim if @is_framed(viewpoint, spot.cell()) {
    result == any notch in 0..@piece(id).notch_count() { @hides(viewpoint, id, notch, spot.cell()) }
  }

  @screen(viewpoint, id).can_hide(@theater.viewpoint(viewpoint).place(spot))
}

// Whether a piece takes up a cell in a pose.
pub spec fn Rig.has(self, id: Int, pose: Int, cell: Cell) -> Bool {
  @whole.get(id) is some(figure)
    and 0 <= pose < figure.track.pose_count()
    and figure.has(pose, cell)
}

// Whether a piece that stands at a notch hides a cell from a viewpoint. Its glass doesn't.
pub spec fn Rig.hides(self, viewpoint: Int, id: Int, notch: Int, cell: Cell) -> Bool {
  (some(piece), some(figure)) = (@theater.pieces.get(id), @whole.get(id)) else return false
  from_there = @theater.viewpoint_at(viewpoint)
  if not figure.track.is_turntable { return figure.is_before(piece, from_there, notch, cell) }
  @screen_hides(viewpoint, id, notch, from_there.place_of(cell))
}

pub spec fn Rig.screen_hides(self, viewpoint: Int, id: Int, notch: Int, place: Cell) -> Bool {
  @screens.get(viewpoint) is some(all) and all.get(id) is some(it) and it.hides(notch, place)
}

// Whether a cell is above the floor, and appears inside the opening.
pub spec fn Rig.is_framed(self, viewpoint: Int, cell: Cell) -> Bool {
  @theater.shows(viewpoint, cell)
}

pub spec fn Rig.sweeps(self, move: Move, cell: Cell) -> Bool {
  @theater.pieces.get(move.piece) is some(piece)
    and piece.is_secret
    and move.is_within(piece)
    and any step in 0..move.step_count() { @has(move.piece, move.pose_in(piece, step), cell) }
}

// Returns all the space that a secret piece's move passes through.
pub fn Rig.sweep(self, move: Move) -> Patch {
  @swept(move, @figures[move.piece].reach, @hidings[move.piece].cuts)
}

// Returns the part of that which is in one of its sightlines.
pub fn Rig.framed_sweep(self, move: Move, line: Sightline) -> Patch {
  claim every cell: Cell {
    not (line.slab.bounds.has(cell) and @sweeps(move, cell)) or result.holds(cell)
  }

  @swept(move, line.slab.bounds, line.cuts)
}

fn Rig.swept(self, move: Move, clip: Bounds, cuts: [Int]) -> Patch {
  claim every cell: Cell {
    not (clip.has(cell) and @sweeps(move, cell)) or result.holds(cell)
  }

  notch = if move.steps > 0 { move.origin } else { move.target(@piece(move.piece)) }
  patch = Patch.swept(@figures[move.piece], cuts, notch, move.length(), clip)
  spec piece = @theater.pieces[move.piece]
  prove every step in 0..move.step_count() {
    every cell: Cell {
      if piece.is_secret
          and move.is_within(piece)
          and clip.has(cell)
          and @has(move.piece, move.pose_in(piece, step), cell) {
        patch.holds(cell)
      }
    }
  } by {
    spec forward = if move.steps > 0 { step } else { -move.steps - 1 - step }
    spec figure = @figures[move.piece]
    moves.wraps_once(piece, move.origin + move.steps, forward)
    prove move.pose_in(piece, step) == figure.gap_after(notch, forward)
  }

  patch
}
