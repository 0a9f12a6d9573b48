// Where each viewer could see a secret piece, and which scenery can cover it there.
part of rig

// A piece that can hide some of a secret one, and the only notches at which it might.
pub data Cover { piece: Int, notches: Notches }

// A part of a secret piece's space that's in one viewer's sight, and all at one shift. From
// straight in front, one of these has all that's in view. Its covers are those that can hide some
// of it.
pub data Sightline { viewer: Int, slab: Slab, cuts: List<Int>, covers: List<Cover> = [] }

pub spec fn Sightline.suits(self, described: Theater) -> Bool {
  @slab.suits(described.viewpoint_at(@viewer))
}

pub spec fn Sightline.has(self, described: Theater, viewer: Int, cell: Cell) -> Bool {
  @viewer == viewer and @suits(described) and @slab.bounds.has(cell)
}

// Where a secret piece may be seen, what can hide it, and the depths to cut its patches at.
data Hiding { lines: List<Sightline> = [], covers: List<Int> = [], cuts: List<Int> = [] }

fn find_screens(described: Theater, figures: [Figure], viewpoint: Viewpoint) -> List<Screen> {
  proved require figures.size == described.pieces.size
  proved require every id in 0..figures.size { figures[id].depicts(described.pieces[id]) }
  claim are_cast(result, figures, described, viewpoint)

  secret_count = described.pieces.count(piece => piece.is_secret)
  parallel.filled_by(figures.size, id => {
    piece = described.pieces[id]
    Screen(
      piece,
      figures[id],
      viewpoint,
      described.width,
      described.height,
      may_hide: secret_count > Int(piece.is_secret),
    )
  })
}

// Takes a rig that has its screens.
fn Rig.add_hidings(edit self) {
  claim identical(self, Rig { ..old self, all_shades: @all_shades, hidings: @hidings })

  candidates = List.filled_by(@piece_count(), id => @may_cover(id))
  all_candidates = Set.of(candidates.flatten())
  @all_shades = @screens.map(all => parallel.filled_by(all.size, id => {
    if all_candidates.has(id) {
      patch.all_shade_of(all[id], @theater.width, @theater.height)
    } else {
      Body()
    }
  }))

  @hidings = parallel.filled_by(@piece_count(), id => @find_hiding(id, candidates[id]))
}

// Returns them in order of their viewers. Each gets those of the cuts that are within it.
fn find_sightlines(described: Theater, space: Bounds, cuts: [Int]) -> List<Sightline> {
  claim every viewer in 0..=described.seats.size {
    has_all_in_view(result, described, viewer, space)
  }

  above_floor = Bounds { ..space, bottom: max(space.bottom, 0) }
  var lines = List<Sightline>()
  for viewer in 0..described.viewer_count() {
    slabs = described.viewpoint(viewer).slabs(above_floor, described.width, described.height)
    for at, slab in slabs {
      invariant every passed in 0..viewer { has_all_in_view(lines, described, passed, space) }
      invariant every passed in slabs[..at] {
        any line in lines { line.viewer == viewer and line.slab == passed }
      }

      first = cuts.partition_point(z => z <= slab.bounds.front)
      end = cuts.partition_point(z => z < slab.bounds.back)
      lines.push(Sightline { viewer, slab, cuts: cuts[first..end] })
    }
  }

  lines
}

// Returns the pieces whose bounds appear in front of a secret piece's.
fn Rig.may_cover(self, id: Int) -> List<Int> {
  if not @piece(id).is_secret { return [] }
  lines = find_sightlines(@theater, @figures[id].reach, [])
  List.filled_by(@piece_count(), other => other).filter(other => {
    other != id
      and lines.any(line => @screen(line.viewer, other).reach.shadow().meets(line.slab.place()))
  })
}

fn Rig.find_hiding(self, id: Int, candidates: [Int]) -> Hiding {
  claim are_sightlines_of(result.lines, @theater, @whole, id)

  if not @piece(id).is_secret { return Hiding {} }
  figure = @figures[id]
  cuts = patch.cuts_for(figure.bodies, figure.reach, candidates.map(other => @figures[other].reach))
  var lines = find_sightlines(@theater, figure.reach, cuts), found = Set<Int>()
  for edit line in lines {
    line.covers = @find_covers(figure, line, candidates)
    found.extend(line.covers.map(cover => cover.piece))
  }

  Hiding { lines, covers: found.keys().sorted(), cuts }
}

fn Rig.find_covers(self, secret: Figure, line: Sightline, candidates: [Int]) -> List<Cover> {
  in_view = Patch.swept(secret, line.cuts, 0, secret.track.gap_count(), line.slab.bounds)
  candidates.filter(other => in_view.is_partly_behind(@all_shade(line, other))).map(piece => Cover {
    piece,
    notches: @screen(line.viewer, piece).notches_meeting(line.slab.place()),
  })
}

pub inline fn Rig.screen(self, viewer: Int, id: Int) -> read Screen { @screens[viewer][id] }

// Returns the scenery that could ever hide some of a secret piece from anyone. Other pieces have
// none.
pub inline fn Rig.covers(self, id: Int) -> [Int] { @hidings[id].covers }

pub spec fn Rig.covers_of(self, id: Int) -> [Int] {
  if 0 <= id < @hidings.size { @hidings[id].covers } else { [] }
}

// Returns the parts of a secret piece's space that anyone can see into. Other pieces have none.
pub inline fn Rig.sightlines(self, id: Int) -> [Sightline] {
  claim every move: Move {
    every viewer in 0..=@theater.seats.size {
      every cell: Cell {
        if move.piece == id and @sweeps(move, cell) and @is_framed(viewer, cell) {
          any line in result { line.has(@theater, viewer, cell) }
        }
      }
    }
  }

  lines = @hidings[id].lines
  prove every move: Move {
    every cell: Cell {
      if move.piece == id and @sweeps(move, cell) { @whole[id].reach.has(cell) }
    }
  }

  lines
}

// Returns a cover's shade at a notch, moved to be straight in front of the cells that it hides
// along a sightline.
pub inline fn Rig.shade(self, line: Sightline, cover: Int, notch: Int) -> Placed {
  claim every cell: Cell {
    if line.has(@theater, line.viewer, cell) and result.hides(cell) {
      @hides(line.viewer, cover, notch, cell)
    }
  }

  @screen(line.viewer, cover).at_notch(notch).shifted(-line.slab.right, -line.slab.up)
}

// Returns such a shade that hides all that a cover does at one notch or another.
pub fn Rig.all_shade(self, line: Sightline, cover: Int) -> Placed {
  Placed { body: @all_shades[line.viewer][cover], right: -line.slab.right, up: -line.slab.up }
}

// Whether a piece hides a spot from a viewer at any of its notches. The spot has to be in view.
pub fn Rig.can_hide(self, viewer: Int, id: Int, spot: Spot) -> Bool {
  claim if @is_framed(viewer, spot.cell()) {
    result == any notch in 0..@piece(id).notch_count() { @hides(viewer, id, notch, spot.cell()) }
  }

  @screen(viewer, id).can_hide(@theater.viewpoint(viewer).place(spot))
}

// Whether a piece that stands at a notch hides a cell from a viewer. Its glass doesn't.
pub spec fn Rig.hides(self, viewer: Int, id: Int, notch: Int, cell: Cell) -> Bool {
  (some(piece), some(figure)) = (@theater.pieces.get(id), @whole.get(id)) else return false
  from_there = @theater.viewpoint_at(viewer)
  if not figure.track.is_turntable { return figure.is_before(piece, from_there, notch, cell) }
  @screen_hides(viewer, id, notch, from_there.place_of(cell))
}

pub spec fn Rig.screen_hides(self, viewer: Int, id: Int, notch: Int, place: Cell) -> Bool {
  @screens.get(viewer) is some(all) and all.get(id) is some(it) and it.hides(notch, place)
}

// Whether a cell is above the floor, and appears inside the opening.
pub spec fn Rig.is_framed(self, viewer: Int, cell: Cell) -> Bool { @theater.shows(viewer, cell) }

pub spec fn Rig.sweeps(self, move: Move, cell: Cell) -> Bool {
  @theater.pieces.get(move.piece) is some(piece)
    and piece.is_secret
    and move.is_within(piece)
    and any step in 0..move.step_count() { @has(move.piece, move.pose_in(piece, step), cell) }
}

// Returns all the space that a secret piece's move passes through.
pub fn Rig.sweep(self, move: Move) -> Patch {
  @swept(move, @figures[move.piece].reach, @hidings[move.piece].cuts)
}

// Returns the part of that which is in one of its sightlines.
pub fn Rig.framed_sweep(self, move: Move, line: Sightline) -> Patch {
  claim every cell: Cell {
    not (line.slab.bounds.has(cell) and @sweeps(move, cell)) or result.holds(cell)
  }

  @swept(move, line.slab.bounds, line.cuts)
}

fn Rig.swept(self, move: Move, clip: Bounds, cuts: [Int]) -> Patch {
  claim every cell: Cell {
    not (clip.has(cell) and @sweeps(move, cell)) or result.holds(cell)
  }

  notch = if move.steps > 0 { move.origin } else { move.target(@piece(move.piece)) }
  patch = Patch.swept(@figures[move.piece], cuts, notch, move.length(), clip)
  spec piece = @theater.pieces[move.piece]
  prove every step in 0..move.step_count() {
    every cell: Cell {
      if piece.is_secret
          and move.is_within(piece)
          and clip.has(cell)
          and @has(move.piece, move.pose_in(piece, step), cell) {
        patch.holds(cell)
      }
    }
  } by {
    spec forward = if move.steps > 0 { step } else { -move.steps - 1 - step }
    spec figure = @figures[move.piece]
    moves.wraps_once(piece, move.origin + move.steps, forward)
    prove move.pose_in(piece, step) == figure.gap_after(notch, forward)
  }

  patch
}
