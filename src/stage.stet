// Where every piece is at one moment, and what that lets each of them do.
import ./box { Cell }
import ./moves { Move }
import ./patch { Patch }
import ./rig { Cover, Neighbor, Rig, Sightline }
import ./rules
import ./theater

pub type Stage { pub readonly rig: read Rig, pub readonly poses: List<Int> }

pub fn Stage.new(rig: Rig, notches: [Int]) -> Stage {
  require notches.size == rig.piece_count()
  claim identical(result.rig, rig) and result.poses.size == notches.size
  claim every id in 0..notches.size { result.poses[id] == 2 * notches[id] }

  Stage { rig, poses: notches.map(moves.standing) }
}

pub inline fn Stage.pose(self, id: Int) -> Int { @poses[id] }
pub inline fn Stage.notch(self, id: Int) -> Int { moves.notch_of(@poses[id]) }

pub fn Stage.is_set_as(self, notches: [Int]) -> Bool { @poses == notches.map(moves.standing) }

// Puts a piece in a pose, whether or not there's room.
pub inline fn Stage.place(edit self, id: Int, pose: Int) { @poses[id] = pose }

pub fn Stage.stand(edit self, id: Int, notch: Int) { @place(id, moves.standing(notch)) }
pub fn Stage.make(edit self, move: Move) { @stand(move.piece, move.target(@rig.piece(move.piece))) }

pub fn Stage.is_blocked(self, id: Int, pose: Int) -> Bool { @blocker(id, pose) is not none }

// Whether a piece has its space to itself, where it is now.
pub fn Stage.has_room(self, id: Int) -> Bool {
  claim if result { rules.is_clear(@rig, @poses, id) }

  if @is_blocked(id, @pose(id)) { return false }
  true
}

// Returns a piece that's where this one would be in a pose.
pub fn Stage.blocker(self, id: Int, pose: Int) -> read Neighbor? {
  claim match result {
    some(it) => @is_marked(it, pose)
      and any at in 0..@rig.neighbors_of(id).size { identical(@rig.neighbors_of(id)[at], it) }
    none => every it in @rig.neighbors_of(id) { not @is_marked(it, pose) }
  }

  @rig.neighbors(id).last_where(it => it.table.collides(pose, @poses[it.piece]))
}

pub spec fn Stage.is_marked(self, neighbor: Neighbor, pose: Int) -> Bool {
  @poses.get(neighbor.piece) is some(other) and neighbor.table.marks(pose, other)
}

// Returns how many pieces are in the way of a move.
pub fn Stage.blocker_count(self, move: Move) -> Int {
  @rig.neighbors(move.piece).count(it => it.table.blocks(move, @poses[it.piece]))
}

pub fn Stage.is_curtain_closed(self) -> Bool {
  @pose(theater.curtain) == moves.standing(@rig.theater.height)
}

// Returns the cells of a sightline that a secret piece could be seen in during a move. Only scenery
// that's standing still counts as hiding it, and `without` leaves out one piece of that.
pub fn Stage.in_view(self, move: Move, line: Sightline, without: Int? = none) -> Patch {
  claim @is_all_seen_in(result, move, line)

  if @is_curtain_closed() { return Patch.empty() }
  var seen = @rig.framed_sweep(move, line)
  for cover in line.covers {
    if not @is_in_line(cover) or cover.piece == without { continue }
    standing = @rig.shade(line, cover.piece, @notch(cover.piece))
    prove not rules.is_moving(@poses[cover.piece])
      and @notch(cover.piece) == @poses[cover.piece].floor_div(2)

    seen.hide_behind(standing)
    if seen.is_empty() { break }
  }

  seen
}

spec fn Stage.is_all_seen_in(self, seen: Patch, move: Move, line: Sightline) -> Bool {
  every cell: Cell {
    if @rig.sweeps(move, cell) and line.has(@rig.theater, line.viewer, cell) {
      seen.holds(cell) or rules.is_unseen_from(@rig, @poses, line.viewer, cell)
    }
  }
}

// Whether a cover is standing still where it might hide some of its sightline.
pub inline fn Stage.is_in_line(self, cover: Cover) -> Bool {
  (cover.notches.start <= @notch(cover.piece))
    & (@notch(cover.piece) < cover.notches.end)
    & moves.is_standing(@poses[cover.piece])
}

// Whether the piece is a secret one, and anyone would see some of it during this move.
pub inline fn Stage.is_exposed(self, move: Move) -> Bool {
  claim if not result and @rig.piece(move.piece).is_secret {
    every cell: Cell {
      not @rig.sweeps(move, cell) or rules.is_unseen(@rig, @poses, cell)
    }
  }

  @rig.piece(move.piece).is_secret
    and @rig.sightlines(move.piece).any(line => not @in_view(move, line).is_empty())
}

// How many of a move's steps can be made, and the piece that's in the way of the next. There's none
// if that step would be seen, or if the move is complete.
pub data Headway { steps: Int, blocker: read Neighbor? }

// Returns how far a move can go while everything else stands still.
pub inline fn Stage.headway(self, move: Move) -> Headway {
  neighbors = @rig.neighbors(move.piece)
  var room = move.length(), nearest = 0
  for index, it in neighbors {
    steps = it.table.room(move, @poses[it.piece])
    nearest = if steps <= room { index } else { nearest }
    room = min(room, steps)
  }

  if room > 0 and @is_exposed(move.first_steps(room)) {
    return Headway { steps: @hidden_steps(move.first_steps(room)), blocker: none }
  }

  Headway { steps: room, blocker: if room < move.length() { neighbors[nearest] } else { none } }
}

// Takes a move that would be seen somewhere.
fn Stage.hidden_steps(self, move: Move) -> Int {
  // Most often it's the first step that would be seen, so that's tried before the halving.
  var hidden = 0, seen = move.length(), steps = 1
  while steps < seen {
    if @is_exposed(move.first_steps(steps)) { seen = steps } else { hidden = steps }
    steps = (hidden + seen + 1) / 2
  }

  hidden
}

pub fn Stage.allows(self, move: Move) -> Bool {
  not @rig.neighbors(move.piece).any(it => it.table.blocks(move, @poses[it.piece]))
    and not @is_exposed(move)
}
