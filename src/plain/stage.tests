// Where every piece is at one moment, and what that lets each of them do.
import /src/moves { Move }
import ./rig { PoseSet, Rig }
import /src/samples
import ./solid { Solid }
import /src/theater

// `taken` is the same poses as a bit mask.
pub type Stage { pub readonly rig: read Rig, poses: List<Int>, taken: PoseSet }

pub fn Stage.new(rig: Rig, notches: [Int]) -> Stage {
  require notches.size == rig.piece_count()

  poses = notches.map(moves.standing)
  var taken = rig.no_poses()
  for id, pose in poses { rig.toggle(edit taken, id, pose) }
  Stage { rig, poses, taken }
}

pub fn Stage.pose(self, id: Int) -> Int { @poses[id] }
pub fn Stage.notch(self, id: Int) -> Int { moves.notch_of(@poses[id]) }

// Puts a piece in a pose, whether or not there's room.
pub fn Stage.place(edit self, id: Int, pose: Int) {
  @rig.toggle(edit @taken, id, @poses[id])
  @rig.toggle(edit @taken, id, pose)
  @poses[id] = pose
}

pub fn Stage.stand(edit self, id: Int, notch: Int) { @place(id, moves.standing(notch)) }
pub fn Stage.make(edit self, move: Move) { @stand(move.piece, move.target(@rig.piece(move.piece))) }

pub fn Stage.is_blocked(self, id: Int, pose: Int) -> Bool { @rig.hits(id, pose, @taken) }

// Returns a piece that's where this one would be in a pose.
pub fn Stage.blocker(self, id: Int, pose: Int) -> Int? {
  var found: Int? = none
  @rig.each_hit(id, pose, @taken, other => found = other)
  found
}

// Returns every piece that's in the way of a move.
pub fn Stage.blockers(self, move: Move) -> List<Int> {
  var found = List<Int>()
  for step in 0..move.length() {
    gap = move.gap(@rig.piece(move.piece), step)
    @rig.each_hit(move.piece, gap, @taken, other => { found.push_unique(other) })
  }

  found
}

pub fn Stage.is_curtain_closed(self) -> Bool { @notch(theater.curtain) == @rig.theater.height }

// Returns the cells of some space that a viewer could see a secret piece in. Only scenery
// that's standing still counts as hiding it, and `without` leaves out one piece of that.
pub fn Stage.in_view(self, viewer: Int, secret: Int, space: Solid, without: Int? = none) -> Solid {
  if @is_curtain_closed() { return Solid.new(solid.nowhere) }
  var seen = @rig.framed(viewer, space)
  for cover in @rig.covers(secret) {
    if cover == without or not moves.is_standing(@poses[cover]) { continue }
    seen.hide_behind(@rig.shade(viewer, cover, @notch(cover)))
  }

  seen
}

// Counts each cell once for each viewer who sees it.
pub fn Stage.seen_count(self, secret: Int, space: Solid) -> Int {
  @rig.viewers().sum(viewer => @in_view(viewer, secret, space).cell_count())
}

// Whether the piece is a secret one, and some of it would be seen in this pose.
pub fn Stage.is_exposed(self, id: Int, pose: Int) -> Bool {
  @rig.piece(id).is_secret and @seen_count(id, @rig.solid(id, pose)) > 0
}

// Returns how many of a move's steps can be made while everything else stands still.
pub fn Stage.free_steps(self, move: Move) -> Int {
  for step in 0..move.length() {
    gap = move.gap(@rig.piece(move.piece), step)
    if @is_blocked(move.piece, gap) or @is_exposed(move.piece, gap) { return step }
  }

  move.length()
}

pub fn Stage.allows(self, move: Move) -> Bool { @free_steps(move) == move.length() }

// Returns the ways for a piece to get from where it is to a notch, whether or not they're free.
pub fn Stage.routes(self, id: Int, notch: Int) -> List<Move> {
  samples.routes(@rig.piece(id), id, @notch(id), notch)
}
