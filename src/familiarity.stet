// Tells which of a search's arrangements are much like those that it has met.
//
// An arrangement is familiar if the piece that has just moved has already been seen in that
// position beside each displaced piece in its own. Those are tried last, or the effort would be
// spent on every combination of pieces that have nothing to do with each other.
import ./arrangements { Displaced }
import ./errand { Errand }
import ./stage { Stage }

// What counts as one position. Ragged pieces stop each other's strides at many notches that are all
// much alike, so a zone is all those in one part of a track.
pub type Grain = notches | zones

const zones_per_track = 12

// Each pair is a piece and its position, and then another and its position, with the lesser first.
pub type Familiarity { pairs: Set<(Int, Int, Int, Int)> = Set() }

pub fn Familiarity.new() -> Familiarity { Familiarity {} }

pub fn Familiarity.clear(edit self) { @pairs.clear() }

// Notes the stage's arrangement, and returns whether it was familiar.
pub fn Familiarity.meet(
  edit self,
  grain: Grain,
  stage: Stage,
  errand: Errand,
  arrangement: [Displaced],
  moved: Int,
  is_done: Bool,
) -> Bool {
  notch = stage.notch(moved)
  match grain {
    :notches => not @add_pairs(arrangement, moved, notch, (_, it) => it)

    // Any way will do by then, so one that finishes the errand is never put off.
    :zones => not is_done
      and not @add_pairs(arrangement, moved, notch, (id, it) => zone(stage, errand, id, it))
  }
}

// Returns whether any of them is new.
fn Familiarity.add_pairs(
  edit self,
  arrangement: [Displaced],
  id: Int,
  notch: Int,
  position_of: fn(Int, Int) -> Int,
) -> Bool {
  (known, ours) = (@pairs.size, position_of(id, notch))
  for other in arrangement {
    theirs = position_of(other.piece, other.notch)
    @pairs.add(min((id, ours, other.piece, theirs), (other.piece, theirs, id, ours)))
  }

  @pairs.size > known
}

// A goal is like no other notch, so it's a zone by itself.
fn zone(stage: Stage, errand: Errand, id: Int, notch: Int) -> Int {
  if notch == errand.goals[id] { return -1 }
  notch * zones_per_track / stage.rig.piece(id).notch_count()
}
