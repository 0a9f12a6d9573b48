// Poses and moves along a piece's travel.
//
// At any tick a piece is in one pose. Pose 2n is standing at notch n, and pose 2n + 1 is the gap
// between that notch and the next, where the piece takes up all the space that it sweeps.
import ./theater { Piece }

pub fn standing(notch: Int) -> Int { 2 * notch }
pub fn is_standing(pose: Int) -> Bool { pose & 1 == 0 }
pub fn notch_of(pose: Int) -> Int { pose >> 1 }

// Only a turntable has a gap after its last notch.
pub fn pose_count(piece: Piece) -> Int {
  2 * piece.notch_count() - Int(piece.travel is not :turn(_))
}

// One unbroken run of a piece, by a number of notches that's negative if it goes backward.
pub data Move { piece: Int, origin: Int, steps: Int }

pub fn Move.length(self) -> Int { @steps.abs() }

pub fn Move.notch_after(self, piece: Piece, step_count: Int) -> Int {
  wrap(@origin + @steps.sign() * step_count, piece.notch_count())
}

pub fn Move.target(self, piece: Piece) -> Int { @notch_after(piece, @length()) }

// Returns the pose that the piece is in during a step. The first is step 0.
pub fn Move.gap(self, piece: Piece, step: Int) -> Int {
  standing(@notch_after(piece, if @steps > 0 { step } else { step + 1 })) + 1
}

pub fn Move.first_steps(self, count: Int) -> Move { Move { ..self, steps: @steps.sign() * count } }

// Returns what's left of the move after some of its steps.
pub fn Move.after_steps(self, piece: Piece, count: Int) -> Move {
  Move { ..self, origin: @notch_after(piece, count), steps: @steps - @steps.sign() * count }
}

// Nearly every notch is in range already, and then this saves a division.
inline fn wrap(notch: Int, count: Int) -> Int {
  if 0 <= notch < count { notch } else { notch.floor_mod(count) }
}

// Whether the move goes somewhere, and stays within the piece's travel.
pub fn Move.is_on_track(self, piece: Piece) -> Bool {
  @steps != 0 and (piece.travel is :turn(_) or 0 <= @origin + @steps < piece.notch_count())
}

// Returns the ticks that a motor is busy for: engaging its clutch, driving and releasing.
pub fn Move.ticks(self, piece: Piece, clutch_ticks: Int) -> Int {
  2 * clutch_ticks + @length() * piece.pace
}

// Returns the ways from one notch to another, with the shortest first. A turntable has two.
pub fn routes(piece: Piece, id: Int, origin: Int, target: Int) -> List<Move> {
  if origin == target { return [] }
  direct = Move { piece: id, origin, steps: target - origin }
  :turn(notches) = piece.travel else return [direct]
  around = Move { ..direct, steps: direct.steps - direct.steps.sign() * notches }
  if around.length() < direct.length() { [around, direct] } else { [direct, around] }
}
