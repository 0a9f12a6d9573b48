// Poses and moves along a piece's travel.
//
// At any tick a piece is in one pose. Pose 2n is standing at notch n, and pose 2n + 1 is the gap
// between that notch and the next, where the piece takes up all the space that it sweeps.
import ./theater { Piece }

pub fn standing(notch: Int) -> Int { 2 * notch }
pub fn is_standing(pose: Int) -> Bool { pose & 1 == 0 }
pub fn notch_of(pose: Int) -> Int { pose >> 1 }

// One unbroken run of a piece, by a number of notches that's negative if it goes backward.
pub data Move { piece: Int, origin: Int, steps: Int }

// A turntable's notches go round and round.
pub spec fn wrapped(piece: Piece, notch: Int) -> Int {
  if piece.travel is :turn(count) { notch.floor_mod(count) } else { notch }
}

pub proof fn wraps_once(piece: Piece, notch: Int, steps: Int) {
  claim wrapped(piece, wrapped(piece, notch) + steps) == wrapped(piece, notch + steps)
}

pub spec fn Move.step_count(self) -> Int { max(@steps, -@steps) }

// The pose that a move's piece is in during one of its steps.
pub spec fn Move.pose_in(self, piece: Piece, step: Int) -> Int {
  2 * wrapped(piece, if @steps > 0 { @origin + step } else { @origin - step - 1 }) + 1
}

pub spec fn Move.last_pose(self, piece: Piece) -> Int { 2 * wrapped(piece, @origin + @steps) }

// Whether a move goes somewhere, and both of its ends are notches of the piece.
pub spec fn Move.is_within(self, piece: Piece) -> Bool {
  @steps != 0
    and 0 <= @origin < piece.notch_count()
    and 0 <= wrapped(piece, @origin + @steps) < piece.notch_count()
}

pub fn Move.length(self) -> Int { @steps.abs() }

// Nearly every notch is on the track already, and then this needs no division.
pub inline fn Move.notch_after(self, piece: Piece, step_count: Int) -> Int {
  claim result
    == wrapped(piece, if @steps > 0 { @origin + step_count } else { @origin - step_count })

  notch = @origin + if @steps > 0 { step_count } else { -step_count }
  :turn(count) = piece.travel else return notch
  if 0 <= notch < count { notch } else { notch.floor_mod(count) }
}

pub inline fn Move.target(self, piece: Piece) -> Int { @notch_after(piece, @length()) }

// Returns the pose that the piece is in during a step. The first is step 0.
pub inline fn Move.gap(self, piece: Piece, step: Int) -> Int {
  claim result == @pose_in(piece, step)

  standing(@notch_after(piece, if @steps > 0 { step } else { step + 1 })) + 1
}

pub fn Move.first_steps(self, count: Int) -> Move { Move { ..self, steps: @steps.sign() * count } }

// Returns what's left of the move after some of its steps.
pub fn Move.after_steps(self, piece: Piece, count: Int) -> Move {
  claim if 0 <= count < @step_count() {
    every step in 0..result.step_count() {
      result.pose_in(piece, step) == @pose_in(piece, count + step)
    }
  }

  Move { ..self, origin: @notch_after(piece, count), steps: @steps - @steps.sign() * count }
}

// Whether the move goes somewhere, and stays within the piece's travel.
pub fn Move.is_on_track(self, piece: Piece) -> Bool {
  claim result == @is_within(piece)

  count = piece.notch_count()
  @steps != 0
    and 0 <= @origin < count
    and (piece.travel is :turn(_) or 0 <= @origin + @steps < count)
}

// Returns the ticks that a motor is busy for: engaging its clutch, driving and releasing.
pub fn Move.ticks(self, piece: Piece, clutch_ticks: Int) -> Int {
  2 * clutch_ticks + @length() * piece.pace
}

// Returns the shortest way from one notch to another, which has no steps if they're the same.
pub inline fn shortest_route(piece: Piece, id: Int, origin: Int, target: Int) -> Move {
  direct = Move { piece: id, origin, steps: target - origin }
  if piece.travel is :turn(notches) and 2 * direct.length() > notches {
    direct.other_way(notches)
  } else {
    direct
  }
}

pub inline fn Move.other_way(self, notches: Int) -> Move {
  Move { ..self, steps: @steps - @steps.sign() * notches }
}

// Calls visit with the ways from one notch to another, with the shortest first. A turntable has
// two.
pub inline fn each_route(piece: Piece, id: Int, origin: Int, target: Int, visit: fn(Move)) {
  if origin == target { return }
  shortest = shortest_route(piece, id, origin, target)
  visit(shortest)
  if piece.travel is :turn(notches) { visit(shortest.other_way(notches)) }
}
