// The clutches that connect the three motors to the pieces.
import ./moves { Move }
import ./theater { Motor }

// At tick `start`, a motor begins to engage its clutch, to make a move.
pub data Cue { start: Int, motor: Motor, move: Move }

// Each motor has room for one cue, from when its clutch starts to engage until it's released.
pub type Clutches { pub readonly cues: [Cue?; 3] }
  // No piece is connected to two motors.
  claim every i in 0..3 {
    every j in 0..i { not is_same_piece(@cues[i], @cues[j]) }
  }

spec fn is_same_piece(a: Cue?, b: Cue?) -> Bool {
  a is some(first) and b is some(second) and first.move.piece == second.move.piece
}

pub fn Clutches.new() -> Clutches { Clutches { cues: [none, none, none] } }

// Returns false, and changes nothing, if the motor or the piece is already connected.
pub fn Clutches.engage(edit self, cue: Cue) -> Bool {
  claim result
    == ((old @cues)[Int(cue.motor)] is none
      and every i in 0..3 { not is_same_piece((old @cues)[i], cue) })
  claim every i in 0..3 {
    @cues[i] == if result and i == Int(cue.motor) { cue } else { (old @cues)[i] }
  }

  // A motor is never taken away from the piece that it's driving.
  claim every i in 0..3 { (old @cues)[i] is none or @cues[i] == (old @cues)[i] }

  if @cues[Int(cue.motor)] is not none { return false }
  if @cues.any(held => held is some(other) and other.move.piece == cue.move.piece) { return false }
  @cues[Int(cue.motor)] = cue
  true
}

pub fn Clutches.release(edit self, motor: Motor) {
  claim every i in 0..3 {
    @cues[i] == if i == Int(motor) { none } else { (old @cues)[i] }
  }

  @cues[Int(motor)] = none
}
