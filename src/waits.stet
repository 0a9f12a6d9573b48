// Works out how far a sequence of moves can overlap.
//
// Pieces use any shared space in the sequence's order, but one only waits until the other has left
// that space, and not until it has stopped. So two flats can follow each other along one groove.
import ./moves { Move }
import ./rig { Rig }
import ./stage { Stage }

// A move can't start until `lag` ticks after an earlier one has. That's negative if the later move
// has a long way to go before their paths meet.
pub data Wait { earlier: Int, lag: Int }

// Returns each move's waits. The moves have to be possible, one after another, from the start.
pub fn of(start: Stage, sequence: [Move]) -> List<List<Wait>> {
  rig = start.rig
  var stage = copy start, all = List<List<Wait>>()
  var made = List.filled(rig.piece_count(), List<Int>())    // each piece's moves so far
  var hidden = List.filled(rig.piece_count(), List<Int>())  // what it has hidden since its last
  movers = Set.of(sequence.map(move => move.piece))
  for index, move in sequence {
    var waits = List<Wait>()
    if made[move.piece].last() is some(earlier) {
      lag = sequence[earlier].ticks(rig.piece(move.piece), rig.theater.clutch_ticks)
      waits.push(Wait { earlier, lag })
    }

    for neighbor in rig.neighbors(move.piece) {
      for earlier in made[neighbor.piece] {
        lag = neighbor.table.clearance(
          sequence[earlier],
          rig.piece(neighbor.piece),
          move,
          rig.piece(move.piece).pace,
        ) else continue
        waits.push(Wait { earlier, lag })
      }
    }

    // A cover has to stop before a secret piece starts, and stay until that has stopped.
    for earlier in hidden[move.piece] { waits.push(until_stopped(rig, sequence, earlier)) }
    hidden[move.piece].clear()
    for cover in needed_covers(stage, move, movers) {
      hidden[cover].push(index)
      if made[cover].last() is some(earlier) { waits.push(until_stopped(rig, sequence, earlier)) }
    }

    made[move.piece].push(index)
    stage.make(move)
    all.push(waits)
  }

  all
}

// Both clutches take as long to engage, so they don't come into this lag, or into the next one.
fn until_stopped(rig: Rig, sequence: [Move], earlier: Int) -> Wait {
  Wait { earlier, lag: sequence[earlier].length() * rig.piece(sequence[earlier].piece).pace }
}

// Returns enough scenery to hide a move, choosing first from what isn't going to move at all.
fn needed_covers(stage: Stage, move: Move, movers: Set<Int>) -> List<Int> {
  rig = stage.rig
  if not rig.piece(move.piece).is_secret or stage.is_curtain_closed() { return [] }
  var seen = rig.framed_sweep(move), needed = List<Int>()
  for cover in rig.covers(move.piece).sorted_by(cover => movers.has(cover.piece)) {
    if not stage.is_in_line(cover) { continue }
    standing = rig.figure(cover.piece).at_notch(stage.notch(cover.piece))
    if not seen.is_partly_behind(standing) { continue }
    seen.hide_behind(standing)
    needed.push(cover.piece)
  }

  needed
}
