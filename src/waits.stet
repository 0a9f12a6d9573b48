// Works out how far a sequence of moves can overlap.
//
// Pieces use any shared space in the sequence's order, but one only waits until the other has left
// that space, and not until it has stopped. So two flats can follow each other along one groove.
import ./moves { Move }
import ./rig { Rig }
import ./stage { Stage }

// A move can't start until `lag` ticks after an earlier one has. That's negative if the later move
// has a long way to go before their paths meet.
pub data Wait { earlier: Int, later: Int, lag: Int }

// Returns all the waits, in order of their later moves. The moves have to be possible, one after
// another, from the start.
pub fn of(start: Stage, sequence: [Move]) -> List<Wait> {
  rig = start.rig
  var stage = copy start, waits = List<Wait>()
  waits.reserve(4 * sequence.size)
  var latest = List.filled(rig.piece_count(), -1)  // each piece's last move so far
  var before = List.filled(sequence.size, -1)  // the same piece's move before each
  var hidden = List<(Int, Int)>()  // each cover, with a move that it has hidden since its own last
  for later, move in sequence {
    piece = rig.piece(move.piece)
    if latest[move.piece] >= 0 {
      earlier = latest[move.piece]
      waits.push(Wait {
        earlier,
        later,
        lag: sequence[earlier].ticks(piece, rig.theater.clutch_ticks),
      })
    }

    for neighbor in rig.neighbors(move.piece) {
      var earlier = latest[neighbor.piece]
      while earlier >= 0 {
        if neighbor.table.clearance(sequence[earlier], rig.piece(neighbor.piece), move, piece.pace)
            is some(lag) {
          waits.push(Wait { earlier, later, lag })
        }

        earlier = before[earlier]
      }
    }

    // A cover has to stop before a secret piece starts, and stay until that has stopped.
    hidden.retain(((cover, earlier)) => {
      if cover == move.piece { waits.push(until_stopped(rig, sequence, earlier, later)) }
      cover != move.piece
    })

    if piece.is_secret and not stage.is_curtain_closed() {
      for cover in needed_covers(stage, move, sequence) {
        hidden.push((cover, later))
        if latest[cover] >= 0 {
          waits.push(until_stopped(rig, sequence, latest[cover], later))
        }
      }
    }

    before[later] = replace(edit latest[move.piece], later)
    stage.make(move)
  }

  waits
}

// Both clutches take as long to engage, so they don't come into this lag, or into the next one.
fn until_stopped(rig: Rig, sequence: [Move], earlier: Int, later: Int) -> Wait {
  Wait { earlier, later, lag: sequence[earlier].length() * rig.piece(sequence[earlier].piece).pace }
}

// Returns enough scenery to hide a move, choosing first from what isn't going to move at all.
fn needed_covers(stage: Stage, move: Move, sequence: [Move]) -> List<Int> {
  rig = stage.rig
  var seen = rig.framed_sweep(move), needed = List<Int>()
  for wants_movers in [false, true] {
    for cover in rig.covers(move.piece) {
      if not stage.is_in_line(cover) { continue }
      if sequence.any(other => other.piece == cover.piece) != wants_movers { continue }
      standing = rig.figure(cover.piece).at_notch(stage.notch(cover.piece))
      if not seen.is_partly_behind(standing) { continue }
      seen.hide_behind(standing)
      needed.push(cover.piece)
      if seen.is_empty() { return needed }
    }
  }

  needed
}
