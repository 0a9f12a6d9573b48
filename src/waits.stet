// Works out how far a sequence of moves can overlap.
//
// Pieces use any shared space in the sequence's order, but one only waits until the other has left
// that space, and not until it has stopped. So two flats can follow each other along one groove.
// Likewise, a cover only has to stand still while a secret piece is behind it.
import ./figure { Placed }
import ./moves { Move }
import ./rig { Rig, Sightline }
import ./stage { Stage }

// A move can't start until `lag` ticks after an earlier one has. That's negative if the later move
// has a long way to go before their paths meet.
pub data Wait { earlier: Int, later: Int, lag: Int }

// Returns all the waits, in order of their later moves. The moves have to be possible, one after
// another, from the start.
pub fn of(start: Stage, sequence: [Move]) -> List<Wait> {
  rig = start.rig
  var stage = copy start, waits = List<Wait>()
  waits.reserve(4 * sequence.size)
  var latest = List.filled(rig.piece_count(), -1)  // each piece's last move so far
  var before = List.filled(sequence.size, -1)  // the same piece's move before each
  var hidden = List<(Int, Shelter)>()  // the moves that each cover has hidden since its own last
  for later, move in sequence {
    piece = rig.piece(move.piece)
    if latest[move.piece] >= 0 {
      earlier = latest[move.piece]
      waits.push(Wait {
        earlier,
        later,
        lag: sequence[earlier].ticks(piece, rig.theater.clutch_ticks),
      })
    }

    for neighbor in rig.neighbors(move.piece) {
      var earlier = latest[neighbor.piece]
      while earlier >= 0 {
        if neighbor.table.clearance(sequence[earlier], rig.piece(neighbor.piece), move, piece.pace)
            is some(lag) {
          waits.push(Wait { earlier, later, lag })
        }

        earlier = before[earlier]
      }
    }

    // A cover has to stop before a secret piece needs it, and stay until that has passed. Both
    // clutches take as long to engage, so they don't come into these lags.
    hidden.retain(((earlier, shelter)) => {
      if shelter.cover == move.piece { waits.push(Wait { earlier, later, lag: shelter.end }) }
      shelter.cover != move.piece
    })

    if piece.is_secret and not stage.is_curtain_closed() {
      for shelter in rig.sightlines(move.piece)
          .flat_map(line => shelters(stage, move, line, sequence)) {
        hidden.push((later, shelter))
        earlier = latest[shelter.cover]
        if earlier < 0 { continue }
        stopped = sequence[earlier].length() * rig.piece(shelter.cover).pace
        waits.push(Wait { earlier, later, lag: stopped - shelter.start })
      }
    }

    before[later] = replace(edit latest[move.piece], later)
    stage.make(move)
  }

  waits
}

// The ticks of a secret move for which it needs a cover, counting from its first step.
data Shelter { cover: Int, start: Int, end: Int }

// Chooses enough scenery to hide a move along a sightline, first from what isn't going to move at
// all. Returns the rest of what it chose.
fn shelters(stage: Stage, move: Move, line: Sightline, sequence: [Move]) -> List<Shelter> {
  var seen = stage.rig.framed_sweep(move, line), chosen = List<Placed>(), found = List<Shelter>()
  for wants_movers in [false, true] {
    for cover in line.covers {
      if not stage.is_in_line(cover) { continue }
      if sequence.any(other => other.piece == cover.piece) != wants_movers { continue }
      standing = stage.rig.shade(line, cover.piece, stage.notch(cover.piece))
      if not seen.is_partly_behind(standing) { continue }
      if wants_movers {
        (start, end) = ticks_behind(stage.rig, move, line, standing, chosen)
        found.push(Shelter { cover: cover.piece, start, end })
      }

      seen.hide_behind(standing)
      if seen.is_empty() { return found }
      chosen.push(standing)
    }
  }

  found
}

// Returns when a move first has a cell that's behind a cover and none of the others, and when it
// has had its last.
fn ticks_behind(
  rig: Rig,
  move: Move,
  line: Sightline,
  cover: Placed,
  others: [Placed],
) -> (Int, Int) {
  piece = rig.piece(move.piece)
  first = move.length()
    .partition_point(step => not needs_cover(rig, move.first_steps(step + 1), line, cover, others))
  end = move.length()
    .partition_point(step => needs_cover(rig, move.after_steps(piece, step), line, cover, others))
  (first * piece.pace, end * piece.pace)
}

fn needs_cover(rig: Rig, move: Move, line: Sightline, cover: Placed, others: [Placed]) -> Bool {
  var seen = rig.framed_sweep(move, line)
  for other in others { seen.hide_behind(other) }
  seen.is_partly_behind(cover)
}
