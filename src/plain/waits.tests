// Works out how far a sequence of moves can overlap.
//
// Pieces use any shared space in the sequence's order, but one only waits until the other has left
// that space, and not until it has stopped. So two flats can follow each other along one groove.
import /src/moves { Move }
import ./rig { Neighbor, Rig }
import ./stage { Stage }

// A move can't start until `lag` ticks after an earlier one has. That's negative if the later move
// has a long way to go before their paths meet.
pub data Wait { earlier: Int, lag: Int }

// Returns each move's waits. The moves have to be possible, one after another, from the start.
pub fn of(start: Stage, sequence: [Move]) -> List<List<Wait>> {
  rig = start.rig
  var stage = copy start, all = List<List<Wait>>()
  var made = List.filled(rig.piece_count(), List<Int>())  // each piece's moves so far

  // for what it has hidden since its last
  var hidden = List.filled(rig.piece_count(), List<Wait>())
  movers = Set.of(sequence.map(move => move.piece))
  for index, move in sequence {
    var waits = List<Wait>()
    if made[move.piece].last() is some(earlier) {
      lag = sequence[earlier].ticks(rig.piece(move.piece), rig.theater.clutch_ticks)
      waits.push(Wait { earlier, lag })
    }

    for neighbor in rig.neighbors(move.piece) {
      for earlier in made[neighbor.piece] {
        lag = clearance(rig, sequence[earlier], move, neighbor) else continue
        waits.push(Wait { earlier, lag })
      }
    }

    // A cover has to stop before a secret piece needs it, and stay until that has passed.
    waits.extend(hidden[move.piece])
    hidden[move.piece].clear()
    pace = rig.piece(move.piece).pace
    for cover, steps in needed_covers(stage, move, movers) {
      hidden[cover].push(Wait { earlier: index, lag: (steps[steps.size - 1] + 1) * pace })
      earlier = made[cover].last() else continue
      stopped = sequence[earlier].length() * rig.piece(cover).pace
      waits.push(Wait { earlier, lag: stopped - steps[0] * pace })
    }

    made[move.piece].push(index)
    stage.make(move)
    all.push(waits)
  }

  all
}

// Returns the least lag at which `later` enters no gap until `earlier`, a move of its neighbor, has
// left all that collide with it. Returns none if their paths don't meet.
fn clearance(rig: Rig, earlier: Move, later: Move, neighbor: Neighbor) -> Int? {
  (leader, follower) = (rig.piece(earlier.piece), rig.piece(later.piece))

  // A later step only needs a longer lag if it meets a later step of the leader's.
  var lag: Int? = none, steps_cleared = 0
  for step in 0..later.length() {
    gap = later.gap(follower, step)
    for leader_step in reverse steps_cleared..earlier.length() {
      if not rig.collides(later.piece, gap, neighbor, earlier.gap(leader, leader_step)) { continue }
      steps_cleared = leader_step + 1
      needed = steps_cleared * leader.pace - step * follower.pace
      lag = max(needed, lag else needed)
      break
    }
  }

  lag
}

// Returns enough scenery to hide a move, choosing first from what isn't going to move at all. Each
// cover comes with the steps that it's needed for.
fn needed_covers(stage: Stage, move: Move, movers: Set<Int>) -> Map<Int, List<Int>> {
  (rig, piece) = (stage.rig, stage.rig.piece(move.piece))
  var needed = Map<Int, List<Int>>()
  if not piece.is_secret or stage.is_curtain_closed() { return needed }
  for step in 0..move.length() {
    for viewer in rig.viewers() {
      var seen = rig.framed(viewer, rig.solid(move.piece, move.gap(piece, step)))
      for cover in rig.covers(move.piece).sorted_by(id => movers.has(id)) {
        standing = rig.shade(viewer, cover, stage.notch(cover))
        if not seen.is_partly_behind(standing) { continue }
        seen.hide_behind(standing)
        needed.get_or_insert(cover, []).push(step)
      }
    }
  }

  needed
}
