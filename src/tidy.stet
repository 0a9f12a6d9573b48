// Joins a piece's moves wherever the rest of a sequence allows, which also drops needless trips.
import ./moves { Move }
import ./stage { Stage }

// The moves have to be possible, one after another, from the start. So are those that it returns,
// which end in the same places and take no longer.
pub fn joined(start: Stage, take sequence: List<Move>) -> List<Move> {
  loop {
    size_before = sequence.size
    var stage = copy start, first = 0
    while first < sequence.size {
      piece = sequence[first].piece
      if sequence[first + 1..].find_where(move => move.piece == piece) is some(between)
          and join_ends(edit stage, sequence[first..first + between + 2]) is some(join) {
        sequence.remove(first + between + 1)
        sequence.remove(first)
        if join.move.steps != 0 { sequence.insert(first + join.after, join.move) }
      } else {
        stage.make(sequence[first])
        first += 1
      }
    }

    if sequence.size == size_before { return sequence }
  }
}

// A move that replaces two, and how many of the moves between them it comes after. It has no steps
// if the two cancel out.
data Join { move: Move, after: Int }

// A stretch begins and ends with a move of one piece. This looks for a point in it at which the
// piece could go the whole way at once. The stage is left as it was, at the stretch's start.
fn join_ends(edit stage: Stage, stretch: [Move]) -> Join? {
  (first, last) = (stretch[0], stretch[stretch.size - 1])
  between = stretch[1..stretch.size - 1]
  piece = stage.rig.piece(first.piece)
  target = last.target(piece)

  // The piece can't go until after every move that it would spoil by being at its target.
  var earliest = 0
  stage.stand(first.piece, target)
  for index, move in between {
    if is_spoiled(stage, move, first.piece) { earliest = index + 1 }
    stage.make(move)
  }

  undo(edit stage, between)
  stage.stand(first.piece, first.origin)
  if target == first.origin {
    return if earliest == 0 { Join { move: first.first_steps(0), after: 0 } } else { none }
  }

  // And it has to go before any that it would spoil by staying.
  var done = 0, found: Join? = none
  loop {
    if done >= earliest {
      moves.each_route(piece, first.piece, first.origin, target, way => {
        if found is none and way.length() <= first.length() + last.length() and stage.allows(way) {
          found = Join { move: way, after: done }
        }
      })
    }

    if found is not none or done == between.size or is_spoiled(stage, between[done], first.piece) {
      break
    }

    stage.make(between[done])
    done += 1
  }

  undo(edit stage, between[..done])
  found
}

// Takes a move that was possible while just one piece stood somewhere else.
inline fn is_spoiled(stage: Stage, move: Move, piece: Int) -> Bool {
  stage.rig.neighbors(move.piece)
      .any(it => it.piece == piece and it.table.blocks(move, stage.pose(piece)))
    or stage.is_exposed(move)
}

fn undo(edit stage: Stage, made: [Move]) {
  for move in reverse made { stage.stand(move.piece, move.origin) }
}
