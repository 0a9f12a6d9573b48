// Joins a piece's moves wherever the rest of a sequence allows, which also drops needless trips.
import /src/moves { Move }
import ./stage { Stage }

// The moves have to be possible, one after another, from the start. So are those that it returns,
// which end in the same places and take no longer.
pub fn joined(start: Stage, take sequence: List<Move>) -> List<Move> {
  loop {
    size_before = sequence.size
    var stage = copy start, first = 0
    while first < sequence.size {
      piece = sequence[first].piece
      if sequence[first + 1..].find_where(move => move.piece == piece) is some(between)
          and join_ends(edit stage, sequence[first..first + between + 2]) is some(shorter) {
        sequence = sequence[..first] + shorter + sequence[first + between + 2..]
      } else {
        stage.make(sequence[first])
        first += 1
      }
    }

    if sequence.size == size_before { return sequence }
  }
}

// A stretch begins and ends with a move of one piece. This looks for a point in it at which the
// piece could go the whole way at once. The stage is left as it was, at the stretch's start.
fn join_ends(edit stage: Stage, stretch: [Move]) -> List<Move>? {
  (first, last) = (stretch[0], stretch[stretch.size - 1])
  between = stretch[1..stretch.size - 1]
  target = last.target(stage.rig.piece(last.piece))
  ways =
    stage.routes(first.piece, target).filter(way => way.length() <= first.length() + last.length())

  // The piece can't go until after every move that it would spoil by being at its target.
  var earliest = 0
  stage.stand(first.piece, target)
  for index, move in between {
    if not stage.allows(move) { earliest = index + 1 }
    stage.make(move)
  }

  undo(edit stage, between)
  stage.stand(first.piece, first.origin)
  if target == first.origin {
    return if earliest == 0 { copy between } else { none }
  }

  // And it has to go before any that it would spoil by staying.
  var done = 0, found: List<Move>? = none
  loop {
    if done >= earliest and ways.first_where(way => stage.allows(way)) is some(way) {
      found = between[..done] + [way] + between[done..]
      break
    }

    if done == between.size or not stage.allows(between[done]) { break }
    stage.make(between[done])
    done += 1
  }

  undo(edit stage, between[..done])
  found
}

fn undo(edit stage: Stage, made: [Move]) {
  for move in reverse made { stage.stand(move.piece, move.origin) }
}
