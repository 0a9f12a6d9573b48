// Suggests moves as a stagehand would: go as far as you can, ask whatever's in the way to step
// aside, and ask for something to hide behind.
import ./moves { Move }
import ./covering
import ./rig { Neighbor }
import ./stage { Stage }

// Returns moves that can be made now, and that help with one of the wishes. `goals` has the notch
// that each piece has to end up at.
pub fn useful_moves(stage: Stage, goals: [Int], take wishes: List<Move>) -> List<Move> {
  var useful = List<Move>(), asked = Set.of(wishes)
  while wishes.pop() is some(wish) {
    free = stage.free_steps(wish)
    if free > 0 { useful.push_unique(wish.first_steps(free)) }
    if free == wish.length() { continue }

    piece = stage.rig.piece(wish.piece)
    rest = wish.after_steps(piece, free)
    requests = if stage.blocker(wish.piece, rest.gap(piece, 0)) is some(blocker) {
      ways_aside(stage, blocker, goals[blocker.piece], rest)
    } else {
      ways_to_hide(stage, rest)
    }

    for request in requests {
      if not asked.has(request) { wishes.push(request) }
      asked.add(request)
    }
  }

  useful
}

// Returns moves that would take a blocker clear of a wish, or failing that, of its first step.
fn ways_aside(stage: Stage, blocker: Neighbor, goal: Int, whole: Move) -> List<Move> {
  var wish = whole
  (piece, origin) = (stage.rig.piece(blocker.piece), stage.notch(blocker.piece))
  var forward = blocker.table.steps_aside(wish, piece, origin, 1)
  var backward = blocker.table.steps_aside(wish, piece, origin, -1)
  if forward is none and backward is none {
    wish = wish.first_steps(1)
    forward = blocker.table.steps_aside(wish, piece, origin, 1)
    backward = blocker.table.steps_aside(wish, piece, origin, -1)
  }

  is_goal_clear = not blocker.table.blocks(wish, moves.standing(goal))
  var ways: List<Move> = if is_goal_clear { stage.routes(blocker.piece, goal) } else { [] }
  if forward is some(steps) {
    ways.push_unique(Move { piece: blocker.piece, origin, steps })
  }

  if backward is some(steps) {
    ways.push_unique(Move { piece: blocker.piece, origin, steps: -steps })
  }

  ways
}

// For each piece that could hide more of a secret wish's first step, returns the moves to its best
// notch.
fn ways_to_hide(stage: Stage, wish: Move) -> List<Move> {
  var ways = List<Move>()
  covering.each_best_notch(stage, wish, (cover, notch) => ways.append(stage.routes(cover, notch)))
  ways
}
