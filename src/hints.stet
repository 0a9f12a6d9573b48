// Suggests moves as a stagehand would: go as far as you can, ask whatever's in the way to step
// aside, and ask for something to hide behind.
import ./moves { Move }
import ./covering
import ./rig { Neighbor }
import ./stage { Headway, Stage }

// Moves that all start from one arrangement, in the order that they were added. Each is linked to
// the one before it of the same piece, of which there are few.
type MoveSet { moves: List<Move> = [], earlier: List<Int> = [], latest: List<Int> }

// Returns whether the move is new.
inline fn MoveSet.add(edit self, move: Move) -> Bool {
  var at = @latest[move.piece]
  while at >= 0 {
    if @moves[at].steps == move.steps { return false }
    at = @earlier[at]
  }

  @earlier.push(replace(edit @latest[move.piece], @moves.size))
  @moves.push(move)
  true
}

fn MoveSet.clear(edit self) {
  for move in @moves { @latest[move.piece] = -1 }
  @moves.clear()
  @earlier.clear()
}

// One of these is used for many arrangements, so that its lists are made just once.
pub type Hints { wishes: List<Move> = [], asked: MoveSet, useful: MoveSet }

pub fn Hints.new(piece_count: Int) -> Hints {
  empty = MoveSet { latest: List.filled(piece_count, -1) }
  Hints { asked: empty, useful: empty }
}

inline fn Hints.wish(edit self, move: Move) {
  if @asked.add(move) { @wishes.push(move) }
}

// Calls visit with moves that can be made now, and that help with one of the wishes. `goals` has
// the notch that each piece has to end up at.
pub fn Hints.each_useful(edit self, stage: Stage, goals: [Int], wishes: [Move], visit: fn(Move)) {
  for wish in wishes { @wish(wish) }
  while @wishes.pop() is some(wish) {
    Headway { steps, blocker } = stage.headway(wish)
    if steps > 0 and @useful.add(wish.first_steps(steps)) { visit(wish.first_steps(steps)) }
    if steps == wish.length() { continue }

    rest = wish.after_steps(stage.rig.piece(wish.piece), steps)
    if blocker is some(neighbor) {
      @ask_aside(stage, neighbor, goals[neighbor.piece], rest)
    } else {
      @ask_for_cover(stage, rest)
    }
  }

  @useful.clear()
  @asked.clear()
}

// Asks for moves that would take a blocker clear of a wish, or failing that, of its first step.
inline fn Hints.ask_aside(edit self, stage: Stage, blocker: Neighbor, goal: Int, whole: Move) {
  (id, piece, origin) = (blocker.piece, stage.rig.piece(blocker.piece), stage.notch(blocker.piece))
  var wish = whole
  loop {
    forward = blocker.table.steps_aside(wish, piece, origin, 1)
    backward = blocker.table.steps_aside(wish, piece, origin, -1)
    if forward is none and backward is none {
      if wish.length() == 1 { return }
      wish = wish.first_steps(1)
      continue
    }

    if not blocker.table.blocks(wish, moves.standing(goal)) {
      moves.each_route(piece, id, origin, goal, route => @wish(route))
    }

    if forward is some(steps) { @wish(Move { piece: id, origin, steps }) }
    if backward is some(steps) { @wish(Move { piece: id, origin, steps: -steps }) }
    return
  }
}

// Asks each piece that could hide more of a secret wish's first step to go to its best notch.
fn Hints.ask_for_cover(edit self, stage: Stage, wish: Move) {
  covering.each_best_notch(stage, wish, (cover, notch) => {
    moves.each_route(
      stage.rig.piece(cover),
      cover,
      stage.notch(cover),
      notch,
      route => @wish(route),
    )
  })
}

// Calls visit with the moves that take a piece as far as it can go each way, or half way round.
pub fn each_stride(stage: Stage, id: Int, visit: fn(Move)) {
  (piece, origin) = (stage.rig.piece(id), stage.notch(id))
  count = piece.notch_count()
  ends = if piece.travel is :turn(_) {
    [count / 2, -count / 2]
  } else {
    [count - 1 - origin, -origin]
  }

  for steps in ends {
    if steps == 0 { continue }
    way = Move { piece: id, origin, steps }
    free = stage.headway(way).steps
    if free > 0 { visit(way.first_steps(free)) }
  }
}
