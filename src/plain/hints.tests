// Suggests moves as a stagehand would: go as far as you can, ask whatever's in the way to step
// aside, and ask for something to hide behind.
import /src/moves { Move }
import ./stage { Stage }

// Returns moves that can be made now, and that help with one of the wishes. `goals` has the notch
// that each piece has to end up at.
pub fn useful_moves(stage: Stage, goals: [Int], take wishes: List<Move>) -> List<Move> {
  var useful = List<Move>(), asked = Set.of(wishes)
  while wishes.pop() is some(wish) {
    free = stage.free_steps(wish)
    if free > 0 { useful.push_unique(wish.first_steps(free)) }
    if free == wish.length() { continue }

    piece = stage.rig.piece(wish.piece)
    rest = wish.after_steps(piece, free)
    requests = if stage.blocker(wish.piece, rest.gap(piece, 0)) is some(blocker) {
      ways_aside(stage, blocker, goals[blocker], rest)
    } else {
      ways_to_hide(stage, rest)
    }

    for request in requests {
      if not asked.has(request) { wishes.push(request) }
      asked.add(request)
    }
  }

  useful
}

// Returns moves that would take a blocker clear of a wish, or failing that, of its first step.
fn ways_aside(stage: Stage, blocker: Int, goal: Int, wish: Move) -> List<Move> {
  neighbor = stage.rig.neighbor(wish.piece, blocker) else panic("a blocker is a neighbor")
  var is_clear = stage.rig.clear_notches(wish, neighbor)
  if not is_clear.has(true) {
    is_clear = stage.rig.clear_notches(wish.first_steps(1), neighbor)
  }

  var ways: List<Move> = if is_clear[goal] { stage.routes(blocker, goal) } else { [] }
  piece = stage.rig.piece(blocker)
  for direction in [1, -1] {
    for distance in 1..piece.notch_count() {
      way = Move { piece: blocker, origin: stage.notch(blocker), steps: direction * distance }
      if not way.is_on_track(piece) { break }
      if is_clear[way.target(piece)] {
        ways.push_unique(way)
        break
      }
    }
  }

  ways
}

// For each piece that could hide more of a secret wish's first step, returns the moves to its best
// notch. That's the one that hides most of the step, then most of the whole wish, then the nearest.
fn ways_to_hide(stage: Stage, wish: Move) -> List<Move> {
  rig = stage.rig
  (step_space, whole_space) = (rig.sweep(wish.first_steps(1)), rig.sweep(wish))
  viewers = rig.viewers()
  exposed = viewers.map(it => stage.in_view(it, wish.piece, step_space))
  var ways = List<Move>()
  for cover in rig.covers(wish.piece) {
    if not viewers.any(it => exposed[it].is_partly_behind(rig.all_shade(it, cover))) { continue }
    step = viewers.map(it => stage.in_view(it, wish.piece, step_space, without: cover))
    whole = viewers.map(it => stage.in_view(it, wish.piece, whole_space, without: cover))
    scores = List.filled_by(rig.piece(cover).notch_count(), notch => {
      step_left = viewers.sum(it => step[it].count_not_behind(rig.shade(it, cover, notch)))
      whole_left = viewers.sum(it => whole[it].count_not_behind(rig.shade(it, cover, notch)))
      distance = (notch - stage.notch(cover)).abs()
      (step_left, whole_left, distance, notch)
    })

    if scores.min() is some((still_exposed, _, _, notch))
        and still_exposed < exposed.sum(it => it.cell_count()) {
      ways.append(stage.routes(cover, notch))
    }
  }

  ways
}

// Returns the moves that take a piece as far as it can go each way, or half way round.
pub fn strides(stage: Stage, id: Int) -> List<Move> {
  piece = stage.rig.piece(id)
  most = if piece.travel is :turn(notches) { notches / 2 } else { piece.notch_count() }
  [1, -1].filter_map(direction => {
    ways = List.filled_by(most, it => Move {
      piece: id,
      origin: stage.notch(id),
      steps: direction * (it + 1),
    })

    ways.filter(way => way.is_on_track(piece) and stage.allows(way)).pop()
  })
}
