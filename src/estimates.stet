// Guesses at the cost that's left in a search, compared with other arrangements.
import ./arrangements { Displaced, each_stray }
import ./errand { Errand }
import ./moves { Move }
import ./recall { Recall }
import ./stage { Stage }

// The errand is done if no piece that has to be at its goal is anywhere else.
pub data Estimate { cost: F64, is_done: Bool }

// `last` is the move that has just put the stage in this arrangement.
pub inline fn of(
  stage: Stage,
  errand: Errand,
  arrangement: [Displaced],
  last: Move,
  edit recall: Recall,
) -> Estimate {
  var total = 0.0, is_done = true
  each_stray(stage, errand, arrangement, id => {
    var least = F64.infinity()
    moves.each_route(stage.rig.piece(id), id, stage.notch(id), errand.goals[id], route => {
      count = obstacles(stage, route, last, edit recall)
      cost = errand.travel_cost(stage, route) + errand.prices.obstacle * count
      if cost < least { least = cost }
    })

    total += least + errand.prices.stray
    is_done = false
  })

  // A piece that has to step aside anyway had better do it toward its goal.
  for it in arrangement { total += it.detour }

  Estimate { cost: total, is_done }
}

// Each piece in the way of a route counts as one obstacle.
inline fn obstacles(stage: Stage, route: Move, last: Move, edit recall: Recall) -> F64 {
  if not stage.rig.piece(route.piece).is_secret { return F64(stage.blocker_count(route)) }
  recall.obstacles(last, route, (edit known) => secret_obstacles(stage, route, last, edit known))
}

// Being seen counts as one too, and more the more is seen, so that a cover that does half of the
// job looks like progress. With seats the job is shared among more covers, and a small share has to
// be worth a long trip, so it counts more.
fn secret_obstacles(stage: Stage, route: Move, last: Move, edit recall: Recall) -> F64 {
  blockers = F64(stage.blocker_count(route))
  exposed = exposed_count(stage, route, last, edit recall)
  if exposed == 0 { return blockers }
  size = recall.sweep_size(route, () => stage.rig.sweep(route).cell_count())
  blockers + 1.0 + 8.0 * F64(exposed * stage.rig.theater.viewer_count()) / F64(size)
}

// A cell counts once for each viewer who sees it.
fn exposed_count(stage: Stage, route: Move, last: Move, edit recall: Recall) -> Int {
  var count = 0
  for line in 0..stage.rig.sightlines(route.piece).size {
    count += exposed_along(stage, route, line, last, edit recall)
  }

  count
}

// Most moves start from where they hid none of the route. Without their pieces, the same cells are
// seen after all of them.
inline fn exposed_along(
  stage: Stage,
  route: Move,
  number: Int,
  last: Move,
  edit recall: Recall,
) -> Int {
  (rig, line) = (stage.rig, stage.rig.sightlines(route.piece)[number])
  if last.piece == route.piece
      or rig.shade(line, last.piece, last.origin).bounds().shadow().meets(line.slab.bounds) {
    return stage.in_view(route, line).cell_count()
  }

  sighting = recall.sighting(route, number, () => stage.in_view(route, line, without: last.piece))
  sighting.seen_count
    - sighting.seen.count_behind(rig.shade(line, last.piece, stage.notch(last.piece)))
}
