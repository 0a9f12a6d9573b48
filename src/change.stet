// Plans the change from one scene to the next: in full view if it can, or else behind the curtain.
//
// A change gets these searches, in this order, until one of them has found what it needs.
// `in_full_view` makes the first two, and `behind_curtain` the rest.
// 1. The first round.
// 2. The second round, if the first gave up, or was too slow with a secret piece in play. It's left
//    out if a single piece needs longer than the scene's limit.
// 3. With the curtain closed, the first round's first search. If that gives up and an open order
//    was only too slow, that order is used.
// 4. With the curtain closed, the second round.
// 5. Steps 1 to 3 again with no time limit, as if fewer of the pieces were secret.
//
// A certain reason in step 1 or 2 leads straight to step 3. One in step 3 or 4 refuses the change.
import ./curtain
import ./moves { Move }
import ./order { Stuck }
import ./rounds { Attempt, Objection, Planner, Round, is_in_time, is_upheld }
import ./schedule { Timetable }
import ./stage { Stage }
import ./theater { Scene }
import ./unmarking { secrets_in_play }

// `curtain` is none if the change is made in full view.
pub data Change { timetable: Timetable, curtain: Objection? }

// Fails if the change can't be made even behind the curtain.
pub fn plan(edit planner: Planner, start: Stage, scene: Scene) -> Change {
  // The curtain is added only after the search for an open change has failed.
  claim before behind_curtain(_, _, _, _) { last in_full_view returned :refused(_, _) }

  // It's added only for a reason that holds, and an open change that's been found is always used.
  claim if succeeds and result.curtain is some(why) { is_upheld(why, start, scene) }
  claim if in_full_view returned :accepted(_) { succeeds and result.curtain is none }

  // The audience never has to watch a change for longer than the scene allows.
  claim if succeeds and result.curtain is none { is_in_time(result.timetable, scene) }

  match in_full_view(edit planner, start, scene) {
    :accepted(timetable) => Change { timetable, curtain: none }
    :refused(why, slow_order) => {
      sequence = behind_curtain(edit planner, start, scene, slow_order)
      Change { timetable: curtain.around(start, sequence), curtain: why }
    }
  }
}

fn in_full_view(edit planner: Planner, start: Stage, scene: Scene) -> Attempt {
  claim if result is :accepted(timetable) { is_in_time(timetable, scene) }
  claim if result is :refused(why, _) { is_upheld(why, start, scene) }

  // It refuses only if each round that it has tried does, and gives up only if they all did.
  claim if result is :refused(_, _) {
    Planner.try_round(round: Round.first) returned _
      and every Planner.try_round returned attempt { attempt is :refused(_, _) }
  }

  claim if result is :refused(:stuck(Stuck { cause: :gave_up, .. }), _) {
    (Planner.try_round(round: Round.second) returned _ or not may_be_in_time(start, scene))
      and every Planner.try_round returned attempt {
        attempt is :refused(:stuck(Stuck { cause: :gave_up, .. }), _)
      }
  }

  // A change isn't late just because its secret pieces were taken first.
  claim if result is :refused(:too_slow(_), _) and may_be_in_time(start, scene) {
    Planner.try_round(round: Round.second) returned _ or secrets_in_play(start, scene).is_empty()
  }

  first = planner.try_round(start, scene, :first)
  :refused(why, _) = first else return first
  may_do_better = match why {
    :stuck(stuck) => stuck.cause is :gave_up
    :too_slow(_) => not secrets_in_play(start, scene).is_empty()
  }

  if not (may_do_better and may_be_in_time(start, scene)) { return first }

  // The first round's reason stands, unless it gave up and the second doesn't.
  second = planner.try_round(start, scene, :second)
  match second {
    :refused(:stuck(Stuck { cause: :gave_up, .. }), _) => first
    :refused(_, _) if why is :too_slow(_) => first
    else => second
  }
}

// Whether a scene's limit leaves each piece the time to go straight to its place.
fn may_be_in_time(start: Stage, scene: Scene) -> Bool {
  limit = scene.limit else return true
  for id, goal in scene.notches {
    piece = start.rig.piece(id)
    route = moves.shortest_route(piece, id, start.notch(id), goal)
    if route.steps != 0 and route.ticks(piece, start.rig.theater.clutch_ticks) > limit {
      return false
    }
  }

  true
}

// Any order will do behind the curtain, however slow. A new one is best, as it needs no covers.
fn behind_curtain(
  edit planner: Planner,
  start: Stage,
  scene: Scene,
  slow_order: List<Move>?,
) -> List<Move> {
  planner.first_order(start, scene, :first_hidden) catch stuck {
    if stuck.cause is not :gave_up { fail stuck }
    if slow_order is some(known) { return known }
    planner.first_order(start, scene, :later_hidden) catch Stuck { cause: :gave_up, .. } {
      unmarking.find_order(start, scene, planner.effort) else fail stuck
    }
  }
}
