// Plans the change from one scene to the next: in full view if it can, or else behind the curtain.
import ./clutches { Cue }
import ./dead_end
import ./moves { Move }
import ./order { Preferences, Stuck }
import ./rig { Rig }
import ./rounds { Round, variations }
import ./search { Search }
import ./schedule { Jobs, Timetable }
import ./stage { Stage }
import ./theater { Scene }
import ./unmarking

// Why there's no acceptable open change. `too_slow` has the ticks of the quickest that was found.
pub type Objection = stuck(Stuck) | too_slow(Int)

// `curtain` is none if the change is made in full view.
pub data Change { timetable: Timetable, curtain: Objection? }

// A refusal keeps an order that was safe but too slow, if there was one.
type Attempt = accepted(Timetable) | refused(Objection, List<Move>?)

// One of these plans many changes. Nothing that it keeps from one can affect the next.
pub type Planner { preferences: [List<Preferences>], effort: Int, search: Search }

pub fn Planner.new(rig: Rig, preferences: [List<Preferences>], effort: Int) -> Planner {
  Planner { preferences, effort, search: Search(rig.piece_count()) }
}

// Fails if the change can't be made even behind the curtain.
pub fn Planner.plan(edit self, start: Stage, scene: Scene) -> Change {
  // The curtain is added only after the search for an open change has failed.
  claim before Planner.behind_curtain(_, _, _, _) {
    last Planner.in_full_view returned :refused(_, _)
  }

  // It's added only for a reason that holds, and an open change that's been found is always used.
  claim if succeeds and result.curtain is some(why) { is_upheld(why, start, scene) }
  claim if Planner.in_full_view returned :accepted(_) { succeeds and result.curtain is none }

  // The audience never has to watch a change for longer than the scene allows.
  claim if succeeds and result.curtain is none { is_in_time(result.timetable, scene) }

  match @in_full_view(start, scene) {
    :accepted(timetable) => Change { timetable, curtain: none }
    :refused(why, slow_order) => Change {
      timetable: @behind_curtain(start, scene, slow_order),
      curtain: why,
    }
  }
}

spec fn is_in_time(timetable: Timetable, scene: Scene) -> Bool {
  scene.limit is not some(limit) or timetable.ticks <= limit
}

// A search that gave up proves nothing, and the maker is told as much.
spec fn is_upheld(objection: Objection, start: Stage, scene: Scene) -> Bool {
  match objection {
    :too_slow(ticks) => scene.limit is some(limit) and ticks > limit
    :stuck(Stuck { piece, cause: :no_cover(viewpoint) }) =>
      dead_end.cannot_hide(start, scene.notches, piece, viewpoint)
    :stuck(Stuck { piece, cause: :no_way }) => dead_end.has_no_way(start, scene.notches)
      and dead_end.has_to_move(start, scene.notches, piece)
    :stuck(Stuck { cause: :gave_up, .. }) => true
  }
}

fn Planner.in_full_view(edit self, start: Stage, scene: Scene) -> Attempt {
  claim if result is :accepted(timetable) { is_in_time(timetable, scene) }
  claim if result is :refused(why, _) { is_upheld(why, start, scene) }

  // It refuses only if each round that it has tried does, and gives up only if they all did.
  claim if result is :refused(_, _) {
    Planner.try_round(round: Round.first) returned _
      and every Planner.try_round returned attempt { attempt is :refused(_, _) }
  }

  claim if result is :refused(:stuck(Stuck { cause: :gave_up, .. }), _) {
    (Planner.try_round(round: Round.second) returned _ or not may_be_in_time(start, scene))
      and every Planner.try_round returned attempt {
        attempt is :refused(:stuck(Stuck { cause: :gave_up, .. }), _)
      }
  }

  // A change isn't late just because its secret pieces were taken first.
  claim if result is :refused(:too_slow(_), _) and may_be_in_time(start, scene) {
    Planner.try_round(round: Round.second) returned _ or secrets_in_play(start, scene).is_empty()
  }

  first = @try_round(start, scene, :first)
  :refused(why, _) = first else return first
  may_do_better = match why {
    :stuck(stuck) => stuck.cause is :gave_up
    :too_slow(_) => not secrets_in_play(start, scene).is_empty()
  }

  if not (may_do_better and may_be_in_time(start, scene)) { return first }

  // The first round's reason stands, unless it gave up and the second doesn't.
  second = @try_round(start, scene, :second)
  match second {
    :refused(:stuck(Stuck { cause: :gave_up, .. }), _) => first
    :refused(_, _) if why is :too_slow(_) => first
    else => second
  }
}

// Whether a scene's limit leaves each piece the time to go straight to its place.
fn may_be_in_time(start: Stage, scene: Scene) -> Bool {
  limit = scene.limit else return true
  for id, goal in scene.notches {
    piece = start.rig.piece(id)
    route = moves.shortest_route(piece, id, start.notch(id), goal)
    if route.steps != 0 and route.ticks(piece, start.rig.theater.clutch_ticks) > limit {
      return false
    }
  }

  true
}

fn Planner.try_round(edit self, start: Stage, scene: Scene, round: Round) -> Attempt {
  claim if result is :accepted(timetable) { is_in_time(timetable, scene) }
  claim if result is :refused(why, _) { is_upheld(why, start, scene) }

  // It refuses no timetable that it has found to be in time.
  claim if result is :refused(_, _) {
    every Jobs.fit returned found { found is not some(it) or not is_in_time(it, scene) }
  }

  // The first search is given all of the effort.
  claim before order.find(_, _, _, effort, _) { order.find.calls.size > 0 or effort == old @effort }

  // Short of a certain reason, it tries every variation. It gives up only if they all did.
  claim if result is :refused(:too_slow(_) | :stuck(Stuck { cause: :gave_up, .. }), _) {
    order.find.calls.size == variations
  }

  claim if result is :refused(:stuck(Stuck { cause: :gave_up, .. }), _) {
    order.find never returned _
  }

  limit = scene.limit else Int.max_value()
  var objection: Objection? = none, slow_order: List<Move>? = none, tried = List<List<Move>>()
  for variation in 0..variations {
    invariant objection is some(:too_slow(_)) or (tried.is_empty() and not order.find returned _)

    sequence = @find(start, scene.notches, round, variation) catch stuck {
      if stuck.cause is not :gave_up { return :refused(:stuck(stuck), none) }
      objection = objection else :stuck(stuck)
      continue
    }

    if tried.has(sequence) { continue }
    jobs = Jobs(start, sequence)
    first = jobs.first_fit()
    ticks = first.ticks
    if ticks <= limit { return :accepted(first) }
    if jobs.fit(limit, @share(variation)) is some(timetable) { return :accepted(timetable) }
    if objection is not some(:too_slow(quickest)) or ticks < quickest {
      objection = :too_slow(ticks)
      slow_order = sequence
    }

    tried.push(sequence)
  }

  :refused(objection else panic("the first variation is accepted or objected to"), slow_order)
}

// The later variations share as much effort as the first has to itself.
fn Planner.share(self, variation: Int) -> Int {
  if variation == 0 { @effort } else { @effort.ceil_div(variations) }
}

inline fn Planner.find(
  edit self,
  start: Stage,
  goals: [Int],
  round: Round,
  variation: Int,
) -> List<Move> {
  order.find(edit @search, start, goals, @share(variation), @preferences[Int(round)][variation])
}

// Returns the first order that a round finds, or none if all of its searches give up.
fn Planner.first_order(edit self, start: Stage, goals: [Int], round: Round) -> List<Move>? {
  for variation in 0..variations {
    return @find(start, goals, round, variation) catch Stuck { cause: :gave_up, .. } { continue }
  }

  none
}

// The curtain closes, the scenery is changed, and the curtain opens, each after the one before.
fn Planner.behind_curtain(
  edit self,
  start: Stage,
  scene: Scene,
  slow_order: List<Move>?,
) -> Timetable {
  height = start.rig.theater.height
  close = Move { piece: theater.curtain, origin: 0, steps: height }
  open = Move { piece: theater.curtain, origin: height, steps: -height }
  curtain_ticks = close.ticks(start.rig.piece(theater.curtain), start.rig.theater.clutch_ticks)

  // A new order is better, as it needs no covers. But the search for one may give up. Then every
  // search is tried that might have found one with no secrets, or with fewer.
  (hidden, goals) = with_curtain_closed(start, scene)
  sequence = @find(hidden, goals, :first, 0) catch stuck {
    if stuck.cause is not :gave_up { fail stuck }
    slow_order
      else @first_order(hidden, goals, :second)
      else order_with_fewer_secrets(start, scene, @effort)
      else fail stuck
  }

  scenery = Jobs(hidden, sequence).first_fit()

  var cues: List<Cue> = [Cue { start: 0, motor: :a, move: close }]
  cues.append(scenery.cues_from(curtain_ticks))
  cues.push(Cue { start: curtain_ticks + scenery.ticks, motor: :a, move: open })
  Timetable { cues, ticks: scenery.ticks + 2 * curtain_ticks }
}

// Returns the stage and the goals.
fn with_curtain_closed(start: Stage, scene: Scene) -> (Stage, List<Int>) {
  from start

  var hidden = copy start, goals = copy scene.notches
  hidden.stand(theater.curtain, start.rig.theater.height)
  goals[theater.curtain] = start.rig.theater.height
  (hidden, goals)
}

// Whichever pieces an order was found for as secret, it's safe behind the curtain.
fn order_with_fewer_secrets(start: Stage, scene: Scene, effort: Int) -> List<Move>? {
  for chosen in unmarking.choices(secrets_in_play(start, scene)) {
    rig = Rig(unmarking.without_marks(copy start.rig.theater, chosen)) catch _ {
      panic("a mark doesn't change a piece's shape")
    }

    (open, preferences) = (Stage(rig, start.poses.map(moves.notch_of)), rounds.all_preferences(rig))
    (hidden, goals) = with_curtain_closed(open, scene)
    var planner = Planner(rig, preferences, effort)
    for round in Round.all {
      in_view = planner.first_order(open, scene.notches, round) catch _ { break }
      if in_view is not none { return in_view }
    }

    return planner.find(hidden, goals, :first, 0) catch _ { continue }
  }

  none
}

// Returns the secret pieces that a search might move. The marks of the others make no difference.
fn secrets_in_play(start: Stage, scene: Scene) -> List<Int> {
  rig = start.rig
  secrets = List.filled_by(rig.piece_count(), id => id).filter(id => rig.piece(id).is_secret)
  var covers = Set<Int>()
  for id in secrets { covers.extend(rig.covers(id)) }
  secrets.filter(id => {
    start.notch(id) != scene.notches[id] or not rig.neighbors(id).is_empty() or covers.has(id)
  })
}
