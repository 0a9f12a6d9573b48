// Plans the change from one scene to the next: in full view if it can, or else behind the curtain.
import /src/clutches { Cue }
import /src/moves { Move }
import ./order
import ./rig { Rig }
import ./schedule { Jobs }
import /src/change { Change }
import /src/order as tuned_order { Stuck }
import /src/rounds { Objection, Round }
import /src/schedule as tuned { Timetable }
import ./stage { Stage }
import /src/theater { Scene }
import /src/unmarking

// How many orders are tried in each round.
const variations = 16

// A refusal keeps an order that was safe but too slow, if there was one.
type Attempt = accepted(Timetable) | refused(Objection, List<Move>?)

// Fails if the change can't be made even behind the curtain.
pub fn plan(start: Stage, scene: Scene, effort: Int) -> Change {
  match in_full_view(start, scene, effort) {
    :accepted(timetable) => Change { timetable, curtain: none }
    :refused(why, slow_order) => Change {
      timetable: behind_curtain(start, scene, effort, slow_order),
      curtain: why,
    }
  }
}

fn in_full_view(start: Stage, scene: Scene, effort: Int) -> Attempt {
  first = try_round(start, scene, effort, :first)
  if not may_be_in_time(start, scene) { return first }
  if first is :refused(:too_slow(_), _) and secrets_in_play(start, scene).size > 0 {
    retried = try_round(start, scene, effort, :second)
    return if retried is :accepted(_) { retried } else { first }
  }

  if not has_given_up(first) { return first }
  second = try_round(start, scene, effort, :second)
  if has_given_up(second) { first } else { second }
}

fn has_given_up(attempt: Attempt) -> Bool {
  attempt is :refused(:stuck(Stuck { cause: :gave_up, .. }), _)
}

fn may_be_in_time(start: Stage, scene: Scene) -> Bool {
  rig = start.rig
  times = List.filled_by(rig.piece_count(), id => {
    routes = start.routes(id, scene.notches[id])
    routes.map(route => route.ticks(rig.piece(id), rig.theater.clutch_ticks)).min() else 0
  })

  times.all(ticks => scene.limit is not some(limit) or ticks <= limit)
}

fn try_round(start: Stage, scene: Scene, effort: Int, round: Round) -> Attempt {
  limit = scene.limit else Int.max_value()
  var objection: Objection? = none, slow_order: List<Move>? = none, tried = Set<List<Move>>()
  for variation in 0..variations {
    share = share_of(effort, variation)
    sequence = order.find(start, scene.notches, share, round, variation) catch stuck {
      if stuck.cause is not :gave_up { return :refused(:stuck(stuck), none) }
      objection = objection else :stuck(stuck)
      continue
    }

    if tried.has(sequence) { continue }
    tried.add(sequence)
    jobs = Jobs(start, sequence)
    if jobs.fit(limit, share) is some(timetable) { return :accepted(timetable) }
    ticks = jobs.first_fit().ticks
    if objection is not some(:too_slow(quickest)) or ticks < quickest {
      objection = :too_slow(ticks)
      slow_order = sequence
    }
  }

  :refused(objection else panic("the first variation is accepted or objected to"), slow_order)
}

// The later variations share as much effort as the first has to itself.
fn share_of(effort: Int, variation: Int) -> Int {
  if variation == 0 { effort } else { effort.ceil_div(variations) }
}

// Returns none if all of the round's searches give up.
fn first_order(start: Stage, goals: [Int], effort: Int, round: Round) -> List<Move>? {
  for variation in 0..variations {
    share = share_of(effort, variation)
    return order.find(start, goals, share, round, variation) catch Stuck { cause: :gave_up, .. } {
      continue
    }
  }

  none
}

// The curtain closes, the scenery is changed, and the curtain opens, each after the one before.
fn behind_curtain(start: Stage, scene: Scene, effort: Int, slow_order: List<Move>?) -> Timetable {
  height = start.rig.theater.height
  close = Move { piece: theater.curtain, origin: 0, steps: height }
  open = Move { piece: theater.curtain, origin: height, steps: -height }
  curtain_ticks = close.ticks(start.rig.piece(theater.curtain), start.rig.theater.clutch_ticks)

  var hidden = copy start, goals = copy scene.notches
  hidden.make(close)
  goals[theater.curtain] = height

  // A new order is better, as it needs no covers. But the search for one may give up.
  sequence = order.find(hidden, goals, effort, :first, 0) catch stuck {
    if stuck.cause is not :gave_up { fail stuck }
    slow_order
      else first_order(hidden, goals, effort, :second)
      else order_with_fewer_secrets(start, scene, effort)
      else fail stuck
  }

  scenery = Jobs(hidden, sequence).first_fit()

  var cues: List<Cue> = [Cue { start: 0, motor: :a, move: close }]
  cues.append(scenery.cues_from(curtain_ticks))
  cues.push(Cue { start: curtain_ticks + scenery.ticks, motor: :a, move: open })
  Timetable { cues, ticks: scenery.ticks + 2 * curtain_ticks }
}

// Makes the searches that would be made if some of the secret pieces weren't marked.
fn order_with_fewer_secrets(start: Stage, scene: Scene, effort: Int) -> List<Move>? {
  notches = List.filled_by(start.rig.piece_count(), id => start.notch(id))
  for chosen in unmarking.choices(secrets_in_play(start, scene)) {
    rig = Rig(unmarking.without_marks(start.rig.theater, chosen)) catch _ { panic("it was built") }
    var stage = Stage(rig, notches), goals = copy scene.notches
    for round in Round.all {
      in_view = first_order(stage, goals, effort, round) catch _ { break }
      if in_view is not none { return in_view }
    }

    stage.stand(theater.curtain, rig.theater.height)
    goals[theater.curtain] = rig.theater.height
    return order.find(stage, goals, effort, :first, 0) catch _ { continue }
  }

  none
}

fn secrets_in_play(start: Stage, scene: Scene) -> List<Int> {
  ids = List.filled_by(start.rig.piece_count(), id => id)
  ids.filter(id => {
    may_move = start.notch(id) != scene.notches[id]
      or start.rig.neighbors(id).size > 0
      or ids.any(other => start.rig.covers(other).has(id))
    start.rig.piece(id).is_secret and may_move
  })
}
