// Plans the change from one scene to the next: in full view if it can, or else behind the curtain.
import /src/clutches { Cue }
import /src/moves { Move }
import ./order
import ./schedule { Jobs }
import /src/change { Change, Objection }
import /src/schedule as tuned { Timetable }
import ./stage { Stage }
import /src/theater { Scene }

// How many orders are tried before an open change is judged too slow.
const variations = 16

// A refusal keeps an order that was safe but too slow, if there was one.
type Attempt = accepted(Timetable) | refused(Objection, List<Move>?)

// Fails if the change can't be made even behind the curtain.
pub fn plan(start: Stage, scene: Scene, effort: Int) -> Change {
  match in_full_view(start, scene, effort) {
    :accepted(timetable) => Change { timetable, curtain: none }
    :refused(why, slow_order) => Change {
      timetable: behind_curtain(start, scene, effort, slow_order),
      curtain: why,
    }
  }
}

fn in_full_view(start: Stage, scene: Scene, effort: Int) -> Attempt {
  limit = scene.limit else Int.max_value()
  var objection: Objection? = none, slow_order: List<Move>? = none, tried = Set<List<Move>>()
  for variation in 0..variations {
    // The later variations share as much effort as the first has to itself.
    share = if variation == 0 { effort } else { effort.ceil_div(variations) }
    sequence = order.find(start, scene.notches, share, variation) catch stuck {
      if stuck.cause is not :gave_up { return :refused(:stuck(stuck), none) }
      objection = objection else :stuck(stuck)
      continue
    }

    if tried.has(sequence) { continue }
    tried.add(sequence)
    jobs = Jobs(start, sequence)
    if jobs.fit(limit, share) is some(timetable) { return :accepted(timetable) }
    ticks = jobs.first_fit().ticks
    if objection is not some(:too_slow(quickest)) or ticks < quickest {
      objection = :too_slow(ticks)
      slow_order = sequence
    }
  }

  :refused(objection else panic("the first variation is accepted or objected to"), slow_order)
}

// The curtain closes, the scenery is changed, and the curtain opens, each after the one before.
fn behind_curtain(start: Stage, scene: Scene, effort: Int, slow_order: List<Move>?) -> Timetable {
  height = start.rig.theater.height
  close = Move { piece: theater.curtain, origin: 0, steps: height }
  open = Move { piece: theater.curtain, origin: height, steps: -height }
  curtain_ticks = close.ticks(start.rig.piece(theater.curtain), start.rig.theater.clutch_ticks)

  var hidden = copy start, goals = copy scene.notches
  hidden.make(close)
  goals[theater.curtain] = height

  // A new order is better, as it needs no covers. But the search for one may give up.
  sequence = order.find(hidden, goals, effort, 0) catch stuck { slow_order else fail stuck }
  scenery = Jobs(hidden, sequence).first_fit()

  var cues: List<Cue> = [Cue { start: 0, motor: :a, move: close }]
  cues.append(scenery.cues_from(curtain_ticks))
  cues.push(Cue { start: curtain_ticks + scenery.ticks, motor: :a, move: open })
  Timetable { cues, ticks: scenery.ticks + 2 * curtain_ticks }
}
