// Makes a change behind the curtain.
import ./clutches { Cue }
import ./moves { Move }
import ./schedule { Jobs, Timetable }
import ./stage { Stage }
import ./theater

// Returns the same stage with its curtain closed.
pub fn closed(start: Stage) -> Stage {
  from start

  var hidden = copy start
  hidden.stand(theater.curtain, start.rig.theater.height)
  hidden
}

// The curtain closes, the scenery is changed, and the curtain opens, each after the one before.
pub fn around(start: Stage, sequence: [Move]) -> Timetable {
  height = start.rig.theater.height
  close = Move { piece: theater.curtain, origin: 0, steps: height }
  open = Move { piece: theater.curtain, origin: height, steps: -height }
  curtain_ticks = close.ticks(start.rig.piece(theater.curtain), start.rig.theater.clutch_ticks)
  scenery = Jobs(closed(start), sequence).first_fit()

  var cues: List<Cue> = [Cue { start: 0, motor: :a, move: close }]
  cues.append(scenery.cues_from(curtain_ticks))
  cues.push(Cue { start: curtain_ticks + scenery.ticks, motor: :a, move: open })
  Timetable { cues, ticks: scenery.ticks + 2 * curtain_ticks }
}
