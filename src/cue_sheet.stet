// Puts a plan into words.
import unicode
import ./change { Objection }
import ./clutches { Cue }
import ./moves { Move }
import ./order { Stuck }
import ./rig { Rig }
import ./show { Show, Unplayable }
import ./theater { Piece }

pub fn text(planned: Show) -> Text {
  rig = planned.rig
  tick_width = "{planned.ticks()}".size
  name_width = rig.theater.pieces.map(piece => unicode.display_width(piece.name)).max() else 0
  var sheet = ""
  for index, act in planned.acts {
    scene = rig.theater.scenes[index]
    if not act.cues.is_empty() {
      ticks = (act.scene_start - act.change_start).with_noun("tick", "ticks")
      sheet.add(span(act.change_start, act.scene_start, tick_width))
      sheet.add(
        if act.curtain is some(objection) {
          "  curtain change, {ticks}: {objection_text(rig, objection)}\n"
        } else {
          "  open change, {ticks}\n"
        }
      )
    }

    for cue in act.cues { sheet.add(cue_line(rig, cue, tick_width, name_width)) }
    sheet.add("{span(act.scene_start, act.end, tick_width)}  SCENE {index + 1}: {scene.name}\n\n")
  }

  curtains = planned.acts.count(act => act.curtain is not none).with_noun("curtain", "curtains")
  sheet + "{planned.ticks().with_noun("tick", "ticks")}, {curtains}\n"
}

fn cue_line(rig: Rig, cue: Cue, tick_width: Int, name_width: Int) -> Text {
  piece = rig.piece(cue.move.piece)
  ticks = span(cue.start, cue.start + cue.move.ticks(piece, rig.theater.clutch_ticks), tick_width)
  name = piece.name + " ".repeat(name_width - unicode.display_width(piece.name))
  "{ticks}    {cue.motor.letter()}  {name}  {move_text(piece, cue.move)}\n"
}

// Gives the first and last ticks, for a time that's over by `end`.
fn span(start: Int, end: Int, width: Int) -> Text {
  "{"{start}".pad_start(width)}-{"{end - 1}".pad_end(width)}"
}

pub fn move_text(piece: Piece, move: Move) -> Text {
  action = match piece.travel {
    :slide(cells) => if cells.sign() == move.steps.sign() { "slides right" } else { "slides left" }
    :fly(cells) => if cells.sign() == move.steps.sign() { "flies up" } else { "flies down" }
    :turn(_) => if move.steps > 0 { "turns counterclockwise" } else { "turns clockwise" }
    :fixed => panic("a fixed piece has no moves")
  }

  (origin, target) = (piece.notch_name(move.origin), piece.notch_name(move.target(piece)))
  "{action} from {origin} to {target}{if piece.is_secret { ", unseen" } else { "" }}"
}

fn objection_text(rig: Rig, objection: Objection) -> Text {
  match objection {
    :stuck(stuck) => stuck_text(rig, stuck)
    :too_slow(ticks) => "the quickest open change found takes {ticks} ticks, which is too long"
  }
}

fn stuck_text(rig: Rig, stuck: Stuck) -> Text {
  name = rig.piece(stuck.piece).name
  match stuck.cause {
    :no_cover => "nothing can hide {name}"
    :no_way => "no order of moves gets {name} to its place"
    :gave_up => "the search for a way to move {name} gave up (a larger --effort may find one)"
  }
}

pub fn unplayable_text(rig: Rig, unplayable: Unplayable) -> Text {
  problem = match unplayable.problem {
    :overlap(a, b) => "{rig.piece(a).name} and {rig.piece(b).name} are in the same space"
    :stuck(stuck) => "even behind the curtain, {stuck_text(rig, stuck)}"
  }

  "scene {unplayable.scene + 1}, {rig.theater.scenes[unplayable.scene].name}: {problem}"
}
