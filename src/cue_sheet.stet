// Puts a plan into words.
import unicode
import ./moves { Move }
import ./order { Stuck }
import ./rig { Rig }
import ./rounds { Objection }
import ./show { Show, Unplayable }
import ./theater { Motor, Piece }

// The sheet is printed in parts of about this many bytes.
const part_size = 60_000

pub fn write<E>(planned: Show, print: fn(Str) fails E) {
  rig = planned.rig
  tick_width = "{planned.ticks()}".size
  name_width = rig.theater.pieces.map(piece => unicode.display_width(piece.name)).max() else 0
  names = rig.theater.pieces.map(piece => {
    "{piece.name}{" ".repeat(name_width - unicode.display_width(piece.name))}  "
  })

  motors = Motor.all.map(motor => "    {motor.letter}  ")
  var sheet = ""
  for index, act in planned.acts {
    if not act.cues.is_empty() {
      ticks = (act.scene_start - act.change_start).with_noun("tick", "ticks")
      add_span(edit sheet, act.change_start, act.scene_start, tick_width)
      if act.curtain is some(objection) {
        sheet.add("  curtain change, {ticks}: {objection_text(rig, objection)}\n")
      } else {
        sheet.add("  open change, {ticks}\n")
      }
    }

    for cue in act.cues {
      piece = rig.piece(cue.move.piece)
      add_span(
        edit sheet,
        cue.start,
        cue.start + cue.move.ticks(piece, rig.theater.clutch_ticks),
        tick_width,
      )
      sheet.add(motors[Int(cue.motor)])
      sheet.add(names[cue.move.piece])
      add_move(edit sheet, piece, cue.move)
      sheet.push('\n')
    }

    add_span(edit sheet, act.scene_start, act.end, tick_width)
    sheet.add("  SCENE {index + 1}: {rig.theater.scenes[index].name}\n\n")
    if sheet.size >= part_size {
      print(sheet)
      sheet.clear()
    }
  }

  curtains = planned.acts.count(act => act.curtain is not none).with_noun("curtain", "curtains")
  sheet.add("{planned.ticks().with_noun("tick", "ticks")}, {curtains}\n")
  print(sheet)
}

// Adds the first and last ticks, for a time that's over by `end`.
fn add_span(edit sheet: Text, start: Int, end: Int, width: Int) {
  line_end = sheet.size + 2 * width + 1
  for _ in max(start, 1).ilog10() + 1..width { sheet.push(' ') }
  sheet.add("{start}-{end - 1}")
  while sheet.size < line_end { sheet.push(' ') }
}

pub fn add_move(edit text: Text, piece: Piece, move: Move) {
  text.add(match piece.travel {
    :slide(cells) => if cells.sign() == move.steps.sign() {
      "slides right from "
    } else {
      "slides left from "
    }
    :fly(cells) => if cells.sign() == move.steps.sign() {
      "flies up from "
    } else {
      "flies down from "
    }
    :turn(_) => if move.steps > 0 {
      "turns counterclockwise from "
    } else {
      "turns clockwise from "
    }
    :fixed => panic("a fixed piece has no moves")
  })

  piece.add_notch_name(move.origin, edit text)
  text.add(" to ")
  piece.add_notch_name(move.target(piece), edit text)
  if piece.is_secret { text.add(", unseen") }
}

fn objection_text(rig: Rig, objection: Objection) -> Text {
  match objection {
    :stuck(stuck) => stuck_text(rig, stuck)
    :too_slow(ticks) => "the quickest open change found takes {ticks} ticks, which is too long"
  }
}

fn stuck_text(rig: Rig, stuck: Stuck) -> Text {
  name = rig.piece(stuck.piece).name
  match stuck.cause {
    :no_cover(viewer) if viewer == theater.in_front => "nothing can hide {name}"
    :no_cover(viewer) => "nothing can hide {name} from {rig.theater.seats[viewer - 1].name}"
    :no_way => "no order of moves gets {name} to its place with the others in theirs"
    :gave_up => "the search for a way to move {name} gave up (a larger --effort may find one)"
  }
}

pub fn unplayable_text(rig: Rig, unplayable: Unplayable) -> Text {
  problem = match unplayable.problem {
    :overlap(a, b) => "{rig.piece(a).name} and {rig.piece(b).name} are in the same space"
    :stuck(stuck) => "even behind the curtain, {stuck_text(rig, stuck)}"
  }

  "scene {unplayable.scene + 1}, {rig.theater.scenes[unplayable.scene].name}: {problem}"
}
