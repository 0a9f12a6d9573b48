// A show that's being played: the view at each tick, with captions for the scene and the motors.
import ./cue_sheet
import ./machine { Machine }
import ./show { Show }
import ./theater { Motor }
import ./view { Ink, View }

// The lines below the picture: one for the scene, and one for each motor.
pub const caption_count = 4

pub type Performance { planned: read Show, act: Int, works: Machine, seat: View }

pub fn Performance.new(planned: Show, ink: Ink) -> Performance {
  Performance { planned, act: 0, works: planned.start(0), seat: View(planned.rig.theater, ink) }
}

// Runs on to a tick of the show, which can't be before the last one, and returns the lines to
// print.
pub fn Performance.frame(edit self, tick: Int) -> List<Text> {
  require tick < @planned.ticks()

  if tick >= @planned.acts[@act].end {
    @act = @planned.act_at(tick)
    @works = @planned.start(@act)
  }

  show.advance(edit @works, tick)
  notches = List.filled_by(@planned.rig.piece_count(), id => @works.notch(id))
  @seat.draw(notches) + [@caption(tick)] + Motor.all.map(motor => @motor_caption(motor))
}

fn Performance.caption(self, tick: Int) -> Text {
  index = @planned.act_at(tick)
  doing = if tick < @planned.acts[index].scene_start { "changing to scene" } else { "scene" }
  "tick {tick}, {doing} {index + 1}: {@planned.rig.theater.scenes[index].name}"
}

fn Performance.motor_caption(self, motor: Motor) -> Text {
  cue = @works.clutches.cues[Int(motor)] else return "{motor.letter()}  idle"
  piece = @planned.rig.piece(cue.move.piece)
  doing = match @works.phase(cue).0 {
    :engaging => "engaging {piece.name}"
    :driving(_) => {
      var text = "{piece.name} "
      cue_sheet.add_move(edit text, piece, cue.move)
      text
    }
    :releasing | :done => "releasing {piece.name}"
  }

  "{motor.letter()}  {doing}"
}
