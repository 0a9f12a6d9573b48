// A show that's being played: the view at each tick, with captions for the scene and the motors.
import ./cue_sheet
import ./machine { Machine }
import ./show { Show }
import ./theater { Motor }
import ./view { Artwork, View }

// The lines below the picture: one for the scene, and one for each motor.
pub const caption_count = 4

pub type Performance {
  planned: read Show,
  act: Int = 0,
  works: Machine,
  view: View,
  notches: List<Int> = [],
  captions: Text = "",
}

pub fn Performance.new(planned: Show, artwork: Artwork) -> Performance {
  Performance { planned, works: planned.start(0), view: View(artwork) }
}

// Runs on to a tick of the show, which can't be before the last one, and draws it.
pub fn Performance.run_to(edit self, tick: Int) {
  require tick < @planned.ticks()

  if tick >= @planned.acts[@act].end {
    @act = @planned.act_at(tick)
    @works = @planned.start(@act)
  }

  show.advance(edit @works, tick)
  @works.list_notches(edit @notches)

  doing = if tick < @planned.acts[@act].scene_start { "changing to scene" } else { "scene" }
  @captions.clear()
  @captions.add("tick {tick}, {doing} {@act + 1}: {@planned.rig.theater.scenes[@act].name}\n")
  for motor in Motor.all { add_motor_caption(edit @captions, @works, motor) }
  @captions.push('\n')
  @view.draw(@notches, @captions)
}

// Returns the lines to print for the last tick, which end with a blank one.
pub fn Performance.frame(self) -> [u8] { @view.printed() }

fn add_motor_caption(edit captions: Text, works: Machine, motor: Motor) {
  captions.add("{motor.letter}  ")
  cue = works.clutches.cues[Int(motor)] else return captions.add("idle\n")
  piece = works.stage.rig.piece(cue.move.piece)
  match works.phase(cue).0 {
    :engaging => captions.add("engaging {piece.name}")
    :driving(_) => {
      captions.add("{piece.name} ")
      cue_sheet.add_move(edit captions, piece, cue.move)
    }
    :releasing | :done => captions.add("releasing {piece.name}")
  }

  captions.push('\n')
}
