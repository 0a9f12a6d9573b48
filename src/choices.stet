// The kinds of search, and the moves that each of them tries.
import ./arrangements { Displaced, each_stray }
import ./errand { Errand }
import ./familiarity { Grain }
import ./hints { Hints, each_stride }
import ./moves { Move }
import ./recall { Recall }
import ./stage { Stage }

// Each of the `stepping` pieces tries one step each way, and each of the `striding` ones goes as
// far as it can. With no grain, no arrangement counts as familiar.
pub data Choices {
  has_hints: Bool = false,
  stepping: [Int] = [],
  striding: [Int] = [],
  grain: Grain? = none,
}

// The hints are few and usually enough.
pub fn Choices.hinted() -> Choices { Choices { has_hints: true } }

// Single steps of these pieces miss nothing, but are slow.
pub fn Choices.steps_of(pieces: [Int]) -> Choices { Choices { stepping: pieces, grain: :notches } }

// Strides miss little, and suit tracks of any length.
pub fn Choices.strides_of(pieces: [Int]) -> Choices {
  Choices { has_hints: true, striding: pieces, grain: :zones }
}

// One of these is used for many arrangements, so that its lists are made just once.
pub type Chooser { hints: Hints, wishes: List<Move> = [], pub readonly options: List<Move> = [] }

pub fn Chooser.new(piece_count: Int) -> Chooser { Chooser { hints: Hints(piece_count) } }

// Lists the moves to try from the arrangement that the stage is in.
pub inline fn Chooser.find_options(
  edit self,
  stage: Stage,
  errand: Errand,
  choices: Choices,
  arrangement: [Displaced],
  edit recall: Recall,
) {
  @options.clear()
  if choices.has_hints { @add_hints(stage, errand, arrangement, edit recall) }
  for piece in choices.stepping {
    for steps in [1, -1] {
      move = Move { piece, origin: stage.notch(piece), steps }
      if move.is_on_track(stage.rig.piece(piece)) and stage.allows(move) { @options.push(move) }
    }
  }

  for piece in choices.striding { each_stride(stage, piece, move => @options.push(move)) }
}

// Each stray wishes to go to its goal. Only a secret errand's hints are slow enough to remember.
inline fn Chooser.add_hints(
  edit self,
  stage: Stage,
  errand: Errand,
  arrangement: [Displaced],
  edit recall: Recall,
) {
  @wishes.clear()
  each_stray(stage, errand, arrangement, id => {
    (piece, goal) = (stage.rig.piece(id), errand.goals[id])
    moves.each_route(piece, id, stage.notch(id), goal, route => @wishes.push(route))
  })

  if not stage.rig.piece(errand.piece).is_secret {
    return @hints.each_useful(stage, errand.goals, @wishes, move => @options.push(move))
  }

  recall.add_hints(stage, errand.goals, @wishes, edit @options, (edit found) => {
    @hints.each_useful(stage, errand.goals, @wishes, move => found.push(move))
  })
}
