import random
import ./machine { Machine }
import ./model { Model }
import ./samples { Kind }
import ./show
import ./theater

fn drawn(text: Str, notches: [Int], ink: Ink) -> List<Text> {
  built = samples.rig_from("{text}; scene one")
  artwork = Artwork(built, ink)
  var view = View(artwork)
  samples.lines_of(edit view, notches)
}

const yard = """
  opening 5 2
  piece fence; at -1 0 1; slide 2; |# #
  piece sky; at 0 0 2; |.......; |.......; |...
  """

test "nearer pieces hide those behind, and the proscenium hides the wings" {
  expect drawn(yard, [0, 0, 0], :plain) == ["+-----+", "|.....|", "|.#.  |", "+-----+"]
  expect drawn(yard, [1, 1, 0], :plain) == ["+-----+", "|=====|", "|#.#  |", "+-----+"]
  expect drawn(yard, [2, 1, 0], :plain) == ["+-----+", "|(||)(|", "|=====|", "+-----+"]
}

test "half a turn shows a turntable's back, from the other side" {
  sign = "opening 3 1; piece sign; at 0 0 5; turn 4; |abc; layer 2; |xyz"
  rows = [0, 1, 2].map(notch => copy drawn(sign, [0, notch], :plain)[1])
  expect rows == ["|abc|", "|xxa|", "|zyx|"]
}

test "in color, a character holds two cells" {
  dot = "opening 1 2; paint o ff8700; piece dot; at 0 1 1; |o"
  expect drawn(dot, [0, 0], :true_color)[0]
    == "\u{1b}[38;2;196;150;52;48;2;196;150;52m▀\u{1b}[38;2;196;150;52;48;2;255;135;0m▀"
      + "\u{1b}[38;2;196;150;52;48;2;196;150;52m▀\u{1b}[0m"
  lines = drawn(dot, [0, 0], :ansi256)
  expect lines.size == 2 and lines[0].contains("48;5;208m") and lines[1].contains("38;5;16;")
}

// Each piece is redrawn in its own digit.
fn in_digits(built: Rig) -> theater.Theater {
  var numbered = copy built.theater
  for id, edit piece in numbered.pieces {
    for edit layer in piece.layers {
      layer.rows = layer.rows.map(row => Frozen.of(row.replace("#", "{id}")))
    }
  }

  numbered
}

test "a turntable is drawn in front of a piece that's within its circle, or behind it" {
  built = samples.rig_from("""
    opening 9 1
    piece arm; at 0 0 11; turn 12; |#       #
    piece post; at 0 0 {each(7..16)}; {each("slide 8", "turn 2")}; |#########
    scene one
    """)
  (artwork, plain) = (Artwork(Rig(in_digits(built)), :plain), Model(built))
  var view = View(artwork)
  for notch in 0..12 {
    if plain.do_overlap([0, 2 * notch, 0], 1, 2) { continue }
    expect samples.lines_of(edit view, [0, notch, 0])[1] == nearest_row(plain, [0, notch, 0], 9, 0)
  }
}

fn nearest_row(plain: Model, notches: [Int], width: Int, y: Int) -> Text {
  cells = List.filled_by(width, x => plain.nearest(notches, x, y).map(id => "{id}") else " ")
  "|{cells.join("")}|"
}

test "a scene is drawn with the cells that the rules count, and the nearest in front" (seed: u64) {
  var rng = random.new(seed)
  built = samples.random_show(edit rng, 5) else return
  (artwork, plain) = (Artwork(Rig(in_digits(built)), :plain), Model(built))
  var view = View(artwork)
  for scene in built.theater.scenes {
    rows = List.filled_by(3, row => nearest_row(plain, scene.notches, 5, 2 - row))
    expect samples.lines_of(edit view, scene.notches)[1..4] == rows
  }
}

fn expect_no_secret_drawn_moving(built: Rig, viewpoint: Viewpoint) {
  planned = show.plan(built, 100_000)

  numbered = in_digits(built)
  artwork = Artwork(Rig(numbered), :plain, viewpoint)
  var view = View(artwork)
  cues = planned.acts.flat_map(act => copy act.cues)
  var machine = Machine(built, built.theater.scenes[0].notches, cues)
  for tick in 0..planned.ticks() {
    before = samples.notches_of(machine)
    show.advance(edit machine, tick)
    after = samples.notches_of(machine)
    for id, piece in numbered.pieces {
      if not piece.is_secret or before[id] == after[id] { continue }
      lines = samples.lines_of(edit view, before) + samples.lines_of(edit view, after)
      expect not lines.any(line => line.contains("{id}"))
    }
  }
}

test "nothing of a secret piece is drawn while it moves, from the front or a seat" (seed: u64) {
  kind = each<Kind>(:crowded, :seated, :glazed)
  kind.each_theater(seed, 5, (described, edit rng) => {
    built = samples.show_on(described, edit rng, 4) else return
    expect_no_secret_drawn_moving(built, seat.straight_on)
    for it in built.theater.seats { expect_no_secret_drawn_moving(built, it.viewpoint) }
  })
}
