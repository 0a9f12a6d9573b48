// What a model maker describes: the pieces, how they travel, and the scenes.
//
// Space is a grid of cells. x runs to the audience's right, y runs up, and z runs away from the
// audience. The proscenium masks everything but the opening, whose bottom left cell is (0, 0).
import ./box { Cell }
import ./seat { Seat, Viewpoint }

// Far more than any stage needs. It's here so that sums of cells and ticks can't overflow.
pub const max_number = 1_000_000

pub type Count = Int where 1 <= it <= max_number
pub type Distance = Int where -max_number <= it <= max_number

pub table Motor | letter: Str {
  a             | "A"
  b             | "B"
  c             | "C"
}

// A slide or a fly goes this many cells right or up, a notch for each, or left or down if it's
// negative. A turntable has this many notches in a full circle.
pub type Travel = fixed | slide(Distance) | fly(Distance) | turn(Count)

// A flat picture that's `thickness` cells deep. Its rows run from the top down, and a space is air.
// A row that repeats the one above shares its text.
pub data Layer { thickness: Int, rows: List<Frozen<Text>> = [] }

pub data Piece {
  name: Text,
  // The bottom left front corner, at notch 0.
  x: Int = 0,
  y: Int = 0,
  z: Int = 1,
  travel: Travel = :fixed,
  pace: Count = 1,                     // ticks from one notch to the next
  motors: List<Motor> = [:a, :b, :c],  // those that have a clutch for this piece
  is_secret: Bool = false,
  marks: Map<Text, Int> = Map(),  // names for notches
  layers: List<Layer> = [],       // from front to back
  glass: List<u8> = [],           // the characters that are clear glass in its pictures
}

pub data Scene {
  name: Text,
  notches: List<Int>,  // where each piece stands
  hold: Count = 20,    // ticks that the scene is shown for
  limit: Int? = none,  // the most ticks that the change into it may take in full view
}

pub data Color { red: u8, green: u8, blue: u8 }

pub data Theater {
  width: Int,
  height: Int,
  clutch_ticks: Count,  // to engage a clutch, and again to release it
  paints: Map<u8, Color>,
  seats: List<Seat> = [],
  pieces: List<Piece>,
  scenes: List<Scene>,
}

// A viewer is the number of a viewpoint. Viewer 0 is straight in front, and always counts. Those in
// the seats come next, in the script's order.
pub const in_front = 0

pub fn Theater.viewer_count(self) -> Int { 1 + @seats.size }

pub fn Theater.viewpoint(self, viewer: Int) -> Viewpoint {
  claim result == @viewpoint_at(viewer)

  if viewer == in_front { seat.straight_on } else { @seats[viewer - 1].viewpoint }
}

pub spec fn Theater.viewpoint_at(self, viewer: Int) -> Viewpoint {
  @seats.get(viewer - 1)?.viewpoint else Viewpoint { right: 0, up: 0 }
}

// Whether a cell is above the floor, and appears inside the opening.
pub spec fn Theater.shows(self, viewer: Int, cell: Cell) -> Bool {
  cell.y >= 0 and @viewpoint_at(viewer).place_of(cell).is_framed(@width, @height)
}

// The curtain is the first piece of every theater. It's open at notch 0, and closed at its last.
pub const curtain = 0

// The curtain hangs in front of all the scenery and touches none of it, so it needs no cells.
pub fn new_curtain(height: Int) -> Piece {
  marks = Map<Text, Int>.of_pairs([("open", 0), ("closed", height)])
  Piece { name: "curtain", y: height, z: 0, travel: :fly(-height), marks }
}

pub fn Piece.notch_count(self) -> Int {
  match @travel {
    :fixed => 1
    :slide(cells) | :fly(cells) => cells.abs() + 1
    :turn(notches) => notches
  }
}

// Adds the name that the script gave a notch, or else its number.
pub fn Piece.add_notch_name(self, notch: Int, edit text: Text) {
  for name, marked in @marks {
    if marked == notch { return text.add(name) }
  }

  text.add_int(notch)
}

// Whether the piece's pictures take up a cell, when it's at notch 0. Glass does, like any other.
pub spec fn Piece.has(self, cell: Cell) -> Bool {
  any index in 0..@layers.size { @layer_has(index, cell) }
}

pub spec fn Piece.layer_has(self, index: Int, cell: Cell) -> Bool {
  layer = @layers.get(index) else return false
  row = layer.rows.get(layer.rows.size - 1 - (cell.y - @y)) else return false
  front = @z + @layers[..index].sum(it => it.thickness)
  front <= cell.z < front + layer.thickness and is_painted(row.value.bytes, cell.x - @x)
}

pub spec fn is_painted(row: [u8], at: Int) -> Bool { 0 <= at < row.size and row[at] != ' ' }

// Whether it has a cell there that isn't glass.
pub spec fn Piece.has_opaque(self, cell: Cell) -> Bool {
  any index in 0..@layers.size {
    @layer_has(index, cell) and not @layer_has_glass(index, cell)
  }
}

spec fn Piece.layer_has_glass(self, index: Int, cell: Cell) -> Bool {
  layer = @layers.get(index) else return false
  row = layer.rows.get(layer.rows.size - 1 - (cell.y - @y)) else return false
  row.value.bytes.get(cell.x - @x) is some(symbol) and @glass.has(symbol)
}

// Returns the piece with air in place of its glass, which is all that can be seen or hide anything.
// Each row keeps its width, so a turntable keeps its axle.
pub fn Piece.without_glass(self) -> Piece {
  claim every cell: Cell { result.has(cell) == @has_opaque(cell) }

  if @glass.is_empty() { return self }
  Piece { ..self, glass: [], layers: @layers.map(layer => layer.without(@glass)) }
}

fn Layer.without(self, glass: [u8]) -> Layer {
  Layer { ..self, rows: @rows.map(row => Frozen.of(row_without(row, glass))) }
}

fn row_without(row: Str, glass: [u8]) -> Text {
  claim result.size == row.size
  claim every at: Int {
    is_painted(result.bytes, at) == (is_painted(row.bytes, at) and not glass.has(row.bytes[at]))
  }

  row.bytes.map(symbol => if glass.has(symbol) { u8(' ') } else { symbol }).into_text()
    else panic("a picture is ASCII")
}

pub fn Piece.width(self) -> Int { @layers.map(layer => layer.width()).max() else 0 }

pub fn Piece.height(self) -> Int {
  claim result >= 0 and every layer in @layers { layer.rows.size <= result }

  @layers.map(layer => layer.rows.size).max() else 0
}

pub fn Piece.thickness(self) -> Int { @layers.sum(layer => layer.thickness) }
pub fn Layer.width(self) -> Int { @rows.max_by(row => row.size)?.size else 0 }
