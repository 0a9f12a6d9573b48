// Draws the stage as the audience sees it, from straight in front or from a seat.
import ./shape { Shape }
import /src/seat { Viewpoint }
import /src/theater { Color, Theater }
import /src/view { Ink }

const darkness = Color { red: 16, green: 14, blue: 24 }
const bare_card = Color { red: 200, green: 190, blue: 170 }
const gilt = Color { red: 196, green: 150, blue: 52 }

data Spot { symbol: u8 = ' ', color: Color = darkness, depth: Int = Int.max_value() }

pub type View { scenery: read Theater, shapes: List<Shape>, ink: Ink, viewpoint: Viewpoint }

pub fn View.new(scenery: Theater, ink: Ink, viewpoint: Viewpoint) -> View {
  View { scenery, shapes: scenery.pieces.map(piece => Shape(piece).opaque()), ink, viewpoint }
}

// Returns the lines of the picture, in a frame, given the notch that each piece is at.
pub fn View.draw(self, notches: [Int]) -> List<Text> {
  var spots = @nearest_spots(notches)
  @drop_curtain(edit spots, notches[theater.curtain])
  if @ink is :plain { @in_characters(spots) } else { @in_color(spots) }
}

// Returns the scenery that's nearest the audience at each cell of the opening, row by row from the
// top.
fn View.nearest_spots(self, notches: [Int]) -> List<Spot> {
  (width, height) = (@scenery.width, @scenery.height)
  var spots = List.filled(width * height, Spot {})
  for id, piece_shape in @shapes {
    piece_shape.each_cell(notches[id], (real_x, real_y, depth, symbol) => {
      (right, up) = shape.shift(@viewpoint, depth)
      (x, y) = (real_x + right, real_y + up)
      if real_y >= 0 and 0 <= x < width and 0 <= y < height {
        edit spot = spots[(height - 1 - y) * width + x]
        if depth <= spot.depth {
          spot = Spot { symbol, color: @scenery.paints.get(symbol) else bare_card, depth }
        }
      }
    })
  }

  spots
}

const folds = [
  Spot { symbol: '(', color: Color { red: 112, green: 14, blue: 30 } },
  Spot { symbol: '|', color: Color { red: 178, green: 30, blue: 48 } },
  Spot { symbol: '|', color: Color { red: 178, green: 30, blue: 48 } },
  Spot { symbol: ')', color: Color { red: 144, green: 20, blue: 38 } },
]

const fringe = Spot { symbol: '=', color: gilt }

fn View.drop_curtain(self, edit spots: [Spot], rows: Int) {
  for row in 0..rows {
    for x in 0..@scenery.width {
      spots[row * @scenery.width + x] = if row == rows - 1 { fringe } else { folds[x % folds.size] }
    }
  }
}

fn View.in_characters(self, spots: [Spot]) -> List<Text> {
  edge = "+{"-".repeat(@scenery.width)}+"
  var lines: List<Text> = [edge]
  for row in spots.chunks(@scenery.width) {
    var line = "|"
    for spot in row { line.push_char(Char(spot.symbol)) }
    lines.push(line + "|")
  }

  lines + [edge]
}

// Each character is an upper half block, whose background is the cell below it.
fn View.in_color(self, spots: [Spot]) -> List<Text> {
  (width, height) = (@scenery.width, @scenery.height)
  var lines = List<Text>()
  for top in -1..=height by 2 {
    var line = "", last: (Color, Color)? = none
    for x in -1..=width {
      (upper, lower) = (@framed_color(spots, x, top), @framed_color(spots, x, top + 1))
      if last != (upper, lower) { line.add("\u{1b}[38;{@code(upper)};48;{@code(lower)}m") }
      last = (upper, lower)
      line.add("▀")
    }

    lines.push(line + "\u{1b}[0m")
  }

  lines
}

fn View.framed_color(self, spots: [Spot], x: Int, row: Int) -> Color {
  is_inside = 0 <= x < @scenery.width and 0 <= row < @scenery.height
  if is_inside { spots[row * @scenery.width + x].color } else { gilt }
}

fn View.code(self, color: Color) -> Text {
  if @ink is :true_color { return "2;{color.red};{color.green};{color.blue}" }
  "5;{16 + 36 * cube_level(color.red) + 6 * cube_level(color.green) + cube_level(color.blue)}"
}

// The nearest of the 256-color palette's six levels, which are 0, 95, 135, 175, 215 and 255.
fn cube_level(value: u8) -> Int {
  if value < 48 { 0 } else if value < 115 { 1 } else { (Int(value) - 35) / 40 }
}
