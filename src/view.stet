// Draws the stage as the audience sees it, from straight in front or from a seat.
import ./canvas { Canvas, Trimmings }
import ./cards { Slice }
import ./color_lines { ColorLines }
import ./palette { Palette }
import ./rig { Rig }
import ./seat { Viewpoint }

// Plain text has a character for each cell. In color, a character holds two cells, which makes them
// about square.
pub type Ink = plain | ansi256 | true_color

// The scenery, ready to be drawn in one ink and from one viewpoint, by any number of views.
pub type Artwork { width: Int, height: Int, slices: List<Slice>, colors: Box<Palette>? }

const plain_trimmings = Trimmings {
  corner: '+',
  edge: '-',
  side: '|',
  fringe: '=',
  folds: ['(', '|', '|', ')'],
}

pub fn Artwork.new(rig: Rig, ink: Ink, viewpoint: Viewpoint = seat.straight_on) -> Artwork {
  var inks = [u8(0); 256], colors: Box<Palette>? = none
  for symbol, edit drawn in inks { drawn = u8(symbol) }
  if ink is not :plain {
    painted = Palette(rig.theater.paints, ink is :true_color)
    (inks, colors) = (painted.inks, Box.of(painted))
  }

  Artwork {
    width: rig.theater.width,
    height: rig.theater.height,
    slices: cards.slices(rig, viewpoint, inks),
    colors,
  }
}

// A view remembers its last picture, since the next is usually much the same.
pub type View { artwork: read Artwork, picture: Canvas, lines: ColorLines? }

pub fn View.new(artwork: Artwork) -> View {
  (width, height) = (artwork.width, artwork.height)
  var lines: ColorLines? = none
  if artwork.colors is not none { lines = ColorLines(width, height) }
  View {
    artwork,
    picture: Canvas(width, height, artwork.slices, artwork.colors?.trimmings else plain_trimmings),
    lines,
  }
}

// Draws each piece at its notch, with some lines below the picture.
pub fn View.draw(edit self, notches: [Int], caption: [u8]) {
  @picture.draw(notches)
  colors = @artwork.colors else return @picture.set_caption(caption)
  edit lines = @lines else panic("a view in color has lines")
  lines.update(@picture, colors.value)
  lines.set_caption(caption)
}

// Returns the lines of the last drawing.
pub fn View.printed(self) -> [u8] {
  if @lines is some(lines) { lines.printed[..] } else { @picture.printed() }
}
