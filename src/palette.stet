// Gives each color a number, which the canvas holds in place of a character.
import ./canvas { Trimmings }
import ./cards { air }
import ./theater { Color }

const darkness = Color { red: 16, green: 14, blue: 24 }
const bare_card = Color { red: 200, green: 190, blue: 170 }
const gilt = Color { red: 196, green: 150, blue: 52 }

const folds = [
  Color { red: 112, green: 14, blue: 30 },
  Color { red: 178, green: 30, blue: 48 },
  Color { red: 178, green: 30, blue: 48 },
  Color { red: 144, green: 20, blue: 38 },
]

// A cell's color is its low seven bits. The eighth tells scenery that's painted like darkness from
// air.
pub const color_bits: u8 = 0x7f

// Part of an escape code. It's copied whole, and then the bytes after its size are written over.
pub data Code { bytes: [u8; 32], size: u8 }

// `uppers` start the code for a character's two colors, and `lowers` end it.
pub data Palette { inks: [u8; 256], trimmings: Trimmings, uppers: [Code; 128], lowers: [Code; 128] }

pub fn Palette.new(paints: Map<u8, Color>, is_true_color: Bool) -> Palette {
  // There are at most 100 colors: one for each printable character, and the theater's own.
  var numbers = Map.of_pairs([(darkness, air)]), inks = [air; 256]
  for symbol in Int('!')..=Int('~') {
    inks[symbol] = number_of(edit numbers, paints.get(u8(symbol)) else bare_card) | ~color_bits
  }

  frame = number_of(edit numbers, gilt)
  var trimmings = Trimmings {
    corner: frame,
    edge: frame,
    side: frame,
    fringe: frame,
    folds: [0; 4],
  }

  for index, color in folds { trimmings.folds[index] = number_of(edit numbers, color) }

  var uppers = [code(""); 128], lowers = uppers
  for color, number in numbers {
    uppers[number] = code("\u{1b}[38;{color_text(color, is_true_color)};48;")
    lowers[number] = code("{color_text(color, is_true_color)}m")
  }

  Palette { inks, trimmings, uppers, lowers }
}

fn number_of(edit numbers: Map<Color, u8>, color: Color) -> u8 {
  next = (air + u8(numbers.size)) % 128
  numbers.get_or_insert(color, next)
}

fn code(text: Str) -> Code {
  var bytes = [u8(0); 32]
  bytes[..text.size].copy_from(text)
  Code { bytes, size: u8(text.size) }
}

fn color_text(color: Color, is_true_color: Bool) -> Text {
  if is_true_color { return "2;{color.red};{color.green};{color.blue}" }
  "5;{16 + 36 * cube_level(color.red) + 6 * cube_level(color.green) + cube_level(color.blue)}"
}

// The nearest of the 256-color palette's six levels, which are 0, 95, 135, 175, 215 and 255.
fn cube_level(value: u8) -> Int {
  if value < 48 { 0 } else if value < 115 { 1 } else { (Int(value) - 35) / 40 }
}
