import ./samples { parse }

const sample = """
  opening 8 4  // a comment
  clutch 3
  paint # 2e7d32

  piece oak
    at -3 0 2
    slide 5
    pace 2
    motors c A
    secret
    mark on 4
    | #//
    |###
    layer 2
    |#

  piece sky
    at 0 4 5
    fly -4
    |~~~~~~~~

  scene The deep wood
    set oak on
    hold 7
  scene Night
    within 30
    set sky 4
  """

test "a script gives the pieces, after the curtain" {
  parsed = parse(sample)
  expect (parsed.width, parsed.height, parsed.clutch_ticks) == (8, 4, 3)
  expect parsed.paints.get('#') == Color { red: 0x2e, green: 0x7d, blue: 0x32 }
  expect parsed.pieces.map(piece => copy piece.name) == ["curtain", "oak", "sky"]
  expect parsed.pieces[1] == Piece {
    name: "oak",
    x: -3,
    y: 0,
    z: 2,
    travel: :slide(5),
    pace: 2,
    motors: [:a, :c],
    is_secret: true,
    marks: Map.of_pairs([("on", 4)]),
    layers: [samples.layer(1, [" #//", "###"]), samples.layer(2, ["#"])],
  }
}

test "a piece stays where the last scene left it" {
  expect parse(sample).scenes == [
    Scene { name: "The deep wood", notches: [0, 4, 0], hold: 7 },
    Scene { name: "Night", notches: [0, 4, 4], limit: 30 },
  ]
}

fn complaint(before: Str, after: Str) -> Text {
  _ = parse(sample.replace(before, after)) catch e { return "{e.line}: {e.message}" }
  "accepted"
}

test "a mistake is reported with its line" {
  expect complaint("opening 8 4", "") == "5: opening WIDTH HEIGHT has to come first"
  expect complaint("pace 2", "pace 0") == "8: expected a number from 1 to 1000000, but found 0"
  expect complaint("-3 0 2", "-3 0 0") == "6: expected a number from 1 to 1000000, but found 0"
  expect complaint("sky 4", "sky 5") == "27: expected a number from 0 to 4, but found 5"
  expect complaint("on 4", "on 6") == "11: expected a number from 0 to 5, but found 6"
  expect complaint("on 4", "2 4") == "11: a mark's name can't be a number"
  expect complaint("pace 2", "turn 4") == "8: the piece's travel is given twice"
  expect complaint("hold 7", "set oak 1") == "24: the place of oak is given twice"
  expect complaint("c A", "D") == "9: the motors are A, B and C"
  expect complaint("2e7d32", "green") == "3: a color is six hex digits, such as 2e7d32"
  expect complaint("piece sky", "piece oak") == "17: the name oak is taken"
  expect complaint("set sky", "set curtain") == "27: there's no piece named curtain"
  expect complaint("oak on", "oak off") == "23: oak has no mark named off"
  expect complaint("at 0 4 5", "") == "17: sky needs at X Y DEPTH"
  expect complaint("~", " ") == "17: sky has no picture"
  expect complaint("~", "é").starts_with("20: a picture can only have printable ASCII")
  expect complaint("Night", "N\u{1b}t") == "25: a name can't have control characters"
  expect complaint("hold 7", "piece elm") == "24: the pieces have to come before the scenes"
  expect complaint("hold 7", "hold").starts_with("24: expected hold TICKS")
  expect parse("opening 1 1") fails Mistake { line: 1, message: "there's no scene" }
}

test "each number is accepted up to its limits, and refused beyond them" {
  (before, after, least) = each(
    ("opening 8 4", "opening N 4", 1),
    ("opening 8 4", "opening 8 N", 1),
    ("clutch 3", "clutch N", 1),
    ("at 0 4 5", "at N 4 5", -1_000_000),
    ("at 0 4 5", "at 0 N 5", -1_000_000),
    ("at 0 4 5", "at 0 4 N", 1),
    ("slide 5", "slide N", -1_000_000),
    ("fly -4", "fly N", -1_000_000),
    ("pace 2", "pace N", 1),
    ("layer 2", "layer N", 1),
    ("hold 7", "hold N", 1),
    ("within 30", "within N", 0),
  )
  for number in [least, 1_000_000] {
    expect complaint(before, after.replace("N", "{number}")) == "accepted"
  }

  for number in [least - 1, 1_000_001] {
    expect complaint(before, after.replace("N", "{number}"))
      .ends_with(": expected a number from {least} to 1000000, but found {number}")
  }
}

test "a line is refused if it's out of place or out of shape" {
  expect complaint("fly -4", "turn 1") == "19: expected a number from 2 to 1000000, but found 1"
  expect complaint("hold 7", "|#") == "24: a row of a picture has to be in a piece"
  expect complaint("paint #", "paint ##") == "3: a paint is for one ASCII character"
  expect complaint("piece sky", "piece curtain") == "17: the name curtain is taken"
  expect complaint("clutch 3", "hold 3").starts_with("2: expected opening WIDTH HEIGHT")
  expect complaint("secret", "hidden").starts_with("10: expected at X Y DEPTH")
}

test "seats are kept in the script's order, and may share a place or a piece's name" {
  seats = "seat oak -100 100\nseat front 100 -100\nseat box 100 -100"
  expect parse(sample).seats.is_empty()
  expect parse(sample.replace("clutch 3", seats)).seats == [
    Seat { name: "oak", viewpoint: Viewpoint { right: -100, up: 100 } },
    Seat { name: "front", viewpoint: Viewpoint { right: 100, up: -100 } },
    Seat { name: "box", viewpoint: Viewpoint { right: 100, up: -100 } },
  ]
}

test "a seat needs a new name of one word and two numbers in range, before the pieces" {
  for number in ["101", "-101", "1.5", "far"] {
    for place in ["{number} 0", "0 {number}"] {
      expect complaint("clutch 3", "seat left {place}")
        == "2: expected a number from -100 to 100, but found {number}"
    }
  }

  expect complaint("clutch 3", "seat left 1 2\nseat left 3 4") == "3: seat left is given twice"
  expect complaint("clutch 3", "seat l\u{1b}t 1 2") == "2: a name can't have control characters"
  expect complaint("clutch 3", "seat far left 1 2").contains("seat NAME RIGHT UP")
  expect complaint("clutch 3", "seat left 1").contains("seat NAME RIGHT UP")
  expect complaint("secret", "seat left 1 2").starts_with("10: expected at X Y DEPTH")
  expect complaint("hold 7", "seat left 1 2").starts_with("24: expected hold TICKS")
}

test "every piece has the script's glass" {
  parsed = parse(sample.replace("clutch 3", "glass _\nglass |\nglass / // a pane"))
  expect parsed.pieces[1..].all(piece => piece.glass == "_|/".bytes)
  expect parse(sample).pieces.all(piece => piece.glass.is_empty())
}

test "glass is one ASCII character that's not yet glass or paint, before the pieces" {
  for symbol in ["__", "é"] {
    expect complaint("clutch 3", "glass {symbol}") == "2: glass is for one ASCII character"
  }

  expect complaint("clutch 3", "glass _\nglass =\nglass _") == "4: glass _ is given twice"
  expect complaint("clutch 3", "glass #") == "3: # can't be both glass and paint"
  expect complaint("2e7d32", "2e7d32\nglass #") == "4: # can't be both glass and paint"
  expect complaint("clutch 3", "glass").contains("glass CHARACTER")
  expect complaint("clutch 3", "glass _ =").contains("glass CHARACTER")
  expect complaint("secret", "glass _").starts_with("10: expected at X Y DEPTH")
  expect complaint("hold 7", "glass _").starts_with("24: expected hold TICKS")
}

type Digit = Int where 0 <= it <= 9

test "every scene has what was last set for each piece, and its own hold" (
  settings: List<(Bool, Bool, Digit)>,
) {
  var text = "opening 9 9", notches: List<Int> = [0, 0, 0], expected = List<Scene>()
  for name in ["a", "b"] {
    text.add("\npiece {name}\nat 0 0 1\nslide 9\nmark far 9\n|#")
  }

  for (sets_a, sets_b, digit) in [(false, false, 0)] + settings {
    text.add("\nscene next\nhold {digit + 1}")
    if sets_a {
      text.add("\nset a {digit}")
      notches[1] = digit
    }

    if sets_b {
      text.add("\nset b {if digit == 0 { "far" } else { "{9 - digit}" }}")
      notches[2] = 9 - digit
    }

    expected.push(Scene { name: "next", notches, hold: digit + 1 })
  }

  expect parse(text).scenes == expected
}

test "a damaged script is refused, or sets each piece on its track" (at: u16, symbol: u8?) {
  var bytes = copy sample.bytes
  index = Int(at) % bytes.size
  if symbol is some(byte) { bytes[index] = byte } else { bytes.truncate(index) }
  parsed = parse(bytes.utf8_lossy()) catch _ { return }
  for scene in parsed.scenes {
    for id, piece in parsed.pieces { expect 0 <= scene.notches[id] < piece.notch_count() }
  }
}
