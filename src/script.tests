import ./samples

const sample = """
  opening 8 4  // a comment
  clutch 3
  paint # 2e7d32

  piece oak
    at -3 0 2
    slide 5
    pace 2
    motors c A
    secret
    mark on 4
    | #//
    |###
    layer 2
    |#

  piece sky
    at 0 4 5
    fly -4
    |~~~~~~~~

  scene The deep wood
    set oak on
    hold 7
  scene Night
    within 30
    set sky 4
  """

test "a script gives the pieces, after the curtain" {
  parsed = parse(sample)
  expect (parsed.width, parsed.height, parsed.clutch_ticks) == (8, 4, 3)
  expect parsed.paints.get('#') == Color { red: 0x2e, green: 0x7d, blue: 0x32 }
  expect parsed.pieces.map(piece => copy piece.name) == ["curtain", "oak", "sky"]
  expect parsed.pieces[1] == Piece {
    name: "oak",
    x: -3,
    y: 0,
    z: 2,
    travel: :slide(5),
    pace: 2,
    motors: [:a, :c],
    is_secret: true,
    marks: Map.of_pairs([("on", 4)]),
    layers: [samples.layer(1, [" #//", "###"]), samples.layer(2, ["#"])],
  }
}

test "a piece stays where the last scene left it" {
  expect parse(sample).scenes == [
    Scene { name: "The deep wood", notches: [0, 4, 0], hold: 7 },
    Scene { name: "Night", notches: [0, 4, 4], limit: 30 },
  ]
}

fn complaint(before: Str, after: Str) -> Text {
  _ = parse(sample.replace(before, after)) catch e { return "{e.line}: {e.message}" }
  "accepted"
}

test "a mistake is reported with its line" {
  expect complaint("opening 8 4", "") == "5: opening WIDTH HEIGHT has to come first"
  expect complaint("pace 2", "pace 0") == "8: expected a number from 1 to 1000000, but found 0"
  expect complaint("-3 0 2", "-3 0 0") == "6: expected a number from 1 to 1000000, but found 0"
  expect complaint("sky 4", "sky 5") == "27: expected a number from 0 to 4, but found 5"
  expect complaint("on 4", "on 6") == "11: expected a number from 0 to 5, but found 6"
  expect complaint("on 4", "2 4") == "11: a mark's name can't be a number"
  expect complaint("pace 2", "turn 4") == "8: the piece's travel is given twice"
  expect complaint("hold 7", "set oak 1") == "24: the place of oak is given twice"
  expect complaint("c A", "D") == "9: the motors are A, B and C"
  expect complaint("2e7d32", "green") == "3: a color is six hex digits, such as 2e7d32"
  expect complaint("piece sky", "piece oak") == "17: the name oak is taken"
  expect complaint("set sky", "set curtain") == "27: there's no piece named curtain"
  expect complaint("oak on", "oak off") == "23: oak has no mark named off"
  expect complaint("at 0 4 5", "") == "17: sky needs at X Y DEPTH"
  expect complaint("~", " ") == "17: sky has no picture"
  expect complaint("~", "é").starts_with("20: a picture can only have printable ASCII")
  expect complaint("Night", "N\u{1b}t") == "25: a name can't have control characters"
  expect complaint("hold 7", "piece elm") == "24: the pieces have to come before the scenes"
  expect complaint("hold 7", "hold").starts_with("24: expected hold TICKS")
  expect parse("opening 1 1") fails Mistake { line: 1, message: "there's no scene" }
}

test "a damaged script is refused, or sets each piece on its track" (at: u16, symbol: u8?) {
  var bytes = copy sample.bytes
  index = Int(at) % bytes.size
  if symbol is some(byte) { bytes[index] = byte } else { bytes.truncate(index) }
  parsed = parse(bytes.utf8_lossy()) catch _ { return }
  for scene in parsed.scenes {
    for id, piece in parsed.pieces { expect 0 <= scene.notches[id] < piece.notch_count() }
  }
}
