// Theaters for the other tests.
import random
import ./machine { Machine }
import ./view { View }
import ./moves { Move }
import ./rig { Rig }
import ./script
import ./seat { Seat, Viewpoint }
import ./stage { Stage }
import ./theater { Color, Layer, Motor, Piece, Scene, Theater, Travel }

pub fn parse(text: Str) -> Theater {
  var reader = script.Reader()
  for line in text.lines() { reader.read_line(line) }
  reader.finish()
}

// A semicolon stands for a new line.
pub fn rig_from(text: Str) -> Rig { Rig(parse(text.replace(";", "\n"))) }

pub fn layer(thickness: Int, rows: [Text]) -> Layer {
  Layer { thickness, rows: rows.map(row => Frozen.of(copy row)) }
}

// Makes a small, crowded stage with no scenes. Its pieces stray across x = 0, where one word of a
// row ends and the next begins.
pub fn random_theater(edit rng: random.Rng, piece_count: Int) -> Theater {
  var pieces: List<Piece> = [theater.new_curtain(3)]
  for id in 1..=piece_count { pieces.push(random_piece(edit rng, "piece{id}")) }
  clutch_ticks = rng.between(1, 3)
  Theater { width: 5, height: 3, clutch_ticks, paints: Map(), pieces, scenes: [] }
}

fn random_piece(edit rng: random.Rng, name: Str) -> Piece {
  distance = rng.between(2, 5) * if rng.chance(0.5) { 1 } else { -1 }
  travel: Travel = match rng.below(10) {
    0 => :fixed
    1..=2 => :turn(rng.between(2, 6))
    3..=5 => :fly(distance)
    else => :slide(distance)
  }

  is_secret = rng.chance(0.25)
  largest = if is_secret { 2 } else { 3 }
  var rows = List.filled_by(rng.between(1, largest), _ => {
    List.filled_by(largest, _ => if rng.chance(0.8) { "#" } else { " " }).join("")
  })

  rows[0] = "#" + rows[0][1..]
  Piece {
    name,
    x: rng.between(-2, 4),
    y: rng.between(-1, 2),
    z: if is_secret or travel is :turn(_) { rng.between(3, 4) } else { rng.between(1, 3) },
    travel,
    pace: rng.between(1, 3),
    motors: rng.sample(Motor.all, rng.between(1, 3)),
    is_secret,
    layers: [layer(rng.between(1, 2), rows)],
  }
}

// Makes a small stage with no scenes, where two turntables and a flat may hide a secret piece. That
// may be within a turntable's circle, and either turntable may be secret too.
pub fn revolving_theater(edit rng: random.Rng) -> Theater {
  var described = random_theater(edit rng, 4)
  for id in 1..=4 {
    edit piece = described.pieces[id]
    (piece.x, piece.y) = (rng.between(0, 3), rng.between(0, 1))
    if id == 1 { (piece.z, piece.is_secret) = (rng.between(6, 16), true) }
    if id == 1 or id == 4 { continue }
    width = rng.between(2, 7)
    (piece.x, piece.y, piece.z) = (rng.between(-2, 2), 0, 5 * id - 5)
    piece.travel = :turn(rng.between(3, 12))
    piece.layers = List.filled_by(rng.between(1, 2), _ => random_layer(edit rng, width))
  }

  described
}

// Makes a stage with no scenes, whose rows and travels can take several words. Its pieces have
// layers, and their pictures are solid, ragged or full of holes.
fn wide_theater(edit rng: random.Rng, piece_count: Int) -> Theater {
  (width, height) = (rng.between(20, 140), rng.between(3, 8))
  var pieces: List<Piece> = [theater.new_curtain(height)]
  for id in 1..=piece_count { pieces.push(wide_piece(edit rng, "piece{id}", width)) }
  paints = Map.of("#o=".bytes, symbol => (symbol, Color { red: symbol, green: 200, blue: 7 }))
  Theater { width, height, clutch_ticks: rng.between(1, 3), paints, pieces, scenes: [] }
}

pub fn wide_piece(edit rng: random.Rng, name: Str, stage_width: Int) -> Piece {
  direction = if rng.chance(0.5) { 1 } else { -1 }
  travel: Travel = match rng.below(10) {
    0 => :fixed
    1..=2 => :turn(rng.between(2, 9))
    3..=5 => :fly(direction * rng.between(1, 12))
    else => :slide(direction * rng.between(0, 70))
  }

  is_secret = rng.chance(0.3)
  is_small = travel is :turn(_) or rng.chance(if is_secret { 0.9 } else { 0.4 })
  width = rng.between(1, if is_small { 7 } else { 100 })
  Piece {
    name,
    x: rng.between(-10, stage_width / 2),
    y: rng.between(-3, 4),
    z: rng.between(1, 5) + if travel is :turn(_) { 4 } else { 3 * Int(is_secret) },
    travel,
    pace: rng.between(1, 3),
    motors: rng.sample(Motor.all, rng.between(1, 3)),
    is_secret,
    layers: List.filled_by(rng.between(1, 2), _ => random_layer(edit rng, width)),
  }
}

// Makes a stage with no scenes, whose flies and turntables can have several words of poses. Its
// pieces are narrow, and some are made of many bands or of very tall ones.
fn tall_theater(edit rng: random.Rng, piece_count: Int) -> Theater {
  var described = Theater { ..wide_theater(edit rng, 0), width: 12, height: rng.between(20, 140) }
  described.pieces = [theater.new_curtain(described.height)]
  for id in 1..=piece_count { described.pieces.push(tall_piece(edit rng, "piece{id}")) }
  described
}

pub fn tall_piece(edit rng: random.Rng, name: Str) -> Piece {
  var piece = wide_piece(edit rng, name, 12)
  direction = if rng.chance(0.5) { 1 } else { -1 }
  piece.travel = match piece.travel {
    :fixed => :fixed
    :turn(_) => :turn(rng.between(10, 70))
    :fly(_) => :slide(direction * rng.between(1, 12))
    :slide(_) => :fly(direction * rng.between(1, 70))
  }

  is_small = piece.travel is :turn(_) or piece.is_secret
  (piece.x, piece.y) = (rng.between(-3, 5), rng.between(-10, 25))
  for edit each in piece.layers {
    each = random_layer(edit rng, rng.between(1, if is_small { 4 } else { 12 }))
    (motif, repeats) = (copy each.rows, rng.between(0, if is_small { 2 } else { 12 }))
    for _ in 0..repeats { each.rows.extend(motif) }
    if rng.chance(0.3) {
      each.rows.grow_by(if is_small { 8 } else { 50 }, copy motif[0])
    }
  }

  piece
}

// The kinds of piece whose rows of cells or of poses can take several words.
pub type Build = wide | tall

pub fn Build.piece(self, edit rng: random.Rng, name: Str) -> Piece {
  match self {
    :wide => wide_piece(edit rng, name, 20)
    :tall => tall_piece(edit rng, name)
  }
}

// The kinds of random stage that a rule is tried on.
pub table Kind     | is_small: Bool {
  crowded          | true
  revolving        | true
  seated           | true
  glazed           | true
  revolving_glazed | true
  wide             | false
  tall             | false
  wide_seated      | false
  tall_seated      | false
  wide_glazed      | false
  tall_glazed      | false
}

// Calls check with some stages that have no scenes. A slow test gets only 200 seeds for each kind,
// so one seed makes many small stages. Those have four pieces unless they're crowded.
pub fn Kind.each_theater(self, seed: u64, piece_count: Int, check: fn(Theater, edit random.Rng)) {
  var rng = random.new(seed)
  for _ in 0..if @is_small { 20 } else { 1 } {
    described = match self {
      :crowded => random_theater(edit rng, piece_count)
      :revolving => revolving_theater(edit rng)
      :seated => seated_theater(edit rng)
      :glazed => glazed_theater(edit rng)
      :revolving_glazed => with_glass(revolving_theater(edit rng), edit rng)
      :wide => wide_theater(edit rng, piece_count)
      :tall => tall_theater(edit rng, piece_count)
      :wide_seated => with_seats(wide_theater(edit rng, piece_count), edit rng)
      :tall_seated => with_seats(tall_theater(edit rng, piece_count), edit rng)
      :wide_glazed => with_glass(wide_theater(edit rng, piece_count), edit rng)
      :tall_glazed => with_glass(tall_theater(edit rng, piece_count), edit rng)
    }

    check(described, edit rng)
  }
}

pub fn random_layer(edit rng: random.Rng, width: Int) -> Layer {
  (is_ragged, holes) = (rng.chance(0.4), if rng.chance(0.3) { rng.float() } else { 0.0 })
  var rows = List<Text>()
  for _ in 0..rng.between(1, 3) {
    margin = if is_ragged { rng.below(width) } else { 0 }
    var row = " ".repeat(margin / 2)
    for _ in margin..width {
      row.push_char(Char(if rng.chance(holes) { ' ' } else { "#o=x"[rng.below(4)] }))
    }

    rows.grow_by(rng.between(1, 2), row)
  }

  rows[0] = "#" + rows[0][1..]
  layer(rng.between(1, 2), rows)
}

fn with_seats(take described: Theater, edit rng: random.Rng) -> Theater {
  for number in 1..=rng.between(1, 3) {
    described.seats.push(Seat { name: "seat{number}", viewpoint: random_viewpoint(edit rng) })
  }

  described
}

// Makes a small stage with seats and no scenes. Its first piece is secret, and is behind turntables
// or behind flats that can slide or fly over it.
fn seated_theater(edit rng: random.Rng) -> Theater {
  if rng.chance(0.3) { return with_seats(revolving_theater(edit rng), edit rng) }
  var described = random_theater(edit rng, 4)
  for id in 1..=4 {
    edit piece = described.pieces[id]
    (piece.x, piece.y) = (rng.between(0, 3), rng.between(-1, 1))
    if id == 1 { (piece.z, piece.is_secret) = (rng.between(5, 7), true) }
    if id == 1 or piece.travel is :turn(_) { continue }
    (piece.x, piece.z) = (piece.x - 1, id - 1)
    piece.layers = [
      layer(rng.between(1, 2), List.filled(rng.between(1, 3), "#".repeat(rng.between(2, 5)))),
    ]
  }

  with_seats(described, edit rng)
}

// Turns some of a piece's cells to glass, or none of them, or all.
pub fn glazed(take piece: Piece, edit rng: random.Rng) -> Piece {
  piece.glass = copy "_+".bytes
  share = [0.0, 0.1, 0.2, 0.5, 1.0][rng.below(5)]
  for edit each in piece.layers {
    for edit row in each.rows {
      var text = ""
      for symbol in row.bytes {
        is_glass = symbol != ' ' and rng.chance(share)
        text.push_char(Char(if is_glass { piece.glass[rng.below(2)] } else { symbol }))
      }

      row = Frozen.of(text)
    }
  }

  piece
}

fn with_glass(take described: Theater, edit rng: random.Rng) -> Theater {
  for edit piece in described.pieces[1..] { piece = glazed(piece, edit rng) }
  described
}

// Makes a small stage with glass and no scenes, whose first piece is secret. It may have seats.
fn glazed_theater(edit rng: random.Rng) -> Theater {
  var described = with_glass(seated_theater(edit rng), edit rng)
  if rng.chance(0.5) { described.seats.clear() }
  described
}

// Some are level with the stage or in line with it, and some have halves to round.
pub fn random_viewpoint(edit rng: random.Rng) -> Viewpoint {
  Viewpoint { right: random_slant(edit rng), up: random_slant(edit rng) }
}

fn random_slant(edit rng: random.Rng) -> Int {
  match rng.below(6) {
    0 => 0
    1 => 25 * rng.between(-4, 4)
    2 => rng.between(-100, 100)
    else => rng.between(-30, 30)
  }
}

// Adds pieces for as long as there's room to stand them, and returns where they stand.
pub fn packed_theater(edit rng: random.Rng, piece_count: Int) -> (Rig, List<Int>) {
  var described = random_theater(edit rng, 0), notches: List<Int> = [0]
  for attempt in 0..10 * piece_count {
    var piece = random_piece(edit rng, "piece{attempt}")
    piece.x += rng.below(4)
    piece.z += rng.below(2)
    add_if_room(edit described, edit notches, piece, edit rng)
    if notches.size > piece_count { break }
  }

  (Rig(described), notches)
}

fn add_if_room(
  edit described: Theater,
  edit notches: List<Int>,
  take piece: Piece,
  edit rng: random.Rng,
) {
  notches.push(rng.below(piece.notch_count()))
  described.pieces.push(piece)
  (built, id) = (Rig(described), notches.size - 1)
  if Stage(built, notches).is_blocked(id, moves.standing(notches[id])) {
    notches.truncate(id)
    described.pieces.truncate(id)
  }
}

// Makes a sliding-block puzzle that fills an opening of 6 by 6, and returns where its pieces stand.
// Its first piece is a fixed wall, which hides some of the columns or all of them.
pub fn puzzle(edit rng: random.Rng) -> (Rig, List<Int>) {
  wall = Piece { name: "wall", layers: [block(min(rng.between(1, 12), 6), 6)] }
  var described = Theater { ..random_theater(edit rng, 0), width: 6, height: 6 }
  described.pieces = [theater.new_curtain(6), wall]
  var notches: List<Int> = [0, 0]
  for attempt in 0..40 {
    (name, length, lane) = ("piece{attempt}", rng.between(1, 3), rng.below(6))
    piece = if rng.chance(0.5) {
      Piece { name, y: lane, z: 2, travel: :slide(6 - length), layers: [block(length, 1)] }
    } else {
      Piece { name, x: lane, z: 2, travel: :fly(6 - length), layers: [block(1, length)] }
    }

    add_if_room(edit described, edit notches, piece, edit rng)
    if notches.size == 14 { break }
  }

  (Rig(described), notches)
}

fn block(width: Int, height: Int) -> Layer { layer(1, List.filled(height, "#".repeat(width))) }

// Returns a notch for each piece, with the curtain open, or none if they keep overlapping.
pub fn random_notches(built: Rig, edit rng: random.Rng) -> List<Int>? {
  var notches = built.theater.pieces.map(piece => rng.below(piece.notch_count()))
  notches[theater.curtain] = 0
  for _ in 0..100 {
    stage = Stage(built, notches)
    crowded = range_of(notches.size).filter(id => stage.is_blocked(id, stage.pose(id)))
    id = rng.choice(crowded) else return notches
    notches[id] = rng.below(built.piece(id).notch_count())
  }

  none
}

pub fn notches_of(works: Machine) -> List<Int> {
  var notches = List<Int>()
  works.list_notches(edit notches)
  notches
}

pub fn lines_of(edit view: View, notches: [Int]) -> List<Text> {
  view.draw(notches, "")
  view.printed().lines().map(line => line.utf8_lossy())
}

// Returns the ways from one notch to another, whether or not they're free.
pub fn routes(piece: Piece, id: Int, origin: Int, target: Int) -> List<Move> {
  var all = List<Move>()
  moves.each_route(piece, id, origin, target, route => all.push(route))
  all
}

pub fn range_of(count: Int) -> List<Int> { List.filled_by(count, i => i) }

// Makes the moves one at a time, expecting each to be possible, and returns where that ends.
pub fn replay(start: Stage, sequence: [Move]) -> List<Int> {
  var stage = copy start
  for move in sequence {
    expect move.origin == stage.notch(move.piece) and move.is_on_track(stage.rig.piece(move.piece))
    expect stage.allows(move)
    stage.make(move)
  }

  range_of(stage.rig.piece_count()).map(id => stage.notch(id))
}

// Returns some possible moves that have no purpose.
pub fn wander(start: Stage, edit rng: random.Rng, tries: Int) -> List<Move> {
  var stage = copy start, sequence = List<Move>()
  for _ in 0..tries {
    piece = rng.between(1, stage.rig.piece_count() - 1)
    move = Move { piece, origin: stage.notch(piece), steps: rng.between(-3, 3) }
    if not move.is_on_track(stage.rig.piece(piece)) or not stage.allows(move) { continue }
    stage.make(move)
    sequence.push(move)
  }

  sequence
}

// Makes a theater whose scenes can all be reached, though perhaps only behind the curtain.
pub fn random_show(edit rng: random.Rng, piece_count: Int) -> Rig? {
  show_on(random_theater(edit rng, piece_count), edit rng, 4)
}

pub fn show_on(take described: Theater, edit rng: random.Rng, scene_count: Int) -> Rig? {
  built = Rig(described)
  var notches = try random_notches(built, edit rng)
  for number in 1..=scene_count {
    limit: Int? = if rng.chance(0.5) { rng.between(5, 40) } else { none }
    described.scenes.push(Scene { name: "{number}", notches, hold: rng.between(1, 3), limit })
    notches[theater.curtain] = described.height
    hidden = Stage(built, notches)
    notches = replay(hidden, wander(hidden, edit rng, 30))
    notches[theater.curtain] = 0
  }

  Rig(described)
}
