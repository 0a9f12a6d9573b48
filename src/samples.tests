// Theaters for the other tests.
import random
import ./rig { Rig }
import ./script
import ./theater { Layer, Motor, Piece, Theater, Travel }

// A semicolon stands for a new line.
pub fn rig_from(text: Str) -> Rig { Rig(script.parse(text.replace(";", "\n"))) }

// Makes a small, crowded stage with no scenes. Its pieces stray across x = 0, where one word of a
// row ends and the next begins.
pub fn random_theater(edit rng: random.Rng, piece_count: Int) -> Theater {
  var pieces: List<Piece> = [theater.new_curtain(5, 3)]
  for id in 1..=piece_count { pieces.push(random_piece(edit rng, "piece{id}")) }
  clutch_ticks = rng.between(1, 3)
  Theater { width: 5, height: 3, clutch_ticks, paints: Map(), pieces, scenes: [] }
}

fn random_piece(edit rng: random.Rng, name: Str) -> Piece {
  distance = rng.between(2, 5) * if rng.chance(0.5) { 1 } else { -1 }
  travel: Travel = match rng.below(10) {
    0 => :fixed
    1..=2 => :turn(rng.between(2, 6))
    3..=5 => :fly(distance)
    else => :slide(distance)
  }

  is_secret = rng.chance(0.25)
  largest = if is_secret { 2 } else { 3 }
  var rows = List.filled_by(rng.between(1, largest), _ => {
    List.filled_by(largest, _ => if rng.chance(0.8) { "#" } else { " " }).join("")
  })

  rows[0] = "#" + rows[0][1..]
  Piece {
    name,
    x: rng.between(-2, 4),
    y: rng.between(-1, 2),
    z: if is_secret or travel is :turn(_) { rng.between(3, 4) } else { rng.between(1, 3) },
    travel,
    pace: rng.between(1, 3),
    motors: rng.sample(Motor.all, rng.between(1, 3)),
    is_secret,
    layers: [Layer { thickness: rng.between(1, 2), rows }],
  }
}
