import random
import ./moves { Move }
import ./plain/shape { Shape }
import ./plain/solid { Solid }
import ./samples { Build }
import ./theater { Piece }

// A piece's table for a neighbor, and the plain solids of their poses.
data Pair { piece: Piece, neighbor: Piece, table: Table, ours: List<Solid>, theirs: List<Solid> }

fn Pair.collides(self, pose: Int, neighbor_pose: Int) -> Bool {
  @ours[pose].overlaps(@theirs[neighbor_pose])
}

fn Pair.first_hit(self, move: Move, neighbor_pose: Int) -> Int? {
  samples.range_of(move.length())
    .find_where(step => @collides(move.gap(@piece, step), neighbor_pose))
}

// Returns both ways round of two pieces that can touch.
fn random_pairs(edit rng: random.Rng, build: Build) -> List<Pair> {
  loop {
    (a, b) = (build.piece(edit rng, "a"), build.piece(edit rng, "b"))
    (solids_a, solids_b) = (Shape(a).pose_solids(), Shape(b).pose_solids())
    tables = between(Figure(a), Figure(b))
    expect (tables is not none) == solid.union(solids_a).overlaps(solid.union(solids_b))
    (for_a, for_b) = tables else continue
    return [
      Pair { piece: a, neighbor: b, table: for_a, ours: solids_a, theirs: solids_b },
      Pair { piece: b, neighbor: a, table: for_b, ours: solids_b, theirs: solids_a },
    ]
  }
}

fn random_move(piece: Piece, edit rng: random.Rng) -> Move? {
  count = piece.notch_count()
  move = Move { piece: 1, origin: rng.below(count), steps: rng.between(-count - 2, count + 2) }
  if move.is_on_track(piece) { move } else { none }
}

test "a table says what comparing the solids would" (seed: u64, build: Build) {
  var rng = random.new(seed)
  for pair in random_pairs(edit rng, build) {
    for pose in 0..pair.ours.size {
      for other in 0..pair.theirs.size {
        expect pair.table.collides(pose, other) == pair.collides(pose, other)
      }
    }
  }
}

test "a turntable that's well behind another has no table for it" {
  near = Piece { name: "near", z: 5, travel: :turn(4), layers: [samples.layer(1, ["###"])] }
  expect between(Figure(near), Figure(Piece { ..near, z: 20 })) is none
}

// Their reaches have more than a word of cells in common, or of poses.
test "two wide or finely notched turntables' tables say what their solids would" (
  seed: u64,
  is_wide: Bool,
) {
  var rng = random.new(seed)
  [a, b] = List.filled_by(2, _ => {
    (width, notches) = if is_wide { (rng.between(60, 100), 5) } else { (rng.between(2, 9), 70) }
    Piece {
      name: "turntable",
      x: rng.between(-4, 4),
      y: rng.between(-1, 1),
      z: rng.between(60, 66),
      travel: :turn(rng.between(2, notches)),
      layers: List.filled_by(rng.between(1, 2), _ => samples.random_layer(edit rng, width)),
    }
  }) else panic("two were made")

  (solids_a, solids_b) = (Shape(a).pose_solids(), Shape(b).pose_solids())
  tables = between(Figure(a), Figure(b))
  expect (tables is not none) == solid.union(solids_a).overlaps(solid.union(solids_b))
  (for_a, for_b) = tables else return
  for pose, ours in solids_a {
    for other, theirs in solids_b {
      expect for_a.collides(pose, other) == ours.overlaps(theirs)
      expect for_b.collides(other, pose) == for_a.collides(pose, other)
    }
  }
}

test "a piece has room until its first collision, and its blocker goes just clear" (
  seed: u64,
  build: Build,
) {
  var rng = random.new(seed)
  for pair in random_pairs(edit rng, build) {
    for _ in 0..20 {
      move = random_move(pair.piece, edit rng) else continue
      pose = rng.below(pair.theirs.size)
      hit = pair.first_hit(move, pose)
      expect min(pair.table.room(move, pose), move.length()) == (hit else move.length())
      if hit is none or not moves.is_standing(pose) { continue }
      for direction in [1, -1] {
        expected = samples.range_of(pair.neighbor.notch_count()).find_where(distance => {
          way = Move { piece: 2, origin: moves.notch_of(pose), steps: direction * distance }
          way.is_on_track(pair.neighbor)
            and pair.first_hit(move, moves.standing(way.target(pair.neighbor))) is none
        })

        expect pair.table.steps_aside(move, pair.neighbor, moves.notch_of(pose), direction)
          == expected
      }
    }
  }
}

test "a follower's lag is the most that any pair of steps needs" (seed: u64, build: Build) {
  var rng = random.new(seed)
  for pair in random_pairs(edit rng, build) {
    for _ in 0..20 {
      later = random_move(pair.piece, edit rng) else continue
      earlier = random_move(pair.neighbor, edit rng) else continue
      lags = samples.range_of(earlier.length()).filter_map(step => {
        hit = try pair.first_hit(later, earlier.gap(pair.neighbor, step))
        (step + 1) * pair.neighbor.pace - hit * pair.piece.pace
      })

      expect pair.table.clearance(earlier, pair.neighbor, later, pair.piece.pace) == lags.max()
    }
  }
}
