import random
import ./cells
import ./patch
import ./plain/shape { Shape }
import ./plain/solid
import ./samples { Build }

// Returns each place in an opening that a shade is in, with its nearest depth there.
fn fronts(take sorted: List<cells.Cell>, width: Int, height: Int) -> List<cells.Cell> {
  sorted.retain(((x, y, _)) => 0 <= x < width and 0 <= y < height)
  sorted.dedup_by(((x, y, _)) => (x, y))
  sorted
}

fn expect_plain_shades(take piece: Piece, build: Build, edit rng: random.Rng) {
  if piece.travel is not :turn(_) { piece.layers[0].thickness += rng.below(12) }
  viewpoint = samples.random_viewpoint(edit rng)
  (width, height) = (rng.between(1, 140), rng.between(1, if build is :tall { 140 } else { 8 }))
  (made, plain) =
    (Screen(piece, Figure(piece), viewpoint, width, height), Shape(piece).shade_solids(viewpoint))

  notch = rng.below(piece.notch_count())
  placed = made.at_notch(notch)
  found = cells.of_body(placed.body).map(((x, y, z)) => (x + placed.right, y + placed.up, z))
  expect fronts(found, width, height) == fronts(cells.of_solid(plain[notch]), width, height)
  expect fronts(cells.of_body(patch.all_shade_of(made, width, height)), width, height)
    == fronts(cells.of_solid(solid.union(plain)), width, height)
}

test "a screen hides what the plain shades do, at a notch and at all of them" (
  seed: u64,
  build: Build,
) {
  var rng = random.new(seed)
  expect_plain_shades(build.piece(edit rng, "cover"), build, edit rng)
}

test "the screen of a piece with glass hides what the plain shades do" (seed: u64, build: Build) {
  var rng = random.new(seed)
  expect_plain_shades(samples.glazed(build.piece(edit rng, "cover"), edit rng), build, edit rng)
}

test "a very thick piece has a shade only at the depths where it can be seen" {
  piece = Piece { name: "wall", x: -3, layers: [samples.layer(1_000_000, ["#", "#"])] }
  made = Screen(piece, Figure(piece), Viewpoint { right: 100, up: 0 }, 4, 2)
  expect made.reach == Bounds { left: 0, right: 4, bottom: 0, top: 2, front: 3, back: 7 }
}
