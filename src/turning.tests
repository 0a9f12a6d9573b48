import random
import ./cells
import ./plain/shape { Shape }
import ./samples

fn expect_plain_poses(piece: Piece) {
  expect pose_bodies(piece).map(cells.of_body) == Shape(piece).pose_solids().map(cells.of_solid)
  expect shade_bodies(piece).map(it => fronts(cells.of_body(it)))
    == Shape(piece).shade_solids().map(it => fronts(cells.of_solid(it)))
}

// Two shades hide the same cells if each line of sight meets them at the same depth.
fn fronts(take sorted: List<cells.Cell>) -> List<cells.Cell> {
  sorted.dedup_by(((x, y, _)) => (x, y))
  sorted
}

test "blocks take up and hide the cells that their posts would" (seed: u64) {
  var rng = random.new(seed)
  width = rng.between(1, 12)
  layers = List.filled_by(rng.between(1, 3), _ => samples.random_layer(edit rng, width))
  (x, z) = (rng.between(-70, 70), rng.between(1, 20))
  expect_plain_poses(Piece { name: "it", x, z, travel: :turn(rng.between(2, 12)), layers })
}

test "blocks match their posts on a turntable with many notches" (seed: u64) {
  var rng = random.new(seed)
  layer = samples.random_layer(edit rng, rng.between(1, 6))
  expect_plain_poses(Piece { name: "it", travel: :turn(rng.between(13, 200)), layers: [layer] })
}

test "blocks match their posts at 30 and 90 degrees, where they only touch some squares" {
  layer = samples.layer(each(1, 2, 5), ["#".repeat(each(1, 4, 7))])
  far = each(0, 1_000_000)
  expect_plain_poses(Piece { name: "it", x: -far, z: far, travel: :turn(12), layers: [layer] })
}

test "from a seat, blocks hide the cells that their posts' slices would" (seed: u64) {
  var rng = random.new(seed)
  width = rng.between(1, 12)
  var layers = List.filled_by(rng.between(1, 3), _ => samples.random_layer(edit rng, width))
  for edit layer in layers { layer.thickness += rng.below(3) }
  far = if rng.chance(0.2) { 999_000 } else { 0 }
  (x, z) = (rng.between(-70, 70) - far, rng.between(1, 20) + far)
  piece = Piece { name: "it", x, z, travel: :turn(rng.between(2, 24)), layers }
  viewpoint = samples.random_viewpoint(edit rng)
  expect shade_bodies(piece, viewpoint).map(it => fronts(cells.of_body(it)))
    == Shape(piece).shade_solids(viewpoint).map(it => fronts(cells.of_solid(it)))
}

test "a row of the floor can take several words" {
  layer = samples.layer(1, ["#".repeat(30) + "  " + "#".repeat(38)])
  expect_plain_poses(Piece { name: "it", travel: :turn(3), layers: [layer] })
}

test "a solid wall that's cut into many blocks has no cracks, and hides just its own width" {
  (notches, far) = (each(8, 360, 997), each(0, 1_000_000))
  layer = samples.layer(2, ["# ".repeat(19) + "#", "#".repeat(39)])
  wall = Piece { name: "wall", x: far, z: far, travel: :turn(notches), layers: [layer] }
  for notch, shade in shade_bodies(wall) {
    bearing = tau * F64(notch) / F64(notches)
    half_width = 19.5 * bearing.cos().abs() + bearing.sin().abs()
    for x in -2..41 {
      is_within = (F64(x) - 19.0).abs() + 0.5 <= half_width + overlap
      expect shade.has_between(far + x, 0, far - 30, far + 30) == is_within
    }
  }
}
