import random
import ./cells
import ./plain/shape { Shape }
import ./plain/solid
import ./samples { Build }
import ./seat
import ./theater { Piece }

test "a patch is swept, framed and hidden as a plain solid is" (seed: u64, build: Build) {
  var rng = random.new(seed)
  piece = build.piece(edit rng, "secret")
  covers = List.filled_by(3, _ => build.piece(edit rng, "cover"))
  (figure, poses) = (Figure(piece), Shape(piece).pose_solids())
  cuts = cuts_for(figure.bodies, figure.reach, covers.map(cover => Figure(cover).reach))
  notch = rng.below(piece.notch_count())
  steps = if figure.track.is_turntable {
    rng.between(1, 10)
  } else {
    rng.below(piece.notch_count() - notch)
  }

  (width, height) = (rng.between(1, 140), rng.between(1, if build is :tall { 140 } else { 8 }))

  var patch = Patch.swept(figure, cuts, notch, steps, figure.reach.framed(width, height))
  passed = List.filled_by(2 * steps + 1, i => copy poses[(2 * notch + i) % poses.size])
  var expected = solid.union(passed).framed(width, height)
  for cover in covers {
    expect cells.of_body(patch.to_body()) == cells.of_solid(expected)
    expect patch.cell_count() == expected.cell_count() and patch.is_empty() == expected.is_empty()
    expect Bounds { ..patch.tight_bounds(), front: 0, back: 0 }
      == Bounds { ..patch.to_body().bounds, front: 0, back: 0 }

    (cover_screen, at) = (
      Screen(cover, Figure(cover), seat.straight_on, width, height),
      rng.below(cover.notch_count()),
    )
    standing = Shape(cover).shade_solids()[at]
    expect patch.cell_count() - patch.count_behind(cover_screen.at_notch(at))
      == expected.count_not_behind(standing)
    patch.hide_behind(cover_screen.at_notch(at))
    expected.hide_behind(standing)
  }

  expect cells.of_body(patch.to_body()) == cells.of_solid(expected)
}

test "a patch can be of just some of a piece's depths" (seed: u64, build: Build) {
  var rng = random.new(seed)
  var piece = build.piece(edit rng, "secret")
  piece.layers[0].thickness += rng.below(4)
  figure = Figure(piece)
  front = rng.between(figure.reach.front, figure.reach.back - 1)
  clip = Bounds { ..figure.reach, front, back: rng.between(front + 1, figure.reach.back) }
  patch = Patch.swept(figure, cuts_for(figure.bodies, clip, []), 0, figure.track.gap_count(), clip)
  expect cells.of_body(patch.to_body())
    == cells.of_solid(solid.union(Shape(piece).pose_solids()))
      .filter(it => front <= it.2 < clip.back)
}

test "a turn that's swept by arcs has just the cells of its gaps" (seed: u64) {
  var rng = random.new(seed)
  layer = samples.random_layer(edit rng, rng.between(1, 12))
  notches = rng.between(2, 70)
  piece = Piece { name: "it", travel: :turn(notches), layers: [layer] }
  (by_gaps, by_arcs) = (Figure(piece), Figure(Piece { ..piece, is_secret: true }))
  (cuts, clip) = (cuts_for(by_gaps.bodies, by_gaps.reach, []), by_gaps.reach)
  for _ in 0..10 {
    (notch, steps) = (rng.below(notches), rng.between(1, notches))
    expect Patch.swept(by_arcs, cuts, notch, steps, clip)
      == Patch.swept(by_gaps, cuts, notch, steps, clip)
  }
}
