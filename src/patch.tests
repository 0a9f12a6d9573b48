import random
import ./cells
import ./plain/shape { Shape }
import ./plain/solid
import ./samples { Build }

test "a patch is swept, framed and hidden as a plain solid is" (seed: u64, build: Build) {
  var rng = random.new(seed)
  piece = build.piece(edit rng, "secret")
  covers = List.filled_by(3, _ => build.piece(edit rng, "cover"))
  (figure, poses) = (Figure(piece), Shape(piece).pose_solids())
  cuts = cuts_for(figure, covers.map(cover => Figure(cover).reach))
  notch = rng.below(piece.notch_count())
  steps = if figure.is_turntable {
    rng.between(1, 10)
  } else {
    rng.below(piece.notch_count() - notch)
  }

  (width, height) = (rng.between(1, 140), rng.between(1, if build is :tall { 140 } else { 8 }))

  var patch = Patch.swept(figure, cuts, notch, steps, figure.reach.framed(width, height))
  passed = List.filled_by(2 * steps + 1, i => copy poses[(2 * notch + i) % poses.size])
  var expected = solid.union(passed).framed(width, height)
  for cover in covers {
    expect cells.of_body(patch.to_body()) == cells.of_solid(expected)
    expect patch.cell_count() == expected.cell_count() and patch.is_empty() == expected.is_empty()
    expect Bounds { ..patch.tight_bounds(), front: 0, back: 0 }
      == Bounds { ..patch.to_body().bounds, front: 0, back: 0 }

    (cover_figure, at) = (Figure(cover), rng.below(cover.notch_count()))
    standing = Shape(cover).pose_solids()[moves.standing(at)]
    expect patch.cell_count() - patch.count_behind(cover_figure.at_notch(at))
      == expected.count_not_behind(standing)
    patch.hide_behind(cover_figure.at_notch(at))
    expected.hide_behind(standing)
  }

  expect cells.of_body(patch.to_body()) == cells.of_solid(expected)
}
