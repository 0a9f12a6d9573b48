import random
import ./plain/shape { Shape }
import ./samples

fn expect_true_tables(rig: Rig, edit rng: random.Rng) {
  solids = rig.theater.pieces.map(piece => Shape(piece).pose_solids())
  poses = solids.map(all => rng.below(all.size))
  for id, all in solids {
    for pose, space in all {
      expected = samples.range_of(poses.size)
        .filter(other => other != id and space.overlaps(solids[other][poses[other]]))
      found =
        rig.neighbors(id).filter(it => it.table.collides(pose, poses[it.piece])).map(it => it.piece)
      expect found == expected
    }
  }
}

test "the tables say what comparing the solids would" (seed: u64) {
  var rng = random.new(seed)
  expect_true_tables(Rig(samples.random_theater(edit rng, 5)), edit rng)
}

test "a piece's poses can take several words" {
  rig = samples.rig_from("""
    opening 9 9
    piece a; at -70 0 9; slide 150; |#########
    piece b; at 60 0 9; slide -100; |####################
    piece c; at 0 0 9; turn 70; |#########
    scene one
    """)
  var rng = random.new(1)
  for _ in 0..20 { expect_true_tables(rig, edit rng) }
}

test "a secret piece's covers are those that can get in front of it" {
  rig = samples.rig_from("""
    opening 4 1
    piece ghost; at 0 0 2; slide 1; secret; |#
    piece cloth; at 1 1 1; fly -1; |#
    piece aside; at 2 0 1; slide 1; |#
    piece behind; at 0 0 3; |####
    scene one
    """)
  expect rig.covers(1) == [2] and rig.covers(4).is_empty()
}

test "a turntable needs room behind the curtain" {
  expect samples.rig_from(
    "opening 5 1; piece mill; at 0 0 2; turn 4; |#####; scene one"
  ) fails TurnsThroughCurtain { piece: "mill" }
}
