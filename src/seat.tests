import ./plain/shape

test "a slice is shifted to the nearest whole cell, with halves away from zero" {
  viewpoint = Viewpoint { right: -50, up: 25 }
  expect [1, 2, 3, 5, 6].map(depth => viewpoint.shift(depth))
    == [(-1, 0), (-1, 1), (-2, 1), (-3, 1), (-3, 2)]
  expect Viewpoint { right: 100, up: -1 }.shift(1_000_049) == (1_000_049, -10_000)
}

test "each slant is rounded as a float would be" (viewpoint: Viewpoint, depth: u16) {
  expect viewpoint.shift(depth) == shape.shift(viewpoint, depth)
}

test "a very deep box has slabs only where it appears in the opening" {
  space = Bounds { left: -2, right: 1, bottom: 0, top: 9, front: 1, back: 1_000_001 }
  expect Viewpoint { right: 25, up: 0 }.slabs(space, 1, 2) == [
    Slab { bounds: Bounds { ..space, left: 0, top: 2, back: 2 }, right: 0, up: 0 },
    Slab {
      bounds: Bounds { left: -1, right: 0, bottom: 0, top: 2, front: 2, back: 6 },
      right: 1,
      up: 0,
    },
    Slab {
      bounds: Bounds { left: -2, right: -1, bottom: 0, top: 2, front: 6, back: 10 },
      right: 2,
      up: 0,
    },
  ]

  expect straight_on.slabs(space, 1, 2).map(slab => slab.bounds) == [space.framed(1, 2)]
}
