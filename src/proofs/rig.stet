// How a rig's parts answer to each other. Only the proofs of the rig use these.
part of rig

spec fn is_tabled(figures: [Figure], all: [List<Neighbor>], id: Int, other: Int) -> Bool {
  (some(ours), some(theirs), some(neighbors)) =
    (figures.get(id), figures.get(other), all.get(id)) else return false
  collisions.never_touch(ours, theirs) or any it in neighbors {
    it.piece == other and collisions.misses_nothing(it.table, ours, theirs)
  }
}

spec fn stands_for(kept: Figure, whole: Figure, piece: Piece) -> Bool {
  if piece.is_secret { identical(kept, whole) } else { kept.has_notches_of(whole) }
}

spec fn is_listed(pairs: [(Int, Int)], figures: [Figure], a: Int, b: Int) -> Bool {
  (some(first), some(second)) = (figures.get(a), figures.get(b)) else return false
  pairs.has((a, b)) or collisions.are_tables_of(none, first, second)
}

spec fn are_cast(
  screens: [Screen],
  figures: [Figure],
  described: Theater,
  viewpoint: Viewpoint,
) -> Bool {
  screens.size == figures.size and every id in 0..figures.size {
    described.pieces.get(id) is some(piece)
      and screens[id].is_cast_by(piece, figures[id], viewpoint, described.width, described.height)
  }
}

spec fn are_sightlines_of(
  lines: [Sightline],
  described: Theater,
  figures: [Figure],
  id: Int,
) -> Bool {
  (some(piece), some(figure)) = (described.pieces.get(id), figures.get(id)) else return false
  not piece.is_secret or every viewer in 0..=described.seats.size {
    has_all_in_view(lines, described, viewer, figure.reach)
  }
}

spec fn has_all_in_view(
  lines: [Sightline],
  described: Theater,
  viewer: Int,
  space: Bounds,
) -> Bool {
  every cell: Cell {
    if space.has(cell) and described.shows(viewer, cell) {
      any line in lines { line.has(described, viewer, cell) }
    }
  }
}
