// How a screen answers to its piece's own cells. Only the proofs in screen.stet use these.
part of screen

// A shade has a cell just where one of the piece's that isn't glass appears at notch 0, at least at
// each depth that's ever in view.
spec fn is_shade_of(
  shade: Body,
  piece: Piece,
  figure: Figure,
  viewpoint: Viewpoint,
  width: Int,
  height: Int,
) -> Bool {
  (every cell: Cell {
    not shade.has(viewpoint.place_of(cell)) or piece.has_opaque(cell)
  })
    and every cell: Cell {
      every other: Cell {
        if piece.has_opaque(cell)
            and other.z == cell.z
            and figure.reach.has(other)
            and viewpoint.place_of(other).is_framed(width, height) {
          shade.has(viewpoint.place_of(cell))
        }
      }
    }
}

proof fn casts_screen(
  made: Screen,
  piece: Piece,
  figure: Figure,
  viewpoint: Viewpoint,
  width: Int,
  height: Int,
) {
  require not figure.track.is_turntable, figure.depicts(piece), identical(made.track, figure.track)
  require made.shades.size == 1,
    is_shade_of(made.shades[0], piece, figure, viewpoint, width, height)
  claim made.is_cast_by(piece, figure, viewpoint, width, height)

  prove every notch: Int {
    every cell: Cell {
      every z: Int {
        if made.shades[0].has(
          Cell { ..viewpoint.place_of(cell), z }.shifted(
            -made.track.right * notch,
            -made.track.up * notch,
          )
        ) {
          figure.has_opaque_at(piece, notch, viewpoint.in_line_with(cell, z))
        }
      }
    }
  } by {
    // That place in the shade is where one of the piece's opaque cells appears at notch 0.
    spec at_start =
      viewpoint.in_line_with(cell, z).shifted(-made.track.right * notch, -made.track.up * notch)
    prove made.shades[0].has(viewpoint.place_of(at_start)) and piece.has_opaque(at_start)
  }

  prove every notch in 0..made.track.notch_count {
    every cell: Cell {
      every z: Int {
        if z < cell.z
            and viewpoint.place_of(cell).is_framed(width, height)
            and figure.has_opaque_at(piece, notch, viewpoint.in_line_with(cell, z)) {
          made.hides(notch, viewpoint.place_of(cell))
        }
      }
    }
  } by {
    spec nearer = viewpoint.in_line_with(cell, z)
    spec at_start = nearer.shifted(-made.track.right * notch, -made.track.up * notch)
    prove piece.has_opaque(at_start) and figure.has_at(0, at_start) and figure.reach.has(nearer)
    prove made.shades[0].has(viewpoint.place_of(at_start))
  }
}
