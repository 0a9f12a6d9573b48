// A piece's travel, in the form that its geometry is worked out with.
import ./box { Bounds, Cell }
import ./theater { Piece }

// Unless it's a turntable, a piece goes `right` and `up` by a cell or none for each notch.
pub type Track {
  pub readonly right: Int = 0,
  pub readonly up: Int = 0,
  pub readonly is_turntable: Bool = false,
  pub readonly notch_count: Int,
}
  claim 1 <= @notch_count <= theater.max_number + 1
  claim @is_turntable or @notch_count == 1 or @right + @up != 0
  claim -1 <= @right <= 1 and -1 <= @up <= 1 and (@right == 0 or @up == 0)
  claim if @is_turntable { @right == 0 and @up == 0 }

// Whether a piece has these notches, and goes this way.
pub spec fn Track.suits(self, piece: Piece) -> Bool {
  has_same_way = match piece.travel {
    :fixed | :turn(_) => @right == 0 and @up == 0
    :slide(cells) => @right == cells.sign() and @up == 0
    :fly(cells) => @right == 0 and @up == cells.sign()
  }

  @notch_count == piece.notch_count()
    and @is_turntable == (piece.travel is :turn(_))
    and has_same_way
}

pub fn Track.new(piece: Piece) -> Track {
  claim result.suits(piece)

  notch_count = piece.notch_count()
  match piece.travel {
    :fixed => Track { notch_count }
    :slide(cells) => Track { right: cells.sign(), notch_count }
    :fly(cells) => Track { up: cells.sign(), notch_count }
    :turn(_) => Track { is_turntable: true, notch_count }
  }
}

// Only a turntable has a gap after its last notch.
pub fn Track.gap_count(self) -> Int { @notch_count - Int(not @is_turntable) }

pub fn Track.pose_count(self) -> Int { @notch_count + @gap_count() }

// Returns the box around all that something within these bounds at notch 0 is carried through.
pub fn Track.reach(self, first: Bounds) -> Bounds {
  claim every notch in 0..@notch_count {
    every cell: Cell {
      not first.has(cell) or result.has(cell.shifted(@right * notch, @up * notch))
    }
  }

  first.hull(first.shifted(@right * (@notch_count - 1), @up * (@notch_count - 1)))
}
