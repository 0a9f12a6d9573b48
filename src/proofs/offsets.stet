// What the proofs in offsets.stet keep track of.
part of offsets

// Whether two bands have a cell at the same x and depth, when the second is moved right.
spec fn do_bands_meet(body: Body, ours: Band, other: Body, theirs: Band, right: Int) -> Bool {
  any a: Strip {
    any b: Strip {
      body.is_in(ours, a)
        and other.is_in(theirs, b)
        and pairs.share_depth(a, b)
        and do_strips_meet(body, a, other, b, right)
    }
  }
}

spec fn do_strips_meet(body: Body, a: Strip, other: Body, b: Strip, right: Int) -> Bool {
  any x in a.left..a.right { body.strip_has(a, x) and other.strip_has(b, x - right) }
}

proof fn meeting_is_in_bands(body: Body, right: Int, up: Int, obstacle: Placed) {
  claim if do_meet(body, right, up, obstacle) {
    any ours in body.bands {
      any theirs in obstacle.body.bands {
        pairs.share_row(ours, theirs, obstacle.up - up)
          and do_bands_meet(body, ours, obstacle.body, theirs, obstacle.right - right)
      }
    }
  }
}

// It has an offset, unless that's out of range.
spec fn Offsets.covers(self, offset: Int) -> Bool { @has(offset) or not @start <= offset < @end }

spec fn Offsets.has_grown_from(self, fewer: Offsets) -> Bool {
  @start == fewer.start
    and @end == fewer.end
    and every offset in @start..@end { @has(offset) or not fewer.has(offset) }
}

spec fn Offsets.has_bands(self, body: Body, ours: Band, obstacle: Placed, theirs: Band) -> Bool {
  every offset in @start..@end {
    @has(offset) or not do_bands_meet(body, ours, obstacle.body, theirs, obstacle.right - offset)
  }
}

spec fn Offsets.has_strips(
  self,
  body: Body,
  a: Strip,
  obstacle: Placed,
  b: Strip,
  end: Int,
) -> Bool {
  every offset in @start..min(end, @end) {
    @has(offset) or not do_strips_meet(body, a, obstacle.body, b, obstacle.right - offset)
  }
}

// It has each offset at which a rising band meets any of some others.
spec fn Offsets.has_passing(
  self,
  body: Body,
  ours: Band,
  obstacle: Placed,
  others: [Band],
) -> Bool {
  every theirs in others {
    every offset in @start..@end {
      @has(offset)
        or not pairs.share_row(ours, theirs, obstacle.up - offset)
        or not do_bands_meet(body, ours, obstacle.body, theirs, obstacle.right)
    }
  }
}
