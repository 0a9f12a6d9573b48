// Goes through the parts of two bodies that are level with each other, in one pass over both.
import ./body { Band, Body, Strip }

// Each band of one body and each of another that share a row, when that's moved up.
pub type BandPairs { ours: [Band], theirs: [Band], up: Int }
  claim body.are_stacked(@ours) and body.are_stacked(@theirs)

pub spec fn share_row(a: Band, b: Band, up: Int) -> Bool {
  a.bottom < b.top + up and b.bottom + up < a.top
}

pub spec fn BandPairs.has(self, a: Band, b: Band) -> Bool {
  @ours.has(a) and @theirs.has(b) and share_row(a, b, @up)
}

pub inline fn of_bands(first: Body, second: Body, up: Int) -> BandPairs {
  claim every a: Band {
    every b: Band {
      result.has(a, b) == (first.bands.has(a) and second.bands.has(b) and share_row(a, b, up))
    }
  }

  BandPairs {
    ours: first.bands_between(second.bounds.bottom + up, second.bounds.top + up),
    theirs: second.bands_between(first.bounds.bottom - up, first.bounds.top - up),
    up,
  }
}

pub inline fn BandPairs.next(edit self) -> (Band, Band)? {
  claim every a: Band {
    every b: Band {
      (old self).has(a, b) == (result == (a, b) or (result is not none and @has(a, b)))
    }
  }

  while @ours.first() is some(a) and @theirs.first() is some(b) {
    invariant every c: Band {
      every d: Band { @has(c, d) == (old self).has(c, d) }
    }

    (ours, theirs) = (copy a, copy b)
    if ours.top < theirs.top + @up { @ours = @ours[1..] } else { @theirs = @theirs[1..] }
    if ours.bottom < theirs.top + @up and theirs.bottom + @up < ours.top { return (ours, theirs) }
  }

  none
}

// Each strip of one band and each of another that share a depth.
pub type StripPairs { ours: [Strip], theirs: [Strip] }
  claim body.are_layered(@ours) and body.are_layered(@theirs)

pub spec fn share_depth(a: Strip, b: Strip) -> Bool { a.front < b.back and b.front < a.back }

pub spec fn StripPairs.has(self, a: Strip, b: Strip) -> Bool {
  @ours.has(a) and @theirs.has(b) and share_depth(a, b)
}

pub inline fn of_strips(first: Body, ours: Band, second: Body, theirs: Band) -> StripPairs {
  proved require first.bands.has(ours) and second.bands.has(theirs)
  claim every a: Strip {
    every b: Strip {
      result.has(a, b) == (first.is_in(ours, a) and second.is_in(theirs, b) and share_depth(a, b))
    }
  }

  StripPairs { ours: first.strips(ours), theirs: second.strips(theirs) }
}

pub inline fn StripPairs.next(edit self) -> (Strip, Strip)? {
  claim every a: Strip {
    every b: Strip {
      (old self).has(a, b) == (result == (a, b) or (result is not none and @has(a, b)))
    }
  }

  while @ours.first() is some(a) and @theirs.first() is some(b) {
    invariant every c: Strip {
      every d: Strip { @has(c, d) == (old self).has(c, d) }
    }

    (ours, theirs) = (copy a, copy b)
    if ours.back < theirs.back { @ours = @ours[1..] } else { @theirs = @theirs[1..] }
    if ours.front < theirs.back and theirs.front < ours.back { return (ours, theirs) }
  }

  none
}
