// How bodies and drafts are laid out. Only their proofs use these.
part of body

// The bands go from the bottom up, and each one's strips from the front back, within the bounds. A
// single strip fills them.
spec fn is_in_order(bounds: Bounds, bands: [Band], strips: [Strip], words: [u64]) -> Bool {
  are_stacked(bands)
    and (every band in bands { band.is_within(bounds, strips) })
    and (every strip in strips { strip.is_within(bounds, words) })
    and if strips.size == 1 { bands.size == 1 and bounds == bands[0].around(strips[0]) }
}

spec fn Band.is_within(self, bounds: Bounds, strips: [Strip]) -> Bool {
  bounds.bottom <= @bottom < @top <= bounds.top
    and 0 <= @first_strip < @end_strip <= strips.size
    and every later in @first_strip..@end_strip {
      every earlier in @first_strip..later { strips[earlier].back <= strips[later].front }
    }
}

spec fn Strip.is_within(self, bounds: Bounds, words: [u64]) -> Bool {
  bounds.left <= @left < @right <= bounds.right
    and bounds.front <= @front < @back <= bounds.back
    and (@is_unbroken()
      or (@first_word >= 0 and every x in @right..@left + 64 * ((@right - @left + 63) / 64) {
        not bits.is_set(words, 64 * @first_word + x - @left)
      }))
}

spec fn Strip.has(self, words: [u64], x: Int) -> Bool {
  @left <= x < @right and (@is_unbroken() or bits.is_set(words, 64 * @first_word + x - @left))
}

// The outline has a bit only where there's a cell.
spec fn is_outline(
  outline: [u64],
  bounds: Bounds,
  bands: [Band],
  strips: [Strip],
  words: [u64],
) -> Bool {
  every index in 0..outline.size {
    every bit in 0..64 {
      height = max(bounds.top - bounds.bottom, 1)
      not has_bit(outline[index], bit)
        or is_in_line(
          bands,
          strips,
          words,
          bounds.left + 64 * (index / height) + bit,
          bounds.bottom + index % height,
        )
    }
  }
}

spec fn is_in_line(bands: [Band], strips: [Strip], words: [u64], x: Int, y: Int) -> Bool {
  any band in bands {
    band.bottom <= y < band.top and any index in band.first_strip..band.end_strip {
      strips.get(index) is some(strip) and strip.has(words, x)
    }
  }
}

proof fn outline_hides(body: Body, x: Int, y: Int) {
  claim if is_in_line(body.bands, body.all_strips, body.words, x, y) {
    body.hides(Cell { x, y, z: body.bounds.back })
  }

  prove every band in body.bands {
    every index in band.first_strip..band.end_strip {
      if band.bottom <= y < band.top and body.all_strips[index].has(body.words, x) {
        body.has(Cell { x, y, z: body.all_strips[index].front })
      }
    }
  }
}

spec fn Strip.is_stored_before(self, end: Int) -> Bool {
  @is_unbroken() or (0 <= @first_word <= end and 64 * @first_word + @right - @left <= 64 * end)
}

spec fn Draft.first_new(self) -> Int { @bands.last()?.end_strip else 0 }

spec fn have_cell(strips: [Strip], start: Int, end: Int, words: [u64], cell: Cell) -> Bool {
  any index in start..end {
    strips.get(index) is some(strip)
      and strip.front <= cell.z < strip.back
      and strip.has(words, cell.x)
  }
}

spec fn Draft.band_has(self, band: Band, cell: Cell) -> Bool {
  have_cell(@all_strips, band.first_strip, band.end_strip, @words, cell)
}
