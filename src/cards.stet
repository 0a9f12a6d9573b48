// Cuts the scenery into flat pictures that can be drawn one behind another.
import parallel
import ./box { Bounds }
import ./rig { Rig }
import ./seat { Viewpoint }
import ./theater { Layer, Piece }
import ./track { Track }
import ./turning

// A space is air.
pub const air: u8 = ' '

// Rows are drawn this many cells at a time, so there have to be as many after the last.
pub const lanes = 32

// The cells go row by row from the top. An opaque card has no air.
pub data Card { left: Int, bottom: Int, width: Int, height: Int, cells: List<u8>, is_opaque: Bool }

// The part of a piece that's at some depths, where no other piece has a front. A turntable has a
// card for each notch. Any other piece has one, which goes along its track. All of it appears
// shifted right and up by `shift`.
pub data Slice {
  piece: Int,
  front: Int,
  cards: Frozen<List<Card>>,
  shift: (Int, Int),
  track: Track,
}

pub inline fn Slice.card(self, notch: Int) -> read Card {
  @cards[if @cards.size == 1 { 0 } else { notch }]
}

// Returns the slices from the front back. `inks` has what to draw for each character. Glass
// is drawn as air.
pub fn slices(rig: Rig, viewpoint: Viewpoint, inks: [u8; 256]) -> List<Slice> {
  var all = List<Slice>()
  for id, whole in rig.theater.pieces {
    (piece, figure) = (whole.without_glass(), rig.figure(id))
    if figure.track.is_turntable {
      all.append(turned_slices(rig, id, piece, viewpoint, inks))
      continue
    }

    // From a seat, a thick layer shows its sides, as the same card at each of its shifts.
    for index, front in layer_fronts(piece) {
      cards = Frozen<List<Card>>.of([flat_card(piece, piece.layers[index], inks)])
      space = Bounds { ..figure.reach, front, back: front + piece.layers[index].thickness }
      for slab in viewpoint.slabs(space, rig.theater.width, rig.theater.height) {
        all.push(Slice {
          piece: id,
          front: slab.bounds.front,
          cards,
          shift: (slab.right, slab.up),
          track: figure.track,
        })
      }
    }
  }

  all.sorted_by(slice => (slice.front, -slice.piece))
}

fn layer_fronts(piece: Piece) -> List<Int> {
  var back = piece.z
  piece.layers.map(layer => replace(edit back, back + layer.thickness))
}

fn Card.blank(left: Int, bottom: Int, width: Int, height: Int) -> Card {
  Card {
    left,
    bottom,
    width,
    height,
    cells: List.filled(width * height + lanes, air),
    is_opaque: false,
  }
}

fn Card.finish(edit self, inks: [u8; 256]) {
  edit cells = @cells[..@width * @height]
  @is_opaque = not cells.has(air)
  for edit cell in cells { cell = inks[cell] }
}

fn flat_card(piece: Piece, layer: Layer, inks: [u8; 256]) -> Card {
  var card = Card.blank(piece.x, piece.y, layer.width(), layer.rows.size)
  for down, row in layer.rows {
    card.cells[down * card.width..][..row.size].copy_from(row.bytes)
  }

  card.finish(inks)
  card
}

// A square of the floor that a turned post is over. `depth` is exactly how far back the post is.
data Landing { x: Int, z: Int, depth: F64, layer: Int, across: Int }

// Returns the depths to cut a turntable at, which are on each side of any where another piece may
// have a front. From a seat, that's all of them.
fn turned_depths(rig: Rig, id: Int, viewpoint: Viewpoint) -> List<Int> {
  reach = rig.figure(id).reach
  if viewpoint != seat.straight_on {
    return List.filled_by(reach.back - reach.front + 1, index => reach.front + index)
  }

  var cuts = Set.of([reach.front, reach.back])
  for other in 0..rig.piece_count() {
    if other == id { continue }
    if rig.figure(other).track.is_turntable {
      theirs = rig.figure(other).reach
      for z in max(theirs.front, reach.front)..=min(theirs.back, reach.back) { cuts.add(z) }
    } else {
      for z in layer_fronts(rig.piece(other)) { cuts.extend([z, z + 1]) }
    }
  }

  cuts.keys().filter(z => reach.front <= z <= reach.back).sorted()
}

fn turned_slices(
  rig: Rig,
  id: Int,
  piece: Piece,
  viewpoint: Viewpoint,
  inks: [u8; 256],
) -> List<Slice> {
  depths = turned_depths(rig, id, viewpoint)
  by_notch = parallel.filled_by(piece.notch_count(), notch => {
    found = landings(piece, notch, viewpoint, rig.theater.width)
    List.filled_by(depths.size - 1, index => {
      start = found.partition_point(it => it.z < depths[index])
      turned_card(piece, found[start..found.partition_point(it => it.z < depths[index + 1])], inks)
    })
  })

  var by_depth = List.filled_by(depths.size - 1, _ => List<Card>())
  for cards in take by_notch {
    for index, card in take cards { by_depth[index].push(card) }
  }

  var all = List<Slice>()
  for index, cards in take by_depth {
    (front, track) = (depths[index], rig.figure(id).track)
    all.push(Slice {
      piece: id,
      front,
      cards: Frozen.of(cards),
      shift: viewpoint.shift(front),
      track,
    })
  }

  all
}

// Returns those in line with the opening, with the nearest first. Of two that are just as near, the
// later post comes first.
fn landings(piece: Piece, notch: Int, viewpoint: Viewpoint, opening_width: Int) -> List<Landing> {
  turn = turning.at_notch(piece, notch)
  var found = List<Landing>()
  for layer, front in reverse layer_fronts(piece) {
    for across in reverse 0..piece.layers[layer].width() {
      if not piece.layers[layer].rows.any(
        row => row.get(across) is some(symbol) and symbol != air
      ) {
        continue
      }

      for post_z in reverse front..front + piece.layers[layer].thickness {
        turn.each_square_under(piece.x + across, post_z, (x, z, depth) => {
          if 0 <= x + viewpoint.shift(z).0 < opening_width {
            found.push(Landing { x, z, depth, layer, across })
          }
        })
      }
    }
  }

  found.sort_with((a, b) => a.z < b.z or (a.z == b.z and a.depth < b.depth))
  found
}

fn turned_card(piece: Piece, found: [Landing], inks: [u8; 256]) -> Card {
  left = found.min_by(it => it.x)?.x else return Card.blank(0, 0, 0, 0)
  right = found.max_by(it => it.x)?.x else left
  var card = Card.blank(left, piece.y, right + 1 - left, piece.height())
  var filled = List.filled(card.width, 0)
  for landing in found {
    column = landing.x - left
    if filled[column] == card.height { continue }
    rows = piece.layers[landing.layer].rows
    for down, row in rows {
      edit cell = card.cells[(card.height - rows.size + down) * card.width + column]
      if cell == air and row.get(landing.across) is some(symbol) and symbol != air {
        cell = symbol
        filled[column] += 1
      }
    }
  }

  card.finish(inks)
  card
}
