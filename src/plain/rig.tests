// A theater with its collision tables, which are built once so that later checks need no geometry.
//
// A set of poses is a bit mask, in which each piece has its own run of words. A piece's table has a
// row for each of its poses, with the set of other pieces' poses that it collides with. A row
// leaves out the words of pieces that it can never touch, so it's only a few words long on any
// stage.
import /src/moves { Move }
import ./shape { Shape }
import ./solid { Solid }
import /src/theater { Piece, Theater }

// A piece that another can touch, and where its words start in that one's rows.
pub data Neighbor { piece: Int, offset: Int }

type Table {
  neighbors: List<Neighbor> = [],
  words: List<Int> = [],  // which word of a whole set each word of a row stands for
  rows: List<u64> = [],
}

pub type Rig {
  pub readonly theater: Theater,
  solids: List<List<Solid>>,        // by piece and pose
  reaches: List<Solid>,             // all the space that each piece ever takes up
  shades: List<List<List<Solid>>>,  // by viewer, piece and notch
  all_shades: List<List<Solid>>,    // each piece's, at all of its notches at once
  first_words: List<Int> = [],      // where each piece's words start in a whole set
  owners: List<Int> = [],           // the piece that each word of a whole set belongs to
  tables: List<Table> = [],
  covers: List<List<Int>> = [],
}

pub data TurnsThroughCurtain { piece: Text }

pub fn Rig.new(take described: Theater) -> Rig {
  solids = described.pieces.map(piece => Shape(piece).pose_solids())
  reaches = solids.map(poses => solid.union(poses))
  for id, piece in described.pieces {
    if id != theater.curtain and reaches[id].bounds.front < 1 {
      fail TurnsThroughCurtain { piece: piece.name }
    }
  }

  shades = List.filled_by(described.viewer_count(), viewer => {
    described.pieces.map(piece => Shape(piece).shade_solids(described.viewpoint(viewer)))
  })

  all_shades = shades.map(all => all.map(notches => solid.union(notches)))
  var rig = Rig { theater: described, solids, reaches, shades, all_shades }
  rig.lay_out_tables()
  rig.fill_tables()
  rig.covers = List.filled_by(rig.piece_count(), id => rig.find_covers(id))
  rig
}

pub fn Rig.piece_count(self) -> Int { @theater.pieces.size }
pub fn Rig.piece(self, id: Int) -> read Piece { @theater.pieces[id] }
pub fn Rig.solid(self, id: Int, pose: Int) -> read Solid { @solids[id][pose] }

pub fn Rig.shade(self, viewer: Int, id: Int, notch: Int) -> read Solid {
  @shades[viewer][id][notch]
}

pub fn Rig.all_shade(self, viewer: Int, id: Int) -> read Solid { @all_shades[viewer][id] }
pub fn Rig.neighbors(self, id: Int) -> [Neighbor] { @tables[id].neighbors }

pub fn Rig.viewers(self) -> List<Int> { List.filled_by(@theater.viewer_count(), viewer => viewer) }

// Returns the cells of some space that are in a viewer's sight, each where it appears.
pub fn Rig.framed(self, viewer: Int, space: Solid) -> Solid {
  shape.seen_from(@theater.viewpoint(viewer), space.above_floor())
    .framed(@theater.width, @theater.height)
}

// Returns the scenery that could ever hide some of a secret piece. Other pieces have none.
pub fn Rig.covers(self, id: Int) -> [Int] { @covers[id] }

fn Rig.word_count(self, id: Int) -> Int { (@solids[id].size + 63) >> 6 }

fn Rig.lay_out_tables(edit self) {
  for id in 0..@piece_count() {
    @first_words.push(@owners.size)
    @owners.grow_by(@word_count(id), id)
  }

  for id in 0..@piece_count() {
    var table = Table {}
    for other in 0..@piece_count() {
      if other == id or not @reaches[id].overlaps(@reaches[other]) { continue }
      table.neighbors.push(Neighbor { piece: other, offset: table.words.size })
      for word in 0..@word_count(other) { table.words.push(@first_words[other] + word) }
    }

    table.rows = List.filled(@solids[id].size * table.words.size, u64(0))
    @tables.push(table)
  }
}

// Compares each pair of neighbors once, and marks a collision in both of their tables.
fn Rig.fill_tables(edit self) {
  for id in 0..@piece_count() {
    for neighbor in copy @tables[id].neighbors {
      other = neighbor.piece
      if other < id { continue }
      mirror = @neighbor(other, id) else panic("touching goes both ways")
      other_poses = @poses_in_reach(other, id)
      for pose in @poses_in_reach(id, other) {
        for other_pose in other_poses {
          if not @solids[id][pose].overlaps(@solids[other][other_pose]) { continue }
          @tables[id].mark(pose, neighbor, other_pose)
          @tables[other].mark(other_pose, mirror, pose)
        }
      }
    }
  }
}

fn Rig.poses_in_reach(self, id: Int, other: Int) -> List<Int> {
  List
    .filled_by(@solids[id].size, pose => pose)
    .filter(pose => @solids[id][pose].overlaps(@reaches[other]))
}

fn Table.mark(edit self, pose: Int, neighbor: Neighbor, other_pose: Int) {
  @rows[pose * @words.size + neighbor.offset + (other_pose >> 6)] |= bit(other_pose)
}

inline fn Table.row(self, pose: Int) -> [u64] {
  @rows[pose * @words.size..(pose + 1) * @words.size]
}

inline fn bit(pose: Int) -> u64 { u64(1) << (pose & 63) }

fn Rig.find_covers(self, id: Int) -> List<Int> {
  if not @piece(id).is_secret { return [] }
  in_view = @viewers().map(viewer => @framed(viewer, @reaches[id]))
  List.filled_by(@piece_count(), other => other).filter(other => {
    other != id
      and other != theater.curtain
      and @viewers().any(viewer => in_view[viewer].is_partly_behind(@all_shades[viewer][other]))
  })
}

// Returns none if the two pieces can never touch.
pub fn Rig.neighbor(self, id: Int, other: Int) -> Neighbor? {
  @tables[id].neighbors.first_where(neighbor => neighbor.piece == other)
}

pub inline fn Rig.collides(self, id: Int, pose: Int, neighbor: Neighbor, other_pose: Int) -> Bool {
  @tables[id].row(pose)[neighbor.offset + (other_pose >> 6)] & bit(other_pose) != 0
}

// Says, for each notch of a neighbor, whether standing there would leave room for a whole move.
pub fn Rig.clear_notches(self, move: Move, neighbor: Neighbor) -> List<Bool> {
  var swept = List.filled(@word_count(neighbor.piece), u64(0))
  for step in 0..move.length() {
    row = @tables[move.piece].row(move.gap(@piece(move.piece), step))
    for i, edit word in swept { word |= row[neighbor.offset + i] }
  }

  List.filled_by(@piece(neighbor.piece).notch_count(), notch => {
    pose = moves.standing(notch)
    swept[pose >> 6] & bit(pose) == 0
  })
}

// Returns all the space that a move passes through.
pub fn Rig.sweep(self, move: Move) -> Solid {
  gaps = List.filled_by(move.length(), step => move.gap(@piece(move.piece), step))
  var bounds = solid.nowhere
  for gap in gaps { bounds = bounds.hull(@solids[move.piece][gap].bounds) }
  var swept = Solid.new(bounds)
  for gap in gaps { swept.add_all(@solids[move.piece][gap]) }
  swept
}

pub type PoseSet { words: List<u64> }

pub fn Rig.no_poses(self) -> PoseSet { PoseSet { words: List.filled(@owners.size, u64(0)) } }

// Adds a pose to a set, or takes it out if it's there.
pub inline fn Rig.toggle(self, edit set: PoseSet, id: Int, pose: Int) {
  set.words[@first_words[id] + (pose >> 6)] ^= bit(pose)
}

// Whether a pose collides with any in the set. This is the check that's made at every step.
pub inline fn Rig.hits(self, id: Int, pose: Int, set: PoseSet) -> Bool {
  table = @tables[id]
  var common: u64 = 0
  for i, mask in table.row(pose) { common |= mask & set.words[table.words[i]] }
  common != 0
}

// Calls visit with each piece that a pose hits, given a set that has one pose for each piece.
pub inline fn Rig.each_hit(self, id: Int, pose: Int, set: PoseSet, visit: fn(Int)) {
  table = @tables[id]
  for i, mask in table.row(pose) {
    if mask & set.words[table.words[i]] != 0 { visit(@owners[table.words[i]]) }
  }
}
