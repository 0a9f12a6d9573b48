// A slow and plain version of the rules, on sets of cells. It shares nothing with the program but
// the plain solids of each pose and shade, which plain/shape_rules.tests checks.
import ./cells { Cell }
import ./plain/shape { Shape }
import ./clutches { Cue }
import ./rig { Rig }
import ./seat { Viewpoint }
import ./theater { Motor }

pub type Model {
  rig: read Rig,
  cells: List<List<Set<Cell>>>,  // by piece and pose
  viewpoints: List<Viewpoint>,
  shades: List<List<List<Set<Cell>>>>,  // by viewer, piece and notch, where they appear
}

pub fn Model.new(rig: Rig) -> Model {
  shapes = rig.theater.pieces.map(piece => Shape(piece))
  viewpoints: List<Viewpoint> =
    [Viewpoint { right: 0, up: 0 }] + rig.theater.seats.map(it => it.viewpoint)
  Model {
    rig,
    cells: shapes.map(each => each.pose_solids().map(it => Set.of(cells.of_solid(it)))),
    shades: viewpoints.map(
      viewpoint => shapes.map(
        each => each.shade_solids(viewpoint).map(it => Set.of(cells.of_solid(it)))
      )
    ),
    viewpoints,
  }
}

// Whether a piece shares no cell with another, and isn't a secret that's seen moving.
pub fn Model.is_safe(self, poses: [Int], id: Int) -> Bool {
  must_hide = @rig.piece(id).is_secret and poses[id] % 2 == 1
  for cell in @cells[id][poses[id]] {
    for other, pose in poses {
      if other != id and @cells[other][pose].has(cell) { return false }
    }

    for viewer in 0..@viewpoints.size {
      if must_hide and @is_seen(poses, viewer, cell) { return false }
    }
  }

  true
}

pub fn Model.do_overlap(self, poses: [Int], a: Int, b: Int) -> Bool {
  @cells[a][poses[a]].has_any(@cells[b][poses[b]])
}

// Returns the piece that's nearest to the audience at a place in the opening.
pub fn Model.nearest(self, notches: [Int], x: Int, y: Int) -> Int? {
  for z in 0..20 {
    for id, notch in notches {
      if @cells[id][2 * notch].has((x, y, z)) { return id }
    }
  }

  none
}

// Returns where a cell appears, if that's in the opening and the cell isn't under the floor.
fn Model.place_of(self, viewer: Int, cell: Cell) -> Cell? {
  (right, up) = shape.shift(@viewpoints[viewer], cell.2)
  (x, y) = (cell.0 + right, cell.1 + up)
  if cell.1 < 0 or not (0 <= x < @rig.theater.width and 0 <= y < @rig.theater.height) {
    return none
  }

  (x, y, cell.2)
}

fn Model.is_seen(self, poses: [Int], viewer: Int, cell: Cell) -> Bool {
  (x, y, depth) = @place_of(viewer, cell) else return false
  if poses[theater.curtain] == 2 * @rig.theater.height { return false }
  for other, pose in poses {
    if pose % 2 == 1 { continue }
    for z in 0..depth {
      if @shades[viewer][other][pose / 2].has((x, y, z)) { return false }
    }
  }

  true
}

// Whether a piece has a cell in a viewer's sight that no other hides at any notch.
pub fn Model.is_bare(self, viewer: Int, id: Int, pose: Int) -> Bool {
  @cells[id][pose].any(cell => {
    (x, y, depth) = @place_of(viewer, cell) else return false
    for other, all in @shades[viewer] {
      for shade in all {
        for z in 0..depth {
          if other != id and shade.has((x, y, z)) { return false }
        }
      }
    }

    true
  })
}

// Returns every arrangement that single steps can lead to, with the curtain left alone.
pub fn Model.reachable(self, start: [Int]) -> Set<List<Int>> {
  var found = Set.of([copy start]), unvisited: List<List<Int>> = [copy start]
  while unvisited.pop() is some(notches) {
    for id in 1..notches.size {
      pose_count = @cells[id].size
      for direction in [1, -1] {
        var poses = notches.map(notch => 2 * notch), next = copy notches
        poses[id] += direction
        if @rig.piece(id).travel is :turn(_) { poses[id] = poses[id].floor_mod(pose_count) }
        if not 0 <= poses[id] < pose_count { continue }
        next[id] = (notches[id] + direction).floor_mod(@rig.piece(id).notch_count())
        if found.has(next) or not @is_safe(poses, id) { continue }
        found.add(next)
        unvisited.push(next)
      }
    }
  }

  found
}

// Returns each piece's pose at a tick, and expects the motors to be used properly then.
pub fn Model.poses_at(self, start: [Int], cues: [Cue], tick: Int) -> List<Int> {
  clutch = @rig.theater.clutch_ticks
  var poses = start.map(notch => 2 * notch), busy_motors = Set<Motor>(), busy_pieces = Set<Int>()
  for cue in cues.filter(cue => cue.start <= tick) {
    (id, steps) = (cue.move.piece, cue.move.steps)
    piece = @rig.piece(id)
    (driven, driving_ticks) = (tick - cue.start - clutch, steps.abs() * piece.pace)
    if driven < driving_ticks + clutch {
      expect piece.motors.has(cue.motor)
      expect not busy_motors.has(cue.motor) and not busy_pieces.has(id)
      busy_motors.add(cue.motor)
      busy_pieces.add(id)
    }

    if driven < 0 { continue }
    poses[id] += steps.sign() * min(2 * (driven / piece.pace) + 1, 2 * steps.abs())
    if piece.travel is :turn(notches) { poses[id] = poses[id].floor_mod(2 * notches) }
  }

  poses
}

// Expects every rule to hold at every tick up to `last_tick`, and returns the poses then.
pub fn Model.watch(self, start: [Int], cues: [Cue], last_tick: Int) -> List<Int> {
  for tick in 0..=last_tick {
    poses = @poses_at(start, cues, tick)
    for id in 1..poses.size { expect @is_safe(poses, id) }
  }

  @poses_at(start, cues, last_tick)
}
