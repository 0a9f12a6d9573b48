// Confirms that a change can't be made, before the maker is told so for certain.
//
// The planner's tuned code finds each reason. These checks are plain enough to be proved.
part proofs/dead_end

import ./box { Cell, Spot }
import ./moves { Move }
import ./rig { Rig }
import ./stage { Stage }
import ./theater

// Whether a change asks for a piece to be somewhere other than where it starts.
pub spec fn has_to_move(start: Stage, goals: [Int], id: Int) -> Bool {
  start.poses.get(id) is some(pose) and goals.get(id) is some(goal) and pose.floor_div(2) != goal
}

// A secret piece has to move, and each way from its start to its goal is beyond hiding from one
// viewer.
pub spec fn cannot_hide(start: Stage, goals: [Int], id: Int, viewer: Int) -> Bool {
  (rig, origin) = (start.rig, (start.poses.get(id) else 0).floor_div(2))
  piece = rig.theater.pieces.get(id) else return false
  straight = (goals.get(id) else origin) - origin
  has_to_move(start, goals, id)
    and is_bare_way(rig, viewer, id, origin, straight)
    and (piece.travel is not :turn(notches)
      or is_bare_way(rig, viewer, id, origin, straight - straight.sign() * notches))
}

spec fn is_bare_way(rig: Rig, viewer: Int, id: Int, origin: Int, steps: Int) -> Bool {
  any route: Move {
    route.piece == id
      and route.origin == origin
      and route.steps == steps
      and is_beyond_hiding(rig, viewer, route)
  }
}

// A secret move passes through a cell that's in view, and that no other piece hides at any
// of its notches.
pub spec fn is_beyond_hiding(rig: Rig, viewer: Int, route: Move) -> Bool {
  any cell: Cell {
    rig.sweeps(route, cell)
      and rig.is_framed(viewer, cell)
      and is_bare(rig, viewer, route.piece, rig.piece_count(), cell)
  }
}

// None of the first few pieces can hide a cell of a secret one.
spec fn is_bare(rig: Rig, viewer: Int, secret: Int, count: Int, cell: Cell) -> Bool {
  every id in 0..count {
    every notch in 0..(rig.theater.pieces.get(id)?.notch_count() else 0) {
      id == secret or not rig.hides(viewer, id, notch, cell)
    }
  }
}

// Whether a spot shows that a move is beyond hiding.
pub fn is_bare_spot(rig: Rig, viewer: Int, route: Move, spot: Spot) -> Bool {
  claim if result { is_beyond_hiding(rig, viewer, route) }

  piece = rig.piece(route.piece)
  place = rig.theater.viewpoint(viewer).place(spot)
  is_framed = spot.y >= 0 and 0 <= place.x < rig.theater.width and 0 <= place.y < rig.theater.height
  if not (is_framed and piece.is_secret and route.is_on_track(piece)) { return false }
  for id in 0..rig.piece_count() {
    invariant is_bare(rig, viewer, route.piece, id, spot.cell())

    if id != route.piece and rig.can_hide(viewer, id, spot) { return false }
  }

  for step in 0..route.length() {
    if rig.figure(route.piece).is_at(route.gap(piece, step), spot) { return true }
  }

  false
}

// No steps that the stage allows get some pieces to their goals, and nothing else that can move is
// able to block or hide them.
pub spec fn has_no_way(start: Stage, goals: [Int]) -> Bool {
  any group: List<Int> {
    is_self_contained(start, group) and is_out_of_reach(start, group, goals)
  }
}

spec fn is_self_contained(start: Stage, group: [Int]) -> Bool {
  every id in group { is_contained(start, group, id) }
}

spec fn is_contained(start: Stage, group: [Int], id: Int) -> Bool {
  is_closed = start.poses.get(theater.curtain) == 2 * start.rig.theater.height
  (every it in start.rig.neighbors_of(id) { is_accounted_for(start.rig, group, it.piece) })
    and (is_closed
      or every it in start.rig.covers_of(id) { is_accounted_for(start.rig, group, it) })
}

spec fn is_accounted_for(rig: Rig, group: [Int], id: Int) -> Bool {
  group.has(id) or rig.theater.pieces.get(id)?.travel == :fixed
}

// A path has the group's notches after each of its steps.
spec fn is_out_of_reach(start: Stage, group: [Int], goals: [Int]) -> Bool {
  every path: List<List<Int>> {
    if is_path(start, group, path) { path[path.size - 1] != group.map(id => goals.get(id) else 0) }
  }
}

spec fn is_path(start: Stage, group: [Int], path: [List<Int>]) -> Bool {
  path.size > 0
    and path[0] == group.map(id => (start.poses.get(id) else 0).floor_div(2))
    and every at in 1..path.size {
      any index in 0..group.size {
        after_step(start, group, path[at - 1], index, 1) == path[at]
          or after_step(start, group, path[at - 1], index, -1) == path[at]
      }
    }
}

// Returns a group's notches after one of its pieces takes a step, if the stage allows that.
fn after_step(start: Stage, group: [Int], notches: [Int], index: Int, steps: Int) -> List<Int>? {
  (move, piece) =
    (Move { piece: group[index], origin: notches[index], steps }, start.rig.piece(group[index]))
  if not move.is_on_track(piece) { return none }
  var stage = copy start
  for at, id in group { stage.stand(id, notches[at]) }
  if not stage.allows(move) { return none }
  var next = copy notches
  next[index] = move.target(piece)
  next
}

// Whether the pieces that are linked to one can't all get to their goals. It tries every
// arrangement of them, so call it only when a search has done that within its effort.
pub fn is_stuck(start: Stage, goals: [Int], piece: Int) -> Bool {
  claim if result { has_no_way(start, goals) }

  group = linked_pieces(start, piece)
  first = group.map(id => start.notch(id))
  var found = Set.of([copy first]), unvisited: List<List<Int>> = [copy first]
  while unvisited.pop() is some(notches) {
    invariant found.has(first)
    invariant every it in found {
      unvisited.has(it) or leads_within(start, group, it, group.size, found)
    }

    for index in 0..group.size {
      invariant found.has(first) and leads_within(start, group, notches, index, found)
      invariant every it in found {
        it == notches or unvisited.has(it) or leads_within(start, group, it, group.size, found)
      }

      note(edit found, edit unvisited, after_step(start, group, notches, index, 1))
      note(edit found, edit unvisited, after_step(start, group, notches, index, -1))
    }
  }

  last = group.map(id => goals[id])
  if found.has(last) { return false }
  prove first == group.map(id => (start.poses.get(id) else 0).floor_div(2))
  prove last == group.map(id => goals.get(id) else 0)
  prove every path: List<List<Int>> {
    if is_path(start, group, path) { found.has(path[path.size - 1]) }
  } by {
    stays_within(start, group, found, path, path.size - 1)
  }

  prove is_self_contained(start, group) and is_out_of_reach(start, group, goals)
  true
}

inline fn note(edit found: Set<List<Int>>, edit unvisited: List<List<Int>>, take step: List<Int>?) {
  next = take step else return
  if found.has(next) { return }
  found.add(next)
  unvisited.push(next)
}

// Returns a piece, and after it all that could block or hide it, all that could block or hide
// those, and so on. Moving any other piece can't help it.
pub fn linked_pieces(stage: Stage, piece: Int) -> List<Int> {
  claim result.has(piece) and is_self_contained(stage, result)

  rig = stage.rig
  var linked = Set.of([piece]), unvisited: List<Int> = [piece]
  while unvisited.pop() is some(id) {
    invariant linked.has(piece)
    invariant every it in linked { unvisited.has(it) or is_contained(stage, linked.keys(), it) }

    var others = rig.neighbors(id).map(neighbor => neighbor.piece)
    if not stage.is_curtain_closed() { others.extend(rig.covers(id)) }
    for at, other in others {
      invariant linked.has(piece)
        and every passed in others[..at] { is_accounted_for(rig, linked.keys(), passed) }
      invariant every it in linked {
        it == id or unvisited.has(it) or is_contained(stage, linked.keys(), it)
      }

      if linked.has(other) or rig.piece(other).travel is :fixed { continue }
      linked.add(other)
      unvisited.push(other)
    }
  }

  linked.keys()
}
