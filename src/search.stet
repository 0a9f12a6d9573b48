// Gets one piece to its goal, by a best-first search over arrangements of the stage.
//
// The pieces that are already settled may be moved out of the way, but have to be put back. The
// others can be left anywhere.
import ./arrangements { Arrangements, each_stray }
import ./errand { Errand }
import ./estimates
import ./hints { Hints, each_stride }
import ./moves { Move }
import ./recall { Recall }
import ./stage { Stage }

// The hints are few and usually enough. Single steps of these pieces miss nothing, but are slow.
// Strides of these pieces come with the hints. They miss little, and suit tracks of any length.
pub type Choices = hinted | steps_of(List<Int>) | strides_of(List<Int>)

// A search by strides counts the notches in each of this many parts of a track as one place.
const zones_per_track = 12

// `no_way` means that every arrangement that the choices lead to was tried.
pub type Outcome = found(List<Move>) | no_way | gave_up

// Each node has the same index as its arrangement.
data Node {
  estimate: F64,
  cost: F64,
  parent: Int,  // the node before, or -1
  move: Move,   // the move from there
  is_done: Bool,
  is_familiar: Bool,
  is_expanded: Bool = false,
}

// The least is tried first.
data Entry { is_familiar: Bool, total: F64, node: Int }

inline fn is_sooner(a: Entry, b: Entry) -> Bool {
  if a.is_familiar != b.is_familiar { return b.is_familiar }
  a.total < b.total or (a.total == b.total and a.node < b.node)
}

// One of these is used for many searches, so that its lists are made just once.
pub type Search {
  hints: Hints,
  nodes: List<Node> = [],
  arrangements: Arrangements = Arrangements(),
  seen_pairs: Set<(Int, Int, Int, Int)> = Set(),
  queue: Heap<Entry> = Heap(),
  wishes: List<Move> = [],
  options: List<Move> = [],
  recall: Recall = Recall(),
}

pub fn Search.new(piece_count: Int) -> Search { Search { hints: Hints(piece_count) } }

// Looks at about `effort` arrangements at most. The stage is left as it was.
pub fn Search.run(
  edit self,
  edit stage: Stage,
  errand: Errand,
  choices: Choices,
  effort: Int,
) -> Outcome {
  claim if result is :gave_up { @has_spent(effort) }

  @nodes.clear()
  @arrangements.restart()
  @seen_pairs.clear()
  @recall.start_search()
  @queue.clear()

  // The first node has no rivals, so it needs no estimate.
  still = Move { piece: -1, origin: 0, steps: 0 }
  @nodes.push(Node {
    estimate: 0.0,
    cost: 0.0,
    parent: -1,
    move: still,
    is_done: false,
    is_familiar: false,
  })

  @queue.push(Entry { is_familiar: false, total: 0.0, node: 0 }, is_sooner)
  while @queue.pop(is_sooner) is some(Entry { node, .. }) {
    if @nodes[node].is_expanded { continue }
    if @nodes[node].is_done { return :found(@moves_to(node)) }
    if @nodes.size > effort { return :gave_up }
    @expand(edit stage, errand, choices, node)
  }

  :no_way
}

// The last search reached more arrangements than it was allowed to.
pub spec fn Search.has_spent(self, effort: Int) -> Bool { @nodes.size > effort }

fn Search.expand(edit self, edit stage: Stage, errand: Errand, choices: Choices, index: Int) {
  @nodes[index].is_expanded = true
  node = @nodes[index]
  for it in @arrangements.get(index) { stage.stand(it.piece, it.notch) }
  @recall.start_node()
  @find_options(stage, errand, choices, index)
  for option in 0..@options.size {
    move = @options[option]
    stage.make(move)

    // A move that carries on from the last needs no new clutching.
    clutch_ticks = if node.move.piece == move.piece { 0 } else { stage.rig.theater.clutch_ticks }
    cost = node.cost + errand.price(move, move.ticks(stage.rig.piece(move.piece), clutch_ticks))
    reached = @reach(stage, errand, choices, index, move)
    stage.stand(move.piece, move.origin)

    // Until a node has been expanded, a cheaper way replaces an earlier one.
    edit next = @nodes[reached]
    if next.is_expanded or next.cost <= cost { continue }
    (next.cost, next.parent, next.move) = (cost, index, move)
    @queue.push(
      Entry { is_familiar: next.is_familiar, total: cost + next.estimate, node: reached },
      is_sooner,
    )
  }

  for it in @arrangements.get(index) { stage.stand(it.piece, it.origin) }
}

// Lists the moves to try from a node.
inline fn Search.find_options(
  edit self,
  stage: Stage,
  errand: Errand,
  choices: Choices,
  node: Int,
) {
  edit options = @options
  options.clear()
  if choices is :steps_of(pieces) {
    for piece in pieces {
      for steps in [1, -1] {
        move = Move { piece, origin: stage.notch(piece), steps }
        if move.is_on_track(stage.rig.piece(piece)) and stage.allows(move) { options.push(move) }
      }
    }

    return
  }

  edit wishes = @wishes
  wishes.clear()
  each_stray(stage, errand, @arrangements.get(node), id => {
    (piece, goal) = (stage.rig.piece(id), errand.goals[id])
    moves.each_route(piece, id, stage.notch(id), goal, route => wishes.push(route))
  })

  edit hints = @hints
  if stage.rig.piece(errand.piece).is_secret {
    @recall.add_hints(stage, errand.goals, wishes, edit options, (edit found) => {
      hints.each_useful(stage, errand.goals, wishes, move => found.push(move))
    })
  } else {
    hints.each_useful(stage, errand.goals, wishes, move => options.push(move))
  }

  if choices is :strides_of(pieces) {
    for id in pieces { each_stride(stage, id, move => options.push(move)) }
  }
}

// Returns the node of the arrangement that a move has just put the stage in, and adds it if it's
// new.
inline fn Search.reach(
  edit self,
  stage: Stage,
  errand: Errand,
  choices: Choices,
  parent: Int,
  move: Move,
) -> Int {
  notch = stage.notch(move.piece)
  index = @arrangements.find_or_add(stage, errand, parent, move)
  if index < @nodes.size { return index }

  estimate = estimates.of(stage, errand, @arrangements.get(index), move, edit @recall)
  is_done = estimate.is_done
  is_familiar = match choices {
    :hinted => false
    :steps_of(_) => not @note_pairs(index, move.piece, notch, (_, it) => it)
    :strides_of(_) => not is_done
      and not @note_pairs(index, move.piece, notch, (id, it) => zone(errand, stage, id, it))
  }

  @nodes.push(Node {
    estimate: estimate.cost,
    cost: F64.infinity(),
    parent: -1,
    move,
    is_done,
    is_familiar,
  })

  index
}

// Returns whether a piece that has just moved makes a new pair of places with any that's displaced.
// Arrangements that don't are tried last, or the effort would be spent on every combination of
// pieces that have nothing to do with each other.
fn Search.note_pairs(
  edit self,
  node: Int,
  id: Int,
  notch: Int,
  place_of: fn(Int, Int) -> Int,
) -> Bool {
  (known, ours) = (@seen_pairs.size, place_of(id, notch))
  for other in @arrangements.get(node) {
    theirs = place_of(other.piece, other.notch)
    @seen_pairs.add(min((id, ours, other.piece, theirs), (other.piece, theirs, id, ours)))
  }

  @seen_pairs.size > known
}

// Ragged pieces stop each other at many notches that are all much alike. A goal is like no other.
fn zone(errand: Errand, stage: Stage, id: Int, notch: Int) -> Int {
  if notch == errand.goals[id] {
    -1
  } else {
    notch * zones_per_track / stage.rig.piece(id).notch_count()
  }
}

fn Search.moves_to(self, index: Int) -> List<Move> {
  var path = List<Move>(), at = index
  while at > 0 {
    path.push(@nodes[at].move)
    at = @nodes[at].parent
  }

  path.reverse()
  path
}
