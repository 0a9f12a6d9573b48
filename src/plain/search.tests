// Gets one piece to its goal, by a best-first search over arrangements of the stage.
//
// The pieces that are already settled may be moved out of the way, but have to be put back. The
// others can be left anywhere.
import ./hints
import /src/moves { Move }
import /src/samples
import ./stage { Stage }

// What the search takes a tick of each piece's time to cost, and each obstacle that's left. Travel
// that's still to come costs `haste` times as much, so above 1 it prefers getting nearer to looking
// for a cheaper way. Each piece that isn't at its goal costs `stray` as well.
pub data Prices { ticks: List<F64>, obstacle: F64, haste: F64 = 2.0, stray: F64 = 0.0 }

pub data Errand { piece: Int, goals: [Int], is_settled: [Bool], prices: read Prices }

// The hints are few and usually enough. Single steps of these pieces miss nothing, but are slow.
// Strides of these pieces come with the hints.
pub type Choices = hinted | steps_of(List<Int>) | strides_of(List<Int>)

// `no_way` means that every arrangement that the choices lead to was tried.
pub type Outcome = found(List<Move>) | no_way | gave_up

// The pieces that aren't where they were when the search began, in order, each with its notch.
type Arrangement = List<(Int, Int)>

type Node {
  arrangement: Arrangement,
  estimate: F64,
  cost: F64,
  reached_by: (Int, Move)?,  // the node before, and the move from there
  is_familiar: Bool,
  is_expanded: Bool = false,
}

type Search {
  errand: read Errand,
  choices: read Choices,
  origins: List<Int>,
  nodes: List<Node> = [],
  seen: Map<Arrangement, Int> = Map(),
  seen_pairs: Set<(Int, Int, Int, Int)> = Set(),
  queue: Heap<(Bool, F64, Int)> = Heap(),
}

// Looks at about `effort` arrangements at most. The stage is left as it was.
pub fn run(edit stage: Stage, errand: Errand, choices: Choices, effort: Int) -> Outcome {
  origins = List.filled_by(stage.rig.piece_count(), id => stage.notch(id))
  var search = Search { errand, choices, origins }
  search.reach(stage, [], 0.0, none)
  while search.queue.pop((a, b) => a < b) is some((_, _, index)) {
    if search.nodes[index].is_expanded { continue }
    if search.strays(search.nodes[index].arrangement).is_empty() {
      return :found(search.moves_to(index))
    }

    if search.nodes.size > effort { return :gave_up }
    search.expand(edit stage, index)
  }

  :no_way
}

// Returns the pieces that have to be at their goals, and aren't.
fn Search.strays(self, arrangement: Arrangement) -> List<Int> {
  (piece, goals) = (@errand.piece, @errand.goals)
  var strays = arrangement.map(((id, _)) => id).filter(id => @errand.is_settled[id])
  if not arrangement.has((piece, goals[piece])) { strays.push(piece) }
  strays
}

fn Search.expand(edit self, edit stage: Stage, index: Int) {
  from constants

  @nodes[index].is_expanded = true
  node = copy @nodes[index]
  for (id, notch) in node.arrangement { stage.stand(id, notch) }
  for move in @options(stage, node.arrangement) {
    stage.make(move)
    arrangement = @rearranged(node.arrangement, move.piece, stage.notch(move.piece))

    // A move that carries on from the last needs no new clutching.
    is_same_run = node.reached_by is some((_, last)) and last.piece == move.piece
    clutch_ticks = if is_same_run { 0 } else { stage.rig.theater.clutch_ticks }
    cost = node.cost + @price(move, move.ticks(stage.rig.piece(move.piece), clutch_ticks))
    @reach(stage, arrangement, cost, (index, move))
    stage.stand(move.piece, move.origin)
  }

  for (id, _) in node.arrangement { stage.stand(id, @origins[id]) }
}

fn Search.options(self, stage: Stage, arrangement: Arrangement) -> List<Move> {
  wishes = @strays(arrangement).flat_map(id => stage.routes(id, @errand.goals[id]))
  match @choices {
    :hinted => hints.useful_moves(stage, @errand.goals, wishes)
    :strides_of(pieces) => hints.useful_moves(stage, @errand.goals, wishes)
      + pieces.flat_map(id => hints.strides(stage, id))
    :steps_of(pieces) => pieces
      .flat_map(piece => [1, -1].map(steps => Move { piece, origin: stage.notch(piece), steps }))
      .filter(step => step.is_on_track(stage.rig.piece(step.piece)) and stage.allows(step))
  }
}

fn Search.rearranged(self, arrangement: Arrangement, id: Int, notch: Int) -> Arrangement {
  var next = arrangement.filter(((other, _)) => other != id)
  if notch != @origins[id] {
    next.insert(next.partition_point(it => it.0 < id), (id, notch))
  }

  next
}

// Notes a way to the arrangement that the stage is in. Until its node has been expanded, a cheaper
// way replaces an earlier one.
fn Search.reach(
  edit self,
  stage: Stage,
  take arrangement: Arrangement,
  cost: F64,
  way: (Int, Move)?,
) {
  index = @seen.get_or_insert(arrangement, @nodes.size)
  if index == @nodes.size {
    estimate = @estimate(stage, arrangement)
    is_final_stride = @choices is :strides_of(_) and @strays(arrangement).is_empty()
    is_familiar = @choices is not :hinted
      and not is_final_stride
      and way is some((_, move))
      and not @note_pairs(stage, arrangement, move.piece)
    @nodes.push(Node { arrangement, estimate, is_familiar, cost: F64.infinity(), reached_by: none })
  }

  edit node = @nodes[index]
  if node.is_expanded or node.cost <= cost { return }
  node.cost = cost
  node.reached_by = way
  @queue.push((node.is_familiar, cost + node.estimate, index), (a, b) => a < b)
}

// Returns whether a piece that has just moved makes a new pair of places with any that's displaced.
// Arrangements that don't are tried last, or the effort would be spent on every combination of
// pieces that have nothing to do with each other.
fn Search.note_pairs(edit self, stage: Stage, arrangement: Arrangement, id: Int) -> Bool {
  known = @seen_pairs.size
  for (other, _) in arrangement {
    (ours, theirs) = (@place(stage, id), @place(stage, other))
    @seen_pairs.add(min((id, ours, other, theirs), (other, theirs, id, ours)))
  }

  @seen_pairs.size > known
}

// For strides, a place is a piece's goal, or else a twelfth of its track.
fn Search.place(self, stage: Stage, id: Int) -> Int {
  notch = stage.notch(id)
  if @choices is :steps_of(_) { return notch }
  if notch == @errand.goals[id] { 12 } else { 12 * notch / stage.rig.piece(id).notch_count() }
}

// Guesses at the cost that's left, compared with other arrangements.
fn Search.estimate(self, stage: Stage, arrangement: Arrangement) -> F64 {
  var total = 0.0
  for id in @strays(arrangement) {
    costs = stage.routes(id, @errand.goals[id]).map(route => {
      @travel_cost(stage, route) + @errand.prices.obstacle * obstacles(stage, route)
    })

    total += (costs.min() else panic("a stray has somewhere to go")) + @errand.prices.stray
  }

  // A piece that has to step aside anyway had better do it toward its goal.
  for (id, notch) in arrangement {
    if @errand.is_settled[id] or id == @errand.piece { continue }
    total += @cost_from(stage, id, notch) - @cost_from(stage, id, @origins[id])
  }

  total
}

fn Search.cost_from(self, stage: Stage, id: Int, notch: Int) -> F64 {
  shortest =
    samples.routes(stage.rig.piece(id), id, notch, @errand.goals[id]).first() else return 0.0
  @travel_cost(stage, shortest)
}

fn Search.travel_cost(self, stage: Stage, move: Move) -> F64 {
  ticks = move.ticks(stage.rig.piece(move.piece), stage.rig.theater.clutch_ticks)
  @errand.prices.haste * @price(move, ticks)
}

fn Search.price(self, move: Move, ticks: Int) -> F64 {
  @errand.prices.ticks[move.piece] * F64(ticks)
}

// Each piece in the way counts as one. Being seen counts as one too, and more the more is seen, so
// that a cover that does half of the job looks like progress. It counts more with seats.
fn obstacles(stage: Stage, route: Move) -> F64 {
  blockers = F64(stage.blockers(route).size)
  if not stage.rig.piece(route.piece).is_secret { return blockers }
  space = stage.rig.sweep(route)
  exposed = stage.seen_count(route.piece, space)
  if exposed == 0 {
    blockers
  } else {
    blockers + 1.0 + 8.0 * F64(exposed * stage.rig.theater.viewer_count()) / F64(space.cell_count())
  }
}

fn Search.moves_to(self, index: Int) -> List<Move> {
  var path = List<Move>(), at = index
  while @nodes[at].reached_by is some((parent, move)) {
    path.push(move)
    at = parent
  }

  path.reversed()
}
