// Gets one piece to its goal, by a best-first search over arrangements of the stage.
//
// The pieces that are already settled may be moved out of the way, but have to be put back. The
// others can be left anywhere.
import ./arrangements { Arrangements }
import ./choices { Choices, Chooser }
import ./errand { Errand }
import ./estimates { Estimate }
import ./familiarity { Familiarity }
import ./moves { Move }
import ./recall { Recall }
import ./stage { Stage }

// `no_way` means that every arrangement that the choices lead to was tried.
pub type Outcome = found(List<Move>) | no_way | gave_up

// Each node has the same index as its arrangement.
data Node {
  estimate: F64,
  is_done: Bool,

  // Whether the move that first led here made only pairs of positions that the search had already
  // met (see familiarity.stet). If so, this node is tried after all those that aren't familiar.
  is_familiar: Bool,

  // The cheapest way here so far: its cost, the node before or -1, and the move from there.
  cost: F64 = F64.infinity(),
  parent: Int = -1,
  move: Move,
  is_expanded: Bool = false,
}

// The least is tried first.
data Entry { is_familiar: Bool, total: F64, node: Int }

inline fn is_sooner(a: Entry, b: Entry) -> Bool {
  if a.is_familiar != b.is_familiar { return b.is_familiar }
  a.total < b.total or (a.total == b.total and a.node < b.node)
}

// One of these is used for many searches, so that its lists are made just once.
pub type Search {
  chooser: Chooser,
  nodes: List<Node> = [],
  arrangements: Arrangements = Arrangements(),
  familiarity: Familiarity = Familiarity(),
  queue: Heap<Entry> = Heap(),
  recall: Recall = Recall(),
}

pub fn Search.new(piece_count: Int) -> Search { Search { chooser: Chooser(piece_count) } }

// Looks at about `effort` arrangements at most. The stage is left as it was.
pub fn Search.run(
  edit self,
  edit stage: Stage,
  errand: Errand,
  choices: Choices,
  effort: Int,
) -> Outcome {
  claim if result is :gave_up { @has_spent(effort) }

  @nodes.clear()
  @arrangements.restart()
  @familiarity.clear()
  @recall.start_search()
  @queue.clear()

  // The first node has no rivals, so it needs no estimate.
  still = Move { piece: -1, origin: 0, steps: 0 }
  @nodes.push(Node { estimate: 0.0, is_done: false, is_familiar: false, cost: 0.0, move: still })
  @queue.push(Entry { is_familiar: false, total: 0.0, node: 0 }, is_sooner)
  while @queue.pop(is_sooner) is some(Entry { node, .. }) {
    if @nodes[node].is_expanded { continue }
    if @nodes[node].is_done { return :found(@moves_to(node)) }
    if @nodes.size > effort { return :gave_up }
    @expand(edit stage, errand, choices, node)
  }

  :no_way
}

// The last search reached more arrangements than it was allowed to.
pub spec fn Search.has_spent(self, effort: Int) -> Bool { @nodes.size > effort }

fn Search.expand(edit self, edit stage: Stage, errand: Errand, choices: Choices, index: Int) {
  @nodes[index].is_expanded = true
  node = @nodes[index]
  for it in @arrangements.get(index) { stage.stand(it.piece, it.notch) }
  @recall.start_node()
  @chooser.find_options(stage, errand, choices, @arrangements.get(index), edit @recall)
  for option in 0..@chooser.options.size {
    move = @chooser.options[option]
    stage.make(move)

    // A move that carries on from the last needs no new clutching.
    clutch_ticks = if node.move.piece == move.piece { 0 } else { stage.rig.theater.clutch_ticks }
    cost = node.cost + errand.price(move, move.ticks(stage.rig.piece(move.piece), clutch_ticks))
    reached = @reach(stage, errand, choices, index, move)
    stage.stand(move.piece, move.origin)

    // Until a node has been expanded, a cheaper way replaces an earlier one.
    edit next = @nodes[reached]
    if next.is_expanded or next.cost <= cost { continue }
    (next.cost, next.parent, next.move) = (cost, index, move)
    @queue.push(
      Entry { is_familiar: next.is_familiar, total: cost + next.estimate, node: reached },
      is_sooner,
    )
  }

  for it in @arrangements.get(index) { stage.stand(it.piece, it.origin) }
}

// Returns the node of the arrangement that a move has just put the stage in, and adds it if it's
// new.
inline fn Search.reach(
  edit self,
  stage: Stage,
  errand: Errand,
  choices: Choices,
  parent: Int,
  move: Move,
) -> Int {
  index = @arrangements.find_or_add(stage, errand, parent, move)
  if index < @nodes.size { return index }

  arrangement = @arrangements.get(index)
  Estimate { cost: estimate, is_done } =
    estimates.of(stage, errand, arrangement, move, edit @recall)
  is_familiar = choices.grain is some(grain)
    and @familiarity.meet(grain, stage, errand, arrangement, move.piece, is_done)
  @nodes.push(Node { estimate, is_done, is_familiar, move })
  index
}

fn Search.moves_to(self, index: Int) -> List<Move> {
  var path = List<Move>(), at = index
  while at > 0 {
    path.push(@nodes[at].move)
    at = @nodes[at].parent
  }

  path.reverse()
  path
}
