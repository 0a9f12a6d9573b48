// Remembers what a search has worked out about secret pieces, which is most of its work.
//
// Each question comes with a way to work out its answer, which is only used if that isn't known.
// So nothing here can change an answer.
import ./moves { Move }
import ./patch { Patch }
import ./stage { Stage }

// The variations of one change all begin with its secret pieces, and so expand the same few
// arrangements, each with a hint for every cover. Later ones are seldom met again.
const capacity = 24

data Memory { poses: List<Int>, wishes: List<Move>, hints: List<Move> }

// What's seen of a secret route along one of its piece's sightlines.
pub data Sighting { route: Move, line: Int, seen: Patch, seen_count: Int }

pub type Recall {
  // These are kept until the goals change.
  goals: List<Int> = [],
  memories: List<Memory> = [],
  obstacle_counts: Map<(Int, Move, Move), F64> = Map(),  // by memory, move from there, and route

  // This is kept for one search.
  sweep_sizes: Map<Move, Int> = Map(),

  // These are about the node that's being expanded.
  memory: Int? = none,
  sightings: List<Sighting> = [],
}

pub fn Recall.new() -> Recall { Recall {} }

pub fn Recall.start_search(edit self) { @sweep_sizes.clear() }

pub inline fn Recall.start_node(edit self) {
  @memory = none
  @sightings.clear()
}

// Puts the node's hints in an empty list. They depend on nothing but its poses, goals and wishes.
pub fn Recall.add_hints(
  edit self,
  stage: Stage,
  goals: [Int],
  wishes: [Move],
  edit hints: List<Move>,
  work_out: fn(edit List<Move>),
) {
  if @goals != goals {
    @goals = copy goals
    @memories.clear()
    @obstacle_counts.clear()
  }

  @memory = @memories.find_where(it => it.wishes == wishes and it.poses == stage.poses)
  if @memory is some(index) { return hints.extend(@memories[index].hints) }
  work_out(edit hints)
  if @memories.size < capacity {
    @memory = @memories.size
    @memories.push(Memory { poses: copy stage.poses, wishes, hints })
  }
}

// Returns the obstacles that a move from the node leaves on a route. They're kept only if the
// node's hints were.
pub inline fn Recall.obstacles(
  edit self,
  move: Move,
  route: Move,
  work_out: fn(edit Recall) -> F64,
) -> F64 {
  memory = @memory else return work_out(edit self)
  if @obstacle_counts.get((memory, move, route)) is some(count) { return count }
  count = work_out(edit self)
  @obstacle_counts[(memory, move, route)] = count
  count
}

// Returns what's seen of a route from the node.
pub inline fn Recall.sighting(
  edit self,
  route: Move,
  line: Int,
  work_out: fn() -> Patch,
) -> edit Sighting {
  index = @sightings.find_where(it => it.line == line and it.route == route) else @sightings.size
  if index == @sightings.size {
    seen = work_out()
    @sightings.push(Sighting { route, line, seen_count: seen.cell_count(), seen })
  }

  @sightings[index]
}

// Returns how many cells a route passes through.
pub inline fn Recall.sweep_size(edit self, route: Move, work_out: fn() -> Int) -> Int {
  @sweep_sizes.get_or_insert_by(route, work_out)
}
