// Remembers the hints for arrangements that a search has expanded. The variations of one change all
// begin with its secret pieces, and so meet the same few, each with a hint for every cover.
import ./moves { Move }
import ./stage { Stage }

// A move to try. Once it's been tried, this has the obstacles that it leaves on one route.
pub data Option { move: Move, obstacles: (Move, F64)? = none }

data Memory { poses: List<Int>, wishes: List<Move>, options: List<Option> }

// Later arrangements are seldom met again, and are just worked out each time.
const capacity = 24

pub type Recall { goals: List<Int> = [], memories: List<Memory> = [] }

pub fn Recall.new() -> Recall { Recall {} }

// Hints depend on nothing but these three.
pub fn Recall.find(self, stage: Stage, goals: [Int], wishes: [Move]) -> [Option]? {
  from self

  if @goals != goals { return none }
  for memory in @memories {
    if memory.wishes == wishes and memory.poses == stage.poses { return memory.options }
  }

  none
}

pub fn Recall.keep(edit self, stage: Stage, goals: [Int], wishes: [Move], options: [Option]) {
  if @goals != goals {
    @goals = copy goals
    @memories.clear()
  }

  if @memories.size < capacity {
    @memories.push(Memory { poses: copy stage.poses, wishes, options })
  }
}
