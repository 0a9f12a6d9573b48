// Numbers the arrangements of the stage that a search meets, and recognizes those that it has met.
import ./errand { Errand }
import ./moves { Move }
import ./stage { Stage }

// A piece that isn't where it was when the search began, and the errand's `detour` for that.
pub data Displaced { piece: Int, notch: Int, origin: Int, detour: F64 }

// An arrangement is a run of the displaced pieces, in order of their ids.
data Arrangement { start: Int, end: Int, hash: u64 }

pub type Arrangements {
  all: List<Arrangement> = [],
  displaced: List<Displaced> = [],
  slots: List<u32> = [],  // a hash table of them all, each as its index and 1
}

pub fn Arrangements.new() -> Arrangements { Arrangements {} }

// Leaves just arrangement 0, in which nothing is displaced.
pub fn Arrangements.restart(edit self) {
  @all.clear()
  @displaced.clear()
  @slots.clear()
  @slots.grow_by(128, 0)
  @all.push(Arrangement { start: 0, end: 0, hash: 0 })
  @slots[0] = 1
}

pub inline fn Arrangements.get(self, index: Int) -> [Displaced] {
  @displaced[@all[index].start..@all[index].end]
}

// Calls visit with each piece that has to be at its goal, and isn't.
pub inline fn each_stray(stage: Stage, errand: Errand, arrangement: [Displaced], visit: fn(Int)) {
  for it in arrangement {
    if errand.is_settled[it.piece] { visit(it.piece) }
  }

  if stage.notch(errand.piece) != errand.goals[errand.piece] { visit(errand.piece) }
}

// Returns the index of the stage's arrangement, which is one move on from the parent. A new one
// gets the next index.
pub inline fn Arrangements.find_or_add(
  edit self,
  stage: Stage,
  errand: Errand,
  parent: Int,
  move: Move,
) -> Int {
  (before, notch) = (copy @all[parent], stage.notch(move.piece))
  hash = before.hash ^ notch_hash(move.piece, move.origin) ^ notch_hash(move.piece, notch)
  var slot = Int.wrap(hash) & (@slots.size - 1)
  while @slots[slot] != 0 {
    known = Int(@slots[slot]) - 1
    if @all[known].hash == hash and is_same(@get(known), @get(parent), stage, move) { return known }
    slot = (slot + 1) & (@slots.size - 1)
  }

  start = @displaced.size
  @add_displaced(stage, errand, before, move)
  @all.push(Arrangement { start, end: @displaced.size, hash })
  @slots[slot] = u32(@all.size)
  if 2 * @all.size > @slots.size { @grow_slots() }
  @all.size - 1
}

// An arrangement's hash has one of these for each displaced piece, and another for its origin.
inline fn notch_hash(piece: Int, notch: Int) -> u64 {
  mixed = (u64.wrap(piece) <<% 32 | u64.wrap(notch)) *% 0x9e37_79b9_7f4a_7c15
  again = (mixed ^ (mixed >> 32)) *% 0xd6e8_feb8_6659_fd93
  again ^ (again >> 32)
}

// Whether a known arrangement is the stage's, which is one move on from the parent.
inline fn is_same(known: [Displaced], parent: [Displaced], stage: Stage, move: Move) -> Bool {
  moved = parent.first_where(it => it.piece == move.piece)
  change = if moved is some(it) { -Int(it.origin == stage.notch(move.piece)) } else { 1 }
  known.size == parent.size + change and known.all(it => it.notch == stage.notch(it.piece))
}

fn Arrangements.grow_slots(edit self) {
  size = 4 * @slots.size
  @slots.clear()
  @slots.grow_by(size, 0)
  for index, it in @all {
    var slot = Int.wrap(it.hash) & (size - 1)
    while @slots[slot] != 0 { slot = (slot + 1) & (size - 1) }
    @slots[slot] = u32(index + 1)
  }
}

// Adds the parent's displaced pieces, as a move has changed them.
inline fn Arrangements.add_displaced(
  edit self,
  stage: Stage,
  errand: Errand,
  parent: Arrangement,
  move: Move,
) {
  (piece, notch) = (move.piece, stage.notch(move.piece))
  var at = parent.start, origin = move.origin
  while at < parent.end and @displaced[at].piece < piece {
    @displaced.push(@displaced[at])
    at += 1
  }

  if at < parent.end and @displaced[at].piece == piece {
    origin = @displaced[at].origin
    at += 1
  }

  if notch != origin {
    detour = errand.detour(stage, piece, origin, notch)
    @displaced.push(Displaced { piece, notch, origin, detour })
  }

  for rest in at..parent.end { @displaced.push(@displaced[rest]) }
}
