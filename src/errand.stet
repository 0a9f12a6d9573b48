// What a search is asked to do, and what it takes each move to cost.
import ./moves { Move }
import ./stage { Stage }

// What the search takes a tick of each piece's time to cost, and each obstacle that's left. Travel
// that's still to come costs `haste` times as much, so above 1 it prefers getting nearer to looking
// for a cheaper way. Each piece that isn't at its goal costs `stray` as well.
pub data Prices { ticks: List<F64>, obstacle: F64, haste: F64 = 2.0, stray: F64 = 0.0 }

// Takes no account of time, so that any way will do, however slow.
pub fn Prices.unhurried(piece_count: Int) -> Prices {
  Prices { ticks: List.filled(piece_count, 0.0), obstacle: 1.0, stray: 1.0 }
}

// A piece has to get to its goal. Those that are settled have to end up back at theirs.
pub data Errand { piece: Int, goals: [Int], is_settled: [Bool], prices: read Prices }

// Returns how much it adds to the cost of getting a piece to its goal later, if it's left at a
// notch and not at its origin. That's 0 if it has to be at its goal when this search ends.
pub inline fn Errand.detour(self, stage: Stage, id: Int, origin: Int, notch: Int) -> F64 {
  if @is_settled[id] or id == @piece { return 0.0 }
  @cost_from(stage, id, notch) - @cost_from(stage, id, origin)
}

inline fn Errand.cost_from(self, stage: Stage, id: Int, notch: Int) -> F64 {
  if notch == @goals[id] { return 0.0 }
  @travel_cost(stage, moves.shortest_route(stage.rig.piece(id), id, notch, @goals[id]))
}

pub inline fn Errand.travel_cost(self, stage: Stage, move: Move) -> F64 {
  ticks = move.ticks(stage.rig.piece(move.piece), stage.rig.theater.clutch_ticks)
  @prices.haste * @price(move, ticks)
}

pub inline fn Errand.price(self, move: Move, ticks: Int) -> F64 {
  @prices.ticks[move.piece] * F64(ticks)
}
