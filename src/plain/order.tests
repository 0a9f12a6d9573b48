// Finds an order in which a scene change can be made, one move at a time.
//
// It settles the pieces one by one. Every move can be undone, so no choice for an earlier piece can
// make a later one impossible. If one piece has no way to its goal, neither has the whole change.
import random
import /src/moves { Move }
import ./rig { Rig }
import ./search { Errand, Prices }
import ./stage { Stage }
import /src/order { Stuck }
import /src/rounds { Round }
import /src/theater
import ./tidy

// The curtain stays as it is. `effort` limits each search, and each variation after 0 shuffles the
// planner's preferences, so that it may find another order.
pub fn find(start: Stage, goals: [Int], effort: Int, round: Round, variation: Int) -> List<Move> {
  require goals[theater.curtain] == start.notch(theater.curtain)

  (pieces, prices) = preferences(start.rig, round, variation)
  var stage = copy start, sequence = List<Move>()
  var is_settled = List.filled(pieces.size, false)
  for piece in pieces {
    way = settle(
      edit stage,
      Errand { piece, goals, is_settled, prices },
      effort,
      round,
    ) catch stuck {
      if stuck.cause is not :no_way { fail stuck }
      movers = linked_pieces(start, piece).filter(id => start.notch(id) != goals[id])
      fail Stuck { ..stuck, piece: movers[0] }
    }

    for move in way {
      stage.make(move)
      sequence.push(move)
    }

    is_settled[piece] = true
  }

  tidy.joined(start, sequence)
}

// Returns the order to settle the pieces in, and the prices to search with.
fn preferences(rig: Rig, round: Round, variation: Int) -> (List<Int>, Prices) {
  // At this price, removing an obstacle is progress even if the longest move has to be made twice.
  longest = rig.theater.pieces.map(piece => piece.notch_count() * piece.pace).max() else 0
  obstacle = 4.0 * F64(longest + 2 * rig.theater.clutch_ticks)
  var pieces = List.filled_by(rig.piece_count(), id => id)
  var prices = Prices { ticks: List.filled(pieces.size, 1.0), obstacle }
  if variation > 0 {
    var rng = random.new(variation)
    rng.shuffle(edit pieces)
    for edit price in prices.ticks { price += 2.0 * rng.float() }
    greed = rng.float().powi(3)
    prices.obstacle *= greed
    prices.haste = 1.0 + greed
  }

  // Secret pieces had better go first, while their covers are free to stay wherever they're needed.
  (pieces.sorted_by(id => round is :first and not rig.piece(id).is_secret), prices)
}

// Returns the moves that get a piece to its goal. The stage is left as it was.
fn settle(edit stage: Stage, errand: Errand, effort: Int, round: Round) -> List<Move> {
  piece = errand.piece
  routes = stage.routes(piece, errand.goals[piece])
  shortest = routes.first() else return []
  if stage.allows(shortest) { return [shortest] }
  for viewer in stage.rig.viewers() {
    if routes.all(route => is_beyond_hiding(stage, viewer, route)) {
      fail Stuck { piece, cause: :no_cover(viewer) }
    }
  }

  if search.run(edit stage, errand, :hinted, effort) is :found(sequence) { return sequence }

  linked = linked_pieces(stage, piece)
  match search.run(edit stage, errand, :steps_of(linked), effort) {
    :found(sequence) => return sequence
    :no_way => fail Stuck { piece, cause: :no_way }
    :gave_up => if round is :first { fail Stuck { piece, cause: :gave_up } }
  }

  prices = Prices { ticks: errand.prices.ticks.map(_ => 0.0), obstacle: 1.0, stray: 1.0 }
  for choices in [search.Choices.strides_of([]), :strides_of(linked)] {
    if search.run(edit stage, Errand { ..errand, prices }, choices, effort) is :found(sequence) {
      return sequence
    }
  }

  fail Stuck { piece, cause: :gave_up }
}

// Whether a secret move would be seen even if each cover could be at all of its notches at once.
fn is_beyond_hiding(stage: Stage, viewer: Int, route: Move) -> Bool {
  rig = stage.rig
  if not rig.piece(route.piece).is_secret { return false }
  var seen = stage.in_view(viewer, route.piece, rig.sweep(route))
  for cover in rig.covers(route.piece) { seen.hide_behind(rig.all_shade(viewer, cover)) }
  not seen.is_empty()
}

// Returns a piece, all that could block or hide it, all that could block or hide those, and so on.
// Moving any other piece can't help it.
fn linked_pieces(stage: Stage, piece: Int) -> List<Int> {
  rig = stage.rig
  var linked = Set.of([piece]), unvisited: List<Int> = [piece]
  while unvisited.pop() is some(id) {
    var others = rig.neighbors(id).map(neighbor => neighbor.piece)
    if not stage.is_curtain_closed() { others.extend(rig.covers(id)) }
    for other in others {
      if linked.has(other) or rig.piece(other).travel is :fixed { continue }
      linked.add(other)
      unvisited.push(other)
    }
  }

  linked.keys()
}
