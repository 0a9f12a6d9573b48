// Finds an order in which a scene change can be made, one move at a time.
//
// It settles the pieces one by one. Every move can be undone, so no choice for an earlier piece can
// make a later one impossible. If one piece has no way to its goal, neither has the whole change.
import random
import ./choices { Choices }
import ./dead_end
import ./errand { Errand, Prices }
import ./moves { Move }
import ./rig { Rig }
import ./search { Outcome, Search }
import ./stage { Stage }
import ./theater
import ./tidy

// `no_cover` and `no_way` are certain. After `gave_up`, there may still be a way. `no_cover` has
// the first viewer that the piece can't be hidden from.
pub type Cause = no_cover(Int) | no_way | gave_up
pub data Stuck { piece: Int, cause: Cause }

// How many arrangements a search may try, unless the maker says otherwise.
pub const usual_effort = 20_000

// The curtain stays as it is. `effort` limits each search.
pub fn find(
  edit search: Search,
  start: Stage,
  goals: [Int],
  effort: Int,
  preferences: Preferences,
) -> List<Move> {
  require goals[theater.curtain] == start.notch(theater.curtain)

  // A reason that's given as certain is true, and names a piece that the change has to move.
  claim if fails Stuck { piece: blamed, cause: :no_way } {
    dead_end.has_no_way(start, goals) and dead_end.has_to_move(start, goals, blamed)
  }

  claim if fails Stuck { piece: secret, cause: :no_cover(viewer) } {
    dead_end.cannot_hide(start, goals, secret, viewer)
  }

  claim if fails Stuck { cause: :gave_up, .. } { Search.run(effort: effort) returned :gave_up }

  var stage = copy start, sequence = List<Move>()
  var is_settled = List.filled(goals.size, false)
  for piece in preferences.pieces {
    route = moves.shortest_route(stage.rig.piece(piece), piece, stage.notch(piece), goals[piece])
    if route.steps != 0 {
      first = sequence.size
      if stage.allows(route) {
        sequence.push(route)
      } else {
        if first_without_cover(start, goals, piece) is some(viewer) {
          fail Stuck { piece, cause: :no_cover(viewer) }
        }

        errand = Errand { piece, goals, is_settled, prices: preferences.prices }
        match settle(edit search, edit stage, errand, effort, preferences.stride_prices) {
          :found(way) => sequence.append(way)
          :no_way => fail Stuck { piece: piece_to_blame(start, goals, piece), cause: :no_way }
          :gave_up => fail Stuck { piece, cause: :gave_up }
        }
      }

      for move in sequence[first..] { stage.make(move) }
    }

    is_settled[piece] = true
  }

  tidy.joined(start, sequence)
}

// The order to settle the pieces in, and the prices to search with. Where single steps give up, the
// search goes on by strides if it has prices for them.
pub data Preferences { pieces: List<Int>, prices: Prices, stride_prices: Prices? = none }

// Each variation after 0 shuffles the preferences, so that the planner may find another order.
pub fn Preferences.new(rig: Rig, variation: Int) -> Preferences {
  // At this price, removing an obstacle is progress even if the longest move has to be made twice.
  longest = rig.theater.pieces.map(piece => piece.notch_count() * piece.pace).max() else 0
  obstacle = 4.0 * F64(longest + 2 * rig.theater.clutch_ticks)
  var pieces = List.filled_by(rig.piece_count(), id => id)
  var prices = Prices { ticks: List.filled(pieces.size, 1.0), obstacle }
  if variation > 0 {
    var rng = random.new(variation)
    rng.shuffle(edit pieces)
    for edit price in prices.ticks { price += 2.0 * rng.float() }
    greed = rng.float().powi(3)
    prices.obstacle *= greed
    prices.haste = 1.0 + greed
  }

  Preferences { pieces, prices }
}

// Looks for moves that get a piece to its goal, when its shortest route isn't free. The stage is
// left as it was.
fn settle(
  edit search: Search,
  edit stage: Stage,
  errand: Errand,
  effort: Int,
  stride_prices: Prices?,
) -> Outcome {
  claim if result is :gave_up { Search.run(effort: effort) returned :gave_up }

  hinted = search.run(edit stage, errand, Choices.hinted(), effort)
  if hinted is :found(_) { return hinted }
  linked = dead_end.linked_pieces(stage, errand.piece)
  stepped = search.run(edit stage, errand, Choices.steps_of(linked), effort)
  if stepped is not :gave_up { return stepped }

  // The hints alone do best among many pieces, so they go first.
  prices = stride_prices else return :gave_up
  for pieces in [List<Int>(), linked] {
    outcome =
      search.run(edit stage, Errand { ..errand, prices }, Choices.strides_of(pieces), effort)
    if outcome is :found(_) { return outcome }
  }

  :gave_up
}

// Takes a piece that no arrangement gets to its goal. It may only have been moved aside for
// another, so this returns the first piece that's linked to it and has to move, itself included.
fn piece_to_blame(start: Stage, goals: [Int], stuck: Int) -> Int {
  claim dead_end.has_no_way(start, goals) and dead_end.has_to_move(start, goals, result)

  if not dead_end.is_stuck(start, goals, stuck) {
    panic("a search that has tried every arrangement has missed no way")
  }

  dead_end.linked_pieces(start, stuck).first_where(id => start.notch(id) != goals[id])
    else panic("pieces that are all at their goals aren't stuck")
}

// Returns the first viewer from whom nothing can hide a secret piece on its way to its goal.
fn first_without_cover(stage: Stage, goals: [Int], id: Int) -> Int? {
  claim if result is some(viewer) { dead_end.cannot_hide(stage, goals, id, viewer) }

  (piece, origin) = (stage.rig.piece(id), stage.notch(id))
  direct = Move { piece: id, origin, steps: goals[id] - origin }
  if not piece.is_secret or direct.steps == 0 { return none }
  for viewer in 0..stage.rig.theater.viewer_count() {
    if is_always_seen(stage, viewer, direct)
        and (piece.travel is not :turn(notches)
          or is_always_seen(stage, viewer, direct.other_way(notches))) {
      return viewer
    }
  }

  none
}

// Whether a secret move would be seen even if each cover could be at all of its notches at once.
fn is_always_seen(stage: Stage, viewer: Int, route: Move) -> Bool {
  claim if result { dead_end.is_beyond_hiding(stage.rig, viewer, route) }

  rig = stage.rig
  for line in rig.sightlines(route.piece) {
    if line.viewer != viewer { continue }
    var seen = stage.in_view(route, line)
    for cover in line.covers {
      if seen.is_empty() { break }
      seen.hide_behind(rig.all_shade(line, cover.piece))
    }

    spot = seen.any_spot() else continue
    if not dead_end.is_bare_spot(rig, viewer, route, spot) {
      panic("what's left of a patch is in no cover's shadow")
    }

    return true
  }

  false
}
