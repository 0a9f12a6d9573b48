// Makes rounds of searches, each of which looks for an order several times with other preferences.
// change.stet says which rounds a change gets.
import ./curtain
import ./dead_end
import ./errand { Prices }
import ./moves { Move }
import ./order { Preferences, Stuck }
import ./rig { Rig }
import ./schedule { Jobs, Timetable }
import ./search { Search }
import ./stage { Stage }
import ./theater { Scene }

// How many orders are tried in each round.
pub const variations = 16

// The second round is for a change that the first has failed on. It finds every order that the
// first would if no piece were secret, unless that would let one be seen.
pub type Round = first | second

// This is all that the rounds differ in.
pub fn Round.preferences(self, rig: Rig, variation: Int) -> Preferences {
  var chosen = Preferences(rig, variation)
  match self {
    // Secret pieces had better go first, while their covers are free to stay where they're needed.
    :first => chosen.pieces.sort_by(id => not rig.piece(id).is_secret)

    // They take their turn with the rest, and where single steps give up, any way will do.
    :second => chosen.stride_prices = Prices.unhurried(rig.piece_count())
  }

  chosen
}

// Returns the preferences that each order is found with, by round and variation.
pub fn all_preferences(rig: Rig) -> List<List<Preferences>> {
  Round.all.map(round => List.filled_by(variations, it => round.preferences(rig, it)))
}

// One of these plans many changes for one rig. Nothing that it keeps from one can affect the next.
pub type Planner { preferences: [List<Preferences>], pub readonly effort: Int, search: Search }

pub fn Planner.new(rig: Rig, preferences: [List<Preferences>], effort: Int) -> Planner {
  Planner { preferences, effort, search: Search(rig.piece_count()) }
}

// Why there's no acceptable open change. `too_slow` has the ticks of the quickest that was found.
pub type Objection = stuck(Stuck) | too_slow(Int)

// A refusal keeps an order that was safe but too slow, if there was one.
pub type Attempt = accepted(Timetable) | refused(Objection, List<Move>?)

pub spec fn is_in_time(timetable: Timetable, scene: Scene) -> Bool {
  scene.limit is not some(limit) or timetable.ticks <= limit
}

// A search that gave up proves nothing, and the maker is told as much.
pub spec fn is_upheld(objection: Objection, start: Stage, scene: Scene) -> Bool {
  match objection {
    :too_slow(ticks) => scene.limit is some(limit) and ticks > limit
    :stuck(Stuck { piece, cause: :no_cover(viewer) }) =>
      dead_end.cannot_hide(start, scene.notches, piece, viewer)
    :stuck(Stuck { piece, cause: :no_way }) => dead_end.has_no_way(start, scene.notches)
      and dead_end.has_to_move(start, scene.notches, piece)
    :stuck(Stuck { cause: :gave_up, .. }) => true
  }
}

// Looks for an open change that's in time.
pub fn Planner.try_round(edit self, start: Stage, scene: Scene, round: Round) -> Attempt {
  claim if result is :accepted(timetable) { is_in_time(timetable, scene) }
  claim if result is :refused(why, _) { is_upheld(why, start, scene) }

  // It refuses no timetable that it has found to be in time.
  claim if result is :refused(_, _) {
    every Jobs.fit returned found { found is not some(it) or not is_in_time(it, scene) }
  }

  // The first search is given all of the effort.
  claim before order.find(_, _, _, effort, _) { order.find.calls.size > 0 or effort == old @effort }

  // Short of a certain reason, it tries every variation. It gives up only if they all did.
  claim if result is :refused(:too_slow(_) | :stuck(Stuck { cause: :gave_up, .. }), _) {
    order.find.calls.size == variations
  }

  claim if result is :refused(:stuck(Stuck { cause: :gave_up, .. }), _) {
    order.find never returned _
  }

  limit = scene.limit else Int.max_value()
  var objection: Objection? = none, slow_order: List<Move>? = none, tried = List<List<Move>>()
  for variation in 0..variations {
    invariant objection is some(:too_slow(_)) or (tried.is_empty() and not order.find returned _)

    sequence = @find(start, scene.notches, round, variation) catch stuck {
      if stuck.cause is not :gave_up { return :refused(:stuck(stuck), none) }
      objection = objection else :stuck(stuck)
      continue
    }

    if tried.has(sequence) { continue }
    jobs = Jobs(start, sequence)
    first = jobs.first_fit()
    ticks = first.ticks
    if ticks <= limit { return :accepted(first) }
    if jobs.fit(limit, @share(variation)) is some(timetable) { return :accepted(timetable) }
    if objection is not some(:too_slow(quickest)) or ticks < quickest {
      objection = :too_slow(ticks)
      slow_order = sequence
    }

    tried.push(sequence)
  }

  :refused(objection else panic("the first variation is accepted or objected to"), slow_order)
}

// The searches that are made when any order will do, however slow. In change.stet's list, they're
// steps 1 and 2, step 3 and step 4. The last goes the same way whichever pieces are marked secret.
pub table Series | is_hidden: Bool | rounds: [Round] | variation_count: Int
    | depends_on_marks: Bool {
  in_view      | false | [:first, :second] | variations | true
  first_hidden | true  | [:first]          | 1          | true
  later_hidden | true  | [:second]         | variations | false
}

// Returns the first order that a series finds. It fails at the first certain reason, or else with
// the first search that gave up.
pub fn Planner.first_order(edit self, start: Stage, scene: Scene, series: Series) -> List<Move> {
  stage = if series.is_hidden { curtain.closed(start) } else { copy start }
  var goals = copy scene.notches, first_stuck: Stuck? = none
  goals[theater.curtain] = stage.notch(theater.curtain)
  for round in series.rounds {
    for variation in 0..series.variation_count {
      return @find(stage, goals, round, variation) catch stuck {
        if stuck.cause is not :gave_up { fail stuck }
        first_stuck = first_stuck else stuck
        continue
      }
    }
  }

  fail first_stuck else panic("a series has at least one search")
}

// The later variations share as much effort as the first has to itself.
fn Planner.share(self, variation: Int) -> Int {
  if variation == 0 { @effort } else { @effort.ceil_div(variations) }
}

inline fn Planner.find(
  edit self,
  start: Stage,
  goals: [Int],
  round: Round,
  variation: Int,
) -> List<Move> {
  order.find(edit @search, start, goals, @share(variation), @preferences[Int(round)][variation])
}
