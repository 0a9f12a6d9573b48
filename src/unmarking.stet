// The last hope for a change behind the curtain: the searches that it would get if some of its
// secret pieces weren't marked.
//
// A mark changes the course of a search, so one that gives up might not have without it. Trying
// them is what keeps rule 6 in NOTES.md.
import ./moves { Move }
import ./rig { Rig }
import ./rounds { Planner, Series }
import ./stage { Stage }
import ./theater { Scene, Theater }

// Each choice may take all of the planner's searches, and their number doubles with each secret.
// These are enough for four.
const most_choices = 14

// Whichever pieces an order was found for as secret, it's safe behind the curtain.
pub fn find_order(start: Stage, scene: Scene, effort: Int) -> List<Move>? {
  notches = start.poses.map(moves.notch_of)
  for chosen in choices(secrets_in_play(start, scene)) {
    // The covers, the preferences and all that a planner recalls depend on the marks.
    rig = Rig(without_marks(copy start.rig.theater, chosen)) catch _ {
      panic("a mark doesn't change a piece's shape")
    }

    (unmarked, preferences) = (Stage(rig, notches), rounds.all_preferences(rig))
    var planner = Planner(rig, preferences, effort)
    for series in Series.all.filter(it => it.depends_on_marks) {
      // Even a certain reason holds only for these marks and this series, so the rest are tried.
      return planner.first_order(unmarked, scene, series) catch _ { continue }
    }
  }

  none
}

// Returns the secret pieces that a search might move. The marks of the others make no difference.
pub fn secrets_in_play(start: Stage, scene: Scene) -> List<Int> {
  rig = start.rig
  secrets = List.filled_by(rig.piece_count(), id => id).filter(id => rig.piece(id).is_secret)
  var covers = Set<Int>()
  for id in secrets { covers.extend(rig.covers(id)) }
  secrets.filter(id => {
    start.notch(id) != scene.notches[id] or not rig.neighbors(id).is_empty() or covers.has(id)
  })
}

// Returns ways to choose some of the pieces but not all, with the smallest first. Choosing all is
// left out, as the second round has already searched behind the curtain as if there were no marks.
pub fn choices(secrets: [Int]) -> List<List<Int>> {
  var found = List<List<Int>>()
  for size in 1..secrets.size {
    if found.size >= most_choices { break }
    found.append(choices_of(size, secrets))
  }

  found.truncate(most_choices)
  found
}

// Returns each way to choose this many of the pieces.
fn choices_of(size: Int, pieces: [Int]) -> List<List<Int>> {
  if size == 0 { return [[]] }
  var all = List<List<Int>>()
  for at, first in pieces {
    for rest in choices_of(size - 1, pieces[at + 1..]) { all.push([first] + rest) }
  }

  all
}

pub fn without_marks(take described: Theater, chosen: [Int]) -> Theater {
  for id in chosen { described.pieces[id].is_secret = false }
  described
}
