// Chooses secret pieces for the planner to treat as plain ones, behind the curtain.
//
// A mark changes the course of a search, so one that gives up might not have without it.
import ./theater { Theater }

// Each choice may take all of the planner's searches, and their number doubles with each secret.
// These are enough for four.
const most_choices = 14

// Returns ways to choose some of the pieces but not all, with the smallest first.
pub fn choices(secrets: [Int]) -> List<List<Int>> {
  var found = List<List<Int>>(), chosen = List<Int>(), next = 0
  while chosen.size + 1 < secrets.size {
    for id in secrets {
      if chosen.any(it => it >= id) { continue }
      found.push(copy chosen + [id])
      if found.size == most_choices { return found }
    }

    chosen = found[next]
    next += 1
  }

  found
}

pub fn without_marks(take described: Theater, chosen: [Int]) -> Theater {
  for id in chosen { described.pieces[id].is_secret = false }
  described
}
