// Finds where each piece of scenery would best hide a secret move.
import ./box { Bounds }
import ./moves { Move }
import ./patch { Patch }
import ./rig { Rig, Sightline }
import ./screen { Notches }
import ./stage { Stage }

// Calls visit with each piece that could hide more of a move's first step, and its best notch.
// That's the one that hides most of the step, then most of the whole move, then the nearest.
// A cell counts once for each viewer who sees it.
pub fn each_best_notch(stage: Stage, move: Move, visit: fn(Int, Int)) {
  first_step = move.first_steps(1)
  (step, whole) = (Seen(stage, first_step), Seen(stage, move))
  for id in stage.rig.covers(move.piece) {
    if not step.can_be_lessened_by(id) { continue }

    // What a cover is hiding now would be seen once it had moved.
    best = if stage.rig.sightlines(move.piece).any(line => may_be_hiding(stage, line, id)) {
      best_notch(
        step.without(stage, first_step, id),
        whole.without(stage, move, id),
        id,
        stage.notch(id),
      )
    } else {
      best_notch(step, whole, id, stage.notch(id))
    }

    if best is some(score) and score.step < step.count { visit(id, score.notch) }
  }
}

inline fn may_be_hiding(stage: Stage, line: Sightline, cover: Int) -> Bool {
  stage.rig.shade(line, cover, stage.notch(cover)).bounds().shadow().meets(line.slab.bounds)
}

// What's seen of a move along one sightline. `place` is the box that it appears in.
data Glimpse { line: read Sightline, patch: Patch, count: Int, place: Bounds }

// What's seen of a move, along each sightline that any of it is.
data Seen { rig: read Rig, glimpses: List<Glimpse>, count: Int }

fn Seen.new(stage: Stage, move: Move) -> Seen {
  var seen = Seen { rig: stage.rig, glimpses: [], count: 0 }
  for line in stage.rig.sightlines(move.piece) { seen.add(line, stage.in_view(move, line)) }
  seen
}

// Returns what would be seen of the same move if a cover weren't there.
fn Seen.without(self, stage: Stage, move: Move, cover: Int) -> Seen {
  glimpses = @glimpses.filter(it => not may_be_hiding(stage, it.line, cover))
  var bare = Seen { rig: stage.rig, count: glimpses.sum(it => it.count), glimpses }
  for line in stage.rig.sightlines(move.piece) {
    if may_be_hiding(stage, line, cover) {
      bare.add(line, stage.in_view(move, line, without: cover))
    }
  }

  bare
}

inline fn Seen.add(edit self, line: Sightline, take patch: Patch) {
  from line

  count = patch.cell_count()
  if count == 0 { return }
  place = patch.tight_bounds().shifted(line.slab.right, line.slab.up)
  @glimpses.push(Glimpse { line, patch, count, place })
  @count += count
}

fn Seen.can_be_lessened_by(self, cover: Int) -> Bool {
  @glimpses.any(it => it.patch.is_partly_behind(@rig.all_shade(it.line, cover)))
}

// Returns how many of the cells would still be seen past a cover at a notch.
fn Seen.left(self, cover: Int, notch: Int) -> Int {
  var left = @count
  for it in @glimpses {
    if not it.place.meets(@rig.screen(it.line.viewer, cover).at_notch(notch).bounds().shadow()) {
      continue
    }

    left -= it.patch.count_behind(@rig.shade(it.line, cover, notch))
  }

  left
}

// Calls visit for each glimpse, with each of some notches at which a cover may be in front of it,
// and the most cells that it could hide there, by just its bounds.
inline fn Seen.each_hope(self, cover: Int, notches: Notches, visit: fn(Int, Int)) {
  for it in @glimpses {
    (theirs, place, count) = (@rig.screen(it.line.viewer, cover), it.place, it.count)
    theirs.each_bounds(theirs.notches_meeting(place).common(notches), (notch, bounds) => {
      both = place.common(bounds.shadow())
      if both.is_empty() { return }
      visit(
        notch,
        min((both.right - both.left) * (both.top - both.bottom) * (both.back - both.front), count),
      )
    })
  }
}

// Returns the notches at which a cover may be in line with any of the cells.
fn Seen.notches_meeting(self, cover: Int) -> Notches {
  var notches = screen.no_notches
  for it in @glimpses {
    notches = notches.hull(@rig.screen(it.line.viewer, cover).notches_meeting(it.place))
  }

  notches
}

// Returns those at which it may be in line with them all.
fn Seen.notches_around(self, cover: Int) -> Notches {
  var notches = Notches { start: 0, end: @rig.piece(cover).notch_count() }
  for it in @glimpses {
    notches = notches.common(@rig.screen(it.line.viewer, cover).notches_around(it.place))
  }

  notches
}

// `step` and `whole` count the cells that are still seen. The least score is the best.
data Score { step: Int, whole: Int, distance: Int, notch: Int }

Score is Ordered

// Returns none if no notch is in line with the step.
fn best_notch(step: Seen, whole: Seen, cover: Int, origin: Int) -> Score? {
  if nearest_to_hide_all(whole, cover, origin) is some(notch) {
    return Score { step: 0, whole: 0, distance: (notch - origin).abs(), notch }
  }

  // Once the most promising notch has been scored, few others can hope to beat it.
  notches = step.notches_meeting(cover)
  var hopes = List.filled_by(max(notches.end - notches.start, 0), index => {
    notch = notches.start + index
    Score { step: step.count, whole: whole.count, distance: (notch - origin).abs(), notch }
  })

  step.each_hope(cover, notches, (notch, hidden) => { hopes[notch - notches.start].step -= hidden })
  whole.each_hope(cover, notches, (notch, hidden) => {
    hopes[notch - notches.start].whole -= hidden
  })

  favorite = try hopes.min()
  var best = Score { ..favorite, step: Int.max_value() }
  improve(edit best, favorite, step, whole, cover)
  for hope in hopes {
    if hope < best and hope != favorite { improve(edit best, hope, step, whole, cover) }
  }

  best
}

fn improve(edit best: Score, hope: Score, step: Seen, whole: Seen, cover: Int) {
  score = Score { ..hope, step: step.left(cover, hope.notch) }
  if score < best {
    best = min(best, Score { ..score, whole: whole.left(cover, hope.notch) })
  }
}

// Of two that are as near, it returns the lower.
fn nearest_to_hide_all(seen: Seen, cover: Int, origin: Int) -> Int? {
  notches = seen.notches_around(cover)
  var below = min(origin, notches.end - 1), above = max(origin + 1, notches.start)
  while below >= notches.start or above < notches.end {
    is_below = above >= notches.end or (below >= notches.start and origin - below <= above - origin)
    notch = if is_below { below } else { above }
    if seen.left(cover, notch) == 0 { return notch }
    if is_below { below -= 1 } else { above += 1 }
  }

  none
}
