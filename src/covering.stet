// Finds where each piece of scenery would best hide a secret move.
import ./box { Bounds }
import ./moves { Move }
import ./patch { Patch }
import ./screen { Screen }
import ./stage { Stage }

// Calls visit with each piece that could hide more of a move's first step, and its best notch.
// That's the one that hides most of the step, then most of the whole move, then the nearest.
pub fn each_best_notch(stage: Stage, move: Move, visit: fn(Int, Int)) {
  first_step = move.first_steps(1)
  (step, whole) = (Seen(stage.in_view(first_step)), Seen(stage.in_view(move)))
  for cover in stage.rig.covers(move.piece) {
    (id, screen) = (cover.piece, stage.rig.screen(cover.piece))
    if not step.patch.is_partly_behind(stage.rig.all_shade(id)) { continue }

    // What a cover is hiding now would be seen once it had moved.
    best = if stage.is_in_line(cover) {
      (bare_step, bare_whole) =
        (stage.in_view(first_step, without: id), stage.in_view(move, without: id))
      best_notch(Seen(bare_step), Seen(bare_whole), screen, stage.notch(id))
    } else {
      best_notch(step, whole, screen, stage.notch(id))
    }

    if best is some(score) and score.step < step.count { visit(id, score.notch) }
  }
}

data Seen { patch: Patch, count: Int, bounds: Bounds }

fn Seen.new(take patch: Patch) -> Seen {
  Seen { count: patch.cell_count(), bounds: patch.tight_bounds(), patch }
}

// Returns no more than the cells that would still be seen past anything within these bounds.
fn Seen.least_left(self, cover: Bounds) -> Int {
  both = @bounds.common(cover.shadow())
  if both.is_empty() { return @count }
  max(@count - (both.right - both.left) * (both.top - both.bottom) * (both.back - both.front), 0)
}

// `step` and `whole` count the cells that are still seen. The least score is the best.
data Score { step: Int, whole: Int, distance: Int, notch: Int }

Score is Ordered

// Returns none if no notch is in line with the step.
fn best_notch(step: Seen, whole: Seen, cover: Screen, origin: Int) -> Score? {
  if nearest_to_hide_all(whole, cover, origin) is some(notch) {
    return Score { step: 0, whole: 0, distance: (notch - origin).abs(), notch }
  }

  // Once the most promising notch has been scored, few others can hope to beat it.
  notches = cover.notches_meeting(step.bounds)
  hopes = List.filled_by(max(notches.end - notches.start, 0), index => {
    notch = notches.start + index
    bounds = cover.at_notch(notch).bounds()
    Score {
      step: step.least_left(bounds),
      whole: whole.least_left(bounds),
      distance: (notch - origin).abs(),
      notch,
    }
  })

  favorite = try hopes.min()
  var best = Score { ..favorite, step: Int.max_value() }
  improve(edit best, favorite, step, whole, cover)
  for hope in hopes {
    if hope < best and hope != favorite { improve(edit best, hope, step, whole, cover) }
  }

  best
}

fn improve(edit best: Score, hope: Score, step: Seen, whole: Seen, cover: Screen) {
  standing = cover.at_notch(hope.notch)
  score = Score { ..hope, step: step.count - step.patch.count_behind(standing) }
  if score < best {
    best = min(best, Score { ..score, whole: whole.count - whole.patch.count_behind(standing) })
  }
}

// Of two that are as near, it returns the lower.
fn nearest_to_hide_all(seen: Seen, cover: Screen, origin: Int) -> Int? {
  notches = cover.notches_around(seen.bounds)
  var below = min(origin, notches.end - 1), above = max(origin + 1, notches.start)
  while below >= notches.start or above < notches.end {
    is_below = above >= notches.end or (below >= notches.start and origin - below <= above - origin)
    notch = if is_below { below } else { above }
    if seen.patch.count_behind(cover.at_notch(notch)) == seen.count { return notch }
    if is_below { below -= 1 } else { above += 1 }
  }

  none
}
