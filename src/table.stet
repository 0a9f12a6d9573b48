// A collision table: for each pose of a neighbor, a bit mask of the poses of a piece that it
// blocks.
//
// A mask is kept only from its first set bit to its last, and those two answer most questions. If
// both pieces travel along one axis, then all that matters is how far apart they are. So their
// table has just two rows, for a notch and a gap, which shift along with the neighbor.
part proofs/table

import ./bits
import ./moves { Move }
import ./theater { Piece }
import ./track { Track }

// The poses from `start` up to `end`.
pub data Poses { start: Int, end: Int }

pub spec fn has_pose(runs: [Poses], pose: Int) -> Bool {
  any run in runs { run.start <= pose < run.end }
}

data Row { first: i32, last: i32, first_word: Int }

// Further than any piece can go, so that an empty row needs no test of its own.
const far = 1 << 30
const empty_row = Row { first: far, last: -far, first_word: 0 }

pub type Table {
  lap: Int,                  // the piece's poses if it's a turntable, and otherwise far
  pub readonly slope: Int,   // the poses that a row shifts by for each of the neighbor's
  row_mask: Int,             // turns the neighbor's pose into its row
  is_one_run: Bool = false,  // whether the rows shift, and have no holes
  rows: List<Row> = [],
  words: List<u64> = [],
}
  claim (@slope == 0 and @row_mask == -1) or ((@slope == 1 or @slope == -1) and @row_mask == 1)
  claim every row in @rows { row.fits(@words.size) }

pub spec fn Table.row_count(self) -> Int { @rows.size }

// Starts the table of a piece on this track. It's to have a row for each of the neighbor's poses.
pub fn Table.new(track: Track) -> Table {
  claim result.slope == 0 and result.row_count() == 0

  Table { lap: if track.is_turntable { track.pose_count() } else { far }, slope: 0, row_mask: -1 }
}

// Makes a table from the poses that are blocked when the neighbor is at notch 0. They may be off
// the track, since a shift can bring them onto it.
pub fn Table.shifting(blocked: [Poses], slope: Int) -> Table {
  require slope == 1 or slope == -1
  claim result.shifts(blocked, slope)

  var table = Table { lap: far, slope, row_mask: 1 }
  table.add_row(blocked)
  next = blocked.map(run => Poses { start: run.start + 2 * slope, end: run.end + 2 * slope })
  table.add_row(blocked + next)
  row = table.rows[0]
  table.is_one_run = bits.next_clear(table.mask(row), 0) > row.last - row.first
  table
}

// The neighbor's gap blocks all that the notches on each side of it do.
pub spec fn Table.shifts(self, blocked: [Poses], slope: Int) -> Bool {
  every neighbor_pose: Int {
    every pose: Int {
      if has_pose(blocked, pose - 2 * slope * neighbor_pose.floor_div(2))
          or has_pose(blocked, pose - 2 * slope * (neighbor_pose + 1).floor_div(2)) {
        @marks(pose, neighbor_pose)
      }
    }
  }
}

// The runs may overlap, and be in any order. A gap takes up the space of both of its notches, so if
// a notch is blocked, the gaps beside it have to be too.
pub fn Table.add_row(edit self, blocked: [Poses]) {
  claim @slope == old @slope and @row_count() == (old self).row_count() + 1
  claim every index in 0..@row_count() {
    every pose: Int {
      if (old self).row_marks(index, pose)
          or (index == @row_count() - 1 and has_pose(blocked, pose)) {
        @row_marks(index, pose)
      }
    }
  }

  if blocked.is_empty() { return @rows.push(empty_row) }
  row = add_mask(edit @words, blocked)
  if @rows.last() is some(before) and @is_alike(before, row) {
    @words.truncate(row.first_word)
    @rows.push(before)
  } else {
    @rows.push(row)
  }
}

inline fn add_mask(edit words: List<u64>, blocked: [Poses]) -> Row {
  claim (old words).is_prefix_of(words)
    and result.first_word == (old words).size
    and result.fits(words.size)
  claim every pose: Int { not has_pose(blocked, pose) or result.has(words, pose) }

  var first = far, end = -far
  for run in blocked { (first, end) = (min(first, run.start), max(end, run.end)) }
  row = Row { first: i32(first), last: i32(end - 1), first_word: words.size }
  words.grow_by(bits.word_count(end - first), 0)
  fill_runs(edit words[row.first_word..], blocked, first)
  row
}

inline fn fill_runs(edit mask: [u64], runs: [Poses], first: Int) {
  claim mask.size == (old mask).size
  claim every at in 0..64 * mask.size { not has_pose(runs, first + at) or bits.is_set(mask, at) }

  for run in runs { bits.fill(edit mask, run.start - first, run.end - first) }
}

fn Table.is_alike(self, a: Row, b: Row) -> Bool {
  claim if result {
    every pose: Int { @row_has(a, pose) == @row_has(b, pose) }
  }

  a.first == b.first and a.last == b.last and @mask(a) == @mask(b)
}

// Bit 0 is for the row's first pose.
inline fn Table.mask(self, row: Row) -> [u64] {
  claim every pose in Int(row.first)..=row.last {
    bits.is_set(result, pose - row.first) == @row_has(row, pose)
  }

  if row.first > row.last { return @words[..0] }
  @words[row.first_word..row.first_word + bits.word_count(Int(row.last) - row.first + 1)]
}

pub fn Table.is_empty(self) -> Bool {
  claim if result {
    every index in 0..@row_count() {
      every pose: Int { not @row_marks(index, pose) }
    }
  }

  @words.is_empty()
}

// Returns the neighbor's table for the piece. Neither may be one that shifts.
pub fn Table.transposed(self, pose_count: Int, neighbor: Track) -> Table {
  claim result.slope == 0
  claim every pose in 0..pose_count {
    every index in 0..@row_count() { not @row_marks(index, pose) or result.row_marks(pose, index) }
  }

  var runs = @blocking_runs(pose_count)
  runs.sort_by_int(run => run.pose)
  var other = Table(neighbor), blocked = List<Poses>(), at = 0
  other.rows.reserve_exact(pose_count)
  for pose in 0..pose_count {
    invariant other.slope == 0 and other.row_count() == pose
    invariant 0 <= at <= runs.size and every later in at..runs.size { runs[later].pose >= pose }
    invariant every earlier in 0..at { runs[earlier].pose < pose }
    invariant every passed in 0..pose {
      every index in 0..@row_count() {
        not @row_marks(index, passed) or other.row_marks(passed, index)
      }
    }

    spec first = at
    blocked.clear()
    while at < runs.size and runs[at].pose == pose {
      invariant first <= at <= runs.size and blocked.size == at - first
      invariant every taken in first..at {
        runs[taken].pose == pose and blocked[taken - first] == runs[taken].rows
      }

      blocked.push(runs[at].rows)
      at += 1
    }

    other.add_row(blocked)
  }

  other
}

// Some rows in a run that all block one pose.
data Blocking { pose: Int, rows: Poses }

// Each of the piece's poses is blocked for runs of rows, which begin and end where a row differs
// from the one before.
fn Table.blocking_runs(self, pose_count: Int) -> List<Blocking> {
  claim every run in result { run.pose >= 0 }
  claim every pose in 0..pose_count {
    every index in 0..@row_count() {
      not @row_marks(index, pose) or is_in_run(result, pose, index)
    }
  }

  var runs = List<Blocking>(), since = List.filled(pose_count, 0)
  for index in 0..@rows.size + 1 {
    (row, before) = (@rows.get(index) else empty_row, @rows.get(index - 1) else empty_row)
    if row == before { continue }
    var start = Int(min(row.first, before.first))
    while start <= max(row.last, before.last) {
      invariant every pose in 0..pose_count {
        @is_noted(runs, since, pose, index + Int(pose < start))
      }

      var changed = @window(row, start) ^ @window(before, start)
      while changed != 0 {
        invariant every pose in 0..pose_count {
          @is_noted(
            runs,
            since,
            pose,
            index + Int(pose < start + 64 and not has_bit(changed, pose - start)),
          )
        }

        pose = start + bits.take_lowest(edit changed)
        rows = Poses { start: replace(edit since[pose], index), end: index }
        if @is_blocked(before, pose) { runs.push(Blocking { pose, rows }) }
      }

      start += 64
    }
  }

  runs
}

// Returns which of the 64 poses from one on a row blocks.
inline fn Table.window(self, row: Row, start: Int) -> u64 {
  claim every bit in 0..64 { has_bit(result, bit) == @row_has(row, start + bit) }

  bits.window(@mask(row), start - row.first) & bits.span(row.first - start, row.last + 1 - start)
}

inline fn Table.row(self, neighbor_pose: Int) -> Row { @rows[neighbor_pose & @row_mask] }
inline fn Table.shift(self, neighbor_pose: Int) -> Int { (neighbor_pose & ~1) * @slope }

// Whether the table says that the piece and its neighbor share a cell in these poses.
pub spec fn Table.marks(self, pose: Int, neighbor_pose: Int) -> Bool {
  if @slope == 0 { return @row_marks(neighbor_pose, pose) }
  @row_marks(neighbor_pose.floor_mod(2), pose - 2 * neighbor_pose.floor_div(2) * @slope)
}

pub spec fn Table.row_marks(self, index: Int, pose: Int) -> Bool {
  @rows.get(index) is some(row) and row.has(@words, pose)
}

spec fn Table.row_has(self, row: Row, pose: Int) -> Bool { row.has(@words, pose) }

spec fn Row.has(self, words: [u64], pose: Int) -> Bool {
  @first <= pose <= @last and bits.is_set(words, 64 * @first_word + pose - @first)
}

// What the shortcuts below rely on. A turntable's rows are within its circle, and start and end
// with a pose that's blocked.
pub spec fn Table.suits(self, piece: Piece) -> Bool {
  if piece.travel is :turn(notches) {
    @slope == 0 and @lap == 2 * notches and every row in @rows { @is_within_lap(row) }
  }
}

spec fn Table.is_within_lap(self, row: Row) -> Bool {
  row == empty_row
    or (0 <= row.first and row.last < @lap and @row_has(row, row.first) and @row_has(row, row.last))
}

pub fn Table.is_for(self, piece: Piece) -> Bool {
  claim result == @suits(piece)

  :turn(notches) = piece.travel else return true
  if @slope != 0 or @lap != 2 * notches { return false }
  for row in @rows {
    if row == empty_row { continue }
    if row.first < 0 or row.last >= @lap { return false }
    if not (@is_blocked(row, row.first) and @is_blocked(row, row.last)) { return false }
  }

  true
}

inline fn Table.is_blocked(self, row: Row, pose: Int) -> Bool {
  claim result == @row_has(row, pose)

  row.first <= pose <= row.last and bits.has(@words[row.first_word..], pose - row.first)
}

pub inline fn Table.collides(self, pose: Int, neighbor_pose: Int) -> Bool {
  claim result == @marks(pose, neighbor_pose)

  @is_blocked(@row(neighbor_pose), pose - @shift(neighbor_pose))
}

// Returns how many steps the piece could take in a move's direction before it hit the neighbor. If
// it never would, that's more than any track has.
pub inline fn Table.room(self, move: Move, neighbor_pose: Int) -> Int {
  // No step that it has room for would hit the neighbor.
  claim every piece: Piece {
    if @suits(piece) and 0 <= move.origin < piece.notch_count() {
      every step in 0..result { not @marks(move.pose_in(piece, step), neighbor_pose) }
    }
  }

  (row, origin) = (@row(neighbor_pose), moves.standing(move.origin) - @shift(neighbor_pose))
  (near, away) = if move.steps > 0 {
    (row.first - origin, row.last - origin)
  } else {
    (origin - row.last, origin - row.first)
  }

  if (near <= 0) & (away > 0) {
    if @is_one_run { return 0 }
    return if move.steps > 0 { @room_ahead(row, origin + 1) } else { @room_behind(row, origin - 1) }
  }

  (near + if near > 0 { 0 } else { @lap }) >> 1
}

fn Table.room_ahead(self, row: Row, gap: Int) -> Int {
  claim every pose in gap..gap + 2 * result { not @row_has(row, pose) }
  claim if row.first <= gap <= row.last and @row_has(row, row.last) { gap + 2 * result <= row.last }

  (row.first + bits.next_set(@mask(row), gap - row.first) - gap) >> 1
}

fn Table.room_behind(self, row: Row, gap: Int) -> Int {
  claim every pose in gap - 2 * result + 1..=gap { not @row_has(row, pose) }
  claim if row.first <= gap <= row.last and @row_has(row, row.first) {
    gap - 2 * result >= row.first
  }

  (gap - row.first - bits.last_set(@mask(row), gap - row.first + 1)) >> 1
}

pub inline fn Table.blocks(self, move: Move, neighbor_pose: Int) -> Bool {
  @room(move, neighbor_pose) < move.length()
}

// The neighbor is at a notch where it blocks a move. This returns how far it has to go in a
// direction to be clear of it, or none if it can't be.
pub inline fn Table.steps_aside(
  self,
  move: Move,
  neighbor: Piece,
  notch: Int,
  direction: Int,
) -> Int? {
  count = neighbor.notch_count()
  most = if neighbor.travel is :turn(_) {
    count - 1
  } else if direction > 0 {
    count - 1 - notch
  } else {
    notch
  }

  if not @is_one_run { return @search_aside(move, count, notch, direction, most) }

  (row, shift) = (@rows[0], @shift(moves.standing(notch)))
  (origin, target) = (moves.standing(move.origin), moves.standing(move.origin + move.steps))
  overlap = if direction == @slope {
    max(origin, target) - (row.first + shift)
  } else {
    row.last + shift - min(origin, target)
  }

  steps = (overlap + 1) >> 1
  if steps <= most { steps } else { none }
}

fn Table.search_aside(self, move: Move, count: Int, start: Int, direction: Int, most: Int) -> Int? {
  var notch = start
  for steps in 1..=most {
    notch += direction
    if notch == count { notch = 0 } else if notch < 0 { notch = count - 1 }
    if not @blocks(move, moves.standing(notch)) { return steps }
  }

  none
}

// Returns 1 if a move of the neighbor and one of the piece go the same way along one axis, -1 if
// they go opposite ways, and otherwise 0.
pub inline fn Table.drift(self, theirs: Move, ours: Move) -> Int {
  // While two pieces keep in step, it's only how far apart they are that matters.
  claim every pose: Int {
    every other: Int {
      if result > 0 {
        @marks(pose, other) == @marks(pose + 2 * ours.steps.sign(), other + 2 * theirs.steps.sign())
      }
    }
  }

  @slope * theirs.steps.sign() * ours.steps.sign()
}

// Returns the least lag at which `later`, a move of the piece, enters no gap until `earlier`, a
// move of the neighbor, has left all that collide with it. Returns none if their paths don't meet.
pub fn Table.clearance(self, earlier: Move, leader: Piece, later: Move, pace: Int) -> Int? {
  if not @is_one_run {
    var lag: Int? = none
    for step in 0..earlier.length() {
      room = @room(later, earlier.gap(leader, step))
      if room >= later.length() { continue }
      needed = (step + 1) * leader.pace - room * pace
      lag = max(needed, lag else needed)
    }

    return lag
  }

  // The leader's first step blocks the follower's from `near` to `away`, and each of its other
  // steps moves those along by `drift`.
  (row, shift) = (@rows[1], @shift(moves.standing(earlier.origin) + earlier.steps.sign()))
  gap = moves.standing(later.origin) + later.steps.sign() - shift
  (near, away) = if later.steps > 0 {
    ((row.first - gap) >> 1, (row.last - gap) >> 1)
  } else {
    ((gap - row.last) >> 1, (gap - row.first) >> 1)
  }

  drift = @drift(earlier, later)
  (low, high) = if drift > 0 {
    (-away, later.length() - 1 - near)
  } else {
    (near - later.length() + 1, away)
  }

  (first, last) = (max(low, 0), min(high, earlier.length() - 1))
  if first > last { return none }

  // The lag that a step needs can only peak at the last one, or where the follower first has room.
  peak = (-drift * near).clamp(first, last)
  max(
    (last + 1) * leader.pace - max(near + drift * last, 0) * pace,
    (peak + 1) * leader.pace - max(near + drift * peak, 0) * pace,
  )
}
