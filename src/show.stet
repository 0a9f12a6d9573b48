// Puts the scenes and their changes on one clock.
import parallel
import ./change { Change }
import ./clutches { Cue }
import ./machine { Machine }
import ./order
import ./rig { Rig }
import ./rounds { Objection, Planner }
import ./rules { Plot }
import ./stage { Stage }
import ./theater { Scene }

// A scene, and the change that leads to it. The first scene's change takes no time.
pub data Act { change_start: Int, cues: List<Cue>, curtain: Objection?, scene_start: Int, end: Int }

pub type Show { pub readonly rig: read Rig, pub readonly acts: List<Act> }
  // There's an act for each scene, and each keeps the rules at every tick.
  claim @acts.size == @rig.theater.scenes.size
  claim every index in 0..@acts.size { keeps_rules(@rig, @acts, index) }

spec fn keeps_rules(rig: Rig, acts: [Act], index: Int) -> Bool {
  act = acts.get(index) else return false
  scene = rig.theater.scenes.get(index) else return false
  before = rig.theater.scenes.get(max(index - 1, 0)) else return false
  plot = Plot { rig, notches: before.notches, cues: act.cues }
  plot.keeps_rules()
    and plot.has_set(scene.notches, act.scene_start)
    and act.keeps_time(acts.get(index - 1)?.end else 0, scene)
}

// An act begins when the scene before it has been held, and holds its own for as long as was asked.
// Unless it gives a reason for the curtain, it leaves that alone, and is as quick as was asked.
spec fn Act.keeps_time(self, start: Int, scene: Scene) -> Bool {
  start == @change_start <= @scene_start
    and (every cue in @cues { cue.start >= start })
    and @end == @scene_start + scene.hold
    and if @curtain is none {
      (every cue in @cues { cue.move.piece != theater.curtain })
        and (scene.limit is not some(limit) or @scene_start - start <= limit)
    }
}

pub type Problem = overlap(Int, Int) | stuck(order.Stuck)
pub data Unplayable { scene: Int, problem: Problem }

// A change depends only on the scenes at its ends, so the changes are shared among the cores, in
// about this many batches.
const batch_count = 128

pub fn plan(rig: Rig, effort: Int) -> Show {
  claim if succeeds { identical(result.rig, rig) }

  scenes = rig.theater.scenes
  for index in 0..scenes.size {
    invariant every passed in 0..index { is_uncrowded(rig, passed) }

    if find_overlap(rig, index) is some(problem) { fail Unplayable { scene: index, problem } }
  }

  preferences = rounds.all_preferences(rig)
  var acts = List.filled(scenes.size, Act {
    change_start: 0,
    cues: [],
    curtain: none,
    scene_start: 0,
    end: 0,
  })

  acts.parallel_chunks(max(scenes.size.ceil_div(batch_count), 1), (first, edit batch) => {
    var planner = Planner(rig, preferences, effort)
    for offset, edit act in batch { act = plan_act(edit planner, rig, first + offset) }
  })

  var now = 0
  for edit act in acts {
    for edit cue in act.cues { cue.start += now }
    (act.change_start, act.scene_start, act.end) = (now, now + act.scene_start, now + act.end)
    now = act.end
  }

  rehearse(rig, acts)
  Show { rig, acts }
}

// Returns an act as it would be if it began at tick 0.
fn plan_act(edit planner: Planner, rig: Rig, index: Int) -> Act {
  scene = rig.theater.scenes[index]
  Change { timetable, curtain } = change.plan(
    edit planner,
    Stage(rig, notches_before(rig, index)),
    scene,
  ) catch stuck {
    fail Unplayable { scene: index, problem: :stuck(stuck) }
  }

  ticks = timetable.ticks
  Act {
    change_start: 0,
    cues: take timetable.cues,
    curtain,
    scene_start: ticks,
    end: ticks + scene.hold,
  }
}

fn notches_before(rig: Rig, index: Int) -> [Int] { rig.theater.scenes[max(index - 1, 0)].notches }

// The scenes before this one have to be free of overlaps, since only what has moved is looked at.
fn find_overlap(rig: Rig, index: Int) -> Problem? {
  claim if result is none and (index == 0 or is_uncrowded(rig, index - 1)) {
    is_uncrowded(rig, index)
  }

  // The two pieces that it names do overlap, as their table has it.
  claim result is none
    or (result is some(:overlap(a, b)) and are_marked(rig, rig.theater.scenes[index].notches, a, b))

  (before, notches) = (notches_before(rig, index), rig.theater.scenes[index].notches)
  stage = Stage(rig, notches)
  var is_clear = index > 0
  for id, notch in notches {
    invariant if is_clear {
      index > 0 and every passed in 0..id {
        notches[passed] == before.get(passed) or rules.is_clear(rig, stage.poses, passed)
      }
    }

    if notch != before[id] and not stage.has_room(id) { is_clear = false }
  }

  if is_clear { return none }
  for id in 0..notches.size {
    invariant every passed in 0..id { rules.is_clear(rig, stage.poses, passed) }

    if stage.blocker(id, stage.pose(id)) is some(other) { return :overlap(id, other.piece) }
    proof rules.clear_by_tables(rig, stage.poses, id)
  }

  none
}

spec fn is_uncrowded(rig: Rig, index: Int) -> Bool {
  rig.theater.scenes.get(index) is some(scene) and rules.is_uncrowded(rig, scene.notches)
}

spec fn are_marked(rig: Rig, notches: [Int], a: Int, b: Int) -> Bool {
  (some(ours), some(theirs)) = (notches.get(a), notches.get(b)) else return false
  any it in rig.neighbors_of(a) { it.piece == b and it.table.marks(2 * ours, 2 * theirs) }
}

// The show's ticks run from 0 to one less than this.
pub fn Show.ticks(self) -> Int { @acts[@acts.size - 1].end }

// Returns the position of the act that a tick is in.
pub fn Show.act_at(self, tick: Int) -> Int { @acts.partition_point(act => act.end <= tick) }

// Returns a machine for one act, with the scene before it on the stage.
pub fn Show.start(self, index: Int) -> Machine { start_act(@rig, @acts[index], index) }

fn start_act(rig: Rig, act: Act, index: Int) -> Machine {
  // allow(slow-guard): the machine goes through an act's few cues anyway
  Machine(rig, notches_before(rig, index), act.cues)
}

// Runs the whole show. Only a bug in the planner can make it go wrong. Each act has to leave the
// machine just as the next one finds it, so they can be run side by side.
fn rehearse(rig: Rig, acts: [Act]) {
  proved require every index in 0..acts.size { is_uncrowded(rig, index) }
  claim every index in 0..acts.size { keeps_rules(rig, acts, index) }

  parallel.each_index(acts.size, index => {
    if not is_sound(rig, acts, index) { panic("the plan breaks a rule, or doesn't set a scene") }
  })
}

// Whether an act waits for the one before, keeps the rules, and sets its scene in time.
fn is_sound(rig: Rig, acts: [Act], index: Int) -> Bool {
  claim if result and is_uncrowded(rig, max(index - 1, 0)) { keeps_rules(rig, acts, index) }

  (act, scene) = (acts[index], rig.theater.scenes[index])
  if not act.is_on_time(acts.get(index - 1)?.end else 0, scene) { return false }
  var machine = start_act(rig, act, index)
  machine.run_to(act.scene_start) catch _ { return false }
  machine.has_set(scene.notches)
}

fn Act.is_on_time(self, start: Int, scene: Scene) -> Bool {
  claim result == @keeps_time(start, scene)

  if @change_start != start or @cues.any(cue => cue.start < start) { return false }
  if @scene_start < start or @end - @scene_start != scene.hold { return false }
  if @curtain is not none { return true }
  is_too_slow = scene.limit is some(limit) and @scene_start - start > limit
  not is_too_slow and not @cues.any(cue => cue.move.piece == theater.curtain)
}

// Runs a machine that came from `Show.start`.
pub fn advance(edit machine: Machine, tick: Int) {
  machine.run_to(tick) catch _ { panic("the plan breaks a rule") }
}
