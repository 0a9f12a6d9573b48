// Puts the scenes and their changes on one clock.
import parallel
import ./change { Change, Objection, Planner }
import ./clutches { Cue }
import ./machine { Machine }
import ./order
import ./rig { Rig }
import ./stage { Stage }

// A scene, and the change that leads to it. The first scene's change takes no time.
pub data Act { change_start: Int, cues: List<Cue>, curtain: Objection?, scene_start: Int, end: Int }

// There's an act for each scene. Only `plan` can make a Show, so each one has been rehearsed.
pub type Show { pub readonly rig: read Rig, pub readonly acts: List<Act> }

pub type Problem = overlap(Int, Int) | stuck(order.Stuck)
pub data Unplayable { scene: Int, problem: Problem }

// A change depends only on the scenes at its ends, so the changes are shared among the cores, in
// about this many batches.
const batch_count = 128

pub fn plan(rig: Rig, effort: Int) -> Show {
  claim if succeeds { Show.rehearse returned _ }

  scenes = rig.theater.scenes
  for index in 0..scenes.size {
    if find_overlap(rig, index) is some(problem) { fail Unplayable { scene: index, problem } }
  }

  preferences = change.all_preferences(rig)
  var acts = List.filled(scenes.size, Act {
    change_start: 0,
    cues: [],
    curtain: none,
    scene_start: 0,
    end: 0,
  })

  acts.parallel_chunks(max(scenes.size.ceil_div(batch_count), 1), (first, edit batch) => {
    var planner = Planner(rig, preferences, effort)
    for offset, edit act in batch { act = plan_act(edit planner, rig, first + offset) }
  })

  var now = 0
  for edit act in acts {
    for edit cue in act.cues { cue.start += now }
    (act.change_start, act.scene_start, act.end) = (now, now + act.scene_start, now + act.end)
    now = act.end
  }

  show = Show { rig, acts }
  show.rehearse()
  show
}

// Returns an act as it would be if it began at tick 0.
fn plan_act(edit planner: Planner, rig: Rig, index: Int) -> Act {
  scene = rig.theater.scenes[index]
  Change { timetable, curtain } = planner.plan(
    Stage(rig, notches_before(rig, index)),
    scene,
  ) catch stuck {
    fail Unplayable { scene: index, problem: :stuck(stuck) }
  }

  ticks = timetable.ticks
  Act {
    change_start: 0,
    cues: take timetable.cues,
    curtain,
    scene_start: ticks,
    end: ticks + scene.hold,
  }
}

fn notches_before(rig: Rig, index: Int) -> [Int] { rig.theater.scenes[max(index - 1, 0)].notches }

// The scenes before this one have to be free of overlaps, since only what has moved is looked at.
fn find_overlap(rig: Rig, index: Int) -> Problem? {
  (before, notches) = (notches_before(rig, index), rig.theater.scenes[index].notches)
  stage = Stage(rig, notches)
  var is_clear = index > 0
  for id, notch in notches {
    if notch != before[id] and stage.is_blocked(id, stage.pose(id)) { is_clear = false }
  }

  if is_clear { return none }
  for id in 0..notches.size {
    if stage.blocker(id, stage.pose(id)) is some(other) { return :overlap(id, other.piece) }
  }

  none
}

// The show's ticks run from 0 to one less than this.
pub fn Show.ticks(self) -> Int { @acts[@acts.size - 1].end }

// Returns the position of the act that a tick is in.
pub fn Show.act_at(self, tick: Int) -> Int { @acts.partition_point(act => act.end <= tick) }

// Returns a machine for one act, with the scene before it on the stage.
pub fn Show.start(self, index: Int) -> Machine {
  // allow(slow-guard): the machine goes through an act's few cues anyway
  Machine(@rig, notches_before(@rig, index), @acts[index].cues)
}

// Runs the whole show. Only a bug in the planner can make it go wrong. Each act has to leave the
// machine just as the next one finds it, so they can be run side by side.
fn Show.rehearse(self) {
  parallel.each_index(@acts.size, index => {
    if not @is_sound(index) { panic("the plan breaks a rule, or doesn't set a scene") }
  })
}

// Whether an act waits for the one before, keeps the rules, and sets its scene in time.
fn Show.is_sound(self, index: Int) -> Bool {
  act = @acts[index]
  if index > 0 and act.cues.any(cue => cue.start < @acts[index - 1].end) { return false }
  var machine = @start(index)
  machine.run_to(act.scene_start) catch _ { return false }
  machine.has_set(@rig.theater.scenes[index].notches)
}

// Runs a machine that came from `Show.start`.
pub fn advance(edit machine: Machine, tick: Int) {
  machine.run_to(tick) catch _ { panic("the plan breaks a rule") }
}
