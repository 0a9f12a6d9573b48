// Puts the scenes and their changes on one clock.
import ./change { Change, Objection, Planner }
import ./clutches { Cue }
import ./machine { Machine }
import ./order
import ./rig { Rig }
import ./stage { Stage }
import ./theater { Scene }

// A scene, and the change that leads to it. The first scene's change takes no time.
pub data Act { change_start: Int, cues: List<Cue>, curtain: Objection?, scene_start: Int, end: Int }

// There's an act for each scene. Only `plan` can make a Show, so each one has been rehearsed.
pub type Show { pub readonly rig: read Rig, pub readonly acts: List<Act>, cues: List<Cue> }

pub type Problem = overlap(Int, Int) | stuck(order.Stuck)
pub data Unplayable { scene: Int, problem: Problem }

pub fn plan(rig: Rig, effort: Int) -> Show {
  claim if succeeds { Show.rehearse returned _ }

  scenes = rig.theater.scenes
  for index, scene in scenes {
    if find_overlap(rig, scene) is some(problem) { fail Unplayable { scene: index, problem } }
  }

  preferences = change.all_preferences(rig)
  var planner = Planner(rig, preferences, effort), acts = List<Act>(), now = 0
  for index, scene in scenes {
    previous = scenes[max(index - 1, 0)]
    Change { timetable, curtain } = planner.plan(Stage(rig, previous.notches), scene) catch stuck {
      fail Unplayable { scene: index, problem: :stuck(stuck) }
    }

    scene_start = now + timetable.ticks
    end = scene_start + scene.hold
    acts.push(Act { change_start: now, cues: timetable.cues_from(now), curtain, scene_start, end })
    now = end
  }

  show = Show { rig, cues: acts.flat_map(act => copy act.cues), acts }
  show.rehearse()
  show
}

fn find_overlap(rig: Rig, scene: Scene) -> Problem? {
  stage = Stage(rig, scene.notches)
  for id in 0..rig.piece_count() {
    if stage.blocker(id, stage.pose(id)) is some(other) { return :overlap(id, other.piece) }
  }

  none
}

// The show's ticks run from 0 to one less than this.
pub fn Show.ticks(self) -> Int { @acts[@acts.size - 1].end }

// Returns the position of the act that a tick is in.
pub fn Show.act_at(self, tick: Int) -> Int { @acts.partition_point(act => act.end <= tick) }

pub fn Show.start(self) -> Machine { Machine(@rig, @rig.theater.scenes[0].notches, @cues) }

// Runs the whole show. Only a bug in the planner can make it go wrong.
fn Show.rehearse(self) {
  var machine = @start()
  for index, act in @acts {
    for tick in [act.scene_start, act.end - 1] {
      advance(edit machine, tick)
      notches = List.filled_by(@rig.piece_count(), id => machine.notch(id))
      if not machine.is_still() or notches != @rig.theater.scenes[index].notches {
        panic("the plan doesn't set a scene")
      }
    }
  }
}

// Runs a machine that came from `Show.start`.
pub fn advance(edit machine: Machine, tick: Int) {
  machine.run_to(tick) catch _ { panic("the plan breaks a rule") }
}
