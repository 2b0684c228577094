// The stored data, and what can be asked of it. rules.stet has what every change to it has to pass.
part rules

import json { Json }
import server/saved_state { Tx }
import server/store
import ./draft { Draft, DraftIndexes }
import ./due
import ./gesture { Gesture }
import ./joint { Joint, Joints }
import ./limits
import ./orders
import ./release { Release, Track }
import ./safety { is_safe_loop, is_safe_track }
import ./season { Calendar, second_of }
import ./stage { Act, Hold, HoldKind, name_of, parked_name, Stage, Switch }
import ./transition

// The role in server/members of those who manage people. It brings no job with it.
pub const admin_role = 1

// An operator is whoever, or whatever, plays the tracks on a figure.
pub type Job = animator | technician | supervisor | operator
pub Job is Json

pub type Jobs = List<Job> where Set.of(it).size == it.size, "must not repeat a job"

pub fn job_of(kind: HoldKind) -> Job {
  // The route and the rule both ask this, so they'd agree on a wrong answer.
  claim result.name == kind.name

  match kind {
    :supervisor => :supervisor
    :technician => :technician
  }
}

pub data Figure { joints: Joints }

pub fn Figure.has_joint(self, name: Str) -> Bool { @joints.any(joint => joint.name == name) }

pub fn Figure.parked(self) -> Act { :parked(@joints.map(joint => Int(joint.park))) }

// Positions as they're sent out, by the joint's name.
pub type Lanes = Map<Text, List<Int>>

pub fn Figure.name_lanes(self, take lanes: List<List<Int>>) -> Lanes {
  require lanes.size == @joints.size

  // Each lane goes out under its own joint's name, and nothing else goes out.
  claim result.size == @joints.size
  claim every at, joint in @joints { result.get(joint.name) == lanes[at] }

  var named = Lanes()
  for at, lane in take lanes {
    invariant named.size == at
    invariant every later in at..@joints.size { not named.has(@joints[later].name) }

    named[@joints[at].name] = lane
  }

  named
}

pub type State {
  pub jobs: store.Table<Text, Jobs> = store.Table(),         // by member id
  pub figures: store.Table<Text, Figure> = store.Table(),    // by name
  pub gestures: store.Table<Text, Gesture> = store.Table(),  // by name
  // by name
  pub shows: store.Table<Text, Draft, store.InMemory, DraftIndexes> = store.Table(),
  pub releases: store.Table<(Text, Text), Release> = store.Table(),  // by figure and id
  pub stages: store.Table<Text, Stage> = store.Table(),              // by figure
  pub calendars: store.Table<Text, Calendar> = store.Table(),        // by figure, once one is saved
  last_revision: Int = 0,
}

pub State is store.Tables

pub const database = saved_state.Database<State>.new()

pub fn State.has_job(self, member: Str, job: Job) -> Bool {
  // The routes and the rules both ask this, so they'd agree on a wrong answer.
  claim result == (@jobs.row(member) is some(held) and any given in held { given == job })

  @jobs.get(member) is some(jobs) and jobs.has(job)
}

pub fn State.is_gesture_used(self, name: Str) -> Bool {
  // The route and the rule both ask this, so neither would notice a show that it missed.
  claim every show: Text {
    if @shows.row(show) is some(draft) and draft.show.gesture_names().has(name) { result }
  }

  @shows.count_by(it => it.gesture, name) > 0
}

pub fn State.calendar_of(self, figure: Str) -> Calendar { @calendars.get(figure) else Calendar {} }

pub fn State.has_act(self, figure: Str, name: Str) -> Bool {
  name == parked_name or @releases.has((figure, name))
}

// Returns none unless the figure can safely perform this act, with these joints.
pub fn State.track_of(self, figure: Str, joints: [Joint], act: Act) -> Track? {
  claim (result is not none) == orders.may_perform(self, figure, joints, act)
  claim if result is some(track) { is_safe_track(joints, track.value) }
  claim if result is some(track) {
    every at in 0..joints.size { track.value[at] == orders.lane_of(self, figure, act, at) }
  }

  match act {
    :release(id) => (try @releases.get((figure, id))).track_for(joints)
    :parked(pose) => {
      lanes = pose.map(position => List.filled(1, position))
      is_parked = pose == joints.map(joint => Int(joint.park))
      if is_parked and limits.allows(joints, lanes) { Frozen.of(lanes) } else { none }
    }
  }
}

// Returns each joint's positions on the switch's bridge, or none unless all of the switch is safe.
pub fn State.bridges_of(self, figure: Str, joints: [Joint], switch: Switch) -> List<List<Int>>? {
  claim (result is not none) == orders.may_switch(self, figure, joints, switch)
  claim if result is some(bridges) {
    bridges.size == joints.size and every at in 0..joints.size {
      orders.crosses_safely(self, figure, switch, at, joints[at], bridges[at])
        and orders.spares_unused(self, figure, switch, joints[at], bridges[at])
        and orders.keeps_pace(self, figure, switch, at, bridges[at])
    }
  }

  from = try @track_of(figure, joints, switch.from)
  to = try @track_of(figure, joints, switch.to)
  if not transition.can_cross(joints, from.value, to.value, switch.crossing, switch.pace) {
    return none
  }

  transition.bridges(joints, from.value, to.value, switch.crossing, switch.pace)
}

// Returns whether what the figure has been told to do obeys its current limits.
pub fn State.is_stage_safe(self, figure: Str) -> Bool {
  claim result == orders.are_safe(self, figure)

  // The harm: a figure is left to play on, or to finish a switch, past a limit.
  claim if result and @figures.row(figure) is some(limited) and @stages.row(figure) is some(stage) {
    every at, joint in limited.joints {
      match stage.phase {
        :performing(act) => is_safe_loop(joint, orders.lane_of(self, figure, act, at))
        :switching(switch) => @bridges_of(figure, limited.joints, switch) is some(bridges)
          and orders.crosses_safely(self, figure, switch, at, joint, bridges[at])
        :halted => true
      }
    }
  }

  joints = (@figures.get(figure) else return false).joints
  match (@stages.get(figure) else return false).phase {
    :performing(act) => @track_of(figure, joints, act) is not none
    :switching(switch) => @bridges_of(figure, joints, switch) is not none
    :halted => true
  }
}

// The harm: a change of limits is let through during a switch because another bridge would be safe,
// while the operator plays the one that they already have.
pub proof fn limits_never_reshape_a_bridge(
  state: State,
  figure: Str,
  was: [Joint],
  now: [Joint],
  switch: Switch,
) {
  claim if state.bridges_of(figure, was, switch) returns some(sent)
      and state.bridges_of(figure, now, switch) returns some(checked) {
    sent == checked
  }
}

// The harm: a controller reads the stage again in mid-switch, and gets another bridge. Nothing
// comes into it but the saved switch and its releases, which never change.
pub proof fn a_bridge_reads_the_same(
  earlier: State,
  later: State,
  figure: Str,
  was: [Joint],
  now: [Joint],
  switch: Switch,
) {
  require every act in [switch.from, switch.to] {
    if act is :release(id) {
      earlier.releases.row((figure, id)) == later.releases.row((figure, id))
    }
  }

  claim if earlier.bridges_of(figure, was, switch) returns some(first)
      and later.bridges_of(figure, now, switch) returns some(second) {
    first == second
  }
}

// All drafts share one count, so a revision isn't used again after its draft is deleted.
pub fn State.next_revision(edit self) -> Int {
  @last_revision += 1
  @last_revision
}
