// The stored data, and the rules that every change to it has to pass.
import json { Json }
import server/saved_state { Tx }
import server/store
import ./draft { Draft, DraftIndexes }
import ./due
import ./gesture { Gesture }
import ./joint { Joint, Joints }
import ./limits
import ./orders
import ./release { Release, Track }
import ./safety { is_safe_loop, is_safe_track }
import ./season { Calendar, second_of }
import ./stage { Act, Hold, HoldKind, name_of, parked_name, Stage, Switch }
import ./transition

// The role in server/members of those who manage people. It brings no job with it.
pub const admin_role = 1

// An operator is whoever, or whatever, plays the tracks on a figure.
pub type Job = animator | technician | supervisor | operator
pub Job is Json

pub type Jobs = List<Job> where Set.of(it).size == it.size, "must not repeat a job"

pub fn job_of(kind: HoldKind) -> Job {
  // The route and the rule both ask this, so they'd agree on a wrong answer.
  claim result.name == kind.name

  match kind {
    :supervisor => :supervisor
    :technician => :technician
  }
}

pub data Figure { joints: Joints }

pub fn Figure.has_joint(self, name: Str) -> Bool { @joints.any(joint => joint.name == name) }

pub fn Figure.parked(self) -> Act { :parked(@joints.map(joint => Int(joint.park))) }

// Positions as they're sent out, by the joint's name.
pub type Lanes = Map<Text, List<Int>>

pub fn Figure.name_lanes(self, take lanes: List<List<Int>>) -> Lanes {
  require lanes.size == @joints.size

  // Each lane goes out under its own joint's name, and nothing else goes out.
  claim result.size == @joints.size
  claim every at, joint in @joints { result.get(joint.name) == lanes[at] }

  var named = Lanes()
  for at, lane in take lanes {
    invariant named.size == at
    invariant every later in at..@joints.size { not named.has(@joints[later].name) }

    named[@joints[at].name] = lane
  }

  named
}

pub type State {
  pub jobs: store.Table<Text, Jobs> = store.Table(),         // by member id
  pub figures: store.Table<Text, Figure> = store.Table(),    // by name
  pub gestures: store.Table<Text, Gesture> = store.Table(),  // by name
  // by name
  pub shows: store.Table<Text, Draft, store.InMemory, DraftIndexes> = store.Table(),
  pub releases: store.Table<(Text, Text), Release> = store.Table(),  // by figure and id
  pub stages: store.Table<Text, Stage> = store.Table(),              // by figure
  pub calendars: store.Table<Text, Calendar> = store.Table(),        // by figure, once one is saved
  last_revision: Int = 0,
}

pub State is store.Tables

pub proof fn new_state_is_safe() { claim orders.are_all_safe(State {}) }

pub const database = saved_state.Database<State>.new()

pub fn State.has_job(self, member: Str, job: Job) -> Bool {
  // The routes and the rules both ask this, so they'd agree on a wrong answer.
  claim result == (@jobs.row(member) is some(held) and any given in held { given == job })

  @jobs.get(member) is some(jobs) and jobs.has(job)
}

pub fn State.is_gesture_used(self, name: Str) -> Bool {
  // The route and the rule both ask this, so neither would notice a show that it missed.
  claim every show: Text {
    if @shows.row(show) is some(draft) and draft.show.gesture_names().has(name) { result }
  }

  @shows.count_by(it => it.gesture, name) > 0
}

pub fn State.calendar_of(self, figure: Str) -> Calendar { @calendars.get(figure) else Calendar {} }

pub fn State.has_act(self, figure: Str, name: Str) -> Bool {
  name == parked_name or @releases.has((figure, name))
}

// Returns none unless the figure can safely perform this act, with these joints.
pub fn State.track_of(self, figure: Str, joints: [Joint], act: Act) -> Track? {
  claim (result is not none) == orders.may_perform(self, figure, joints, act)
  claim if result is some(track) { is_safe_track(joints, track.value) }
  claim if result is some(track) {
    every at in 0..joints.size { track.value[at] == orders.lane_of(self, figure, act, at) }
  }

  match act {
    :release(id) => (try @releases.get((figure, id))).track_for(joints)
    :parked(pose) => {
      lanes = pose.map(position => List.filled(1, position))
      is_parked = pose == joints.map(joint => Int(joint.park))
      if is_parked and limits.allows(joints, lanes) { Frozen.of(lanes) } else { none }
    }
  }
}

// Returns each joint's positions on the switch's bridge, or none unless all of the switch is safe.
pub fn State.bridges_of(self, figure: Str, joints: [Joint], switch: Switch) -> List<List<Int>>? {
  claim (result is not none) == orders.may_switch(self, figure, joints, switch)
  claim if result is some(bridges) {
    bridges.size == joints.size and every at in 0..joints.size {
      orders.crosses_safely(self, figure, switch, at, joints[at], bridges[at])
        and orders.spares_unused(self, figure, switch, joints[at], bridges[at])
        and orders.keeps_pace(self, figure, switch, at, bridges[at])
    }
  }

  from = try @track_of(figure, joints, switch.from)
  to = try @track_of(figure, joints, switch.to)
  if not transition.can_cross(joints, from.value, to.value, switch.crossing, switch.pace) {
    return none
  }

  transition.bridges(joints, from.value, to.value, switch.crossing, switch.pace)
}

// Returns whether what the figure has been told to do obeys its current limits.
pub fn State.is_stage_safe(self, figure: Str) -> Bool {
  claim result == orders.are_safe(self, figure)

  // The harm: a figure is left to play on, or to finish a switch, past a limit.
  claim if result and @figures.row(figure) is some(limited) and @stages.row(figure) is some(stage) {
    every at, joint in limited.joints {
      match stage.phase {
        :performing(act) => is_safe_loop(joint, orders.lane_of(self, figure, act, at))
        :switching(switch) => @bridges_of(figure, limited.joints, switch) is some(bridges)
          and orders.crosses_safely(self, figure, switch, at, joint, bridges[at])
        :halted => true
      }
    }
  }

  joints = (@figures.get(figure) else return false).joints
  match (@stages.get(figure) else return false).phase {
    :performing(act) => @track_of(figure, joints, act) is not none
    :switching(switch) => @bridges_of(figure, joints, switch) is not none
    :halted => true
  }
}

// The harm: a change of limits is let through during a switch because another bridge would be safe,
// while the operator plays the one that they already have.
pub proof fn limits_never_reshape_a_bridge(
  state: State,
  figure: Str,
  was: [Joint],
  now: [Joint],
  switch: Switch,
) {
  claim if state.bridges_of(figure, was, switch) returns some(sent)
      and state.bridges_of(figure, now, switch) returns some(checked) {
    sent == checked
  }
}

// The harm: a controller reads the stage again in mid-switch, and gets another bridge. Nothing
// comes into it but the saved switch and its releases, which never change.
pub proof fn a_bridge_reads_the_same(
  earlier: State,
  later: State,
  figure: Str,
  was: [Joint],
  now: [Joint],
  switch: Switch,
) {
  require every act in [switch.from, switch.to] {
    if act is :release(id) {
      earlier.releases.row((figure, id)) == later.releases.row((figure, id))
    }
  }

  claim if earlier.bridges_of(figure, was, switch) returns some(first)
      and later.bridges_of(figure, now, switch) returns some(second) {
    first == second
  }
}

// All drafts share one count, so a revision isn't used again after its draft is deleted.
pub fn State.next_revision(edit self) -> Int {
  @last_revision += 1
  @last_revision
}

pub State is saved_state.Stored {
  keeps_members = true

  fn rules(before: State, after: State, edit tx: Tx) {
    // A new table won't compile until it's listed here.
    State { jobs, figures, gestures, shows, releases, stages, calendars, last_revision } = after

    by_admin = jobs.all_changes(before.jobs, (_, _, _) => tx.role >= admin_role)
    kept_by_admin = tx.keeps_rule("only an admin gives out jobs", by_admin)
    proved require kept_by_admin

    by_technician =
      figures.all_changes(before.figures, (_, _, _) => before.has_job(tx.user_id, :technician))

    kept_by_technician = tx.keeps_rule("only a technician sets limits", by_technician)
    proved require kept_by_technician

    is_animator = before.has_job(tx.user_id, :animator)
    by_animator = gestures.all_changes(before.gestures, (_, _, _) => is_animator)
      and shows.all_changes(before.shows, (_, _, _) => is_animator)
    kept_by_animator = tx.keeps_rule("only an animator changes drafts", by_animator)
    proved require kept_by_animator

    // If a revision were used twice, an edit could replace work that its author hadn't seen.
    revisions_are_new = before.last_revision <= last_revision
      and gestures.all_changes(before.gestures, (_, _, now) => {
        some(gesture) = now else return true
        before.last_revision < gesture.revision <= last_revision
      })
      and shows.all_changes(before.shows, (_, _, now) => {
        some(draft) = now else return true
        before.last_revision < draft.revision <= last_revision
      })

    kept_new_revisions =
      tx.keeps_rule("each edit of a draft gets a new revision", revisions_are_new)
    proved require kept_new_revisions

    is_supervisor = before.has_job(tx.user_id, :supervisor)
    by_supervisor = releases.all_changes(before.releases, (_, _, _) => is_supervisor)
    kept_by_supervisor = tx.keeps_rule("only a supervisor publishes", by_supervisor)
    proved require kept_by_supervisor

    never_edited =
      releases.all_changes(before.releases, (_, was, now) => was is none or now is none)
    kept_never_edited = tx.keeps_rule("a release never changes", never_edited)
    proved require kept_never_edited

    published_safe = releases.all_changes(before.releases, ((name, _), _, now) => {
      some(release) = now else return true
      figures.get(name) is some(figure) and release.track_for(figure.joints) is not none
    })

    kept_published_safe = tx.keeps_rule("a release is safe when it's published", published_safe)
    proved require kept_published_safe

    stage_is_safe = figures.all_changes(before.figures, (name, _, _) => after.is_stage_safe(name))
      and stages.all_changes(before.stages, (name, _, _) => after.is_stage_safe(name))
      and releases.all_changes(before.releases, ((name, _), _, _) => after.is_stage_safe(name))

    tx.guard_rule("a figure is only told to do what's safe", stage_is_safe)

    // That rule rests on the rows that were already stored, so its proof starts from a new server.
    if not tx.skips_proof {
      proved require if orders.are_all_safe(before) { orders.are_all_safe(after) }
      proved require if orders.are_all_safe(before) { stage_is_safe }
    }

    in_turn = stages.all_changes(before.stages, (_, was, now) => {
      some(stage) = now else return false
      jobs_to_move(was, stage).any(job => before.has_job(tx.user_id, job))
    })

    kept_in_turn =
      tx.keeps_rule("a stage moves one step at a time, each by the right person", in_turn)
    proved require kept_in_turn

    as_planned = stages.all_changes(before.stages, (name, was, now) => {
      (some(earlier), some(stage)) = (was, now) else return true
      :switching(switch) = stage.phase else return true
      is_own_choice = is_supervisor and stage.holds.has(:supervisor)
      if earlier.phase == stage.phase or is_own_choice { return true }
      earlier.holds.is_empty()
        and before.figures.get(name) is some(figure)
        and name_of(switch.to) == due.at(before, name, figure.joints, second_of(tx.now)).release
    })

    kept_as_planned =
      tx.keeps_rule("an operator switches only to what's due, and under no hold", as_planned)
    proved require kept_as_planned

    // The harm: a figure starts to move while someone has their hands in it.
    is_clear = stages.all_changes(before.stages, (_, was, now) => {
      now?.phase is not some(:switching(_))
        or now?.phase == was?.phase
        or not (is_held(was, :technician) or is_held(now, :technician))
    })

    kept_clear = tx.keeps_rule("no switch begins under a technician's hold", is_clear)
    proved require kept_clear

    by_holder = stages.all_changes(before.stages, (_, was, now) => {
      all_missing(was, now, hold => before.has_job(tx.user_id, job_of(hold.kind())))
        and all_missing(now, was, hold => before.has_job(tx.user_id, job_of(hold.kind())))
    })

    kept_by_holder = tx.keeps_rule("only someone with a hold's job places or lifts it", by_holder)
    proved require kept_by_holder

    are_own = stages.all_changes(before.stages, (_, was, now) => {
      all_missing(now, was, hold => {
        hold is :supervisor or (hold is :named(person) and person.id == tx.user_id)
      })
    })

    kept_own = tx.keeps_rule("a technician places only their own hold", are_own)
    proved require kept_own

    // A report that a figure is parked names only a version. If that could mean two poses, the next
    // bridge might start from the one that the figure isn't in.
    one_pose = figures.all_changes(before.figures, (name, was, now) => {
      (some(old_figure), some(new_figure)) = (was, now) else return true
      old_figure.parked() == new_figure.parked()
        or stages.get(name)?.version != before.stages.get(name)?.version
    })

    kept_one_pose = tx.keeps_rule("a stage's version stands for one parked pose", one_pose)
    proved require kept_one_pose

    // Shows and tracks refer to a figure's joints by name and by position.
    same_joints = figures.all_changes(before.figures, (_, was, now) => {
      was is none or was.map(joint_names) == now.map(joint_names)
    })

    kept_same_joints = tx.keeps_rule("a figure keeps its joints", same_joints)
    proved require kept_same_joints

    // If a revision could stand for two sets of limits, naming it wouldn't show which was seen.
    joints_are_revised = figures.all_changes(before.figures, (_, was, now) => {
      some(figure) = now else return true
      some(earlier) = was else return figure.joints.all(joint => joint.revision == 1)
      counts_changes(earlier.joints, figure.joints)
    })

    kept_joints_revised =
      tx.keeps_rule("each change to a joint adds 1 to its revision", joints_are_revised)
    proved require kept_joints_revised

    shows_are_whole = shows.all_changes(before.shows, (_, _, now) => {
      some(draft) = now else return true
      figures.has(draft.show.figure) and draft.show.gesture_names().all(name => gestures.has(name))
    })

    none_is_missed = gestures.all_changes(before.gestures, (name, _, now) => {
      now is not none or not after.is_gesture_used(name)
    })

    kept_references =
      tx.keeps_rule("a show's figure and gestures exist", shows_are_whole and none_is_missed)
    proved require kept_references

    is_planned = calendars.all_changes(before.calendars, (name, _, now) => {
      is_supervisor and now?.revision == before.calendar_of(name).revision + 1
    })

    kept_planned =
      tx.keeps_rule("only a supervisor sets a calendar, under its next revision", is_planned)
    proved require kept_planned

    seasons_are_whole = calendars.all_changes(before.calendars, (name, _, now) => {
      some(calendar) = now else return true
      figures.has(name)
        and calendar.seasons.all(season => season.releases.all(id => after.has_act(name, id)))
    })

    no_choice_is_missed = releases.all_changes(before.releases, ((name, id), _, now) => {
      now is not none or not after.calendar_of(name).names(id)
    })

    kept_choices = tx.keeps_rule(
      "a calendar's figure and releases exist",
      seasons_are_whole and no_choice_is_missed,
    )
    proved require kept_choices
  }
}

fn joint_names(figure: Figure) -> List<Text> { figure.joints.map(joint => joint.name) }

// Returns whether each joint is as it was, or else has the next revision.
fn counts_changes(was: [Joint], now: [Joint]) -> Bool {
  now.size == was.size and every at in 0..now.size {
    now[at] == was[at] or now[at].revision == was[at].revision + 1
  }
}

fn is_held(stage: Stage?, kind: HoldKind) -> Bool { stage is some(found) and found.has_hold(kind) }

// Returns whether each hold that `stage` has, and `other` lacks, passes the test.
fn all_missing(stage: Stage?, other: Stage?, passes: fn(Hold) -> Bool) -> Bool {
  some(found) = stage else return true
  found.holds.all(hold => (other is some(compared) and compared.holds.has(hold)) or passes(hold))
}

// Returns the jobs that may take a stage from `was` to `now`.
fn jobs_to_move(was: Stage?, now: Stage) -> List<Job> {
  if now.version != (was?.version else 0) + 1 { return [] }
  var jobs = List<Job>()
  match (was?.phase, now.phase) {
    (some(:performing(act)), :switching(switch)) if switch.from == act => {
      jobs.push(if now.holds.has(:supervisor) { :supervisor } else { :operator })
    }
    (some(:switching(switch)), :performing(act)) if switch.to == act => jobs.push(:operator)
    else => {}
  }

  // A technician halts a figure, adds one, or parks it under their hold. They may also give it a
  // new parked pose, or lift that hold, while it goes on.
  goes_on = was?.phase == now.phase
  is_parked = now.phase is :performing(:parked(_)) and (was is none or now.has_hold(:technician))
  if now.phase is :halted or is_parked or goes_on { jobs.push(:technician) }

  if goes_on and is_held(was, :supervisor) and not now.holds.has(:supervisor) {
    jobs.push(:supervisor)
  }

  jobs
}
