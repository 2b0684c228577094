// The rules that every change to the stored data has to pass. Each is checked as the change is
// made, and its `proved require` has it proved for every route.
part of state

pub State is saved_state.Stored {
  keeps_members = true

  fn rules(before: State, after: State, edit tx: Tx) {
    // A new table won't compile until it's listed here, which is the time to give it rules.
    State {
      jobs: _,
      figures: _,
      gestures: _,
      shows: _,
      releases: _,
      stages: _,
      calendars: _,
      last_revision: _,
    } = after

    // People
    only_admin_gives_jobs(before, after, edit tx)

    // Figures
    only_technician_sets_limits(before, after, edit tx)
    figure_keeps_joints(before, after, edit tx)
    joint_gets_next_revision(before, after, edit tx)

    // Drafts
    only_animator_changes_drafts(before, after, edit tx)
    draft_gets_new_revision(before, after, edit tx)
    show_references_exist(before, after, edit tx)

    // Releases
    only_supervisor_publishes(before, after, edit tx)
    release_never_changes(before, after, edit tx)
    release_is_published_safe(before, after, edit tx)

    // Calendars
    only_supervisor_sets_calendar(before, after, edit tx)
    calendar_references_exist(before, after, edit tx)

    // Stages. The first rule rests on the rows that were already stored, so its proof starts from a
    // new server. It has to stay here, since a function passes the other rules' proofs on to the
    // routes only if it has one of its own.
    is_safe = are_touched_stages_safe(before, after)
    tx.guard_rule("a figure is only told to do what's safe", is_safe)
    if not tx.skips_proof {
      proved require if orders.are_all_safe(before) { orders.are_all_safe(after) }
      proved require if orders.are_all_safe(before) { is_safe }
    }

    stage_moves_in_turn(before, after, edit tx)
    stage_version_has_one_pose(before, after, edit tx)
    operator_switches_to_what_is_due(before, after, edit tx)

    // Holds
    no_switch_under_technician_hold(before, after, edit tx)
    hold_takes_its_job(before, after, edit tx)
    technician_places_own_hold(before, after, edit tx)
  }
}

pub proof fn new_state_is_safe() { claim orders.are_all_safe(State {}) }

fn only_admin_gives_jobs(before: State, after: State, edit tx: Tx) {
  is_met = after.jobs.all_changes(before.jobs, (_, _, _) => tx.role >= admin_role)

  kept = tx.keeps_rule("only an admin gives out jobs", is_met)
  proved require kept
}

fn only_technician_sets_limits(before: State, after: State, edit tx: Tx) {
  is_met =
    after.figures.all_changes(before.figures, (_, _, _) => before.has_job(tx.user_id, :technician))

  kept = tx.keeps_rule("only a technician sets limits", is_met)
  proved require kept
}

// Shows and tracks refer to a figure's joints by name and by position.
fn figure_keeps_joints(before: State, after: State, edit tx: Tx) {
  is_met = after.figures.all_changes(before.figures, (_, was, now) => {
    was is none or was.map(joint_names) == now.map(joint_names)
  })

  kept = tx.keeps_rule("a figure keeps its joints", is_met)
  proved require kept
}

fn joint_names(figure: Figure) -> List<Text> { figure.joints.map(joint => joint.name) }

// If a revision could stand for two sets of limits, naming it wouldn't show which was seen.
fn joint_gets_next_revision(before: State, after: State, edit tx: Tx) {
  is_met = after.figures.all_changes(before.figures, (_, was, now) => {
    some(figure) = now else return true
    some(earlier) = was else return figure.joints.all(joint => joint.revision == 1)
    are_same_or_revised(earlier.joints, figure.joints)
  })

  kept = tx.keeps_rule("each change to a joint adds 1 to its revision", is_met)
  proved require kept
}

// Returns whether each joint is as it was, or else has the next revision.
fn are_same_or_revised(was: [Joint], now: [Joint]) -> Bool {
  now.size == was.size and every at in 0..now.size {
    now[at] == was[at] or now[at].revision == was[at].revision + 1
  }
}

fn only_animator_changes_drafts(before: State, after: State, edit tx: Tx) {
  is_animator = before.has_job(tx.user_id, :animator)
  is_met = after.gestures.all_changes(before.gestures, (_, _, _) => is_animator)
    and after.shows.all_changes(before.shows, (_, _, _) => is_animator)

  kept = tx.keeps_rule("only an animator changes drafts", is_met)
  proved require kept
}

// If a revision were used twice, an edit could replace work that its author hadn't seen.
fn draft_gets_new_revision(before: State, after: State, edit tx: Tx) {
  is_met = before.last_revision <= after.last_revision
    and after.gestures.all_changes(before.gestures, (_, _, now) => {
      some(gesture) = now else return true
      before.last_revision < gesture.revision <= after.last_revision
    })
    and after.shows.all_changes(before.shows, (_, _, now) => {
      some(draft) = now else return true
      before.last_revision < draft.revision <= after.last_revision
    })

  kept = tx.keeps_rule("each edit of a draft gets a new revision", is_met)
  proved require kept
}

fn show_references_exist(before: State, after: State, edit tx: Tx) {
  shows_are_whole = after.shows.all_changes(before.shows, (_, _, now) => {
    some(draft) = now else return true
    after.figures.has(draft.show.figure)
      and draft.show.gesture_names().all(name => after.gestures.has(name))
  })

  none_is_missed = after.gestures.all_changes(before.gestures, (name, _, now) => {
    now is not none or not after.is_gesture_used(name)
  })

  kept = tx.keeps_rule("a show's figure and gestures exist", shows_are_whole and none_is_missed)
  proved require kept
}

fn only_supervisor_publishes(before: State, after: State, edit tx: Tx) {
  is_met = after.releases.all_changes(
    before.releases,
    (_, _, _) => before.has_job(tx.user_id, :supervisor),
  )

  kept = tx.keeps_rule("only a supervisor publishes", is_met)
  proved require kept
}

fn release_never_changes(before: State, after: State, edit tx: Tx) {
  is_met = after.releases.all_changes(before.releases, (_, was, now) => was is none or now is none)

  kept = tx.keeps_rule("a release never changes", is_met)
  proved require kept
}

fn release_is_published_safe(before: State, after: State, edit tx: Tx) {
  is_met = after.releases.all_changes(before.releases, ((name, _), _, now) => {
    some(release) = now else return true
    after.figures.get(name) is some(figure) and release.track_for(figure.joints) is not none
  })

  kept = tx.keeps_rule("a release is safe when it's published", is_met)
  proved require kept
}

fn only_supervisor_sets_calendar(before: State, after: State, edit tx: Tx) {
  is_met = after.calendars.all_changes(before.calendars, (name, _, now) => {
    before.has_job(tx.user_id, :supervisor)
      and now?.revision == before.calendar_of(name).revision + 1
  })

  kept = tx.keeps_rule("only a supervisor sets a calendar, under its next revision", is_met)
  proved require kept
}

fn calendar_references_exist(before: State, after: State, edit tx: Tx) {
  seasons_are_whole = after.calendars.all_changes(before.calendars, (name, _, now) => {
    some(calendar) = now else return true
    after.figures.has(name)
      and calendar.seasons.all(season => season.releases.all(id => after.has_act(name, id)))
  })

  none_is_missed = after.releases.all_changes(before.releases, ((name, id), _, now) => {
    now is not none or not after.calendar_of(name).names(id)
  })

  kept =
    tx.keeps_rule("a calendar's figure and releases exist", seasons_are_whole and none_is_missed)
  proved require kept
}

fn are_touched_stages_safe(before: State, after: State) -> Bool {
  after.figures.all_changes(before.figures, (name, _, _) => after.is_stage_safe(name))
    and after.stages.all_changes(before.stages, (name, _, _) => after.is_stage_safe(name))
    and after.releases.all_changes(before.releases, ((name, _), _, _) => after.is_stage_safe(name))
}

fn stage_moves_in_turn(before: State, after: State, edit tx: Tx) {
  is_met = after.stages.all_changes(before.stages, (_, was, now) => {
    some(stage) = now else return false
    jobs_that_may_move(was, stage).any(job => before.has_job(tx.user_id, job))
  })

  kept = tx.keeps_rule("a stage moves one step at a time, each by the right person", is_met)
  proved require kept
}

// Returns the jobs that may take a stage from `was` to `now`.
fn jobs_that_may_move(was: Stage?, now: Stage) -> List<Job> {
  if now.version != (was?.version else 0) + 1 { return [] }
  var jobs = List<Job>()
  match (was?.phase, now.phase) {
    (some(:performing(act)), :switching(switch)) if switch.from == act => {
      jobs.push(if now.holds.has(:supervisor) { :supervisor } else { :operator })
    }
    (some(:switching(switch)), :performing(act)) if switch.to == act => jobs.push(:operator)
    else => {}
  }

  // A technician halts a figure, adds one, or parks it under their hold. They may also give it a
  // new parked pose, or lift that hold, while it goes on.
  goes_on = was?.phase == now.phase
  is_parked = now.phase is :performing(:parked(_)) and (was is none or now.has_hold(:technician))
  if now.phase is :halted or is_parked or goes_on { jobs.push(:technician) }

  if goes_on and is_held(was, :supervisor) and not now.holds.has(:supervisor) {
    jobs.push(:supervisor)
  }

  jobs
}

// A report that a figure is parked names only a version. If that could mean two poses, the next
// bridge might start from the one that the figure isn't in.
fn stage_version_has_one_pose(before: State, after: State, edit tx: Tx) {
  is_met = after.figures.all_changes(before.figures, (name, was, now) => {
    (some(old_figure), some(new_figure)) = (was, now) else return true
    old_figure.parked() == new_figure.parked()
      or after.stages.get(name)?.version != before.stages.get(name)?.version
  })

  kept = tx.keeps_rule("a stage's version stands for one parked pose", is_met)
  proved require kept
}

fn operator_switches_to_what_is_due(before: State, after: State, edit tx: Tx) {
  is_met = after.stages.all_changes(before.stages, (name, was, now) => {
    (some(earlier), some(stage)) = (was, now) else return true
    :switching(switch) = stage.phase else return true
    is_own_choice = before.has_job(tx.user_id, :supervisor) and stage.holds.has(:supervisor)
    if earlier.phase == stage.phase or is_own_choice { return true }
    earlier.holds.is_empty()
      and before.figures.get(name) is some(figure)
      and name_of(switch.to) == due.at(before, name, figure.joints, second_of(tx.now)).release
  })

  kept = tx.keeps_rule("an operator switches only to what's due, and under no hold", is_met)
  proved require kept
}

// The harm: a figure starts to move while someone has their hands in it.
fn no_switch_under_technician_hold(before: State, after: State, edit tx: Tx) {
  is_met = after.stages.all_changes(before.stages, (_, was, now) => {
    now?.phase is not some(:switching(_))
      or now?.phase == was?.phase
      or not (is_held(was, :technician) or is_held(now, :technician))
  })

  kept = tx.keeps_rule("no switch begins under a technician's hold", is_met)
  proved require kept
}

fn is_held(stage: Stage?, kind: HoldKind) -> Bool { stage is some(found) and found.has_hold(kind) }

fn hold_takes_its_job(before: State, after: State, edit tx: Tx) {
  is_met = after.stages.all_changes(before.stages, (_, was, now) => {
    all_lifted_holds(was, now, hold => before.has_job(tx.user_id, job_of(hold.kind())))
      and all_placed_holds(was, now, hold => before.has_job(tx.user_id, job_of(hold.kind())))
  })

  kept = tx.keeps_rule("only someone with a hold's job places or lifts it", is_met)
  proved require kept
}

fn technician_places_own_hold(before: State, after: State, edit tx: Tx) {
  is_met = after.stages.all_changes(before.stages, (_, was, now) => {
    all_placed_holds(was, now, hold => {
      hold is :supervisor or (hold is :named(holder) and holder.id == tx.user_id)
    })
  })

  kept = tx.keeps_rule("a technician places only their own hold", is_met)
  proved require kept
}

// Returns whether each hold that was placed between `was` and `now` passes the test.
fn all_placed_holds(was: Stage?, now: Stage?, passes: fn(Hold) -> Bool) -> Bool {
  some(stage) = now else return true
  stage.holds.all(hold => (was is some(earlier) and earlier.holds.has(hold)) or passes(hold))
}

// The same for each hold that was lifted, which is one that going back would place.
fn all_lifted_holds(was: Stage?, now: Stage?, passes: fn(Hold) -> Bool) -> Bool {
  all_placed_holds(now, was, passes)
}
