// Chooses a switch: whether one may begin, what it goes to, and at which moment.
import error
import ./curve { Tick }
import ./due
import ./joint { Joints }
import ./names
import ./orders
import ./release { Track }
import ./releases
import ./safety { is_safe_track }
import ./season { Time }
import ./stage { Act, name_of, parked_name, Phase, Stage, Switch }
import ./state { State }
import ./transition { Crossing, Ease, Entry }

// The refusal for a switch from a figure that isn't performing.
fn not_performing(phase: Phase) -> error.Error {
  require phase is not :performing(_)

  if phase is :halted {
    error.conflict("a technician has to park it first", code: "halted")
  } else {
    error.conflict("the last switch isn't confirmed yet", code: "switching")
  }
}

// A halt or an unconfirmed switch is reported ahead of a hold.
pub fn check_clear(stage: Stage) {
  claim succeeds == (stage.phase is :performing(_) and not stage.has_hold(:technician))

  if stage.phase is not :performing(_) { fail not_performing(stage.phase) }
  if stage.has_hold(:technician) {
    fail error.conflict("a technician's hold stands", code: "held")
  }
}

// The two ends of a switch whose moment hasn't been chosen yet.
pub type Ends {
  joints: Joints,
  from: Act,
  to: Act,
  from_track: Track,
  to_track: Track,
  pub readonly entry: Entry,
}
  claim is_safe_track(@joints, @from_track.value) and is_safe_track(@joints, @to_track.value)

pub fn find_ends(state: State, name: Str, target: Str) -> Ends {
  // A performing figure can be switched to anything that's safe for it.
  claim succeeds
    == (state.figures.row(name) is some(figure)
      and state.stages.row(name) is some(stage)
      and stage.phase is :performing(_)
      and (target == parked_name
        or (state.releases.row((name, target)) is some(release) and release.obeys(figure.joints))))

  claim if succeeds {
    state.figures.row(name) is some(figure)
      and result.joints == figure.joints
      and state.stages.row(name) is some(stage)
      and stage.phase == :performing(result.from)
      and name_of(result.to) == target
      and (result.entry is :in_step) == share_a_soundtrack(state, name, result.from, result.to)
  }

  claim if succeeds {
    every at in 0..result.joints.size {
      result.from_track.value[at] == orders.lane_of(state, name, result.from, at)
        and result.to_track.value[at] == orders.lane_of(state, name, result.to, at)
    }
  }

  figure = error.found(state.figures.get(name))
  phase = error.found(state.stages.get(name)).phase
  :performing(from) = phase else fail not_performing(phase)
  to = if target == parked_name { figure.parked() } else { Act.release(target) }
  if to is :release(id) and not state.releases.has((name, id)) { fail names.unknown("release", id) }
  Ends {
    joints: figure.joints,
    from,
    to,
    from_track: state.track_of(name, figure.joints, from) else panic("what's on stage is safe"),
    to_track: state.track_of(name, figure.joints, to) else fail releases.suspended(),
    entry: entry_between(state, name, from, to),
  }
}

spec fn share_a_soundtrack(state: State, figure: Str, from: Act, to: Act) -> Bool {
  from is :release(from_id)
    and to is :release(to_id)
    and state.releases.row((figure, from_id)) is some(first)
    and state.releases.row((figure, to_id)) is some(second)
    and first.about.soundtrack == second.about.soundtrack
    and first.about.ticks == second.about.ticks
}

// Two releases of one soundtrack and length keep time with it, so it needn't stop.
fn entry_between(state: State, figure: Str, from: Act, to: Act) -> Entry {
  (:release(old_id), :release(new_id)) = (from, to) else return :from_the_top
  was = error.found(state.releases.get((figure, old_id))).about
  next = error.found(state.releases.get((figure, new_id))).about
  if was.soundtrack == next.soundtrack and was.ticks == next.ticks {
    :in_step
  } else {
    :from_the_top
  }
}

pub fn Ends.moments(self) -> List<Crossing> {
  transition.moments(@joints, @from_track.value, @to_track.value, @entry)
}

spec fn Ends.has_time(self, switch: Switch) -> Bool {
  switch.from == @from
    and switch.to == @to
    and transition.has_time(
      @joints, @from_track.value, @to_track.value, switch.crossing, switch.pace,
    )
}

pub fn Ends.switch_at(self, leave_at: Tick?) -> Switch {
  claim if succeeds { @has_time(result) }

  crossing = transition.choose(@moments(), leave_at)
    else fail error.new(422, "no bridge can join the two from there", code: "no_safe_moment")
  Switch { from: @from, to: @to, crossing }
}

// A bridge that would be too fast is refused, since a longer one might not suit the scene.
pub fn Ends.eased_switch_at(self, leave_at: Tick, ticks: Ease) -> Switch {
  claim if succeeds { @has_time(result) }

  crossing = transition.eased(@joints, @from_track.value, @to_track.value, @entry, leave_at, ticks)
    else fail error.new(
      422,
      "no eased bridge of that length can join the two from there",
      code: "no_safe_moment",
    )
  Switch { from: @from, to: @to, crossing, pace: :eased }
}

// Returns none if what's due is on stage already.
pub fn switch_to_due(state: State, figure: Str, stage: Stage, now: Time) -> Switch? {
  // The harm: the calendar undoes a supervisor's choice, or starts a figure that's being worked on.
  claim if succeeds { stage.holds.is_empty() and stage.phase is :performing(_) }

  // What it switches to, or leaves on stage, is what's due.
  claim if succeeds and stage.phase is :performing(act) {
    state.figures.row(figure) is some(limited)
      and name_of(result?.to else act) == due.at(state, figure, limited.joints, now).release
  }

  // A switch that isn't in step lets the song finish.
  claim if succeeds
      and result is some(switch)
      and not share_a_soundtrack(state, figure, switch.from, switch.to) {
    switch.crossing.leave_at == orders.lane_of(state, figure, switch.from, 0).size - 1
  }

  :performing(on_stage) = stage.phase else fail not_performing(stage.phase)
  if not stage.holds.is_empty() { fail error.conflict("a hold stands", code: "held") }
  if state.calendar_of(figure).seasons.is_empty() {
    fail error.conflict("its calendar has no seasons", code: "no_calendar")
  }

  target = due.at(state, figure, error.found(state.figures.get(figure)).joints, now).release
  if name_of(on_stage) == target { return none }

  // Unless the soundtrack plays on, the song finishes first.
  ends = find_ends(state, figure, target)
  ends.switch_at(if ends.entry is :in_step { none } else { ends.from_track.value[0].size - 1 })
}
