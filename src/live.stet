// The routes for what a figure is doing now, and for switching it to something else.
import error
import format
import json { Json }
import server/http { Request, Response, SignedIn }
import server/saved_state { Tx }
import server/verbs { Verbs }
import ./access
import ./agenda
import ./curve { Tick, max_ticks }
import ./due
import ./joint { Joints }
import ./names { Name }
import ./orders
import ./release { Track }
import ./releases
import ./room
import ./safety { is_safe_track }
import ./season { second_of, Time }
import ./stage { Act, Hold, HoldKind, name_of, parked_name, Holder, Stage, Switch }
import ./state { database, job_of, Lanes, State }
import ./transition { Crossing, Ease, Entry }

pub fn add_routes(edit router: http.Router<Text>) {
  // The harm: a retry is sent the reply that was kept for it, and someone takes that for the stage.
  claim before http.answers(by, _, answer) {
    if by is :route(route) and route.writes and answer is :passed(reply) { not reply.is_repeat }
  }

  // These go through every tick of the tracks that are on stage.
  router.with(http.Options { cpu: 5s }, group => {
    group.read("GET /figures/:figure/stage", get_stage)
    group.read("GET /figures/:figure/moments", list_moments)
    group.write("POST /figures/:figure/stage/switch", begin_switch)
    group.write("POST /figures/:figure/stage/follow", follow)
    group.write("POST /figures/:figure/stage/switched", confirm_switched)
    group.write("POST /figures/:figure/stage/parked", confirm_parked)
    group.write("POST /figures/:figure/stage/resume", resume)
  })
}

pub table query_names(route: Str) -> [Str] {
  "GET /figures/:figure/moments" => moments_query_names
  else                           => []
}

type Status = parked | playing | switching | halted
data SwitchReply { from: Text, to: Text, crossing: Crossing, bridge: Lanes }

data StageReply is Json {
  version: Int,
  status: Status,
  release: Text? = none,
  switch: SwitchReply? = none,
  holds: List<HoldKind>,
  held_by: List<Text>,
}

fn describe(state: State, figure: Str) -> Response {
  stage = error.found(state.stages.get(figure))
  (version, holds) = (stage.version, HoldKind.all.filter(kind => stage.has_hold(kind)))
  held_by = stage.holders().map(person => person.name).sorted()
  http.json_of(200, match stage.phase {
    :performing(:parked(_)) => StageReply { version, status: :parked, holds, held_by }
    :performing(:release(id)) => StageReply {
      version,
      status: :playing,
      release: id,
      holds,
      held_by,
    }
    :switching(switch) => StageReply {
      version,
      status: :switching,
      switch: describe_switch(state, figure, switch),
      holds,
      held_by,
    }
    :halted => StageReply { version, status: :halted, holds, held_by }
  })
}

fn describe_switch(state: State, name: Str, switch: Switch) -> SwitchReply {
  claim if succeeds { result.crossing == switch.crossing }

  // The harm: a joint looks up its own name in the reply, and is sent past its limits.
  claim if succeeds {
    state.figures.row(name) is some(figure)
      and result.bridge.size == figure.joints.size
      and every at, joint in figure.joints {
        result.bridge.get(joint.name) is some(bridge)
          and orders.crosses_safely(state, name, switch, at, joint, bridge)
          and orders.spares_unused(state, name, switch, joint, bridge)
          and orders.keeps_pace(state, name, switch, at, bridge)
      }
  }

  figure = error.found(state.figures.get(name))
  bridges = state.bridges_of(name, figure.joints, switch) else panic("what's on stage is safe")
  SwitchReply {
    from: name_of(switch.from),
    to: name_of(switch.to),
    crossing: switch.crossing,
    bridge: figure.name_lanes(bridges),
  }
}

fn get_stage(_: SignedIn<Text>, request: Request, figure: Name) -> Response {
  database.read(request, state => describe(state, figure))
}

// The two ends of a switch whose moment hasn't been chosen yet.
type Ends { joints: Joints, from: Act, to: Act, from_track: Track, to_track: Track, entry: Entry }
  claim is_safe_track(@joints, @from_track.value) and is_safe_track(@joints, @to_track.value)

fn act_to_leave(stage: Stage) -> Act {
  match stage.phase {
    :performing(act) => act
    :switching(_) => fail error.conflict("the last switch isn't confirmed yet", code: "switching")
    :halted => fail error.conflict("a technician has to park it first", code: "halted")
  }
}

fn find_ends(state: State, name: Str, target: Str) -> Ends {
  // A performing figure can be switched to anything that's safe for it.
  claim succeeds
    == (state.figures.row(name) is some(figure)
      and state.stages.row(name) is some(stage)
      and stage.phase is :performing(_)
      and (target == parked_name
        or (state.releases.row((name, target)) is some(release) and release.obeys(figure.joints))))

  claim if succeeds {
    state.figures.row(name) is some(figure)
      and result.joints == figure.joints
      and state.stages.row(name) is some(stage)
      and stage.phase == :performing(result.from)
      and name_of(result.to) == target
      and (result.entry is :in_step) == share_a_soundtrack(state, name, result.from, result.to)
  }

  claim if succeeds {
    every at in 0..result.joints.size {
      result.from_track.value[at] == orders.lane_of(state, name, result.from, at)
        and result.to_track.value[at] == orders.lane_of(state, name, result.to, at)
    }
  }

  figure = error.found(state.figures.get(name))
  from = act_to_leave(error.found(state.stages.get(name)))
  to = if target == parked_name { figure.parked() } else { Act.release(target) }
  if to is :release(id) and not state.releases.has((name, id)) { fail names.unknown("release", id) }
  Ends {
    joints: figure.joints,
    from,
    to,
    from_track: state.track_of(name, figure.joints, from) else panic("what's on stage is safe"),
    to_track: state.track_of(name, figure.joints, to) else fail releases.suspended(),
    entry: entry_between(state, name, from, to),
  }
}

spec fn share_a_soundtrack(state: State, figure: Str, from: Act, to: Act) -> Bool {
  from is :release(from_id)
    and to is :release(to_id)
    and state.releases.row((figure, from_id)) is some(first)
    and state.releases.row((figure, to_id)) is some(second)
    and first.about.soundtrack == second.about.soundtrack
    and first.about.ticks == second.about.ticks
}

// Two releases of one soundtrack and length keep time with it, so it needn't stop.
fn entry_between(state: State, figure: Str, from: Act, to: Act) -> Entry {
  (:release(old_id), :release(new_id)) = (from, to) else return :from_the_top
  was = error.found(state.releases.get((figure, old_id))).about
  next = error.found(state.releases.get((figure, new_id))).about
  if was.soundtrack == next.soundtrack and was.ticks == next.ticks {
    :in_step
  } else {
    :from_the_top
  }
}

fn Ends.moments(self) -> List<Crossing> {
  transition.moments(@joints, @from_track.value, @to_track.value, @entry)
}

spec fn Ends.has_time(self, switch: Switch) -> Bool {
  switch.from == @from
    and switch.to == @to
    and transition.has_time(
      @joints, @from_track.value, @to_track.value, switch.crossing, switch.pace,
    )
}

fn Ends.switch_at(self, leave_at: Tick?) -> Switch {
  claim if succeeds { @has_time(result) }

  crossing = transition.choose(@moments(), leave_at)
    else fail error.new(422, "no bridge can join the two from there", code: "no_safe_moment")
  Switch { from: @from, to: @to, crossing }
}

// A bridge that would be too fast is refused, since a longer one might not suit the scene.
fn Ends.eased_switch_at(self, leave_at: Tick, ticks: Ease) -> Switch {
  claim if succeeds { @has_time(result) }

  crossing = transition.eased(@joints, @from_track.value, @to_track.value, @entry, leave_at, ticks)
    else fail error.new(
      422,
      "no eased bridge of that length can join the two from there",
      code: "no_safe_moment",
    )
  Switch { from: @from, to: @to, crossing, pace: :eased }
}

data MomentsQuery { to: Text, max_bridge: Tick = max_ticks - 1 }
MomentsQuery is http.Query
const moments_query_names = format.names_of<MomentsQuery, http.InQuery>()

data Moments is Json { version: Int, entry: Entry, moments: List<Crossing> }

fn list_moments(_: SignedIn<Text>, request: Request, figure: Name, query: MomentsQuery) -> Moments {
  database.read(request, state => {
    ends = find_ends(state, figure, query.to)
    Moments {
      version: error.found(state.stages.get(figure)).version,
      entry: ends.entry,
      moments: ends.moments().filter(crossing => crossing.bridge_ticks <= query.max_bridge),
    }
  })
}

type Step = pure fn(edit State, edit Tx) fails error.Error

// Replies with the stage. A retry is refused, since the stage may have moved on.
inline fn take_step(request: Request, caller: SignedIn<Text>, figure: Str, step: Step) -> Response {
  response = room.write_step(
    request,
    caller,
    (state, tx) => moves_stage(edit state, edit tx, figure, step),
    (state, tx) => {
      tx.mark_response_secret()
      describe(state, figure)
    },
  )

  // An earlier build may have kept its reply.
  if response.is_repeat {
    http.add_response_header("x-already-done", "1")
    fail error.conflict("this was already done, so read the stage", code: "already_done")
  }

  response
}

// Takes the step, and returns whether it changed the stage.
inline fn moves_stage(edit state: State, edit tx: Tx, figure: Str, step: Step) -> Bool {
  seen = state.stages.get(figure)?.version
  step(edit state, edit tx)
  state.stages.get(figure)?.version != seen
}

fn stage_at(state: State, figure: Str, version: Int) -> Stage {
  claim succeeds == (state.stages.row(figure) is some(stage) and stage.version == version)

  stage = error.found(state.stages.get(figure))
  if stage.version != version {
    fail error.conflict("the stage is at version {stage.version}", code: "stale")
  }

  stage
}

// A halt or an unconfirmed switch is reported ahead of a hold.
fn check_clear(stage: Stage) {
  claim succeeds == (stage.phase is :performing(_) and not stage.has_hold(:technician))

  _ = act_to_leave(stage)
  if stage.has_hold(:technician) {
    fail error.conflict("a technician's hold stands", code: "held")
  }
}

// With no `leave_at`, it takes the earliest of the moments that have the shortest bridge. `ease`
// is optional twice over so that a null can be refused.
data NewSwitch is Json { version: Int, to: Text, leave_at: Tick?, ease: Ease?? }
  where ease is none or (ease is some(some(_)) and leave_at is not none),
    "ease must be a whole number, and come with leave_at"

fn begin_switch(
  caller: SignedIn<Text>,
  request: Request,
  figure: Name,
  new: NewSwitch,
) -> Response {
  take_step(request, caller, figure, (state, tx) => {
    access.require_job(state, tx, :supervisor)
    var stage = stage_at(state, figure, new.version)
    check_clear(stage)
    ends = find_ends(state, figure, new.to)
    switch = match (new.leave_at, new.ease) {
      (some(leave_at), some(some(ticks))) => ends.eased_switch_at(leave_at, ticks)
      else => ends.switch_at(new.leave_at)
    }

    stage.enter(:switching(switch))
    stage.holds.add(:supervisor)
    state.stages.put(figure, stage)
  })
}

data Seen is Json { version: Int }

// The operator asks for whatever the calendar says is due.
fn follow(caller: SignedIn<Text>, request: Request, figure: Name, seen: Seen) -> Response {
  take_step(request, caller, figure, (state, tx) => {
    access.require_job(state, tx, :operator)
    var stage = stage_at(state, figure, seen.version)
    if switch_to_due(state, figure, stage, second_of(tx.now)) is some(switch) {
      stage.enter(:switching(switch))
      state.stages.put(figure, stage)
    }
  })
}

// Returns none if what's due is on stage already.
fn switch_to_due(state: State, figure: Str, stage: Stage, now: Time) -> Switch? {
  // The harm: the calendar undoes a supervisor's choice, or starts a figure that's being worked on.
  claim if succeeds { stage.holds.is_empty() and stage.phase is :performing(_) }

  // What it switches to, or leaves on stage, is what's due.
  claim if succeeds and stage.phase is :performing(act) {
    state.figures.row(figure) is some(limited)
      and name_of(result?.to else act) == due.at(state, figure, limited.joints, now).release
  }

  // A switch that isn't in step lets the song finish.
  claim if succeeds
      and result is some(switch)
      and not share_a_soundtrack(state, figure, switch.from, switch.to) {
    switch.crossing.leave_at == orders.lane_of(state, figure, switch.from, 0).size - 1
  }

  on_stage = act_to_leave(stage)
  if not stage.holds.is_empty() { fail error.conflict("a hold stands", code: "held") }
  if state.calendar_of(figure).seasons.is_empty() {
    fail error.conflict("its calendar has no seasons", code: "no_calendar")
  }

  target = due.at(state, figure, error.found(state.figures.get(figure)).joints, now).release
  if name_of(on_stage) == target { return none }

  // Unless the soundtrack plays on, the song finishes first.
  ends = find_ends(state, figure, target)
  ends.switch_at(if ends.entry is :in_step { none } else { ends.from_track.value[0].size - 1 })
}

// The operator reports that the figure has crossed the bridge.
fn confirm_switched(
  caller: SignedIn<Text>,
  request: Request,
  figure: Name,
  seen: Seen,
) -> Response {
  take_step(request, caller, figure, (state, tx) => {
    access.require_job(state, tx, :operator)
    var stage = stage_at(state, figure, seen.version)
    :switching(switch) =
      stage.phase else fail error.conflict("no switch is under way", code: "not_switching")
    stage.enter(:performing(switch.to))
    state.stages.put(figure, stage)
  })
}

// A technician vouches that the figure has stopped, and stands in its parked pose.
fn confirm_parked(caller: SignedIn<Text>, request: Request, figure: Name, seen: Seen) -> Response {
  take_step(request, caller, figure, (state, tx) => {
    access.require_job(state, tx, :technician)
    var stage = stage_at(state, figure, seen.version)
    stage.enter(:performing(error.found(state.figures.get(figure)).parked()))
    member = tx.members.get(tx.user_id) else panic("the caller is a member")
    stage.holds.add(:named(Holder { id: tx.user_id, name: member.name }))
    state.stages.put(figure, stage)
  })
}

// `person` is optional twice over so that a null can be refused.
data Lift is Json { version: Int, hold: HoldKind, person: Text?? }
  where person is none or (person is some(some(_)) and hold is :technician),
    "person must be text, and come with the technician hold"

fn resume(caller: SignedIn<Text>, request: Request, figure: Name, lift: Lift) -> Response {
  take_step(request, caller, figure, (state, tx) => {
    access.require_job(state, tx, job_of(lift.hold))
    var stage = stage_at(state, figure, lift.version)
    lifted = hold_to_lift(stage, lift, tx.user_id)
      else fail error.conflict("there's no such hold", code: "not_held")
    stage.holds.retain(hold => hold != lifted)
    stage.version += 1
    state.stages.put(figure, stage)
  })
}

spec fn may_lift(stage: Stage, lift: Lift, caller_id: Str, hold: Hold) -> Bool {
  hold.kind() == lift.hold and match (hold, lift.person) {
    (:supervisor, _) => true
    (:named(owner), some(name)) => owner.name == name
    (:named(owner), none) => owner.id == caller_id
    (:unnamed, some(_)) => false
    (:unnamed, none) => not any other in stage.holds {
      other is :named(owner) and owner.id == caller_id
    }
  }
}

// Returns none if no such hold stands.
fn hold_to_lift(stage: Stage, lift: Lift, caller_id: Str) -> Hold? {
  claim (result is not none) == any hold in stage.holds { may_lift(stage, lift, caller_id, hold) }
  claim if result is some(hold) {
    stage.holds.has(hold) and may_lift(stage, lift, caller_id, hold)
  }

  holders = stage.holders()
  hold: Hold = match (lift.hold, lift.person) {
    (:supervisor, _) => :supervisor
    (:technician, some(name)) => :named(try holders.first_where(person => person.name == name))
    (:technician, none) => match holders.first_where(person => person.id == caller_id) {
      some(caller) => :named(caller)
      none => :unnamed
    }
  }

  if stage.holds.has(hold) { hold } else { none }
}
