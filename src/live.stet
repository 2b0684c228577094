// The routes for what a figure is doing now, and for switching it to something else.
import error
import format
import json { Json }
import server/http { Request, Response, SignedIn }
import server/verbs { Verbs }
import ./access
import ./curve { Tick, max_ticks }
import ./holds { Lift }
import ./names { Name }
import ./season { second_of }
import ./stage { Holder }
import ./stage_reply
import ./state { database, job_of }
import ./steps { stage_at, take_step }
import ./switching
import ./transition { Crossing, Ease, Entry }

pub fn add_routes(edit router: http.Router<Text>) {
  // The harm: a retry is sent the reply that was kept for it, and someone takes that for the stage.
  claim before http.answers(by, _, answer) {
    if by is :route(route) and route.writes and answer is :passed(reply) { not reply.is_repeat }
  }

  // These go through every tick of the tracks that are on stage.
  router.with(http.Options { cpu: 5s }, group => {
    group.read("GET /figures/:figure/stage", get_stage)
    group.read("GET /figures/:figure/moments", list_moments)
    group.write("POST /figures/:figure/stage/switch", begin_switch)
    group.write("POST /figures/:figure/stage/follow", follow)
    group.write("POST /figures/:figure/stage/switched", confirm_switched)
    group.write("POST /figures/:figure/stage/parked", confirm_parked)
    group.write("POST /figures/:figure/stage/resume", resume)
  })
}

pub table query_names(route: Str) -> [Str] {
  "GET /figures/:figure/moments" => moments_query_names
  else                           => []
}

fn get_stage(_: SignedIn<Text>, request: Request, figure: Name) -> Response {
  database.read(request, state => stage_reply.describe(state, figure))
}

data MomentsQuery { to: Text, max_bridge: Tick = max_ticks - 1 }
MomentsQuery is http.Query
const moments_query_names = format.names_of<MomentsQuery, http.InQuery>()

data Moments is Json { version: Int, entry: Entry, moments: List<Crossing> }

fn list_moments(_: SignedIn<Text>, request: Request, figure: Name, query: MomentsQuery) -> Moments {
  database.read(request, state => {
    ends = switching.find_ends(state, figure, query.to)
    Moments {
      version: error.found(state.stages.get(figure)).version,
      entry: ends.entry,
      moments: ends.moments().filter(crossing => crossing.bridge_ticks <= query.max_bridge),
    }
  })
}

// With no `leave_at`, it takes the earliest of the moments that have the shortest bridge. `ease`
// is optional twice over so that a null can be refused.
data NewSwitch is Json { version: Int, to: Text, leave_at: Tick?, ease: Ease?? }
  where ease is none or (ease is some(some(_)) and leave_at is not none),
    "ease must be a whole number, and come with leave_at"

fn begin_switch(
  caller: SignedIn<Text>,
  request: Request,
  figure: Name,
  new: NewSwitch,
) -> Response {
  take_step(request, caller, figure, (state, tx) => {
    access.require_job(state, tx, :supervisor)
    var stage = stage_at(state, figure, new.version)
    switching.check_clear(stage)
    ends = switching.find_ends(state, figure, new.to)
    switch = match (new.leave_at, new.ease) {
      (some(leave_at), some(some(ticks))) => ends.eased_switch_at(leave_at, ticks)
      else => ends.switch_at(new.leave_at)
    }

    stage.enter(:switching(switch))
    stage.holds.add(:supervisor)
    state.stages.put(figure, stage)
  })
}

data Seen is Json { version: Int }

// The operator asks for whatever the calendar says is due.
fn follow(caller: SignedIn<Text>, request: Request, figure: Name, seen: Seen) -> Response {
  take_step(request, caller, figure, (state, tx) => {
    access.require_job(state, tx, :operator)
    var stage = stage_at(state, figure, seen.version)
    if switching.switch_to_due(state, figure, stage, second_of(tx.now)) is some(switch) {
      stage.enter(:switching(switch))
      state.stages.put(figure, stage)
    }
  })
}

// The operator reports that the figure has crossed the bridge.
fn confirm_switched(
  caller: SignedIn<Text>,
  request: Request,
  figure: Name,
  seen: Seen,
) -> Response {
  take_step(request, caller, figure, (state, tx) => {
    access.require_job(state, tx, :operator)
    var stage = stage_at(state, figure, seen.version)
    :switching(switch) =
      stage.phase else fail error.conflict("no switch is under way", code: "not_switching")
    stage.enter(:performing(switch.to))
    state.stages.put(figure, stage)
  })
}

// A technician vouches that the figure has stopped, and stands in its parked pose.
fn confirm_parked(caller: SignedIn<Text>, request: Request, figure: Name, seen: Seen) -> Response {
  take_step(request, caller, figure, (state, tx) => {
    access.require_job(state, tx, :technician)
    var stage = stage_at(state, figure, seen.version)
    stage.enter(:performing(error.found(state.figures.get(figure)).parked()))
    member = tx.members.get(tx.user_id) else panic("the caller is a member")
    stage.holds.add(:named(Holder { id: tx.user_id, name: member.name }))
    state.stages.put(figure, stage)
  })
}

fn resume(caller: SignedIn<Text>, request: Request, figure: Name, lift: Lift) -> Response {
  take_step(request, caller, figure, (state, tx) => {
    access.require_job(state, tx, job_of(lift.hold))
    var stage = stage_at(state, figure, lift.version)
    lifted = holds.hold_to_lift(stage, lift, tx.user_id)
      else fail error.conflict("there's no such hold", code: "not_held")
    stage.holds.retain(hold => hold != lifted)
    stage.version += 1
    state.stages.put(figure, stage)
  })
}
