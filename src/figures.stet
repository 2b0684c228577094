// The routes for figures and their limits.
import error
import json { Json }
import server/http { Created, Reply, Request, Response, SignedIn }
import server/verbs { Verbs }
import ./access
import ./joint { Joint, Joints }
import ./lists { Names, PageQuery }
import ./names { Name }
import ./orders
import ./room
import ./safety { is_safe_loop }
import ./stage { Stage }
import ./state { database, Figure, State }

pub fn add_routes(edit router: http.Router<Text>) {
  router.write("POST /figures", add)
  router.read("GET /figures", list)
  router.read("GET /figures/:figure", show)

  // This checks every tick of what's on stage.
  router.with(http.Options { cpu: 5s }, group => {
    group.write("PATCH /figures/:figure/joints/:joint", adjust)
  })
}

pub table query_names(route: Str) -> [Str] {
  "GET /figures" => lists.page_query_names
  else           => []
}

data FigureBody is Json { name: Name, joints: Joints }

fn add(caller: SignedIn<Text>, request: Request, new: FigureBody) -> Response {
  room.write_addition(request, caller, (state, tx) => {
    access.require_job(state, tx, :technician)
    if state.figures.has(new.name) { fail error.conflict("that name is in use", code: "taken") }

    // A copy of another figure doesn't take over its revisions.
    figure = Figure { joints: new.joints.map(joint => Joint { ..joint, revision: 1 }) }
    state.stages.insert(new.name, Stage { version: 1, phase: :performing(figure.parked()) })
    state.figures.insert(new.name, figure)
    Created(FigureBody { name: new.name, joints: figure.joints }).respond()
  })
}

fn list(_: SignedIn<Text>, request: Request, query: PageQuery) -> Names {
  database.read(request, state => lists.names(state.figures, query))
}

fn show(_: SignedIn<Text>, request: Request, figure: Name) -> FigureBody {
  database.read(request, state => {
    FigureBody { name: figure, joints: error.found(state.figures.get(figure)).joints }
  })
}

// A technician's word is final, so no release stands in the way of this. Those that it makes unsafe
// are suspended, and the figure is halted if it was relying on one.
fn adjust(
  caller: SignedIn<Text>,
  request: Request,
  figure: Name,
  joint: Name,
  patch: http.Patch<Joint>,
) -> Response {
  room.write_urgent(request, caller, (state, tx) => {
    access.require_job(state, tx, :technician)
    var changed = error.found(state.figures.get(figure))
    at = error.found(changed.joints.find_where(each => each.name == joint))

    // A body with no `revision` names 0, which no joint has, and doesn't inherit the current one.
    wanted = patch.applied_to(Joint { ..changed.joints[at], revision: 0 })
    error.check(wanted.name == joint, "a joint can't be renamed")
    adjusted = revise(changed.joints[at], wanted)
    changed.joints[at] = adjusted
    set_limits(edit state, figure, changed)
    http.json_of(200, adjusted)
  })
}

// Returns the joint to save. `wanted` has the revision that the technician named.
fn revise(current: Joint, wanted: Joint) -> Joint {
  // A change goes through, whole, exactly when it names the current revision or only restricts.
  claim succeeds == (wanted.revision == current.revision or safety.only_restricts(current, wanted))
  claim if succeeds {
    result.revision == current.revision + 1
      and Joint { ..result, revision: wanted.revision } == wanted
  }

  // The harm: someone who hasn't seen the latest change lets a joint do what that had ruled out.
  claim if succeeds and wanted.revision != current.revision {
    every lane: List<Int> {
      if is_safe_loop(result, lane) { is_safe_loop(current, lane) }
    }
  }

  loosens = wanted.min < current.min
    or wanted.max > current.max
    or wanted.max_speed > current.max_speed
    or wanted.park != current.park
    or (wanted.in_service and not current.in_service)

  if loosens and wanted.revision != current.revision {
    fail error.conflict("the current revision is {current.revision}", code: "stale")
  }

  Joint { ..wanted, revision: current.revision + 1 }
}

fn set_limits(edit state: State, name: Str, take figure: Figure) {
  claim if succeeds { state.figures.row(name) == old figure }

  // It's halted if what it was doing breaks the new limits, and otherwise its show goes on.
  claim if succeeds and (old state).stages.row(name) is some(was) {
    state.stages.row(name) is some(now)
      and (old state).figures.row(name) is some(replaced)
      and if was.phase is not :halted
          and orders.may_be_in(old state, name, (old figure).joints, was.phase) {
            now.phase == was.phase
              and now.version
                == was.version + if replaced.parked() == (old figure).parked() { 0 } else { 1 }
          } else {
            now.phase is :halted and now.version == was.version + 1
          }
  }

  // The harm: work on one figure stops another.
  claim state.stages.differs_only_at((old state).stages, name)
  claim state.figures.differs_only_at((old state).figures, name)

  has_new_pose = error.found(state.figures.get(name)).parked() != figure.parked()
  state.figures.put(name, figure)

  // A figure that's halted already, or has a new pose to park in, gets a new version too, so that
  // it isn't reported parked by old limits.
  var stage = error.found(state.stages.get(name))
  is_halted = stage.phase is :halted or not state.is_stage_safe(name)
  if is_halted or has_new_pose {
    stage.enter(if is_halted { :halted } else { stage.phase })
    state.stages.put(name, stage)
  }
}
