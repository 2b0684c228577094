// The routes for what a figure is doing now.
import error
import json { Json }
import server/http { Request, Response, SignedIn }
import server/verbs { Verbs }
import ./access
import ./names { Name }
import ./stage { Stage }
import ./state { database, State }

pub fn add_routes(edit router: http.Router<Text>) {
  router.read("GET /figures/:figure/stage", get_stage)
  router.write("POST /figures/:figure/stage/parked", confirm_parked)
}

type Status = parked | playing | halted
data StageReply is Json { version: Int, status: Status, release: Text? = none }

fn describe(stage: Stage) -> StageReply {
  version = stage.version
  match stage.phase {
    :performing(:parked(_)) => StageReply { version, status: :parked }
    :performing(:release(id)) => StageReply { version, status: :playing, release: id }
    :halted => StageReply { version, status: :halted }
  }
}

fn get_stage(_: SignedIn<Text>, request: Request, figure: Name) -> StageReply {
  database.read(request, state => describe(error.found(state.stages.get(figure))))
}

fn stage_at(state: State, figure: Str, version: Int) -> Stage {
  stage = error.found(state.stages.get(figure))
  if stage.version != version {
    fail error.conflict("the stage is at version {stage.version}", code: "stale")
  }

  stage
}

data Seen is Json { version: Int }

// A technician vouches that the figure has stopped, and stands in its parked pose.
fn confirm_parked(caller: SignedIn<Text>, request: Request, figure: Name, seen: Seen) -> Response {
  database.write(request, caller, (state, tx) => {
    access.require_job(state, tx, :technician)
    tx.allow_when_full()
    var stage = stage_at(state, figure, seen.version)
    stage.enter(:performing(error.found(state.figures.get(figure)).parked()))
    state.stages.put(figure, stage)
    http.json_of(200, describe(stage))
  })
}
