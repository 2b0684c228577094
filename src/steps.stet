// What every step of a stage goes through: the check of its version, its reply, and its retries.
import error
import server/http { Request, Response, SignedIn }
import server/saved_state { Tx }
import ./room
import ./stage { Stage }
import ./stage_reply
import ./state { State }

pub type Step = pure fn(edit State, edit Tx) fails error.Error

// Replies with the stage. A retry is refused, since the stage may have moved on.
pub inline fn take_step(
  request: Request,
  caller: SignedIn<Text>,
  figure: Str,
  step: Step,
) -> Response {
  response = room.write_step(
    request,
    caller,
    (state, tx) => moves_stage(edit state, edit tx, figure, step),
    (state, tx) => {
      tx.mark_response_secret()  // so that the store doesn't keep it for a retry
      stage_reply.describe(state, figure)
    },
  )

  // An earlier build may have kept its reply.
  if response.is_repeat {
    http.add_response_header("x-already-done", "1")
    fail error.conflict("this was already done, so read the stage", code: "already_done")
  }

  response
}

// Takes the step, and returns whether it changed the stage.
inline fn moves_stage(edit state: State, edit tx: Tx, figure: Str, step: Step) -> Bool {
  seen = state.stages.get(figure)?.version
  step(edit state, edit tx)
  state.stages.get(figure)?.version != seen
}

pub fn stage_at(state: State, figure: Str, version: Int) -> Stage {
  claim succeeds == (state.stages.row(figure) is some(stage) and stage.version == version)

  stage = error.found(state.stages.get(figure))
  if stage.version != version {
    fail error.conflict("the stage is at version {stage.version}", code: "stale")
  }

  stage
}
