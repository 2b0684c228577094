// The animators' routes.
import error
import json { Json }
import server/http { Request, Response, SignedIn }
import server/verbs { Verbs }
import ./access
import ./gesture { Gesture, Offsets }
import ./lists { Names, Wanted }
import ./names { Name }
import ./state { database }

pub fn add_routes(edit router: http.Router<Text>) {
  router.read("GET /gestures", list_gestures)
  router.read("GET /gestures/:gesture", get_gesture)
  router.write("DELETE /gestures/:gesture", delete_gesture)
  router.with(http.Options { max_body: 8 << 20, cpu: 2s }, group => {
    group.write("PUT /gestures/:gesture", put_gesture)
  })
}

// A write names the revision that it replaces, or 0 if it expects none, so that two animators can't
// overwrite each other.
data Replaces is http.Query { revision: Int = 0 }

fn check_revision(current: Int?, replaces: Replaces) {
  if replaces.revision != (current else 0) {
    fail error.conflict("the current revision is {current else 0}", code: "stale")
  }
}

data NewGesture is Json { offsets: Offsets }
data GestureReply is Json { revision: Int, ticks: Int, offsets: Offsets }
data Saved is Json { revision: Int }

fn list_gestures(_: SignedIn<Text>, request: Request, wanted: Wanted) -> Names {
  database.read(request, state => lists.names(state.gestures, wanted))
}

fn get_gesture(_: SignedIn<Text>, request: Request, gesture: Name) -> GestureReply {
  database.read(request, state => {
    found = error.found(state.gestures.get(gesture))
    GestureReply { revision: found.revision, ticks: found.length(), offsets: found.offsets.value }
  })
}

fn put_gesture(
  caller: SignedIn<Text>,
  request: Request,
  gesture: Name,
  replaces: Replaces,
  new: NewGesture,
) -> Response {
  database.write(request, caller, (state, tx) => {
    access.require_job(state, tx, :animator)
    check_revision(state.gestures.get(gesture)?.revision, replaces)
    revision = state.next_revision()
    state.gestures.put(gesture, Gesture { revision, offsets: Frozen.of(new.offsets) })
    http.json_of(200, Saved { revision })
  })
}

fn delete_gesture(
  caller: SignedIn<Text>,
  request: Request,
  gesture: Name,
  replaces: Replaces,
) -> Response {
  database.write(request, caller, (state, tx) => {
    access.require_job(state, tx, :animator)
    check_revision(error.found(state.gestures.get(gesture)).revision, replaces)
    state.gestures.remove(gesture)
    http.empty(204)
  })
}
