// The animators' routes.
import error
import json { Json }
import server/http { Request, Response, SignedIn }
import server/verbs { Verbs }
import ./access
import ./draft { Draft }
import ./gesture { Gesture, Offsets }
import ./lists { Names, PageQuery }
import ./names { Name }
import ./revisions { check_revision, Replaces, Saved }
import ./room
import ./show { Show }
import ./state { database, State }

pub fn add_routes(edit router: http.Router<Text>) {
  router.read("GET /gestures", list_gestures)
  router.read("GET /gestures/:gesture", get_gesture)
  router.write("DELETE /gestures/:gesture", delete_gesture)
  router.read("GET /shows", list_shows)
  router.read("GET /shows/:show", get_show)
  router.write("DELETE /shows/:show", delete_show)
  router.with(http.Options { max_body: 8 << 20, cpu: 2s }, group => {
    group.write("PUT /gestures/:gesture", put_gesture)
    group.write("PUT /shows/:show", put_show)
  })
}

pub table query_names(route: Str) -> [Str] {
  "GET /gestures" or "GET /shows"             => lists.page_query_names
  "PUT /gestures/:gesture" or "DELETE /gestures/:gesture" => revisions.replaces_names
  "PUT /shows/:show" or "DELETE /shows/:show" => revisions.replaces_names
  else                                        => []
}

data NewGesture is Json { offsets: Offsets }
data GestureReply is Json { revision: Int, ticks: Int, offsets: Offsets }

fn list_gestures(_: SignedIn<Text>, request: Request, query: PageQuery) -> Names {
  database.read(request, state => lists.names(state.gestures, query))
}

fn get_gesture(_: SignedIn<Text>, request: Request, gesture: Name) -> GestureReply {
  database.read(request, state => {
    found = error.found(state.gestures.get(gesture))
    GestureReply { revision: found.revision, ticks: found.length(), offsets: found.offsets.value }
  })
}

fn put_gesture(
  caller: SignedIn<Text>,
  request: Request,
  gesture: Name,
  replaces: Replaces,
  new: NewGesture,
) -> Response {
  room.write_draft(request, caller, replaces, (state, tx) => {
    access.require_job(state, tx, :animator)
    check_revision(state.gestures.get(gesture)?.revision, replaces)
    revision = state.next_revision()
    state.gestures.put(gesture, Gesture { revision, offsets: Frozen.of(new.offsets) })
    http.json_of(200, Saved { revision })
  })
}

fn delete_gesture(
  caller: SignedIn<Text>,
  request: Request,
  gesture: Name,
  replaces: Replaces,
) -> Response {
  database.write(request, caller, (state, tx) => {
    access.require_job(state, tx, :animator)
    check_revision(error.found(state.gestures.get(gesture)).revision, replaces)
    if state.is_gesture_used(gesture) { fail error.conflict("a show uses it", code: "in_use") }
    state.gestures.remove(gesture)
    http.empty(204)
  })
}

data ShowReply is Json { revision: Int, show: Show }

fn list_shows(_: SignedIn<Text>, request: Request, query: PageQuery) -> Names {
  database.read(request, state => lists.names(state.shows, query))
}

fn get_show(_: SignedIn<Text>, request: Request, show: Name) -> ShowReply {
  database.read(request, state => {
    draft = error.found(state.shows.get(show))
    ShowReply { revision: draft.revision, show: draft.show.value }
  })
}

// A draft may break the figure's limits. Only publishing needs it to be safe.
fn put_show(
  caller: SignedIn<Text>,
  request: Request,
  show: Name,
  replaces: Replaces,
  new: Show,
) -> Response {
  room.write_draft(request, caller, replaces, (state, tx) => {
    access.require_job(state, tx, :animator)
    check_revision(state.shows.get(show)?.revision, replaces)
    check_references(state, new)
    revision = state.next_revision()
    state.shows.put(show, Draft { revision, show: Frozen.of(new) })
    http.json_of(200, Saved { revision })
  })
}

fn check_references(state: State, show: Show) {
  figure = state.figures.get(show.figure) else fail names.unknown("figure", show.figure)
  for joint, _ in show.positions {
    if not figure.has_joint(joint) { fail names.unknown("joint", joint) }
  }

  for name in show.gesture_names() {
    if not state.gestures.has(name) { fail names.unknown("gesture", name) }
  }
}

fn delete_show(
  caller: SignedIn<Text>,
  request: Request,
  show: Name,
  replaces: Replaces,
) -> Response {
  database.write(request, caller, (state, tx) => {
    access.require_job(state, tx, :animator)
    check_revision(error.found(state.shows.get(show)).revision, replaces)
    state.shows.remove(show)
    http.empty(204)
  })
}
