// The routes that turn a draft into a motion track.
import error
import json { Json }
import server/http { Request, SignedIn }
import server/verbs { Verbs }
import ./edition { Edition, Problems, Rendering }
import ./mix { Gestures, Placed }
import ./names { Name }
import ./show { Show }
import ./state { database, Figure, Lanes, State }

pub fn add_routes(edit router: http.Router<Text>) {
  router.with(http.Options { cpu: 5s }, group => {
    group.read("POST /shows/:show/preview", preview)
  })
}

// One edition of a draft, worked out from a single version of the stored data.
data Rehearsal {
  show: Frozen<Show>,
  figure: Figure,
  rendering: Rendering,
  problems: Problems,
  fingerprint: Text,
}

fn rehearse(state: State, name: Str, wanted: Edition) -> Rehearsal {
  show = error.found(state.shows.get(name)).show
  figure = state.figures.get(show.figure) else panic("a show's figure exists")
  var gestures = Gestures()
  for used in show.gesture_names() {
    gestures[used] = state.gestures.get(used) else panic("a show's gestures exist")
  }

  rendering = edition.render(show.value, gestures, figure.joints, wanted)
  problems = edition.problems(show.value, gestures, figure.joints, rendering)
  fingerprint = edition.fingerprint(show.value, rendering)
  Rehearsal { show, figure, rendering, problems, fingerprint }
}

data Preview is Json {
  publishable: Bool,
  problems: Problems,
  fingerprint: Text,
  cues: List<Placed>,
  positions: Lanes,
}

fn preview(_: SignedIn<Text>, request: Request, show: Name, wanted: Edition) -> http.Response {
  database.read(request, state => {
    Rehearsal { figure, rendering, problems, fingerprint, .. } = rehearse(state, show, wanted)
    http.json_of(200, Preview {
      publishable: problems.is_empty(),
      problems,
      fingerprint,
      cues: rendering.cues,
      positions: figure.name_lanes(rendering.lanes),
    })
  })
}
