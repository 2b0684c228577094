// The routes that turn a draft into a motion track.
import error
import format
import json { Json }
import server/http { Created, Reply, Request, Response, SignedIn }
import server/verbs { Verbs }
import ./access
import ./edition { Edition, NameList, Problems, Rendering }
import ./lists { PageQuery }
import ./mix { Gestures, Placed }
import ./names { Name }
import ./release { About, Release }
import ./room
import ./safety { is_safe_loop }
import ./show { Show }
import ./state { database, Figure, Lanes, State }

pub fn add_routes(edit router: http.Router<Text>) {
  // These go through every tick of a track.
  router.with(http.Options { cpu: 10s }, group => {
    group.read("POST /shows/:show/preview", preview)
    group.write("POST /shows/:show/releases", publish)
    group.read("GET /figures/:figure/releases", list)
    group.read("GET /figures/:figure/releases/:release", get)
    group.read("GET /figures/:figure/releases/:release/track", get_track)
    group.write("DELETE /figures/:figure/releases/:release", delete)
  })
}

pub table query_names(route: Str) -> [Str] {
  "GET /figures/:figure/releases" => lists.page_query_names
  else                            => []
}

// One edition of a draft, worked out from a single version of the stored data.
data Rehearsal {
  show: Frozen<Show>,
  figure: Figure,
  rendering: Rendering,
  problems: Problems,
  fingerprint: Text,
}

fn rehearse(state: State, name: Str, wanted: Edition) -> Rehearsal {
  // It mixes the draft and the gestures that are stored now, for the show's own figure.
  claim if succeeds {
    state.shows.row(name) is some(draft)
      and identical(result.show, draft.show)
      and state.figures.row(draft.show.figure) == result.figure
  }

  claim if succeeds {
    result.rendering == edition.render(
      result.show.value,
      gestures_of(state, result.show.value),
      result.figure.joints,
      wanted,
    )
      and result.problems.is_empty() == edition.is_publishable(
        result.show.value,
        gestures_of(state, result.show.value),
        result.figure.joints,
        result.rendering,
      )
  }

  show = error.found(state.shows.get(name)).show
  figure = state.figures.get(show.figure) else panic("a show's figure exists")
  gestures = gestures_of(state, show.value)
  rendering = edition.render(show.value, gestures, figure.joints, wanted)
  problems = edition.problems(show.value, gestures, figure.joints, rendering)
  fingerprint = edition.fingerprint(show.value, rendering)
  Rehearsal { show, figure, rendering, problems, fingerprint }
}

fn gestures_of(state: State, show: Show) -> Gestures {
  claim every _, cues in show.layers {
    every cue in cues {
      identical(result.get(cue.gesture), state.gestures.row(cue.gesture))
    }
  }

  var gestures = Gestures()
  for used in show.gesture_names() {
    gestures[used] = state.gestures.get(used) else panic("a show's gestures exist")
  }

  gestures
}

data Preview is Json {
  publishable: Bool,
  problems: Problems,
  fingerprint: Text,
  cues: List<Placed>,
  positions: Lanes,
}

fn preview(_: SignedIn<Text>, request: Request, show: Name, wanted: Edition) -> Response {
  database.read(request, state => {
    Rehearsal { figure, rendering, problems, fingerprint, .. } = rehearse(state, show, wanted)
    http.json_of(200, Preview {
      publishable: problems.is_empty(),
      problems,
      fingerprint,
      cues: rendering.cues,
      positions: figure.name_lanes(rendering.lanes),
    })
  })
}

data ReleaseReply is Json { id: Text, figure: Text, suspended: Bool, about: format.Flat<About> }

fn describe(name: Str, figure: Figure, id: Str, release: Release) -> ReleaseReply {
  suspended = release.track_for(figure.joints) is none
  ReleaseReply { id, figure: name, suspended, about: format.Flat(release.about) }
}

// With a `fingerprint`, it's published only if it's still what that preview showed.
data NewRelease is Json { layers: NameList, without: NameList = [], fingerprint: Text? }

type Prepared = ready(Rehearsal) | refused(error.Error)

fn publish(caller: SignedIn<Text>, request: Request, show: Name, new: NewRelease) -> Response {
  // Mixing is too slow to do while other writers wait. A refusal is held back until the write, so
  // that a repeated request gets its first answer even if the draft has changed since.
  wanted = Edition { layers: new.layers, without: new.without }
  prepared = Prepared.ready(
    database.read(request, state => rehearse(state, show, wanted))
  ) catch e {
    Prepared.refused(e)
  }

  room.write_addition(request, caller, (state, tx) => {
    access.require_job(state, tx, :supervisor)
    rehearsal = match prepared {
      :ready(rehearsal) => rehearsal
      :refused(e) => fail e
    }

    check_publishable(rehearsal, new.fingerprint)
    about = About {
      show,
      soundtrack: rehearsal.show.soundtrack,
      ticks: rehearsal.show.ticks,
      edition: wanted,
      fingerprint: rehearsal.fingerprint,
      published_by: (tx.members.get(tx.user_id) else panic("the caller is a member")).name,
      published_at: tx.now,
    }

    release = Release(about, rehearsal.rendering.cues, Frozen.of(rehearsal.rendering.lanes))
    (name, id) = (rehearsal.show.figure, tx.new_id())
    reply = describe(name, error.found(state.figures.get(name)), id, release)
    if reply.suspended {
      fail error.conflict("the limits have just changed", code: "stale")
    }

    state.releases.insert((name, id), release)
    Created(reply).respond()
  })
}

fn check_publishable(rehearsal: Rehearsal, previewed: Text?) {
  claim succeeds
    == (rehearsal.problems.is_empty() and (previewed is none or previewed == rehearsal.fingerprint))

  if previewed is some(fingerprint) and fingerprint != rehearsal.fingerprint {
    fail error.conflict("the track has changed since that preview", code: "stale")
  }

  if not rehearsal.problems.is_empty() {
    fail error.new(422, "its preview lists the problems", code: "not_publishable")
  }
}

data Releases { releases: List<ReleaseReply>, next: Text? }
Releases is Json { writes_null = true }

fn list(_: SignedIn<Text>, request: Request, figure: Name, query: PageQuery) -> Releases {
  database.read(request, state => {
    found = error.found(state.figures.get(figure))
    rows = state.releases.all().under(figure)
    page =
      rows.page(query.from, query.limit, ((_, id), release) => describe(figure, found, id, release))
    Releases { releases: page.items, next: page.next }
  })
}

fn get(_: SignedIn<Text>, request: Request, figure: Name, release: Str) -> ReleaseReply {
  database.read(request, state => {
    found = error.found(state.releases.get((figure, release)))
    describe(figure, error.found(state.figures.get(figure)), release, found)
  })
}

data TrackReply is Json { soundtrack: Text, ticks: Int, cues: List<Placed>, positions: Lanes }

fn get_track(_: SignedIn<Text>, request: Request, figure: Name, release: Str) -> Response {
  database.read(request, state => http.json_of(200, describe_track(state, figure, release)))
}

fn describe_track(state: State, name: Str, id: Str) -> TrackReply {
  // A track is withheld only if it doesn't obey the limits that are stored now.
  claim succeeds
    == (state.figures.row(name) is some(figure)
      and state.releases.row((name, id)) is some(release)
      and release.obeys(figure.joints))

  // Each joint is sent the lane that was published for it.
  claim if succeeds
      and state.figures.row(name) is some(figure)
      and state.releases.row((name, id)) is some(release) {
    result.positions.size == figure.joints.size and every at, joint in figure.joints {
      result.positions.get(joint.name) is some(lane) and lane == release.lanes()[at]
    }
  }

  // The harm: a joint looks up its own name in the reply, and is sent past its limits.
  claim if succeeds and state.figures.row(name) is some(figure) {
    every joint in figure.joints {
      result.positions.get(joint.name) is some(lane) and is_safe_loop(joint, lane)
    }
  }

  release = error.found(state.releases.get((name, id)))
  figure = error.found(state.figures.get(name))
  track = release.track_for(figure.joints) else fail suspended()
  TrackReply {
    soundtrack: release.about.soundtrack,
    ticks: release.about.ticks,
    cues: release.cues,
    positions: figure.name_lanes(track.value),
  }
}

pub fn suspended() -> error.Error {
  error.conflict("that release doesn't obey the figure's current limits", code: "suspended")
}

fn delete(caller: SignedIn<Text>, request: Request, figure: Name, release: Str) -> Response {
  database.write(request, caller, (state, tx) => {
    access.require_job(state, tx, :supervisor)
    if not state.releases.has((figure, release)) { fail error.not_found() }
    state.releases.remove((figure, release))
    if not state.is_stage_safe(figure) { fail error.conflict("it's on stage", code: "in_use") }
    if state.calendar_of(figure).names(release) {
      fail error.conflict("a season names it", code: "in_use")
    }

    http.empty(204)
  })
}
