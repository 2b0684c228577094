// The routes for planning a figure's seasons. None of them touches its stage.
import error
import format
import json { Json }
import server/http { Request, Response, SignedIn }
import server/verbs { Verbs }
import ./access
import ./due
import ./joint { Joint }
import ./names { Name }
import ./revisions { check_revision, Replaces, Saved }
import ./room
import ./season { Calendar, Seasons, Time }
import ./state { database, Figure }

pub fn add_routes(edit router: http.Router<Text>) {
  router.read("GET /figures/:figure/calendar", get_calendar)
  router.with(http.Options { max_body: 8 << 20, cpu: 2s }, group => {
    group.write("PUT /figures/:figure/calendar", put_calendar)
  })

  // This goes through every tick of the releases that it tries.
  router.with(http.Options { cpu: 10s }, group => group.read("GET /figures/:figure/plan", get_plan))
}

pub table query_names(route: Str) -> [Str] {
  "PUT /figures/:figure/calendar" => revisions.replaces_names
  "GET /figures/:figure/plan"     => plan_query_names
  else                            => []
}

fn get_calendar(_: SignedIn<Text>, request: Request, figure: Name) -> Calendar {
  database.read(request, state => {
    if not state.figures.has(figure) { fail error.not_found() }
    state.calendar_of(figure)
  })
}

data NewCalendar is Json { seasons: Seasons }

// A season may name a release that's suspended, since it may be able to play by then.
fn put_calendar(
  caller: SignedIn<Text>,
  request: Request,
  figure: Name,
  replaces: Replaces,
  new: NewCalendar,
) -> Response {
  room.write_addition(request, caller, (state, tx) => {
    access.require_job(state, tx, :supervisor)
    if not state.figures.has(figure) { fail error.not_found() }
    current = state.calendar_of(figure).revision
    check_revision(current, replaces)
    for season in new.seasons {
      for id in season.releases {
        if not state.has_act(figure, id) { fail names.unknown("release", id) }
      }
    }

    revision = current + 1
    state.calendars.put(figure, Calendar { revision, seasons: new.seasons })
    http.json_of(200, Saved { revision })
  })
}

data PlanQuery { begins: Time, ends: Time, without: Text? }
  where begins < ends, "must end after it begins"

// An empty `without` is refused, since the full plan would hide the gaps that were asked about.
PlanQuery is http.Query { null_is_none = false }
const plan_query_names = format.names_of<PlanQuery, http.InQuery>()

data StretchReply { begins: Time, ends: Time, season: Text?, release: Text }
StretchReply is Json { writes_null = true }
data Plan is Json { stretches: List<StretchReply> }

fn get_plan(_: SignedIn<Text>, request: Request, figure: Name, query: PlanQuery) -> Plan {
  database.read(request, state => {
    joints = joints_without(error.found(state.figures.get(figure)), query.without)
    stretches = due.plan(state, figure, joints, query.begins, query.ends)
    Plan {
      stretches: stretches.map(it => {
        StretchReply {
          begins: it.begins,
          ends: it.ends,
          season: it.due.season,
          release: it.due.release,
        }
      }),
    }
  })
}

// Returns today's limits, as if this joint were out of service too.
fn joints_without(figure: Figure, without: Text?) -> List<Joint> {
  claim if succeeds {
    result.size == figure.joints.size and every at, joint in figure.joints {
      result[at] == if joint.name == without { Joint { ..joint, in_service: false } } else { joint }
    }
  }

  some(name) = without else return figure.joints
  if not figure.has_joint(name) { fail names.unknown("joint", name) }
  figure.joints.map(joint => Joint { ..joint, in_service: joint.in_service and joint.name != name })
}
