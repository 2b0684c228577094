// The routes for planning a figure's seasons. None of them touches its stage.
import error
import json { Json }
import server/http { Request, Response, SignedIn }
import server/verbs { Verbs }
import ./access
import ./drafts { Replaces, Saved }
import ./names { Name }
import ./season { Calendar, Seasons }
import ./state { database }

pub fn add_routes(edit router: http.Router<Text>) {
  router.read("GET /figures/:figure/calendar", get_calendar)
  router.with(http.Options { max_body: 8 << 20, cpu: 2s }, group => {
    group.write("PUT /figures/:figure/calendar", put_calendar)
  })
}

fn get_calendar(_: SignedIn<Text>, request: Request, figure: Name) -> Calendar {
  database.read(request, state => {
    if not state.figures.has(figure) { fail error.not_found() }
    state.calendar_of(figure)
  })
}

data NewCalendar is Json { seasons: Seasons }

// A season may name a release that's suspended, since it may be able to play by then.
fn put_calendar(
  caller: SignedIn<Text>,
  request: Request,
  figure: Name,
  replaces: Replaces,
  new: NewCalendar,
) -> Response {
  database.write(request, caller, (state, tx) => {
    access.require_job(state, tx, :supervisor)
    if not state.figures.has(figure) { fail error.not_found() }
    current = state.calendar_of(figure).revision
    drafts.check_revision(current, replaces)
    for season in new.seasons {
      for id in season.releases {
        if not state.has_act(figure, id) { fail names.unknown("release", id) }
      }
    }

    revision = current + 1
    state.calendars.put(figure, Calendar { revision, seasons: new.seasons })
    http.json_of(200, Saved { revision })
  })
}
