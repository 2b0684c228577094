// The library skips a query's unknown names, so a misspelled one would pass for one that's left
// out.
import error
import format
import url
import server/http
import ./calendars { PlanQuery }
import ./lists { PageQuery }
import ./live { MomentsQuery }
import ./revisions { Replaces }

// The library's usual order of refusals, with a check of the query once the caller is known.
pub data KnownNamesOnly {}

pub KnownNamesOnly is http.Order<Text> {
  fn answer(self, edit arrived: http.Arrived<Text>, steps: http.OrderSteps<Text>) -> http.Response {
    arrived.require_path()
    route = arrived.require_route()
    arrived.require_caller()
    if arrived.request().target().cut('?').1 is some(query) {
      method = if route.method == "HEAD" { "GET" } else { route.method }
      taken = names_taken(method, arrived.pattern(route))
      for param in url.parse_query(query) {
        if not taken.has(param.name) {
          fail error.with_field(
            error.bad_request("isn't a name that this route takes", code: "unknown_name"),
            param.name,
          )
        }
      }
    }

    arrived.run(steps, route)
  }
}

// A route that isn't listed takes no query.
table names_taken(method: Str, pattern: Str) -> [Str] {
  "GET"             | "/figures" or "/gestures" or "/shows"  => list_names
  "GET"             | "/figures/:figure/releases"            => list_names
  "PUT" or "DELETE" | "/gestures/:gesture" or "/shows/:show" => replace_names
  "PUT"             | "/figures/:figure/calendar"            => replace_names
  "GET"             | "/figures/:figure/plan"                => plan_names
  "GET"             | "/figures/:figure/moments"             => moment_names
  _                 | _                                      => []
}

const list_names = format.names_of<PageQuery, http.InQuery>()
const replace_names = format.names_of<Replaces, http.InQuery>()
const plan_names = format.names_of<PlanQuery, http.InQuery>()
const moment_names = format.names_of<MomentsQuery, http.InQuery>()
