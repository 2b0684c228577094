// Refuses a name in a query that its route doesn't take. The library would skip it, so a misspelled
// one would pass for one that's left out.
import error
import url
import server/http
import ./calendars
import ./drafts
import ./figures
import ./live
import ./releases

// The library's usual order of refusals, with a check of the query once the caller is known.
pub data KnownNamesOnly {}

pub KnownNamesOnly is http.Order<Text> {
  fn answer(self, edit arrived: http.Arrived<Text>, steps: http.OrderSteps<Text>) -> http.Response {
    arrived.require_path()
    route = arrived.require_route()
    arrived.require_caller()
    if arrived.request().target().cut('?').1 is some(query) {
      method = if route.method == "HEAD" { "GET" } else { route.method }
      route_text = "{method} {arrived.pattern(route)}"
      for param in url.parse_query(query) {
        if not is_taken(route_text, param.name) {
          fail error.with_field(
            error.bad_request("isn't a name that this route takes", code: "unknown_name"),
            param.name,
          )
        }
      }
    }

    arrived.run(steps, route)
  }
}

// A module lists its routes' names just below where it adds them. Any other route takes no query.
fn is_taken(route: Str, name: Str) -> Bool {
  figures.query_names(route).has(name)
    or drafts.query_names(route).has(name)
    or releases.query_names(route).has(name)
    or calendars.query_names(route).has(name)
    or live.query_names(route).has(name)
}
