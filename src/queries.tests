import server/scenarios { Reply, anonymous, fill_in_path, served_routes, stored_rows }
import ./scenes { always, everyday, expect_plan, open_with_parrot, plan_path, with_server }

with scenarios

fn expect_unknown(reply: Reply, name: Str) {
  expect reply.status() == 400 and reply.text_at("message").contains(name)
}

test "a misplaced or misspelled query is refused, and nothing is published" {
  with_server(() => {
    crew = open_with_parrot()
    full = crew.publish(everyday)
    expect crew.set_seasons([always([full])]).status() == 200
    for (name, value) in [("fingerprint", "abc"), ("without", "neck")] {
      expect_unknown(crew.sue.post("/shows/greeting/releases?{name}={value}", everyday), name)
    }

    expect crew.sue.get("/figures/parrot/releases").int_at("releases.size") == 1

    plan = plan_path("parrot", "2090-10-01", "2090-11-01")
    expect_unknown(crew.sue.get("{plan}&withot=neck"), "withot")
    expect_plan(crew.sue.get("{plan}&without=neck"), "2090-10-01", [(none, "parked", "2090-11-01")])
    expect_unknown(crew.sue.get("/figures/parrot/moments?to={full}&max_brige=1"), "max_brige")
    expect crew.sue.get("/figures?limit=1").status() == 200
    expect crew.sue.get("/healthz?probe=1").status() == 200
  })
}

// This is from README.md's list of routes.
table documented_names(route: Str) -> Str {
  "GET /figures" or "GET /gestures" or "GET /shows" => "from limit"
  "GET /figures/:figure/releases"             => "from limit"
  "PUT /gestures/:gesture" or "DELETE /gestures/:gesture" => "revision"
  "PUT /shows/:show" or "DELETE /shows/:show" => "revision"
  "PUT /figures/:figure/calendar"             => "revision"
  "GET /figures/:figure/plan"                 => "begins ends without"
  "GET /figures/:figure/moments"              => "to max_bridge"
  else                                        => ""
}

test "every route refuses just the names that it doesn't take, and saves nothing" {
  names = "from limit revision begins ends without to max_bridge fingerprint version figure Limit"
  with_server(() => {
    _ = open_with_parrot()
    root = scenes.give_every_job("root")
    (routes, saved) =
      (served_routes().filter(((_, pattern)) => pattern != "/healthz"), stored_rows())
    expect routes.size > 30
    for (method, pattern) in routes {
      path = fill_in_path(pattern, ["parrot"])[0]
      for name in names.words() {
        reply = root.call(method, "{path}?{name}=1", "")
        is_refused = reply.status() == 400 and reply.text_at("error") == "unknown_name"
        expect is_refused == not documented_names("{method} {pattern}").words().has(name)
        if is_refused { expect_unknown(reply, name) }
      }
    }

    expect stored_rows() == saved
  })
}

test "a name is judged as the route would read it, and only once the route and the caller are known" {
  with_server(() => {
    sue = open_with_parrot().sue
    for query in ["", "&", "%6Cimit=1", "limit=1&&from="] {
      expect sue.get("/figures?{query}").status() == 200
    }

    expect sue.get("/figures?%6Cimit=0").text_at("field") == "limit"
    expect sue.call("HEAD", "/figures?limit=1", "").status() == 200
    expect sue.call("HEAD", "/figures?limt=1", "").status() == 400
    expect sue.get("/figures?=1").status() == 400
    for name in ["limt", "limit[]", "?limit", "x;limit"] {
      for query in [name, "{name}=", "limit=1&{name}=1"] {
        expect_unknown(sue.get("/figures?{query}"), name)
      }
    }

    expect anonymous().get("/figures?limt=1").status() == 401
    expect sue.get("/people/sue?limt=1").status() == 403
    expect sue.get("/puppets?limt=1").status() == 404
    expect sue.delete("/figures?limt=1").status() == 405
  })
}
