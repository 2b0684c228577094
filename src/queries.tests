import server/scenarios { Reply }
import ./scenes { always, draft_first_show, everyday, expect_plan, plan_path, with_server }

with scenarios

fn expect_unknown(reply: Reply, name: Str) {
  expect reply.status() == 400 and reply.text_at("message").contains(name)
}

test "a misplaced or misspelled query is refused, and nothing is published" {
  with_server(() => {
    crew = draft_first_show()
    full = crew.publish(everyday)
    expect crew.set_seasons([always([full])]).status() == 200
    for (name, value) in [("fingerprint", "abc"), ("without", "neck")] {
      expect_unknown(crew.sue.post("/shows/greeting/releases?{name}={value}", everyday), name)
    }

    expect crew.sue.get("/figures/parrot/releases").int_at("releases.size") == 1

    plan = plan_path("2090-10-01", "2090-11-01")
    expect_unknown(crew.sue.get("{plan}&withot=neck"), "withot")
    expect_plan(crew.sue.get("{plan}&without=neck"), "2090-10-01", [(none, "parked", "2090-11-01")])
    expect_unknown(crew.sue.get("/figures/parrot/moments?to={full}&max_brige=1"), "max_brige")
    expect crew.sue.get("/figures?limit=1").status() == 200
    expect crew.sue.get("/healthz?probe=1").status() == 200
  })
}
