// A scene can only pretend that memory is short. The scripts in test/ really fill it.
import json
import runtime
import server/scenarios { TestClient }
import ./scenes {
  always, calendar, everyday, expect_refused, give_every_job, macaw, medley, open_with_macaw,
  season, wave, with_server,
}

with scenarios

// Opens the park with the macaw parked and due to be, and returns someone with all four jobs.
fn all_rounder(name: Str) -> TestClient {
  expect open_with_macaw().set_seasons([always(["parked"])]).status() == 200
  give_every_job(name)
}

type Addition = gesture | longer_gesture | show | release | figure | calendar | poll

fn longer_flap() -> Text {
  keys = List.filled_by(20, tick => json.object().put("tick", tick).put("position", 0).finish())
  `{"offsets":{"wing":[KEYS]}}`.replace("KEYS", keys.join(","))
}

fn longer_calendar() -> Text {
  calendar(List.filled_by(20, n => season("year-{n}", "2000-01-01", "2091-01-01", ["parked"])))
}

fn add(by: TestClient, addition: Addition) -> scenarios.Reply {
  match addition {
    :gesture => by.put("/gestures/bow", wave(8, 2))
    :longer_gesture => by.put("/gestures/flap?revision=2", longer_flap())
    :show => by.put("/shows/farewell", medley)
    :release => by.post("/shows/medley/releases", everyday)
    :figure => by.post("/figures", macaw.replace("macaw", "toucan"))
    :calendar => by.put("/figures/macaw/calendar?revision=1", longer_calendar())
    :poll =>
      by.with_header("idempotency-key", "poll").post("/figures/macaw/stage/follow", `{"version":1}`)
  }
}

fn everything(by: TestClient) -> List<Text> {
  rows = ["/gestures", "/gestures/flap", "/shows", "/figures"].map(path => by.get(path).body)
  rows + ["releases", "calendar", "stage"].map(part => by.get("/figures/macaw/{part}").body)
}

test "nobody, not even the admin, adds to a full server" {
  (name, addition) = (each("sue", "root"), each(Addition.all))
  with_server(() => {
    person = all_rounder(name)
    before = everything(person)
    runtime.simulate_memory_shortage(true)
    refusal = add(person, addition)
    expect_refused(refusal, 507, "memory")
    expect everything(person) == before

    runtime.simulate_memory_shortage(false)
    expect add(person, addition).status() < 300
  })
}

test "a full server still answers a retry, a poll with no key, and a request that's wrong" {
  name = each("sue", "root")
  with_server(() => {
    person = all_rounder(name)
    keyed = person.with_header("idempotency-key", "k")
    published = add(keyed, :release)
    expect published.status() == 201

    runtime.simulate_memory_shortage(true)
    expect add(keyed, :release).body == published.body
    expect person.post("/figures/macaw/stage/follow", `{"version":1}`).status() == 200
    expect person.put("/gestures/wave", wave(8, 2)).text_at("error") == "stale"
    expect person.post("/figures", macaw).text_at("error") == "taken"
  })
}
