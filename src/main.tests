// Tests of the whole server, across its routes.
import json
import time
import server/access_test { Customer }
import server/request_search
import server/scenarios { as_user, checkpoint, kill, move_clock, start }
import ./scenes {
  everyday, expect_refused, halloween, macaw, medley, signed_in, wave, with_server, without_neck,
}

with scenarios

// One park's staff share everything, so these customers only differ in their names.
fn set_up_staff(name: Str) -> Customer {
  root = signed_in("root")
  jobs = ["animator", "technician", "supervisor", "operator"]
  person = json.object().put("name", name).put("password", "{name} password").put("jobs", jobs)
  expect root.post("/people", person.finish()).status() == 201
  (all, idle) = (signed_in(name), scenes.hire("{name}_idle", "operator"))
  _ = scenes.hire("{name}_gone", "operator")
  expect root.get("/people/{name}").status() == 200
  expect root.put("/people/{name}_idle/jobs", `{"jobs":[]}`).status() == 200
  expect root.put("/people/{name}_gone/jobs", `{"jobs":["animator","operator"]}`).status() == 200
  expect root.delete("/people/{name}_gone").status() == 204

  expect all.post("/figures", macaw.replace("macaw", name)).status() == 201
  for gesture in ["wave", "flap"] {
    expect all.put("/gestures/{name}-{gesture}", wave(4, 1)).status() == 200
  }

  show = medley.replace("macaw", name).replace("wave", "{name}-wave").replace("flap", "{name}-flap")
  expect all.put("/shows/{name}", show).status() == 200
  for (path, body) in [("/gestures/{name}-spare", wave(4, 1)), ("/shows/{name}-spare", show)] {
    expect all.delete("{path}?revision={all.put(path, body).int_at("revision")}").status() == 204
  }

  expect all.post("/shows/{name}/preview", everyday).status() == 200
  id = all.post("/shows/{name}/releases", halloween).text_at("id")
  reduced = all.post("/shows/{name}/releases", without_neck).text_at("id")
  expect all.post("/shows/{name}/releases", everyday).status() == 201
  expect all.get("/figures/{name}/moments?to={id}").status() == 200
  calendar = scenes.calendar([scenes.always([id, reduced])])
  expect all.put("/figures/{name}/calendar?revision=0", calendar).status() == 200
  plan = scenes.plan_path(name, "2090-01-01", "2092-01-01")
  expect all.get("{plan}&without=neck").status() == 200
  stage = "/figures/{name}/stage"
  expect all.post("{stage}/follow", `{"version":1}`).status() == 200
  expect all.post("{stage}/switched", `{"version":2}`).status() == 200
  expect all.post("{stage}/switch", json.object().put("version", 3).put("to", id).finish()).status()
    == 200
  expect all.post("{stage}/switched", `{"version":4}`).status() == 200
  expect all.patch("/figures/{name}/joints/wing", `{"in_service":false,"revision":1}`).status()
    == 200
  expect all.post("{stage}/parked", `{"version":6}`).status() == 200
  expect all.post("{stage}/resume", `{"version":7,"hold":"technician"}`).status() == 200
  expect all.post("{stage}/parked", `{"version":8}`).status() == 200
  named = json.object().put("version", 9).put("hold", "technician").put("person", name)
  expect all.post("{stage}/resume", named.finish()).status() == 200

  Customer {
    people: [all, idle],
    staff: [root],
    staff_only: ["/people/*"],
    refused: [
      (idle, "POST PUT PATCH DELETE /* except /shows/:show/preview /login /logout /password"),
    ],
  }
}

test "a guest is shown nothing, and someone with no job changes nothing" {
  set_time_limit(5m)
  access_test.run(with_server, set_up_staff, [:shared("/*")])
}

test "no sequence of requests breaks a rule or causes a panic" (seed: request_search.Seed) {
  set_time_limit(5m)

  // The search can't follow a stage's version, so these rarely save. controller.tests has them.
  versioned = ["switch", "follow", "switched", "parked", "resume"].map(
    step => "POST /figures/:figure/stage/{step}"
  )
  request_search.run(with_server, seed, set_up_staff, except: versioned.map<Str>(route => route))
}

// Each folder of old data has README.md's parrot.
const stage_path = "/figures/parrot/stage"

fn with_old_data(saved: [(Str, [u8])], autostart: Bool = true, scene: fn()) {
  paths = saved.map(((name, _)) => "data/{name}")
  files = List.filled_by(paths.size, at => (paths[at][..], saved[at].1))

  // A scene can't check a password that was hashed outside it, so this names a new admin.
  settings: [Str] = ["ADMIN_NAME=tess", "ADMIN_PASSWORD=tess password"]
  scenarios.run(main, autostart: autostart, settings: settings, files: files, scene)
}

// The build from before joints had revisions saved this, and only its trailing zeros were cut. It's
// README.md's parrot playing the everyday greeting, after two changes to its neck.
const before_revisions = embed "../test/before-revisions/"

test "data from before joints had revisions opens with each at 1, and is otherwise as it was" {
  with_old_data(before_revisions, () => {
    tess = signed_in("tess")
    figure = tess.get("/figures/parrot")
    expect figure.json_at("joints.0")
      == `{"name":"wing","min":0,"max":90,"max_speed":10,"park":0,"in_service":true,"revision":1}`
    expect figure.json_at("joints.1")
      == `{"name":"neck","min":-40,"max":30,"max_speed":6,"park":0,"in_service":true,"revision":1}`

    id = "06649d7eece790888fd9bdad82dd04fa"
    stage = tess.get(stage_path)
    expect stage.int_at("version") == 3 and stage.text_at("release") == id
    expect tess.get("/figures/parrot/releases/{id}").text_at("fingerprint")
      == "929c2bf1969a69d736647f66d2a31f4a2903254a0a5cd711d4f92eaaf9d06b2f"
    expect tess.get("/figures/parrot/releases/{id}/track").json_at("positions")
      == `{"wing":[0,0,8,16,8,0,0,0,0,0,0,0],"neck":[10,15,20,25,30,26,22,18,14,10,10,10]}`

    expect tess.put("/people/tess/jobs", `{"jobs":["technician"]}`).status() == 200
    expect tess.patch("/figures/parrot/joints/neck", `{"max":40,"revision":1}`).status() == 200
    kill()
    start([])
    expect tess.get("/figures/parrot").int_at("joints.1.revision") == 2
  })
}

// The build from before calendars saved this in the same way. The parrot was reported parked, and
// then a supervisor began a switch to the everyday greeting. Neither placed a hold then.
const before_calendars = embed "../test/before-calendars/"

test "data from before calendars opens in the middle of its switch, with no seasons or holds" {
  with_old_data(before_calendars, () => {
    (tess, id) = (signed_in("tess"), "06649ed1fc118098d3c31a65b8fc9e0b")
    stage = tess.get(stage_path)
    expect stage.int_at("version") == 3 and stage.json_at("holds") == "[]"
    expect stage.text_at("switch.from") == "parked" and stage.text_at("switch.to") == id
    expect stage.json_at("switch.crossing") == `{"leave_at":0,"bridge_ticks":1,"enter_at":0}`
    expect stage.json_at("switch.bridge") == `{"wing":[0],"neck":[5]}`
    expect tess.get("/figures/parrot/calendar").body == `{"revision":0,"seasons":[]}`

    expect tess.put("/people/tess/jobs", `{"jobs":["operator"]}`).status() == 200
    confirmed = tess.post("{stage_path}/switched", `{"version":3}`)
    expect confirmed.text_at("release") == id and confirmed.json_at("holds") == "[]"
  })
}

// The build from before eased bridges saved this in the same way. A supervisor had begun to park
// the parrot from tick 4 of the everyday greeting.
const before_easing = embed "../test/before-easing/"

test "a switch that was saved before eased bridges keeps its even one, and is judged by it" {
  with_old_data(before_easing, () => {
    tess = signed_in("tess")
    stage = tess.get(stage_path)
    expect stage.int_at("version") == 4 and stage.json_at("holds") == `["supervisor"]`
    expect stage.json_at("switch.crossing") == `{"leave_at":4,"bridge_ticks":5,"enter_at":0}`
    expect stage.json_at("switch.bridge") == `{"wing":[7,5,4,3,1],"neck":[25,20,15,10,5]}`

    // Eased, the neck would move by 7.
    expect tess.put("/people/tess/jobs", `{"jobs":["technician"]}`).status() == 200
    expect tess.patch("/figures/parrot/joints/neck", `{"max_speed":5}`).status() == 200
    expect tess.get(stage_path).body == stage.body
  })
}

// The build from before holds had names saved this in the same way. Its admin reported the parrot
// parked, under an idempotency key. They reported a toucan parked too, and then began a switch of
// it.
const before_named_holds = embed "../test/before-named-holds/"

test "a hold that was saved with no name is lifted by a technician who has none of their own" {
  with_old_data(before_named_holds, () => {
    tess = signed_in("tess")
    expect tess.put("/people/tess/jobs", `{"jobs":["technician","supervisor"]}`).status() == 200
    expect tess.get(stage_path).body
      == `{"version":2,"status":"parked","holds":["technician"],"held_by":[]}`
    expect tess.post("{stage_path}/switch", `{"version":2,"to":"parked"}`).text_at("error")
      == "held"

    resume = "{stage_path}/resume"
    for person in ["root", "tess", ""] {
      named = json.object().put("version", 2).put("hold", "technician").put("person", person)
      expect tess.post(resume, named.finish()).text_at("error") == "not_held"
    }

    expect tess.post("{stage_path}/parked", `{"version":2}`).json_at("held_by") == `["tess"]`
    kill()
    start([])
    expect tess.post(resume, `{"version":3,"hold":"technician"}`).body
      == `{"version":4,"status":"parked","holds":["technician"],"held_by":[]}`
    expect tess.post(resume, `{"version":4,"hold":"technician"}`).body
      == `{"version":5,"status":"parked","holds":[],"held_by":[]}`
    expect tess.post("{stage_path}/switch", `{"version":5,"to":"parked"}`).status() == 200
  })
}

test "a switch that was begun under a technician's hold can be confirmed, but not followed by another" {
  with_old_data(before_named_holds, () => {
    (tess, stage) = (signed_in("tess"), "/figures/toucan/stage")
    jobs = `{"jobs":["technician","supervisor","operator"]}`
    expect tess.put("/people/tess/jobs", jobs).status() == 200
    expect tess.post("{stage}/switch", `{"version":3,"to":"parked"}`).text_at("error")
      == "switching"
    confirmed = tess.post("{stage}/switched", `{"version":3}`)
    expect confirmed.json_at("holds") == `["supervisor","technician"]`
    expect tess.post("{stage}/switch", `{"version":4,"to":"parked"}`).text_at("error") == "held"

    lifted = tess.post("{stage}/resume", `{"version":4,"hold":"technician"}`)
    expect lifted.text_at("status") == "playing" and lifted.json_at("holds") == `["supervisor"]`
  })
}

test "a retry isn't sent the stage that an earlier build kept for it" {
  with_old_data(before_named_holds, autostart: false, () => {
    // A minute after it was saved, its admin is still signed in.
    soon_after = time.parse("2027-01-09T12:13:19Z") else panic("that's a time")
    move_clock(soon_after - Moment.from_ms(checkpoint().at))
    start(["ADMIN_NAME=root"])
    root = as_user("root").with_header("authorization", "Bearer [REDACTED]")
    lifted = root.post("{stage_path}/resume", `{"version":2,"hold":"technician"}`)
    retry = root.with_header("idempotency-key", "k").post("{stage_path}/parked", `{"version":1}`)
    expect_refused(retry, 409, "already_done")
    expect retry.header("x-already-done") == "1" and root.get(stage_path).body == lifted.body
  })
}
