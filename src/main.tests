// Tests of the whole server, across its routes.
import json { Json }
import server/access_test { Customer }
import server/request_search
import server/scenarios { kill, start }
import ./scenes {
  Crew, everyday, greeting, halloween, open_park, parrot, signed_in, stage_path, wave, with_server,
  without_neck,
}

with scenarios

// What a figure's controller reads. These types and the player below share no code with the server.
data Limits { name: Text, min: Int, max: Int, max_speed: Int, park: Int, in_service: Bool }
data Parrot is Json { joints: List<Limits> }
data Motion is Json { positions: Map<Text, List<Int>> }
data Cut { leave_at: Int, enter_at: Int }
data Plan { from: Text, to: Text, crossing: Cut, bridge: Map<Text, List<Int>> }
data Orders is Json { status: Text, release: Text?, switch: Plan? }

fn fetch_loop(crew: Crew, act: Str, joint: Limits) -> List<Int> {
  if act == "parked" { return [joint.park] }
  motion = json.decode<Motion>(crew.otto.get("/figures/parrot/releases/{act}/track").body)
  motion.positions.get(joint.name) else panic("a track has every joint")
}

// Plays what the stage says, tick by tick, and expects no joint to be harmed.
fn play_stage(crew: Crew) {
  orders = json.decode<Orders>(crew.otto.get(stage_path).body)
  if orders.status == "halted" { return }
  for joint in json.decode<Parrot>(crew.otto.get("/figures/parrot").body).joints {
    played = if orders.switch is some(plan) {
      (from, to) = (fetch_loop(crew, plan.from, joint), fetch_loop(crew, plan.to, joint))
      bridge = plan.bridge.get(joint.name) else panic("a bridge has every joint")
      [
        from,
        copy from[..plan.crossing.leave_at + 1],
        bridge,
        copy to[plan.crossing.enter_at..],
        to,
      ].flat_map(part => part)
    } else {
      once = fetch_loop(crew, orders.release else "parked", joint)
      once + once
    }

    for tick, position in played {
      expect joint.min <= position <= joint.max
      expect joint.in_service or position == joint.park
      expect tick == 0 or (position - played[tick - 1]).abs() <= joint.max_speed
    }
  }
}

type Few = Int where 0 <= it <= 23

type Event =
  | publish(Few)
  | switch(Few, Few)
  | confirm
  | park
  | delete(Few)
  | redraft(Few)
  | set_speed(Few)
  | set_max(Few)
  | set_park(Few)
  | set_in_service(Bool)
  | restart

fn happen(crew: Crew, edit acts: List<Text>, event: Event) {
  match event {
    :publish(n) => {
      reply = crew.sue.post("/shows/greeting/releases", [everyday, halloween, without_neck][n % 3])
      if reply.status() != 422 { acts.push(reply.text_at("id")) }
    }
    :switch(n, tick) => {
      body = crew.at_version().put("to", acts[n % acts.size])
      is_parked = crew.status() == "parked"
      reply = crew.sue.post(
        "{stage_path}/switch",
        body.put("leave_at", if is_parked { 0 } else { tick }).finish(),
      )
      expect reply.status() is 200 | 409
    }
    :confirm => {
      was_switching = crew.status() == "switching"
      expect crew.confirm().status() == if was_switching { 200 } else { 409 }
    }
    :park =>
      expect crew.tess.post("{stage_path}/parked", crew.at_version().finish()).status() == 200
    :delete(n) => if crew.sue.delete("/figures/parrot/releases/{acts[n % acts.size]}").status()
        == 204 {
      _ = acts.remove(n % acts.size)
    }
    :redraft(n) => {
      revision = crew.ann.get("/gestures/wave").int_at("revision")
      expect crew.ann.put("/gestures/wave?revision={revision}", wave(2 * n, 4)).status() == 200
    }
    :set_speed(n) => crew.adjust("neck", json.object().put("max_speed", 3 + n % 5).finish())
    :set_max(n) => crew.adjust("wing", json.object().put("max", 20 + n).finish())
    :set_park(n) => crew.adjust("neck", json.object().put("park", 5 + n % 2 * 20).finish())
    :set_in_service(works) => crew.adjust("neck", json.object().put("in_service", works).finish())
    :restart => {
      kill()
      start([])
    }
  }
}

type Day = List<Event> where it.size <= 12

test "whatever the staff do, a controller that obeys the stage never harms the figure" (day: Day) {
  set_time_limit(5m)
  with_server(() => {
    crew = open_park()
    var acts: List<Text> = ["parked", crew.publish(halloween), crew.publish(without_neck)]
    crew.play(acts[1])
    for event in day {
      happen(crew, edit acts, event)
      play_stage(crew)
    }
  })
}

// One park's staff share everything, so these customers only differ in their names.
fn set_up_staff(name: Str) -> Customer {
  root = signed_in("root")
  jobs = ["animator", "technician", "supervisor", "operator"]
  person = json.object().put("name", name).put("password", "{name} password").put("jobs", jobs)
  expect root.post("/people", person.finish()).status() == 201
  (all, idle) = (signed_in(name), scenes.hire("{name}_idle", "operator"))
  _ = scenes.hire("{name}_gone", "operator")
  expect root.get("/people/{name}").status() == 200
  expect root.put("/people/{name}_idle/jobs", `{"jobs":[]}`).status() == 200
  expect root.put("/people/{name}_gone/jobs", `{"jobs":["animator","operator"]}`).status() == 200
  expect root.delete("/people/{name}_gone").status() == 204

  expect all.post("/figures", parrot.replace("parrot", name)).status() == 201
  for gesture in ["wave", "flap"] {
    expect all.put("/gestures/{name}-{gesture}", wave(4, 1)).status() == 200
  }

  show =
    greeting.replace("parrot", name).replace("wave", "{name}-wave").replace("flap", "{name}-flap")
  expect all.put("/shows/{name}", show).status() == 200
  for (path, body) in [("/gestures/{name}-spare", wave(4, 1)), ("/shows/{name}-spare", show)] {
    expect all.delete("{path}?revision={all.put(path, body).int_at("revision")}").status() == 204
  }

  expect all.post("/shows/{name}/preview", everyday).status() == 200
  id = all.post("/shows/{name}/releases", halloween).text_at("id")
  expect all.post("/shows/{name}/releases", without_neck).status() == 201
  expect all.get("/figures/{name}/moments?to={id}").status() == 200
  stage = "/figures/{name}/stage"
  expect all.post("{stage}/switch", json.object().put("version", 1).put("to", id).finish()).status()
    == 200
  expect all.post("{stage}/switched", `{"version":2}`).status() == 200
  expect all.patch("/figures/{name}/joints/wing", `{"in_service":false}`).status() == 200
  expect all.post("{stage}/parked", `{"version":4}`).status() == 200

  Customer {
    people: [all, idle],
    staff: [root],
    staff_only: ["/people/*"],
    refused: [
      (idle, "POST PUT PATCH DELETE /* except /shows/:show/preview /login /logout /password"),
    ],
  }
}

test "a guest is shown nothing, and someone with no job changes nothing" {
  set_time_limit(5m)
  access_test.run(with_server, set_up_staff, [:shared("/*")])
}

test "no sequence of requests breaks a rule or causes a panic" (seed: request_search.Seed) {
  set_time_limit(5m)

  // The search can't follow a stage's version, so these rarely save. The controller's test has
  // them.
  versioned = ["switch", "switched", "parked"].map(step => "POST /figures/:figure/stage/{step}")
  request_search.run(with_server, seed, set_up_staff, except: versioned.map<Str>(route => route))
}
