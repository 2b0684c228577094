import json
import tasks
import server/scenarios { anonymous, kill, power_loss, start }
import ./scenes {
  Crew, everyday, expect_refused, expect_stage, hire, macaw, open_with_macaw, open_with_parrot,
  parrot, with_server, without_neck,
}

with scenarios

test "a figure is saved once, and survives a crash" {
  with_server(() => {
    tess = hire("tess", "technician")
    expect tess.post("/figures", macaw).status() == 201
    expect tess.post("/figures", macaw).text_at("error") == "taken"

    kill()
    start([])
    expect tess.get("/figures/macaw").int_at("joints.1.max_speed") == 5
    expect tess.get("/figures").json_at("names") == `["macaw"]`
    expect tess.get("/figures/toucan").status() == 404
    expect anonymous().get("/figures/macaw").status() == 401
  })
}

test "limits that make no sense are refused" {
  with_server(() => {
    tess = hire("tess", "technician")
    for (good, bad) in [
      (`"park":0`, `"park":91`),
      (`"min":0`, `"min":1`),
      (`"max":90`, `"max":1000001`),
      (`"max_speed":5`, `"max_speed":0`),
      (`"neck"`, `"wing"`),
    ] {
      expect tess.post("/figures", macaw.replace(good, bad)).status() == 400
    }

    expect tess.post("/figures", `{"name":"rock","joints":[]}`).status() == 400
  })
}

test "a technician changes some of a joint's limits, and the rest stay" {
  with_server(() => {
    Crew { sue, tess, .. } = open_with_macaw()
    neck = "/figures/macaw/joints/neck"
    expect sue.patch(neck, `{"max":50}`).status() == 403
    expect tess.patch(neck, `{"in_service":false}`).status() == 200
    expect tess.patch(neck, `{"max":50,"revision":2}`).body
      == `{"name":"neck","min":-40,"max":50,"max_speed":5,"park":5,"in_service":false,"revision":3}`

    for bad in [`{"max":4}`, `{"max_speed":0}`, `{"name":"wing"}`, `{"name":"head"}`] {
      expect tess.patch(neck, bad).status() == 400
    }

    expect tess.patch("/figures/macaw/joints/tail", "\{}").status() == 404
  })
}

test "an old reading doesn't put a broken joint back in service" {
  with_server(() => {
    crew = open_with_macaw()
    (neck, id) = ("/figures/macaw/joints/neck", crew.publish(everyday))
    reading = crew.tess.get("/figures/macaw").json_at("joints.1")

    tom = crew.tom
    expect tom.patch(neck, `{"max":35}`).status() == 200
    cracked = tom.patch(neck, `{"in_service":false}`).body

    expect crew.tess.patch(neck, reading.replace("-40", "-35")).status() == 409
    expect crew.tess.get("/figures/macaw").json_at("joints.1") == cracked
    expect crew.otto.get("/figures/macaw/releases/{id}/track").text_at("error") == "suspended"
    expect crew.switch(id).text_at("error") == "suspended"
  })
}

type Named = no_revision | earlier | current | later

// Each of the neck's limits, its value, and whether it may be lowered, left out or raised unseen.
const nudges: List<(Text, Int, [Bool; 3])> = [
  ("min", -40, [false, true, true]),
  ("max", 40, [true, true, false]),
  ("max_speed", 5, [true, true, false]),
  ("park", 5, [false, true, false]),
]

test "of all the ways to change a joint, just those that restrict it need no current revision" {
  set_time_limit(2m)
  (works, to_work, named) =
    (each(true, false), each(none, some(true), some(false)), each(Named.all))
  with_server(() => {
    tess = hire("tess", "technician")
    expect tess.post("/figures", macaw).status() == 201
    neck = "/figures/macaw/joints/neck"
    var revision = 1
    for ways in 0..Int(3).pow(nudges.size) {
      var reset = json.object().put("revision", revision).put("in_service", works)
      for (limit, value, _) in nudges { reset = reset.put(limit, value) }
      expect tess.patch(neck, reset.finish()).status() == 200
      revision += 1

      var change = json.object(), only_restricts = works or to_work != some(true)
      for at, (limit, value, may_be_unseen) in nudges {
        way = ways / Int(3).pow(at) % 3
        if way != 1 { change = change.put(limit, value + way - 1) }
        only_restricts = only_restricts and may_be_unseen[way]
      }

      if to_work is some(in_service) { change = change.put("in_service", in_service) }
      change = match named {
        :no_revision => change
        :earlier => change.put("revision", revision - 1)
        :current => change.put("revision", revision)
        :later => change.put("revision", revision + 1)
      }

      was = [tess.get("/figures/macaw").body, tess.get("/figures/macaw/stage").body]
      reply = tess.patch(neck, change.finish())
      if only_restricts or named is :current {
        revision += 1
        expect reply.status() == 200 and reply.int_at("revision") == revision
      } else {
        expect_refused(reply, 409, "stale")
        expect reply.text_at("message") == "the current revision is {revision}"
        expect [tess.get("/figures/macaw").body, tess.get("/figures/macaw/stage").body] == was
      }
    }
  })
}

test "a joint counts its own accepted changes, even those that alter nothing" {
  with_server(() => {
    Crew { sue, tess, .. } = open_with_macaw()
    neck = "/figures/macaw/joints/neck"
    for at, change in [`{"max":30}`, `{"max":30}`, "\{}", `{"revision":9}`] {
      expect tess.patch(neck, change).int_at("revision") == at + 2
    }

    expect sue.patch(neck, `{"max":20}`).status() == 403
    expect tess.patch(neck, `{"max":4}`).status() == 400
    figure = tess.get("/figures/macaw")
    expect figure.int_at("joints.0.revision") == 1 and figure.int_at("joints.1.revision") == 5
  })
}

test "a new figure's joints start at revision 1, whatever is sent" {
  with_server(() => {
    tess = hire("tess", "technician")
    sent = "\"revision\":{each(-1, 0, 1, 7)},\"park\""
    added = tess.post("/figures", macaw.replace(`"park"`, sent))
    expect added.int_at("joints.0.revision") == 1 and added.int_at("joints.1.revision") == 1
    expect tess.get("/figures/macaw").body == added.body
  })
}

test "a revision has no bearing on a fingerprint or a release" {
  with_server(() => {
    crew = open_with_macaw()
    track = "/figures/macaw/releases/{crew.publish(everyday)}/track"
    (preview, published) =
      (crew.sue.post("/shows/medley/preview", everyday).body, crew.otto.get(track).body)
    crew.adjust("neck", "\{}")
    expect crew.sue.post("/shows/medley/preview", everyday).body == preview
    expect crew.otto.get(track).body == published
  })
}

test "a release is suspended for as long as it breaks a new limit" {
  with_server(() => {
    crew = open_with_macaw()
    path = "/figures/macaw/releases/{crew.publish(everyday)}"
    crew.adjust("neck", `{"min":5,"max":35}`)
    expect crew.otto.get("{path}/track").status() == 200

    crew.adjust(
      "neck",
      each(
        `{"max":34}`,
        `{"min":6,"park":6,"revision":2}`,
        `{"max_speed":4}`,
        `{"in_service":false}`,
      ),
    )
    expect crew.otto.get("{path}/track").text_at("error") == "suspended"
    expect crew.otto.get(path).json_at("suspended") == "true"

    crew.adjust("neck", `{"min":5,"max":35,"park":5,"max_speed":5,"in_service":true,"revision":3}`)
    expect crew.otto.get("{path}/track").status() == 200
  })
}

test "with a joint out of service, only a reduced edition can be published" {
  with_server(() => {
    crew = open_with_macaw()
    crew.adjust("neck", `{"in_service":false}`)
    expect crew.sue.post("/shows/medley/preview", everyday).text_at("problems.violations.0.fault")
      == "not_parked"
    expect crew.sue.post("/shows/medley/releases", everyday).status() == 422
    expect crew.otto.get("/figures/macaw/releases/{crew.publish(without_neck)}/track").status()
      == 200
  })
}

test "a reduced edition is suspended if its joint is to be parked somewhere else" {
  with_server(() => {
    crew = open_with_macaw()
    track = "/figures/macaw/releases/{crew.publish(without_neck)}/track"
    crew.adjust("neck", `{"park":6,"revision":1}`)
    expect crew.otto.get(track).text_at("error") == "suspended"
  })
}

test "a release that races with a tighter limit is refused or suspended" {
  with_server(() => {
    crew = open_with_macaw()
    (reply, _) = simulate(
      only: [],
      () => tasks.all(
        () => crew.sue.post("/shows/medley/releases", everyday),
        () => crew.adjust("wing", `{"max":20}`),
      ),
    )

    if reply.status() == 201 {
      expect crew.otto.get("/figures/macaw/releases/{reply.text_at("id")}/track").status() == 409
    } else {
      expect reply.text_at("error") is "stale" | "not_publishable"
      expect crew.otto.get("/figures/macaw/releases").int_at("releases.size") == 0
    }
  })
}

test "a request that's wrong in another way isn't called stale, and isn't counted" {
  with_server(() => {
    Crew { sue, tess, .. } = open_with_macaw()
    (neck, stale) = ("/figures/macaw/joints/neck", `{"max":50,"revision":9}`)
    was = tess.get("/figures/macaw").body
    expect anonymous().patch(neck, stale).status() == 401
    expect sue.patch(neck, stale).status() == 403
    expect tess.patch("/figures/macaw/joints/tail", stale).status() == 404
    expect tess.patch("/figures/toucan/joints/neck", stale).status() == 404
    for bad in [
      `{"park":41}`,
      `{"max":50,"name":"head","revision":9}`,
      `{"max":50,"color":"red"}`,
      `{"max":1000001,"revision":1}`,
      `{"max":50,"revision":"1"}`,
      `{"max":50,"revision":null}`,
    ] {
      expect tess.patch(neck, bad).status() == 400
    }

    expect tess.get("/figures/macaw").body == was
  })
}

test "a joint that's taken out while someone sends back a reading ends up out of service" {
  with_server(() => {
    crew = open_with_macaw()
    (neck, tom) = ("/figures/macaw/joints/neck", crew.tom)
    edited = crew.tess.get("/figures/macaw").json_at("joints.1").replace("-40", each("-35", "-45"))
    (sent_back, taken_out) = simulate(
      only: [],
      () => tasks.all(
        () => crew.tess.patch(neck, edited),
        () => tom.patch(neck, `{"in_service":false}`),
      ),
    )

    expect crew.otto.get("/figures/macaw").json_at("joints.1") == taken_out.body
    expect taken_out.json_at("in_service") == "false"
    if sent_back.status() == 200 {
      expect taken_out.int_at("revision") == 3
    } else {
      expect sent_back.text_at("error") == "stale" and taken_out.int_at("revision") == 2
    }
  })
}

test "whatever fails, a change is never saved without using up its revision" {
  with_server(() => {
    crew = open_with_macaw()
    neck = "/figures/macaw/joints/neck"
    reply = simulate(() => crew.tess.patch(neck, `{"in_service":false}`))
    power_loss()
    start([])
    is_saved = crew.otto.get("/figures/macaw").json_at("joints.1.in_service") == "false"
    if reply.end is :status(200) { expect is_saved }
    if reply.end is :status(507) { expect not is_saved }
    expect crew.tess.patch(neck, `{"in_service":true,"max":50,"revision":1}`).status()
      == if is_saved { 409 } else { 200 }
  })
}

fn Crew.revisions(self, figure: Str? = none) -> [Int; 2] {
  reply = @otto.get("/figures/{figure else @figure}")
  [reply.int_at("joints.0.revision"), reply.int_at("joints.1.revision")]
}

fn Crew.neck(self, field: Str) -> Text {
  @otto.get("/figures/{@figure}").json_at("joints.1.{field}")
}

fn Crew.expect_revised(self, change: Str, revision: Int) {
  reply = @tess.patch("/figures/{@figure}/joints/neck", change)
  expect reply.status() == 200 and reply.int_at("revision") == revision
}

fn Crew.expect_stale(self, change: Str) {
  expect_refused(@tess.patch("/figures/{@figure}/joints/neck", change), 409, "stale")
}

test "technicians work on a playing parrot from old and new readings, and then copy it" {
  with_server(() => {
    crew = open_with_parrot()
    id = crew.publish(everyday)
    crew.play(id)
    track = "/figures/parrot/releases/{id}/track"
    expect crew.revisions() == [1, 1]
    crew.expect_revised(`{"max":30}`, 2)
    expect crew.revisions() == [1, 2]
    expect_stage(crew.stage(), 3, :playing(id), supervisor_hold: true)

    for change in [`{"max":40}`, `{"max":40,"revision":1}`, `{"max":40,"revision":9}`] {
      crew.expect_stale(change)
    }

    expect crew.neck("max") == "30" and crew.revisions() == [1, 2]
    crew.expect_revised(`{"max":40,"revision":2}`, 3)

    crew.expect_revised(`{"in_service":false,"revision":1}`, 4)
    expect_stage(crew.stage(), 4, :halted, supervisor_hold: true)
    crew.expect_stale(
      `{"name":"neck","min":-35,"max":40,"max_speed":5,"park":0,"in_service":true,"revision":3}`
    )
    expect crew.neck("in_service") == "false" and crew.neck("min") == "-40"
    expect crew.otto.get(track).text_at("error") == "suspended"
    expect_stage(crew.stage(), 4, :halted, supervisor_hold: true)

    crew.expect_revised(`{"in_service":false}`, 5)
    crew.expect_stale(`{"in_service":true,"revision":4}`)
    crew.expect_revised(`{"in_service":true,"revision":5}`, 6)
    expect crew.otto.get(track).status() == 200 and crew.status() == "halted"

    crew.expect_stale(`{"park":5}`)
    crew.expect_stale(`{"max":35,"max_speed":6}`)
    expect crew.neck("max") == "40"
    expect crew.tess.patch("/figures/parrot/joints/neck", `{"min":10}`).status() == 400
    crew.expect_revised(`{"max":35,"max_speed":5,"park":0}`, 7)

    changes = [`{"max":100,"revision":1}`, `{"max_speed":12,"revision":1}`]
    replies = simulate(
      only: [],
      () => tasks.map(changes, change => crew.tess.patch("/figures/parrot/joints/wing", change)),
    )

    won = if replies[0].status() == 200 { 0 } else { 1 }
    expect replies[won].status() == 200 and replies[1 - won].text_at("error") == "stale"
    kill()
    start([])
    figure = crew.tess.get("/figures/parrot")
    expect (figure.int_at("joints.0.max"), figure.int_at("joints.0.max_speed"))
      == [(100, 10), (90, 12)][won]
    expect crew.revisions() == [2, 7]

    expect crew.tess.post("/figures", figure.body.replace("parrot", "toucan")).status() == 201
    expect crew.revisions("toucan") == [1, 1]
  })
}
