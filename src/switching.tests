import json
import server/scenarios { power_loss, start }
import ./scenes {
  always, crossing_json, everyday, expect_refused, expect_stage, halloween, halloween_without_neck,
  open_with_macaw, open_with_parrot, with_server, without_neck,
}

with scenarios

test "editions of one soundtrack switch in step, at a moment that the supervisor picks" {
  with_server(() => {
    crew = open_with_macaw()
    crew.play(crew.publish(halloween))
    reduced = crew.publish(without_neck)
    cuts = crew.sue.get("/figures/macaw/moments?to={reduced}&max_bridge=0")
    expect cuts.text_at("entry") == "in_step"
    expect json.decode<List<Crossing>>(cuts.json_at("moments")).map(cut => Int(cut.leave_at))
      == [0, 1, 16, 17, 18, 19, 20, 21, 22, 23]

    reply = crew.step(
      crew.sue,
      "switch",
      crew.at_version().put("to", reduced).put("leave_at", 6).finish(),
    )
    expect reply.json_at("switch.crossing") == `{"leave_at":6,"bridge_ticks":5,"enter_at":12}`
    expect reply.json_at("switch.bridge") == `{"wing":[15,12,9,6,3],"neck":[30,25,20,15,10]}`
  })
}

test "a show with another soundtrack starts from the top, where the bridge is shortest" {
  with_server(() => {
    crew = open_with_macaw()
    crew.play(crew.publish(everyday))
    stare = `{"figure":"macaw","soundtrack":"hush","ticks":24,"positions":{"neck":[{"tick":0,"position":40}]}}`
    expect crew.ann.put("/shows/stare", stare).status() == 200
    id = crew.publish(`{"layers":[]}`, "stare")
    past_the_end = crew.at_version().put("to", id).put("leave_at", 24).finish()
    expect crew.step(crew.sue, "switch", past_the_end).text_at("error") == "no_safe_moment"
    expect crew.switch(id).json_at("switch.crossing")
      == `{"leave_at":6,"bridge_ticks":1,"enter_at":0}`
  })
}

test "a switch to the release that's playing carries on at its next tick, and places a hold" {
  with_server(() => {
    crew = open_with_parrot()
    id = crew.play_everyday()
    begun = crew.switch(id)
    expect_stage(begun, 5, :switching(id, [0, 0, 1]), supervisor_hold: true)
    expect begun.json_at("switch.bridge") == `{"wing":[],"neck":[]}`
  })
}

test "the moments keep to `max_bridge`, and are refused where a switch would be" {
  with_server(() => {
    crew = open_with_parrot()
    (id, path) = (crew.play_everyday(), "/figures/parrot/moments")
    short = crew.sue.get("{path}?to=parked&max_bridge=1")
    crossings = [0, 9, 10, 11].map(leave_at => crossing_json([leave_at, 1, 0]))
    expect short.text_at("entry") == "from_the_top"
    expect short.json_at("moments") == "[{crossings.join(",")}]"
    expect crew.sue.get("{path}?to=parked&max_bridge=0").json_at("moments") == "[]"
    expect_refused(crew.sue.get("{path}?to=nothing"), 422, "unknown_release")

    expect crew.switch("parked").status() == 200
    expect_refused(crew.sue.get("{path}?to=parked"), 409, "switching")
    crew.adjust("neck", `{"in_service":false}`)
    expect_refused(crew.sue.get("{path}?to=parked"), 409, "halted")
    expect crew.report_parked().status() == 200
    expect_refused(crew.sue.get("{path}?to={id}"), 409, "suspended")
  })
}

test "following is refused for the first reason that applies, even if nothing would change" {
  with_server(() => {
    crew = open_with_macaw()
    path = "{crew.stage_path()}/follow"
    for client in [crew.ann, crew.tess, crew.sue] {
      expect client.post(path, `{"version":9}`).status() == 403
    }

    expect crew.otto.post("/figures/toucan/stage/follow", `{"version":1}`).status() == 404
    expect crew.switch(crew.publish(everyday)).status() == 200
    expect crew.follow().text_at("error") == "switching"
    crew.adjust("neck", `{"in_service":false}`)
    expect crew.otto.post(path, `{"version":2}`).text_at("error") == "stale"
    expect crew.follow().text_at("error") == "halted"
    expect crew.report_parked().status() == 200 and crew.follow().text_at("error") == "held"

    expect crew.set_seasons([always(["parked"])]).status() == 200
    for (client, hold) in [(crew.tess, "technician"), (crew.sue, "supervisor")] {
      expect crew.follow().text_at("error") == "held" and crew.lift(client, hold).status() == 200
    }

    expect crew.follow().body == `{"version":6,"status":"parked","holds":[],"held_by":[]}`
    expect crew.set_seasons([]).status() == 200 and crew.follow().text_at("error") == "no_calendar"
  })
}

test "following lets the song finish, even if only an earlier tick has a bridge" {
  with_server(() => {
    crew = scenes.hire_crew("crane", "sway")
    slow = `{"name":"crane","joints":[{"name":"wing","min":0,"max":40000,"max_speed":1,"park":0}]}`
    expect crew.tess.post("/figures", slow).status() == 201
    sway = `{"figure":"crane","soundtrack":"hush","ticks":2,"positions":{"wing":[{"tick":0,"position":30000},{"tick":1,"position":30001}]}}`
    expect crew.ann.put("/shows/sway", sway).status() == 200
    expect crew.set_seasons([always([crew.publish(`{"layers":[]}`)])]).status() == 200
    expect crew.follow().status() == 200 and crew.confirm().int_at("version") == 3

    expect crew.set_seasons([always(["parked"])]).status() == 200
    refused = crew.follow()
    expect_refused(refused, 422, "no_safe_moment")
    expect crew.stage().int_at("version") == 3
    expect crew.switch("parked").int_at("switch.crossing.leave_at") == 0
  })
}

test "a supervisor eases README.md's parrot into its shows, between them and out of them" {
  with_server(() => {
    crew = open_with_parrot()
    full = crew.publish(everyday)
    reduced = crew.publish(halloween_without_neck)
    path = "{crew.stage_path()}/switch"

    // A request that's wrong, or isn't a supervisor's, changes nothing.
    asked = `{"version":1,"to":"FULL","leave_at":0,"ease":4}`.replace("FULL", full)
    for ease in ["0", "1001", "2.5", `"slow"`, "null"] {
      expect crew.sue.post(path, asked.replace(`"ease":4`, `"ease":` + ease)).status() == 400
    }

    for leave_at in ["", `"leave_at":null,`] {
      expect crew.sue.post(path, asked.replace(`"leave_at":0,`, leave_at)).status() == 400
    }

    expect crew.otto.post(path, asked).status() == 403
    expect crew.stage().body == `{"version":1,"status":"parked","holds":[],"held_by":[]}`

    // From parked into a show.
    expect crew.sue.post(path, asked).body
      == `{"version":2,"status":"switching","switch":{"from":"parked","to":"FULL","crossing":{"leave_at":0,"bridge_ticks":4,"enter_at":0},"bridge":{"wing":[0,0,0,0],"neck":[1,4,6,9]}},"holds":["supervisor"],"held_by":[]}`.replace(
        "FULL",
        full,
      )
    expect crew.confirm().text_at("release") == full

    // From one edition to another, in step, and through a restart.
    in_step = crew.ease(reduced, 3, 9)
    expect_stage(in_step, 4, :switching(reduced, [3, 9, 1]), supervisor_hold: true)
    expect in_step.json_at("switch.bridge")
      == `{"wing":[16,14,13,10,8,6,3,2,0],"neck":[24,22,20,16,13,9,5,3,1]}`
    power_loss()
    start([])
    expect crew.stage().body == in_step.body
    expect crew.confirm().text_at("release") == reduced

    // Back to parked, from a tick that the track has.
    refused = crew.ease("parked", 12, 3)
    expect_refused(refused, 422, "no_safe_moment")
    parking = crew.ease("parked", 3, 3)
    expect_stage(parking, 6, :switching("parked", [3, 3, 0]), supervisor_hold: true)
    expect parking.json_at("switch.bridge") == `{"wing":[14,8,3],"neck":[0,0,0]}`
    expect crew.confirm().int_at("version") == 7

    // Without `ease`, the bridge is even.
    even = crew.switch(full)
    expect_stage(even, 8, :switching(full, [0, 1, 0]), supervisor_hold: true)
    expect even.json_at("switch.bridge.neck") == "[5]" and crew.confirm().status() == 200

    // The longest ease.
    slowest = crew.ease("parked", 4, 1_000)
    expect_stage(slowest, 10, :switching("parked", [4, 1_000, 0]), supervisor_hold: true)
    for (joint, positions) in [("neck", [30, 25, 15, 5, 0]), ("wing", [8, 7, 4, 1, 0])] {
      expect slowest.int_at("switch.bridge.{joint}.size") == 1_000
      expect [1, 250, 500, 750, 1_000].map(
        tick => slowest.int_at("switch.bridge.{joint}.{tick - 1}")
      ) == positions
    }

    expect crew.confirm().int_at("version") == 11
  })
}

test "an eased switch that would be too fast is refused, even at a length that's safe when even" {
  with_server(() => {
    crew = open_with_parrot()
    _ = crew.play_everyday()
    expect crew.sue.get("/figures/parrot/moments?to=parked").int_at("moments.4.bridge_ticks") == 5

    seen = crew.stage().body
    for ticks in 1..=7 {
      refused = crew.ease("parked", 4, ticks)
      expect_refused(refused, 422, "no_safe_moment")
      expect crew.stage().body == seen
    }

    expect crew.ease("parked", 4, 8).json_at("switch.bridge.neck") == "[29,26,22,17,13,8,4,1]"
  })
}

test "an eased switch is refused for the same reasons as any other, and so is its repeat" {
  with_server(() => {
    crew = open_with_macaw()
    (id, path) = (crew.publish(everyday), "{crew.stage_path()}/switch")
    expect crew.ease("nothing", 0, 9).text_at("error") == "unknown_release"
    expect crew.step(crew.otto, "follow", `{"version":1,"ease":9}`).status() == 400

    sue = crew.sue.with_header("idempotency-key", "k")
    body = crew.at_version().put("to", id).put("leave_at", 0).put("ease", 9).finish()
    expect sue.post(path, body).status() == 200
    expect sue.post(path, body).text_at("error") == "already_done"
    expect crew.sue.post(path, body).text_at("error") == "stale"
    expect crew.ease("parked", 0, 9).text_at("error") == "switching"

    crew.adjust("neck", `{"in_service":false}`)
    expect crew.ease("parked", 0, 9).text_at("error") == "halted"
    expect crew.report_parked().status() == 200
    expect crew.ease(id, 0, 9).text_at("error") == "held"
    expect crew.lift(crew.tess, "technician").status() == 200
    expect crew.ease(id, 0, 9).text_at("error") == "suspended"
  })
}
