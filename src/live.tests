import tasks
import server/scenarios { power_loss, set_disk_fault, start }
import ./scenes {
  always, crossing_json, everyday, expect_refused, expect_stage, halloween, halloween_without_neck,
  open_with_macaw, open_with_parrot, with_server, without_neck,
}

with scenarios

const salute =
  `{"figure":"macaw","soundtrack":"hush","ticks":1,"positions":{"wing":[{"tick":0,"position":27}]}}`

test "a new parked position halts a parked figure, until a technician has moved it there" {
  with_server(() => {
    crew = open_with_macaw()
    crew.adjust("neck", `{"max":20,"in_service":false}`)
    expect crew.stage().body == `{"version":1,"status":"parked","holds":[],"held_by":[]}`
    crew.adjust("neck", `{"park":6,"revision":2}`)
    expect crew.stage().body == `{"version":2,"status":"halted","holds":[],"held_by":[]}`

    // Whoever parked it at 6 hasn't seen this.
    crew.adjust("neck", `{"park":7,"revision":3}`)
    expect crew.step(crew.tess, "parked", `{"version":2}`).text_at("error") == "stale"

    expect crew.step(crew.sue, "parked", `{"version":3}`).status() == 403
    expect crew.step(crew.tess, "parked", `{"version":3}`).body
      == `{"version":4,"status":"parked","holds":["technician"],"held_by":["tess"]}`
    expect crew.otto.get("/figures/toucan/stage").status() == 404
  })
}

test "a figure that was parked during a show or a switch isn't taken to be in a newer pose" {
  with_server(() => {
    crew = open_with_macaw()
    crew.play(crew.publish(everyday))
    expect crew.switch(crew.publish(halloween)).status() == 200
    if each(false, true) { expect crew.confirm().status() == 200 }
    (seen, status) = (crew.at_version().finish(), crew.status())

    // One technician parks the neck at 5, while another decides that it's to be parked at 35.
    crew.adjust("neck", `{"park":35,"revision":1}`)
    expect crew.step(crew.tess, "parked", seen).text_at("error") == "stale"
    expect crew.status() == status
    expect crew.step(crew.tess, "parked", crew.at_version().finish()).status() == 200
  })
}

test "a figure goes from parked to a show, once the operator confirms it" {
  with_server(() => {
    crew = open_with_macaw()
    id = crew.publish(everyday)
    expect crew.confirm().text_at("error") == "not_switching"
    expect crew.switch("nothing").text_at("error") == "unknown_release"
    expect crew.step(crew.otto, "switch", `{"version":1,"to":"parked"}`).status() == 403
    begun = crew.switch(id)
    expect begun.text_at("switch.from") == "parked" and begun.text_at("switch.to") == id
    expect begun.json_at("switch.crossing") == `{"leave_at":0,"bridge_ticks":0,"enter_at":0}`

    power_loss()
    start([])
    expect crew.stage().body == begun.body
    expect crew.switch("parked").text_at("error") == "switching"
    expect crew.step(crew.sue, "switched", `{"version":2}`).status() == 403
    expect crew.confirm().text_at("release") == id
    expect crew.sue.delete("/figures/macaw/releases/{id}").text_at("error") == "in_use"

    crew.play("parked")
    expect crew.sue.delete("/figures/macaw/releases/{id}").status() == 204
  })
}

test "editions of one soundtrack switch in step, at a moment that the supervisor picks" {
  with_server(() => {
    crew = open_with_macaw()
    crew.play(crew.publish(halloween))
    reduced = crew.publish(without_neck)
    cuts = crew.sue.get("/figures/macaw/moments?to={reduced}&max_bridge=0")
    expect cuts.text_at("entry") == "in_step"
    expect json.decode<Moments>(cuts.body).moments.map(cut => Int(cut.leave_at))
      == [0, 1, 16, 17, 18, 19, 20, 21, 22, 23]

    reply = crew.step(
      crew.sue,
      "switch",
      crew.at_version().put("to", reduced).put("leave_at", 6).finish(),
    )
    expect reply.json_at("switch.crossing") == `{"leave_at":6,"bridge_ticks":5,"enter_at":12}`
    expect reply.json_at("switch.bridge") == `{"wing":[15,12,9,6,3],"neck":[30,25,20,15,10]}`
  })
}

test "a show with another soundtrack starts from the top, where the bridge is shortest" {
  with_server(() => {
    crew = open_with_macaw()
    crew.play(crew.publish(everyday))
    stare = `{"figure":"macaw","soundtrack":"hush","ticks":24,"positions":{"neck":[{"tick":0,"position":40}]}}`
    expect crew.ann.put("/shows/stare", stare).status() == 200
    id = crew.publish(`{"layers":[]}`, "stare")
    past_the_end = crew.at_version().put("to", id).put("leave_at", 24).finish()
    expect crew.step(crew.sue, "switch", past_the_end).text_at("error") == "no_safe_moment"
    expect crew.switch(id).json_at("switch.crossing")
      == `{"leave_at":6,"bridge_ticks":1,"enter_at":0}`
  })
}

test "a switch to the release that's playing carries on at its next tick, and places a hold" {
  with_server(() => {
    crew = open_with_parrot()
    id = crew.play_everyday()
    begun = crew.switch(id)
    expect_stage(begun, 5, :switching(id, [0, 0, 1]), supervisor_hold: true)
    expect begun.json_at("switch.bridge") == `{"wing":[],"neck":[]}`
  })
}

test "the moments keep to `max_bridge`, and are refused where a switch would be" {
  with_server(() => {
    crew = open_with_parrot()
    (id, path) = (crew.play_everyday(), "/figures/parrot/moments")
    short = crew.sue.get("{path}?to=parked&max_bridge=1")
    crossings = [0, 9, 10, 11].map(leave_at => crossing_json([leave_at, 1, 0]))
    expect short.text_at("entry") == "from_the_top"
    expect short.json_at("moments") == "[{crossings.join(",")}]"
    expect crew.sue.get("{path}?to=parked&max_bridge=0").json_at("moments") == "[]"
    expect_refused(crew.sue.get("{path}?to=nothing"), 422, "unknown_release")

    expect crew.switch("parked").status() == 200
    expect_refused(crew.sue.get("{path}?to=parked"), 409, "switching")
    crew.adjust("neck", `{"in_service":false}`)
    expect_refused(crew.sue.get("{path}?to=parked"), 409, "halted")
    expect crew.report_parked().status() == 200
    expect_refused(crew.sue.get("{path}?to={id}"), 409, "suspended")
  })
}

test "a much lower speed limit can leave a show that only a technician's report can park" {
  with_server(() => {
    crew = scenes.hire_crew("crane", "reach")
    crane =
      `{"name":"crane","joints":[{"name":"jib","min":0,"max":50000,"max_speed":1000,"park":0}]}`
    reach = `{"figure":"crane","soundtrack":"hush","ticks":4,"positions":{"jib":[{"tick":0,"position":40000}]}}`
    expect crew.tess.post("/figures", crane).status() == 201
    expect crew.ann.put("/shows/reach", reach).status() == 200
    id = crew.publish(`{"layers":[]}`)
    crew.play(id)

    crew.adjust("jib", `{"max_speed":1}`)
    expect_stage(crew.stage(), 3, :playing(id), supervisor_hold: true)
    expect_refused(crew.switch("parked"), 422, "no_safe_moment")
    expect_stage(crew.report_parked(), 4, :parked, held_by: ["tess"], supervisor_hold: true)
  })
}

test "a joint that fails halts the full show, and the reduced edition takes over from parked" {
  with_server(() => {
    crew = open_with_macaw()
    (full, reduced) = (crew.publish(everyday), crew.publish(without_neck))
    crew.play(full)
    crew.adjust("neck", `{"in_service":false}`)
    expect crew.switch(reduced).text_at("error") == "halted"
    expect crew.step(crew.tess, "parked", crew.at_version().finish()).status() == 200
    expect crew.lift(crew.tess, "technician").status() == 200
    expect crew.switch(full).text_at("error") == "suspended"
    crew.play(reduced)

    crew.adjust("neck", `{"in_service":true,"revision":2}`)
    crew.play(full)
  })
}

test "a lower speed limit halts a switch whose bridge is now too fast" {
  with_server(() => {
    crew = open_with_macaw()
    expect crew.ann.put("/shows/salute", salute).status() == 200
    expect crew.switch(crew.publish(`{"layers":[]}`, "salute")).json_at("switch.bridge.wing")
      == "[9,18]"
    crew.adjust("wing", `{"max_speed":9}`)
    expect crew.status() == "switching"
    crew.adjust("wing", `{"max_speed":8}`)
    expect crew.status() == "halted" and crew.confirm().status() == 409
  })
}

test "a late request can't begin or confirm a switch on a stage that has moved on" {
  with_server(() => {
    crew = open_with_macaw()
    (plain, spooky) = (crew.publish(everyday), crew.publish(halloween))
    late_switch = crew.at_version().put("to", spooky).finish()
    expect crew.switch(plain).status() == 200
    late_confirmation = crew.at_version().finish()
    expect crew.confirm().status() == 200
    expect crew.step(crew.sue, "switch", late_switch).text_at("error") == "stale"

    expect crew.switch(spooky).status() == 200
    expect crew.step(crew.otto, "switched", late_confirmation).text_at("error") == "stale"
    expect crew.status() == "switching"
  })
}

test "of two switches at once, only one begins" {
  with_server(() => {
    crew = open_with_macaw()
    ids = [crew.publish(everyday), crew.publish(halloween)]
    statuses = simulate(only: [], () => tasks.map(ids, id => {
      crew.step(crew.sue, "switch", json.object().put("version", 1).put("to", id).finish()).status()
    }))

    expect statuses.sorted() == [200, 409]
    expect statuses.find(200) == ids.find(crew.stage().text_at("switch.to"))
  })
}

test "a switch that races with a failed joint is refused or halted" {
  with_server(() => {
    crew = open_with_macaw()
    body = crew.at_version().put("to", crew.publish(everyday)).finish()
    (reply, _) = simulate(
      only: [],
      () => tasks.all(
        () => crew.step(crew.sue, "switch", body),
        () => crew.adjust("neck", `{"in_service":false}`),
      ),
    )

    if reply.status() == 200 {
      expect crew.status() == "halted"
    } else {
      expect reply.text_at("error") == "suspended" and crew.status() == "parked"
    }
  })
}

test "of a switch to a release and its deletion, only one goes through" {
  with_server(() => {
    crew = open_with_macaw()
    id = crew.publish(everyday)
    (body, path) = (crew.at_version().put("to", id).finish(), "/figures/macaw/releases/{id}")
    (switched, deleted) = simulate(
      only: [],
      () => tasks.all(() => crew.step(crew.sue, "switch", body), () => crew.sue.delete(path)),
    )

    if switched.status() == 200 {
      expect deleted.text_at("error") == "in_use" and crew.otto.get("{path}/track").status() == 200
    } else {
      expect switched.text_at("error") == "unknown_release"
      expect deleted.status() == 204 and crew.status() == "parked"
    }
  })
}

test "whatever fails, an acknowledged limit is kept, and is never saved without its halt" {
  with_server(() => {
    crew = open_with_macaw()
    crew.play(crew.publish(everyday))
    reply = simulate(() => crew.tess.patch("/figures/macaw/joints/neck", `{"in_service":false}`))
    is_saved = crew.otto.get("/figures/macaw").json_at("joints.1.in_service") == "false"
    if reply.end is :status(200) { expect is_saved }
    expect crew.status() == if is_saved { "halted" } else { "playing" }
  })
}

test "a change of limits that gets 507 has changed nothing and halted nothing" {
  with_server(() => {
    crew = open_with_macaw()
    crew.play(crew.publish(everyday))
    seen = ["/figures/macaw", crew.stage_path()].map(path => (path, crew.otto.get(path).body))

    set_disk_fault(:full)
    expect crew.tess.patch("/figures/macaw/joints/neck", `{"in_service":false}`).status() == 507
    for (path, body) in seen { expect crew.otto.get(path).body == body }

    set_disk_fault(:ok)
    power_loss()
    start([])
    for (path, body) in seen { expect crew.otto.get(path).body == body }
  })
}

test "a repeated switch, follow or resume isn't sent a bridge that has become unsafe" {
  with_server(() => {
    crew = open_with_macaw()
    id = crew.publish(everyday)
    expect crew.set_seasons([always([id])]).status() == 200
    (client, step, body) = each(
      (crew.sue, "switch", json.object().put("version", 1).put("to", id).finish()),
      (crew.otto, "follow", json.object().put("version", 1).finish()),
      (crew.sue, "resume", json.object().put("version", 2).put("hold", "supervisor").finish()),
    )

    // A hold that's lifted during a switch leaves it going.
    begun = if step == "resume" { crew.switch(id).json_at("switch") } else { none }
    keyed = client.with_header("idempotency-key", "k")
    first = crew.step(keyed, step, body)
    expect first.status() == 200 and first.text_at("status") == "switching"
    if begun is some(switch) { expect first.json_at("switch") == switch }

    crew.adjust("neck", `{"in_service":false}`)
    expect_refused(crew.step(keyed, step, body), 409, "already_done")
  })
}

test "a supervisor's switch and a technician's report each place a hold, which is listed once" {
  with_server(() => {
    crew = open_with_macaw()
    id = crew.publish(everyday)
    expect crew.switch("nothing").status() == 422 and crew.holds() == "[]"
    expect crew.report_parked().json_at("holds") == `["technician"]`
    expect crew.report_parked().body
      == `{"version":3,"status":"parked","holds":["technician"],"held_by":["tess"]}`
    expect crew.lift(crew.tess, "technician").status() == 200

    for version in [5, 7] {
      begun = crew.switch(id)
      expect begun.int_at("version") == version and begun.json_at("holds") == `["supervisor"]`
      expect crew.confirm().json_at("holds") == `["supervisor"]`
    }

    both = `["supervisor","technician"]`
    expect crew.report_parked().json_at("holds") == both
    crew.adjust("neck", `{"park":6,"revision":1}`)
    power_loss()
    start([])
    expect crew.status() == "halted" and crew.holds() == both
  })
}

test "a supervisor can't start a figure that a technician has their hands in" {
  with_server(() => {
    crew = open_with_parrot()
    full = crew.publish(everyday)
    held = crew.report_parked().body
    for refused in [
      crew.switch(full),
      crew.ease(full, 0, 4),
      crew.switch("parked"),
      crew.switch("nothing"),
      crew.ease(full, 99, 4),
    ] {
      expect_refused(refused, 409, "held")
    }

    late = json.object().put("version", 1).put("to", full).finish()
    expect crew.step(crew.sue, "switch", late).text_at("error") == "stale"
    expect crew.stage().body == held
    expect crew.sue.get("/figures/parrot/moments?to={full}").status() == 200

    crew.adjust("neck", `{"park":1,"revision":1}`)
    expect crew.switch(full).text_at("error") == "halted"
  })
}

test "a switch that races with a technician's report never outlasts it, even after a restart" {
  with_server(() => {
    crew = open_with_macaw()
    id = crew.publish(everyday)

    // The supervisor may guess the version that the report will give.
    body = json.object().put("version", each(1, 2)).put("to", id).finish()
    (switched, reported) = simulate(
      only: [],
      () => tasks.all(
        () => crew.step(crew.sue, "switch", body),
        () => crew.step(crew.tess, "parked", `{"version":1}`),
      ),
    )

    expect [switched.status(), reported.status()].sorted() == [200, 409]
    power_loss()
    start([])
    expect crew.switch(id).text_at("error")
      == if reported.status() == 200 { "held" } else { "switching" }
  })
}

test "a hold is lifted by its own job, at the current version, and the other one stays" {
  with_server(() => {
    crew = open_with_macaw()
    crew.play(crew.publish(everyday))
    expect crew.report_parked().status() == 200
    (hold, other) = each(("supervisor", "technician"), ("technician", "supervisor"))
    (holder, outsider) = if hold == "supervisor" {
      (crew.sue, crew.tess)
    } else {
      (crew.tess, crew.sue)
    }

    (path, late) =
      ("{crew.stage_path()}/resume", json.object().put("version", 3).put("hold", hold).finish())
    for client in [outsider, crew.ann, crew.otto] {
      expect crew.lift(client, hold).status() == 403 and client.post(path, late).status() == 403
    }

    expect holder.post(path, late).text_at("error") == "stale"
    expect crew.lift(holder, "operator").status() == 400
    expect holder.post("/figures/toucan/stage/resume", late).status() == 404

    lifted = crew.lift(holder, hold)
    expect lifted.int_at("version") == 5 and lifted.text_at("status") == "parked"
    expect lifted.json_at("holds") == json.encode([other])
    expect holder.post(path, late).text_at("error") == "stale"
    expect crew.lift(holder, hold).text_at("error") == "not_held"
    power_loss()
    start([])
    expect crew.stage().body == lifted.body
  })
}

test "a technician's hold isn't lifted by someone who hasn't seen the latest report" {
  with_server(() => {
    crew = open_with_macaw()
    expect crew.report_parked().int_at("version") == 2
    (lifted, reported) = simulate(
      only: [],
      () => tasks.all(
        () => crew.step(crew.tess, "resume", `{"version":2,"hold":"technician"}`),
        () => crew.step(crew.tom, "parked", `{"version":2}`),
      ),
    )

    expect [lifted.status(), reported.status()].sorted() == [200, 409]
    held_by: List<Text> = if reported.status() == 200 { ["tess", "tom"] } else { [] }
    expect_stage(crew.stage(), 3, :parked, held_by)
  })
}

test "a technician who has finished leaves another's hold standing" {
  with_server(() => {
    crew = open_with_macaw()
    expect crew.set_seasons([always([crew.publish(everyday)])]).status() == 200
    expect crew.step(crew.tom, "parked", `{"version":1}`).status() == 200
    expect crew.report_parked().status() == 200
    expect crew.lift(crew.tess, "technician").json_at("holds") == `["technician"]`
    expect crew.follow().text_at("error") == "held"
  })
}

test "each technician has their own hold, which outlasts a restart and their removal" {
  with_server(() => {
    crew = open_with_parrot()
    full = crew.publish(everyday)
    expect crew.set_seasons([always([full])]).status() == 200
    expect_stage(crew.stage(), 1, :parked)
    reported = crew.step(crew.tom, "parked", `{"version":1}`)
    expect_stage(reported, 2, :parked, held_by: ["tom"])

    // A second report adds no second hold.
    for version in [3, 4] {
      expect_stage(crew.report_parked(), version, :parked, held_by: ["tess", "tom"])
    }

    left = crew.lift(crew.tess, "technician")
    expect_stage(left, 5, :parked, held_by: ["tom"])
    expect crew.lift(crew.tess, "technician").text_at("error") == "not_held"
    power_loss()
    start([])
    expect crew.stage().body == left.body
    expect crew.follow().text_at("error") == "held" and crew.switch(full).text_at("error") == "held"

    // Once tom is gone, another technician has to name him.
    root = scenes.signed_in("root")
    expect root.put("/people/tom/jobs", `{"jobs":[]}`).status() == 200
    expect crew.lift(crew.tom, "technician").status() == 403
    expect root.delete("/people/tom").status() == 204
    expect crew.stage().body == left.body

    (path, body) =
      ("{crew.stage_path()}/resume", `{"version":5,"hold":"technician","person":"tom"}`)
    expect crew.sue.post(path, body).status() == 403
    for person in [`"tom"`, "null"] {
      other_hold = body.replace("technician", "supervisor").replace(`"tom"`, person)
      expect crew.sue.post(path, other_hold).status() == 400
    }

    for person in ["7", "null", "true", `["tom"]`] {
      expect crew.tess.post(path, body.replace(`"tom"`, person)).status() == 400
    }

    for person in ["tim", "tess", "Tom", ""] {
      expect_refused(crew.lift_for(crew.tess, person), 409, "not_held")
    }

    expect_stage(crew.tess.post(path, body), 6, :parked)
  })
}

test "someone who is given a removed technician's name isn't given their hold" {
  with_server(() => {
    crew = open_with_macaw()
    expect crew.step(crew.tom, "parked", `{"version":1}`).status() == 200
    expect scenes.signed_in("root").delete("/people/tom").status() == 204
    namesake = scenes.hire("tom", "technician")
    expect crew.lift(namesake, "technician").text_at("error") == "not_held"
    reported = crew.step(namesake, "parked", `{"version":2}`)
    expect_stage(reported, 3, :parked, held_by: ["tom", "tom"])
    expect_stage(crew.lift(namesake, "technician"), 4, :parked, held_by: ["tom"])

    // Naming them lifts the older hold.
    expect crew.step(namesake, "parked", `{"version":4}`).status() == 200
    power_loss()
    start([])
    expect_stage(crew.lift_for(crew.tess, "tom"), 6, :parked, held_by: ["tom"])
    expect_stage(crew.lift(namesake, "technician"), 7, :parked)
  })
}

test "following is refused for the first reason that applies, even if nothing would change" {
  with_server(() => {
    crew = open_with_macaw()
    path = "{crew.stage_path()}/follow"
    for client in [crew.ann, crew.tess, crew.sue] {
      expect client.post(path, `{"version":9}`).status() == 403
    }

    expect crew.otto.post("/figures/toucan/stage/follow", `{"version":1}`).status() == 404
    expect crew.switch(crew.publish(everyday)).status() == 200
    expect crew.follow().text_at("error") == "switching"
    crew.adjust("neck", `{"in_service":false}`)
    expect crew.otto.post(path, `{"version":2}`).text_at("error") == "stale"
    expect crew.follow().text_at("error") == "halted"
    expect crew.report_parked().status() == 200 and crew.follow().text_at("error") == "held"

    expect crew.set_seasons([always(["parked"])]).status() == 200
    for (client, hold) in [(crew.tess, "technician"), (crew.sue, "supervisor")] {
      expect crew.follow().text_at("error") == "held" and crew.lift(client, hold).status() == 200
    }

    expect crew.follow().body == `{"version":6,"status":"parked","holds":[],"held_by":[]}`
    expect crew.set_seasons([]).status() == 200 and crew.follow().text_at("error") == "no_calendar"
  })
}

test "following lets the song finish, even if only an earlier tick has a bridge" {
  with_server(() => {
    crew = scenes.hire_crew("crane", "sway")
    slow = `{"name":"crane","joints":[{"name":"wing","min":0,"max":40000,"max_speed":1,"park":0}]}`
    expect crew.tess.post("/figures", slow).status() == 201
    sway = `{"figure":"crane","soundtrack":"hush","ticks":2,"positions":{"wing":[{"tick":0,"position":30000},{"tick":1,"position":30001}]}}`
    expect crew.ann.put("/shows/sway", sway).status() == 200
    expect crew.set_seasons([always([crew.publish(`{"layers":[]}`)])]).status() == 200
    expect crew.follow().status() == 200 and crew.confirm().int_at("version") == 3

    expect crew.set_seasons([always(["parked"])]).status() == 200
    refused = crew.follow()
    expect_refused(refused, 422, "no_safe_moment")
    expect crew.stage().int_at("version") == 3
    expect crew.switch("parked").int_at("switch.crossing.leave_at") == 0
  })
}

test "no retry of a step that succeeded is answered with the stage as it was" {
  with_server(() => {
    crew = open_with_parrot()
    full = crew.publish(everyday)
    expect crew.set_seasons([always([full])]).status() == 200
    expect_stage(crew.follow(), 2, :switching(full, [0, 1, 0]))
    steps = [
      (crew.otto, "switched", `{"version":2}`, "playing"),
      (crew.otto, "follow", `{"version":3}`, "playing"),
      (crew.tess, "parked", `{"version":4}`, "parked"),
      (crew.tess, "resume", `{"version":5,"hold":"technician"}`, "parked"),
    ]

    for (client, step, body, status) in steps {
      if step == "parked" { crew.adjust("neck", `{"in_service":false}`) }
      first = crew.step(client.with_header("idempotency-key", step), step, body)
      expect first.text_at("status") == status
    }

    if each(false, true) {
      power_loss()
      start([])
    }

    for (client, step, body, _) in steps {
      retry = crew.step(client.with_header("idempotency-key", step), step, body)
      expect_refused(retry, 409, "already_done")
    }

    expect_stage(crew.stage(), 6, :parked)
  })
}

test "of a report and its retry at once, only one is sent the stage" {
  with_server(() => {
    crew = open_with_macaw()
    tess = crew.tess.with_header("idempotency-key", "k")
    replies = simulate(
      only: [],
      () => tasks.map_index(2, _ => crew.step(tess, "parked", `{"version":1}`)),
    ).sorted_by(reply => reply.status())

    expect_stage(replies[0], 2, :parked, held_by: ["tess"])
    expect replies[1].text_at("error") == "already_done"
    expect crew.stage().body == replies[0].body
  })
}

test "a supervisor eases README.md's parrot into its shows, between them and out of them" {
  with_server(() => {
    crew = open_with_parrot()
    full = crew.publish(everyday)
    reduced = crew.publish(halloween_without_neck)
    path = "{crew.stage_path()}/switch"

    // A request that's wrong, or isn't a supervisor's, changes nothing.
    asked = `{"version":1,"to":"FULL","leave_at":0,"ease":4}`.replace("FULL", full)
    for ease in ["0", "1001", "2.5", `"slow"`, "null"] {
      expect crew.sue.post(path, asked.replace(`"ease":4`, `"ease":` + ease)).status() == 400
    }

    for leave_at in ["", `"leave_at":null,`] {
      expect crew.sue.post(path, asked.replace(`"leave_at":0,`, leave_at)).status() == 400
    }

    expect crew.otto.post(path, asked).status() == 403
    expect crew.stage().body == `{"version":1,"status":"parked","holds":[],"held_by":[]}`

    // From parked into a show.
    expect crew.sue.post(path, asked).body
      == `{"version":2,"status":"switching","switch":{"from":"parked","to":"FULL","crossing":{"leave_at":0,"bridge_ticks":4,"enter_at":0},"bridge":{"wing":[0,0,0,0],"neck":[1,4,6,9]}},"holds":["supervisor"],"held_by":[]}`.replace(
        "FULL",
        full,
      )
    expect crew.confirm().text_at("release") == full

    // From one edition to another, in step, and through a restart.
    in_step = crew.ease(reduced, 3, 9)
    expect_stage(in_step, 4, :switching(reduced, [3, 9, 1]), supervisor_hold: true)
    expect in_step.json_at("switch.bridge")
      == `{"wing":[16,14,13,10,8,6,3,2,0],"neck":[24,22,20,16,13,9,5,3,1]}`
    power_loss()
    start([])
    expect crew.stage().body == in_step.body
    expect crew.confirm().text_at("release") == reduced

    // Back to parked, from a tick that the track has.
    refused = crew.ease("parked", 12, 3)
    expect_refused(refused, 422, "no_safe_moment")
    parking = crew.ease("parked", 3, 3)
    expect_stage(parking, 6, :switching("parked", [3, 3, 0]), supervisor_hold: true)
    expect parking.json_at("switch.bridge") == `{"wing":[14,8,3],"neck":[0,0,0]}`
    expect crew.confirm().int_at("version") == 7

    // Without `ease`, the bridge is even.
    even = crew.switch(full)
    expect_stage(even, 8, :switching(full, [0, 1, 0]), supervisor_hold: true)
    expect even.json_at("switch.bridge.neck") == "[5]" and crew.confirm().status() == 200

    // The longest ease.
    slowest = crew.ease("parked", 4, 1_000)
    expect_stage(slowest, 10, :switching("parked", [4, 1_000, 0]), supervisor_hold: true)
    for (joint, positions) in [("neck", [30, 25, 15, 5, 0]), ("wing", [8, 7, 4, 1, 0])] {
      expect slowest.int_at("switch.bridge.{joint}.size") == 1_000
      expect [1, 250, 500, 750, 1_000].map(
        tick => slowest.int_at("switch.bridge.{joint}.{tick - 1}")
      ) == positions
    }

    expect crew.confirm().int_at("version") == 11
  })
}

test "an eased switch that would be too fast is refused, even at a length that's safe when even" {
  with_server(() => {
    crew = open_with_parrot()
    _ = crew.play_everyday()
    expect crew.sue.get("/figures/parrot/moments?to=parked").int_at("moments.4.bridge_ticks") == 5

    seen = crew.stage().body
    for ticks in 1..=7 {
      refused = crew.ease("parked", 4, ticks)
      expect_refused(refused, 422, "no_safe_moment")
      expect crew.stage().body == seen
    }

    expect crew.ease("parked", 4, 8).json_at("switch.bridge.neck") == "[29,26,22,17,13,8,4,1]"
  })
}

test "a lower speed limit halts an eased switch by its fastest step, and never reshapes it" {
  with_server(() => {
    crew = open_with_macaw()
    expect crew.ann.put("/shows/salute", salute).status() == 200
    begun = crew.ease(crew.publish(`{"layers":[]}`, "salute"), 0, 4)
    expect begun.json_at("switch.bridge.wing") == "[3,10,17,24]"

    power_loss()
    start([])
    crew.adjust("wing", `{"max_speed":7}`)
    expect crew.stage().body == begun.body
    expect crew.lift(crew.sue, "supervisor").json_at("switch") == begun.json_at("switch")

    // An even bridge of this length would still be safe.
    crew.adjust("wing", `{"max_speed":6}`)
    expect crew.status() == "halted" and crew.confirm().status() == 409
  })
}

test "an eased switch is refused for the same reasons as any other, and so is its repeat" {
  with_server(() => {
    crew = open_with_macaw()
    (id, path) = (crew.publish(everyday), "{crew.stage_path()}/switch")
    expect crew.ease("nothing", 0, 9).text_at("error") == "unknown_release"
    expect crew.step(crew.otto, "follow", `{"version":1,"ease":9}`).status() == 400

    sue = crew.sue.with_header("idempotency-key", "k")
    body = crew.at_version().put("to", id).put("leave_at", 0).put("ease", 9).finish()
    expect sue.post(path, body).status() == 200
    expect sue.post(path, body).text_at("error") == "already_done"
    expect crew.sue.post(path, body).text_at("error") == "stale"
    expect crew.ease("parked", 0, 9).text_at("error") == "switching"

    crew.adjust("neck", `{"in_service":false}`)
    expect crew.ease("parked", 0, 9).text_at("error") == "halted"
    expect crew.report_parked().status() == 200
    expect crew.ease(id, 0, 9).text_at("error") == "held"
    expect crew.lift(crew.tess, "technician").status() == 200
    expect crew.ease(id, 0, 9).text_at("error") == "suspended"
  })
}

test "an eased switch that races with a lower speed limit is refused or halted" {
  with_server(() => {
    crew = open_with_macaw()
    expect crew.ann.put("/shows/salute", salute).status() == 200
    id = crew.publish(`{"layers":[]}`, "salute")
    body = crew.at_version().put("to", id).put("leave_at", 0).put("ease", 4).finish()
    (reply, _) = simulate(
      only: [],
      () => tasks.all(
        () => crew.step(crew.sue, "switch", body),
        () => crew.adjust("wing", `{"max_speed":6}`),
      ),
    )

    if reply.status() == 200 {
      expect crew.status() == "halted"
    } else {
      expect reply.text_at("error") == "no_safe_moment" and crew.status() == "parked"
    }
  })
}
