import tasks
import server/scenarios { power_loss, set_disk_fault, start }
import ./scenes {
  everyday, expect_refused, expect_stage, halloween, open_with_macaw, with_server, without_neck,
}

with scenarios

const salute =
  `{"figure":"macaw","soundtrack":"hush","ticks":1,"positions":{"wing":[{"tick":0,"position":27}]}}`

test "a new parked position halts a parked figure, until a technician has moved it there" {
  with_server(() => {
    crew = open_with_macaw()
    crew.adjust("neck", `{"max":20,"in_service":false}`)
    expect crew.stage().body == `{"version":1,"status":"parked","holds":[],"held_by":[]}`
    crew.adjust("neck", `{"park":6,"revision":2}`)
    expect crew.stage().body == `{"version":2,"status":"halted","holds":[],"held_by":[]}`

    // Whoever parked it at 6 hasn't seen this.
    crew.adjust("neck", `{"park":7,"revision":3}`)
    expect crew.step(crew.tess, "parked", `{"version":2}`).text_at("error") == "stale"

    expect crew.step(crew.sue, "parked", `{"version":3}`).status() == 403
    expect crew.step(crew.tess, "parked", `{"version":3}`).body
      == `{"version":4,"status":"parked","holds":["technician"],"held_by":["tess"]}`
    expect crew.otto.get("/figures/toucan/stage").status() == 404
  })
}

test "a figure that was parked during a show or a switch isn't taken to be in a newer pose" {
  with_server(() => {
    crew = open_with_macaw()
    crew.play(crew.publish(everyday))
    expect crew.switch(crew.publish(halloween)).status() == 200
    if each(false, true) { expect crew.confirm().status() == 200 }
    (seen, status) = (crew.at_version().finish(), crew.status())

    // One technician parks the neck at 5, while another decides that it's to be parked at 35.
    crew.adjust("neck", `{"park":35,"revision":1}`)
    expect crew.step(crew.tess, "parked", seen).text_at("error") == "stale"
    expect crew.status() == status
    expect crew.step(crew.tess, "parked", crew.at_version().finish()).status() == 200
  })
}

test "a figure goes from parked to a show, once the operator confirms it" {
  with_server(() => {
    crew = open_with_macaw()
    id = crew.publish(everyday)
    expect crew.confirm().text_at("error") == "not_switching"
    expect crew.switch("nothing").text_at("error") == "unknown_release"
    expect crew.step(crew.otto, "switch", `{"version":1,"to":"parked"}`).status() == 403
    begun = crew.switch(id)
    expect begun.text_at("switch.from") == "parked" and begun.text_at("switch.to") == id
    expect begun.json_at("switch.crossing") == `{"leave_at":0,"bridge_ticks":0,"enter_at":0}`

    power_loss()
    start([])
    expect crew.stage().body == begun.body
    expect crew.switch("parked").text_at("error") == "switching"
    expect crew.step(crew.sue, "switched", `{"version":2}`).status() == 403
    expect crew.confirm().text_at("release") == id
    expect crew.sue.delete("/figures/macaw/releases/{id}").text_at("error") == "in_use"

    crew.play("parked")
    expect crew.sue.delete("/figures/macaw/releases/{id}").status() == 204
  })
}

test "a much lower speed limit can leave a show that only a technician's report can park" {
  with_server(() => {
    crew = scenes.hire_crew("crane", "reach")
    crane =
      `{"name":"crane","joints":[{"name":"jib","min":0,"max":50000,"max_speed":1000,"park":0}]}`
    reach = `{"figure":"crane","soundtrack":"hush","ticks":4,"positions":{"jib":[{"tick":0,"position":40000}]}}`
    expect crew.tess.post("/figures", crane).status() == 201
    expect crew.ann.put("/shows/reach", reach).status() == 200
    id = crew.publish(`{"layers":[]}`)
    crew.play(id)

    crew.adjust("jib", `{"max_speed":1}`)
    expect_stage(crew.stage(), 3, :playing(id), supervisor_hold: true)
    expect_refused(crew.switch("parked"), 422, "no_safe_moment")
    expect_stage(crew.report_parked(), 4, :parked, held_by: ["tess"], supervisor_hold: true)
  })
}

test "a joint that fails halts the full show, and the reduced edition takes over from parked" {
  with_server(() => {
    crew = open_with_macaw()
    (full, reduced) = (crew.publish(everyday), crew.publish(without_neck))
    crew.play(full)
    crew.adjust("neck", `{"in_service":false}`)
    expect crew.switch(reduced).text_at("error") == "halted"
    expect crew.step(crew.tess, "parked", crew.at_version().finish()).status() == 200
    expect crew.lift(crew.tess, "technician").status() == 200
    expect crew.switch(full).text_at("error") == "suspended"
    crew.play(reduced)

    crew.adjust("neck", `{"in_service":true,"revision":2}`)
    crew.play(full)
  })
}

test "a lower speed limit halts a switch whose bridge is now too fast" {
  with_server(() => {
    crew = open_with_macaw()
    expect crew.ann.put("/shows/salute", salute).status() == 200
    expect crew.switch(crew.publish(`{"layers":[]}`, "salute")).json_at("switch.bridge.wing")
      == "[9,18]"
    crew.adjust("wing", `{"max_speed":9}`)
    expect crew.status() == "switching"
    crew.adjust("wing", `{"max_speed":8}`)
    expect crew.status() == "halted" and crew.confirm().status() == 409
  })
}

test "a switch that races with a failed joint is refused or halted" {
  with_server(() => {
    crew = open_with_macaw()
    body = crew.at_version().put("to", crew.publish(everyday)).finish()
    (reply, _) = simulate(
      only: [],
      () => tasks.all(
        () => crew.step(crew.sue, "switch", body),
        () => crew.adjust("neck", `{"in_service":false}`),
      ),
    )

    if reply.status() == 200 {
      expect crew.status() == "halted"
    } else {
      expect reply.text_at("error") == "suspended" and crew.status() == "parked"
    }
  })
}

test "of a switch to a release and its deletion, only one goes through" {
  with_server(() => {
    crew = open_with_macaw()
    id = crew.publish(everyday)
    (body, path) = (crew.at_version().put("to", id).finish(), "/figures/macaw/releases/{id}")
    (switched, deleted) = simulate(
      only: [],
      () => tasks.all(() => crew.step(crew.sue, "switch", body), () => crew.sue.delete(path)),
    )

    if switched.status() == 200 {
      expect deleted.text_at("error") == "in_use" and crew.otto.get("{path}/track").status() == 200
    } else {
      expect switched.text_at("error") == "unknown_release"
      expect deleted.status() == 204 and crew.status() == "parked"
    }
  })
}

test "whatever fails, an acknowledged limit is kept, and is never saved without its halt" {
  with_server(() => {
    crew = open_with_macaw()
    crew.play(crew.publish(everyday))
    reply = simulate(() => crew.tess.patch("/figures/macaw/joints/neck", `{"in_service":false}`))
    is_saved = crew.otto.get("/figures/macaw").json_at("joints.1.in_service") == "false"
    if reply.end is :status(200) { expect is_saved }
    expect crew.status() == if is_saved { "halted" } else { "playing" }
  })
}

test "a change of limits that gets 507 has changed nothing and halted nothing" {
  with_server(() => {
    crew = open_with_macaw()
    crew.play(crew.publish(everyday))
    seen = ["/figures/macaw", crew.stage_path()].map(path => (path, crew.otto.get(path).body))

    set_disk_fault(:full)
    expect crew.tess.patch("/figures/macaw/joints/neck", `{"in_service":false}`).status() == 507
    for (path, body) in seen { expect crew.otto.get(path).body == body }

    set_disk_fault(:ok)
    power_loss()
    start([])
    for (path, body) in seen { expect crew.otto.get(path).body == body }
  })
}

test "a lower speed limit halts an eased switch by its fastest step, and never reshapes it" {
  with_server(() => {
    crew = open_with_macaw()
    expect crew.ann.put("/shows/salute", salute).status() == 200
    begun = crew.ease(crew.publish(`{"layers":[]}`, "salute"), 0, 4)
    expect begun.json_at("switch.bridge.wing") == "[3,10,17,24]"

    power_loss()
    start([])
    crew.adjust("wing", `{"max_speed":7}`)
    expect crew.stage().body == begun.body
    expect crew.lift(crew.sue, "supervisor").json_at("switch") == begun.json_at("switch")

    // An even bridge of this length would still be safe.
    crew.adjust("wing", `{"max_speed":6}`)
    expect crew.status() == "halted" and crew.confirm().status() == 409
  })
}

test "an eased switch that races with a lower speed limit is refused or halted" {
  with_server(() => {
    crew = open_with_macaw()
    expect crew.ann.put("/shows/salute", salute).status() == 200
    id = crew.publish(`{"layers":[]}`, "salute")
    body = crew.at_version().put("to", id).put("leave_at", 0).put("ease", 4).finish()
    (reply, _) = simulate(
      only: [],
      () => tasks.all(
        () => crew.step(crew.sue, "switch", body),
        () => crew.adjust("wing", `{"max_speed":6}`),
      ),
    )

    if reply.status() == 200 {
      expect crew.status() == "halted"
    } else {
      expect reply.text_at("error") == "no_safe_moment" and crew.status() == "parked"
    }
  })
}
