import json
import tasks
import server/scenarios { power_loss, start }
import ./scenes {
  always, everyday, expect_refused, expect_stage, open_with_macaw, open_with_parrot, with_server,
}

with scenarios

test "a supervisor's switch and a technician's report each place a hold, which is listed once" {
  with_server(() => {
    crew = open_with_macaw()
    id = crew.publish(everyday)
    expect crew.switch("nothing").status() == 422 and crew.holds() == "[]"
    expect crew.report_parked().json_at("holds") == `["technician"]`
    expect crew.report_parked().body
      == `{"version":3,"status":"parked","holds":["technician"],"held_by":["tess"]}`
    expect crew.lift(crew.tess, "technician").status() == 200

    for version in [5, 7] {
      begun = crew.switch(id)
      expect begun.int_at("version") == version and begun.json_at("holds") == `["supervisor"]`
      expect crew.confirm().json_at("holds") == `["supervisor"]`
    }

    both = `["supervisor","technician"]`
    expect crew.report_parked().json_at("holds") == both
    crew.adjust("neck", `{"park":6,"revision":1}`)
    power_loss()
    start([])
    expect crew.status() == "halted" and crew.holds() == both
  })
}

test "a supervisor can't start a figure that a technician has their hands in" {
  with_server(() => {
    crew = open_with_parrot()
    full = crew.publish(everyday)
    held = crew.report_parked().body
    for refused in [
      crew.switch(full),
      crew.ease(full, 0, 4),
      crew.switch("parked"),
      crew.switch("nothing"),
      crew.ease(full, 99, 4),
    ] {
      expect_refused(refused, 409, "held")
    }

    late = json.object().put("version", 1).put("to", full).finish()
    expect crew.step(crew.sue, "switch", late).text_at("error") == "stale"
    expect crew.stage().body == held
    expect crew.sue.get("/figures/parrot/moments?to={full}").status() == 200

    crew.adjust("neck", `{"park":1,"revision":1}`)
    expect crew.switch(full).text_at("error") == "halted"
  })
}

test "a switch that races with a technician's report never outlasts it, even after a restart" {
  with_server(() => {
    crew = open_with_macaw()
    id = crew.publish(everyday)

    // The supervisor may guess the version that the report will give.
    body = json.object().put("version", each(1, 2)).put("to", id).finish()
    (switched, reported) = simulate(
      only: [],
      () => tasks.all(
        () => crew.step(crew.sue, "switch", body),
        () => crew.step(crew.tess, "parked", `{"version":1}`),
      ),
    )

    expect [switched.status(), reported.status()].sorted() == [200, 409]
    power_loss()
    start([])
    expect crew.switch(id).text_at("error")
      == if reported.status() == 200 { "held" } else { "switching" }
  })
}

test "a hold is lifted by its own job, at the current version, and the other one stays" {
  with_server(() => {
    crew = open_with_macaw()
    crew.play(crew.publish(everyday))
    expect crew.report_parked().status() == 200
    (hold, other) = each(("supervisor", "technician"), ("technician", "supervisor"))
    (holder, outsider) = if hold == "supervisor" {
      (crew.sue, crew.tess)
    } else {
      (crew.tess, crew.sue)
    }

    (path, late) =
      ("{crew.stage_path()}/resume", json.object().put("version", 3).put("hold", hold).finish())
    for client in [outsider, crew.ann, crew.otto] {
      expect crew.lift(client, hold).status() == 403 and client.post(path, late).status() == 403
    }

    expect holder.post(path, late).text_at("error") == "stale"
    expect crew.lift(holder, "operator").status() == 400
    expect holder.post("/figures/toucan/stage/resume", late).status() == 404

    lifted = crew.lift(holder, hold)
    expect lifted.int_at("version") == 5 and lifted.text_at("status") == "parked"
    expect lifted.json_at("holds") == json.encode([other])
    expect holder.post(path, late).text_at("error") == "stale"
    expect crew.lift(holder, hold).text_at("error") == "not_held"
    power_loss()
    start([])
    expect crew.stage().body == lifted.body
  })
}

test "a technician's hold isn't lifted by someone who hasn't seen the latest report" {
  with_server(() => {
    crew = open_with_macaw()
    expect crew.report_parked().int_at("version") == 2
    (lifted, reported) = simulate(
      only: [],
      () => tasks.all(
        () => crew.step(crew.tess, "resume", `{"version":2,"hold":"technician"}`),
        () => crew.step(crew.tom, "parked", `{"version":2}`),
      ),
    )

    expect [lifted.status(), reported.status()].sorted() == [200, 409]
    held_by: List<Text> = if reported.status() == 200 { ["tess", "tom"] } else { [] }
    expect_stage(crew.stage(), 3, :parked, held_by)
  })
}

test "a technician who has finished leaves another's hold standing" {
  with_server(() => {
    crew = open_with_macaw()
    expect crew.set_seasons([always([crew.publish(everyday)])]).status() == 200
    expect crew.step(crew.tom, "parked", `{"version":1}`).status() == 200
    expect crew.report_parked().status() == 200
    expect crew.lift(crew.tess, "technician").json_at("holds") == `["technician"]`
    expect crew.follow().text_at("error") == "held"
  })
}

test "each technician has their own hold, which outlasts a restart and their removal" {
  with_server(() => {
    crew = open_with_parrot()
    full = crew.publish(everyday)
    expect crew.set_seasons([always([full])]).status() == 200
    expect_stage(crew.stage(), 1, :parked)
    reported = crew.step(crew.tom, "parked", `{"version":1}`)
    expect_stage(reported, 2, :parked, held_by: ["tom"])

    // A second report adds no second hold.
    for version in [3, 4] {
      expect_stage(crew.report_parked(), version, :parked, held_by: ["tess", "tom"])
    }

    left = crew.lift(crew.tess, "technician")
    expect_stage(left, 5, :parked, held_by: ["tom"])
    expect crew.lift(crew.tess, "technician").text_at("error") == "not_held"
    power_loss()
    start([])
    expect crew.stage().body == left.body
    expect crew.follow().text_at("error") == "held" and crew.switch(full).text_at("error") == "held"

    // Once tom is gone, another technician has to name him.
    root = scenes.signed_in("root")
    expect root.put("/people/tom/jobs", `{"jobs":[]}`).status() == 200
    expect crew.lift(crew.tom, "technician").status() == 403
    expect root.delete("/people/tom").status() == 204
    expect crew.stage().body == left.body

    (path, body) =
      ("{crew.stage_path()}/resume", `{"version":5,"hold":"technician","person":"tom"}`)
    expect crew.sue.post(path, body).status() == 403
    for person in [`"tom"`, "null"] {
      other_hold = body.replace("technician", "supervisor").replace(`"tom"`, person)
      expect crew.sue.post(path, other_hold).status() == 400
    }

    for person in ["7", "null", "true", `["tom"]`] {
      expect crew.tess.post(path, body.replace(`"tom"`, person)).status() == 400
    }

    for person in ["tim", "tess", "Tom", ""] {
      expect_refused(crew.lift_for(crew.tess, person), 409, "not_held")
    }

    expect_stage(crew.tess.post(path, body), 6, :parked)
  })
}

test "someone who is given a removed technician's name isn't given their hold" {
  with_server(() => {
    crew = open_with_macaw()
    expect crew.step(crew.tom, "parked", `{"version":1}`).status() == 200
    expect scenes.signed_in("root").delete("/people/tom").status() == 204
    namesake = scenes.hire("tom", "technician")
    expect crew.lift(namesake, "technician").text_at("error") == "not_held"
    reported = crew.step(namesake, "parked", `{"version":2}`)
    expect_stage(reported, 3, :parked, held_by: ["tom", "tom"])
    expect_stage(crew.lift(namesake, "technician"), 4, :parked, held_by: ["tom"])

    // Naming them lifts the older hold.
    expect crew.step(namesake, "parked", `{"version":4}`).status() == 200
    power_loss()
    start([])
    expect_stage(crew.lift_for(crew.tess, "tom"), 6, :parked, held_by: ["tom"])
    expect_stage(crew.lift(namesake, "technician"), 7, :parked)
  })
}
