import tasks
import server/scenarios { anonymous, power_loss, start }
import ./scenes {
  always, calendar, calendar_path, everyday, expect_plan, open_park, plan_path, season, stage_path,
  with_server, without_neck,
}

with scenarios

test "a supervisor replaces the calendar that they saw, and the stage is left alone" {
  with_server(() => {
    crew = open_park()
    id = crew.publish(everyday)
    crew.adjust("neck", `{"in_service":false}`)
    (stage, body) = (crew.otto.get(stage_path).body, calendar([always([id, "parked"])]))
    for client in [crew.ann, crew.tess, crew.otto] {
      expect client.put("{calendar_path}?revision=0", body).status() == 403
    }

    expect crew.sue.put("{calendar_path}?revision=0", body).body == `{"revision":1}`
    for seen in ["", "?revision=0", "?revision=2"] {
      expect crew.sue.put("{calendar_path}{seen}", calendar([])).text_at("error") == "stale"
    }

    power_loss()
    start([])
    expect crew.ann.get(calendar_path).json_at("seasons") == "[{always([id, "parked"])}]"
    expect crew.set_seasons([]).status() == 200
    expect crew.ann.get(calendar_path).body == `{"revision":2,"seasons":[]}`
    expect crew.otto.get(stage_path).body == stage

    expect anonymous().get(calendar_path).status() == 401
    expect crew.sue.get("/figures/toucan/calendar").status() == 404
    expect crew.sue.put("/figures/toucan/calendar", calendar([])).status() == 404
  })
}

fn closures(count: Int) -> List<Text> {
  List.filled_by(count, at => season("closed-{at}", "2090-01-01", "2090-01-02", ["parked"]))
}

test "seasons that make no sense are refused" {
  with_server(() => {
    crew = open_park()
    ids = List.filled_by(9, _ => crew.publish(everyday))
    for bad in [
      always([]),
      always(ids),
      always(["parked", "parked"]),
      season("Bad name", "2090-01-01", "2090-01-02", ["parked"]),
      season("empty", "2090-01-01", "2090-01-01T01:00:00+01:00", ["parked"]),
      season("backward", "2090-01-02", "2090-01-01", ["parked"]),
      season("split", "2090-01-01T00:00:00.5Z", "2090-01-02", ["parked"]),
      always(["parked"]).replace(`"2000-01-01T00:00:00Z"`, "946684800"),
    ] {
      expect crew.set_seasons([bad]).status() == 400
    }

    expect crew.set_seasons([always(["parked"]), always(ids[..1])]).status() == 400
    expect crew.set_seasons(closures(501)).status() == 400
    expect crew.sue.put(calendar_path, "\{}").status() == 400
    for unknown in ["", "Parked", "x".repeat(9_000)] {
      reply = crew.set_seasons([always(["parked", unknown])])
      expect reply.status() == 422 and reply.text_at("error") == "unknown_release"
    }

    expect crew.set_seasons(closures(499) + [always(ids[..8])]).body == `{"revision":1}`
  })
}

test "a release can't be deleted while a season names it, even one that's over" {
  with_server(() => {
    crew = open_park()
    id = crew.publish(everyday)
    over = season("over", "2001-01-01", "2002-01-01", ["parked", id])
    expect crew.set_seasons([always(["parked"]), over]).status() == 200
    expect crew.sue.delete("/figures/parrot/releases/{id}").text_at("error") == "in_use"
    expect crew.set_seasons([always(["parked"])]).status() == 200
    expect crew.sue.delete("/figures/parrot/releases/{id}").status() == 204
  })
}

test "of two calendars and the deletion of their release, all at once, only one goes through" {
  with_server(() => {
    crew = open_park()
    id = crew.publish(everyday)
    (first, second, deleted) = simulate(
      only: [],
      () => tasks.all(
        () => crew.sue.put(calendar_path, calendar([always([id])])),
        () => crew.sue.put(calendar_path, calendar([always(["parked", id])])),
        () => crew.sue.delete("/figures/parrot/releases/{id}"),
      ),
    )

    statuses = [first.status(), second.status(), deleted.status()]
    expect statuses is [200, 409, 409] | [409, 200, 409] | [422, 422, 204]
    expect crew.sue.get(calendar_path).int_at("revision") == statuses.count(status => status == 200)
  })
}

test "a plan falls back through a season's releases and then through later seasons" {
  with_server(() => {
    crew = open_park()
    (full, reduced) = (crew.publish(everyday), crew.publish(without_neck))
    path = plan_path("2090-01-01", "2090-05-01")
    expect_plan(crew.ann.get(path), "2090-01-01", [(none, "parked", "2090-05-01")])

    expect crew.set_seasons([
      season("gala", "2090-02-01", "2090-03-01", [full]),
      season("spring", "2089-01-01", "2090-04-01", [full, reduced]),
      season("late", "2090-04-01", "2090-05-01", [full, "parked", reduced]),
    ]).status() == 200

    expect_plan(crew.ann.get(path), "2090-01-01", [
      ("spring", full, "2090-02-01"),
      ("gala", full, "2090-03-01"),
      ("spring", full, "2090-04-01"),
      ("late", full, "2090-05-01"),
    ])

    // Asking changes nothing, and foretells what a broken neck does.
    figure = crew.ann.get("/figures/parrot").body
    foretold = crew.ann.get("{path}&without=neck")
    expect_plan(foretold, "2090-01-01", [
      ("spring", reduced, "2090-04-01"),
      ("late", "parked", "2090-05-01"),
    ])

    expect crew.ann.get("/figures/parrot").body == figure
    crew.adjust("neck", `{"in_service":false}`)
    expect crew.ann.get(path).body == foretold.body
    expect crew.ann.get("{path}&without=neck").body == foretold.body
  })
}

test "a plan needs a period that goes forward, and one joint that the figure has" {
  with_server(() => {
    ann = open_park().ann
    for bad in [
      "/figures/parrot/plan?begins=2090-01-01T00:00:00Z",
      plan_path("2090-01-01", "2090-01-01"),
      plan_path("2090-01-02", "2090-01-01"),
      plan_path("2090-01-01", "2090-01-01T00:00:01.5Z"),
      plan_path("2090-01-01", "2090-01-02") + "&without=neck&without=wing",
    ] {
      expect ann.get(bad).status() == 400
    }

    path = plan_path("2090-01-01T02:00:00%2B02:00", "2090-01-01T00:00:01Z")
    expect_plan(ann.get(path), "2090-01-01", [(none, "parked", "2090-01-01T00:00:01Z")])
    for joint in ["tail", "Neck", ""] {
      reply = ann.get("{path}&without={joint}")
      expect reply.status() == 422 and reply.text_at("error") == "unknown_joint"
    }

    expect ann.get(path.replace("parrot", "toucan")).status() == 404
    expect anonymous().get(path).status() == 401
    (first, last) = ("0000-01-01", "9999-12-31T23:59:59Z")
    expect_plan(ann.get(plan_path(first, last)), first, [(none, "parked", last)])
  })
}
