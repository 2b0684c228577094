import json
import tasks
import time
import server/scenarios { anonymous, checkpoint, kill, power_loss, start, wait }
import ./scenes {
  always, calendar, everyday, expect_plan, expect_refused, expect_stage, halloween,
  halloween_without_neck, open_with_macaw, open_with_parrot, plan_path, season, with_server,
  without_neck,
}

with scenarios

test "a supervisor replaces the calendar that they saw, and the stage is left alone" {
  with_server(() => {
    crew = open_with_macaw()
    id = crew.publish(everyday)
    crew.adjust("neck", `{"in_service":false}`)
    (stage, body) = (crew.stage().body, calendar([always([id, "parked"])]))
    for client in [crew.ann, crew.tess, crew.otto] {
      expect client.put("{crew.calendar_path()}?revision=0", body).status() == 403
    }

    expect crew.sue.put("{crew.calendar_path()}?revision=0", body).body == `{"revision":1}`
    for seen in ["", "?revision=0", "?revision=2"] {
      expect crew.sue.put("{crew.calendar_path()}{seen}", calendar([])).text_at("error") == "stale"
    }

    power_loss()
    start([])
    expect crew.ann.get(crew.calendar_path()).json_at("seasons") == "[{always([id, "parked"])}]"
    expect crew.set_seasons([]).status() == 200
    expect crew.ann.get(crew.calendar_path()).body == `{"revision":2,"seasons":[]}`
    expect crew.stage().body == stage

    expect anonymous().get(crew.calendar_path()).status() == 401
    expect crew.sue.get("/figures/toucan/calendar").status() == 404
    expect crew.sue.put("/figures/toucan/calendar", calendar([])).status() == 404
  })
}

fn closures(count: Int) -> List<Text> {
  List.filled_by(count, at => season("closed-{at}", "2090-01-01", "2090-01-02", ["parked"]))
}

test "seasons that make no sense are refused" {
  with_server(() => {
    crew = open_with_macaw()
    ids = List.filled_by(9, _ => crew.publish(everyday))
    for bad in [
      always([]),
      always(ids),
      always(["parked", "parked"]),
      season("Bad name", "2090-01-01", "2090-01-02", ["parked"]),
      season("empty", "2090-01-01", "2090-01-01T01:00:00+01:00", ["parked"]),
      season("backward", "2090-01-02", "2090-01-01", ["parked"]),
      season("split", "2090-01-01T00:00:00.5Z", "2090-01-02", ["parked"]),
      always(["parked"]).replace(`"2000-01-01T00:00:00Z"`, "946684800"),
    ] {
      expect crew.set_seasons([bad]).status() == 400
    }

    expect crew.set_seasons([always(["parked"]), always(ids[..1])]).status() == 400
    expect crew.set_seasons(closures(501)).status() == 400
    expect crew.sue.put(crew.calendar_path(), "\{}").status() == 400
    for unknown in ["", "Parked", "x".repeat(9_000)] {
      expect_refused(crew.set_seasons([always(["parked", unknown])]), 422, "unknown_release")
    }

    expect crew.set_seasons(closures(499) + [always(ids[..8])]).body == `{"revision":1}`
  })
}

test "a release can't be deleted while a season names it, even one that's over" {
  with_server(() => {
    crew = open_with_macaw()
    id = crew.publish(everyday)
    over = season("over", "2001-01-01", "2002-01-01", ["parked", id])
    expect crew.set_seasons([always(["parked"]), over]).status() == 200
    expect crew.sue.delete("/figures/macaw/releases/{id}").text_at("error") == "in_use"
    expect crew.set_seasons([always(["parked"])]).status() == 200
    expect crew.sue.delete("/figures/macaw/releases/{id}").status() == 204
  })
}

test "of two calendars and the deletion of their release, all at once, only one goes through" {
  with_server(() => {
    crew = open_with_macaw()
    id = crew.publish(everyday)
    (first, second, deleted) = simulate(
      only: [],
      () => tasks.all(
        () => crew.sue.put(crew.calendar_path(), calendar([always([id])])),
        () => crew.sue.put(crew.calendar_path(), calendar([always(["parked", id])])),
        () => crew.sue.delete("/figures/macaw/releases/{id}"),
      ),
    )

    statuses = [first.status(), second.status(), deleted.status()]
    expect statuses is [200, 409, 409] | [409, 200, 409] | [422, 422, 204]
    expect crew.sue.get(crew.calendar_path()).int_at("revision")
      == statuses.count(status => status == 200)
  })
}

test "a plan falls back through a season's releases and then through later seasons" {
  with_server(() => {
    crew = open_with_macaw()
    (full, reduced) = (crew.publish(everyday), crew.publish(without_neck))
    path = plan_path("macaw", "2090-01-01", "2090-05-01")
    expect_plan(crew.ann.get(path), "2090-01-01", [(none, "parked", "2090-05-01")])

    expect crew.set_seasons([
      season("gala", "2090-02-01", "2090-03-01", [full]),
      season("spring", "2089-01-01", "2090-04-01", [full, reduced]),
      season("late", "2090-04-01", "2090-05-01", [full, "parked", reduced]),
    ]).status() == 200

    expect_plan(crew.ann.get(path), "2090-01-01", [
      ("spring", full, "2090-02-01"),
      ("gala", full, "2090-03-01"),
      ("spring", full, "2090-04-01"),
      ("late", full, "2090-05-01"),
    ])

    // Asking changes nothing, and foretells what a broken neck does.
    figure = crew.ann.get("/figures/macaw").body
    foretold = crew.ann.get("{path}&without=neck")
    expect_plan(foretold, "2090-01-01", [
      ("spring", reduced, "2090-04-01"),
      ("late", "parked", "2090-05-01"),
    ])

    expect crew.ann.get("/figures/macaw").body == figure
    crew.adjust("neck", `{"in_service":false}`)
    expect crew.ann.get(path).body == foretold.body
    expect crew.ann.get("{path}&without=neck").body == foretold.body
  })
}

test "a plan needs a period that goes forward, and one joint that the figure has" {
  with_server(() => {
    ann = open_with_macaw().ann
    for bad in [
      "/figures/macaw/plan?begins=2090-01-01T00:00:00Z",
      plan_path("macaw", "2090-01-01", "2090-01-01"),
      plan_path("macaw", "2090-01-02", "2090-01-01"),
      plan_path("macaw", "2090-01-01", "2090-01-01T00:00:01.5Z"),
      plan_path("macaw", "2090-01-01", "2090-01-02") + "&without=neck&without=wing",
    ] {
      expect ann.get(bad).status() == 400
    }

    path = plan_path("macaw", "2090-01-01T02:00:00%2B02:00", "2090-01-01T00:00:01Z")
    expect_plan(ann.get(path), "2090-01-01", [(none, "parked", "2090-01-01T00:00:01Z")])
    for joint in ["tail", "Neck", ""] {
      expect_refused(ann.get("{path}&without={joint}"), 422, "unknown_joint")
    }

    expect ann.get(path.replace("macaw", "toucan")).status() == 404
    expect anonymous().get(path).status() == 401
    (first, last) = ("0000-01-01", "9999-12-31T23:59:59Z")
    expect_plan(ann.get(plan_path("macaw", first, last)), first, [(none, "parked", last)])
  })
}

// README.md's seasons: a closure, a Halloween with these choices, and a show for all other times.
fn year(closed_begins: Str, halloween_begins: Str, choices: [Text], otherwise: Str) -> List<Text> {
  [
    season("closed", closed_begins, "2090-10-16", ["parked"]),
    season("halloween", halloween_begins, "2090-11-01", choices),
    always([otherwise]),
  ]
}

fn server_time() -> Moment { Moment.from_ms(checkpoint().at) }

test "a year is planned, and its gaps are found before anything breaks" {
  with_server(() => {
    crew = open_with_parrot()
    (full, spooky) = (crew.publish(everyday), crew.publish(halloween))
    reduced = crew.publish(halloween_without_neck)
    choices = [spooky, reduced]
    expect crew.otto.get(crew.calendar_path()).body == `{"revision":0,"seasons":[]}`
    expect_refused(crew.follow(), 409, "no_calendar")
    path = "{crew.calendar_path()}?revision=0"
    body = calendar(year("2090-10-15", "2090-09-30T20:00:00-04:00", choices, full))
    expect crew.otto.put(path, body).status() == 403
    expect crew.sue.put(path, body).body == `{"revision":1}`
    expect crew.otto.get(crew.calendar_path()).text_at("seasons.1.begins") == "2090-10-01T00:00:00Z"
    expect_refused(crew.sue.put(path, body), 409, "stale")
    expect crew.set_seasons(year("2090-10-16", "2090-10-01", choices, full)).status() == 400

    expect crew.tess.post("/figures", scenes.macaw).status() == 201
    expect crew.ann.put("/shows/rest", `{"figure":"macaw","soundtrack":"hush","ticks":1}`).status()
      == 200
    macaws = crew.publish(`{"layers":[]}`, "rest")
    expect_refused(crew.set_seasons([always([macaws])]), 422, "unknown_release")
    expect_refused(crew.sue.delete("/figures/parrot/releases/{reduced}"), 409, "in_use")

    plan = plan_path("parrot", "2090-09-01", "2091-02-01")
    expect_plan(crew.otto.get(plan), "2090-09-01", [
      ("always", full, "2090-10-01"),
      ("halloween", spooky, "2090-10-15"),
      ("closed", "parked", "2090-10-16"),
      ("halloween", spooky, "2090-11-01"),
      ("always", full, "2091-01-01"),
      (none, "parked", "2091-02-01"),
    ])

    expect_plan(crew.otto.get("{plan}&without=neck"), "2090-09-01", [
      (none, "parked", "2090-10-01"),
      ("halloween", reduced, "2090-10-15"),
      ("closed", "parked", "2090-10-16"),
      ("halloween", reduced, "2090-11-01"),
      (none, "parked", "2091-02-01"),
    ])

    expect_plan(crew.otto.get("{plan}&without=wing"), "2090-09-01", [
      (none, "parked", "2090-10-15"),
      ("closed", "parked", "2090-10-16"),
      (none, "parked", "2091-02-01"),
    ])
  })
}

test "a controller follows the calendar through a new season, a broken neck, holds and a closure" {
  with_server(() => {
    crew = open_with_parrot()
    (full, spooky) = (crew.publish(everyday), crew.publish(halloween))
    reduced = crew.publish(halloween_without_neck)
    choices = [spooky, reduced]
    expect crew.set_seasons(year("2090-10-15", "2090-10-01", choices, full)).status() == 200
    expect crew.step(crew.ann, "follow", `{"version":1}`).status() == 403
    expect_stage(crew.follow(), 2, :switching(full, [0, 1, 0]))
    expect_refused(crew.follow(), 409, "switching")
    expect crew.confirm().status() == 200
    expect_stage(crew.follow(), 3, :playing(full))

    expect crew.set_seasons(year("2090-10-15", "2000-01-01", choices, full)).status() == 200
    expect_stage(crew.stage(), 3, :playing(full))
    expect_stage(crew.follow(), 4, :switching(spooky, [0, 0, 1]))
    expect_stage(crew.confirm(), 5, :playing(spooky))

    crew.adjust("neck", `{"in_service":false}`)
    expect_refused(crew.follow(), 409, "halted")
    expect_stage(crew.report_parked(), 7, :parked, held_by: ["tess"])
    expect_refused(crew.follow(), 409, "held")
    expect crew.lift(crew.sue, "technician").status() == 403
    late = `{"version":6,"hold":"technician"}`
    expect_refused(crew.step(crew.tess, "resume", late), 409, "stale")
    expect_stage(crew.lift(crew.tess, "technician"), 8, :parked)
    expect_stage(crew.follow(), 9, :switching(reduced, [0, 0, 0]))
    expect_stage(crew.confirm(), 10, :playing(reduced))

    crew.adjust("neck", `{"in_service":true,"revision":2}`)
    expect_stage(crew.stage(), 10, :playing(reduced))
    expect_stage(crew.follow(), 11, :switching(spooky, [7, 1, 9]))
    expect_stage(crew.confirm(), 12, :playing(spooky))

    expect crew.switch(full).status() == 200
    expect_stage(crew.confirm(), 14, :playing(full), supervisor_hold: true)
    kill()
    start([])
    expect_refused(crew.follow(), 409, "held")
    expect_stage(crew.report_parked(), 15, :parked, held_by: ["tess"], supervisor_hold: true)
    expect_stage(crew.lift(crew.sue, "supervisor"), 16, :parked, held_by: ["tess"])
    expect_refused(crew.lift(crew.sue, "supervisor"), 409, "not_held")
    expect_refused(crew.follow(), 409, "held")
    expect_stage(crew.lift(crew.tess, "technician"), 17, :parked)
    expect_stage(crew.follow(), 18, :switching(spooky, [0, 1, 0]))
    expect_stage(crew.confirm(), 19, :playing(spooky))

    closing = server_time().round_up(1s) + 5s
    expect crew.set_seasons(year(time.format(closing), "2000-01-01", choices, full)).status() == 200
    wait(closing - 100ms - server_time())
    expect_stage(crew.follow(), 19, :playing(spooky))
    wait(closing - server_time())
    expect_stage(crew.stage(), 19, :playing(spooky))
    expect_stage(crew.follow(), 20, :switching("parked", [11, 1, 0]))
    expect server_time() < closing + 1s
  })
}

test "of a follow and another request at the same version, only one goes through" {
  with_server(() => {
    crew = open_with_parrot()
    (full, spooky) = (crew.publish(everyday), crew.publish(halloween))
    expect crew.set_seasons([always([full])]).status() == 200
    by_hand = json.object().put("version", 1).put("to", spooky).finish()
    rivals = [
      (crew.otto, "follow", `{"version":1}`),
      (crew.otto, "follow", `{"version":1}`),
      (crew.sue, "switch", by_hand),
      (crew.tess, "parked", `{"version":1}`),
    ]

    replies = simulate(
      only: [],
      () => tasks.map(rivals, ((client, step, body)) => crew.step(client, step, body)),
    )

    expect replies.map(reply => reply.status()).sorted() == [200, 409, 409, 409]
    won = replies.find_where(reply => reply.status() == 200) else panic("one got 200")
    power_loss()
    start([])
    expect crew.stage().body == replies[won].body
    expect crew.holds() == ["[]", "[]", `["supervisor"]`, `["technician"]`][won]
  })
}

test "a follow that races with a failed joint falls back or is halted" {
  with_server(() => {
    crew = open_with_parrot()
    (spooky, reduced) = (crew.publish(halloween), crew.publish(halloween_without_neck))
    expect crew.set_seasons([always([spooky, reduced])]).status() == 200
    (reply, _) = simulate(
      only: [],
      () => tasks.all(
        () => crew.step(crew.otto, "follow", `{"version":1}`),
        () => crew.adjust("neck", `{"in_service":false}`),
      ),
    )

    expect [(spooky, "halted"), (reduced, "switching")].has(
      (reply.text_at("switch.to"), crew.status())
    )
  })
}

test "whatever fails, a switch or a report is never saved without its hold" {
  with_server(() => {
    crew = open_with_parrot()
    (full, spooky) = (crew.publish(everyday), crew.publish(halloween))
    expect crew.set_seasons([always([full])]).status() == 200
    (client, step, body) = each(
      (crew.sue, "switch", json.object().put("version", 1).put("to", spooky).finish()),
      (crew.tess, "parked", crew.at_version().finish()),
    )

    reply = simulate(() => crew.step(client, step, body))
    power_loss()
    start([])
    is_saved = crew.stage().int_at("version") == 2
    if reply.end is :status(200) { expect is_saved }
    if is_saved and step == "switch" { expect crew.confirm().status() == 200 }
    if is_saved {
      expect_refused(crew.follow(), 409, "held")
    } else {
      expect_stage(crew.follow(), 2, :switching(full, [0, 1, 0]))
    }
  })
}
