import tasks
import server/scenarios { anonymous, power_loss, start }
import ./scenes {
  always, calendar, calendar_path, everyday, open_park, season, stage_path, with_server,
}

with scenarios

test "a supervisor replaces the calendar that they saw, and the stage is left alone" {
  with_server(() => {
    crew = open_park()
    id = crew.publish(everyday)
    crew.adjust("neck", `{"in_service":false}`)
    (stage, body) = (crew.otto.get(stage_path).body, calendar([always([id, "parked"])]))
    for client in [crew.ann, crew.tess, crew.otto] {
      expect client.put("{calendar_path}?revision=0", body).status() == 403
    }

    expect crew.sue.put("{calendar_path}?revision=0", body).body == `{"revision":1}`
    for seen in ["", "?revision=0", "?revision=2"] {
      expect crew.sue.put("{calendar_path}{seen}", calendar([])).text_at("error") == "stale"
    }

    power_loss()
    start([])
    expect crew.ann.get(calendar_path).json_at("seasons") == "[{always([id, "parked"])}]"
    expect crew.plan([]).status() == 200
    expect crew.ann.get(calendar_path).body == `{"revision":2,"seasons":[]}`
    expect crew.otto.get(stage_path).body == stage

    expect anonymous().get(calendar_path).status() == 401
    expect crew.sue.get("/figures/toucan/calendar").status() == 404
    expect crew.sue.put("/figures/toucan/calendar", calendar([])).status() == 404
  })
}

fn closures(count: Int) -> List<Text> {
  List.filled_by(count, at => season("closed-{at}", "2090-01-01", "2090-01-02", ["parked"]))
}

test "seasons that make no sense are refused" {
  with_server(() => {
    crew = open_park()
    ids = List.filled_by(9, _ => crew.publish(everyday))
    for bad in [
      always([]),
      always(ids),
      always(["parked", "parked"]),
      season("Bad name", "2090-01-01", "2090-01-02", ["parked"]),
      season("empty", "2090-01-01", "2090-01-01T01:00:00+01:00", ["parked"]),
      season("backward", "2090-01-02", "2090-01-01", ["parked"]),
      season("split", "2090-01-01T00:00:00.5Z", "2090-01-02", ["parked"]),
      always(["parked"]).replace(`"2000-01-01T00:00:00Z"`, "946684800"),
    ] {
      expect crew.plan([bad]).status() == 400
    }

    expect crew.plan([always(["parked"]), always(ids[..1])]).status() == 400
    expect crew.plan(closures(501)).status() == 400
    expect crew.sue.put(calendar_path, "\{}").status() == 400
    for unknown in ["", "Parked", "x".repeat(9_000)] {
      reply = crew.plan([always(["parked", unknown])])
      expect reply.status() == 422 and reply.text_at("error") == "unknown_release"
    }

    expect crew.plan(closures(499) + [always(ids[..8])]).body == `{"revision":1}`
  })
}

test "a release can't be deleted while a season names it, even one that's over" {
  with_server(() => {
    crew = open_park()
    id = crew.publish(everyday)
    over = season("over", "2001-01-01", "2002-01-01", ["parked", id])
    expect crew.plan([always(["parked"]), over]).status() == 200
    expect crew.sue.delete("/figures/parrot/releases/{id}").text_at("error") == "in_use"
    expect crew.plan([always(["parked"])]).status() == 200
    expect crew.sue.delete("/figures/parrot/releases/{id}").status() == 204
  })
}

test "of two calendars and the deletion of their release, all at once, only one goes through" {
  with_server(() => {
    crew = open_park()
    id = crew.publish(everyday)
    (first, second, deleted) = simulate(
      only: [],
      () => tasks.all(
        () => crew.sue.put(calendar_path, calendar([always([id])])),
        () => crew.sue.put(calendar_path, calendar([always(["parked", id])])),
        () => crew.sue.delete("/figures/parrot/releases/{id}"),
      ),
    )

    statuses = [first.status(), second.status(), deleted.status()]
    expect statuses is [200, 409, 409] | [409, 200, 409] | [422, 422, 204]
    expect crew.sue.get(calendar_path).int_at("revision") == statuses.count(status => status == 200)
  })
}
