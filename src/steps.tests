import json
import tasks
import server/scenarios { power_loss, start }
import ./scenes {
  always, everyday, expect_refused, expect_stage, halloween, open_with_macaw, open_with_parrot,
  with_server,
}

with scenarios

test "a late request can't begin or confirm a switch on a stage that has moved on" {
  with_server(() => {
    crew = open_with_macaw()
    (plain, spooky) = (crew.publish(everyday), crew.publish(halloween))
    late_switch = crew.at_version().put("to", spooky).finish()
    expect crew.switch(plain).status() == 200
    late_confirmation = crew.at_version().finish()
    expect crew.confirm().status() == 200
    expect crew.step(crew.sue, "switch", late_switch).text_at("error") == "stale"

    expect crew.switch(spooky).status() == 200
    expect crew.step(crew.otto, "switched", late_confirmation).text_at("error") == "stale"
    expect crew.status() == "switching"
  })
}

test "of two switches at once, only one begins" {
  with_server(() => {
    crew = open_with_macaw()
    ids = [crew.publish(everyday), crew.publish(halloween)]
    statuses = simulate(only: [], () => tasks.map(ids, id => {
      crew.step(crew.sue, "switch", json.object().put("version", 1).put("to", id).finish()).status()
    }))

    expect statuses.sorted() == [200, 409]
    expect statuses.find(200) == ids.find(crew.stage().text_at("switch.to"))
  })
}

test "a repeated switch, follow or resume isn't sent a bridge that has become unsafe" {
  with_server(() => {
    crew = open_with_macaw()
    id = crew.publish(everyday)
    expect crew.set_seasons([always([id])]).status() == 200
    (client, step, body) = each(
      (crew.sue, "switch", json.object().put("version", 1).put("to", id).finish()),
      (crew.otto, "follow", json.object().put("version", 1).finish()),
      (crew.sue, "resume", json.object().put("version", 2).put("hold", "supervisor").finish()),
    )

    // A hold that's lifted during a switch leaves it going.
    begun = if step == "resume" { crew.switch(id).json_at("switch") } else { none }
    keyed = client.with_header("idempotency-key", "k")
    first = crew.step(keyed, step, body)
    expect first.status() == 200 and first.text_at("status") == "switching"
    if begun is some(switch) { expect first.json_at("switch") == switch }

    crew.adjust("neck", `{"in_service":false}`)
    expect_refused(crew.step(keyed, step, body), 409, "already_done")
  })
}

test "no retry of a step that succeeded is answered with the stage as it was" {
  with_server(() => {
    crew = open_with_parrot()
    full = crew.publish(everyday)
    expect crew.set_seasons([always([full])]).status() == 200
    expect_stage(crew.follow(), 2, :switching(full, [0, 1, 0]))
    steps = [
      (crew.otto, "switched", `{"version":2}`, "playing"),
      (crew.otto, "follow", `{"version":3}`, "playing"),
      (crew.tess, "parked", `{"version":4}`, "parked"),
      (crew.tess, "resume", `{"version":5,"hold":"technician"}`, "parked"),
    ]

    for (client, step, body, status) in steps {
      if step == "parked" { crew.adjust("neck", `{"in_service":false}`) }
      first = crew.step(client.with_header("idempotency-key", step), step, body)
      expect first.text_at("status") == status
    }

    if each(false, true) {
      power_loss()
      start([])
    }

    for (client, step, body, _) in steps {
      retry = crew.step(client.with_header("idempotency-key", step), step, body)
      expect_refused(retry, 409, "already_done")
    }

    expect_stage(crew.stage(), 6, :parked)
  })
}

test "of a report and its retry at once, only one is sent the stage" {
  with_server(() => {
    crew = open_with_macaw()
    tess = crew.tess.with_header("idempotency-key", "k")
    replies = simulate(
      only: [],
      () => tasks.map_index(2, _ => crew.step(tess, "parked", `{"version":1}`)),
    ).sorted_by(reply => reply.status())

    expect_stage(replies[0], 2, :parked, held_by: ["tess"])
    expect replies[1].text_at("error") == "already_done"
    expect crew.stage().body == replies[0].body
  })
}
