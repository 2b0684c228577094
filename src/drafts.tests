import tasks
import server/scenarios { kill, start }
import ./scenes { Crew, hire, medley, open_with_macaw, wave, with_server }

with scenarios

test "an animator saves, lists and deletes gestures" {
  with_server(() => {
    ann = hire("ann", "animator")
    expect hire("tess", "technician").put("/gestures/wave", wave(30, 4)).status() == 403
    expect ann.put("/gestures/wave", wave(30, 4)).int_at("revision") == 1
    expect ann.put("/gestures/flap", wave(10, 1)).int_at("revision") == 2

    kill()
    start([])
    expect ann.get("/gestures/wave").int_at("ticks") == 9
    first = ann.get("/gestures?limit=1")
    expect first.json_at("names") == `["flap"]`
    expect ann.get("/gestures?from={first.text_at("next")}").body
      == `{"names":["wave"],"next":null}`

    expect ann.delete("/gestures/wave").text_at("error") == "stale"
    expect ann.delete("/gestures/wave?revision=1").status() == 204
    expect ann.get("/gestures/wave").status() == 404

    // An edit of the deleted gesture can't replace a new one of the same name.
    expect ann.put("/gestures/wave", wave(20, 4)).status() == 200
    expect ann.put("/gestures/wave?revision=1", wave(30, 5)).text_at("error") == "stale"
  })
}

test "a gesture needs keys, in order and not too late" {
  with_server(() => {
    ann = hire("ann", "animator")
    twice = `{"offsets":{"wing":[{"tick":0,"position":1}],"wing":[{"tick":0,"position":2}]}}`
    for body in [twice, `{"offsets":{}}`, `{"offsets":{"wing":[]}}`, wave(30, 0), wave(30, 1500)] {
      expect ann.put("/gestures/wave", body).status() == 400
    }
  })
}

test "when two animators edit one revision, one wins and the other is told" {
  with_server(() => {
    animators = [hire("ann", "animator"), hire("al", "animator")]
    _ = animators[0].put("/gestures/wave", wave(30, 4))
    statuses = simulate(only: [], () => tasks.map_index(2, at => {
      animators[at].put("/gestures/wave?revision=1", wave(at, 4)).status()
    }))

    expect statuses.sorted() == [200, 409]
    expect statuses.find(200)
      == animators[0].get("/gestures/wave").int_at("offsets.wing.1.position")
  })
}

test "an animator saves, edits and deletes a show" {
  with_server(() => {
    Crew { ann, sue, .. } = open_with_macaw()
    longer = medley.replace(`"ticks":24`, `"ticks":30`)
    expect sue.put("/shows/medley?revision=3", longer).status() == 403
    expect ann.put("/shows/medley", longer).text_at("error") == "stale"
    expect ann.put("/shows/medley?revision=3", longer).int_at("revision") == 4
    expect sue.get("/shows/medley").int_at("show.ticks") == 30
    expect sue.get("/shows").json_at("names") == `["medley"]`

    expect ann.delete("/gestures/wave?revision=1").text_at("error") == "in_use"
    expect ann.delete("/shows/medley?revision=3").text_at("error") == "stale"
    expect ann.delete("/shows/medley?revision=4").status() == 204
    expect ann.delete("/gestures/wave?revision=1").status() == 204
  })
}

test "a show can only refer to what exists" {
  with_server(() => {
    ann = open_with_macaw().ann
    for (name, kind) in [("macaw", "figure"), ("neck", "joint"), ("flap", "gesture")] {
      reply = ann.put("/shows/other", medley.replace(name, "typo"))
      expect reply.text_at("error") == "unknown_{kind}" and reply.text_at("field") == "typo"
    }

    expect ann.put("/shows/other", medley.replace(`"ticks":24`, `"ticks":18`)).status() == 400
  })
}
