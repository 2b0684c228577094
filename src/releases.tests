import tasks
import server/scenarios { power_loss, start, TestClient }
import ./scenes {
  Crew, everyday, halloween, medley, open_with_macaw, open_with_parrot, wave, with_server,
  without_neck,
}

with scenarios

test "a preview has every joint's position at every tick, for the layers that were chosen" {
  with_server(() => {
    ann = open_with_macaw().ann
    plain = ann.post("/shows/medley/preview", everyday)
    expect plain.json_at("publishable") == "true"
    expect plain.json_at("positions.wing")
      == "[0,0,6,12,18,24,18,12,6,0,0,0,0,0,0,6,12,18,24,18,12,6,0,0]"
    expect plain.json_at("positions.neck")
      == "[5,10,15,20,25,30,35,33,30,28,25,23,20,18,15,13,10,8,5,5,5,5,5,5]"

    spooky = ann.post("/shows/medley/preview", halloween)
    expect spooky.json_at("positions.wing").starts_with("[0,0,6,12,18,28,18,12,10,0,0,")
    expect spooky.text_at("fingerprint") != plain.text_at("fingerprint")

    expect ann.post("/shows/medley/preview", `{"layers":["easter"]}`).text_at("error")
      == "unknown_layer"
    expect ann.post("/shows/medley/preview", `{"layers":[],"without":["tail"]}`).text_at("error")
      == "unknown_joint"
    expect ann.post("/shows/farewell/preview", everyday).status() == 404
  })
}

test "layers that are safe by themselves can be too fast together" {
  with_server(() => {
    ann = open_with_macaw().ann
    expect ann.put("/gestures/flap?revision=2", wave(5, 1)).status() == 200
    for alone in [everyday, `{"layers":["halloween"]}`] {
      expect ann.post("/shows/medley/preview", alone).json_at("publishable") == "true"
    }

    both = ann.post("/shows/medley/preview", halloween)
    expect both.json_at("publishable") == "false"
    expect both.json_at("problems.violations.0")
      == `{"joint":"wing","fault":"too_fast","first_tick":5,"last_tick":6,"worst_excess":1}`
  })
}

test "a preview lists each of a joint's faults, with its ticks and its worst excess" {
  with_server(() => {
    crew = open_with_parrot()
    _ = crew.play_everyday()
    crew.adjust("neck", `{"max":24,"max_speed":4,"in_service":false}`)
    violations = [
      `{"joint":"neck","fault":"above_max","first_tick":3,"last_tick":5,"worst_excess":6}`,
      `{"joint":"neck","fault":"too_fast","first_tick":1,"last_tick":4,"worst_excess":1}`,
      `{"joint":"neck","fault":"not_parked","first_tick":0,"last_tick":11,"worst_excess":30}`,
    ]

    expect crew.ann.post("/shows/greeting/preview", everyday).json_at("problems.violations")
      == "[{violations.join(",")}]"
  })
}

fn cue_starts(client: TestClient) -> List<Int> {
  reply = client.post("/shows/medley/preview", halloween)
  List.filled_by(reply.int_at("cues.size"), at => reply.int_at("cues.{at}.first_tick"))
}

test "a gesture that grows moves the cue after it, leaves a pinned one, and may overrun the show" {
  with_server(() => {
    ann = open_with_macaw().ann
    expect cue_starts(ann) == [1, 14, 4, 7]
    expect ann.put("/gestures/flap?revision=2", wave(4, 2)).status() == 200
    expect ann.put("/gestures/wave?revision=1", wave(24, 5)).status() == 200
    expect cue_starts(ann) == [1, 14, 4, 9]

    reply = ann.post("/shows/medley/preview", everyday)
    expect reply.json_at("publishable") == "false"
    expect reply.json_at("problems.overruns")
      == `[{"layer":"everyday","gesture":"wave","first_tick":14,"ticks":11,"pinned":true}]`
  })
}

test "a pinned cue's motion is released on its tick, however long the gesture before it is" {
  with_server(() => {
    crew = open_with_macaw()
    expect crew.ann.put("/gestures/nod", wave(5, 1).replace("wing", "neck")).status() == 200
    song = `
      {"figure":"macaw","soundtrack":"hello","ticks":12,"layers":{"everyday":[
        {"gesture":"wave","start":{"after":0}},{"gesture":"nod","start":{"pinned":6}}]}}
      `

    expect crew.ann.put("/shows/song", song).status() == 200

    // The wave ends before the nod, during it, or after it.
    expect crew.ann.put("/gestures/wave?revision=1", wave(8, each(1, 3, 5))).status() == 200
    track = crew.otto.get("/figures/macaw/releases/{crew.publish(everyday, "song")}/track")
    expect track.json_at("positions.neck") == "[5,5,5,5,5,5,5,10,5,5,5,5]"
    expect track.text_at("soundtrack") == "hello" and track.int_at("ticks") == 12
  })
}

test "a gesture for a joint that the figure lacks is a problem" {
  with_server(() => {
    ann = open_with_macaw().ann
    expect ann.put("/gestures/flap?revision=2", wave(4, 1).replace("wing", "tail")).status() == 200
    expect ann.post("/shows/medley/preview", everyday).json_at("publishable") == "true"
    reply = ann.post("/shows/medley/preview", halloween)
    expect reply.json_at("publishable") == "false"
    expect reply.json_at("problems.missing_joints") == `["tail"]`
  })
}

test "a reduced edition parks the joint that it leaves out, and changes nothing else" {
  with_server(() => {
    ann = open_with_macaw().ann
    full = ann.post("/shows/medley/preview", everyday)
    reduced = ann.post("/shows/medley/preview", without_neck)
    expect reduced.json_at("positions.neck") == json.encode(List.filled(24, 5))
    expect reduced.json_at("positions.wing") == full.json_at("positions.wing")
    expect reduced.json_at("cues") == full.json_at("cues")
  })
}

test "a release has the previewed track, whatever happens to the drafts" {
  with_server(() => {
    crew = open_with_macaw()
    previewed = crew.sue.post("/shows/medley/preview", halloween)
    expect crew.ann.post("/shows/medley/releases", halloween).status() == 403
    path = "/figures/macaw/releases/{crew.publish(halloween)}"
    expect crew.ann.put("/gestures/wave?revision=1", wave(8, 2)).status() == 200
    expect crew.ann.delete("/shows/medley?revision=3").status() == 204

    power_loss()
    start([])
    track = crew.otto.get("{path}/track")
    expect track.json_at("positions") == previewed.json_at("positions")
    expect track.json_at("cues") == previewed.json_at("cues")
    expect crew.otto.get(path).text_at("published_by") == "sue"
    expect crew.otto.get("/figures/macaw/releases").json_at("releases.0")
      == crew.otto.get(path).body

    expect crew.ann.delete(path).status() == 403
    expect crew.sue.delete(path).status() == 204
    expect crew.otto.get("{path}/track").status() == 404
  })
}

fn listed_ids(page: scenarios.Reply) -> List<Text> {
  List.filled_by(page.int_at("releases.size"), at => page.text_at("releases.{at}.id"))
}

test "releases are listed 50 to a page, or up to 200 if that's asked for" {
  with_server(() => {
    crew = open_with_parrot()
    ids = [crew.play_everyday()] + List.filled_by(50, _ => crew.publish(everyday))
    path = "/figures/parrot/releases"
    first = crew.otto.get(path)
    last = crew.otto.get("{path}?from={first.text_at("next")}")
    expect first.int_at("releases.size") == 50 and last.json_at("next") == "null"
    expect (listed_ids(first) + listed_ids(last)).sorted() == ids.sorted()

    expect listed_ids(crew.otto.get("{path}?limit=200")).sorted() == ids.sorted()
    for limit in [0, 201] { expect crew.otto.get("{path}?limit={limit}").status() == 400 }
  })
}

test "an edition with any problem isn't published" {
  with_server(() => {
    Crew { ann, sue, .. } = open_with_macaw()
    gesture = each(wave(44, 4), wave(-1, 4), wave(24, 5), wave(24, 4).replace("wing", "tail"))
    expect ann.put("/gestures/wave?revision=1", gesture).status() == 200
    expect sue.post("/shows/medley/releases", everyday).text_at("error") == "not_publishable"
    expect sue.get("/figures/macaw/releases").int_at("releases.size") == 0
  })
}

test "a fingerprint stops an edit that came after the preview from being published" {
  with_server(() => {
    Crew { ann, sue, .. } = open_with_macaw()
    fingerprint = sue.post("/shows/medley/preview", everyday).text_at("fingerprint")
    seen = json.object().put("layers", ["everyday"]).put("fingerprint", fingerprint).finish()
    expect sue.post("/shows/medley/releases", seen).status() == 201
    expect ann.put("/gestures/wave?revision=1", wave(20, 4)).status() == 200
    expect sue.post("/shows/medley/releases", seen).text_at("error") == "stale"
  })
}

test "a fingerprint also stops the same motion from being published with another soundtrack" {
  with_server(() => {
    Crew { ann, sue, .. } = open_with_macaw()
    fingerprint = sue.post("/shows/medley/preview", everyday).text_at("fingerprint")
    seen = json.object().put("layers", ["everyday"]).put("fingerprint", fingerprint).finish()
    expect ann.put("/shows/medley?revision=3", medley.replace("hello", "hush")).status() == 200
    expect sue.post("/shows/medley/releases", seen).text_at("error") == "stale"
  })
}

test "a repeated request gets its release, even once the draft is gone" {
  with_server(() => {
    crew = open_with_macaw()
    sue = crew.sue.with_header("idempotency-key", "k")
    id = sue.post("/shows/medley/releases", everyday).text_at("id")
    expect crew.ann.delete("/shows/medley?revision=3").status() == 204
    expect sue.post("/shows/medley/releases", everyday).text_at("id") == id
  })
}

test "whatever fails, an acknowledged release is kept, and a retry doesn't publish it twice" {
  with_server(() => {
    sue = open_with_macaw().sue
    clients = ["a", "b"].map(key => sue.with_header("idempotency-key", key))
    replies =
      simulate(() => tasks.map(clients, client => client.post("/shows/medley/releases", everyday)))
    for reply in replies {
      if reply.end is :status(201) {
        expect sue.get("/figures/macaw/releases/{reply.text_at("id")}/track").status() == 200
      }
    }

    for client in clients {
      expect client.post("/shows/medley/releases", everyday).status() == 201
    }

    expect sue.get("/figures/macaw/releases").int_at("releases.size") == 2
  })
}
