import server/scenarios
import ./scenes { open_park, with_server }

with scenarios

const stage_path = "/figures/parrot/stage"

test "a new parked position halts a parked figure, until a technician has moved it there" {
  with_server(() => {
    crew = open_park()
    crew.adjust("neck", `{"max":20,"in_service":false}`)
    expect crew.otto.get(stage_path).body == `{"version":1,"status":"parked"}`
    crew.adjust("neck", `{"park":6}`)
    expect crew.otto.get(stage_path).body == `{"version":2,"status":"halted"}`

    // Whoever parked it at 6 hasn't seen this.
    crew.adjust("neck", `{"park":7}`)
    expect crew.tess.post("{stage_path}/parked", `{"version":2}`).text_at("error") == "stale"

    expect crew.sue.post("{stage_path}/parked", `{"version":3}`).status() == 403
    expect crew.tess.post("{stage_path}/parked", `{"version":3}`).body
      == `{"version":4,"status":"parked"}`
    expect crew.otto.get("/figures/toucan/stage").status() == 404
  })
}
