import server/scenarios { anonymous, kill, start }
import ./scenes { hire, parrot, with_server }

with scenarios

test "a figure is saved once, and survives a crash" {
  with_server(() => {
    tess = hire("tess", "technician")
    expect tess.post("/figures", parrot).status() == 201
    expect tess.post("/figures", parrot).text_at("error") == "taken"

    kill()
    start([])
    expect tess.get("/figures/parrot").int_at("joints.1.max_speed") == 5
    expect tess.get("/figures").json_at("names") == `["parrot"]`
    expect tess.get("/figures/toucan").status() == 404
    expect anonymous().get("/figures/parrot").status() == 401
  })
}

test "limits that make no sense are refused" {
  with_server(() => {
    tess = hire("tess", "technician")
    for (good, bad) in [
      (`"park":0`, `"park":91`),
      (`"min":0`, `"min":1`),
      (`"max":90`, `"max":1000001`),
      (`"max_speed":5`, `"max_speed":0`),
      (`"neck"`, `"wing"`),
    ] {
      expect tess.post("/figures", parrot.replace(good, bad)).status() == 400
    }

    expect tess.post("/figures", `{"name":"rock","joints":[]}`).status() == 400
  })
}
