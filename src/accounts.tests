import server/scenarios { anonymous, as_user, start }
import ./scenes { hire, signed_in, macaw, with_server }

with scenarios

test "only an admin manages people" {
  with_server(() => {
    sue = hire("sue", "supervisor")
    eve = `{"name":"eve","password":"eve password","jobs":["technician"]}`
    expect anonymous().post("/people", eve).status() == 401
    expect sue.post("/people", eve).status() == 403
    expect sue.put("/people/sue/jobs", `{"jobs":["technician"]}`).status() == 403
    expect sue.delete("/people/root").status() == 403
    expect signed_in("root").get("/people/sue").json_at("jobs") == `["supervisor"]`
  })
}

test "a change of jobs applies to a session that's already open" {
  with_server(() => {
    (root, ann) = (signed_in("root"), hire("ann", "animator"))
    expect ann.post("/figures", macaw).text_at("error") == "not_your_job"
    expect root.post("/figures", macaw).text_at("error") == "not_your_job"
    expect root.put("/people/ann/jobs", `{"jobs":["animator","technician"]}`).status() == 200
    expect ann.post("/figures", macaw).status() == 201
  })
}

test "someone who is removed is signed out, and the admin can't be the one" {
  with_server(() => {
    (root, ann) = (signed_in("root"), hire("ann", "animator"))
    expect root.delete("/people/ann").status() == 204
    expect ann.get("/figures/macaw").status() == 401
    expect root.delete("/people/root").status() == 409
  })
}

test "whatever someone is named, the admin can find them, take their jobs and remove them" {
  name = each("tess@park.example", "Tess@Park", "@tess", "Tess O'Neil", "Tëss?#")
  with_server(() => {
    (root, tess) = (signed_in("root"), hire(name, "technician"))
    path = "/people/{name.percent_encode()}"
    expect root.get(path).json_at("jobs") == `["technician"]`
    expect root.put("{path}/jobs", `{"jobs":[]}`).status() == 200
    expect tess.post("/figures", macaw).text_at("error") == "not_your_job"
    expect root.delete(path).status() == 204
    expect tess.get("/figures").status() == 401
  })
}

fn restart_with_admin(name: Str) {
  start(["ADMIN_NAME={name}", "ADMIN_PASSWORD={name} password"])
}

test "an admin who has been replaced in the settings has no say, and can be removed" {
  with_server(() => {
    root = signed_in("root")
    restart_with_admin("boss")
    expect root.put("/people/root/jobs", `{"jobs":["technician"]}`).status() == 403
    expect signed_in("boss").delete("/people/root").status() == 204
    expect root.get("/figures").status() == 401
  })
}

test "a removed person's name counts as unused, so it can be a new admin's" {
  with_server(() => {
    root = scenes.give_every_job("root")
    _ = hire("ann", "animator")
    expect root.delete("/people/ann").status() == 204

    start(["ADMIN_NAME=ann", "ADMIN_PASSWORD=the admin's password"])
    expect root.get("/people/root").status() == 403
    login = anonymous().post("/login", `{"name":"ann","password":"the admin's password"}`)
    expect as_user("ann").with_login(login).get("/people/root").json_at("jobs")
      == `["animator","technician","supervisor","operator"]`
  })
}

type Setting = root | boss | chief | ann
type Restarts = List<Setting> where it.size <= 5

test "whoever the settings have named, there's one admin, who is the newest" (restarts: Restarts) {
  with_server(() => {
    _ = hire("ann", "animator")
    var people: List<Setting> = [:root, :ann], admin = Setting.root
    for named in restarts {
      restart_with_admin(named.name)
      if not people.has(named) {
        people.push(named)
        admin = named
      }

      for person in people {
        expect signed_in(person.name).get("/people/ann").status()
          == if person == admin { 200 } else { 403 }
      }
    }
  })
}

test "a new password replaces the one that the admin chose" {
  with_server(() => {
    ann = hire("ann", "animator")
    reply = ann.post("/password", `{"old_password":"ann password","password":"only ann knows"}`)
    expect as_user("ann").with_login(reply).post("/logout", "").status() == 204
    expect anonymous().post("/login", "name=ann&password=ann+password", :form).status() == 401
    expect anonymous().post("/login", "name=ann&password=only+ann+knows", :form).status() == 200
  })
}
