// What the scenes share. A scene runs the real server on a simulated network, disk and clock.
import server/scenarios { TestClient, anonymous, as_user }
import ./main

pub fn with_server(scene: fn()) { scenarios.run(main.main, scene) }

pub fn sign_up(name: Str) -> TestClient {
  as_user(name).with_login(anonymous().post("/join", "name={name}&password={name}+password", :form))
}

pub const parrot = `
  {"name":"parrot","joints":[
    {"name":"wing","min":0,"max":90,"max_speed":10,"park":0},
    {"name":"neck","min":-40,"max":40,"max_speed":5,"park":5}]}
  `
