// What the scenes share. A scene runs the real server on a simulated network, disk and clock.
// Most begin with `open_with_parrot`, which has README.md's figure and show, or `open_with_macaw`.
import json
import server/scenarios { Reply, TestClient, anonymous, as_user }
import ./main

pub fn with_server(scene: fn()) {
  scenarios.run(main.main, settings: ["ADMIN_NAME=root", "ADMIN_PASSWORD=root password"], scene)
}

pub fn signed_in(name: Str) -> TestClient {
  as_user(name)
    .with_login(anonymous().post("/login", "name={name}&password={name}+password", :form))
}

pub fn hire(name: Str, job: Str) -> TestClient {
  person = json.object().put("name", name).put("password", "{name} password").put("jobs", [job])
  expect signed_in("root").post("/people", person.finish()).status() == 201
  signed_in(name)
}

// Gives someone all four jobs, and signs them in.
pub fn give_every_job(name: Str) -> TestClient {
  jobs = `{"jobs":["animator","technician","supervisor","operator"]}`
  expect signed_in("root").put("/people/{name}/jobs", jobs).status() == 200
  signed_in(name)
}

// A gesture that lifts the wing for `rise` ticks, and lowers it for as many.
pub fn wave(height: Int, rise: Int) -> Text {
  `{"offsets":{"wing":[{"tick":0,"position":0},{"tick":RISE,"position":HEIGHT},{"tick":END,"position":0}]}}`
    .replace("RISE", "{rise}")
    .replace("HEIGHT", "{height}")
    .replace("END", "{2 * rise}")
}

// README.md's figure and show.
pub const parrot = `
  {"name":"parrot","joints":[
    {"name":"wing","min":0,"max":90,"max_speed":10,"park":0},
    {"name":"neck","min":-40,"max":40,"max_speed":5,"park":0}]}
  `

const greeting = `
  {"figure":"parrot","soundtrack":"hello","ticks":12,
    "positions":{"neck":[{"tick":0,"position":10},{"tick":4,"position":30},{"tick":9,"position":10}]},
    "layers":{"everyday":[{"gesture":"wave","start":{"pinned":1}}],
      "halloween":[{"gesture":"wave","start":{"after":6}}]}}
  `

// The macaw's neck doesn't park at 0, so a scene can tell its parked position from no position.
pub const macaw = `
  {"name":"macaw","joints":[
    {"name":"wing","min":0,"max":90,"max_speed":10,"park":0},
    {"name":"neck","min":-40,"max":40,"max_speed":5,"park":5}]}
  `

// The macaw turns its neck and waves twice. At Halloween it also flaps, during the first wave.
pub const medley = `
  {"figure":"macaw","soundtrack":"hello","ticks":24,
    "positions":{"neck":[{"tick":0,"position":5},{"tick":6,"position":35},{"tick":18,"position":5}]},
    "layers":{
      "everyday":[{"gesture":"wave","start":{"after":1}},{"gesture":"wave","start":{"pinned":14}}],
      "halloween":[{"gesture":"flap","start":{"pinned":4}},{"gesture":"flap","start":{"after":0}}]}}
  `

// Editions of either show.
pub const everyday = `{"layers":["everyday"]}`
pub const halloween = `{"layers":["everyday","halloween"]}`
pub const without_neck = `{"layers":["everyday"],"without":["neck"]}`
pub const halloween_without_neck = `{"layers":["everyday","halloween"],"without":["neck"]}`

// The staff, and the names of the figure and the show that their methods work on.
pub data Crew {
  figure: Text,
  show: Text,
  ann: TestClient,
  tess: TestClient,
  tom: TestClient,
  sue: TestClient,
  otto: TestClient,
}

// Hires two technicians, and one person for each other job.
pub fn hire_crew(figure: Str, show: Str) -> Crew {
  Crew {
    figure,
    show,
    ann: hire("ann", "animator"),
    tess: hire("tess", "technician"),
    tom: hire("tom", "technician"),
    sue: hire("sue", "supervisor"),
    otto: hire("otto", "operator"),
  }
}

// Hires a crew, adds README.md's parrot, and drafts its greeting.
pub fn open_with_parrot() -> Crew {
  crew = hire_crew("parrot", "greeting")
  expect crew.tess.post("/figures", parrot).status() == 201
  expect crew.ann.put("/gestures/wave", wave(16, 2)).status() == 200
  expect crew.ann.put("/shows/greeting", greeting).status() == 200
  crew
}

// Hires a crew, adds the macaw, and drafts its medley, whose revision is then 3.
pub fn open_with_macaw() -> Crew {
  crew = hire_crew("macaw", "medley")
  expect crew.tess.post("/figures", macaw).status() == 201
  expect crew.ann.put("/gestures/wave", wave(24, 4)).status() == 200
  expect crew.ann.put("/gestures/flap", wave(4, 1)).status() == 200
  expect crew.ann.put("/shows/medley", medley).int_at("revision") == 3
  crew
}

// Returns the new release's id.
pub fn Crew.publish(self, edition: Str, show: Str? = none) -> Text {
  @sue.post("/shows/{show else @show}/releases", edition).text_at("id")
}

pub fn Crew.adjust(self, joint: Str, patch: Str) {
  expect @tess.patch("/figures/{@figure}/joints/{joint}", patch).status() == 200
}

pub fn Crew.stage_path(self) -> Text { "/figures/{@figure}/stage" }

pub fn Crew.stage(self) -> Reply { @otto.get(@stage_path()) }

// Asks for one of the stage's steps, such as "switch" or "parked".
pub fn Crew.step(self, by: TestClient, name: Str, body: Str) -> Reply {
  by.post("{@stage_path()}/{name}", body)
}

// A request's body, begun with the stage's current version.
pub fn Crew.at_version(self) -> json.Writer {
  json.object().put("version", @stage().int_at("version"))
}

pub fn Crew.switch(self, to: Str) -> Reply {
  @step(@sue, "switch", @at_version().put("to", to).finish())
}

pub fn Crew.ease(self, to: Str, leave_at: Int, ticks: Int) -> Reply {
  body = @at_version().put("to", to).put("leave_at", leave_at).put("ease", ticks)
  @step(@sue, "switch", body.finish())
}

pub fn Crew.confirm(self) -> Reply { @step(@otto, "switched", @at_version().finish()) }

pub fn Crew.follow(self) -> Reply { @step(@otto, "follow", @at_version().finish()) }

pub fn Crew.play(self, to: Str) {
  expect @switch(to).status() == 200 and @confirm().status() == 200
}

pub fn Crew.status(self) -> Text { @stage().text_at("status") }

pub fn Crew.holds(self) -> Text { @stage().json_at("holds") }

pub fn Crew.report_parked(self) -> Reply { @step(@tess, "parked", @at_version().finish()) }

pub fn Crew.lift(self, by: TestClient, hold: Str) -> Reply {
  @step(by, "resume", @at_version().put("hold", hold).finish())
}

pub fn Crew.lift_for(self, by: TestClient, person: Str) -> Reply {
  body = @at_version().put("hold", "technician").put("person", person)
  @step(by, "resume", body.finish())
}

// Leaves the everyday edition playing with no holds, at version 4. Returns the release's id.
pub fn Crew.play_everyday(self) -> Text {
  id = @publish(everyday)
  @play(id)
  expect_stage(@lift(@sue, "supervisor"), 4, :playing(id))
  id
}

pub fn expect_refused(reply: Reply, status: Int, code: Str) {
  expect reply.status() == status and reply.text_at("error") == code
}

// A switch has its target, and then its `leave_at`, `bridge_ticks` and `enter_at`.
pub type Activity = parked | playing(Text) | switching(Text, [Int; 3]) | halted

// Expects a reply to be this stage, with no holds but those that are given.
pub fn expect_stage(
  reply: Reply,
  version: Int,
  activity: Activity,
  held_by: [Text] = [],
  supervisor_hold: Bool = false,
) {
  expect reply.status() == 200 and reply.int_at("version") == version
  match activity {
    :parked => expect reply.text_at("status") == "parked"
    :playing(id) => expect reply.text_at("status") == "playing" and reply.text_at("release") == id
    :switching(to, crossing) => {
      expect reply.text_at("status") == "switching" and reply.text_at("switch.to") == to
      expect reply.json_at("switch.crossing") == crossing_json(crossing)
    }
    :halted => expect reply.text_at("status") == "halted"
  }

  var holds = List<Text>()
  if supervisor_hold { holds.push("supervisor") }
  if not held_by.is_empty() { holds.push("technician") }
  expect reply.json_at("holds") == json.encode(holds)
  expect reply.json_at("held_by") == json.encode(held_by)
}

pub fn crossing_json(crossing: [Int; 3]) -> Text {
  json.object()
    .put("leave_at", crossing[0])
    .put("bridge_ticks", crossing[1])
    .put("enter_at", crossing[2])
    .finish()
}

pub fn Crew.calendar_path(self) -> Text { "/figures/{@figure}/calendar" }

// A season as it's sent. A date stands for its midnight in UTC.
pub fn season(name: Str, begins: Str, ends: Str, releases: [Text]) -> Text {
  json.object()
    .put("name", name)
    .put("begins", instant(begins))
    .put("ends", instant(ends))
    .put("releases", releases)
    .finish()
}

pub fn instant(date: Str) -> Text {
  if date.size == 10 { "{date}T00:00:00Z" } else { date }
}

pub fn always(releases: [Text]) -> Text { season("always", "2000-01-01", "2091-01-01", releases) }

pub fn calendar(seasons: [Text]) -> Text { `{"seasons":[ALL]}`.replace("ALL", seasons.join(",")) }

pub fn Crew.set_seasons(self, seasons: [Text]) -> Reply {
  path = @calendar_path()
  @sue.put("{path}?revision={@sue.get(path).int_at("revision")}", calendar(seasons))
}

pub fn plan_path(figure: Str, begins: Str, ends: Str) -> Text {
  "/figures/{figure}/plan?begins={instant(begins)}&ends={instant(ends)}"
}

// Expects a plan of just these stretches. Each has its season, its release and its end.
pub fn expect_plan(reply: Reply, begins: Str, stretches: [(Text?, Text, Text)]) {
  expect reply.int_at("stretches.size") == stretches.size
  for at, (name, release, ends) in stretches {
    expect reply.text_at("stretches.{at}.begins")
      == instant(if at == 0 { begins } else { stretches[at - 1].2 })
    expect reply.text_at("stretches.{at}.ends") == instant(ends)
    expect reply.json_at("stretches.{at}.season") == json.encode(name)
    expect reply.text_at("stretches.{at}.release") == release
  }
}
