// A controller that plays every tick of two figures' stages, and keeps its own account of what each
// reply should be. It shares no code with the server, and judges safety only by playing the motion.
import json { Json }
import server/scenarios { kill, start }
import ./scenes { Crew, greeting, open_park, wave, with_server }

with scenarios

data Limits {
  name: Text,
  min: Int,
  max: Int,
  max_speed: Int,
  park: Int,
  in_service: Bool,
  revision: Int,
}

data Machine is Json { joints: List<Limits> }
data Motion is Json { positions: Map<Text, List<Int>> }
data Cut { leave_at: Int, bridge_ticks: Int, enter_at: Int }
data Plan { from: Text, to: Text, crossing: Cut, bridge: Map<Text, List<Int>> }
data Orders is Json { version: Int, status: Text, release: Text? = none, switch: Plan? = none }

// Standing parked is an act of one tick, with no soundtrack, that leaves out every joint.
data Act { id: Text, soundtrack: Text?, without: List<Text>, lanes: Map<Text, List<Int>> }
type Doing = performing(Act) | switching(Act, Plan, Act) | halted

data Rig {
  name: Text,
  joints: List<Limits>,
  old_readings: List<Limits> = [],
  releases: List<Act> = [],
  doing: Doing = :halted,
  version: Int = 0,
}

fn Act.ticks(self) -> Int { @lanes["wing"].size }

fn Rig.parked(self) -> Act {
  lanes = Map.of(@joints, joint => (joint.name, List.filled(1, joint.park)))
  Act { id: "parked", soundtrack: none, without: lanes.keys(), lanes }
}

fn Rig.enter(edit self, take doing: Doing) {
  @doing = doing
  @version += 1
}

fn harms(joint: Limits, played: [Int]) -> Bool {
  for tick, position in played {
    if position < joint.min or position > joint.max { return true }
    if not joint.in_service and position != joint.park { return true }
    if tick > 0 and (position - played[tick - 1]).abs() > joint.max_speed { return true }
  }

  false
}

fn Rig.can_play(self, act: Act) -> Bool {
  @joints.all(joint => {
    lane = act.lanes[joint.name]
    not harms(
      Limits { ..joint, in_service: joint.in_service and not act.without.has(joint.name) },
      lane + lane,
    )
  })
}

// A switch is played with the bridge that was sent when it began.
fn Rig.can_go_on(self) -> Bool {
  match @doing {
    :performing(act) => @can_play(act)
    :switching(from, plan, to) => @can_play(from) and @can_play(to) and @joints.all(joint => {
      leaving = copy from.lanes[joint.name][..plan.crossing.leave_at + 1]
      joining = copy to.lanes[joint.name][plan.crossing.enter_at..]
      not harms(joint, leaving + plan.bridge[joint.name] + joining)
    })
    :halted => true
  }
}

// Tries each length of bridge in turn.
fn Rig.shortest_cut(self, from: Act, to: Act, leave_at: Int) -> Cut {
  in_step =
    to.soundtrack is not none and from.soundtrack == to.soundtrack and from.ticks() == to.ticks()
  for steps in 1..200 {
    enter_at = if in_step { (leave_at + steps) % to.ticks() } else { 0 }
    is_reached = @joints.all(joint => {
      (to.lanes[joint.name][enter_at] - from.lanes[joint.name][leave_at]).abs()
        <= joint.max_speed * steps
    })

    if is_reached { return Cut { leave_at, bridge_ticks: steps - 1, enter_at } }
  }

  panic("no joint here has 200 units of travel")
}

fn Rig.orders(self) -> Orders {
  match @doing {
    :performing(act) if act.id == "parked" => Orders { version: @version, status: "parked" }
    :performing(act) => Orders { version: @version, status: "playing", release: act.id }
    :switching(_, plan, _) => Orders { version: @version, status: "switching", switch: plan }
    :halted => Orders { version: @version, status: "halted" }
  }
}

// Expects the server to agree with this account, and what's on stage to harm no joint.
fn Rig.check(self, crew: Crew) {
  expect @can_go_on()
  expect json.decode<Orders>(crew.otto.get("/figures/{@name}/stage").body) == @orders()
  expect json.decode<Machine>(crew.otto.get("/figures/{@name}").body).joints == @joints
  for act in @releases {
    track = crew.otto.get("/figures/{@name}/releases/{act.id}/track")
    if @can_play(act) {
      expect json.decode<Motion>(track.body).positions == act.lanes
    } else {
      expect track.text_at("error") == "suspended"
    }
  }
}

// The encore has the greeting's soundtrack but not its length, and the lullaby has only its length.
const encore = `
  {"figure":"parrot","soundtrack":"hello","ticks":10,
    "positions":{"wing":[{"tick":0,"position":18}]},
    "layers":{"everyday":[{"gesture":"flap","start":{"pinned":2}}]}}
  `

const lullaby = `
  {"figure":"parrot","soundtrack":"hush","ticks":24,
    "positions":{"neck":[{"tick":0,"position":-30},{"tick":12,"position":-6},{"tick":23,"position":-28}]}}
  `

table Edition  | show: Str  | soundtrack: Str | layers: Str          | without: Str {
  everyday     | "greeting" | "hello"         | "everyday"           | ""
  halloween    | "greeting" | "hello"         | "everyday halloween" | ""
  without_neck | "greeting" | "hello"         | "everyday"           | "neck"
  short        | "encore"   | "hello"         | "everyday"           | ""
  hushed       | "lullaby"  | "hush"          | ""                   | ""
}

fn Rig.publish(edit self, crew: Crew, edition: Edition) {
  without = edition.without.words().map<Text>(name => name)
  body = json.object()
    .put("layers", edition.layers.words().map<Text>(name => name))
    .put("without", without)
    .finish()
  show = "/shows/{@name}-{edition.show}"
  lanes = json.decode<Motion>(crew.sue.post("{show}/preview", body).body).positions
  act = Act { id: "", soundtrack: edition.soundtrack, without, lanes }
  reply = crew.sue.post("{show}/releases", body)
  if @can_play(act) {
    @releases.push(Act { ..act, id: reply.text_at("id") })
  } else {
    expect reply.text_at("error") == "not_publishable"
  }
}

fn Rig.seen(self) -> json.Writer { json.object().put("version", @version) }

// Both numbers wrap around, and the act after the last release is standing parked.
fn Rig.switch(edit self, crew: Crew, act: Int, tick: Int?) {
  to = @releases.get(act % (@releases.size + 1)) else @parked()
  (path, body) = ("/figures/{@name}/stage/switch", @seen().put("to", to.id))
  :performing(from) = copy @doing else {
    expect crew.sue.post(path, body.finish()).text_at("error") == @orders().status
    return
  }

  leave_at = tick.map(wanted => wanted % from.ticks())
  reply = crew.sue.post(
    path,
    (if leave_at is some(at) { body.put("leave_at", at) } else { body }).finish(),
  )
  if not @can_play(to) {
    expect reply.text_at("error") == "suspended"
    return
  }

  cuts = List.filled_by(from.ticks(), at => @shortest_cut(from, to, at))
  plan = json.decode<Orders>(reply.body).switch else panic("a switch has a plan")
  expect plan.from == from.id and plan.to == to.id
  expect plan.crossing
    == if leave_at is some(at) { cuts.get(at) } else { cuts.min_by(cut => cut.bridge_ticks) }
  expect plan.bridge.size == @joints.size
  expect plan.bridge.all((_, bridge) => bridge.size == plan.crossing.bridge_ticks)
  @enter(:switching(from, plan, to))
}

fn Rig.confirm(edit self, crew: Crew) {
  reply = crew.otto.post("/figures/{@name}/stage/switched", @seen().finish())
  if copy @doing is :switching(_, _, to) {
    expect reply.status() == 200
    @enter(:performing(to))
  } else {
    expect reply.text_at("error") == "not_switching"
  }
}

fn Rig.park(edit self, crew: Crew) {
  expect crew.tess.post("/figures/{@name}/stage/parked", @seen().finish()).status() == 200
  @enter(:performing(@parked()))
}

fn Rig.delete(edit self, crew: Crew, release: Int) {
  if @releases.is_empty() { return }
  at = release % @releases.size
  (id, orders) = (@releases[at].id, @orders())
  reply = crew.sue.delete("/figures/{@name}/releases/{id}")
  if [orders.release, orders.switch?.from, orders.switch?.to].has(id) {
    expect reply.text_at("error") == "in_use"
  } else {
    expect reply.status() == 204
    _ = @releases.remove(at)
  }
}

fn Rig.find(self, part: Str) -> Int {
  @joints.find_where(joint => joint.name == part) else panic("both figures have this joint")
}

fn loosens(was: Limits, now: Limits) -> Bool {
  now.min < was.min
    or now.max > was.max
    or now.max_speed > was.max_speed
    or now.park != was.park
    or (now.in_service and not was.in_service)
}

// The figure has to be halted if going on would now harm it, and only then. If it goes on, only a
// new parked pose changes its version.
fn Rig.send(edit self, crew: Crew, sent: Limits) {
  at = @find(sent.name)
  was = copy @joints[at]
  reply = crew.tess.patch("/figures/{@name}/joints/{sent.name}", json.encode(sent))
  if sent.revision != was.revision and loosens(was, sent) {
    expect reply.status() == 409 and reply.text_at("error") == "stale"
    return
  }

  expect reply.status() == 200
  @joints[at] = Limits { ..sent, revision: was.revision + 1 }
  @old_readings.push(was)
  if @doing is :halted or not @can_go_on() {
    @enter(:halted)
  } else if sent.park != was.park {
    @version += 1
  }
}

fn Rig.adjust(edit self, crew: Crew, name: Str, change: fn(edit Limits)) {
  var reading = copy @joints[@find(name)]
  change(edit reading)
  @send(crew, reading)
}

// A technician sends back a joint as it was before some earlier change.
fn Rig.send_back(edit self, crew: Crew, reading: Int) {
  if @old_readings.is_empty() { return }
  @send(crew, @old_readings[reading % @old_readings.size])
}

Limits is Json

// The toucan has the parrot's joints in the other order, with other limits. Both have every edition
// released, and are playing the Halloween one.
fn set_up(crew: Crew) -> List<Rig> {
  toucan = `
    {"name":"toucan","joints":[
      {"name":"neck","min":-35,"max":45,"max_speed":7,"park":5},
      {"name":"wing","min":0,"max":60,"max_speed":12,"park":2}]}
    `

  expect crew.tess.post("/figures", toucan).status() == 201
  ["parrot", "toucan"].map(name => {
    for (title, show) in [("greeting", greeting), ("encore", encore), ("lullaby", lullaby)] {
      expect crew.ann.put("/shows/{name}-{title}", show.replace("parrot", name)).status() == 200
    }

    var rig = Rig {
      name,
      joints: json.decode<Machine>(crew.otto.get("/figures/{name}").body).joints,
    }

    rig.enter(:performing(rig.parked()))
    for edition in Edition.all { rig.publish(crew, edition) }
    expect rig.releases.size == Edition.all.size
    rig.switch(crew, Int(Edition.halloween), none)
    rig.confirm(crew)
    rig
  })
}

type Few = Int where 0 <= it <= 23
type Bird = parrot | toucan
type Part = wing | neck

type Event =
  | publish(Edition)
  | switch(Few, Few?)
  | confirm
  | park
  | delete(Few)
  | redraft(Few)
  | set_speed(Part, Few)
  | set_min(Few)
  | set_max(Few)
  | set_park(Few)
  | set_in_service(Part, Bool)
  | send_back(Few)
  | restart

fn Rig.undergo(edit self, crew: Crew, event: Event) {
  match event {
    :publish(edition) => @publish(crew, edition)
    :switch(act, tick) => @switch(crew, act, tick.map(at => Int(at)))
    :confirm => @confirm(crew)
    :park => @park(crew)
    :delete(release) => @delete(crew, release)
    :redraft(n) => {
      revision = crew.ann.get("/gestures/wave").int_at("revision")
      expect crew.ann.put("/gestures/wave?revision={revision}", wave(2 * n, 4)).status() == 200
    }
    :set_speed(part, n) => @adjust(crew, part.name, joint => joint.max_speed = 3 + n % 10)
    :set_min(n) => @adjust(crew, "neck", joint => joint.min = n - 40)
    :set_max(n) => @adjust(crew, "wing", joint => joint.max = 20 + n)
    :set_park(n) => @adjust(crew, "neck", joint => joint.park = 5 + n % 2 * 20)
    :set_in_service(part, works) => @adjust(crew, part.name, joint => joint.in_service = works)
    :send_back(reading) => @send_back(crew, reading)
    :restart => {
      kill()
      start([])
    }
  }
}

type Day = List<(Bird, Event)> where it.size <= 24

test "whatever the staff do, no figure is harmed, and none is halted without need" (day: Day) {
  set_time_limit(5m)
  with_server(() => {
    crew = open_park()
    var rigs = set_up(crew)
    for (bird, event) in day {
      rigs[Int(bird)].undergo(crew, event)
      for rig in rigs { rig.check(crew) }
    }
  })
}

// A generated day seldom lowers a limit to just the edge in the middle of a switch.
test "a switch between any two acts goes on as a joint is slowed, until it would be too fast" {
  set_time_limit(5m)
  (from, part, leave_at) = (each(0..=Edition.all.size), each(Part.all), each(none, some(6)))
  with_server(() => {
    crew = open_park()
    var rigs = set_up(crew)
    edit rig = rigs[Int(Bird.toucan)]
    for to in 0..=Edition.all.size {
      rig.adjust(crew, part.name, joint => joint.max_speed = 12)
      rig.park(crew)
      rig.switch(crew, from, none)
      rig.confirm(crew)
      rig.switch(crew, to, leave_at)
      expect rig.doing is :switching(_, _, _)
      for speed in reverse 1..12 {
        rig.adjust(crew, part.name, joint => joint.max_speed = speed)
        rig.check(crew)
        if rig.doing is :halted { break }
      }
    }

    rigs[Int(Bird.parrot)].check(crew)
  })
}
