// A controller that plays every tick of two figures' stages, and keeps its own account of what each
// reply should be. It shares no code with the server, and judges safety only by playing the motion.
import json { Json }
import time
import server/scenarios { checkpoint, kill, move_clock, Reply, start, TestClient }
import ./scenes { Crew, macaw, medley, open_with_macaw, wave, with_server }

with scenarios

data Limits {
  name: Text,
  min: Int,
  max: Int,
  max_speed: Int,
  park: Int,
  in_service: Bool,
  revision: Int,
}

data Machine is Json { joints: List<Limits> }
data Motion is Json { positions: Map<Text, List<Int>> }
data Cut { leave_at: Int, bridge_ticks: Int, enter_at: Int }
data Plan { from: Text, to: Text, crossing: Cut, bridge: Map<Text, List<Int>> }

data Orders is Json {
  version: Int,
  status: Text,
  release: Text? = none,
  switch: Plan? = none,
  holds: List<Text>,
  held_by: List<Text>,
}

// Times are in hours since the scene began.
data Booking { name: Text, hours: (Int, Int), releases: List<Text> }

// Standing parked is an act of one tick, with no soundtrack, that leaves out every joint.
data Act { id: Text, soundtrack: Text?, without: List<Text>, lanes: Map<Text, List<Int>> }
type Doing = performing(Act) | switching(Act, Plan, Act) | halted

type Technician = tess | tom

fn Technician.client(self, crew: Crew) -> TestClient {
  if self is :tess { crew.tess } else { crew.tom }
}

data Rig {
  name: Text,
  joints: List<Limits>,
  old_readings: List<Limits> = [],
  releases: List<Act> = [],
  doing: Doing = :halted,
  version: Int = 0,
  has_supervisor_hold: Bool = false,
  at_work: Set<Technician> = Set(),
  bookings: List<Booking> = [],
  calendar_revision: Int = 0,
}

fn Act.ticks(self) -> Int { @lanes["wing"].size }

fn Rig.parked(self) -> Act {
  lanes = Map.of(@joints, joint => (joint.name, List.filled(1, joint.park)))
  Act { id: "parked", soundtrack: none, without: lanes.keys(), lanes }
}

fn Rig.enter(edit self, take doing: Doing) {
  @doing = doing
  @version += 1
}

fn Rig.is_worked_on(self) -> Bool { not @at_work.is_empty() }

fn Rig.holds(self) -> List<Text> {
  var holds = List<Text>()
  if @has_supervisor_hold { holds.push("supervisor") }
  if @is_worked_on() { holds.push("technician") }
  holds
}

fn harms(joint: Limits, played: [Int]) -> Bool {
  for tick, position in played {
    if position < joint.min or position > joint.max { return true }
    if not joint.in_service and position != joint.park { return true }
    if tick > 0 and (position - played[tick - 1]).abs() > joint.max_speed { return true }
  }

  false
}

fn Rig.can_play(self, act: Act) -> Bool {
  @joints.all(joint => {
    lane = act.lanes[joint.name]
    not harms(
      Limits { ..joint, in_service: joint.in_service and not act.without.has(joint.name) },
      lane + lane,
    )
  })
}

// A switch is played with the bridge that was sent when it began.
fn Rig.can_go_on(self) -> Bool {
  match @doing {
    :performing(act) => @can_play(act)
    :switching(from, plan, to) => @can_play(from) and @can_play(to) and @joints.all(joint => {
      leaving = copy from.lanes[joint.name][..plan.crossing.leave_at + 1]
      joining = copy to.lanes[joint.name][plan.crossing.enter_at..]
      not harms(joint, leaving + plan.bridge[joint.name] + joining)
    })
    :halted => true
  }
}

fn are_in_step(from: Act, to: Act) -> Bool {
  to.soundtrack is not none and from.soundtrack == to.soundtrack and from.ticks() == to.ticks()
}

// Tries each length of bridge in turn.
fn Rig.shortest_cut(self, from: Act, to: Act, leave_at: Int) -> Cut {
  for steps in 1..200 {
    enter_at = if are_in_step(from, to) { (leave_at + steps) % to.ticks() } else { 0 }
    is_reached = @joints.all(joint => {
      (to.lanes[joint.name][enter_at] - from.lanes[joint.name][leave_at]).abs()
        <= joint.max_speed * steps
    })

    if is_reached { return Cut { leave_at, bridge_ticks: steps - 1, enter_at } }
  }

  panic("no joint here has 200 units of travel")
}

fn Rig.orders(self) -> Orders {
  (version, holds) = (@version, @holds())
  held_by = Technician.all.filter(it => @at_work.has(it)).map<Text>(it => it.name)
  match @doing {
    :performing(act) if act.id == "parked" => Orders { version, status: "parked", holds, held_by }
    :performing(act) => Orders { version, status: "playing", release: act.id, holds, held_by }
    :switching(_, plan, _) => Orders { version, status: "switching", switch: plan, holds, held_by }
    :halted => Orders { version, status: "halted", holds, held_by }
  }
}

// Expects the server to agree with this account, and what's on stage to harm no joint.
fn Rig.check(self, crew: Crew) {
  expect @can_go_on()
  expect json.decode<Orders>(crew.otto.get("/figures/{@name}/stage").body) == @orders()
  expect json.decode<Machine>(crew.otto.get("/figures/{@name}").body).joints == @joints
  for act in @releases {
    track = crew.otto.get("/figures/{@name}/releases/{act.id}/track")
    if @can_play(act) {
      expect json.decode<Motion>(track.body).positions == act.lanes
    } else {
      expect track.text_at("error") == "suspended"
    }
  }
}

// The encore has the medley's soundtrack but not its length, and the lullaby has only its length.
const encore = `
  {"figure":"macaw","soundtrack":"hello","ticks":10,
    "positions":{"wing":[{"tick":0,"position":18}]},
    "layers":{"everyday":[{"gesture":"flap","start":{"pinned":2}}]}}
  `

const lullaby = `
  {"figure":"macaw","soundtrack":"hush","ticks":24,
    "positions":{"neck":[{"tick":0,"position":-30},{"tick":12,"position":-6},{"tick":23,"position":-28}]}}
  `

table Edition  | show: Str | soundtrack: Str | layers: Str          | without: Str {
  everyday     | "medley"  | "hello"         | "everyday"           | ""
  halloween    | "medley"  | "hello"         | "everyday halloween" | ""
  without_neck | "medley"  | "hello"         | "everyday"           | "neck"
  short        | "encore"  | "hello"         | "everyday"           | ""
  hushed       | "lullaby" | "hush"          | ""                   | ""
}

fn Rig.publish(edit self, crew: Crew, edition: Edition) {
  without = edition.without.words().map<Text>(name => name)
  body = json.object()
    .put("layers", edition.layers.words().map<Text>(name => name))
    .put("without", without)
    .finish()
  show = "/shows/{@name}-{edition.show}"
  lanes = json.decode<Motion>(crew.sue.post("{show}/preview", body).body).positions
  act = Act { id: "", soundtrack: edition.soundtrack, without, lanes }
  reply = crew.sue.post("{show}/releases", body)
  if @can_play(act) {
    @releases.push(Act { ..act, id: reply.text_at("id") })
  } else {
    expect reply.text_at("error") == "not_publishable"
  }
}

fn Rig.seen(self) -> json.Writer { json.object().put("version", @version) }

// The number wraps around, and the act after the last release is standing parked.
fn Rig.act(self, number: Int) -> Act { @releases.get(number % (@releases.size + 1)) else @parked() }

// The tick wraps around too.
fn Rig.switch(edit self, crew: Crew, act: Int, tick: Int?) {
  to = @act(act)
  (path, body) = ("/figures/{@name}/stage/switch", @seen().put("to", to.id))
  :performing(from) = copy @doing else {
    expect crew.sue.post(path, body.finish()).text_at("error") == @orders().status
    return
  }

  leave_at = tick.map(wanted => wanted % from.ticks())
  reply = crew.sue.post(
    path,
    (if leave_at is some(at) { body.put("leave_at", at) } else { body }).finish(),
  )
  if @is_worked_on() or not @can_play(to) {
    expect reply.text_at("error") == if @is_worked_on() { "held" } else { "suspended" }
    return
  }

  @begin(reply, from, to, leave_at)
  @has_supervisor_hold = true
}

fn Rig.begin(edit self, reply: Reply, from: Act, to: Act, leave_at: Int?) {
  cuts = List.filled_by(from.ticks(), at => @shortest_cut(from, to, at))
  plan = json.decode<Orders>(reply.body).switch else panic("a switch has a plan")
  expect plan.from == from.id and plan.to == to.id
  expect plan.crossing
    == if leave_at is some(at) { cuts.get(at) } else { cuts.min_by(cut => cut.bridge_ticks) }
  expect plan.bridge.size == @joints.size
  expect plan.bridge.all((_, bridge) => bridge.size == plan.crossing.bridge_ticks)
  @enter(:switching(from, plan, to))
}

// Counts up to the nearest whole number, in units of 1 / (n + 1)³.
fn eased_position(start: Int, end: Int, k: Int, n: Int) -> Int {
  whole = (n + 1).pow(3)
  exact = start * whole + (end - start) * (3 * k.pow(2) * (n + 1) - 2 * k.pow(3))
  var position = min(start, end)
  while 2 * (exact - position * whole) >= whole { position += 1 }
  position
}

// Works out the whole switch first, and expects a refusal if playing it would harm a joint.
fn Rig.ease(edit self, crew: Crew, act: Int, tick: Int, ticks: Int) {
  to = @act(act)
  (path, body) = ("/figures/{@name}/stage/switch", @seen().put("to", to.id).put("ease", ticks))
  :performing(from) = copy @doing else {
    expect crew.sue.post(path, body.put("leave_at", tick).finish()).text_at("error")
      == @orders().status
    return
  }

  leave_at = tick % from.ticks()
  enter_at = if are_in_step(from, to) { (leave_at + 1 + ticks) % to.ticks() } else { 0 }
  bridge = Map.of(@joints, joint => {
    (start, end) = (from.lanes[joint.name][leave_at], to.lanes[joint.name][enter_at])
    (joint.name, List.filled_by(ticks, at => eased_position(start, end, at + 1, ticks)))
  })

  crossing = Cut { leave_at, bridge_ticks: ticks, enter_at }
  var begun = copy self
  begun.enter(:switching(from, Plan { from: from.id, to: to.id, crossing, bridge }, to))
  begun.has_supervisor_hold = true
  reply = crew.sue.post(path, body.put("leave_at", leave_at).finish())
  if @is_worked_on() {
    expect reply.text_at("error") == "held"
  } else if begun.can_go_on() {
    expect json.decode<Orders>(reply.body) == begun.orders()
    self = begun
  } else {
    expect reply.text_at("error") == if @can_play(to) { "no_safe_moment" } else { "suspended" }
  }
}

fn Rig.confirm(edit self, crew: Crew) {
  reply = crew.otto.post("/figures/{@name}/stage/switched", @seen().finish())
  if copy @doing is :switching(_, _, to) {
    expect reply.status() == 200
    @enter(:performing(to))
  } else {
    expect reply.text_at("error") == "not_switching"
  }
}

fn Rig.park(edit self, crew: Crew, by: Technician) {
  expect by.client(crew).post("/figures/{@name}/stage/parked", @seen().finish()).status() == 200
  @enter(:performing(@parked()))
  @at_work.add(by)
}

fn Rig.lift_supervisor(edit self, crew: Crew) {
  was_held = replace(edit @has_supervisor_hold, false)
  @resume(crew.sue, @seen().put("hold", "supervisor"), was_held)
}

fn Rig.lift_technician(edit self, crew: Crew, by: Technician, person: Technician? = none) {
  was_held = @at_work.swap_remove(person else by)
  var body = @seen().put("hold", "technician")
  if person is some(named) { body = body.put("person", named.name) }
  @resume(by.client(crew), body, was_held)
}

fn Rig.resume(edit self, client: TestClient, take body: json.Writer, was_held: Bool) {
  reply = client.post("/figures/{@name}/stage/resume", body.finish())
  if was_held {
    expect reply.status() == 200
    @version += 1
  } else {
    expect reply.text_at("error") == "not_held"
  }
}

const first_hour = time.parse("2027-03-01T09:00:00Z") else panic("that's a time")
const last_hour = 8

fn stamp(hour: Int) -> Text { "{time.Timestamp.of(first_hour + 1h * hour)}" }

// A season's first hour and length, its best act, and those to fall back on.
data Wish { begins: Few, length: Few, best: Few, others: [Few; 2] }
type Wishes = List<Wish> where it.size <= 4

fn Rig.book(edit self, crew: Crew, wishes: [Wish]) {
  @bookings = List.filled_by(wishes.size, at => {
    Wish { begins, length, best, others } = wishes[at]
    Booking {
      name: "season-{at}",
      hours: (begins % 3, begins % 3 + 1 + length % 5),
      releases: Set.of([best, others[0], others[1]].map(act => @act(act).id)).keys(),
    }
  })

  seasons = @bookings.map(it => {
    scenes.season(it.name, stamp(it.hours.0), stamp(it.hours.1), it.releases)
  })

  path = "/figures/{@name}/calendar?revision={@calendar_revision}"
  @calendar_revision += 1
  expect crew.sue.put(path, scenes.calendar(seasons)).int_at("revision") == @calendar_revision
}

// Lists everything that could play in this hour, and takes the first.
fn Rig.due(self, hour: Int) -> (Text?, Act) {
  var offers = List<(Text?, Act)>()
  for booking in @bookings.filter(it => it.hours.0 <= hour < it.hours.1) {
    for id in booking.releases {
      act = @releases.first_where(release => release.id == id) else @parked()
      if @can_play(act) { offers.push((booking.name, act)) }
    }
  }

  offers.first() else (none, @parked())
}

fn Rig.check_plan(self, crew: Crew, without: Part?) {
  var supposed = copy self, path = "/figures/{@name}/plan?begins={stamp(0)}&ends={stamp(last_hour)}"
  if without is some(part) {
    supposed.joints[@find(part.name)].in_service = false
    path += "&without={part.name}"
  }

  hourly = List.filled_by(last_hour + 1, hour => supposed.due(hour))
  var stretches = List<(Text?, Text, Text)>()
  for hour in 0..last_hour {
    (season, act) = hourly[hour]
    if hour + 1 == last_hour or hourly[hour + 1] != hourly[hour] {
      stretches.push((season, act.id, stamp(hour + 1)))
    }
  }

  scenes.expect_plan(crew.otto.get(path), stamp(0), stretches)
}

fn Rig.follow(edit self, crew: Crew) {
  reply = crew.otto.post("/figures/{@name}/stage/follow", @seen().finish())
  :performing(from) = copy @doing else {
    expect reply.text_at("error") == @orders().status
    return
  }

  if not @holds().is_empty() or @bookings.is_empty() {
    expect reply.text_at("error") == if @holds().is_empty() { "no_calendar" } else { "held" }
    return
  }

  (_, to) = @due((checkpoint().at - first_hour.ms()) / 3_600_000)
  if to.id != from.id {
    @begin(reply, from, to, if are_in_step(from, to) { none } else { from.ticks() - 1 })
  }

  expect json.decode<Orders>(reply.body) == @orders()
}

// The staff clear whatever is in the way, which a generated day would seldom do by chance.
fn Rig.hand_over(edit self, crew: Crew) {
  if @doing is :halted { @park(crew, :tess) } else { @confirm(crew) }
  if @has_supervisor_hold { @lift_supervisor(crew) }
  for technician in @at_work.keys() { @lift_technician(crew, technician) }
  @follow(crew)
}

fn Rig.delete(edit self, crew: Crew, release: Int) {
  if @releases.is_empty() { return }
  at = release % @releases.size
  (id, orders) = (@releases[at].id, @orders())
  reply = crew.sue.delete("/figures/{@name}/releases/{id}")
  is_booked = @bookings.any(booking => booking.releases.has(id))
  if is_booked or [orders.release, orders.switch?.from, orders.switch?.to].has(id) {
    expect reply.text_at("error") == "in_use"
  } else {
    expect reply.status() == 204
    _ = @releases.remove(at)
  }
}

fn Rig.find(self, part: Str) -> Int {
  @joints.find_where(joint => joint.name == part) else panic("both figures have this joint")
}

fn loosens(was: Limits, now: Limits) -> Bool {
  now.min < was.min
    or now.max > was.max
    or now.max_speed > was.max_speed
    or now.park != was.park
    or (now.in_service and not was.in_service)
}

// The figure has to be halted if going on would now harm it, and only then. If it goes on, only a
// new parked pose changes its version.
fn Rig.send(edit self, crew: Crew, sent: Limits) {
  at = @find(sent.name)
  was = copy @joints[at]
  reply = crew.tess.patch("/figures/{@name}/joints/{sent.name}", json.encode(sent))
  if sent.revision != was.revision and loosens(was, sent) {
    expect reply.status() == 409 and reply.text_at("error") == "stale"
    return
  }

  expect reply.status() == 200
  @joints[at] = Limits { ..sent, revision: was.revision + 1 }
  @old_readings.push(was)
  if @doing is :halted or not @can_go_on() {
    @enter(:halted)
  } else if sent.park != was.park {
    @version += 1
  }
}

fn Rig.adjust(edit self, crew: Crew, name: Str, change: fn(edit Limits)) {
  var reading = copy @joints[@find(name)]
  change(edit reading)
  @send(crew, reading)
}

// A technician sends back a joint as it was before some earlier change.
fn Rig.send_back(edit self, crew: Crew, reading: Int) {
  if @old_readings.is_empty() { return }
  @send(crew, @old_readings[reading % @old_readings.size])
}

Limits is Json

// The toucan has the macaw's joints in the other order, with other limits. Both have every edition
// released, and are playing the Halloween one.
fn set_up(crew: Crew) -> List<Rig> {
  toucan = `
    {"name":"toucan","joints":[
      {"name":"neck","min":-35,"max":45,"max_speed":7,"park":5},
      {"name":"wing","min":0,"max":60,"max_speed":12,"park":2}]}
    `

  expect crew.tess.post("/figures", toucan).status() == 201
  ["macaw", "toucan"].map(name => {
    for (title, show) in [("medley", medley), ("encore", encore), ("lullaby", lullaby)] {
      expect crew.ann.put("/shows/{name}-{title}", show.replace("macaw", name)).status() == 200
    }

    var rig = Rig {
      name,
      joints: json.decode<Machine>(crew.otto.get("/figures/{name}").body).joints,
    }

    rig.enter(:performing(rig.parked()))
    for edition in Edition.all { rig.publish(crew, edition) }
    expect rig.releases.size == Edition.all.size
    rig.switch(crew, Int(Edition.halloween), none)
    rig.confirm(crew)
    rig
  })
}

type Few = Int where 0 <= it <= 23
type Bird = macaw | toucan
type Part = wing | neck

type Event =
  | publish(Edition)
  | switch(Few, Few?)
  | ease(Few, Few, Few)
  | confirm
  | park(Technician)
  | delete(Few)
  | redraft(Few)
  | set_speed(Part, Few)
  | set_min(Few)
  | set_max(Few)
  | set_park(Few)
  | set_in_service(Part, Bool)
  | send_back(Few)
  | book(Wishes)
  | follow
  | hand_over
  | lift_supervisor
  | lift_technician(Technician, Technician?)
  | next_hour
  | restart

fn Rig.undergo(edit self, crew: Crew, event: Event) {
  match event {
    :publish(edition) => @publish(crew, edition)
    :switch(act, tick) => @switch(crew, act, tick.map(at => Int(at)))
    :ease(act, tick, ticks) => @ease(crew, act, tick, 1 + ticks)
    :confirm => @confirm(crew)
    :park(by) => @park(crew, by)
    :delete(release) => @delete(crew, release)
    :redraft(n) => {
      revision = crew.ann.get("/gestures/wave").int_at("revision")
      expect crew.ann.put("/gestures/wave?revision={revision}", wave(2 * n, 4)).status() == 200
    }
    :set_speed(part, n) => @adjust(crew, part.name, joint => joint.max_speed = 3 + n % 10)
    :set_min(n) => @adjust(crew, "neck", joint => joint.min = n - 40)
    :set_max(n) => @adjust(crew, "wing", joint => joint.max = 20 + n)
    :set_park(n) => @adjust(crew, "neck", joint => joint.park = 5 + n % 2 * 20)
    :set_in_service(part, works) => @adjust(crew, part.name, joint => joint.in_service = works)
    :send_back(reading) => @send_back(crew, reading)
    :book(wishes) => @book(crew, wishes)
    :follow => @follow(crew)
    :hand_over => @hand_over(crew)
    :lift_supervisor => @lift_supervisor(crew)
    :lift_technician(by, person) => @lift_technician(crew, by, person)
    :next_hour => move_clock(1h)
    :restart => {
      kill()
      start([])
    }
  }
}

type Day = List<(Bird, Event)> where it.size <= 24

test "whatever the staff do, no figure is harmed, and none is halted without need" (day: Day) {
  set_time_limit(5m)
  with_server(() => {
    crew = open_with_macaw()
    var rigs = set_up(crew)
    for (bird, event) in day {
      rigs[Int(bird)].undergo(crew, event)
      for rig in rigs { rig.check(crew) }
    }
  })
}

test "whatever the staff do, the plan and each follow have the first choice that can play" (
  wishes: Wishes,
  day: Day,
) {
  set_time_limit(5m)
  with_server(() => {
    crew = open_with_macaw()
    var rigs = set_up(crew)
    for edit rig in rigs { rig.book(crew, wishes) }
    for (bird, event) in day {
      edit rig = rigs[Int(bird)]
      rig.undergo(crew, event)
      for without in [none, some(Part.wing), some(Part.neck)] { rig.check_plan(crew, without) }
      rig.hand_over(crew)
      rig.check(crew)
    }
  })
}

// Two reports and a `resume` seldom meet in a generated day, so a shift has little else.
type Step = park(Technician) | lift(Technician, Technician?) | switch(Few) | restart
type Shift = List<Step> where 30 <= it.size <= 40

test "however technicians come and go, nothing starts until the last is clear" (shift: Shift) {
  set_time_limit(5m)
  with_server(() => {
    crew = open_with_macaw()
    rigs = set_up(crew)
    var rig = copy rigs[Int(Bird.macaw)]
    rig.book(crew, [Wish { begins: 0, length: 0, best: 0, others: [0, 0] }])
    rig.lift_supervisor(crew)
    for step in shift {
      rig.undergo(crew, match step {
        :park(by) => :park(by)
        :lift(by, person) => :lift_technician(by, person)
        :switch(act) => :switch(act, none)
        :restart => :restart
      })

      rig.follow(crew)
      rig.confirm(crew)
      rig.check(crew)
    }

    rigs[Int(Bird.toucan)].check(crew)
  })
}

// A generated day seldom lowers a limit to just the edge in the middle of a switch. So this has
// `begin` switch the toucan from one act to each in turn, and then slows a joint until it's halted.
fn slow_each_switch(from: Int, part: Part, begin: fn(edit Rig, Crew, Int)) {
  crew = open_with_macaw()
  var rigs = set_up(crew)
  edit rig = rigs[Int(Bird.toucan)]
  for to in 0..=Edition.all.size {
    rig.adjust(crew, part.name, joint => joint.max_speed = 12)
    rig.park(crew, :tess)
    rig.lift_technician(crew, :tess)
    rig.switch(crew, from, none)
    rig.confirm(crew)
    begin(edit rig, crew, to)
    expect rig.doing is :switching(_, _, _)
    for speed in reverse 1..12 {
      rig.adjust(crew, part.name, joint => joint.max_speed = speed)
      rig.check(crew)
      if rig.doing is :halted { break }
    }
  }

  rigs[Int(Bird.macaw)].check(crew)
}

test "a switch between any two acts goes on as a joint is slowed, until it would be too fast" {
  set_time_limit(5m)
  (from, part, leave_at) = (each(0..=Edition.all.size), each(Part.all), each(none, some(6)))
  with_server(() => slow_each_switch(from, part, (rig, crew, to) => rig.switch(crew, to, leave_at)))
}

test "the shortest eased switch between any two acts goes on until a joint is slowed too much" {
  set_time_limit(5m)
  (from, part) = (each(0..=Edition.all.size), each(Part.all))
  with_server(() => slow_each_switch(from, part, (rig, crew, to) => {
    for ticks in 1..24 {
      rig.ease(crew, to, 6, ticks)
      if rig.doing is :switching(_, _, _) { break }
    }
  }))
}
