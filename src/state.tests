// These tests break each rule in `State.rules` on purpose. The routes never do, so nothing else
// would notice if a rule were weakened or removed.
import ./curve { Key, Pace }
import ./edition { Edition }
import ./joint { Joint }
import ./release { About }
import ./season { Season }
import ./stage { Holder, Phase }
import ./transition { Crossing }
import ./show { Cue, Layers, Show }

const wing = Joint { name: "wing", min: 0, max: 90, max_speed: 10, park: 0 }

fn lift(revision: Int) -> Gesture {
  Gesture { revision, offsets: Frozen.of(Map.of_pairs([("wing", [Key { tick: 0, position: 5 }])])) }
}

fn draft(revision: Int, figure: Text, gesture: Text) -> Draft {
  layers: Layers = Map.of_pairs([("everyday", [Cue { gesture, start: :pinned(0) }])])
  Draft { revision, show: Frozen.of(Show { figure, soundtrack: "hello", ticks: 9, layers }) }
}

fn put_gesture(edit state: State, name: Str) {
  revision = state.next_revision()
  state.gestures.put(name, lift(revision))
}

fn put_show(edit state: State, name: Str, figure: Text, gesture: Text) {
  revision = state.next_revision()
  state.shows.put(name, draft(revision, figure, gesture))
}

fn wing_release(lane: [Int]) -> Release {
  about = About {
    show: "greeting",
    soundtrack: "hello",
    ticks: lane.size,
    edition: Edition { layers: [] },
    fingerprint: "",
    published_by: "sue",
    published_at: Moment.epoch(),
  }

  Release(about, [], Frozen.of([copy lane]))
}

fn park() -> State {
  var state = State {}
  state.jobs.put("ann", [:animator])
  state.jobs.put("tess", [:technician])
  state.jobs.put("sue", [:supervisor])
  state.jobs.put("otto", [:operator])
  state.figures.put("parrot", Figure { joints: [wing] })
  put_gesture(edit state, "lift")
  put_show(edit state, "greeting", "parrot", "lift")
  state.releases.put(("parrot", "first"), wing_release([0, 10, 20, 10]))
  state.stages.put("parrot", Stage { version: 1, phase: :performing(:parked([0])) })
  state
}

// Returns whether the rules let `user_id` make this edit to `park()`.
fn is_allowed(user_id: Str, make_edit: fn(edit State)) -> Bool {
  is_allowed_from(park(), user_id, make_edit)
}

fn is_allowed_from(before: State, user_id: Str, make_edit: fn(edit State)) -> Bool {
  var after = copy before, tx = saved_state.fake_tx(user_id, Moment.epoch())
  make_edit(edit after)
  saved_state.run_rules(before, after, edit tx)
  tx.broken_rule is none
}

fn set_wing(edit state: State, joint: Joint) {
  expect state.figures.update("parrot", figure => {
    figure.joints = [Joint { ..joint, revision: figure.joints[0].revision + 1 }]
  })
}

fn enter(edit state: State, take phase: Phase) {
  expect state.stages.update("parrot", stage => stage.enter(phase))
}

fn hold_of(user: Text) -> Hold { :named(Holder { id: user, name: user }) }

// One of each kind.
fn every_hold() -> List<Hold> { [:supervisor, hold_of("tess"), :unnamed] }

fn enter_held(edit state: State, take phase: Phase, hold: Hold) {
  enter(edit state, phase)
  expect state.stages.update("parrot", stage => { stage.holds.add(hold) })
}

test "a figure keeps its joints" {
  expect is_allowed("tess", state => set_wing(edit state, Joint { ..wing, max: 80 }))
  expect not is_allowed("tess", state => set_wing(edit state, Joint { ..wing, name: "tail" }))
  expect not is_allowed("tess", state => state.figures.remove("parrot"))
}

test "each change to a joint adds 1 to its revision" {
  var state = park()
  set_wing(edit state, wing)
  revision = each(1, 2, 3, 4)
  figure = Figure { joints: [Joint { ..wing, max: 80, revision }] }
  expect is_allowed_from(state, "tess", after => after.figures.put("parrot", figure))
    == (revision == 3)

  expect is_allowed("tess", after => {
    after.figures.put("toucan", figure)
    after.stages.put("toucan", Stage { version: 1, phase: :performing(figure.parked()) })
  }) == (revision == 1)
}

test "only an admin gives out jobs" {
  expect not is_allowed("sue", state => state.jobs.put("sue", [:supervisor, :technician]))
}

test "only a technician sets limits" {
  user = each("ann", "sue", "")
  expect not is_allowed(user, state => set_wing(edit state, Joint { ..wing, max: 100 }))
}

test "only an animator changes drafts" {
  user = each("ann", "tess", "sue", "")
  expect is_allowed(user, state => put_gesture(edit state, "raise")) == (user == "ann")
  expect is_allowed(user, state => state.shows.remove("greeting")) == (user == "ann")
}

test "each edit of a draft gets a new revision" {
  expect is_allowed("ann", state => put_gesture(edit state, "lift"))
  expect not is_allowed("ann", state => state.last_revision -= 1)

  // The count is at 2, so 3 is the only revision that it has just given out.
  revision = each(2, 3, 4)
  expect is_allowed("ann", state => {
    _ = state.next_revision()
    state.gestures.put("raise", lift(revision))
  }) == (revision == 3)

  expect is_allowed("ann", state => {
    _ = state.next_revision()
    state.shows.put("new", draft(revision, "parrot", "lift"))
  }) == (revision == 3)
}

test "a show's figure and gestures exist" {
  expect is_allowed("ann", state => put_show(edit state, "new", "parrot", "lift"))
  expect not is_allowed("ann", state => put_show(edit state, "new", "toucan", "lift"))
  expect not is_allowed("ann", state => put_show(edit state, "new", "parrot", "bow"))
  expect not is_allowed("ann", state => state.gestures.remove("lift"))
}

test "only a supervisor publishes" {
  user = each("ann", "tess", "sue", "")
  expect is_allowed(user, state => state.releases.put(("parrot", "new"), wing_release([5])))
    == (user == "sue")
  expect is_allowed(user, state => state.releases.remove(("parrot", "first"))) == (user == "sue")
}

test "a release never changes" {
  expect not is_allowed("sue", state => state.releases.put(("parrot", "first"), wing_release([5])))
}

test "a release is safe when it's published" {
  expect not is_allowed("sue", state => state.releases.put(("parrot", "new"), wing_release([
    0, 11,
  ])))
  expect not is_allowed("sue", state => state.releases.put(("toucan", "new"), wing_release([5])))
}

test "a figure is only told to do what's safe" {
  expect not is_allowed("tess", state => set_wing(edit state, Joint { ..wing, park: 1 }))
  expect not is_allowed(
    "tess",
    state => enter_held(edit state, :performing(:parked([1])), hold_of("tess")),
  )
  expect not is_allowed("tess", state => state.figures.put("toucan", Figure { joints: [wing] }))
  expect is_allowed("tess", state => {
    set_wing(edit state, Joint { ..wing, park: 1 })
    enter(edit state, :halted)
  })
}

test "a stage moves one step at a time, each by the right person" {
  user = each("ann", "tess", "sue", "")
  expect is_allowed(user, state => enter(edit state, :halted)) == (user == "tess")
  expect not is_allowed(user, state => enter(edit state, :performing(:release("first"))))
  expect not is_allowed(user, state => state.stages.put("parrot", Stage {
    version: 1,
    phase: :halted,
  }))
}

fn switch_to_first(from: Act, enter_at: Int) -> Phase {
  crossing = Crossing { leave_at: 0, bridge_ticks: 0, enter_at }
  :switching(Switch { from, to: :release("first"), crossing })
}

test "a supervisor begins a safe switch from what's on stage, and an operator ends it" {
  user = each("ann", "tess", "sue", "otto")
  begun = switch_to_first(:parked([0]), 1)
  expect is_allowed(user, state => enter_held(edit state, begun, :supervisor)) == (user == "sue")
  expect not is_allowed(user, state => enter(edit state, begun))
  for bad in [switch_to_first(:parked([0]), 2), switch_to_first(:release("first"), 1)] {
    expect not is_allowed(user, state => enter_held(edit state, bad, :supervisor))
  }

  var switching = park()
  enter_held(edit switching, begun, :supervisor)
  expect is_allowed_from(
    switching,
    user,
    state => enter(edit state, :performing(:release("first"))),
  ) == (user == "otto")
  expect not is_allowed_from(
    switching,
    user,
    state => enter(edit state, switch_to_first(:parked([0]), 0)),
  )
  expect not is_allowed_from(switching, user, state => state.releases.remove(("parrot", "first")))
}

test "a switch is judged at its own pace, which nobody changes once it has begun" {
  var state = park()
  state.releases.put(("parrot", "high"), wing_release([30]))
  (pace, bridge_ticks) = (each(Pace.all), each(2, 3))
  crossing = Crossing { leave_at: 0, bridge_ticks, enter_at: 0 }
  switch = Switch { from: :parked([0]), to: :release("high"), crossing, pace }
  expect is_allowed_from(
    state,
    "sue",
    after => enter_held(edit after, :switching(switch), :supervisor),
  ) == (pace is :even or bridge_ticks == 3)

  enter_held(edit state, :switching(switch), :supervisor)
  reshaped = Switch { ..switch, pace: if pace is :even { :eased } else { :even } }
  for user in ["tess", "sue", "otto"] {
    expect not is_allowed_from(state, user, after => enter(edit after, :switching(reshaped)))
  }
}

test "only a technician gives a stage a new version while its show goes on" {
  user = each("ann", "tess", "sue", "otto")
  var playing = park()
  enter(edit playing, :performing(:release("first")))
  expect is_allowed_from(playing, user, state => {
    if user == "tess" { set_wing(edit state, Joint { ..wing, park: 1 }) }
    enter(edit state, :performing(:release("first")))
  }) == (user == "tess")
}

test "a stage's version stands for one parked pose" {
  var state = park()
  enter(edit state, each(:halted, :performing(:release("first"))))
  expect is_allowed_from(state, "tess", after => set_wing(edit after, Joint { ..wing, max: 80 }))
  expect not is_allowed_from(state, "tess", after => set_wing(edit after, Joint {
    ..wing,
    park: 1,
  }))
}

test "a technician parks a figure only under their hold" {
  var halted = park()
  enter(edit halted, :halted)
  parked = Phase.performing(:parked([0]))
  expect is_allowed_from(halted, "tess", state => enter_held(edit state, parked, hold_of("tess")))
  expect not is_allowed_from(halted, "tess", state => enter(edit state, parked))
}

test "no switch begins under a technician's hold, but one that's under way can end" {
  begun = switch_to_first(:parked([0]), 1)
  var held = park()
  held.jobs.put("boss", Job.all)
  hold = each(hold_of("tess"), hold_of("boss"), Hold.unnamed)
  enter_held(edit held, :performing(:parked([0])), hold)
  is_lifted_too = each(false, true)
  expect not is_allowed_from(held, "boss", state => {
    enter_held(edit state, begun, :supervisor)
    if is_lifted_too {
      expect state.stages.update("parrot", stage => { stage.holds.swap_remove(hold) })
    }
  })

  enter(edit held, begun)
  expect is_allowed_from(held, "otto", state => enter(edit state, :performing(:release("first"))))
}

test "only someone with a hold's job places or lifts it" {
  (user, hold) = (each("ann", "tess", "sue", "otto", ""), each(every_hold()))
  parked = Phase.performing(:parked([0]))
  var held = park()
  for placed in every_hold() { enter_held(edit held, parked, placed) }
  expect is_allowed_from(held, user, state => {
    enter(edit state, parked)
    expect state.stages.update("parrot", stage => { stage.holds.swap_remove(hold) })
  }) == (user == if hold is :supervisor { "sue" } else { "tess" })

  expect not is_allowed("tess", state => enter_held(edit state, :halted, :supervisor))
}

test "a technician places only their own hold" {
  hold = each(hold_of("tess"), hold_of("tom"), Hold.unnamed)
  expect is_allowed("tess", state => enter_held(edit state, :performing(:parked([0])), hold))
    == (hold == hold_of("tess"))
}

// A calendar with one season, which covers the time of every change in these tests.
fn all_year(revision: Int, releases: [Text]) -> Calendar {
  Calendar { revision, seasons: [Season { name: "always", begins: 0, ends: 9, releases }] }
}

test "only a supervisor sets a calendar, under its next revision" {
  (user, revision) = (each("ann", "tess", "sue", "otto"), each(0, 1, 2, 3))
  calendar = all_year(revision, ["parked"])
  expect is_allowed(user, state => state.calendars.put("parrot", calendar))
    == (user == "sue" and revision == 1)

  var planned = park()
  planned.calendars.put("parrot", all_year(1, ["first"]))
  expect is_allowed_from(planned, user, state => state.calendars.put("parrot", calendar))
    == (user == "sue" and revision == 2)
  expect not is_allowed_from(planned, user, state => state.calendars.remove("parrot"))
}

test "a calendar's figure and releases exist" {
  calendar = all_year(1, ["parked", "first"])
  expect is_allowed("sue", state => state.calendars.put("parrot", calendar))
  expect not is_allowed("sue", state => state.calendars.put("parrot", all_year(1, ["second"])))
  expect not is_allowed("sue", state => state.calendars.put("toucan", all_year(1, ["parked"])))

  var planned = park()
  planned.calendars.put("parrot", calendar)
  expect not is_allowed_from(planned, "sue", state => state.releases.remove(("parrot", "first")))
}

test "an operator switches only to what's due, and under no hold" {
  (user, first_choice) = (each("ann", "tess", "sue", "otto"), each("first", "parked"))
  begun = switch_to_first(:parked([0]), 1)
  var planned = park()
  planned.releases.put(("parrot", "too-fast"), wing_release([0, 11]))
  planned.calendars.put("parrot", all_year(1, ["too-fast", first_choice]))
  expect is_allowed_from(planned, user, state => enter(edit state, begun))
    == (user == "otto" and first_choice == "first")

  var later = copy planned
  expect later.calendars.update("parrot", calendar => { calendar.seasons[0].begins = 1 })
  expect not is_allowed_from(later, user, state => enter(edit state, begun))

  hold = each(every_hold())
  enter_held(edit planned, :performing(:parked([0])), hold)
  expect is_allowed_from(planned, user, state => enter(edit state, begun))
    == (user == "sue" and hold is :supervisor)
}
