# Notes

## Rules that must always hold
1. No released track that's handed out, and no switch, takes a joint past its travel or speed limits,
   as they are today, at any tick. That includes where a show loops, and all of a switch: leaving one
   show, crossing over and joining the other.
2. A joint that's out of service, or left out of a reduced edition, stays at its parked position.
3. Adjusting a gesture never moves a cue that's pinned to the soundtrack.
4. What a supervisor published never changes, whatever happens to the drafts.
5. Only technicians set limits, only animators change drafts, and only supervisors publish, set a
   calendar or switch. The one exception is that an operator may begin the switch in rule 7.
6. A change that was acknowledged is never lost, and nobody overwrites work that they haven't seen,
   even when requests race or the server restarts. So loosening a joint's limits, moving its parked
   position or returning it to service takes its latest revision. There are two exceptions. A change
   that only restricts a joint, such as just taking it out of service, is never refused as stale. A
   change of jobs needs no revision, since there's one admin, and so nobody else's work to overwrite.
7. The service never begins a switch unasked, and none begins, whoever asks, while any technician's
   hold stands. An operator can begin only the switch to what's due at that moment, and under no hold
   of either kind. That's so even when requests race or the server restarts.
8. What's due is never suspended, and is the supervisor's first choice that can play. The plan and
   `follow` agree on it.
9. Only someone with a hold's job lifts it, and a technician's named hold is lifted only by them, or
   by a technician who names them.
10. A switch's bridge is the same every time that it's read, even after a restart. An eased one never
    turns back, and never goes past its end.
11. A retry is never answered with an old stage.
12. Whoever filled it, a full server starts again with the same memory, within the limits that
    README.md gives. Before and after that, it lets a small figure be parked and held.

## Other rules

### Figures and limits
- A figure's joints, and their names, are fixed once it's added, and a figure can't be deleted. A
  rebuilt figure is added under a new name.
- A new figure is taken to be standing parked.
- A joint's `revision`, if one is sent, has to be a whole number. Anything else, even null, gets 400.
- A technician can take any number of joints out of service, and a reduced edition can leave out any
  number.
- No show holds up a technician's change. The service doesn't know where in its show a halted figure
  was, so it plans no motion from there. Undoing the change doesn't lift a halt.
- A change of limits during a switch halts the figure if it makes the old show, the bridge or the
  new show unsafe, since the service doesn't know which is playing.
- A much lower `max_speed` can leave a show safe, but too far from the parked pose for any bridge. The
  figure plays on, with no warning, and a switch to `"parked"` gets 422 `no_safe_moment`. Under those
  limits, only a technician's report can park it.

### Drafts and releases
- Positions between keys are rounded to the nearest whole number, and halves go up.
- No layer overrides another, and nothing is clamped to fit.
- A gesture takes up its last key's tick too, and adds nothing once it's over. One that doesn't
  begin and end at 0 makes the joint jump, which is checked like any other step.
- It's a cue's start that is pinned. An animator who moves a key inside the gesture does move that
  key against the soundtrack.
- A pinned cue doesn't wait for the cue before it. If they overlap, both play.
- A reduced edition's joint is parked where it was to be parked at publishing. If a technician
  changes that position, the release is suspended, and has to be published again.

### The stage
- A switch may skip the cues that fall on its bridge, pinned or not. Skipping a cue doesn't move it.
- An eased bridge is judged by its rounded positions, with the steps onto it and off it, both when it
  begins and when limits change. One that's too short is never lengthened or made even to fit.
- An `ease` of null gets 400. A `leave_at` of null counts as none, so with `ease` it gets 400 too.
- A technician may report a figure parked at any time, which ends its show or its switch. They read
  the stage's version first, and then the positions to park at.
- A new parked position, or the lifting of a hold, gives the stage a new version, even if its show or
  its switch goes on. An operator whose confirmation is then `stale` reads the stage again, and
  confirms again without replaying the bridge.
- An idempotency key lasts a day. A later repeat is a new request, so it's `stale` if the stage has
  moved on.

### Holds
- A hold can be lifted during a halt or a switch.
- A `hold` that's neither `supervisor` nor `technician` gets 400.
- A `person` has to be spelled just as it is in `held_by`, capitals and all.
- Someone who's given a removed technician's name doesn't take over their hold. If both have one,
  `held_by` has the name twice, and a `person` lifts the older.

### Calendars
- A season keeps its releases from being deleted even after it has ended, until it's taken off the
  calendar.
- A time may have a fraction that's all zeros, as in `2090-10-01T00:00:00.000Z`.
- A plan goes `without` one joint at a time. An empty name is an unknown joint.

### People and requests
- Only the admin manages people. They have no job until they give themselves one, and can't remove
  themselves.
- A sign-in lasts 30 days, even if it's in use, and a person's 21st ends their least recently used.
  So each controller needs to sign in again when it gets 401.
- A query's unknown name is refused after 401, and after the 403 of an admin's route, but before the
  caller's job or the body is looked at. Only the first is named.
