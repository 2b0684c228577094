# Notes

## Rules that must always hold
1. No released track that's handed out takes a joint past its travel or speed limits, as they are today, at
   any tick, including where the show loops.
2. A switch between shows is as safe as the shows: leaving one, crossing over and joining the other.
3. A joint that's out of service, or left out of a reduced edition, stays at its parked position.
4. Adjusting a gesture never moves a cue that's pinned to the soundtrack.
5. What a supervisor published never changes, whatever happens to the drafts.
6. Only technicians set limits, only animators change drafts, and only supervisors publish, set a
   calendar or switch. The one exception is that an operator may begin the switch in rule 10.
7. A change that was acknowledged is never lost, and nobody overwrites work that they haven't seen,
   with two exceptions. A change that only restricts a joint may replace a limit unseen. A change of
   jobs needs no revision, since there's one admin, and so nobody else's work to overwrite.
8. Nobody loosens a joint's limits, moves its parked position or returns it to service without naming
   its latest revision, even when requests race or the server restarts.
9. A change that only restricts a joint, such as just taking it out of service, is never refused as
   stale.
10. An operator can begin only the switch to what's due at that moment, and never while a hold
    stands, even when requests race or the server restarts. The service never begins a switch unasked.
11. What's due is never suspended, and is the supervisor's first choice that can play. The plan and
    `follow` agree on it.
12. Only someone with a hold's job lifts it.
13. An eased bridge never turns back, and never goes past its end.
14. A switch's bridge is the same every time that it's read, even after a restart.
15. No switch begins, whoever asks, while any technician's hold stands, even when requests race or the
    server restarts.
16. A technician's named hold is lifted only by them, or by a technician who names them.
17. A retry is never answered with an old stage.
18. Drafts that were accepted don't keep the server from starting again with the same memory, within
    the limits that README.md gives.
19. A full server still lets a small figure be parked and held, whoever filled it, and also after a
    restart.

## Other rules
- No show holds up a technician's change. If it makes the live show unsafe, the figure is halted
  until a technician says that it's parked. The service doesn't know where in the show the figure
  was, so it plans no motion from there.
- Shows loop, so the step from the last tick back to the first has to obey the speed limits too.
- A gesture's positions are offsets, which are added to the show's own positions and to each other.
  No layer overrides another, and nothing is clamped to fit.
- It's a cue's start that is pinned. An animator who moves a key inside the gesture does move that
  key against the soundtrack.
- A technician can take any number of joints out of service, and a reduced edition can leave out any
  number.
- A switch may skip the cues that fall on its bridge, pinned or not. Skipping a cue doesn't move it.
- Drafts and releases have no quota, so they can fill the server. The largest tracks and bridges are
  then refused for lack of memory, and on a full disk a switch or a change of limits can be too.
- Once memory is 70% full, the admin can't save a draft or a calendar even if it's smaller than the
  one that it replaces. Someone else with that job can.
- Only the admin manages people. They have no job until they give themselves one, and can't remove
  themselves.
- To replace the admin, restart with an `ADMIN_NAME` that hasn't been used before. The old admin
  becomes an ordinary person, who keeps their jobs until the new one takes those or removes them.
  Any other name changes nothing.
- A sign-in lasts 30 days, even if it's in use, and a person's 21st ends their least recently used.
  So each controller needs to sign in again when it gets 401.
- A figure's joints, and their names, are fixed once it's added, and a figure can't be deleted. A
  rebuilt figure is added under a new name.
- A joint's `revision`, if one is sent, has to be a whole number. Anything else, even null, gets 400,
  as it does for a limit.
- A new figure is taken to be standing parked.
- Positions between keys are rounded to the nearest whole number, and halves go up.
- A gesture takes up its last key's tick too, and adds nothing once it's over. One that doesn't
  begin and end at 0 makes the joint jump, which is checked like any other step.
- A pinned cue doesn't wait for the cue before it. If they overlap, both play.
- A reduced edition's joint is parked where it was to be parked at publishing. If a technician
  changes that position, the release is suspended, and has to be published again.
- A change of limits during a switch halts the figure if it makes the old show, the bridge or the
  new show unsafe, since the service doesn't know which is playing. Undoing the change doesn't lift
  a halt.
- An eased bridge is judged by its rounded positions, with the steps onto it and off it, both when it
  begins and when limits change. An `ease` that's too short gets 422 `no_safe_moment`, even at a length
  that the list of moments offers. It's never lengthened or made even to fit.
- An `ease` of null gets 400. A `leave_at` of null counts as none, so with `ease` it gets 400 too.
- A technician may report a figure parked at any time, which ends its show or its switch. They read
  the stage's version first, and then the positions to park at.
- A new parked position gives the stage a new version, even if its show or its switch goes on. An
  operator whose confirmation is then `stale` reads the stage again, and doesn't replay the bridge.
- An idempotency key lasts a day. A later repeat is a new request, so it's `stale` if the stage has
  moved on.
- When there's no room for its idempotency key, a step that changes a stage goes through without it.
  Its retry changes nothing, and gets 409 `stale`. Once memory is 70% full, there's no room for the
  keys of anyone but the admin who has used 1,000 in a day, as a controller that polls soon has.
- A hold can be lifted during a halt or a switch, and a confirmation that's then `stale` is sent
  again, as above.
- A `person` has to be spelled just as it is in `held_by`, capitals and all.
- Someone who's given a removed technician's name doesn't take over their hold. If both have one,
  `held_by` has the name twice, and a `person` lifts the older.
- A `hold` that's neither `supervisor` nor `technician` gets 400.
- A season keeps its releases from being deleted even after it has ended, until it's taken off the
  calendar.
- A time may have a fraction that's all zeros, as in `2090-10-01T00:00:00.000Z`.
- A query's unknown name is refused after 401, and after the 403 of an admin's route, but before the
  caller's job or the body is looked at. Only the first is named.
- A plan goes `without` one joint at a time. An empty name is an unknown joint.
