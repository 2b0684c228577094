# Notes

## Open questions
SPEC.md is a short brief. These are the guesses that most need the owner's eye.

1. **What happens when a technician's change makes the live show unsafe?** The change always goes
   through, and the figure is halted until a technician says that it's parked. The service doesn't
   know where in the show the figure was, so it plans no motion from there.
2. **Do shows loop?** They're taken to, so the step from the last tick back to the first has to obey
   the speed limits too.
3. **How do layers combine?** A gesture's positions are offsets, which are added to the show's own
   positions and to each other. No layer overrides another, and nothing is clamped to fit.
4. **Which moment of a cue is pinned?** Its start. An animator who moves a key inside the gesture
   does move that key against the soundtrack.
5. **Can a figure lose more than one joint?** The spec speaks of one. A technician can take any
   number out of service, and a reduced edition can leave out any number.
6. **Should a change of limits or of jobs name the revision that it replaces?** Today only drafts and
   stages do. If two technicians set the same limit, or the admin sets one person's jobs twice, the
   later change wins unseen, which falls short of rule 7. So a client that reads a joint, and sends
   all of it back with one limit changed, can return it to service after someone else took it out.
   Asking for a revision would change the API. It could be asked only of a change that loosens a
   limit, so that nothing holds up a technician who is taking a joint out of service.
7. **May a switch skip a pinned cue?** The cues that fall on a bridge aren't performed, even while
   the soundtrack plays on. The supervisor can pick the moment. The service could instead offer only
   moments that miss no pinned cue, though some switches would then have none.
8. **Should drafts and releases have a quota?** They have none, so they can fill the server. The
   largest tracks and switches are then refused for lack of memory. If the disk takes no more writes,
   a change of limits is refused too (507), and halts nothing.

## Rules that must always hold
1. No released track that's handed out takes a joint past its travel or speed limits, as they are today, at
   any tick, including where the show loops.
2. A switch between shows is as safe as the shows: leaving one, crossing over and joining the other.
3. A joint that's out of service, or left out of a reduced edition, stays at its parked position.
4. Adjusting a gesture never moves a cue that's pinned to the soundtrack.
5. What a supervisor published never changes, whatever happens to the drafts.
6. Only technicians set limits, only animators change drafts, and only supervisors publish or switch.
7. A change that was acknowledged is never lost, and nobody overwrites work that they haven't seen.

## Other rules
- Only the admin manages people. They have no job until they give themselves one, and can't remove
  themselves.
- To replace the admin, restart with an `ADMIN_NAME` that hasn't been used before. The old admin
  becomes an ordinary person, who keeps their jobs until the new one takes those or removes them.
  Any other name changes nothing.
- A sign-in lasts 30 days, even if it's in use, and a person's 21st ends their least recently used.
  So each controller needs to sign in again when it gets 401.
- A figure's joints, and their names, are fixed once it's added, and a figure can't be deleted. A
  rebuilt figure is added under a new name.
- A new figure is taken to be standing parked.
- Positions between keys are rounded to the nearest whole number, and halves go up.
- A gesture takes up its last key's tick too, and adds nothing once it's over. One that doesn't
  begin and end at 0 makes the joint jump, which is checked like any other step.
- A pinned cue doesn't wait for the cue before it. If they overlap, both play.
- A reduced edition's joint is parked where it was to be parked at publishing. If a technician
  changes that position, the release is suspended, and has to be published again.
- A change of limits during a switch halts the figure if it makes the old show, the bridge or the
  new show unsafe, since the service doesn't know which is playing. Undoing the change doesn't lift
  a halt.
- A technician may report a figure parked at any time, which ends its show or its switch. They read
  the stage's version first, and then the positions to park at.
- A new parked position gives the stage a new version, even if its show or its switch goes on. An
  operator whose confirmation is then `stale` reads the stage again, and doesn't replay the bridge.
- A switch that's repeated under one idempotency key gets 409 `already_done`, and not its bridge.
