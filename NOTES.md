# Notes

## Open questions
SPEC.md is a short brief. These are the guesses that most need the owner's eye.

1. **What happens when a technician's change makes the live show unsafe?** The change always goes
   through, and the figure is halted until a technician says that it's parked. The service doesn't
   know where in the show the figure was, so it plans no motion from there.
2. **Do shows loop?** They're taken to, so the step from the last tick back to the first has to obey
   the speed limits too.
3. **How do layers combine?** A gesture's positions are offsets, which are added to the show's own
   positions and to each other. No layer overrides another, and nothing is clamped to fit.
4. **Which moment of a cue is pinned?** Its start. An animator who moves a key inside the gesture
   does move that key against the soundtrack.
5. **Can a figure lose more than one joint?** The spec speaks of one. A technician can take any
   number out of service, and a reduced edition can leave out any number.

## Rules that must always hold
1. No track that's handed out takes a joint past its travel or speed limits, as they are today, at
   any tick, including where the show loops.
2. A switch between shows is as safe as the shows: leaving one, crossing over and joining the other.
3. A joint that's out of service, or left out of a reduced edition, stays at its parked position.
4. Adjusting a gesture never moves a cue that's pinned to the soundtrack.
5. What a supervisor published never changes, whatever happens to the drafts.
6. Only technicians set limits, only animators change drafts, and only supervisors publish or switch.
7. A change that was acknowledged is never lost, and nobody overwrites work that they haven't seen.
