# Seasonal shows for moving figures

An HTTP service that releases animatronic performances. Technicians set each figure's limits, and
animators draft shows from shared gestures. The service adds the layers together, finds violations,
and plans safe switches. A supervisor publishes the tracks and plans the seasons, and an operator (a
person, or the figure's controller) plays them. NOTES.md has the rules.

## Running it

    stet build
    ADMIN_NAME=root ADMIN_PASSWORD='a long password' tmp/main

It listens on `HOST` and `PORT` (127.0.0.1:8080), and keeps its data in `DATA` (data/). All of the
data is also held in memory, where the largest possible release takes 15 MB, so delete old releases.

## A first show

```sh
api() { curl -s -X "$1" "127.0.0.1:8080$2" -H "Authorization: Bearer $TOKEN" ${3:+--json} ${3:+"$3"}; echo; }
field() { python3 -c "import json, sys; print(json.load(sys.stdin)['$1'])"; }
TOKEN=$(curl -s 127.0.0.1:8080/login --json '{"name":"root","password":"a long password"}' | field token)
api PUT /people/root/jobs '{"jobs":["technician","animator","supervisor","operator"]}'

api POST /figures '{"name":"parrot","joints":[
  {"name":"wing","min":0,"max":90,"max_speed":10,"park":0},
  {"name":"neck","min":-40,"max":40,"max_speed":5,"park":0}]}'
api PUT /gestures/wave '{"offsets":{"wing":[
  {"tick":0,"position":0},{"tick":2,"position":16},{"tick":4,"position":0}]}}'
api PUT /shows/greeting '{"figure":"parrot","soundtrack":"hello","ticks":12,
  "positions":{"neck":[{"tick":0,"position":10},{"tick":4,"position":30},{"tick":9,"position":10}]},
  "layers":{"everyday":[{"gesture":"wave","start":{"pinned":1}}],
            "halloween":[{"gesture":"wave","start":{"after":6}}]}}'

# Look at the everyday edition, publish it, and start it.
api POST /shows/greeting/preview '{"layers":["everyday"]}'
FULL=$(api POST /shows/greeting/releases '{"layers":["everyday"]}' | field id)
api POST /figures/parrot/stage/switch '{"version":1,"to":"'$FULL'"}'
api POST /figures/parrot/stage/switched '{"version":2}'

# Switch to a Halloween edition that doesn't use the neck, and take the neck out of service.
REDUCED=$(api POST /shows/greeting/releases '{"layers":["everyday","halloween"],"without":["neck"]}' | field id)
api GET "/figures/parrot/moments?to=$REDUCED&max_bridge=1"
api POST /figures/parrot/stage/switch '{"version":3,"to":"'$REDUCED'","leave_at":4}'
api POST /figures/parrot/stage/switched '{"version":4}'
api PATCH /figures/parrot/joints/neck '{"in_service":false}'
api GET /figures/parrot/releases/$REDUCED/track
api GET /figures/parrot/releases/$FULL/track   # It's suspended, since it moves the neck.
```

## A season, from planning to fallback
This carries on from the first show. Its Halloween is a long one, so that it covers today.

```sh
# Mend the neck, and plan a Halloween that can fall back on the reduced edition.
api PATCH /figures/parrot/joints/neck '{"in_service":true,"revision":2}'
SPOOKY=$(api POST /shows/greeting/releases '{"layers":["everyday","halloween"]}' | field id)
api PUT '/figures/parrot/calendar?revision=0' '{"seasons":[
  {"name":"closed","begins":"2090-10-15T00:00:00Z","ends":"2090-10-16T00:00:00Z","releases":["parked"]},
  {"name":"halloween","begins":"2000-01-01T00:00:00Z","ends":"2090-10-31T20:00:00-04:00",
   "releases":["'$SPOOKY'","'$REDUCED'"]},
  {"name":"always","begins":"2000-01-01T00:00:00Z","ends":"2091-01-01T00:00:00Z","releases":["'$FULL'"]}]}'

# Look for gaps. Without its neck, the parrot would have nothing to play after Halloween.
PERIOD='begins=2090-10-01T00:00:00Z&ends=2091-01-01T00:00:00Z'
api GET "/figures/parrot/plan?$PERIOD"
api GET "/figures/parrot/plan?$PERIOD&without=neck"

# The supervisor lifts the hold that their own switch placed, and the controller takes over.
api POST /figures/parrot/stage/resume '{"version":5,"hold":"supervisor"}'
api POST /figures/parrot/stage/follow '{"version":6}'   # It begins a switch to SPOOKY.
api POST /figures/parrot/stage/switched '{"version":7}'

# The neck fails, which halts the parrot. A technician parks it, and says when their hands are out.
api PATCH /figures/parrot/joints/neck '{"in_service":false}'
api POST /figures/parrot/stage/parked '{"version":9}'
api POST /figures/parrot/stage/follow '{"version":10}'  # It's held.
api POST /figures/parrot/stage/resume '{"version":10,"hold":"technician"}'
api POST /figures/parrot/stage/follow '{"version":11}'  # It falls back on REDUCED, with no supervisor.
api POST /figures/parrot/stage/switched '{"version":12}'
```

## An eased switch
This carries on from the season. `ease` is how many ticks the bridge should take.

```sh
# Mend the neck, and ease back into the full show, in step with the soundtrack.
api PATCH /figures/parrot/joints/neck '{"in_service":true,"revision":4}'
api POST /figures/parrot/stage/switch '{"version":13,"to":"'$FULL'","leave_at":3,"ease":9}'
api POST /figures/parrot/stage/switched '{"version":14}'

# Park from tick 4, where the neck is at 30. An even bridge would go 25, 20, 15, 10, 5, but an eased
# one of 5 ticks is too fast in its middle, and is refused. With 8, it goes 29, 26, 22, 17, 13, 8, 4, 1.
api POST /figures/parrot/stage/switch '{"version":15,"to":"parked","leave_at":4,"ease":5}'
api POST /figures/parrot/stage/switch '{"version":15,"to":"parked","leave_at":4,"ease":8}'
api POST /figures/parrot/stage/switched '{"version":16}'
```

## How it works
- **Units.** Time is in ticks, at whatever rate the controller plays them. Positions are whole
  numbers, and `max_speed` is the most that a joint may move in one tick. Shows loop.
- **Revisions.** Each joint has its own `revision`. It starts at 1, whatever a new figure is sent
  with, and every accepted change adds 1, even if no value differs. A change **only restricts** if,
  compared with the joint as it stands now, it doesn't lower `min`, raise `max` or `max_speed`, move
  `park`, or return the joint to service. It then goes through whichever `revision` it names, or
  with none. So **`{"in_service":false}`, sent alone, is never stale.** Any other change must name
  the current `revision`. Otherwise it gets 409 `stale` and none of it takes effect, not even a part
  that restricts, so read the joint again and see what has changed.
- **Drafts.** A joint moves in a straight line between keys, and holds still outside them. With no
  keys, it rests at `park`. A gesture's `offsets` are added on top. A cue is `pinned` to a tick, or
  starts some ticks `after` the previous cue in its layer ends (or after the show starts).
- **Editions.** An edition names the `layers` to play, and any joints to go `without`. Its preview
  lists `violations` (the first 20 runs of each fault for each joint), cues that `overruns` the
  show, and `missing_joints`. It can be published only if there are none. Pass the preview's
  `fingerprint` to be sure of publishing the motion that you saw.
- **Releases** never change. One is `suspended`, and its track is withheld, for as long as it
  doesn't obey the figure's current limits.
- **The stage** is `parked`, `playing`, `switching` or `halted`. To switch, the operator plays the
  old track through `leave_at`, then the `bridge`, then the new track from `enter_at`, and confirms.
  Two releases with the same soundtrack and length switch `in_step`, so the sound plays on. Any
  other starts `from_the_top`. `"parked"` stands for a track of one tick, in place of a release's id.
- **Eased bridges.** A bridge is as short as it can be, and moves at an even pace, unless the switch
  has an `ease` of n. Then at tick k of n, counting from 1, each joint has gone 3u² − 2u³ of the way
  from its position at `leave_at` to its position at `enter_at`, where u is k / (n + 1). Positions
  are rounded to the nearest whole number, and halves go up. If any step would break a speed limit,
  the switch gets 422 `no_safe_moment`. The list of moments is for even bridges, and an eased one
  takes about half as long again to go as far.
- **Halts.** If a technician's change makes what's on stage unsafe, the figure is `halted` until a
  technician has parked it. The operator only learns that by reading the stage, so this is no
  emergency stop.
- **The calendar** lists seasons, which may overlap. Each covers `begins` up to, but not including,
  `ends`, and has `releases`, best first. What's **due** is the first that's `"parked"` or isn't
  suspended, going through the seasons that cover the time in their listed order. If there's none,
  `"parked"` is due, from no season. A release can't be deleted while a season names it.
- **Times** are whole seconds, like `2090-10-01T00:00:00Z`. They may be sent with an offset (in a
  query, write its `+` as `%2B`), and replies use `Z`.
- **The plan** has `stretches` that say what's due over a period, under today's limits, whatever the
  stage is doing. With `without`, it answers as if that joint were out of service too.
- **Following.** The service never begins a switch unasked, so a controller keeps calling `follow`.
  That gets 409 `stale`, `halted`, `switching`, `held` or `no_calendar`, the first that applies.
  Otherwise it begins a switch to what's due by the server's clock, unless that's on stage already.
  One that's in step takes the earliest of the shortest bridges. Any other leaves at the old track's
  last tick, so that the song finishes, or gets 422 `no_safe_moment`.
- **Holds.** A supervisor's own switch places a `supervisor` hold, which refuses only `follow`. A
  report that the figure is parked places that technician's own hold, once however often they report.
  The stage's `holds` lists `technician` while any of those stands, and `held_by` has their names,
  sorted. **Until the last is lifted, every switch gets 409 `held`,** even one to `"parked"`. That
  comes after `stale`, `halted` and `switching`, and before the release or the moment is judged. A
  switch that's already under way can still be confirmed.
- **Lifting a hold** takes a `resume`. Removing a person, or their job, lifts nothing. Any supervisor
  may lift the `supervisor` hold. A technician lifts their own, or in its place that of the `person`
  whom they name, and gets 409 `not_held` if there's none. A hold that was saved before they had
  names isn't in `held_by`, and is lifted by a `resume` with no `person`, from any technician who has
  none of their own.
- **Retries.** Once a `POST` to the stage has succeeded, a repeat under its `Idempotency-Key` changes
  nothing and gets 409 `already_done`, so read the stage to see what it's doing now. On a nearly full
  server it may get 409 `stale` instead, if there was no room for its key.
- **A full server.** There's no quota, so drafts and releases can fill it. **A change of limits that
  gets 507 has changed nothing and halted nothing, so the technician has to stop the figure by hand.**
  When memory is full, a step that changes a stage still goes through, if it fits in the 2% or so of
  `STET_MEMORY` that's left. Tracks of any length do. A bridge of over some 500 positions (joints
  times ticks) for each MB may get 507, so at `STET_MEMORY=600M`, 64 joints can have about 5,000
  ticks. A `follow` that changes nothing may get 507 if it has a key, so carry on calling.
- **What's refused first.** Once memory is 70% full, a new draft gets 507, and so does any draft,
  release, figure or calendar from the admin. Other additions are refused at 75%. A request that's too
  large to read or mix in what's left gets 500 or 503 instead. Deleting, and managing people, still
  work. New people, and the idempotency keys of the admin's other changes, can come out of that last
  2%, but at 600M it would take thousands.
- **A restart** needs the same `STET_MEMORY` as the server had. Reading the journal can leave gaps in
  memory where rows were deleted, so if over 60% is in use then, the server rewrites the journal and
  reads it again. That takes room on the disk for a second copy. Without it the gaps stay, and
  may leave too little memory to work a stage or to start. `STET_MEMORY` doesn't limit the first
  reading, which took up to 95% of it in trials with many deletions, so give a container some more.

## Routes
Anyone who's signed in may read all but the people. Errors are `{"error": code, "message": text}`.
Lists take `limit`, and `from`, which is the last page's `next`. On every route but `/healthz`, a query
name that the route doesn't take gets 400 `unknown_name`, with that name in the message, and nothing
changes. A `?` below marks a query, and other inputs go in the body.

| Route | Who | Input |
|-|-|-|
| `POST /login` | anyone | `name`, `password`. It returns a bearer `token` |
| `POST /logout`, `POST /password` | signed in | For the second, `old_password` and `password` |
| `POST /people` | admin | `name`, `password`, `jobs` |
| `GET`, `DELETE /people/:name`, `PUT /people/:name/jobs` | admin | For the last, `jobs` |
| `POST /figures` | technician | `name`, `joints` |
| `PATCH /figures/:figure/joints/:joint` | technician | Any of `min`, `max`, `max_speed`, `park`, `in_service`, and the `revision` that was read |
| `PUT`, `DELETE /gestures/:name` and `/shows/:name` | animator | `?revision=`, the one that's replaced, unless it's new |
| `GET /figures`, `/gestures`, `/shows`, and each with `/:name` | signed in | |
| `POST /shows/:name/preview` | signed in | `layers`, and optionally `without` |
| `POST /shows/:name/releases` | supervisor | The same, and optionally `fingerprint` |
| `GET /figures/:figure/releases`, with `/:id` or `/:id/track` | signed in | |
| `DELETE /figures/:figure/releases/:id` | supervisor | |
| `GET /figures/:figure/calendar` | signed in | |
| `PUT /figures/:figure/calendar` | supervisor | `?revision=`, which is 0 at first, and `seasons`, each with `name`, `begins`, `ends` and `releases` |
| `GET /figures/:figure/plan` | signed in | `?begins=&ends=`, and optionally `&without=` |
| `GET /figures/:figure/stage` | signed in | |
| `GET /figures/:figure/moments` | signed in | `?to=`, and optionally `&max_bridge=`. It lists the shortest bridge from each tick |
| `POST /figures/:figure/stage/switch` | supervisor | The stage's `version`, `to`, and optionally `leave_at`. Without that, it takes the shortest bridge. With it, optionally `ease`, from 1 to 1,000 |
| `POST /figures/:figure/stage/follow` | operator | The stage's `version` |
| `POST /figures/:figure/stage/switched` | operator | The stage's `version` |
| `POST /figures/:figure/stage/parked` | technician | The stage's `version` |
| `POST /figures/:figure/stage/resume` | the hold's job | The stage's `version`, and `hold`. With `technician`, optionally `person` |

Names are 1 to 64 lower-case letters, digits, `-` or `_`, and positions are within ±1,000,000. A
figure has up to 64 joints, a gesture 3,000 ticks, and a show 30,000 ticks, 64 layers and 1,000
cues. A bridge is under 30,000 ticks. A calendar has up to 500 seasons, each with 1 to 8 releases.
The JSON of a draft or a calendar is at most 8 MiB.

`follow` checks each suspended release that it passes over, while other changes wait. That takes up
to 9 ms for one of the largest size, so it would run out of time behind some 500 of those.

## What makes sure of it
The claims are stated in terms of four modules that never run: src/safety.stet says what's safe,
src/score.stet what a draft means, src/orders.stet what a stage tells a figure to do, and
src/agenda.stet what's due.

**Proved**
- **Limits.** The check of a track passes it exactly when every joint is within its travel and speed
  limits at every tick, including where it loops, and every joint that's out of service is parked.
- **Tracks.** A release's track can only be read through that check, which also requires each joint
  that the edition leaves out to be parked. The track's reply is refused exactly when the release
  is missing or breaks the limits that are stored now. Otherwise it has each joint's published
  positions under that joint's name.
- **Mixing.** At every tick, each joint of an edition is at the show's own position plus the offsets
  of the cues that are playing, or is parked if it's left out. An edition passes its preview exactly
  when it's safe, no cue runs past the end, and the figure has every joint that its gestures move.
  Copying the result into the preview's reply, or into a release, is only tested.
- **Pinned cues.** Each key of a pinned cue's gesture is added in at the pinned tick plus the key's
  own, whatever the other gestures are. A joint whose cues are all pinned moves just as before when
  any other gesture is adjusted.
- **Bridges.** A joint that plays the old track, the bridge that's under its name in the stage's
  reply, and the new track is safe at every tick. One that both editions leave out stays parked on
  the bridge. The same saved switch and releases always give the same bridge, so a change of limits
  never reshapes the one that the operator already has.
- **Eased bridges** are as safe as any other. In the stage's reply, one has the positions that the
  formula gives, never turns back and never goes past its end. The check of an `ease` passes exactly
  when that motion is safe.
- **Moments.** The search finds every tick from which a safe bridge of under 30,000 ticks could join
  the new track, and the shortest bridge from each. Filtering by `max_bridge` is only tested.
- **Keeping time.** Two releases count as in step exactly when they have one soundtrack and length.
  A bridge that's worked out in step, even or eased, joins the new track at the tick that the
  soundtrack has reached. Any other joins it at tick 0.
- **Halts.** A change of limits halts the figure exactly when what's on its stage breaks them, or it
  was halted already, and leaves other figures alone. Reading the new limits from the request is
  only tested.
- **Revisions.** The check of a change to a joint passes it exactly when it names the current
  revision or only restricts. Without that revision, a change never lets the joint do anything that
  it couldn't do before. Revisions start at 1, and no route changes a joint without adding 1. That
  the route makes the check, with the revision from the request, is only tested.
- **The stage.** No route leaves a stage telling a figure to break its current limits. That proof
  starts from an empty server, so the rule is also checked on every change, and a change that breaks
  it isn't saved. No route changes a figure's parked pose without changing its stage's version.
- **What's due** is the supervisor's first choice that isn't suspended, or else `"parked"`. A plan
  has what's due at every second of its period, in order, and starts a new stretch only where that
  or its season changes. `without` takes just that joint out of service. Giving the plan the stored
  limits, and copying it into the reply, are only tested.
- **Following.** Apart from a supervisor's own switch, a switch begins only when no hold stands, and
  only to what's due at that moment. `follow` answers without switching only if what's due is on
  stage already. Unless it's in step, it chooses to leave at the old track's last tick. When it
  refuses, with which error, and which moment it picks in step, are only tested.
- **Holds.** No route begins a switch while a technician's hold stands, lets anyone place or lift a
  hold without its job, or lets a technician place any but their own. The hold that `resume` picks is
  the caller's, or that of the person whom they name, and it picks one whenever there is one. It picks
  an unnamed hold only for a caller who names nobody and has none. That it then lifts just that one,
  that nothing else lifts any, and that every report and every switch by hand places one under the
  right name, are only tested.
- **Retries.** None of the stage's routes that write answers with a reply that was kept from an
  earlier request. That the retry gets `already_done`, and changes nothing, is only tested.
- **Calendars.** No route saves one under anything but its next revision, or deletes a release that
  a season names. A season can name only its figure's releases: it's proved that each is looked up,
  but the lookup itself is only tested.
- **Jobs and drafts.** No route edits a release, or lets anyone but a technician change limits, an
  animator change drafts, a supervisor publish or set a calendar, a supervisor or an operator begin a
  switch, or an admin give out jobs. None saves a draft under a revision that has been used, or
  deletes a gesture that a show uses.
- **Saved drafts.** Trimming a gesture or a show as it's read from the disk doesn't change it. That it
  saves memory is only tested.

A saved switch is proved safe, but not to be the one that was asked for. So it's only tested that a
supervisor's switch has the release, the `leave_at` and the `ease` that they sent, and that a switch
or a list of moments that should be in step is worked out that way.

The proofs take the store's and the server library's word for what they do, and the staff's word for
where a figure is. They're about calls that return, so they don't rule out a panic or a request that
runs out of time. Those about a reply stop at its record: passing in the names from the URL, and
writing the JSON, are only tested.

**Only tested:** the details of each violation; fingerprints; the status, the ids, the holds and the
names in a stage's reply; reading and writing times; that each route which takes a revision or a
version refuses a stale one; that each route refuses a query's unknown names; sign-in; removing people
and replacing the admin; races; that acknowledged changes, such as a switch and its bridge, survive
restarts, crashes and disk faults; that a change of limits which gets 507 has no effect; and that data
from before revisions of joints, calendars, eased bridges or named holds still opens.
src/controller.tests plays every tick of two figures and three shows through random days of edits, and
works out for itself which switches, suspensions, halts, holds and plans there should be.
test/largest.py runs the largest inputs through the built server, and test/stage_when_full.py takes each step of
a stage with its memory full. The size of bridge that fits then was measured by hand. Nothing about
memory is proved: test/stage_when_admin_filled.py has the admin fill it, and test/restart_full_of_gestures.py, test/restart_full_of_each_row.py and
test/restart_after_deletions.py restart a server that's full of large gestures, of each kind of row, and of replacements.

**Not checked:** a change of a person's jobs, or one that only restricts a joint, needs no revision,
so the later of two wins (NOTES.md, rule 6).
