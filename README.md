# Seasonal shows for moving figures

This is an HTTP service for a theme park's animatronic figures, such as a parrot that waves and turns
its head to a song. It works out where each joint should be at every moment of a show, and makes sure
that no joint is ever told to go too far or too fast, even while one show gives way to another. It
doesn't drive any motors. A figure's controller fetches the motion from it, and plays that.

People have four jobs, and one person can have several.

- A **technician** sets the limits of each figure's joints, and takes a broken joint out of service.
- An **animator** drafts shows, from joint positions and from short clips called **gestures**.
- A **supervisor** publishes shows, switches between them, and plans which season gets which.
- An **operator**, which is usually the figure's controller, plays them.

It's proved that the tracks and bridges which it works out keep to the limits. Other things, such as
signing in and surviving a crash, are only tested, and
[the last section](#what-is-proved-and-what-is-only-tested) says which is which. If you look after the
server, read [Running the server](#running-the-server). NOTES.md has the rules that must always hold,
and the smaller ones that this page leaves out.

## The words it uses
- A **tick** is the unit of time, at whatever rate the controller plays. Shows loop.
- A show has **layers** of gestures, such as one for every day and one for Halloween. Each use of a
  gesture in a layer is a **cue**.
- An **edition** is a show with some of its layers chosen. A reduced one also leaves out some joints.
- A **release** is an edition that has been published. Its **track** has every joint's position at
  every tick, and never changes.
- A figure's **stage** says what it's doing now. A figure with no show stands **parked**.
- A **switch** takes a figure from one track to another. Its **bridge** is the extra motion that gets
  each joint from where it leaves the old track to where it joins the new one.
- A **calendar** says which release is **due** in each season. A controller asks to **follow** it.
- A **hold** keeps switches from beginning. A supervisor's keeps the calendar from undoing their
  choice, and a technician's keeps a figure still while their hands are in it.

## An example
Build the server and start it, in a folder that has no data/ yet. The first start makes the admin.

    stet build
    ADMIN_NAME=root ADMIN_PASSWORD='a long password' tmp/main

Then paste the blocks below, in order, into bash in another terminal. They need curl and python3. A
line that begins with `#>` shows the reply to the command above it, where `…` marks a part that's
left out, and a name such as `$FULL` stands for a release's id. test/readme.py runs these blocks and
checks the replies.

### Put on a show
First sign in as the admin, and take all four jobs, so that one person can play every part.

```sh
api() { curl -s -X "$1" "127.0.0.1:8080$2" -H "Authorization: Bearer $TOKEN" ${3:+--json} ${3:+"$3"}; echo; }
field() { python3 -c "import json, sys; print(json.load(sys.stdin)['$1'])"; }
TOKEN=$(curl -s 127.0.0.1:8080/login --json '{"name":"root","password":"a long password"}' | field token)
api PUT /people/root/jobs '{"jobs":["technician","animator","supervisor","operator"]}'
```

The technician adds a parrot with two joints. The animator drafts a wave, and a greeting of 12 ticks
that turns the neck and waves once. Its Halloween layer adds a second wave.

```sh
api POST /figures '{"name":"parrot","joints":[
  {"name":"wing","min":0,"max":90,"max_speed":10,"park":0},
  {"name":"neck","min":-40,"max":40,"max_speed":5,"park":0}]}'
api PUT /gestures/wave '{"offsets":{"wing":[
  {"tick":0,"position":0},{"tick":2,"position":16},{"tick":4,"position":0}]}}'
api PUT /shows/greeting '{"figure":"parrot","soundtrack":"hello","ticks":12,
  "positions":{"neck":[{"tick":0,"position":10},{"tick":4,"position":30},{"tick":9,"position":10}]},
  "layers":{"everyday":[{"gesture":"wave","start":{"pinned":1}}],
            "halloween":[{"gesture":"wave","start":{"after":6}}]}}'
```

A preview adds the layers together, and lists anything that would break a limit. The everyday edition
has no problems, so the supervisor publishes it, and the controller can fetch its track.

```sh
api POST /shows/greeting/preview '{"layers":["everyday"]}'
#> {"publishable":true,"problems":{"violations":[],"overruns":[],"missing_joints":[]},…}
FULL=$(api POST /shows/greeting/releases '{"layers":["everyday"]}' | field id)
api GET /figures/parrot/releases/$FULL/track
#> {"soundtrack":"hello","ticks":12,…
#>  "positions":{"wing":[0,0,8,16,8,0,0,0,0,0,0,0],"neck":[10,15,20,25,30,26,22,18,14,10,10,10]}}
```

The supervisor switches to it. Each change to a stage names the `version` that its sender last saw.
The neck is parked at 0, starts the show at 10 and may move only 5 in a tick, so the bridge has one
tick at 5. The operator plays that, starts the track, and confirms the switch.

```sh
api POST /figures/parrot/stage/switch '{"version":1,"to":"'$FULL'"}'
#> {"version":2,"status":"switching","switch":{"from":"parked","to":"$FULL",
#>  "crossing":{"leave_at":0,"bridge_ticks":1,"enter_at":0},"bridge":{"wing":[0],"neck":[5]}},…}
api POST /figures/parrot/stage/switched '{"version":2}'
#> {"version":3,"status":"playing","release":"$FULL","holds":["supervisor"],"held_by":[]}
```

### Carry on without a joint
The neck needs work, so the supervisor publishes a Halloween edition that doesn't use it. The list of
moments says where a switch could leave the old track, and here asks for bridges of at most one tick.
The supervisor picks tick 4 instead, which takes five. The song plays on throughout.

```sh
REDUCED=$(api POST /shows/greeting/releases '{"layers":["everyday","halloween"],"without":["neck"]}' | field id)
api GET "/figures/parrot/moments?to=$REDUCED&max_bridge=1"
#> {"version":3,"entry":"in_step","moments":[{"leave_at":0,"bridge_ticks":1,"enter_at":2},…]}
api POST /figures/parrot/stage/switch '{"version":3,"to":"'$REDUCED'","leave_at":4}'
#> {…"crossing":{"leave_at":4,"bridge_ticks":5,"enter_at":10},
#>  "bridge":{"wing":[7,5,4,3,1],"neck":[25,20,15,10,5]}},…}
api POST /figures/parrot/stage/switched '{"version":4}'
```

Once the technician takes the neck out of service, the service withholds any track that moves it.

```sh
api PATCH /figures/parrot/joints/neck '{"in_service":false}'
#> {"name":"neck",…"in_service":false,"revision":2}
api GET /figures/parrot/releases/$FULL/track
#> {"error":"suspended","message":"that release doesn't obey the figure's current limits"}
```

### Plan the seasons
The technician mends the neck, and the supervisor plans a Halloween that can fall back on the reduced
edition. It's a very long one, so that it covers today. The plan shows what would be due if the neck
failed again, and finds a gap: after Halloween, no season would have anything to play.

```sh
api PATCH /figures/parrot/joints/neck '{"in_service":true,"revision":2}'
SPOOKY=$(api POST /shows/greeting/releases '{"layers":["everyday","halloween"]}' | field id)
api PUT '/figures/parrot/calendar?revision=0' '{"seasons":[
  {"name":"closed","begins":"2090-10-15T00:00:00Z","ends":"2090-10-16T00:00:00Z","releases":["parked"]},
  {"name":"halloween","begins":"2000-01-01T00:00:00Z","ends":"2090-10-31T20:00:00-04:00",
   "releases":["'$SPOOKY'","'$REDUCED'"]},
  {"name":"always","begins":"2000-01-01T00:00:00Z","ends":"2091-01-01T00:00:00Z","releases":["'$FULL'"]}]}'
api GET '/figures/parrot/plan?begins=2090-10-20T00:00:00Z&ends=2091-01-01T00:00:00Z&without=neck'
#> {"stretches":[
#>  {"begins":"2090-10-20T00:00:00Z","ends":"2090-11-01T00:00:00Z","season":"halloween","release":"$REDUCED"},
#>  {"begins":"2090-11-01T00:00:00Z","ends":"2091-01-01T00:00:00Z","season":null,"release":"parked"}]}
```

The supervisor lifts the hold that their own switch placed, and the controller follows the calendar.

```sh
api POST /figures/parrot/stage/resume '{"version":5,"hold":"supervisor"}'
api POST /figures/parrot/stage/follow '{"version":6}'
#> {"version":7,"status":"switching","switch":{"from":"$REDUCED","to":"$SPOOKY",…}
api POST /figures/parrot/stage/switched '{"version":7}'
```

Now the neck fails in the middle of the show, which halts the parrot. The technician parks it by hand
and reports that, which places their hold. Once they lift it, the controller falls back on the reduced
edition, with no need for a supervisor.

```sh
api PATCH /figures/parrot/joints/neck '{"in_service":false}'
api GET /figures/parrot/stage
#> {"version":9,"status":"halted","holds":[],"held_by":[]}
api POST /figures/parrot/stage/parked '{"version":9}'
#> {"version":10,"status":"parked","holds":["technician"],"held_by":["root"]}
api POST /figures/parrot/stage/follow '{"version":10}'
#> {"error":"held","message":"a hold stands"}
api POST /figures/parrot/stage/resume '{"version":10,"hold":"technician"}'
api POST /figures/parrot/stage/follow '{"version":11}'
#> {"version":12,"status":"switching","switch":{"from":"parked","to":"$REDUCED",…}
api POST /figures/parrot/stage/switched '{"version":12}'
```

### Ease a switch
A bridge usually moves at an even pace. With `ease`, it takes that many ticks, and starts and ends
gently. Here the neck is mended, and the parrot eases back into the full show. It then parks from tick
4, where its neck is at 30. An even bridge could do that in 5 ticks, but an eased one of 5 would be too
fast in its middle, so it takes 8.

```sh
api PATCH /figures/parrot/joints/neck '{"in_service":true,"revision":4}'
api POST /figures/parrot/stage/switch '{"version":13,"to":"'$FULL'","leave_at":3,"ease":9}'
api POST /figures/parrot/stage/switched '{"version":14}'
api POST /figures/parrot/stage/switch '{"version":15,"to":"parked","leave_at":4,"ease":5}'
#> {"error":"no_safe_moment","message":"no eased bridge of that length can join the two from there"}
api POST /figures/parrot/stage/switch '{"version":15,"to":"parked","leave_at":4,"ease":8}'
#> {…"bridge":{"wing":[8,7,6,5,3,2,1,0],"neck":[29,26,22,17,13,8,4,1]}},…}
api POST /figures/parrot/stage/switched '{"version":16}'
#> {"version":17,"status":"parked","holds":["supervisor"],"held_by":[]}
```

## How it works
- **Units.** Positions are whole numbers, and `max_speed` is the most that a joint may move in one tick.
- **Revisions.** Each joint has its own `revision`. It starts at 1, whatever a new figure is sent
  with, and every accepted change adds 1, even if no value differs. A change **only restricts** if,
  compared with the joint as it stands now, it doesn't lower `min`, raise `max` or `max_speed`, move
  `park`, or return the joint to service. It then goes through whichever `revision` it names, or
  with none. So **`{"in_service":false}`, sent alone, is never stale.** Any other change must name
  the current `revision`. Otherwise it gets 409 `stale` and none of it takes effect, not even a part
  that restricts, so read the joint again and see what has changed.
- **Drafts.** A key gives a joint's position at one tick. The joint moves in a straight line between
  keys, and holds still outside them. With no keys, it rests at `park`. A gesture's `offsets` are added
  on top. A cue is `pinned` to a tick, or starts some ticks `after` the previous cue in its layer ends
  (or after the show starts).
- **Editions.** An edition names the `layers` to play, and any joints to go `without`. Its preview
  lists `violations` (the first 20 runs of each fault for each joint), cues that `overruns` the
  show, and `missing_joints`. It can be published only if there are none. Pass the preview's
  `fingerprint` to be sure of publishing the motion that you saw.
- **Releases** never change. One is `suspended`, and its track is withheld, for as long as it
  doesn't obey the figure's current limits.
- **The stage** is `parked`, `playing`, `switching` or `halted`. To switch, the operator plays the
  old track through `leave_at`, then the `bridge`, then the new track from `enter_at`, and confirms.
  Two releases with the same soundtrack and length switch `in_step`, so the sound plays on. Any
  other starts `from_the_top`. `"parked"` stands for a track of one tick, in place of a release's id.
- **Eased bridges.** A bridge is as short as it can be, and moves at an even pace, unless the switch
  has an `ease` of n. Then at tick k of n, counting from 1, each joint has gone 3u² − 2u³ of the way
  from its position at `leave_at` to its position at `enter_at`, where u is k / (n + 1). Positions
  are rounded to the nearest whole number, and halves go up. If any step would break a speed limit,
  the switch gets 422 `no_safe_moment`. The list of moments is for even bridges, and an eased one
  takes about half as long again to go as far.
- **Halts.** If a technician's change makes what's on stage unsafe, the figure is `halted` until a
  technician has parked it. The operator only learns that by reading the stage, so this is no
  emergency stop.
- **The calendar** lists seasons, which may overlap. Each covers `begins` up to, but not including,
  `ends`, and has `releases`, best first. What's **due** is the first that's `"parked"` or isn't
  suspended, going through the seasons that cover the time in their listed order. If there's none,
  `"parked"` is due, from no season. A release can't be deleted while a season names it.
- **Times** are whole seconds, like `2090-10-01T00:00:00Z`. They may be sent with an offset (in a
  query, write its `+` as `%2B`), and replies use `Z`.
- **The plan** has `stretches` that say what's due over a period, under today's limits, whatever the
  stage is doing. With `without`, it answers as if that joint were out of service too.
- **Following.** The service never begins a switch unasked, so a controller keeps calling `follow`.
  That gets 409 `stale`, `halted`, `switching`, `held` or `no_calendar`, the first that applies.
  Otherwise it begins a switch to what's due by the server's clock, unless that's on stage already.
  One that's in step takes the earliest of the shortest bridges. Any other leaves at the old track's
  last tick, so that the song finishes, or gets 422 `no_safe_moment`.
- **Holds.** A supervisor's own switch places a `supervisor` hold, which refuses only `follow`. A
  report that the figure is parked places that technician's own hold, once however often they report.
  The stage's `holds` lists `technician` while any of those stands, and `held_by` has their names,
  sorted. **Until the last is lifted, every switch gets 409 `held`,** even one to `"parked"`. That
  comes after `stale`, `halted` and `switching`, and before the release or the moment is judged. A
  switch that's already under way can still be confirmed.
- **Lifting a hold** takes a `resume`. Removing a person, or their job, lifts nothing. Any supervisor
  may lift the `supervisor` hold. A technician lifts their own, or in its place that of the `person`
  whom they name, and gets 409 `not_held` if there's none. A hold that was saved before they had
  names isn't in `held_by`, and is lifted by a `resume` with no `person`, from any technician who has
  none of their own.
- **Retries.** Once a `POST` to the stage has succeeded, a repeat under its `Idempotency-Key` changes
  nothing and gets 409 `already_done`, so read the stage to see what it's doing now. On a nearly full
  server, a step goes through even if there's no room for its key. Its repeat then gets 409 `stale`.

## Routes
Anyone who's signed in may read all but the people. Errors are `{"error": code, "message": text}`.
Lists take `from`, which is the last page's `next`, and a `limit` from 1 to 200, which is 50 by default.
On every route but `/healthz`, a query name that the route doesn't take gets 400 `unknown_name`, with
that name in the message, and nothing changes. A `?` below marks a query, and other inputs go in the body.

| Route | Who | Input |
|-|-|-|
| `POST /login` | anyone | `name`, `password`. It returns a bearer `token` |
| `POST /logout`, `POST /password` | signed in | For the second, `old_password` and `password` |
| `POST /people` | admin | `name`, `password`, `jobs` |
| `GET`, `DELETE /people/:name`, `PUT /people/:name/jobs` | admin | For the last, `jobs` |
| `POST /figures` | technician | `name`, `joints` |
| `PATCH /figures/:figure/joints/:joint` | technician | Any of `min`, `max`, `max_speed`, `park`, `in_service`, and the `revision` that was read |
| `PUT`, `DELETE /gestures/:name` and `/shows/:name` | animator | `?revision=`, the one that's replaced, unless it's new |
| `GET /figures`, `/gestures`, `/shows`, and each with `/:name` | signed in | |
| `POST /shows/:name/preview` | signed in | `layers`, and optionally `without` |
| `POST /shows/:name/releases` | supervisor | The same, and optionally `fingerprint` |
| `GET /figures/:figure/releases`, with `/:id` or `/:id/track` | signed in | |
| `DELETE /figures/:figure/releases/:id` | supervisor | |
| `GET /figures/:figure/calendar` | signed in | |
| `PUT /figures/:figure/calendar` | supervisor | `?revision=`, which is 0 at first, and `seasons`, each with `name`, `begins`, `ends` and `releases` |
| `GET /figures/:figure/plan` | signed in | `?begins=&ends=`, and optionally `&without=` |
| `GET /figures/:figure/stage` | signed in | |
| `GET /figures/:figure/moments` | signed in | `?to=`, and optionally `&max_bridge=`. It lists the shortest bridge from each tick |
| `POST /figures/:figure/stage/switch` | supervisor | The stage's `version`, `to`, and optionally `leave_at`. Without that, it takes the shortest bridge. With it, optionally `ease`, from 1 to 1,000 |
| `POST /figures/:figure/stage/follow` | operator | The stage's `version` |
| `POST /figures/:figure/stage/switched` | operator | The stage's `version` |
| `POST /figures/:figure/stage/parked` | technician | The stage's `version` |
| `POST /figures/:figure/stage/resume` | the hold's job | The stage's `version`, and `hold`. With `technician`, optionally `person` |

Names are 1 to 64 lower-case letters, digits, `-` or `_`, and positions are within ±1,000,000. A
figure has up to 64 joints, a gesture 3,000 ticks, and a show 30,000 ticks, 64 layers and 1,000
cues. A bridge is under 30,000 ticks. A calendar has up to 500 seasons, each with 1 to 8 releases.
The JSON of a draft or a calendar is at most 8 MiB.

## Running the server
The server takes its settings from the environment.

| Setting | What it is |
|-|-|
| `HOST`, `PORT` | Where it listens, which is 127.0.0.1:8080 by default |
| `DATA` | The folder for its data, which is data/ by default |
| `STET_MEMORY` | The limit on its memory, such as `600M` |
| `ADMIN_NAME`, `ADMIN_PASSWORD` | The admin, who adds the other people and gives out their jobs |

To replace the admin, restart with an `ADMIN_NAME` that nobody has. A removed person's name counts as
unused. The old admin becomes an ordinary person, who keeps their jobs until the new one takes those or
removes them. A name that's in use changes nothing.

### Memory
All of the data is held in memory as well as on the disk, and the largest possible release takes 15 MB.
There's no quota, so drafts and releases can fill the server. Delete old releases before they do.

- **From 70% full,** a new draft gets 507. So does any draft, release, figure or calendar from the
  admin, even one that's smaller than what it replaces, though someone else with that job can save it.
  There's also no more room for the idempotency keys of anyone but the admin who has used 1,000 in a
  day, as a controller that polls soon has.
- **From 75% full,** other additions get 507 too. A request that's too large to read or mix in what's
  left gets 500 or 503 instead, and the largest tracks and bridges are refused. Deleting, and managing
  people, still work.
- **A reserve of about 2%** is left for working the stages. A step that changes a stage still goes
  through if it fits there, as tracks of any length do. A bridge of over some 500 positions (joints
  times ticks) for each MB may get 507, so at `STET_MEMORY=600M`, 64 joints can have about 5,000 ticks.
  New people, and the idempotency keys of the admin's other changes, can come out of the reserve too,
  but at 600M it would take thousands to use it up.
- **A `follow` that changes nothing** may get 507 on a full server if it has a key, so a controller
  should carry on calling.
- **With memory full and a very large bridge under way,** reading the stage may get 503, and a change
  of limits that wouldn't halt the figure may get 507.

On a full disk, a switch or a change of limits can be refused too. **A change of limits that gets 507
has changed nothing and halted nothing, so the technician has to stop the figure by hand.**

### Suspended releases on a calendar
`follow` checks each suspended release that it passes over, while other changes wait, including a
technician's. That took 10 to 20 ms for each release of the largest size. Behind 320 of those, it has
run out of time, and got 422 `over_cpu`.

### Restarts
The server saves each change in a journal before it replies, and reads that journal as it starts.

- **Give it the same `STET_MEMORY`** as it had before. That doesn't limit the first reading of the
  journal, which took up to 95% of it in trials with many deletions, so give a container some more.
- **Leave room on the disk for a second copy of the data.** Reading the journal can leave gaps in
  memory where rows were deleted, so if over 60% is in use then, the server rewrites the journal and
  reads it again. Without that room the gaps stay, and may leave too little memory to work a stage or
  to start.
- **Read the log after a crash.** A journal that's cut short after a kill opens without the changes
  that were cut off, and only the log says so. One that's cut short after a clean stop is refused.

### Moving the data, and upgrading
- **Stop the server before you move its data.** Otherwise one more change may be saved in the old
  folder, and `/healthz` goes on saying `ok` while later changes get 503.
- **Back up before you upgrade,** by copying the data folder while the server is stopped. A new build
  opens an older one's data, but the older build may refuse it afterwards.

## What is proved, and what is only tested
`stet prove` checks claims about the code for every possible input, and `stet test --scripts` runs the
tests, which try only some. The claims are stated in terms of four modules that never run:
src/safety.stet says what's safe, src/score.stet what a draft means, src/orders.stet what a stage tells
a figure to do, and src/agenda.stet what's due.

### Proved
Where a proof stops short of the whole job, the rest is named beside it.

- **Limits.** The check of a track passes it exactly when every joint is within its travel and speed
  limits at every tick, including where it loops, and every joint that's out of service is parked.
- **Tracks.** A release's track can only be read through that check, which also requires each joint
  that the edition leaves out to be parked. The track's reply is refused exactly when the release
  is missing or breaks the limits that are stored now. Otherwise it has each joint's published
  positions under that joint's name.
- **Mixing.** At every tick, each joint of an edition is at the show's own position plus the offsets
  of the cues that are playing, or is parked if it's left out. An edition passes its preview exactly
  when it's safe, no cue runs past the end, and the figure has every joint that its gestures move.
  Copying the result into the preview's reply, or into a release, is only tested.
- **Pinned cues.** Each key of a pinned cue's gesture is added in at the pinned tick plus the key's
  own, whatever the other gestures are. A joint whose cues are all pinned moves just as before when
  any other gesture is adjusted.
- **Bridges.** A joint that plays the old track, the bridge that's under its name in the stage's
  reply, and the new track is safe at every tick. One that both editions leave out stays parked on
  the bridge. The same saved switch and releases always give the same bridge, so a change of limits
  never reshapes the one that the operator already has.
- **Eased bridges** are as safe as any other. In the stage's reply, one has the positions that the
  formula gives, never turns back and never goes past its end. The check of an `ease` passes exactly
  when that motion is safe.
- **Moments.** The search finds every tick from which a safe bridge of under 30,000 ticks could join
  the new track, and the shortest bridge from each. Filtering by `max_bridge` is only tested.
- **Keeping time.** Two releases count as in step exactly when they have one soundtrack and length.
  A bridge that's worked out in step, even or eased, joins the new track at the tick that the
  soundtrack has reached. Any other joins it at tick 0.
- **Halts.** A change of limits halts the figure exactly when what's on its stage breaks them, or it
  was halted already, and leaves other figures alone. Reading the new limits from the request is
  only tested.
- **Revisions.** The check of a change to a joint passes it exactly when it names the current
  revision or only restricts. Without that revision, a change never lets the joint do anything that
  it couldn't do before. Revisions start at 1, and no route changes a joint without adding 1. That
  the route makes the check, with the revision from the request, is only tested.
- **The stage.** No route leaves a stage telling a figure to break its current limits. That proof
  starts from an empty server, so the rule is also checked on every change, and a change that breaks
  it isn't saved. No route changes a figure's parked pose without changing its stage's version.
- **What's due** is the supervisor's first choice that isn't suspended, or else `"parked"`. A plan
  has what's due at every second of its period, in order, and starts a new stretch only where that
  or its season changes. `without` takes just that joint out of service. Giving the plan the stored
  limits, and copying it into the reply, are only tested.
- **Following.** Apart from a supervisor's own switch, a switch begins only when no hold stands, and
  only to what's due at that moment. `follow` answers without switching only if what's due is on
  stage already. Unless it's in step, it chooses to leave at the old track's last tick. When it
  refuses, with which error, and which moment it picks in step, are only tested.
- **Holds.** No route begins a switch while a technician's hold stands, lets anyone place or lift a
  hold without its job, or lets a technician place any but their own. The hold that `resume` picks is
  the caller's, or that of the person whom they name, and it picks one whenever there is one. It picks
  an unnamed hold only for a caller who names nobody and has none. That it then lifts just that one,
  that nothing else lifts any, and that every report and every switch by hand places one under the
  right name, are only tested.
- **Retries.** None of the stage's routes that write answers with a reply that was kept from an
  earlier request. That the retry gets `already_done`, and changes nothing, is only tested.
- **Calendars.** No route saves one under anything but its next revision, or deletes a release that
  a season names. A season can name only its figure's releases: it's proved that each is looked up,
  but the lookup itself is only tested.
- **Jobs and drafts.** No route edits a release, or lets anyone but a technician change limits, an
  animator change drafts, a supervisor publish or set a calendar, a supervisor or an operator begin a
  switch, or an admin give out jobs. None saves a draft under a revision that has been used, or
  deletes a gesture that a show uses.
- **Saved drafts.** Trimming a gesture or a show as it's read from the disk doesn't change it. That it
  saves memory is only tested.

A saved switch is proved safe, but not to be the one that was asked for. So it's only tested that a
supervisor's switch has the release, the `leave_at` and the `ease` that they sent, and that a switch
or a list of moments that should be in step is worked out that way.

The proofs take the store's and the server library's word for what they do, and the staff's word for
where a figure is. They're about calls that return, so they don't rule out a panic or a request that
runs out of time. Those about a reply stop at its record: passing in the names from the URL, and
writing the JSON, are only tested.

### Only tested
- **The details of replies** are only tested. Those are each violation, fingerprints, pages of lists,
  how times are read and written, and the status, ids, holds and names in a stage's reply.
- **Some refusals** are only tested: that each route which takes a revision or a version refuses a
  stale one, and that each route refuses a query's unknown names.
- **Accounts** are only tested, including signing in, removing people and replacing the admin.
- **Races and failures** are only tested. Acknowledged changes, such as a switch and its bridge, have
  to survive restarts, crashes and disk faults, and a change of limits that gets 507 has to have no
  effect.
- **Old data** is only tested, with folders from before revisions of joints, calendars, eased bridges
  and named holds.
- **Nothing about memory or speed is proved.** The scripts below test them, and the size of bridge that
  fits in a full server was measured by hand.

src/controller.tests plays every tick of two figures and three shows through random days of edits, and
works out for itself which switches, suspensions, halts, holds and plans there should be. The scripts
in test/ run the built server.

| Script | What it tries |
|-|-|
| readme.py | The example above |
| largest.py | The largest figure, gesture, show, bridge and calendar |
| stage_when_full.py | Each step of a stage, once a supervisor has filled memory |
| stage_when_admin_filled.py | Parking and holding a figure, once the admin has filled memory |
| restart_full_of_gestures.py | A restart when memory is full of large gestures |
| restart_full_of_each_row.py | A restart when it's full of each kind of row, in many shapes |
| restart_after_deletions.py | A restart after many small gestures were replaced by large ones |

### Not checked
A change of a person's jobs, or one that only restricts a joint, needs no revision, so the later of two
wins (NOTES.md, rule 6).
