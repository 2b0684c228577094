# Seasonal shows for moving figures

An HTTP service that releases animatronic performances. Technicians set each figure's limits, and
animators draft shows from shared gestures. The service adds the layers together, finds violations,
and plans safe switches. A supervisor publishes the tracks, and an operator (a person, or the
figure's controller) plays them. NOTES.md has the open questions.

## Running it

    stet build
    ADMIN_NAME=root ADMIN_PASSWORD='a long password' tmp/main

It listens on `HOST` and `PORT` (127.0.0.1:8080), and keeps its data in `DATA` (data/). All of the
data is also held in memory, where the largest possible release takes 15 MB, so delete old releases.

## A first show

```sh
api() { curl -s -X "$1" "127.0.0.1:8080$2" -H "Authorization: Bearer $TOKEN" ${3:+--json} ${3:+"$3"}; echo; }
field() { python3 -c "import json, sys; print(json.load(sys.stdin)['$1'])"; }
TOKEN=$(curl -s 127.0.0.1:8080/login --json '{"name":"root","password":"a long password"}' | field token)
api PUT /people/root/jobs '{"jobs":["technician","animator","supervisor","operator"]}'

api POST /figures '{"name":"parrot","joints":[
  {"name":"wing","min":0,"max":90,"max_speed":10,"park":0},
  {"name":"neck","min":-40,"max":40,"max_speed":5,"park":0}]}'
api PUT /gestures/wave '{"offsets":{"wing":[
  {"tick":0,"position":0},{"tick":2,"position":16},{"tick":4,"position":0}]}}'
api PUT /shows/greeting '{"figure":"parrot","soundtrack":"hello","ticks":12,
  "positions":{"neck":[{"tick":0,"position":10},{"tick":4,"position":30},{"tick":9,"position":10}]},
  "layers":{"everyday":[{"gesture":"wave","start":{"pinned":1}}],
            "halloween":[{"gesture":"wave","start":{"after":6}}]}}'

# Look at the everyday edition, publish it, and start it.
api POST /shows/greeting/preview '{"layers":["everyday"]}'
FULL=$(api POST /shows/greeting/releases '{"layers":["everyday"]}' | field id)
api POST /figures/parrot/stage/switch '{"version":1,"to":"'$FULL'"}'
api POST /figures/parrot/stage/switched '{"version":2}'

# Switch to a Halloween edition that doesn't use the neck, and take the neck out of service.
REDUCED=$(api POST /shows/greeting/releases '{"layers":["everyday","halloween"],"without":["neck"]}' | field id)
api GET "/figures/parrot/moments?to=$REDUCED&max_bridge=1"
api POST /figures/parrot/stage/switch '{"version":3,"to":"'$REDUCED'","leave_at":4}'
api POST /figures/parrot/stage/switched '{"version":4}'
api PATCH /figures/parrot/joints/neck '{"in_service":false}'
api GET /figures/parrot/releases/$REDUCED/track
api GET /figures/parrot/releases/$FULL/track   # It's suspended, since it moves the neck.
```

## How it works
- **Units.** Time is in ticks, at whatever rate the controller plays them. Positions are whole
  numbers, and `max_speed` is the most that a joint may move in one tick. Shows loop.
- **Drafts.** A joint moves in a straight line between keys, and holds still outside them. With no
  keys, it rests at `park`. A gesture's `offsets` are added on top. A cue is `pinned` to a tick, or
  starts some ticks `after` the previous cue in its layer ends (or after the show starts).
- **Editions.** An edition names the `layers` to play, and any joints to go `without`. Its preview
  lists `violations` (the first 20 runs of each fault for each joint), cues that `overruns` the
  show, and `missing_joints`. It can be published only if there are none. Pass the preview's
  `fingerprint` to be sure of publishing the motion that you saw.
- **Releases** never change. One is `suspended`, and its track is withheld, for as long as it
  doesn't obey the figure's current limits.
- **The stage** is `parked`, `playing`, `switching` or `halted`. To switch, the operator plays the
  old track through `leave_at`, then the `bridge`, then the new track from `enter_at`, and confirms.
  Two releases with the same soundtrack and length switch `in_step`, so the sound plays on. Any
  other starts `from_the_top`. `"parked"` stands for a track of one tick, in place of a release's id.
- **Halts.** If a technician's change makes what's on stage unsafe, the figure is `halted` until a
  technician has parked it. The operator only learns that by reading the stage, so this is no
  emergency stop.

## Routes
Anyone who's signed in may read all but the people. Errors are `{"error": code, "message": text}`.
Lists take `limit`, and `from`, which is the last page's `next`.

| Route | Who | Input |
|-|-|-|
| `POST /login` | anyone | `name`, `password`. It returns a bearer `token` |
| `POST /logout`, `POST /password` | signed in | For the second, `old_password` and `password` |
| `POST /people` | admin | `name`, `password`, `jobs` |
| `GET`, `DELETE /people/:name`, `PUT /people/:name/jobs` | admin | For the last, `jobs` |
| `POST /figures` | technician | `name`, `joints` |
| `PATCH /figures/:figure/joints/:joint` | technician | Any of `min`, `max`, `max_speed`, `park`, `in_service` |
| `PUT`, `DELETE /gestures/:name` and `/shows/:name` | animator | `?revision=`, the one that's replaced, unless it's new |
| `GET /figures`, `/gestures`, `/shows`, and each with `/:name` | signed in | |
| `POST /shows/:name/preview` | signed in | `layers`, and optionally `without` |
| `POST /shows/:name/releases` | supervisor | The same, and optionally `fingerprint` |
| `GET /figures/:figure/releases`, with `/:id` or `/:id/track` | signed in | |
| `DELETE /figures/:figure/releases/:id` | supervisor | |
| `GET /figures/:figure/stage` | signed in | |
| `GET /figures/:figure/moments` | signed in | `?to=`, and optionally `max_bridge`. It lists the shortest bridge from each tick |
| `POST /figures/:figure/stage/switch` | supervisor | The stage's `version`, `to`, and optionally `leave_at`. Without that, it takes the shortest bridge |
| `POST /figures/:figure/stage/switched` | operator | The stage's `version` |
| `POST /figures/:figure/stage/parked` | technician | The stage's `version` |

Names are 1 to 64 lower-case letters, digits, `-` or `_`, and positions are within ±1,000,000. A
figure has up to 64 joints, a gesture 3,000 ticks, and a show 30,000 ticks, 64 layers and 1,000
cues. A bridge is under 30,000 ticks, and a draft's JSON is at most 8 MiB.

## What makes sure of it
**Proved**
- The check of a track passes it exactly when every joint is within its travel and speed limits at
  every tick, including where it loops, and every joint that's out of service is parked.
- A release's track can only be read through that check, which runs on every read. It also requires
  each joint that the edition leaves out to be parked. Passing it the figure's current limits, and
  writing the reply, are only tested.
- A bridge stays within the same limits, from the tick that it leaves to the tick that it joins. So
  a joint that plays the old track, the bridge and the new track is safe at every tick. Here too,
  fetching the limits and writing the reply are only tested.
- A pinned cue is scheduled at its own tick, whatever the gestures are. That the gesture's motion is
  then mixed in at that tick is only tested.
- No route edits a release, or lets anyone but a technician change limits, an animator change
  drafts, a supervisor publish or begin a switch, or an admin give out jobs.

**Checked on every change:** what's on a figure's stage obeys its current limits, or nothing is saved.

**Only tested:** interpolation and mixing; the details of each violation; that the search finds the
shortest bridge and misses no moment; that stale edits are refused; sign-in; and that acknowledged
changes survive crashes and disk faults. One test plays every tick of the stage through random days
of edits, and test/largest.py runs the largest inputs through the built server.
