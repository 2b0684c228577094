# Reviews

## 2027-01-09, after eased bridges (74d7440)
**No bug was found.** Everything below was tried on the built server.

### What was tried
- A separate model in exact fractions, over 400 random figures and 36,000 steps, with 92 kills and
  restarts. It agreed on previews, violations, tracks, even and eased bridges, halts, holds, plans
  and `follow`.
- Odd `ease`, `leave_at`, limits, times, cues and people's names, null and repeated fields, paging
  while deleting, another figure's release, and README.md's scripts.
- A stranger and each job on the stage's routes and on a sample of the others, a switch repeated
  across a restart, replacing the admin, and 200 races of two eased switches with a lower limit.
- The largest mix and bridges, full memory, a second server on the same data, and a journal cut short.

### For the owner to decide
README.md or NOTES.md names each of these gaps, but they could hurt someone. The worst is first.
1. **Should a technician's hold stop a supervisor too?** A technician reports the parrot parked, and
   has their hands in it. A supervisor's switch to the full show gets 200, and once it's confirmed
   the stage is `playing`, with the `technician` hold still listed. A hold refuses only `follow`.
2. **Should each technician have their own hold?** Two technicians each report the parrot parked,
   and one of them sends `resume`. No hold is left, and the next `follow` starts the show, while the
   other may still be at work.
3. **Should taking a joint out of service work even when memory is full?** With `STET_MEMORY=600M`
   filled by releases, and a switch of 64 joints and 28,571 ticks under way, `{"in_service":false}`
   for a joint that stays parked got 507, and reading the stage got 503. It went through once the
   switch was confirmed, and changes that halted a figure went through at once. NOTES.md warns of
   a refused change of limits only for a full disk.
4. **May one figure's `follow` hold up every technician?** Behind 96 suspended releases of the
   largest size, it kept another figure's `{"in_service":false}` waiting for 1.9 s, and behind 240
   for 4.8 s. Behind 320 it got 422 `over_cpu`, where README.md expects that at some 500: a `follow`
   that begins a switch took about 20 ms for each, and not 9. It takes gigabytes of releases to get
   there, so I don't count it as a bug.

### Also seen
- A removed person's name counts as unused. Restarting with it as `ADMIN_NAME` replaces the admin.
- A journal that's cut short after a clean stop is refused. One that's cut short after a kill opens
  without the changes that were cut off, and only the log says so. That's how the store starts.

## 2027-01-09, a second look (142f2c8)
**No bug was found.** This looked where the review above didn't, again on the built server.

### What was tried
- Accounts: odd passwords, names that are awkward in a URL, sign-ins after a new password or a
  logout and a kill, a name that's given to someone new, two people with one idempotency key, and
  replacing the admin twice among 300 people.
- Input: a joint or layer that's named twice, a cue with two starts, misspelled fields, leap seconds,
  the years 0 and 9999, made-up cursors, another figure's cursor, and HEAD on a suspended track.
- Calendars: seasons that begin and end on the real clock, in another time zone, and a season that
  mixes its figure's releases with another's, which gets 422. That covers by hand the access test's
  note that no calendar PUT worked with two `releases`.
- 300 races each of two calendars with a release's deletion, a show with its gesture's deletion, and
  publishing by fingerprint with an edit of the gesture.
- 1,000 different gestures of the greatest length in one show, which mixed in 1.4 s. Behind 48 such
  previews at once, or 16 publishings, a technician waited for at most 0.3 s.
- 40 kills and stops while the largest releases were being published and deleted, and limits changed.
  No acknowledged change was lost. Also a restart and deletions with memory full, the three folders
  of older data, and a data folder that's a link, or is moved, replaced or removed while in use.

### For the owner to decide
These are in addition to the four above. The worst is first.
1. **Should a repeated confirmation say `playing` once the figure is halted?** An operator sends
   `switched` with an idempotency key, and a technician then takes the neck out of service, which
   halts the parrot. The operator's retry gets the first reply again, with 200 and `playing`, and only
   the header `x-already-done` marks it as old. README.md does say that an operator only learns of a
   halt by reading the stage, but this reply looks just like the stage.
2. **Should parking a figure work even when memory is full?** With `STET_MEMORY=600M` just filled by
   another figure's releases, a supervisor's switch of the parrot to `"parked"` got 507, and so did a
   `follow` into a closed season that had an idempotency key. Each went through 10 s later. NOTES.md
   warns of this only for the largest switches, and this one has a bridge of one tick.
3. **Should a change of limits halt a figure that could no longer be parked?** A show holds a joint
   40,000 from its parked position, and a technician lowers its `max_speed` to 1. The show is still
   safe and plays on, but a switch to `"parked"` gets 422 `no_safe_moment`, since a bridge is under
   30,000 ticks. The technician is given no warning.

### Also seen
- If the data folder is swapped for a copy while the server runs, the next change can still get 200.
  It's saved in the folder that was moved away, so a restart on the copy doesn't have it. Later
  changes get 503. That's how the store works, so stop the server before moving its data.
- `/healthz` goes on answering `ok` while every change gets that 503.
- An unknown name in a query is ignored, though one in a body gets 400. So a plan with `withot=neck`
  is the full plan, and `?fingerprint=` on a publishing isn't checked.
