# Reviews

## 2027-01-09, after eased bridges (74d7440)
**No bug was found.** Everything below was tried on the built server.

### What was tried
- A separate model in exact fractions, over 400 random figures and 36,000 steps, with 92 kills and
  restarts. It agreed on previews, violations, tracks, even and eased bridges, halts, holds, plans
  and `follow`.
- Odd `ease`, `leave_at`, limits, times, cues and people's names, null and repeated fields, paging
  while deleting, another figure's release, and README.md's scripts.
- A stranger and each job on the stage's routes and on a sample of the others, a switch repeated
  across a restart, replacing the admin, and 200 races of two eased switches with a lower limit.
- The largest mix and bridges, full memory, a second server on the same data, and a journal cut short.

### For the owner to decide
README.md or NOTES.md names each of these gaps, but they could hurt someone. The worst is first.
1. **Should a technician's hold stop a supervisor too?** A technician reports the parrot parked, and
   has their hands in it. A supervisor's switch to the full show gets 200, and once it's confirmed
   the stage is `playing`, with the `technician` hold still listed. A hold refuses only `follow`.
2. **Should each technician have their own hold?** Two technicians each report the parrot parked,
   and one of them sends `resume`. No hold is left, and the next `follow` starts the show, while the
   other may still be at work.
3. **Should taking a joint out of service work even when memory is full?** With `STET_MEMORY=600M`
   filled by releases, and a switch of 64 joints and 28,571 ticks under way, `{"in_service":false}`
   for a joint that stays parked got 507, and reading the stage got 503. It went through once the
   switch was confirmed, and changes that halted a figure went through at once. NOTES.md warns of
   a refused change of limits only for a full disk.
4. **May one figure's `follow` hold up every technician?** Behind 96 suspended releases of the
   largest size, it kept another figure's `{"in_service":false}` waiting for 1.9 s, and behind 240
   for 4.8 s. Behind 320 it got 422 `over_cpu`, where README.md expects that at some 500: a `follow`
   that begins a switch took about 20 ms for each, and not 9. It takes gigabytes of releases to get
   there, so I don't count it as a bug.

### Also seen
- A removed person's name counts as unused. Restarting with it as `ADMIN_NAME` replaces the admin.
- A journal that's cut short after a clean stop is refused. One that's cut short after a kill opens
  without the changes that were cut off, and only the log says so. That's how the store starts.
