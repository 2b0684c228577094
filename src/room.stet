// The whole policy on what's saved when memory is short. Its aim is that a stage can always be
// worked. The store refuses new data once memory is 75% full, and has a reserve of about 2% beyond
// that. Each kind of write has its function here:
//
// - `write_addition` is refused at 75%, or at 70% if it's the admin's.
// - `write_draft` is the same, except that anyone's new draft is refused at 70%.
// - `write_urgent` may use the reserve.
// - `write_step` may use the reserve if it moves the stage on.
//
// Deletions, and the admin's new people, use `database.write` itself.
import error
import serving
import server/http { Request, Response, SignedIn }
import server/saved_state { Author, Edit, Tx }
import server/slots
import ./revisions { Replaces }
import ./state { admin_role, database, State }

const short_percent = 70

fn is_short() -> Bool { serving.lasts_past(short_percent, 0) }

// The same as the store's own refusal.
fn no_room() -> error.Error {
  error.new_with_cause(507, "memory is short, so nothing was saved", :no_memory, code: "memory")
}

// The store lets the admin's changes into its reserve, so this has to keep them out.
fn is_admin(caller: SignedIn<Text>) -> Bool { caller.role >= admin_role }

pub inline fn write_addition(
  request: Request,
  caller: SignedIn<Text>,
  change: Edit<State, Response>,
) -> Response {
  if not is_admin(caller) { return database.write(request, caller, change) }

  // A change can't measure memory. These take turns, so that two can't count on the same room.
  slots.run_when_free(
    "admin",
    () => 1,
    30s,
    () => run_and_save_if(not is_short(), request, caller, change),
  ) else fail error.unavailable("the admin's other changes are taking too long")
}

// New drafts stop early, while there's still room to read a large one and to refuse it cleanly.
// Those that are there can still be edited.
pub inline fn write_draft(
  request: Request,
  caller: SignedIn<Text>,
  replaces: Replaces,
  change: Edit<State, Response>,
) -> Response {
  if replaces.is_for_new() and not is_admin(caller) {
    run_and_save_if(not is_short(), request, caller, change)
  } else {
    write_addition(request, caller, change)
  }
}

// The change runs even with no room, so that a wrong request gets its own error and not 507. A
// retry gets its first reply, too.
inline fn run_and_save_if(
  has_room: Bool,
  request: Request,
  caller: SignedIn<Text>,
  change: Edit<State, Response>,
) -> Response {
  database.write(request, caller, (state, tx) => {
    response = change(edit state, edit tx)
    if not has_room { fail no_room() }
    response
  })
}

// This is for a small change that mustn't wait for room, such as a new limit or a job taken away.
pub inline fn write_urgent(
  request: Request,
  caller: any Author,
  change: Edit<State, Response>,
) -> Response {
  database.write(request, caller, (state, tx) => {
    tx.allow_when_full()
    change(edit state, edit tx)
  })
}

// Makes a step's change, and then its reply. `step` returns whether it moved the stage on, and one
// that didn't is a poll.
pub inline fn write_step(
  request: Request,
  caller: SignedIn<Text>,
  step: Edit<State, Bool>,
  reply: Edit<State, Response>,
) -> Response {
  poll_refusal = refusal_of_key(request, caller)
  database.write(
    request,
    caller,
    (state, tx) => run_step(edit state, edit tx, step, reply, poll_refusal),
  ) catch refusal {
    if refusal.cause is not :no_memory or not refusal.had_no_effect() { fail refusal }

    // A full store takes no more keys from someone who has many, so the stage moves on without one.
    database.change(caller, (state, tx) => run_step(edit state, edit tx, step, reply, refusal))
  }
}

// The reserve is for moving a stage on, and not for the idempotency keys of a controller's polls.
inline fn run_step(
  edit state: State,
  edit tx: Tx,
  step: Edit<State, Bool>,
  reply: Edit<State, Response>,
  poll_refusal: error.Error?,
) -> Response {
  if step(edit state, edit tx) {
    tx.allow_when_full()
  } else if poll_refusal is some(refusal) {
    fail refusal
  }

  reply(edit state, edit tx)
}

// A key is data too. Returns none if there's room for it, or if that's left to the store.
fn refusal_of_key(request: Request, caller: SignedIn<Text>) -> error.Error? {
  has_key = request.header("idempotency-key") is not none
  if has_key and is_admin(caller) and is_short() { no_room() } else { none }
}
