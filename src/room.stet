// Keeps room in memory for working a stage. The store refuses new data once memory is 75% full, and
// has a reserve of about 2% beyond that.
import error
import serving
import server/http { Request, Response, SignedIn }
import server/saved_state { Edit, OpenStore }
import server/slots
import ./state { admin_role, database, State }

// The store lets the admin's changes into its reserve, so they have to stop sooner. New drafts stop
// here too, while there's still room to read a large one and to refuse it cleanly.
const short_percent = 70

// This is well short of full, since serving takes some memory too.
const reload_percent = 60

// Replaying the journal leaves gaps in memory where rows were deleted, and those count as in use.
// So if memory is getting short, this rewrites the journal with just today's rows, and reads that.
pub fn open_store() -> OpenStore<State> {
  replayed = database.open()
  if not serving.lasts_past(reload_percent, 0) { return replayed }
  with saved_state.Store = take replayed {
    // A full disk mustn't keep the server from starting.
    database.erase_removed_data() catch e { Log.line("couldn't rewrite the journal: {e}") }
    database.close()
  }

  database.open()
}

fn is_short() -> Bool { serving.lasts_past(short_percent, 0) }

// An idempotency key is data too, and the store only keeps other people's out of its reserve.
pub fn is_short_for_key(request: Request, caller: SignedIn<Text>) -> Bool {
  caller.role >= admin_role and request.header("idempotency-key") is not none and is_short()
}

// The same as the store's own refusal.
pub fn refusal() -> error.Error {
  error.new_with_cause(507, "memory is short, so nothing was saved", :no_memory, code: "memory")
}

// Use this in place of `database.write` for a change that adds data.
pub inline fn write(
  request: Request,
  caller: SignedIn<Text>,
  is_new_draft: Bool = false,
  change: Edit<State, Response>,
) -> Response {
  if caller.role < admin_role {
    return write_unless(is_new_draft and is_short(), request, caller, change)
  }

  // A change can't measure memory. These take turns, so that two can't count on the same room.
  slots.run_when_free(
    "admin",
    () => 1,
    30s,
    () => write_unless(is_short(), request, caller, change),
  ) else fail error.unavailable("the admin's other changes are taking too long")
}

// It refuses last, so that a retry gets its first reply, and a wrong request its own error.
inline fn write_unless(
  is_refused: Bool,
  request: Request,
  caller: SignedIn<Text>,
  change: Edit<State, Response>,
) -> Response {
  database.write(request, caller, (state, tx) => {
    response = change(edit state, edit tx)
    if is_refused { fail refusal() }
    response
  })
}
