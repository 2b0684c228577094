// Opens the stored data as the server starts.
import serving
import server/saved_state { OpenStore }
import ./state { database, State }

// This is well short of full, since serving takes some memory too.
const reload_percent = 60

// Replaying the journal leaves gaps in memory where rows were deleted, and those count as in use.
// So if memory is getting short, this rewrites the journal with just today's rows, and reads that.
pub fn open_store() -> OpenStore<State> {
  replayed = database.open()
  if not serving.lasts_past(reload_percent, 0) { return replayed }
  with saved_state.Store = take replayed {
    // A full disk mustn't keep the server from starting.
    database.erase_removed_data() catch e { Log.line("couldn't rewrite the journal: {e}") }
    database.close()
  }

  database.open()
}
