// Who may do what. Everyone who's signed in may read everything, and each write takes one job.
import error
import server/saved_state { Tx }
import ./state { Job, State }

// Call this inside the change, so that a job that was just taken away no longer counts.
pub fn require_job(state: State, tx: Tx, job: Job) {
  claim succeeds == state.has_job(tx.user_id, job)

  if not state.has_job(tx.user_id, job) {
    fail error.forbidden("that's the {job}'s job", code: "not_your_job")
  }
}
