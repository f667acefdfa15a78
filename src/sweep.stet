// Sweeps discarded matrices away, a little at a time. state_deleting.stet gives the stages.
//
// This is a task of main's, and not a job. When memory is nearly full, the runtime stops any of the
// server's own tasks that needs over 64 KB, and removing a single row or project can take more.
import tasks
import server/http
import server/rules
import server/store
import ./server_memory
import ./state { database }

// Goes on until the server stops.
pub fn run() {
  while store.on_sync.wait_until(forever, () => not database.state().is_swept()) {
    if tasks.is_canceled() or http.is_stopping() { return }

    // Nothing limits this task's memory, so it takes less when there's little left.
    rows = if server_memory.is_full() { 100 } else { 2_000 }
    database.change(rules.no_caller(), (state, tx) => state.sweep(edit tx, rows)) catch e {
      Log.line("deleted rows couldn't be removed yet: {e}")
      _ = tasks.sleep(1s)
    }
  }
}
