// Sweeps discarded matrices away, a little at a time, and has a member's requests wait if they get
// too far ahead of that. state_deleting.stet gives the stages of deleting.
//
// This is a task of main's, and not a job. When memory is nearly full, the runtime stops any of the
// server's own tasks that needs over 64 KB, and removing a single row or project can take more.
import error
import tasks
import server/http { SignedIn }
import server/rules
import server/store
import ./access
import ./quota
import ./server_memory
import ./state { database, State }

// Goes on until the server stops.
pub fn run() {
  while store.on_sync.wait_until(forever, () => not database.state().is_swept()) {
    if tasks.is_canceled() or http.is_stopping() { return }

    // Nothing limits this task's memory, so it takes less when there's little left.
    rows = if server_memory.is_full() { 100 } else { 2_000 }
    database.change(rules.no_caller(), (state, tx) => state.sweep(edit tx, rows)) catch e {
      Log.line("deleted rows couldn't be removed yet: {e}")
      _ = tasks.sleep(1s)
    }
  }
}

// A discarded matrix's bytes are free at once, but its rows take memory until they're swept.
// Uploads could outrun that, so they wait while their owner's rows, old and new, are over the
// quota.
pub fn wait_to_add_rows(caller: SignedIn<Text>, id: Str, run: Str?) {
  owner = owner_of(caller, id, run) else return
  wait_while(() => is_crowded(database.state(), owner))
}

fn is_crowded(state: State, member: Str) -> Bool {
  unswept = state.unswept.sum_by(it => it.owner, member)
  unswept > 0 and unswept + quota.usage(state, member, quota.limit()).bytes > quota.limit()
}

// It's more matrices than a member can have in use at once.
const max_unswept = 1_000

// Even an empty matrix takes memory until it's swept, so a new project waits while the member has
// many of those.
pub fn wait_to_add_project(member: Str) {
  wait_while(() => database.state().unswept.count_by(it => it.owner, member) >= max_unswept)
}

// A run is a new matrix too, so it waits just as its owner's new project would.
pub fn wait_to_open_run(caller: SignedIn<Text>, id: Str) {
  if owner_of(caller, id, none) is some(owner) { wait_to_add_project(owner) }
}

// Returns none to an outsider, or if the run isn't open, so that the route refuses them at once.
// This is apart so that a wait doesn't hold a State, and with it the rows that are being swept.
fn owner_of(caller: SignedIn<Text>, id: Str, run: Str?) -> Text? {
  state = database.state()
  grant = access.grant(state, database.members(), caller, id) catch _ { return none }
  if run is some(run_id) and not state.matrices.is_open(grant, run_id) { return none }
  state.projects.get(id)?.owner
}

fn wait_while(is_behind: nonblocking fn() -> Bool) {
  if store.on_sync.wait_until(1m, () => not is_behind()) { return }

  refusal = error.with_client_message(
    error.unavailable("the sweep is behind", code: "still_deleting"),
    "deleted projects or runs are still being removed, so send this again later",
  )

  fail error.with_retry_after(refusal, 1s)
}
