// Keeps uploads that arrive together from running the server out of memory. A body takes up to 20
// times its size from when it's parsed until it's saved, so large ones take turns.
import error
import semaphore { Semaphore }
import tasks
import server/config
import server/http { Response }

// It has one permit.
pub locked port Turn = Semaphore

// The server's limit on running requests is enough for bodies up to this size.
const small_body = 64 << 10

// With a wait for the sweep before it, this still leaves a request time to save.
const longest_wait = 45s

// Runs `work`, which parses and saves a body of this size. The bodies that are waiting take memory
// too, so it's isolated. Otherwise the server would answer 500 if it was stopped for lack of that.
pub fn with_room(size: Size, work: concurrent fn() -> Response fails error.Error) -> Response {
  in_turn(size, () => tasks.isolated(work)) catch tasks.StopReport(stop) {
    if stop.reason is not :memory or stop.had_side_effect {
      fail error.outcome_unknown("the upload was stopped", :stopped, :app)
    }

    // It may fit later, unless it was alone and the stored rows leave it too little.
    if config.has_memory_for_growth(20 * size) or is_turn_taken() { fail busy() }
    fail error.new_with_cause(507, "memory is full, so nothing was saved", :no_memory)
  }
}

fn in_turn(size: Size, work: fn() -> Response fails error.Error | tasks.StopReport) -> Response {
  if size <= small_body { return work() }
  semaphore.with_permit(Turn, longest_wait, work) catch tasks.CancelReason(_) { fail busy() }
}

fn is_turn_taken() -> Bool {
  semaphore.with_permit(Turn, 0s, () => false) catch _ { true }
}

fn busy() -> error.Error {
  refusal = error.with_client_message(
    error.unavailable("there was no room for an upload", code: "busy"),
    "other uploads are being stored, so send this again later",
  )

  error.with_retry_after(refusal, 1s)
}
