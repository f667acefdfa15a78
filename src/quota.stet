// Each member's quota of bytes, over all the projects that they own.
import error
import json { Json }
import runtime
import settings
import server/http { SignedIn }
import server/rules
import server/store
import ./access
import ./state { database, State }

pub data Quota { bytes: Int }

// `settings.int` would take an empty value for none, and allow 1e3.
pub fn Quota.from_settings() -> Quota {
  chosen = Env.get("MEMBER_QUOTA") else {
    memory = runtime.read(:memory_limit) else (1 << 30)  // The cache makes the same guess.
    return Quota { bytes: memory / 4 }
  }

  if chosen.to_int() is some(bytes) and bytes >= 1 { return Quota { bytes } }
  fail settings.invalid("MEMBER_QUOTA", "has to be a whole number of bytes, from 1 up")
}

pub fn limit() -> Int { settings.Given<Quota>.get().bytes }

// Counts each project's bytes now, so that requests don't have to. A server that's too full to keep
// the counts still has to start, and its requests then do the counting.
pub fn count_all() {
  for id in database.state().projects.all().keys() {
    database.change(rules.no_caller(), (state, tx) => {
      tx.allow_when_full()
      state.matrices.recount(id)
    }) catch error.Error { status: 507, .. } {
      Log.line("there's no room to keep the projects' byte counts, so restart once there is")
      return
    }
  }
}

pub data ProjectUsage is Json { id: Text, name: Text, bytes: Int }
pub data Usage is Json { projects: List<ProjectUsage>, bytes: Int, quota: Int }

pub fn usage(state: State, member: Str) -> Usage {
  // It lists each of the member's projects once, and nobody else's, with the bytes that it stores.
  claim result.projects.all_distinct(it => it.id)
  claim every id: Text {
    (any it in result.projects { it.id == id }) == (state.projects.row(id)?.owner == member)
  }

  claim if state.is_valid() {
    every it in result.projects { it.bytes == state.matrices.bytes_stored(it.id) }
  }

  claim result.bytes == result.projects.sum(it => it.bytes)

  owned = state.projects.all_with_key(it => it.owner, member).to_list()
  projects = owned.map(((id, project)) => {
    ProjectUsage { id, name: project.name, bytes: state.matrices.bytes_of(id) }
  })

  Usage { projects, bytes: projects.sum(it => it.bytes), quota: limit() }
}

// Whether a change has added bytes to the project, and left its owner over the quota.
pub fn is_passed(before: State, after: State, id: Str) -> Bool {
  after.matrices.bytes_of(id) > before.matrices.bytes_of(id)
    and after.projects.get(id) is some(project)
    and usage(after, project.owner).bytes > limit()
}

pub fn check(before: State, after: State, id: Str) {
  if is_passed(before, after, id) {
    fail error.conflict(
      "this upload would take the project's owner over their quota of {limit()} bytes",
      code: "member_quota",
    )
  }
}

// A deleted project's bytes are free at once, but its rows take memory until they're swept. Uploads
// could outrun that, so they wait while their owner's rows, old and new, are over the quota.
pub fn wait_for_sweep(caller: SignedIn<Text>, id: Str) {
  state = database.state()

  // The upload itself refuses an outsider.
  _ = access.grant(state, database.members(), caller, id) catch _ { return }
  project = state.projects.get(id) else panic("it was granted")
  if store.on_sync.wait_until(1m, () => not is_crowded(database.state(), project.owner)) { return }

  fail error.with_client_message(
    error.unavailable("the sweep is behind", code: "still_deleting"),
    "deleted projects are still being removed, so send this again later",
  )
}

fn is_crowded(state: State, member: Str) -> Bool {
  unswept = state.leftovers.sum_by(it => it.owner, member)
  unswept > 0 and unswept + usage(state, member).bytes > limit()
}
