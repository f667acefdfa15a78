// Each member's quota of bytes, over all the projects that they own.
import error
import json { Json }
import settings
import server/rules
import ./server_memory
import ./state { database, State }

pub data Quota { bytes: Int }

// `settings.int` would take an empty value for none, and allow 1e3.
pub fn Quota.from_settings() -> Quota {
  chosen = Env.get("MEMBER_QUOTA") else return Quota { bytes: server_memory.limit() / 4 }
  if chosen.to_int() is some(bytes) and bytes >= 1 { return Quota { bytes } }
  fail settings.invalid("MEMBER_QUOTA", "has to be a whole number of bytes, from 1 up")
}

pub fn limit() -> Int { settings.Given<Quota>.get().bytes }

// Counts each matrix's bytes now, so that requests don't have to. A server that's too full to keep
// the counts still has to start, and its requests then do the counting.
pub fn count_all() {
  for id in matrices_in_use(database.state()) {
    database.change(rules.no_caller(), (state, tx) => {
      tx.allow_when_full()
      state.matrices.recount(id)
    }) catch error.Error { status: 507, .. } {
      Log.line("there's no room to keep the projects' byte counts, so restart once there is")
      return
    }
  }
}

fn matrices_in_use(state: State) -> List<Text> {
  state.projects.all().keys().flat_map(id => state.matrices.matrices_of(id))
}

spec fn projects_of(state: State, member: Text) -> [Text] {
  opaque

  claim result.all_distinct(id => id)
  claim every id: Text { result.has(id) == (state.projects.row(id)?.owner == member) }

  state.projects.entries().filter(entry => entry.1.owner == member).map(entry => entry.0)
}

pub spec fn stored_by(state: State, member: Text) -> Int {
  projects_of(state, member).sum(id => state.matrices.bytes_stored(id))
}

spec fn is_counted(state: State) -> Bool {
  every id: Text { state.matrices.is_counted(id) }
}

pub data ProjectUsage is Json { id: Text, name: Text, bytes: Int }
pub data Usage is Json { projects: List<ProjectUsage>, bytes: Int, quota: Int }

pub fn usage(state: State, member: Str, quota: Int) -> Usage {
  // It lists each of the member's projects once, and nobody else's, with the bytes that it stores.
  claim is_permutation(result.projects.map(it => it.id), projects_of(state, member))
  claim if is_counted(state) {
    result.bytes == stored_by(state, member)
      and every it in result.projects { it.bytes == state.matrices.bytes_stored(it.id) }
  }

  ids = state.projects.all_with_key(it => it.owner, member).keys()
  prove ids.all_distinct(id => id)
  prove every id: Text { ids.has(id) == projects_of(state, member).has(id) }
  prove is_permutation(ids, projects_of(state, member))
  projects = ids.map(id => {
    project = state.projects.get(id) else panic("it's in the index")
    ProjectUsage { id, name: project.name, bytes: state.matrices.bytes_of(id) }
  })

  prove projects.map(it => it.id) == ids
  proof permutation_sum(ids, projects_of(state, member), id => state.matrices.bytes_stored(id))
  Usage { projects, bytes: projects.sum(it => it.bytes), quota }
}

// Whether a change has added bytes to the project, and left its owner over the quota.
pub fn is_passed(before: State, after: State, id: Str, quota: Int) -> Bool {
  after.matrices.bytes_of(id) > before.matrices.bytes_of(id)
    and after.projects.get(id) is some(project)
    and usage(after, project.owner, quota).bytes > quota
}

pub fn check(before: State, after: State, id: Str, quota: Int) {
  claim if is_counted(before) and is_counted(after) and after.projects.row(id) is some(project) {
    fails
      == (after.matrices.bytes_stored(id) > before.matrices.bytes_stored(id)
        and stored_by(after, project.owner) > quota)
  }

  if is_passed(before, after, id, quota) {
    fail error.conflict(
      "this upload would take the project's owner over their quota of {quota} bytes",
      code: "member_quota",
    )
  }
}
