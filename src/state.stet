// The stored data, and the rules that it follows. Rows are kept in memory, and each change is
// synced to a log on disk before its response is sent.
import server/api_keys
import server/saved_state { Tx }
import server/store
import ./access { Grant }
import ./matrices { Matrices, RunLabel }
import ./quota

pub type ProjectName = Text where 1 <= it.size <= 200

// `owner` is a member's id.
pub data Project { owner: Text, name: ProjectName }

pub data ProjectIndexes { owner: store.Index<Text> }

pub ProjectIndexes is store.Indexes<Text, Project> {
  fn add_keys(edit self, _id: Text, project: Project) { @owner.add(project.owner) }
}

// A discarded matrix whose rows are still being swept away, and what it counted.
pub data Leftover { owner: Text, bytes: Size }

pub data LeftoverIndexes { owner: store.Index<Text> }

pub LeftoverIndexes is store.Indexes<Text, Leftover> {
  fn add_keys(edit self, _id: Text, leftover: Leftover) {
    @owner.add_amount(leftover.owner, leftover.bytes)
  }
}

pub type State {
  pub projects: store.Table<Text, Project, store.InMemory, ProjectIndexes> = store.Table(),

  // The owners of the projects that have been deleted, but still have their matrices and keys.
  deleted: store.Table<Text, Text> = store.Table(),

  pub matrices: Matrices = Matrices(),
  pub leftovers: store.Table<Text, Leftover, store.Unsaved, LeftoverIndexes> = store.Table(),
}

pub State is store.Tables

pub const database = saved_state.Database<State>.new()

// What the proofs of the answers and the quota rely on. Every change is proved to keep it true.
pub spec fn State.is_valid(self) -> Bool {
  @matrices.is_sound() and every id: Text {
    (@projects.row(id) is none or @deleted.row(id) is none)
      and (@projects.row(id) is none and @deleted.row(id) is none or @matrices.has_own_matrices(id))
  }
}

spec fn State.follows(self, before: State) -> Bool {
  every id: Text {
    if @projects.row(id) is not none and before.projects.row(id) is not none {
      @matrices.follows(before.matrices, id)
    }
  }
}

pub proof fn new_state_is_valid() { claim State {}.is_valid() }

pub fn State.add_project(edit self, id: Str, take project: Project) {
  if @deleted.has(id) or not @matrices.is_unused(id) { panic("an id is never used again") }
  @projects.insert(id, project)
}

// Removes just the project's own row, which a request or a job can do even on a full server.
// `clear_deleted` does the rest.
pub fn State.delete_project(edit self, edit tx: Tx, id: Str) {
  tx.allow_when_full()
  project = @projects.get(id) else panic("there's no such project")
  @projects.remove(id)
  @deleted.put(id, project.owner)
}

// Discards a deleted project's matrices, and revokes its keys.
pub fn State.clear_deleted(edit self, edit tx: Tx, id: Str) {
  // A new table won't compile until it's listed here.
  State { projects: _, deleted: _, matrices: _, leftovers: _ } = self

  if not @deleted.has(id) { panic("it isn't deleted") }
  @deleted.remove(id)
  @matrices.remove_project(id, tx.now)
  api_keys.revoke_team_keys(edit tx, id)
}

pub fn State.open_run(edit self, grant: Grant, id: Str, label: RunLabel, now: Moment) {
  if @projects.has(id) or @deleted.has(id) { panic("an id is never used again") }
  @matrices.open_run(grant, id, label, now)
}

pub fn State.is_swept(self) -> Bool { @deleted.size() == 0 and @matrices.is_swept() }

// Clears a deleted project, or else removes up to this many rows of discarded matrices, from the
// oldest on.
pub fn State.sweep(edit self, edit tx: Tx, rows: Int) {
  tx.allow_when_full()
  if @deleted.all().limit(1).keys() is [id] { return @clear_deleted(edit tx, id) }

  var left = rows
  for id in @matrices.oldest_discarded(rows) {
    invariant @matrices.has_only_swept((old self).matrices)
    invariant if (old self).matrices.is_sound() { @matrices.is_sound() }

    if left <= 0 { return }
    left -= @matrices.sweep(id, left)
    if not @matrices.is_discarded(id) { @leftovers.remove(id) }
  }
}

// Deletes one of a removed member's projects, or returns false if none is left. The library calls
// it as that member.
pub fn State.clean_up_member(edit self, edit tx: Tx, _member_id: Str) -> Bool {
  [id] = @projects.all_with_key(it => it.owner, tx.user_id).limit(1).keys() else return false
  @delete_project(edit tx, id)
  true
}

pub State is saved_state.Stored {
  keeps_members = true

  // However a matrix is discarded, its owner's uploads may have to wait for its sweep. That
  // leaves out a project that the sweep itself clears. Either its owner has left, or the server is
  // full, and would refuse a change that adds more than it removes.
  fn add_to_change(before: State, edit after: State, edit _tx: Tx) {
    for id in after.matrices.discarded_since(before.matrices) {
      project = before.projects.get(before.matrices.project_of(id)) else continue
      bytes = Size(before.matrices.bytes_in(id))
      after.leftovers.put(id, Leftover { owner: project.owner, bytes })
    }
  }

  // This runs after every change, whichever route or job made it. If a rule is broken, nothing is
  // saved. Test each rule in state.tests.
  fn rules(before: State, after: State, edit tx: Tx) {
    // A new table won't compile until it's listed here.
    State { projects, deleted: _, matrices: _, leftovers: _ } = after

    by_owner = projects.all_old_rows(before.projects, project => project.owner == tx.user_id)
      and projects.all_new_values(before.projects, it => it.owner, owner => owner == tx.user_id)
    tx.guard_rule("only its owner creates or deletes a project", by_owner)

    tx.guard_rule(
      "a member has at most 100 projects",
      projects.count_by(it => it.owner, tx.user_id) <= 100,
      message: "You have too many projects.",
    )

    // The matrices' own rules make a change to any of a project's rows change its revision too.
    by_insider = after.matrices.all_revised(before.matrices, id => access.is_insider(after, tx, id))
    tx.guard_rule("only its owner and its keys add to a project", by_insider)

    runs_by_insider = after.matrices.all_with_other_runs(
      before.matrices,
      id => not projects.has(id) or access.is_insider(after, tx, id),
    )
    tx.guard_rule("only its owner and its keys open or end a project's runs", runs_by_insider)

    fits = after.matrices.all_revised(
      before.matrices,
      id => not quota.is_passed(before, after, id, quota.limit()),
    )
    tx.guard_rule("no change takes a member over their quota", fits)

    after.matrices.guard_rules(before.matrices, edit tx, id => projects.has(id))

    if not tx.skips_proof {
      proved require if before.is_valid() { after.is_valid() }
      proved require if before.is_valid() { after.follows(before) }
    }
  }
}
