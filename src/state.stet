// The stored data, and the rules that it follows. Rows are kept in memory, and each change is
// synced to a log on disk before its response is sent.
part state_deleting

import server/api_keys
import server/saved_state { Tx }
import server/store
import ./access { Grant }
import ./matrices { Matrices, RunLabel }
import ./quota

pub type ProjectName = Text where 1 <= it.size <= 200

// `owner` is a member's id.
pub data Project { owner: Text, name: ProjectName }

pub data ProjectIndexes { owner: store.Index<Text> }

pub ProjectIndexes is store.Indexes<Text, Project> {
  fn add_keys(edit self, _id: Text, project: Project) { @owner.add(project.owner) }
}

pub type State {
  pub projects: store.Table<Text, Project, store.InMemory, ProjectIndexes> = store.Table(),

  // The owners of the projects that have been deleted, but aren't discarded yet.
  deleted: store.Table<Text, Text> = store.Table(),

  pub matrices: Matrices = Matrices(),

  // The discarded matrices that a member may have to wait for, by their ids.
  pub unswept: store.Table<Text, Unswept, store.Unsaved, UnsweptIndexes> = store.Table(),
}

pub State is store.Tables

pub const database = saved_state.Database<State>.new()

// What the proofs of the answers and the quota rely on. Every change is proved to keep it true.
pub spec fn State.is_valid(self) -> Bool {
  @matrices.is_sound() and every id: Text {
    (@projects.row(id) is none or @deleted.row(id) is none)
      and (@projects.row(id) is none and @deleted.row(id) is none or @matrices.has_own_matrices(id))
  }
}

spec fn State.follows(self, before: State) -> Bool {
  every id: Text {
    if @projects.row(id) is not none and before.projects.row(id) is not none {
      @matrices.follows(before.matrices, id)
    }
  }
}

pub proof fn new_state_is_valid() { claim State {}.is_valid() }

pub fn State.add_project(edit self, id: Str, take project: Project) {
  if @deleted.has(id) or not @matrices.is_unused(id) { panic("an id is never used again") }
  @projects.insert(id, project)
}

pub fn State.open_run(edit self, grant: Grant, id: Str, label: RunLabel, now: Moment) {
  if @projects.has(id) or @deleted.has(id) { panic("an id is never used again") }
  @matrices.open_run(grant, id, label, now)
}

pub State is saved_state.Stored {
  keeps_members = true

  fn add_to_change(before: State, edit after: State, edit _tx: Tx) { after.note_unswept(before) }

  // This runs after every change, whichever route or job made it. If a rule is broken, nothing is
  // saved. Test each rule in state.tests.
  fn rules(before: State, after: State, edit tx: Tx) {
    // A new table won't compile until it's listed here.
    State { projects, deleted: _, matrices: _, unswept: _ } = after

    by_owner = projects.all_old_rows(before.projects, project => project.owner == tx.user_id)
      and projects.all_new_values(before.projects, it => it.owner, owner => owner == tx.user_id)
    tx.guard_rule("only its owner creates or deletes a project", by_owner)

    tx.guard_rule(
      "a member has at most 100 projects",
      projects.count_by(it => it.owner, tx.user_id) <= 100,
      message: "You have too many projects.",
    )

    // The matrices' own rules make a change to any of a project's rows change its revision too.
    by_insider = after.matrices.all_revised(before.matrices, id => access.is_insider(after, tx, id))
    tx.guard_rule("only its owner and its keys add to a project", by_insider)

    runs_by_insider = after.matrices.all_with_other_runs(
      before.matrices,
      id => not projects.has(id) or access.is_insider(after, tx, id),
    )
    tx.guard_rule("only its owner and its keys open or end a project's runs", runs_by_insider)

    fits = after.matrices.all_revised(
      before.matrices,
      id => not quota.is_passed(before, after, id, quota.limit()),
    )
    tx.guard_rule("no change takes a member over their quota", fits)

    after.matrices.guard_rules(before.matrices, edit tx, id => projects.has(id))

    if not tx.skips_proof {
      proved require if before.is_valid() { after.is_valid() }
      proved require if before.is_valid() { after.follows(before) }
    }
  }
}
