// Each project's stored kill matrix, and its open runs. The tables are private, so other modules
// need a Grant to reach a matrix's rows.
//
// This file has the tables, and the lookups that every part uses. Each job has a part of its own.
part matrices/adding, matrices/adding_proofs
part matrices/loading, matrices/loading_proofs
part matrices/bytes, matrices/bytes_proofs
part matrices/runs, matrices/comparison
part matrices/discarding
part matrices/rules
part matrices/terms, matrices/change_terms

import bitset { BitSet }
import error
import json { Json }
import server/saved_state { Tx }
import server/store
import ./access { Grant }
import ./dominators { KillSet }
import ./recent_kills { RecentKills, without }
import ./selection { Operator, Tally }

pub type MutantName = Text where 1 <= it.size <= 500
pub type OperatorName = Text where 1 <= it.size <= 200
pub type TestName = Text where 1 <= it.size <= 1_000

// A matrix's id, and a name in it.
pub type MutantKey = (Text, MutantName)
type TestKey = (Text, TestName)

// What a build found about one mutant. If it survived, `killed_by` is empty.
pub data KillRow is Json { mutant: MutantName, operator: OperatorName, killed_by: List<TestName> }

// A matrix's tests are numbered from 0, so that their long names are stored only once. A stored
// mutant's are in ascending order, and it may have more kills in `recent`.
data Mutant { operator: OperatorName, killed_by: List<u32> }

// `revision` counts the uploads that have changed the matrix. A run that replaces a matrix goes on
// from that one's.
data Header { revision: Size = 0, kills: Size = 0, operators: List<OperatorName> = [] }

pub type Matrices {
  // These keys begin with a matrix's id.
  headers: store.Table<Text, Header> = store.Table(),
  tests: store.Table<TestKey, u32> = store.Table(),
  mutants: store.Table<MutantKey, Mutant> = store.Table(),
  recent: RecentKills = RecentKills(),

  // The matrices that are no longer used but may still have rows, and since when.
  discarded: store.Table<Text, Moment> = store.Table(),

  // Each matrix's bytes, where they've been counted since the server started.
  counted: store.Table<Text, Int, store.Unsaved> = store.Table(),

  // The matrices that began as runs, until they're discarded.
  runs: store.Table<Text, Run> = store.Table(),

  // The ids of each project's open runs, oldest first.
  open: store.Table<Text, List<Text>> = store.Table(),

  // Each project's most recently finished run.
  finished: store.Table<Text, Finished> = store.Table(),
}

pub Matrices is store.Tables

pub fn Matrices.new() -> Matrices { Matrices {} }

// The id of the matrix that the project's answers come from.
pub fn Matrices.matrix_of(self, project: Str) -> Text {
  @finished.get(project)?.matrix else project
}

// The project's matrix, and then its open runs.
pub fn Matrices.matrices_of(self, project: Str) -> List<Text> {
  [@matrix_of(project)] + @open_runs(project)
}

// A matrix that didn't come from a run has its project's id.
pub fn Matrices.project_of(self, matrix: Str) -> Text { @runs.get(matrix)?.project else matrix }

// Whether a new project or run could have this id, and start out empty.
pub fn Matrices.is_unused(self, id: Str) -> Bool {
  not (@is_discarded(id) or @runs.has(id) or @open.has(id) or @finished.has(id))
    and not @headers.has(id)
    and @tests.count_under(id) == 0
    and @mutants.count_under(id) == 0
    and not @recent.has_any(id)
}

// A matrix has no header until its first row is stored.
fn Matrices.header(self, matrix: Str) -> Header { @headers.get(matrix) else Header {} }

pub fn Matrices.revision(self, grant: Grant) -> Size { @revision_of(grant.project) }

pub fn Matrices.revision_of(self, project: Str) -> Size { @revision_in(@matrix_of(project)) }

fn Matrices.revision_in(self, matrix: Str) -> Size {
  @headers.read(matrix, header => header.revision) else 0
}

pub data Summary is Json { revision: Int, mutants: Int, operators: Int, tests: Int, kills: Int }

pub fn Matrices.summary(self, grant: Grant) -> Summary { @summary_in(@matrix_of(grant.project)) }

fn Matrices.summary_in(self, matrix: Str) -> Summary {
  header = @header(matrix)
  Summary {
    revision: header.revision,
    mutants: @mutants.count_under(matrix),
    operators: header.operators.size,
    tests: @tests.count_under(matrix),
    kills: header.kills,
  }
}

// The mutant with all of its kills, given its own row.
fn Matrices.with_recent(self, key: MutantKey, take mutant: Mutant) -> Mutant {
  claim result.operator == (old mutant).operator
  claim result.killed_by == (old mutant).killed_by + @recent.of(key)

  mutant.killed_by.append(@recent.get(key))
  mutant
}
