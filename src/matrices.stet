// Each project's stored kill matrix, and its open runs. The tables are private, so other modules
// need a Grant to reach a matrix's rows.
part matrices/adding
part matrices/adding_proofs
part matrices/bytes
part matrices/bytes_proofs
part matrices/comparison
part matrices/discarding
part matrices/loading
part matrices/loading_proofs
part matrices/proofs
part matrices/rules
part matrices/runs

import bitset { BitSet }
import error
import json { Json }
import server/saved_state { Tx }
import server/store
import ./access { Grant }
import ./dominators { KillSet }
import ./recent_kills { MutantKey, RecentKills, without }
import ./selection { Operator, Tally }

pub type MutantName = Text where 1 <= it.size <= 500
pub type OperatorName = Text where 1 <= it.size <= 200
pub type TestName = Text where 1 <= it.size <= 1_000

// What one run found about one mutant. If it survived, `killed_by` is empty.
pub data KillRow is Json { mutant: MutantName, operator: OperatorName, killed_by: List<TestName> }

// A matrix's tests are numbered from 0, so that their long names are stored only once. A stored
// mutant's are in ascending order, and it may have more kills in `recent`.
data Mutant { operator: OperatorName, killed_by: List<u32> }

// `revision` counts the uploads that have changed the matrix. A run that replaces a matrix goes on
// from that one's.
data Header { revision: Size = 0, kills: Size = 0, operators: List<OperatorName> = [] }

pub type Matrices {
  // These keys begin with a matrix's id.
  headers: store.Table<Text, Header> = store.Table(),
  tests: store.Table<(Text, TestName), u32> = store.Table(),
  mutants: store.Table<(Text, MutantName), Mutant> = store.Table(),
  recent: RecentKills = RecentKills(),

  // The matrices that are no longer used but may still have rows, and since when.
  discarded: store.Table<Text, Moment> = store.Table(),

  // Each matrix's bytes, where they've been counted since the server started.
  counted: store.Table<Text, Int, store.Unsaved> = store.Table(),

  // The matrices that began as runs, until they're discarded.
  runs: store.Table<Text, Run> = store.Table(),

  // The ids of each project's open runs, oldest first.
  open: store.Table<Text, List<Text>> = store.Table(),

  // Each project's most recently finished run.
  finished: store.Table<Text, Finished> = store.Table(),
}

pub Matrices is store.Tables

pub fn Matrices.new() -> Matrices { Matrices {} }

// The id of the matrix that the project's answers come from.
pub fn Matrices.matrix_of(self, project: Str) -> Text {
  @finished.get(project)?.matrix else project
}

// A matrix has no header until its first row is stored.
fn Matrices.header(self, matrix: Str) -> Header { @headers.get(matrix) else Header {} }

pub fn Matrices.revision(self, grant: Grant) -> Size { @revision_of(grant.project) }

// A matrix in the spec's words. This is none if it has no such mutant.
pub spec fn Matrices.operator_of(self, matrix: Text, mutant: MutantName) -> OperatorName? {
  @mutants.row((matrix, mutant))?.operator
}

pub spec fn Matrices.kills(self, matrix: Text, test: TestName, mutant: MutantName) -> Bool {
  @tests.row((matrix, test)) is some(number) and @stored((matrix, mutant)).has(number)
}

pub spec fn Matrices.is_killed(self, matrix: Text, mutant: MutantName) -> Bool {
  any test: TestName { @kills(matrix, test, mutant) }
}

// One mutant subsumes another if it's killed, and every test that kills it kills the other too.
pub spec fn Matrices.subsumes(self, matrix: Text, mutant: MutantName, other: MutantName) -> Bool {
  @is_killed(matrix, mutant) and every test: TestName {
    if @kills(matrix, test, mutant) { @kills(matrix, test, other) }
  }
}

pub spec fn Matrices.has_same_kill_set(
  self,
  matrix: Text,
  mutant: MutantName,
  other: MutantName,
) -> Bool {
  every test: TestName { @kills(matrix, test, mutant) == @kills(matrix, test, other) }
}

pub spec fn Matrices.mutants_of(self, matrix: Text) -> [MutantName] {
  opaque

  claim result.all_distinct(name => name)
  claim every name: MutantName { result.has(name) == (@operator_of(matrix, name) is not none) }

  @mutants.entries().filter(entry => entry.0.0 == matrix).map(entry => entry.0.1)
}

// Those of the mutants that have one of these operators.
pub spec fn Matrices.made_by(
  self,
  matrix: Text,
  mutants: [MutantName],
  operators: [Text],
) -> [MutantName] {
  mutants.filter(name => @operator_of(matrix, name) is some(it) and operators.has(it))
}

pub spec fn Matrices.count_killed(self, matrix: Text, mutants: [MutantName]) -> Int {
  mutants.count(name => @is_killed(matrix, name))
}

pub data Summary is Json { revision: Int, mutants: Int, operators: Int, tests: Int, kills: Int }

pub fn Matrices.summary(self, grant: Grant) -> Summary { @summary_in(@matrix_of(grant.project)) }

fn Matrices.summary_in(self, matrix: Str) -> Summary {
  header = @header(matrix)
  Summary {
    revision: header.revision,
    mutants: @mutants.count_under(matrix),
    operators: header.operators.size,
    tests: @tests.count_under(matrix),
    kills: header.kills,
  }
}

// The mutant with all of its kills, given its own row.
fn Matrices.with_recent(self, key: MutantKey, take mutant: Mutant) -> Mutant {
  claim result.operator == (old mutant).operator
  claim result.killed_by == (old mutant).killed_by + @recent.of(key)

  mutant.killed_by.append(@recent.get(key))
  mutant
}

// Whether the matrix has lost no mutant or kill, and has the same rows unless its revision has gone
// up.
pub spec fn Matrices.extends(self, before: Matrices, matrix: Text) -> Bool {
  @revision_in(matrix) >= before.revision_in(matrix) and every mutant: MutantName {
    is_same_revision = @revision_in(matrix) == before.revision_in(matrix)
    was = before.operator_of(matrix, mutant)
    (@operator_of(matrix, mutant) == was or was is none and not is_same_revision)
      and every test: TestName {
        @kills(matrix, test, mutant) == before.kills(matrix, test, mutant)
          or @kills(matrix, test, mutant) and not is_same_revision
      }
  }
}

// So what's true of each change is true of any number of them.
pub proof fn extending_adds_up(first: Matrices, second: Matrices, third: Matrices, matrix: Text) {
  claim if second.extends(first, matrix) and third.extends(second, matrix) {
    third.extends(first, matrix)
  }
}

// Whether the matrix has exactly the mutants, operators and kills that `other` has in `stored`.
pub spec fn Matrices.holds_same(self, matrix: Text, stored: Matrices, other: Text) -> Bool {
  every mutant: MutantName {
    @operator_of(matrix, mutant) == stored.operator_of(other, mutant) and every test: TestName {
      @kills(matrix, test, mutant) == stored.kills(other, test, mutant)
    }
  }
}

// What every change is proved to do to a project that it doesn't create or delete. Its matrix and
// open runs only grow, unless one of those runs takes the matrix's place, whole.
pub spec fn Matrices.follows(self, before: Matrices, project: Text) -> Bool {
  matrix = @matrix_of(project)
  (every run in @open_runs(project) {
    if before.open_runs(project).has(run) { @extends(before, run) }
  })
    and if matrix == before.matrix_of(project) {
      @extends(before, matrix)
    } else {
      before.open_runs(project).has(matrix)
        and @holds_same(matrix, before, matrix)
        and @revision_of(project) == before.revision_of(project) + 1
    }
}

pub fn Matrices.revision_of(self, project: Str) -> Size { @revision_in(@matrix_of(project)) }

fn Matrices.revision_in(self, matrix: Str) -> Size {
  @headers.read(matrix, header => header.revision) else 0
}
