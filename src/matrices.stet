// Each project's stored kill matrix, and its open runs. The tables are private, so other modules
// need a Grant to reach a matrix's rows.
part matrices/adding
part matrices/adding_proofs
part matrices/bytes
part matrices/bytes_proofs
part matrices/comparison
part matrices/loading
part matrices/loading_proofs
part matrices/proofs
part matrices/runs

import bitset { BitSet }
import error
import json { Json }
import server/saved_state { Tx }
import server/store
import ./access { Grant }
import ./dominators { KillSet }
import ./recent_kills { MutantKey, RecentKills, without }
import ./selection { Operator, Tally }

pub type MutantName = Text where 1 <= it.size <= 500
pub type OperatorName = Text where 1 <= it.size <= 200
pub type TestName = Text where 1 <= it.size <= 1_000

// What one run found about one mutant. If it survived, `killed_by` is empty.
pub data KillRow is Json { mutant: MutantName, operator: OperatorName, killed_by: List<TestName> }

// A matrix's tests are numbered from 0, so that their long names are stored only once. A stored
// mutant's are in ascending order, and it may have more kills in `recent`.
data Mutant { operator: OperatorName, killed_by: List<u32> }

// `revision` counts the uploads that have changed the matrix. A run that replaces a matrix goes on
// from that one's.
data Header { revision: Size = 0, kills: Size = 0, operators: List<OperatorName> = [] }

pub type Matrices {
  // These keys begin with a matrix's id.
  headers: store.Table<Text, Header> = store.Table(),
  tests: store.Table<(Text, TestName), u32> = store.Table(),
  mutants: store.Table<(Text, MutantName), Mutant> = store.Table(),
  recent: RecentKills = RecentKills(),

  // The matrices that are no longer used but may still have rows, and since when.
  discarded: store.Table<Text, Moment> = store.Table(),

  // Each matrix's bytes, where they've been counted since the server started.
  counted: store.Table<Text, Int, store.Unsaved> = store.Table(),

  // The matrices that began as runs, until they're discarded.
  runs: store.Table<Text, Run> = store.Table(),

  // The ids of each project's open runs, oldest first.
  open: store.Table<Text, List<Text>> = store.Table(),

  // Each project's most recently finished run.
  finished: store.Table<Text, Finished> = store.Table(),
}

pub Matrices is store.Tables

pub fn Matrices.new() -> Matrices { Matrices {} }

// The id of the matrix that the project's answers come from.
pub fn Matrices.matrix_of(self, project: Str) -> Text {
  @finished.get(project)?.matrix else project
}

// A matrix has no header until its first row is stored.
fn Matrices.header(self, matrix: Str) -> Header { @headers.get(matrix) else Header {} }

pub fn Matrices.revision(self, grant: Grant) -> Size { @revision_of(grant.project) }

// A matrix in the spec's words. This is none if it has no such mutant.
pub spec fn Matrices.operator_of(self, matrix: Text, mutant: MutantName) -> OperatorName? {
  @mutants.row((matrix, mutant))?.operator
}

pub spec fn Matrices.kills(self, matrix: Text, test: TestName, mutant: MutantName) -> Bool {
  @tests.row((matrix, test)) is some(number) and @stored((matrix, mutant)).has(number)
}

pub spec fn Matrices.is_killed(self, matrix: Text, mutant: MutantName) -> Bool {
  any test: TestName { @kills(matrix, test, mutant) }
}

// One mutant subsumes another if it's killed, and every test that kills it kills the other too.
pub spec fn Matrices.subsumes(self, matrix: Text, mutant: MutantName, other: MutantName) -> Bool {
  @is_killed(matrix, mutant) and every test: TestName {
    if @kills(matrix, test, mutant) { @kills(matrix, test, other) }
  }
}

pub spec fn Matrices.has_same_kill_set(
  self,
  matrix: Text,
  mutant: MutantName,
  other: MutantName,
) -> Bool {
  every test: TestName { @kills(matrix, test, mutant) == @kills(matrix, test, other) }
}

pub spec fn Matrices.mutants_of(self, matrix: Text) -> [MutantName] {
  opaque

  claim result.all_distinct(name => name)
  claim every name: MutantName { result.has(name) == (@operator_of(matrix, name) is not none) }

  @mutants.entries().filter(entry => entry.0.0 == matrix).map(entry => entry.0.1)
}

// Those of the mutants that have one of these operators.
pub spec fn Matrices.made_by(
  self,
  matrix: Text,
  mutants: [MutantName],
  operators: [Text],
) -> [MutantName] {
  mutants.filter(name => @operator_of(matrix, name) is some(it) and operators.has(it))
}

pub spec fn Matrices.count_killed(self, matrix: Text, mutants: [MutantName]) -> Int {
  mutants.count(name => @is_killed(matrix, name))
}

pub data Summary is Json { revision: Int, mutants: Int, operators: Int, tests: Int, kills: Int }

pub fn Matrices.summary(self, grant: Grant) -> Summary { @summary_in(@matrix_of(grant.project)) }

fn Matrices.summary_in(self, matrix: Str) -> Summary {
  header = @header(matrix)
  Summary {
    revision: header.revision,
    mutants: @mutants.count_under(matrix),
    operators: header.operators.size,
    tests: @tests.count_under(matrix),
    kills: header.kills,
  }
}

// The mutant with all of its kills, given its own row.
fn Matrices.with_recent(self, key: MutantKey, take mutant: Mutant) -> Mutant {
  claim result.operator == (old mutant).operator
  claim result.killed_by == (old mutant).killed_by + @recent.of(key)

  mutant.killed_by.append(@recent.get(key))
  mutant
}

// A matrix can be too large to remove in one change, so this leaves its rows for `sweep`.
fn Matrices.discard(edit self, matrix: Str, now: Moment) {
  @runs.remove(matrix)
  @headers.remove(matrix)
  @counted.remove(matrix)
  @discarded.put(matrix, now)
}

fn Matrices.discard_all(edit self, matrices: [Text], now: Moment) {
  claim @has_discarded(old self, matrices)

  for matrix in matrices { @discard(matrix, now) }
}

pub fn Matrices.is_discarded(self, matrix: Str) -> Bool { @discarded.has(matrix) }

// The matrices that this change has discarded.
pub fn Matrices.discarded_since(self, before: Matrices) -> List<Text> {
  var matrices = List<Text>()
  _ = @discarded.all_changes(before.discarded, (matrix, was, _) => {
    if was is none { matrices.push(matrix) }
    true
  })

  matrices
}

pub fn Matrices.is_swept(self) -> Bool { @discarded.size() == 0 }

// Ids sort by when they were made.
pub fn Matrices.oldest_discarded(self, most: Int) -> List<Text> {
  @discarded.all().limit(most).keys()
}

// Removes up to `most` of a discarded matrix's rows, and returns how many. The tests go last, since
// a question that was asked before the project was deleted may yet load the mutants that are left.
pub fn Matrices.sweep(edit self, matrix: Str, most: Int) -> Size {
  claim @has_only_swept(old self)
  claim if (old self).is_sound() { @is_sound() }

  if not @is_discarded(matrix) { panic("it isn't discarded") }

  removed: Size = if @recent.has_any(matrix) {
    @recent.sweep(matrix, most)
  } else if @mutants.count_under(matrix) > 0 {
    @mutants.remove_range(:under(matrix), most).size
  } else if @tests.count_under(matrix) > 0 {
    @tests.remove_range(:under(matrix), most).size
  } else {
    @discarded.remove(matrix)
    1
  }

  proof others_keep_bytes(old self, self, matrix)
  removed
}

// Whether `rule` is true of each project whose matrix or runs have a new revision since `before`.
pub fn Matrices.all_revised(self, before: Matrices, rule: fn(Str) -> Bool) -> Bool {
  @headers.all_changes(before.headers, (matrix, _, now) => now is none or rule(@project_of(matrix)))
}

// The matrices' part of `State.rules`. `exists` says whether there's a project with that id.
pub fn Matrices.guard_rules(self, before: Matrices, edit tx: Tx, exists: fn(Str) -> Bool) {
  // A new table won't compile until it's listed here.
  Matrices { headers, tests, mutants, recent, discarded, counted: _, runs: _, open, finished } =
    self

  only_unused = discarded.all_changes(before.discarded, (id, _, _) => {
    project = before.project_of(id)
    not (exists(project) and @matrices_of(project).has(id))
  })

  tx.guard_rule("no matrix that's in use is discarded", only_unused)

  few_open = open.all_new_values(before.open, ids => ids.size, count => count <= max_open_runs)
  tx.guard_rule("a project has at most five open runs", few_open)

  only_by_run = finished.all_changes(before.finished, (project, _, _) => {
    matrix = @matrix_of(project)
    not exists(project)
      or matrix == before.matrix_of(project)
      or before.open_runs(project).has(matrix)
        and @revision_of(project) > before.revision_of(project)
  })

  tx.guard_rule("only its own open run replaces a matrix, at a higher revision", only_by_run)

  is_revised = mutants.all_changes(before.mutants, ((id, _), _, _) => @has_superseded(before, id))
    and tests.all_changes(before.tests, ((id, _), _, _) => @has_superseded(before, id))
    and headers.all_changes(before.headers, (id, _, _) => {
      @has_superseded(before, id) or @has_taken_over(before, id)
    })

  tx.guard_rule("a changed matrix has a higher revision", is_revised)

  only_grows = tests.all_changes(
    before.tests,
    ((id, _), was, _) => was is none or discarded.has(id),
  )
    and mutants.all_changes(before.mutants, ((id, _), was, now) => {
      discarded.has(id) or keeps_kills(was, now)
    })

  tx.guard_rule("no kill is lost", only_grows)

  only_added = recent.all_changes(before.recent, (key, moved) => {
    @has_superseded(before, key.0)
      and (discarded.has(key.0) or moved.is_empty() or @lacks(key, moved).is_empty())
  })

  tx.guard_rule("no recent kill is lost, or added without a higher revision", only_added)

  tx.guard_rule(
    "a project is within its quota",
    headers.all_changes(before.headers, (id, _, now) => now is none or @is_within_quota(id)),
    message: "A project may have 200,000 mutants, 200 operators, 100,000 tests and 10,000,000 kills.",
  )
}

// Whether the matrix has lost no mutant or kill, and has the same rows unless its revision has gone
// up.
pub spec fn Matrices.extends(self, before: Matrices, matrix: Text) -> Bool {
  @revision_in(matrix) >= before.revision_in(matrix) and every mutant: MutantName {
    is_same_revision = @revision_in(matrix) == before.revision_in(matrix)
    was = before.operator_of(matrix, mutant)
    (@operator_of(matrix, mutant) == was or was is none and not is_same_revision)
      and every test: TestName {
        @kills(matrix, test, mutant) == before.kills(matrix, test, mutant)
          or @kills(matrix, test, mutant) and not is_same_revision
      }
  }
}

// So what's true of each change is true of any number of them.
pub proof fn extending_adds_up(first: Matrices, second: Matrices, third: Matrices, matrix: Text) {
  claim if second.extends(first, matrix) and third.extends(second, matrix) {
    third.extends(first, matrix)
  }
}

// Whether the matrix has exactly the mutants, operators and kills that `other` has in `stored`.
pub spec fn Matrices.holds_same(self, matrix: Text, stored: Matrices, other: Text) -> Bool {
  every mutant: MutantName {
    @operator_of(matrix, mutant) == stored.operator_of(other, mutant) and every test: TestName {
      @kills(matrix, test, mutant) == stored.kills(other, test, mutant)
    }
  }
}

// What every change is proved to do to a project that it doesn't create or delete. Its matrix and
// open runs only grow, unless one of those runs takes the matrix's place, whole.
pub spec fn Matrices.follows(self, before: Matrices, project: Text) -> Bool {
  matrix = @matrix_of(project)
  (every run in @open_runs(project) {
    if before.open_runs(project).has(run) { @extends(before, run) }
  })
    and if matrix == before.matrix_of(project) {
      @extends(before, matrix)
    } else {
      before.open_runs(project).has(matrix)
        and @holds_same(matrix, before, matrix)
        and @revision_of(project) == before.revision_of(project) + 1
    }
}

// Whether the matrix's answers from `before` can no longer be served.
fn Matrices.has_superseded(self, before: Matrices, matrix: Str) -> Bool {
  @revision_in(matrix) > before.revision_in(matrix) or @discarded.has(matrix)
}

pub fn Matrices.revision_of(self, project: Str) -> Size { @revision_in(@matrix_of(project)) }

fn Matrices.revision_in(self, matrix: Str) -> Size {
  @headers.read(matrix, header => header.revision) else 0
}

fn keeps_kills(was: Mutant?, now: Mutant?) -> Bool {
  earlier = was else return true
  later = now else return false
  var killers = BitSet.new()
  for test in later.killed_by { killers.add(test) }
  later.operator == earlier.operator and earlier.killed_by.all(test => killers.has(test))
}

fn Matrices.is_within_quota(self, matrix: Str) -> Bool {
  header = @header(matrix)
  @mutants.count_under(matrix) <= 200_000
    and header.operators.size <= 200
    and @tests.count_under(matrix) <= 100_000
    and header.kills <= 10_000_000
}
