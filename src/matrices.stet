// Each project's stored kill matrix, and its open runs. The tables are private, so other modules
// need a Grant to reach a matrix's rows.
part matrices/bytes
part matrices/bytes_proofs
part matrices/comparison
part matrices/proofs
part matrices/runs

import bitset { BitSet }
import error
import json { Json }
import server/saved_state { Tx }
import server/store
import ./access { Grant }
import ./dominators { KillSet }
import ./recent_kills { MutantKey, RecentKills, without }
import ./selection { Operator, Tally }

pub type MutantName = Text where 1 <= it.size <= 500
pub type OperatorName = Text where 1 <= it.size <= 200
pub type TestName = Text where 1 <= it.size <= 1_000

// What one run found about one mutant. If it survived, `killed_by` is empty.
pub data KillRow is Json { mutant: MutantName, operator: OperatorName, killed_by: List<TestName> }

// A matrix's tests are numbered from 0, so that their long names are stored only once. A stored
// mutant's are in ascending order, and it may have more kills in `recent`.
data Mutant { operator: OperatorName, killed_by: List<u32> }

// `revision` counts the uploads that have changed the matrix. A run that replaces a matrix goes on
// from that one's.
data Header { revision: Size = 0, kills: Size = 0, operators: List<OperatorName> = [] }

pub type Matrices {
  // These keys begin with a matrix's id.
  headers: store.Table<Text, Header> = store.Table(),
  tests: store.Table<(Text, TestName), u32> = store.Table(),
  mutants: store.Table<(Text, MutantName), Mutant> = store.Table(),
  recent: RecentKills = RecentKills(),

  // The matrices that are no longer used but may still have rows, and since when.
  discarded: store.Table<Text, Moment> = store.Table(),

  // Each matrix's bytes, where they've been counted since the server started.
  counted: store.Table<Text, Int, store.Unsaved> = store.Table(),

  // The matrices that began as runs, until they're discarded.
  runs: store.Table<Text, Run> = store.Table(),

  // The ids of each project's open runs, oldest first.
  open: store.Table<Text, List<Text>> = store.Table(),

  // Each project's most recently finished run.
  finished: store.Table<Text, Finished> = store.Table(),
}

pub Matrices is store.Tables

pub fn Matrices.new() -> Matrices { Matrices {} }

// The id of the matrix that the project's answers come from.
pub fn Matrices.matrix_of(self, project: Str) -> Text {
  @finished.get(project)?.matrix else project
}

// A matrix has no header until its first row is stored.
fn Matrices.header(self, matrix: Str) -> Header { @headers.get(matrix) else Header {} }

pub fn Matrices.revision(self, grant: Grant) -> Size { @revision_of(grant.project) }

// A matrix in the spec's words. This is none if it has no such mutant.
pub spec fn Matrices.operator_of(self, matrix: Text, mutant: MutantName) -> OperatorName? {
  @mutants.row((matrix, mutant))?.operator
}

pub spec fn Matrices.kills(self, matrix: Text, test: TestName, mutant: MutantName) -> Bool {
  @tests.row((matrix, test)) is some(number) and @stored((matrix, mutant)).has(number)
}

pub spec fn Matrices.is_killed(self, matrix: Text, mutant: MutantName) -> Bool {
  any test: TestName { @kills(matrix, test, mutant) }
}

// One mutant subsumes another if it's killed, and every test that kills it kills the other too.
pub spec fn Matrices.subsumes(self, matrix: Text, mutant: MutantName, other: MutantName) -> Bool {
  @is_killed(matrix, mutant) and every test: TestName {
    if @kills(matrix, test, mutant) { @kills(matrix, test, other) }
  }
}

pub spec fn Matrices.has_same_kill_set(
  self,
  matrix: Text,
  mutant: MutantName,
  other: MutantName,
) -> Bool {
  every test: TestName { @kills(matrix, test, mutant) == @kills(matrix, test, other) }
}

pub spec fn Matrices.mutants_of(self, matrix: Text) -> [MutantName] {
  opaque

  claim result.all_distinct(name => name)
  claim every name: MutantName { result.has(name) == (@operator_of(matrix, name) is not none) }

  @mutants.entries().filter(entry => entry.0.0 == matrix).map(entry => entry.0.1)
}

// Those of the mutants that have one of these operators.
pub spec fn Matrices.made_by(
  self,
  matrix: Text,
  mutants: [MutantName],
  operators: [Text],
) -> [MutantName] {
  mutants.filter(name => @operator_of(matrix, name) is some(it) and operators.has(it))
}

pub spec fn Matrices.count_killed(self, matrix: Text, mutants: [MutantName]) -> Int {
  mutants.count(name => @is_killed(matrix, name))
}

pub data Summary is Json { revision: Int, mutants: Int, operators: Int, tests: Int, kills: Int }

pub fn Matrices.summary(self, grant: Grant) -> Summary { @summary_in(@matrix_of(grant.project)) }

fn Matrices.summary_in(self, matrix: Str) -> Summary {
  header = @header(matrix)
  Summary {
    revision: header.revision,
    mutants: @mutants.count_under(matrix),
    operators: header.operators.size,
    tests: @tests.count_under(matrix),
    kills: header.kills,
  }
}

// The mutant with all of its kills, given its own row.
fn Matrices.with_recent(self, key: MutantKey, take mutant: Mutant) -> Mutant {
  claim result.operator == (old mutant).operator
  claim result.killed_by == (old mutant).killed_by + @recent.of(key)

  mutant.killed_by.append(@recent.get(key))
  mutant
}

// Each list has an item for each mutant, in the order of their names.
pub data Matrix {
  names: List<MutantName> = [],
  operators: List<Text> = [],
  kill_sets: List<KillSet> = [],
  test_count: Size,
}

pub fn Matrices.load(self, grant: Grant) -> Matrix {
  spec matrix = @matrix_of(grant.project)

  // It has each of the matrix's mutants once, and no other's.
  claim result.operators.size == result.names.size and result.kill_sets.size == result.names.size
  claim result.names.all_distinct(name => name)
  claim every at, name in result.names { @operator_of(matrix, name) == result.operators[at] }
  claim every name: MutantName { @operator_of(matrix, name) is none or result.names.has(name) }

  // The tests' numbers say just what their names do.
  claim if @is_well_numbered(matrix) {
    every at, name in result.names {
      @is_killed(matrix, name) == (result.kill_sets[at].tests.size > 0)
        and every other_at, other in result.names {
          @subsumes(matrix, name, other)
            == dominators.subsumes(result.kill_sets[at].tests, result.kill_sets[other_at].tests)
        }
    }
  }

  id = @matrix_of(grant.project)
  var loaded = Matrix { test_count: @tests.count_under(id) }
  for row in @mutants.all().under(id) {
    invariant @has_loaded(matrix, loaded)
    invariant every name: MutantName {
      loaded.names.has(name)
        == (@mutants.row((matrix, name)) is not none and not _rest.rows_left().has((matrix, name)))
    }

    mutant = @with_recent(row.key(), row.value())
    loaded.names.push(row.key().1)
    loaded.operators.push(mutant.operator)
    loaded.kill_sets.push(KillSet.of(mutant.killed_by))
  }

  proof if @is_well_numbered(matrix) { numbers_stand_for_names(self, matrix, loaded) }
  loaded
}

pub fn Matrices.tally_operators(self, grant: Grant) -> List<Operator> {
  spec matrix = @matrix_of(grant.project)
  spec all = @mutants_of(matrix)

  // It lists each of the matrix's operators once, with the right counts.
  claim result.all_distinct(it => it.name)
  claim every name in all {
    any it in result { @operator_of(matrix, name) == it.name }
  }

  claim every it in result {
    it.tally.mutants > 0 and @is_tally(matrix, all, it.name, it.tally)
  }

  var tallies = Map<Text, Tally>()
  spec var seen = List<MutantName>()
  for row in @mutants.all().under(@matrix_of(grant.project)) {
    invariant seen.all_distinct(name => name)
    invariant every name: MutantName {
      seen.has(name)
        == (@mutants.row((matrix, name)) is not none and not _rest.rows_left().has((matrix, name)))
    }

    invariant every operator: Text {
      @is_tally(matrix, seen, operator, tallies.get(operator) else Tally {})
    }

    invariant every _, tally in tallies { tally.mutants > 0 }
    invariant every name in seen { @operator_of(matrix, name) is some(it) and tallies.has(it) }

    mutant = row.value()
    spec name = row.key().1
    proof one_more_is_tallied(self, matrix, seen, name, mutant)
    edit tally = tallies.get_or_insert(mutant.operator, Tally {})
    tally.mutants += 1
    if not mutant.killed_by.is_empty() { tally.killed += 1 }
    spec seen = seen + [name]
  }

  prove every operator, tally in tallies { @is_tally(matrix, all, operator, tally) } by {
    order_is_ignored(self, matrix, seen, all, operator, tally)
  }

  tallies.map((name, tally) => Operator { name, tally })
}

pub spec fn Matrices.is_tally(
  self,
  matrix: Text,
  mutants: [MutantName],
  operator: Text,
  tally: Tally,
) -> Bool {
  tally.mutants == @made_by(matrix, mutants, [operator]).size
    and if @is_well_numbered(matrix) {
      tally.killed == @count_killed(matrix, @made_by(matrix, mutants, [operator]))
    }
}

// Adds the rows to an open run, or with none, to the project's matrix, and returns its new size. If
// it already has all that they say, nothing changes. A failure can come after some edits, so the
// change has to fail too.
pub fn Matrices.add(edit self, grant: Grant, run: Str?, rows: [KillRow]) -> Summary {
  // The rows go where they were sent.
  claim if succeeds and (old self).is_sound() and (old self).has_own_matrices(grant.project) {
    every row in rows {
      matrix = run else @matrix_of(grant.project)
      @operator_of(matrix, row.mutant) == row.operator
        and every test in row.killed_by { @kills(matrix, test, row.mutant) }
    }
  }

  // A part leaves the project's own matrix alone.
  claim if succeeds and run is not none and (old self).has_own_matrices(grant.project) {
    @has_same_matrix(old self, grant.project)
  }

  // Other projects keep their sizes and their bytes.
  claim if succeeds {
    every other: Text { @spares(old self, grant.project, other) }
  }

  claim if succeeds and (old self).is_sound() and (old self).has_own_matrices(grant.project) {
    @is_sound() and every other: Text {
      if other != grant.project and (old self).has_own_matrices(other) {
        @bytes_stored(other) == (old self).bytes_stored(other)
      }
    }
  }

  if run is some(id) and not @is_open(grant, id) { fail error.not_found() }

  matrix: Text = run else @matrix_of(grant.project)
  @add_to(matrix, rows)
  @summary_in(matrix)
}

fn Matrices.add_to(edit self, matrix: Text, rows: [KillRow]) {
  spec before = old self

  // It refuses only rows that would give a mutant a second operator.
  claim fails
    == (has_two_operators(rows) or any row in rows {
      before.operator_of(matrix, row.mutant) is some(operator) and operator != row.operator
    })

  // The matrix then has every mutant and kill that it had or was sent, and no others.
  claim if succeeds {
    every row in rows { @operator_of(matrix, row.mutant) == row.operator }
  }

  claim if succeeds {
    every mutant: MutantName {
      @operator_of(matrix, mutant) == before.operator_of(matrix, mutant)
        or before.operator_of(matrix, mutant) is none and says_mutant(rows, mutant)
    }
  }

  claim if succeeds and before.is_well_numbered(matrix) {
    @is_well_numbered(matrix) and every test: TestName {
      every mutant: MutantName {
        @kills(matrix, test, mutant)
          == (before.kills(matrix, test, mutant) or says_kill(rows, test, mutant))
      }
    }
  }

  // Any change raises this matrix's revision. Other matrices keep their rows and revisions, so
  // their answers stay cached.
  claim if succeeds and before.is_well_numbered(matrix) {
    @revision_in(matrix) > before.revision_in(matrix) or @has_same_rows(before)
  }

  claim if succeeds { @is_same_except(before, matrix) }
  claim @headers.differs_only_at(before.headers, matrix)

  // Its count stays right, and no other matrix's bytes change.
  claim if succeeds and before.is_sound() and not before.is_discarded(matrix) {
    @is_counted(matrix)
  }

  claim if succeeds { @has_same_bytes_except(before, matrix) }

  bytes_before = @bytes_in(matrix)
  var bytes = bytes_before
  first_new = @tests.count_under(matrix)
  numbers = @number_tests(matrix, rows, edit bytes)
  by_name = gather(rows, numbers)
  @merge_all(matrix, by_name, first_new, edit bytes)
  if bytes != bytes_before { @counted.put(matrix, bytes) }
  proof upload_is_stored(before, self, matrix, rows, numbers, by_name)
  proof others_keep_bytes(before, self, matrix)
}

// The tests from `first_new` on were numbered for this upload.
fn Matrices.merge_all(
  edit self,
  matrix: Text,
  by_name: Map<MutantName, Mutant>,
  first_new: Int,
  edit bytes: Int,
) {
  spec before = old self

  claim identical(@tests, before.tests) and identical(@discarded, before.discarded)
  claim @headers.differs_only_at(before.headers, matrix) and identical(@counted, before.counted)
  claim if succeeds and before.is_tidy(matrix) {
    bytes - old bytes
      == mutants_total(@mutant_rows(), matrix) - mutants_total(before.mutant_rows(), matrix)
  }

  claim fails == any name, sent in by_name { clashes(before.mutants.row((matrix, name)), sent) }
  claim @has_same_mutant_counts_except(before, matrix)
  claim if succeeds { @has_merged(before, matrix, by_name, first_new) }
  claim if succeeds {
    @revision_in(matrix) > before.revision_in(matrix) or identical(self, before)
  }

  var header = @header(matrix), is_changed = false
  for name, sent in by_name {
    invariant @has_same_mutant_counts_except(before, matrix)
    invariant is_changed or identical(self, before)

    invariant every key: MutantKey {
      if key.0 == matrix and by_name.get(key.1) is some(done) and not _rest.has(key.1) {
        not clashes(before.mutants.row(key), done)
          and is_merged(@stored(key), before.stored(key), done, first_new)
      } else {
        identical(@stored(key), before.stored(key))
      }
    }

    if @merge((matrix, name), sent, first_new, edit header, edit bytes) { is_changed = true }
  }

  if not is_changed { return }
  header.revision += 1
  @headers.put(matrix, header)
}

// Returns whether the stored mutant had to change.
fn Matrices.merge(
  edit self,
  key: MutantKey,
  sent: Mutant,
  first_new: Int,
  edit header: Header,
  edit bytes: Int,
) -> Bool {
  spec before = old self

  claim identical(self, Matrices { ..before, mutants: @mutants, recent: @recent })
  claim @mutants.differs_only_at(before.mutants, key)
  claim every other: MutantKey { other == key or @recent.of(other) == before.recent.of(other) }
  claim header.revision == old header.revision
  claim fails == clashes(before.mutants.row(key), sent)
  claim if succeeds { is_merged(@stored(key), before.stored(key), sent, first_new) }
  claim if succeeds { result or identical(self, before) }
  claim if succeeds and before.stored(key).is_tidy() {
    bytes - old bytes
      == mutants_total(@mutant_rows(), key.0) - mutants_total(before.mutant_rows(), key.0)
  }

  tests = KillSet.of(sent.killed_by).tests
  found = @mutants.read(key, stored => (stored.operator == sent.operator, stored.killed_by.size))
  if found is some((is_same_operator, settled)) {
    if not is_same_operator { fail other_operator(key.1) }

    // A new test has killed nothing yet, so it needn't be looked for.
    added = if tests.all(test => test >= first_new) { tests } else { @lacks(key, tests) }
    if added.is_empty() { return false }

    header.kills += added.size
    bytes += kill_bytes * added.size
    @add_kills(key, added, settled)
    proof kills_are_added(before.stored(key), @stored(key), added)
  } else {
    mutant = Mutant { operator: sent.operator, killed_by: tests }
    header.kills += tests.size
    header.operators.push_unique(sent.operator)
    bytes += mutant_bytes(key.1, mutant)
    @mutants.insert(key, mutant)
  }

  proof mutant_is_put(before.mutant_rows(), @mutant_rows(), key.0, key.1)
  true
}

// Returns those of the tests that don't kill the mutant.
fn Matrices.lacks(self, key: MutantKey, tests: [u32]) -> List<u32> {
  claim if @stored(key).is_in_order() {
    recent_kills.is_rest(result, tests, @stored(key).killers())
  }

  @recent.lacks(key, @mutants.read(key, mutant => without(tests, mutant.killed_by)) else tests)
}

// Adds kills that the mutant doesn't have yet. Its own row has `settled`.
fn Matrices.add_kills(edit self, key: MutantKey, tests: [u32], settled: Size) {
  spec was = (old self).stored(key)
  proved require @mutants.row(key)?.killed_by.size == settled

  claim identical(self, Matrices { ..old self, mutants: @mutants, recent: @recent })
  claim @mutants.differs_only_at((old self).mutants, key)
  claim every other: MutantKey {
    other == key or @recent.of(other) == (old self).recent.of(other)
  }

  claim @stored(key).row?.operator == was.row?.operator
  claim is_permutation(@stored(key).killers(), was.killers() + tests)
  claim if was.is_in_order() { @stored(key).is_in_order() }

  moving = @recent.add(key, tests, settled)
  if moving.is_empty() { return }
  _ = @mutants.update(key, mutant => mutant.killed_by = (mutant.killed_by + moving).sorted())
}

// Gathers the rows by mutant, so that each is rewritten once.
fn gather(rows: [KillRow], numbers: Map<TestName, u32>) -> Map<MutantName, Mutant> {
  claim fails == has_two_operators(rows)
  claim if succeeds { is_gathered(result, rows, numbers) }

  var by_name = Map<MutantName, Mutant>()
  for done, row in rows {
    invariant is_gathered(by_name, rows[..done], numbers)

    edit mutant =
      by_name.get_or_insert(row.mutant, Mutant { operator: row.operator, killed_by: [] })
    if mutant.operator != row.operator { fail other_operator(row.mutant) }
    mutant.killed_by.append(numbers_of(row.killed_by, numbers))
  }

  by_name
}

fn numbers_of(tests: [TestName], numbers: Map<TestName, u32>) -> List<u32> {
  claim every number: u32 { result.has(number) == has_number(tests, numbers, number) }

  tests.map(test => numbers[test])
}

// Returns the number of each test that the rows name, and gives any new test the next one.
fn Matrices.number_tests(
  edit self,
  matrix: Text,
  rows: [KillRow],
  edit bytes: Int,
) -> Map<TestName, u32> {
  claim identical(self, Matrices { ..old self, tests: @tests })
  claim @has_numbered(old self, matrix, result)
  claim every test: TestName { result.has(test) == says_test(rows, test) }
  claim bytes - old bytes == tests_total(@tests, matrix) - tests_total((old self).tests, matrix)

  named = tests_in(rows)
  var numbers = Map<TestName, u32>(), test_count = @tests.count_under(matrix)
  for test in named {
    invariant @has_numbered(old self, matrix, numbers) and test_count == @test_count(matrix)
    invariant every each: TestName {
      numbers.has(each) == (named.has(each) and not _rest.has(each))
    }

    numbers[test] = @tests.get((matrix, test)) else {
      spec was = @tests
      @tests.insert((matrix, test), u32(test_count))
      proof test_is_put(was, @tests, matrix, test)
      bytes += test_bytes(test)
      test_count += 1
      u32(test_count - 1)
    }
  }

  numbers
}

fn tests_in(rows: [KillRow]) -> Set<TestName> {
  claim every test: TestName { result.has(test) == says_test(rows, test) }

  var tests = Set<TestName>()
  for row in rows { tests.extend(row.killed_by) }

  tests
}

fn other_operator(mutant: Str) -> error.Error {
  refusal = error.conflict("a mutant can't have two operators", code: "other_operator")
  error.with_field(refusal, mutant)
}

// A matrix can be too large to remove in one change, so this leaves its rows for `sweep`.
fn Matrices.discard(edit self, matrix: Str, now: Moment) {
  @runs.remove(matrix)
  @headers.remove(matrix)
  @counted.remove(matrix)
  @discarded.put(matrix, now)
}

fn Matrices.discard_all(edit self, matrices: [Text], now: Moment) {
  claim @has_discarded(old self, matrices)

  for matrix in matrices { @discard(matrix, now) }
}

pub fn Matrices.is_discarded(self, matrix: Str) -> Bool { @discarded.has(matrix) }

// The matrices that this change has discarded.
pub fn Matrices.discarded_since(self, before: Matrices) -> List<Text> {
  var matrices = List<Text>()
  _ = @discarded.all_changes(before.discarded, (matrix, was, _) => {
    if was is none { matrices.push(matrix) }
    true
  })

  matrices
}

pub fn Matrices.is_swept(self) -> Bool { @discarded.size() == 0 }

// Ids sort by when they were made.
pub fn Matrices.oldest_discarded(self, most: Int) -> List<Text> {
  @discarded.all().limit(most).keys()
}

// Removes up to `most` of a discarded matrix's rows, and returns how many. The tests go last, since
// a question that was asked before the project was deleted may yet load the mutants that are left.
pub fn Matrices.sweep(edit self, matrix: Str, most: Int) -> Size {
  claim @has_only_swept(old self)
  claim if (old self).is_sound() { @is_sound() }

  if not @is_discarded(matrix) { panic("it isn't discarded") }

  removed: Size = if @recent.has_any(matrix) {
    @recent.sweep(matrix, most)
  } else if @mutants.count_under(matrix) > 0 {
    @mutants.remove_range(:under(matrix), most).size
  } else if @tests.count_under(matrix) > 0 {
    @tests.remove_range(:under(matrix), most).size
  } else {
    @discarded.remove(matrix)
    1
  }

  proof others_keep_bytes(old self, self, matrix)
  removed
}

// Whether `rule` is true of each project whose matrix or runs have a new revision since `before`.
pub fn Matrices.all_revised(self, before: Matrices, rule: fn(Str) -> Bool) -> Bool {
  @headers.all_changes(before.headers, (matrix, _, now) => now is none or rule(@project_of(matrix)))
}

// The matrices' part of `State.rules`. `exists` says whether there's a project with that id.
pub fn Matrices.guard_rules(self, before: Matrices, edit tx: Tx, exists: fn(Str) -> Bool) {
  // A new table won't compile until it's listed here.
  Matrices { headers, tests, mutants, recent, discarded, counted: _, runs: _, open, finished } =
    self

  only_unused = discarded.all_changes(before.discarded, (id, _, _) => {
    project = before.project_of(id)
    not (exists(project) and @matrices_of(project).has(id))
  })

  tx.guard_rule("no matrix that's in use is discarded", only_unused)

  few_open = open.all_new_values(before.open, ids => ids.size, count => count <= max_open_runs)
  tx.guard_rule("a project has at most five open runs", few_open)

  only_by_run = finished.all_changes(before.finished, (project, _, _) => {
    matrix = @matrix_of(project)
    not exists(project)
      or matrix == before.matrix_of(project)
      or before.open_runs(project).has(matrix)
        and @revision_of(project) > before.revision_of(project)
  })

  tx.guard_rule("only its own open run replaces a matrix, at a higher revision", only_by_run)

  is_revised = mutants.all_changes(before.mutants, ((id, _), _, _) => @has_superseded(before, id))
    and tests.all_changes(before.tests, ((id, _), _, _) => @has_superseded(before, id))
    and headers.all_changes(before.headers, (id, _, _) => {
      @has_superseded(before, id) or @has_taken_over(before, id)
    })

  tx.guard_rule("a changed matrix has a higher revision", is_revised)

  only_grows = tests.all_changes(
    before.tests,
    ((id, _), was, _) => was is none or discarded.has(id),
  )
    and mutants.all_changes(before.mutants, ((id, _), was, now) => {
      discarded.has(id) or keeps_kills(was, now)
    })

  tx.guard_rule("no kill is lost", only_grows)

  only_added = recent.all_changes(before.recent, (key, moved) => {
    @has_superseded(before, key.0)
      and (discarded.has(key.0) or moved.is_empty() or @lacks(key, moved).is_empty())
  })

  tx.guard_rule("no recent kill is lost, or added without a higher revision", only_added)

  tx.guard_rule(
    "a project is within its quota",
    headers.all_changes(before.headers, (id, _, now) => now is none or @is_within_quota(id)),
    message: "A project may have 200,000 mutants, 200 operators, 100,000 tests and 10,000,000 kills.",
  )
}

// Whether the matrix has lost no mutant or kill, and has the same rows unless its revision has gone
// up.
pub spec fn Matrices.extends(self, before: Matrices, matrix: Text) -> Bool {
  @revision_in(matrix) >= before.revision_in(matrix) and every mutant: MutantName {
    is_same_revision = @revision_in(matrix) == before.revision_in(matrix)
    was = before.operator_of(matrix, mutant)
    (@operator_of(matrix, mutant) == was or was is none and not is_same_revision)
      and every test: TestName {
        @kills(matrix, test, mutant) == before.kills(matrix, test, mutant)
          or @kills(matrix, test, mutant) and not is_same_revision
      }
  }
}

// So what's true of each change is true of any number of them.
pub proof fn extending_adds_up(first: Matrices, second: Matrices, third: Matrices, matrix: Text) {
  claim if second.extends(first, matrix) and third.extends(second, matrix) {
    third.extends(first, matrix)
  }
}

// Whether the matrix has exactly the mutants, operators and kills that `other` has in `stored`.
pub spec fn Matrices.holds_same(self, matrix: Text, stored: Matrices, other: Text) -> Bool {
  every mutant: MutantName {
    @operator_of(matrix, mutant) == stored.operator_of(other, mutant) and every test: TestName {
      @kills(matrix, test, mutant) == stored.kills(other, test, mutant)
    }
  }
}

// What every change is proved to do to a project that it doesn't create or delete. Its matrix and
// open runs only grow, unless one of those runs takes the matrix's place, whole.
pub spec fn Matrices.follows(self, before: Matrices, project: Text) -> Bool {
  matrix = @matrix_of(project)
  (every run in @open_runs(project) {
    if before.open_runs(project).has(run) { @extends(before, run) }
  })
    and if matrix == before.matrix_of(project) {
      @extends(before, matrix)
    } else {
      before.open_runs(project).has(matrix)
        and @holds_same(matrix, before, matrix)
        and @revision_of(project) == before.revision_of(project) + 1
    }
}

// Whether the matrix's answers from `before` can no longer be served.
fn Matrices.has_superseded(self, before: Matrices, matrix: Str) -> Bool {
  @revision_in(matrix) > before.revision_in(matrix) or @discarded.has(matrix)
}

pub fn Matrices.revision_of(self, project: Str) -> Size { @revision_in(@matrix_of(project)) }

fn Matrices.revision_in(self, matrix: Str) -> Size {
  @headers.read(matrix, header => header.revision) else 0
}

fn keeps_kills(was: Mutant?, now: Mutant?) -> Bool {
  earlier = was else return true
  later = now else return false
  var killers = BitSet.new()
  for test in later.killed_by { killers.add(test) }
  later.operator == earlier.operator and earlier.killed_by.all(test => killers.has(test))
}

fn Matrices.is_within_quota(self, matrix: Str) -> Bool {
  header = @header(matrix)
  @mutants.count_under(matrix) <= 200_000
    and header.operators.size <= 200
    and @tests.count_under(matrix) <= 100_000
    and header.kills <= 10_000_000
}
