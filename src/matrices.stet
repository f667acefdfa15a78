// Each project's stored kill matrix. The tables are private, so other modules need a Grant to reach
// a matrix's rows.
part matrices_bytes, matrices_proofs

import bitset { BitSet }
import error
import json { Json }
import server/saved_state { Tx }
import server/store
import ./access { Grant }
import ./dominators { KillSet }
import ./selection { Operator, Tally }

pub type MutantName = Text where 1 <= it.size <= 500
pub type OperatorName = Text where 1 <= it.size <= 200
pub type TestName = Text where 1 <= it.size <= 1_000

// What one run found about one mutant. If it survived, `killed_by` is empty.
pub data KillRow is Json { mutant: MutantName, operator: OperatorName, killed_by: List<TestName> }

// A project's tests are numbered from 0, so that their long names are stored only once.
data Mutant { operator: OperatorName, killed_by: List<u32> }

// `revision` counts the uploads that have changed the matrix.
data Header { revision: Size = 0, kills: Size = 0, operators: List<OperatorName> = [] }

data SweepTimes { due: store.Due }

SweepTimes is store.Indexes<Text, Moment> {
  fn add_keys(edit self, _project: Text, time: Moment) { @due.add(time) }
}

// Every key begins with a project's id.
pub type Matrices {
  headers: store.Table<Text, Header> = store.Table(),
  tests: store.Table<(Text, TestName), u32> = store.Table(),
  mutants: store.Table<(Text, MutantName), Mutant> = store.Table(),

  // The deleted projects that may still have rows, and when to remove some more.
  discarded: store.Table<Text, Moment, store.InMemory, SweepTimes> = store.Table(),

  // Each project's bytes, where they've been counted since the server started.
  counted: store.Table<Text, Int, store.Unsaved> = store.Table(),
}

pub Matrices is store.Tables

pub fn Matrices.new() -> Matrices { Matrices {} }

// A project has no header until its first row is stored.
fn Matrices.header(self, project: Str) -> Header { @headers.get(project) else Header {} }

pub fn Matrices.revision(self, grant: Grant) -> Size { @revision_of(grant.project) }

// The matrix in the spec's words. This is none if the project has no such mutant.
pub spec fn Matrices.operator_of(self, project: Text, mutant: MutantName) -> OperatorName? {
  @mutants.row((project, mutant))?.operator
}

pub spec fn Matrices.kills(self, project: Text, test: TestName, mutant: MutantName) -> Bool {
  @tests.row((project, test)) is some(number)
    and @mutants.row((project, mutant)) is some(stored)
    and stored.killed_by.has(number)
}

pub spec fn Matrices.is_killed(self, project: Text, mutant: MutantName) -> Bool {
  any test: TestName { @kills(project, test, mutant) }
}

// One mutant subsumes another if it's killed, and every test that kills it kills the other too.
pub spec fn Matrices.subsumes(self, project: Text, mutant: MutantName, other: MutantName) -> Bool {
  @is_killed(project, mutant) and every test: TestName {
    if @kills(project, test, mutant) { @kills(project, test, other) }
  }
}

pub spec fn Matrices.mutants_of(self, project: Text) -> [MutantName] {
  opaque

  claim result.all_distinct(name => name)
  claim every name: MutantName {
    result.has(name) == (@operator_of(project, name) is not none)
  }

  @mutants.entries().filter(entry => entry.0.0 == project).map(entry => entry.0.1)
}

// Those of the mutants that have one of these operators.
pub spec fn Matrices.made_by(
  self,
  project: Text,
  mutants: [MutantName],
  operators: [Text],
) -> [MutantName] {
  mutants.filter(name => @operator_of(project, name) is some(it) and operators.has(it))
}

pub spec fn Matrices.count_killed(self, project: Text, mutants: [MutantName]) -> Int {
  mutants.count(name => @is_killed(project, name))
}

pub data Summary is Json { revision: Int, mutants: Int, operators: Int, tests: Int, kills: Int }

pub fn Matrices.summary(self, grant: Grant) -> Summary {
  header = @header(grant.project)
  Summary {
    revision: header.revision,
    mutants: @mutants.count_under(grant.project),
    operators: header.operators.size,
    tests: @tests.count_under(grant.project),
    kills: header.kills,
  }
}

// What the project counts toward its owner's quota.
pub fn Matrices.bytes_of(self, project: Text) -> Int {
  claim if @is_counted(project) { result == @bytes_stored(project) }

  @counted.get(project) else @count_bytes(project)
}

pub fn Matrices.recount(edit self, project: Text) {
  if not @is_discarded(project) { @counted.put(project, @count_bytes(project)) }
}

fn Matrices.count_bytes(self, project: Text) -> Int {
  claim result == @bytes_stored(project)

  var of_tests = 0, of_mutants = 0
  spec var tests = List<TestName>()
  for row in @tests.all().under(project) {
    invariant tests.all_distinct(name => name)
    invariant of_tests == tests.sum(name => test_weight(@tests, project, name))
    invariant every name: TestName {
      tests.has(name)
        == (@tests.row((project, name)) is not none and not _rest.rows_left().has((project, name)))
    }

    of_tests += test_bytes(row.key().1)
    spec tests = tests + [row.key().1]
  }

  spec var mutants = List<MutantName>()
  for row in @mutants.all().under(project) {
    invariant mutants.all_distinct(name => name)
    invariant of_mutants == mutants.sum(name => mutant_weight(@mutants, project, name))
    invariant every name: MutantName {
      mutants.has(name)
        == (@mutants.row((project, name)) is not none
          and not _rest.rows_left().has((project, name)))
    }

    of_mutants += mutant_bytes(row.key().1, row.value())
    spec mutants = mutants + [row.key().1]
  }

  proof tests_add_up(@tests, project, tests)
  proof mutants_add_up(@mutants, project, mutants)
  of_tests + of_mutants
}

fn test_bytes(name: TestName) -> Int { 20 + name.size }

fn mutant_bytes(name: MutantName, mutant: Mutant) -> Int {
  20 + name.size + mutant.operator.size + 4 * mutant.killed_by.size
}

// Each list has an item for each mutant, in the order of their names.
pub data Matrix {
  names: List<MutantName> = [],
  operators: List<Text> = [],
  kill_sets: List<KillSet> = [],
  test_count: Size,
}

pub fn Matrices.load(self, grant: Grant) -> Matrix {
  spec project = grant.project

  // It has each of the project's mutants once, and no other project's.
  claim result.operators.size == result.names.size and result.kill_sets.size == result.names.size
  claim result.names.all_distinct(name => name)
  claim every at, name in result.names { @operator_of(project, name) == result.operators[at] }
  claim every name: MutantName {
    @operator_of(project, name) is none or result.names.has(name)
  }

  // The tests' numbers say just what their names do.
  claim if @is_well_numbered(project) {
    every at, name in result.names {
      @is_killed(project, name) == (result.kill_sets[at].tests.size > 0)
        and every other_at, other in result.names {
          @subsumes(project, name, other)
            == dominators.subsumes(result.kill_sets[at].tests, result.kill_sets[other_at].tests)
        }
    }
  }

  var matrix = Matrix { test_count: @tests.count_under(grant.project) }
  for row in @mutants.all().under(grant.project) {
    invariant @has_loaded(project, matrix)
    invariant every name: MutantName {
      matrix.names.has(name)
        == (@mutants.row((project, name)) is not none
          and not _rest.rows_left().has((project, name)))
    }

    mutant = row.value()
    matrix.names.push(row.key().1)
    matrix.operators.push(mutant.operator)
    matrix.kill_sets.push(KillSet.of(mutant.killed_by))
  }

  proof if @is_well_numbered(project) { numbers_stand_for_names(self, project, matrix) }
  matrix
}

pub fn Matrices.tally_operators(self, grant: Grant) -> List<Operator> {
  spec project = grant.project
  spec all = @mutants_of(project)

  // It lists each of the project's operators once, with the right counts.
  claim result.all_distinct(it => it.name)
  claim every name in all {
    any it in result { @operator_of(project, name) == it.name }
  }

  claim every it in result {
    it.tally.mutants > 0 and @is_tally(project, all, it.name, it.tally)
  }

  var tallies = Map<Text, Tally>()
  spec var seen = List<MutantName>()
  for row in @mutants.all().under(grant.project) {
    invariant seen.all_distinct(name => name)
    invariant every name: MutantName {
      seen.has(name)
        == (@mutants.row((project, name)) is not none
          and not _rest.rows_left().has((project, name)))
    }

    invariant every operator: Text {
      @is_tally(project, seen, operator, tallies.get(operator) else Tally {})
    }

    invariant every _, tally in tallies { tally.mutants > 0 }
    invariant every name in seen { @operator_of(project, name) is some(it) and tallies.has(it) }

    mutant = row.value()
    spec name = row.key().1
    proof if @is_well_numbered(project) { killed_by_name(self, project, name, mutant.killed_by) }
    edit tally = tallies.get_or_insert(mutant.operator, Tally {})
    tally.mutants += 1
    if not mutant.killed_by.is_empty() { tally.killed += 1 }
    spec seen = seen + [name]
  }

  prove every operator, tally in tallies { @is_tally(project, all, operator, tally) } by {
    order_is_ignored(self, project, seen, all, operator, tally)
  }

  tallies.map((name, tally) => Operator { name, tally })
}

pub spec fn Matrices.is_tally(
  self,
  project: Text,
  mutants: [MutantName],
  operator: Text,
  tally: Tally,
) -> Bool {
  tally.mutants == @made_by(project, mutants, [operator]).size
    and if @is_well_numbered(project) {
      tally.killed == @count_killed(project, @made_by(project, mutants, [operator]))
    }
}

// Adds the rows to the matrix. If it already has all that they say, nothing changes. A failure can
// come after some edits, so the change has to fail too.
pub fn Matrices.add(edit self, grant: Grant, rows: [KillRow]) {
  spec project = grant.project
  spec before = old self

  // It refuses only rows that would give a mutant a second operator.
  claim fails
    == (has_two_operators(rows) or any row in rows {
      before.operator_of(project, row.mutant) is some(operator) and operator != row.operator
    })

  // The matrix then has every mutant and kill that it had or was sent, and no others.
  claim if succeeds {
    every row in rows { @operator_of(project, row.mutant) == row.operator }
  }

  claim if succeeds {
    every mutant: MutantName {
      @operator_of(project, mutant) == before.operator_of(project, mutant)
        or before.operator_of(project, mutant) is none and says_mutant(rows, mutant)
    }
  }

  claim if succeeds and before.is_well_numbered(project) {
    @is_well_numbered(project) and every test: TestName {
      every mutant: MutantName {
        @kills(project, test, mutant)
          == (before.kills(project, test, mutant) or says_kill(rows, test, mutant))
      }
    }
  }

  // Any change raises this project's revision. Other projects keep their rows and revisions, so
  // their answers stay cached.
  claim if succeeds and before.is_well_numbered(project) {
    @revision_of(project) > before.revision_of(project) or @has_same_rows(before)
  }

  claim if succeeds { @is_same_except(before, project) }
  claim @headers.differs_only_at(before.headers, project)

  // Its count stays right, and no other project's bytes change.
  claim if succeeds and before.is_counted(project) and not before.is_discarded(project) {
    @is_counted(project)
  }

  claim if succeeds { @has_same_bytes_except(before, project) }

  bytes_before = @bytes_of(grant.project)
  var bytes = bytes_before
  numbers = @number_tests(grant.project, rows, edit bytes)
  by_name = gather(rows, numbers)
  @merge_all(grant.project, by_name, edit bytes)
  if bytes != bytes_before { @counted.put(grant.project, bytes) }
  proof upload_is_stored(before, self, project, rows, numbers, by_name)
  proof others_keep_bytes(before, self, project)
}

fn Matrices.merge_all(edit self, project: Text, by_name: Map<MutantName, Mutant>, edit bytes: Int) {
  spec before = old self

  claim identical(@tests, before.tests) and identical(@discarded, before.discarded)
  claim @headers.differs_only_at(before.headers, project) and identical(@counted, before.counted)
  claim if succeeds {
    bytes - old bytes == mutants_total(@mutants, project) - mutants_total(before.mutants, project)
  }

  claim fails == any name, sent in by_name { clashes(before.mutants.row((project, name)), sent) }
  claim @has_same_mutant_counts_except(before, project)
  claim if succeeds { @has_merged(before, project, by_name) }
  claim if succeeds {
    @revision_of(project) > before.revision_of(project) or identical(self, before)
  }

  var header = @header(project), is_changed = false
  for name, sent in by_name {
    invariant @has_same_mutant_counts_except(before, project)
    invariant is_changed or identical(self, before)
    invariant every key: (Text, MutantName) {
      if key.0 == project and by_name.get(key.1) is some(done) and not _rest.has(key.1) {
        not clashes(before.mutants.row(key), done)
          and is_merged(@mutants.row(key), before.mutants.row(key), done)
      } else {
        identical(@mutants.row(key), before.mutants.row(key))
      }
    }

    if @merge(project, name, sent, edit header, edit bytes) { is_changed = true }
  }

  if not is_changed { return }
  header.revision += 1
  @headers.put(project, header)
}

// Returns whether the stored mutant had to change.
fn Matrices.merge(
  edit self,
  project: Text,
  name: MutantName,
  sent: Mutant,
  edit header: Header,
  edit bytes: Int,
) -> Bool {
  spec was = (old self).mutants.row((project, name))

  claim identical(self, Matrices { ..old self, mutants: @mutants })
  claim @mutants.differs_only_at((old self).mutants, (project, name))
  claim header.revision == old header.revision
  claim fails == clashes(was, sent)
  claim if succeeds { is_merged(@mutants.row((project, name)), was, sent) }
  claim if succeeds { result or identical(self, old self) }
  claim if succeeds {
    bytes - old bytes
      == mutants_total(@mutants, project) - mutants_total((old self).mutants, project)
  }

  stored = @mutants.get((project, name))
  if stored is some(mutant) and mutant.operator != sent.operator { fail other_operator(name) }

  known: List<u32> = stored?.killed_by else []
  killed_by = KillSet.of(known + sent.killed_by).tests
  if stored is not none and killed_by == known { return false }

  header.kills += killed_by.size - known.size
  header.operators.push_unique(sent.operator)
  merged = Mutant { operator: sent.operator, killed_by }
  bytes += mutant_bytes(name, merged)
  if stored is some(mutant) { bytes -= mutant_bytes(name, mutant) }
  @mutants.put((project, name), merged)
  proof mutant_is_put((old self).mutants, @mutants, project, name)
  true
}

// Gathers the rows by mutant, so that each is rewritten once.
fn gather(rows: [KillRow], numbers: Map<TestName, u32>) -> Map<MutantName, Mutant> {
  claim fails == has_two_operators(rows)
  claim if succeeds { is_gathered(result, rows, numbers) }

  var by_name = Map<MutantName, Mutant>()
  for done, row in rows {
    invariant is_gathered(by_name, rows[..done], numbers)

    edit mutant =
      by_name.get_or_insert(row.mutant, Mutant { operator: row.operator, killed_by: [] })
    if mutant.operator != row.operator { fail other_operator(row.mutant) }
    mutant.killed_by.append(numbers_of(row.killed_by, numbers))
  }

  by_name
}

fn numbers_of(tests: [TestName], numbers: Map<TestName, u32>) -> List<u32> {
  claim every number: u32 { result.has(number) == has_number(tests, numbers, number) }

  tests.map(test => numbers[test])
}

// Returns the number of each test that the rows name, and gives any new test the next one.
fn Matrices.number_tests(
  edit self,
  project: Text,
  rows: [KillRow],
  edit bytes: Int,
) -> Map<TestName, u32> {
  claim identical(self, Matrices { ..old self, tests: @tests })
  claim @has_numbered(old self, project, result)
  claim every test: TestName { result.has(test) == says_test(rows, test) }
  claim bytes - old bytes == tests_total(@tests, project) - tests_total((old self).tests, project)

  named = tests_in(rows)
  var numbers = Map<TestName, u32>(), test_count = @tests.count_under(project)
  for test in named {
    invariant @has_numbered(old self, project, numbers) and test_count == @test_count(project)
    invariant every each: TestName {
      numbers.has(each) == (named.has(each) and not _rest.has(each))
    }

    numbers[test] = @tests.get((project, test)) else {
      spec was = @tests
      @tests.insert((project, test), u32(test_count))
      proof test_is_put(was, @tests, project, test)
      bytes += test_bytes(test)
      test_count += 1
      u32(test_count - 1)
    }
  }

  numbers
}

fn tests_in(rows: [KillRow]) -> Set<TestName> {
  claim every test: TestName { result.has(test) == says_test(rows, test) }

  var tests = Set<TestName>()
  for row in rows { tests.extend(row.killed_by) }

  tests
}

fn other_operator(mutant: Str) -> error.Error {
  refusal = error.conflict("a mutant can't have two operators", code: "other_operator")
  error.with_field(refusal, mutant)
}

// A matrix can be too large to remove in one change, so this leaves its rows for `sweep`.
pub fn Matrices.discard(edit self, project: Str, now: Moment) {
  @headers.remove(project)
  @counted.remove(project)
  @discarded.put(project, now)
}

pub fn Matrices.is_discarded(self, project: Str) -> Bool { @discarded.has(project) }

pub fn Matrices.sweep_times(self) -> store.Times<Text> { @discarded.times(it => it.due) }

const rows_per_sweep = 2_000

// Removes some of a discarded matrix's rows. The tests go last, since a question that was asked
// before the project was deleted may yet load the mutants that are left.
pub fn Matrices.sweep(edit self, project: Str) {
  if not @discarded.update(project, time => time += 1ms) { panic("it isn't discarded") }

  if @mutants.count_under(project) > 0 {
    _ = @mutants.remove_range(:under(project), rows_per_sweep)
  } else if @tests.count_under(project) > 0 {
    _ = @tests.remove_range(:under(project), rows_per_sweep)
  } else {
    @discarded.remove(project)
  }

  proof others_keep_bytes(old self, self, project)
}

// Whether `rule` is true of each project whose revision has gone up since `before`.
pub fn Matrices.all_revised(self, before: Matrices, rule: fn(Str) -> Bool) -> Bool {
  @headers.all_changes(before.headers, (project, _, now) => now is none or rule(project))
}

// The matrices' part of `State.rules`. `exists` says whether there's a project with that id.
pub fn Matrices.guard_rules(self, before: Matrices, edit tx: Tx, exists: fn(Str) -> Bool) {
  // A new table won't compile until it's listed here.
  Matrices { headers, tests, mutants, discarded, counted: _ } = self

  only_deleted = discarded.all_changes(before.discarded, (id, _, _) => not exists(id))
  tx.guard_rule("only a deleted project's matrix is discarded", only_deleted)

  is_revised = mutants.all_changes(before.mutants, ((id, _), _, _) => @has_superseded(before, id))
    and tests.all_changes(before.tests, ((id, _), _, _) => @has_superseded(before, id))
    and headers.all_changes(before.headers, (id, _, _) => @has_superseded(before, id))
  tx.guard_rule("a changed matrix has a higher revision", is_revised)

  only_grows = tests.all_changes(
    before.tests,
    ((id, _), was, _) => was is none or discarded.has(id),
  )
    and mutants.all_changes(before.mutants, ((id, _), was, now) => {
      discarded.has(id) or keeps_kills(was, now)
    })

  tx.guard_rule("no kill is lost", only_grows)

  tx.guard_rule(
    "a project is within its quota",
    @all_revised(before, project => @is_within_quota(project)),
    message: "A project may have 200,000 mutants, 200 operators, 100,000 tests and 10,000,000 kills.",
  )
}

// What every change is proved to do to a matrix that isn't discarded. It loses no mutant or kill,
// and it has the same rows unless its revision has gone up.
pub spec fn Matrices.follows(self, before: Matrices) -> Bool {
  every project: Text {
    if not @is_discarded(project) and not before.is_discarded(project) {
      @revision_of(project) >= before.revision_of(project) and every mutant: MutantName {
        is_same_revision = @revision_of(project) == before.revision_of(project)
        was = before.operator_of(project, mutant)
        (@operator_of(project, mutant) == was or was is none and not is_same_revision)
          and every test: TestName {
            @kills(project, test, mutant) == before.kills(project, test, mutant)
              or @kills(project, test, mutant) and not is_same_revision
          }
      }
    }
  }
}

// Whether the project's answers from `before` can no longer be served.
fn Matrices.has_superseded(self, before: Matrices, project: Str) -> Bool {
  @revision_of(project) > before.revision_of(project) or @discarded.has(project)
}

pub fn Matrices.revision_of(self, project: Str) -> Size {
  @headers.read(project, header => header.revision) else 0
}

fn keeps_kills(was: Mutant?, now: Mutant?) -> Bool {
  earlier = was else return true
  later = now else return false
  var killers = BitSet.new()
  for test in later.killed_by { killers.add(test) }
  later.operator == earlier.operator and earlier.killed_by.all(test => killers.has(test))
}

fn Matrices.is_within_quota(self, project: Str) -> Bool {
  header = @header(project)
  @mutants.count_under(project) <= 200_000
    and header.operators.size <= 200
    and @tests.count_under(project) <= 100_000
    and header.kills <= 10_000_000
}
