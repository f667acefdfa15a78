// The terms of the claims about a project's bytes.
part of matrices

type TestRows = store.Table<(Text, TestName), u32>
type MutantRows = store.Table<(Text, MutantName), Mutant>

// What the project's stored rows count, in README.md's words.
pub spec fn Matrices.bytes_stored(self, project: Text) -> Int {
  tests_total(@tests, project) + mutants_total(@mutants, project)
}

spec fn test_weight(tests: TestRows, project: Text, name: TestName) -> Int {
  if tests.row((project, name)) is none { 0 } else { 20 + name.size }
}

spec fn mutant_weight(mutants: MutantRows, project: Text, name: MutantName) -> Int {
  mutant = mutants.row((project, name)) else return 0
  20 + name.size + mutant.operator.size + 4 * mutant.killed_by.size
}

spec fn tests_total(tests: TestRows, project: Text) -> Int {
  opaque
  test_names(tests, project).sum(name => test_weight(tests, project, name))
}

spec fn mutants_total(mutants: MutantRows, project: Text) -> Int {
  opaque
  mutant_names(mutants, project).sum(name => mutant_weight(mutants, project, name))
}

spec fn test_names(tests: TestRows, project: Text) -> [TestName] {
  opaque

  claim result.all_distinct(name => name)
  claim every name: TestName { result.has(name) == (tests.row((project, name)) is not none) }

  tests.entries().filter(entry => entry.0.0 == project).map(entry => entry.0.1)
}

spec fn mutant_names(mutants: MutantRows, project: Text) -> [MutantName] {
  opaque

  claim result.all_distinct(name => name)
  claim every name: MutantName {
    result.has(name) == (mutants.row((project, name)) is not none)
  }

  mutants.entries().filter(entry => entry.0.0 == project).map(entry => entry.0.1)
}

// Whether the count that's kept for the project, if there is one, is right.
pub spec fn Matrices.is_counted(self, project: Text) -> Bool {
  @counted.row(project) is none
    or not @is_discarded(project) and @counted.row(project) == @bytes_stored(project)
}

pub spec fn Matrices.has_same_bytes_except(self, before: Matrices, project: Text) -> Bool {
  every other: Text {
    if other != project {
      @bytes_stored(other) == before.bytes_stored(other)
        and @counted.row(other) == before.counted.row(other)
    }
  }
}

// Two lists give the same sum if they differ only in their order, and in items that count 0.
proof fn sums_agree<T: Exact>(xs: [T], ys: [T], f: fn(T) -> Int) {
  require xs.all_distinct(x => x) and ys.all_distinct(y => y)
  require (every x in xs { f(x) == 0 or ys.has(x) }) and every y in ys { f(y) == 0 or xs.has(y) }
  claim xs.sum(f) == ys.sum(f)

  prove is_permutation(xs.filter(x => f(x) != 0), ys.filter(x => f(x) != 0))

  permutation_sum(xs.filter(x => f(x) != 0), ys.filter(x => f(x) != 0), f)
  filter_sum(xs, x => f(x) != 0, f)
  filter_sum(ys, x => f(x) != 0, f)
}

// A total can be added up over any list that has each of the project's names once.
proof fn tests_add_up(tests: TestRows, project: Text, names: [TestName]) {
  require names.all_distinct(name => name)
  require every name: TestName { tests.row((project, name)) is none or names.has(name) }
  claim tests_total(tests, project) == names.sum(name => test_weight(tests, project, name))

  sums_agree(test_names(tests, project), names, name => test_weight(tests, project, name))
}

proof fn mutants_add_up(mutants: MutantRows, project: Text, names: [MutantName]) {
  require names.all_distinct(name => name)
  require every name: MutantName { mutants.row((project, name)) is none or names.has(name) }
  claim mutants_total(mutants, project) == names.sum(name => mutant_weight(mutants, project, name))

  sums_agree(mutant_names(mutants, project), names, name => mutant_weight(mutants, project, name))
}

// Storing a row moves its project's total by as much as that row's weight.
proof fn test_is_put(was: TestRows, now: TestRows, project: Text, put: TestName) {
  require now.differs_only_at(was, (project, put)) and now.row((project, put)) is not none
  claim tests_total(now, project) - test_weight(now, project, put)
    == tests_total(was, project) - test_weight(was, project, put)

  tests_add_up(was, project, test_names(now, project))
}

proof fn mutant_is_put(was: MutantRows, now: MutantRows, project: Text, put: MutantName) {
  require now.differs_only_at(was, (project, put)) and now.row((project, put)) is not none
  claim mutants_total(now, project) - mutant_weight(now, project, put)
    == mutants_total(was, project) - mutant_weight(was, project, put)

  mutants_add_up(was, project, mutant_names(now, project))
}

// A project's bytes depend on no other project's rows.
proof fn others_keep_bytes(before: Matrices, after: Matrices, project: Text) {
  require every key: (Text, TestName) {
    key.0 == project or after.tests.row(key) == before.tests.row(key)
  }

  require every key: (Text, MutantName) {
    key.0 == project or identical(after.mutants.row(key), before.mutants.row(key))
  }

  claim every other: Text {
    if other != project { after.bytes_stored(other) == before.bytes_stored(other) }
  } by {
    same_rows_same_bytes(before, after, other)
  }
}

proof fn same_rows_same_bytes(before: Matrices, after: Matrices, project: Text) {
  claim if (every name: TestName {
    after.tests.row((project, name)) == before.tests.row((project, name))
  })
      and (every name: MutantName {
        identical(after.mutants.row((project, name)), before.mutants.row((project, name)))
      }) {
    after.bytes_stored(project) == before.bytes_stored(project)
  } by {
    tests_add_up(before.tests, project, test_names(after.tests, project))
    mutants_add_up(before.mutants, project, mutant_names(after.mutants, project))
  }
}
