// The terms and lemmas for the claims in bytes.stet.
part of matrices

type TestRows = store.Table<TestKey, u32>

spec data MutantRows { own: store.Table<MutantKey, Mutant>, recent: RecentKills }

spec fn Matrices.mutant_rows(self) -> MutantRows { MutantRows { own: @mutants, recent: @recent } }

// What the project's stored rows count, in README.md's words.
pub spec fn Matrices.bytes_stored(self, project: Text) -> Int {
  @bytes_held(@matrix_of(project)) + @open_runs(project).sum(run => @bytes_held(run))
}

pub spec fn Matrices.bytes_held(self, matrix: Text) -> Int {
  tests_total(@tests, matrix) + mutants_total(@mutant_rows(), matrix)
}

spec fn test_weight(tests: TestRows, matrix: Text, name: TestName) -> Int {
  if tests.row((matrix, name)) is none { 0 } else { 20 + name.size }
}

spec fn mutant_weight(mutants: MutantRows, matrix: Text, name: MutantName) -> Int {
  mutant = mutants.own.row((matrix, name)) else return 0
  kills = mutant.killed_by.size + mutants.recent.of((matrix, name)).size
  20 + name.size + mutant.operator.size + 4 * kills
}

spec fn tests_total(tests: TestRows, matrix: Text) -> Int {
  opaque
  test_names(tests, matrix).sum(name => test_weight(tests, matrix, name))
}

spec fn mutants_total(mutants: MutantRows, matrix: Text) -> Int {
  opaque
  mutant_names(mutants, matrix).sum(name => mutant_weight(mutants, matrix, name))
}

spec fn test_names(tests: TestRows, matrix: Text) -> [TestName] {
  opaque

  claim result.all_distinct(name => name)
  claim every name: TestName { result.has(name) == (tests.row((matrix, name)) is not none) }

  tests.entries().filter(entry => entry.0.0 == matrix).map(entry => entry.0.1)
}

spec fn mutant_names(mutants: MutantRows, matrix: Text) -> [MutantName] {
  opaque

  claim result.all_distinct(name => name)
  claim every name: MutantName {
    result.has(name) == (mutants.own.row((matrix, name)) is not none)
  }

  mutants.own.entries().filter(entry => entry.0.0 == matrix).map(entry => entry.0.1)
}

// Whether the count that's kept for the matrix, if there is one, is right.
pub spec fn Matrices.is_counted(self, matrix: Text) -> Bool {
  @counted.row(matrix) is none
    or not @is_discarded(matrix) and @counted.row(matrix) == @bytes_held(matrix)
}

pub spec fn Matrices.has_same_bytes_except(self, before: Matrices, matrix: Text) -> Bool {
  every other: Text {
    if other != matrix {
      @bytes_held(other) == before.bytes_held(other)
        and @counted.row(other) == before.counted.row(other)
    }
  }
}

// Two lists give the same sum if they differ only in their order, and in items that count 0.
proof fn sums_agree<T: Exact>(xs: [T], ys: [T], f: fn(T) -> Int) {
  require xs.all_distinct(x => x) and ys.all_distinct(y => y)
  require (every x in xs { f(x) == 0 or ys.has(x) }) and every y in ys { f(y) == 0 or xs.has(y) }
  claim xs.sum(f) == ys.sum(f)

  prove is_permutation(xs.filter(x => f(x) != 0), ys.filter(x => f(x) != 0))

  permutation_sum(xs.filter(x => f(x) != 0), ys.filter(x => f(x) != 0), f)
  filter_sum(xs, x => f(x) != 0, f)
  filter_sum(ys, x => f(x) != 0, f)
}

// A total can be added up over any list that has each of the matrix's names once.
proof fn tests_add_up(tests: TestRows, matrix: Text, names: [TestName]) {
  require names.all_distinct(name => name)
  require every name: TestName { tests.row((matrix, name)) is none or names.has(name) }
  claim tests_total(tests, matrix) == names.sum(name => test_weight(tests, matrix, name))

  sums_agree(test_names(tests, matrix), names, name => test_weight(tests, matrix, name))
}

proof fn mutants_add_up(mutants: MutantRows, matrix: Text, names: [MutantName]) {
  require names.all_distinct(name => name)
  require every name: MutantName { mutants.own.row((matrix, name)) is none or names.has(name) }
  claim mutants_total(mutants, matrix) == names.sum(name => mutant_weight(mutants, matrix, name))

  sums_agree(mutant_names(mutants, matrix), names, name => mutant_weight(mutants, matrix, name))
}

// Storing a row moves its matrix's total by as much as that row's weight.
proof fn test_is_put(was: TestRows, now: TestRows, matrix: Text, put: TestName) {
  require now.differs_only_at(was, (matrix, put)) and now.row((matrix, put)) is not none
  claim tests_total(now, matrix) - test_weight(now, matrix, put)
    == tests_total(was, matrix) - test_weight(was, matrix, put)

  tests_add_up(was, matrix, test_names(now, matrix))
}

proof fn mutant_is_put(was: MutantRows, now: MutantRows, matrix: Text, put: MutantName) {
  require now.own.differs_only_at(was.own, (matrix, put)) and now.own.row((matrix, put)) is not none
  require every key: MutantKey {
    key == (matrix, put) or now.recent.of(key) == was.recent.of(key)
  }

  claim mutants_total(now, matrix) - mutant_weight(now, matrix, put)
    == mutants_total(was, matrix) - mutant_weight(was, matrix, put)

  mutants_add_up(was, matrix, mutant_names(now, matrix))
}

// A project's bytes are those of its matrices, so they stay the same if it looks the same.
pub proof fn same_looks_same_bytes(before: Matrices, after: Matrices) {
  claim every project: Text {
    if after.looks_same(before, project) {
      after.bytes_stored(project) == before.bytes_stored(project)
    }
  }
}

// A matrix's bytes depend on no other matrix's rows.
proof fn others_keep_bytes(before: Matrices, after: Matrices, matrix: Text) {
  require every key: TestKey {
    key.0 == matrix or after.tests.row(key) == before.tests.row(key)
  }

  require every key: MutantKey {
    key.0 == matrix or identical(after.stored(key), before.stored(key))
  }

  claim every other: Text {
    if other != matrix { after.bytes_held(other) == before.bytes_held(other) }
  } by {
    same_rows_same_bytes(before, after, other)
  }
}

proof fn same_rows_same_bytes(before: Matrices, after: Matrices, matrix: Text) {
  claim if (every name: TestName {
    after.tests.row((matrix, name)) == before.tests.row((matrix, name))
  })
      and (every name: MutantName {
        identical(after.stored((matrix, name)), before.stored((matrix, name)))
      }) {
    after.bytes_held(matrix) == before.bytes_held(matrix)
  } by {
    tests_add_up(before.tests, matrix, test_names(after.tests, matrix))
    mutants_add_up(before.mutant_rows(), matrix, mutant_names(after.mutant_rows(), matrix))
  }
}
