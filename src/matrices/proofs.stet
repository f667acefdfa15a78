// The terms of the claims about the stored rows.
part of matrices

spec fn says_mutant(rows: [KillRow], mutant: MutantName) -> Bool {
  any row in rows { row.mutant == mutant }
}

spec fn says_test(rows: [KillRow], test: TestName) -> Bool {
  any row in rows { row.killed_by.has(test) }
}

spec fn says_kill(rows: [KillRow], test: TestName, mutant: MutantName) -> Bool {
  any row in rows { row.mutant == mutant and row.killed_by.has(test) }
}

spec fn has_two_operators(rows: [KillRow]) -> Bool {
  any a in rows {
    any b in rows { a.mutant == b.mutant and a.operator != b.operator }
  }
}

spec fn has_number(tests: [TestName], numbers: Map<TestName, u32>, number: u32) -> Bool {
  any test in tests { numbers.get(test) == number }
}

spec fn is_killed_by(mutant: Mutant?, number: u32) -> Bool {
  mutant is some(found) and found.killed_by.has(number)
}

spec fn is_gathered(
  by_name: Map<MutantName, Mutant>,
  rows: [KillRow],
  numbers: Map<TestName, u32>,
) -> Bool {
  (every row in rows { by_name.get(row.mutant)?.operator == row.operator })
    and every name: MutantName {
      by_name.has(name) == says_mutant(rows, name) and every number: u32 {
        is_killed_by(by_name.get(name), number) == any row in rows {
          row.mutant == name and has_number(row.killed_by, numbers, number)
        }
      }
    }
}

spec fn clashes(stored: Mutant?, sent: Mutant) -> Bool {
  stored is some(mutant) and mutant.operator != sent.operator
}

// All that's stored of one mutant.
spec data Stored { row: Mutant?, recent: List<u32> }

spec fn Matrices.stored(self, key: MutantKey) -> Stored {
  Stored { row: @mutants.row(key), recent: @recent.of(key) }
}

spec fn Stored.settled(self) -> [u32] { @row?.killed_by else [] }

spec fn Stored.killers(self) -> [u32] { @settled() + @recent }

spec fn Stored.has(self, number: u32) -> Bool { @row is not none and @killers().has(number) }

// Whether its own row can be searched, and says by itself whether the mutant is killed.
spec fn Stored.is_in_order(self) -> Bool {
  @settled().is_sorted() and (@recent.is_empty() or not @settled().is_empty())
}

spec fn Stored.is_tidy(self) -> Bool {
  @is_in_order() and @killers().all_distinct(number => number)
}

spec fn Stored.is_below(self, count: Int) -> Bool {
  every number: u32 { number < count or not @has(number) }
}

spec fn Matrices.is_tidy(self, matrix: Text) -> Bool {
  every name: MutantName { @stored((matrix, name)).is_tidy() }
}

spec fn is_merged(now: Stored, was: Stored, sent: Mutant, first_new: Int) -> Bool {
  now.row?.operator == sent.operator
    and if was.is_tidy() and was.is_below(first_new) {
      now.is_tidy() and every number: u32 {
        now.has(number) == (was.has(number) or sent.killed_by.has(number))
      }
    }
}

proof fn kills_are_added(was: Stored, now: Stored, added: [u32]) {
  require is_permutation(now.killers(), was.killers() + added)
  claim if was.is_tidy()
      and added.all_distinct(number => number)
      and (every number in added { not was.killers().has(number) }) {
    now.killers().all_distinct(number => number)
  }
}

spec fn Matrices.test_count(self, matrix: Text) -> Int { @tests.count_in(:under(matrix)) }

spec fn Matrices.has_distinct_numbers(self, matrix: Text) -> Bool {
  every test: TestName {
    if @tests.row((matrix, test)) is some(number) {
      number < @test_count(matrix)
        and every other: TestName { other == test or @tests.row((matrix, other)) != number }
    }
  }
}

// Whether each of the matrix's tests has a number of its own, and its mutants list only those, once
// each.
pub spec fn Matrices.is_well_numbered(self, matrix: Text) -> Bool {
  @has_distinct_numbers(matrix) and @is_tidy(matrix) and every name: MutantName {
    every number: u32 {
      if @stored((matrix, name)).has(number) {
        any test: TestName { @tests.row((matrix, test)) == number }
      }
    }
  }
}

// Whether the matrix has the tests in `numbers`, and no other test has come or gone.
spec fn Matrices.has_numbered(
  self,
  before: Matrices,
  matrix: Text,
  numbers: Map<TestName, u32>,
) -> Bool {
  (every test, number in numbers { @tests.row((matrix, test)) == number })
    and (every key: (Text, TestName) {
      @tests.row(key) == before.tests.row(key)
        or (key.0 == matrix and numbers.has(key.1) and before.tests.row(key) is none)
    })
    and (every other: Text {
      other == matrix or @test_count(other) == before.test_count(other)
    })
    and if before.has_distinct_numbers(matrix) { @has_distinct_numbers(matrix) }
}

spec fn Matrices.has_same_rows(self, before: Matrices) -> Bool {
  identical(@headers, before.headers)
    and identical(@mutants, before.mutants)
    and identical(@recent, before.recent)
    and every key: (Text, TestName) { @tests.row(key) == before.tests.row(key) }
}

spec fn Matrices.has_same_mutant_counts_except(self, before: Matrices, matrix: Text) -> Bool {
  every other: Text {
    other == matrix or @mutants.count_in(:under(other)) == before.mutants.count_in(:under(other))
  }
}

spec fn Matrices.is_same_except(self, before: Matrices, matrix: Text) -> Bool {
  identical(@discarded, before.discarded)
    and @has_same_mutant_counts_except(before, matrix)
    and (every other: Text {
      other == matrix or @test_count(other) == before.test_count(other)
    })
    and (every key: (Text, TestName) {
      key.0 == matrix or @tests.row(key) == before.tests.row(key)
    })
    and every key: (Text, MutantName) {
      key.0 == matrix or identical(@stored(key), before.stored(key))
    }
}

spec fn Matrices.has_merged(
  self,
  before: Matrices,
  matrix: Text,
  by_name: Map<MutantName, Mutant>,
  first_new: Int,
) -> Bool {
  every key: (Text, MutantName) {
    if key.0 == matrix and by_name.get(key.1) is some(sent) {
      is_merged(@stored(key), before.stored(key), sent, first_new)
    } else {
      identical(@stored(key), before.stored(key))
    }
  }
}

spec fn says_number(
  rows: [KillRow],
  numbers: Map<TestName, u32>,
  name: MutantName,
  number: u32,
) -> Bool {
  any row in rows {
    row.mutant == name and has_number(row.killed_by, numbers, number)
  }
}

// What the steps of `Matrices.add_to` have done to the tests' numbers, in terms of their names.
proof fn upload_is_stored(
  before: Matrices,
  after: Matrices,
  matrix: Text,
  rows: [KillRow],
  numbers: Map<TestName, u32>,
  by_name: Map<MutantName, Mutant>,
) {
  require after.has_numbered(before, matrix, numbers)
  require every test: TestName { numbers.has(test) == says_test(rows, test) }
  require is_gathered(by_name, rows, numbers)
    and after.has_merged(before, matrix, by_name, before.test_count(matrix))

  claim if before.is_well_numbered(matrix) { after.is_well_numbered(matrix) }
  claim if before.is_well_numbered(matrix) {
    every test: TestName {
      every mutant: MutantName {
        after.kills(matrix, test, mutant)
          == (before.kills(matrix, test, mutant) or says_kill(rows, test, mutant))
      }
    }
  }

  // A new test comes with a kill, so it changes a mutant too.
  claim if before.is_well_numbered(matrix)
      and identical(after.mutants, before.mutants)
      and identical(after.recent, before.recent) {
    every key: (Text, TestName) { after.tests.row(key) == before.tests.row(key) }
  }

  if before.is_well_numbered(matrix) {
    prove every name: MutantName {
      every number: u32 {
        if after.stored((matrix, name)).has(number) {
          any test: TestName { after.tests.row((matrix, test)) == number }
        }
      }
    }

    prove every test: TestName {
      every name: MutantName {
        if after.tests.row((matrix, test)) is some(number) {
          says_number(rows, numbers, name, number) == says_kill(rows, test, name)
            and before.stored((matrix, name)).has(number) == before.kills(matrix, test, name)
        }
      }
    }

    prove every test: TestName {
      every name: MutantName {
        after.kills(matrix, test, name)
          == (before.kills(matrix, test, name) or says_kill(rows, test, name))
      }
    }

    prove every row in rows {
      every test in row.killed_by { after.kills(matrix, test, row.mutant) }
    }
  }
}

// Whether each loaded mutant is a different one of the matrix's, as it's stored.
spec fn Matrices.has_loaded(self, matrix: Text, loaded: Matrix) -> Bool {
  loaded.operators.size == loaded.names.size
    and loaded.kill_sets.size == loaded.names.size
    and loaded.names.all_distinct(name => name)
    and every at, name in loaded.names {
      @mutants.row((matrix, name)) is some(mutant)
        and mutant.operator == loaded.operators[at]
        and has_same_numbers(loaded.kill_sets[at].tests, @stored((matrix, name)).killers())
    }
}

spec fn has_same_numbers(tests: [u32], others: [u32]) -> Bool {
  every number: u32 { tests.has(number) == others.has(number) }
}

proof fn numbers_stand_for_names(stored: Matrices, matrix: Text, loaded: Matrix) {
  require stored.has_loaded(matrix, loaded) and stored.is_well_numbered(matrix)

  spec (names, sets) = (loaded.names, loaded.kill_sets)

  claim every a, name in names { stored.is_killed(matrix, name) == (sets[a].tests.size > 0) }

  claim every a, name in names {
    every b, other in names {
      stored.subsumes(matrix, name, other) == dominators.subsumes(sets[a].tests, sets[b].tests)
    }
  } by {
    subsumes_by_name(stored, matrix, name, sets[a].tests, other, sets[b].tests)
  }
}

spec fn Matrices.has_numbers(self, matrix: Text, name: MutantName, tests: [u32]) -> Bool {
  @mutants.row((matrix, name)) is not none
    and has_same_numbers(tests, @stored((matrix, name)).killers())
}

proof fn killed_by_own_row(stored: Matrices, matrix: Text, name: MutantName) {
  require stored.is_well_numbered(matrix)
  claim stored.is_killed(matrix, name) == (stored.stored((matrix, name)).settled().size > 0)
}

proof fn one_more_is_tallied(
  stored: Matrices,
  matrix: Text,
  seen: [MutantName],
  name: MutantName,
  mutant: Mutant,
) {
  require identical(stored.mutants.row((matrix, name)), some(mutant))
  claim every operator: Text {
    stored.made_by(matrix, seen + [name], [operator]).size
      == stored.made_by(matrix, seen, [operator]).size
        + if operator == mutant.operator { 1 } else { 0 }
  }

  claim if stored.is_well_numbered(matrix) {
    every operator: Text {
      stored.count_killed(matrix, stored.made_by(matrix, seen + [name], [operator]))
        == stored.count_killed(matrix, stored.made_by(matrix, seen, [operator]))
          + if operator == mutant.operator and not mutant.killed_by.is_empty() { 1 } else { 0 }
    }
  }

  if stored.is_well_numbered(matrix) { killed_by_own_row(stored, matrix, name) }
}

proof fn subsumes_by_name(
  stored: Matrices,
  matrix: Text,
  name: MutantName,
  tests: [u32],
  other: MutantName,
  other_tests: [u32],
) {
  require stored.is_well_numbered(matrix) and stored.has_numbers(matrix, name, tests)
  require stored.has_numbers(matrix, other, other_tests)
  claim stored.subsumes(matrix, name, other) == dominators.subsumes(tests, other_tests)
}

proof fn order_is_ignored(
  stored: Matrices,
  matrix: Text,
  mutants: [MutantName],
  reordered: [MutantName],
  operator: Text,
  tally: Tally,
) {
  require mutants.all_distinct(name => name) and reordered.all_distinct(name => name)
  require every name: MutantName { mutants.has(name) == reordered.has(name) }
  require stored.is_tally(matrix, mutants, operator, tally)
  claim stored.is_tally(matrix, reordered, operator, tally)

  prove is_permutation(mutants, reordered)
  prove is_permutation(
    stored.made_by(matrix, mutants, [operator]),
    stored.made_by(matrix, reordered, [operator]),
  )
}

// Whether each of the project's matrices is a different one, which no other project uses and the
// sweep leaves alone.
pub spec fn Matrices.has_own_matrices(self, project: Text) -> Bool {
  runs = @open_runs(project)
  @is_own(project, @matrix_of(project))
    and runs.all_distinct(run => run)
    and every run in runs { run != @matrix_of(project) and @is_own(project, run) }
}

spec fn Matrices.is_own(self, project: Text, matrix: Text) -> Bool {
  @project_of(matrix) == project and not @is_discarded(matrix)
}

// Whether the project's answers are as they were, and so is its revision.
pub spec fn Matrices.has_same_matrix(self, before: Matrices, project: Text) -> Bool {
  matrix = @matrix_of(project)
  matrix == before.matrix_of(project)
    and @revision_in(matrix) == before.revision_in(matrix)
    and @holds_same(matrix, before, matrix)
}

// Whether every count that's kept is right, and every matrix that may be read is well numbered.
pub spec fn Matrices.is_sound(self) -> Bool {
  every matrix: Text {
    @is_counted(matrix) and (@is_discarded(matrix) or @is_well_numbered(matrix))
  }
}

spec fn Matrices.has_same_records(self, before: Matrices, matrix: Text) -> Bool {
  identical(@headers.row(matrix), before.headers.row(matrix))
    and @counted.row(matrix) == before.counted.row(matrix)
    and @discarded.row(matrix) == before.discarded.row(matrix)
    and identical(@runs.row(matrix), before.runs.row(matrix))
}

spec fn Matrices.has_discarded(self, before: Matrices, matrices: [Text]) -> Bool {
  identical(@tests, before.tests)
    and identical(@mutants, before.mutants)
    and identical(@recent, before.recent)
    and identical(@open, before.open)
    and identical(@finished, before.finished)
    and every matrix: Text {
      if matrices.has(matrix) {
        @is_discarded(matrix) and @counted.row(matrix) is none
      } else {
        @has_same_records(before, matrix)
      }
    }
}

// Whether no row has changed, and nothing else has that's another project's.
pub spec fn Matrices.is_same_outside(self, before: Matrices, project: Text) -> Bool {
  identical(@tests, before.tests)
    and identical(@mutants, before.mutants)
    and identical(@recent, before.recent)
    and @open.differs_only_at(before.open, project)
    and @finished.differs_only_at(before.finished, project)
    and every matrix: Text {
      before.project_of(matrix) == project or @has_same_records(before, matrix)
    }
}

// Whether each matrix is as it was, unless it's discarded.
pub spec fn Matrices.has_only_lost(self, before: Matrices) -> Bool {
  identical(@tests, before.tests)
    and identical(@mutants, before.mutants)
    and identical(@recent, before.recent)
    and every matrix: Text { @is_discarded(matrix) or @has_same_records(before, matrix) }
}

// Whether each matrix that wasn't discarded is as it was.
pub spec fn Matrices.has_only_swept(self, before: Matrices) -> Bool {
  identical(@headers, before.headers)
    and identical(@runs, before.runs)
    and identical(@open, before.open)
    and identical(@finished, before.finished)
    and (every matrix: Text { before.is_discarded(matrix) or not @is_discarded(matrix) })
    and (every key: (Text, TestName) {
      before.is_discarded(key.0) or @tests.row(key) == before.tests.row(key)
    })
    and every key: (Text, MutantName) {
      before.is_discarded(key.0) or identical(@stored(key), before.stored(key))
    }
}

pub spec fn Matrices.has_same_runs(self, before: Matrices, project: Text) -> Bool {
  @matrix_of(project) == before.matrix_of(project)
    and @open_runs(project) == before.open_runs(project)
}

// Whether all that's shown of the project's matrix and runs is as it was.
pub spec fn Matrices.looks_same(self, before: Matrices, project: Text) -> Bool {
  @has_same_runs(before, project)
    and @has_same_size(before, @matrix_of(project))
    and every run in @open_runs(project) { @has_same_size(before, run) }
}

spec fn Matrices.has_same_size(self, before: Matrices, matrix: Text) -> Bool {
  @has_same_records(before, matrix)
    and @mutants.count_in(:under(matrix)) == before.mutants.count_in(:under(matrix))
    and @test_count(matrix) == before.test_count(matrix)
    and @bytes_held(matrix) == before.bytes_held(matrix)
}

// Whether a change to the project has kept the matrices sound, and left the other project alone.
pub spec fn Matrices.spares(self, before: Matrices, project: Text, other: Text) -> Bool {
  if before.is_sound() and before.has_own_matrices(project) {
    @is_sound()
      and if other != project and before.has_own_matrices(other) {
        @has_own_matrices(other) and @looks_same(before, other)
      }
  }
}
