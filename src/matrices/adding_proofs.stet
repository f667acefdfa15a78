// The terms and lemmas for the claims in adding.stet.
part of matrices

spec fn says_mutant(rows: [KillRow], mutant: MutantName) -> Bool {
  any row in rows { row.mutant == mutant }
}

spec fn says_test(rows: [KillRow], test: TestName) -> Bool {
  any row in rows { row.killed_by.has(test) }
}

spec fn says_kill(rows: [KillRow], test: TestName, mutant: MutantName) -> Bool {
  any row in rows { row.mutant == mutant and row.killed_by.has(test) }
}

spec fn has_two_operators(rows: [KillRow]) -> Bool {
  any a in rows {
    any b in rows { a.mutant == b.mutant and a.operator != b.operator }
  }
}

spec fn has_number(tests: [TestName], numbers: Map<TestName, u32>, number: u32) -> Bool {
  any test in tests { numbers.get(test) == number }
}

spec fn is_killed_by(mutant: Mutant?, number: u32) -> Bool {
  mutant is some(found) and found.killed_by.has(number)
}

spec fn is_gathered(
  by_name: Map<MutantName, Mutant>,
  rows: [KillRow],
  numbers: Map<TestName, u32>,
) -> Bool {
  (every row in rows { by_name.get(row.mutant)?.operator == row.operator })
    and every name: MutantName {
      by_name.has(name) == says_mutant(rows, name) and every number: u32 {
        is_killed_by(by_name.get(name), number) == any row in rows {
          row.mutant == name and has_number(row.killed_by, numbers, number)
        }
      }
    }
}

spec fn clashes(stored: Mutant?, sent: Mutant) -> Bool {
  stored is some(mutant) and mutant.operator != sent.operator
}

spec fn Stored.is_below(self, count: Int) -> Bool {
  every number: u32 { number < count or not @has(number) }
}

spec fn is_merged(now: Stored, was: Stored, sent: Mutant, first_new: Int) -> Bool {
  now.row?.operator == sent.operator
    and if was.is_tidy() and was.is_below(first_new) {
      now.is_tidy() and every number: u32 {
        now.has(number) == (was.has(number) or sent.killed_by.has(number))
      }
    }
}

proof fn kills_are_added(was: Stored, now: Stored, added: [u32]) {
  require is_permutation(now.killers(), was.killers() + added)
  claim if was.is_tidy()
      and added.all_distinct(number => number)
      and (every number in added { not was.killers().has(number) }) {
    now.killers().all_distinct(number => number)
  }
}

// Whether the matrix has the tests in `numbers`, and no other test has come or gone.
spec fn Matrices.has_numbered(
  self,
  before: Matrices,
  matrix: Text,
  numbers: Map<TestName, u32>,
) -> Bool {
  (every test, number in numbers { @tests.row((matrix, test)) == number })
    and (every key: TestKey {
      @tests.row(key) == before.tests.row(key)
        or (key.0 == matrix and numbers.has(key.1) and before.tests.row(key) is none)
    })
    and (every other: Text {
      other == matrix or @test_count(other) == before.test_count(other)
    })
    and if before.has_distinct_numbers(matrix) { @has_distinct_numbers(matrix) }
}

spec fn Matrices.has_same_rows(self, before: Matrices) -> Bool {
  identical(@headers, before.headers)
    and identical(@mutants, before.mutants)
    and identical(@recent, before.recent)
    and every key: TestKey { @tests.row(key) == before.tests.row(key) }
}

spec fn Matrices.has_same_mutant_counts_except(self, before: Matrices, matrix: Text) -> Bool {
  every other: Text {
    other == matrix or @mutants.count_in(:under(other)) == before.mutants.count_in(:under(other))
  }
}

spec fn Matrices.is_same_except(self, before: Matrices, matrix: Text) -> Bool {
  identical(@discarded, before.discarded)
    and @has_same_mutant_counts_except(before, matrix)
    and (every other: Text {
      other == matrix or @test_count(other) == before.test_count(other)
    })
    and (every key: TestKey { key.0 == matrix or @tests.row(key) == before.tests.row(key) })
    and every key: MutantKey {
      key.0 == matrix or identical(@stored(key), before.stored(key))
    }
}

spec fn Matrices.has_merged(
  self,
  before: Matrices,
  matrix: Text,
  by_name: Map<MutantName, Mutant>,
  first_new: Int,
) -> Bool {
  every key: MutantKey {
    if key.0 == matrix and by_name.get(key.1) is some(sent) {
      is_merged(@stored(key), before.stored(key), sent, first_new)
    } else {
      identical(@stored(key), before.stored(key))
    }
  }
}

spec fn says_number(
  rows: [KillRow],
  numbers: Map<TestName, u32>,
  name: MutantName,
  number: u32,
) -> Bool {
  any row in rows {
    row.mutant == name and has_number(row.killed_by, numbers, number)
  }
}

// What the steps of `Matrices.add_to` have done to the tests' numbers, in terms of their names.
proof fn upload_is_stored(
  before: Matrices,
  after: Matrices,
  matrix: Text,
  rows: [KillRow],
  numbers: Map<TestName, u32>,
  by_name: Map<MutantName, Mutant>,
) {
  require after.has_numbered(before, matrix, numbers)
  require every test: TestName { numbers.has(test) == says_test(rows, test) }
  require is_gathered(by_name, rows, numbers)
    and after.has_merged(before, matrix, by_name, before.test_count(matrix))

  claim if before.is_well_numbered(matrix) { after.is_well_numbered(matrix) }
  claim if before.is_well_numbered(matrix) {
    every test: TestName {
      every mutant: MutantName {
        after.kills(matrix, test, mutant)
          == (before.kills(matrix, test, mutant) or says_kill(rows, test, mutant))
      }
    }
  }

  // A new test comes with a kill, so it changes a mutant too.
  claim if before.is_well_numbered(matrix)
      and identical(after.mutants, before.mutants)
      and identical(after.recent, before.recent) {
    every key: TestKey { after.tests.row(key) == before.tests.row(key) }
  }

  if before.is_well_numbered(matrix) {
    prove every name: MutantName {
      every number: u32 {
        if after.stored((matrix, name)).has(number) {
          any test: TestName { after.tests.row((matrix, test)) == number }
        }
      }
    }

    prove every test: TestName {
      every name: MutantName {
        if after.tests.row((matrix, test)) is some(number) {
          says_number(rows, numbers, name, number) == says_kill(rows, test, name)
            and before.stored((matrix, name)).has(number) == before.kills(matrix, test, name)
        }
      }
    }

    prove every test: TestName {
      every name: MutantName {
        after.kills(matrix, test, name)
          == (before.kills(matrix, test, name) or says_kill(rows, test, name))
      }
    }

    prove every row in rows {
      every test in row.killed_by { after.kills(matrix, test, row.mutant) }
    }
  }
}
