// Merges an upload or a part into a matrix.
part of matrices

// Adds the rows to an open run, or with none, to the project's matrix, and returns its new size. If
// it already has all that they say, nothing changes. A failure can come after some edits, so the
// change has to fail too.
pub fn Matrices.add(edit self, grant: Grant, run: Str?, rows: [KillRow]) -> Summary {
  // The rows go where they were sent.
  claim if succeeds and (old self).is_sound() and (old self).has_own_matrices(grant.project) {
    every row in rows {
      matrix = run else @matrix_of(grant.project)
      @operator_of(matrix, row.mutant) == row.operator
        and every test in row.killed_by { @kills(matrix, test, row.mutant) }
    }
  }

  // A part leaves the project's own matrix alone.
  claim if succeeds and run is not none and (old self).has_own_matrices(grant.project) {
    @has_same_matrix(old self, grant.project)
  }

  // The matrices stay sound, and other projects keep their sizes and their bytes.
  claim if succeeds {
    every other: Text { @spares(old self, grant.project, other) }
  }

  if run is some(id) and not @is_open(grant, id) { fail error.not_found() }

  matrix: Text = run else @matrix_of(grant.project)
  @add_to(matrix, rows)
  @summary_in(matrix)
}

fn Matrices.add_to(edit self, matrix: Text, rows: [KillRow]) {
  spec before = old self

  // It refuses only rows that would give a mutant a second operator.
  claim fails
    == (has_two_operators(rows) or any row in rows {
      before.operator_of(matrix, row.mutant) is some(operator) and operator != row.operator
    })

  // The matrix then has every mutant and kill that it had or was sent, and no others.
  claim if succeeds {
    every row in rows { @operator_of(matrix, row.mutant) == row.operator }
  }

  claim if succeeds {
    every mutant: MutantName {
      @operator_of(matrix, mutant) == before.operator_of(matrix, mutant)
        or before.operator_of(matrix, mutant) is none and says_mutant(rows, mutant)
    }
  }

  claim if succeeds and before.is_well_numbered(matrix) {
    @is_well_numbered(matrix) and every test: TestName {
      every mutant: MutantName {
        @kills(matrix, test, mutant)
          == (before.kills(matrix, test, mutant) or says_kill(rows, test, mutant))
      }
    }
  }

  // Any change raises this matrix's revision. Other matrices keep their rows and revisions, so
  // their answers stay cached.
  claim if succeeds and before.is_well_numbered(matrix) {
    @revision_in(matrix) > before.revision_in(matrix) or @has_same_rows(before)
  }

  claim if succeeds { @is_same_except(before, matrix) }
  claim @headers.differs_only_at(before.headers, matrix)

  // Its count stays right, and no other matrix's bytes change.
  claim if succeeds and before.is_sound() and not before.is_discarded(matrix) {
    @is_counted(matrix)
  }

  claim if succeeds { @has_same_bytes_except(before, matrix) }

  bytes_before = @bytes_in(matrix)
  var bytes = bytes_before
  first_new = @tests.count_under(matrix)
  numbers = @number_tests(matrix, rows, edit bytes)
  by_name = gather(rows, numbers)
  @merge_all(matrix, by_name, first_new, edit bytes)
  if bytes != bytes_before { @counted.put(matrix, bytes) }
  proof upload_is_stored(before, self, matrix, rows, numbers, by_name)
  proof others_keep_bytes(before, self, matrix)
}

// The tests from `first_new` on were numbered for this upload.
fn Matrices.merge_all(
  edit self,
  matrix: Text,
  by_name: Map<MutantName, Mutant>,
  first_new: Int,
  edit bytes: Int,
) {
  spec before = old self

  claim identical(@tests, before.tests) and identical(@discarded, before.discarded)
  claim @headers.differs_only_at(before.headers, matrix) and identical(@counted, before.counted)
  claim if succeeds and before.is_tidy(matrix) {
    bytes - old bytes
      == mutants_total(@mutant_rows(), matrix) - mutants_total(before.mutant_rows(), matrix)
  }

  claim fails == any name, sent in by_name { clashes(before.mutants.row((matrix, name)), sent) }
  claim @has_same_mutant_counts_except(before, matrix)
  claim if succeeds { @has_merged(before, matrix, by_name, first_new) }
  claim if succeeds {
    @revision_in(matrix) > before.revision_in(matrix) or identical(self, before)
  }

  var header = @header(matrix), is_changed = false
  for name, sent in by_name {
    invariant @has_same_mutant_counts_except(before, matrix)
    invariant is_changed or identical(self, before)

    invariant every key: MutantKey {
      if key.0 == matrix and by_name.get(key.1) is some(done) and not _rest.has(key.1) {
        not clashes(before.mutants.row(key), done)
          and is_merged(@stored(key), before.stored(key), done, first_new)
      } else {
        identical(@stored(key), before.stored(key))
      }
    }

    if @merge((matrix, name), sent, first_new, edit header, edit bytes) { is_changed = true }
  }

  if not is_changed { return }
  header.revision += 1
  @headers.put(matrix, header)
}

// Returns whether the stored mutant had to change.
fn Matrices.merge(
  edit self,
  key: MutantKey,
  sent: Mutant,
  first_new: Int,
  edit header: Header,
  edit bytes: Int,
) -> Bool {
  spec before = old self

  claim identical(self, Matrices { ..before, mutants: @mutants, recent: @recent })
  claim @mutants.differs_only_at(before.mutants, key)
  claim every other: MutantKey { other == key or @recent.of(other) == before.recent.of(other) }
  claim header.revision == old header.revision
  claim fails == clashes(before.mutants.row(key), sent)
  claim if succeeds { is_merged(@stored(key), before.stored(key), sent, first_new) }
  claim if succeeds { result or identical(self, before) }
  claim if succeeds and before.stored(key).is_tidy() {
    bytes - old bytes
      == mutants_total(@mutant_rows(), key.0) - mutants_total(before.mutant_rows(), key.0)
  }

  tests = KillSet.of(sent.killed_by).tests
  found = @mutants.read(key, stored => (stored.operator == sent.operator, stored.killed_by.size))
  if found is some((is_same_operator, settled)) {
    if not is_same_operator { fail other_operator(key.1) }

    // A new test has killed nothing yet, so it needn't be looked for.
    added = if tests.all(test => test >= first_new) { tests } else { @lacks(key, tests) }
    if added.is_empty() { return false }

    header.kills += added.size
    bytes += kill_bytes * added.size
    @add_kills(key, added, settled)
    proof kills_are_added(before.stored(key), @stored(key), added)
  } else {
    mutant = Mutant { operator: sent.operator, killed_by: tests }
    header.kills += tests.size
    header.operators.push_unique(sent.operator)
    bytes += mutant_bytes(key.1, mutant)
    @mutants.insert(key, mutant)
  }

  proof mutant_is_put(before.mutant_rows(), @mutant_rows(), key.0, key.1)
  true
}

// Returns those of the tests that don't kill the mutant.
fn Matrices.lacks(self, key: MutantKey, tests: [u32]) -> List<u32> {
  claim if @stored(key).is_in_order() {
    recent_kills.is_rest(result, tests, @stored(key).killers())
  }

  @recent.lacks(key, @mutants.read(key, mutant => without(tests, mutant.killed_by)) else tests)
}

// Adds kills that the mutant doesn't have yet. Its own row has `settled`.
fn Matrices.add_kills(edit self, key: MutantKey, tests: [u32], settled: Size) {
  spec was = (old self).stored(key)
  proved require @mutants.row(key)?.killed_by.size == settled

  claim identical(self, Matrices { ..old self, mutants: @mutants, recent: @recent })
  claim @mutants.differs_only_at((old self).mutants, key)
  claim every other: MutantKey {
    other == key or @recent.of(other) == (old self).recent.of(other)
  }

  claim @stored(key).row?.operator == was.row?.operator
  claim is_permutation(@stored(key).killers(), was.killers() + tests)
  claim if was.is_in_order() { @stored(key).is_in_order() }

  moving = @recent.add(key, tests, settled)
  if moving.is_empty() { return }
  _ = @mutants.update(key, mutant => mutant.killed_by = (mutant.killed_by + moving).sorted())
}

// Gathers the rows by mutant, so that each is rewritten once.
fn gather(rows: [KillRow], numbers: Map<TestName, u32>) -> Map<MutantName, Mutant> {
  claim fails == has_two_operators(rows)
  claim if succeeds { is_gathered(result, rows, numbers) }

  var by_name = Map<MutantName, Mutant>()
  for done, row in rows {
    invariant is_gathered(by_name, rows[..done], numbers)

    edit mutant =
      by_name.get_or_insert(row.mutant, Mutant { operator: row.operator, killed_by: [] })
    if mutant.operator != row.operator { fail other_operator(row.mutant) }
    mutant.killed_by.append(numbers_of(row.killed_by, numbers))
  }

  by_name
}

fn numbers_of(tests: [TestName], numbers: Map<TestName, u32>) -> List<u32> {
  claim every number: u32 { result.has(number) == has_number(tests, numbers, number) }

  tests.map(test => numbers[test])
}

// Returns the number of each test that the rows name, and gives any new test the next one.
fn Matrices.number_tests(
  edit self,
  matrix: Text,
  rows: [KillRow],
  edit bytes: Int,
) -> Map<TestName, u32> {
  claim identical(self, Matrices { ..old self, tests: @tests })
  claim @has_numbered(old self, matrix, result)
  claim every test: TestName { result.has(test) == says_test(rows, test) }
  claim bytes - old bytes == tests_total(@tests, matrix) - tests_total((old self).tests, matrix)

  named = tests_in(rows)
  var numbers = Map<TestName, u32>(), test_count = @tests.count_under(matrix)
  for test in named {
    invariant @has_numbered(old self, matrix, numbers) and test_count == @test_count(matrix)
    invariant every each: TestName {
      numbers.has(each) == (named.has(each) and not _rest.has(each))
    }

    numbers[test] = @tests.get((matrix, test)) else {
      spec was = @tests
      @tests.insert((matrix, test), u32(test_count))
      proof test_is_put(was, @tests, matrix, test)
      bytes += test_bytes(test)
      test_count += 1
      u32(test_count - 1)
    }
  }

  numbers
}

fn tests_in(rows: [KillRow]) -> Set<TestName> {
  claim every test: TestName { result.has(test) == says_test(rows, test) }

  var tests = Set<TestName>()
  for row in rows { tests.extend(row.killed_by) }

  tests
}

fn other_operator(mutant: Str) -> error.Error {
  refusal = error.conflict("a mutant can't have two operators", code: "other_operator")
  error.with_field(refusal, mutant)
}
