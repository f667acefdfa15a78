// The terms of the claims about the stored rows.
part of matrices

// All that's stored of one mutant.
spec data Stored { row: Mutant?, recent: List<u32> }

spec fn Matrices.stored(self, key: MutantKey) -> Stored {
  Stored { row: @mutants.row(key), recent: @recent.of(key) }
}

spec fn Stored.settled(self) -> [u32] { @row?.killed_by else [] }

spec fn Stored.killers(self) -> [u32] { @settled() + @recent }

spec fn Stored.has(self, number: u32) -> Bool { @row is not none and @killers().has(number) }

// Whether its own row can be searched, and says by itself whether the mutant is killed.
spec fn Stored.is_in_order(self) -> Bool {
  @settled().is_sorted() and (@recent.is_empty() or not @settled().is_empty())
}

spec fn Stored.is_tidy(self) -> Bool {
  @is_in_order() and @killers().all_distinct(number => number)
}

spec fn Matrices.is_tidy(self, matrix: Text) -> Bool {
  every name: MutantName { @stored((matrix, name)).is_tidy() }
}

spec fn Matrices.test_count(self, matrix: Text) -> Int { @tests.count_in(:under(matrix)) }

spec fn Matrices.has_distinct_numbers(self, matrix: Text) -> Bool {
  every test: TestName {
    if @tests.row((matrix, test)) is some(number) {
      number < @test_count(matrix)
        and every other: TestName { other == test or @tests.row((matrix, other)) != number }
    }
  }
}

// Whether each of the matrix's tests has a number of its own, and its mutants list only those, once
// each.
pub spec fn Matrices.is_well_numbered(self, matrix: Text) -> Bool {
  @has_distinct_numbers(matrix) and @is_tidy(matrix) and every name: MutantName {
    every number: u32 {
      if @stored((matrix, name)).has(number) {
        any test: TestName { @tests.row((matrix, test)) == number }
      }
    }
  }
}

// Whether each of the project's matrices is a different one, which no other project uses and the
// sweep leaves alone.
pub spec fn Matrices.has_own_matrices(self, project: Text) -> Bool {
  runs = @open_runs(project)
  @is_own(project, @matrix_of(project))
    and runs.all_distinct(run => run)
    and every run in runs { run != @matrix_of(project) and @is_own(project, run) }
}

spec fn Matrices.is_own(self, project: Text, matrix: Text) -> Bool {
  @project_of(matrix) == project and not @is_discarded(matrix)
}

// Whether the project's answers are as they were, and so is its revision.
pub spec fn Matrices.has_same_matrix(self, before: Matrices, project: Text) -> Bool {
  matrix = @matrix_of(project)
  matrix == before.matrix_of(project)
    and @revision_in(matrix) == before.revision_in(matrix)
    and @holds_same(matrix, before, matrix)
}

// Whether every count that's kept is right, and every matrix that may be read is well numbered.
pub spec fn Matrices.is_sound(self) -> Bool {
  every matrix: Text {
    @is_counted(matrix) and (@is_discarded(matrix) or @is_well_numbered(matrix))
  }
}

spec fn Matrices.has_same_records(self, before: Matrices, matrix: Text) -> Bool {
  identical(@headers.row(matrix), before.headers.row(matrix))
    and @counted.row(matrix) == before.counted.row(matrix)
    and @discarded.row(matrix) == before.discarded.row(matrix)
    and identical(@runs.row(matrix), before.runs.row(matrix))
}

pub spec fn Matrices.has_same_runs(self, before: Matrices, project: Text) -> Bool {
  @matrix_of(project) == before.matrix_of(project)
    and @open_runs(project) == before.open_runs(project)
}

// Whether all that's shown of the project's matrix and runs is as it was.
pub spec fn Matrices.looks_same(self, before: Matrices, project: Text) -> Bool {
  @has_same_runs(before, project)
    and @has_same_size(before, @matrix_of(project))
    and every run in @open_runs(project) { @has_same_size(before, run) }
}

spec fn Matrices.has_same_size(self, before: Matrices, matrix: Text) -> Bool {
  @has_same_records(before, matrix)
    and @mutants.count_in(:under(matrix)) == before.mutants.count_in(:under(matrix))
    and @test_count(matrix) == before.test_count(matrix)
    and @bytes_held(matrix) == before.bytes_held(matrix)
}

// Whether a change to the project has kept the matrices sound, and left the other project alone.
pub spec fn Matrices.spares(self, before: Matrices, project: Text, other: Text) -> Bool {
  if before.is_sound() and before.has_own_matrices(project) {
    @is_sound()
      and if other != project and before.has_own_matrices(other) {
        @has_own_matrices(other) and @looks_same(before, other)
      }
  }
}
