// The terms in which claims say what a change does to the matrices, and what it leaves alone.
part of matrices

// What every change is proved to do to a project that it doesn't create or delete. Its matrix and
// open runs only grow, unless one of those runs takes the matrix's place, whole.
pub spec fn Matrices.follows(self, before: Matrices, project: Text) -> Bool {
  matrix = @matrix_of(project)
  (every run in @open_runs(project) {
    if before.open_runs(project).has(run) { @extends(before, run) }
  })
    and if matrix == before.matrix_of(project) {
      @extends(before, matrix)
    } else {
      before.open_runs(project).has(matrix)
        and @holds_same(matrix, before, matrix)
        and @revision_of(project) == before.revision_of(project) + 1
    }
}

// Whether the matrix has lost no mutant or kill, and has the same rows unless its revision has gone
// up.
pub spec fn Matrices.extends(self, before: Matrices, matrix: Text) -> Bool {
  @revision_in(matrix) >= before.revision_in(matrix) and every mutant: MutantName {
    is_same_revision = @revision_in(matrix) == before.revision_in(matrix)
    was = before.operator_of(matrix, mutant)
    (@operator_of(matrix, mutant) == was or was is none and not is_same_revision)
      and every test: TestName {
        @kills(matrix, test, mutant) == before.kills(matrix, test, mutant)
          or @kills(matrix, test, mutant) and not is_same_revision
      }
  }
}

// So what's true of each change is true of any number of them.
pub proof fn extending_adds_up(first: Matrices, second: Matrices, third: Matrices, matrix: Text) {
  claim if second.extends(first, matrix) and third.extends(second, matrix) {
    third.extends(first, matrix)
  }
}

// Whether the project's answers are as they were, and so is its revision.
pub spec fn Matrices.has_same_matrix(self, before: Matrices, project: Text) -> Bool {
  matrix = @matrix_of(project)
  matrix == before.matrix_of(project)
    and @revision_in(matrix) == before.revision_in(matrix)
    and @holds_same(matrix, before, matrix)
}

// Whether a change to the project has kept the matrices sound, and left the other project alone.
pub spec fn Matrices.spares(self, before: Matrices, project: Text, other: Text) -> Bool {
  if before.is_sound() and before.has_own_matrices(project) {
    @is_sound()
      and if other != project and before.has_own_matrices(other) {
        @has_own_matrices(other) and @looks_same(before, other)
      }
  }
}

// Whether all that's shown of the project's matrix and runs is as it was.
pub spec fn Matrices.looks_same(self, before: Matrices, project: Text) -> Bool {
  @has_same_runs(before, project)
    and @has_same_size(before, @matrix_of(project))
    and every run in @open_runs(project) { @has_same_size(before, run) }
}

pub spec fn Matrices.has_same_runs(self, before: Matrices, project: Text) -> Bool {
  @matrix_of(project) == before.matrix_of(project)
    and @open_runs(project) == before.open_runs(project)
}

spec fn Matrices.has_same_size(self, before: Matrices, matrix: Text) -> Bool {
  @has_same_records(before, matrix)
    and @mutants.count_in(:under(matrix)) == before.mutants.count_in(:under(matrix))
    and @test_count(matrix) == before.test_count(matrix)
    and @bytes_held(matrix) == before.bytes_held(matrix)
}

spec fn Matrices.has_same_records(self, before: Matrices, matrix: Text) -> Bool {
  identical(@headers.row(matrix), before.headers.row(matrix))
    and @counted.row(matrix) == before.counted.row(matrix)
    and @discarded.row(matrix) == before.discarded.row(matrix)
    and identical(@runs.row(matrix), before.runs.row(matrix))
}
