// The terms in which claims describe a stored matrix.
part of matrices

// This is none if the matrix has no such mutant.
pub spec fn Matrices.operator_of(self, matrix: Text, mutant: MutantName) -> OperatorName? {
  @mutants.row((matrix, mutant))?.operator
}

pub spec fn Matrices.kills(self, matrix: Text, test: TestName, mutant: MutantName) -> Bool {
  @tests.row((matrix, test)) is some(number) and @stored((matrix, mutant)).has(number)
}

pub spec fn Matrices.is_killed(self, matrix: Text, mutant: MutantName) -> Bool {
  any test: TestName { @kills(matrix, test, mutant) }
}

// One mutant subsumes another if it's killed, and every test that kills it kills the other too.
pub spec fn Matrices.subsumes(self, matrix: Text, mutant: MutantName, other: MutantName) -> Bool {
  @is_killed(matrix, mutant) and every test: TestName {
    if @kills(matrix, test, mutant) { @kills(matrix, test, other) }
  }
}

pub spec fn Matrices.has_same_kill_set(
  self,
  matrix: Text,
  mutant: MutantName,
  other: MutantName,
) -> Bool {
  every test: TestName { @kills(matrix, test, mutant) == @kills(matrix, test, other) }
}

pub spec fn Matrices.mutants_of(self, matrix: Text) -> [MutantName] {
  opaque

  claim result.all_distinct(name => name)
  claim every name: MutantName { result.has(name) == (@operator_of(matrix, name) is not none) }

  @mutants.entries().filter(entry => entry.0.0 == matrix).map(entry => entry.0.1)
}

// Those of the mutants that have one of these operators.
pub spec fn Matrices.made_by(
  self,
  matrix: Text,
  mutants: [MutantName],
  operators: [Text],
) -> [MutantName] {
  mutants.filter(name => @operator_of(matrix, name) is some(it) and operators.has(it))
}

pub spec fn Matrices.count_killed(self, matrix: Text, mutants: [MutantName]) -> Int {
  mutants.count(name => @is_killed(matrix, name))
}

// Whether the matrix has exactly the mutants, operators and kills that `other` has in `stored`.
pub spec fn Matrices.holds_same(self, matrix: Text, stored: Matrices, other: Text) -> Bool {
  every mutant: MutantName {
    @operator_of(matrix, mutant) == stored.operator_of(other, mutant) and every test: TestName {
      @kills(matrix, test, mutant) == stored.kills(other, test, mutant)
    }
  }
}

// All that's stored of one mutant.
spec data Stored { row: Mutant?, recent: List<u32> }

spec fn Matrices.stored(self, key: MutantKey) -> Stored {
  Stored { row: @mutants.row(key), recent: @recent.of(key) }
}

spec fn Stored.settled(self) -> [u32] { @row?.killed_by else [] }

spec fn Stored.killers(self) -> [u32] { @settled() + @recent }

spec fn Stored.has(self, number: u32) -> Bool { @row is not none and @killers().has(number) }

// Whether its own row can be searched, and says by itself whether the mutant is killed.
spec fn Stored.is_in_order(self) -> Bool {
  @settled().is_sorted() and (@recent.is_empty() or not @settled().is_empty())
}

spec fn Stored.is_tidy(self) -> Bool {
  @is_in_order() and @killers().all_distinct(number => number)
}

spec fn Matrices.is_tidy(self, matrix: Text) -> Bool {
  every name: MutantName { @stored((matrix, name)).is_tidy() }
}

spec fn Matrices.test_count(self, matrix: Text) -> Int { @tests.count_in(:under(matrix)) }

spec fn Matrices.has_distinct_numbers(self, matrix: Text) -> Bool {
  every test: TestName {
    if @tests.row((matrix, test)) is some(number) {
      number < @test_count(matrix)
        and every other: TestName { other == test or @tests.row((matrix, other)) != number }
    }
  }
}

// Whether each of the matrix's tests has a number of its own, and its mutants list only those, once
// each.
pub spec fn Matrices.is_well_numbered(self, matrix: Text) -> Bool {
  @has_distinct_numbers(matrix) and @is_tidy(matrix) and every name: MutantName {
    every number: u32 {
      if @stored((matrix, name)).has(number) {
        any test: TestName { @tests.row((matrix, test)) == number }
      }
    }
  }
}

// Whether each of the project's matrices is a different one, which no other project uses and the
// sweep leaves alone.
pub spec fn Matrices.has_own_matrices(self, project: Text) -> Bool {
  runs = @open_runs(project)
  @is_own(project, @matrix_of(project))
    and runs.all_distinct(run => run)
    and every run in runs { run != @matrix_of(project) and @is_own(project, run) }
}

spec fn Matrices.is_own(self, project: Text, matrix: Text) -> Bool {
  @project_of(matrix) == project and not @is_discarded(matrix)
}

// Whether every count that's kept is right, and every matrix that may be read is well numbered.
pub spec fn Matrices.is_sound(self) -> Bool {
  every matrix: Text {
    @is_counted(matrix) and (@is_discarded(matrix) or @is_well_numbered(matrix))
  }
}
