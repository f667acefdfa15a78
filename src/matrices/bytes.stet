// Counts a matrix's bytes, for its owner's quota.
part of matrices

// What the project and its open runs count toward its owner's quota.
pub fn Matrices.bytes_of(self, project: Text) -> Int {
  claim if every matrix: Text { @is_counted(matrix) } { result == @bytes_stored(project) }

  @matrices_of(project).sum(matrix => @bytes_in(matrix))
}

pub fn Matrices.bytes_in(self, matrix: Text) -> Int {
  claim if @is_counted(matrix) { result == @bytes_held(matrix) }

  @counted.get(matrix) else @count_bytes(matrix)
}

pub fn Matrices.recount(edit self, matrix: Text) {
  if not @is_discarded(matrix) { @counted.put(matrix, @count_bytes(matrix)) }
}

fn Matrices.count_bytes(self, matrix: Text) -> Int {
  claim result == @bytes_held(matrix)

  var of_tests = 0, of_mutants = 0
  spec var tests = List<TestName>()
  for row in @tests.all().under(matrix) {
    invariant tests.all_distinct(name => name)
    invariant of_tests == tests.sum(name => test_weight(@tests, matrix, name))
    invariant every name: TestName {
      tests.has(name)
        == (@tests.row((matrix, name)) is not none and not _rest.rows_left().has((matrix, name)))
    }

    of_tests += test_bytes(row.key().1)
    spec tests = tests + [row.key().1]
  }

  spec var mutants = List<MutantName>()
  for row in @mutants.all().under(matrix) {
    invariant mutants.all_distinct(name => name)
    invariant of_mutants == mutants.sum(name => mutant_weight(@mutant_rows(), matrix, name))
    invariant every name: MutantName {
      mutants.has(name)
        == (@mutants.row((matrix, name)) is not none and not _rest.rows_left().has((matrix, name)))
    }

    // A copy of a large row could take more memory than a deletion gets on a full server.
    of_mutants += row.read(mutant => mutant_bytes(row.key().1, mutant))
    of_mutants += kill_bytes * @recent.count(row.key())
    spec mutants = mutants + [row.key().1]
  }

  proof tests_add_up(@tests, matrix, tests)
  proof mutants_add_up(@mutant_rows(), matrix, mutants)
  of_tests + of_mutants
}

const kill_bytes = 4

fn test_bytes(name: TestName) -> Int { 20 + name.size }

fn mutant_bytes(name: MutantName, mutant: Mutant) -> Int {
  20 + name.size + mutant.operator.size + kill_bytes * mutant.killed_by.size
}
