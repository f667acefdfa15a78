// The terms and lemmas for the claims in loading.stet.
part of matrices

// Whether each loaded mutant is a different one of the matrix's, as it's stored.
spec fn Matrices.has_loaded(self, matrix: Text, loaded: Matrix) -> Bool {
  loaded.operators.size == loaded.names.size
    and loaded.kill_sets.size == loaded.names.size
    and loaded.names.all_distinct(name => name)
    and every at, name in loaded.names {
      @mutants.row((matrix, name)) is some(mutant)
        and mutant.operator == loaded.operators[at]
        and has_same_numbers(loaded.kill_sets[at].tests, @stored((matrix, name)).killers())
    }
}

spec fn has_same_numbers(tests: [u32], others: [u32]) -> Bool {
  every number: u32 { tests.has(number) == others.has(number) }
}

proof fn numbers_stand_for_names(stored: Matrices, matrix: Text, loaded: Matrix) {
  require stored.has_loaded(matrix, loaded) and stored.is_well_numbered(matrix)

  spec (names, sets) = (loaded.names, loaded.kill_sets)

  claim every a, name in names { stored.is_killed(matrix, name) == (sets[a].tests.size > 0) }

  claim every a, name in names {
    every b, other in names {
      stored.subsumes(matrix, name, other) == dominators.subsumes(sets[a].tests, sets[b].tests)
    }
  } by {
    subsumes_by_name(stored, matrix, name, sets[a].tests, other, sets[b].tests)
  }
}

spec fn Matrices.has_numbers(self, matrix: Text, name: MutantName, tests: [u32]) -> Bool {
  @mutants.row((matrix, name)) is not none
    and has_same_numbers(tests, @stored((matrix, name)).killers())
}

proof fn subsumes_by_name(
  stored: Matrices,
  matrix: Text,
  name: MutantName,
  tests: [u32],
  other: MutantName,
  other_tests: [u32],
) {
  require stored.is_well_numbered(matrix) and stored.has_numbers(matrix, name, tests)
  require stored.has_numbers(matrix, other, other_tests)
  claim stored.subsumes(matrix, name, other) == dominators.subsumes(tests, other_tests)
}

proof fn killed_by_own_row(stored: Matrices, matrix: Text, name: MutantName) {
  require stored.is_well_numbered(matrix)
  claim stored.is_killed(matrix, name) == (stored.stored((matrix, name)).settled().size > 0)
}

proof fn one_more_is_tallied(
  stored: Matrices,
  matrix: Text,
  seen: [MutantName],
  name: MutantName,
  mutant: Mutant,
) {
  require identical(stored.mutants.row((matrix, name)), some(mutant))
  claim every operator: Text {
    stored.made_by(matrix, seen + [name], [operator]).size
      == stored.made_by(matrix, seen, [operator]).size
        + if operator == mutant.operator { 1 } else { 0 }
  }

  claim if stored.is_well_numbered(matrix) {
    every operator: Text {
      stored.count_killed(matrix, stored.made_by(matrix, seen + [name], [operator]))
        == stored.count_killed(matrix, stored.made_by(matrix, seen, [operator]))
          + if operator == mutant.operator and not mutant.killed_by.is_empty() { 1 } else { 0 }
    }
  }

  if stored.is_well_numbered(matrix) { killed_by_own_row(stored, matrix, name) }
}

proof fn order_is_ignored(
  stored: Matrices,
  matrix: Text,
  mutants: [MutantName],
  reordered: [MutantName],
  operator: Text,
  tally: Tally,
) {
  require mutants.all_distinct(name => name) and reordered.all_distinct(name => name)
  require every name: MutantName { mutants.has(name) == reordered.has(name) }
  require stored.is_tally(matrix, mutants, operator, tally)
  claim stored.is_tally(matrix, reordered, operator, tally)

  prove is_permutation(mutants, reordered)
  prove is_permutation(
    stored.made_by(matrix, mutants, [operator]),
    stored.made_by(matrix, reordered, [operator]),
  )
}
