// Reads from a project's matrix what its answers are computed from.
part of matrices

// Each list has an item for each mutant, in the order of their names.
pub data Matrix {
  names: List<MutantName> = [],
  operators: List<Text> = [],
  kill_sets: List<KillSet> = [],
  test_count: Size,
}

pub fn Matrices.load(self, grant: Grant) -> Matrix {
  spec matrix = @matrix_of(grant.project)

  // It has each of the matrix's mutants once, and no other's.
  claim result.operators.size == result.names.size and result.kill_sets.size == result.names.size
  claim result.names.all_distinct(name => name)
  claim every at, name in result.names { @operator_of(matrix, name) == result.operators[at] }
  claim every name: MutantName { @operator_of(matrix, name) is none or result.names.has(name) }

  // The tests' numbers say just what their names do.
  claim if @is_well_numbered(matrix) {
    every at, name in result.names {
      @is_killed(matrix, name) == (result.kill_sets[at].tests.size > 0)
        and every other_at, other in result.names {
          @subsumes(matrix, name, other)
            == dominators.subsumes(result.kill_sets[at].tests, result.kill_sets[other_at].tests)
        }
    }
  }

  id = @matrix_of(grant.project)
  var loaded = Matrix { test_count: @tests.count_under(id) }
  for row in @mutants.all().under(id) {
    invariant @has_loaded(matrix, loaded)
    invariant every name: MutantName {
      loaded.names.has(name)
        == (@mutants.row((matrix, name)) is not none and not _rest.rows_left().has((matrix, name)))
    }

    mutant = @with_recent(row.key(), row.value())
    loaded.names.push(row.key().1)
    loaded.operators.push(mutant.operator)
    loaded.kill_sets.push(KillSet.of(mutant.killed_by))
  }

  proof if @is_well_numbered(matrix) { numbers_stand_for_names(self, matrix, loaded) }
  loaded
}

pub fn Matrices.tally_operators(self, grant: Grant) -> List<Operator> {
  spec matrix = @matrix_of(grant.project)
  spec all = @mutants_of(matrix)

  // It lists each of the matrix's operators once, with the right counts.
  claim result.all_distinct(it => it.name)
  claim every name in all {
    any it in result { @operator_of(matrix, name) == it.name }
  }

  claim every it in result {
    it.tally.mutants > 0 and @is_tally(matrix, all, it.name, it.tally)
  }

  var tallies = Map<Text, Tally>()
  spec var seen = List<MutantName>()
  for row in @mutants.all().under(@matrix_of(grant.project)) {
    invariant seen.all_distinct(name => name)
    invariant every name: MutantName {
      seen.has(name)
        == (@mutants.row((matrix, name)) is not none and not _rest.rows_left().has((matrix, name)))
    }

    invariant every operator: Text {
      @is_tally(matrix, seen, operator, tallies.get(operator) else Tally {})
    }

    invariant every _, tally in tallies { tally.mutants > 0 }
    invariant every name in seen { @operator_of(matrix, name) is some(it) and tallies.has(it) }

    mutant = row.value()
    spec name = row.key().1
    proof one_more_is_tallied(self, matrix, seen, name, mutant)
    edit tally = tallies.get_or_insert(mutant.operator, Tally {})
    tally.mutants += 1
    if not mutant.killed_by.is_empty() { tally.killed += 1 }
    spec seen = seen + [name]
  }

  prove every operator, tally in tallies { @is_tally(matrix, all, operator, tally) } by {
    order_is_ignored(self, matrix, seen, all, operator, tally)
  }

  tallies.map((name, tally) => Operator { name, tally })
}

pub spec fn Matrices.is_tally(
  self,
  matrix: Text,
  mutants: [MutantName],
  operator: Text,
  tally: Tally,
) -> Bool {
  tally.mutants == @made_by(matrix, mutants, [operator]).size
    and if @is_well_numbered(matrix) {
      tally.killed == @count_killed(matrix, @made_by(matrix, mutants, [operator]))
    }
}
