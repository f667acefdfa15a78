// Why what selection.stet proves of the operators' tallies is true of the stored rows.
part of reports

spec fn are_tallies(operators: [Operator], stored: Matrices, matrix: Text) -> Bool {
  stored.is_well_numbered(matrix)
    and operators.all_distinct(it => it.name)
    and every it in operators {
      it.tally.mutants > 0 and stored.is_tally(matrix, stored.mutants_of(matrix), it.name, it.tally)
    }
}

spec fn are_all_tallies(operators: [Operator], stored: Matrices, matrix: Text) -> Bool {
  are_tallies(operators, stored, matrix) and every mutant in stored.mutants_of(matrix) {
    any it in operators { stored.operator_of(matrix, mutant) == it.name }
  }
}

proof fn one_more_name(
  names: [Text],
  name: Text,
  mutants: [MutantName],
  stored: Matrices,
  matrix: Text,
) {
  require not names.has(name)

  spec earlier = stored.made_by(matrix, mutants, names)
  spec added = stored.made_by(matrix, mutants, [name])
  spec both = stored.made_by(matrix, mutants, names + [name])
  claim both.size == earlier.size + added.size
  claim stored.count_killed(matrix, both)
    == stored.count_killed(matrix, earlier) + stored.count_killed(matrix, added)
}

proof fn tallies_add_up(operators: [Operator], stored: Matrices, matrix: Text) {
  require are_tallies(operators, stored, matrix)

  spec all = stored.mutants_of(matrix)
  spec part = stored.made_by(matrix, all, operators.map(it => it.name))
  claim selection.mutants_in(operators) == part.size
  claim selection.killed_in(operators) == stored.count_killed(matrix, part)

  decreases operators.size

  if operators.last() is some(last) {
    earlier = operators[..operators.size - 1]
    tallies_add_up(earlier, stored, matrix)
    one_more_name(earlier.map(it => it.name), last.name, all, stored, matrix)
  }
}

proof fn same_names_make_same_mutants(
  names: [Text],
  others: [Text],
  mutants: [MutantName],
  stored: Matrices,
  matrix: Text,
) {
  require every mutant in mutants {
    if stored.operator_of(matrix, mutant) is some(it) { names.has(it) == others.has(it) }
  }

  claim stored.made_by(matrix, mutants, names) == stored.made_by(matrix, mutants, others)
}

// `names` may have repeats, and names that the matrix doesn't use.
proof fn subset_matches_names(
  subset: [Operator],
  names: [Text],
  operators: [Operator],
  stored: Matrices,
  matrix: Text,
  tolerance: Tolerance,
) {
  require are_all_tallies(operators, stored, matrix) and selection.is_subset(subset, operators)
  require every it in operators {
    names.has(it.name) == any each in subset { each.name == it.name }
  }

  spec all = stored.mutants_of(matrix)
  spec part = stored.made_by(matrix, all, names)
  claim selection.mutants_in(subset) == part.size
  claim selection.killed_in(subset) == stored.count_killed(matrix, part)
  claim selection.mutants_in(operators) == all.size
  claim selection.killed_in(operators) == stored.count_killed(matrix, all)
  claim selection.predicts(subset, operators, tolerance)
    == predicts(names, stored, matrix, tolerance)

  tallies_add_up(subset, stored, matrix)
  tallies_add_up(operators, stored, matrix)
  prove every it in operators {
    subset.map(each => each.name).has(it.name) == names.has(it.name)
  }

  same_names_make_same_mutants(subset.map(it => it.name), names, all, stored, matrix)
  prove stored.made_by(matrix, all, operators.map(it => it.name)) == all
}

proof fn no_names_predict(
  operators: [Operator],
  size: Int,
  stored: Matrices,
  matrix: Text,
  tolerance: Tolerance,
) {
  require are_all_tallies(operators, stored, matrix) and operators.size <= 1 << 48
  claim if every other: List<Operator> {
    if selection.is_subset(other, operators) and other.size <= size {
      not selection.predicts(other, operators, tolerance)
    }
  } {
    none_predicts(size, stored, matrix, tolerance)
  }

  prove every names: List<Text> {
    if predicts(names, stored, matrix, tolerance) {
      any other: List<Operator> {
        selection.is_subset(other, operators)
          and other.size <= names.size
          and selection.predicts(other, operators, tolerance)
      }
    }
  } by {
    subset = operators.filter(it => names.has(it.name))
    prove selection.is_subset(subset, operators)
    pigeonhole(subset, it => it.name, names)
    subset_matches_names(subset, names, operators, stored, matrix, tolerance)
  }
}

proof fn no_more_tallies_than_operators(
  operators: [Operator],
  count: Int,
  stored: Matrices,
  matrix: Text,
) {
  require are_tallies(operators, stored, matrix)
  claim if has_at_most_operators(count, stored, matrix) { operators.size <= count }

  prove every names: List<Text> {
    if covers(names, stored, matrix) { operators.size <= names.size }
  } by {
    pigeonhole(operators, it => it.name, names)
  }
}

proof fn keepers_give_counts(
  kept: Keepers,
  found: [Dominator],
  counts: DominatorCounts,
  operators: [Text],
  stored: Matrices,
  matrix: Text,
) {
  require are_keepers_of(kept, found, stored, matrix) and counts.total == kept.total
  require counts.kept
    == range_list(0, kept.total).count(n => any it in operators { kept.keeps(it, n) })
  claim counts.kept == found.count(it => is_kept(it, operators, stored, matrix))

  prove every n, dominator in found {
    is_kept(dominator, operators, stored, matrix) == any it in operators { kept.keeps(it, n) }
  }
}
