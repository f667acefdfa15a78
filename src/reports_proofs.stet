// Why what selection.stet proves of the operators' tallies is true of the stored rows.
part of reports

spec fn are_tallies(operators: [Operator], stored: Matrices, project: Text) -> Bool {
  stored.is_well_numbered(project)
    and operators.all_distinct(it => it.name)
    and every it in operators {
      it.tally.mutants > 0
        and stored.is_tally(project, stored.mutants_of(project), it.name, it.tally)
    }
}

spec fn are_all_tallies(operators: [Operator], stored: Matrices, project: Text) -> Bool {
  are_tallies(operators, stored, project) and every mutant in stored.mutants_of(project) {
    any it in operators { stored.operator_of(project, mutant) == it.name }
  }
}

proof fn one_more_name(
  names: [Text],
  name: Text,
  mutants: [MutantName],
  stored: Matrices,
  project: Text,
) {
  require not names.has(name)

  spec earlier = stored.made_by(project, mutants, names)
  spec added = stored.made_by(project, mutants, [name])
  spec both = stored.made_by(project, mutants, names + [name])
  claim both.size == earlier.size + added.size
  claim stored.count_killed(project, both)
    == stored.count_killed(project, earlier) + stored.count_killed(project, added)
}

proof fn tallies_add_up(operators: [Operator], stored: Matrices, project: Text) {
  require are_tallies(operators, stored, project)

  spec all = stored.mutants_of(project)
  spec part = stored.made_by(project, all, operators.map(it => it.name))
  claim selection.mutants_in(operators) == part.size
  claim selection.killed_in(operators) == stored.count_killed(project, part)

  decreases operators.size

  if operators.last() is some(last) {
    earlier = operators[..operators.size - 1]
    tallies_add_up(earlier, stored, project)
    one_more_name(earlier.map(it => it.name), last.name, all, stored, project)
  }
}

proof fn same_names_make_same_mutants(
  names: [Text],
  others: [Text],
  mutants: [MutantName],
  stored: Matrices,
  project: Text,
) {
  require every mutant in mutants {
    if stored.operator_of(project, mutant) is some(it) { names.has(it) == others.has(it) }
  }

  claim stored.made_by(project, mutants, names) == stored.made_by(project, mutants, others)
}

// `names` may have repeats, and names that the project doesn't use.
proof fn subset_matches_names(
  subset: [Operator],
  names: [Text],
  operators: [Operator],
  stored: Matrices,
  project: Text,
  tolerance: Tolerance,
) {
  require are_all_tallies(operators, stored, project) and selection.is_subset(subset, operators)
  require every it in operators {
    names.has(it.name) == any each in subset { each.name == it.name }
  }

  spec all = stored.mutants_of(project)
  spec part = stored.made_by(project, all, names)
  claim selection.mutants_in(subset) == part.size
  claim selection.killed_in(subset) == stored.count_killed(project, part)
  claim selection.mutants_in(operators) == all.size
  claim selection.killed_in(operators) == stored.count_killed(project, all)
  claim selection.predicts(subset, operators, tolerance)
    == predicts(names, stored, project, tolerance)

  tallies_add_up(subset, stored, project)
  tallies_add_up(operators, stored, project)
  prove every it in operators {
    subset.map(each => each.name).has(it.name) == names.has(it.name)
  }

  same_names_make_same_mutants(subset.map(it => it.name), names, all, stored, project)
  prove stored.made_by(project, all, operators.map(it => it.name)) == all
}

proof fn no_names_predict(
  operators: [Operator],
  size: Int,
  stored: Matrices,
  project: Text,
  tolerance: Tolerance,
) {
  require are_all_tallies(operators, stored, project) and operators.size <= 1 << 48
  claim if every other: List<Operator> {
    if selection.is_subset(other, operators) and other.size <= size {
      not selection.predicts(other, operators, tolerance)
    }
  } {
    none_predicts(size, stored, project, tolerance)
  }

  prove every names: List<Text> {
    if predicts(names, stored, project, tolerance) {
      any other: List<Operator> {
        selection.is_subset(other, operators)
          and other.size <= names.size
          and selection.predicts(other, operators, tolerance)
      }
    }
  } by {
    subset = operators.filter(it => names.has(it.name))
    prove selection.is_subset(subset, operators)
    pigeonhole(subset, it => it.name, names)
    subset_matches_names(subset, names, operators, stored, project, tolerance)
  }
}

proof fn no_more_tallies_than_operators(
  operators: [Operator],
  count: Int,
  stored: Matrices,
  project: Text,
) {
  require are_tallies(operators, stored, project)
  claim if has_at_most_operators(count, stored, project) { operators.size <= count }

  prove every names: List<Text> {
    if covers(names, stored, project) { operators.size <= names.size }
  } by {
    pigeonhole(operators, it => it.name, names)
  }
}
