// What `State.rules` checks of the matrices after every change.
part of matrices

// The matrices' part of `State.rules`. `exists` says whether there's a project with that id.
pub fn Matrices.guard_rules(self, before: Matrices, edit tx: Tx, exists: fn(Str) -> Bool) {
  // A new table won't compile until it's listed here.
  Matrices { headers, tests, mutants, recent, discarded, counted: _, runs: _, open, finished } =
    self

  only_unused = discarded.all_changes(before.discarded, (id, _, _) => {
    project = before.project_of(id)
    not (exists(project) and @matrices_of(project).has(id))
  })

  tx.guard_rule("no matrix that's in use is discarded", only_unused)

  few_open = open.all_new_values(before.open, ids => ids.size, count => count <= max_open_runs)
  tx.guard_rule("a project has at most five open runs", few_open)

  only_by_run = finished.all_changes(before.finished, (project, _, _) => {
    matrix = @matrix_of(project)
    not exists(project)
      or matrix == before.matrix_of(project)
      or before.open_runs(project).has(matrix)
        and @revision_of(project) > before.revision_of(project)
  })

  tx.guard_rule("only its own open run replaces a matrix, at a higher revision", only_by_run)

  is_revised = mutants.all_changes(before.mutants, ((id, _), _, _) => @has_superseded(before, id))
    and tests.all_changes(before.tests, ((id, _), _, _) => @has_superseded(before, id))
    and headers.all_changes(before.headers, (id, _, _) => {
      @has_superseded(before, id) or @has_taken_over(before, id)
    })

  tx.guard_rule("a changed matrix has a higher revision", is_revised)

  only_grows = tests.all_changes(
    before.tests,
    ((id, _), was, _) => was is none or discarded.has(id),
  )
    and mutants.all_changes(before.mutants, ((id, _), was, now) => {
      discarded.has(id) or keeps_kills(was, now)
    })

  tx.guard_rule("no kill is lost", only_grows)

  only_added = recent.all_changes(before.recent, (key, moved) => {
    @has_superseded(before, key.0)
      and (discarded.has(key.0) or moved.is_empty() or @lacks(key, moved).is_empty())
  })

  tx.guard_rule("no recent kill is lost, or added without a higher revision", only_added)

  tx.guard_rule(
    "a project is within its limits",
    headers.all_changes(before.headers, (id, _, now) => now is none or @is_within_limits(id)),
    message: "A project may have 200,000 mutants, 200 operators, 100,000 tests and 10,000,000 kills.",
  )
}

// Whether the matrix's answers from `before` can no longer be served.
fn Matrices.has_superseded(self, before: Matrices, matrix: Str) -> Bool {
  @revision_in(matrix) > before.revision_in(matrix) or @discarded.has(matrix)
}

// Whether the run has become its project's matrix since `before`.
fn Matrices.has_taken_over(self, before: Matrices, run: Str) -> Bool {
  project = @project_of(run)
  @matrix_of(project) == run and before.matrix_of(project) != run
}

fn keeps_kills(was: Mutant?, now: Mutant?) -> Bool {
  earlier = was else return true
  later = now else return false
  var killers = BitSet.new()
  for test in later.killed_by { killers.add(test) }
  later.operator == earlier.operator and earlier.killed_by.all(test => killers.has(test))
}

fn Matrices.is_within_limits(self, matrix: Str) -> Bool {
  header = @header(matrix)
  @mutants.count_under(matrix) <= 200_000
    and header.operators.size <= 200
    and @tests.count_under(matrix) <= 100_000
    and header.kills <= 10_000_000
}

// Whether `rule` is true of each project whose matrix or runs have a new revision since `before`.
pub fn Matrices.all_revised(self, before: Matrices, rule: fn(Str) -> Bool) -> Bool {
  @headers.all_changes(before.headers, (matrix, _, now) => now is none or rule(@project_of(matrix)))
}

// Whether `rule` is true of each project that has opened or ended a run since `before`.
pub fn Matrices.all_with_other_runs(self, before: Matrices, rule: fn(Str) -> Bool) -> Bool {
  @open.all_changes(before.open, (project, _, _) => rule(project))
    and @finished.all_changes(before.finished, (project, _, _) => rule(project))
}
