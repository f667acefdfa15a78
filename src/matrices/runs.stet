// A project's runs. Each is a matrix of its own, which has the run's id.
part of matrices

pub type RunLabel = Text where it.char_count() <= 200

data Run { project: Text, label: RunLabel }

// `matrix` is the project's matrix from then on. That's the run, unless they held the same rows.
data Finished { run: Text, matrix: Text }

const max_open_runs = 5

// Their ids, oldest first.
pub fn Matrices.open_runs(self, project: Str) -> List<Text> { @open.get(project) else [] }

pub fn Matrices.is_open(self, grant: Grant, run: Str) -> Bool { @open_runs(grant.project).has(run) }

// A run that has ended, or that's another project's, gets 404.
fn Matrices.position_of(self, grant: Grant, run: Str) -> Size {
  error.found(@open_runs(grant.project).find(run))
}

pub fn Matrices.open_run(edit self, grant: Grant, run: Str, label: RunLabel, now: Moment) {
  claim if (old self).has_own_matrices(grant.project) { @has_same_matrix(old self, grant.project) }
  claim if (old self).has_own_matrices(grant.project) and run != grant.project {
    @has_own_matrices(grant.project)
  }

  claim every other: Text { other == run or @spares(old self, grant.project, other) }

  if not @is_unused(run) { panic("an id is never used again") }

  if @open_runs(grant.project).size >= max_open_runs { @drop_at(grant.project, 0, now) }
  @runs.insert(run, Run { project: grant.project, label })
  @open.put(grant.project, @open_runs(grant.project) + [run])
}

pub fn Matrices.drop_run(edit self, grant: Grant, run: Str, now: Moment) {
  claim if (old self).has_own_matrices(grant.project) { @has_same_matrix(old self, grant.project) }
  claim every other: Text { @spares(old self, grant.project, other) }

  @drop_at(grant.project, @position_of(grant, run), now)
}

fn Matrices.drop_at(edit self, project: Str, at: Size, now: Moment) {
  var runs = @open_runs(project)
  @discard(runs.remove(at), now)
  @open.put(project, runs)
}

type MutantCount = Int where it >= 1
type KillCount = Int where it >= 0

// What the build believes that it sent.
pub data Expected is Json { mutants: MutantCount, kills: KillCount? = none }

pub type Outcome = finished | needs_comparison

// Puts the run in the place of the project's matrix, and drops the runs that were opened before it.
// No row is touched, so this is quick however large they are.
pub fn Matrices.finish(
  edit self,
  grant: Grant,
  run: Str,
  expected: Expected,
  comparison: Comparison?,
  now: Moment,
) -> Outcome {
  spec before = old self
  spec runs_before = before.open_runs(grant.project)
  spec was = before.matrix_of(grant.project)
  spec is_repeat = before.finished.row(grant.project)?.run == run

  // It refuses only a run that isn't open or complete. That changes nothing, and nor does a repeat.
  claim fails == not (is_repeat or runs_before.has(run) and before.is_complete(run, expected))
  claim if fails or is_repeat or result is :needs_comparison { identical(self, before) }

  // Otherwise the project has exactly the run's rows, at the next revision unless its matrix is the
  // one that it had. Just the later runs stay open.
  claim if succeeds and result is :finished and not is_repeat {
    kept = @matrix_of(grant.project)
    (if before.comes_after(comparison, was, run) { @holds_same(kept, before, run) })
      and (if before.has_own_matrices(grant.project) {
        @revision_in(kept) == before.revision_in(was) + if kept == was { 0 } else { 1 }
      })
      and runs_before.find(run) is some(at)
      and @open_runs(grant.project) == runs_before[at + 1..]
  }

  // No other project is touched, and `State.rules` can be proved.
  claim every other: Text { @spares(before, grant.project, other) }
  claim if before.has_own_matrices(grant.project) { @has_own_matrices(grant.project) }
  claim if before.has_own_matrices(grant.project) { @follows(before, grant.project) }

  project = grant.project
  if @finished.get(project)?.run == run { return :finished }  // The build is retrying.

  at = @position_of(grant, run)
  check_complete(@summary_in(run), expected)

  (runs, matrix) = (@open_runs(project), @matrix_of(project))
  is_same = @is_same(matrix, run, comparison) else return :needs_comparison
  if is_same {
    @finished.put(project, Finished { run, matrix })
    @discard(run, now)
  } else {
    @headers.put(run, Header { ..@header(run), revision: @revision_in(matrix) + 1 })
    @finished.put(project, Finished { run, matrix: run })
    @discard(matrix, now)
  }

  @discard_all(runs[..at], now)
  @open.put(project, runs[at + 1..])
  :finished
}

spec fn Matrices.is_complete(self, run: Text, expected: Expected) -> Bool {
  expected.mutants == @mutants.count_in(:under(run))
    and (expected.kills is none or expected.kills == (@headers.row(run)?.kills else 0))
}

fn check_complete(run: Summary, expected: Expected) {
  if run.mutants != expected.mutants or expected.kills is some(kills) and kills != run.kills {
    fail error.conflict(
      "the run has {run.mutants} mutants and {run.kills} kills",
      code: "incomplete",
    )
  }
}

pub data RunSummary is Json {
  id: Text,
  label: Text,
  mutants: Int,
  operators: Int,
  tests: Int,
  kills: Int,
  bytes: Int,
}

spec fn Matrices.is_listed(self, run: Text, it: RunSummary) -> Bool {
  it.id == run
    and it.label == @runs.row(run)?.label
    and it.mutants == @mutants.count_in(:under(run))
    and it.operators == (if @headers.row(run) is some(header) { header.operators.size } else { 0 })
    and it.tests == @test_count(run)
    and it.kills == (@headers.row(run)?.kills else 0)
    and it.bytes == @bytes_held(run)
}

pub fn Matrices.list_runs(self, grant: Grant) -> List<RunSummary> {
  spec runs = @open_runs(grant.project)
  claim result.size == runs.size
  claim if @is_sound() {
    every at, run in runs { @is_listed(run, result[at]) }
  }

  @open_runs(grant.project).map(id => {
    run = @runs.get(id) else panic("an open run has a row")
    Summary { mutants, operators, tests, kills, revision: _ } = @summary_in(id)
    RunSummary { id, label: run.label, mutants, operators, tests, kills, bytes: @bytes_in(id) }
  })
}
