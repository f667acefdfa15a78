// A project's runs. Each is a matrix of its own, which has the run's id.
part of matrices

pub type RunLabel = Text where it.char_count() <= 200

data Run { project: Text, label: RunLabel }

const max_open_runs = 5

// Their ids, oldest first.
pub fn Matrices.open_runs(self, project: Str) -> List<Text> { @open.get(project) else [] }

// The project's matrix, and then its open runs.
pub fn Matrices.matrices_of(self, project: Str) -> List<Text> {
  [@matrix_of(project)] + @open_runs(project)
}

// A matrix that didn't come from a run has its project's id.
pub fn Matrices.project_of(self, matrix: Str) -> Text { @runs.get(matrix)?.project else matrix }

// Whether a new project or run could have this id, and start out empty.
pub fn Matrices.is_unused(self, id: Str) -> Bool {
  not (@is_discarded(id) or @runs.has(id) or @open.has(id) or @headers.has(id))
    and @tests.count_under(id) == 0
    and @mutants.count_under(id) == 0
}

pub fn Matrices.is_open(self, grant: Grant, run: Str) -> Bool { @open_runs(grant.project).has(run) }

// A run that has ended, or that's another project's, gets 404.
fn Matrices.position_of(self, grant: Grant, run: Str) -> Size {
  error.found(@open_runs(grant.project).find(run))
}

pub fn Matrices.open_run(edit self, grant: Grant, run: Str, label: RunLabel, now: Moment) {
  if not @is_unused(run) { panic("an id is never used again") }

  earlier = @open_runs(grant.project)
  if earlier.size >= max_open_runs { @drop_at(grant.project, 0, now) }
  @runs.insert(run, Run { project: grant.project, label })
  @open.put(grant.project, @open_runs(grant.project) + [run])
}

pub fn Matrices.drop_run(edit self, grant: Grant, run: Str, now: Moment) {
  @drop_at(grant.project, @position_of(grant, run), now)
}

fn Matrices.drop_at(edit self, project: Str, at: Size, now: Moment) {
  var runs = @open_runs(project)
  @discard(runs.remove(at), now)
  @open.put(project, runs)
}

pub fn Matrices.remove_project(edit self, project: Str, now: Moment) {
  for matrix in @matrices_of(project) { @discard(matrix, now) }
  @open.remove(project)
}

pub data RunSummary is Json {
  id: Text,
  label: Text,
  mutants: Int,
  operators: Int,
  tests: Int,
  kills: Int,
  bytes: Int,
}

pub fn Matrices.list_runs(self, grant: Grant) -> List<RunSummary> {
  @open_runs(grant.project).map(id => {
    run = @runs.get(id) else panic("an open run has a row")
    Summary { mutants, operators, tests, kills, revision: _ } = @summary_in(id)
    RunSummary { id, label: run.label, mutants, operators, tests, kills, bytes: @bytes_in(id) }
  })
}

// Whether `rule` is true of each project that has gained or lost a run since `before`.
pub fn Matrices.all_with_other_runs(self, before: Matrices, rule: fn(Str) -> Bool) -> Bool {
  @open.all_changes(before.open, (project, _, _) => rule(project))
}
