// Takes matrices out of use, and sweeps their rows away. state_deleting.stet gives the stages.
part of matrices

pub fn Matrices.discard_project(edit self, project: Str, now: Moment) {
  claim @has_only_lost(old self)
  claim if (old self).is_sound() { @is_sound() }
  claim if (old self).has_own_matrices(project) { @is_same_outside(old self, project) }

  @discard_all(@matrices_of(project), now)
  @open.remove(project)
  @finished.remove(project)
}

// A matrix can be too large to remove in one change, so this leaves its rows for `sweep`.
fn Matrices.discard(edit self, matrix: Str, now: Moment) {
  @runs.remove(matrix)
  @headers.remove(matrix)
  @counted.remove(matrix)
  @discarded.put(matrix, now)
}

fn Matrices.discard_all(edit self, matrices: [Text], now: Moment) {
  claim @has_discarded(old self, matrices)

  for matrix in matrices { @discard(matrix, now) }
}

pub fn Matrices.is_discarded(self, matrix: Str) -> Bool { @discarded.has(matrix) }

// The matrices that this change has discarded.
pub fn Matrices.discarded_since(self, before: Matrices) -> List<Text> {
  var matrices = List<Text>()
  _ = @discarded.all_changes(before.discarded, (matrix, was, _) => {
    if was is none { matrices.push(matrix) }
    true
  })

  matrices
}

pub fn Matrices.is_swept(self) -> Bool { @discarded.size() == 0 }

// Ids sort by when they were made.
pub fn Matrices.oldest_discarded(self, most: Int) -> List<Text> {
  @discarded.all().limit(most).keys()
}

// Removes up to `most` of a discarded matrix's rows, and returns how many. The tests go last, since
// a question that was asked before the project was deleted may yet load the mutants that are left.
pub fn Matrices.sweep(edit self, matrix: Str, most: Int) -> Size {
  claim @has_only_swept(old self)
  claim if (old self).is_sound() { @is_sound() }

  if not @is_discarded(matrix) { panic("it isn't discarded") }

  removed: Size = if @recent.has_any(matrix) {
    @recent.sweep(matrix, most)
  } else if @mutants.count_under(matrix) > 0 {
    @mutants.remove_range(:under(matrix), most).size
  } else if @tests.count_under(matrix) > 0 {
    @tests.remove_range(:under(matrix), most).size
  } else {
    @discarded.remove(matrix)
    1
  }

  proof others_keep_bytes(old self, self, matrix)
  removed
}

spec fn Matrices.has_discarded(self, before: Matrices, matrices: [Text]) -> Bool {
  identical(@tests, before.tests)
    and identical(@mutants, before.mutants)
    and identical(@recent, before.recent)
    and identical(@open, before.open)
    and identical(@finished, before.finished)
    and every matrix: Text {
      if matrices.has(matrix) {
        @is_discarded(matrix) and @counted.row(matrix) is none
      } else {
        @has_same_records(before, matrix)
      }
    }
}

// Whether no row has changed, and nothing else has that's another project's.
pub spec fn Matrices.is_same_outside(self, before: Matrices, project: Text) -> Bool {
  identical(@tests, before.tests)
    and identical(@mutants, before.mutants)
    and identical(@recent, before.recent)
    and @open.differs_only_at(before.open, project)
    and @finished.differs_only_at(before.finished, project)
    and every matrix: Text {
      before.project_of(matrix) == project or @has_same_records(before, matrix)
    }
}

// Whether each matrix is as it was, unless it's discarded.
pub spec fn Matrices.has_only_lost(self, before: Matrices) -> Bool {
  identical(@tests, before.tests)
    and identical(@mutants, before.mutants)
    and identical(@recent, before.recent)
    and every matrix: Text { @is_discarded(matrix) or @has_same_records(before, matrix) }
}

// Whether each matrix that wasn't discarded is as it was.
pub spec fn Matrices.has_only_swept(self, before: Matrices) -> Bool {
  identical(@headers, before.headers)
    and identical(@runs, before.runs)
    and identical(@open, before.open)
    and identical(@finished, before.finished)
    and (every matrix: Text { before.is_discarded(matrix) or not @is_discarded(matrix) })
    and (every key: TestKey {
      before.is_discarded(key.0) or @tests.row(key) == before.tests.row(key)
    })
    and every key: MutantKey {
      before.is_discarded(key.0) or identical(@stored(key), before.stored(key))
    }
}
