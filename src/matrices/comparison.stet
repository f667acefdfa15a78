// Finds whether a run holds just what its project's matrix does. That can take a second, which is
// too long for other writers to wait, so it's done outside the change that finishes the run.
part of matrices

// It's still true for as long as neither revision has gone up.
pub type Comparison {
  matrix: Text,
  run: Text,
  revisions: (Size, Size),
  is_same: Bool,
  source: ProofOnly<Matrices>,
}
  claim @revisions == (@source.revision_in(@matrix), @source.revision_in(@run))
  claim if @source.is_well_numbered(@matrix) and @source.is_well_numbered(@run) {
    @is_same == @source.holds_same(@matrix, @source, @run)
  }

// What `State.is_valid` and `State.follows` say of any comparison that was made on an earlier state
// of the store: if it's of this matrix and this open run, they've only grown since.
spec fn Matrices.comes_after(self, comparison: Comparison?, matrix: Text, run: Text) -> Bool {
  if comparison is some(known) and known.matrix == matrix and known.run == run {
    known.source.is_well_numbered(matrix)
      and known.source.is_well_numbered(run)
      and @extends(known.source, matrix)
      and @extends(known.source, run)
  }
}

// Returns none if the run isn't open.
pub fn Matrices.compare(self, grant: Grant, run: Str) -> Comparison? {
  claim if result is some(comparison) { identical(comparison.source, self) }

  if not @is_open(grant, run) { return none }

  matrix = @matrix_of(grant.project)
  Comparison {
    matrix,
    run,
    revisions: (@revision_in(matrix), @revision_in(run)),
    is_same: @is_part_of(run, matrix) and @is_part_of(matrix, run),
    source: proof_only(self),
  }
}

// Returns none if it takes a new Comparison to tell.
fn Matrices.is_same(self, matrix: Str, run: Str, comparison: Comparison?) -> Bool? {
  claim if result == true and @comes_after(comparison, matrix, run) {
    @holds_same(matrix, self, run)
  }

  if (Summary { ..@summary_in(matrix), revision: 0 })
      != (Summary { ..@summary_in(run), revision: 0 }) {
    return false
  }

  known = try comparison
  revisions = (@revision_in(matrix), @revision_in(run))
  if known.matrix != matrix or known.run != run or known.revisions != revisions { return none }
  known.is_same
}

// Whether `whole` has every mutant that `matrix` does, with its operator and its kills.
fn Matrices.is_part_of(self, matrix: Text, whole: Text) -> Bool {
  claim if @is_well_numbered(matrix) {
    result == every name: MutantName { @is_found_in(matrix, name, whole) }
  }

  numbers = @match_tests(matrix, whole)
  for row in @mutants.all().under(matrix) {
    invariant if @is_well_numbered(matrix) {
      every name: MutantName {
        _rest.rows_left().has((matrix, name)) or @is_found_in(matrix, name, whole)
      }
    }

    twin_key = (whole, row.key().1)
    twin = @with_recent(twin_key, @mutants.get(twin_key) else return false)
    if not is_covered(@with_recent(row.key(), row.value()), twin, numbers) { return false }
  }

  true
}

spec fn Matrices.is_found_in(self, matrix: Text, name: MutantName, whole: Text) -> Bool {
  @operator_of(matrix, name) is none
    or @operator_of(whole, name) == @operator_of(matrix, name) and every test: TestName {
      if @kills(matrix, test, name) { @kills(whole, test, name) }
    }
}

spec fn Matrices.are_matched(self, matrix: Text, other: Text, numbers: Map<u32, u32>) -> Bool {
  every test: TestName {
    if @tests.row((matrix, test)) is some(number) {
      numbers.get(number) == @tests.row((other, test))
    }
  }
}

fn is_covered(mutant: Mutant, twin: Mutant, numbers: Map<u32, u32>) -> Bool {
  killers = Set.of(twin.killed_by)
  mutant.operator == twin.operator
    and mutant.killed_by.all(number => numbers.get(number) is some(it) and killers.has(it))
}

// Each matrix numbers its tests as they arrive. For each test that both have, this maps its number
// in the first to its number in the other.
fn Matrices.match_tests(self, matrix: Text, other: Text) -> Map<u32, u32> {
  claim if @has_distinct_numbers(matrix) { @are_matched(matrix, other, result) }

  var numbers = Map<u32, u32>()
  for row in @tests.all().under(matrix) {
    invariant if @has_distinct_numbers(matrix) {
      every test: TestName {
        if @tests.row((matrix, test)) is some(number) {
          numbers.get(number)
            == if _rest.rows_left().has((matrix, test)) { none } else { @tests.row((other, test)) }
        }
      }
    }

    if @tests.get((other, row.key().1)) is some(number) { numbers[row.value()] = number }
  }

  numbers
}
