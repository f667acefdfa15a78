// Finds whether a run holds just what its project's matrix does. That can take a second, which is
// too long for other writers to wait, so it's done outside the change that finishes the run.
part of matrices

// It's still true for as long as neither revision has gone up.
pub type Comparison {
  matrix: Text,
  run: Text,
  revisions: (Size, Size),
  is_same: Bool,
  source: ProofOnly<Matrices>,
}
  claim @revisions == (@source.revision_in(@matrix), @source.revision_in(@run))
  claim if @source.is_well_numbered(@matrix) and @source.is_well_numbered(@run) {
    @is_same == @source.holds_same(@matrix, @source, @run)
  }

// Returns none if the run isn't open.
pub fn Matrices.compare(self, grant: Grant, run: Str) -> Comparison? {
  if not @is_open(grant, run) { return none }

  matrix = @matrix_of(grant.project)
  Comparison {
    matrix,
    run,
    revisions: (@revision_in(matrix), @revision_in(run)),
    is_same: @is_part_of(run, matrix) and @is_part_of(matrix, run),
    source: proof_only(self),
  }
}

// Returns none if it takes a new Comparison to tell.
fn Matrices.is_same(self, matrix: Str, run: Str, comparison: Comparison?) -> Bool? {
  if (Summary { ..@summary_in(matrix), revision: 0 })
      != (Summary { ..@summary_in(run), revision: 0 }) {
    return false
  }

  known = try comparison
  revisions = (@revision_in(matrix), @revision_in(run))
  if known.matrix != matrix or known.run != run or known.revisions != revisions { return none }
  known.is_same
}

// Whether `whole` has every mutant that `matrix` does, with its operator and its kills.
fn Matrices.is_part_of(self, matrix: Text, whole: Text) -> Bool {
  numbers = @match_tests(matrix, whole)
  for row in @mutants.all().under(matrix) {
    twin = @mutants.get((whole, row.key().1)) else return false
    if not is_covered(row.value(), twin, numbers) { return false }
  }

  true
}

fn is_covered(mutant: Mutant, twin: Mutant, numbers: Map<u32, u32>) -> Bool {
  killers = Set.of(twin.killed_by)
  mutant.operator == twin.operator
    and mutant.killed_by.all(number => numbers.get(number) is some(it) and killers.has(it))
}

// Each matrix numbers its tests as they arrive. For each test that both have, this maps its number
// in the first to its number in the other.
fn Matrices.match_tests(self, matrix: Text, other: Text) -> Map<u32, u32> {
  var numbers = Map<u32, u32>()
  for row in @tests.all().under(matrix) {
    if @tests.get((other, row.key().1)) is some(number) { numbers[row.value()] = number }
  }

  numbers
}
