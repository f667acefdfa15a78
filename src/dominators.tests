import random

// Survivors change no answer, but they make tests rare. So this tries the columns, the index, and
// mixtures of the two.
fn dominators_of(matrix: [List<u32>]) -> List<Size> {
  mutants = matrix.map(tests => KillSet.of(tests))
  found = find(mutants, 256)
  for survivors_each in [16, 22, 32, 64] {
    expect find(mutants + List.filled(survivors_each * mutants.size, KillSet {}), 256) == found
  }

  found
}

// The definition, with no index: a killed mutant is reported unless another has a smaller kill set
// inside its own, or an earlier one has the same set.
fn by_definition(matrix: [List<u32>]) -> List<Size> {
  var found = List<Size>()
  for at, mine in matrix {
    var is_dominator = not mine.is_empty()
    for other_at, other in matrix {
      is_inside = not other.is_empty() and other.all(test => mine.has(test))
      is_same = is_inside and mine.all(test => other.has(test))
      if is_inside and (not is_same or other_at < at) { is_dominator = false }
    }

    if is_dominator { found.push(at) }
  }

  found
}

test "a matrix with no kills has no dominators" {
  expect dominators_of([]).is_empty()
  expect dominators_of([[], []]).is_empty()
}

test "a mutant that survives subsumes nothing" { expect dominators_of([[], [1], [2]]) == [1, 2] }

test "only the minimal kill sets dominate" {
  expect dominators_of([[1, 2, 3], [1, 2], [2, 3], [4], [1, 4]]) == [1, 2, 3]
}

test "the first of several equal kill sets is reported, however its tests were listed" {
  expect dominators_of([[2, 1, 2], [1, 2], [2, 1]]) == [0]
}

test "tests that share a bit of the signature are told apart" {
  expect dominators_of([[0, 1], [0, 65], [64, 65]]) == [0, 1, 2]
}

type FewTests = u32 where it < 5

test "small matrices agree with the definition" (rows: List<List<FewTests>>) {
  matrix = rows.map(row => row.map(test => u32(test)))
  expect dominators_of(matrix) == by_definition(matrix)
}

test "larger matrices agree with the definition" {
  var rng = random.new(each(0..20)), matrix = List<List<u32>>()

  // These 16 tests have four bits of the signature between them.
  for _ in 0..150 {
    matrix.push(List.filled_by(3 + rng.below(8), _ => u32(rng.below(4) + 64 * rng.below(4))))
  }

  expect dominators_of(matrix) == by_definition(matrix)
}
