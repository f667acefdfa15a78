import random

// Each pair is an operator's killed mutants and all its mutants. Operators are named by position.
fn operators_of(counts: [(Size, Size)]) -> List<Operator> {
  List.filled_by(counts.size, at => {
    Operator { name: "{at}", tally: Tally { killed: counts[at].0, mutants: counts[at].1 } }
  })
}

fn suggested(
  counts: [(Size, Size)],
  tolerance: Tolerance,
  max_steps: Size = 100_000,
) -> List<Text>? {
  chosen = try smallest(operators_of(counts), tolerance, max_steps)
  chosen.map(operator => operator.name).sorted()
}

test "one operator is enough if its score is the full score" {
  expect suggested([(9, 10), (5, 10), (1, 10)], 0) == ["1"]
  expect suggested([(3, 7)], 0) == ["0"]
}

test "two operators can cancel out" {
  expect suggested([(9, 10), (8, 10), (1, 10), (4, 20), (8, 10)], 0) == ["0", "2"]
}

test "a score that's exactly at the tolerance is within it" {
  expect suggested([(6, 10), (4, 10)], 0.1)?.size == 1
  expect suggested([(6, 10), (4, 10)], 0.099999) == ["0", "1"]
}

test "the subset is never empty, and a tie goes to the one with the fewest mutants" {
  expect suggested([(9, 10), (0, 3), (1, 10)], 1) == ["1"]
  expect suggested([(0, 5), (0, 2)], 0) == ["1"]
  expect suggested([(2, 2), (5, 5)], 0) == ["0"]
}

test "a search that runs out of steps suggests nothing, or a set of the smallest size" {
  counts: List<(Size, Size)> = [(9, 10), (8, 10), (1, 10), (4, 20), (8, 10)]
  expect suggested(counts, 0, max_steps: 2) is none
  if suggested(counts, 0, max_steps: each(0..60)) is some(names) { expect names == ["0", "2"] }
}

test "it's quick to find that only many mutants can give the score" {
  // 67 of 200 is in its lowest terms.
  counts: List<(Size, Size)> = List.filled_by(200, at => (if at < 67 { 1 } else { 0 }, 1))
  expect suggested(counts, 0, max_steps: 2_000)?.size == 200
}

fn is_within(killed: Int, mutants: Int, counts: [(Size, Size)], tolerance: Tolerance) -> Bool {
  (all_killed, all_mutants) = (counts.sum(pair => pair.0), counts.sum(pair => pair.1))
  distance = (killed * all_mutants - all_killed * mutants).abs()
  distance * 1_000_000 <= tolerance.units * mutants * all_mutants
}

// Tries every subset, and returns the least (operators, mutants) of those within the tolerance.
fn by_brute_force(counts: [(Size, Size)], tolerance: Tolerance) -> (Int, Int)? {
  var fitting = List<(Int, Int)>()
  for mask in 1..(1 << counts.size) {
    var size = 0, killed = 0, mutants = 0
    for at, pair in counts {
      if (mask >> at) % 2 == 0 { continue }
      size += 1
      killed += pair.0
      mutants += pair.1
    }

    if is_within(killed, mutants, counts, tolerance) { fitting.push((size, mutants)) }
  }

  fitting.min()
}

const tolerances: List<Tolerance> = [0, 0.000001, 0.0005, 0.004, 0.02, 0.1]

test "the search agrees with trying every subset" {
  var rng = random.new(each(0..120))
  largest = [2, 6, 40, 20_000][rng.below(4)]
  counts: List<(Size, Size)> = List.filled_by(1 + rng.below(10), _ => {
    mutants = 1 + rng.below(largest)
    (rng.below(mutants + 1), mutants)
  })

  for tolerance in tolerances {
    chosen = smallest(operators_of(counts), tolerance, 100_000) else panic("it gave up")
    Tally { killed, mutants } = total(chosen)
    expect is_within(killed, mutants, counts, tolerance)
    expect Set.of(chosen.map(operator => operator.name)).size == chosen.size
    expect by_brute_force(counts, tolerance) == (chosen.size, mutants)
  }
}
