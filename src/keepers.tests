import bytes

// Each row is a mutant's operator, and the tests that kill it.
fn keepers_of(rows: [(Text, List<u32>)]) -> Keepers {
  mutants = rows.map(row => KillSet.of(row.1))
  Keepers.of(dominators.find(mutants, 4), mutants, rows.map(row => row.0))
}

test "a survivor keeps nothing, and nor does a mutant that's killed by more tests" {
  found = keepers_of([("AOR", [0]), ("ROR", []), ("ROR", [0, 1])])
  expect found.total == 1 and found.count_kept(["AOR"]) == 1 and found.count_kept(["ROR"]) == 0
}

test "any mutant with a dominator's kill set keeps it, and it counts once" {
  found = keepers_of([("AOR", [0, 1]), ("ROR", [1, 0]), ("ROR", [0, 1, 1]), ("AOR", [2])])
  expect found.total == 2 and found.count_kept(["ROR"]) == 1
  expect found.count_kept(["AOR", "ROR"]) == 2
}

type Few = u32 where it < 4

test "the counts agree with the definition" (drawn: List<(Few, List<Few>)>, chosen: List<Few>) {
  rows = drawn.map(((operator, tests)) => (Text("{operator}"), tests.map(test => u32(test))))
  operators = chosen.map(operator => Text("{operator}"))

  var minimal = List<Set<u32>>()
  for (_, tests) in rows {
    mine = Set.of(tests)
    has_smaller = rows.any(((_, other)) => {
      not other.is_empty() and Set.of(other) != mine and mine.has_all(Set.of(other))
    })

    if not tests.is_empty() and not has_smaller { minimal.push_unique(mine) }
  }

  found = keepers_of(rows)
  expect found.total == minimal.size
  expect found.count_kept(operators) == minimal.count(set => {
    rows.any(((operator, tests)) => operators.has(operator) and Set.of(tests) == set)
  })
}

test "a full project's keepers take under 2 MB" {
  mutants = List.filled_by(200_000, at => KillSet.of([u32(at / 1_000), u32(200 + at % 1_000)]))

  // Most of these lists have just doubled their room.
  operators = List.filled_by(mutants.size, at => (at / 1_025).zero_pad(200))
  found = Keepers.of(List.filled_by(mutants.size, at => at), mutants, operators)
  expect bytes.memory_size(found) is some(size) and size < 2_000_000
}
