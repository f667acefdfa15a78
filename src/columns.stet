// The columns of a kill matrix, for the tests that kill many mutants. They compare one kill set
// with 64 others in each step.
import bitset { BitSet }
import ./dominators { KillSet, subsumes }

// Each common test has the positions of the mutants that it kills. A rare test has none.
pub type Columns { by_test: List<BitSet?> }

// Whether the columns have just the kills of these mutants.
pub spec fn Columns.are_of(self, mutants: [KillSet]) -> Bool {
  every test: u32 {
    if test < @by_test.size and @by_test[test] is some(column) {
      every at: Int {
        column.has(at) == (0 <= at < mutants.size and mutants[at].tests.has(test))
      }
    }
  }
}

// A test is common if it kills over one mutant in 64, so its column takes at most a word per kill.
pub fn Columns.of(mutants: [KillSet], kills_by_test: [Int]) -> Columns {
  claim result.are_of(mutants)

  var by_test: List<BitSet?> = kills_by_test.map(kills => {
    if kills > mutants.size / 64 { BitSet.new() } else { none }
  })

  for at, mutant in mutants {
    for done, each in mutant.tests {
      invariant every test: u32 {
        if test < by_test.size and by_test[test] is some(column) {
          every m: Int {
            column.has(m)
              == (0 <= m < at and mutants[m].tests.has(test)
                or m == at and mutant.tests[..done].has(test))
          }
        }
      }

      if edit by_test[each] is some(column) { column.add(at) }
    }
  }

  Columns { by_test }
}

// Marks the mutants that the one at `at` subsumes. If a rare test kills it, this marks nothing and
// returns false.
pub fn Columns.mark_subsumed(self, mutants: [KillSet], at: Size, edit marked: BitSet) -> Bool {
  proved require @are_of(mutants) and at < mutants.size and mutants[at].tests.size > 0
  claim every m in 0..mutants.size {
    marked.has(m)
      == ((old marked).has(m) or result and subsumes(mutants[at].tests, mutants[m].tests))
  }

  tests = mutants[at].tests
  if tests.any(test => @by_test[test] is none) { return false }

  // Only unmarked mutants are candidates, so there are often none left after a few columns.
  marked.add(at)
  var candidates = copy @column(tests[0])
  candidates.remove_all(marked)
  for done, test in tests {
    invariant every m in 0..mutants.size {
      candidates.has(m)
        == (not marked.has(m)
          and mutants[m].tests.has(tests[0])
          and every earlier in tests[..done] { mutants[m].tests.has(earlier) })
    }

    if candidates.first_from(0) is none { return true }
    candidates.retain_all(@column(test))
  }

  marked.add_all(candidates)
  true
}

fn Columns.column(self, test: u32) -> read BitSet {
  @by_test[test] else panic("the test is common")
}
