// Finds the dominator mutants of a kill matrix.
//
// One mutant subsumes another if it's killed, and every test that kills it kills the other too. So
// the dominators are the killed mutants whose kill sets are minimal, with one for each such set.
import bitset { BitSet }

// The tests that kill one mutant, by their numbers. They're in ascending order, with no repeats.
pub type KillSet { pub readonly tests: List<u32> = [] }

pub fn KillSet.of(tests: [u32]) -> KillSet {
  var ascending = tests.sorted()
  ascending.dedup()
  KillSet { tests: ascending }
}

// Returns the positions of the dominators, in ascending order. Of several mutants with the same
// kill set, the first is chosen. Every test's number has to be below `test_count`.
pub fn find(mutants: [KillSet], test_count: Size) -> List<Size> {
  kills_by_test = count_kills(mutants, test_count)

  // A mutant can only be subsumed by one that has no more kills, so those are looked at first.
  var order: List<Size> = List.filled_by(mutants.size, at => at)
  order.sort_by(at => mutants[at].tests.size)

  // Each dominator is filed under just one of its tests, since any mutant that it subsumes is
  // killed by that test too. Choosing the test with the fewest kills keeps it out of most searches.
  var filed = List.filled(test_count, List<Filed>()), found = List<Size>()
  for at in order {
    tests = mutants[at].tests
    if tests.is_empty() or is_subsumed(tests, filed) { continue }
    rarest_first = tests.sorted_by(test => kills_by_test[test])
    filed[rarest_first[0]].push(Filed { signature: signature(tests), tests: rarest_first })
    found.push(at)
  }

  found.sort()
  found
}

// A dominator's tests, with those that another mutant is likeliest to lack first.
data Filed { signature: u64, tests: List<u32> }

fn count_kills(mutants: [KillSet], test_count: Size) -> List<Int> {
  var counts = List.filled(test_count, 0)
  for mutant in mutants {
    for test in mutant.tests { counts[test] += 1 }
  }

  counts
}

// A set of tests folded into one word. A subset has no bit that its superset lacks, so most pairs
// are ruled out without reading their tests.
fn signature(tests: [u32]) -> u64 {
  var bits: u64 = 0
  for test in tests { bits |= u64(1) << (test % 64) }
  bits
}

fn is_subsumed(tests: [u32], filed: [List<Filed>]) -> Bool {
  var killers = BitSet.new()
  for test in tests { killers.add(test) }
  absent = ~signature(tests)

  tests.any(test => filed[test].any(dominator => {
    (dominator.signature & absent) == 0 and dominator.tests.all(each => killers.has(each))
  }))
}
