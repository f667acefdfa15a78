// Finds the dominator mutants of a kill matrix. Those are the killed mutants whose kill sets are
// minimal, with one for each such set.
import bitset { BitSet }
import ./columns { Columns }

// The tests that kill one mutant, by their numbers. They're in ascending order, with no repeats.
pub type KillSet { pub readonly tests: List<u32> = [] }
  claim @tests.all_distinct(test => test) and @tests.is_sorted()

pub fn KillSet.of(tests: [u32]) -> KillSet {
  claim every test: u32 { result.tests.has(test) == tests.has(test) }

  var ascending = tests.sorted()
  ascending.dedup()
  KillSet { tests: ascending }
}

// One mutant subsumes another if it's killed, and every test that kills it kills the other too.
pub spec fn subsumes(tests: [u32], other_tests: [u32]) -> Bool {
  tests.size > 0 and every test in tests { other_tests.has(test) }
}

// So kill sets can be compared as lists.
pub proof fn equal_if_each_subsumes(a: KillSet, b: KillSet) {
  require a.tests.size > 0
  claim (a.tests == b.tests) == (subsumes(a.tests, b.tests) and subsumes(b.tests, a.tests))

  if subsumes(a.tests, b.tests) and subsumes(b.tests, a.tests) {
    same_members_sorted(a.tests, b.tests, (x, y) => x < y)
  }
}

// Returns the positions of the dominators, in ascending order. Of several mutants with the same
// kill set, the first is chosen. Every test's number has to be below `test_count`.
pub fn find(mutants: [KillSet], test_count: Size) -> List<Size> {
  claim every at in result { at < mutants.size and mutants[at].tests.size > 0 }

  // Every killed mutant is subsumed by a dominator.
  claim every mutant in mutants {
    mutant.tests.size == 0 or any at in result { subsumes(mutants[at].tests, mutant.tests) }
  }

  // None is listed twice or subsumes another, so no two have the same kill set.
  claim result.all_distinct(at => at)
  claim every a in result {
    every b in result { a == b or not subsumes(mutants[a].tests, mutants[b].tests) }
  }

  kills_by_test = count_kills(mutants, test_count)

  // A mutant can only be subsumed by one that has no more kills, so those are looked at first.
  var order: List<Size> = List.filled_by(mutants.size, at => at)
  order.sort_by(at => mutants[at].tests.size)

  // A dominator that a rare test kills goes in the index, where few mutants will be compared with
  // it. Any other would be compared with too many, so its columns mark all that it subsumes at
  // once.
  common = Columns.of(mutants, kills_by_test)
  var index = Index.new(test_count), marked = BitSet.new(), found = List<Size>()
  for done, at in order {
    invariant every a in found { a < mutants.size and mutants[a].tests.size > 0 }

    // The two stand for the dominators found so far, which subsume every mutant that's done.
    invariant every m in 0..mutants.size {
      (marked.has(m) or index.covers(mutants[m].tests))
        == any a in found { subsumes(mutants[a].tests, mutants[m].tests) }
    }

    invariant every i in 0..done {
      mutants[order[i]].tests.size == 0
        or marked.has(order[i])
        or index.covers(mutants[order[i]].tests)
    }

    invariant every a in found {
      every i in done..order.size { mutants[a].tests.size <= mutants[order[i]].tests.size }
    }

    tests = mutants[at].tests
    if tests.is_empty() or marked.has(at) or index.has_subsumer(tests) { continue }

    // It has no fewer kills than an earlier dominator, so to subsume one it would have to equal it.
    prove every a in found { not subsumes(tests, mutants[a].tests) } by {
      superset_of_no_greater_size_is_equal(tests, mutants[a].tests)
    }

    if not common.mark_subsumed(mutants, at, edit marked) { index.add(tests, kills_by_test) }
    found.push(at)
  }

  found.sort()
  found
}

proof fn superset_of_no_greater_size_is_equal(tests: [u32], other_tests: [u32]) {
  require tests.all_distinct(test => test), other_tests.size <= tests.size
  claim if subsumes(tests, other_tests) { subsumes(other_tests, tests) }

  if subsumes(tests, other_tests) { pigeonhole(tests, test => test, other_tests) }
}

fn count_kills(mutants: [KillSet], test_count: Size) -> List<Int> {
  var counts = List.filled(test_count, 0)
  for mutant in mutants {
    for test in mutant.tests { counts[test] += 1 }
  }

  counts
}

// Dominators that have been found so far. Each is filed under just one of its tests, since any
// mutant that it subsumes is killed by that test too.
type Index { by_test: List<List<Filed>> }
  claim every test, shelf in @by_test {
    every filed in shelf { filed.tests.size > 0 and filed.tests[0] == test }
  }

// A dominator's tests, with those that another mutant is likeliest to lack first.
type Filed { signature: u64, tests: List<u32> }
  claim has_only_bits_of(@signature, @tests)

fn Index.new(test_count: Size) -> Index {
  claim every tests: List<u32> { not result.covers(tests) }

  Index { by_test: List.filled(test_count, List<Filed>()) }
}

spec fn Index.covers(self, tests: [u32]) -> Bool {
  any shelf in @by_test {
    any filed in shelf { subsumes(filed.tests, tests) }
  }
}

// Files the dominator under its test with the fewest kills, which keeps it out of most searches.
fn Index.add(edit self, tests: [u32], kills_by_test: [Int]) {
  require tests.size > 0
  claim every other: List<u32> {
    @covers(other) == ((old self).covers(other) or subsumes(tests, other))
  }

  rarest_first = tests.sorted_by(test => kills_by_test[test])
  @by_test[rarest_first[0]].push(Filed { signature: signature(rarest_first), tests: rarest_first })
}

fn Index.has_subsumer(self, tests: [u32]) -> Bool {
  claim result == @covers(tests)

  var killers = BitSet.new()
  for at, test in tests {
    invariant every each: u32 { killers.has(each) == tests[..at].has(each) }

    killers.add(test)
  }

  absent = ~signature(tests)

  tests.any(test => @by_test[test].any(filed => {
    (filed.signature & absent) == 0 and filed.tests.all(each => killers.has(each))
  }))
}

// A set of tests folded into one word. A subset has no bit that its superset lacks, so most pairs
// are ruled out without reading their tests.
fn signature(tests: [u32]) -> u64 {
  claim has_only_bits_of(result, tests)
  claim every test in tests { (bit_of(test) & ~result) == 0 }

  var bits: u64 = 0
  for test in tests { bits |= bit_of(test) }

  bits
}

fn bit_of(test: u32) -> u64 { u64(1) << (test % 64) }

spec fn has_only_bits_of(bits: u64, tests: [u32]) -> Bool {
  every mask: u64 {
    if every test in tests { (bit_of(test) & mask) == 0 } { (bits & mask) == 0 }
  }
}
