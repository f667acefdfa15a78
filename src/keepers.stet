// Which dominators each operator keeps. An operator keeps a dominator if any of its mutants has
// exactly the dominator's kill set.
//
// This has no mutant's name, and at most one number for each mutant, so it fits in the cache even
// where the list of dominators doesn't.
import ./dominators { KillSet }

// The `total` dominators are numbered from 0.
pub type Keepers { pub readonly total: Size, by_operator: Map<Text, List<u32>> }

pub spec fn Keepers.keeps(self, operator: Text, number: Int) -> Bool {
  is_listed(@by_operator, operator, number)
}

spec fn is_listed(by_operator: Map<Text, List<u32>>, operator: Text, number: Int) -> Bool {
  by_operator.get(operator) is some(numbers) and any each in numbers { each == number }
}

// `found` has the positions of the dominators in `mutants`, and `operators` has each mutant's.
pub fn Keepers.of(found: [Size], mutants: [KillSet], operators: [Text]) -> Keepers {
  proved require operators.size == mutants.size and every at in found { at < mutants.size }
  proved require found.all_distinct(at => mutants[at].tests)
  claim result.total == found.size
  claim every number, at in found {
    every operator: Text {
      result.keeps(operator, number) == any m in 0..mutants.size {
        operators[m] == operator and mutants[m].tests == mutants[at].tests
      }
    }
  }

  var numbers = Map<List<u32>, u32>()
  for number, at in found {
    invariant every n in 0..number { numbers.get(mutants[found[n]].tests) is some(it) and it == n }
    invariant every tests, n in numbers { n < number and mutants[found[n]].tests == tests }

    numbers[mutants[at].tests] = u32(number)
  }

  var by_operator = Map<Text, List<u32>>()
  for at, mutant in mutants {
    invariant every n in 0..found.size {
      every operator: Text {
        is_listed(by_operator, operator, n) == any m in 0..at {
          operators[m] == operator and mutants[m].tests == mutants[found[n]].tests
        }
      }
    }

    if numbers.get(mutant.tests) is some(number) {
      by_operator.get_or_insert(operators[at], []).push(number)
    }
  }

  Keepers { total: found.size, by_operator }
}

// Returns how many dominators at least one of the operators keeps.
pub fn Keepers.count_kept(self, operators: [Text]) -> Size {
  claim result == range_list(0, @total).count(n => any it in operators { @keeps(it, n) })

  var is_kept = List.filled(@total, false)
  for done, operator in operators {
    invariant is_kept.size == @total and every n in 0..@total {
      is_kept[n] == any it in operators[..done] { @keeps(it, n) }
    }

    numbers = @by_operator.get(operator) else continue
    for number in numbers { is_kept[number] = true }
  }

  is_kept.count(it => it)
}
