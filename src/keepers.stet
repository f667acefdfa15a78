// Which dominators each operator keeps. An operator keeps a dominator if any of its mutants has
// exactly the dominator's kill set.
//
// This has no mutant's name, and at most one number for each mutant, so it fits in the cache even
// where the list of dominators doesn't.
import ./dominators { KillSet }

// The `total` dominators are numbered from 0.
pub type Keepers { pub readonly total: Size, by_operator: Map<Text, List<u32>> }

// `found` has the positions of the dominators in `mutants`, and `operators` has each mutant's.
pub fn Keepers.of(found: [Size], mutants: [KillSet], operators: [Text]) -> Keepers {
  var numbers = Map<List<u32>, u32>()
  for number, at in found { numbers[mutants[at].tests] = u32(number) }

  var by_operator = Map<Text, List<u32>>()
  for at, mutant in mutants {
    if numbers.get(mutant.tests) is some(number) {
      by_operator.get_or_insert(operators[at], []).push(number)
    }
  }

  Keepers { total: found.size, by_operator }
}

// Returns how many dominators at least one of the operators keeps.
pub fn Keepers.count_kept(self, operators: [Text]) -> Size {
  var is_kept = List.filled(@total, false)
  for operator in operators {
    numbers = @by_operator.get(operator) else continue
    for number in numbers { is_kept[number] = true }
  }

  is_kept.count(it => it)
}
