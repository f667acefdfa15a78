// Works out the answers that engineers ask for, from a stored matrix.
import json { Json }
import ./access { Grant }
import ./dominators
import ./matrices { Matrices }

// `kills` is how many tests kill it.
pub data Dominator is Json { mutant: Text, operator: Text, kills: Int }

// Returns them in the order of their names.
pub fn dominators_of(stored: Matrices, grant: Grant) -> List<Dominator> {
  matrix = stored.load(grant)
  dominators.find(matrix.kill_sets, matrix.test_count).map(at => Dominator {
    mutant: matrix.names[at],
    operator: matrix.operators[at],
    kills: matrix.kill_sets[at].tests.size,
  })
}
