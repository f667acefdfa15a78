// Finds the smallest set of operators whose mutants predict the full mutation score.
//
// This is a kind of subset sum, so no method is quick on every input. The search is exact: it tries
// each size in turn, and skips only the branches that can't hold an answer.

// The share of some mutants that are killed.
pub type Score = Decimal(6)

// How far one score may be from another.
pub type Tolerance = Score where 0 <= it <= 1

const units_in_one = 1_000_000

// A group of mutants, such as an operator's, and how many of them are killed.
pub data Tally { mutants: Size = 0, killed: Size = 0 }

pub data Operator { name: Text, tally: Tally }

pub fn total(operators: [Operator]) -> Tally {
  Tally {
    mutants: operators.sum(operator => operator.tally.mutants),
    killed: operators.sum(operator => operator.tally.killed),
  }
}

// Returns the fewest operators whose score is within `tolerance` of the score of them all. Of
// several such sets, it returns the one with the fewest mutants that it finds in `max_steps`.
// Returns none if that many steps aren't enough to find any.
pub fn smallest(operators: [Operator], tolerance: Tolerance, max_steps: Size) -> List<Operator>? {
  require total(operators).mutants > 0

  goal = Goal { whole: total(operators), tolerance }

  // Once the operators that move the score most are settled, the rest have little reach, so a
  // branch that can't succeed is cut off early.
  ranked = operators.sorted_by(operator => goal.gap(operator.tally).abs())
  loads = ranked.map(operator => goal.load(operator.tally))
  choices = Choices { loads, floors: floors(loads) }
  start = Load { lacking: goal.fewest_mutants() }

  var search = Search { steps_left: max_steps }
  for size in 1..=ranked.size {
    search.visit(choices, ranked.size, size, start)
    if search.best is some(best) { return best.positions.map(at => ranked[at]) }
    if search.steps_left == 0 { return none }
  }

  panic("all the operators together have exactly the full score")
}

data Goal { whole: Tally, tolerance: Tolerance }

// How far the part's score is above the whole's. Both scores are multiplied by both counts of
// mutants, so that nothing is rounded, and the gaps of several parts add up.
fn Goal.gap(self, part: Tally) -> Int {
  (part.killed * @whole.mutants - @whole.killed * part.mutants) * units_in_one
}

fn Goal.load(self, part: Tally) -> Load {
  allowed = @tolerance.units * @whole.mutants * part.mutants
  gap = @gap(part)
  Load { over: gap - allowed, under: -gap - allowed, lacking: -part.mutants, mutants: part.mutants }
}

// A few mutants can only have a few scores, so a tight tolerance takes many. With no tolerance it
// often takes them all, which the search would be very slow to find out.
fn Goal.fewest_mutants(self) -> Size {
  for mutants in 1..@whole.mutants {
    below = @whole.killed * mutants / @whole.mutants
    if @load(Tally { mutants, killed: below }).fits() { return mutants }
    if @load(Tally { mutants, killed: below + 1 }).fits() { return mutants }
  }

  @whole.mutants
}

// What the search adds up over the operators that it has picked. `over` and `under` are how far
// their score is beyond each end of the tolerance, and `lacking` is how many more mutants they
// need.
data Load { over: Int = 0, under: Int = 0, lacking: Int = 0, mutants: Int = 0 }

fn Load.fits(self) -> Bool { @over <= 0 and @under <= 0 and @lacking <= 0 }

fn Load.plus(self, other: Load) -> Load {
  Load {
    over: @over + other.over,
    under: @under + other.under,
    lacking: @lacking + other.lacking,
    mutants: @mutants + other.mutants,
  }
}

fn Load.least(self, other: Load) -> Load {
  Load {
    over: min(@over, other.over),
    under: min(@under, other.under),
    lacking: min(@lacking, other.lacking),
    mutants: min(@mutants, other.mutants),
  }
}

// The search picks from the end of `loads` toward its start. `floors[left][wanted]` is the least
// that `wanted` of the first `left` loads can add to each field.
data Choices { loads: List<Load>, floors: List<List<Load>> }

fn floors(loads: [Load]) -> List<List<Load>> {
  var rows: List<List<Load>> = [[Load {}]]
  for left, load in loads { rows.push(next_floors(rows[left], load)) }
  rows
}

// Returns the floors for one more load.
fn next_floors(row: [Load], load: Load) -> List<Load> {
  List.filled_by(row.size + 1, wanted => {
    if wanted == 0 { return Load {} }
    with_it = row[wanted - 1].plus(load)
    if wanted == row.size { with_it } else { with_it.least(row[wanted]) }
  })
}

data Subset { positions: List<Size>, mutants: Int }

data Search { steps_left: Size, picked: List<Size> = [], best: Subset? = none }

// Tries the ways to add `wanted` of the first `left` operators to those in `picked`, whose load is
// `load`.
fn Search.visit(edit self, choices: Choices, left: Size, wanted: Size, load: Load) {
  claim terminates

  if wanted > left or @steps_left == 0 { return }
  @steps_left -= 1

  floor = load.plus(choices.floors[left][wanted])
  if not floor.fits() or (@best is some(best) and floor.mutants >= best.mutants) { return }
  if wanted == 0 {
    @best = Subset { positions: @picked, mutants: load.mutants }
    return
  }

  @picked.push(left - 1)
  @visit(choices, left - 1, wanted - 1, load.plus(choices.loads[left - 1]))
  _ = @picked.pop()
  @visit(choices, left - 1, wanted, load)
}
