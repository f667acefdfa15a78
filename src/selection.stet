// Finds the smallest set of operators whose mutants predict the full mutation score.
//
// This is a kind of subset sum, so no method is quick on every input. The search is exact: it tries
// each size in turn, and skips only the branches that can't hold an answer.
part selection_proofs

// The share of some mutants that are killed.
pub type Score = Decimal(6)

// How far one score may be from another.
pub type Tolerance = Score where 0 <= it <= 1

const units_in_one = 1_000_000

// A group of mutants, such as an operator's, and how many of them are killed.
pub data Tally { mutants: Size = 0, killed: Size = 0 }

pub data Operator { name: Text, tally: Tally }

pub fn total(operators: [Operator]) -> Tally {
  claim result.mutants == mutants_in(operators) and result.killed == killed_in(operators)

  Tally {
    mutants: operators.sum(operator => operator.tally.mutants),
    killed: operators.sum(operator => operator.tally.killed),
  }
}

pub spec fn mutants_in(operators: [Operator]) -> Int { operators.sum(it => it.tally.mutants) }
pub spec fn killed_in(operators: [Operator]) -> Int { operators.sum(it => it.tally.killed) }

pub spec fn is_subset(some_of: [Operator], operators: [Operator]) -> Bool {
  some_of.all_distinct(it => it.name) and every operator in some_of { operators.has(operator) }
}

// Whether |killed / mutants - all_killed / all_mutants| <= tolerance, with the fractions cleared.
pub spec fn predicts(subset: [Operator], operators: [Operator], tolerance: Tolerance) -> Bool {
  (killed, mutants) = (killed_in(subset), mutants_in(subset))
  (all_killed, all_mutants) = (killed_in(operators), mutants_in(operators))
  distance = (killed * all_mutants - all_killed * mutants).abs()
  mutants > 0 and distance * 1_000_000 <= tolerance.units * all_mutants * mutants
}

// A search of this many steps takes a few seconds.
pub const enough_steps = 500_000_000

// Returns the fewest operators whose score is within `tolerance` of the score of them all. Of
// several such sets, it returns the one with the fewest mutants that it finds in `max_steps`.
// Returns none if that many steps aren't enough to find any.
pub fn smallest(operators: [Operator], tolerance: Tolerance, max_steps: Size) -> List<Operator>? {
  require total(operators).mutants > 0
  require every j in 0..operators.size {
    every i in 0..j { operators[i].name != operators[j].name }
  }

  claim if result is some(chosen) {
    is_subset(chosen, operators) and predicts(chosen, operators, tolerance)
  }

  claim if result is some(chosen) {
    every other: List<Operator> {
      if is_subset(other, operators) and other.size < chosen.size {
        not predicts(other, operators, tolerance)
      }
    }
  }

  // Given enough steps, it never refuses 26 operators, or 200 if four of them would do.
  claim terminates
  claim if max_steps >= enough_steps and operators.size <= 26 { result is not none }
  claim if max_steps >= enough_steps and operators.size <= 200 and result is none {
    every other: List<Operator> {
      if is_subset(other, operators) and other.size <= 4 {
        not predicts(other, operators, tolerance)
      }
    }
  }

  goal = Goal { whole: total(operators), tolerance }

  // Once the operators that move the score most are settled, the rest have little reach, so a
  // branch that can't succeed is cut off early.
  ranked = operators.sorted_by(operator => goal.gap(operator.tally).abs())
  choices = Choices.new(goal, ranked)
  start = Load { lacking: choices.fewest_mutants }

  var search = Search { steps_left: max_steps }
  for size in 1..ranked.size + 1 {
    invariant search.best is none and search.picked.is_empty()
    invariant every smaller in 0..size { not choices.can_finish(ranked.size, smaller, 0, 0) }
    invariant max_steps - search.steps_left <= steps_through(ranked.size, size - 1)

    search.visit(choices, ranked.size, size, start)
    if search.best is some(best) {
      chosen = best.positions.map(at => ranked[at])
      proof permutation_distinct(operators, ranked, it => it.name)
      proof totals_at(choices, best.positions, chosen)
      prove every other: List<Operator> {
        if is_subset(other, operators) and other.size < chosen.size {
          not predicts(other, operators, tolerance)
        }
      } by {
        subset_is_reached(choices, ranked.size, other, 0, 0)
      }

      return chosen
    }

    if search.steps_left == 0 {
      proof few_operators_take_few_steps(ranked.size, size)
      proof small_subsets_take_few_steps(ranked.size, size)
      proof permutation_distinct(operators, ranked, it => it.name)
      prove every other: List<Operator> {
        if is_subset(other, operators) and other.size < size {
          not predicts(other, operators, tolerance)
        }
      } by {
        subset_is_reached(choices, ranked.size, other, 0, 0)
      }

      return none
    }
  }

  // The loop always returns, so this panic is never reached.
  prove false by {
    permutation_distinct(operators, ranked, it => it.name)
    subset_is_reached(choices, ranked.size, ranked, 0, 0)
  }

  panic("all the operators together have exactly the full score")
}

data Goal { whole: Tally, tolerance: Tolerance }

// How far the part's score is above the whole's. Both scores are multiplied by both counts of
// mutants, so that nothing is rounded, and the gaps of several parts add up.
fn Goal.gap(self, part: Tally) -> Int {
  (part.killed * @whole.mutants - @whole.killed * part.mutants) * units_in_one
}

fn Goal.load(self, part: Tally) -> Load {
  claim @is_load(result, part.mutants, part.killed) and result.lacking == -part.mutants

  allowed = @tolerance.units * @whole.mutants * part.mutants
  gap = @gap(part)
  Load { over: gap - allowed, under: -gap - allowed, lacking: -part.mutants, mutants: part.mutants }
}

// A few mutants can only have a few scores, so a tight tolerance takes many. With no tolerance it
// often takes them all, which the search would be very slow to find out.
fn Goal.fewest_mutants(self) -> Size {
  require @whole.mutants > 0
  claim result > 0 and every fewer in 1..result { not @has_close_score(fewer) }

  for mutants in 1..@whole.mutants {
    below = @whole.killed * mutants / @whole.mutants
    if @load(Tally { mutants, killed: below }).fits() { return mutants }
    if @load(Tally { mutants, killed: below + 1 }).fits() { return mutants }
  }

  @whole.mutants
}

// What the search adds up over the operators that it has picked. `over` and `under` are how far
// their score is beyond each end of the tolerance, and `lacking` is how many more mutants they
// need.
data Load { over: Int = 0, under: Int = 0, lacking: Int = 0, mutants: Int = 0 }

fn Load.fits(self) -> Bool { @over <= 0 and @under <= 0 and @lacking <= 0 }

fn Load.plus(self, other: Load) -> Load {
  Load {
    over: @over + other.over,
    under: @under + other.under,
    lacking: @lacking + other.lacking,
    mutants: @mutants + other.mutants,
  }
}

fn Load.least(self, other: Load) -> Load {
  Load {
    over: min(@over, other.over),
    under: min(@under, other.under),
    lacking: min(@lacking, other.lacking),
    mutants: min(@mutants, other.mutants),
  }
}

// The search picks from the last operator toward the first. `floors[left][wanted]` is the least
// that `wanted` of the first `left` operators can add to each field of a load.
type Choices {
  goal: Goal,
  operators: List<Operator>,
  loads: List<Load>,
  floors: List<List<Load>>,
  fewest_mutants: Size,
}
  claim @goal.whole.mutants > 0 and @fewest_mutants > 0
  claim every fewer in 1..@fewest_mutants { not @goal.has_close_score(fewer) }
  claim @loads.size == @operators.size and every at, operator in @operators {
    @goal.is_load(@loads[at], operator.tally.mutants, operator.tally.killed)
      and @loads[at].lacking == -operator.tally.mutants
  }
  claim are_floors(@floors, @loads)

fn Choices.new(goal: Goal, operators: [Operator]) -> Choices {
  require goal.whole.mutants > 0
  claim result.goal == goal and result.operators == operators

  loads = operators.map(operator => goal.load(operator.tally))
  Choices { goal, operators, loads, floors: floors(loads), fewest_mutants: goal.fewest_mutants() }
}

fn floors(loads: [Load]) -> List<List<Load>> {
  claim are_floors(result, loads)

  var rows: List<List<Load>> = [[Load {}]]
  for left, load in loads {
    invariant are_floors(rows, loads[..left])

    rows.push(next_floors(rows[left], load))
  }

  rows
}

// Returns the floors for one more operator.
fn next_floors(row: [Load], load: Load) -> List<Load> {
  require row.size > 0
  claim are_next_floors(result, row, load)

  List.filled_by(row.size + 1, wanted => {
    if wanted == 0 { return Load {} }
    with_it = row[wanted - 1].plus(load)
    if wanted == row.size { with_it } else { with_it.least(row[wanted]) }
  })
}

data Subset { positions: List<Size>, mutants: Int }

data Search { steps_left: Size, picked: List<Size> = [], best: Subset? = none }

// Tries the ways to add `wanted` of the first `left` operators to those in `picked`, whose load is
// `load`.
// allow(deep-input): it goes one level deeper for each operator, and a project has at most 200.
fn Search.visit(edit self, choices: Choices, left: Size, wanted: Size, load: Load) {
  proved require left <= choices.operators.size and choices.are_picks(@picked, left)
  proved require choices.goal.is_load(load, choices.mutants_at(@picked), choices.killed_at(@picked))
  proved require load.lacking == choices.fewest_mutants - choices.mutants_at(@picked)
  claim terminates
  claim @picked == old @picked and @steps_left <= old @steps_left
  claim old @steps_left - @steps_left <= most_steps(left, wanted)

  // Whatever it finds is within the tolerance, and it misses nothing while it has steps left.
  claim @best == old @best
    or (@best is some(found) and choices.is_answer(found.positions, @picked.size + wanted))
  claim if @best is none and @steps_left > 0 {
    not choices.can_finish(left, wanted, choices.mutants_at(@picked), choices.killed_at(@picked))
  }

  decreases left

  if wanted > left or @steps_left == 0 { return }
  @steps_left -= 1

  proof floor_is_low_enough(
    choices,
    left,
    wanted,
    choices.mutants_at(@picked),
    choices.killed_at(@picked),
  )
  floor = load.plus(choices.floors[left][wanted])
  if not floor.fits() or (@best is some(best) and floor.mutants >= best.mutants) { return }
  if wanted == 0 {
    @best = Subset { positions: @picked, mutants: load.mutants }
    return
  }

  proof one_more_pick(choices, @picked, left - 1)
  @picked.push(left - 1)
  @visit(choices, left - 1, wanted - 1, load.plus(choices.loads[left - 1]))
  _ = @picked.pop()
  @visit(choices, left - 1, wanted, load)
}
