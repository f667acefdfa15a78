// Why the search for the smallest subset misses nothing. `can_finish` describes a search that tries
// every branch. It reaches every subset, and it fails wherever a floor cuts the real search off.
part of selection

spec fn Goal.over(self, mutants: Int, killed: Int) -> Int {
  (killed * @whole.mutants - @whole.killed * mutants) * 1_000_000
    - @tolerance.units * @whole.mutants * mutants
}

spec fn Goal.under(self, mutants: Int, killed: Int) -> Int {
  (@whole.killed * mutants - killed * @whole.mutants) * 1_000_000
    - @tolerance.units * @whole.mutants * mutants
}

spec fn Goal.is_load(self, load: Load, mutants: Int, killed: Int) -> Bool {
  load.over == @over(mutants, killed) and load.under == @under(mutants, killed)
}

spec fn Goal.accepts(self, mutants: Int, killed: Int) -> Bool {
  mutants > 0 and @over(mutants, killed) <= 0 and @under(mutants, killed) <= 0
}

// Whether it accepts one of the two scores nearest the full one that this many mutants can have.
spec fn Goal.has_close_score(self, mutants: Int) -> Bool {
  if @whole.mutants == 0 { return false }
  below = @whole.killed * mutants / @whole.mutants
  @accepts(mutants, below) or @accepts(mutants, below + 1)
}

spec fn are_floors(rows: [List<Load>], loads: [Load]) -> Bool {
  rows.size == loads.size + 1
    and every left, row in rows { row.size == left + 1 and row[0] == Load {} }
    and every left, load in loads { are_next_floors(rows[left + 1], rows[left], load) }
}

spec fn are_next_floors(next: [Load], row: [Load], load: Load) -> Bool {
  next.size == row.size + 1
    and next[0] == Load {}
    and every wanted, floor in row { is_at_most(next[wanted + 1], floor, load) }
    and every wanted in 1..row.size { is_at_most(next[wanted], row[wanted], Load {}) }
}

spec fn is_at_most(floor: Load, load: Load, plus: Load) -> Bool {
  floor.over <= load.over + plus.over
    and floor.under <= load.under + plus.under
    and floor.lacking <= load.lacking + plus.lacking
}

// Whether `wanted` of the first `left` operators can bring these counts within the tolerance.
spec fn Choices.can_finish(self, left: Int, wanted: Int, mutants: Int, killed: Int) -> Bool {
  decreases left

  if wanted < 0 or wanted > left or left > @operators.size { return false }
  if wanted == 0 { return @goal.accepts(mutants, killed) }
  next = @operators[left - 1].tally
  @can_finish(left - 1, wanted - 1, mutants + next.mutants, killed + next.killed)
    or @can_finish(left - 1, wanted, mutants, killed)
}

proof fn floor_is_low_enough(choices: Choices, left: Int, wanted: Int, mutants: Int, killed: Int) {
  require 0 <= wanted <= left <= choices.operators.size
  claim if choices.can_finish(left, wanted, mutants, killed) {
    choices.goal.over(mutants, killed) + choices.floors[left][wanted].over <= 0
      and choices.goal.under(mutants, killed) + choices.floors[left][wanted].under <= 0
      and choices.fewest_mutants - mutants + choices.floors[left][wanted].lacking <= 0
  }

  decreases left

  if wanted > 0 {
    next = choices.operators[left - 1].tally
    floor_is_low_enough(choices, left - 1, wanted - 1, mutants + next.mutants, killed + next.killed)
    if wanted < left {
      floor_is_low_enough(choices, left - 1, wanted, mutants, killed)
    }
  }
}

proof fn subset_is_reached(
  choices: Choices,
  left: Int,
  subset: [Operator],
  mutants: Int,
  killed: Int,
) {
  require 0 <= left <= choices.operators.size and is_subset(subset, choices.operators[..left])
  claim if choices.goal.accepts(mutants + mutants_in(subset), killed + killed_in(subset)) {
    choices.can_finish(left, subset.size, mutants, killed)
  }

  decreases left

  if subset.size > 0 {
    next = choices.operators[left - 1]
    if subset.find(next) is some(at) {
      rest = subset.without(at)
      subset_is_reached(
        choices,
        left - 1,
        rest,
        mutants + next.tally.mutants,
        killed + next.tally.killed,
      )
    } else {
      subset_is_reached(choices, left - 1, subset, mutants, killed)
    }
  }
}

spec fn Choices.tally_at(self, at: Size) -> Tally {
  if at < @operators.size { @operators[at].tally } else { Tally {} }
}

spec fn Choices.mutants_at(self, positions: [Size]) -> Int {
  positions.sum(at => @tally_at(at).mutants)
}

spec fn Choices.killed_at(self, positions: [Size]) -> Int {
  positions.sum(at => @tally_at(at).killed)
}

// Whether these are the positions of different operators, none of them among the first `left`.
spec fn Choices.are_picks(self, positions: [Size], left: Int) -> Bool {
  positions.all_distinct(at => at) and every at in positions { left <= at < @operators.size }
}

spec fn Choices.is_answer(self, positions: [Size], size: Int) -> Bool {
  positions.size == size
    and @are_picks(positions, 0)
    and @goal.accepts(@mutants_at(positions), @killed_at(positions))
}

proof fn one_more_pick(choices: Choices, positions: [Size], at: Size) {
  require at < choices.operators.size
  claim choices.mutants_at(positions + [at])
    == choices.mutants_at(positions) + choices.operators[at].tally.mutants
  claim choices.killed_at(positions + [at])
    == choices.killed_at(positions) + choices.operators[at].tally.killed
}

proof fn totals_at(choices: Choices, positions: [Size], chosen: [Operator]) {
  require chosen.size == positions.size
  require every i, at in positions { chosen[i].tally == choices.tally_at(at) }
  claim mutants_in(chosen) == choices.mutants_at(positions)
  claim killed_in(chosen) == choices.killed_at(positions)
}

// The steps that `Search.visit` would take if it cut no branch off.
spec fn most_steps(left: Int, wanted: Int) -> Int {
  claim result >= 0
  decreases left

  if wanted < 0 or wanted > left { return 0 }
  if wanted == 0 { return 1 }
  1 + most_steps(left - 1, wanted - 1) + most_steps(left - 1, wanted)
}

// The same for all the sizes up to `size`.
spec fn steps_through(count: Int, size: Int) -> Int {
  claim result >= 0
  decreases size + 1

  if size < 0 { 0 } else { steps_through(count, size - 1) + most_steps(count, size) }
}

proof fn one_more_operator(count: Int, size: Int) {
  require count > 0 and size >= 0
  claim steps_through(count, size)
    <= min(size, count) + 1 + steps_through(count - 1, size - 1) + steps_through(count - 1, size)
  decreases size

  if size > 0 { one_more_operator(count, size - 1) }
}

proof fn steps_double(count: Int, size: Int) {
  require 0 <= count <= 26
  claim steps_through(count, size) <= 4 * (1 << count) - count - 3
  decreases (count, size + 1)

  if size >= 0 {
    if count > 0 {
      one_more_operator(count, size)
      steps_double(count - 1, size - 1)
      steps_double(count - 1, size)
    } else {
      steps_double(0, size - 1)
    }
  }
}

proof fn few_operators_take_few_steps(count: Int, size: Int) {
  require count >= 0
  claim if count <= 26 { steps_through(count, size) < enough_steps }

  if count <= 26 { steps_double(count, size) }
}

proof fn steps_for_small_sizes(count: Int) {
  require count >= 0
  claim most_steps(count, 1) == 2 * count
  claim most_steps(count, 2) <= count * count
  claim 3 * most_steps(count, 3) <= count * count * count + 3 * count
  claim 12 * most_steps(count, 4) <= count * count * count * count + 12 * count * count
  decreases count

  if count > 0 { steps_for_small_sizes(count - 1) }
}

proof fn small_subsets_take_few_steps(count: Int, size: Int) {
  require count >= 0
  claim if count <= 200 and size <= 4 { steps_through(count, size) < enough_steps }

  steps_for_small_sizes(count)
  if count <= 200 {
    prove count * count <= 40_000
    prove count * count * count <= 8_000_000
    prove count * count * count * count <= 1_600_000_000
    prove if size <= 4 { steps_through(count, size) < enough_steps } by {
      unfold steps_through(count, size) 6
    }
  }
}
