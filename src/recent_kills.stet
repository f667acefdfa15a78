// The kills that have been added to a mutant since its own row was last written.
//
// The store writes the whole of a row that changes, so adding each kill to a long one would cost as
// much as all that came before. They gather in up to three tiers instead. A tier that outgrows its
// capacity moves into the next, and the last into the mutant's own row. So on average a kill costs
// the writing of a few dozen others, however many there are.
import server/store
import ./matrices { MutantKey, MutantName }

type Tier = u8 where it < 3

table capacity(tier: Tier) -> Size {
  0 => 16
  1 => 256
  2 => 4_096
}

// Tests, by their numbers.
type Ascending = List<u32> where it.is_sorted()

pub type RecentKills { tiers: store.Table<(Text, Tier, MutantName), Ascending> = store.Table() }

pub RecentKills is store.Tables

pub fn RecentKills.new() -> RecentKills { RecentKills {} }

spec fn RecentKills.in_tier(self, key: MutantKey, tier: Tier) -> [u32] {
  @tiers.row((key.0, tier, key.1)) else []
}

pub spec fn RecentKills.of(self, key: MutantKey) -> [u32] {
  opaque
  @in_tier(key, 0) + @in_tier(key, 1) + @in_tier(key, 2)
}

pub fn RecentKills.get(self, key: MutantKey) -> List<u32> {
  claim result == @of(key)

  @tier(key, 0) + @tier(key, 1) + @tier(key, 2)
}

fn RecentKills.tier(self, key: MutantKey, tier: Tier) -> List<u32> {
  @tiers.get((key.0, tier, key.1)) else []
}

pub fn RecentKills.count(self, key: MutantKey) -> Int {
  claim result == @of(key).size

  @count_in(key, 0) + @count_in(key, 1) + @count_in(key, 2)
}

fn RecentKills.count_in(self, key: MutantKey, tier: Tier) -> Int {
  @tiers.read((key.0, tier, key.1), tests => tests.size) else 0
}

// Returns those of the tests that aren't among the mutant's recent kills.
pub fn RecentKills.lacks(self, key: MutantKey, tests: [u32]) -> List<u32> {
  claim is_rest(result, tests, @of(key))

  @tier_lacks(key, 2, @tier_lacks(key, 1, @tier_lacks(key, 0, tests)))
}

fn RecentKills.tier_lacks(self, key: MutantKey, tier: Tier, take tests: List<u32>) -> List<u32> {
  claim is_rest(result, old tests, @in_tier(key, tier))

  @tiers.read((key.0, tier, key.1), known => without(tests, known)) else tests
}

// Whether `rest` has just those of the tests that aren't known, each as often as `tests` does.
pub spec fn is_rest(rest: [u32], tests: [u32], known: [u32]) -> Bool {
  (every test: u32 { rest.has(test) == (tests.has(test) and not known.has(test)) })
    and if tests.all_distinct(test => test) { rest.all_distinct(test => test) }
}

// This reads only a little of `known`, which has to be in ascending order.
pub fn without(tests: [u32], known: [u32]) -> List<u32> {
  claim if known.is_sorted() { is_rest(result, tests, known) }

  tests.filter(test => not is_among(test, known))
}

fn is_among(test: u32, known: [u32]) -> Bool {
  claim if known.is_sorted() { result == known.has(test) }

  known.get(known.partition_point(each => each < test)) == test
}

// Adds kills to a mutant whose own row has `settled` of them. Returns those that have to move
// there.
pub fn RecentKills.add(
  edit self,
  key: MutantKey,
  take tests: List<u32>,
  settled: Size,
) -> List<u32> {
  claim is_permutation(@of(key) + result, (old self).of(key) + old tests)
  claim every other: MutantKey { other == key or @of(other) == (old self).of(other) }
  claim if settled == 0 { identical(self, old self) }

  var moving = tests
  for tier in [Tier(0), 1, 2] {
    // A row that's this short costs about as little to write as the tier would.
    if settled <= max(capacity(tier), 64) { break }

    moving = @pour(key, tier, moving)
    if moving.is_empty() { break }
  }

  moving
}

// Adds the kills to one tier. If they don't fit, it empties that, and returns them all.
fn RecentKills.pour(edit self, key: MutantKey, tier: Tier, tests: [u32]) -> List<u32> {
  claim is_permutation(@of(key) + result, (old self).of(key) + tests)
  claim every other: MutantKey { other == key or @of(other) == (old self).of(other) }

  all = @tier(key, tier) + tests
  if all.size > capacity(tier) {
    @tiers.remove((key.0, tier, key.1))
    return all
  }

  @tiers.put((key.0, tier, key.1), all.sorted())
  []
}

// Removes up to `most` of a matrix's rows, and returns how many.
pub fn RecentKills.sweep(edit self, matrix: Str, most: Int) -> Size {
  claim every key: MutantKey { key.0 == matrix or @of(key) == (old self).of(key) }

  @tiers.remove_range(:under(matrix), most).size
}

pub fn RecentKills.has_any(self, matrix: Str) -> Bool {
  claim result or every name: MutantName { @of((matrix, name)).is_empty() }

  @tiers.count_under(matrix) > 0
}

// Whether `rule` is true of each mutant with a tier that has changed, and of the kills that left
// it.
pub fn RecentKills.all_changes(
  self,
  before: RecentKills,
  rule: fn(MutantKey, [u32]) -> Bool,
) -> Bool {
  @tiers.all_changes(before.tiers, ((matrix, _, name), was, now) => {
    rule((matrix, name), without(was else [], now else []))
  })
}
