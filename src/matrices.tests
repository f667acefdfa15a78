// These tests break each of the matrices' rules on purpose, as no route does.
import server/saved_state

// Returns the rule that this edit breaks, starting from a matrix in which test 0 kills "m". Its
// project has the open run "r".
fn broken_rule(make_edit: fn(edit Matrices)) -> Text? {
  var before = Matrices {}
  before.headers.put("p", Header { revision: 1, kills: 1, operators: ["AOR"] })
  before.tests.put(("p", "a"), 0)
  put_mutant(edit before, "m", [0])
  before.open_run(access.grant_for("p"), "r", "nightly", Moment.epoch())

  var after = copy before, tx = saved_state.fake_tx("ann", Moment.epoch())
  make_edit(edit after)
  after.guard_rules(before, edit tx, project => project == "p")
  (tx.broken_rule?.text()).map(line => copy Str(line))
}

// The same, for an edit that also raises the revision.
fn broken_rule_when_revised(make_edit: fn(edit Matrices)) -> Text? {
  broken_rule(matrices => {
    _ = matrices.headers.update("p", header => header.revision += 1)
    make_edit(edit matrices)
  })
}

fn put_mutant(edit matrices: Matrices, name: MutantName, killed_by: [u32]) {
  matrices.mutants.put(("p", name), Mutant { operator: "AOR", killed_by })
}

test "no matrix that's in use is discarded" {
  expect broken_rule(m => m.discard("deleted", Moment.epoch())) is none
  expect broken_rule(m => m.drop_at("p", 0, Moment.epoch())) is none
  expect broken_rule(m => m.discard(each("p", "r"), Moment.epoch()))
    == "no matrix that's in use is discarded"
}

test "a project has at most five open runs" {
  count = each(5, 6)
  broken = broken_rule(m => m.open.put("p", List.filled_by(count, i => "r{i}")))
  expect (broken is none) == (count == 5)
}

test "only its own open run replaces a matrix, at a higher revision" {
  (run, revision) = (each("r", "someone else's"), each(1, 2))
  broken = broken_rule(m => {
    m.headers.put(run, Header { revision })
    m.finished.put("p", Finished { run, matrix: run })
  })

  rule = "only its own open run replaces a matrix, at a higher revision"
  expect if run == "r" and revision == 2 { broken is none } else { broken == rule }
}

test "a changed matrix has a higher revision" {
  rule = "a changed matrix has a higher revision"
  expect broken_rule(m => put_mutant(edit m, "n", [])) == rule
  expect broken_rule(m => m.tests.put(("p", "b"), 1)) == rule
  expect broken_rule(m => m.headers.put("p", Header {})) == rule
}

test "no kill is lost" {
  rule = "no kill is lost"
  expect broken_rule_when_revised(m => put_mutant(edit m, "m", [0, 1])) is none
  expect broken_rule_when_revised(m => put_mutant(edit m, "m", [1])) == rule
  expect broken_rule_when_revised(m => m.mutants.remove(("p", "m"))) == rule
  expect broken_rule_when_revised(m => m.tests.put(("p", "a"), 1)) == rule
  expect broken_rule_when_revised(m => {
    _ = m.mutants.update(("p", "m"), mutant => mutant.operator = "ROR")
  }) == rule
}

test "no recent kill is lost, or added without a higher revision" {
  var before = Matrices {}
  put_mutant(edit before, "m", List.filled_by(100, test => u32(test)))
  before.add_kills(("p", "m"), [100], 100)

  (is_revised, is_lost, added) = (each(false, true), each(false, true), each(1, 20))
  var after = copy before, tx = saved_state.fake_tx("ann", Moment.epoch())
  if is_revised { after.headers.put("p", Header { revision: 1 }) }
  if is_lost { _ = after.recent.sweep("p", 1) }
  after.add_kills(("p", "m"), List.filled_by(added, at => u32(101 + at)), 100)
  after.guard_rules(before, edit tx, _ => true)
  expect (tx.broken_rule is none) == (is_revised and not is_lost)
}

test "a project may reach its limits, but not pass them" {
  set_time_limit(120s)
  extra = each(0, 1)
  broken = broken_rule_when_revised(m => match each(0..3) {
    0 => for i in 1..200_000 + extra { put_mutant(edit m, "{i}", []) }
    1 => for i in 1..100_000 + extra { m.tests.put(("p", "{i}"), u32(i)) }
    else => _ = m.headers.update("p", header => header.kills = 10_000_000 + extra)
  })

  expect (broken is none) == (extra == 0)
}

// Stores a first row with no Grant, for other modules' tests.
pub fn seed(edit matrices: Matrices, project: Str, revision: Size = 1) {
  matrices.headers.put(project, Header { revision, operators: ["AOR"] })
  matrices.mutants.put((project, "m"), Mutant { operator: "AOR", killed_by: [] })
}

fn add_kill(edit stored: Matrices, run: Str?, test: TestName) {
  row = KillRow { mutant: "m", operator: "AOR", killed_by: [test] }
  _ = stored.add(access.grant_for("p"), run, [row])
}

test "a comparison isn't used once the matrix or the run has changed" {
  (grant, now) = (access.grant_for("p"), Moment.epoch())
  var stored = Matrices {}
  for run in ["q", "r"] { stored.open_run(grant, run, "", now) }
  add_kill(edit stored, none, "a")
  add_kill(edit stored, "q", "other")
  add_kill(edit stored, "r", "a")

  comparison = stored.compare(grant, "r")
  expect stored.is_same("p", "r", comparison) == true
  expect stored.is_same("p", "q", comparison) is none

  // The sizes are the same again after either of these.
  if each(false, true) {
    add_kill(edit stored, none, "b")
    add_kill(edit stored, "r", "c")
  } else {
    _ = stored.finish(grant, "q", Expected { mutants: 1 }, stored.compare(grant, "q"), now)
  }

  expect stored.finish(grant, "r", Expected { mutants: 1 }, comparison, now) is :needs_comparison
  expect stored.is_same(stored.matrix_of("p"), "r", stored.compare(grant, "r")) == false
}

type TestNumber = Int where 0 <= it < 12_000

// These straddle the capacities of the tiers of recent kills.
const batch_sizes = [0, 1, 2, 15, 17, 65, 250, 257, 4_000, 4_097]
type BatchSize = Int where 0 <= it < 10

fn row_killed_by(tests: [Int]) -> KillRow {
  KillRow { mutant: "m", operator: "AOR", killed_by: tests.map(test => TestName("{test}")) }
}

test "the order and grouping of rows never change a mutant's kills" (
  batches: List<(TestNumber, BatchSize, Bool)>,
) {
  set_time_limit(120s)
  (grant, now) = (access.grant_for("p"), Moment.epoch())
  var stored = Matrices {}, sent = Set<Int>(), revision = 1
  _ = stored.add(grant, none, [row_killed_by([])])
  for (first, size, is_scattered) in batches {
    step = if is_scattered { 7_001 } else { 1 }
    tests = List.filled_by(batch_sizes[size], at => (first + at * step) % 12_000)
    if not tests.all(test => sent.has(test)) { revision += 1 }
    sent.extend(tests)

    summary = stored.add(grant, none, [row_killed_by(tests)])
    expect (summary.revision, summary.kills) == (revision, sent.size)
    expect stored.load(grant).kill_sets[0].tests.size == sent.size
  }

  // A run that gets them all in one row has the same rows, and the same bytes.
  stored.open_run(grant, "r", "", now)
  _ = stored.add(grant, "r", [row_killed_by(sent.keys().sorted())])
  expect stored.is_same("p", "r", stored.compare(grant, "r")) == true
  expect stored.bytes_in("p") == stored.bytes_in("r")
  expect stored.count_bytes("p") == stored.bytes_in("r")
}
