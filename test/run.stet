// A check of the built server, for what a simulation can't show: real sockets and files, the
// largest project, and answers that take real time.
import exec
import random
import tasks
import unix
import web
import ./support/steps {
  Counts, Dominators, Row, Subset, Summary, add_project_with_rows, confirm, dominators, full_row,
  kill, sign_up, start, upload,
}

fn check_full_project(api: web.Client, project: Url) {
  full = Summary {
    revision: 20,
    mutants: 200_000,
    operators: 200,
    tests: 100_000,
    kills: 10_000_000,
  }

  confirm(api.get_json<Summary>(project) == full, "every row is stored")

  found = dominators(api, project)
  expected = List.filled_by(100_000, i => "m{i * 2}").sorted()
  confirm(found.dominators.map(it => it.mutant) == expected, "the even mutants dominate")
  for _ in 0..8 {  // New connections reach different cores.
    confirm(dominators(api, project).computed_at == found.computed_at, "the answer is cached")
  }

  for names in ["safe", "exact"] {
    sheet = api.get("{project}/dominators.csv?names={names}")
    confirm(sheet.text().count("\r\n") == 100_001, "each sheet has every dominator")
  }

  subset = api.get_json<Subset>("{project}/subset?tolerance=0")
  confirm(subset.operators.size == 1, "one operator predicts a perfect score")

  // The even operators have just the even mutants.
  counted = api.get_json<Subset>("{project}/subset?tolerance=0&show=dominators")
  kept = if counted.operators[0][2..].to_int() is some(n) and n % 2 == 0 { 1_000 } else { 0 }
  confirm(counted.operators == subset.operators, "the counts are for the same subset")
  confirm(counted.dominators == Counts { total: 100_000, kept }, "the dominators are counted")
}

// Many large kill sets over a few tests take a while to compare, so a row can arrive meanwhile.
// These checks hold whichever ends first. src/answer_cache.tests forces each order.
fn check_upload_during_question(api: web.Client) {
  var rng = random.new(1), tests = List.filled_by(30, test => "t{test}")
  project = add_project_with_rows(api, 60_000, i => {
    rng.shuffle(edit tests)
    Row { mutant: "m{i}", operator: "AOR", killed_by: tests[..15] }
  })

  (found, _) = tasks.all(
    () => dominators(api, project),
    () => {
      _ = tasks.sleep(100ms)
      upload(api, project, [Row { mutant: "late", operator: "AOR", killed_by: ["new"] }])
    },
  )
  confirm(has_late_row(found) == (found.revision == 7), "the answer has its revision's rows")
  confirm(has_late_row(dominators(api, project)), "the next answer has the late row")
}

fn has_late_row(found: Dominators) -> Bool { found.dominators.any(it => it.mutant == "late") }

// Nearly every test kills nearly every mutant, so two kill sets agree on most tests. They all have
// the same size and no two are equal, so each is a dominator.
fn check_dense_project(api: web.Client) {
  var rng = random.new(1), tests = List.filled_by(131, test => "{test}"), seen = Set<List<Text>>()
  project = add_project_with_rows(api, 78_000, i => {
    while not seen.add(tests[128..].sorted()) { rng.shuffle(edit tests) }
    Row { mutant: "m{i}", operator: "AOR", killed_by: tests[..128] }
  })

  confirm(dominators(api, project).dominators.size == 78_000, "a dense project is answered in time")
}

// The full score is a half. In each of 61 operators, the killed mutants less the survivors leave a
// remainder of 1 when divided by 61. So only all of them balance, which the search can't see.
fn check_hard_subset(api: web.Client) {
  var rows = List<Row>()
  for operator in 0..61 {
    surplus = 61 * (if operator == 0 { -31 } else { operator - 30 }) + 1
    for i in 0..surplus.abs() {
      killed_by: List<Text> = if surplus > 0 { ["t"] } else { [] }
      rows.push(Row { mutant: "{operator}.{i}", operator: "op{operator}", killed_by })
    }
  }

  project = add_project_with_rows(api, rows.size, i => rows[i])
  refusal = api.send("{project}/subset?tolerance=0", web.Request {})
  confirm(refusal.status() == 422, "a search that can't finish is refused")
  counted = api.send("{project}/subset?tolerance=0&show=dominators", web.Request {})
  confirm(counted.status() == 422, "so are its counts")
  subset = api.get_json<Subset>("{project}/subset?tolerance=0.001")
  confirm(subset.operators.size == 2, "a larger tolerance is answered")
}

fn main() {
  var server = start()
  api = sign_up("ann")
  project = add_project_with_rows(api, 200_000, i => full_row(i))

  // The rows are really on the disk.
  kill(server)
  server = start()
  check_full_project(api, project)
  check_upload_during_question(api)
  check_dense_project(api)
  check_hard_subset(api)

  // On Windows, :term is a kill.
  stopped = exec.stop(server, :term, 10s)
  if stopped is not :exited(0) and Process.system() is not :windows {
    panic("the server didn't stop cleanly")
  }
}
