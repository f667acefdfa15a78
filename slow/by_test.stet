// Checks that a full project costs little more when it's uploaded a test at a time, and has the
// same answers as when it's uploaded in order of mutant. It needs Linux. README.md says how to run
// this.
import random
import /test/support/steps {
  Row, Summary, add_project, add_project_with_rows, bytes_written, confirm, dominators, sign_up,
  start, stop, upload, usage,
}

fn main() {
  // Each of 10,000 mutants is killed by 1,000 of 5,000 tests.
  var rng = random.new(1), tests = List.filled_by(5_000, test => test)
  by_mutant = List.filled_by(10_000, _ => {
    rng.shuffle(edit tests)
    copy tests[..1_000]
  })

  var by_test = List.filled(5_000, List<Int>())
  for mutant, killers in by_mutant {
    for test in killers { by_test[test].push(mutant) }
  }

  server = start(memory: "1G")
  api = sign_up("ann")
  project = add_project(api)
  times = List.filled_by(10, batch => {
    began = Clock.monotonic()
    for at in 0..500 { upload(api, project, rows_of(batch * 500 + at, by_test)) }
    Clock.monotonic() - began
  })

  written = bytes_written(server)
  Console.print("{written.with_commas()} bytes, and for each 500 uploads: {times}")
  confirm(written < 2_000_000_000, "the server writes under 2 GB")
  confirm(times[9] <= times[0] * 2, "the last uploads take at most twice as long as the first")

  upload(api, project, rows_of(0, by_test))
  full = Summary { revision: 5_000, mutants: 10_000, operators: 1, tests: 5_000, kills: 10_000_000 }
  confirm(api.get_json<Summary>(project) == full, "each kill is stored once")

  twin = add_project_with_rows(api, 10_000, 500, mutant => {
    Row {
      mutant: "m{mutant}",
      operator: "AOR",
      killed_by: by_mutant[mutant].map(test => "t{test}"),
    }
  })

  projects = usage(api).projects
  confirm(projects[0].bytes == projects[1].bytes, "the order doesn't change the bytes")
  confirm(
    dominators(api, project).dominators == dominators(api, twin).dominators,
    "or the dominators",
  )
  stop(server)
}

fn rows_of(test: Int, by_test: [List<Int>]) -> List<Row> {
  by_test[test].map(mutant => Row { mutant: "m{mutant}", operator: "AOR", killed_by: ["t{test}"] })
}
