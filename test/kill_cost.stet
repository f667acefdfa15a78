// Checks that adding a kill writes about as much, however many its mutant has, in whatever order
// they come, and whether they're for a project or a run.
import exec
import io
import random
import settings
import unix
import web
import ./support/steps {
  Row, add_project, bytes_written, confirm, open_run, sign_up, start, stop, upload, usage,
}

fn rows_for(mutants: Size, tests: [Text]) -> List<Row> {
  List.filled_by(mutants, i => Row { mutant: "m{i}", operator: "AOR", killed_by: tests })
}

// Gives ten mutants `known` kills, and then 1,000 more, one at a time.
fn check(server: exec.Child, api: web.Client, path: Url, known: Size, is_shuffled: Bool) {
  var tests = List.filled_by(known + 1_000, test => test.hex(1))
  if is_shuffled {
    upload(api, path, [Row { mutant: "first", operator: "AOR", killed_by: tests }])
    var rng = random.new(known)
    rng.shuffle(edit tests)
  }

  upload(api, path, rows_for(10, tests[..known]))
  before = bytes_written(server)
  for test in tests[known..] { upload(api, path, rows_for(10, [test])) }

  // Meanwhile the store may have compacted its log, which writes all that it holds. It fills a file
  // with zeros first, so that counts twice.
  written = bytes_written(server) - before - 2 * usage(api).bytes
  confirm(written / 10_000 < 400, "a kill writes under 400 bytes")
}

fn main() {
  if Process.system() is not :linux {
    return io.save(settings.path("SKIP_FILE") else panic("it's set"), "it needs Linux")
  }

  server = start()
  api = sign_up("ann")
  for known in [0, 1_000, 10_000, 99_000] {
    project = add_project(api)

    check(server, api, project, known, is_shuffled: false)
    check(server, api, open_run(api, project), known, is_shuffled: true)
  }

  stop(server)
}
