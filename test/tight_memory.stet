// Checks that deleting frees the memory of a server that has barely enough to start, whatever the
// rows are like and however they're deleted. A server starts if its data takes under 7/8 of its
// memory, and each one's here takes about 85%.
//
// Run this with --thorough, which optimizes the server. A development build's requests take more
// than the 64 KB or so that they get here, so its DELETEs are often stopped with 500 or 507.
import codec
import error
import exec
import tasks
import web
import ./support/steps {
  Row, add_project, add_project_with_rows, body_of, confirm, delete, open_run, sign_up, start, stop,
  try_upload, upload,
}

fn is_accepted(api: web.Client, project: Url) -> Bool {
  row = Row { mutant: "m", operator: "AOR", killed_by: ["t"] }
  try_upload(api, project, body_of([row])).status() == 200
}

// `fill` stores a member's rows, and returns the paths that delete them.
fn check(folder: Setting, memory: Setting, fill: fn(web.Client) -> List<Url> fails error.Error) {
  var server = start(memory: "2G", folder: folder)
  (ann, bo) = (sign_up("ann"), sign_up("bo"))
  own = add_project(bo)
  paths = fill(ann)

  stop(server)
  server = start(memory, folder)
  confirm(not is_accepted(bo, own), "the server is full")
  for path in paths { delete(ann, path) }

  deleted = Clock.monotonic()
  while not is_accepted(bo, own) {
    confirm(Clock.monotonic() - deleted < 1m, "another member can upload within a minute")
    _ = tasks.sleep(100ms)
  }

  confirm(exec.stop(server, :term, 10s) is :exited(0), "it stops cleanly during the sweep")
}

fn random_name(size: Size) -> Text { codec.hex(Random.bytes(size / 2)) }

fn add_long_names(api: web.Client) -> List<Url> {
  List.filled_by(3, _ => {
    add_project_with_rows(api, 200_000, i => {
      Row { mutant: random_name(400), operator: "AOR", killed_by: ["t{i % 1_000}"] }
    })
  })
}

// Each row takes 400 KB.
fn add_largest_rows(api: web.Client) -> List<Url> {
  tests = List.filled_by(100_000, test => test.hex(1))
  List.filled_by(2, _ => {
    add_project_with_rows(api, 100, 5, i => Row {
      mutant: "m{i}",
      operator: "AOR",
      killed_by: tests,
    })
  })
}

fn rows_with_longest_names(count: Size) -> List<Row> {
  List.filled_by(count, i => {
    Row {
      mutant: random_name(500),
      operator: (i % 200).zero_pad(200),
      killed_by: [random_name(1_000)],
    }
  })
}

fn add_open_runs(api: web.Client) -> List<Url> {
  project = add_project(api)
  List.filled_by(5, _ => {
    run = open_run(api, project)
    for _ in 0..2 { upload(api, run, rows_with_longest_names(4_000)) }
    run
  })
}

// One is empty, and the rest have all the keys and runs that they may. The member deletes one of
// each kind, and then leaves.
fn add_many_projects(api: web.Client) -> List<Url> {
  empty = add_project(api)
  projects = List.filled_by(99, _ => {
    project = add_project(api)
    for _ in 0..100 { _ = api.post("{project}/keys", :json(`{"label":"nightly"}`)) }

    for _ in 0..5 {
      upload(api, open_run(api, project), rows_with_longest_names(100))
    }

    project
  })

  [empty, projects[0], "/me"]
}

fn main() {
  check("names", "360M", add_long_names)
  check("rows", "122M", add_largest_rows)
  check("runs", "106M", add_open_runs)
  check("projects", "150M", add_many_projects)
}
