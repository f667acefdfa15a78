// Checks that data from earlier programs opens unchanged, and that a run can replace its matrix.
// Ann has one project in each folder. first_release/ is from before there was a quota of bytes, and
// has the four rows of README.md's example. second_release/ is from before there were runs, and
// also has a second upload, in which `nine` kills `m9`. third_release/ is from before kills were
// kept in tiers. Its project and an open run each have `m1`, killed by `adds` and `sums`.
import io
import web
import ./support/steps {
  Row, Summary, confirm, dominators, finish_run, kill, list_runs, log_in, open_run, start, stop,
  upload, usage,
}

const first_files = embed "first_release/"
const second_files = embed "second_release/"
const third_files = embed "third_release/"

data Stored { revision: Int, bytes: Int, dominators: List<Text> }

// Returns the project's path.
fn check_stored(ann: web.Client, expected: Stored) -> Url {
  used = usage(ann)
  confirm(used.projects.map(it => it.bytes) == [expected.bytes], "the project's rows count")
  confirm(used.bytes == expected.bytes, "they count toward her quota")

  project: Url = "/projects/{used.projects[0].id}"
  found = dominators(ann, project)
  confirm(found.dominators.map(it => it.mutant) == expected.dominators, "the rows are there")
  confirm(found.revision == expected.revision, "the revision is right")
  project
}

fn check_folder(folder: Setting, expected: Stored) {
  var server = start(folder: folder)
  ann = log_in("ann")
  run = open_run(ann, check_stored(ann, expected))
  upload(ann, run, [Row { mutant: "m1", operator: "ROR", killed_by: ["adds"] }])
  _ = finish_run(ann, run, 1)

  kill(server)
  server = start(folder: folder)
  _ = check_stored(ann, Stored { revision: expected.revision + 1, bytes: 53, dominators: ["m1"] })
  stop(server)
}

fn check_adding_kills(folder: Setting) {
  server = start(folder: folder)
  ann = log_in("ann")
  project = check_stored(ann, Stored { revision: 1, bytes: 162, dominators: ["m1"] })
  first = Summary { revision: 1, mutants: 1, operators: 1, tests: 2, kills: 2 }
  confirm(ann.get_json<Summary>(project) == first, "the sizes are the same")

  upload(ann, project, [Row { mutant: "m1", operator: "AOR", killed_by: ["adds"] }])
  confirm(ann.get_json<Summary>(project) == first, "an old kill changes nothing")
  upload(ann, project, [Row { mutant: "m1", operator: "AOR", killed_by: ["divides"] }])
  confirm(ann.get_json<Summary>(project).kills == 3, "a new kill is added")

  run = list_runs(ann, project)[0].id
  confirm(finish_run(ann, "{project}/runs/{run}", 1).kills == 2, "the run has its own kills")
  stop(server)
}

fn main() {
  io.make_folders("first")
  for (name, contents) in first_files { io.save("first/{name}", contents) }
  check_folder("first", Stored { revision: 1, bytes: 160, dominators: ["m2"] })

  io.make_folders("second")
  for (name, contents) in second_files { io.save("second/{name}", contents) }
  check_folder("second", Stored { revision: 2, bytes: 213, dominators: ["m2", "m9"] })

  io.make_folders("third")
  for (name, contents) in third_files { io.save("third/{name}", contents) }
  check_adding_kills("third")
}
