// Checks that data from earlier programs opens unchanged, and that a run can replace its matrix.
// Ann has one project in each folder. first_release/ is from before there was a quota of bytes, and
// has the four rows of README.md's example. second_release/ is from before there were runs, and
// also has a second upload, in which `nine` kills `m9`. third_release/ is from before kills were
// kept in tiers. Its project and an open run each have `m1`, killed by `adds` and `sums`.
import exec
import io
import json { Json }
import web
import ./support/steps {
  Row, Summary, confirm, dominators, finish_run, log_in, open_run, send_part, start, upload,
}

const first_files = embed "first_release/"
const second_files = embed "second_release/"
const third_files = embed "third_release/"

data Project is Json { id: Text, bytes: Int }
data Usage is Json { projects: List<Project>, bytes: Int }

data Stored { revision: Int, bytes: Int, dominators: List<Text> }

// Returns the project's id.
fn check_stored(ann: web.Client, expected: Stored) -> Text {
  usage = ann.get_json<Usage>("/projects")
  confirm(usage.projects.map(it => it.bytes) == [expected.bytes], "the project's rows count")
  confirm(usage.bytes == expected.bytes, "they count toward her quota")

  found = dominators(ann, usage.projects[0].id)
  confirm(found.dominators.map(it => it.mutant) == expected.dominators, "the rows are there")
  confirm(found.revision == expected.revision, "the revision is right")
  usage.projects[0].id
}

fn check_folder(folder: Setting, expected: Stored) {
  variables = [exec.EnvVar { name: "DATA", value: folder }]
  var server = start(variables)
  ann = log_in("ann")
  run = open_run(ann, check_stored(ann, expected))
  send_part(ann, run, [Row { mutant: "m1", operator: "ROR", killed_by: ["adds"] }])
  _ = finish_run(ann, run, 1)

  _ = exec.stop(server, :kill, 0s)
  server = start(variables)
  _ = check_stored(ann, Stored { revision: expected.revision + 1, bytes: 53, dominators: ["m1"] })
  _ = exec.stop(server, :term, 10s)
}

data Listed is Json { id: Text }
data Runs is Json { runs: List<Listed> }

fn check_adding_kills(folder: Setting) {
  server = start([exec.EnvVar { name: "DATA", value: folder }])
  ann = log_in("ann")
  id = check_stored(ann, Stored { revision: 1, bytes: 162, dominators: ["m1"] })
  first = Summary { revision: 1, mutants: 1, operators: 1, tests: 2, kills: 2 }
  confirm(ann.get_json<Summary>("/projects/{id}") == first, "the sizes are the same")

  upload(ann, id, [Row { mutant: "m1", operator: "AOR", killed_by: ["adds"] }])
  confirm(ann.get_json<Summary>("/projects/{id}") == first, "an old kill changes nothing")
  upload(ann, id, [Row { mutant: "m1", operator: "AOR", killed_by: ["divides"] }])
  confirm(ann.get_json<Summary>("/projects/{id}").kills == 3, "a new kill is added")

  run = ann.get_json<Runs>("/projects/{id}/runs").runs[0].id
  confirm(finish_run(ann, "/projects/{id}/runs/{run}", 1).kills == 2, "the run has its own kills")
  _ = exec.stop(server, :term, 10s)
}

fn main() {
  io.make_folders("first")
  for (name, contents) in first_files { io.save("first/{name}", contents) }
  check_folder("first", Stored { revision: 1, bytes: 160, dominators: ["m2"] })

  io.make_folders("second")
  for (name, contents) in second_files { io.save("second/{name}", contents) }
  check_folder("second", Stored { revision: 2, bytes: 213, dominators: ["m2", "m9"] })

  io.make_folders("third")
  for (name, contents) in third_files { io.save("third/{name}", contents) }
  check_adding_kills("third")
}
