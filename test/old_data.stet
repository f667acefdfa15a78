// Checks that data from earlier programs opens unchanged, and that a run can replace its matrix.
// Ann has one project in each folder. first_release/ is from before there was a quota of bytes, and
// has the four rows of README.md's example. second_release/ is from before there were runs, and
// also has a second upload, in which `nine` kills `m9`.
import exec
import io
import json { Json }
import web
import ./support/steps { Row, confirm, dominators, finish_run, log_in, open_run, send_part, start }

const first_files = embed "first_release/"
const second_files = embed "second_release/"

data Project is Json { id: Text, bytes: Int }
data Usage is Json { projects: List<Project>, bytes: Int }

data Stored { revision: Int, bytes: Int, dominators: List<Text> }

// Returns the project's id.
fn check_stored(ann: web.Client, expected: Stored) -> Text {
  usage = ann.get_json<Usage>("/projects")
  confirm(usage.projects.map(it => it.bytes) == [expected.bytes], "the project's rows count")
  confirm(usage.bytes == expected.bytes, "they count toward her quota")

  found = dominators(ann, usage.projects[0].id)
  confirm(found.dominators.map(it => it.mutant) == expected.dominators, "the rows are there")
  confirm(found.revision == expected.revision, "the revision is right")
  usage.projects[0].id
}

fn check_folder(folder: Setting, expected: Stored) {
  variables = [exec.EnvVar { name: "DATA", value: folder }]
  var server = start(variables)
  ann = log_in("ann")
  run = open_run(ann, check_stored(ann, expected))
  send_part(ann, run, [Row { mutant: "m1", operator: "ROR", killed_by: ["adds"] }])
  _ = finish_run(ann, run, 1)

  _ = exec.stop(server, :kill, 0s)
  server = start(variables)
  _ = check_stored(ann, Stored { revision: expected.revision + 1, bytes: 53, dominators: ["m1"] })
  _ = exec.stop(server, :term, 10s)
}

fn main() {
  io.make_folders("first")
  for (name, contents) in first_files { io.save("first/{name}", contents) }
  check_folder("first", Stored { revision: 1, bytes: 160, dominators: ["m2"] })

  io.make_folders("second")
  for (name, contents) in second_files { io.save("second/{name}", contents) }
  check_folder("second", Stored { revision: 2, bytes: 213, dominators: ["m2", "m9"] })
}
