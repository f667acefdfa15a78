// Checks that projects from before there was a quota of bytes count in full. That program wrote
// first_release/, in which Ann has one project with the four rows of README.md's example.
import exec
import io
import json { Json }
import ./support/steps { confirm, dominators, log_in, start }

const old_files = embed "first_release/"

data Project is Json { id: Text, bytes: Int }
data Usage is Json { projects: List<Project>, bytes: Int }

fn main() {
  io.make_folders("old")
  for (name, contents) in old_files { io.save("old/{name}", contents) }

  server = start([exec.EnvVar { name: "DATA", value: "old" }])
  ann = log_in("ann")
  usage = ann.get_json<Usage>("/projects")
  confirm(usage.projects.map(it => it.bytes) == [160] and usage.bytes == 160, "the rows count")
  confirm(dominators(ann, usage.projects[0].id).dominators[0].mutant == "m2", "the rows are there")
  _ = exec.stop(server, :term, 10s)
}
