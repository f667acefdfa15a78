// Checks that a member who sends 2 GiB in runs as fast as they can doesn't fill a server with 1
// GiB. They finish some and drop others, and so stay within their quota. README.md says how to run
// this.
import tasks
import /test/support/steps {
  add_project, add_project_with_rows, confirm, delete, dominator_row, dominators, finish_run,
  long_rows, open_run, sign_up, start, stop, upload,
}

fn main() {
  server = start(memory: "1G")
  (ann, bo) = (sign_up("ann"), sign_up("bo"))

  // Each run counts 21 MB, and twelve fit in her quota: a matrix and a run for each project.
  _ = tasks.map_index(6, _ => {
    project = add_project(ann)
    for round in 0..18 {
      run = open_run(ann, project)
      for _ in 0..5 { upload(ann, run, long_rows()) }
      if round % 2 == 0 {
        confirm(finish_run(ann, run, 50_000).mutants == 50_000, "her run replaces the matrix")
      } else {
        delete(ann, run)
      }

      own = add_project_with_rows(bo, 3_000, i => dominator_row(i))

      confirm(dominators(bo, own).dominators.size == 3_000, "another member can upload and ask")
      delete(bo, own)
    }
  })

  stop(server)
}
