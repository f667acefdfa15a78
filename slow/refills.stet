// Checks that a member who deletes and refills projects as fast as they can doesn't fill a server
// with 1 GiB. They send about twice that, and stay within their quota. README.md says how to run
// this.
import tasks
import /test/support/steps {
  add_project, add_project_with_rows, body_of, confirm, delete, dominator_row, long_rows, sign_up,
  start, stop, try_upload,
}

fn main() {
  server = start(memory: "1G")
  (ann, bo) = (sign_up("ann"), sign_up("bo"))
  _ = tasks.map_index(
    8,
    _ => for _ in 0..10 {
      project = add_project(ann)
      for _ in 0..6 {
        confirm(try_upload(ann, project, body_of(long_rows())).status() == 200, "her rows fit")
      }

      delete(ann, project)

      own = add_project_with_rows(bo, 3_000, i => dominator_row(i))

      delete(bo, own)
    },
  )

  stop(server)
}
