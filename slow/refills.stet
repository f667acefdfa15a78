// Checks that a member who deletes and refills projects as fast as they can doesn't fill a server
// with 1 GiB. They send about twice that, and stay within their quota. README.md says how to run
// this.
import tasks
import /test/support/steps {
  Row, add_project, add_project_with_rows, confirm, delete, long_rows, send_rows, sign_up, start,
  stop,
}

fn main() {
  server = start(memory: "1G")
  (ann, bo) = (sign_up("ann"), sign_up("bo"))
  _ = tasks.map_index(
    8,
    _ => for _ in 0..10 {
      id = add_project(ann)
      for _ in 0..6 {
        confirm(send_rows(ann, id, long_rows()).status() == 200, "her rows fit")
      }

      delete(ann, "/projects/{id}")

      own = add_project_with_rows(bo, 3_000, i => Row {
        mutant: "m{i}",
        operator: "AOR",
        killed_by: ["t{i}"],
      })

      delete(bo, "/projects/{own}")
    },
  )

  stop(server)
}
