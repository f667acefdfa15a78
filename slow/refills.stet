// Checks that a member who deletes and refills projects as fast as they can doesn't fill a server
// with 1 GiB. They send about twice that, and stay within their quota. README.md says how to run
// this.
import exec
import tasks
import web
import /test/support/steps { Row, add_project, confirm, long_rows, send_rows, sign_up, start }

fn main() {
  server = start([exec.EnvVar { name: "STET_MEMORY", value: "1G" }])
  (ann, bo) = (sign_up("ann"), sign_up("bo"))
  _ = tasks.map_index(
    8,
    _ => for _ in 0..10 {
      id = add_project(ann, 0, _ => panic("it has no rows"))
      for _ in 0..6 {
        confirm(send_rows(ann, id, long_rows()).status() == 200, "her rows fit")
      }

      _ = ann.request("/projects/{id}", web.Request { method: "DELETE" })

      own = add_project(bo, 3_000, i => Row {
        mutant: "m{i}",
        operator: "AOR",
        killed_by: ["t{i}"],
      })

      _ = bo.request("/projects/{own}", web.Request { method: "DELETE" })
    },
  )

  _ = exec.stop(server, :term, 10s)
}
