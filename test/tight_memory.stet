// Checks that deleting frees the memory of a server that has barely enough to start.
import codec
import exec
import tasks
import web
import ./support/steps { Row, add_project, confirm, send_rows, sign_up, start }

fn start_with(memory: Setting) -> exec.Child {
  start([exec.EnvVar { name: "STET_MEMORY", value: memory }])
}

fn is_accepted(api: web.Client, id: Str) -> Bool {
  send_rows(api, id, [Row { mutant: "m", operator: "AOR", killed_by: ["t"] }]).status() == 200
}

fn main() {
  var server = start_with("2G")
  (ann, bo) = (sign_up("ann"), sign_up("bo"))
  own = add_project(bo, 0, _ => panic("it has no rows"))
  ids = List.filled_by(3, _ => add_project(ann, 200_000, i => {
    Row { mutant: codec.hex(Random.bytes(200)), operator: "AOR", killed_by: ["t{i % 1_000}"] }
  }))

  _ = exec.stop(server, :term, 10s)
  server = start_with("360M")
  confirm(not is_accepted(bo, own), "the server is full")
  for id in ids {
    _ = ann.request("/projects/{id}", web.Request { method: "DELETE" })
  }

  deleted = Clock.monotonic()
  while not is_accepted(bo, own) {
    confirm(Clock.monotonic() - deleted < 1m, "another member can upload within a minute")
    _ = tasks.sleep(100ms)
  }

  _ = exec.stop(server, :term, 10s)
}
