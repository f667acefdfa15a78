// Checks that an idle project's answer isn't pushed out by answers that can no longer be served, or
// by one member's. The server's cache holds 8 MiB here, so three of the large answers fit in it and
// four don't.
import web
import ./support/steps {
  Row, add_project_with_rows, confirm, delete, dominators, sign_up, start, stop, upload,
}

// Creates a project whose answer takes over 2 MiB, and asks for that.
fn add_large_answer(api: web.Client) -> Url {
  project = add_project_with_rows(api, 4_000, i => {
    Row { mutant: i.zero_pad(500), operator: "AOR", killed_by: ["t{i}"] }
  })

  _ = dominators(api, project)
  project
}

fn add_survivor(api: web.Client, project: Url, name: Str) {
  upload(api, project, [Row { mutant: name, operator: "AOR", killed_by: [] }])
}

fn main() {
  server = start(memory: "256M")
  (ann, bo) = (sign_up("ann"), sign_up("bo"))
  idle = add_project_with_rows(ann, 1, _ => Row { mutant: "m", operator: "AOR", killed_by: ["t"] })
  first = dominators(ann, idle).computed_at

  // Asking about the idle project makes it the last to be dropped, so each case is checked only
  // after it has gone through more than all the room.
  busy = add_large_answer(bo)
  for round in 0..10 {
    add_survivor(bo, busy, "new {round}")
    _ = bo.get("{busy}/dominators.csv")
  }

  confirm(dominators(ann, idle).computed_at == first, "earlier revisions take no room")

  for _ in 0..4 { add_survivor(bo, add_large_answer(bo), "new") }
  confirm(dominators(ann, idle).computed_at == first, "an upload frees its project's room")

  for _ in 0..4 { delete(bo, add_large_answer(bo)) }

  confirm(dominators(ann, idle).computed_at == first, "deleting a project frees its room")

  for name in ["cy", "di", "ed", "flo"] {
    leaver = sign_up(name)
    _ = add_large_answer(leaver)
    delete(leaver, "/me")
  }

  confirm(dominators(ann, idle).computed_at == first, "leaving frees a member's room")

  // Each of these answers takes over 512 bytes.
  tiny = add_project_with_rows(bo, 1, _ => Row { mutant: "m", operator: "AOR", killed_by: [] })
  for units in 0..16_384 { _ = bo.get("{tiny}/subset?tolerance=0.{units.zero_pad(6)}") }

  confirm(dominators(ann, idle).computed_at == first, "many tolerances cost only their asker")

  for _ in 0..4 { _ = add_large_answer(bo) }
  confirm(dominators(ann, idle).computed_at == first, "many projects cost only their owner")

  // The cache does have a limit, or the checks above would show nothing.
  for name in ["gil", "hal", "ida", "jo"] { _ = add_large_answer(sign_up(name)) }
  confirm(dominators(ann, idle).computed_at != first, "a lack of room drops the oldest answer")
  stop(server)
}
