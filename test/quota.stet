// Checks that one member can't fill a server that has 1 GiB and no MEMBER_QUOTA.
import exec
import json { Json }
import web
import ./support/steps {
  Row, add_project, confirm, dominators, long_rows, send_rows, sign_up, start,
}

data Refusal is Json { error: Text }
data Usage is Json { bytes: Int, quota: Int }

// Fills one project after another, and returns the code of the first refusal.
fn upload_until_refused(api: web.Client) -> Text {
  loop {
    id = add_project(api, 0, _ => panic("it has no rows"))
    for _ in 0..20 {
      :response(reply) = send_rows(api, id, long_rows()) else panic("there was no reply")
      if reply.status != 200 { return json.decode<Refusal>(reply.text()).error }
    }
  }
}

fn main() {
  server = start([exec.EnvVar { name: "STET_MEMORY", value: "1G" }])
  (ann, bo) = (sign_up("ann"), sign_up("bo"))
  confirm(upload_until_refused(ann) == "member_quota", "the quota comes before the memory is full")

  // Each upload counts 4,230,000 bytes, so 63 fit.
  usage = ann.get_json<Usage>("/projects")
  confirm(usage == Usage { bytes: 266_490_000, quota: 268_435_456 }, "a quarter is hers")

  id = add_project(bo, 3_000, i => Row { mutant: "m{i}", operator: "AOR", killed_by: ["t{i}"] })
  confirm(dominators(bo, id).dominators.size == 3_000, "another member can upload and ask")
  _ = exec.stop(server, :term, 10s)
}
