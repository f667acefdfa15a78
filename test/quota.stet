// Checks that one member can't fill a server that has 1 GiB and no MEMBER_QUOTA.
import exec
import json { Json }
import ./support/steps {
  Row, add_project, confirm, dominators, sign_up, start, upload_until_refused,
}

data Usage is Json { bytes: Int, quota: Int }

fn main() {
  server = start([exec.EnvVar { name: "STET_MEMORY", value: "1G" }])
  (ann, bo) = (sign_up("ann"), sign_up("bo"))
  confirm(upload_until_refused(ann) == "member_quota", "the quota comes before the memory is full")

  // Each upload counts 4,230,000 bytes, so 63 fit.
  usage = ann.get_json<Usage>("/projects")
  confirm(usage == Usage { bytes: 266_490_000, quota: 268_435_456 }, "a quarter is hers")

  id = add_project(bo, 3_000, i => Row { mutant: "m{i}", operator: "AOR", killed_by: ["t{i}"] })
  confirm(dominators(bo, id).dominators.size == 3_000, "another member can upload and ask")
  _ = exec.stop(server, :term, 10s)
}
