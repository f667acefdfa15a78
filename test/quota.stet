// Checks that one member can't fill a server that has 1 GiB and no MEMBER_QUOTA.
import ./support/steps {
  add_project_with_rows, confirm, dominator_row, dominators, sign_up, start, stop,
  upload_until_refused, usage,
}

fn main() {
  server = start(memory: "1G")
  (ann, bo) = (sign_up("ann"), sign_up("bo"))
  confirm(upload_until_refused(ann) == "member_quota", "the quota comes before the memory is full")

  // Each upload counts 4,230,000 bytes, so 63 fit.
  used = usage(ann)
  confirm(used.bytes == 266_490_000 and used.quota == 268_435_456, "a quarter is hers")

  project = add_project_with_rows(bo, 3_000, i => dominator_row(i))

  confirm(dominators(bo, project).dominators.size == 3_000, "another member can upload and ask")
  stop(server)
}
