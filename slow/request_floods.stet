// Checks that a member who sends 2,304,000 requests, each with a new Idempotency-Key, and then
// fills their quota, doesn't fill a server with 1 GiB. README.md says how to run this.
import codec
import json { Json }
import settings
import tasks
import web
import /test/support/steps {
  Created, Row, add_project, add_project_with_rows, body_of, confirm, delete, dominators, log_in,
  sign_up, start, stop, try_upload, upload_until_refused,
}

data Key is Json { key: Text }

fn add_key(api: web.Client, project: Url) -> web.Client {
  url = settings.url("URL") else panic("URL isn't set")
  made = api.post_json<Key>("{project}/keys", `{"label":"nightly"}`)
  web.Client { site: web.site(url), timeout: 3m, auth: web.bearer_from_secret(copy made.key, url) }
}

fn post_once(api: web.Client, path: Url, body: Str) -> web.Response {
  api.request(path, web.Request {
    method: "POST",
    headers: [("idempotency-key", codec.hex(Random.bytes(100)))],
    body: :json(copy body),
  })
}

fn confirm_served(api: web.Client, project: Url, new_mutant: Text) {
  row = Row { mutant: new_mutant, operator: "AOR", killed_by: ["t0"] }
  confirm(try_upload(api, project, body_of([row])).status() == 200, "another member can upload")
  _ = add_project(api)
  confirm(dominators(api, project).dominators.size > 0, "another member can ask")
}

fn main() {
  server = start(memory: "1G")
  (ann, bo) = (sign_up("ann"), sign_up("bo"))
  own = add_project_with_rows(bo, 50_000, i => Row {
    mutant: "m{i}",
    operator: "AOR",
    killed_by: List.filled_by(20, k => "t{(i + k * (1 + i / 2_000)) % 2_000}"),
  })

  // One request in 25 opens a run, and another creates a project, which is then deleted.
  project = add_project(ann)
  _ = tasks.map_index(24, _ => {
    build = add_key(ann, project)
    for i in 0..96_000 {
      if i % 25 == 0 {
        _ = post_once(build, "{project}/runs", `{"label":"nightly"}`)
      } else if i % 25 == 1 {
        created = json.decode<Created>(post_once(ann, "/projects", `{"name":"brief"}`).text())
        delete(ann, "/projects/{created.id}")
      } else {
        _ = post_once(build, "{project}/kills", `{"rows":[]}`)
      }
    }
  })

  confirm(upload_until_refused(ann) == "member_quota", "the quota comes before the memory is full")
  confirm_served(bo, own, "before")
  stop(server)

  restarted = start(memory: "1G")
  confirm_served(log_in("bo"), own, "after")
  stop(restarted)
}
