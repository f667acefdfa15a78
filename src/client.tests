// The steps that scenes share.
import json { Json }
import server/scenarios { Reply, TestClient, anonymous, as_user }

pub fn sign_up(name: Str) -> TestClient {
  as_user(name).with_login(anonymous().post("/join", "name={name}&password={name}+password", :form))
}

pub fn log_in(name: Str) -> TestClient {
  as_user(name)
    .with_login(anonymous().post("/login", "name={name}&password={name}+password", :form))
}

// Returns the new project's path.
pub fn add_project(owner: TestClient, name: Str = "parser") -> Text {
  reply = owner.post("/projects", json.object().put("name", name).finish())
  expect reply.status() == 201
  "/projects/{reply.text_at("id")}"
}

pub data Row is Json { mutant: Text, operator: Text, killed_by: List<Text> }

// `tests` has the names of the tests that kill the mutant, with spaces between them.
pub fn row(mutant: Str, operator: Str, tests: Str) -> Row {
  Row { mutant, operator, killed_by: tests.words().map(test => Text(test)) }
}

pub fn send_rows(client: TestClient, project: Str, rows: [Row]) -> Reply {
  client.post("{project}/kills", "\{\"rows\":{json.encode(rows)}}")
}

// Sends rows that have to be accepted.
pub fn upload(client: TestClient, project: Str, rows: [Row]) {
  expect send_rows(client, project, rows).status() == 200
}

// Returns a client that signs in with a new key for the project, and the key's path.
pub fn add_key(owner: TestClient, project: Str) -> (TestClient, Text) {
  reply = owner.post("{project}/keys", json.object().put("label", owner.name).finish())
  expect reply.status() == 201
  build =
    as_user("{owner.name}-build").with_header("authorization", "Bearer {reply.text_at("key")}")
  (build, "{project}/keys/{reply.text_at("id")}")
}

// Returns the new run's path.
pub fn open_run(client: TestClient, project: Str, label: Str = "nightly") -> Text {
  reply = client.post("{project}/runs", json.object().put("label", label).finish())
  expect reply.status() == 201
  "{project}/runs/{reply.text_at("id")}"
}
