// The steps that scenes share.
import json { Json }
import server/scenarios { Reply, TestClient, anonymous, as_user }

pub fn sign_up(name: Str) -> TestClient {
  as_user(name).with_login(anonymous().post("/join", "name={name}&password={name}+password", :form))
}

pub fn log_in(name: Str) -> TestClient {
  as_user(name)
    .with_login(anonymous().post("/login", "name={name}&password={name}+password", :form))
}

// Returns the new project's path.
pub fn add_project(owner: TestClient, name: Str = "parser") -> Text {
  reply = owner.post("/projects", json.object().put("name", name).finish())
  expect reply.status() == 201
  "/projects/{reply.text_at("id")}"
}

pub data Row is Json { mutant: Text, operator: Text, killed_by: List<Text> }

// `tests` has the names of the tests that kill the mutant, with spaces between them.
pub fn row(mutant: Str, operator: Str, tests: Str) -> Row {
  Row { mutant, operator, killed_by: tests.words().map(test => Text(test)) }
}

// These count 160 bytes.
pub fn four_rows() -> List<Row> {
  [
    row("m1", "AOR", "adds sums"),
    row("m2", "ROR", "adds"),
    row("m3", "ROR", ""),
    row("m4", "LCR", ""),
  ]
}

// This counts 78 bytes, and 138 with the next.
pub fn part_a() -> List<Row> { [row("m1", "AOR", "sums"), row("m2", "ROR", "")] }

pub fn part_b() -> List<Row> { [row("m3", "UOI", "sums divides")] }

pub fn bytes_of(member: TestClient) -> Int { member.get("/projects").int_at("bytes") }

// `path` is a project's or a run's.
pub fn send_rows(client: TestClient, path: Str, rows: [Row]) -> Reply {
  client.post("{path}/kills", "\{\"rows\":{json.encode(rows)}}")
}

// Sends rows that have to be accepted.
pub fn upload(client: TestClient, path: Str, rows: [Row]) {
  expect send_rows(client, path, rows).status() == 200
}

// Returns a client that signs in with a new key for the project, and the key's path.
pub fn add_key(owner: TestClient, project: Str) -> (TestClient, Text) {
  reply = owner.post("{project}/keys", json.object().put("label", owner.name).finish())
  expect reply.status() == 201
  build =
    as_user("{owner.name}-build").with_header("authorization", "Bearer {reply.text_at("key")}")
  (build, "{project}/keys/{reply.text_at("id")}")
}

// Returns the new run's path.
pub fn open_run(client: TestClient, project: Str, label: Str = "nightly") -> Text {
  reply = client.post("{project}/runs", json.object().put("label", label).finish())
  expect reply.status() == 201
  "{project}/runs/{reply.text_at("id")}"
}

pub fn finish_run(client: TestClient, run: Str, mutants: Int) -> Reply {
  client.post("{run}/finish", "\{\"mutants\":{mutants}}")
}

// Returns their names.
pub fn dominators(client: TestClient, project: Str) -> List<Text> {
  reply = client.get("{project}/dominators")
  List.filled_by(
    Size(reply.int_at("dominators.size")),
    at => reply.text_at("dominators.{at}.mutant"),
  )
}
