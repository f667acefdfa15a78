// The steps that the scripts share. A script is run in an empty folder, with the program's path in
// PROGRAM and its address in URL. A project or a run is always given by its path.
import codec
import exec
import io
import json { Json }
import settings
import web

data Joined is Json { token: Text }
pub data Created is Json { id: Text }
data Refusal is Json { error: Text }
pub data Row is Json { mutant: Text, operator: Text, killed_by: List<Text> }
data Upload is Json { rows: List<Row> }
data Sizes is Json { mutants: Int, operators: Int, tests: Int, kills: Int }
pub data Summary is Json { revision: Int, mutants: Int, operators: Int, tests: Int, kills: Int }
pub data Dominator is Json { mutant: Text }
pub data Dominators is Json { revision: Int, computed_at: Text, dominators: List<Dominator> }
pub data Counts is Json { total: Int, kept: Int }
pub data Subset is Json { operators: List<Text>, dominators: Counts? }
pub data ProjectUsage is Json { id: Text, bytes: Int }
pub data Usage is Json { projects: List<ProjectUsage>, bytes: Int, quota: Int }
pub data Run is Json { id: Text, mutants: Int, kills: Int }
data Runs is Json { runs: List<Run> }

pub fn confirm(holds: Bool, what: Literal) {
  if holds { return }
  Log.line("not true: {what}")
  panic("a check failed")
}

// Starts the server, and waits until it says that it's ready. `folder` is for its data.
pub fn start(memory: Setting? = none, folder: Setting? = none) -> exec.Child {
  var variables = List<exec.EnvVar>()
  if memory is some(value) { variables.push(exec.EnvVar { name: "STET_MEMORY", value }) }
  if folder is some(value) { variables.push(exec.EnvVar { name: "DATA", value }) }

  program = settings.program("PROGRAM") else panic("PROGRAM isn't set")
  options = exec.Start {
    output: :pipe,
    error: :inherit,
    settings: variables,
    overrides: exec.any_environment(),
  }

  :started(server) = exec.start(program, options) else panic("the server didn't start")
  if Exec.stream(server, :output)?.next() is none { panic("the server didn't start") }
  server
}

pub fn stop(server: exec.Child) { _ = exec.stop(server, :term, 10s) }

pub fn kill(server: exec.Child) { _ = exec.stop(server, :kill, 0s) }

// This needs Linux.
pub fn bytes_written(server: exec.Child) -> Int {
  for line in io.read_text("/proc/{Exec.pid(server)}/io").lines() {
    if line.strip_prefix("wchar: ")?.to_int() is some(bytes) { return bytes }
  }

  panic("Linux counts them")
}

pub fn sign_up(name: Str) -> web.Client { sign_in("join", name) }

pub fn log_in(name: Str) -> web.Client { sign_in("login", name) }

fn sign_in(route: Str, name: Str) -> web.Client {
  url = settings.url("URL") else panic("URL isn't set")
  var api = web.Client { site: web.site(url), timeout: 3m }
  login = json.object().put("name", name).put("password", "a long password").finish()
  api.auth = web.bearer_from_secret(copy api.post_json<Joined>("/{route}", login).token, url)
  api
}

// The store would keep a prefix that names share only once, so these are random.
pub fn long_rows() -> List<Row> {
  List.filled_by(10_000, _ => {
    Row { mutant: codec.hex(Random.bytes(200)), operator: "AOR", killed_by: [] }
  })
}

// 200,000 of these fill a project. Each mutant whose number is `shift` over an even one has a
// kill set of its own, and subsumes the other mutant of its pair.
pub fn full_row(i: Int, shift: Int = 0) -> Row {
  Row {
    mutant: "m{i}",
    operator: "op{i % 200}",
    killed_by: List.filled_by(49 + (i + shift) % 2 * 2, k => "t{(i / 2 + k * 1_009) % 100_000}"),
  }
}

// Each of these is killed by a test of its own.
pub fn dominator_row(i: Int) -> Row { Row { mutant: "m{i}", operator: "AOR", killed_by: ["t{i}"] } }

pub fn add_project(api: web.Client) -> Url {
  created = api.post_json<Created>("/projects", `{"name":"large"}`)
  "/projects/{created.id}"
}

pub type UploadSize = Size where 1 <= it <= 10_000

pub fn add_project_with_rows(
  api: web.Client,
  count: Size,
  per_upload: UploadSize = 10_000,
  row_at: fn(Int) -> Row,
) -> Url {
  project = add_project(api)
  for first in 0..count by per_upload {
    upload(api, project, List.filled_by(min(count - first, per_upload), at => row_at(first + at)))
  }

  project
}

// Sends rows to a project or a run, which has to accept them.
pub fn upload(api: web.Client, path: Url, take rows: List<Row>) {
  _ = api.post_json<Sizes>("{path}/kills", body_of(rows))
}

// Like `upload`, but the rows may be refused. It takes a body, so that a crowd can share one.
pub fn try_upload(api: web.Client, path: Url, body: Str) -> web.SendResult {
  api.send("{path}/kills", web.Request {
    method: "POST",
    body: :bytes("application/json", copy body.bytes),
  })
}

pub fn body_of(take rows: List<Row>) -> Text { json.encode(Upload { rows }) }

// Fills one project after another, and returns the code of the first refusal.
pub fn upload_until_refused(api: web.Client) -> Text {
  loop {
    project = add_project(api)
    for _ in 0..20 {
      body = body_of(long_rows())
      :response(reply) = try_upload(api, project, body) else panic("there was no reply")
      if reply.status != 200 { return json.decode<Refusal>(reply.text()).error }
    }
  }
}

pub fn open_run(api: web.Client, project: Url) -> Url {
  opened = api.post_json<Created>("{project}/runs", `{"label":"nightly"}`)
  "{project}/runs/{opened.id}"
}

pub fn list_runs(api: web.Client, project: Url) -> List<Run> {
  api.get_json<Runs>("{project}/runs").runs
}

pub fn finish_run(api: web.Client, run: Url, mutants: Int) -> Summary {
  api.post_json<Summary>("{run}/finish", json.object().put("mutants", mutants).finish())
}

pub fn dominators(api: web.Client, project: Url) -> Dominators {
  api.get_json<Dominators>("{project}/dominators")
}

pub fn usage(api: web.Client) -> Usage { api.get_json<Usage>("/projects") }

pub fn delete(api: web.Client, path: Url) {
  _ = api.request(path, web.Request { method: "DELETE" })
}
