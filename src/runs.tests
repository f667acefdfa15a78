import tasks
import server/scenarios { TestClient, becomes_true, kill, start, stored_rows, wait }
import ./client {
  add_key, add_project, bytes_of, four_rows, open_run, part_a, part_b, row, send_rows, sign_up,
  upload,
}
import ./main

with scenarios

fn labels(client: TestClient, project: Str) -> List<Text> {
  list = client.get("{project}/runs")
  List.filled_by(Size(list.int_at("runs.size")), at => list.text_at("runs.{at}.label"))
}

test "open runs are listed oldest first until they're dropped, even after a crash" {
  scenarios.run(main.main, () => {
    ann = sign_up("ann")
    project = add_project(ann)
    (build, _) = add_key(ann, project)
    expect build.get("{project}/runs").body == `{"runs":[]}`
    runs = ["b", "c", "a"].map(label => open_run(build, project, label))
    id = runs[0].trim_prefix("{project}/runs/")
    expect ann.get("{project}/runs").json_at("runs.0")
      == `{"id":"ID","label":"b","mutants":0,"operators":0,"tests":0,"kills":0,"bytes":0}`.replace(
        "ID",
        id,
      )

    expect ann.delete(runs[1]).status() == 204
    kill()
    start([])
    expect labels(build, project) == ["b", "a"]
    expect build.delete(runs[1]).status() == 404
  })
}

test "a project's sixth open run drops its oldest, and no other project's" {
  scenarios.run(main.main, () => {
    ann = sign_up("ann")
    (project, other) = (add_project(ann), add_project(ann))
    _ = open_run(ann, other, "other")
    for i in 1..=6 { _ = open_run(ann, project, "r{i}") }
    expect labels(ann, project) == ["r2", "r3", "r4", "r5", "r6"]
    expect labels(ann, other) == ["other"]
  })
}

test "a run takes the labels that a key does" {
  scenarios.run(main.main, () => {
    ann = sign_up("ann")
    project = add_project(ann)
    labels: List<Text> = ["", "é".repeat(200), "e\u{301}".repeat(101), "a".repeat(201), "a\u{0}"]
    bodies = labels.map(label => json.object().put("label", label).finish())
    for body in bodies + ["\{}", `{"label":5}`] {
      (run, key) = (ann.post("{project}/runs", body), ann.post("{project}/keys", body))
      expect run.status() == key.status()
      if run.status() != 201 { expect run.text_at("error") == key.text_at("error") }
    }
  })
}

test "a project's runs go with it, or with its owner" {
  scenarios.run(main.main, () => {
    ann = sign_up("ann")
    project = add_project(ann)
    for _ in 0..2 { upload(ann, open_run(ann, project), part_a()) }
    expect ann.delete(each(project, "/me")).status() == 204
    tables = ["headers", "tests", "mutants", "runs", "open", "discarded"]
    expect becomes_true(10s, () => tables.all(name => stored_rows("matrices.{name}").is_empty()))
  })
}

// It waits first, so that a new answer would have another `computed_at`.
fn ask(client: TestClient, project: Str, question: Str = "dominators") -> Text {
  wait(1s)
  client.get("{project}/{question}").body
}

// Ann's project has the four rows, and its build has sent both parts to `run`.
data Nightly { ann: TestClient, build: TestClient, project: Text, run: Text }

// The ticket's case 1.
fn send_nightly() -> Nightly {
  ann = sign_up("ann")
  project = add_project(ann)
  upload(ann, project, four_rows())
  answer = ask(ann, project)

  (build, _) = add_key(ann, project)
  run = open_run(build, project, "nightly")
  for part in [part_b(), part_a()] { upload(build, run, part) }
  expect send_rows(build, run, part_b()).body == `{"mutants":3,"operators":3,"tests":2,"kills":3}`
  expect ann.get(project).body == `{"revision":1,"mutants":4,"operators":3,"tests":2,"kills":3}`
  expect ask(ann, project) == answer and answer.contains(`[{"mutant":"m2",`)

  list = ann.get("{project}/runs").body
  expect list.ends_with(`"nightly","mutants":3,"operators":3,"tests":2,"kills":3,"bytes":138}]}`)
  refusal = send_rows(build, run, [row("m4", "LCR", "new"), row("m3", "ROR", "")])
  expect refusal.status() == 409 and refusal.text_at("error") == "other_operator"

  for _ in 0..2 {
    expect ann.get("{project}/runs").body == list
    expect ann.get("/projects").int_at("projects.0.bytes") == 298 and bytes_of(ann) == 298
    kill()
    start([])
  }

  Nightly { ann, build, project, run }
}

test "an open run changes nothing but its project's bytes, until it's dropped" {
  scenarios.run(main.main, () => {
    Nightly { ann, build, project, run } = send_nightly()
    answer = ask(ann, project)
    expect build.delete(run).status() == 204 and bytes_of(ann) == 160
    expect send_rows(build, run, part_a()).status() == 404
    expect ask(ann, project) == answer
  })
}

test "an upload's rules and a project's limits apply to the run alone" {
  scenarios.run(main.main, () => {
    ann = sign_up("ann")
    project = add_project(ann)
    upload(ann, project, List.filled_by(200, i => row("m{i}", "old {i}", "")))
    run = open_run(ann, project)
    upload(ann, run, List.filled_by(200, i => row("m{i}", "new {i}", "")))

    expect send_rows(ann, run, [row("m", "one more", "")]).text_at("error") == "conflict"
    expect send_rows(ann, run, [row("", "new 0", "")]).status() == 400
    expect send_rows(ann, run, List.filled(10_001, row("m", "new 0", ""))).status() == 400
    expect ann.get("{project}/runs").int_at("runs.0.mutants") == 200
  })
}

test "parts that arrive at once lose none of each other's kills" {
  scenarios.run(main.main, () => {
    ann = sign_up("ann")
    run = open_run(ann, add_project(ann))
    simulate(only: [], () => {
      _ = tasks.map_index(3, i => upload(ann, run, [row("m", "AOR", "t{i} shared")]))
    })

    expect send_rows(ann, run, []).body == `{"mutants":1,"operators":1,"tests":4,"kills":4}`
  })
}
