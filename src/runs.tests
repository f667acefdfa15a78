import server/scenarios { TestClient, becomes_true, kill, start, stored_rows }
import ./client { add_key, add_project, open_run, sign_up }
import ./main

with scenarios

fn labels(client: TestClient, project: Str) -> List<Text> {
  list = client.get("{project}/runs")
  List.filled_by(Size(list.int_at("runs.size")), at => list.text_at("runs.{at}.label"))
}

test "open runs are listed oldest first until they're dropped, even after a crash" {
  scenarios.run(main.main, () => {
    ann = sign_up("ann")
    project = add_project(ann)
    (build, _) = add_key(ann, project)
    expect build.get("{project}/runs").body == `{"runs":[]}`
    runs = ["b", "c", "a"].map(label => open_run(build, project, label))
    id = runs[0].trim_prefix("{project}/runs/")
    expect ann.get("{project}/runs").json_at("runs.0")
      == `{"id":"ID","label":"b","mutants":0,"operators":0,"tests":0,"kills":0,"bytes":0}`.replace(
        "ID",
        id,
      )

    expect ann.delete(runs[1]).status() == 204
    kill()
    start([])
    expect labels(build, project) == ["b", "a"]
    expect build.delete(runs[1]).status() == 404
  })
}

test "a project's sixth open run drops its oldest, and no other project's" {
  scenarios.run(main.main, () => {
    ann = sign_up("ann")
    (project, other) = (add_project(ann), add_project(ann))
    _ = open_run(ann, other, "other")
    for i in 1..=6 { _ = open_run(ann, project, "r{i}") }
    expect labels(ann, project) == ["r2", "r3", "r4", "r5", "r6"]
    expect labels(ann, other) == ["other"]
  })
}

test "a run takes the labels that a key does" {
  scenarios.run(main.main, () => {
    ann = sign_up("ann")
    project = add_project(ann)
    labels: List<Text> = ["", "é".repeat(200), "e\u{301}".repeat(101), "a".repeat(201), "a\u{0}"]
    bodies = labels.map(label => json.object().put("label", label).finish())
    for body in bodies + ["\{}", `{"label":5}`] {
      (run, key) = (ann.post("{project}/runs", body), ann.post("{project}/keys", body))
      expect run.status() == key.status()
      if run.status() != 201 { expect run.text_at("error") == key.text_at("error") }
    }
  })
}

test "a project's runs go with it, or with its owner" {
  scenarios.run(main.main, () => {
    ann = sign_up("ann")
    project = add_project(ann)
    for _ in 0..2 { _ = open_run(ann, project) }
    expect ann.delete(each(project, "/me")).status() == 204
    tables = ["runs", "open", "discarded"]
    expect becomes_true(10s, () => tables.all(name => stored_rows("matrices.{name}").is_empty()))
  })
}
