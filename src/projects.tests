import runtime
import server/scenarios { anonymous, becomes_true, kill, start, stored_rows, wait }
import ./client { add_key, add_project, open_run, row, send_rows, sign_up, upload }
import ./main

with scenarios

test "a project's name has from 1 to 200 bytes" {
  scenarios.run(main.main, () => {
    ann = sign_up("ann")
    longest = "é".repeat(100)
    cases: List<(Text, Int)> = [(longest, 201), ("{longest}x", 400), ("", 400)]
    for (name, status) in cases {
      expect ann.post("/projects", json.object().put("name", name).finish()).status() == status
    }
  })
}

fn matrix_row_count() -> Int {
  tables = ["headers", "tests", "mutants", "discarded"]
  tables.sum(name => stored_rows("matrices.{name}").size)
}

test "a deleted project's answers and keys end at once, and its rows go even after a crash" {
  scenarios.run(main.main, () => {
    ann = sign_up("ann")
    (project, other) = (add_project(ann), add_project(ann))
    (build, _) = add_key(ann, project)
    upload(ann, other, [row("m", "AOR", "a")])
    upload(build, project, List.filled_by(2_500, i => row("m{i}", "AOR", "t{i}")))
    expect ann.get("{project}/dominators").status() == 200

    is_full = each(false, true)
    runtime.simulate_memory_shortage(is_full)
    expect build.delete(project).status() == 401
    expect ann.delete(project).status() == 204
    expect ann.get("{project}/dominators").status() == 404
    expect send_rows(ann, project, [row("m", "AOR", "a")]).status() == 404
    if is_full { wait(1s) }  // Until the sweep has revoked the key, it gets 404.
    expect build.get(project).status() == 401

    kill()
    start([])
    expect becomes_true(10s, () => matrix_row_count() == 3)
    expect ann.get("{other}/dominators").int_at("dominators.size") == 1
  })
}

test "a member's matrices go when they leave" {
  scenarios.run(main.main, () => {
    ann = sign_up("ann")
    upload(ann, add_project(ann), [row("m", "AOR", "a")])
    expect matrix_row_count() == 3
    expect ann.delete("/me").status() == 204
    expect becomes_true(10s, () => matrix_row_count() == 0)
  })
}

// Each request that names a project: its method, the rest of its path and its body. Some of them
// would be refused even if the owner sent them.
fn requests_about_a_project(key_path: Str, run_path: Str) -> List<(Text, Text, Text)> {
  [
    ("GET", "", ""),
    ("GET", "/dominators", ""),
    ("GET", "/dominators.csv", ""),
    ("GET", "/dominators.csv?names=exact", ""),
    ("GET", "/dominators.csv?names=raw", ""),
    ("GET", "/subset?tolerance=0", ""),
    ("GET", "/subset?tolerance=2", ""),
    ("GET", "/subset?tolerance=0&show=dominators", ""),
    ("GET", "/subset?tolerance=0&show=mutants", ""),
    ("POST", "/kills", `{"rows":[]}`),
    ("POST", "/kills", `{"rows":[{"mutant":"m0","operator":"op1","killed_by":[]}]}`),
    ("POST", "/kills", `{"rows":[{"mutant":"new","operator":"new","killed_by":[]}]}`),
    ("GET", "/keys", ""),
    ("POST", "/keys", `{"label":"ci"}`),
    ("POST", "/keys", `{"label":"ci","password":"not the password"}`),
    ("POST", "/keys", "\{}"),
    ("DELETE", key_path, ""),
    ("DELETE", "/keys/unknown", ""),
    ("GET", "/runs", ""),
    ("POST", "/runs", `{"label":"ci"}`),
    ("POST", "/runs", "\{}"),
    ("POST", "{run_path}/kills", `{"rows":[]}`),
    ("POST", "{run_path}/kills", `{"rows":[{"mutant":"m0","operator":"op1","killed_by":[]}]}`),
    ("POST", "{run_path}/kills", "\{}"),
    ("POST", "{run_path}/finish", `{"mutants":200}`),
    ("POST", "{run_path}/finish", `{"mutants":0}`),
    ("DELETE", run_path, ""),
    ("DELETE", "/runs/unknown", ""),
    ("DELETE", "", ""),
  ]
}

// A refusal for a limit or a clash would give the project away if it came before the access check.
// two_worlds can't finish with this many keys, since it tries every pair of ids.
test "to an outsider, a project that's empty or at its limits is like one that doesn't exist" {
  scenarios.run(main.main, () => {
    (ann, bo) = (sign_up("ann"), sign_up("bo"))
    (bos_build, _) = add_key(bo, add_project(bo))
    project = add_project(ann)
    (_, key) = add_key(ann, project)
    run = open_run(ann, project)
    if each(false, true) {
      for path in [project, run] {
        upload(ann, path, List.filled_by(200, i => row("m{i}", "op{i}", "")))
      }

      for _ in 1..100 { _ = add_key(ann, project) }
    }

    requests = requests_about_a_project(key.trim_prefix(project), run.trim_prefix(project))
    for outsider in [bo, bos_build, anonymous()] {
      for (method, rest, body) in requests {
        real = outsider.call(method, "{project}{rest}", body)
        made_up = outsider.call(method, "/projects/unknown{rest}", body)
        expect (real.status(), real.body) == (made_up.status(), made_up.body)
      }
    }
  })
}
