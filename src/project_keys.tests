import server/scenarios { anonymous, becomes_true, wait }
import ./client { add_key, add_project, row, send_rows, sign_up, upload }
import ./main

with scenarios

test "a key works for its own project, and not for its owner's others" {
  scenarios.run(main.main, () => {
    ann = sign_up("ann")
    (project, other) = (add_project(ann), add_project(ann))
    (build, _) = add_key(ann, project)
    upload(build, project, [row("m", "AOR", "a")])
    expect build.get(project).int_at("kills") == 1

    expect send_rows(build, other, [row("m", "AOR", "a")]).status() == 404
    expect build.get(other).status() == 404
    expect send_rows(anonymous(), project, []).status() == 401
  })
}

test "only the owner manages a project's keys" {
  scenarios.run(main.main, () => {
    (ann, bo) = (sign_up("ann"), sign_up("bo"))
    project = add_project(ann)
    (build, key) = add_key(ann, project)
    for (client, status) in [(bo, 404), (build, 401)] {
      expect client.post("{project}/keys", `{"label":"mine"}`).status() == status
      expect client.get("{project}/keys").status() == status
      expect client.delete(key).status() == status
    }

    expect ann.get("{project}/keys").int_at("keys.size") == 1
  })
}

test "a revoked key stops working, and what it uploaded stays" {
  scenarios.run(main.main, () => {
    ann = sign_up("ann")
    project = add_project(ann)
    (build, key) = add_key(ann, project)
    upload(build, project, [row("m", "AOR", "a")])
    expect ann.delete(key).status() == 204
    expect send_rows(build, project, [row("m", "AOR", "b")]).status() == 401
    expect ann.get(project).int_at("kills") == 1
  })
}

test "an old session needs the password to make a key" {
  scenarios.run(main.main, () => {
    ann = sign_up("ann")
    project = add_project(ann)
    wait(11m)
    expect ann.post("{project}/keys", `{"label":"ci"}`).status() == 403
    expect ann.post("{project}/keys", `{"label":"ci","password":"ann password"}`).status() == 201
  })
}

test "a project's keys end when its owner leaves" {
  scenarios.run(main.main, () => {
    ann = sign_up("ann")
    project = add_project(ann)
    (build, _) = add_key(ann, project)
    expect ann.delete("/me").status() == 204
    expect becomes_true(10s, () => build.get(project).status() == 401)
  })
}

test "a stranger can't tell that a project has all the keys that it may have" {
  scenarios.run(main.main, () => {
    (ann, bo) = (sign_up("ann"), sign_up("bo"))
    project = add_project(ann)
    for _ in 0..100 { _ = add_key(ann, project) }
    expect ann.post("{project}/keys", `{"label":"ci"}`).text_at("error") == "too_many_keys"
    expect bo.post("{project}/keys", `{"label":"mine"}`).status() == 404
  })
}
