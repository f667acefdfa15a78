import server/scenarios { becomes_true, kill, start, stored_rows }
import ./client { add_key, add_project, row, send_rows, sign_up, upload }
import ./main

with scenarios

fn matrix_row_count() -> Int {
  tables = ["headers", "tests", "mutants", "discarded"]
  tables.sum(name => stored_rows("matrices.{name}").size)
}

test "a deleted project's answers and keys end at once, and its rows go even after a crash" {
  scenarios.run(main.main, () => {
    ann = sign_up("ann")
    (project, other) = (add_project(ann), add_project(ann))
    (build, _) = add_key(ann, project)
    upload(ann, other, [row("m", "AOR", "a")])
    upload(build, project, List.filled_by(2_500, i => row("m{i}", "AOR", "t{i}")))
    expect ann.get("{project}/dominators").status() == 200

    expect build.delete(project).status() == 401
    expect ann.delete(project).status() == 204
    expect ann.get("{project}/dominators").status() == 404
    expect send_rows(ann, project, [row("m", "AOR", "a")]).status() == 404
    expect build.get(project).status() == 401

    kill()
    start([])
    expect becomes_true(10s, () => matrix_row_count() == 3)
    expect ann.get("{other}/dominators").int_at("dominators.size") == 1
  })
}

test "a member's matrices go when they leave" {
  scenarios.run(main.main, () => {
    ann = sign_up("ann")
    upload(ann, add_project(ann), [row("m", "AOR", "a")])
    expect matrix_row_count() == 3
    expect ann.delete("/me").status() == 204
    expect becomes_true(10s, () => matrix_row_count() == 0)
  })
}
