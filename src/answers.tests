import server/scenarios
import ./client { add_key, add_project, row, sign_up, upload }
import ./main

with scenarios

test "the dominators follow the rows that runs add" {
  scenarios.run(main.main, () => {
    ann = sign_up("ann")
    project = add_project(ann)
    (build, _) = add_key(ann, project)
    expect ann.get("{project}/dominators").json_at("dominators") == "[]"

    upload(build, project, [
      row("m4", "AOR", ""),
      row("m3", "AOR", "a b"),
      row("m2", "ROR", "a"),
      row("m1", "LCR", "a"),
    ])
    expect ann.get("{project}/dominators").json_at("dominators")
      == `[{"mutant":"m1","operator":"LCR","kills":1}]`

    upload(build, project, [row("m1", "LCR", "c"), row("m4", "AOR", "b c")])
    expect build.get("{project}/dominators").json_at("dominators")
      == `[{"mutant":"m2","operator":"ROR","kills":1},{"mutant":"m4","operator":"AOR","kills":2}]`
  })
}
