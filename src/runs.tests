import tasks
import server/scenarios { TestClient, becomes_true, kill, set_disk_fault, start, stored_rows, wait }
import ./client {
  Row, add_key, add_project, bytes_of, dominators, finish_run, four_rows, open_run, part_a, part_b,
  row, send_rows, sign_up, upload,
}
import ./main

with scenarios

fn labels(client: TestClient, project: Str) -> List<Text> {
  list = client.get("{project}/runs")
  List.filled_by(Size(list.int_at("runs.size")), at => list.text_at("runs.{at}.label"))
}

fn crash_and_restart() {
  kill()
  start([])
}

test "open runs are listed oldest first until they're dropped, even after a crash" {
  scenarios.run(main.main, () => {
    ann = sign_up("ann")
    project = add_project(ann)
    (build, _) = add_key(ann, project)
    expect build.get("{project}/runs").body == `{"runs":[]}`
    runs = ["b", "c", "a"].map(label => open_run(build, project, label))
    id = runs[0].trim_prefix("{project}/runs/")
    expect ann.get("{project}/runs").json_at("runs.0")
      == `{"id":"ID","label":"b","mutants":0,"operators":0,"tests":0,"kills":0,"bytes":0}`.replace(
        "ID",
        id,
      )

    expect ann.delete(runs[1]).status() == 204
    crash_and_restart()
    expect labels(build, project) == ["b", "a"]
    expect build.delete(runs[1]).status() == 404
  })
}

test "a project's sixth open run drops its oldest, and no other project's" {
  scenarios.run(main.main, () => {
    ann = sign_up("ann")
    (project, other) = (add_project(ann), add_project(ann))
    _ = open_run(ann, other, "other")
    for i in 1..=6 { _ = open_run(ann, project, "r{i}") }
    expect labels(ann, project) == ["r2", "r3", "r4", "r5", "r6"]
    expect labels(ann, other) == ["other"]
  })
}

test "a run takes the labels that a key does" {
  scenarios.run(main.main, () => {
    ann = sign_up("ann")
    project = add_project(ann)
    labels: List<Text> = ["", "é".repeat(200), "e\u{301}".repeat(101), "a".repeat(201), "a\u{0}"]
    bodies = labels.map(label => json.object().put("label", label).finish())
    for body in bodies + ["\{}", `{"label":5}`] {
      (run, key) = (ann.post("{project}/runs", body), ann.post("{project}/keys", body))
      expect run.status() == key.status()
      if run.status() != 201 { expect run.text_at("error") == key.text_at("error") }
    }
  })
}

test "a project's runs go with it, or with its owner" {
  scenarios.run(main.main, () => {
    ann = sign_up("ann")
    project = add_project(ann)
    upload(ann, project, four_rows())
    runs = List.filled_by(3, _ => open_run(ann, project))
    for run in runs { upload(ann, run, part_a()) }
    if each(false, true) { expect finish_run(ann, runs[1], 2).status() == 200 }

    expect ann.delete(each(project, "/me")).status() == 204
    tables = ["headers", "tests", "mutants", "runs", "open", "finished", "discarded"]
    expect becomes_true(10s, () => tables.all(name => stored_rows("matrices.{name}").is_empty()))
  })
}

// It waits first, so that a new answer would have another `computed_at`.
fn ask(client: TestClient, project: Str, question: Str = "dominators") -> Text {
  wait(1s)
  client.get("{project}/{question}").body
}

// Ann's project has the four rows, and she got `old_answer` for its dominators. Its build has since
// sent both parts to `run`.
data Nightly { ann: TestClient, build: TestClient, project: Text, run: Text, old_answer: Text }

fn Nightly.new() -> Nightly {
  ann = sign_up("ann")
  project = add_project(ann)
  upload(ann, project, four_rows())
  old_answer = ask(ann, project)

  (build, _) = add_key(ann, project)
  run = open_run(build, project, "nightly")
  for part in [part_b(), part_a()] { upload(build, run, part) }
  Nightly { ann, build, project, run, old_answer }
}

test "an open run changes nothing but its project's bytes, until it's dropped" {
  scenarios.run(main.main, () => {
    Nightly { ann, build, project, run, old_answer } = Nightly()
    expect ann.get(project).body == `{"revision":1,"mutants":4,"operators":3,"tests":2,"kills":3}`
    expect ask(ann, project) == old_answer and old_answer.contains(`[{"mutant":"m2",`)
    expect bytes_of(ann) == 298

    if each(false, true) { crash_and_restart() }
    answer = ask(ann, project)
    expect build.delete(run).status() == 204 and bytes_of(ann) == 160
    expect send_rows(build, run, part_a()).status() == 404
    expect ask(ann, project) == answer
  })
}

test "a repeated part, a refused part and a crash each leave an open run as it was" {
  scenarios.run(main.main, () => {
    Nightly { ann, build, project, run, old_answer } = Nightly()
    expect send_rows(build, run, part_b()).body == `{"mutants":3,"operators":3,"tests":2,"kills":3}`
    list = ann.get("{project}/runs").body
    expect list.ends_with(`"nightly","mutants":3,"operators":3,"tests":2,"kills":3,"bytes":138}]}`)

    refusal = send_rows(build, run, [row("m4", "LCR", "new"), row("m3", "ROR", "")])
    expect refusal.status() == 409 and refusal.text_at("error") == "other_operator"
    expect ask(ann, project) == old_answer

    for _ in 0..2 {
      expect ann.get("{project}/runs").body == list
      expect ann.get("/projects").int_at("projects.0.bytes") == 298 and bytes_of(ann) == 298
      crash_and_restart()
    }

    expect finish_run(build, run, 3).body
      == `{"revision":2,"mutants":3,"operators":3,"tests":2,"kills":3}`
  })
}

test "an upload's rules and a project's limits apply to the run alone" {
  scenarios.run(main.main, () => {
    ann = sign_up("ann")
    project = add_project(ann)
    upload(ann, project, List.filled_by(200, i => row("m{i}", "old {i}", "")))
    run = open_run(ann, project)
    upload(ann, run, List.filled_by(200, i => row("m{i}", "new {i}", "")))

    expect send_rows(ann, run, [row("m", "one more", "")]).text_at("error") == "conflict"
    expect send_rows(ann, run, [row("", "new 0", "")]).status() == 400
    expect send_rows(ann, run, List.filled(10_001, row("m", "new 0", ""))).status() == 400
    expect ann.get("{project}/runs").int_at("runs.0.mutants") == 200
  })
}

test "parts that arrive at once lose none of each other's kills" {
  scenarios.run(main.main, () => {
    ann = sign_up("ann")
    run = open_run(ann, add_project(ann))
    simulate(only: [], () => {
      _ = tasks.map_index(3, i => upload(ann, run, [row("m", "AOR", "t{i} shared")]))
    })

    expect send_rows(ann, run, []).body == `{"mutants":1,"operators":1,"tests":4,"kills":4}`
  })
}

fn is_incomplete(reply: scenarios.Reply) -> Bool {
  reply.status() == 409 and reply.text_at("error") == "incomplete"
}

test "a finish is refused until it gives the run's sizes" {
  scenarios.run(main.main, () => {
    Nightly { build, run, .. } = Nightly()
    for body in [`{"mutants":4}`, `{"mutants":2,"kills":3}`, `{"mutants":3,"kills":2}`] {
      expect is_incomplete(build.post("{run}/finish", body))
    }

    for body in [`{"mutants":0}`, "\{}", `{"mutants":3,"kills":-1}`] {
      expect build.post("{run}/finish", body).status() == 400
    }

    expect build.post("{run}/finish", `{"mutants":3,"kills":3}`).int_at("revision") == 2
  })
}

test "a finished run replaces all of its own project's rows, and later uploads add to it" {
  scenarios.run(main.main, () => {
    Nightly { ann, build, project, run, .. } = Nightly()
    if each(false, true) { crash_and_restart() }
    other = add_project(ann)
    upload(ann, other, four_rows())
    others = ask(ann, other)

    // It even replaces what's uploaded while it's open.
    expect send_rows(build, project, [row("m9", "AOR", "nine")]).int_at("revision") == 2
    expect dominators(ann, project) == ["m2", "m9"]
    expect build.post("{run}/finish", `{"mutants":3,"kills":3}`).body
      == `{"revision":3,"mutants":3,"operators":3,"tests":2,"kills":3}`

    expect dominators(build, project) == ["m1"]
    expect ask(ann, project, "dominators.csv?names=exact") == "mutant,operator\r\nm1,AOR\r\n"
    expect ask(ann, project, "dominators.csv") == "\u{feff}mutant,operator\r\nm1,AOR\r\n"
    subset = ann.get("{project}/subset?tolerance=0.05")
    expect subset.json_at("operators") == `["AOR","ROR","UOI"]`
    expect (subset.int_at("full.killed"), subset.int_at("full.mutants")) == (2, 3)
    expect labels(ann, project) == [] and ann.get("/projects").int_at("projects.0.bytes") == 138
    expect ask(ann, other) == others

    upload(build, project, [row("m9", "SDL", "nine")])
    expect dominators(ann, project) == ["m1", "m9"]
    expect finish_run(build, run, 1).body
      == `{"revision":4,"mutants":4,"operators":4,"tests":3,"kills":4}`
    expect send_rows(build, run, part_a()).status() == 404 and build.delete(run).status() == 404

    // The rows that it replaced are swept away, and no others. The other project has four.
    expect becomes_true(10s, () => stored_rows("matrices.discarded").is_empty())
    expect stored_rows("matrices.mutants").size == 8
  })
}

test "a run outlasts the key that opened it" {
  scenarios.run(main.main, () => {
    ann = sign_up("ann")
    project = add_project(ann)
    (first, first_key) = add_key(ann, project)
    (second, _) = add_key(ann, project)
    run = open_run(first, project)
    upload(first, run, [row("m1", "AOR", "adds")])
    expect ann.delete(first_key).status() == 204

    sizes = `{"mutants":1,"kills":1}`
    expect first.post("{run}/finish", sizes).status() == 401
    reply = second.post("{run}/finish", sizes)
    expect reply.status() == 200
    expect reply.body == `{"revision":1,"mutants":1,"operators":1,"tests":1,"kills":1}`
  })
}

test "finishing drops the runs that were opened earlier, and leaves later ones open" {
  scenarios.run(main.main, () => {
    ann = sign_up("ann")
    project = add_project(ann)
    [r1, _, r3, r4, r5, r6] = List.filled_by(6, i => open_run(ann, project, "r{i + 1}")) else {
      panic("there are six")
    }

    expect send_rows(ann, r1, part_a()).status() == 404
    for (run, part) in [(r3, part_b()), (r4, part_a()), (r5, part_b())] { upload(ann, run, part) }
    expect is_incomplete(finish_run(ann, r4, 1)) and labels(ann, project).size == 5

    expect finish_run(ann, r4, 2).int_at("revision") == 1 and dominators(ann, project) == ["m1"]
    expect finish_run(ann, r3, 1).status() == 404 and labels(ann, project) == ["r5", "r6"]
    expect is_incomplete(finish_run(ann, r6, 1))
    expect finish_run(ann, r5, 1).int_at("revision") == 2 and dominators(ann, project) == ["m3"]
    expect finish_run(ann, r4, 2).status() == 404
    expect ann.delete(r6).status() == 204 and labels(ann, project) == []
  })
}

// Sends a part to the run, finishes it and drops it, and returns each status.
fn use_run(client: TestClient, run: Str) -> List<Int> {
  [send_rows(client, run, part_b()), finish_run(client, run, 2), client.delete(run)].map(
    reply => Int(reply.status())
  )
}

test "a run can only be reached through its own project" {
  scenarios.run(main.main, () => {
    (ann, bo) = (sign_up("ann"), sign_up("bo"))
    (project, other) = (add_project(ann), add_project(ann))
    (others_build, _) = add_key(ann, other)
    (finished, run) = (open_run(ann, project), open_run(ann, project))
    for path in [finished, run] { upload(ann, path, part_a()) }
    expect finish_run(ann, finished, 2).status() == 200
    list = ann.get("{project}/runs").body

    for outsider in [bo, others_build] {
      expect outsider.post("{project}/runs", `{"label":"mine"}`).status() == 404
      expect outsider.get("{project}/runs").status() == 404
      for path in [finished, run] { expect use_run(outsider, path) == [404, 404, 404] }
    }

    // A project's first matrix has the project's id, which isn't a run's.
    own_id = "{other}/runs/{other.trim_prefix("/projects/")}"
    for path in [run.replace(project, other), finished.replace(project, other), own_id] {
      expect use_run(ann, path) == [404, 404, 404]
    }

    expect ann.get("{project}/runs").body == list
    expect ann.delete(project).status() == 204 and bytes_of(ann) == 0
  })
}

test "a run that holds just what the matrix does keeps its revision and its cached answers" {
  scenarios.run(main.main, () => {
    Nightly { ann, build, project, run: first, .. } = Nightly()
    expect finish_run(build, first, 3).int_at("revision") == 2

    answer = ask(ann, project)
    (earlier, run) = (open_run(build, project), open_run(build, project))
    for part in [part_a(), part_b()] { upload(build, run, part) }
    expect finish_run(build, run, 3).int_at("revision") == 2
    expect ask(ann, project) == answer and labels(ann, project) == []
    expect ann.get("/projects").int_at("projects.0.bytes") == 138

    expect send_rows(build, project, [row("m2", "ROR", "adds")]).int_at("revision") == 3
    for _ in 0..2 {
      expect finish_run(build, run, 3).body
        == `{"revision":3,"mutants":3,"operators":3,"tests":3,"kills":4}`
      expect dominators(ann, project) == ["m1", "m2"]
      start([])
    }

    expect send_rows(build, run, part_a()).status() == 404
    for path in [first, earlier] { expect finish_run(build, path, 3).status() == 404 }
  })
}

test "a run of the same size is compared by its names, and not by its tests' numbers" {
  scenarios.run(main.main, () => {
    ann = sign_up("ann")
    project = add_project(ann)
    upload(ann, project, [row("m1", "AOR", "a"), row("m2", "ROR", "b")])
    cases: List<(List<Row>, Int)> = [
      ([row("m2", "ROR", "b"), row("m1", "AOR", "a")], 1),
      ([row("m1", "AOR", "b"), row("m2", "ROR", "a")], 2),
      ([row("m1", "ROR", "a"), row("m2", "AOR", "b")], 2),
      ([row("m1", "AOR", "a"), row("m3", "ROR", "b")], 2),
      ([row("m1", "AOR", "a"), row("m2", "ROR", "c")], 2),
      ([row("m1", "AOR", "a b"), row("m2", "ROR", "")], 2),
    ]

    (rows, revision) = cases[each(0..cases.size)]
    run = open_run(ann, project)
    upload(ann, run, rows)
    for _ in 0..2 {
      expect finish_run(ann, run, 2).int_at("revision") == revision
    }

    expect send_rows(ann, project, rows).int_at("revision") == revision
  })
}

test "whatever fails during a finish, there's the old matrix with the run open, or the new one" {
  scenarios.run(main.main, () => {
    ann = sign_up("ann")
    project = add_project(ann)
    upload(ann, project, four_rows())
    (_, run) = (open_run(ann, project, "earlier"), open_run(ann, project))
    upload(ann, run, part_a())
    reply = simulate(() => finish_run(ann, run, 2))

    seen = (dominators(ann, project), labels(ann, project), bytes_of(ann))
    expect seen == (["m1"], [], 78)
      or seen == (["m2"], ["earlier", "nightly"], 238) and reply.end is not :status(200)
    expect finish_run(ann, run, 2).body
      == `{"revision":2,"mutants":2,"operators":2,"tests":1,"kills":1}`
  })
}

test "of builds that finish at once, the later run wins, and each answer is a whole matrix's" {
  scenarios.run(main.main, () => {
    ann = sign_up("ann")
    project = add_project(ann)

    // They all have the same size, so a finish has to compare them. The last may be like the first.
    names: List<Text> = ["a", "b", each("a", "c")]
    paths = [project, open_run(ann, project), open_run(ann, project)]
    for at, path in paths {
      upload(ann, path, List.filled_by(2, i => row("{names[at]}{i}", "AOR", "{names[at]}{i}")))
    }

    if each(false, true) { set_disk_fault(:slow(100ms)) }
    statuses = simulate(only: [], () => tasks.map_index(3, i => {
      status = finish_run(ann, paths[min(i + 1, 2)], 2).status()
      seen = dominators(ann, project)
      expect seen == ["{names[2]}0", "{names[2]}1"] or i == 0 and seen == ["b0", "b1"]
      status
    }))

    expect statuses is [200 | 404, 200, 200]
    revision = if statuses[0] == 200 { 3 } else if names[2] == "a" { 1 } else { 2 }
    expect ann.get(project).int_at("revision") == revision and labels(ann, project) == []
  })
}

test "a part that races with a finish is in the matrix just if it was acknowledged" {
  scenarios.run(main.main, () => {
    ann = sign_up("ann")
    project = add_project(ann)
    run = open_run(ann, project)
    for path in [project, run] { upload(ann, path, part_a()) }
    (finished, part) = simulate(
      only: [],
      () => tasks.all(
        () => finish_run(ann, run, 2),
        () => send_rows(ann, run, [row("m2", "ROR", "late")]),
      ),
    )

    expect finished.status() == 200 and part.status() is 200 | 404
    expect (finished.int_at("revision"), dominators(ann, project))
      == if part.status() == 200 { (2, ["m1", "m2"]) } else { (1, ["m1"]) }
  })
}

test "an upload that races with a finish is replaced, or else is added to the run's rows" {
  scenarios.run(main.main, () => {
    ann = sign_up("ann")
    project = add_project(ann)
    run = open_run(ann, project)
    for path in [project, run] { upload(ann, path, part_a()) }
    (finished, sent) = simulate(
      only: [],
      () => tasks.all(
        () => finish_run(ann, run, 2),
        () => send_rows(ann, project, [row("m2", "ROR", "late")]),
      ),
    )

    seen = (finished.int_at("revision"), dominators(ann, project))
    expect sent.int_at("revision") == 2 and finished.int_at("kills") == 1
    expect seen == (3, ["m1"]) or seen == (1, ["m1", "m2"])
  })
}
