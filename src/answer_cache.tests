import tasks
import server/scenarios { Reply, TestClient, checkpoint, power_loss, start, wait }
import ./client {
  add_key, add_project, finish_run, four_rows, open_run, row, send_rows, sign_up, upload,
}
import ./main

with scenarios

const questions: List<Text> = ["dominators", "subset?tolerance=0", "subset?tolerance=0.5"]
const counts = "subset?tolerance=0&show=dominators"

// Returns when each question's answer was computed. It waits first, so that a new one shows.
fn stamps(client: TestClient, project: Str) -> List<Text> {
  wait(1s)
  questions.map(question => client.get("{project}/{question}").text_at("computed_at"))
}

test "a new row ends its own project's answers, and no others" {
  scenarios.run(main.main, () => {
    ann = sign_up("ann")
    (project, other) = (add_project(ann), add_project(ann))
    for path in [project, other] {
      upload(ann, path, [row("m1", "AOR", "a"), row("m2", "ROR", "")])
    }

    (before, others) = (stamps(ann, project), stamps(ann, other))

    upload(ann, project, [
      match each(0..3) {
        0 => row("m1", "AOR", "b")
        1 => row("m2", "ROR", "a")
        else => row("m3", "AOR", "")
      },
    ])

    after = stamps(ann, project)
    for at in 0..questions.size { expect after[at] != before[at] }
    expect stamps(ann, project) == after
    expect stamps(ann, other) == others
  })
}

test "answers stay cached through a repeated upload, a refused one and a long wait" {
  scenarios.run(main.main, () => {
    ann = sign_up("ann")
    project = add_project(ann)
    (build, _) = add_key(ann, project)
    upload(build, project, [row("m1", "AOR", "a")])
    before = stamps(ann, project)

    upload(build, project, [row("m1", "AOR", "a")])
    expect send_rows(build, project, [row("m2", "AOR", "b"), row("m1", "ROR", "")]).status() == 409
    wait(48h, jumps: 10)
    expect stamps(build, project) == before
  })
}

test "a tolerance has one cached answer, however it's written" {
  scenarios.run(main.main, () => {
    ann = sign_up("ann")
    project = add_project(ann)
    upload(ann, project, four_rows())
    first = ann.get("{project}/subset?tolerance=0.05")
    expect first.json_at("operators") == `["ROR"]`

    for tolerance in [".05", "0.050", "5e-2"] {
      wait(1s)  // A new answer would have another `computed_at`.
      expect ann.get("{project}/subset?tolerance={tolerance}").body == first.body
    }
  })
}

test "a cached answer isn't given to a stranger, or for another project at the same revision" {
  scenarios.run(main.main, () => {
    (ann, bo) = (sign_up("ann"), sign_up("bo"))
    (anns, bos) = (add_project(ann), add_project(bo))
    upload(ann, anns, [row("hers", "AOR", "a")])
    upload(bo, bos, [row("his", "AOR", "a")])
    _ = stamps(ann, anns)

    for question in questions { expect bo.get("{anns}/{question}").status() == 404 }
    expect bo.get("{bos}/dominators").text_at("dominators.0.mutant") == "his"
  })
}

test "questions that race with uploads leave no stale answer behind" {
  scenarios.run(main.main, () => {
    ann = sign_up("ann")
    project = add_project(ann)
    simulate(only: [], () => {
      _ = tasks.map_index(4, i => {
        if i < 2 { upload(ann, project, [row("m{i}", "AOR", "t{i}")]) }
        reply = ann.get("{project}/dominators")
        expect reply.int_at("dominators.size") == reply.int_at("revision")
        if i < 2 { expect reply.contains("\"m{i}\"") }
      })
    })

    expect ann.get("{project}/dominators").int_at("dominators.size") == 2
  })
}

test "the answers after a power failure have every acknowledged row" {
  scenarios.run(main.main, () => {
    ann = sign_up("ann")
    project = add_project(ann)
    upload(ann, project, [row("m1", "AOR", "a")])
    _ = stamps(ann, project)
    upload(ann, project, [row("m2", "AOR", "b")])

    power_loss()
    start([])
    expect ann.get("{project}/dominators").int_at("dominators.size") == 2
  })
}

// Makes each computation take a second of simulated time.
type OneSecond {}

OneSecond is Pace {
  fn after_computing(self) -> Pace.after_computing {
    _ = tasks.sleep(1s)
    :ok
  }
}

// Asks a question, and takes a step in the middle of each of its first `tries` computations.
fn ask_during(client: TestClient, path: Str, tries: Size, step: concurrent fn(Int)) -> Reply {
  (reply, _) = tasks.all(
    () => client.get(path),
    () => tasks.map_index(tries, i => {
      wait(500ms + 1s * i)
      step(i)
    }),
  )

  reply
}

fn add_killed_mutant(client: TestClient, project: Str, number: Int) {
  upload(client, project, [row("m{number}", "AOR", "t{number}")])
}

test "a row that's stored during a computation is in the answer" with Pace = OneSecond {} {
  scenarios.run(main.main, () => {
    ann = sign_up("ann")
    project = add_project(ann)
    upload(ann, project, [row("first", "AOR", "a")])
    (question, late) = (each("dominators", "dominators.csv", "subset?tolerance=0"), each(1, 2))
    reply = ask_during(ann, "{project}/{question}", late, i => add_killed_mutant(ann, project, i))

    expect Pace.after_computing.calls.size == late + 1
    mutants = match question {
      "dominators" => reply.int_at("dominators.size")
      "dominators.csv" => reply.body.count(",AOR")
      else => reply.int_at("full.mutants")
    }

    expect mutants == late + 1
  })
}

test "a finish during a computation makes it start again, and a part doesn't"
    with Pace = OneSecond {} {
  scenarios.run(main.main, () => {
    ann = sign_up("ann")
    project = add_project(ann)
    add_killed_mutant(ann, project, 0)
    (run, finishes) = (open_run(ann, project), each(false, true))
    reply = ask_during(ann, "{project}/dominators", 1, _ => {
      add_killed_mutant(ann, run, 1)
      if finishes { expect finish_run(ann, run, 1).status() == 200 }
    })

    expect (reply.text_at("dominators.0.mutant"), Pace.after_computing.calls.size)
      == if finishes { ("m1", 2) } else { ("m0", 1) }
  })
}

test "a question is refused if a row is stored during each of three tries"
    with Pace = OneSecond {} {
  scenarios.run(main.main, () => {
    ann = sign_up("ann")
    project = add_project(ann)
    reply = ask_during(ann, "{project}/dominators", 3, i => add_killed_mutant(ann, project, i))
    expect reply.status() == 503 and reply.text_at("error") == "still_changing"
    expect ann.get("{project}/dominators").int_at("dominators.size") == 3
  })
}

test "another project's upload doesn't make a computation start again" with Pace = OneSecond {} {
  scenarios.run(main.main, () => {
    ann = sign_up("ann")
    (project, other) = (add_project(ann), add_project(ann))
    reply = ask_during(ann, "{project}/dominators", 1, i => add_killed_mutant(ann, other, i))
    expect reply.status() == 200 and Pace.after_computing.calls.size == 1
  })
}

test "a caller who loses the project during a computation gets no answer" with Pace = OneSecond {} {
  scenarios.run(main.main, () => {
    ann = sign_up("ann")
    project = add_project(ann)
    (build, key) = add_key(ann, project)
    add_killed_mutant(ann, project, 0)
    removed = each(project, key)
    reply = ask_during(build, "{project}/dominators", 1, _ => {
      expect ann.delete(removed).status() == 204
    })

    expect reply.status() == 404
  })
}

test "callers who ask at once share a computation, and wait for no other" with Pace = OneSecond {} {
  scenarios.run(main.main, () => {
    ann = sign_up("ann")
    projects = [add_project(ann), add_project(ann)]
    since = checkpoint()
    statuses = tasks.map_index(6, i => ann.get("{projects[i % 2]}/dominators").status())
    expect statuses == List.filled(6, 200) and Pace.after_computing.calls.size == 2
    expect checkpoint().at - since.at < 2_000
  })
}

test "the dominators are found once for all tolerances, and only for counts that are shown"
    with Pace = OneSecond {} {
  scenarios.run(main.main, () => {
    ann = sign_up("ann")
    (project, other) = (add_project(ann), add_project(ann))
    expect ann.get("{project}/{counts}").status() == 409 and Pace.after_computing.calls.size == 1

    add_killed_mutant(ann, project, 0)
    _ = ann.get("{project}/subset?tolerance=0")
    expect Pace.after_computing.calls.size == 2

    // These are three new subsets, and one search for the dominators.
    kept = tasks.map_index(4, i => {
      ann.get("{project}/subset?tolerance=0.{i}&show=dominators").int_at("dominators.kept")
    })

    expect kept == [1, 1, 1, 1] and Pace.after_computing.calls.size == 6

    add_killed_mutant(ann, other, 0)
    _ = ann.get("{project}/subset?tolerance=1&show=dominators")
    expect Pace.after_computing.calls.size == 7
  })
}

test "a row that's stored while a subset or its counts are computed is in both"
    with Pace = OneSecond {} {
  scenarios.run(main.main, () => {
    ann = sign_up("ann")
    project = add_project(ann)
    upload(ann, project, [row("a1", "AOR", "a"), row("a2", "AOR", "b")])

    // The subset is computed first, and then the dominators.
    during = each(0, 1)
    reply = ask_during(ann, "{project}/{counts}", 2, i => {
      if i == during { upload(ann, project, [row("r1", "ROR", "c")]) }
    })

    expect reply.int_at("revision") == 2 and reply.json_at("operators") == `["ROR"]`
    expect reply.json_at("dominators") == `{"total":3,"kept":1}`
  })
}

test "a subset and its counts have three tries between them" with Pace = OneSecond {} {
  scenarios.run(main.main, () => {
    ann = sign_up("ann")
    project = add_project(ann)
    upload(ann, project, [row("first", "AOR", "a")])
    reply = ask_during(ann, "{project}/{counts}", 6, i => add_killed_mutant(ann, project, i))
    expect reply.status() == 503 and reply.text_at("error") == "still_changing"
    expect Pace.after_computing.calls.size == 6
    expect ann.get("{project}/{counts}").int_at("dominators.total") == 7
  })
}

test "a caller who loses the project while the dominators are counted gets no answer"
    with Pace = OneSecond {} {
  scenarios.run(main.main, () => {
    ann = sign_up("ann")
    project = add_project(ann)
    (build, key) = add_key(ann, project)
    add_killed_mutant(ann, project, 0)
    (removed, during) = (each(project, key), each(0, 1))
    reply = ask_during(build, "{project}/{counts}", 2, i => {
      if i == during { expect ann.delete(removed).status() == 204 }
    })

    expect reply.status() == 404
  })
}

test "counts that race with uploads are for their subset's rows" {
  scenarios.run(main.main, () => {
    ann = sign_up("ann")
    project = add_project(ann)
    upload(ann, project, [row("first", "AOR", "a")])
    simulate(only: [], () => {
      _ = tasks.map_index(3, i => {
        if i < 2 { add_killed_mutant(ann, project, i) }
        reply = ann.get("{project}/{counts}")
        expect reply.int_at("full.mutants") == reply.int_at("revision")
        expect reply.int_at("dominators.kept") == reply.int_at("revision")
        if i < 2 { expect reply.int_at("revision") > 1 }
      })
    })
  })
}
