import tasks
import server/scenarios { TestClient, power_loss, start, wait }
import ./client { add_key, add_project, row, send_rows, sign_up, upload }
import ./main

with scenarios

const questions: List<Text> = ["dominators", "subset?tolerance=0", "subset?tolerance=0.5"]

// Returns when each question's answer was computed. It waits first, so that a new one shows.
fn stamps(client: TestClient, project: Str) -> List<Text> {
  wait(1s)
  questions.map(question => client.get("{project}/{question}").text_at("computed_at"))
}

test "a new row ends its own project's answers, and no others" {
  scenarios.run(main.main, () => {
    ann = sign_up("ann")
    (project, other) = (add_project(ann), add_project(ann))
    for path in [project, other] {
      upload(ann, path, [row("m1", "AOR", "a"), row("m2", "ROR", "")])
    }

    (before, others) = (stamps(ann, project), stamps(ann, other))

    upload(ann, project, [
      match each(0..3) {
        0 => row("m1", "AOR", "b")
        1 => row("m2", "ROR", "a")
        else => row("m3", "AOR", "")
      },
    ])

    after = stamps(ann, project)
    for at in 0..questions.size { expect after[at] != before[at] }
    expect stamps(ann, project) == after
    expect stamps(ann, other) == others
  })
}

test "answers stay cached through a repeated upload, a refused one and a long wait" {
  scenarios.run(main.main, () => {
    ann = sign_up("ann")
    project = add_project(ann)
    (build, _) = add_key(ann, project)
    upload(build, project, [row("m1", "AOR", "a")])
    before = stamps(ann, project)

    upload(build, project, [row("m1", "AOR", "a")])
    expect send_rows(build, project, [row("m2", "AOR", "b"), row("m1", "ROR", "")]).status() == 409
    wait(48h, jumps: 10)
    expect stamps(build, project) == before
  })
}

test "a cached answer isn't given to a stranger, or for another project at the same revision" {
  scenarios.run(main.main, () => {
    (ann, bo) = (sign_up("ann"), sign_up("bo"))
    (anns, bos) = (add_project(ann), add_project(bo))
    upload(ann, anns, [row("hers", "AOR", "a")])
    upload(bo, bos, [row("his", "AOR", "a")])
    _ = stamps(ann, anns)

    for question in questions { expect bo.get("{anns}/{question}").status() == 404 }
    expect bo.get("{bos}/dominators").text_at("dominators.0.mutant") == "his"
  })
}

test "questions that race with uploads leave no stale answer behind" {
  scenarios.run(main.main, () => {
    ann = sign_up("ann")
    project = add_project(ann)
    simulate(only: [], () => {
      _ = tasks.map_index(4, i => {
        if i < 2 { upload(ann, project, [row("m{i}", "AOR", "t{i}")]) }
        reply = ann.get("{project}/dominators")
        expect reply.int_at("dominators.size") == reply.int_at("revision")
        if i < 2 { expect reply.contains("\"m{i}\"") }
      })
    })

    expect ann.get("{project}/dominators").int_at("dominators.size") == 2
  })
}

test "the answers after a power failure have every acknowledged row" {
  scenarios.run(main.main, () => {
    ann = sign_up("ann")
    project = add_project(ann)
    upload(ann, project, [row("m1", "AOR", "a")])
    _ = stamps(ann, project)
    upload(ann, project, [row("m2", "AOR", "b")])

    power_loss()
    start([])
    expect ann.get("{project}/dominators").int_at("dominators.size") == 2
  })
}
