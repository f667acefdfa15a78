import tasks
import server/scenarios { becomes_true, kill, set_disk_fault, start, stored_rows, wait }
import ./client { add_project, bytes_of, open_run, row, send_rows, sign_up, upload }
import ./main

with scenarios

test "later uploads add mutants and kills, and take none away" {
  scenarios.run(main.main, () => {
    ann = sign_up("ann")
    project = add_project(ann)
    expect ann.get(project).body == `{"revision":0,"mutants":0,"operators":0,"tests":0,"kills":0}`

    first = [row("m1", "AOR", "a b a"), row("m2", "ROR", ""), row("m1", "AOR", "c")]
    expect send_rows(ann, project, first).body
      == `{"revision":1,"mutants":2,"operators":2,"tests":3,"kills":3}`

    upload(ann, project, [row("m1", "AOR", ""), row("m2", "ROR", "a d"), row("m3", "AOR", "")])
    expect ann.get(project).body == `{"revision":2,"mutants":3,"operators":2,"tests":4,"kills":5}`
  })
}

test "an upload that says nothing new changes nothing" {
  scenarios.run(main.main, () => {
    ann = sign_up("ann")
    project = add_project(ann)
    upload(ann, project, [row("m1", "AOR", "a b"), row("m2", "AOR", "")])
    upload(ann, project, [row("m1", "AOR", "b"), row("m2", "AOR", "")])
    upload(ann, project, [])
    expect ann.get(project).int_at("revision") == 1
  })
}

test "kills that come one at a time count in the answers, outlast a crash, and are deleted" {
  scenarios.run(main.main, () => {
    ann = sign_up("ann")
    project = add_project(ann)
    common = List.filled_by(100, i => "t{i}").join(" ")
    upload(ann, project, [row("m1", "AOR", common), row("m2", "AOR", "{common} t100")])
    for test in 100..120 { upload(ann, project, [row("m1", "AOR", "t{test}")]) }

    bytes = bytes_of(ann)
    kill()
    start([])
    expect bytes_of(ann) == bytes
    expect send_rows(ann, project, [row("m1", "AOR", "t0 t100 t119")]).body
      == `{"revision":21,"mutants":2,"operators":1,"tests":120,"kills":221}`
    expect ann.get("{project}/dominators").json_at("dominators")
      == `[{"mutant":"m2","operator":"AOR","kills":101}]`

    expect not stored_rows("matrices.recent.tiers").is_empty()
    expect ann.delete(project).status() == 204
    expect becomes_true(10s, () => stored_rows("matrices.recent.tiers").is_empty())
  })
}

test "one bad row refuses the whole upload" {
  scenarios.run(main.main, () => {
    ann = sign_up("ann")
    project = add_project(ann)
    upload(ann, project, [row("m1", "AOR", "a")])
    before = ann.get(project).body

    good = row("m2", "AOR", "b")
    for mutant in ["m1", "m2"] {
      reply = send_rows(ann, project, [good, row(mutant, "ROR", "c")])
      expect reply.status() == 409 and reply.text_at("error") == "other_operator"
      expect reply.text_at("field") == mutant
    }

    for bad in [row("", "AOR", ""), row("m3", "", ""), row("m3", "AOR", "t".repeat(1_001))] {
      expect send_rows(ann, project, [good, bad]).status() == 400
    }

    // A row without its kills mustn't pass for a survivor.
    without_kills = `{"rows":[{"mutant":"m3","operator":"AOR"}]}`
    expect ann.post("{project}/kills", without_kills).status() == 400
    expect send_rows(ann, project, List.filled(10_001, good)).status() == 400
    expect ann.get(project).body == before
  })
}

test "the limits on a row's names count bytes" {
  scenarios.run(main.main, () => {
    ann = sign_up("ann")
    project = add_project(ann)
    (mutant, operator, test) = ("é".repeat(250), "é".repeat(100), "é".repeat(500))
    reply = send_rows(ann, project, [row(mutant, operator, test)])
    expect reply.status() == 200 and reply.int_at("revision") == 1

    expect send_rows(ann, project, [row("{mutant}x", operator, test)]).status() == 400
    expect send_rows(ann, project, [row(mutant, "{operator}x", test)]).status() == 400
    expect send_rows(ann, project, [row(mutant, operator, "{test}x")]).status() == 400
  })
}

test "an upload or a part may have 8 MiB, and no unknown field" {
  scenarios.run(main.main, () => {
    ann = sign_up("ann")
    project = add_project(ann)
    path = if each(false, true) { open_run(ann, project) } else { project }

    with_line = `{"rows":[{"mutant":"m1","operator":"AOR","killed_by":["adds"],"line":7}]}`
    unknown = ann.post("{path}/kills", with_line)
    expect unknown.status() == 400 and unknown.text_at("error") == "unknown_name"

    body = with_line.replace(`,"line":7`, "")
    too_large = ann.post("{path}/kills", body.pad_end(8_388_609))
    expect too_large.status() == 413 and too_large.text_at("error") == "too_large"
    expect bytes_of(ann) == 0 and stored_rows("matrices.mutants").is_empty()

    largest = ann.post("{path}/kills", body.pad_end(8_388_608))
    expect largest.status() == 200 and largest.int_at("mutants") == 1
  })
}

test "an upload that would pass a project's limit is refused" {
  scenarios.run(main.main, () => {
    ann = sign_up("ann")
    project = add_project(ann)
    upload(ann, project, List.filled_by(200, i => row("m{i}", "op{i}", "")))
    expect send_rows(ann, project, [row("m", "one more", "a")]).status() == 409
    expect ann.get(project).int_at("mutants") == 200
  })
}

test "builds that upload at the same time lose none of each other's kills" {
  scenarios.run(main.main, () => {
    ann = sign_up("ann")
    project = add_project(ann)
    simulate(only: [], () => {
      _ = tasks.map_index(3, i => upload(ann, project, [row("m", "AOR", "t{i} shared")]))
    })

    expect ann.get(project).body == `{"revision":3,"mutants":1,"operators":1,"tests":4,"kills":4}`
  })
}

test "whatever fails, an upload is stored whole or not at all, and is kept once acknowledged" {
  scenarios.run(main.main, () => {
    ann = sign_up("ann")
    project = add_project(ann)
    rows = [row("m1", "AOR", "a"), row("m2", "ROR", "a b")]
    whole = `{"revision":1,"mutants":2,"operators":2,"tests":2,"kills":3}`
    empty = ann.get(project).body
    reply = simulate(() => send_rows(ann, project, rows))

    stored = ann.get(project).body
    expect stored == whole or (stored == empty and reply.end is not :status(200))
    expect send_rows(ann, project, rows).body == whole
  })
}

test "large bodies take turns, and one that waits too long gets 503 and stores nothing" {
  scenarios.run(main.main, () => {
    ann = sign_up("ann").with_timeout(2m)
    project = add_project(ann)
    path = if each(false, true) { open_run(ann, project) } else { project }
    parts = List.filled_by(4, part => List.filled_by(200, i => {
      row("{part}.{i.zero_pad(400)}", "AOR", "")
    }))

    // The turns begin 20 seconds apart, and a small upload needs none.
    set_disk_fault(:slow(20s))
    (replies, _) = tasks.all(
      () => tasks.map_index(4, part => send_rows(ann, path, parts[part])),
      () => {
        wait(1s)
        upload(ann, path, [])
      },
    )

    expect replies.map(reply => reply.status()).sorted() == [200, 200, 200, 503]
    late = replies.find_where(reply => reply.status() == 503) else panic("there's one")
    expect replies[late].text_at("error") == "busy" and replies[late].header("retry-after") == "1"

    set_disk_fault(:ok)
    expect send_rows(ann, path, []).int_at("mutants") == 600
    expect send_rows(ann, path, parts[late]).int_at("mutants") == 800
  })
}
