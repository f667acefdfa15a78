import tasks
import server/scenarios { Reply, TestClient, run_command, start, wait }
import ./client { Row, add_key, add_project, row, send_rows, sign_up, upload }
import ./main

with scenarios

fn with_quota(bytes: Int, scene: fn()) {
  scenarios.run(main.main, settings: ["MEMBER_QUOTA={bytes}"], scene)
}

// These count 160 bytes.
fn four_rows() -> List<Row> {
  [
    row("m1", "AOR", "adds sums"),
    row("m2", "ROR", "adds"),
    row("m3", "ROR", ""),
    row("m4", "LCR", ""),
  ]
}

fn bytes_of(member: TestClient) -> Int { member.get("/projects").int_at("bytes") }

fn is_over_quota(reply: Reply) -> Bool {
  reply.status() == 409 and reply.text_at("error") == "member_quota"
}

test "a member's projects share a quota, and lowering it loses nothing" {
  with_quota(200, () => {
    (ann, bo) = (sign_up("ann"), sign_up("bo"))
    a = add_project(ann, "A")
    for _ in 0..2 { upload(ann, a, four_rows()) }
    b = add_project(ann, "B")
    list = ann.get("/projects")
    expect (list.int_at("projects.0.bytes"), list.int_at("projects.1.bytes")) == (160, 0)
    expect (list.int_at("bytes"), list.int_at("quota")) == (160, 200)

    // A key's upload counts toward the owner. This one counts 53.
    (build, _) = add_key(ann, b)
    answer = ann.get("{a}/dominators").body
    wait(1s)
    refusal = send_rows(build, b, [row("m1", "AOR", "adds")])
    expect is_over_quota(refusal) and refusal.text_at("message").contains("200")
    expect ann.get(b).body == `{"revision":0,"mutants":0,"operators":0,"tests":0,"kills":0}`
    expect ann.get("{a}/dominators").body == answer

    // Exactly the quota is allowed, and then not even a kill is.
    upload(build, b, [row("é", "NEGATE_CONDITIONAL", "")])
    expect bytes_of(ann) == 200
    expect is_over_quota(send_rows(ann, a, [row("m3", "ROR", "adds")]))
    upload(bo, add_project(bo), four_rows())
    expect (bytes_of(bo), bytes_of(ann)) == (160, 200)

    start(["MEMBER_QUOTA=100"])
    expect (bytes_of(ann), ann.get("/projects").int_at("quota")) == (200, 100)
    expect ann.get("{a}/dominators").json_at("dominators")
      == `[{"mutant":"m2","operator":"ROR","kills":1}]`
    upload(ann, a, four_rows())
    expect ann.delete(a).status() == 204 and bytes_of(ann) == 40
    upload(build, b, [row("m1", "AOR", "adds")])
    expect bytes_of(ann) == 93
  })
}

test "of two uploads at the same moment that don't both fit, just one is accepted" {
  with_quota(200, () => {
    ann = sign_up("ann")
    projects = [add_project(ann), add_project(ann)]
    replies = simulate(only: [], () => {
      tasks.map_index(2, i => send_rows(ann, projects[i], four_rows()))
    })

    expect replies.count(reply => reply.status() == 200) == 1
    expect replies.count(reply => is_over_quota(reply)) == 1
    expect bytes_of(ann) == 160
  })
}

test "the server doesn't start unless the quota is a whole number from 1 up" {
  scenarios.run(main.main, autostart: false, () => {
    value = each("abc", "0", "-1", "1.5", "1e3", "200MB", "", "9223372036854775808")
    ended = run_command("MEMBER_QUOTA={value}")
    expect ended.exit_code == 2 and ended.stderr.contains("MEMBER_QUOTA")
  })
}
