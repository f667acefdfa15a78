import codec
import json { Json }
import runtime
import tasks
import server/scenarios { Reply, TestClient, run_command, set_disk_fault, start, stored_rows, wait }
import ./client {
  Row, add_key, add_project, bytes_of, finish_run, four_rows, log_in, open_run, part_a, part_b, row,
  send_rows, sign_up, upload,
}
import ./main

with scenarios

fn with_quota(bytes: Int, scene: fn()) {
  scenarios.run(main.main, settings: ["MEMBER_QUOTA={bytes}"], scene)
}

fn is_over_quota(reply: Reply) -> Bool {
  reply.status() == 409 and reply.text_at("error") == "member_quota"
}

test "a member's projects share a quota, and lowering it loses nothing" {
  with_quota(200, () => {
    (ann, bo) = (sign_up("ann"), sign_up("bo"))
    a = add_project(ann, "A")
    for _ in 0..2 { upload(ann, a, four_rows()) }
    b = add_project(ann, "B")
    list = ann.get("/projects")
    expect (list.int_at("projects.0.bytes"), list.int_at("projects.1.bytes")) == (160, 0)
    expect (list.int_at("bytes"), list.int_at("quota")) == (160, 200)

    // A key's upload counts toward the owner. This one counts 53.
    (build, _) = add_key(ann, b)
    answer = ann.get("{a}/dominators").body
    wait(1s)
    refusal = send_rows(build, b, [row("m1", "AOR", "adds")])
    expect is_over_quota(refusal) and refusal.text_at("message").contains("200")
    expect ann.get(b).body == `{"revision":0,"mutants":0,"operators":0,"tests":0,"kills":0}`
    expect ann.get("{a}/dominators").body == answer

    // Exactly the quota is allowed, and then not even a kill is.
    upload(build, b, [row("é", "NEGATE_CONDITIONAL", "")])
    expect bytes_of(ann) == 200
    expect is_over_quota(send_rows(ann, a, [row("m3", "ROR", "adds")]))
    upload(bo, add_project(bo), four_rows())
    expect (bytes_of(bo), bytes_of(ann)) == (160, 200)

    start(["MEMBER_QUOTA=100"])
    expect (bytes_of(ann), ann.get("/projects").int_at("quota")) == (200, 100)
    expect ann.get("{a}/dominators").json_at("dominators")
      == `[{"mutant":"m2","operator":"ROR","kills":1}]`
    upload(ann, a, four_rows())
    expect ann.delete(a).status() == 204 and bytes_of(ann) == 40
    upload(build, b, [row("m1", "AOR", "adds")])
    expect bytes_of(ann) == 93
  })
}

test "an upload that passes both the quota and a project's limit is refused for the quota" {
  with_quota(5_600, () => {
    ann = sign_up("ann")
    project = add_project(ann)
    upload(ann, project, List.filled_by(200, i => row("m{i.zero_pad(3)}", "o{i.zero_pad(3)}", "")))
    expect bytes_of(ann) == 5_600

    one_more = [row("m200", "o200", "")]
    expect is_over_quota(send_rows(ann, project, one_more))

    start(["MEMBER_QUOTA=5628"])
    refusal = send_rows(ann, project, one_more)
    expect refusal.status() == 409 and refusal.text_at("error") == "conflict"
    expect refusal.text_at("message")
      == "A project may have 200,000 mutants, 200 operators, 100,000 tests and 10,000,000 kills."
    expect ann.get(project).int_at("revision") == 1 and bytes_of(ann) == 5_600
  })
}

test "of two uploads at the same moment that don't both fit, just one is accepted" {
  with_quota(200, () => {
    ann = sign_up("ann")
    projects = [add_project(ann), add_project(ann)]
    replies = simulate(only: [], () => {
      tasks.map_index(2, i => send_rows(ann, projects[i], four_rows()))
    })

    expect replies.count(reply => reply.status() == 200) == 1
    expect replies.count(reply => is_over_quota(reply)) == 1
    expect bytes_of(ann) == 160
  })
}

test "an open run counts toward the quota until it's dropped" {
  with_quota(250, () => {
    ann = sign_up("ann")
    project = add_project(ann)
    upload(ann, project, four_rows())
    (run, other) = (open_run(ann, project), open_run(ann, project))
    replies = simulate(only: [], () => {
      tasks.map_index(2, i => send_rows(ann, [run, other][i], part_a()))
    })

    expect replies.count(reply => reply.status() == 200) == 1
    expect replies.count(reply => is_over_quota(reply)) == 1
    expect bytes_of(ann) == 238 and is_over_quota(send_rows(ann, project, [row("m5", "AOR", "")]))

    start(["MEMBER_QUOTA=100"])
    for path in [run, other] { expect ann.delete(path).status() == 204 }
    expect bytes_of(ann) == 160
  })
}

test "a member who is over the quota can open and finish a run, which frees the old bytes" {
  with_quota(250, () => {
    ann = sign_up("ann")
    project = add_project(ann)
    upload(ann, project, four_rows())
    run = open_run(ann, project)
    upload(ann, run, part_a())
    expect bytes_of(ann) == 238 and is_over_quota(send_rows(ann, run, part_b()))
    expect ann.get("{project}/runs").int_at("runs.0.mutants") == 2

    start(["MEMBER_QUOTA=100"])
    next = open_run(ann, project)
    expect finish_run(ann, run, 2).status() == 200 and bytes_of(ann) == 78
    for path in [next, open_run(ann, project)] {
      expect is_over_quota(send_rows(ann, path, part_a()))
    }
  })
}

test "a server whose memory is full still finishes and drops runs" {
  with_quota(1_000, () => {
    ann = sign_up("ann")
    project = add_project(ann)
    upload(ann, project, four_rows())
    runs = List.filled_by(2, _ => open_run(ann, project))
    for run in runs { upload(ann, run, part_a()) }

    runtime.simulate_memory_shortage(true)
    if each(false, true) { start([]) }
    expect finish_run(ann, runs[0], 2).status() == 200 and bytes_of(ann) == 156
    expect ann.delete(runs[1]).status() == 204 and bytes_of(ann) == 78
  })
}

test "a dropped run's rows don't pile up beside the ones that take their bytes" {
  with_quota(300_000, () => {
    ann = sign_up("ann")
    rows = List.filled_by(10_000, i => row("{i}", "AOR", ""))
    project = add_project(ann)
    runs = List.filled_by(5, _ => open_run(ann, project))
    upload(ann, runs[0], rows)

    set_disk_fault(:slow(1s))
    if each(false, true) { _ = open_run(ann, project) } else { _ = ann.delete(runs[0]) }
    expect bytes_of(ann) == 0
    for half in rows.chunks(5_000) { upload(ann, runs[1], half) }
    expect stored_rows("matrices.mutants").size == rows.size
  })
}

test "a deleted project's rows don't pile up beside the ones that take their bytes" {
  with_quota(300_000, () => {
    ann = sign_up("ann")
    rows = List.filled_by(10_000, i => row("{i}", "AOR", ""))
    (project, next) = (add_project(ann), add_project(ann))
    upload(ann, project, rows)

    // A slow disk holds up the sweep, as a crowd of uploads would.
    set_disk_fault(:slow(1s))
    expect ann.delete(project).status() == 204 and bytes_of(ann) == 0
    for half in rows.chunks(5_000) { upload(ann, next, half) }
    expect stored_rows("matrices.mutants").size == rows.size
  })
}

test "ended runs and deleted projects don't pile up while the sweep is busy, even empty ones" {
  set_time_limit(120s)
  with_quota(1_000_000, () => {
    ann = sign_up("ann").with_timeout(2m)
    (large, project) = (add_project(ann), add_project(ann))
    for part in 0..3 {
      upload(ann, large, List.filled_by(10_000, i => row("{part}.{i}", "AOR", "")))
    }

    set_disk_fault(:slow(1s))
    expect ann.delete(large).status() == 204
    _ = tasks.map_index(200, i => {
      if i < 90 {
        for _ in 0..4 { expect ann.delete(add_project(ann)).status() == 204 }
      } else {
        for _ in 0..10 { _ = open_run(ann, project) }
      }
    })

    // Each of the 200 may have begun just before there were 1,000.
    expect stored_rows("matrices.discarded").size <= 1_200
  })
}

test "only the owner's uploads wait for a sweep, and for a minute at most" {
  with_quota(300_000, () => {
    (ann, bo) = (sign_up("ann").with_timeout(2m), sign_up("bo"))
    (project, next, bos) = (add_project(ann), add_project(ann), add_project(bo))
    upload(ann, project, List.filled_by(10_000, i => row("{i}", "AOR", "")))
    start(["MEMBER_QUOTA=200"])

    set_disk_fault(:slow(12s))
    expect ann.delete(project).status() == 204
    (anns, _) = tasks.all(
      () => send_rows(ann, next, four_rows()),
      () => {
        expect send_rows(bo, next, four_rows()).status() == 404
        expect send_rows(ann, "{next}/runs/unknown", four_rows()).status() == 404
        upload(bo, bos, four_rows())
      },
    )

    expect anns.status() == 503 and anns.text_at("error") == "still_deleting"
    expect anns.header("retry-after") == "1"
    set_disk_fault(:ok)
    upload(ann, next, four_rows())
  })
}

test "empty uploads take no room, whatever their idempotency keys" {
  with_quota(200, () => {
    ann = sign_up("ann")
    project = add_project(ann)
    (build, _) = add_key(ann, project)
    before = stored_rows().size
    for i in 0..20 {
      upload(build.with_header("idempotency-key", i.zero_pad(200)), project, [])
    }

    expect stored_rows().size == before
  })
}

type Chore = send(is_part: Bool) | open | finish | drop | new_key | new_project | new_session

fn afresh(client: TestClient) -> TestClient {
  client.with_header("idempotency-key", codec.hex(Random.bytes(100)))
}

test "whatever a member sends, nothing of it is kept once they've deleted their projects" (
  chores: List<Chore>,
  is_full: Bool,
) {
  with_quota(1_000, () => {
    ann = sign_up("ann")
    before = stored_rows().size
    var project = add_project(afresh(ann))
    var (build, key) = add_key(afresh(ann), project), run = open_run(afresh(build), project)
    for chore in chores {
      match chore {
        :send(is_part) =>
          _ = send_rows(afresh(build), if is_part { run } else { project }, part_a())
        :open => run = open_run(afresh(build), project)
        :finish => _ = finish_run(afresh(build), run, 2)
        :drop => _ = afresh(build).delete(run)
        :new_key => {
          expect afresh(ann).delete(key).status() == 204
          (build, key) = add_key(afresh(ann), project)
        }
        :new_project => expect afresh(ann).delete(add_project(afresh(ann))).status() == 204
        :new_session => expect afresh(log_in("ann")).post("/logout", "").status() == 204
      }
    }

    runtime.simulate_memory_shortage(is_full)
    expect afresh(ann).delete(project).status() == 204
    wait(10s)
    expect stored_rows().size == before
  })
}

test "a server with no room left still starts, and counts every byte" {
  with_quota(200, () => {
    ann = sign_up("ann")
    project = add_project(ann)
    upload(ann, project, four_rows())
    if each(false, true) { set_disk_fault(:full) } else { runtime.simulate_memory_shortage(true) }
    start([])
    expect bytes_of(ann) == 160

    set_disk_fault(:ok)
    wait(1m)
    expect is_over_quota(send_rows(ann, project, [row("m5", "AOR", "one too many")]))
    expect ann.delete(project).status() == 204 and bytes_of(ann) == 0
  })
}

test "the server doesn't start unless the quota is a whole number from 1 up" {
  scenarios.run(main.main, autostart: false, () => {
    value = each("abc", "0", "-1", "1.5", "1e3", "200MB", "", "9223372036854775808")
    ended = run_command("MEMBER_QUOTA={value}")
    expect ended.exit_code == 2 and ended.stderr.contains("MEMBER_QUOTA")
  })
}

// The rest of this file checks drawn steps against README.md's words. The model shares no code
// with the server.

// Ann has the projects 0 and 1, and Bo has 2 and 3. Each has one open run.
type Slot = Int where 0 <= it < 4
type Allowance = Int where 1 <= it <= 500
type Name = Int where 0 <= it < 4

type Step =
  | send(Slot, is_part: Bool, List<(Name, [Bool; 4])>)
  | end_run(Slot, is_finished: Bool)
  | replace(Slot)
  | restart(Allowance)

data Listed is Json { id: Text, bytes: Int }
data Listing is Json { projects: List<Listed>, bytes: Int, quota: Int }

// Mutants, operators and tests all use these, so that a name can be counted in each role.
const names: List<Text> = ["a", "é", "a longer name", "b"]

fn drawn_row(mutant: Name, is_killed_by: [Bool; 4]) -> Row {
  var killed_by = List<Text>()
  for test, kills in is_killed_by {
    if kills { killed_by.extend([names[test], names[test]]) }
  }

  Row { mutant: names[mutant], operator: names[mutant / 2], killed_by }
}

// What a project that was sent these rows counts.
fn model_bytes(rows: [Row]) -> Int {
  mutants = Set.of(rows.map(it => (it.mutant, it.operator))).keys()
  tests = Set.of(rows.flat_map(it => it.killed_by)).keys()
  kills = Set.of(rows.flat_map(it => it.killed_by.map(test => (it.mutant, test))))
  mutants.sum(((name, operator)) => 20 + name.size + operator.size)
    + tests.sum(name => 20 + name.size)
    + 4 * kills.size
}

data ModelProject { path: Text, run: Text, rows: List<Row> = [], run_rows: List<Row> = [] }

fn ModelProject.new(owner: TestClient) -> ModelProject {
  path = add_project(owner)
  ModelProject { path, run: open_run(owner, path) }
}

fn ModelProject.bytes(self) -> Int { model_bytes(@rows) + model_bytes(@run_rows) }

fn ModelProject.end_run(edit self, owner: TestClient, is_finished: Bool) {
  mutants = Set.of(@run_rows.map(it => it.mutant)).size
  if is_finished and mutants > 0 {
    expect finish_run(owner, @run, mutants).status() == 200
    @rows = @run_rows
  } else {
    expect owner.delete(@run).status() == 204
  }

  @run = open_run(owner, @path)
  @run_rows = []
}

test "a member is shown what they have stored, and refused just when it would pass the quota" (
  first_quota: Allowance,
  steps: List<Step>,
) {
  set_time_limit(120s)
  with_quota(first_quota, () => {
    members = [sign_up("ann"), sign_up("bo")]
    var projects = List.filled_by(4, slot => ModelProject(members[slot / 2])), quota = first_quota
    for step in steps {
      match step {
        :send(slot, is_part, drawn) => {
          rows = drawn.map(((mutant, is_killed_by)) => drawn_row(mutant, is_killed_by))
          var grown = copy projects[slot]
          if is_part { grown.run_rows.extend(rows) } else { grown.rows.extend(rows) }

          (was, now) = (projects[slot].bytes(), grown.bytes())
          reply = send_rows(members[slot / 2], if is_part { grown.run } else { grown.path }, rows)
          if now > was and now + projects[slot ^ 1].bytes() > quota {
            expect is_over_quota(reply)
          } else {
            expect reply.status() == 200
            projects[slot] = grown
          }
        }
        :end_run(slot, is_finished) => projects[slot].end_run(members[slot / 2], is_finished)
        :replace(slot) => {
          expect members[slot / 2].delete(projects[slot].path).status() == 204
          projects[slot] = ModelProject(members[slot / 2])
        }
        :restart(new_quota) => {
          quota = new_quota
          start(["MEMBER_QUOTA={quota}"])
        }
      }

      for at, member in members {
        own = [2 * at, 2 * at + 1].map(slot => (projects[slot].path, projects[slot].bytes()))
        usage = json.decode<Listing>(member.get("/projects").body)
        expect usage.projects.map(it => ("/projects/{it.id}", it.bytes)).sorted() == own.sorted()
        expect (usage.bytes, usage.quota) == (own.sum(it => it.1), quota)
      }
    }
  })
}
