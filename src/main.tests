// These tests run the real server on a simulated network, disk and clock, and cover all its routes.
import server/access_test { Customer }
import server/request_search
import server/scenarios { anonymous, day, kill, start, wait }
import server/two_worlds
import ./client {
  add_key, add_project, finish_run, four_rows, log_in, open_run, row, send_rows, sign_up, upload,
}

fn with_server(scenario: fn()) { scenarios.run(main, scenario) }

test "a request that repeats an idempotency key runs again, and survives a crash" with scenarios {
  with_server(() => {
    ann = sign_up("ann").with_header("idempotency-key", "k")
    project = add_project(ann)
    expect add_project(ann) != project
    for _ in 0..2 {
      expect send_rows(ann, project, four_rows()).body
        == `{"revision":1,"mutants":4,"operators":3,"tests":2,"kills":3}`
    }

    kill()
    start([])
    expect ann.get("/projects").int_at("projects.size") == 2
  })
}

// The next three tests find each route by themselves. If one of them can't make a request work,
// send that route one here.
fn set_up_customer(name: Str) -> Customer {
  (owner, spare) = (sign_up(name), log_in(name))
  project = add_project(owner, name)
  upload(owner, project, [row("{name} 1", "{name} op", "{name}"), row("{name} 2", "AOR", "")])
  (build, _) = add_key(owner, project)
  finished = open_run(build, project, "{name} run")
  upload(build, finished, [row("{name} 1", "{name} op", "{name}"), row("{name} 2", "ROR", "")])
  expect finish_run(build, finished, 2).status() == 200
  upload(build, open_run(build, project, "{name} run"), [row("{name} 3", "AOR", "{name}")])
  (spare_build, spare_key) = add_key(owner, project)
  Customer {
    people: [owner, build],
    refused: [(build, "/projects/:id/keys/*"), (build, "DELETE /projects/:id")],
    leavers: [
      (spare, spare.new_request("POST", "/logout", "")),
      (spare_build, owner.new_request("DELETE", spare_key, "")),
    ],
  }
}

test "each route keeps customers apart" with scenarios {
  set_time_limit(5m)
  access_test.run(with_server, set_up_customer)
}

// This fails if a generated request breaks a rule in state.stet, causes a panic or gets a 500.
test "no sequence of requests breaks a rule" (seed: request_search.Seed) with scenarios {
  request_search.run(with_server, seed, set_up_customer)
}

test "nobody else can tell that Ann has another project" with scenarios {
  two_worlds.run(with_server, worlds => {
    (ann, bo) = (set_up_customer("ann").people[0], set_up_customer("bo").people[0])
    _ = worlds.secretly(
      owner: ann,
      outsiders: [bo, anonymous()],
      () => ann.post("/projects", `{"name":"secret"}`),
    )
  })
}

test "nobody else can tell what Ann uploads, or what she asks" with scenarios {
  two_worlds.run(with_server, worlds => {
    (ann, bo) = (set_up_customer("ann").people[0], set_up_customer("bo"))
    project = add_project(ann)
    _ = worlds.secretly(owner: ann, outsiders: bo.people + [anonymous()], () => {
      // Bo has a mutant and a test with these names too.
      upload(ann, project, [row("bo 1", "secret op", "secret bo"), row("secret", "AOR", "")])
      run = open_run(ann, project, "secret run")
      upload(ann, run, [row("bo 1", "secret op", "secret bo"), row("secret", "ROR", "")])
      _ = finish_run(ann, run, 2)
      _ = ann.get("{project}/subset?tolerance=0")
      _ = ann.get("{project}/subset?tolerance=0&show=dominators")
      ann.get("{project}/dominators")
    })

    own = bo.people[0].get("/projects").text_at("projects.0.id")
    for query in ["tolerance=0", "tolerance=0&show=dominators"] {
      worlds.also_get(["{project}/subset?{query}", "/projects/{own}/subset?{query}"])
    }
  })
}

test "an old session needs the password to delete the account" with scenarios {
  with_server(() => {
    ann = sign_up("ann")
    wait(day)
    expect ann.delete("/me").status() == 403
    expect ann.call("DELETE", "/me", `{"password":"ann password"}`).status() == 204
  })
}
