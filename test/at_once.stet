// Checks that uploads and parts which arrive together are each accepted, or told when to try again.
// The server has 1 GiB.
import random
import tasks
import web
import ./support/steps {
  Row, add_project, body_of, confirm, finish_run, list_runs, long_rows, open_run, sign_up, start,
  stop, try_upload, upload,
}

// Sends the rows, which may be put off but not refused.
fn is_accepted(api: web.Client, path: Url, body: Str) -> Bool {
  :response(reply) = try_upload(api, path, body) else panic("there was no reply")
  is_put_off = reply.status == 503 and reply.header("retry-after") is not none
  confirm(reply.status == 200 or is_put_off, "it gets 200, or 503 with Retry-After")
  reply.status == 200
}

fn check_full_runs() {
  var rng = random.new(1), tests = List.filled_by(100, test => "t{test}")
  parts = List.filled_by(20, part => body_of(List.filled_by(10_000, at => {
    rng.shuffle(edit tests)
    Row { mutant: "m{part * 10_000 + at}", operator: "AOR", killed_by: tests[..50] }
  })))

  _ = tasks.map_index(3, member => {
    api = sign_up("builder{member}")
    project = add_project(api)
    run = open_run(api, project)
    accepted = tasks.map_index(20, part => is_accepted(api, run, parts[part]))
    stored = list_runs(api, project)[0].mutants
    confirm(stored == 10_000 * accepted.count(it => it), "just the accepted parts are stored")

    for part, was_accepted in accepted {
      while not was_accepted and not is_accepted(api, run, parts[part]) { _ = tasks.sleep(1s) }
    }

    confirm(finish_run(api, run, 200_000).kills == 10_000_000, "the run is whole")
  })
}

// Sends crowds of small, middling and the largest bodies, as uploads and as parts. One-letter tests
// take the most memory to parse.
fn check_crowds(api: web.Client) {
  project = add_project(api)
  paths: List<Url> = [project, open_run(api, project)]
  for (count, kills) in [(600, 16_000), (200, 200_000), (40, 2_090_000)] {
    body = body_of([Row { mutant: "m", operator: "AOR", killed_by: List.filled(kills, "t") }])
    confirm(is_accepted(api, paths[0], body), "one such body is accepted")
    accepted = tasks.map_index(count, i => is_accepted(api, paths[i % 2], body))
    confirm(accepted.has(true), "the crowd makes progress")
  }
}

fn main() {
  server = start(memory: "1G")
  check_crowds(sign_up("first"))
  check_full_runs()

  // Now stored rows take over half of the memory, so there's less left for a crowd.
  for name in ["ann", "bo"] {
    api = sign_up(name)
    for _ in 0..2 {
      project = add_project(api)
      for _ in 0..18 { upload(api, project, long_rows()) }
    }
  }

  check_crowds(sign_up("second"))
  stop(server)
}
