// Checks that a run as large as a full project replaces one, whole, and holds up nobody else.
import tasks
import web
import ./support/steps {
  Row, Summary, add_project, add_project_with_rows, confirm, dominators, finish_run, full_row, kill,
  list_runs, open_run, sign_up, start, stop, upload,
}

// With a `shift` of 0 the even mutants dominate, and with 1 the odd ones do. The parts go in
// backward, so the run's tests get other numbers than the project's first upload gave them.
fn send_full_run(api: web.Client, project: Url, shift: Int) -> Url {
  run = open_run(api, project)
  for part in reverse 0..20 {
    upload(api, run, List.filled_by(10_000, at => full_row(part * 10_000 + at, shift)))
  }

  run
}

// Returns the shift of the matrix that the project's dominators come from.
fn shift_of(api: web.Client, project: Url) -> Int {
  found = dominators(api, project).dominators.map(it => it.mutant)
  [0, 1].find_where(shift => found == List.filled_by(100_000, i => "m{i * 2 + shift}").sorted())
    else panic("the dominators aren't those of either matrix")
}

// Finishes the run while another member makes small uploads, and returns the project's revision.
fn finish_beside_uploads(ann: web.Client, bo: web.Client, run: Url) -> Int {
  own = add_project(bo)
  (summary, _) = tasks.all(
    () => {
      _ = tasks.sleep(200ms)
      finish_run(ann, run, 200_000)
    },
    () => for i in 0..200 {
      sent = Clock.monotonic()
      upload(bo, own, [Row { mutant: "m{i}", operator: "AOR", killed_by: ["t"] }])
      confirm(Clock.monotonic() - sent < 2s, "another member's upload takes under two seconds")
      _ = tasks.sleep(20ms)
    },
  )

  confirm(summary.mutants == 200_000 and summary.kills == 10_000_000, "the matrix is full")
  summary.revision
}

fn main() {
  var server = start()
  (ann, bo) = (sign_up("ann"), sign_up("bo"))
  project = add_project_with_rows(ann, 200_000, i => full_row(i, 0))
  before = dominators(ann, project)

  confirm(
    finish_beside_uploads(ann, bo, send_full_run(ann, project, 0)) == 20,
    "the same run is known",
  )
  confirm(dominators(ann, project).computed_at == before.computed_at, "its answer stays cached")

  other = send_full_run(ann, project, 1)
  _ = tasks.all(
    () => {
      confirm(finish_beside_uploads(ann, bo, other) == 21, "another run is the next revision")
      confirm(shift_of(ann, project) == 1, "the old dominators are gone")
    },
    () => loop {
      is_finished = ann.get_json<Summary>(project).revision == 21
      shift = shift_of(ann, project)
      confirm(shift == 1 or not is_finished, "no old answer comes after the finish")
      if is_finished { break }
    },
  )

  // Whichever comes first, these checks hold. src/runs.tests tries a crash at each step.
  last = send_full_run(ann, project, 0)
  _ = tasks.all(
    () => _ = finish_run(ann, last, 200_000) catch _ { return },
    () => {
      _ = tasks.sleep(Duration.from_ms(Random.below(300)))
      kill(server)
    },
  )

  server = start()
  open = list_runs(ann, project).map(it => it.kills)
  shift = shift_of(ann, project)
  confirm(shift == 1 and open == [10_000_000] or shift == 0 and open == [], "it's old or new")
  confirm(finish_run(ann, last, 200_000).revision == 22, "the build's retry finishes it once")
  stop(server)
}
