// Checks that a large project's dominators are found only when their counts are asked for, and only
// once for all tolerances. The server's cache holds 32 MiB here.
import random
import web
import ./support/steps {
  Counts, Row, Subset, add_project_with_rows, confirm, dominators, sign_up, start, stop,
}

// The kill sets have the same size and no two are equal, so each mutant is a dominator.
fn add_dense_project(api: web.Client, name_of: fn(Int) -> Text) -> Url {
  var rng = random.new(1), tests = List.filled_by(100, test => "t{test}"), seen = Set<Text>()
  add_project_with_rows(api, 200_000, i => {
    while not seen.add(tests[..50].sorted().join("")) { rng.shuffle(edit tests) }
    Row { mutant: name_of(i), operator: "op{i % 200}", killed_by: tests[..50] }
  })
}

fn ask_in_a_second(api: web.Client, path: Url) -> Subset {
  asked = Clock.monotonic()
  subset = api.get_json<Subset>(path)
  confirm(Clock.monotonic() - asked < 1s, "the answer takes under a second")
  subset
}

fn check_counts(api: web.Client, project: Url) {
  plain = ask_in_a_second(api, "{project}/subset?tolerance=0.05")
  confirm(plain.operators.size == 1 and plain.dominators is none, "the subset comes alone")

  counts = Counts { total: 200_000, kept: 1_000 }
  shown = api.get_json<Subset>("{project}/subset?tolerance=0.05&show=dominators")
  confirm(shown == Subset { ..plain, dominators: counts }, "the same subset is counted")

  other = ask_in_a_second(api, "{project}/subset?tolerance=0.01&show=dominators")
  confirm(other.dominators == counts, "another tolerance has the same counts")
}

fn java_name(i: Int) -> Text { "src/main/java/app/Parser.java:{i}:AOR" }

fn check_sheets_in_a_full_cache(api: web.Client) {
  for name in ["bo", "cy", "di", "ed"] {
    other = sign_up(name)
    for _ in 0..20 {
      project = add_project_with_rows(other, 3_000, i => Row {
        mutant: java_name(i),
        operator: "AOR",
        killed_by: ["t{i}"],
      })

      _ = dominators(other, project)
    }
  }

  project = add_dense_project(api, java_name)
  for hundredths in [5, 1, 2] {
    path: Url = "{project}/subset?tolerance=0.0{hundredths}&show=dominators"
    shown = if hundredths == 5 { api.get_json<Subset>(path) } else { ask_in_a_second(api, path) }
    confirm(shown.dominators == Counts { total: 200_000, kept: 1_000 }, "the counts are right")
    _ = api.get("{project}/dominators.csv")
  }
}

fn main() {
  server = start(memory: "1G")
  api = sign_up("ann")
  check_counts(api, add_dense_project(api, i => i.zero_pad(6)))

  // These names alone take more than the cache holds.
  check_counts(api, add_dense_project(api, i => i.zero_pad(200)))

  check_sheets_in_a_full_cache(api)
  stop(server)
}
