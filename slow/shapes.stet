// Checks that a project at the limit on kills gets its dominators in half of a request's
// time limit, whatever its shape. README.md says how to run this.
import random
import web
import /test/support/steps {
  Row, UploadSize, add_project_with_rows, confirm, delete, dominators, sign_up, start, stop,
}

// The mutants are split into `groups` that share no test. Each is killed by `kills` of its group's
// tests, and not by the `spare` others. The tests' numbers are multiples of `stride`.
data Shape { kills: Size, spare: Size, groups: Size, stride: Size }

fn shapes() -> List<Shape> {
  var all = List<Shape>()
  for kills in [50, 128, 1_000] {
    for spare in [4, kills, 20 * kills] {
      for (groups, stride) in [(1, 1), (1, 64), (8, 8), (60, 1), (70, 1)] {
        is_within_limit = (kills + spare) * groups * stride <= 100_000
        if is_within_limit { all.push(Shape { kills, spare, groups, stride }) }
      }
    }
  }

  all
}

// The first mutant is killed by every test, which numbers them. The others' kill sets have the same
// size and no two are equal, so each of those is a dominator.
fn check(api: web.Client, shape: Shape) {
  Shape { kills, spare, groups, stride } = shape
  var rng = random.new(1), pool = List.filled_by(kills + spare, at => at)
  var seen = Set<(Int, List<Int>)>()
  count = 9_900_000 / kills
  project = add_project_with_rows(
    api,
    count + 1,
    per_upload: UploadSize(min(500_000 / kills, 10_000)),
    i => {
      group = i % groups
      loop {
        for at in 0..kills { pool.swap(at, at + rng.below(pool.size - at)) }
        if seen.add((group, pool[..kills].sorted())) { break }
      }

      tests = if i == 0 {
        List.filled_by(pool.size * groups * stride, test => test)
      } else {
        pool[..kills].map(test => (test * groups + group) * stride)
      }

      Row { mutant: "m{i}", operator: "AOR", killed_by: tests.map(test => "{test}") }
    },
  )

  asked = Clock.monotonic()
  found = dominators(api, project)
  took = Clock.monotonic() - asked
  Console.print("{shape}: {took}")
  confirm(found.dominators.size == count, "every mutant but the first dominates")
  confirm(took < 1m, "the answer takes under a minute")
  delete(api, project)
}

fn main() {
  server = start()
  api = sign_up("ann")
  for shape in shapes() { check(api, shape) }
  stop(server)
}
