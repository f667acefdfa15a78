// Sends generated uploads to two projects, and after each one checks both projects' answers against
// the spec's words. The model shares no code with the server.
import json { Json }
import server/scenarios { TestClient }
import ./client { Row, add_project, sign_up, upload }
import ./main

type MutantNumber = Int where 0 <= it < 8
data Result { mutant: MutantNumber, is_killed_by: [Bool; 4] }
data Run { is_for_first: Bool, results: List<Result> }

const operators: List<Text> = ["AOR", "LCR", "ROR", "SDL"]

// The operators have three, two, two and one of the eight mutants.
fn Result.row(self) -> Row {
  var killed_by = List<Text>()
  for test, kills in @is_killed_by {
    if kills { killed_by.push("t{test}") }
  }

  Row { mutant: "m{@mutant}", operator: operators[[0, 0, 0, 1, 1, 2, 2, 3][@mutant]], killed_by }
}

data ModelMutant { operator: Text, killers: Set<Text> = Set() }
data Model { mutants: Map<Text, ModelMutant> = Map() }

data Named is Json { mutant: Text, operator: Text, kills: Int }

fn Model.check_dominators(self, client: TestClient, project: Str) {
  reported = json.decode<List<Named>>(client.get("{project}/dominators").json_at("dominators"))
  for named in reported {
    killers = @mutants[named.mutant].killers
    expect named.operator == @mutants[named.mutant].operator
    expect named.kills == killers.size and named.kills > 0
    expect reported.count(other => killers.has_all(@mutants[other.mutant].killers)) == 1
    expect @mutants.all((name, mutant) => mutant.killers != killers or name >= named.mutant)
  }

  expect reported.map(named => named.mutant).is_sorted()
  lines = reported.map(named => "{named.mutant},{named.operator}\r\n").join("")
  expect client.get("{project}/dominators.csv").body == "\u{feff}mutant,operator\r\n{lines}"

  for _, mutant in @mutants {
    if mutant.killers.is_empty() { continue }
    expect reported.any(named => mutant.killers.has_all(@mutants[named.mutant].killers))
  }
}

fn Model.predicts(self, chosen: [Text], percent: Int) -> Bool {
  everyone = @mutants.values()
  part = everyone.filter(mutant => chosen.has(mutant.operator))
  killed = part.count(mutant => not mutant.killers.is_empty())
  all_killed = everyone.count(mutant => not mutant.killers.is_empty())
  distance = (killed * everyone.size - all_killed * part.size).abs()
  not part.is_empty() and distance * 100 <= percent * part.size * everyone.size
}

fn Model.check_subset(self, client: TestClient, project: Str, percent: Int) {
  reply = client.get("{project}/subset?tolerance=0.{percent.zero_pad(2)}")
  if @mutants.is_empty() {
    expect reply.status() == 409
    return
  }

  chosen = json.decode<List<Text>>(reply.json_at("operators"))
  expect @predicts(chosen, percent)
  for mask in 0..(1 << operators.size) {
    var other = List<Text>()
    for at, operator in operators {
      if (mask >> at) % 2 == 1 { other.push(operator) }
    }

    expect other.size >= chosen.size or not @predicts(other, percent)
  }
}

test "every answer fits the rows that have been stored" (runs: List<Run>) with scenarios {
  set_time_limit(120s)
  scenarios.run(main.main, () => {
    ann = sign_up("ann")
    projects = [add_project(ann), add_project(ann)]
    var models = [Model {}, Model {}]
    for run in runs {
      target = if run.is_for_first { 0 } else { 1 }
      rows = run.results.map(result => result.row())
      upload(ann, projects[target], rows)
      for row in rows {
        edit mutant =
          models[target].mutants.get_or_insert(row.mutant, ModelMutant { operator: row.operator })
        mutant.killers.extend(row.killed_by)
      }

      for at, model in models {
        model.check_dominators(ann, projects[at])
        for percent in [0, 10] { model.check_subset(ann, projects[at], percent) }
      }
    }
  })
}
