// Sends generated uploads and runs to two projects, and after each step checks both projects'
// answers against the spec's words. The model shares no code with the server.
import json { Json }
import server/scenarios { TestClient, kill, start }
import ./client { Row, add_project, finish_run, open_run, send_rows, sign_up, upload }
import ./main

type MutantNumber = Int where 0 <= it < 8
data Result { mutant: MutantNumber, is_killed_by: [Bool; 4] }
data Upload { is_for_first: Bool, results: List<Result> }

const operators: List<Text> = ["AOR", "LCR", "ROR", "SDL"]

// The operators have three, two, two and one of the eight mutants.
fn Result.row(self) -> Row {
  var killed_by = List<Text>()
  for test, kills in @is_killed_by {
    if kills { killed_by.push("t{test}") }
  }

  Row { mutant: "m{@mutant}", operator: operators[[0, 0, 0, 1, 1, 2, 2, 3][@mutant]], killed_by }
}

data ModelMutant { operator: Text, killers: Set<Text> = Set() }
data Model { mutants: Map<Text, ModelMutant> = Map() }

fn Model.add(edit self, rows: [Row]) {
  for row in rows {
    edit mutant = @mutants.get_or_insert(row.mutant, ModelMutant { operator: row.operator })
    mutant.killers.extend(row.killed_by)
  }
}

data Named is Json { mutant: Text, operator: Text, kills: Int }

fn Model.check_dominators(self, client: TestClient, project: Str) {
  reported = json.decode<List<Named>>(client.get("{project}/dominators").json_at("dominators"))
  for named in reported {
    killers = @mutants[named.mutant].killers
    expect named.operator == @mutants[named.mutant].operator
    expect named.kills == killers.size and named.kills > 0
    expect reported.count(other => killers.has_all(@mutants[other.mutant].killers)) == 1
    expect @mutants.all((name, mutant) => mutant.killers != killers or name >= named.mutant)
  }

  expect reported.map(named => named.mutant).is_sorted()
  lines = reported.map(named => "{named.mutant},{named.operator}\r\n").join("")
  expect client.get("{project}/dominators.csv").body == "\u{feff}mutant,operator\r\n{lines}"

  for _, mutant in @mutants {
    if mutant.killers.is_empty() { continue }
    expect reported.any(named => mutant.killers.has_all(@mutants[named.mutant].killers))
  }
}

fn Model.predicts(self, chosen: [Text], percent: Int) -> Bool {
  everyone = @mutants.values()
  part = everyone.filter(mutant => chosen.has(mutant.operator))
  killed = part.count(mutant => not mutant.killers.is_empty())
  all_killed = everyone.count(mutant => not mutant.killers.is_empty())
  distance = (killed * everyone.size - all_killed * part.size).abs()
  not part.is_empty() and distance * 100 <= percent * part.size * everyone.size
}

// A dominator's kill set is one that isn't empty, and has no other killed mutant's inside it.
fn Model.counts_json(self, chosen: [Text]) -> Text {
  killed = @mutants.values().filter(mutant => not mutant.killers.is_empty())
  var minimal = List<Set<Text>>()
  for mutant in killed {
    inside = killed.filter(other => mutant.killers.has_all(other.killers))
    if inside.all(other => other.killers == mutant.killers) { minimal.push_unique(mutant.killers) }
  }

  kept = minimal.count(set => killed.any(it => chosen.has(it.operator) and it.killers == set))
  json.object().put("total", minimal.size).put("kept", kept).finish()
}

fn Model.check_subset(self, client: TestClient, project: Str, percent: Int) {
  path = "{project}/subset?tolerance=0.{percent.zero_pad(2)}"
  (counted, reply) = (client.get("{path}&show=dominators"), client.get(path))
  if @mutants.is_empty() {
    expect reply.status() == 409 and counted.status() == 409
    return
  }

  chosen = json.decode<List<Text>>(reply.json_at("operators"))
  expect counted.body == "{reply.body.trim_suffix("}")},\"dominators\":{@counts_json(chosen)}}"
  expect @predicts(chosen, percent)
  for mask in 0..(1 << operators.size) {
    var other = List<Text>()
    for at, operator in operators {
      if (mask >> at) % 2 == 1 { other.push(operator) }
    }

    expect other.size >= chosen.size or not @predicts(other, percent)
  }
}

test "every answer fits the rows that have been stored" (uploads: List<Upload>) with scenarios {
  set_time_limit(120s)
  scenarios.run(main.main, () => {
    ann = sign_up("ann")
    projects = [add_project(ann), add_project(ann)]
    var models = [Model {}, Model {}]
    for sent in uploads {
      target = if sent.is_for_first { 0 } else { 1 }
      rows = sent.results.map(result => result.row())
      upload(ann, projects[target], rows)
      models[target].add(rows)

      for at, model in models {
        model.check_dominators(ann, projects[at])
        for percent in [0, 10] { model.check_subset(ann, projects[at], percent) }
      }
    }
  })
}

// A step picks a run by how many have been opened since, so it may be one that has ended.
type Age = Int where 0 <= it < 7

type Step =
  | send(List<Result>)
  | open(List<Result>)
  | open_copy
  | send_part(Age, List<Result>)
  | finish(Age, is_complete: Bool)
  | drop(Age)
  | crash

data ModelRun { path: Text, rows: Model = Model {}, is_open: Bool = true }

data ModelProject {
  path: Text,
  matrix: Model = Model {},
  revision: Int = 0,
  runs: List<ModelRun> = [],
  last_finished: Text = "",
}

data Sizes is Json { mutants: Int, operators: Int, tests: Int, kills: Int }

fn Model.sizes(self) -> Sizes {
  mutants = @mutants.values()
  Sizes {
    mutants: mutants.size,
    operators: Set.of(mutants.map(it => it.operator)).size,
    tests: Set.of(mutants.flat_map(it => it.killers.keys())).size,
    kills: mutants.sum(it => it.killers.size),
  }
}

fn ModelProject.set_matrix(edit self, take matrix: Model) {
  if matrix != @matrix { @revision += 1 }
  @matrix = matrix
}

fn ModelProject.open(edit self, client: TestClient, rows: [Row]) {
  if @runs.count(run => run.is_open) == 5 {
    @runs[@runs.find_where(run => run.is_open) else panic("five are")].is_open = false
  }

  @runs.push(ModelRun { path: open_run(client, @path) })
  @send_part(client, @runs.size - 1, rows)
}

fn ModelProject.send_part(edit self, client: TestClient, at: Int, rows: [Row]) {
  edit run = @runs[at]
  expect send_rows(client, run.path, rows).status() == if run.is_open { 200 } else { 404 }
  if run.is_open { run.rows.add(rows) }
}

fn ModelProject.finish(edit self, client: TestClient, at: Int, is_complete: Bool) {
  run = copy @runs[at]
  mutants = max(run.rows.mutants.size + if is_complete { 0 } else { 1 }, 1)
  status = finish_run(client, run.path, mutants).status()
  if not run.is_open {
    expect status == if run.path == @last_finished { 200 } else { 404 }
  } else if mutants != run.rows.mutants.size {
    expect status == 409
  } else {
    expect status == 200
    @set_matrix(run.rows)
    @last_finished = run.path
    for earlier in 0..=at { @runs[earlier].is_open = false }
  }
}

fn ModelProject.take_step(edit self, client: TestClient, step: Step) {
  newest = @runs.size - 1
  match step {
    :send(results) => {
      rows = results.map(result => result.row())
      upload(client, @path, rows)
      var matrix = copy @matrix
      matrix.add(rows)
      @set_matrix(matrix)
    }
    :open(results) => @open(client, results.map(result => result.row()))
    :open_copy => {
      rows = @matrix.mutants.map((mutant, it) => {
        Row { mutant, operator: it.operator, killed_by: it.killers.keys() }
      })

      @open(client, rows.reversed())
    }
    :send_part(age, results) => {
      @send_part(client, newest - age % @runs.size, results.map(result => result.row()))
    }
    :finish(age, is_complete) => @finish(client, newest - age % @runs.size, is_complete)
    :drop(age) => {
      edit run = @runs[newest - age % @runs.size]
      expect client.delete(run.path).status() == if run.is_open { 204 } else { 404 }
      run.is_open = false
    }
    :crash => {
      kill()
      start([])
    }
  }
}

fn ModelProject.check(self, client: TestClient) {
  summary = client.get(@path)
  expect summary.int_at("revision") == @revision
  expect json.decode<Sizes>(summary.body) == @matrix.sizes()
  @matrix.check_dominators(client, @path)
  @matrix.check_subset(client, @path, 10)

  (list, open) = (client.get("{@path}/runs"), @runs.filter(run => run.is_open))
  expect json.decode<List<Sizes>>(list.json_at("runs")) == open.map(run => run.rows.sizes())
  for at, run in open {
    expect run.path == "{@path}/runs/{list.text_at("runs.{at}.id")}"
  }
}

test "a matrix is its last finished run, with what has been uploaded since" (
  steps: List<(Bool, Step)>,
) with scenarios {
  set_time_limit(120s)
  scenarios.run(main.main, () => {
    ann = sign_up("ann")
    var projects = List.filled_by(2, _ => ModelProject { path: add_project(ann) })
    for edit project in projects { project.open(ann, [client.row("m0", "AOR", "t0")]) }
    for (is_for_first, step) in steps {
      projects[if is_for_first { 0 } else { 1 }].take_step(ann, step)
      for project in projects { project.check(ann) }
    }
  })
}
