// The routes with which a build puts a whole run in the place of a project's matrix. Its parts
// come in through uploads.stet.
import error
import json { Json }
import server/account
import server/http { Created, Reply, Request, Response, SignedIn }
import server/verbs { Verbs }
import ./access
import ./answer_cache
import ./matrices { Expected, RunLabel, RunSummary }
import ./state { database }

pub fn add_routes(edit router: http.Router<Text>) {
  // These have to count rows if the server was too full to keep their counts.
  router.with(http.Options { ..access.members_and_keys, cpu: 10s }, group => {
    group.write("POST /projects/:id/runs", open)
    group.read("GET /projects/:id/runs", list)
    group.write("POST /projects/:id/runs/:run_id/finish", finish)
    group.write("DELETE /projects/:id/runs/:run_id", drop)
  })
}

data Opened is Json { id: Text }

fn open(caller: SignedIn<Text>, request: Request, id: Str) -> Response {
  label = RunLabel.of(account.text_in(request, "label"))
    else fail error.bad_request("a run's label can have up to 200 characters", code: "bad_label")

  database.write(request, caller, (state, tx) => {
    grant = access.grant(state, tx.members, caller, id)
    run = tx.new_id()
    state.open_run(grant, run, label, tx.now)
    Created(Opened { id: run }).respond()
  })
}

data RunList is Json { runs: List<RunSummary> }

fn list(caller: SignedIn<Text>, request: Request, id: Str) -> RunList {
  grant = access.grant(database.state(), database.members(), caller, id)
  RunList { runs: database.read(request, state => state.matrices.list_runs(grant)) }
}

fn finish(
  caller: SignedIn<Text>,
  request: Request,
  id: Str,
  run_id: Str,
  expected: Expected,
) -> Response {
  response = database.write(request, caller, (state, tx) => {
    grant = access.grant(state, tx.members, caller, id)
    tx.allow_when_full()
    state.matrices.finish(grant, run_id, expected, tx.now)
    http.json_of(200, state.matrices.summary(grant))
  })

  answer_cache.forget_outdated(id)
  response
}

fn drop(caller: SignedIn<Text>, request: Request, id: Str, run_id: Str) -> Response {
  database.write(request, caller, (state, tx) => {
    grant = access.grant(state, tx.members, caller, id)
    tx.allow_when_full()
    state.matrices.drop_run(grant, run_id, tx.now)
    http.empty(204)
  })
}
