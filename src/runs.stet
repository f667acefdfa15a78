// The routes with which a build puts a whole run in the place of a project's matrix. Its parts
// come in through uploads.stet.
import error
import json { Json }
import server/account
import server/http { Created, Reply, Request, Response, SignedIn }
import server/verbs { Verbs }
import ./access
import ./answer_cache
import ./matrices { Comparison, Expected, Matrices, RunLabel, RunSummary }
import ./state { database }
import ./sweep

pub fn add_routes(edit router: http.Router<Text>) {
  // These have to count rows if the server was too full to keep their counts, and a finish may have
  // to compare two full matrices.
  router.with(http.Options { ..access.members_and_keys, cpu: 10s }, group => {
    group.write("POST /projects/:id/runs", open)
    group.read("GET /projects/:id/runs", list)
    group.write("POST /projects/:id/runs/:run_id/finish", finish)
    group.write("DELETE /projects/:id/runs/:run_id", drop)
  })
}

data Opened is Json { id: Text }

fn open(caller: SignedIn<Text>, request: Request, id: Str) -> Response {
  label = RunLabel.of(account.text_in(request, "label"))
    else fail error.bad_request("a run's label can have up to 200 characters", code: "bad_label")

  sweep.wait_to_open_run(caller, id)
  database.write(request, caller, (state, tx) => {
    grant = access.grant(state, tx.members, caller, id)
    run = tx.new_id()
    state.open_run(grant, run, label, tx.now)
    Created(Opened { id: run }).respond()
  })
}

data RunList is Json { runs: List<RunSummary> }

fn list(caller: SignedIn<Text>, request: Request, id: Str) -> RunList {
  grant = access.grant(database.state(), database.members(), caller, id)
  RunList { runs: database.read(request, state => state.matrices.list_runs(grant)) }
}

fn finish(
  caller: SignedIn<Text>,
  request: Request,
  id: Str,
  run_id: Str,
  expected: Expected,
) -> Response {
  // It frees the room of the replaced matrix's answers, and touches no other project's.
  claim if succeeds { answer_cache.forget_outdated(id) called }
  claim before answer_cache.Kept.forget_before(project, _) { project == id }
  claim answer_cache.Kept.keep never called

  // This only goes round a third time if the matrix or the run changed while they were compared,
  // and their sizes are still the same.
  var comparison: Comparison? = none
  loop {
    if try_to_finish(caller, request, id, run_id, expected, comparison) is some(response) {
      answer_cache.forget_outdated(id)
      return response
    }

    grant = access.grant(database.state(), database.members(), caller, id)
    comparison = database.read(request, state => state.matrices.compare(grant, run_id))
  }
}

// Returns none, and changes nothing, if the run has to be compared with the matrix first.
fn try_to_finish(
  caller: SignedIn<Text>,
  request: Request,
  id: Str,
  run_id: Str,
  expected: Expected,
  comparison: Comparison?,
) -> Response? {
  claim before Matrices.finish(_, grant, run, wanted, _, _) {
    grant.project == id and run == run_id and wanted == expected
  }

  database.write(request, caller, (state, tx) => {
    grant = access.grant(state, tx.members, caller, id)
    tx.allow_when_full()
    if state.matrices.finish(grant, run_id, expected, comparison, tx.now) is :needs_comparison {
      tx.rollback()  // so that this request may write again
      fail error.conflict(code: "needs_comparison")
    }

    http.json_of(200, state.matrices.summary(grant))
  }) catch error.Error { code: "needs_comparison", .. } {
    return none
  }
}

fn drop(caller: SignedIn<Text>, request: Request, id: Str, run_id: Str) -> Response {
  database.write(request, caller, (state, tx) => {
    grant = access.grant(state, tx.members, caller, id)
    tx.allow_when_full()
    state.matrices.drop_run(grant, run_id, tx.now)
    http.empty(204)
  })
}
