// The routes that take kill rows, for a project's matrix or for one of its open runs.
import json { Json }
import server/http { Body, Later, Request, Response, SignedIn }
import server/saved_state
import server/verbs { Verbs }
import ./access
import ./answer_cache
import ./intake
import ./matrices { KillRow, Matrices, Summary }
import ./quota
import ./state { database, State }
import ./sweep

pub fn add_routes(edit router: http.Router<Text>) {
  router.with(http.Options { ..access.members_and_keys, max_body: 8 << 20, cpu: 5s }, group => {
    group.write("POST /projects/:id/kills", add_rows)
    group.write("POST /projects/:id/runs/:run_id/kills", add_part)
  })
}

// Other writers wait for an upload, so more rows have to be sent in several.
type KillRows = List<KillRow> where it.size <= 10_000, "can have at most 10,000 rows"
data Upload is Json { rows: KillRows }

fn add_rows(
  caller: SignedIn<Text>,
  request: Request,
  id: Str,
  body: Body,
  upload: Later<Upload>,
) -> Response {
  claim if succeeds {
    last receive(caller, _, id, none, _, upload) returned response and identical(response, result)
  }

  // It forgets this project's outdated answers, and touches no other's.
  claim if succeeds { answer_cache.forget_outdated(id) called }
  claim before answer_cache.Kept.forget_before(project, _) { project == id }
  claim answer_cache.Kept.keep never called

  response = receive(caller, request, id, none, body.bytes.size, upload)
  answer_cache.forget_outdated(id)
  response
}

fn add_part(
  caller: SignedIn<Text>,
  request: Request,
  id: Str,
  run_id: Str,
  body: Body,
  upload: Later<Upload>,
) -> Response {
  claim if succeeds {
    last receive(caller, _, id, run_id, _, upload) returned response and identical(response, result)
  }

  claim never uses answer_cache.Kept

  receive(caller, request, id, run_id, body.bytes.size, upload)
}

// Saves the upload once there's room to. `size` is its body's.
fn receive(
  caller: SignedIn<Text>,
  request: Request,
  id: Str,
  run: Str?,
  size: Size,
  upload: Later<Upload>,
) -> Response {
  claim if succeeds { save(caller, _, id, run, upload) returned result }

  sweep.wait_to_add_rows(caller, id, run)
  intake.with_room(size, () => save(caller, request, id, run, upload))
}

// Adds the rows to the run, or with none, to the project's matrix.
fn save(
  caller: SignedIn<Text>,
  request: Request,
  id: Str,
  run: Str?,
  upload: Later<Upload>,
) -> Response {
  claim before Matrices.add(_, grant, target, rows) {
    grant.project == id
      and target == run
      and any Later<Upload>.read(_) returned parsed { rows == parsed.rows }
  }

  claim if succeeds {
    last saved_state.Database<State>.write(_, _, _, _) returned response
      and identical(response, result)
  }

  sent = upload.read()
  limit = quota.limit()
  database.write(request, caller, (state, tx) => {
    // An upload is only acknowledged if the change has all of its mutants and kills.
    claim if succeeds and (old state).is_valid() {
      every row in sent.rows {
        matrix = run else state.matrices.matrix_of(id)
        state.matrices.operator_of(matrix, row.mutant) == row.operator
          and every test in row.killed_by { state.matrices.kills(matrix, test, row.mutant) }
      }
    }

    // It takes nobody over the quota, or further over.
    claim if succeeds and (old state).is_valid() {
      every member: Text {
        quota.stored_by(state, member) <= max(limit, quota.stored_by(old state, member))
      }
    }

    grant = access.grant(state, tx.members, caller, id)
    before = copy state
    summary = state.matrices.add(grant, run, sent.rows)
    proof matrices.same_looks_same_bytes(before.matrices, state.matrices)
    quota.check(before, state, id, limit)
    if run is none { http.json_of(200, summary) } else { http.json_of(200, sizes(summary)) }
  })
}

// An open run has no revision to show.
data Sizes is Json { mutants: Int, operators: Int, tests: Int, kills: Int }

fn sizes(summary: Summary) -> Sizes {
  Summary { mutants, operators, tests, kills, revision: _ } = summary
  Sizes { mutants, operators, tests, kills }
}
