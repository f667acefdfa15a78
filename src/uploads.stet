// The route that takes a run's kill rows.
import json { Json }
import server/http { Request, Response, SignedIn }
import server/verbs { Verbs }
import ./access
import ./answer_cache
import ./matrices { KillRow, Matrices }
import ./state { database }

pub fn add_routes(edit router: http.Router<Text>) {
  router.with(http.Options { ..access.members_and_keys, max_body: 8 << 20, cpu: 5s }, group => {
    group.write("POST /projects/:id/kills", add_rows)
  })
}

// Other writers wait for an upload, so a larger run has to be sent in parts.
type KillRows = List<KillRow> where it.size <= 10_000, "can have at most 10,000 rows"
data Upload is Json { rows: KillRows }

fn add_rows(caller: SignedIn<Text>, request: Request, id: Str, sent: Upload) -> Response {
  claim before Matrices.add(_, grant, rows) { grant.project == id and rows == sent.rows }

  // It forgets this project's outdated answers, and touches no other's.
  claim if succeeds { answer_cache.forget_outdated(id) called }
  claim before answer_cache.Kept.forget_before(project, _) { project == id }
  claim answer_cache.Kept.keep never called

  response = database.write(request, caller, (state, tx) => {
    grant = access.grant(state, tx.members, caller, id)
    state.matrices.add(grant, sent.rows)
    http.json_of(200, state.matrices.summary(grant))
  })

  answer_cache.forget_outdated(id)
  response
}
