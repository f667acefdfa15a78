// The routes that answer questions about a project's matrix.
import json { Json }
import server/http { Request, SignedIn }
import server/verbs { Verbs }
import ./access
import ./reports { Dominator }
import ./state { database }

pub fn add_routes(edit router: http.Router<Text>) {
  router.with(http.Options { ..access.members_and_keys, slow: :finish }, group => {
    group.read("GET /projects/:id/dominators", show_dominators)
  })
}

data DominatorsReply is Json { dominators: List<Dominator> }

fn show_dominators(caller: SignedIn<Text>, request: Request, id: Str) -> DominatorsReply {
  grant = access.grant(database.state(), database.members(), caller, id)
  database.read(request, state => {
    DominatorsReply { dominators: reports.dominators_of(state.matrices, grant) }
  })
}
