// The routes that answer questions about a project's matrix.
import error
import json { Json }
import server/http { Request, SignedIn }
import server/verbs { Verbs }
import ./access
import ./reports { Dominator, Suggestion }
import ./selection { Tolerance }
import ./state { database }

pub fn add_routes(edit router: http.Router<Text>) {
  router.with(http.Options { ..access.members_and_keys, slow: :finish }, group => {
    group.read("GET /projects/:id/dominators", show_dominators)
    group.read("GET /projects/:id/subset", show_subset)
  })
}

data DominatorsReply is Json { dominators: List<Dominator> }

fn show_dominators(caller: SignedIn<Text>, request: Request, id: Str) -> DominatorsReply {
  grant = access.grant(database.state(), database.members(), caller, id)
  database.read(request, state => {
    DominatorsReply { dominators: reports.dominators_of(state.matrices, grant) }
  })
}

data Wanted is http.Query { tolerance: Tolerance }

fn show_subset(caller: SignedIn<Text>, request: Request, id: Str, wanted: Wanted) -> Suggestion {
  grant = access.grant(database.state(), database.members(), caller, id)
  match database.read(request, state => reports.advise(state.matrices, grant, wanted.tolerance)) {
    :suggestion(suggestion) => suggestion
    :no_mutants => fail error.conflict("the project has no mutants yet", code: "no_mutants")
    :too_hard => fail error.new(
      422,
      "the smallest subset takes too long to find, so try a larger tolerance",
      code: "too_hard",
    )
  }
}
