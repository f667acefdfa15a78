// The routes that answer questions about a project's matrix.
import csv
import error
import json { Json }
import server/http { Request, Response, SignedIn }
import server/sheets
import server/verbs { Verbs }
import ./access
import ./answer_cache
import ./reports { Dominator, Scored }
import ./selection { Tolerance }

pub fn add_routes(edit router: http.Router<Text>) {
  // The limits are for a full project whose mutants all dominate and have the longest names.
  options = http.Options { ..access.members_and_keys, slow: :finish, memory: 1 << 30, cpu: 5s }
  router.with(options, group => {
    group.read("GET /projects/:id/dominators", show_dominators)
    group.read("GET /projects/:id/dominators.csv", download_dominators)
    group.read("GET /projects/:id/subset", show_subset)
  })
}

data DominatorsReply is Json { revision: Int, computed_at: Moment, dominators: List<Dominator> }

fn show_dominators(caller: SignedIn<Text>, request: Request, id: Str) -> DominatorsReply {
  claim if succeeds {
    last answer_cache.ask(caller, _, id, :dominators) returned found
      and result.revision == found.revision
      and result.dominators == found.dominators()
  }

  found = answer_cache.ask(caller, request, id, :dominators)
  DominatorsReply {
    revision: found.revision,
    computed_at: found.computed_at,
    dominators: found.dominators(),
  }
}

// Names come from builds, so in the safe sheet any part of one that a spreadsheet could run as a
// formula gets a ' before it. A build wouldn't know such a name, and needs the exact sheet.
type Names = safe | exact
data SheetQuery is http.Query { names: Names = :safe }

fn download_dominators(
  caller: SignedIn<Text>,
  request: Request,
  id: Str,
  query: SheetQuery,
) -> Response {
  found = answer_cache.ask(caller, request, id, :dominators)
  var sheet = match query.names {
    :safe => csv.Writer.for_people(',')
    :exact => csv.Writer.for_programs(',')
  }

  sheet.write_row(["mutant", "operator"])
  for dominator in found.dominators() { sheet.write_row([dominator.mutant, dominator.operator]) }
  sheets.download("dominators.csv", sheet)
}

data Wanted is http.Query { tolerance: Tolerance }

data SubsetReply is Json {
  revision: Int,
  computed_at: Moment,
  operators: List<Text>,
  predicted: Scored,
  full: Scored,
}

fn show_subset(caller: SignedIn<Text>, request: Request, id: Str, wanted: Wanted) -> SubsetReply {
  claim if succeeds {
    last answer_cache.ask(caller, _, id, :subset(wanted.tolerance)) returned found
      and result.revision == found.revision
      and found.advice() is :suggestion(it)
      and result.operators == it.operators
      and result.predicted == it.predicted
      and result.full == it.full
  }

  found = answer_cache.ask(caller, request, id, :subset(wanted.tolerance))
  match found.advice() {
    :suggestion(suggestion) => SubsetReply {
      revision: found.revision,
      computed_at: found.computed_at,
      operators: suggestion.operators,
      predicted: suggestion.predicted,
      full: suggestion.full,
    }
    :no_mutants => fail error.conflict("the project has no mutants yet", code: "no_mutants")
    :too_hard => fail error.new(
      422,
      "the smallest subset takes too long to find, so try a larger tolerance",
      code: "too_hard",
    )
  }
}
