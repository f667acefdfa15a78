// The routes that answer questions about a project's matrix.
import csv
import error
import json { Json }
import server/http { Request, Response, SignedIn }
import server/sheets
import server/verbs { Verbs }
import ./access
import ./answer_cache
import ./reports { Answer, Dominator, DominatorCounts, Scored }
import ./selection { Tolerance }

pub fn add_routes(edit router: http.Router<Text>) {
  // The limits are for a full project whose mutants all dominate and have the longest names.
  options = http.Options { ..access.members_and_keys, slow: :finish, memory: 1 << 30, cpu: 5s }
  router.with(options, group => {
    group.read("GET /projects/:id/dominators", show_dominators)
    group.read("GET /projects/:id/dominators.csv", download_dominators)
    group.read("GET /projects/:id/subset", show_subset)
  })
}

data DominatorsReply is Json { revision: Int, computed_at: Moment, dominators: List<Dominator> }

fn show_dominators(caller: SignedIn<Text>, request: Request, id: Str) -> DominatorsReply {
  claim if succeeds {
    last answer_cache.ask(caller, _, id, :dominators) returned found
      and result.revision == found.revision
      and result.dominators == found.dominators()
  }

  found = answer_cache.ask(caller, request, id, :dominators)
  DominatorsReply {
    revision: found.revision,
    computed_at: found.computed_at,
    dominators: found.dominators(),
  }
}

// Names come from builds, so in the safe sheet any part of one that a spreadsheet could run as a
// formula gets a ' before it. A build wouldn't know such a name, and needs the exact sheet.
type Names = safe | exact
data SheetQuery is http.Query { names: Names = :safe }

fn download_dominators(
  caller: SignedIn<Text>,
  request: Request,
  id: Str,
  query: SheetQuery,
) -> Response {
  claim if succeeds {
    last sheets.download(_, _) returned response and identical(response, result)
  }

  claim before sheets.download(_, sheet) {
    last answer_cache.ask(caller, _, id, :dominators) returned found
      and is_sheet(sheet, found.dominators(), query.names)
  }

  found = answer_cache.ask(caller, request, id, :dominators)
  sheets.download("dominators.csv", sheet_of(found.dominators(), query.names))
}

spec fn table_of(dominators: [Dominator]) -> [List<Text>] {
  [["mutant", "operator"]] + dominators.map(it => [it.mutant, it.operator])
}

// A CSV reader finds the dominators in it, with no marks if it's exact. If it's safe, the library
// promises that nothing in it is a formula.
spec fn is_sheet(sheet: csv.Writer, dominators: [Dominator], names: Names) -> Bool {
  csv.is_written_table(sheet.pending_text(), table_of(dominators), ',', names is :safe)
    and sheet.is_for_spreadsheet() == (names is :safe)
}

fn sheet_of(dominators: [Dominator], names: Names) -> csv.Writer {
  claim is_sheet(result, dominators, names)

  spec table = table_of(dominators)
  var sheet = match names {
    :safe => csv.Writer.for_people(',')
    :exact => csv.Writer.for_programs(',')
  }

  sheet.write_row(["mutant", "operator"])
  proof csv.written_table_grows(sheet.pending_text(), "", table, 0, sheet)
  for done, dominator in dominators {
    // The sheet has the heading and the dominators so far.
    invariant csv.is_written_table(sheet.pending_text(), table[..done + 1], ',', names is :safe)

    spec before = sheet.pending_text()
    sheet.write_row([dominator.mutant, dominator.operator])
    proof csv.written_table_grows(sheet.pending_text(), before, table, done + 1, sheet)
  }

  sheet
}

type Show = | dominators

data Wanted { tolerance: Tolerance, show: Show? }
Wanted is http.Query { null_is_none = false }  // So an empty `show` gets 400.

data SubsetReply is Json {
  revision: Int,
  computed_at: Moment,
  operators: List<Text>,
  predicted: Scored,
  full: Scored,
  dominators: DominatorCounts?,
}

spec fn SubsetReply.has_subset(self, found: Answer) -> Bool {
  found.question is :subset(_)
    and found.advice() is :suggestion(it)
    and @revision == found.revision
    and @computed_at == found.computed_at
    and @operators == it.operators
    and @predicted == it.predicted
    and @full == it.full
}

fn show_subset(caller: SignedIn<Text>, request: Request, id: Str, wanted: Wanted) -> SubsetReply {
  claim if succeeds and wanted.show is none {
    last answer_cache.ask(caller, _, id, :subset(wanted.tolerance)) returned found
      and result.has_subset(found)
      and result.dominators is none
  }

  claim if succeeds and wanted.show is not none {
    last answer_cache.ask_with_keepers(caller, _, id, wanted.tolerance) returned both
      and result.has_subset(both.0)
      and both.1 is some(keepers)
      and result.dominators == keepers.count_dominators(result.operators)
  }

  (found, keepers) = if wanted.show is some(:dominators) {
    answer_cache.ask_with_keepers(caller, request, id, wanted.tolerance)
  } else {
    (answer_cache.ask(caller, request, id, :subset(wanted.tolerance)), none)
  }

  match found.advice() {
    :suggestion(suggestion) => SubsetReply {
      revision: found.revision,
      computed_at: found.computed_at,
      operators: suggestion.operators,
      predicted: suggestion.predicted,
      full: suggestion.full,
      dominators: keepers?.count_dominators(suggestion.operators),
    }
    :no_mutants => fail error.conflict("the project has no mutants yet", code: "no_mutants")
    :too_hard => fail error.new(
      422,
      "the smallest subset takes too long to find, so try a larger tolerance",
      code: "too_hard",
    )
  }
}
