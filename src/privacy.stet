// Proves that someone else's project makes no difference to what a caller is told. Nothing calls
// this code.
import error
import server/api_keys
import server/http { SignedIn }
import server/members { Members }
import ./access { Grant }
import ./matrices { KillRow, Summary }
import ./state { Project, State }

type Outcome<T> = replied(T) | refused(error.Error)

fn outcome<T>(reply: fn() -> T fails error.Error) -> Outcome<T> {
  :replied(reply() catch refusal { return :refused(refusal) })
}

// What each route that names a project starts with: one of the two access checks, and then, for
// GET /projects/:id, the matrix's size.
data Told { as_insider: Outcome<Summary>, as_owner: Outcome<()> }

fn told(state: State, accounts: Members, caller: SignedIn<Text>, id: Str) -> Told {
  Told {
    as_insider: outcome(() => state.matrices.summary(access.grant(state, accounts, caller, id))),
    as_owner: outcome(() => access.require_owner(state, caller, id)),
  }
}

// Whichever project an outsider asks about, they're told the same with the secret project and its
// new rows as without them. That includes each refusal.
pub fn hidden_project_changes_nothing(
  edit state: State,
  accounts: Members,
  caller: SignedIn<Text>,
  asked_id: Str,
  secret: Grant,
  project: Project,
  rows: [KillRow],
) -> ProofOnly<Bool> fails nothing {
  claim result

  is_insider = project.owner == caller.id
    or state.projects.get(secret.project)?.owner == caller.id
    or api_keys.team_of(accounts, caller) == secret.project
  if is_insider { return proof_only(true) }

  before = told(state, accounts, caller, asked_id)
  state.projects.put(secret.project, project)

  // A refused upload stores nothing.
  _ = state.matrices.add(secret, none, rows) catch _ { return proof_only(true) }
  after = told(state, accounts, caller, asked_id)
  proof_only(identical(before, after))
}
