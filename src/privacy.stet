// Proves that someone else's project makes no difference to what a caller is told. Nothing calls
// this code.
import error
import server/api_keys
import server/http { SignedIn }
import server/members { Members }
import ./access { Grant }
import ./matrices { Comparison, Expected, KillRow, Matrices, RunLabel, RunSummary, Summary }
import ./state { Project, State }

type Outcome<T> = replied(T) | refused(error.Error)

fn outcome<T>(reply: fn() -> T fails error.Error) -> Outcome<T> {
  :replied(reply() catch refusal { return :refused(refusal) })
}

// What each route that names a project starts with: one of the two access checks, and then, for
// GET /projects/:id and its runs, their sizes.
data Told { as_insider: Outcome<Summary>, runs: Outcome<List<RunSummary>>, as_owner: Outcome<()> }

fn told(state: State, accounts: Members, caller: SignedIn<Text>, id: Str) -> Told {
  Told {
    as_insider: outcome(() => state.matrices.summary(access.grant(state, accounts, caller, id))),
    runs: outcome(() => state.matrices.list_runs(access.grant(state, accounts, caller, id))),
    as_owner: outcome(() => access.require_owner(state, caller, id)),
  }
}

// What a build can do to its project.
pub type Action =
  | send(run: Text?, List<KillRow>)
  | open(Text, RunLabel)
  | finish(Text, Expected, Comparison?)
  | drop(Text)

fn act(edit state: State, grant: Grant, action: Action, now: Moment) {
  spec before = (old state).matrices
  claim identical(state.projects, (old state).projects)
  claim if succeeds and before.is_sound() and before.has_own_matrices(grant.project) {
    state.matrices.is_sound() and every other: Text {
      if other != grant.project
          and state.projects.row(other) is not none
          and before.has_own_matrices(other) {
        state.matrices.looks_same(before, other)
      }
    }
  }

  match action {
    :send(run, rows) => _ = state.matrices.add(grant, run, rows)
    :open(run, label) => state.open_run(grant, run, label, now)
    :finish(run, expected, comparison) =>
      _ = state.matrices.finish(grant, run, expected, comparison, now)
    :drop(run) => state.matrices.drop_run(grant, run, now)
  }
}

// Whichever project an outsider asks about, they're told the same with the secret project and
// what's done to it as without them. That includes each refusal.
pub fn hidden_project_changes_nothing(
  edit state: State,
  accounts: Members,
  caller: SignedIn<Text>,
  asked_id: Str,
  secret: Grant,
  project: Project,
  action: Action,
  now: Moment,
) -> ProofOnly<Bool> fails nothing {
  // A project that's about to be created has a matrix of its own too.
  claim if (old state).is_valid() and (old state).matrices.has_own_matrices(secret.project) {
    result
  }

  is_insider = project.owner == caller.id
    or state.projects.get(secret.project)?.owner == caller.id
    or api_keys.team_of(accounts, caller) == secret.project
  if is_insider { return proof_only(true) }

  before = told(state, accounts, caller, asked_id)
  state.projects.put(secret.project, project)

  // A refused request stores nothing.
  act(edit state, secret, action, now) catch _ { return proof_only(true) }
  after = told(state, accounts, caller, asked_id)
  proof_only(identical(before, after))
}
