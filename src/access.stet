// Who may do what. Handlers don't test the caller themselves.
//
// A project's owner may do anything with it. Its keys may add to its matrix, use its runs and read
// its answers.
import error
import server/api_keys
import server/http { SignedIn }
import server/members { Members }
import server/saved_state { Tx }
import ./state { State }

// The options for routes that a project's key may call, as well as a member.
pub const members_and_keys = http.Options { caller_kinds: ["_", "team_key"] }

// The right to read one project's matrix, add to it and use its runs. Only this module can make
// one.
pub check Grant { pub readonly project: Text }

// Someone else's project gets 404, as if it didn't exist.
pub fn grant(state: State, accounts: Members, caller: SignedIn<Text>, id: Str) -> Grant {
  claim succeeds
    == (state.projects.row(id) is some(project)
      and (project.owner == caller.id or api_keys.team_of(accounts, caller) == id))
  claim if succeeds { result.project == id }

  project = error.found(state.projects.get(id))
  is_own_key = api_keys.team_of(accounts, caller) == id
  if project.owner != caller.id and not is_own_key { fail error.not_found() }
  Grant { project: id }
}

pub fn require_owner(state: State, caller: SignedIn<Text>, id: Str) {
  claim succeeds == (state.projects.row(id) is some(project) and project.owner == caller.id)

  project = error.found(state.projects.get(id))
  if project.owner != caller.id { fail error.not_found() }
}

// Whether a change is made by the project's owner, or with one of its keys.
pub fn is_insider(state: State, tx: Tx, id: Str) -> Bool {
  project = state.projects.get(id) else return false
  project.owner == tx.user_id
    or api_keys.list(tx.members, :team(id)).any(key => "key:{key.id}" == tx.user_id)
}
