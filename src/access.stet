// Who may do what. Handlers don't test the caller themselves.
import error
import server/http { SignedIn }
import ./state { State }

// The right to read one project's matrix and add to it. Only this module can make one.
pub check Grant { pub readonly project: Text }

// Someone else's project gets 404, as if it didn't exist.
pub fn grant(state: State, caller: SignedIn<Text>, id: Str) -> Grant {
  claim succeeds == (state.projects.row(id) is some(project) and project.owner == caller.id)
  claim if succeeds { result.project == id }

  project = error.found(state.projects.get(id))
  if project.owner != caller.id { fail error.not_found() }
  Grant { project: id }
}
