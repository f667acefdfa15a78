// The routes for a member's projects.
import json { Json }
import server/http { Created, Reply, Request, Response, SignedIn }
import server/verbs { Verbs }
import ./access
import ./answer_cache
import ./matrices { Summary }
import ./quota { Usage }
import ./server_memory
import ./state { database, Project, ProjectName }
import ./sweep

pub fn add_routes(edit router: http.Router<Text>) {
  router.write("POST /projects", create)

  // This has to count the rows if the server was too full to keep their counts.
  router.with(http.Options { cpu: 10s }, group => group.read("GET /projects", list))
  router.with(access.members_and_keys, group => group.read("GET /projects/:id", show))
  router.write("DELETE /projects/:id", delete)
}

data NewProject is Json { name: ProjectName }
data ProjectReply is Json { id: Text, name: Text }

fn create(caller: SignedIn<Text>, request: Request, new: NewProject) -> Response {
  sweep.wait_to_add_project(caller.id)
  database.write(request, caller, (state, tx) => {
    id = tx.new_id()
    state.add_project(id, Project { owner: tx.user_id, name: new.name })
    Created(ProjectReply { id, name: new.name }).respond()
  })
}

fn list(caller: SignedIn<Text>, request: Request) -> Usage {
  claim before quota.usage(_, member, _) { member == caller.id }

  database.read(request, state => quota.usage(state, caller.id, quota.limit()))
}

fn show(caller: SignedIn<Text>, id: Str) -> Summary {
  state = database.state()
  state.matrices.summary(access.grant(state, database.members(), caller, id))
}

fn delete(caller: SignedIn<Text>, request: Request, id: Str) -> Response {
  has_room = not server_memory.is_full()
  response = database.write(request, caller, (state, tx) => {
    access.require_owner(state, caller, id)
    state.delete_project(edit tx, id)
    if has_room { state.discard_project(edit tx, id) }  // Otherwise the sweep does.
    http.empty(204)
  })

  answer_cache.forget_outdated(id)
  response
}
