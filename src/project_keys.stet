// The routes with which an owner manages a project's keys. To server/api_keys, a project is a team.
import json { Json }
import server/account
import server/api_keys
import server/http { Request, Response, SignedIn }
import server/members
import server/verbs { Verbs }
import ./access
import ./state { database }

pub fn add_routes(edit router: http.Router<Text>) {
  router.with(members.slow, group => group.write("POST /projects/:id/keys", create))
  router.read("GET /projects/:id/keys", list)
  router.write("DELETE /projects/:id/keys/:key_id", revoke)
}

// The library's replies and refusals depend on the project's keys, so it's only called for a caller
// who has been found to own the project.
spec fn was_found_to_own(caller: SignedIn<Text>, id: Str) -> Bool {
  access.require_owner(caller: caller, id: id) returned _
}

// A key outlasts the session that makes it, so a session that's over ten minutes old has to send
// the password too. The library adds the key's text to the response, which is the only time it's
// shown.
fn create(caller: SignedIn<Text>, request: Request, id: Str) -> Response {
  claim before api_keys.create(rights: rights) {
    rights is :team(team) and was_found_to_own(caller, team)
  }

  access.require_owner(database.state(), caller, id)
  api_keys.create(
    request,
    caller,
    account.password_if_sent(request),
    account.text_in(request, "label"),
    database,
    password_grace: 600s,
    rights: :team(id),
    respond: (state, _, key) => {
      access.require_owner(state, caller, id)  // The project may have been deleted meanwhile.
      http.json_of(201, key)
    },
  )
}

data KeyList is Json { keys: List<api_keys.Key> }

fn list(caller: SignedIn<Text>, id: Str) -> KeyList {
  claim before api_keys.list(_, owner) { owner is :team(team) and was_found_to_own(caller, team) }

  access.require_owner(database.state(), caller, id)
  KeyList { keys: api_keys.list(database.members(), :team(id)) }
}

fn revoke(caller: SignedIn<Text>, request: Request, id: Str, key_id: Str) -> Response {
  claim before api_keys.revoke(_, owner) { owner is :team(team) and was_found_to_own(caller, team) }

  database.write(request, caller, (state, tx) => {
    access.require_owner(state, caller, id)
    api_keys.revoke(edit tx, :team(id), key_id)
    http.empty(204)
  })
}
