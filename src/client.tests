// The steps that scenes share.
import json
import server/scenarios { TestClient, anonymous, as_user }

pub fn sign_up(name: Str) -> TestClient {
  as_user(name).with_login(anonymous().post("/join", "name={name}&password={name}+password", :form))
}

pub fn log_in(name: Str) -> TestClient {
  as_user(name)
    .with_login(anonymous().post("/login", "name={name}&password={name}+password", :form))
}

// Returns the new project's path.
pub fn add_project(owner: TestClient, name: Str = "parser") -> Text {
  reply = owner.post("/projects", json.object().put("name", name).finish())
  expect reply.status() == 201
  "/projects/{reply.text_at("id")}"
}
