// These tests break each rule in `State.rules` on purpose. The routes never do, so nothing else
// would notice if a rule were weakened or removed.
import settings

with settings.Given = settings.give(quota.Quota { bytes: 50 })

// Returns whether the rules let `user_id` make this edit, starting from a State in which Ann has
// the project "0".
fn is_allowed(user_id: Str, make_edit: fn(edit State)) -> Bool {
  var before = State {}
  add_project(edit before, "ann", 0)
  var after = copy before, tx = saved_state.fake_tx(user_id, Moment.epoch())
  make_edit(edit after)
  saved_state.run_rules(before, after, edit tx)
  tx.broken_rule is none
}

fn add_project(edit state: State, owner: Str, number: Int) {
  state.projects.put("{number}", Project { owner, name: "parser" })
}

test "only its owner creates or deletes a project" {
  expect is_allowed("ann", state => state.projects.remove("0"))
  expect not is_allowed("bo", state => state.projects.remove("0"))
  expect not is_allowed("bo", state => add_project(edit state, "ann", 1))
  expect not is_allowed("bo", state => add_project(edit state, "bo", 0))
}

test "only its owner and its keys add to a project" {
  expect is_allowed("ann", state => matrices.seed(edit state.matrices, "0"))
  expect not is_allowed(
    each("bo", "key:unknown", ""),
    state => matrices.seed(edit state.matrices, "0"),
  )
  expect not is_allowed("ann", state => matrices.seed(edit state.matrices, "no such project"))
}

test "only its owner and its keys open or end a project's runs" {
  user_id = each("ann", "bo", "key:unknown", "")
  expect (user_id == "ann")
    == is_allowed(user_id, state => state.open_run(access.grant_for("0"), "r", "", Moment.epoch()))
}

test "a member has at most 100 projects" {
  expect is_allowed("ann", state => for i in 1..100 { add_project(edit state, "ann", i) })
  expect not is_allowed("ann", state => for i in 1..101 { add_project(edit state, "ann", i) })
}

// Each seeded project counts 24 bytes.
test "no change takes a member over their quota" {
  count = each(2, 3)
  expect (count == 2) == is_allowed(
    "ann",
    state => for i in 0..count {
      add_project(edit state, "ann", i)
      matrices.seed(edit state.matrices, "{i}")
    },
  )
}

test "a removed member's projects are deleted, and nobody else's are" {
  var state = State {}, tx = saved_state.fake_tx("ann", Moment.epoch())
  add_project(edit state, "ann", 0)
  add_project(edit state, "bo", 1)
  add_project(edit state, "ann", 2)
  while state.delete_next_project(edit tx, "ann") {}
  expect state.projects.all().keys() == ["1"]
}
