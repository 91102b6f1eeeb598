// These tests break each rule in `State.rules` on purpose. The routes never do, so nothing else
// would notice if a rule were weakened or removed.

const grace = Person { name: "grace", district: "dedza", role: :officer }

// Returns the name of the rule that `user_id` would break by this edit.
fn broken_rule(user_id: Str, make_edit: fn(edit State)) -> Text? {
  var before = State {}
  before.people.put("grace-id", grace)
  var after = copy before, tx = saved_state.fake_tx(user_id, Moment.epoch())
  make_edit(edit after)
  saved_state.run_rules(before, after, edit tx)
  tx.broken_rule.map(broken => "{broken.text()}")
}

test "a post is never changed or removed" {
  rule = "a post is never changed or removed"
  promoted = Person { ..grace, role: :district_officer }
  expect broken_rule("grace-id", state => state.people.put("grace-id", promoted)) == rule
  expect broken_rule("grace-id", state => state.people.remove("grace-id")) == rule
}

test "only an admin gives someone a post" {
  expect broken_rule("grace-id", state => state.people.put("other-id", grace))
    == "only an admin gives someone a post"
}
