// These tests break each rule on purpose. The mutations never do, so nothing else would notice if a
// rule were weakened or removed.

table role_of(user_id: Str) -> Role {
  "mara" or "max" => :manager
  "lena" or "leo" => :yard_lead
  else            => :skipper
}

// Returns the name of the rule that `user_id` would break by this edit, or "" if it's allowed.
fn broken_by(user_id: Str, before: State, make_edit: fn(edit State)) -> Text {
  var after = copy before, tx = saved_state.fake_tx(user_id, Moment.epoch(), role_of(user_id).rank)
  make_edit(edit after)
  saved_state.run_rules(before, after, edit tx)
  if tx.broken_rule is some(rule) { "{rule.text()}" } else { "" }
}

test "only a manager sets up the farm" {
  user_id = each("sam", "lena", "mara")
  expected = if user_id == "mara" { "" } else { "only a manager sets up the farm" }
  expect broken_by(user_id, State {}, db => db.names.put("sam", "Mara")) == expected
  expect broken_by(user_id, State {}, db => db.areas.put("pond", Area { name: "Pond" })) == expected
}
