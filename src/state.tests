// These tests break each rule in `State.rules` on purpose. The routes never do, so nothing else
// would notice if a rule were weakened or removed.

fn level_by(author: Str) -> Level {
  Level { author, title: "Stroll", layout: Layout { rows: ["S.G", "###"] } }
}

// Returns the rule that `user_id` breaks by this edit, or "" if there's none. Ann has one level.
fn broken_rule(user_id: Str, make_edit: fn(edit State)) -> Text {
  var before = State {}
  before.levels.insert("stroll", level_by("ann"))
  var after = copy before, tx = saved_state.fake_tx(user_id, Moment.epoch())
  make_edit(edit after)
  saved_state.run_rules(before, after, edit tx)
  if tx.broken_rule is some(rule) { "{rule.text()}" } else { "" }
}

test "only its author writes a level" {
  rule = "only its author writes a level"
  expect broken_rule("bo", state => state.levels.insert("new", level_by("bo"))) == ""
  expect broken_rule("bo", state => state.levels.insert("new", level_by("ann"))) == rule
  expect broken_rule("bo", state => state.levels.put("stroll", level_by("bo"))) == rule
  expect broken_rule("bo", state => state.levels.remove("stroll")) == rule
}
