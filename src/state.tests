// These tests break each rule on purpose. The mutations never do, so nothing else would notice if a
// rule were weakened or removed.

const depot = Site { name: "Depot", address: "", days_between_visits: 30, manager_ids: ["mo"] }

// Mo manages the depot.
fn sample_state() -> State {
  var sample = State {}
  sample.sites.insert("depot", depot)
  sample
}

table role_of(user_id: Str) -> Role {
  "ada"          => :admin
  "ivy" or "ian" => :inspector
  else           => :manager
}

// Returns the name of the rule that stops `user_id` from making this edit, or "" if none does.
fn broken_rule(user_id: Str, make_edit: fn(edit State)) -> Text {
  before = sample_state()
  var after = copy before, tx = saved_state.fake_tx(user_id, Moment.epoch(), role_of(user_id).rank)
  make_edit(edit after)
  saved_state.run_rules(before, after, edit tx)
  if tx.broken_rule is some(rule) { "{rule.text()}" } else { "" }
}

test "only an admin sets someone else's name" {
  expect broken_rule(each("mo", "ada"), db => db.names.put("mo", "Mo")) == ""
  expect broken_rule("ivy", db => db.names.put("mo", "Mo"))
    == "only an admin sets someone else's name"
}

test "only an admin changes a site, and nobody deletes one" {
  taken_over = Site { ..depot, manager_ids: ["max"] }
  expect broken_rule("ada", db => db.sites.put("depot", taken_over)) == ""
  expect broken_rule(each("max", "ivy"), db => db.sites.put("depot", taken_over))
    == "only an admin changes the setup"
  expect broken_rule("ada", db => db.sites.remove("depot"))
    == "nothing that a visit refers to is deleted"
}
