// These tests break each rule on purpose. The mutations never do, so nothing else would notice if a
// rule were weakened or removed.

const depot = Site { name: "Depot", address: "", days_between_visits: 30, manager_ids: ["mo"] }
const door = Item { area_id: "hall", title: "Fire door", position: 0 }

// Mo manages the depot.
fn sample_state() -> State {
  var sample = State {}
  sample.sites.insert("depot", depot)
  sample.areas.insert("hall", Area { name: "Hall", position: 0 })
  sample.items.insert("door", door)
  sample
}

table role_of(user_id: Str) -> Role {
  "ada"          => :admin
  "ivy" or "ian" => :inspector
  else           => :manager
}

// Returns the name of the rule that stops `user_id` from making this edit, or "" if none does.
fn broken_rule(user_id: Str, make_edit: fn(edit State)) -> Text {
  before = sample_state()
  var after = copy before, tx = saved_state.fake_tx(user_id, Moment.epoch(), role_of(user_id).rank)
  make_edit(edit after)
  saved_state.run_rules(before, after, edit tx)
  if tx.broken_rule is some(rule) { "{rule.text()}" } else { "" }
}

test "only an admin sets someone else's name" {
  expect broken_rule(each("mo", "ada"), db => db.names.put("mo", "Mo")) == ""
  expect broken_rule("ivy", db => db.names.put("mo", "Mo"))
    == "only an admin sets someone else's name"
}

test "only an admin changes a site, and nobody deletes one" {
  taken_over = Site { ..depot, manager_ids: ["max"] }
  expect broken_rule("ada", db => db.sites.put("depot", taken_over)) == ""
  expect broken_rule(each("max", "ivy"), db => db.sites.put("depot", taken_over))
    == "only an admin changes the setup"
  expect broken_rule("ada", db => db.sites.remove("depot"))
    == "nothing that a visit refers to is deleted"
}

test "only an admin changes the checklist, and nobody deletes from it" {
  retired = Item { ..door, is_retired: true }
  expect broken_rule("ada", db => db.items.put("door", retired)) == ""
  expect broken_rule("mo", db => db.items.put("door", retired)).contains("only an admin")
  expect broken_rule("ivy", db => db.areas.put("yard", Area { name: "Yard", position: 1 }))
    .contains("only an admin")
  expect broken_rule("ada", db => db.items.remove("door")).contains("is deleted")
  expect broken_rule("ada", db => db.areas.remove("hall")).contains("is deleted")
}
