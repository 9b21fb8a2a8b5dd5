// These tests break each rule on purpose. The mutations never do, so nothing else would notice if a
// rule were weakened or removed.
import server/attachments

const depot = Site { name: "Depot", address: "", days_between_visits: 30, manager_ids: ["mo"] }
const door = Item { area_id: "hall", title: "Fire door", position: 0 }

// Mo manages the depot. Its door has failed once, and Mo has claimed a fix.
fn sample_state() -> State {
  var sample = State {}
  sample.sites.insert("depot", depot)
  sample.areas.insert("hall", Area { name: "Hall", position: 0 })
  sample.items.insert("door", door)
  put_visit(edit sample, 1, "ivy", door_finding(:failed))
  put_fix(edit sample, "door", mos_fix())
  sample
}

// The same, but Ivy is on a second visit, and has made this finding on the door.
fn during_visit(finding: Finding?) -> State {
  var sample = sample_state()
  put_walk(edit sample, "ivy", finding)
  sample
}

fn without_fix(take db: State) -> State {
  remove_fix(edit db)
  db
}

fn mos_fix() -> Fix {
  Fix { id: "1", manager_id: "mo", claimed: Moment.epoch(), note: "Oiled it" }
}

fn door_finding(mark: Mark, fix: Fix? = none) -> Finding {
  Finding { title: "Fire door", area: "Hall", mark, fix }
}

fn put_visit(
  edit db: State,
  number: Int,
  inspector_id: Str,
  finding: Finding?,
  kind: VisitKind = :full,
) {
  var visit = Visit { inspector_id, finished: Moment.epoch(), findings: Map(), kind }
  if finding is some(found) { visit.findings["door"] = found }
  db.visits.put(("depot", number), Private("depot", Frozen.of(visit)))
}

fn put_walk(edit db: State, inspector_id: Str, finding: Finding?, kind: VisitKind = :full) {
  var walk = Walk { id: "1", inspector_id, started: Moment.epoch(), kind }
  if finding is some(found) { walk.findings["door"] = found }
  db.walks.put("depot", Private("depot", walk))
}

fn end_walk(
  edit db: State,
  number: Int,
  inspector_id: Str,
  finding: Finding?,
  kind: VisitKind = :full,
) {
  put_visit(edit db, number, inspector_id, finding, kind: kind)
  db.walks.remove("depot")
}

fn remove_fix(edit db: State) { db.fixes.remove(("depot", "door")) }

fn put_fix(edit db: State, item_id: Str, fix: Fix) {
  db.fixes.put(("depot", item_id), Private("depot", fix))
}

table role_of(user_id: Str) -> Role {
  "ada"          => :admin
  "ivy" or "ian" => :inspector
  else           => :manager
}

// Returns the name of the rule that stops `user_id` from making this edit, or "" if none does.
fn broken_rule(user_id: Str, make_edit: fn(edit State)) -> Text {
  broken_rule_in(sample_state(), user_id, make_edit)
}

fn broken_rule_in(before: State, user_id: Str, make_edit: fn(edit State)) -> Text {
  var after = copy before, tx = tx_of(user_id)
  make_edit(edit after)
  rule_broken_by(before, after, edit tx)
}

// Has Ivy finish a visit in which she `marked` the door, and save it with this finding. The
// waiting fix is removed if that records one.
fn broken_by_finishing(marked: Finding?, saved: Finding?) -> Text {
  broken_rule_in(during_visit(marked), "ivy", db => {
    end_walk(edit db, 2, "ivy", saved)
    if saved?.fix is not none { remove_fix(edit db) }
  })
}

fn tx_of(user_id: Str) -> saved_state.Tx {
  saved_state.fake_tx(user_id, Moment.epoch(), role_of(user_id).rank)
}

fn rule_broken_by(before: State, after: State, edit tx: saved_state.Tx) -> Text {
  saved_state.run_rules(before, after, edit tx)
  if tx.broken_rule is some(rule) { "{rule.text()}" } else { "" }
}

test "only an admin sets someone else's name" {
  expect broken_rule(each("mo", "ada"), db => db.names.put("mo", "Mo")) == ""
  expect broken_rule("ivy", db => db.names.put("mo", "Mo"))
    == "only an admin sets someone else's name"
}

test "only an admin changes a site, and nobody deletes one" {
  taken_over = Site { ..depot, manager_ids: ["max"] }
  expect broken_rule("ada", db => db.sites.put("depot", taken_over)) == ""
  expect broken_rule(each("max", "ivy"), db => db.sites.put("depot", taken_over))
    == "only an admin changes the setup"
  expect broken_rule("ada", db => db.sites.remove("depot"))
    == "nothing that a visit refers to is deleted"
}

test "nothing is given a name that's taken, though twins that are saved may keep theirs" {
  is_taken = "nothing is given a name that's taken"
  twin = Item { ..door, title: "fire  door" }
  expect broken_rule("ada", db => db.items.put("twin", twin)) == is_taken
  expect broken_rule("ada", db => db.sites.put("twin", Site { ..depot, name: "depot" })) == is_taken
  expect broken_rule("ada", db => db.areas.put("twin", Area { name: "hall", position: 1 }))
    == is_taken

  var before = sample_state()
  before.areas.insert("yard", Area { name: "Yard", position: 1 })
  in_yard = Item { ..twin, area_id: "yard" }
  expect broken_rule_in(before, "ada", db => db.items.put("twin", in_yard)) == ""
  before.items.put("twin", in_yard)
  expect broken_rule_in(before, "ada", db => db.items.put("twin", twin)) == is_taken

  before.items.put("twin", twin)
  expect broken_rule_in(before, "ada", db => db.items.put("twin", Item {
    ..twin,
    is_retired: true,
  })) == ""

  expect broken_rule_in(before, "ada", db => db.items.put("twin", Item {
    ..twin,
    title: "Fire   door",
  })) == is_taken
}

test "a manager who is given another role loses their sites" {
  (role, keeps_site) = (each(Role.manager, :inspector, :admin), each(true, false))
  var before = sample_state(), tx = tx_of("ada")
  pat_id = members.add_account(edit tx, "pat@example.com", members.no_password(), database).id
  before.sites.put("mill", Site { ..depot, manager_ids: ["mo", pat_id] })

  var after = copy before
  members.set_role(edit tx, pat_id, role.rank, members.allowed_by_app(), database)
  if not keeps_site { after.sites.put("mill", depot) }
  is_refused = keeps_site and role is not :manager
  expect rule_broken_by(before, after, edit tx)
    == if is_refused { "a manager who is given another role loses their sites" } else { "" }
}

test "only an admin changes the checklist, and nobody deletes from it" {
  retired = Item { ..door, is_retired: true }
  expect broken_rule("ada", db => db.items.put("door", retired)) == ""
  expect broken_rule("mo", db => db.items.put("door", retired)).contains("only an admin")
  expect broken_rule("ivy", db => db.areas.put("yard", Area { name: "Yard", position: 1 }))
    .contains("only an admin")
  expect broken_rule("ada", db => db.items.remove("door")).contains("is deleted")
  expect broken_rule("ada", db => db.areas.remove("hall")).contains("is deleted")
}

test "every item is in an area" {
  expect broken_rule("ada", db => db.items.put("alarm", Item { ..door, title: "Alarm" })) == ""
  expect broken_rule("ada", db => db.items.put(each("door", "gate"), Item {
    ..door,
    area_id: "yard",
  })) == "every item is in an area"
}

test "only an inspector makes a visit, in their own name and after the others" {
  pass = door_finding(:passed)
  before = without_fix(during_visit(pass))
  expect broken_rule_in(before, "ivy", db => end_walk(edit db, 2, "ivy", pass)) == ""
  expect broken_rule_in(before, "ivy", db => end_walk(edit db, 2, "ian", pass))
    .contains("is signed")
  expect broken_rule_in(before, "ivy", db => end_walk(edit db, each(0, 3), "ivy", pass))
    .contains("comes last")

  other = each("mo", "ada")
  walk = Private("depot", Walk { id: "1", inspector_id: other, started: Moment.epoch() })
  expect broken_rule(other, db => put_visit(edit db, 2, other, pass)).contains("only an inspector")
  expect broken_rule(other, db => db.walks.put("depot", walk)).contains("only an inspector")
}

test "each visit under way has marks for items, and checked fixes that are waiting" {
  var walk = Walk { id: "1", inspector_id: "ivy", started: Moment.epoch() }
  walk.findings["gate"] = door_finding(:failed)
  expect broken_rule("ivy", db => db.walks.put("depot", Private("depot", walk)))
    == "each visit under way is sound"

  // Only a start could find rows like the second, since the rules stop any change from saving them.
  checked = during_visit(door_finding(:failed, mos_fix()))
  expect checked.are_walks_sound() and not without_fix(checked).are_walks_sound()
}

test "a finished visit never changes" {
  expect broken_rule("ivy", db => put_visit(edit db, 1, "ivy", door_finding(:passed)))
    .contains("never changes")
  expect broken_rule("ivy", db => db.visits.remove(("depot", 1))).contains("never changes")
}

test "only its own inspector works on a visit, though a colleague can take it over" {
  refusal = "only its own inspector works on a visit"
  (failure, pass) = (door_finding(:failed), door_finding(:passed))
  before = during_visit(failure)
  expect broken_rule_in(before, "ivy", db => put_walk(edit db, "ivy", pass)) == ""
  expect broken_rule_in(before, "ivy", db => db.walks.remove("depot")) == ""
  expect broken_rule_in(before, "ian", db => put_walk(edit db, "ian", failure)) == ""

  expect broken_rule_in(before, "ian", db => put_walk(edit db, each("ivy", "ian"), pass)) == refusal
  expect broken_rule_in(before, "ian", db => db.walks.remove("depot")) == refusal
  expect broken_rule_in(before, "ian", db => end_walk(edit db, 2, "ian", failure)) == refusal
  expect broken_rule("ian", db => put_walk(edit db, "ivy", none)) == refusal
}

test "a finished visit has the marks that were made" {
  refusal = "a finished visit has the marks that were made"
  failure = door_finding(:failed)
  expect broken_by_finishing(marked: failure, saved: failure) == ""
  expect broken_by_finishing(marked: failure, saved: door_finding(each(:passed, :not_seen)))
    == refusal
  expect broken_by_finishing(marked: failure, saved: none) == refusal
  expect broken_by_finishing(marked: Finding { ..failure, severity: :critical }, saved: failure)
    == refusal
  expect broken_by_finishing(marked: none, saved: door_finding(each(:passed, :failed))) == refusal

  // The first has no visit under way, and the second leaves it to be finished again.
  for before in [sample_state(), during_visit(failure)] {
    expect broken_rule_in(before, "ivy", db => put_visit(edit db, 2, "ivy", failure)) == refusal
  }
}

test "a finished visit has its items' notes and photos" {
  file = SavedFile { file: attachments.fake_file(), name: "a.gif", media_type: "image/gif" }
  photos: List<Photo> = [Photo { id: "1", file }, Photo { id: "2", file }]
  marked = Finding { ..door_finding(each(Mark.all)), photos }
  var before = without_fix(sample_state())
  var walk = Walk { id: "1", inspector_id: "ivy", started: Moment.epoch() }
  (walk.findings["door"], walk.notes["door"]) = (marked, SavedText { text: "Sticks " })
  before.walks.put("depot", Private("depot", walk))

  whole = Finding { ..marked, note: "Sticks" }
  expect broken_rule_in(before, "ivy", db => end_walk(edit db, 2, "ivy", whole)) == ""
  for saved in [
    Finding { ..whole, note: "" },
    Finding { ..whole, photos: photos[..1] },
    Finding { ..whole, photos: photos.reversed() },
  ] {
    expect broken_rule_in(before, "ivy", db => end_walk(edit db, 2, "ivy", saved))
      == "a finished visit has its items' notes and photos"
  }
}

test "a visit records just the fixes that it settled" {
  refusal = "a visit records just the fixes that it settled"
  (failure, failed_repair) = (door_finding(:failed), door_finding(:failed, mos_fix()))
  expect broken_by_finishing(marked: failed_repair, saved: failed_repair) == ""
  expect broken_by_finishing(marked: failure, saved: failed_repair) == refusal
  expect broken_by_finishing(marked: failed_repair, saved: failure) == refusal

  blaming_max = door_finding(:failed, Fix { ..mos_fix(), manager_id: "max" })
  expect broken_by_finishing(marked: failed_repair, saved: blaming_max) == refusal

  pass = door_finding(:passed)
  expect broken_by_finishing(marked: pass, saved: pass) == refusal
}

test "nobody passes their own fix, though they may fail it" {
  (claimant, mark) = (each("ivy", "ian"), each(Mark.passed, :failed))
  fix = Fix { ..mos_fix(), manager_id: claimant }
  finding = door_finding(mark, fix)
  var before = during_visit(finding)
  put_fix(edit before, "door", fix)
  broken = broken_rule_in(before, "ivy", db => {
    end_walk(edit db, 2, "ivy", finding)
    remove_fix(edit db)
  })

  expect broken
    == if claimant == "ivy" and mark is :passed { "nobody passes their own fix" } else { "" }
}

test "no fault is closed on a pass that's over seven days old" {
  (age, mark) = (each(168h, 168h + 1ms), each(Mark.all))
  (is_open, has_its_time) = (each(true, false), each(true, false))
  marked = Moment.epoch() - age
  var walk = Walk { id: "1", inspector_id: "ivy", started: marked }
  walk.findings["door"] = door_finding(mark)
  if has_its_time {
    (walk.started, walk.mark_times["door"]) = (marked - 200h, marked)
  }

  var before = without_fix(sample_state())
  before.walks.put("depot", Private("depot", walk))
  if not is_open { put_visit(edit before, 1, "ivy", door_finding(:passed)) }
  is_refused = age > 168h and mark is :passed and is_open
  expect broken_rule_in(before, "ivy", db => end_walk(edit db, 2, "ivy", door_finding(mark)))
    == if is_refused { "no fault is closed on a pass that's over seven days old" } else { "" }
}

test "a recorded fix stops waiting" {
  finding = door_finding(each(:passed, :failed), mos_fix())
  expect broken_rule_in(during_visit(finding), "ivy", db => end_walk(edit db, 2, "ivy", finding))
    == "a recorded fix stops waiting"
}

test "a visit's kind never changes, while it's under way or as it's finished" {
  (started_as, saved_as) = (each(VisitKind.all), each(VisitKind.all))
  refusal = if started_as == saved_as { "" } else { "a visit's kind never changes" }
  failure = door_finding(:failed)
  var before = sample_state()
  put_walk(edit before, "ivy", failure, kind: started_as)
  expect broken_rule_in(before, "ivy", db => put_walk(edit db, "ivy", none, kind: saved_as))
    == refusal
  expect broken_rule_in(before, "ivy", db => end_walk(edit db, 2, "ivy", failure, kind: saved_as))
    == refusal
}

test "a recheck only starts while a fix is waiting at that site" {
  expect broken_rule("ivy", db => put_walk(edit db, "ivy", none, kind: :recheck)) == ""

  var before = without_fix(sample_state())
  before.fixes.put(("mill", "door"), Private("mill", mos_fix()))
  expect broken_rule_in(before, "ivy", db => put_walk(edit db, "ivy", none)) == ""
  expect broken_rule_in(before, "ivy", db => put_walk(edit db, "ivy", none, kind: :recheck))
    == "a recheck only starts while a fix is waiting"
}

test "a recheck lists every open fault too" {
  var before = sample_state()
  put_walk(edit before, "ivy", none, kind: :recheck)
  expect broken_rule_in(before, "ivy", db => end_walk(edit db, 2, "ivy", none, kind: :recheck))
    == "a visit lists every open fault"
}

test "a visit lists every open fault" {
  expect broken_by_finishing(marked: none, saved: door_finding(:not_seen)) == ""
  expect broken_by_finishing(marked: none, saved: none).contains("every open fault")
}

test "only a site's manager claims a fix, in their own name and for an open fault" {
  (unclaimed, fix) = (without_fix(sample_state()), mos_fix())
  expect broken_rule_in(unclaimed, "mo", db => put_fix(edit db, "door", fix)) == ""
  expect broken_rule_in(unclaimed, "mo", db => put_fix(edit db, "alarm", fix))
    .contains("for an open fault")

  theirs = Fix { ..fix, manager_id: each("max", "ivy", "ada") }
  expect broken_rule_in(unclaimed, "mo", db => put_fix(edit db, "door", theirs))
    .contains("is signed")
  expect broken_rule_in(unclaimed, theirs.manager_id, db => put_fix(edit db, "door", theirs))
    .contains("only a site's manager")
}

test "not even its manager can replace a waiting fix, or reword it" {
  other = each(Fix { ..mos_fix(), id: "2" }, Fix { ..mos_fix(), note: "New door" })
  expect broken_rule("mo", db => put_fix(edit db, "door", other))
    == "a waiting fix is never replaced"
}

test "no fix is withdrawn during a visit, whether or not the inspector has checked it" {
  mark = each(Mark.failed, :passed)
  for finding in [none, some(door_finding(mark))] {
    expect broken_rule_in(during_visit(finding), "mo", remove_fix)
      == "no fix is withdrawn during a visit"
  }

  expect broken_rule_in(during_visit(door_finding(mark, mos_fix())), "mo", remove_fix)
    == "a fix that has been checked is still waiting"
}

test "a mark can only be tied to the fix that's waiting" {
  expect broken_rule("ivy", db => put_walk(edit db, "ivy", door_finding(:failed, mos_fix()))) == ""

  blaming = door_finding(:failed, Fix { ..mos_fix(), id: "withdrawn" })
  for before in [sample_state(), without_fix(sample_state())] {
    expect broken_rule_in(before, "ivy", db => put_walk(edit db, "ivy", blaming))
      == "a fix that has been checked is still waiting"
  }
}

test "a claimed fix is never lost" {
  expect broken_rule("mo", db => db.fixes.remove(("depot", "door"))) == ""
  expect broken_rule(each("ivy", "ada", "max"), db => db.fixes.remove(("depot", "door")))
    .contains("never lost")
  expect broken_by_finishing(marked: door_finding(:passed), saved: door_finding(:passed, mos_fix()))
    == ""

  unsettled = door_finding(each(:failed, :not_seen))
  expect "a claimed fix is never lost" == broken_rule_in(during_visit(unsettled), "ivy", db => {
    end_walk(edit db, 2, "ivy", unsettled)
    remove_fix(edit db)
  })
}
