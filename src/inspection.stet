// A visit that's under way, from its start until it's finished or discarded.
import calls { SavedText, Seen, TextEdit }
import server/backend { Now, Tx, User }
import server/private_rows { Private }
import ../share/presses { Press }
import ../share/standing { Mark }
import ../share/urgency { Severity }
import ../share/visit_kind { VisitKind }
import ./access { SiteAccess }
import ./account
import ./agenda { Stop }
import ./chasing
import ./checklist
import ./faults { Fault }
import ./history
import ./ids { new_id }
import ./state { Finding, Fix, Note, State, Visit, Walk }

// Each call names the visit that its screen shows, so a late one can't land in the next visit.
pub data WalkId { site_id: Text, id: Text }

// `has_unchecked_fix` says that the item was failed before its fix was claimed, and `has_own_fix`
// that the person who is reading claimed it.
pub data Line {
  stop: Stop,
  fault: Fault?,
  mark: Mark?,
  marked_at: Moment?,
  rating: Severity?,
  note: SavedText,
  photo_ids: List<Text>,
  has_unchecked_fix: Bool,
  has_own_fix: Bool,
  has_stale_pass: Bool,
}

// What the inspector works through. `number` is what the visit will be called once it's finished.
pub data Sheet {
  walk: WalkId,
  site: Text,
  number: Int,
  kind: VisitKind,
  inspector: Text,
  started: Moment,
  is_mine: Bool,
  lines: List<Line>,
}

// The marks as the inspector saw them when they chose to finish.
pub type Marks = List<SeenMark>
pub data SeenMark { item_id: Text, mark: Mark?, rating: Severity? }

const is_over = "This visit has been finished or discarded."
const is_not_failed = "Only a failure can be rated. Mark this item again."
const pass_lifetime = 168h

export query sheet(user: User, now: Now, db: State, site_id: Text) -> Sheet {
  site = access.site_to_work_at(db, user, site_id, :inspect)
  walk = site.walk(db) else fail calls.not_found(is_over)
  open = faults.open_at(db, site, now)
  Sheet {
    walk: WalkId { site_id, id: walk.id },
    site: site.details.name,
    number: site.visits(db).size + 1,
    kind: walk.kind,
    inspector: account.name_of(db, walk.inspector_id),
    started: walk.started,
    is_mine: walk.inspector_id == user.id,
    lines: agenda.for_site(db, site).map(stop => {
      line_for(walk, stop, open, now, access.has_own_fix(db, user, site, stop.item_id))
    }),
  }
}

fn line_for(walk: Walk, stop: Stop, open: [Fault], now: Moment, has_own_fix: Bool) -> Line {
  finding = walk.findings.get(stop.item_id)
  Line {
    stop,
    fault: open.first_where(fault => fault.item_id == stop.item_id),
    mark: finding?.mark,
    marked_at: walk.mark_times.get(stop.item_id),
    rating: finding?.rating(),
    note: walk.notes.get(stop.item_id) else SavedText {},
    photo_ids: finding?.photo_ids() else [],
    has_unchecked_fix: stop.has_fix and finding?.mark == :failed and finding?.fix is none,
    has_own_fix,
    has_stale_pass: has_stale_pass(walk, stop, now),
  }
}

fn has_stale_pass(walk: Walk, stop: Stop, now: Moment) -> Bool {
  stop.is_open
    and walk.findings.get(stop.item_id)?.mark == :passed
    and now - walk.marked_at(stop.item_id) > pass_lifetime
}

// If a visit is already under way at the site, this returns that one, whatever its kind.
export mutation start(
  user: User,
  edit db: State,
  edit tx: Tx,
  site_id: Text,
  kind: VisitKind = :full,
  _press: Press = 0,
) -> WalkId {
  claim if succeeds { has_same_marks(old db, db) }
  claim if succeeds {
    db.walk_at(site_id)?.id == result.id
      and db.walk_at(site_id)?.kind == ((old db).walk_at(site_id)?.kind else kind)
  }

  site = access.site_to_work_at(db, user, site_id, :inspect)
  if site.walk(db) is some(walk) { return WalkId { site_id, id: walk.id } }
  stops = agenda.for_site(db, site)
  if kind is :recheck and not stops.any(stop => stop.has_fix) {
    fail calls.invalid("No fix is waiting here, so there's nothing to recheck.")
  }

  if stops.is_empty() {
    fail calls.invalid("There's nothing to check here yet. Ask an admin to write the checklist.")
  }

  prove if kind is :recheck { db.fixes.count_under(site.id) > 0 }
  id = new_id(edit tx)
  save(edit db, site, Walk { id, inspector_id: user.id, started: tx.now, kind })
  WalkId { site_id, id }
}

// The marks stay, and the report will be in the new inspector's name.
export mutation take_over(user: User, edit db: State, walk_id: WalkId, _press: Press = 0) {
  claim if succeeds { has_same_marks(old db, db) }

  (site, walk) = open_walk(db, user, walk_id)
  save(edit db, site, Walk { ..walk, inspector_id: user.id })
}

// `shown_fix_id` names the claimed fix that was on the inspector's screen, if there was one.
export mutation set_mark(
  user: User,
  now: Now,
  edit db: State,
  item_id: Text,
  walk_id: WalkId,
  mark: Mark,
  shown_fix_id: Text?,
) {
  // The mark is saved as it was sent, and is tied to the waiting fix just if that was checked.
  spec waiting = (old db).fix_for(walk_id.site_id, item_id)
  spec was_checked = waiting?.id == shown_fix_id and mark is not :not_seen
  claim if succeeds {
    db.walk_at(walk_id.site_id) is some(saved)
      and saved.findings.get(item_id) is some(finding)
      and finding.mark == mark
      and saved.marked_at(item_id) == now
      and finding.fix == if was_checked { waiting } else { none }
  }

  // A failure keeps the rating that it had, or else starts with its open fault's, or else as Major.
  spec kept = (old db).walk_at(walk_id.site_id)?.findings.get(item_id)?.rating()
  spec of_fault = history.urgency_of((old db).visits_to(walk_id.site_id), item_id)?.severity
  claim if succeeds and mark is :failed {
    db.walk_at(walk_id.site_id)?.findings.get(item_id)?.severity == (kept else of_fault else :major)
  }

  // On a recheck, only an open fault can get a first mark.
  claim if succeeds
      and (old db).walk_at(walk_id.site_id) is some(recheck)
      and recheck.kind is :recheck {
    recheck.findings.has(item_id)
      or history.has_open_fault((old db).visits_to(walk_id.site_id), item_id)
  }

  claim if succeeds and mark is :passed { waiting?.manager_id != user.id }
  claim if succeeds {
    every key: (Text, Text) {
      key == (walk_id.site_id, item_id) or mark_at(db, key) == mark_at(old db, key)
    }
  }

  var (site, walk) = own_walk(db, user, walk_id)
  stops = agenda.for_site(db, site)
  stop =
    stops.first_where(it => it.item_id == item_id) else fail calls.invalid(why_unlisted(walk.kind))
  if mark is :passed and access.has_own_fix(db, user, site, item_id) {
    fail calls.forbidden("You claimed this fix, so only another inspector can pass it.")
  }

  fix = checked_fix(site.waiting_fix(db, item_id), shown_fix_id, mark)
  open_severity = history.urgency_of(site.visits(db), item_id)?.severity
  put_mark(edit walk.findings, stop, mark, fix, urgency.first_rating(open_severity))
  walk.mark_times[item_id] = now
  save(edit db, site, walk)
}

table why_unlisted(kind: VisitKind) -> Str {
  :full    => "That item has been taken off this visit."
  :recheck => "That item isn't on this recheck."
}

fn put_mark(
  edit findings: Map<Text, Finding>,
  stop: Stop,
  mark: Mark,
  fix: Fix?,
  first_rating: Severity,
) {
  claim findings.get(stop.item_id) is some(finding)
    and finding.mark == mark
    and finding.fix == fix
    and finding.title == stop.title
    and finding.area == stop.area
    and finding.severity == ((old findings).get(stop.item_id)?.rating() else first_rating)
  claim findings.get(stop.item_id)?.photos == ((old findings).get(stop.item_id)?.photos else [])
  claim every id: Text {
    id == stop.item_id or identical(findings.get(id), (old findings).get(id))
  }

  earlier = findings.get(stop.item_id) else unseen(stop)
  severity = earlier.rating() else first_rating
  findings[stop.item_id] = Finding {
    ..copy earlier,
    title: stop.title,
    area: stop.area,
    mark,
    fix,
    severity,
  }
}

// The fix that a mark passes judgment on.
fn checked_fix(take waiting: Fix?, shown_id: Text?, mark: Mark) -> Fix? {
  // Nobody is blamed for a fix that the inspector wasn't shown, or didn't get to see.
  claim if result is some(fix) { shown_id == fix.id and mark is not :not_seen }
  claim result is none or result == waiting
  claim if waiting is some(fix) and shown_id == fix.id and mark is not :not_seen {
    result?.id == fix.id
  }

  if mark is :not_seen or waiting?.id != shown_id { none } else { waiting }
}

// This isn't marking again, so it has no say in whether a fix was checked.
export mutation rate(user: User, edit db: State, item_id: Text, walk_id: WalkId, rating: Severity) {
  claim if succeeds {
    (old db).walk_at(walk_id.site_id)?.findings.get(item_id) is some(failure)
      and failure.mark is :failed
      and db.walk_at(walk_id.site_id)?.findings.get(item_id)
        == Finding { ..failure, severity: rating }
  }

  claim if succeeds {
    every key: (Text, Text) {
      key == (walk_id.site_id, item_id) or mark_at(db, key) == mark_at(old db, key)
    }
  }

  var (site, walk) = own_walk(db, user, walk_id)
  edit finding = walk.findings.get(item_id) else fail calls.invalid(is_not_failed)
  if finding.mark is not :failed { fail calls.invalid(is_not_failed) }
  finding.severity = rating
  save(edit db, site, walk)
}

// The page calls this as the inspector types.
export mutation write_note(
  user: User,
  edit db: State,
  item_id: Text,
  walk_id: WalkId,
  typed: TextEdit,
) {
  run in background

  claim if succeeds { has_same_marks(old db, db) }

  var (site, walk) = own_walk(db, user, walk_id)
  _ = checklist.saved_item(db, item_id)
  _ = as_note(typed.text)
  walk.notes.get_or_insert(item_id, SavedText {}).apply(typed)
  save(edit db, site, walk)
}

fn as_note(text: Str) -> Note {
  Note.of(text) else fail calls.invalid("Keep the note to 1,000 characters.")
}

// Returns the visit's number. Any item without a mark is recorded as not seen.
export mutation finish(
  user: User,
  edit db: State,
  edit tx: Tx,
  walk_id: WalkId,
  seen: Seen<Marks>,
) -> Int {
  claim if succeeds { db.visit_at(walk_id.site_id, result) is not none }

  (site, walk) = own_walk(db, user, walk_id)
  number = db.visits.count_under(site.id) + 1
  findings = findings_to_save(db, user, tx.now, site, walk, seen)
  remove_recorded_fixes(edit db, site.id, findings)
  if findings.any((_, finding) => finding.mark is :failed) {
    chasing.report_visit(edit tx, site, number)
  }

  spec recorded = findings
  visit = Visit { inspector_id: user.id, finished: tx.now, findings, kind: walk.kind }
  db.visits.insert((site.id, number), Private(site.id, Frozen.of(visit)))
  db.walks.remove(site.id)

  // The rules read back the same values that the helpers' claims are about.
  prove db.visit_at(site.id, number) is some(saved)
    and identical(saved.findings, recorded)
    and saved.inspector_id == user.id
  prove identical((old db).walk_at(site.id), some(walk))
  number
}

fn findings_to_save(
  db: State,
  user: User,
  now: Moment,
  site: SiteAccess,
  walk: Walk,
  seen: Seen<Marks>,
) -> Map<Text, Finding> {
  proved require identical(db.walk_at(site.id), some(walk))
  claim if succeeds and db.is_valid() { state.has_marks_of(walk, result) }
  claim if succeeds and db.is_valid() { db.has_fixes_settled_by(site.id, walk, result) }
  claim if succeeds and db.is_valid() {
    every id: Text {
      if result.get(id)?.fix is some(fix) { db.fix_for(site.id, id) == fix }
    }
  }

  claim if succeeds and db.is_valid() { db.has_faults_listed_in(site.id, result) }
  claim if succeeds { db.has_no_own_pass(site.id, user.id, result) }
  claim if succeeds { db.has_no_stale_pass(site.id, walk, now, result) }
  claim if succeeds {
    every id, finding in result { state.has_evidence_of(walk, id, finding) }
  }

  stops = agenda.for_site(db, site)
  marks: Marks = stops.map(stop => seen_mark(walk, stop.item_id))
  seen.check_unchanged(marks, message: "This visit has changed. Look it over, and finish again.")
  if walk.findings.all((_, finding) => finding.mark is :not_seen) {
    fail calls.invalid("Pass or fail at least one item, or else discard this visit.")
  }

  check_passes(db, user, now, site, walk, stops)
  findings = final_findings(db, site, walk, stops)
  prove if db.is_valid() {
    every id: Text {
      if db.items.has(id) and agenda.needs_stop(db, site, id) { findings.has(id) }
    }
  }

  prove identical(site.visits(db), db.visits_to(site.id))
  findings
}

fn seen_mark(walk: Walk, item_id: Str) -> SeenMark {
  finding = walk.findings.get(item_id)
  SeenMark { item_id, mark: finding?.mark, rating: finding?.rating() }
}

// Refuses to finish a visit that has a pass which mustn't close its fault.
fn check_passes(db: State, user: User, now: Moment, site: SiteAccess, walk: Walk, stops: [Stop]) {
  claim succeeds == every stop in stops {
    if walk.findings.get(stop.item_id)?.mark == :passed {
      db.fix_for(site.id, stop.item_id)?.manager_id != user.id
        and (not stop.is_open or state.is_recent(walk, stop.item_id, now))
    }
  }

  own = stops.filter(stop => {
    walk.findings.get(stop.item_id)?.mark == :passed
      and access.has_own_fix(db, user, site, stop.item_id)
  })

  if not own.is_empty() {
    fail calls.forbidden(
      "You can't finish with a pass on your own fix. Change these marks, or have another inspector take over: {names_of(own)}."
    )
  }

  stale = stops.filter(stop => has_stale_pass(walk, stop, now))
  if not stale.is_empty() {
    fail calls.invalid(
      "A pass on an open fault is good for seven days. Mark these again: {names_of(stale)}."
    )
  }
}

fn names_of(stops: [Stop]) -> Text { stops.map(stop => "{stop.title} ({stop.area})").join(", ") }

fn final_findings(db: State, site: SiteAccess, walk: Walk, stops: [Stop]) -> Map<Text, Finding> {
  claim if succeeds {
    every stop in stops { result.has(stop.item_id) }
  }

  claim if succeeds {
    every id, finding in result {
      is_final(finding, walk.findings.get(id), db.fix_for(site.id, id))
        and state.has_evidence_of(walk, id, finding)
        and any stop in stops { stop.item_id == id }
    }
  }

  var findings = Map<Text, Finding>()
  for stop in stops {
    findings[stop.item_id] = final_finding(walk, stop, site.waiting_fix(db, stop.item_id))
  }

  findings
}

fn final_finding(walk: Walk, stop: Stop, waiting_fix: Fix?) -> Finding {
  claim if succeeds {
    is_final(result, walk.findings.get(stop.item_id), waiting_fix)
  }

  claim if succeeds { state.has_evidence_of(walk, stop.item_id, result) }

  var finding = walk.findings.get(stop.item_id) else unseen(stop)
  if walk.notes.get(stop.item_id) is some(note) { finding.note = as_note(note.text.trim()) }

  // A fix may have been claimed after the pass was marked. If it were left waiting, it would be
  // blamed for the item's next fault.
  if finding.mark is :passed { finding.fix = waiting_fix }
  finding
}

// A claim never changes a mark, and an item with no mark is never taken for a pass. A failure is
// only tied to the fix that it was marked with.
spec fn is_final(finding: Finding, marked: Finding?, waiting_fix: Fix?) -> Bool {
  finding.mark == (marked?.mark else :not_seen)
    and (marked is none or marked?.severity == finding.severity)
    and finding.fix == if finding.mark is :passed { waiting_fix } else { marked?.fix }
}

fn remove_recorded_fixes(edit db: State, site_id: Str, findings: Map<Text, Finding>) {
  claim identical(db, State { ..old db, fixes: db.fixes })
  claim every key: (Text, Text) {
    db.fixes.row(key)
      == if is_recorded(key, site_id, findings) { none } else { (old db).fixes.row(key) }
  }

  for item_id, finding in findings {
    invariant every key: (Text, Text) {
      is_removed = is_recorded(key, site_id, findings) and not _rest.has(key.1)
      db.fixes.row(key) == if is_removed { none } else { (old db).fixes.row(key) }
    }

    if finding.fix is not none { db.fixes.remove((site_id, item_id)) }
  }
}

spec fn is_recorded(key: (Text, Text), site_id: Str, findings: Map<Text, Finding>) -> Bool {
  key.0 == site_id and findings.get(key.1)?.fix is not none
}

export mutation discard(user: User, edit db: State, walk_id: WalkId) {
  (site, _) = own_walk(db, user, walk_id)
  db.walks.remove(site.id)
}

fn unseen(stop: Stop) -> Finding {
  Finding { title: stop.title, area: stop.area, mark: :not_seen }
}

fn open_walk(db: State, user: User, walk_id: WalkId) -> (SiteAccess, Walk) {
  site = access.site_to_work_at(db, user, walk_id.site_id, :inspect)
  walk = site.walk(db) else fail calls.invalid(is_over)
  if walk.id != walk_id.id { fail calls.invalid(is_over) }
  (site, walk)
}

pub fn own_walk(db: State, user: User, walk_id: WalkId) -> (SiteAccess, Walk) {
  (site, walk) = open_walk(db, user, walk_id)
  access.check_own_walk(db, user, walk)
  (site, walk)
}

pub fn save(edit db: State, site: SiteAccess, take walk: Walk) {
  claim identical(db.walk_at(site.id), some(old walk))

  db.walks.put(site.id, Private(site.id, walk))
}

// ## What the claims say

// An item's mark in the visit that's under way, with its time and its severity, by the ids of its
// site and of the item.
spec fn mark_at(db: State, key: (Text, Text)) -> (Mark, Moment, Severity)? {
  walk = db.walk_at(key.0) else return none
  finding = walk.findings.get(key.1) else return none
  (finding.mark, walk.marked_at(key.1), finding.severity)
}

// No mark has been made, changed, renewed, rerated or lost, at any site.
pub spec fn has_same_marks(before: State, after: State) -> Bool {
  every key: (Text, Text) { mark_at(after, key) == mark_at(before, key) }
}
