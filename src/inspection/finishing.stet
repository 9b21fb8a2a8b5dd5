// Turns a visit that's under way into a finished one, unless a pass in it mustn't close its fault.
part of inspection

// The marks as the inspector saw them when they chose to finish.
pub type Marks = List<SeenMark>
pub data SeenMark { item_id: Text, mark: Mark?, rating: Severity? }

// Returns the visit's number. Any item without a mark is recorded as not seen.
export mutation finish(
  user: User,
  edit db: State,
  edit tx: Tx,
  walk_id: WalkId,
  seen: Seen<Marks>,
) -> Int {
  claim if succeeds { db.visit_at(walk_id.site_id, result) is not none }

  (site, walk) = own_walk(db, user, walk_id)
  number = db.visits.count_under(site.id) + 1
  findings = findings_to_save(db, user, tx.now, site, walk, seen)
  remove_recorded_fixes(edit db, site.id, findings)
  if findings.any((_, finding) => finding.mark is :failed) {
    chasing.report_visit(edit tx, site, number)
  }

  spec recorded = findings
  visit = Visit { inspector_id: user.id, finished: tx.now, findings, kind: walk.kind }
  db.visits.insert((site.id, number), Private(site.id, Frozen.of(visit)))
  db.walks.remove(site.id)

  // The rules read back the same values that the helpers' claims are about.
  prove db.visit_at(site.id, number) is some(saved)
    and identical(saved.findings, recorded)
    and saved.inspector_id == user.id
  prove identical((old db).walk_at(site.id), some(walk))
  number
}

fn findings_to_save(
  db: State,
  user: User,
  now: Moment,
  site: SiteAccess,
  walk: Walk,
  seen: Seen<Marks>,
) -> Map<Text, Finding> {
  proved require identical(db.walk_at(site.id), some(walk))
  claim if succeeds and db.is_valid() { state.has_marks_of(walk, result) }
  claim if succeeds and db.is_valid() { db.has_fixes_settled_by(site.id, walk, result) }
  claim if succeeds and db.is_valid() {
    every id: Text {
      if result.get(id)?.fix is some(fix) { db.fix_for(site.id, id) == fix }
    }
  }

  claim if succeeds and db.is_valid() { db.has_faults_listed_in(site.id, result) }
  claim if succeeds { db.has_no_own_pass(site.id, user.id, result) }
  claim if succeeds { db.has_no_stale_pass(site.id, walk, now, result) }
  claim if succeeds {
    every id, finding in result { state.has_evidence_of(walk, id, finding) }
  }

  stops = agenda.for_site(db, site)
  marks: Marks = stops.map(stop => seen_mark(walk, stop.item_id))
  seen.check_unchanged(marks, message: "This visit has changed. Look it over, and finish again.")
  if walk.findings.all((_, finding) => finding.mark is :not_seen) {
    fail calls.invalid("Pass or fail at least one item, or else discard this visit.")
  }

  check_passes(db, user, now, site, walk, stops)
  findings = final_findings(db, site, walk, stops)
  prove if db.is_valid() {
    every id: Text {
      if db.items.has(id) and agenda.needs_stop(db, site, id) { findings.has(id) }
    }
  }

  prove identical(site.visits(db), db.visits_to(site.id))
  findings
}

fn seen_mark(walk: Walk, item_id: Str) -> SeenMark {
  finding = walk.findings.get(item_id)
  SeenMark { item_id, mark: finding?.mark, rating: finding?.rating() }
}

// ## The passes that are refused

const pass_lifetime = 168h

// Refuses to finish a visit that has a pass which mustn't close its fault.
fn check_passes(db: State, user: User, now: Moment, site: SiteAccess, walk: Walk, stops: [Stop]) {
  claim succeeds == every stop in stops {
    if walk.findings.get(stop.item_id)?.mark == :passed {
      db.fix_for(site.id, stop.item_id)?.manager_id != user.id
        and (not stop.is_open or state.is_recent(walk, stop.item_id, now))
    }
  }

  own = stops.filter(stop => {
    walk.findings.get(stop.item_id)?.mark == :passed
      and access.has_own_fix(db, user, site, stop.item_id)
  })

  if not own.is_empty() {
    fail calls.forbidden(
      "You can't finish with a pass on your own fix. Change these marks, or have another inspector take over: {names_of(own)}."
    )
  }

  stale = stops.filter(stop => has_stale_pass(walk, stop, now))
  if not stale.is_empty() {
    fail calls.invalid(
      "A pass on an open fault is good for seven days. Mark these again: {names_of(stale)}."
    )
  }
}

fn has_stale_pass(walk: Walk, stop: Stop, now: Moment) -> Bool {
  stop.is_open
    and walk.findings.get(stop.item_id)?.mark == :passed
    and now - walk.marked_at(stop.item_id) > pass_lifetime
}

fn names_of(stops: [Stop]) -> Text { stops.map(stop => "{stop.title} ({stop.area})").join(", ") }

// ## What's saved

fn final_findings(db: State, site: SiteAccess, walk: Walk, stops: [Stop]) -> Map<Text, Finding> {
  claim if succeeds {
    every stop in stops { result.has(stop.item_id) }
  }

  claim if succeeds {
    every id, finding in result {
      is_final(finding, walk.findings.get(id), db.fix_for(site.id, id))
        and state.has_evidence_of(walk, id, finding)
        and any stop in stops { stop.item_id == id }
    }
  }

  var findings = Map<Text, Finding>()
  for stop in stops {
    findings[stop.item_id] = final_finding(walk, stop, site.waiting_fix(db, stop.item_id))
  }

  findings
}

fn final_finding(walk: Walk, stop: Stop, waiting_fix: Fix?) -> Finding {
  claim if succeeds {
    is_final(result, walk.findings.get(stop.item_id), waiting_fix)
  }

  claim if succeeds { state.has_evidence_of(walk, stop.item_id, result) }

  var finding = walk.findings.get(stop.item_id) else unseen(stop)
  if walk.notes.get(stop.item_id) is some(note) { finding.note = as_note(note.text.trim()) }

  // A fix may have been claimed after the pass was marked. If it were left waiting, it would be
  // blamed for the item's next fault.
  if finding.mark is :passed { finding.fix = waiting_fix }
  finding
}

// A claim never changes a mark, and an item with no mark is never taken for a pass. A failure is
// only tied to the fix that it was marked with.
spec fn is_final(finding: Finding, marked: Finding?, waiting_fix: Fix?) -> Bool {
  finding.mark == (marked?.mark else :not_seen)
    and (marked is none or marked?.severity == finding.severity)
    and finding.fix == if finding.mark is :passed { waiting_fix } else { marked?.fix }
}

fn remove_recorded_fixes(edit db: State, site_id: Str, findings: Map<Text, Finding>) {
  claim identical(db, State { ..old db, fixes: db.fixes })
  claim every key: (Text, Text) {
    db.fixes.row(key)
      == if is_recorded(key, site_id, findings) { none } else { (old db).fixes.row(key) }
  }

  for item_id, finding in findings {
    invariant every key: (Text, Text) {
      is_removed = is_recorded(key, site_id, findings) and not _rest.has(key.1)
      db.fixes.row(key) == if is_removed { none } else { (old db).fixes.row(key) }
    }

    if finding.fix is not none { db.fixes.remove((site_id, item_id)) }
  }
}

spec fn is_recorded(key: (Text, Text), site_id: Str, findings: Map<Text, Finding>) -> Bool {
  key.0 == site_id and findings.get(key.1)?.fix is not none
}
