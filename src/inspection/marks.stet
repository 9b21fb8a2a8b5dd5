// The marks, ratings and notes that an inspector puts on a visit's items.
part of inspection

const is_not_failed = "Only a failure can be rated. Mark this item again."

// `shown_fix_id` names the claimed fix that was on the inspector's screen, if there was one.
export mutation set_mark(
  user: User,
  now: Now,
  edit db: State,
  item_id: Text,
  walk_id: WalkId,
  mark: Mark,
  shown_fix_id: Text?,
) {
  // The mark is saved as it was sent, and is tied to the waiting fix just if that was checked.
  spec waiting = (old db).fix_for(walk_id.site_id, item_id)
  spec was_checked = waiting?.id == shown_fix_id and mark is not :not_seen
  claim if succeeds {
    db.walk_at(walk_id.site_id) is some(saved)
      and saved.findings.get(item_id) is some(finding)
      and finding.mark == mark
      and saved.marked_at(item_id) == now
      and finding.fix == if was_checked { waiting } else { none }
  }

  // A failure keeps the rating that it had, or else starts with its open fault's, or else as Major.
  spec kept = (old db).walk_at(walk_id.site_id)?.findings.get(item_id)?.rating()
  spec of_fault = history.urgency_of((old db).visits_to(walk_id.site_id), item_id)?.severity
  claim if succeeds and mark is :failed {
    db.walk_at(walk_id.site_id)?.findings.get(item_id)?.severity == (kept else of_fault else :major)
  }

  // On a recheck, only an open fault can get a first mark.
  claim if succeeds
      and (old db).walk_at(walk_id.site_id) is some(recheck)
      and recheck.kind is :recheck {
    recheck.findings.has(item_id)
      or history.has_open_fault((old db).visits_to(walk_id.site_id), item_id)
  }

  claim if succeeds and mark is :passed { waiting?.manager_id != user.id }
  claim if succeeds {
    every key: (Text, Text) {
      key == (walk_id.site_id, item_id) or saved_mark(db, key) == saved_mark(old db, key)
    }
  }

  var (site, walk) = own_walk(db, user, walk_id)
  stops = agenda.for_site(db, site)
  stop =
    stops.first_where(it => it.item_id == item_id) else fail calls.invalid(why_unlisted(walk.kind))
  if mark is :passed and access.has_own_fix(db, user, site, item_id) {
    fail calls.forbidden("You claimed this fix, so only another inspector can pass it.")
  }

  fix = checked_fix(site.waiting_fix(db, item_id), shown_fix_id, mark)
  open_severity = history.urgency_of(site.visits(db), item_id)?.severity
  put_mark(edit walk.findings, stop, mark, fix, urgency.first_rating(open_severity))
  walk.mark_times[item_id] = now
  save(edit db, site, walk)
}

table why_unlisted(kind: VisitKind) -> Str {
  :full    => "That item has been taken off this visit."
  :recheck => "That item isn't on this recheck."
}

fn put_mark(
  edit findings: Map<Text, Finding>,
  stop: Stop,
  mark: Mark,
  fix: Fix?,
  first_rating: Severity,
) {
  claim findings.get(stop.item_id) is some(finding)
    and finding.mark == mark
    and finding.fix == fix
    and finding.title == stop.title
    and finding.area == stop.area
    and finding.severity == ((old findings).get(stop.item_id)?.rating() else first_rating)
  claim findings.get(stop.item_id)?.photos == ((old findings).get(stop.item_id)?.photos else [])
  claim every id: Text {
    id == stop.item_id or identical(findings.get(id), (old findings).get(id))
  }

  earlier = findings.get(stop.item_id) else unseen(stop)
  severity = earlier.rating() else first_rating
  findings[stop.item_id] = Finding {
    ..copy earlier,
    title: stop.title,
    area: stop.area,
    mark,
    fix,
    severity,
  }
}

// The fix that a mark passes judgment on.
fn checked_fix(take waiting: Fix?, shown_id: Text?, mark: Mark) -> Fix? {
  // Nobody is blamed for a fix that the inspector wasn't shown, or didn't get to see.
  claim if result is some(fix) { shown_id == fix.id and mark is not :not_seen }
  claim result is none or result == waiting
  claim if waiting is some(fix) and shown_id == fix.id and mark is not :not_seen {
    result?.id == fix.id
  }

  if mark is :not_seen or waiting?.id != shown_id { none } else { waiting }
}

// This isn't marking again, so it has no say in whether a fix was checked.
export mutation rate(user: User, edit db: State, item_id: Text, walk_id: WalkId, rating: Severity) {
  claim if succeeds {
    (old db).walk_at(walk_id.site_id)?.findings.get(item_id) is some(failure)
      and failure.mark is :failed
      and db.walk_at(walk_id.site_id)?.findings.get(item_id)
        == Finding { ..failure, severity: rating }
  }

  claim if succeeds {
    every key: (Text, Text) {
      key == (walk_id.site_id, item_id) or saved_mark(db, key) == saved_mark(old db, key)
    }
  }

  var (site, walk) = own_walk(db, user, walk_id)
  edit finding = walk.findings.get(item_id) else fail calls.invalid(is_not_failed)
  if finding.mark is not :failed { fail calls.invalid(is_not_failed) }
  finding.severity = rating
  save(edit db, site, walk)
}

// The page calls this as the inspector types.
export mutation write_note(
  user: User,
  edit db: State,
  item_id: Text,
  walk_id: WalkId,
  typed: TextEdit,
) {
  run in background

  claim if succeeds { has_same_marks(old db, db) }

  var (site, walk) = own_walk(db, user, walk_id)
  _ = checklist.saved_item(db, item_id)
  _ = as_note(typed.text)
  walk.notes.get_or_insert(item_id, SavedText {}).apply(typed)
  save(edit db, site, walk)
}

fn as_note(text: Str) -> Note {
  Note.of(text) else fail calls.invalid("Keep the note to 1,000 characters.")
}

// ## What the claims say

// An item's mark in the visit that's under way, with its time and its severity, by the ids of its
// site and of the item.
spec fn saved_mark(db: State, key: (Text, Text)) -> (Mark, Moment, Severity)? {
  walk = db.walk_at(key.0) else return none
  finding = walk.findings.get(key.1) else return none
  (finding.mark, walk.marked_at(key.1), finding.severity)
}

// No mark has been made, changed, renewed, rerated or lost, at any site.
pub spec fn has_same_marks(before: State, after: State) -> Bool {
  every key: (Text, Text) { saved_mark(after, key) == saved_mark(before, key) }
}
