// What the inspector's screen shows of a visit that's under way.
part of inspection

// What the inspector works through. `number` is what the visit will be called once it's finished.
pub data Sheet {
  walk: WalkId,
  site: Text,
  number: Int,
  kind: VisitKind,
  inspector: Text,
  started: Moment,
  is_mine: Bool,
  lines: List<Line>,
}

// `has_unchecked_fix` says that the item was failed before its fix was claimed, and `has_own_fix`
// that the person who is reading claimed it.
pub data Line {
  stop: Stop,
  fault: Fault?,
  mark: Mark?,
  marked_at: Moment?,
  rating: Severity?,
  note: SavedText,
  photo_ids: List<Text>,
  has_unchecked_fix: Bool,
  has_own_fix: Bool,
  has_stale_pass: Bool,
}

export query sheet(user: User, now: Now, db: State, site_id: Text) -> Sheet {
  site = access.site_to_work_at(db, user, site_id, :inspect)
  walk = site.walk(db) else fail calls.not_found(is_over)
  open = faults.open_at(db, site, now)
  Sheet {
    walk: WalkId { site_id, id: walk.id },
    site: site.details.name,
    number: site.visits(db).size + 1,
    kind: walk.kind,
    inspector: account.name_of(db, walk.inspector_id),
    started: walk.started,
    is_mine: walk.inspector_id == user.id,
    lines: agenda.for_site(db, site).map(stop => {
      line_for(walk, stop, open, now, access.has_own_fix(db, user, site, stop.item_id))
    }),
  }
}

fn line_for(walk: Walk, stop: Stop, open: [Fault], now: Moment, has_own_fix: Bool) -> Line {
  finding = walk.findings.get(stop.item_id)
  Line {
    stop,
    fault: open.first_where(fault => fault.item_id == stop.item_id),
    mark: finding?.mark,
    marked_at: walk.mark_times.get(stop.item_id),
    rating: finding?.rating(),
    note: walk.notes.get(stop.item_id) else SavedText {},
    photo_ids: finding?.photo_ids() else [],
    has_unchecked_fix: stop.has_fix and finding?.mark == :failed and finding?.fix is none,
    has_own_fix,
    has_stale_pass: has_stale_pass(walk, stop, now),
  }
}
