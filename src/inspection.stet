// A visit that's under way. This file starts, takes over and discards one, and its parts show it,
// mark it and finish it. They're one module, so that every call's address has `inspection` in it.
//
// To a user it's all a visit, but the code has a word for each stage and each view of one:
// - A `Walk` is a visit while it's under way. A site has at most one, which is saved with the marks
//   so far, each as a `Finding`.
// - A `Stop` is one item on a walk's list. Stops aren't saved, since agenda.stet works them out
//   from the checklist, the open faults and the marks.
// - A `Sheet` is a walk as the inspector's screen shows it. It has a `Line` for each stop, which
//   adds that item's mark, note and open fault.
// - A `Visit` is what a walk becomes when it's finished. It has a finding for every stop, and never
//   changes. Only these count toward an item's history.
part inspection/finishing, inspection/marks, inspection/sheet

import calls { SavedText, Seen, TextEdit }
import server/backend { Now, Tx, User }
import server/private_rows { Private }
import ../share/presses { Press }
import ../share/standing { Mark }
import ../share/urgency { Severity }
import ../share/visit_kind { VisitKind }
import ./access { SiteAccess }
import ./account
import ./agenda { Stop }
import ./chasing
import ./checklist
import ./faults { Fault }
import ./history
import ./ids { new_id }
import ./state { Finding, Fix, Note, State, Visit, Walk }

// Each call names the visit that its screen shows, so a late one can't land in the next visit.
pub data WalkId { site_id: Text, id: Text }

const is_over = "This visit has been finished or discarded."

// If a visit is already under way at the site, this returns that one, whatever its kind.
export mutation start(
  user: User,
  edit db: State,
  edit tx: Tx,
  site_id: Text,
  kind: VisitKind = :full,
  _press: Press = 0,
) -> WalkId {
  claim if succeeds { has_same_marks(old db, db) }
  claim if succeeds {
    db.walk_at(site_id)?.id == result.id
      and db.walk_at(site_id)?.kind == ((old db).walk_at(site_id)?.kind else kind)
  }

  site = access.site_to_work_at(db, user, site_id, :inspect)
  if site.walk(db) is some(walk) { return WalkId { site_id, id: walk.id } }
  stops = agenda.for_site(db, site)
  if kind is :recheck and not stops.any(stop => stop.has_fix) {
    fail calls.invalid("No fix is waiting here, so there's nothing to recheck.")
  }

  if stops.is_empty() {
    fail calls.invalid("There's nothing to check here yet. Ask an admin to write the checklist.")
  }

  prove if kind is :recheck { db.fixes.count_under(site.id) > 0 }
  id = new_id(edit tx)
  save(edit db, site, Walk { id, inspector_id: user.id, started: tx.now, kind })
  WalkId { site_id, id }
}

// The marks stay, and the report will be in the new inspector's name.
export mutation take_over(user: User, edit db: State, walk_id: WalkId, _press: Press = 0) {
  claim if succeeds { has_same_marks(old db, db) }

  (site, walk) = open_walk(db, user, walk_id)
  save(edit db, site, Walk { ..walk, inspector_id: user.id })
}

export mutation discard(user: User, edit db: State, walk_id: WalkId) {
  (site, _) = own_walk(db, user, walk_id)
  db.walks.remove(site.id)
}

fn open_walk(db: State, user: User, walk_id: WalkId) -> (SiteAccess, Walk) {
  site = access.site_to_work_at(db, user, walk_id.site_id, :inspect)
  walk = site.walk(db) else fail calls.invalid(is_over)
  if walk.id != walk_id.id { fail calls.invalid(is_over) }
  (site, walk)
}

pub fn own_walk(db: State, user: User, walk_id: WalkId) -> (SiteAccess, Walk) {
  (site, walk) = open_walk(db, user, walk_id)
  access.check_own_walk(db, user, walk)
  (site, walk)
}

pub fn save(edit db: State, site: SiteAccess, take walk: Walk) {
  claim identical(db.walk_at(site.id), some(old walk))

  db.walks.put(site.id, Private(site.id, walk))
}

fn unseen(stop: Stop) -> Finding {
  Finding { title: stop.title, area: stop.area, mark: :not_seen }
}
