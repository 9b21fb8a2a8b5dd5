// Which items a visit lists, and in what order.
import ../share/visit_kind { VisitKind }
import ./access { SiteAccess }
import ./checklist
import ./history
import ./state { State }

// An item that a visit might stop at.
pub data Stop {
  item_id: Text,
  title: Text,
  guidance: Text,
  area: Text,
  is_routine: Bool,  // It isn't retired, and the site has its area.
  is_open: Bool,
  has_fix: Bool,
  is_marked: Bool,
}

// The list of the visit that's under way. If there's none, it's what a full visit would list.
pub fn for_site(db: State, site: SiteAccess) -> List<Stop> {
  claim every id: Text {
    if checklist.has_item(db, id) and needs_stop(db, site, id) {
      any stop in result { stop.item_id == id }
    }
  }

  claim every at in 1..result.size {
    if db.fix_for(site.id, result[at].item_id) is not none {
      db.fix_for(site.id, result[at - 1].item_id) is not none
    }
  }

  claim every stop in result { db.items.has(stop.item_id) }

  // A recheck skips the routine checklist.
  claim if site.walk(db) is some(recheck) and recheck.kind is :recheck {
    every stop in result { stop.is_open or recheck.findings.has(stop.item_id) }
  }

  // The page sorts the stops into its sections by these.
  claim every stop in result {
    stop.is_open == history.has_open_fault(site.visits(db), stop.item_id)
      and stop.has_fix == (db.fix_for(site.id, stop.item_id) is not none)
  }

  (visits, walk) = (site.visits(db), site.walk(db))
  areas = checklist.in_order(db)
  stops = areas.flat_map(area => area.items.map(item => Stop {
    item_id: item.id,
    title: item.wording.title,
    guidance: item.wording.guidance,
    area: area.name,
    is_routine: not item.is_retired and not site.details.skipped_area_ids.has(area.id),
    is_open: history.standing_of(visits, item.id).is_open(),
    has_fix: site.waiting_fix(db, item.id) is not none,
    is_marked: walk is some(current) and current.findings.has(item.id),
  }))

  prove every area in areas {
    every item in area.items {
      any stop in stops {
        stop.item_id == item.id
          and stop.is_routine
            == (not item.is_retired and not site.details.skipped_area_ids.has(area.id))
      }
    }
  }

  prove every stop in stops { stop.is_open == history.has_open_fault(visits, stop.item_id) }
  prove every stop in stops {
    stop.is_marked == (walk is some(current) and current.findings.has(stop.item_id))
  }

  prove every stop in stops {
    stop.has_fix == (db.fix_for(site.id, stop.item_id) is not none)
  }

  arrange(stops, walk?.kind else :full)
}

// An open fault or a mark keeps an item on the visit, even once it's off the site's checklist. A
// recheck needs nothing else.
pub spec fn needs_stop(db: State, site: SiteAccess, item_id: Str) -> Bool {
  history.has_open_fault(site.visits(db), item_id)
    or (site.walk(db) is some(walk) and walk.findings.has(item_id))
    or (site.walk(db)?.kind != :recheck
      and db.items.row(item_id) is some(item)
      and not item.is_retired
      and not site.details.skipped_area_ids.has(item.area_id))
}

// Puts claimed fixes first, then the other open faults, and then the rest in walking order.
fn arrange(stops: [Stop], kind: VisitKind) -> List<Stop> {
  // Taking an item off the checklist never hides its fault, or drops a mark that has been made.
  claim every stop in stops {
    if (stop.is_routine and kind is :full) or stop.is_open or stop.is_marked { result.has(stop) }
  }

  claim every stop in result {
    stops.has(stop) and (kind is :full or stop.is_open or stop.is_marked)
  }

  claim every at in 1..result.size {
    if result[at].has_fix { result[at - 1].has_fix }
  }

  var listed =
    stops.filter(stop => (stop.is_routine and kind is :full) or stop.is_open or stop.is_marked)
  listed.sort_by(stop => if stop.has_fix { 0 } else if stop.is_open { 1 } else { 2 })
  listed
}
