// The open faults, as the screens show them.
import fields
import server/backend { Now, User }
import ../share/standing { Label, Standing }
import ../share/urgency { Flag, Severity }
import ./access { SiteAccess }
import ./checklist { ListedItem }
import ./fixes { ShownFix }
import ./history { Step, Urgency }
import ./state { State, Visit }

pub data Fault {
  key item_id: Text,
  title: Text,
  area: Text,
  label: Label,
  is_failed_repair: Bool,
  severity: Severity,
  deadline: Moment,
  flag: Flag?,
  since: Moment,          // when the visit that opened it was finished
  failures: Int,          // how many visits have failed it since then, counting that one
  note: Text,             // the latest that any of those visits has
  photo_ids: List<Text>,  // likewise
  last_failed_in: Int,    // a visit's number
  fix: ShownFix?,
  last_fix: ShownFix?,  // that a visit recorded, for a returned fault or a failed repair
  trail: List<Step>,
}

// A site's open faults, in walking order.
pub fn open_at(db: State, site: SiteAccess, now: Moment) -> List<Fault> {
  claim every fault in result { is_labeled_by(site.visits(db), fault) }
  claim every fault in result { is_due_by(site.visits(db), fault) }
  claim every fault in result {
    is_flagged_at(now, db.fix_for(site.id, fault.item_id) is not none, fault)
  }

  // No fault is left out, even if its item has been retired or its area is skipped.
  claim every id: Text {
    if checklist.has_item(db, id) and history.has_open_fault(site.visits(db), id) {
      any fault in result { fault.item_id == id }
    }
  }

  visits = site.visits(db)
  var open = List<Fault>()
  areas = checklist.in_order(db)
  for areas_done, area in areas {
    invariant every at in 0..areas_done { has_faults_of(open, areas[at].items, visits) }

    for items_done, item in area.items {
      invariant every at in 0..areas_done { has_faults_of(open, areas[at].items, visits) }
      invariant has_faults_of(open, area.items[..items_done], visits)

      standing = history.standing_of(visits, item.id)
      label = standing.label else continue
      failures = history.failures_since_pass(visits, item.id)
      Urgency { severity, deadline } =
        history.urgency_of(visits, item.id) else panic("an open fault has a failure")
      fix = site.waiting_fix(db, item.id).map(waiting => fixes.shown(db, waiting))
      open.push(Fault {
        item_id: item.id,
        title: item.wording.title,
        area: area.name,
        label,
        is_failed_repair: standing.is_failed_repair,
        severity,
        deadline,
        flag: urgency.flag_at(now, deadline, has_waiting_fix: fix is not none),
        since: failures[0].at,
        failures: failures.size,
        note: failures.last_where(it => not it.finding.note.is_blank())?.finding.note else "",
        photo_ids: failures.last_where(it => not it.finding.photos.is_empty())?.finding.photo_ids()
          else [],
        last_failed_in: failures[failures.size - 1].visit,
        fix,
        last_fix: if label is :returned or standing.is_failed_repair {
          history.last_fix(visits, item.id).map(recorded => fixes.shown(db, recorded))
        } else {
          none
        },
        trail: history.trail(visits, item.id),
      })
    }
  }

  open
}

spec fn is_labeled_by(visits: [Frozen<Visit>], fault: Fault) -> Bool {
  history.has_open_fault(visits, fault.item_id) and any standing: Standing {
    history.follows_from(standing, visits, fault.item_id, visits.size)
      and standing.label == fault.label
      and standing.is_failed_repair == fault.is_failed_repair
  }
}

spec fn is_due_by(visits: [Frozen<Visit>], fault: Fault) -> Bool {
  history.urgency_of(visits, fault.item_id)
    == Urgency { severity: fault.severity, deadline: fault.deadline }
}

// A fix changes which flag a fault has, and never whether it has one.
spec fn is_flagged_at(now: Moment, has_waiting_fix: Bool, fault: Fault) -> Bool {
  (fault.flag is not none) == (now > fault.deadline)
    and if fault.flag is some(flag) { (flag is :check_due) == has_waiting_fix }
}

spec fn has_faults_of(open: [Fault], items: [ListedItem], visits: [Frozen<Visit>]) -> Bool {
  every item in items {
    if history.has_open_fault(visits, item.id) {
      any fault in open { fault.item_id == item.id }
    }
  }
}

// A row of the table of all faults. `stage` says who has to act next.
pub data FaultRow { site_id: Text, site: Text, stage: Stage, fault: Fault }

pub type Stage = to_fix | fix_claimed

pub FaultRow is fields.Fields

// The open faults at every site that the user may see, unless it's archived.
export query list(user: User, now: Now, db: State) -> List<FaultRow> {
  rows_at(db, access.active_sites(db, user), now)
}

// The earliest deadline comes first. Ties go by the order of `sites`, and then by walking order.
pub fn rows_at(db: State, sites: [SiteAccess], now: Moment) -> List<FaultRow> {
  claim every row in result {
    any site in sites { site.id == row.site_id and site.details.name == row.site }
  }

  claim every at in 1..result.size { result[at - 1].fault.deadline <= result[at].fault.deadline }

  rows = sites.flat_map(site => open_at(db, site, now).map(fault => FaultRow {
    site_id: site.id,
    site: site.details.name,
    stage: if fault.fix is none { :to_fix } else { :fix_claimed },
    fault,
  }))

  rows.sorted_by(row => row.fault.deadline)
}
