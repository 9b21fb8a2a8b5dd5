// The sites that a user may see, and how each is doing.
import server/backend { Now, User }
import ../share/visit_kind { VisitKind }
import ./access { SiteAccess }
import ./account
import ./faults { Fault }
import ./history
import ./state { State }

// How many of a site's open faults have each label. Failed repairs are among the lingering ones,
// and the other counts cut across the labels.
pub data Counts {
  new: Int,
  lingering: Int,
  returned: Int,
  failed_repairs: Int,
  claimed: Int,
  critical: Int,
  late: Int,
  check_due: Int,
}

pub data VisitUnderWay { inspector: Text, kind: VisitKind }

pub data SiteSummary {
  key id: Text,
  name: Text,
  address: Text,
  managers: List<Text>,
  is_archived: Bool,
  last_full_visit: Moment?,  // none until its first visit, which is always full
  days_between_visits: Int,
  under_way: VisitUnderWay?,
  counts: Counts,
}

pub data SiteDetail { summary: SiteSummary, faults: List<Fault> }

export query list(user: User, now: Now, db: State) -> List<SiteSummary> {
  access.sites(db, user).map(site => summarize(db, site, faults.open_at(db, site, now)))
}

export query detail(user: User, now: Now, db: State, id: Text) -> SiteDetail {
  site = access.site(db, user, id)
  open = faults.open_at(db, site, now)
  SiteDetail { summary: summarize(db, site, open), faults: open }
}

fn summarize(db: State, site: SiteAccess, open: [Fault]) -> SiteSummary {
  // The page works out when the next visit is due from these alone.
  claim result.last_full_visit == history.last_full_visit(site.visits(db))
    and result.days_between_visits == site.details.days_between_visits

  SiteSummary {
    id: site.id,
    name: site.details.name,
    address: site.details.address,
    managers: site.details.manager_ids.map(id => account.name_of(db, id)),
    is_archived: site.details.is_archived,
    last_full_visit: history.last_full_visit(site.visits(db)),
    days_between_visits: site.details.days_between_visits,
    under_way: site.walk(db).map(walk => VisitUnderWay {
      inspector: account.name_of(db, walk.inspector_id),
      kind: walk.kind,
    }),
    counts: Counts {
      new: open.count(fault => fault.label is :new),
      lingering: open.count(fault => fault.label is :lingering),
      returned: open.count(fault => fault.label is :returned),
      failed_repairs: open.count(fault => fault.is_failed_repair),
      claimed: open.count(fault => fault.fix is not none),
      critical: open.count(fault => fault.severity is :critical),
      late: open.count(fault => fault.flag == :late),
      check_due: open.count(fault => fault.flag == :check_due),
    },
  }
}
