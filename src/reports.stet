// A site's finished visits, and the report of each.
import calls
import fields
import server/backend { User }
import ../share/visit_kind { VisitKind }
import ./access
import ./account
import ./fixes { ShownFix }
import ./history { Step }
import ./state { Finding, State, Visit }

pub data VisitSummary {
  number: Int,
  kind: VisitKind,
  finished: Moment,
  inspector: Text,
  passed: Int,
  failed: Int,
  not_seen: Int,
}

pub VisitSummary is fields.Fields

// One visit's finding on one item. `closed_fault` says that it's a pass which closed an open fault.
pub data Entry {
  item_id: Text,
  title: Text,
  area: Text,
  step: Step,
  closed_fault: Bool,
  note: Text,
  photo_ids: List<Text>,
  fix: ShownFix?,
}

pub data Report { site: Text, summary: VisitSummary, entries: List<Entry> }

export query list(user: User, db: State, site_id: Text) -> List<VisitSummary> {
  visits = access.site(db, user, site_id).visits(db)
  List.filled_by(visits.size, index => summarize(db, index + 1, visits[index]))
}

// The labels are those that the visit gave, whatever has happened since.
export query report(user: User, db: State, site_id: Text, number: Int) -> Report {
  site = access.site(db, user, site_id)
  visits = site.visits(db)
  if not (1 <= number <= visits.size) { fail calls.not_found("This site has no such visit.") }

  index = number - 1
  Report {
    site: site.details.name,
    summary: summarize(db, number, visits[index]),
    entries: visits[index].findings.map((item_id, finding) => {
      entry_at(db, item_id, finding, history.steps(visits, item_id), index)
    }),
  }
}

// `steps` are all of the item's, and `index` is the place among them of the finding's visit.
pub fn entry_at(db: State, item_id: Str, finding: Finding, steps: [Step], index: Int) -> Entry {
  claim result.note == finding.note and result.photo_ids == finding.photos.map(photo => photo.id)

  Entry {
    item_id,
    title: finding.title,
    area: finding.area,
    step: steps[index],
    closed_fault: finding.mark is :passed and index > 0 and steps[index - 1].standing.is_open(),
    note: finding.note,
    photo_ids: finding.photo_ids(),
    fix: finding.fix.map(fix => fixes.shown(db, fix)),
  }
}

fn summarize(db: State, number: Int, visit: Frozen<Visit>) -> VisitSummary {
  VisitSummary {
    number,
    kind: visit.kind,
    finished: visit.finished,
    inspector: account.name_of(db, visit.inspector_id),
    passed: visit.findings.count((_, finding) => finding.mark is :passed),
    failed: visit.findings.count((_, finding) => finding.mark is :failed),
    not_seen: visit.findings.count((_, finding) => finding.mark is :not_seen),
  }
}
