// How a site's items have fared from one visit to the next.
import fields
import server/backend { User }
import ../share/standing { Standing }
import ./access
import ./account
import ./checklist
import ./fixes { ShownFix }
import ./history { Step }
import ./reports { Entry }
import ./state { State }

pub data GridRow { item_id: Text, title: Text, area: Text, trail: List<Step> }

pub GridRow is fields.Fields

// Has a row for each item that any of the site's latest visits listed, in walking order.
export query grid(user: User, db: State, site_id: Text) -> List<GridRow> {
  visits = access.site(db, user, site_id).visits(db)
  rows = checklist.in_order(db).flat_map(area => area.items.map(item => GridRow {
    item_id: item.id,
    title: item.wording.title,
    area: area.name,
    trail: history.trail(visits, item.id),
  }))

  rows.filter(row => row.trail.any(step => step.mark is not none))
}

pub data SignedEntry { inspector: Text, entry: Entry }

// All that has happened to one item at one site. The newest entry comes first.
pub data Timeline {
  site: Text,
  title: Text,
  area: Text,
  standing: Standing,
  waiting_fix: ShownFix?,
  entries: List<SignedEntry>,
}

export query of_item(user: User, db: State, site_id: Text, item_id: Text) -> Timeline {
  site = access.site(db, user, site_id)
  item = checklist.saved_item(db, item_id)
  visits = site.visits(db)
  steps = history.steps(visits, item_id)

  var entries = List<SignedEntry>()
  for index, visit in reverse visits {
    finding = visit.findings.get(item_id) else continue
    entry = reports.entry_at(db, item_id, finding, steps, index)
    entries.push(SignedEntry { inspector: account.name_of(db, visit.inspector_id), entry })
  }

  Timeline {
    site: site.details.name,
    title: item.title,
    area: checklist.saved_area(db, item.area_id).name,
    standing: history.standing_of(visits, item_id),
    waiting_fix: site.waiting_fix(db, item_id).map(fix => fixes.shown(db, fix)),
    entries,
  }
}
