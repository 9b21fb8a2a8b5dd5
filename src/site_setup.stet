// How admins add sites, change them and say who manages them.
import calls { Edit }
import server/backend { Staff, Tx }
import ../share/roles { Role }
import ./ids { new_id }
import ./naming
import ./state { Address, Days, Name, Site, State }

pub data SiteForm {
  name: Name,
  address: Address = "",
  days_between_visits: Days = 30,
  manager_ids: List<Text> = [],
  skipped_area_ids: List<Text> = [],
  is_archived: Bool = false,
}

export query saved_form(_: Staff, db: State, id: Text) -> SiteForm { form_of(db, id) }

// Returns the new site's id.
export mutation add(_: Staff, edit db: State, edit tx: Tx, details: SiteForm) -> Text {
  id = new_id(edit tx)
  save(edit db, tx, id, details)
  id
}

export mutation update(
  _: Staff,
  edit db: State,
  edit tx: Tx,
  id: Text,
  change: Edit<SiteForm>,
) -> SiteForm {
  saved = form_of(db, id)
  details = without_former_managers(change.over(saved), saved, tx)
  save(edit db, tx, id, details)
  details
}

// An earlier release left someone on their sites if they were invited again in another role. The
// form doesn't show them, so the admin couldn't tell why it was refused.
fn without_former_managers(take details: SiteForm, saved: SiteForm, tx: Tx) -> SiteForm {
  details.manager_ids.retain(id => is_manager(tx, id) or not saved.manager_ids.has(id))
  details
}

fn is_manager(tx: Tx, user_id: Str) -> Bool { tx.members.get(user_id)?.role == Role.manager.rank }

fn form_of(db: State, id: Str) -> SiteForm {
  site = db.sites.get(id) else fail calls.not_found("There's no such site.")
  Site { name, address, days_between_visits, manager_ids, skipped_area_ids, is_archived } = site
  SiteForm { name, address, days_between_visits, manager_ids, skipped_area_ids, is_archived }
}

fn save(edit db: State, tx: Tx, id: Str, details: SiteForm) {
  SiteForm { name, address, days_between_visits, manager_ids, skipped_area_ids, is_archived } =
    details
  naming.check_site_name(db, id, name)
  if manager_ids.any(manager_id => not is_manager(tx, manager_id)) {
    fail calls.invalid("Only a site manager can be put in charge of a site.")
  }

  db.sites.put(id, Site {
    name,
    address,
    days_between_visits,
    manager_ids,
    skipped_area_ids,
    is_archived,
  })
}

// Takes someone off all their sites, for when they stop being a manager.
pub fn remove_manager(edit db: State, manager_id: Str) {
  claim every id: Text {
    if db.sites.row(id) is some(site) { not site.manager_ids.has(manager_id) }
  }

  for id in db.sites.all().keys() {
    _ = db.sites.update(id, site => site.manager_ids.retain(other => other != manager_id))
  }
}
