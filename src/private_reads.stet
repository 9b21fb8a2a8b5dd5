// Reads a site's private rows without asking who wants them, for the rules and for claims. Other
// modules' claims can name these, but one in main.stet stops their code from calling them.
part of state

pub fn State.visits_to(self, site_id: Str) -> List<Frozen<Visit>> {
  @visits_for(private_rows.read_as(site_id))
}

pub fn State.visit_at(self, site_id: Str, number: Int) -> Frozen<Visit>? {
  opened(@visits.get((site_id, number)), site_id)
}

pub fn State.walk_at(self, site_id: Str) -> Walk? { opened(@walks.get(site_id), site_id) }

pub fn State.fix_for(self, site_id: Str, item_id: Str) -> Fix? {
  opened(@fixes.get((site_id, item_id)), site_id)
}

// Returns none for a row that was saved under the wrong site, so such a row breaks its rule.
fn opened<T: Copy + Owned>(stored: Private<T>?, site_id: Str) -> T? {
  row = try stored
  row.read(private_rows.read_as(site_id))
}
