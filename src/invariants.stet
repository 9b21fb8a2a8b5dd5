// What's true of all the saved rows, and which some of the rules' proofs rest on.
part of state

pub spec fn State.is_valid(self) -> Bool { @has_all_areas() and @has_sound_walks() }

pub proof fn new_state_is_valid() { claim State {}.is_valid() }

spec fn State.has_all_areas(self) -> Bool {
  every id: Text {
    if @items.row(id) is some(item) { @areas.has(item.area_id) }
  }
}

fn items_have_areas(before: State, after: State) -> Bool {
  after.items.all_new_values(before.items, item => item.area_id, id => after.areas.has(id))
}

// In each visit that's under way, every mark is for an item, and any fix that it has is waiting.
spec fn State.has_sound_walks(self) -> Bool {
  every site_id: Text { @has_sound_walk(site_id) }
}

spec fn State.has_sound_walk(self, site_id: Str) -> Bool {
  if @walk_at(site_id) is some(walk) {
    every id, finding in walk.findings { @items.has(id) and @agrees_with(finding, site_id, id) }
  }
}

fn State.are_walks_sound(self) -> Bool {
  claim if result { @has_sound_walks() }

  site_ids = @walks.all().keys()
  for done, site_id in site_ids {
    invariant every at in 0..done { @has_sound_walk(site_ids[at]) }

    walk = @walk_at(site_id) else continue
    if not walk.findings.all(
      (id, finding) => @items.has(id) and @agrees_with(finding, site_id, id)
    ) {
      return false
    }
  }

  true
}

// Whether the finding's fix, if it has one, is waiting.
fn State.agrees_with(self, finding: Finding, site_id: Str, item_id: Str) -> Bool {
  finding.fix is none or finding.fix == @fix_for(site_id, item_id)
}
