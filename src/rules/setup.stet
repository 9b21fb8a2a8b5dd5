// The rules on people's names, the sites and the checklist.
part of state

fn proved_setup_rules(before: State, after: State, edit tx: saved_state.Tx) {
  kept_setup =
    tx.keeps_rule("only an admin changes the setup", is_admin(tx) or leaves_setup(before, after))
  proved require kept_setup

  kept_rows =
    tx.keeps_rule("nothing that a visit refers to is deleted", deletes_no_setup(before, after))
  proved require kept_rows
}

fn unproved_setup_rules(before: State, after: State, edit tx: saved_state.Tx) {
  tx.guard_rule(
    "only an admin sets someone else's name",
    is_admin(tx) or sets_only_own_name(before, after, tx),
  )
  tx.guard_rule("nothing is given a name that's taken", new_names_are_free(before, after))
  tx.guard_rule(
    "a manager who is given another role loses their sites",
    sites_go_with_the_role(after, tx),
  )
}

fn is_admin(tx: saved_state.Tx) -> Bool { tx.role >= Role.admin.rank }

fn leaves_setup(before: State, after: State) -> Bool {
  after.sites.all_changes(before.sites, (_, _, _) => false)
    and after.areas.all_changes(before.areas, (_, _, _) => false)
    and after.items.all_changes(before.items, (_, _, _) => false)
}

fn deletes_no_setup(before: State, after: State) -> Bool {
  after.sites.all_changes(before.sites, (_, _, site) => site is not none)
    and after.areas.all_changes(before.areas, (_, _, area) => area is not none)
    and after.items.all_changes(before.items, (_, _, item) => item is not none)
}

fn sets_only_own_name(before: State, after: State, tx: saved_state.Tx) -> Bool {
  after.names.all_changes(before.names, (id, _, _) => id == tx.user_id)
}

// Twins that an earlier release saved may keep their names, so this isn't an invariant.
fn new_names_are_free(before: State, after: State) -> Bool {
  for_sites = after.sites.all_changes(before.sites, (_, old_site, new_site) => {
    site = new_site else return true
    old_site?.name == site.name
      or has_no_twin(site.name, after.sites.all().map(it => it.value().name))
  })

  for_areas = after.areas.all_changes(before.areas, (_, old_area, new_area) => {
    area = new_area else return true
    old_area?.name == area.name
      or has_no_twin(area.name, after.areas.all().map(it => it.value().name))
  })

  for_sites and for_areas and after.items.all_changes(before.items, (_, old_item, new_item) => {
    item = new_item else return true
    if old_item?.title == item.title and old_item?.area_id == item.area_id { return true }
    neighbors = after.items.all_with_key(it => it.area, item.area_id)
    has_no_twin(item.title, neighbors.map(it => it.value().title))
  })
}

// `names` includes this one.
fn has_no_twin(name: Str, names: [Text]) -> Bool {
  key = naming.key(name)
  names.count(other => naming.key(other) == key) == 1
}

fn sites_go_with_the_role(after: State, tx: saved_state.Tx) -> Bool {
  tx.members.new_roles().all(given => {
    given.role == Role.manager.rank
      or after.sites.all().values().all(site => not site.manager_ids.has(given.id))
  })
}
