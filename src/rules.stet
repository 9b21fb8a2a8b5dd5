// The rules that run after every change, whichever mutation made it. If one is broken, nothing is
// saved. Those with a `proved require` are also proved for every mutation.
part of state

pub State is saved_state.Stored {
  keeps_members = true
  keeps_jobs = true
  staff_role = Role.admin.rank  // An export that takes `Staff` is only for admins.

  fn rules(before: State, after: State, edit tx: saved_state.Tx) {
    // A new table won't compile until it's listed here.
    State { names, sites, areas, items } = after

    is_admin = tx.role >= Role.admin.rank

    only_own_name = names.all_changes(before.names, (id, _, _) => id == tx.user_id)
    tx.guard_rule("only an admin sets someone else's name", is_admin or only_own_name)

    leaves_setup = sites.all_changes(before.sites, (_, _, _) => false)
      and areas.all_changes(before.areas, (_, _, _) => false)
      and items.all_changes(before.items, (_, _, _) => false)
    kept_setup = tx.keeps_rule("only an admin changes the setup", is_admin or leaves_setup)
    proved require kept_setup

    deletes_nothing = sites.all_changes(before.sites, (_, _, site) => site is not none)
      and areas.all_changes(before.areas, (_, _, area) => area is not none)
      and items.all_changes(before.items, (_, _, item) => item is not none)
    kept_rows = tx.keeps_rule("nothing that a visit refers to is deleted", deletes_nothing)
    proved require kept_rows
  }
}
