// The rules that run after every change, whichever mutation made it. If one is broken, nothing is
// saved. The files in rules/ have them by subject.
//
// A rule is also proved for every mutation just if the line after it is a `proved require`. Write
// it with `keeps_rule` if its proof holds for any rows. If that needs the invariants, Stet has it
// written with `guard_rule`, and its proof begins with `if starts_valid`.
part of state

pub State is saved_state.Stored {
  keeps_members = true
  keeps_jobs = true
  keeps_files = true
  staff_role = Role.admin.rank  // An export that takes `Staff` is only for admins.

  fn rules(before: State, after: State, edit tx: saved_state.Tx) {
    // A new table won't compile until it's listed here.
    State { names: _, sites: _, areas: _, items: _, walks: _, visits: _, fixes: _ } = after

    proved_setup_rules(before, after, edit tx)
    unproved_setup_rules(before, after, edit tx)
    proved_visit_rules(before, after, edit tx)
    proved_fix_rules(before, after, edit tx)

    // A function only hands its helpers' proofs on to the mutations if it has such a line itself.
    proved require true
  }

  fn invariants(before: State, after: State, edit checks: saved_state.Checks) {
    // Items are found through their areas, so one without an area would hide its faults.
    kept_areas = checks.keeps_rule("every item is in an area", items_have_areas(before, after))
    proved require kept_areas
    proved require if before.is_valid() and checks.have_passed() { after.has_all_areas() }

    // A start has an empty `before`. Once that has passed, the proof covers each change.
    checks.guard_rule(
      "each visit under way is sound",
      before.walks.size() > 0 or after.are_walks_sound(),
    )
    proved require if before.is_valid() and checks.have_passed() { after.has_sound_walks() }
  }
}

// Only a test can skip a proof.
spec fn starts_valid(before: State, tx: saved_state.Tx) -> Bool {
  not tx.skips_proof and before.is_valid()
}

fn all_new_visits(before: State, after: State, rule: fn(Str, Frozen<Visit>) -> Bool) -> Bool {
  after.visits.all_changes(before.visits, ((site_id, _), _, stored) => {
    opened(stored, site_id) is some(visit) and rule(site_id, visit)
  })
}
