// The rules on claimed fixes, from when they're claimed until they're recorded or withdrawn.
part of state

fn proved_fix_rules(before: State, after: State, edit tx: saved_state.Tx) {
  kept_managers =
    tx.keeps_rule("only a site's manager claims a fix", fixes_are_by_managers(before, after, tx))
  proved require kept_managers

  kept_settled =
    tx.keeps_rule("a recorded fix stops waiting", recorded_fixes_stop_waiting(before, after))
  proved require kept_settled

  kept_claims = tx.keeps_rule(
    "a fix is signed, and is for an open fault",
    fixes_are_for_faults(before, after, tx),
  )
  proved require kept_claims

  kept_unchanged =
    tx.keeps_rule("a waiting fix is never replaced", no_fix_is_replaced(before, after))
  proved require kept_unchanged

  kept_checked =
    tx.keeps_rule("a fix that has been checked is still waiting", checked_fixes_wait(before, after))
  proved require kept_checked

  records_fixes = visits_record_fixes(before, after)
  tx.guard_rule("a visit records just the fixes that it settled", records_fixes)
  proved require if starts_valid(before, tx) { records_fixes }

  loses_no_fix = no_fix_is_lost(before, after, tx)
  tx.guard_rule("a claimed fix is never lost", loses_no_fix)
  proved require if starts_valid(before, tx) { loses_no_fix }

  holds_fixes = fixes_last_through_visits(before, after)
  tx.guard_rule("no fix is withdrawn during a visit", holds_fixes)
  proved require if starts_valid(before, tx) { holds_fixes }

  passes_no_own_fix = no_own_fix_is_passed(before, after)
  tx.guard_rule("nobody passes their own fix", passes_no_own_fix)
  proved require if starts_valid(before, tx) { passes_no_own_fix }
}

fn fixes_are_by_managers(before: State, after: State, tx: saved_state.Tx) -> Bool {
  after.fixes.all_changes(before.fixes, ((site_id, _), _, fix) => {
    fix is none or before.is_manager(tx, site_id)
  })
}

fn State.is_manager(self, tx: saved_state.Tx, site_id: Str) -> Bool {
  tx.role == Role.manager.rank
    and @sites.get(site_id) is some(site)
    and site.manager_ids.has(tx.user_id)
}

fn recorded_fixes_stop_waiting(before: State, after: State) -> Bool {
  all_new_visits(before, after, (site_id, visit) => {
    visit.findings.all(
      (item_id, finding) => finding.fix is none or not after.fixes.has((site_id, item_id))
    )
  })
}

fn fixes_are_for_faults(before: State, after: State, tx: saved_state.Tx) -> Bool {
  after.fixes.all_changes(before.fixes, ((site_id, item_id), _, fix) => {
    if fix is none { return true }
    opened(fix, site_id)?.manager_id == tx.user_id
      and history.standing_of(after.visits_to(site_id), item_id).is_open()
  })
}

fn no_fix_is_replaced(before: State, after: State) -> Bool {
  after.fixes.all_changes(before.fixes, (_, old_fix, fix) => old_fix is none or fix is none)
}

// A mark can only be tied to the fix that's waiting, and that fix then can't be withdrawn.
fn checked_fixes_wait(before: State, after: State) -> Bool {
  marks_agree = after.walks.all_changes(before.walks, (site_id, _, _) => {
    walk = after.walk_at(site_id) else return true
    old_walk = before.walk_at(site_id)
    walk.findings.all((id, finding) => {
      finding.fix == old_walk?.findings.get(id)?.fix or after.agrees_with(finding, site_id, id)
    })
  })

  marks_agree and after.fixes.all_changes(before.fixes, ((site_id, item_id), old_fix, _) => {
    walk = after.walk_at(site_id) else return true
    old_fix is none or walk.findings.get(item_id)?.fix is none
  })
}

fn visits_record_fixes(before: State, after: State) -> Bool {
  all_new_visits(before, after, (site_id, visit) => {
    walk = before.walk_at(site_id) else return false
    before.has_fixes_settled_by(site_id, walk, visit.findings)
  })
}

// A pass settles whatever fix is waiting. A failure only settles one that it was marked with.
pub fn State.has_fixes_settled_by(
  self,
  site_id: Str,
  walk: Walk,
  findings: Map<Text, Finding>,
) -> Bool {
  findings.all((id, finding) => {
    settles = finding.mark is :passed or walk.findings.get(id)?.fix is not none
    if settles { finding.fix == @fix_for(site_id, id) } else { finding.fix is none }
  })
}

// A fix stops waiting only if a manager of the site withdraws it, or a new visit records it.
fn no_fix_is_lost(before: State, after: State, tx: saved_state.Tx) -> Bool {
  after.fixes.all_changes(before.fixes, ((site_id, item_id), old_fix, _) => {
    old_fix is none
      or before.is_manager(tx, site_id)
      or records_waiting_fix(before, after, site_id, item_id)
  })
}

// While a site has a visit under way, a fix there only stops waiting if that visit records it.
fn fixes_last_through_visits(before: State, after: State) -> Bool {
  after.fixes.all_changes(before.fixes, ((site_id, item_id), old_fix, _) => {
    old_fix is none
      or before.walk_at(site_id) is none
      or records_waiting_fix(before, after, site_id, item_id)
  })
}

fn records_waiting_fix(before: State, after: State, site_id: Str, item_id: Str) -> Bool {
  visit = after.visit_at(site_id, before.visits.count_under(site_id) + 1) else return false
  visit.findings.get(item_id)?.fix == before.fix_for(site_id, item_id)
}

fn no_own_fix_is_passed(before: State, after: State) -> Bool {
  all_new_visits(before, after, (site_id, visit) => {
    before.has_no_own_pass(site_id, visit.inspector_id, visit.findings)
  })
}

pub fn State.has_no_own_pass(
  self,
  site_id: Str,
  inspector_id: Str,
  findings: Map<Text, Finding>,
) -> Bool {
  findings.all((id, finding) => {
    finding.mark is not :passed or @fix_for(site_id, id)?.manager_id != inspector_id
  })
}
