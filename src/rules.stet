// The rules that run after every change, whichever mutation made it. If one is broken, nothing is
// saved. Those with a `proved require` are also proved for every mutation.
part of state

pub State is saved_state.Stored {
  keeps_members = true
  keeps_jobs = true
  keeps_files = true
  staff_role = Role.admin.rank  // An export that takes `Staff` is only for admins.

  fn rules(before: State, after: State, edit tx: saved_state.Tx) {
    // A new table won't compile until it's listed here.
    State { names, sites, areas, items, walks, visits, fixes } = after

    is_admin = tx.role >= Role.admin.rank

    only_own_name = names.all_changes(before.names, (id, _, _) => id == tx.user_id)
    tx.guard_rule("only an admin sets someone else's name", is_admin or only_own_name)

    leaves_setup = sites.all_changes(before.sites, (_, _, _) => false)
      and areas.all_changes(before.areas, (_, _, _) => false)
      and items.all_changes(before.items, (_, _, _) => false)
    kept_setup = tx.keeps_rule("only an admin changes the setup", is_admin or leaves_setup)
    proved require kept_setup

    deletes_nothing = sites.all_changes(before.sites, (_, _, site) => site is not none)
      and areas.all_changes(before.areas, (_, _, area) => area is not none)
      and items.all_changes(before.items, (_, _, item) => item is not none)
    kept_rows = tx.keeps_rule("nothing that a visit refers to is deleted", deletes_nothing)
    proved require kept_rows

    tx.guard_rule("nothing is given a name that's taken", new_names_are_free(before, after))

    leaves_visits = walks.all_changes(before.walks, (_, _, _) => false)
      and visits.all_changes(before.visits, (_, _, _) => false)
    kept_inspectors = tx.keeps_rule(
      "only an inspector makes a visit",
      tx.role == Role.inspector.rank or leaves_visits,
    )
    proved require kept_inspectors

    kept_visits = tx.keeps_rule(
      "a finished visit never changes",
      visits.all_old_rows(before.visits, _ => false),
    )
    proved require kept_visits

    by_own_manager = fixes.all_changes(before.fixes, ((site_id, _), _, fix) => {
      fix is none or before.is_manager(tx, site_id)
    })

    kept_managers = tx.keeps_rule("only a site's manager claims a fix", by_own_manager)
    proved require kept_managers

    tx.guard_rule(
      "a manager who is given another role loses their sites",
      sites_go_with_the_role(after, tx),
    )

    kept_order = tx.keeps_rule(
      "a visit is signed, and comes last",
      visits_are_signed_in_order(before, after, tx),
    )
    proved require kept_order

    kept_walks = tx.keeps_rule(
      "only its own inspector works on a visit",
      walks_are_their_inspectors(before, after, tx),
    )
    proved require kept_walks

    kept_settled =
      tx.keeps_rule("a recorded fix stops waiting", recorded_fixes_stop_waiting(before, after))
    proved require kept_settled

    kept_claims = tx.keeps_rule(
      "a fix is signed, and is for an open fault",
      fixes_are_for_faults(before, after, tx),
    )
    proved require kept_claims

    kept_unchanged =
      tx.keeps_rule("a waiting fix is never replaced", no_fix_is_replaced(before, after))
    proved require kept_unchanged

    kept_checked = tx.keeps_rule(
      "a fix that has been checked is still waiting",
      checked_fixes_wait(before, after),
    )
    proved require kept_checked

    has_marks = visits_have_their_marks(before, after)
    tx.guard_rule("a finished visit has the marks that were made", has_marks)
    has_evidence = visits_have_their_evidence(before, after)
    tx.guard_rule("a finished visit has its items' notes and photos", has_evidence)
    records_fixes = visits_record_fixes(before, after)
    tx.guard_rule("a visit records just the fixes that it settled", records_fixes)
    carries_faults = visits_carry_faults(before, after)
    tx.guard_rule("a visit lists every open fault", carries_faults)
    loses_no_fix = no_fix_is_lost(before, after, tx)
    tx.guard_rule("a claimed fix is never lost", loses_no_fix)
    holds_fixes = fixes_last_through_visits(before, after)
    tx.guard_rule("no fix is withdrawn during a visit", holds_fixes)
    passes_no_own_fix = no_own_fix_is_passed(before, after)
    tx.guard_rule("nobody passes their own fix", passes_no_own_fix)
    has_fresh_passes = faults_close_on_fresh_passes(before, after, tx)
    tx.guard_rule("no fault is closed on a pass that's over seven days old", has_fresh_passes)

    kept_kinds =
      tx.keeps_rule("a visit's kind never changes", visits_keep_their_kind(before, after))
    proved require kept_kinds

    kept_rechecks = tx.keeps_rule(
      "a recheck only starts while a fix is waiting",
      rechecks_start_with_a_fix(before, after),
    )
    proved require kept_rechecks

    // The proofs of these rest on the invariants. Only a test can skip a proof.
    if not tx.skips_proof {
      proved require if before.is_valid() { has_marks }
      proved require if before.is_valid() { has_evidence }
      proved require if before.is_valid() { records_fixes }
      proved require if before.is_valid() { carries_faults }
      proved require if before.is_valid() { loses_no_fix }
      proved require if before.is_valid() { holds_fixes }
      proved require if before.is_valid() { passes_no_own_fix }
      proved require if before.is_valid() { has_fresh_passes }
    }
  }

  fn invariants(before: State, after: State, edit checks: saved_state.Checks) {
    // Items are found through their areas, so one without an area would hide its faults.
    kept_areas = checks.keeps_rule("every item is in an area", items_have_areas(before, after))
    proved require kept_areas
    proved require if before.is_valid() and checks.have_passed() { after.has_all_areas() }

    // A start has an empty `before`. Once that has passed, the proof covers each change.
    checks.guard_rule(
      "each visit under way is sound",
      before.walks.size() > 0 or after.are_walks_sound(),
    )
    proved require if before.is_valid() and checks.have_passed() { after.has_sound_walks() }
  }
}

fn State.is_manager(self, tx: saved_state.Tx, site_id: Str) -> Bool {
  tx.role == Role.manager.rank
    and @sites.get(site_id) is some(site)
    and site.manager_ids.has(tx.user_id)
}

// Twins that an earlier release saved may keep their names, so this isn't an invariant.
fn new_names_are_free(before: State, after: State) -> Bool {
  for_sites = after.sites.all_changes(before.sites, (_, old_site, new_site) => {
    site = new_site else return true
    old_site?.name == site.name
      or has_no_twin(site.name, after.sites.all().map(it => it.value().name))
  })

  for_areas = after.areas.all_changes(before.areas, (_, old_area, new_area) => {
    area = new_area else return true
    old_area?.name == area.name
      or has_no_twin(area.name, after.areas.all().map(it => it.value().name))
  })

  for_sites and for_areas and after.items.all_changes(before.items, (_, old_item, new_item) => {
    item = new_item else return true
    if old_item?.title == item.title and old_item?.area_id == item.area_id { return true }
    neighbors = after.items.all_with_key(it => it.area, item.area_id)
    has_no_twin(item.title, neighbors.map(it => it.value().title))
  })
}

// `names` includes this one.
fn has_no_twin(name: Str, names: [Text]) -> Bool {
  key = naming.key(name)
  names.count(other => naming.key(other) == key) == 1
}

fn sites_go_with_the_role(after: State, tx: saved_state.Tx) -> Bool {
  tx.members.new_roles().all(given => {
    given.role == Role.manager.rank
      or after.sites.all().values().all(site => not site.manager_ids.has(given.id))
  })
}

fn visits_are_signed_in_order(before: State, after: State, tx: saved_state.Tx) -> Bool {
  after.visits.all_changes(before.visits, ((site_id, number), _, visit) => {
    opened(visit, site_id)?.inspector_id == tx.user_id
      and number == before.visits.count_under(site_id) + 1
  })
}

// Anyone else has to take it over first, which changes nothing but whose it is.
fn walks_are_their_inspectors(before: State, after: State, tx: saved_state.Tx) -> Bool {
  after.walks.all_changes(before.walks, (site_id, old_row, new_row) => {
    match (opened(old_row, site_id), opened(new_row, site_id)) {
      (some(old_walk), some(walk)) if old_walk.inspector_id != tx.user_id => {
        walk == Walk { ..old_walk, inspector_id: tx.user_id }
      }
      (_, some(walk)) => walk.inspector_id == tx.user_id
      (old_walk, none) => new_row is none and old_walk?.inspector_id == tx.user_id
    }
  })
}

// A recheck that became a full visit, even as it was finished, would put off the next one.
fn visits_keep_their_kind(before: State, after: State) -> Bool {
  after.walks.all_changes(before.walks, (site_id, _, _) => {
    old_walk = before.walk_at(site_id) else return true
    walk = after.walk_at(site_id) else return true
    walk.kind == old_walk.kind
  })
    and all_new_visits(
      before,
      after,
      (site_id, visit) => before.walk_at(site_id)?.kind == visit.kind,
    )
}

fn rechecks_start_with_a_fix(before: State, after: State) -> Bool {
  after.walks.all_changes(before.walks, (site_id, old_row, _) => {
    old_row is not none
      or after.walk_at(site_id)?.kind != :recheck
      or before.fixes.count_under(site_id) > 0
  })
}

// A visit is finished from the one that was under way, which then ends.
fn visits_have_their_marks(before: State, after: State) -> Bool {
  all_new_visits(before, after, (site_id, visit) => {
    walk = before.walk_at(site_id) else return false
    has_marks_of(walk, visit.findings) and not after.walks.has(site_id)
  })
}

pub fn has_marks_of(walk: Walk, findings: Map<Text, Finding>) -> Bool {
  walk.findings.all((id, _) => findings.has(id))
    and findings.all((id, finding) => match walk.findings.get(id) {
      some(marked) => finding.mark == marked.mark and finding.severity == marked.severity
      none => finding.mark is :not_seen
    })
}

fn visits_have_their_evidence(before: State, after: State) -> Bool {
  all_new_visits(before, after, (site_id, visit) => {
    walk = before.walk_at(site_id) else return false
    visit.findings.all((id, finding) => has_evidence_of(walk, id, finding))
  })
}

// Whether the finding has the item's own photos in their order, and its own note.
pub fn has_evidence_of(walk: Walk, item_id: Str, finding: Finding) -> Bool {
  marked = walk.findings.get(item_id)
  finding.photos == (marked?.photos else []) and match walk.notes.get(item_id) {
    some(typed) => finding.note == typed.text.trim()
    none => finding.note == (marked?.note else "")
  }
}

fn visits_record_fixes(before: State, after: State) -> Bool {
  all_new_visits(before, after, (site_id, visit) => {
    walk = before.walk_at(site_id) else return false
    before.has_fixes_settled_by(site_id, walk, visit.findings)
  })
}

// A pass settles whatever fix is waiting. A failure only settles one that it was marked with.
pub fn State.has_fixes_settled_by(
  self,
  site_id: Str,
  walk: Walk,
  findings: Map<Text, Finding>,
) -> Bool {
  findings.all((id, finding) => {
    settles = finding.mark is :passed or walk.findings.get(id)?.fix is not none
    if settles { finding.fix == @fix_for(site_id, id) } else { finding.fix is none }
  })
}

fn no_own_fix_is_passed(before: State, after: State) -> Bool {
  all_new_visits(before, after, (site_id, visit) => {
    before.has_no_own_pass(site_id, visit.inspector_id, visit.findings)
  })
}

pub fn State.has_no_own_pass(
  self,
  site_id: Str,
  inspector_id: Str,
  findings: Map<Text, Finding>,
) -> Bool {
  findings.all((id, finding) => {
    finding.mark is not :passed or @fix_for(site_id, id)?.manager_id != inspector_id
  })
}

fn faults_close_on_fresh_passes(before: State, after: State, tx: saved_state.Tx) -> Bool {
  all_new_visits(before, after, (site_id, visit) => {
    walk = before.walk_at(site_id) else return false
    before.are_passes_fresh(site_id, walk, tx.now, visit.findings)
  })
}

fn State.are_passes_fresh(
  self,
  site_id: Str,
  walk: Walk,
  now: Moment,
  findings: Map<Text, Finding>,
) -> Bool {
  claim result == @has_no_stale_pass(site_id, walk, now, findings)

  visits = @visits_to(site_id)
  findings.all((id, finding) => {
    finding.mark is not :passed
      or is_recent(walk, id, now)
      or not history.standing_of(visits, id).is_open()
  })
}

pub spec fn State.has_no_stale_pass(
  self,
  site_id: Str,
  walk: Walk,
  now: Moment,
  findings: Map<Text, Finding>,
) -> Bool {
  opaque
  every id, finding in findings {
    if finding.mark is :passed and history.has_open_fault(@visits_to(site_id), id) {
      is_recent(walk, id, now)
    }
  }
}

// This doesn't share the mutation's limit or `marked_at`, or one slip would change both.
pub fn is_recent(walk: Walk, item_id: Str, now: Moment) -> Bool {
  now - (walk.mark_times.get(item_id) else walk.started) <= 168h
}

fn recorded_fixes_stop_waiting(before: State, after: State) -> Bool {
  all_new_visits(before, after, (site_id, visit) => {
    visit.findings.all(
      (item_id, finding) => finding.fix is none or not after.fixes.has((site_id, item_id))
    )
  })
}

fn all_new_visits(before: State, after: State, rule: fn(Str, Frozen<Visit>) -> Bool) -> Bool {
  after.visits.all_changes(before.visits, ((site_id, _), _, stored) => {
    opened(stored, site_id) is some(visit) and rule(site_id, visit)
  })
}

fn visits_carry_faults(before: State, after: State) -> Bool {
  all_new_visits(
    before,
    after,
    (site_id, visit) => before.are_faults_listed(site_id, visit.findings),
  )
}

fn State.are_faults_listed(self, site_id: Str, findings: Map<Text, Finding>) -> Bool {
  claim if @has_faults_listed_in(site_id, findings) { result }

  visits = @visits_to(site_id)
  @items.all().keys().all(id => findings.has(id) or not history.standing_of(visits, id).is_open())
}

pub spec fn State.has_faults_listed_in(self, site_id: Str, findings: Map<Text, Finding>) -> Bool {
  opaque
  every id: Text {
    if @items.has(id) and history.has_open_fault(@visits_to(site_id), id) { findings.has(id) }
  }
}

fn fixes_are_for_faults(before: State, after: State, tx: saved_state.Tx) -> Bool {
  after.fixes.all_changes(before.fixes, ((site_id, item_id), _, fix) => {
    if fix is none { return true }
    opened(fix, site_id)?.manager_id == tx.user_id
      and history.standing_of(after.visits_to(site_id), item_id).is_open()
  })
}

fn no_fix_is_replaced(before: State, after: State) -> Bool {
  after.fixes.all_changes(before.fixes, (_, old_fix, fix) => old_fix is none or fix is none)
}

// A fix stops waiting only if a manager of the site withdraws it, or a new visit records it.
fn no_fix_is_lost(before: State, after: State, tx: saved_state.Tx) -> Bool {
  after.fixes.all_changes(before.fixes, ((site_id, item_id), old_fix, _) => {
    old_fix is none
      or before.is_manager(tx, site_id)
      or records_waiting_fix(before, after, site_id, item_id)
  })
}

// While a site has a visit under way, a fix there only stops waiting if that visit records it.
fn fixes_last_through_visits(before: State, after: State) -> Bool {
  after.fixes.all_changes(before.fixes, ((site_id, item_id), old_fix, _) => {
    old_fix is none
      or before.walk_at(site_id) is none
      or records_waiting_fix(before, after, site_id, item_id)
  })
}

fn records_waiting_fix(before: State, after: State, site_id: Str, item_id: Str) -> Bool {
  visit = after.visit_at(site_id, before.visits.count_under(site_id) + 1) else return false
  visit.findings.get(item_id)?.fix == before.fix_for(site_id, item_id)
}

// A mark can only be tied to the fix that's waiting, and that fix then can't be withdrawn.
fn checked_fixes_wait(before: State, after: State) -> Bool {
  marks_agree = after.walks.all_changes(before.walks, (site_id, _, _) => {
    walk = after.walk_at(site_id) else return true
    old_walk = before.walk_at(site_id)
    walk.findings.all((id, finding) => {
      finding.fix == old_walk?.findings.get(id)?.fix or after.agrees_with(finding, site_id, id)
    })
  })

  marks_agree and after.fixes.all_changes(before.fixes, ((site_id, item_id), old_fix, _) => {
    walk = after.walk_at(site_id) else return true
    old_fix is none or walk.findings.get(item_id)?.fix is none
  })
}
