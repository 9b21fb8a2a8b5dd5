// The rules on visits, both under way and finished.
part of state

fn proved_visit_rules(before: State, after: State, edit tx: saved_state.Tx) {
  kept_inspectors = tx.keeps_rule(
    "only an inspector makes a visit",
    tx.role == Role.inspector.rank or leaves_visits(before, after),
  )
  proved require kept_inspectors

  kept_visits = tx.keeps_rule("a finished visit never changes", finished_visits_stay(before, after))
  proved require kept_visits

  kept_order = tx.keeps_rule(
    "a visit is signed, and comes last",
    visits_are_signed_in_order(before, after, tx),
  )
  proved require kept_order

  kept_walks = tx.keeps_rule(
    "only its own inspector works on a visit",
    walks_are_their_inspectors(before, after, tx),
  )
  proved require kept_walks

  has_marks = visits_have_their_marks(before, after)
  tx.guard_rule("a finished visit has the marks that were made", has_marks)
  proved require if starts_valid(before, tx) { has_marks }

  has_evidence = visits_have_their_evidence(before, after)
  tx.guard_rule("a finished visit has its items' notes and photos", has_evidence)
  proved require if starts_valid(before, tx) { has_evidence }

  carries_faults = visits_carry_faults(before, after)
  tx.guard_rule("a visit lists every open fault", carries_faults)
  proved require if starts_valid(before, tx) { carries_faults }

  has_fresh_passes = faults_close_on_fresh_passes(before, after, tx)
  tx.guard_rule("no fault is closed on a pass that's over seven days old", has_fresh_passes)
  proved require if starts_valid(before, tx) { has_fresh_passes }

  kept_kinds = tx.keeps_rule("a visit's kind never changes", visits_keep_their_kind(before, after))
  proved require kept_kinds

  kept_rechecks = tx.keeps_rule(
    "a recheck only starts while a fix is waiting",
    rechecks_start_with_a_fix(before, after),
  )
  proved require kept_rechecks
}

fn leaves_visits(before: State, after: State) -> Bool {
  after.walks.all_changes(before.walks, (_, _, _) => false)
    and after.visits.all_changes(before.visits, (_, _, _) => false)
}

fn finished_visits_stay(before: State, after: State) -> Bool {
  after.visits.all_old_rows(before.visits, _ => false)
}

fn visits_are_signed_in_order(before: State, after: State, tx: saved_state.Tx) -> Bool {
  after.visits.all_changes(before.visits, ((site_id, number), _, visit) => {
    opened(visit, site_id)?.inspector_id == tx.user_id
      and number == before.visits.count_under(site_id) + 1
  })
}

// Anyone else has to take it over first, which changes nothing but whose it is.
fn walks_are_their_inspectors(before: State, after: State, tx: saved_state.Tx) -> Bool {
  after.walks.all_changes(before.walks, (site_id, old_row, new_row) => {
    match (opened(old_row, site_id), opened(new_row, site_id)) {
      (some(old_walk), some(walk)) if old_walk.inspector_id != tx.user_id => {
        walk == Walk { ..old_walk, inspector_id: tx.user_id }
      }
      (_, some(walk)) => walk.inspector_id == tx.user_id
      (old_walk, none) => new_row is none and old_walk?.inspector_id == tx.user_id
    }
  })
}

// A visit is finished from the one that was under way, which then ends.
fn visits_have_their_marks(before: State, after: State) -> Bool {
  all_new_visits(before, after, (site_id, visit) => {
    walk = before.walk_at(site_id) else return false
    has_marks_of(walk, visit.findings) and not after.walks.has(site_id)
  })
}

pub fn has_marks_of(walk: Walk, findings: Map<Text, Finding>) -> Bool {
  walk.findings.all((id, _) => findings.has(id))
    and findings.all((id, finding) => match walk.findings.get(id) {
      some(marked) => finding.mark == marked.mark and finding.severity == marked.severity
      none => finding.mark is :not_seen
    })
}

fn visits_have_their_evidence(before: State, after: State) -> Bool {
  all_new_visits(before, after, (site_id, visit) => {
    walk = before.walk_at(site_id) else return false
    visit.findings.all((id, finding) => has_evidence_of(walk, id, finding))
  })
}

// Whether the finding has the item's own photos in their order, and its own note.
pub fn has_evidence_of(walk: Walk, item_id: Str, finding: Finding) -> Bool {
  marked = walk.findings.get(item_id)
  finding.photos == (marked?.photos else []) and match walk.notes.get(item_id) {
    some(typed) => finding.note == typed.text.trim()
    none => finding.note == (marked?.note else "")
  }
}

fn visits_carry_faults(before: State, after: State) -> Bool {
  all_new_visits(
    before,
    after,
    (site_id, visit) => before.are_faults_listed(site_id, visit.findings),
  )
}

fn State.are_faults_listed(self, site_id: Str, findings: Map<Text, Finding>) -> Bool {
  claim if @has_faults_listed_in(site_id, findings) { result }

  visits = @visits_to(site_id)
  @items.all().keys().all(id => findings.has(id) or not history.standing_of(visits, id).is_open())
}

pub spec fn State.has_faults_listed_in(self, site_id: Str, findings: Map<Text, Finding>) -> Bool {
  opaque
  every id: Text {
    if @items.has(id) and history.has_open_fault(@visits_to(site_id), id) { findings.has(id) }
  }
}

fn faults_close_on_fresh_passes(before: State, after: State, tx: saved_state.Tx) -> Bool {
  all_new_visits(before, after, (site_id, visit) => {
    walk = before.walk_at(site_id) else return false
    before.are_passes_fresh(site_id, walk, tx.now, visit.findings)
  })
}

fn State.are_passes_fresh(
  self,
  site_id: Str,
  walk: Walk,
  now: Moment,
  findings: Map<Text, Finding>,
) -> Bool {
  claim result == @has_no_stale_pass(site_id, walk, now, findings)

  visits = @visits_to(site_id)
  findings.all((id, finding) => {
    finding.mark is not :passed
      or is_recent(walk, id, now)
      or not history.standing_of(visits, id).is_open()
  })
}

pub spec fn State.has_no_stale_pass(
  self,
  site_id: Str,
  walk: Walk,
  now: Moment,
  findings: Map<Text, Finding>,
) -> Bool {
  opaque
  every id, finding in findings {
    if finding.mark is :passed and history.has_open_fault(@visits_to(site_id), id) {
      is_recent(walk, id, now)
    }
  }
}

// This doesn't share the mutation's limit or `marked_at`, or one slip would change both.
pub fn is_recent(walk: Walk, item_id: Str, now: Moment) -> Bool {
  now - (walk.mark_times.get(item_id) else walk.started) <= 168h
}

// A recheck that became a full visit, even as it was finished, would put off the next one.
fn visits_keep_their_kind(before: State, after: State) -> Bool {
  after.walks.all_changes(before.walks, (site_id, _, _) => {
    old_walk = before.walk_at(site_id) else return true
    walk = after.walk_at(site_id) else return true
    walk.kind == old_walk.kind
  })
    and all_new_visits(
      before,
      after,
      (site_id, visit) => before.walk_at(site_id)?.kind == visit.kind,
    )
}

fn rechecks_start_with_a_fix(before: State, after: State) -> Bool {
  after.walks.all_changes(before.walks, (site_id, old_row, _) => {
    old_row is not none
      or after.walk_at(site_id)?.kind != :recheck
      or before.fixes.count_under(site_id) > 0
  })
}
