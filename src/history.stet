// What a site's visits say about one item, and about the next visit. Every function takes the
// visits with the oldest first.
import ../share/standing { Look, Mark, Standing }
import ../share/urgency { Severity }
import ../share/visit_kind { VisitKind }
import ./state { Finding, Fix, Visit }

pub fn standing_of(visits: [Frozen<Visit>], item_id: Str) -> Standing {
  claim result.is_open() == has_open_fault(visits, item_id)
  claim follows_from(result, visits, item_id, visits.size)

  standing.replay(looks_at(visits, item_id))
}

fn looks_at(visits: [Frozen<Visit>], item_id: Str) -> List<Look> {
  claim result == saved_looks(visits, item_id)

  visits.map(visit => look_at(visit, item_id))
}

// An item that a visit didn't list counts as not seen.
fn look_at(visit: Frozen<Visit>, item_id: Str) -> Look {
  finding = visit.findings.get(item_id) else return Look { mark: :not_seen }
  Look { mark: finding.mark, had_fix: finding.fix is not none }
}

// What one visit made of the item, and how that left it. `mark` is none if it wasn't listed.
pub data Step {
  key visit: Int,
  kind: VisitKind,
  at: Moment,
  mark: Mark?,
  rating: Severity?,
  standing: Standing,
}

pub fn steps(visits: [Frozen<Visit>], item_id: Str) -> List<Step> {
  claim result.size == visits.size
  claim every at in 0..visits.size { is_step_of(result[at], visits, item_id, at) }

  standings = standing.replay_each(looks_at(visits, item_id))
  List.filled_by(visits.size, index => Step {
    visit: index + 1,
    kind: visits[index].kind,
    at: visits[index].finished,
    mark: visits[index].findings.get(item_id)?.mark,
    rating: visits[index].findings.get(item_id)?.rating(),
    standing: standings[index],
  })
}

const trail_length = 12

// The latest steps, for a drawing. Their labels still take account of every earlier visit.
pub fn trail(visits: [Frozen<Visit>], item_id: Str) -> List<Step> {
  claim result.size == min(visits.size, 12)
  claim every at in 0..result.size {
    is_step_of(result[at], visits, item_id, visits.size - result.size + at)
  }

  all = steps(visits, item_id)
  all[max(0, all.size - trail_length)..]
}

pub data Failure { visit: Int, at: Moment, finding: Finding }

// The failures that make up the item's open fault, with the oldest first.
pub fn failures_since_pass(visits: [Frozen<Visit>], item_id: Str) -> List<Failure> {
  claim result.is_empty() != has_open_fault(visits, item_id)

  var failures = List<Failure>()
  for index, visit in reverse visits {
    finding = visit.findings.get(item_id) else continue
    if finding.mark is :passed { break }
    if finding.mark is :failed {
      failures.push(Failure { visit: index + 1, at: visit.finished, finding })
    }
  }

  failures.reversed()
}

// The last fix that a visit recorded for the item, whether it passed or failed.
pub fn last_fix(visits: [Frozen<Visit>], item_id: Str) -> Fix? {
  for visit in reverse visits {
    if visit.findings.get(item_id)?.fix is some(fix) { return fix }
  }

  none
}

pub data Urgency { severity: Severity, deadline: Moment }

// An open fault has its latest failure's severity, and the earliest deadline that any of its
// failures gives. This is none if the item has no open fault.
pub fn urgency_of(visits: [Frozen<Visit>], item_id: Str) -> Urgency? {
  claim (result is not none) == has_open_fault(visits, item_id)
  claim if result is some(urgency) { is_urgency_after(urgency, visits, item_id, visits.size) }

  var found: Urgency? = none
  for done, visit in visits {
    invariant match found {
      some(urgency) => is_urgency_after(urgency, visits, item_id, done)
      none => every at in 0..done { not is_open_failure(visits, item_id, at, done) }
    }

    finding = visit.findings.get(item_id) else continue
    if finding.mark is :passed { found = none }
    if finding.mark is :failed {
      due = visit.finished + finding.severity.allows
      found = Urgency { severity: finding.severity, deadline: min(due, found?.deadline else due) }
    }
  }

  found
}

// The rules only let a change add one visit to a site, after the others. So whatever anyone does,
// a fault that's open before and after it has no later a deadline.
pub proof fn deadline_never_moves_later(visits: [Frozen<Visit>], item_id: Str) {
  require visits.size > 0
  claim if urgency_of(visits[..visits.size - 1], item_id) is some(earlier)
      and urgency_of(visits, item_id) is some(later) {
    later.deadline <= earlier.deadline
  }
}

// When the latest full visit was finished. The next one is due from then.
pub fn last_full_visit(visits: [Frozen<Visit>]) -> Moment? {
  claim (result is none) == every visit in visits { visit.kind is :recheck }
  claim if result is some(finished) {
    any at in 0..visits.size {
      visits[at].kind is :full
        and visits[at].finished == finished
        and every later in at + 1..visits.size { visits[later].kind is :recheck }
    }
  }

  visits.last_where(visit => visit.kind is :full)?.finished
}

// The rules save a recheck as one, after the site's other visits. So finishing it never changes
// when the next visit is due.
pub proof fn recheck_never_moves_the_next_visit(visits: [Frozen<Visit>]) {
  require visits.size > 0 and visits[visits.size - 1].kind is :recheck
  claim last_full_visit(visits) == last_full_visit(visits[..visits.size - 1])
}

// Two histories that made the same findings on an item, at the same times, leave it in the same
// state, whichever of their visits were rechecks and whatever else those listed.
pub proof fn kind_has_no_effect_on_a_fault(
  visits: [Frozen<Visit>],
  others: [Frozen<Visit>],
  item_id: Str,
) {
  require visits.size == others.size
  require every at in 0..visits.size {
    visits[at].finished == others[at].finished
      and identical(visits[at].findings.get(item_id), others[at].findings.get(item_id))
  }

  claim standing_of(visits, item_id) == standing_of(others, item_id)
  claim urgency_of(visits, item_id) == urgency_of(others, item_id)
}

// ## What the claims say of the saved visits

// Whether the severity and the deadline are right after the first `count` visits.
pub spec fn is_urgency_after(
  urgency: Urgency,
  visits: [Frozen<Visit>],
  item_id: Str,
  count: Int,
) -> Bool {
  (every at in 0..count {
    if is_open_failure(visits, item_id, at, count) {
      urgency.deadline <= due_after(visits[at], item_id)
    }
  })
    and (any at in 0..count {
      is_open_failure(visits, item_id, at, count)
        and urgency.deadline == due_after(visits[at], item_id)
    })
    and (any at in 0..count {
      is_open_failure(visits, item_id, at, count)
        and visits[at].findings.get(item_id)?.severity == urgency.severity
        and every later in at + 1..count { not was_marked(visits[later], item_id, :failed) }
    })
}

spec fn is_open_failure(visits: [Frozen<Visit>], item_id: Str, at: Int, count: Int) -> Bool {
  was_marked(visits[at], item_id, :failed)
    and every later in at + 1..count { not was_marked(visits[later], item_id, :passed) }
}

// This doesn't share the hours in Severity's table, or one slip would change both.
spec fn due_after(visit: Frozen<Visit>, item_id: Str) -> Moment {
  match visit.findings.get(item_id)?.severity {
    some(:critical) => visit.finished + 24h
    some(:minor) => visit.finished + 720h
    else => visit.finished + 168h
  }
}

// Whether the label, the failed repair and both counts are right after the first `count` visits.
pub spec fn follows_from(
  shown: Standing,
  visits: [Frozen<Visit>],
  item_id: Str,
  count: Int,
) -> Bool {
  standing.describes(shown, saved_looks(visits, item_id), count)
}

pub spec fn setbacks_in(visits: [Frozen<Visit>], item_id: Str) -> Int {
  looks = saved_looks(visits, item_id)
  standing.returns_before(looks, visits.size) + standing.failed_repairs_before(looks, visits.size)
}

// This doesn't call `look_at`, or a slip there would change the claims along with the code.
spec fn saved_looks(visits: [Frozen<Visit>], item_id: Str) -> [Look] {
  visits.map(visit => Look {
    mark: visit.findings.get(item_id)?.mark else :not_seen,
    had_fix: visit.findings.get(item_id)?.fix is not none,
  })
}

spec fn is_step_of(step: Step, visits: [Frozen<Visit>], item_id: Str, at: Int) -> Bool {
  step.visit == at + 1
    and step.mark == visits[at].findings.get(item_id)?.mark
    and follows_from(step.standing, visits, item_id, at + 1)
}

// A fault is open exactly if some visit failed the item, and no later one passed it.
pub spec fn has_open_fault(visits: [Frozen<Visit>], item_id: Str) -> Bool {
  any at in 0..visits.size {
    was_marked(visits[at], item_id, :failed)
      and every later in at + 1..visits.size { not was_marked(visits[later], item_id, :passed) }
  }
}

spec fn was_marked(visit: Frozen<Visit>, item_id: Str, mark: Mark) -> Bool {
  visit.findings.get(item_id) is some(finding) and finding.mark == mark
}
