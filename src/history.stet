// What a site's visits say about one item. Every function takes the visits with the oldest first.
import ../share/standing { Look, Mark, Standing }
import ./state { Finding, Visit }

pub fn standing_of(visits: [Frozen<Visit>], item_id: Str) -> Standing {
  // A fault is open exactly if some visit failed the item, and no later one passed it.
  claim result.is_open() == (any at in 0..visits.size {
    was_marked(visits[at], item_id, :failed)
      and every later in at + 1..visits.size { not was_marked(visits[later], item_id, :passed) }
  })

  standing.replay(visits.map(visit => look_at(visit, item_id)))
}

spec fn was_marked(visit: Frozen<Visit>, item_id: Str, mark: Mark) -> Bool {
  visit.findings.get(item_id) is some(finding) and finding.mark == mark
}

// An item that a visit didn't list counts as not seen.
fn look_at(visit: Frozen<Visit>, item_id: Str) -> Look {
  finding = visit.findings.get(item_id) else return Look { mark: :not_seen }
  Look { mark: finding.mark, had_fix: finding.fix is not none }
}

// What one visit made of the item, and how that left it. `mark` is none if it wasn't listed.
pub data Step { key visit: Int, at: Moment, mark: Mark?, standing: Standing }

pub fn steps(visits: [Frozen<Visit>], item_id: Str) -> List<Step> {
  standings = standing.replay_each(visits.map(visit => look_at(visit, item_id)))
  List.filled_by(visits.size, index => Step {
    visit: index + 1,
    at: visits[index].finished,
    mark: visits[index].findings.get(item_id)?.mark,
    standing: standings[index],
  })
}

const trail_length = 12

// The latest steps, for a drawing. Their labels still take account of every earlier visit.
pub fn trail(visits: [Frozen<Visit>], item_id: Str) -> List<Step> {
  all = steps(visits, item_id)
  all[max(0, all.size - trail_length)..]
}

pub data Failure { visit: Int, at: Moment, finding: Finding }

// The failures that make up the item's open fault, with the oldest first.
pub fn failures_since_pass(visits: [Frozen<Visit>], item_id: Str) -> List<Failure> {
  var failures = List<Failure>()
  for index, visit in reverse visits {
    finding = visit.findings.get(item_id) else continue
    if finding.mark is :passed { break }
    if finding.mark is :failed {
      failures.push(Failure { visit: index + 1, at: visit.finished, finding })
    }
  }

  failures.reversed()
}
