// What a site's visits say about one item. Every function takes the visits with the oldest first.
import ../share/standing { Look, Mark, Standing }
import ./state { Visit }

pub fn standing_of(visits: [Frozen<Visit>], item_id: Str) -> Standing {
  // A fault is open exactly if some visit failed the item, and no later one passed it.
  claim result.is_open() == (any at in 0..visits.size {
    was_marked(visits[at], item_id, :failed)
      and every later in at + 1..visits.size { not was_marked(visits[later], item_id, :passed) }
  })

  standing.replay(visits.map(visit => look_at(visit, item_id)))
}

spec fn was_marked(visit: Frozen<Visit>, item_id: Str, mark: Mark) -> Bool {
  visit.findings.get(item_id) is some(finding) and finding.mark == mark
}

// An item that a visit didn't list counts as not seen.
fn look_at(visit: Frozen<Visit>, item_id: Str) -> Look {
  finding = visit.findings.get(item_id) else return Look { mark: :not_seen }
  Look { mark: finding.mark, had_fix: finding.fix is not none }
}
