// A manager's claims to have mended a fault. Nothing here touches a visit, so nothing here can
// close a fault.
import calls { Seen }
import server/backend { Tx, User }
import server/private_rows { Private }
import ../share/presses { Press }
import ./access
import ./account
import ./history
import ./ids { new_id }
import ./state { Fix, FixNote, State }

pub data ShownFix { id: Text, manager: Text, claimed: Moment, note: Text }

pub fn shown(db: State, fix: Fix) -> ShownFix {
  ShownFix {
    id: fix.id,
    manager: account.name_of(db, fix.manager_id),
    claimed: fix.claimed,
    note: fix.note,
  }
}

// `last_failed_in` is the latest failure that the manager had read, as a visit's number. If there
// has been another since, they should read that before they claim anything.
export mutation record(
  user: User,
  edit db: State,
  edit tx: Tx,
  site_id: Text,
  item_id: Text,
  last_failed_in: Seen<Int>,
  note: FixNote,
  _press: Press = 0,
) {
  site = access.site_to_work_at(db, user, site_id, :record_fixes)
  failures = history.failures_since_pass(site.visits(db), item_id)
  latest = failures.last()
    else fail calls.invalid("This item has no open fault, so there's nothing to fix.")
  last_failed_in.check_unchanged(
    latest.visit,
    message: "This has just failed again. Read the inspector's note first.",
  )
  if site.waiting_fix(db, item_id) is some(waiting) {
    fail calls.invalid(
      "{account.name_of(db, waiting.manager_id)} has already recorded a fix for this."
    )
  }

  fix = Fix { id: new_id(edit tx), manager_id: user.id, claimed: tx.now, note }
  db.fixes.insert((site.id, item_id), Private(site.id, fix))
}

export mutation withdraw(user: User, edit db: State, site_id: Text, item_id: Text, fix_id: Text) {
  site = access.site_to_work_at(db, user, site_id, :record_fixes)
  if site.waiting_fix(db, item_id)?.id != fix_id {
    fail calls.invalid("That fix has already been checked or withdrawn.")
  }

  // Otherwise a manager who saw the inspector frown could keep a failed repair off the record.
  if site.walk(db) is not none {
    fail calls.invalid("A fix can't be withdrawn while a visit is under way.")
  }

  db.fixes.remove((site.id, item_id))
}
