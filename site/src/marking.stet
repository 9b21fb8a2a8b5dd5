// Sends an inspector's marks and ratings, and finds those that didn't get saved.
import json { Json }
import storage
import ../../share/standing { Mark }
import ../../share/urgency { Severity }
import ../../src/inspection { Line, WalkId }
import ./line_keys

// These are by the line's key.
data Taps {
  marks: Map<Text, Mark> = Map(),
  before: Map<Text, Before> = Map(),
  ratings: Map<Text, Severity> = Map(),
}

Taps is Json

// What a line had when its mark was tapped: its claimed fix, and the time of its saved mark.
data Before { fix_id: Text?, marked_at: Moment? }
Before is Json

// Each account has its own, in all of a browser's tabs, and they outlast a crash and a sign-out.
live last_taps = storage.slot("last_taps", Taps {}, area: :unsent, shows_notice: false)

pub fn send(walk: WalkId, line: Line, mark: Mark) {
  line_key = line_keys.of(walk, line.stop.item_id)

  // If this tap and the last were both lost, the mark would look right, but have the old rating.
  fresh_rating = if is_dropping_rating(walk, line) and line.rating is not none {
    first_rating(line)
  } else {
    none
  }

  @last_taps.change(taps => {
    taps.marks[line_key] = mark
    taps.before[line_key] = Before { fix_id: line.fault?.fix?.id, marked_at: line.marked_at }
    if mark is not :failed {
      _ = taps.ratings.swap_remove(line_key)
    } else if fresh_rating is some(rating) and not taps.ratings.has(line_key) {
      taps.ratings[line_key] = rating
    }
  })

  Server.inspection.set_mark(line.stop.item_id, walk, mark, line.fault?.fix?.id)
}

pub fn send_rating(walk: WalkId, line: Line, rating: Severity) {
  line_key = line_keys.of(walk, line.stop.item_id)
  @last_taps.change(taps => { taps.ratings[line_key] = rating })
  Server.inspection.rate(line.stop.item_id, walk, rating)
}

// A tap shows at once, and goes back if it can't be saved.
pub fn current_mark(walk: WalkId, line: Line) -> Mark? {
  if pending_mark(walk, line) is some(mark) { mark } else { line.mark }
}

fn pending_mark(walk: WalkId, line: Line) -> Mark? {
  call = try Server.inspection.set_mark.pending_for(line.stop.item_id)
  if call.walk_id == walk { call.mark } else { none }
}

// The last tap on this line, if it has gone back. This doesn't go by how the call ended, since
// after a lost reply, a tap can be taken for a repeat and succeed without being saved.
pub fn lost_mark(walk: WalkId, line: Line) -> Mark? {
  tapped = try @last_taps.value.marks.get(line_keys.of(walk, line.stop.item_id))
  if current_mark(walk, line) != tapped or has_lost_second_tap(walk, line) { tapped } else { none }
}

// Tapping the same mark again ties a failure to a fix that has come in since, and renews a pass. So
// the mark can look right, and yet be an earlier one that wouldn't do what the tap meant.
fn has_lost_second_tap(walk: WalkId, line: Line) -> Bool {
  before = @last_taps.value.before.get(line_keys.of(walk, line.stop.item_id)) else return false
  if pending_mark(walk, line) is not none { return false }
  (line.has_unchecked_fix and before.fix_id is not none)
    or (line.has_stale_pass and line.marked_at == before.marked_at)
}

pub fn current_rating(walk: WalkId, line: Line) -> Severity? {
  if current_mark(walk, line) != :failed { return none }
  if Server.inspection.rate.pending_for(line.stop.item_id) is some(call)
      and call.walk_id == walk
      and tapped_rating(walk, line) == call.rating {
    return call.rating
  }

  if is_dropping_rating(walk, line) {
    first_rating(line)
  } else {
    line.rating else first_rating(line)
  }
}

pub fn lost_rating(walk: WalkId, line: Line) -> Severity? {
  tapped = try tapped_rating(walk, line)
  if current_rating(walk, line) == tapped { none } else { tapped }
}

fn tapped_rating(walk: WalkId, line: Line) -> Severity? {
  @last_taps.value.ratings.get(line_keys.of(walk, line.stop.item_id))
}

fn first_rating(line: Line) -> Severity { urgency.first_rating(line.fault?.severity) }

// Whether a mark other than Failed is on its way.
fn is_dropping_rating(walk: WalkId, line: Line) -> Bool {
  Server.inspection.set_mark.pending.any(call => {
    call.args.item_id == line.stop.item_id
      and call.args.walk_id == walk
      and call.args.mark is not :failed
  })
}

// Stops the taps from piling up, wherever their visits were finished or discarded. This asks the
// server, since the screen may be showing an earlier visit than another tab is.
pub fn forget_ended_visits(except: WalkId) {
  tapped = @last_taps.value.marks.keys() + @last_taps.value.ratings.keys()
  walks = Set.of(tapped.filter_map(line_key => line_keys.parse(line_key)?.0))
  for walk in walks {
    if walk != except and await has_ended(walk) {
      prefix = line_keys.prefix(walk)
      @last_taps.change(taps => {
        taps.marks.retain((line_key, _) => not line_key.starts_with(prefix))
        taps.before.retain((line_key, _) => not line_key.starts_with(prefix))
        taps.ratings.retain((line_key, _) => not line_key.starts_with(prefix))
      })
    }
  }
}

fn has_ended(walk: WalkId) -> Bool {
  sheet = await Server.inspection.sheet(walk.site_id) catch refusal {
    return refusal.kind is :not_found
  }

  sheet.walk != walk
}
