// Sends an inspector's marks and ratings, and finds out whether what's saved is what she tapped.
//
// A tap shows at once, and goes back if it can't be saved. So a line's *current* mark or rating is
// the one that's on its way, or else the saved one. Her last tap is *lost* if that isn't what it
// asked for. This doesn't go by how the call ended, since after a lost reply, a tap can be taken
// for a repeat and succeed without being saved.
import ../../share/standing { Mark }
import ../../share/urgency { Severity }
import ../../src/inspection { Line, WalkId }
import ./last_taps { LineThen, MarkTap }

// ## Sending a tap

pub fn send(walk: WalkId, line: Line, mark: Mark) {
  shown_fix_id = line.fault?.fix?.id
  line_then = LineThen { had_fix: shown_fix_id is not none, marked_at: line.marked_at }
  restarted = restarted_rating(walk, line)
  last_taps.change(walk, line.stop.item_id, tapped => {
    tapped.mark = MarkTap { mark, line_then }
    tapped.rating = if mark is :failed { tapped.rating else restarted } else { none }
  })

  Server.inspection.set_mark(line.stop.item_id, walk, mark, shown_fix_id)
}

pub fn send_rating(walk: WalkId, line: Line, rating: Severity) {
  last_taps.change(walk, line.stop.item_id, tapped => { tapped.rating = rating })
  Server.inspection.rate(line.stop.item_id, walk, rating)
}

// ## What a line has now

pub fn current_mark(walk: WalkId, line: Line) -> Mark? { pending_mark(walk, line) else line.mark }

pub fn current_rating(walk: WalkId, line: Line) -> Severity? {
  if current_mark(walk, line) != :failed { return none }
  pending_rating(walk, line)
    else restarted_rating(walk, line)
    else line.rating
    else first_rating(line)
}

fn pending_mark(walk: WalkId, line: Line) -> Mark? {
  call = try Server.inspection.set_mark.pending_for(line.stop.item_id)
  if call.walk_id == walk { call.mark } else { none }
}

// A rating that's on its way doesn't count if a later tap has dropped it.
fn pending_rating(walk: WalkId, line: Line) -> Severity? {
  call = try Server.inspection.rate.pending_for(line.stop.item_id)
  is_wanted = last_taps.on_line(walk, line.stop.item_id).rating == call.rating
  if call.walk_id == walk and is_wanted { call.rating } else { none }
}

// Any mark but Failed drops the saved rating. If one is on its way, this is the rating that a tap
// on Failed starts again with, and so asks for. Were both taps lost, the mark would look right, and
// only the rating would show it.
fn restarted_rating(walk: WalkId, line: Line) -> Severity? {
  is_dropped = line.rating is not none and Server.inspection.set_mark.pending.any(call => {
    call.args.item_id == line.stop.item_id
      and call.args.walk_id == walk
      and call.args.mark is not :failed
  })

  if is_dropped { first_rating(line) } else { none }
}

fn first_rating(line: Line) -> Severity { urgency.first_rating(line.fault?.severity) }

// ## Whether that's what she tapped

// Lost marks are asked for ahead of lost ratings.
pub table TapKind | verb: Str {
  mark            | "Mark"
  rating          | "Rate"
}

// `choice` is the title of the button that she tapped.
pub data LostTap { kind: TapKind, choice: Text }

pub fn lost_tap(walk: WalkId, line: Line) -> LostTap? {
  tapped = last_taps.on_line(walk, line.stop.item_id)
  if tapped.mark is some(tap) and not is_honored(tap, walk, line) {
    return LostTap { kind: :mark, choice: tap.mark.title }
  }

  if tapped.rating is some(rating) and current_rating(walk, line) != rating {
    return LostTap { kind: :rating, choice: rating.title }
  }

  none
}

// Besides its mark, a tap asks that a failure be tied to the fix that its line showed, and that a
// pass be renewed. So a saved mark can look right, and yet be an earlier one that does neither.
fn is_honored(tap: MarkTap, walk: WalkId, line: Line) -> Bool {
  if pending_mark(walk, line) is some(mark) { return mark == tap.mark }
  if line.mark != tap.mark { return false }

  then = tap.line_then else return true
  misses_its_fix = then.had_fix and line.has_unchecked_fix
  was_not_renewed = line.has_stale_pass and line.marked_at == then.marked_at
  not misses_its_fix and not was_not_renewed
}
