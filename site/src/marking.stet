// Sends an inspector's marks, and remembers any that couldn't be saved until she marks it again.
import ../../share/standing { Mark }
import ../../src/inspection { Line, WalkId }
import ./line_keys

var unsaved = Map<Text, Mark>()  // by the line's key

// A tab's mutations end in the order that they're made, so the last tap decides what's remembered.
pub action send(walk: WalkId, item_id: Text, mark: Mark, shown_fix_id: Text?) {
  overlap if running

  line_key = line_keys.of(walk, item_id)
  await Server.inspection.set_mark(item_id, walk, mark, shown_fix_id) catch refusal {
    @unsaved[line_key] = mark
    fail refusal
  }

  _ = @unsaved.swap_remove(line_key)
}

// A tap shows at once, and goes back if it can't be saved.
pub fn current_mark(walk: WalkId, line: Line) -> Mark? { pending_mark(walk, line) else line.mark }

// The last tap on this line, if it has gone back.
pub fn lost_mark(walk: WalkId, line: Line) -> Mark? {
  mark = try @unsaved.get(line_keys.of(walk, line.stop.item_id))
  if line.mark == mark or pending_mark(walk, line) is not none { none } else { mark }
}

fn pending_mark(walk: WalkId, line: Line) -> Mark? {
  call = try Server.inspection.set_mark.pending_for(line.stop.item_id)
  if call.walk_id == walk { call.mark } else { none }
}
