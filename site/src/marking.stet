// Sends an inspector's marks, and finds those that didn't get saved.
import ../../share/standing { Mark }
import ../../src/inspection { Line, WalkId }
import ./line_keys

var last_taps = Map<Text, Mark>()  // by the line's key

pub fn send(walk: WalkId, line: Line, mark: Mark) {
  @last_taps[line_keys.of(walk, line.stop.item_id)] = mark
  Server.inspection.set_mark(line.stop.item_id, walk, mark, line.fault?.fix?.id)
}

// A tap shows at once, and goes back if it can't be saved.
pub fn current_mark(walk: WalkId, line: Line) -> Mark? {
  if Server.inspection.set_mark.pending_for(line.stop.item_id) is some(call)
      and call.walk_id == walk {
    return call.mark
  }

  line.mark
}

// The last tap on this line, if it has gone back. This doesn't go by how the call ended, since
// after a lost reply, a tap can be taken for a repeat and succeed without being saved.
pub fn lost_mark(walk: WalkId, line: Line) -> Mark? {
  tapped = try @last_taps.get(line_keys.of(walk, line.stop.item_id))
  if current_mark(walk, line) == tapped { none } else { tapped }
}
