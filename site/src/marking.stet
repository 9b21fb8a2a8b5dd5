// Sends an inspector's marks, and finds those that didn't get saved.
import json { Json }
import storage
import ../../share/standing { Mark }
import ../../src/inspection { Line, WalkId }
import ./line_keys

data Taps { marks: Map<Text, Mark> = Map() }  // by the line's key
Taps is Json

// Each account has its own, in all of a browser's tabs, and they outlast a crash and a sign-out.
live last_taps = storage.slot("last_taps", Taps {}, area: :unsent, shows_notice: false)

pub fn send(walk: WalkId, line: Line, mark: Mark) {
  line_key = line_keys.of(walk, line.stop.item_id)
  @last_taps.change(taps => { taps.marks[line_key] = mark })
  Server.inspection.set_mark(line.stop.item_id, walk, mark, line.fault?.fix?.id)
}

// A tap shows at once, and goes back if it can't be saved.
pub fn current_mark(walk: WalkId, line: Line) -> Mark? {
  if Server.inspection.set_mark.pending_for(line.stop.item_id) is some(call)
      and call.walk_id == walk {
    return call.mark
  }

  line.mark
}

// The last tap on this line, if it has gone back. This doesn't go by how the call ended, since
// after a lost reply, a tap can be taken for a repeat and succeed without being saved.
pub fn lost_mark(walk: WalkId, line: Line) -> Mark? {
  tapped = try @last_taps.value.marks.get(line_keys.of(walk, line.stop.item_id))
  if current_mark(walk, line) == tapped { none } else { tapped }
}

// Stops the taps from piling up, wherever their visits were finished or discarded. This asks the
// server, since the screen may be showing an earlier visit than another tab is.
pub fn forget_ended_visits(except: WalkId) {
  walks = Set.of(@last_taps.value.marks.keys().filter_map(line_key => line_keys.parse(line_key)?.0))
  for walk in walks {
    if walk != except and await has_ended(walk) {
      prefix = line_keys.prefix(walk)
      @last_taps.change(
        taps => taps.marks.retain((line_key, _) => not line_key.starts_with(prefix))
      )
    }
  }
}

fn has_ended(walk: WalkId) -> Bool {
  sheet = await Server.inspection.sheet(walk.site_id) catch refusal {
    return refusal.kind is :not_found
  }

  sheet.walk != walk
}
