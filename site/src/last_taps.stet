// What the inspector last tapped on each line, as this browser remembers it.
import json { Json }
import storage
import ../../share/standing { Mark }
import ../../share/urgency { Severity }
import ../../src/inspection { WalkId }
import ./line_keys

// What she expects a line to have saved. A part is none if she has made no choice of it here.
pub data Tapped { mark: MarkTap? = none, rating: Severity? = none }
pub Tapped is Json

// `line_then` is only none for a tap that an early release stored.
pub data MarkTap { mark: Mark, line_then: LineThen? }
pub MarkTap is Json

// Whether the line showed a claimed fix as it was tapped, and the time of the mark that it had.
pub data LineThen { had_fix: Bool, marked_at: Moment? }
pub LineThen is Json

data Taps { by_line_key: Map<Text, Tapped> = Map() }

// Each account has its own, in all of a browser's tabs, and they outlast a crash and a sign-out.
live stored = storage.slot("last_taps", Taps {}, area: :unsent, shows_notice: false)

pub fn on_line(walk: WalkId, item_id: Str) -> Tapped {
  @stored.value.by_line_key.get(line_keys.of(walk, item_id)) else Tapped {}
}

pub fn change(walk: WalkId, item_id: Str, make_change: pure fn(edit Tapped)) {
  line_key = line_keys.of(walk, item_id)
  @stored.change(taps => make_change(edit taps.by_line_key.get_or_insert(line_key, Tapped {})))
}

// Stops the taps from piling up, wherever their visits were finished or discarded. This asks the
// server, since the screen may be showing an earlier visit than another tab is.
pub fn forget_ended_visits(except: WalkId) {
  walks = Set.of(@stored.value.by_line_key.keys().filter_map(key => line_keys.parse(key)?.0))
  for walk in walks {
    if walk != except and await has_ended(walk) {
      prefix = line_keys.prefix(walk)
      @stored.change(taps => taps.by_line_key.retain((key, _) => not key.starts_with(prefix)))
    }
  }
}

fn has_ended(walk: WalkId) -> Bool {
  sheet = await Server.inspection.sheet(walk.site_id) catch refusal {
    return refusal.kind is :not_found
  }

  sheet.walk != walk
}

// ## What earlier releases stored

Taps is Json {
  is_saved = true
  version = 2

  fn upgrade(take old: TapsV1) -> Taps {
    var by_line_key = Map<Text, Tapped>()
    for key, mark in old.marks {
      line_then = old.before.get(key)
        .map(before => LineThen { had_fix: before.fix_id is not none, marked_at: before.marked_at })

      by_line_key[key] = Tapped { mark: MarkTap { mark, line_then } }
    }

    for key, rating in old.ratings { by_line_key.get_or_insert(key, Tapped {}).rating = rating }
    Taps { by_line_key }
  }
}

data TapsV1 {
  marks: Map<Text, Mark> = Map(),
  before: Map<Text, BeforeV1> = Map(),
  ratings: Map<Text, Severity> = Map(),
}

TapsV1 is Json

data BeforeV1 { fix_id: Text?, marked_at: Moment? }
BeforeV1 is Json
