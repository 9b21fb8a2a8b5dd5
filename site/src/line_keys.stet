// What's waiting to be sent can outlast its screen, so it's filed under its visit as well as its
// item.
import ../../src/inspection { WalkId }

pub fn of(walk: WalkId, item_id: Str) -> Text { prefix(walk) + item_id }

pub fn prefix(walk: WalkId) -> Text { "{walk.site_id}/{walk.id}/" }

// Returns the visit and the item's id.
pub fn parse(line_key: Str) -> (WalkId, Text)? {
  [site_id, id, item_id] = line_key.split('/').list() else return none
  (WalkId { site_id, id }, item_id)
}
