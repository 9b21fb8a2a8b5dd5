// The page draws a number for each photo that it sends, and both sides make the photo's id from it.
// So the server knows a second try, and the page knows a photo that arrived with no reply.
import codec
import sha256

// No number gives the id of a photo in another visit, which could then be shown in its place.
pub fn of(walk_id: Str, item_id: Str, number: Int) -> Text {
  codec.hex(sha256.sha256("{walk_id}/{item_id}/{number}")[..16])
}

pub fn new_number() -> Int { Random.below(1 << 50) }
