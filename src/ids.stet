import codec
import sha256
import server/backend { Tx }

// The store's own id counts what else was saved in that millisecond, which would tell a manager
// about other sites. Its hash doesn't, and so these ids don't sort by age.
pub fn new_id(edit tx: Tx) -> Text { codec.hex(sha256.sha256(tx.new_id())[..16]) }
