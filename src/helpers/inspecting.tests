// What an inspector's page would send, for scenes that call the server without one.
import calls { Seen, TextEdit }
import codec
import server/scenarios { TestClient }
import ../inspection { Marks, SeenMark, WalkId }

pub fn seen_marks(inspector: TestClient, site_id: Str) -> Seen<Marks> {
  lines = inspector.send(Server.inspection.sheet(site_id)).lines
  Seen.of(lines.map(line => SeenMark {
    item_id: line.stop.item_id,
    mark: line.mark,
    rating: line.rating,
  }))
}

pub fn add_note(inspector: TestClient, walk: WalkId, item_id: Str, text: Str) {
  typed = TextEdit { text, id: calls.TextEditId { run_id: "test", number: 1 }, revision: 0 }
  inspector.send(Server.inspection.write_note(item_id, walk, typed))
}

pub fn one_pixel() -> List<u8> {
  codec.from_base64("R0lGODlhAQABAIAAAAAAAP///yH5BAEAAAAALAAAAAABAAEAAAIBRAA7") else never
}

pub fn upload(bytes: List<u8> = one_pixel()) -> calls.Upload<12_000_000> {
  calls.Upload { client_file_name: "door.gif", client_content_type: "image/gif", bytes }
}
