// The photos that an inspector adds to a finding.
import calls
import server/backend { After, Request, Tx, User }
import server/backend_uploads { SavedFile }
import server/http
import ../share/photo_ids
import ./access
import ./inspection { WalkId }
import ./state { database, Finding, Photo, State }

const max_photos = 6

// A photo is kept once, however often it's sent with the same `number`.
export mutation add(
  _user: User,
  walk_id: WalkId,
  item_id: Text,
  photo: calls.Upload<12_000_000>,
  number: Int? = none,
) -> After<NewPhoto, ()> {
  run in background

  // An id from `tx.new_id` has a counter, which would hint at photos of other sites.
  id = photo_ids.of(walk_id.id, item_id, number else photo_ids.new_number())
  After(NewPhoto { id, walk_id, item_id, photo })
}

data NewPhoto { id: Text, walk_id: WalkId, item_id: Text, photo: calls.Upload<12_000_000> }

NewPhoto is backend_uploads.Change {
  fn save(self, user: User, edit db: State, edit _tx: Tx, file: SavedFile) {
    claim if succeeds { inspection.has_same_marks(old db, db) }

    // The item ends up with this photo, and never gets a second copy.
    claim if succeeds {
      copies(db, @walk_id, @item_id, @id) == max(1, copies(old db, @walk_id, @item_id, @id))
    }

    var (site, walk) = inspection.own_walk(db, user, @walk_id)
    edit finding = walk.findings.get(@item_id)
      else fail calls.invalid("Mark this item first.").with_code("unmarked")
    if not file.is_picture() {
      fail calls.invalid("Choose a JPEG, PNG, WebP or GIF picture.")
    }

    if finding.photos.any(photo => photo.id == @id) { return }
    if finding.photos.size >= max_photos {
      fail calls.invalid("An item can have up to {max_photos} photos at each visit.")
        .with_code("no_room")
    }

    finding.photos.push(Photo { id: @id, file })
    inspection.save(edit db, site, walk)
  }
}

spec fn copies(db: State, walk_id: WalkId, item_id: Str, id: Str) -> Int {
  finding = db.walk_at(walk_id.site_id)?.findings.get(item_id) else return 0
  finding.photos.count(photo => photo.id == id)
}

export mutation remove(user: User, edit db: State, walk_id: WalkId, photo_id: Text) {
  claim if succeeds { inspection.has_same_marks(old db, db) }

  var (site, walk) = inspection.own_walk(db, user, walk_id)
  for _, edit finding in walk.findings { finding.photos.retain(photo => photo.id != photo_id) }
  inspection.save(edit db, site, walk)
}

pub fn send(
  caller: http.SignedIn<Text>,
  edit out: http.Stream,
  request: Request,
  site_id: Str,
  id: Str,
) {
  folder = database.upload_folder()
  backend_uploads.send(request, caller, database.state(), folder, edit out, (db, user) => {
    site = access.site(db, user, site_id)
    for visit in reverse site.visits(db) {
      if find(visit.findings, id) is some(file) { return file }
    }

    // Only inspectors see a visit before it's finished.
    access.permit(user, :inspect)
    walk = site.walk(db) else fail calls.not_found()
    find(walk.findings, id) else fail calls.not_found()
  })
}

fn find(findings: Map<Text, Finding>, id: Str) -> SavedFile? {
  for _, finding in findings {
    if finding.photos.first_where(photo => photo.id == id) is some(found) { return found.file }
  }

  none
}
