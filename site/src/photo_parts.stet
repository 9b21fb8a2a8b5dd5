// Showing a finding's photos, and adding more.
import calls { CallError }
import icons { Icon }
import uploads
import extra/zoomable { Zoomable }
import widgets/dialog { Dialog }
import ../../share/photo_ids
import ../../src/inspection { WalkId }
import ../../src/photos
import ./line_keys

// Small pictures that open into large ones. `buttons` is drawn under a large one, given its id.
pub view Gallery(site_id: Text, ids: List<Text>, title: Text, buttons: view(Text)) {
  var open_id: Text? = none

  if ids.is_empty() { return }
  <div class="row photos">
    for index, id in ids key id {
      <button class="plain" aria-label="Photo {index + 1} of {title}" on.click={@open_id = id}>
        <img src="/photos/{site_id}/{id}" alt="" loading="lazy"/>
      </button>
    }
  </div>
  if @open_id is some(id) and ids.find(id) is some(index) {
    <Dialog class="photo-viewer" aria-label={title} on.close={@open_id = none}>
      <h2>{title}</h2>
      <Zoomable label="Photos" index={index} count={ids.size} on.swipe={@open_id = ids.get(value)}>
        <img src="/photos/{site_id}/{id}" alt="What the inspector saw"/>
      </Zoomable>
      <footer>
        buttons(id)
        <button on.click={@open_id = none}>"Close"</button>
      </footer>
    </Dialog>
  }
}

pub view PhotoField(walk: WalkId, item_id: Text, title: Text, ids: List<Text>, is_mine: Bool) {
  // A photo that's here has arrived, even if its reply never did. A try that's under way is left to
  // end, since stopping it would bring a notice that the photo wasn't saved.
  task drop_tries_of_those_that_arrived {
    restart on ids, @stalled_ids

    for id in ids {
      if @stalled_ids.has(id) { upload.stop_for(id) }
    }
  }

  <Gallery site_id={walk.site_id} ids={ids} title={title}>
    view buttons(id) {
      if is_mine {
        <button class="danger" on.click={await Server.photos.remove(walk, id)}>
          "Remove photo"
        </button>
      }
    }
  </Gallery>
  if is_mine {
    <div>
      <uploads.FileButton
        accept="image/*"
        aria-label="Add a photo of {title}"
        on.files={for file in value { attach(walk, item_id, file) }}
      >
        <Icon name={icons.camera}/>"Add a photo"
      </uploads.FileButton>
      <uploads.UploadList group={line_keys.of(walk, item_id)}/>
    </div>
  }
}

// The photos whose latest try has failed.
var stalled_ids = Set<Text>()

fn attach(walk: WalkId, item_id: Text, file: File) {
  number = photo_ids.new_number()
  upload(photo_ids.of(walk.id, item_id, number), walk, item_id, file, number)
}

// This is outside the view, so that an upload goes on if its line is redrawn without the field.
action upload(id: Text, walk: WalkId, item_id: Text, file: File, number: Int) {
  skip if running for id

  _ = await uploads.send(
    file,
    () => await send(id, walk, item_id, file, number),
    group: line_keys.of(walk, item_id),
  )
}

// The queue only offers another try after a failure that's `:unreachable`. A camera may have no
// other copy, and the server keeps a photo once, so that's offered whenever it might work.
fn send(id: Text, walk: WalkId, item_id: Text, file: File, number: Int) {
  _ = @stalled_ids.swap_remove(id)
  await Server.photos.add(walk, item_id, file, number) catch refusal {
    _ = @stalled_ids.add(id)
    fail if is_final(refusal) { refusal } else { CallError { ..refusal, kind: :unreachable } }
  }
}

// Whether the file isn't acceptable, or its visit is over. A refusal that can be put right has a
// code.
fn is_final(refusal: CallError) -> Bool { refusal.kind is :invalid and refusal.code is none }

// Whether a photo is on its way, or has failed and not been removed.
pub fn has_unsent_photo(walk: WalkId, item_id: Str) -> Bool {
  uploads.queue.any(photo => photo.group == line_keys.of(walk, item_id))
}
