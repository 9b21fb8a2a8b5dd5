// Showing a finding's photos, and adding more.
import calls { CallError }
import icons { Icon }
import uploads
import extra/zoomable { Zoomable }
import widgets/dialog { Dialog }
import ../../src/inspection { WalkId }
import ../../src/photos
import ./line_keys

// Small pictures that open into large ones. `buttons` is drawn under a large one, given its id.
pub view Gallery(site_id: Text, ids: List<Text>, title: Text, buttons: view(Text)) {
  var open_id: Text? = none

  if ids.is_empty() { return }
  <div class="row photos">
    for index, id in ids key id {
      <button class="plain" aria-label="Photo {index + 1} of {title}" on.click={@open_id = id}>
        <img src="/photos/{site_id}/{id}" alt="" loading="lazy"/>
      </button>
    }
  </div>
  if @open_id is some(id) and ids.find(id) is some(index) {
    <Dialog class="photo-viewer" aria-label={title} on.close={@open_id = none}>
      <h2>{title}</h2>
      <Zoomable label="Photos" index={index} count={ids.size} on.swipe={@open_id = ids.get(value)}>
        <img src="/photos/{site_id}/{id}" alt="What the inspector saw"/>
      </Zoomable>
      <footer>
        buttons(id)
        <button on.click={@open_id = none}>"Close"</button>
      </footer>
    </Dialog>
  }
}

pub view PhotoField(walk: WalkId, item_id: Text, title: Text, ids: List<Text>, is_mine: Bool) {
  <Gallery site_id={walk.site_id} ids={ids} title={title}>
    view buttons(id) {
      if is_mine {
        <button class="danger" on.click={await Server.photos.remove(walk, id)}>
          "Remove photo"
        </button>
      }
    }
  </Gallery>
  if is_mine {
    <div>
      <uploads.FileButton
        accept="image/*"
        aria-label="Add a photo of {title}"
        on.files={for file in value { attach(walk, item_id, file) }}
      >
        <Icon name={icons.camera}/>"Add a photo"
      </uploads.FileButton>
      <uploads.UploadList group={line_keys.of(walk, item_id)}/>
    </div>
  }
}

// This is outside the view, so that an upload goes on if its line is redrawn without the field.
action attach(walk: WalkId, item_id: Text, file: File) {
  overlap if running

  _ = await uploads.send(
    file,
    () => await send(walk, item_id, file),
    group: line_keys.of(walk, item_id),
  )
}

// A photo can arrive after its mark was lost. The queue only keeps it for another try if the
// failure is of a kind that may pass, and a camera may have no other copy.
fn send(walk: WalkId, item_id: Text, file: File) {
  await Server.photos.add(walk, item_id, file) catch refusal {
    fail if refusal.code == "unmarked" {
      CallError { ..refusal, kind: :unreachable }
    } else {
      refusal
    }
  }
}

// Whether a photo is on its way, or has failed and not been removed.
pub fn has_unsent_photo(walk: WalkId, item_id: Str) -> Bool {
  uploads.queue.any(photo => photo.group == line_keys.of(walk, item_id))
}
