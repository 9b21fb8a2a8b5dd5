// Saves an inspector's notes as they're typed. This isn't in a view, so that it goes on whichever
// screen is open.
import calls { TextEdit }
import typing
import ../../src/inspection
import ./line_keys

pub live saver = typing.saver("notes")

task save_notes {
  await @saver.keep_saving((field, typed) => await save(field, typed))
}

fn save(field: Text, typed: TextEdit) {
  (walk, item_id) = line_keys.parse(field) else fail calls.not_found()
  await Server.inspection.write_note(item_id, walk, typed)
}

// Whether a note was refused and its field has gone, as when its visit was finished elsewhere.
pub live has_strays = not @saver.refusals_elsewhere().is_empty()

// Gives those notes' words back.
pub view Strays() {
  if @has_strays {
    <div class="alert warning"><typing.Status texts={@saver}/></div>
  }
}
