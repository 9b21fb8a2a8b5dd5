// Whether a name is free for a site, an area or an item. Each check takes the id of the one that's
// being added or changed, and refuses the call if the name is taken.
import calls
import unicode
import server/store
import ./state { State }

// Names are the same if their keys are. That ignores case, and the number and kind of spaces around
// their words, but not other things that look alike.
pub fn key(name: Str) -> Text { unicode.name_key(unicode.words(name).join(" ")) }

pub fn check_site_name(db: State, id: Str, name: Str) {
  if not twins(id, name, db.sites.get(id), db.sites.all(), site => site.name).is_empty() {
    fail calls.invalid("Another site has that name.", field: "name")
  }
}

pub fn check_area_name(db: State, id: Str, name: Str) {
  if not twins(id, name, db.areas.get(id), db.areas.all(), area => area.name).is_empty() {
    fail calls.invalid("Another area has that name.")
  }
}

// A twin would start with no history, so a fault that had come back would be called new.
pub fn check_item_title(db: State, area_id: Str, id: Str, title: Str) {
  in_area = db.items.all_with_key(it => it.area, area_id)
  found = twins(id, title, db.items.get(id), in_area, item => item.title)
  if found.any(twin => not twin.is_retired) {
    fail calls.invalid("This area already has that item.")
  }

  if not found.is_empty() {
    fail calls.invalid("That item was retired. Restore it to keep its history.")
  }
}

// The others among `rows` that stand in the way of this name.
fn twins<Row: Copy + Owned, O: store.Order<Text, Row, store.InMemory>>(
  id: Str,
  name: Str,
  saved: Row?,
  take rows: store.Iter<Text, Row, store.InMemory, O>,
  name_of: fn(Row) -> Text,
) -> List<Row> {
  // An earlier release saved some twins. They may keep their names, or nothing else about them
  // could be changed.
  if saved is some(row) and name_of(row) == name { return [] }

  wanted = key(name)
  rows.to_list()
    .filter(((other_id, other)) => other_id != id and key(name_of(other)) == wanted)
    .map(((_, other)) => copy other)
}
