// The company's one checklist: its areas in walking order, and the items in each.
import calls { Edit }
import server/backend { Staff, Tx, User }
import ../share/ordering
import ../share/presses { Press }
import ./ids { new_id }
import ./naming
import ./state { Area, Item, Name, Note, State, Title }

pub data Wording { title: Title, guidance: Note = "" }
pub data ListedItem { key id: Text, wording: Wording, is_retired: Bool }
pub data ListedArea { key id: Text, name: Name, items: List<ListedItem> }

// Every area and item in walking order, including the items that have been retired.
pub fn in_order(db: State) -> List<ListedArea> {
  claim every id: Text {
    if db.items.row(id) is some(item) and db.areas.has(item.area_id) {
      any area in result { area.id == item.area_id and lists(area.items, id, item) }
    }
  }

  claim every area in result {
    every item in area.items { db.items.has(item.id) }
  }

  db.areas.all()
    .to_list()
    .sorted_by(((_, area)) => area.position)
    .map(((id, area)) => { ListedArea { id, name: area.name, items: items_in(db, id) } })
}

fn items_in(db: State, area_id: Str) -> List<ListedItem> {
  claim every id: Text {
    if db.items.row(id) is some(item) and item.area_id == area_id { lists(result, id, item) }
  }

  claim every item in result { db.items.has(item.id) }

  items = db.items.all_with_key(it => it.area, area_id).to_list()
  items.sorted_by(((_, item)) => item.position).map(((id, item)) => {
    ListedItem { id, wording: wording_of(item), is_retired: item.is_retired }
  })
}

spec fn lists(items: [ListedItem], id: Str, item: Item) -> Bool {
  any listed in items { listed.id == id and listed.is_retired == item.is_retired }
}

// This is true of every saved item, since `State.invariants` says that its area exists.
pub spec fn has_item(db: State, id: Str) -> Bool {
  db.items.row(id) is some(item) and db.areas.has(item.area_id)
}

fn wording_of(item: Item) -> Wording { Wording { title: item.title, guidance: item.guidance } }

pub fn saved_item(db: State, id: Str) -> Item {
  db.items.get(id) else fail calls.not_found("That item isn't on the checklist.")
}

pub fn saved_area(db: State, id: Str) -> Area {
  db.areas.get(id) else fail calls.not_found("That area isn't on the checklist.")
}

export query list(_user: User, db: State) -> List<ListedArea> { in_order(db) }

// ## Areas

export mutation add_area(_: Staff, edit db: State, edit tx: Tx, name: Name) -> Text {
  id = new_id(edit tx)
  naming.check_area_name(db, id, name)
  db.areas.insert(id, Area { name, position: db.areas.size() })
  id
}

export mutation rename_area(_: Staff, edit db: State, id: Text, change: Edit<Name>) -> Name {
  area = saved_area(db, id)
  name = change.over(area.name)
  naming.check_area_name(db, id, name)
  db.areas.put(id, Area { ..area, name })
  name
}

export mutation move_area(_: Staff, edit db: State, id: Text, before: Text?) {
  for position, area_id in ordering.moved(in_order(db).map(area => copy area.id), id, before) {
    _ = db.areas.update(area_id, area => { area.position = position })
  }
}

// ## Items

export mutation add_item(
  _: Staff,
  edit db: State,
  edit tx: Tx,
  area_id: Text,
  title: Title,
) -> Text {
  _ = saved_area(db, area_id)
  id = new_id(edit tx)
  naming.check_item_title(db, area_id, id, title)
  db.items.insert(id, Item { area_id, title, position: db.items.count_by(it => it.area, area_id) })
  id
}

export mutation reword_item(_: Staff, edit db: State, id: Text, change: Edit<Wording>) -> Wording {
  item = saved_item(db, id)
  wording = change.over(wording_of(item))
  naming.check_item_title(db, item.area_id, id, wording.title)
  db.items.put(id, Item { ..item, title: wording.title, guidance: wording.guidance })
  wording
}

export mutation set_retired(
  _: Staff,
  edit db: State,
  id: Text,
  is_retired: Bool,
  _press: Press = 0,
) {
  db.items.put(id, Item { ..saved_item(db, id), is_retired })
}

export mutation move_item(_: Staff, edit db: State, id: Text, before: Text?) {
  ids = items_in(db, saved_item(db, id).area_id).map(item => copy item.id)
  for position, item_id in ordering.moved(ids, id, before) {
    _ = db.items.update(item_id, item => { item.position = position })
  }
}
