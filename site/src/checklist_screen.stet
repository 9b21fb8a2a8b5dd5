// The checklist, which everyone can read and admins can change.
import icons { Icon }
import extra/sortable { Sortable }
import ../../share/ordering
import ../../share/presses
import ../../src/account
import ../../src/checklist { ListedArea, ListedItem }
import ../../src/standard_checklist
import ./checklist_forms { AreaDialog, ItemDialog, NewAreaForm, NewItemForm }
import ./layout { Shell }

view ChecklistScreen() at "/checklist" in Shell {
  live me = await Server.account.me()
  live saved = await Server.checklist.list()
  live moves = Server.checklist.move_area.pending.map(call => (call.args.id, call.args.before))
  live areas = after_moves(@saved, area => copy area.id, @moves)

  <title>"Checklist"</title>
  <hgroup>
    <h1>"Checklist"</h1>
    <p>"What inspectors look at on each visit, in the order that they walk it."</p>
  </hgroup>
  if @me.powers.has(:set_up) { <Editor areas={@areas}/> } else { <Reader areas={@areas}/> }
}

// Shows the drags that the server hasn't answered yet, so that a dropped row doesn't jump back.
fn after_moves<T: Copy + Owned>(
  rows: [T],
  id_of: fn(T) -> Text,
  moves: [(Text, Text?)],
) -> List<T> {
  var ids = rows.map(id_of)
  for (id, before) in moves { ids = ordering.moved(ids, id, before) }
  rows.sorted_by(row => ids.find(id_of(row)) else ids.size)
}

view Reader(areas: List<ListedArea>) {
  if areas.is_empty() {
    <p class="empty">"An admin hasn't written the checklist yet."</p>
  }
  <div class="cards">
    for area in areas if area.items.any(item => not item.is_retired) {
      <article class="card stack">
        <h2>{area.name}</h2>
        <ul class="list">
          for item in area.items if not item.is_retired { <li><ItemText item={item}/></li> }
        </ul>
      </article>
    }
  </div>
}

view Editor(areas: List<ListedArea>) {
  <div class="with-aside">
    <div class="stack">
      if areas.is_empty() {
        <div class="empty">
          <p>"Add your first area, or start from a checklist for an ordinary workplace."</p>
          <button class="primary" on.click={await Server.standard_checklist.load()}>
            "Use the standard checklist"
          </button>
        </div>
      }
      for area in areas { <AreaEditor area={area}/> }
    </div>
    <aside class="card stack">
      <h2>"Walking order"</h2>
      <Sortable
        items={areas}
        id={area => copy area.id}
        name={area => "{area.name}"}
        label="Areas"
        on.move={Server.checklist.move_area(value.id, value.before)}
      >
        view row(area) { {area.name} }
      </Sortable>
      <NewAreaForm/>
      <small class="muted">
        "Retiring an item doesn't close its faults. It stays on a site's visits until it passes there."
      </small>
    </aside>
  </div>
}

view AreaEditor(area: ListedArea) {
  live moves = Server.checklist.move_item.pending.map(call => (call.args.id, call.args.before))
  live items = after_moves(area.items, item => copy item.id, @moves)
  var is_renaming = false

  <article class="card stack">
    <div class="row">
      <h2>{area.name}</h2>
      <button
        class="ghost small end"
        aria-label="Rename {area.name}"
        on.click={@is_renaming = true}
      >
        "Rename"
      </button>
    </div>
    <Sortable
      items={@items.filter(item => not item.is_retired)}
      id={item => copy item.id}
      name={item => "{item.wording.title}"}
      label="Items in {area.name}"
      by_handle_only={true}
      on.move={Server.checklist.move_item(value.id, value.before)}
    >
      view row(item) { <ItemEditor item={item}/> }
    </Sortable>
    for item in @items if item.is_retired {
      <div class="row muted">
        <s>{item.wording.title}</s>
        <button
          class="ghost small end"
          aria-label="Restore {item.wording.title}"
          on.click={await Server.checklist.set_retired(item.id, false, _press: presses.new())}
        >
          "Restore"
        </button>
      </div>
    }
    <NewItemForm area={area}/>
    if @is_renaming {
      <AreaDialog area={area} on.close={@is_renaming = false}/>
    }
  </article>
}

view ItemEditor(item: ListedItem) {
  live title = item.wording.title
  var is_editing = false

  <div class="row unbroken grow">
    <ItemText item={item}/>
    <button
      class="ghost icon"
      aria-label="Reword {@title}"
      data-tip="Reword"
      on.click={@is_editing = true}
    >
      <Icon name={icons.pencil}/>
    </button>
    <button
      class="ghost icon"
      aria-label="Retire {@title}"
      data-tip="Retire"
      on.click={await Server.checklist.set_retired(item.id, true, _press: presses.new())}
    >
      <Icon name={icons.archive}/>
    </button>
  </div>
  if @is_editing { <ItemDialog item={item} on.close={@is_editing = false}/> }
}

view ItemText(item: ListedItem) {
  <div class="titled grow">
    <strong>{item.wording.title}</strong><small>{item.wording.guidance}</small>
  </div>
}
