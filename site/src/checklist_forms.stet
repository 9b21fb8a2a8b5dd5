// The forms with which an admin adds to the checklist and rewords it.
import editing { Draft }
import widgets/dialog { Dialog }
import ../../src/checklist { ListedArea, ListedItem }
import ./layout { Field, FormButtons }

pub view NewAreaForm() {
  <form
    class="row unbroken"
    on.submit={
      _ = await Server.checklist.add_area(form)
      form.reset()
    }
  >
    <div class="grow">
      <input name="name" aria-label="New area" placeholder="New area" required/>
    </div>
    <button>"Add area"</button>
  </form>
}

pub view NewItemForm(area: ListedArea) {
  <form
    class="row unbroken"
    on.submit={
      _ = await Server.checklist.add_item(area.id, form)
      form.reset()
    }
  >
    <div class="grow">
      <input
        name="title"
        aria-label="New item in {area.name}"
        placeholder="What else should be checked?"
        required
      />
    </div>
    <button aria-label="Add item to {area.name}">"Add item"</button>
  </form>
}

pub view AreaDialog(area: ListedArea, on.close) {
  var draft = Draft.of(area.name)

  <Dialog aria-label="Rename an area" on.close={on.close()}>
    <form
      edits={edit @draft}
      key={area.id}
      on.submit={
        await Server.checklist.rename_area(area.id, form)
        on.close()
      }
    >
      <h2>"Rename an area"</h2>
      <Field label="Name" value={edit @draft} required/>
      <FormButtons submit="Save" on.cancel={on.close()}/>
    </form>
  </Dialog>
}

pub view ItemDialog(item: ListedItem, on.close) {
  var draft = Draft.of(item.wording)

  <Dialog aria-label="Reword an item" on.close={on.close()}>
    <form
      edits={edit @draft}
      key={item.id}
      on.submit={
        await Server.checklist.reword_item(item.id, form)
        on.close()
      }
    >
      <h2>"Reword an item"</h2>
      <p class="muted">
        "It keeps its history at every site. To check something else, add a new item."
      </p>
      <Field label="What to check" value={edit @draft.title} required/>
      <label>"Guidance for inspectors" <textarea value={edit @draft.guidance}></textarea></label>
      <FormButtons submit="Save" on.cancel={on.close()}/>
    </form>
  </Dialog>
}
