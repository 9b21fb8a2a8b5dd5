// The screens on which an admin adds a site or changes one.
import editing { Draft }
import router
import text_search
import widgets/combobox { MultiSelect, Option }
import ../../src/checklist { ListedArea }
import ../../src/people { Person }
import ../../src/site_setup { SiteForm }
import ./layout { Field, FormButtons, Shell }

view NewSiteScreen() at "/sites/new" in Shell {
  live everyone = await Server.people.list()
  live areas = await Server.checklist.list()
  var draft = Draft<SiteForm>.blank()

  <title>"Add a site"</title>
  <h1>"Add a site"</h1>
  <form
    class="card form"
    edits={edit @draft}
    key={1}
    on.submit={
      _ = await Server.site_setup.add(form)
      form.reset()
      router.push("/")
    }
  >
    <SiteFields draft={edit @draft} everyone={@everyone} areas={@areas}/>
    <FormButtons submit="Add site" on.cancel={router.push("/")}/>
  </form>
}

view SiteSettingsScreen(id: Text) at "/sites/{id}/settings" in Shell {
  live saved = await Server.site_setup.saved_form(id)
  live everyone = await Server.people.list()
  live areas = await Server.checklist.list()
  var draft = Draft.of(@saved)

  <title>"Settings for {@saved.name}"</title>
  <h1>"Settings for {@saved.name}"</h1>
  <form
    class="card form"
    edits={edit @draft}
    key={id}
    on.submit={
      await Server.site_setup.update(id, form)
      router.push("/sites/{id}")
    }
  >
    <SiteFields draft={edit @draft} everyone={@everyone} areas={@areas}/>
    <label>
      <input type="checkbox" role="switch" checked={edit @draft.is_archived}/>
      "Archived"
    </label>
    <small class="muted">
      "An archived site keeps its history, takes no visits or fixes, and is left out of the totals."
    </small>
    <FormButtons submit="Save" on.cancel={router.push("/sites/{id}")}/>
  </form>
}

view SiteFields(edit draft: Draft<SiteForm>, everyone: List<Person>, areas: List<ListedArea>) {
  <Field label="Name" value={edit @draft.name} required/>
  <Field label="Address" value={edit @draft.address}/>
  <Field
    label="Days between visits"
    inputmode="numeric"
    value={edit @draft.days_between_visits}
    required
  />
  <ManagerPicker
    everyone={everyone}
    chosen_ids={@draft.manager_ids.value() else []}
    on.change={@draft.manager_ids.set(value)}
  />
  if not areas.is_empty() {
    <fieldset class="choices">
      <legend>"Areas that this site doesn't have"</legend>
      for area in areas {
        <label>
          <input type="checkbox" value={area.id} checked={edit @draft.skipped_area_ids}/>{area.name}
        </label>
      }
    </fieldset>
  }
}

view ManagerPicker(everyone: List<Person>, chosen_ids: List<Text>, on.change: List<Text>) {
  var search = ""
  live managers = everyone
    .filter(person => person.role is :manager)
    .map(person => Option { value: person.id, label: "{person.name} ({person.email})" })

  <div class="stack tight">
    <label for="managers">"Managers"</label>
    <MultiSelect
      id="managers"
      chosen={@managers.filter(manager => chosen_ids.has(manager.value))}
      options={@managers.filter(manager => text_search.contains(manager.label, @search))}
      on.search={@search = value}
      on.change={on.change(value.map(manager => copy manager.value))}
    />
    <small class="muted">
      "They read this site's faults and record fixes. Invite them under People first."
    </small>
  </div>
}
