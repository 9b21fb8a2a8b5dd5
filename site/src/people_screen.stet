// The admins' table of accounts. For anyone else the query is refused, and they get the error page.
import avatar { Avatar }
import icons { Icon }
import extra/data_table { DataTable, FilterOption, column }
import widgets/dialog { AlertDialog }
import widgets/menus { Menu, MenuItem }
import widgets/toasts
import ../../share/presses
import ../../share/roles { Role }
import ../../src/people { Person }
import ./layout { Field, FormButtons, Shell }

view PeopleScreen() at "/people" in Shell {
  live everyone = await Server.people.list()
  live role_options = Role.all.map(role => FilterOption { value: role.name, label: role.title })
  live columns = [
    column("name", "Name", also_shows: ["email"]),
    column("role", "Role", options: @role_options),
    column("site_list", "Sites", cell_class: "wrap", has_data: false),
    column("account", "Account", has_data: false),
    data_table.actions_column("Change"),
  ]
  live table = data_table.table(@everyone, person => copy person.id, @columns, default_sort: "name")
  var is_inviting = false

  <title>"People"</title>
  <header>
    <hgroup>
      <h1>"People"</h1>
      <p>"Inspectors make visits, site managers record fixes, and admins set things up."</p>
    </hgroup>
    <button class="primary" on.click={@is_inviting = true}>"Invite someone"</button>
  </header>
  <DataTable table={@table} label="People">
    view cell(person, field) { <PersonCell person={person} field={field}/> }
  </DataTable>
  if @is_inviting { <InviteDialog on.close={@is_inviting = false}/> }
}

view PersonCell(person: Person, field: Text) {
  match field {
    "name" => {
      <div class="row unbroken">
        <Avatar name={person.name}/>
        <div class="titled"><strong>{person.name}</strong><small>{person.email}</small></div>
      </div>
    }
    "role" => "{person.role.title}"
    "site_list" => "{site_list(person)}"
    "account" => <AccountStatus person={person}/>
    else => if person.may_change { <PersonMenu person={person}/> }
  }
}

fn site_list(person: Person) -> Text {
  if person.role is not :manager { return "All" }
  if person.sites.is_empty() {
    "None yet. Add them in a site's settings."
  } else {
    person.sites.join(", ")
  }
}

view AccountStatus(person: Person) {
  if person.is_disabled {
    <span class="status">"Disabled"</span>
  } else if person.is_invited {
    <span class="status warning">"Invited"</span>
  } else {
    <span class="status success">"Active"</span>
  }
}

view PersonMenu(person: Person) {
  action change_role(role: Role) {
    skip if running

    detail = if person.sites.is_empty() { "" } else { "They'll stop managing {site_list(person)}." }
    if await dialog.confirm(
      "Change {person.name}'s role to {role.title}?",
      detail: detail,
      accept: "Change role",
    ) {
      await Server.people.set_role(person.id, role, _press: presses.new())
    }
  }

  <Menu class="ghost icon" aria-label="Change {person.email}">
    view label() { <Icon name={icons.ellipsis}/> }
    for role in Role.all.filter(it => it != person.role) key role {
      <MenuItem on.click={change_role(role)}>"Make {role.title.lower_ascii()}"</MenuItem>
    }
    <MenuItem
      on.click={
        await Server.people.set_disabled(person.id, not person.is_disabled, _press: presses.new())
      }
    >
      if person.is_disabled { "Enable" } else { "Disable" }
    </MenuItem>
    if person.is_invited {
      <MenuItem on.click={await Server.people.withdraw(person.id)}>"Withdraw invitation"</MenuItem>
    }
  </Menu>
}

view InviteDialog(on.close) {
  <AlertDialog aria-label="Invitation" on.close={on.close()}>
    <form
      on.submit={
        await Server.people.invite(form, _press: presses.new())
        toasts.show("An invitation is on its way.", kind: :success)
        on.close()
      }
    >
      <h2>"Invite someone"</h2>
      <Field label="Their name" name="name" required autocomplete="off"/>
      <Field label="Their email" name="email" type="email" required autocomplete="off"/>
      <label>
        "Their role"
        <select name="role">
          for role in Role.all key role { <option value={role}>{role.title}</option> }
        </select>
      </label>
      <small class="muted">"An admin can demote or disable any other admin, including you."</small>
      <FormButtons submit="Invite" on.cancel={on.close()}/>
    </form>
  </AlertDialog>
}
