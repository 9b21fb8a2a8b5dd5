import test_tabs { css }
import server/members
import server/saved_state
import server/scenarios { TestClient }
import ./main { play }
import ./people
import ./sites
import ./helpers/accounts { id_of, invited }
import ./helpers/company { Company }

with scenarios

fn site_names(user: TestClient) -> List<Text> {
  user.send(Server.sites.list()).map(site => copy site.name)
}

test "an admin adds a site and gives it a manager, who then sees it" with test_tabs {
  play(() => {
    firm = Company()
    tab = firm.admin.open_tab("/")
    tab.click("Add a site")
    tab.type("Name", " depot")
    tab.type("Managers", "mo")
    tab.click("mo (mo@example.com)")
    tab.click("Add site")
    expect tab.is_visible("Another site has that name.")
    tab.type("Name", "Wharf")
    tab.click("Add site")
    expect site_names(firm.mo) == ["Depot", "Wharf"]
    expect site_names(firm.ivy) == ["Depot", "Mill", "Wharf"]
  })
}

test "an admin changes a site's settings, and is told of a mistake" with test_tabs {
  play(() => {
    firm = Company()
    tab = firm.admin.open_tab("/sites/{firm.depot}/settings")
    tab.type("Days between visits", "0")
    tab.click("Save")
    expect tab.is_visible("Enter a number of days from 1 to 730.")
    tab.type("Days between visits", "7")
    tab.click(css(".chip-remove"))
    tab.click("Save")
    expect firm.admin.send(Server.site_setup.saved_form(firm.depot)).days_between_visits == 7
    expect site_names(firm.mo).is_empty()
  })
}

test "a form that's out of date doesn't undo another admin's change" {
  play(() => {
    firm = Company()
    seen = firm.admin.send(Server.site_setup.saved_form(firm.depot))
    firm.change_site(firm.depot, site => site.manager_ids.clear())
    late = Server.site_setup.update(firm.depot, Edit.of(seen, SiteForm { ..seen, name: "Yard" }))
    expect firm.admin.send(late) fails e and e.code == "changed_elsewhere"
  })
}

test "only a manager is in charge of a site, and they lose it with their role" {
  play(() => {
    firm = Company()
    (_, ian_id) = invited("ian", :inspector)
    expect firm.change_site(firm.mill, site => site.manager_ids.push(ian_id)) fails e
      and e.message == "Only a site manager can be put in charge of a site."

    firm.admin.send(Server.people.set_role(firm.mo_id, :inspector))
    expect firm.admin.send(Server.site_setup.saved_form(firm.depot)).manager_ids.is_empty()
  })
}

// Invites Pat as a manager, and puts Pat in charge of the mill before they've accepted.
fn with_pat_at_the_mill() -> (Company, Text) {
  firm = Company()
  firm.admin.send(Server.people.invite("pat", "pat@example.com", :manager))
  pat_id = id_of(firm.admin, "pat")
  firm.change_site(firm.mill, site => { site.manager_ids = [pat_id, firm.mo_id] })
  (firm, pat_id)
}

fn mills_managers(firm: Company) -> List<Text> {
  firm.admin.send(Server.site_setup.saved_form(firm.mill)).manager_ids
}

test "someone who is invited again keeps their sites only if it's as a manager" {
  play(() => {
    (firm, pat_id) = with_pat_at_the_mill()
    role = each(Role.manager, :inspector, :admin)
    firm.admin.send(Server.people.invite("pat", "pat@example.com", role))
    firm.change_site(firm.mill, site => { site.address = "1 Mill Lane" })
    expect mills_managers(firm).has(pat_id) == (role is :manager)
    expect mills_managers(firm).has(firm.mo_id)
  })
}

test "someone whose invitation is withdrawn loses their sites" {
  play(() => {
    (firm, pat_id) = with_pat_at_the_mill()
    firm.admin.send(Server.people.withdraw(pat_id))
    expect mills_managers(firm) == [firm.mo_id]
  })
}

test "saving a site drops a former manager whom an earlier release left on it" {
  var tx = saved_state.fake_tx("ada", Moment.epoch(), Role.admin.rank)
  mo_id = members.add_account(edit tx, "mo@example.com", members.no_password(), state.database).id
  pat_id = members.add_account(edit tx, "pat@example.com", members.no_password(), state.database).id
  members.set_role(edit tx, pat_id, Role.inspector.rank, members.allowed_by_app(), state.database)

  mill = SiteForm { name: "Mill", manager_ids: [pat_id, mo_id] }
  expect without_former_managers(mill, mill, tx).manager_ids == [mo_id]
}

test "an admin skips an area and archives a site, which then offers no work" with test_tabs {
  play(() => {
    firm = Company()
    firm.visit(firm.depot, [(firm.door, :failed)])
    tab = firm.admin.open_tab("/sites/{firm.depot}")
    for control in ["Settings", "Kitchen", "Archived", "Save"] { tab.click(control) }
    saved = firm.admin.send(Server.site_setup.saved_form(firm.depot))
    expect saved.skipped_area_ids == [firm.kitchen] and saved.manager_ids == [firm.mo_id]
    expect not firm.ivy.open_tab("/sites/{firm.depot}").is_visible("Start a visit")
    expect not firm.mo.open_tab("/sites/{firm.depot}").is_visible("Record a fix for Fire door")
  })
}
